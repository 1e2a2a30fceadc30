// Works out where each indirect jump can go, and keeps that up to date as entry points are added.
import ./a8 { Place }
import ./code_map { CodeMap }
import ./constants { Constants }
import ./program { Node, Program }

type Jump { place: Place, is_open: Bool = false, targets: Set<u16> = Set() }

pub type Tracer {
  pub readonly code: CodeMap,
  constants: Constants,
  jumps: Map<u16, Jump> = Map(),
  // instructions that are new, or read a byte that isn't constant after all
  stale: Set<u16> = Set(),
}

pub fn Tracer.new(image: a8.Image, program: Program) -> Tracer {
  Tracer { code: CodeMap(program), constants: Constants(image) }
}

pub fn Tracer.add_entry(edit self, entry: u16) {
  for node in @code.add_entry(entry) {
    if node.instruction is some(:write(_, place)) { @stale.extend(@constants.add_write(place)) }
    if node.instruction is some(:jump_indirect(place)) {
      @jumps[node.address] = Jump { place }
      @stale.add(node.address)
    }
  }
}

// Returns the targets that settled jumps have gained since the last call.
pub fn Tracer.trace(edit self) -> List<u16> {
  var found = List<u16>()
  for address in replace(edit @stale, Set()) {
    edit jump = @jumps[address]
    if jump.place.mode is :direct and @constants.word(jump.place.address, address) is some(target) {
      if jump.targets.add(target) { found.push(target) }
    } else {
      jump.is_open = true
    }
  }

  found
}

// Returns none if the jump is open.
pub fn Tracer.targets(self, address: u16) -> List<u16>? {
  jump = @jumps[address]
  if jump.is_open { none } else { jump.targets.keys().sorted() }
}
