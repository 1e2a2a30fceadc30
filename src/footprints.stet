// What the code from each address can touch, up to its routine's return. Most routines have nothing
// to do with the index or the vector that's held across them, and then needn't be run.
import bitset { BitSet }
import ./a8 { Instruction }
import ./code_map { CodeMap }
import ./constants { reach_of }
import ./flags { FlagSet, all_flags, flags_read, flags_set, no_flags }
import ./needs { flow_of }
import ./program { Node }

pub data Parts { a: Bool = false, x: Bool = false, flags: FlagSet = no_flags }

fn Parts.union(self, other: Parts) -> Parts {
  Parts { a: @a or other.a, x: @x or other.x, flags: @flags.union(other.flags) }
}

fn Parts.without(self, other: Parts) -> Parts {
  kept = @flags.intersection(other.flags.complement())
  Parts { a: @a and not other.a, x: @x and not other.x, flags: kept }
}

// `used` is what may be worked with or tested while it still has its value.
pub data Footprint { used: Parts = Parts {}, changed: Parts = Parts {} }

fn Footprint.union(self, other: Footprint) -> Footprint {
  Footprint { used: @used.union(other.used), changed: @changed.union(other.changed) }
}

fn footprint_of(instruction: Instruction) -> Footprint {
  if instruction is :jump_indirect(_) {
    return Footprint { changed: Parts { a: true, x: true, flags: all_flags } }
  }

  flow = flow_of(instruction)
  Footprint {
    used: Parts { a: flow.from == :a, x: flow.from == :x, flags: flags_read(instruction) },
    changed: Parts { a: flow.to == :a, x: flow.to == :x, flags: flags_set(instruction) },
  }
}

pub type Footprints {
  by_address: List<Footprint>,
  written: Map<u16, BitSet?> = Map(),  // for the routines that have been asked about
}

pub fn Footprints.new() -> Footprints {
  Footprints { by_address: List.filled(a8.memory_size, Footprint {}) }
}

pub fn Footprints.at(self, address: u16) -> Footprint { @by_address[address] }

// Takes the nodes that have just been added to the map. No earlier one can lead to them.
pub fn Footprints.add(edit self, code: CodeMap, nodes: [Node]) {
  var pending = copy nodes
  while pending.pop() is some(node) {
    own = footprint_of(node.instruction else continue)
    var later = Footprint {}
    if node.next() is some(next) { later = @at(next) }
    if node.target() is some(target) { later = later.union(@at(target)) }
    whole = own.union(Footprint { ..later, used: later.used.without(own.changed) })
    if whole == @at(node.address) { continue }
    @by_address[node.address] = whole
    for edge in code.edges_into[node.address] { pending.push(code.node(edge.from)) }
  }
}

// Returns none if the routine has an indirect jump, and so could write anything.
fn bytes_written(code: CodeMap, routine: u16) -> BitSet? {
  var written = BitSet(), seen = BitSet(), pending: List<u16> = [routine]
  while pending.pop() is some(address) {
    if not seen.add(address) { continue }
    instruction = code.instructions[address] else continue
    if instruction is :jump_indirect(_) { return none }
    if instruction is :write(_, place) {
      end = Int(place.address) + reach_of(place)
      _ = written.add_range(place.address, min(end, a8.memory_size))
      if end > a8.memory_size { _ = written.add_range(0, end - a8.memory_size) }
    }

    if instruction.target() is some(target) { pending.push(target) }
    if instruction.continues() { pending.push(address +% instruction.size()) }
  }

  written
}

// Leaves out writes through a pointer.
pub fn Footprints.can_write(edit self, code: CodeMap, routine: u16, address: u16) -> Bool {
  @written.get_or_insert_by(routine, () => bytes_written(code, routine))?.has(address) else true
}
