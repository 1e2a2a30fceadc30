// What the code from each address can touch, up to its routine's return. Most routines have nothing
// to do with the index or the vector that's held across them, and then needn't be run.
import bitset { BitSet }
import ./a8 { Instruction }
import ./code_map { CodeMap }
import ./constants { reach_of }
import ./effort { Effort }
import ./flags { FlagSet, all_flags, flags_read, flags_set, no_flags }
import ./needs { A8Register, flow_of, register_stored }
import ./program { Node }

// `vectors` is any bytes that are stored to directly.
pub data Parts {
  a: Bool = false,
  x: Bool = false,
  flags: FlagSet = no_flags,
  vectors: Bool = false,
}

pub fn Parts.has(self, register: A8Register) -> Bool {
  match register {
    :a => @a
    :x => @x
  }
}

pub fn Parts.union(self, other: Parts) -> Parts {
  flags = @flags.union(other.flags)
  Parts { a: @a or other.a, x: @x or other.x, flags, vectors: @vectors or other.vectors }
}

fn Parts.without(self, other: Parts) -> Parts {
  kept = @flags.intersection(other.flags.complement())
  Parts { a: @a and not other.a, x: @x and not other.x, flags: kept }
}

// For A and for X, the registers that may end up with its value, or one that's worked out from it.
pub data Spread { a: Parts = Parts {}, x: Parts = Parts {} }

const in_place = Spread { a: Parts { a: true }, x: Parts { x: true } }

pub fn Spread.of(self, register: A8Register) -> Parts {
  match register {
    :a => @a
    :x => @x
  }
}

fn Spread.of_all(self, parts: Parts) -> Parts {
  (if parts.a { @a } else { Parts {} }).union(if parts.x { @x } else { Parts {} })
}

fn Spread.then(self, later: Spread) -> Spread {
  Spread { a: later.of_all(@a), x: later.of_all(@x) }
}

// `used` is what may be worked with or tested while it still has its value.
pub data Footprint {
  used: Parts = Parts {},
  changed: Parts = Parts {},
  spread: Spread = Spread {},
  has_jump: Bool = false,  // an indirect one
}

fn Footprint.union(self, other: Footprint) -> Footprint {
  Footprint {
    used: @used.union(other.used),
    changed: @changed.union(other.changed),
    spread: Spread { a: @spread.a.union(other.spread.a), x: @spread.x.union(other.spread.x) },
    has_jump: @has_jump or other.has_jump,
  }
}

fn footprint_of(instruction: Instruction) -> Footprint {
  if instruction is :ret { return Footprint { spread: in_place } }
  if instruction is :jump_indirect(_) {
    everything = Parts { a: true, x: true, flags: all_flags, vectors: true }
    return Footprint { changed: everything, spread: in_place, has_jump: true }
  }

  flow = flow_of(instruction)
  vectors = instruction is :write(write, place) and register_stored(write, place) is not none
  Footprint {
    used: Parts { a: flow.from == :a, x: flow.from == :x, flags: flags_read(instruction) },
    changed: Parts { a: flow.to == :a, x: flow.to == :x, flags: flags_set(instruction), vectors },
  }
}

pub type Footprints {
  by_address: List<Footprint>,
  written: Map<u16, BitSet?> = Map(),  // for the routines that have been asked about
}

pub fn Footprints.new() -> Footprints {
  Footprints { by_address: List.filled(a8.memory_size, Footprint {}) }
}

pub fn Footprints.at(self, address: u16) -> Footprint { @by_address[address] }

// What an instruction changes, along with any routine that it calls.
pub fn Footprints.changed_by(self, instruction: Instruction) -> Parts {
  if instruction is :call(routine) {
    @at(routine).changed
  } else {
    footprint_of(instruction).changed
  }
}

// From before an instruction to after it, which for a call is when it returns.
pub fn Footprints.spread_across(self, instruction: Instruction) -> Spread {
  if instruction is :call(routine) { return @at(routine).spread }
  flow = flow_of(instruction)
  from = if instruction is :compute(:load_a | :load_x, _) { none } else { flow.from }
  Spread {
    a: Parts { a: flow.to != :a or from == :a, x: flow.to == :x and from == :a },
    x: Parts { a: flow.to == :a and from == :x, x: flow.to != :x or from == :x },
  }
}

// Takes the nodes that have just been added to the map. No earlier one can lead to them.
pub fn Footprints.add(edit self, code: CodeMap, nodes: [Node]) {
  var pending = copy nodes
  while pending.pop() is some(node) {
    instruction = node.instruction else continue
    own = footprint_of(instruction)
    var later = Footprint {}
    if node.next() is some(next) { later = @at(next) }
    later.spread = @spread_across(instruction).then(later.spread)
    if node.target() is some(target) {
      // A call's routine returns to this one, and not from it.
      spread = if instruction is :call(_) { Spread {} } else { @at(target).spread }
      later = later.union(Footprint { ..@at(target), spread })
    }

    whole = own.union(Footprint { ..later, used: later.used.without(own.changed) })
    if whole == @at(node.address) { continue }
    @by_address[node.address] = whole
    for edge in code.edges_into[node.address] { pending.push(code.node(edge.from)) }
  }
}

// Returns none if the routine has an indirect jump, and so could write anything.
fn bytes_written(code: CodeMap, routine: u16) -> BitSet? {
  var written = BitSet(), seen = BitSet(), pending: List<u16> = [routine]
  while pending.pop() is some(address) {
    if not seen.add(address) { continue }
    instruction = code.instructions[address] else continue
    if instruction is :jump_indirect(_) { return none }
    if instruction is :write(_, place) {
      end = Int(place.address) + reach_of(place)
      _ = written.add_range(place.address, min(end, a8.memory_size))
      if end > a8.memory_size { _ = written.add_range(0, end - a8.memory_size) }
    }

    if instruction.target() is some(target) { pending.push(target) }
    if instruction.continues() { pending.push(address +% instruction.size()) }
  }

  written
}

// Leaves out writes through a pointer.
pub fn Footprints.can_write(
  edit self,
  code: CodeMap,
  routine: u16,
  address: u16,
  edit effort: Effort,
) -> Bool {
  written = @written.get_or_insert_by(routine, () => {
    effort.spend(:address_set)
    bytes_written(code, routine)
  })

  written?.has(address) else true
}
