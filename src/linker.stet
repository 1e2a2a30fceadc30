// Collects new code, and gives each jump the shortest encoding that reaches its label.
import ./r32 { Instruction, Transfer }

// `lookup` is the search of the address table, and `probe` is a step in that search.
pub type Label = translation_of(u16) | lookup | probe(Int)

// A place in the code, which can be known before the jumps' sizes are.
pub type Position { plain_bytes: u32, jumps: u32 }

data Jump { position: Position, transfer: Transfer, label: Label }

pub type Linker {
  plain: List<u8> = [],  // everything but the jumps, already encoded
  jumps: List<Jump> = [],
  labels: Map<Label, Position> = Map(),
  pub readonly instruction_count: Size = 0,
}

pub type Linked {
  pub readonly code: List<u8>,
  origin: Size,
  labels: Map<Label, Position>,
  jump_bytes: List<Int>,
}

pub fn Linker.new() -> Linker { Linker {} }

pub fn Linker.here(self) -> Position {
  Position { plain_bytes: u32(@plain.size), jumps: u32(@jumps.size) }
}

pub fn Linker.mark(edit self, label: Label) { @labels[label] = @here() }

pub fn Linker.add(edit self, instruction: Instruction) {
  instruction.encode(edit @plain)
  @instruction_count += 1
}

pub fn Linker.add_jump(edit self, transfer: Transfer, label: Label) {
  @jumps.push(Jump { position: @here(), transfer, label })
  @instruction_count += 1
}

// `jump_bytes[n]` is the size of the first n jumps.
fn Position.offset(self, jump_bytes: [Int]) -> Int { @plain_bytes + jump_bytes[@jumps] }

fn Jump.distance(self, target: Position, jump_bytes: [Int]) -> i32 {
  i32(target.offset(jump_bytes) - @position.offset(jump_bytes))
}

// Starts from jumps of no size, and lets them grow until they all reach. A distance never shrinks,
// so neither does a jump, and the first sizes that are stable are the smallest.
fn Linker.settle(self, targets: [Position]) -> List<Int> {
  heads = @jumps.map(jump => jump.transfer.size_without_distance())
  var jump_bytes = List.filled(@jumps.size + 1, 0), grown = List.filled(@jumps.size + 1, 0)
  loop {
    for i, jump in @jumps {
      grown[i + 1] = grown[i] + heads[i] + r32.distance_size(jump.distance(targets[i], jump_bytes))
    }

    if grown == jump_bytes { return jump_bytes }
    swap(edit jump_bytes, edit grown)
  }
}

// `origin` is the code address at which the result will be placed.
pub fn Linker.link(take self, origin: Size) -> Linked {
  targets = @jumps.map(jump => @labels.get(jump.label) else panic("every label has been marked"))
  jump_bytes = @settle(targets)
  var code = List<u8>(), copied = 0
  code.reserve_exact(@plain.size + jump_bytes[@jumps.size])
  for i, jump in @jumps {
    code.extend(@plain[copied..jump.position.plain_bytes])
    copied = jump.position.plain_bytes
    Instruction.transfer(jump.transfer, jump.distance(targets[i], jump_bytes)).encode(edit code)
  }

  code.extend(@plain[copied..])
  Linked { code, origin, labels: take @labels, jump_bytes }
}

pub fn Linked.offset_at(self, position: Position) -> Int { @origin + position.offset(@jump_bytes) }

pub fn Linked.offset_of(self, label: Label) -> Int {
  @offset_at(@labels.get(label) else panic("every label has been marked"))
}
