// Collects new code, and gives each jump the shortest encoding that reaches its label.
part linker_proofs

import ./r32 { Instruction, Transfer, encoding }

// `lookup` is the search of the address table, and `probe` is a step in that search.
pub type Label = translation_of(u16) | lookup | probe(Int)

// A place in the code, which can be known before the jumps' sizes are.
pub type Position { plain_bytes: u32, jumps: u32 }

data Jump { position: Position, transfer: Transfer, label: Label }

pub type Item = plain(Instruction) | jump(Transfer, Label)

// Proofs keep one of these for each instruction that's added.
pub data Added { item: Item, start: Position, end: Position }

pub type Linker {
  plain: List<u8> = [],  // everything but the jumps, already encoded
  jumps: List<Jump> = [],
  pub readonly labels: Map<Label, Position> = Map(),
  pub readonly instruction_count: Size = 0,
  pub readonly added: ProofOnly<List<Added>> = proof_only([]),
}
  claim every i, jump in @jumps {
    jump.position.jumps == i and jump.position.plain_bytes <= @plain.size
  }
  claim every added in @added { added.is_in(@plain, @jumps) }
  claim every i in 1..@added.size { @added[i].start == @added[i - 1].end }
  claim if @added.last() is some(added) {
    added.end.plain_bytes == @plain.size and added.end.jumps == @jumps.size
  }

pub type Linked {
  pub readonly code: List<u8>,
  pub readonly origin: Size,
  pub readonly labels: Map<Label, Position>,
  jump_bytes: List<Int>,
  pub readonly added: ProofOnly<List<Added>>,
}

pub fn Linker.new() -> Linker { Linker {} }

pub spec fn Linker.items(self) -> [Item] { @added.map(added => added.item) }

pub fn Linker.here(self) -> Position {
  Position { plain_bytes: u32(@plain.size), jumps: u32(@jumps.size) }
}

pub fn Linker.mark(edit self, label: Label) { @labels[label] = @here() }

pub fn Linker.add(edit self, instruction: Instruction) {
  claim @added
    == old @added + [Added { item: :plain(instruction), start: (old self).here(), end: @here() }]
  claim identical(@labels, old @labels)

  start = @here()
  instruction.append_to(edit @plain)
  @instruction_count += 1
  end = Position { ..start, plain_bytes: u32(@plain.size) }
  @added = proof_only(@added + [Added { item: :plain(instruction), start, end }])
}

pub fn Linker.add_jump(edit self, transfer: Transfer, label: Label) {
  claim @added
    == old @added + [Added { item: :jump(transfer, label), start: (old self).here(), end: @here() }]
  claim identical(@labels, old @labels)

  start = @here()
  @jumps.push(Jump { position: start, transfer, label })
  @instruction_count += 1
  end = Position { ..start, jumps: u32(@jumps.size) }
  @added = proof_only(@added + [Added { item: :jump(transfer, label), start, end }])
}

// `jump_bytes[n]` is the size of the first n jumps.
fn Position.offset(self, jump_bytes: [Int]) -> Int { @plain_bytes + jump_bytes[@jumps] }

fn Jump.distance(self, target: Position, jump_bytes: [Int]) -> i32 {
  i32(target.offset(jump_bytes) - @position.offset(jump_bytes))
}

// Starts from jumps of no size, and lets them grow until they all reach. A distance never shrinks,
// so neither does a jump, and the first sizes that are stable are the smallest.
fn Linker.settle(self, targets: [Position]) -> List<Int> {
  proved require targets.size == @jumps.size
  claim result.size == @jumps.size + 1 and result[0] == 0
  claim every i, jump in @jumps {
    result[i + 1] - result[i] == encoding(jump.instruction(targets[i], result)).size
  }

  heads = @jumps.map(jump => jump.transfer.size_without_distance())
  var jump_bytes = List.filled(@jumps.size + 1, 0), grown = List.filled(@jumps.size + 1, 0)
  loop {
    invariant jump_bytes.size == @jumps.size + 1 and grown.size == @jumps.size + 1
    invariant jump_bytes[0] == 0 and grown[0] == 0

    for i, jump in @jumps {
      invariant grown.size == @jumps.size + 1 and grown[0] == 0
      invariant every k in 0..i {
        grown[k + 1] - grown[k] == encoding(@jumps[k].instruction(targets[k], jump_bytes)).size
      }

      grown[i + 1] = grown[i] + heads[i] + r32.distance_size(jump.distance(targets[i], jump_bytes))
    }

    if grown == jump_bytes { return jump_bytes }
    swap(edit jump_bytes, edit grown)
  }
}

// `origin` is the code address at which the result will be placed.
pub fn Linker.link(take self, origin: Size) -> Linked {
  claim result.added == @added and identical(result.labels, @labels) and result.origin == origin

  // The code has all that was added, in order and with nothing between, and each jump lands on its
  // label.
  claim every added in @added { result.has(added) }
  claim every i in 1..result.added.size { result.added[i].start == result.added[i - 1].end }

  targets = @jumps.map(jump => @labels.get(jump.label) else panic("every label has been marked"))
  jump_bytes = @settle(targets)
  var code = List<u8>(), copied = 0
  code.reserve_exact(@plain.size + jump_bytes[@jumps.size])
  for i, jump in @jumps {
    invariant copied == run_start(@jumps, i) and code.size == copied + jump_bytes[i]
    invariant every k in 0..i { has_run(code, @plain, @jumps, jump_bytes, k) }
    invariant every k in 0..i { has_jump(code, @jumps[k], targets[k], jump_bytes) }

    code.extend(@plain[copied..jump.position.plain_bytes])
    copied = jump.position.plain_bytes
    Instruction.transfer(jump.transfer, jump.distance(targets[i], jump_bytes)).append_to(edit code)
  }

  code.extend(@plain[copied..])
  prove every k in 0..=@jumps.size { has_run(code, @plain, @jumps, jump_bytes, k) }
  prove every k in 0..@jumps.size { has_jump(code, @jumps[k], targets[k], jump_bytes) }
  Linked { code, origin, labels: take @labels, jump_bytes, added: @added }
}

// The code address of a place, and of a label.
pub spec fn Linked.address(self, position: Position) -> Int {
  @origin + offset(position, @jump_bytes)
}

pub spec fn Linked.address_of(self, label: Label) -> Int {
  if @labels.get(label) is some(position) { @address(position) } else { -1 }
}

// What was added, with a distance in place of a jump's label.
pub spec fn Linked.instruction(self, added: Added) -> Instruction {
  match added.item {
    :plain(instruction) => instruction
    :jump(transfer, label) =>
      :transfer(transfer, i32.wrap(@address_of(label) - @address(added.start)))
  }
}

// Whether the code has just this from its start to its end, and if it's a jump, it lands on its
// label.
pub spec fn Linked.has(self, added: Added) -> Bool {
  start = @address(added.start)
  instruction = @instruction(added)
  appears_at(@code, encoding(instruction), start - @origin)
    and @address(added.end) == start + encoding(instruction).size
    and if added.item is :jump(_, label) {
      @labels.has(label)
        and instruction is :transfer(_, distance)
        and start + distance == @address_of(label)
    }
}

// Whether the machine's code has all that was added, in order, where it was linked to be.
pub spec fn Linked.is_loaded_in(self, code: [u8]) -> Bool {
  appears_at(code, @code, @origin)
    and (every added in @added { @has(added) })
    and every i in 1..@added.size { @added[i].start == @added[i - 1].end }
}

// The machine reads each instruction as it was added, and then gets to the next or to its label.
pub proof fn runs_as_added(linked: Linked, code: [u8], index: Int) {
  require code.size <= Size.max_items(), linked.is_loaded_in(code), 0 <= index < linked.added.size

  spec added = linked.added[index]
  spec start = linked.address(added.start)
  claim r32.decode_at(code, start) is some((instruction, size))
    and instruction == linked.instruction(added)
    and start + size == linked.address(added.end)
  claim if added.item is :jump(transfer, label) {
    linked.instruction(added) is :transfer(kind, distance)
      and kind == transfer
      and start + distance == linked.address_of(label)
  }

  r32.decodes_in_place(code, start, linked.instruction(added))
}

pub fn Linked.offset_at(self, position: Position) -> Int {
  claim result == @address(position)

  @origin + position.offset(@jump_bytes)
}

pub fn Linked.offset_of(self, label: Label) -> Int {
  claim @labels.has(label) and result == @address_of(label)

  @offset_at(@labels.get(label) else panic("every label has been marked"))
}
