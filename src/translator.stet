// Translates a whole image. The new code has the address table, then the search of that table, and
// then each old instruction's translation, in the old order.
part translator_proofs

import bitset { BitSet }
import ./a8
import ./address_table
import ./firmware { Firmware, Span, is_in_spans }
import ./linker { Label, Linked, Linker, Position }
import ./liveness { Wanted }
import ./lowering { Lowering, Purpose, Seam, Sink }
import ./program { Node, Program, covers }
import ./r32 { Transfer }

pub type Entries = List<u16> where it.size > 0

// The new code for one old instruction, which may be none at all.
pub data Piece { node: Node, start: u32, end: u32, flag_instructions: u8 }

pub data Translation {
  firmware: Firmware,
  pieces: List<Piece>,
  instruction_count: Size,
  linked: ProofOnly<Linked>,
}

type Output { linker: Linker, rows: ProofOnly<Size>, flag_instructions: u8 = 0 }
  claim address_table.has_lookup(@linker.added, @linker.labels, @rows)

Output is Sink {
  fn emit(edit self, instruction: r32.Instruction, purpose: Purpose) {
    claim @linker.items() == (old @linker).items() + [:plain(instruction)]

    @linker.add(instruction)
    if purpose is :flags { @flag_instructions += 1 }
  }

  fn emit_jump(edit self, transfer: Transfer, label: Label) {
    claim @linker.items() == (old @linker).items() + [:jump(transfer, label)]

    @linker.add_jump(transfer, label)
  }
}

// Returns the next instruction's address if it isn't the next to be translated, which happens where
// instructions overlap and at the end of memory.
fn detached_next(nodes: [Node], index: Size) -> u16? {
  next = try nodes[index].next()
  if nodes.get(index + 1)?.address == next { none } else { next }
}

// The addresses that can be reached other than by running on from the translation before.
fn find_joins(program: Program) -> BitSet {
  claim every entry in program.entries { result.has(entry) }
  claim every i in 0..program.nodes.size { has_joins_for(result, program.nodes, i) }

  var joins = BitSet()
  for entry in program.entries { joins.add(entry) }
  for index, node in program.nodes {
    if node.target() is some(target) { joins.add(target) }
    if detached_next(program.nodes, index) is some(next) { joins.add(next) }
  }

  joins
}

fn seam_after(nodes: [Node], index: Size, joins: BitSet) -> Seam {
  if detached_next(nodes, index) is some(next) { return :detached(next) }
  if nodes[index].next() is some(next) and joins.has(next) { :joined } else { :plain }
}

// Where a node's new code starts, and how many instructions it needed for its flags alone.
data Draft { start: Position, flag_instructions: u8 }

// Its requirements are what the lowering's proofs suppose of a piece, and of its place in the code.
fn add_node(
  edit code: Lowering<Output>,
  program: Program,
  index: Size,
  wanted: Wanted,
  joins: BitSet,
) -> Draft {
  proved require index < program.nodes.size and has_joins_for(joins, program.nodes, index)
  spec address = program.nodes[index].address
  proved require wanted.is_enough_at(program, address)
  claim if joins.has(address) {
    code.out.linker.labels.get(:translation_of(address)) == result.start
  }

  claim every other: u16 {
    if other != address or not joins.has(address) {
      code.out.linker.labels.get(:translation_of(other))
        == (old code).out.linker.labels.get(:translation_of(other))
    }
  }

  claim code.out.rows == (old code).out.rows and result.start == (old code).out.linker.here()
  claim Lowering<Output>.add_piece.calls.size == 1
  claim before Lowering<Output>.add_piece(_, node, flags, is_join, seam) {
    node == program.nodes[index]
      and flags == wanted
      and is_join == joins.has(address)
      and is_seam_after(seam, program.nodes, index, joins)
  }

  node = program.nodes[index]
  start = code.out.linker.here()
  is_join = joins.has(node.address)
  if is_join { code.out.linker.mark(:translation_of(node.address)) }
  code.add_piece(node, wanted, is_join, seam_after(program.nodes, index, joins))
  Draft { start, flag_instructions: replace(edit code.out.flag_instructions, 0) }
}

fn add_program(edit code: Lowering<Output>, program: Program) -> List<Draft> {
  proved require every address: u16 { not code.out.linker.labels.has(:translation_of(address)) }
  claim result.size == program.nodes.size and code.out.rows == (old code).out.rows
  claim labels_start_drafts(code.out.linker.labels, program.nodes, result)

  joins = find_joins(program)
  wanted = liveness.find_wanted(program)
  var drafts = List<Draft>()
  drafts.reserve_exact(program.nodes.size)
  for index in 0..program.nodes.size {
    invariant drafts.size == index and code.out.rows == (old code).out.rows

    drafts.push(add_node(edit code, program, index, wanted[index], joins))
  }

  drafts
}

// With these as the entry points, an indirect jump can go to any instruction that's translated.
// The given ones all stay, so that one that's marked is still refused.
pub fn every_instruction(image: a8.Image, entries: Entries, marked: [Span] = []) -> Entries {
  Program(image, entries, marked).nodes.filter_map(node => {
    if node.instruction is not none or entries.has(node.address) { node.address } else { none }
  })
}

pub fn translate(image: a8.Image, entries: Entries, marked: [Span] = []) -> Translation {
  spec found = Program(image, entries, marked)
  claim fails == (found.has_marked_entry() or found.writes_directly_into_itself())
  claim if found.has_marked_entry() { fails program.MarkedEntry { .. } }

  // The new machine starts with the old memory, and just the bytes of instructions are protected.
  claim if succeeds { result.firmware.data == image }
  claim if succeeds {
    every address: u16 {
      is_in_spans(result.firmware.protected, address)
        == any node in found.nodes { covers(node, address) }
    }
  }

  // So no write to a marked byte can stop the firmware.
  claim if succeeds {
    every address: u16 {
      if is_in_spans(marked, address) { not is_in_spans(result.firmware.protected, address) }
    }
  }

  claim if succeeds { result.is_laid_out(found.entries) }

  program = Program(image, entries, marked)
  program.refuse_marked_entries()
  program.refuse_writes_into_code()

  var lookup = Linker()
  proof pigeonhole_in_range(program.entries, entry => entry, 0, a8.memory_size)
  address_table.add_lookup(edit lookup, program.entries.size)
  var code = Lowering { out: Output { linker: lookup, rows: proof_only(program.entries.size) } }
  drafts = add_program(edit code, program)
  instruction_count = code.out.linker.instruction_count
  linked = (take code.out.linker).link(address_table.size(program.entries.size))

  // The whole image is kept as data, since firmware may read its own code, as for a checksum.
  firmware = Firmware {
    code: address_table.encode(program.entries, linked) + linked.code,
    start: u32(linked.offset_of(:lookup)),
    data: image,
    protected: program.code_spans(),
  }

  pieces = List.filled_by(drafts.size, i => Piece {
    node: program.nodes[i],
    start: u32(linked.offset_at(drafts[i].start)),
    end: u32(drafts.get(i + 1).map(next => linked.offset_at(next.start)) else firmware.code.size),
    flag_instructions: drafts[i].flag_instructions,
  })

  Translation { firmware, pieces, instruction_count, linked: proof_only(linked) }
}
