// Translates a whole image. The new code has the address table, then the search of that table, and
// then each old instruction's translation, in the old order.
import bitset { BitSet }
import ./a8
import ./address_table
import ./firmware { Firmware, is_in_spans }
import ./flags { FlagSet }
import ./linker { Label, Linker, Position }
import ./liveness { Wanted }
import ./lowering { Lowering, Purpose, Sink }
import ./program { Node, Program, covers }
import ./r32 { Transfer }

pub type Entries = List<u16> where it.size > 0

// The new code for one old instruction, which may be none at all.
pub data Piece { node: Node, start: u32, end: u32, flag_instructions: u8 }

pub data Translation { firmware: Firmware, pieces: List<Piece>, instruction_count: Size }

type Output { linker: Linker, flag_instructions: u8 = 0 }

Output is Sink {
  fn emit(edit self, instruction: r32.Instruction, purpose: Purpose) {
    @linker.add(instruction)
    if purpose is :flags { @flag_instructions += 1 }
  }
}

// Returns the next instruction's address if it isn't the next to be translated, which happens where
// instructions overlap and at the end of memory.
fn detached_next(nodes: [Node], index: Size) -> u16? {
  next = try nodes[index].next()
  if nodes.get(index + 1)?.address == next { none } else { next }
}

// The addresses that can be reached other than by running on from the translation before.
fn find_joins(program: Program) -> BitSet {
  var joins = BitSet()
  for entry in program.entries { joins.add(entry) }
  for index, node in program.nodes {
    if node.instruction.target() is some(target) { joins.add(target) }
    if detached_next(program.nodes, index) is some(next) { joins.add(next) }
  }

  joins
}

fn go(edit code: Lowering<Output>, transfer: Transfer, label: Label, wanted: FlagSet) {
  code.save(wanted)
  code.out.linker.add_jump(transfer, label)
}

fn add_instruction(edit code: Lowering<Output>, node: Node, wanted: Wanted) {
  Wanted { at_next, at_target } = wanted
  address = address_table.address_register
  match node.instruction {
    :compute(operation, source) => code.compute(operation, source, at_next)
    :write(write, place) => code.write(write, place)
    :implied(implied) => code.implied(implied, at_next)
    :input => code.input(at_next)
    :output => code.out.emit(:output(lowering.a), :work)
    :branch(condition, target) => {
      // Saving a flag can change its test, so that comes first.
      code.save(at_target)
      code.out.linker.add_jump(:branch(code.test_for(condition)), :translation_of(target))
    }
    :jump(target) => go(edit code, :jump, :translation_of(target), at_target)
    :jump_indirect(place) => {
      (base, offset) = code.locate(place)
      code.out.emit(:access(:load_word, address, base, offset), :work)
      go(edit code, :jump, :lookup, at_target)
    }
    :call(target) => {
      go(edit code, :call, :translation_of(target), at_target)
      code.join()
    }
    :ret => {
      code.save(at_target)
      code.out.emit(:ret, :work)
    }
    :halt => code.out.emit(:trap(:halt, 0), :work)
    :illegal => {
      code.out.emit(:compute(:bit_or, address, 0, :constant(node.address)), :work)
      code.out.emit(:trap(:illegal, address), :work)
    }
  }
}

// Where a node's new code starts, and how many instructions it needed for its flags alone.
data Draft { start: Position, flag_instructions: u8 }

fn add_program(edit code: Lowering<Output>, program: Program) -> List<Draft> {
  joins = find_joins(program)
  wanted = liveness.find_wanted(program)
  var drafts = List<Draft>()
  drafts.reserve_exact(program.nodes.size)
  for index, node in program.nodes {
    start = code.out.linker.here()
    if joins.has(node.address) {
      code.out.linker.mark(:translation_of(node.address))
      code.join()
    }

    add_instruction(edit code, node, wanted[index])
    if node.next() is some(next) and joins.has(next) { code.save(wanted[index].at_next) }
    if detached_next(program.nodes, index) is some(next) {
      code.out.linker.add_jump(:jump, :translation_of(next))
    }

    drafts.push(Draft { start, flag_instructions: replace(edit code.out.flag_instructions, 0) })
  }

  drafts
}

// With these as the entry points, an indirect jump can go to any instruction that's translated.
pub fn every_instruction(image: a8.Image, entries: Entries) -> Entries {
  Program(image, entries).nodes.map(node => node.address)
}

pub fn translate(image: a8.Image, entries: Entries) -> Translation {
  spec found = Program(image, entries)
  claim fails == found.writes_directly_into_itself()

  // The new machine starts with the old memory, and just the bytes of instructions are protected.
  claim if succeeds { result.firmware.data == image }
  claim if succeeds {
    every address: u16 {
      is_in_spans(result.firmware.protected, address)
        == any node in found.nodes { covers(node, address) }
    }
  }

  program = Program(image, entries)
  program.refuse_writes_into_code()

  var code = Lowering { out: Output { linker: Linker() } }
  address_table.add_lookup(edit code.out.linker, program.entries.size)
  drafts = add_program(edit code, program)
  instruction_count = code.out.linker.instruction_count
  linked = (take code.out.linker).link(address_table.size(program.entries.size))

  // The whole image is kept as data, since firmware may read its own code, as for a checksum.
  firmware = Firmware {
    code: address_table.encode(program.entries, linked) + linked.code,
    start: u32(linked.offset_of(:lookup)),
    data: image,
    protected: program.code_spans(),
  }

  pieces = List.filled_by(drafts.size, i => Piece {
    node: program.nodes[i],
    start: u32(linked.offset_at(drafts[i].start)),
    end: u32(drafts.get(i + 1).map(next => linked.offset_at(next.start)) else firmware.code.size),
    flag_instructions: drafts[i].flag_instructions,
  })

  Translation { firmware, pieces, instruction_count }
}
