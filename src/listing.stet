// Shows what a translation did.
import ./a8 { address_text }
import ./lowering
import ./r32 { Instruction, Operand, Register, Test }
import ./translator { Translation }

fn name_of(register: Register) -> Text {
  match register {
    lowering.a => "a"
    lowering.x => "x"
    lowering.c => "c"
    lowering.z => "z"
    lowering.v => "v"
    else => "r{register}"
  }
}

fn operand_text(operand: Operand) -> Text {
  match operand {
    :register(register) => name_of(register)
    :constant(value) => if value <= 256 { "{value}" } else { address_text(value) }
  }
}

fn compared(test: Test) -> Text { "{name_of(test.left)}, {operand_text(test.right)}" }

fn instruction_text(instruction: Instruction, at: Int) -> Text {
  match instruction {
    :compute(operation, to, left, right) =>
      "{operation.mnemonic} {name_of(to)}, {name_of(left)}, {operand_text(right)}"
    :set(to, test) => "s{test.relation.mnemonic} {name_of(to)}, {compared(test)}"
    :access(access, value, base, offset) =>
      "{access.mnemonic} {name_of(value)}, [{name_of(base)} + {operand_text(offset)}]"
    :transfer(:jump, distance) => "jmp {address_text(at + distance)}"
    :transfer(:call, distance) => "call {address_text(at + distance)}"
    :transfer(:branch(test), distance) =>
      "b{test.relation.mnemonic} {compared(test)}, {address_text(at + distance)}"
    :ret => "ret"
    :jump_to(register) => "jr {name_of(register)}"
    :input(register) => "in {name_of(register)}"
    :output(register) => "out {name_of(register)}"
    :trap(trap, register) => "trap {trap.name}, {name_of(register)}"
  }
}

// Returns a line for each new instruction from `start` up to `end`.
fn disassemble(code: [u8], start: Int, end: Int) -> List<Text> {
  var lines = List<Text>(), at = start
  while at < end {
    (instruction, size) =
      r32.decode(code[at..end]) else panic("the linker wrote whole instructions")
    lines.push("{address_text(at)}  {instruction_text(instruction, at)}")
    at += size
  }

  lines
}

fn add_rows(edit text: Text, heading: Str, lines: [Text]) {
  if lines.is_empty() { text.add("{heading}\n") }
  for i, line in lines {
    text.add("{(if i == 0 { heading } else { "" }).pad_end(26)}{line}\n")
  }
}

// Puts each old instruction beside its translation.
pub fn side_by_side(translation: Translation) -> Text {
  code = translation.firmware.code[..]
  var text = ""
  add_rows(
    edit text,
    "table lookup",
    disassemble(code, translation.firmware.start, translation.pieces[0].start),
  )
  for piece in translation.pieces {
    heading = "{address_text(piece.node.address)}  {piece.node}"
    add_rows(edit text, heading, disassemble(code, piece.start, piece.end))
  }

  text
}

pub fn summary(translation: Translation) -> Text {
  Translation { firmware, pieces, instruction_count, linked: _ } = translation
  old_count = pieces.count(piece => piece.node.instruction is not none)
  old_bytes = firmware.protected.sum(span => Int(span.last) - span.first + 1)
  for_flags = pieces.sum(piece => Int(piece.flag_instructions))
  "A8:  {old_count.with_noun("instruction", "instructions")} in {old_bytes.with_noun("byte", "bytes")}\n"
    + "R32: {instruction_count.with_commas()} instructions in {firmware.code.size.with_commas()} bytes, with the address table\n"
    + "instructions that only imitate flags: {for_flags.with_commas()}\n"
}

// Names the first of the addresses, and counts the others.
fn first_and_others(addresses: [u16]) -> Text? {
  first = address_text(try addresses.first())
  others = if addresses.size > 1 { ", and {(addresses.size - 1).with_commas()} more," } else { "" }
  "{first}{others}"
}

fn places_of(translation: Translation, instruction: a8.Instruction?) -> Text? {
  pieces = translation.pieces.filter(piece => piece.node.instruction == instruction)
  first_and_others(pieces.map(piece => piece.node.address))
}

pub fn warnings(translation: Translation, open_jumps: [u16] = []) -> List<Text> {
  var lines = List<Text>()

  // Firmware seldom means to run an illegal opcode, so one suggests that data was taken for code.
  if places_of(translation, :illegal) is some(places) {
    lines.push("an illegal instruction at {places} may be reached, and would stop the firmware")
  }

  if places_of(translation, none) is some(places) {
    lines.push(
      "the instruction at {places} is marked as data, and would stop the firmware if reached"
    )
  }

  if first_and_others(open_jumps) is some(places) {
    lines.push(
      "the jump at {places} is open, and would stop the firmware if its target isn't an entry point"
    )
  }

  lines
}
