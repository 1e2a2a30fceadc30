fn decoded(opcode: u8) -> Text { "{decode(opcode, 0x1234)}" }

test decoded {
  0x00 => "illegal"
  0x01 => "halt"
  0x04 => "call 0x1234"
  0x0b => "jz 0x1234"
  0x14 => "ror"
  0x20 => "illegal"
  0x21 => "sta 0x1234"
  0x32 => "jmi 0x1234,x"
  0x4c => "adc #52"
  0x6b => "cpx (0x1234),x"
  0x6c => "illegal"
}

test "an instruction's bytes read back, even across the end of memory" (instruction: Instruction) {
  address: u16 = each(0, 0xfffe, 0xffff)
  var bytes = List<u8>(), memory = load_image([])
  instruction.encode(edit bytes)
  for i, byte in bytes { memory[address +% u16(i)] = byte }
  expect bytes.size == instruction.size()
  expect fetch(memory, address) == instruction
}

test "each legal opcode has an instruction of its own" {
  var legal = 0
  for opcode in 0..256 {
    instruction = decode(u8(opcode), 0)
    if instruction is :illegal { continue }
    expect instruction.fields().0 == opcode
    legal += 1
  }

  // Control, the serial line, branches, implied, five with three modes, and eleven with four.
  expect legal == 4 + 2 + 6 + 13 + 5 * 3 + 11 * 4
}
