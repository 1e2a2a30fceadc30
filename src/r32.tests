fn bytes_of(instruction: Instruction) -> List<u8> {
  var bytes = List<u8>()
  instruction.encode(edit bytes)
  bytes
}

test "encodings, worked by hand" {
  expect bytes_of(:compute(:bit_and, 1, 1, :constant(255))) == [0b00010_010, 0x11]
  expect bytes_of(:compute(:add, 1, 1, :register(7))) == [0b00000_111, 0x17]
  expect bytes_of(:compute(:add, 3, 1, :register(7))) == [0b00000_110, 0x31, 7]
  expect bytes_of(:access(:store_byte, 1, 2, :constant(0x1234))) == [0b10000_100, 0x12, 0x34, 0x12]
  expect bytes_of(:transfer(:jump, -2)) == [0b11001_001, 0xfe]
  is_five = Test { left: 1, relation: :equal, right: :constant(5) }
  expect bytes_of(:transfer(:branch(is_five), 128)) == [0b10011_011, 0x12, 5, 128, 0]

  // Saved firmware depends on the number of each reason to stop.
  for reason, trap in [Trap.halt, :illegal, :untranslated, :marked] {
    expect bytes_of(:trap(trap, 15)) == [0b11111_000, u8(0xf0 + reason)]
  }
}

test "an instruction's bytes read back, and no fewer do" (instruction: Instruction, rest: [u8]) {
  bytes = bytes_of(instruction)
  expect decode(bytes + rest) == (instruction, bytes.size)
  for size in 0..bytes.size { expect decode(bytes[..size]) is none }
}

test "numbers at the edges of each size read back" {
  edge = each(0x80, 0x100, 0x8000, 0x1_0000) + each(-1, 0, 1)
  test = Test { left: 1, relation: :below, right: :constant(u32(edge)) }
  instruction: Instruction = :transfer(:branch(test), i32(edge * each(1, -1)))
  expect decode(bytes_of(instruction)) == (instruction, bytes_of(instruction).size)
}

test "bytes that aren't an instruction" {
  expect decode([0b00000_110, 0x11, 16]) is none  // There's no such register,
  expect decode([0b11001_011, 0, 0, 0]) is none   // size of distance,
  expect decode([0b10011_111, 0x11, 0]) is none   // form of branch
  expect decode([0b11111_000, 0x04]) is none      // or trap.
}
