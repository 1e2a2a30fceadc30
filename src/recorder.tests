test "three instructions that count in r0 aren't an increment, since it stays zero" {
  scratch: Register = each(0, 4)
  var code = List<u8>()
  Instruction.access(:load_byte, scratch, 0, :constant(9)).encode(edit code)
  Instruction.compute(:add, scratch, scratch, :constant(1)).encode(edit code)
  Instruction.access(:store_byte, scratch, 0, :constant(9)).encode(edit code)
  expect (increment_at(code, 0, code.size) is none) == (scratch == 0)
}
