test "a byte is constant up to the image's end" {
  var constants = Constants([1, 2, 3]), effort = Effort(0)
  expect constants.word(1, 0, edit effort) == 0x0302
  expect constants.word(2, 0, edit effort) is none and constants.byte(3, 0, edit effort) is none
}

test "a write spoils the bytes that it could reach with any X, and names their readers once" {
  (mode, reach) = each((a8.Mode.direct, 1), (:indexed, 256), (:pointer, 0))
  first: u16 = each(0x10, 0xfff0)
  var constants = Constants(List.filled(a8.memory_size, u8(7))), effort = Effort(0)
  around = List.filled_by(260, i => first -% 2 +% u16(i))
  for address in around { expect constants.byte(address, ~address, edit effort) == 7 }

  spoiled = around[2..2 + reach]
  expect constants.add_write(Place { mode, address: first }) == spoiled.map(address => ~address)
  expect constants.add_write(Place { mode, address: first }).is_empty()
  expect around.filter(address => constants.byte(address, 0, edit effort) is none) == spoiled
}
