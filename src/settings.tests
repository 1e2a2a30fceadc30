import ./firmware { Span }

fn at(address: u16, bytes: [u8]) -> Setting { Setting { address, bytes } }

test "the later of two settings wins, and the bytes up to one past the end are zero" {
  expect apply([1, 2, 3], []) == [1, 2, 3]
  expect apply([1, 2, 3], [at(1, [7]), at(0, [4, 5]), at(0, [6])]) == [6, 5, 3]
  expect apply([1, 2, 3], [at(6, [9]), at(2, [7, 8])]) == [1, 2, 7, 8, 0, 0, 9]
  expect apply([], [at(0xfffe, [4, 5])]) == List.filled(0xfffe, u8(0)) + [4, 5]
}

// The last two bytes of code are past the image's end.
fn sample() -> Firmware {
  protected = [Span { first: 1, last: 2 }, Span { first: 0xfffe, last: 0xffff }]
  Firmware { code: [1, 2], start: 1, data: [5, 6, 7, 8], protected }
}

test "bytes beside the code can be set" {
  expect install(sample(), [at(0, [1]), at(3, [2, 3])])
    == Firmware { ..sample(), data: [1, 6, 7, 2, 3] }
}

test "a change to code is refused, and the lowest is named" {
  expect install(sample(), [at(2, [0]), at(0, [0, 0])]) fails ChangedCode { address: 1 }
  expect install(sample(), [at(1, [6, 0])]) fails ChangedCode { address: 2 }
  expect install(sample(), [at(0xfffe, [0, 1])]) fails ChangedCode { address: 0xffff }
}

test "code can be given the value that it has, or be put back" {
  expect install(sample(), [at(0, [1, 6, 7, 2])]).data == [1, 6, 7, 2]
  expect install(sample(), [at(1, [0, 0]), at(1, [6, 7])]) == sample()
}

test "each address has the last byte given for it, or else the one that it had" (
  image: a8.Image,
  given: List<(u8, List<u8>)>,
  is_at_top: Bool,
) {
  var settings = List<Setting>(), last_given = Map<Int, u8>()
  for (offset, bytes) in given {
    if bytes.is_empty() { continue }
    address = if is_at_top { a8.memory_size - bytes.size - offset % 8 } else { Int(offset % 32) }
    settings.push(at(u16(address), bytes))
    for i, byte in bytes { last_given[address + i] = byte }
  }

  expect a8.load_image(apply(image, settings))
    == List.filled_by(a8.memory_size, i => last_given.get(i) else image.get(i) else 0)
}

test "a setting reads back from its text" (setting: Setting) {
  expect Setting.read("{setting}") == setting
}
