fn sample() -> Firmware {
  Firmware { code: [1, 2], start: 1, data: [3], protected: [Span { first: 0, last: 0x102 }] }
}

fn with_checksum(take bytes: List<u8>) -> List<u8> {
  bytes.put_le32(crc.crc32(0, bytes))
  bytes
}

test "the layout, worked by hand" {
  parts = concat(["R32F", [1, 0, 0, 0, 2, 0, 0, 0, 1, 0, 0, 0], [1, 2], [3], [0, 0, 2, 1]])
  expect sample().encode() == with_checksum(parts)
}

test "a file reads back" (firmware: Firmware) { expect decode(firmware.encode()) == firmware }

test "a file that's cut short or has a flipped bit is refused" {
  file = sample().encode()
  for at in 0..file.size {
    var damaged = copy file
    damaged[at] ^= 0x10
    reason: Damage = if at < 4 { :not_firmware } else { :bad_checksum }
    expect decode(damaged) fails reason
    expect decode(file[..at]) fails reason
  }
}

test "impossible parts are refused, even with the right checksum" {
  empty = concat(["R32F", [u8(0); 12]])
  expect decode(with_checksum(empty)) succeeds
  expect decode(with_checksum(empty[..15])) fails :bad_layout
  expect decode(with_checksum(concat([empty, [2, 0, 1, 0]]))) fails :bad_layout
  expect decode(with_checksum(concat([empty, [1, 0, 2, 0, 2, 0, 3, 0]]))) fails :bad_layout
}
