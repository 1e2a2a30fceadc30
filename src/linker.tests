fn Linker.pad(edit self, bytes: Int) {
  for _ in 0..bytes { @add(:ret) }
}

fn forward_size(gap: Int) -> Int {
  var linker = Linker()
  linker.add_jump(:jump, :lookup)
  linker.pad(gap)
  linker.mark(:lookup)
  linker.link(0).code.size - gap
}

test forward_size {
  0      => 2
  125    => 2
  126    => 3
  32_764 => 3
  32_765 => 5
}

fn backward_size(gap: Int) -> Int {
  var linker = Linker()
  linker.mark(:lookup)
  linker.pad(gap)
  linker.add_jump(:call, :lookup)
  linker.link(0).code.size - gap
}

test backward_size {
  0      => 2
  128    => 2
  129    => 3
  32_768 => 3
  32_769 => 5
}

data Block { transfer: Transfer, to: u8, padding: u8 }

// Jumps that pass over each other make each other grow.
test "every jump lands on its label" (blocks: List<Block>, origin: u8) {
  var linker = Linker()
  for i, block in blocks {
    linker.mark(:probe(i))
    linker.add_jump(block.transfer, :probe(Int(block.to) % blocks.size))
    linker.pad(block.padding % 64)
  }

  linked = linker.link(origin)
  for i, block in blocks {
    offset = linked.offset_of(:probe(i))
    distance = linked.offset_of(:probe(Int(block.to) % blocks.size)) - offset
    expect r32.decode(linked.code[offset - origin..])?.0 == :transfer(block.transfer, i32(distance))
  }
}
