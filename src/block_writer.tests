import ./firmware { Firmware }
import ./micro_ops { Blocks, Exit }
import ./r32_machine { Machine }
import ./running { Serial }

// Runs the block with 10 in r1, 20 in r2, and 1, 2, 3 and 4 in memory. Returns its size too.
fn outcome(take writer: BlockWriter) -> (Machine, Int) {
  var blocks = Blocks {}, serial = Serial {}
  var machine = Machine(Firmware { code: [], start: 0, data: [1, 2, 3, 4], protected: [] }, 0)
  machine.registers.set(1, 10)
  machine.registers.set(2, 20)
  writer.finish(edit blocks.ops)
  size = blocks.ops.size - 1
  blocks.ops.push(:jump(Exit { counter: 0, steps: 1 }, micro_ops.no_block))
  _ = blocks.run(1, 0, edit machine, edit serial)
  (machine, size)
}

test "registers can be swapped" {
  var writer = BlockWriter()
  writer.set_register(1, first_value(2))
  writer.set_register(2, first_value(1))
  expect outcome(writer).0.registers.values[1..3] == [20, 10]
}

test "memory is loaded before it's overwritten, and only once" {
  var writer = BlockWriter()
  memory = writer.add_memory()
  writer.add(:store_16(0, writer.operand(:constant(0))))
  writer.set_register(1, :bits(Field { node: memory, shift: 0, width: 16 }))
  writer.set_register(2, symbolic.byte_at(memory, 1))
  (machine, size) = outcome(writer)
  expect machine.registers.values[1..3] == [0x201, 2] and machine.memory[0] == 0 and size == 4
}

test "only the values that are asked for are calculated" {
  var writer = BlockWriter(), total = first_value(1)
  for _ in 0..9 { total = writer.values.compute(:add, total, first_value(2)) }
  writer.set_register(3, total)
  (machine, size) = outcome(writer)
  expect machine.registers.get(3) == 190 and size == 2
}
