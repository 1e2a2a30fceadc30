import ./r32_bench { empty_machine, run_ops }
import ./r32_machine { Machine }

// Runs the block with 10 in r1, 20 in r2, and 1, 2, 3 and 4 in memory. Returns its size too.
fn run_block(take writer: BlockWriter) -> (Machine, Int) {
  var machine = empty_machine([1, 2, 3, 4]), ops = List<Op>()
  machine.registers.set(1, 10)
  machine.registers.set(2, 20)
  writer.finish(edit ops)
  run_ops(edit machine, ops)
  (machine, ops.size)
}

test "registers can be swapped" {
  var writer = BlockWriter()
  writer.set_register(1, first_value(2))
  writer.set_register(2, first_value(1))
  expect run_block(writer).0.registers.values[1..3] == [20, 10]
}

test "memory is loaded before it's overwritten, and only once" {
  var writer = BlockWriter()
  memory = writer.add_memory()
  writer.add(:store_16(0, writer.operand(:constant(0))))
  writer.set_register(1, :bits(Field { node: memory, shift: 0, width: 16 }))
  writer.set_register(2, symbolic.byte_at(memory, 1))
  (machine, size) = run_block(writer)
  expect machine.registers.values[1..3] == [0x201, 2] and machine.memory[0] == 0 and size == 4
}

test "only the values that are asked for are calculated" {
  var writer = BlockWriter(), total = first_value(1)
  for _ in 0..9 { total = writer.values.compute(:add, total, first_value(2)) }
  writer.set_register(3, total)
  (machine, size) = run_block(writer)
  expect machine.registers.get(3) == 190 and size == 2
}
