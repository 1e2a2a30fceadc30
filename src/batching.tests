import ./micro_ops { Bits }
import ./r32_bench { empty_machine, run_ops }

// Returns the registers and the start of memory afterward.
fn state_after(ops: [Op]) -> ([u32; 16], List<u8>) {
  var machine = empty_machine(List.filled_by(32, i => u8(200 + i)))
  for i in 1..16 { machine.registers.set(u8(i), u32(i) *% 0x9e37_79b9) }
  run_ops(edit machine, ops)
  (machine.registers.values, machine.memory[..32])
}

test "batches do what the ops would" (is_load: Bool, moves: List<(Bool, Shift, Bool)>) {
  var ops = List<Op>(), batched = List<Op>()
  for i, (is_word, shift, is_masked) in moves.first_items(15) {
    (slot, address) = (u16(i + 1), u16(2 * i))
    value = Operand {
      bits: Bits { slot, shift, mask: if is_masked { 255 } else { 0xffff } },
      addend: 0,
    }

    ops.push(match (is_load, is_word) {
      (true, true) => :load_16(slot, address)
      (true, false) => :load_8(slot, address)
      (false, true) => :store_16(address, value)
      (false, false) => :store_8(address, value)
    })
  }

  add_batched(edit batched, ops)
  expect state_after(batched) == state_after(ops) and batched.size <= ops.size
}

test "four words and two bytes take one op" {
  var batched = List<Op>()
  add_batched(edit batched, List.filled(2, Op.load_8(1, 0)) + List.filled(4, Op.load_16(2, 0)))
  expect batched is [:load_batch(_)]
}
