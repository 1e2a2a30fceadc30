import ./firmware { Firmware }
import ./micro_ops { Bits, Blocks, Exit }
import ./r32_machine { Machine }
import ./running { Serial }

// Returns the registers and the start of memory afterward.
fn outcome(ops: [Op]) -> ([u32; 16], List<u8>) {
  var blocks = Blocks {}, serial = Serial {}
  data = List.filled_by(32, i => u8(200 + i))
  var machine = Machine(Firmware { code: [], start: 0, data, protected: [] }, 0)
  for i in 1..16 { machine.registers.set(u8(i), u32(i) *% 0x9e37_79b9) }
  blocks.ops.extend(ops)
  blocks.ops.push(:jump(Exit { counter: 0, steps: 1 }, micro_ops.no_block))
  _ = blocks.run(1, 0, edit machine, edit serial)
  (machine.registers.values, machine.memory[..32])
}

test "batches do what the ops would" (is_load: Bool, moves: List<(Bool, Shift, Bool)>) {
  var ops = List<Op>(), batched = List<Op>()
  for i, (is_word, shift, is_masked) in moves.first_items(15) {
    (slot, address) = (u16(i + 1), u16(2 * i))
    value = Operand {
      bits: Bits { slot, shift, mask: if is_masked { 255 } else { 0xffff } },
      addend: 0,
    }

    ops.push(match (is_load, is_word) {
      (true, true) => :load_16(slot, address)
      (true, false) => :load_8(slot, address)
      (false, true) => :store_16(address, value)
      (false, false) => :store_8(address, value)
    })
  }

  add_batched(edit batched, ops)
  expect outcome(batched) == outcome(ops) and batched.size <= ops.size
}

test "four words and two bytes take one op" {
  var batched = List<Op>()
  add_batched(edit batched, List.filled(2, Op.load_8(1, 0)) + List.filled(4, Op.load_16(2, 0)))
  expect batched is [:load_batch(_)]
}
