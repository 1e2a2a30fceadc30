// Sets up an R32 that has no code, for tests that hand it instructions or ops themselves.
import ./firmware { Firmware, Span }
import ./micro_ops { Blocks, Exit, Op }
import ./r32_machine { Machine }
import ./running { Serial }

pub fn empty_machine(data: [u8] = [], protected: [Span] = [], entry: u16 = 0) -> Machine {
  Machine(Firmware { code: [], start: 0, data, protected }, entry)
}

// Runs the ops once, as a block.
pub fn run_ops(edit machine: Machine, ops: [Op]) {
  var blocks = Blocks {}, serial = Serial {}
  blocks.ops.extend(ops)
  blocks.ops.push(:jump(Exit { counter: 0, steps: 1 }, micro_ops.no_block))
  _ = blocks.run(1, 0, edit machine, edit serial)
}
