import ./firmware { Span }
import ./r32_bench { empty_machine }

fn whole(slot: Slot) -> Bits { Bits { slot, shift: 0, mask: u32.max_value() } }

fn value_of(slot: Slot) -> Operand { Operand { bits: whole(slot), addend: 0 } }

fn exit_to(counter: u32) -> Exit { Exit { counter, steps: 10 } }

// The first op's position is 1. Address 9 is protected, and the entry register holds 9 too.
fn outcome(ops: [Op], input: [u8] = []) -> (Departure, Int, List<u8>) {
  var blocks = Blocks {}, serial = Serial { input }
  var machine = empty_machine(protected: [Span { first: 9, last: 9 }], entry: 9)
  blocks.ops.extend(ops)
  blocks.by_entry[9] = u32(ops.size)
  blocks.by_counter[70] = u32(ops.size)
  departure = blocks.run(1, 100, edit machine, edit serial)
  (departure, machine.counter, serial.output)
}

test "a word is read, scaled, stored and sent" {
  ops: List<Op> = [
    :input(16, 2, exit_to(5)),
    :scale(17, Bits { slot: 16, shift: 0, mask: 0xffff }, -3, 1),
    :store_16(0x100, value_of(17)),
    :load_8(18, 0x101),
    :output(value_of(18)),
    :jump(exit_to(6), no_block),
  ]

  expect outcome(ops, [0, 1, 7]) == (Departure { steps: 10, reason: :jumped(6) }, 6, [0xfd])
  expect outcome(ops, [0]) == (Departure { steps: 10, reason: :stuck }, 5, [])
}

test "what would stop the machine is left to the plain one" {
  op = each(Op.ret(0, exit_to(5)), :store_at(value_of(15), value_of(15), exit_to(5)))
  expect outcome([op]) == (Departure { steps: 10, reason: :stuck }, 5, [])
}

test "each way from one block to another" {
  last: Op = :jump(exit_to(6), no_block)
  expect outcome([:dispatch(value_of(15), exit_to(0)), last]).0.steps == 20
  expect outcome([:push_return(70), :ret(71, exit_to(0)), last]).0.steps == 21
  expect outcome([:push_return(70), :ret(70, exit_to(0)), last]).0.steps == 10
  expect outcome([:jump_if(whole(15), 8, 1, exit_to(0), 2), last]).0.steps == 20
  expect outcome([:jump_if(whole(15), 7, 1, exit_to(0), 2), last]).0.steps == 10
}

test "a loop is left once it has taken enough steps" {
  expect outcome([:jump(exit_to(4), 1)]) == (Departure { steps: 110, reason: :jumped(1) }, 4, [])
}
