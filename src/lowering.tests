import ./a8_machine { Registers }
import ./flags { all_flags, no_flags }
import ./r32_bench { empty_machine }
import ./r32_machine
import ./running { Serial }

data Recorder { instructions: List<Instruction> = [], for_flags: Int = 0 }

Recorder is Sink {
  fn emit(edit self, instruction: Instruction, purpose: Purpose) {
    @instructions.push(instruction)
    if purpose is :flags { @for_flags += 1 }
  }

  fn emit_jump(edit self, transfer: Transfer, _label: Label) {
    @emit(:transfer(transfer, 0), :work)
  }
}

type Step = compute(a8.Operation, u8) | implied(Implied)

fn Step.instruction(self) -> a8.Instruction {
  match self {
    :compute(operation, value) => :compute(operation, :immediate(value))
    :implied(implied) => :implied(implied)
  }
}

fn Lowering.add_step(edit self, step: Step, wanted: FlagSet) {
  match step {
    :compute(operation, value) => @compute(operation, :immediate(value), wanted)
    :implied(implied) => @implied(implied, wanted)
  }
}

// Runs the steps on both machines. All flags are wanted until the last step.
fn expect_same(
  edit machine: r32_machine.Machine,
  start: Registers,
  steps: [Step],
  wanted: FlagSet,
) {
  var registers = copy start, lowering = Lowering { out: Recorder {} }, serial = Serial {}
  for i, step in steps {
    lowering.add_step(step, if i == steps.size - 1 { wanted } else { all_flags })
    match step {
      :compute(operation, value) => registers.compute(operation, value)
      :implied(implied) => registers.apply(implied)
    }
  }

  machine.registers.set(a, start.a)
  machine.registers.set(x, start.x)
  for flag in Flag.all {
    machine.registers.set(register_of(flag), u32(Int(start.flag(flag))))
  }

  for each in lowering.out.instructions { expect machine.execute(each, 0, edit serial) is none }
  expect (machine.registers.get(a), machine.registers.get(x)) == (registers.a, registers.x)
  for condition in Condition.all {
    if not wanted.has(condition.flag) { continue }
    is_taken = registers.flag(condition.flag) == condition.is_set
    expect machine.registers.passes(lowering.test_for(condition)) == is_taken
  }
}

test "steps leave the old values in A, X and each wanted flag" (
  start: Registers,
  steps: List<Step>,
  wanted: FlagSet,
) {
  var machine = empty_machine()
  for size in 0..=steps.size { expect_same(edit machine, start, steps[..size], wanted) }
}

test "arithmetic at the edges of signed and unsigned bytes" {
  edges: [u8; 8] = [0, 1, 2, 126, 127, 128, 129, 255]
  operation = each(a8.Operation.all)
  wanted = FlagSet { carry: each(false, true), zero: true, overflow: each(false, true) }
  var machine = empty_machine()
  for left in edges {
    for right in edges {
      for carry in [false, true] {
        start = Registers { a: left, x: left, carry }
        expect_same(edit machine, start, [:compute(operation, right)], wanted)
      }
    }
  }
}

// Returns how many instructions the steps take, and how many of those are only for flags.
fn cost(steps: [Step], wanted: FlagSet) -> (Int, Int) {
  var lowering = Lowering { out: Recorder {} }
  for step in steps { lowering.add_step(step, wanted) }
  (lowering.out.instructions.size, lowering.out.for_flags)
}

test "only overflow, and a carry that's about to be lost, cost anything" {
  carry_and_zero = FlagSet { carry: true, zero: true }
  expect cost([:compute(:add, 5)], no_flags) == (2, 0)
  expect cost([:compute(:add, 5)], carry_and_zero) == (2, 0)
  expect cost([:compute(:add, 5)], all_flags) == (3, 1)
  expect cost([:compute(:add_carry, 5)], all_flags) == (6, 3)
  expect cost([:implied(:clear_carry), :compute(:add_carry, 5)], carry_and_zero) == (2, 0)
  expect cost([:compute(:compare_a, 5)], carry_and_zero) == (0, 0)
  expect cost([:compute(:compare_a, 5), :compute(:load_x, 1)], carry_and_zero) == (1, 0)
  expect cost([:compute(:compare_a, 5), :compute(:load_a, 1)], carry_and_zero) == (2, 1)
}

test "each instruction reads and sets just the flags that are listed for it" (
  start: Registers,
  step: Step,
) {
  for flag in Flag.all {
    var plain = copy start, flipped = copy start
    match flag {
      :carry => flipped.carry = not start.carry
      :zero => flipped.zero = not start.zero
      :overflow => flipped.overflow = not start.overflow
    }

    match step {
      :compute(operation, value) => {
        plain.compute(operation, value)
        flipped.compute(operation, value)
      }
      :implied(implied) => {
        plain.apply(implied)
        flipped.apply(implied)
      }
    }

    is_read = flags.flags_read(step.instruction()).has(flag)
    is_set = flags.flags_set(step.instruction()).has(flag)
    expect (plain.a != flipped.a) == is_read
    if not is_set { expect plain.flag(flag) == start.flag(flag) }
    if is_set and not is_read { expect plain == flipped }
  }
}
