// Proves that each instruction's new code does what the old instruction did, for all values, for
// each set of wanted flags, and wherever the flags were left by the instructions before. Nothing
// calls these functions. Each runs one instruction on both machines, and claims that they agree.
part of lowering

import ./a8_machine
import ./r32_machine
import ./running { Serial, Stop }

// In place of a linker, this runs each new instruction as it's emitted.
pub data Runner { machine: r32_machine.Machine, serial: Serial, stop: Stop? }

Runner is Sink {
  fn emit(edit self, instruction: Instruction, _purpose: Purpose) {
    if @machine.execute(instruction, 0, edit @serial) is some(stop) { @stop = stop }
  }
}

type Code = Lowering<Runner>

// Whether a flag's test only reads registers that the lowering knows to protect.
fn is_protected(value: Value, home: Register) -> Bool {
  :deferred(test) = value else return true
  if test.left == home { return test.right is :constant(_) }
  home != v
    and (test.left == a or test.left == x)
    and (test.right is :constant(_) or test.right == :register(compared))
}

fn has_value(registers: r32_machine.Registers, value: Value, home: Register, is_set: Bool) -> Bool {
  match value {
    :saved => registers.get(home) == if is_set { 1 } else { 0 }
    :known(known) => known == is_set
    :deferred(test) => registers.passes(test) == is_set
    :lost => false
  }
}

// Whether the new machine is still running, and has the old one's A, X and wanted flags.
fn agrees(code: Code, registers: a8_machine.Registers, wanted: FlagSet) -> Bool {
  new = code.out.machine.registers
  code.out.stop is none
    and is_protected(code.carry, c)
    and is_protected(code.zero, z)
    and is_protected(code.overflow, v)
    and new.get(a) == registers.a
    and new.get(x) == registers.x
    and (not wanted.carry or has_value(new, code.carry, c, registers.carry))
    and (not wanted.zero or has_value(new, code.zero, z, registers.zero))
    and (not wanted.overflow or has_value(new, code.overflow, v, registers.overflow))
}

// Whether they also have the same memory, and agree on each flag that this instruction reads or
// passes on to `wanted`.
fn is_ready(
  code: Code,
  machine: a8_machine.Machine,
  next: a8.Instruction,
  wanted: FlagSet,
) -> Bool {
  passed_on = wanted.intersection(flags.flags_set(next).complement())
  code.out.machine.memory == machine.memory
    and agrees(code, machine.registers, flags.flags_read(next).union(passed_on))
}

pub fn implied_is_exact(
  edit code: Code,
  edit machine: a8_machine.Machine,
  implied: Implied,
  wanted: FlagSet,
) {
  proved require is_ready(code, machine, :implied(implied), wanted)
  claim agrees(code, machine.registers, wanted) and code.out.machine.memory == machine.memory

  code.implied(implied, wanted)
  machine.registers.apply(implied)
}

// What the three instructions for overflow find, for a sum and for a difference.
proof fn sign_rule(before: u8, operand: u8, after: u8) {
  claim ((u32(after) ^ u32(operand)) & ~(u32(before) ^ u32(operand)) > 127)
    == ((before > 127) == (operand > 127) and (after > 127) != (operand > 127)) by bits
  claim ((u32(before) ^ u32(operand)) & ~(u32(after) ^ u32(operand)) > 127)
    == ((before > 127) != (operand > 127) and (after > 127) == (operand > 127)) by bits
}

pub fn compute_is_exact(
  edit code: Code,
  edit machine: a8_machine.Machine,
  operation: a8.Operation,
  source: Source,
  wanted: FlagSet,
) {
  proved require is_ready(code, machine, :compute(operation, source), wanted)
  claim agrees(code, machine.registers, wanted)
  claim code.out.machine.memory == machine.memory

  value = machine.read(source)
  spec before = machine.registers.a
  code.compute(operation, source, wanted)
  machine.registers.compute(operation, value)
  proof sign_rule(before, value, machine.registers.a)

  // The search is too long for one step, so it takes a few operations at a time.
  spec is_exact = agrees(code, machine.registers, wanted)
  prove if operation is :add_carry and source is :immediate(_) { is_exact }
  prove if operation is :add_carry { is_exact }
  prove if operation is :subtract_carry and source is :immediate(_) { is_exact }
  prove if operation is :subtract_carry { is_exact }
  prove if operation is :add | :subtract { is_exact }
}

pub fn write_is_exact(
  edit code: Code,
  edit machine: a8_machine.Machine,
  write: Write,
  place: Place,
  wanted: FlagSet,
) {
  proved require is_ready(code, machine, :write(write, place), wanted)
  spec address = (old machine).address_of(place)
  spec is_code = (old code).out.machine.is_protected[address]
  claim if is_code { code.out.stop == :write_into_code(address) }
  claim if is_code { code.out.machine.memory == (old machine).memory }
  claim if not is_code { agrees(code, machine.registers, wanted) }
  claim if not is_code { code.out.machine.memory == machine.memory }

  code.write(write, place)
  machine.write(write, machine.address_of(place))
}

pub fn input_is_exact(edit code: Code, edit machine: a8_machine.Machine, wanted: FlagSet) {
  proved require is_ready(code, machine, :input, wanted)
  proved require code.out.serial.position < code.out.serial.input.size
  claim agrees(code, machine.registers, wanted) and code.out.machine.memory == machine.memory

  machine.registers.set_a(code.out.serial.input[code.out.serial.position])
  code.input(wanted)
}

// Saving flags for a branch's target harms none of those that are wanted if it isn't taken.
pub fn save_is_exact(
  edit code: Code,
  registers: a8_machine.Registers,
  at_target: FlagSet,
  at_next: FlagSet,
) {
  proved require agrees(code, registers, at_next.union(at_target))
  claim agrees(code, registers, at_next.union(at_target))

  code.save(at_target)
}

pub fn join_is_exact(edit code: Code, registers: a8_machine.Registers, wanted: FlagSet) {
  proved require agrees(code, registers, wanted)
  claim agrees(code, registers, wanted)

  code.save(wanted)
  code.join()
}

pub proof fn branch_is_exact(code: Code, registers: a8_machine.Registers, condition: Condition) {
  require agrees(code, registers, FlagSet.of(condition.flag))
  claim code.out.machine.registers.passes(code.test_for(condition))
    == (registers.flag(condition.flag) == condition.is_set)
}
