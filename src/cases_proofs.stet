// Proves that cases keep up with the old machine, an instruction at a time.
part of cases

import ./a8_machine { Machine }
import ./running { Serial }

spec fn Byte.describes(self, value: u8, zero: Bool) -> Bool {
  match @kind {
    :unknown => true
    :fresh => zero == (value == 0)
    :masked => zero == (value == 0) and value & @value == value
    :constant | :limited | :provisional | :loose | :listed => value == @value
  }
}

// Whether all that the case says is true of the machine.
spec fn Case.describes(self, machine: Machine, need: Need) -> Bool {
  registers = machine.registers
  @a.describes(registers.a, registers.zero)
    and @x.describes(registers.x, registers.zero)
    and (if @carry is some(carry) { carry == registers.carry })
    and (if @zero is some(zero) { zero == registers.zero })
    and (if @overflow is some(overflow) { overflow == registers.overflow })
    and (if need.vector is some(vector) {
      (if need.low and @low.kind.is_known { @low.value == machine.memory[vector] })
        and (if need.high and @high.kind.is_known { @high.value == machine.memory[vector +% 1] })
    })
}

spec fn Case.with_value(self, register: A8Register, value: u8) -> Case {
  kind = @byte(register).kind
  byte = Byte { kind: if kind is :masked { :limited } else { :loose }, value }
  zero = if kind is :fresh | :masked { value == 0 } else { @zero }
  if register is :a { Case { ..self, a: byte, zero } } else { Case { ..self, x: byte, zero } }
}

spec fn Byte.is_new(self) -> Bool { @kind is :fresh | :masked }

// Nothing calls this. It's here for its claim, that a case which is true before an instruction is
// true after it. The case has to have been split, and a pointer has to leave the vector alone.
pub fn after_is_true(
  edit machine: Machine,
  edit serial: Serial,
  case: Case,
  instruction: Instruction,
  operand: u8?,
  need: Need,
) -> Bool {
  proved require case.describes(machine, need.before(instruction))
  proved require not case.a.is_new() and not case.x.is_new()
  proved require if instruction is :compute(_, source) and operand is some(value) {
    machine.read(source) == value
  }

  proved require if instruction is :write(_, place) and place.mode is :pointer {
    if need.vector is some(vector) { machine.address_of(place) -% vector > 1 }
  }

  claim if result {
    case.after(instruction, operand, need).describes(machine, need)
  }

  machine.execute(instruction, edit serial) is none
}

// A case never rules out the way that a branch goes.
pub proof fn takes_is_true(case: Case, need: Need, machine: Machine, condition: Condition) {
  require case.describes(machine, need)
  claim if case.takes(condition) is some(is_taken) {
    is_taken == machine.jumps(:branch(condition, 0))
  }
}

// What a loop or a routine's jump does to a case only makes it say less.
pub proof fn forgetting_is_true(case: Case, need: Need, machine: Machine, register: A8Register) {
  require case.describes(machine, need.before_jump())
  claim case.after_jump(need.before_jump()).describes(machine, need)
  claim if case.describes(machine, need) {
    case.without(register).describes(machine, need)
      and case.with_runaway(register, need).describes(machine, need)
      and case.confirmed().describes(machine, need)
  }
}

// Splitting a case loses none of the machine's states.
pub proof fn split_is_complete(case: Case, need: Need, machine: Machine) {
  require case.describes(machine, need)
  claim if case.split(need) is some(cases) {
    any part in cases { part.describes(machine, need) }
  }

  prove if case.split(need) is some(cases) and not (need.carry and case.carry is none) {
    cases == [case.only_needed(need)]
      or cases.has(case.with_value(:a, machine.registers.a)) and not case.a.kind.is_known
      or cases.has(case.with_value(:x, machine.registers.x)) and not case.x.kind.is_known
  }
}
