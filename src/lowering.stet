// Turns the old machine's instructions into the new one's, one at a time.
//
// A flag is put off for as long as it can be. An instruction that sets one only notes a test of
// the new registers that would give its value, such as "A is 0" or "the sum is above 255". A branch
// on the flag then becomes a branch on that test, and costs nothing more. The flag is only saved in
// its own register if it's needed as a number, is needed where paths meet, or would otherwise be
// lost.
part lowering_pieces, lowering_proofs

import ./a8 { Condition, Flag, Implied, Place, Source, Write }
import ./flags { FlagSet, needed_before }
import ./linker { Label }
import ./r32 { Instruction, Operand, Operation, Register, Relation, Test, Transfer }

// Between old instructions, these two hold 0 to 255.
pub const a: Register = 1
pub const x: Register = 2

// A saved flag is 0 or 1. Until then, its register may hold what the flag's test looks at.
pub const c: Register = 3
pub const z: Register = 4
pub const v: Register = 5

// Only a compare writes this, and it replaces both of the flags whose tests can read it.
const compared: Register = 6

// Nothing is kept in these from one old instruction to the next.
const loaded: Register = 7
const scratch: Register = 8

const always_zero: Register = 0

pub type Purpose = work | flags

pub trait Sink {
  emit(edit self, instruction: Instruction, purpose: Purpose)
  emit_jump(edit self, transfer: Transfer, label: Label)
}

// Where a flag's value is, at some point in the new code.
pub type Value = saved | known(Bool) | deferred(Test) | lost

pub data Lowering<S: Sink> {
  out: S,
  carry: Value = :saved,
  zero: Value = :saved,
  overflow: Value = :saved,
}

pub table register_of(flag: Flag) -> Register {
  :carry    => c
  :zero     => z
  :overflow => v
}

fn test_of(left: Register, relation: Relation, constant: u32) -> Test {
  Test { left, relation, right: :constant(constant) }
}

fn Lowering.value(self, flag: Flag) -> Value {
  match flag {
    :carry => @carry
    :zero => @zero
    :overflow => @overflow
  }
}

fn Lowering.work(edit self, operation: Operation, to: Register, left: Register, right: Operand) {
  @out.emit(:compute(operation, to, left, right), :work)
}

fn Lowering.flag_work(
  edit self,
  operation: Operation,
  to: Register,
  left: Register,
  right: Operand,
) {
  @out.emit(:compute(operation, to, left, right), :flags)
}

fn Lowering.saved(edit self, value: Value, home: Register) -> Value {
  match value {
    :saved => {}
    :known(is_set) => @flag_work(:bit_or, home, always_zero, :constant(if is_set { 1 } else { 0 }))
    :deferred(test) => @out.emit(:set(home, test), :flags)
    :lost => panic("a flag that's read was wanted when it was set")
  }

  :saved
}

// Puts these flags in their own registers, which is where code that's jumped to expects them.
fn Lowering.save(edit self, wanted: FlagSet) {
  if wanted.carry { @carry = @saved(@carry, c) }
  if wanted.zero { @zero = @saved(@zero, z) }
  if wanted.overflow { @overflow = @saved(@overflow, v) }
}

// Call this where paths meet. Each of them has saved the flags that are wanted from here on.
fn Lowering.join(edit self) { (@carry, @zero, @overflow) = (:saved, :saved, :saved) }

// Returns a test that passes just when the old branch would be taken.
fn Lowering.test_for(self, condition: Condition) -> Test {
  is_set = match @value(condition.flag) {
    :saved => test_of(register_of(condition.flag), :different, 0)
    :known(is_set) => test_of(always_zero, if is_set { :equal } else { :different }, 0)
    :deferred(test) => test
    :lost => panic("a flag that's read was wanted when it was set")
  }

  if condition.is_set { is_set } else { Test { ..is_set, relation: is_set.relation.opposite() } }
}

// Call this before A or X is given a new value by an instruction that sets Z and leaves C alone.
// A compare's carry is a test of one of them.
fn Lowering.overwrite(edit self, register: Register, wanted: FlagSet) {
  if @carry is :deferred(test) and test.left == register {
    @carry = if wanted.carry { @saved(@carry, c) } else { :lost }
  }

  @zero = :deferred(test_of(register, :equal, 0))
}

// Returns a base and an offset. The new machine wraps their sum at 16 bits, as the old one did.
fn Lowering.locate(edit self, place: Place) -> (Register, Operand) {
  match place.mode {
    :direct => (always_zero, :constant(place.address))
    :indexed => (x, :constant(place.address))
    :pointer => {
      @out.emit(:access(:load_word, scratch, always_zero, :constant(place.address)), :work)
      (scratch, :register(x))
    }
  }
}

// Returns the source as an operand. If it's in memory, it's loaded into `to`.
fn Lowering.read(edit self, source: Source, to: Register) -> Operand {
  match source {
    :immediate(value) => :constant(value)
    :memory(place) => {
      (base, offset) = @locate(place)
      @out.emit(:access(:load_byte, to, base, offset), :work)
      :register(to)
    }
  }
}

fn Lowering.load(edit self, to: Register, source: Source, wanted: FlagSet) {
  @overwrite(to, wanted)
  if @read(source, to) is :constant(value) { @work(:bit_or, to, always_zero, :constant(value)) }
}

fn Lowering.combine(edit self, operation: Operation, source: Source, wanted: FlagSet) {
  @overwrite(a, wanted)
  right = @read(source, loaded)
  @work(operation, a, a, right)
}

fn Lowering.compare(edit self, left: Register, source: Source, wanted: FlagSet) {
  if not wanted.carry and not wanted.zero {
    (@carry, @zero) = (:lost, :lost)
    return
  }

  right = @read(source, compared)
  @carry = :deferred(Test { left, relation: :below, right })
  @zero = :deferred(Test { left, relation: :equal, right })
}

// Returns the carry as 0 or 1.
fn Lowering.carry_in(edit self) -> Operand {
  if @carry is :known(is_set) {
    return :constant(if is_set { 1 } else { 0 })
  }

  @carry = @saved(@carry, c)
  :register(c)
}

// Adds or subtracts two terms, and wraps the result into A. If the carry is wanted, the sum is made
// in its register, where a carry or a borrow leaves a number above 255.
fn Lowering.sum(edit self, operation: Operation, right: Operand, carry: Operand, wanted: FlagSet) {
  total = if wanted.carry { c } else { a }

  // Either term may be in the register that's about to be written, and then has to go first.
  is_carry_first = right == :constant(0) or (wanted.carry and carry == :register(c))
  (first, second) = if is_carry_first { (carry, right) } else { (right, carry) }
  @work(operation, total, a, first)
  if second != :constant(0) { @work(operation, total, total, second) }
  @work(:bit_and, a, total, :constant(255))
  @carry = if wanted.carry { :deferred(test_of(c, :above, 255)) } else { :lost }
  @zero = :deferred(test_of(a, :equal, 0))
}

fn Lowering.arithmetic(edit self, is_sum: Bool, source: Source, carry: Operand, wanted: FlagSet) {
  operation: Operation = if is_sum { :add } else { :subtract }
  right = @read(source, loaded)
  if not wanted.overflow {
    @sum(operation, right, carry, wanted)
    @overflow = :lost
  } else if source is :immediate(byte) and carry == :constant(0) {
    // A constant overflows for one run of A's values, which ends at 127 or starts at 128.
    signed = Int(i8.wrap(byte))
    change = if is_sum { signed } else { -signed }
    @flag_work(:subtract, v, a, :constant(u32(if change > 0 { 128 - change } else { 128 })))
    @sum(operation, right, carry, wanted)
    @overflow = :deferred(test_of(v, :below, u32(change.abs())))
  } else {
    // A sum overflows if A had the operand's sign and no longer does, and a difference if it's the
    // other way around.
    @flag_work(:bit_xor, v, a, right)
    @sum(operation, right, carry, wanted)
    @flag_work(:bit_xor, scratch, a, right)
    (differs, matches) = if is_sum { (scratch, v) } else { (v, scratch) }
    @flag_work(:and_not, v, differs, :register(matches))
    @overflow = :deferred(test_of(v, :above, 127))
  }
}

// In this and the other functions for a whole instruction, `wanted` is the flags that may be read
// after it.
fn Lowering.compute(edit self, operation: a8.Operation, source: Source, wanted: FlagSet) {
  carry: Operand = if operation is :add_carry | :subtract_carry {
    @carry_in()
  } else {
    :constant(0)
  }

  match operation {
    :load_a => @load(a, source, wanted)
    :load_x => @load(x, source, wanted)
    :add | :add_carry => @arithmetic(true, source, carry, wanted)
    :subtract | :subtract_carry => @arithmetic(false, source, carry, wanted)
    :bit_and => @combine(:bit_and, source, wanted)
    :bit_or => @combine(:bit_or, source, wanted)
    :bit_xor => @combine(:bit_xor, source, wanted)
    :compare_a => @compare(a, source, wanted)
    :compare_x => @compare(x, source, wanted)
  }
}

fn Lowering.write(edit self, write: Write, place: Place) {
  (base, offset) = @locate(place)
  if write is :store_a | :store_x {
    @out.emit(:access(:store_byte, if write is :store_a { a } else { x }, base, offset), :work)
    return
  }

  // The store wraps the count, so the register is left as it is.
  @out.emit(:access(:load_byte, z, base, offset), :work)
  @work(if write is :increment { :add } else { :subtract }, z, z, :constant(1))
  @out.emit(:access(:store_byte, z, base, offset), :work)
  @zero = :deferred(test_of(z, :equal, if write is :increment { 256 } else { 0 }))
}

fn Lowering.shift_right(edit self, carry: Operand, wanted: FlagSet) {
  if carry is :register(register) { @work(:shift_left, scratch, register, :constant(7)) }
  if wanted.carry { @flag_work(:bit_and, c, a, :constant(1)) }
  @work(:shift_right, a, a, :constant(1))
  match carry {
    :register(_) => @work(:bit_or, a, a, :register(scratch))
    :constant(bit) => if bit == 1 { @work(:bit_or, a, a, :constant(128)) }
  }

  @carry = if wanted.carry { :saved } else { :lost }
  @zero = :deferred(test_of(a, :equal, 0))
}

fn Lowering.step_x(edit self, operation: Operation, wanted: FlagSet) {
  @overwrite(x, wanted)
  @work(operation, x, x, :constant(1))
  @work(:bit_and, x, x, :constant(255))
}

fn Lowering.move(edit self, to: Register, from: Register, wanted: FlagSet) {
  @overwrite(to, wanted)
  @work(:bit_or, to, from, :constant(0))
}

fn Lowering.pack_flags(edit self) {
  @save(flags.all_flags)
  @flag_work(:shift_left, a, v, :constant(1))
  @flag_work(:bit_or, a, a, :register(z))
  @flag_work(:shift_left, a, a, :constant(1))
  @flag_work(:bit_or, a, a, :register(c))
}

fn Lowering.unpack_flag(edit self, home: Register, bit: u32, is_wanted: Bool) -> Value {
  if not is_wanted { return :lost }
  @flag_work(:bit_and, home, a, :constant(bit))
  if bit == 1 { :saved } else { :deferred(test_of(home, :different, 0)) }
}

fn Lowering.implied(edit self, implied: Implied, wanted: FlagSet) {
  carry: Operand = if implied is :rotate_left | :rotate_right { @carry_in() } else { :constant(0) }
  match implied {
    :nothing => {}
    :shift_left | :rotate_left => @sum(:add, :register(a), carry, wanted)
    :shift_right | :rotate_right => @shift_right(carry, wanted)
    :increment_x => @step_x(:add, wanted)
    :decrement_x => @step_x(:subtract, wanted)
    :a_to_x => @move(x, a, wanted)
    :x_to_a => @move(a, x, wanted)
    :clear_carry => @carry = :known(false)
    :set_carry => @carry = :known(true)
    :flags_to_a => @pack_flags()
    :a_to_flags => {
      @carry = @unpack_flag(c, 1, wanted.carry)
      @zero = @unpack_flag(z, 2, wanted.zero)
      @overflow = @unpack_flag(v, 4, wanted.overflow)
    }
  }
}

fn Lowering.input(edit self, wanted: FlagSet) {
  @overwrite(a, wanted)
  @out.emit(:input(a), :work)
}
