// One way that things can stand on a path to an indirect jump. An index that isn't known is split
// into a case for each of its values. Each is then worked out just as the old machine would, so
// copies, shifts, sums and branches need no rules of their own.
part cases_proofs

import ./a8 { Condition, Flag, Instruction }
import ./a8_machine { Registers }
import ./constants { can_reach }
import ./flags { flags_read, flags_set }
import ./footprints { Footprint }
import ./needs { Need, A8Register, Role, flow_of, register_stored }

// Where a byte came from. That decides whether a jump may rely on it, and not what it is.
pub table Kind | is_known: Bool | is_limited: Bool {
  unknown      | false          | false
  fresh        | false          | false  // just made from an unknown, so Z says whether it's zero
  masked       | false          | false  // the same, but by `and` with the constant in `value`
  constant     | true           | true
  limited      | true           | true
  provisional  | true           | true   // but only until it's changed, since a loop may step it
  loose        | true           | false  // from an index that hasn't been limited yet
  listed       | true           | false  // a vector's byte, read from a table by that index
}

pub data Byte { kind: Kind = :unknown, value: u8 = 0 }

pub fn Byte.known(self) -> u8? {
  if @kind.is_known { @value } else { none }
}

pub fn Byte.if_limited(self) -> u8? {
  if @kind.is_limited { @value } else { none }
}

pub data Case {
  a: Byte = Byte {},
  x: Byte = Byte {},
  low: Byte = Byte {},  // the vector's two bytes
  high: Byte = Byte {},
  carry: Bool? = none,
  zero: Bool? = none,
  overflow: Bool? = none,
  is_below: Bool = false,  // whether C says that the loose index is below a compare's constant
}

pub const blank = Case {}

pub fn Case.byte(self, register: A8Register) -> Byte {
  match register {
    :a => @a
    :x => @x
  }
}

fn Case.set_byte(edit self, register: A8Register, byte: Byte) {
  match register {
    :a => @a = byte
    :x => @x = byte
  }
}

fn Case.flag(self, flag: Flag) -> Bool? {
  match flag {
    :carry => @carry
    :zero => @zero
    :overflow => @overflow
  }
}

// A case follows one index at a time, since two would take 65,536 cases.
fn Case.can_start_index(self, register: A8Register, need: Need) -> Bool {
  other = register.other()
  need.role(register) is :index
    and (not need.role(other).is_essential or @byte(other).kind is :constant)
    and (not need.low or @low.kind is :constant)
    and (not need.high or @high.kind is :constant)
}

fn Byte.kept_as(self, role: Role) -> Byte {
  if role.is_essential or (role is :count and @kind is :constant) { self } else { Byte {} }
}

// What isn't needed is only kept because it can narrow the index, so it goes when a new one starts.
fn Case.only_needed(self, need: Need) -> Case {
  Case {
    a: @a.kept_as(need.a),
    x: @x.kept_as(need.x),
    low: @low,
    high: @high,
    carry: if need.carry { @carry } else { none },
  }
}

// Returns the cases that stand for this one, or none if it knows all that it can of what's needed.
pub fn Case.split(self, need: Need) -> List<Case>? {
  if need.carry and @carry is none {
    return [Case { ..self, carry: false }, Case { ..self, carry: true }]
  }

  for register in A8Register.all {
    byte = @byte(register)
    if byte.kind.is_known or not @can_start_index(register, need) { continue }

    // Many cases come to the same bare one, which is then split only once.
    bare = @only_needed(need)
    return if bare == self { @each_value(register) } else { [bare] }
  }

  none
}

fn Case.each_value(self, register: A8Register) -> List<Case> {
  claim every value: u8 {
    if @byte(register).kind is not :masked or value & @byte(register).value == value {
      result.has(@with_value(register, value))
    }
  }

  Byte { kind, value: mask } = @byte(register)
  var cases = List<Case>()
  for number in 0..256 {
    value = u8(number)
    if kind is :masked and value & mask != value { continue }
    var case = self
    case.set_byte(register, Byte { kind: if kind is :masked { :limited } else { :loose }, value })
    if kind is :fresh | :masked { case.zero = value == 0 }
    cases.push(case)
  }

  cases
}

// Whether the branch is taken, if that's known.
pub fn Case.takes(self, condition: Condition) -> Bool? {
  (try @flag(condition.flag)) == condition.is_set
}

// Whether the case may go on from an instruction in more than one way.
pub fn Case.may_fork(self, instruction: Instruction) -> Bool {
  instruction is :call(_) or (instruction is :branch(condition, _) and @takes(condition) is none)
}

fn Byte.limited(self) -> Byte {
  if @kind is :provisional | :loose | :listed { Byte { ..self, kind: :limited } } else { self }
}

// The kind of a byte that's loaded from constants, where `index` is the kind of its address.
fn Case.kind_loaded(self, to: A8Register, index: Kind, need: Need) -> Kind {
  if need.role(to) is :unneeded { return :unknown }
  if index is :constant { return :constant }
  if need.role(to) is :vector_byte {
    return if index.is_limited { :limited } else { :listed }
  }

  // A table's entry is a new index, whatever limits the one that chose it.
  if @can_start_index(to, need) { :loose } else { :unknown }
}

// The kind of an instruction's result. It's known just when all that goes into it is.
fn Case.kind_made(self, instruction: Instruction, operand: u8?, need: Need) -> Kind {
  flow = flow_of(instruction)
  from = if flow.from is some(register) { @byte(register).kind } else { Kind.constant }
  match instruction {
    :compute(:load_a | :load_x, _) if operand is not none and from.is_known =>
      @kind_loaded(flow.to else panic("a load sets a register"), from, need)
    :compute(:bit_and, _) if operand is none => if from is :constant { :masked } else { :fresh }
    :compute(:bit_and, _) if from is not :constant => if from.is_known { :limited } else { :masked }
    :compute(_, _) if operand is none => :fresh
    :implied(:flags_to_a) | :write(_, _) => :unknown
    :input => :fresh
    else => {
      has_carry = @carry is not none or not flags_read(instruction).carry
      if not from.is_known or not has_carry { return :fresh }
      is_copy = instruction is :implied(:a_to_x | :x_to_a)
      if from is :provisional and not is_copy { :loose } else { from }
    }
  }
}

// `operand` is the byte that the instruction reads, if it's a constant, and `need` is for after it.
pub fn Case.after(self, instruction: Instruction, operand: u8?, need: Need) -> Case {
  if instruction is :branch(condition, _) and condition.flag is :carry and @is_below {
    (a, x, low, high) = (@a.limited(), @x.limited(), @low.limited(), @high.limited())
    return Case { ..self, a, x, low, high, is_below: false }
  }

  var registers = Registers { a: @a.value, x: @x.value, carry: @carry == true }
  if instruction is :implied(implied) { registers.apply(implied) }
  if instruction is :compute(operation, _) and operand is some(value) {
    registers.compute(operation, value)
  }

  kind = @kind_made(instruction, operand, need)
  starts_index = instruction is :compute(:load_a | :load_x, _) and kind is :loose
  var next = if starts_index { @only_needed(need) } else { self }
  set = flags_set(instruction)
  if set.zero {
    next.zero = if kind.is_known { registers.zero } else { none }
  }

  if set.overflow {
    next.overflow = if kind.is_known { registers.overflow } else { none }
  }

  if set.carry {
    next.carry = if kind.is_known { registers.carry } else { none }
    is_compare = instruction is :compute(:compare_a | :compare_x, _)
    next.is_below = is_compare and kind is :loose and registers.carry
  }

  if instruction is :write(write, place) and need.vector is some(vector) {
    stored = register_stored(write, place).map(register => @byte(register)) else Byte {}
    if need.low and can_reach(place, vector) { next.low = stored }
    if need.high and can_reach(place, vector +% 1) { next.high = stored }
  }

  to = flow_of(instruction).to else return next
  made = if kind.is_known {
    Byte { kind, value: if to is :a { registers.a } else { registers.x } }
  } else if not @can_start_index(to, need) {
    Byte {}
  } else {
    Byte { kind, value: if kind is :masked { operand else @a.value } else { 0 } }
  }

  next.set_byte(to, made)
  next
}

// Whether an instruction takes its register past 255 or below 0, where `next` is the case after it.
// Bits that are shifted out of a mask or a bound's range are just dropped.
pub fn Case.wraps(self, instruction: Instruction, next: Case) -> Bool {
  match instruction {
    :implied(:increment_x) => @x.known() == 255
    :implied(:decrement_x) => @x.known() == 0
    :implied(:shift_left | :rotate_left) => @a.kind is :constant and next.carry == true
    :compute(:add | :add_carry | :subtract | :subtract_carry, _) => next.carry == true
    else => false
  }
}

fn Byte.provisional(self) -> Byte {
  if @kind.is_limited { Byte { ..self, kind: :provisional } } else { self }
}

// The case at a target of a routine's indirect jump, where `need` is for before it. A loop that
// calls handlers goes a row further in each round of a survey, so its index can't be given time
// to wrap. By then, the data after the table would be entry points.
pub fn Case.after_jump(self, need: Need) -> Case {
  kept = @only_needed(need)
  Case { a: kept.a.provisional(), x: kept.x.provisional() }
}

// An index that runs away loses its limit when it's next changed. It's then a new index, so no
// compare that's been made, and no copy of its first value, can limit it.
pub fn Case.with_runaway(self, register: A8Register, need: Need) -> Case {
  var case = Case { ..self, is_below: false }
  case.set_byte(register, @byte(register).provisional())
  if need.role(register.other()).is_essential { case } else { case.without(register.other()) }
}

pub fn Case.without(self, register: A8Register) -> Case {
  var case = self
  case.set_byte(register, Byte {})
  case
}

// For an index that a routine has handed back unchanged.
pub fn Case.confirmed(self) -> Case {
  var case = self
  if @a.kind is :provisional { case.a.kind = :limited }
  if @x.kind is :provisional { case.x.kind = :limited }
  case
}

// Nothing is worked out from a vector's value, so calls that differ only in that can share a run.
pub fn Case.without_vector(self) -> Case {
  Case { ..self, low: Byte { kind: @low.kind }, high: Byte { kind: @high.kind } }
}

// The case after a routine, unless that could change what's needed or learn from what's known.
pub fn Case.past(self, routine: Footprint, need: Need) -> Case? {
  Footprint { used, changed, .. } = routine
  is_involved = need.vector is not none
    or (changed.a and need.a is not :unneeded)
    or (changed.x and need.x is not :unneeded)
    or (changed.flags.carry and need.carry)
    or (used.a and @a.kind.is_known)
    or (used.x and @x.kind.is_known)
    or Flag.all.any(flag => used.flags.has(flag) and @flag(flag) is not none)
  if is_involved { return none }

  Case {
    a: if changed.a { Byte {} } else { @a },
    x: if changed.x { Byte {} } else { @x },
    low: @low,
    high: @high,
    carry: if changed.flags.carry { none } else { @carry },
    zero: if changed.flags.zero { none } else { @zero },
    overflow: if changed.flags.overflow { none } else { @overflow },
    is_below: @is_below and not changed.flags.carry,
  }
}
