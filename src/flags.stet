// Sets of the old machine's flags, and which of them each instruction reads and sets.
import ./a8 { Flag, Instruction }

pub data FlagSet { carry: Bool = false, zero: Bool = false, overflow: Bool = false }

pub const no_flags = FlagSet {}
pub const all_flags = FlagSet { carry: true, zero: true, overflow: true }

pub fn FlagSet.of(flag: Flag) -> FlagSet {
  FlagSet { carry: flag is :carry, zero: flag is :zero, overflow: flag is :overflow }
}

pub fn FlagSet.has(self, flag: Flag) -> Bool {
  match flag {
    :carry => @carry
    :zero => @zero
    :overflow => @overflow
  }
}

pub fn FlagSet.union(self, other: FlagSet) -> FlagSet {
  FlagSet {
    carry: @carry or other.carry,
    zero: @zero or other.zero,
    overflow: @overflow or other.overflow,
  }
}

pub fn FlagSet.intersection(self, other: FlagSet) -> FlagSet {
  FlagSet {
    carry: @carry and other.carry,
    zero: @zero and other.zero,
    overflow: @overflow and other.overflow,
  }
}

pub fn FlagSet.complement(self) -> FlagSet {
  FlagSet { carry: not @carry, zero: not @zero, overflow: not @overflow }
}

pub spec fn FlagSet.is_within(self, other: FlagSet) -> Bool { @union(other) == other }

pub fn flags_read(instruction: Instruction) -> FlagSet {
  match instruction {
    :branch(condition, _) => FlagSet.of(condition.flag)
    :compute(:add_carry | :subtract_carry, _) => FlagSet.of(:carry)
    :implied(:rotate_left | :rotate_right) => FlagSet.of(:carry)
    :implied(:flags_to_a) => all_flags
    else => no_flags
  }
}

pub fn flags_set(instruction: Instruction) -> FlagSet {
  carry_and_zero = FlagSet { carry: true, zero: true }
  match instruction {
    :compute(operation, _) => match operation {
      :add | :add_carry | :subtract | :subtract_carry => all_flags
      :compare_a | :compare_x => carry_and_zero
      :load_a | :load_x | :bit_and | :bit_or | :bit_xor => FlagSet.of(:zero)
    }
    :implied(implied) => match implied {
      :a_to_flags => all_flags
      :shift_left | :shift_right | :rotate_left | :rotate_right => carry_and_zero
      :increment_x | :decrement_x | :a_to_x | :x_to_a => FlagSet.of(:zero)
      :clear_carry | :set_carry => FlagSet.of(:carry)
      :nothing | :flags_to_a => no_flags
    }
    :write(:increment | :decrement, _) | :input => FlagSet.of(:zero)
    :write(:store_a | :store_x, _) | :output | :halt | :illegal => no_flags
    :branch(_, _) | :jump(_) | :jump_indirect(_) | :call(_) | :ret => no_flags
  }
}

// The flags that have to be right before an instruction, for it and for those that are read later.
// None do at an instruction that isn't translated.
pub spec fn needed_before(translated: Instruction?, later: FlagSet) -> FlagSet {
  instruction = translated else return no_flags
  flags_read(instruction).union(later.intersection(flags_set(instruction).complement()))
}
