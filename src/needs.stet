// What an indirect jump's target still depends on, at some point on the way to it.
import ./a8 { Instruction }
import ./constants { can_reach }
import ./flags { flags_read, flags_set }

// The old machine has just these two.
pub type A8Register = a | x

pub fn A8Register.other(self) -> A8Register {
  if self is :a { :x } else { :a }
}

// A `count` only says how often a loop changes the index, and is done without if it isn't known. A
// `vector_byte` is only copied on its way into the vector. Anything else that's needed is an index.
pub table Role | rank: Int | is_essential: Bool {
  unneeded     | 0         | false
  count        | 1         | false
  vector_byte  | 2         | true
  index        | 3         | true
}

pub data Need {
  a: Role = :unneeded,
  x: Role = :unneeded,
  carry: Bool = false,
  low: Bool = false,
  high: Bool = false,

  // The address of `low`. So that jumps can share their work, it's none if neither byte is needed,
  // and inside a routine that can't write them.
  vector: u16? = none,
}

pub const nothing = Need {}

pub fn Need.role(self, register: A8Register) -> Role {
  match register {
    :a => @a
    :x => @x
  }
}

pub fn Need.has_index(self) -> Bool { @a is :index or @x is :index }

fn Need.set_role(edit self, register: A8Register, role: Role) {
  match register {
    :a => @a = role
    :x => @x = role
  }
}

pub fn Need.add(edit self, register: A8Register, role: Role) {
  if role.rank > @role(register).rank { @set_role(register, role) }
}

pub fn Need.with_vector(self, vector: u16?) -> Need {
  Need { ..self, vector: if @low or @high { vector } else { none } }
}

// What's needed before a routine's indirect jump, if this is needed at its target. That's at most
// one index. The rest is forgotten, as at any entry point.
pub fn Need.before_jump(self) -> Need {
  if @x is :index {
    Need { x: :index }
  } else if @a is :index {
    Need { a: :index }
  } else {
    nothing
  }
}

// The register that's sure to be in each byte that an instruction can reach.
pub fn register_stored(write: a8.Write, place: a8.Place) -> A8Register? {
  if place.mode is not :direct { return none }
  match write {
    :store_a => :a
    :store_x => :x
    :increment | :decrement => none
  }
}

fn Need.before_write(self, write: a8.Write, place: a8.Place) -> Need {
  vector = @vector else return self
  low = @low and not can_reach(place, vector)
  high = @high and not can_reach(place, vector +% 1)
  var earlier = Need { ..self, low, high }.with_vector(vector)
  if earlier != self and register_stored(write, place) is some(register) {
    earlier.add(register, :vector_byte)
  }

  earlier
}

// The register that an instruction's result is worked out from, and the one that it's put in.
pub data Flow { from: A8Register? = none, to: A8Register? = none }

pub fn flow_of(instruction: Instruction) -> Flow {
  match instruction {
    :compute(operation, source) => {
      is_indexed = source is :memory(place) and place.mode is not :direct
      index = if is_indexed { A8Register.x } else { none }
      match operation {
        :load_a => Flow { from: index, to: :a }
        :load_x => Flow { from: index, to: :x }
        :add | :add_carry | :subtract | :subtract_carry => Flow { from: :a, to: :a }
        :bit_and | :bit_or | :bit_xor => Flow { from: :a, to: :a }
        :compare_a => Flow { from: :a }
        :compare_x => Flow { from: :x }
      }
    }
    :implied(implied) => match implied {
      :shift_left | :shift_right | :rotate_left | :rotate_right => Flow { from: :a, to: :a }
      :increment_x | :decrement_x => Flow { from: :x, to: :x }
      :a_to_x => Flow { from: :a, to: :x }
      :x_to_a => Flow { from: :x, to: :a }
      :flags_to_a => Flow { to: :a }
      :a_to_flags => Flow { from: :a }
      :nothing | :clear_carry | :set_carry => Flow {}
    }
    :input => Flow { to: :a }
    :write(_, _) | :output | :halt | :illegal => Flow {}
    :branch(_, _) | :jump(_) | :jump_indirect(_) | :call(_) | :ret => Flow {}
  }
}

// What's needed before an instruction, if this is needed after it.
pub fn Need.before(self, instruction: Instruction) -> Need {
  if instruction is :write(write, place) { return @before_write(write, place) }
  var earlier = self

  // A carry is traced back only to where it's set. Going on would need a second index.
  if flags_set(instruction).carry { earlier.carry = false }

  flow = flow_of(instruction)
  if flow.to is some(to) and @role(to) is not :unneeded {
    earlier.set_role(to, :unneeded)
    is_copy = instruction is :implied(:a_to_x | :x_to_a)
    if flow.from is some(from) {
      earlier.add(from, if is_copy or @role(to) is :count { @role(to) } else { :index })
    }

    if flags_read(instruction).carry { earlier.carry = true }
  }

  earlier
}
