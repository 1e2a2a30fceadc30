// The new machine's instructions, and their bytes. MACHINES.md describes them.
import cursor { Cursor }

pub type Register = u8 where it < 16
pub type Operand = register(Register) | constant(u32)

pub table Operation | mnemonic: Str {
  add               | "add"
  subtract          | "sub"
  bit_and           | "and"
  bit_or            | "or"
  bit_xor           | "xor"
  and_not           | "andn"
  shift_left        | "shl"
  shift_right       | "shr"
}

// Comparisons are all of unsigned numbers.
pub table Relation | mnemonic: Str {
  equal            | "eq"
  different        | "ne"
  below            | "lt"
  at_least         | "ge"
  above            | "gt"
  at_most          | "le"
}

pub table Relation.opposite(self) -> Relation {
  :equal     => :different
  :different => :equal
  :below     => :at_least
  :at_least  => :below
  :above     => :at_most
  :at_most   => :above
}

pub table Access | mnemonic: Str {
  load_byte      | "ldb"
  load_word      | "ldw"
  store_byte     | "stb"
  load_code_16   | "ldc16"
  load_code_24   | "ldc24"
}

pub type Trap = halt | illegal | untranslated | marked
pub data Test { left: Register, relation: Relation, right: Operand }

pub fn Test.opposite(self) -> Test { Test { ..self, relation: @relation.opposite() } }

pub type Transfer = jump | call | branch(Test)

pub type Instruction =
  | compute(Operation, to: Register, left: Register, right: Operand)
  | set(to: Register, Test)
  | access(Access, value: Register, base: Register, offset: Operand)
  | transfer(Transfer, distance: i32)  // The distance is from the instruction's first byte.
  | ret
  | jump_to(Register)
  | input(Register)
  | output(Register)
  | trap(Trap, Register)

// The first byte has an opcode in its high five bits, and a form in its low three.
const first_set = 8
const first_access = 14
const first_branch = 19
const jump_opcode = 25
const call_opcode = 26
const ret_opcode = 27
const jump_to_opcode = 28
const input_opcode = 29
const output_opcode = 30
const trap_opcode = 31

// The form says where the last operand is. With `in_place`, the second byte's registers are the
// first operand and the last, and the middle one is the same as the first.
type Form = zero | one | byte_mask | bits_8 | bits_16 | bits_32 | register | in_place

fn form_of(operand: Operand) -> Form {
  match operand {
    :register(_) => :register
    :constant(0) => :zero
    :constant(1) => :one
    :constant(255) => :byte_mask
    :constant(2..=254) => :bits_8
    :constant(256..=0xffff) => :bits_16
    :constant(_) => :bits_32
  }
}

pub fn distance_size(distance: i32) -> u8 {
  if -0x80 <= distance < 0x80 { 1 } else if -0x8000 <= distance < 0x8000 { 2 } else { 4 }
}

fn put_pair(edit out: List<u8>, opcode: Int, form: Form, high: Register, low: Register) {
  out.push(u8(opcode * 8 + Int(form)))
  out.push(high * 16 + low)
}

fn put_operands(edit out: List<u8>, opcode: Int, high: Register, low: Register, last: Operand) {
  form = form_of(last)
  put_pair(edit out, opcode, form, high, low)
  match last {
    :register(register) => out.push(register)
    :constant(value) => match form {
      :bits_8 => out.push(u8(value))
      :bits_16 => out.put_le16(u16(value))
      :bits_32 => out.put_le32(value)
      :zero | :one | :byte_mask | :register | :in_place => {}
    }
  }
}

fn put_three(edit out: List<u8>, opcode: Int, first: Register, middle: Register, last: Operand) {
  if first == middle and last is :register(register) {
    put_pair(edit out, opcode, :in_place, first, register)
  } else {
    put_operands(edit out, opcode, first, middle, last)
  }
}

// Adds the instruction's shortest encoding.
pub fn Instruction.encode(self, edit out: List<u8>) {
  match self {
    :compute(operation, to, left, right) => put_three(edit out, Int(operation), to, left, right)
    :set(to, test) => put_three(edit out, first_set + Int(test.relation), to, test.left, test.right)
    :access(access, value, base, offset) =>
      put_three(edit out, first_access + Int(access), value, base, offset)
    :transfer(transfer, distance) => {
      size = distance_size(distance)
      match transfer {
        :jump => out.push(jump_opcode * 8 + size)
        :call => out.push(call_opcode * 8 + size)
        :branch(test) =>
          put_operands(edit out, first_branch + Int(test.relation), test.left, size, test.right)
      }

      out.extend(u32.wrap(distance).le_bytes()[..size])
    }
    :ret => out.push(ret_opcode * 8)
    :jump_to(register) => put_pair(edit out, jump_to_opcode, :zero, register, 0)
    :input(register) => put_pair(edit out, input_opcode, :zero, register, 0)
    :output(register) => put_pair(edit out, output_opcode, :zero, register, 0)
    :trap(trap, register) => put_pair(edit out, trap_opcode, :zero, register, u8(Int(trap)))
  }
}

pub fn Instruction.bytes(self) -> List<u8> {
  claim never panics

  var bytes = List<u8>()
  @encode(edit bytes)
  bytes
}

pub fn Transfer.size_without_distance(self) -> Int {
  claim every distance: i32 {
    encoding(:transfer(self, distance)).size == result + distance_size(distance)
  }

  Instruction.transfer(self, 0).bytes().size - distance_size(0)
}

pub spec fn encoding(instruction: Instruction) -> [u8] {
  opaque

  claim 1 <= result.size <= 10

  instruction.bytes()
}

// The same as `encode`, with a claim that can't be made there, since `encoding` calls that.
pub inline fn Instruction.append_to(self, edit out: List<u8>) {
  claim out == old out + encoding(self)

  @encode(edit out)
}

type NotAnInstruction {}

fn read_operand(edit code: Cursor, form: Form) -> Operand {
  match form {
    :zero => :constant(0)
    :one => :constant(1)
    :byte_mask => :constant(255)
    :bits_8 => :constant(code.u8())
    :bits_16 => :constant(code.le16())
    :bits_32 => :constant(code.le32())
    :register => :register(Register.of(code.u8()) else fail NotAnInstruction {})
    :in_place => fail NotAnInstruction {}
  }
}

fn read_distance(edit code: Cursor, size: u8) -> i32 {
  match size {
    1 => i8.wrap(code.u8())
    2 => i16.wrap(code.le16())
    4 => i32.wrap(code.le32())
    else => fail NotAnInstruction {}
  }
}

fn read_instruction(edit code: Cursor) -> Instruction {
  first_byte = code.u8()
  opcode = Int(first_byte / 8)
  if opcode == jump_opcode {
    return :transfer(:jump, read_distance(edit code, first_byte % 8))
  }

  if opcode == call_opcode {
    return :transfer(:call, read_distance(edit code, first_byte % 8))
  }

  if opcode == ret_opcode { return :ret }

  form = Form.all[first_byte % 8]
  pair = code.u8()
  high: Register = pair / 16
  low: Register = pair % 16
  if opcode == jump_to_opcode { return :jump_to(high) }
  if opcode == input_opcode { return :input(high) }
  if opcode == output_opcode { return :output(high) }
  if opcode == trap_opcode {
    return :trap(Trap.all.get(low) else fail NotAnInstruction {}, high)
  }

  if opcode >= first_branch {
    relation = Relation.all[opcode - first_branch]
    test = Test { left: high, relation, right: read_operand(edit code, form) }
    return :transfer(:branch(test), read_distance(edit code, low))
  }

  left = if form is :in_place { high } else { low }
  right: Operand = if form is :in_place { :register(low) } else { read_operand(edit code, form) }
  if opcode >= first_access {
    :access(Access.all[opcode - first_access], high, left, right)
  } else if opcode >= first_set {
    :set(high, Test { left, relation: Relation.all[opcode - first_set], right })
  } else {
    :compute(Operation.all[opcode], high, left, right)
  }
}

// Returns the instruction that the bytes begin with, and its size.
pub fn decode(bytes: [u8]) -> (Instruction, Size)? {
  claim never panics

  var code = cursor.new(bytes)
  instruction = read_instruction(edit code) catch _ { return none }
  (instruction, code.position())
}

// Returns none if the address is outside the code, too.
pub fn decode_at(code: [u8], address: Int) -> (Instruction, Size)? {
  decode(try code.slice(address, code.size))
}

// Nothing calls this. It's here for its claim, that the machine reads what the translator wrote.
pub fn reads_back(instruction: Instruction, rest: [u8]) -> Bool {
  claim result

  var bytes = List<u8>()
  instruction.encode(edit bytes)
  size = bytes.size
  bytes.extend(rest)
  decode(bytes) == (instruction, size)
}

pub proof fn decodes_in_place(code: [u8], at: Int, instruction: Instruction) {
  require code.size <= Size.max_items(), appears_at(code, encoding(instruction), at)
  claim decode_at(code, at) == (instruction, encoding(instruction).size)

  unfold encoding(instruction)
}
