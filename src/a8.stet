// The old machine's instructions, and their bytes. MACHINES.md describes them.

pub const memory_size = 65_536

// The old machine's whole address space.
pub type Memory = List<u8> where it.size == memory_size

pub type Image = List<u8> where it.size <= memory_size

pub table Flag | letter: Str {
  carry        | "c"
  zero         | "z"
  overflow     | "v"
}

pub table Mode | number: u8 {
  direct       | 1
  indexed      | 2
  pointer      | 3
}

pub data Place { mode: Mode, address: u16 }
pub type Source = immediate(u8) | memory(Place)

// The instructions that read a byte.
pub table Operation | opcode: u8 | mnemonic: Str {
  load_a            | 0x40       | "lda"
  load_x            | 0x44       | "ldx"
  add               | 0x48       | "add"
  add_carry         | 0x4c       | "adc"
  subtract          | 0x50       | "sub"
  subtract_carry    | 0x54       | "sbc"
  bit_and           | 0x58       | "and"
  bit_or            | 0x5c       | "or"
  bit_xor           | 0x60       | "xor"
  compare_a         | 0x64       | "cmp"
  compare_x         | 0x68       | "cpx"
}

// The instructions that write a byte. No others change memory.
pub table Write | opcode: u8 | mnemonic: Str {
  store_a       | 0x20       | "sta"
  store_x       | 0x24       | "stx"
  increment     | 0x28       | "inc"
  decrement     | 0x2c       | "dec"
}

// The instructions that only touch the registers and the flags.
pub table Implied | opcode: u8 | mnemonic: Str {
  nothing         | 0x10       | "nop"
  shift_left      | 0x11       | "shl"
  shift_right     | 0x12       | "shr"
  rotate_left     | 0x13       | "rol"
  rotate_right    | 0x14       | "ror"
  increment_x     | 0x15       | "inx"
  decrement_x     | 0x16       | "dex"
  a_to_x          | 0x17       | "tax"
  x_to_a          | 0x18       | "txa"
  clear_carry     | 0x19       | "clc"
  set_carry       | 0x1a       | "sec"
  flags_to_a      | 0x1b       | "tfa"
  a_to_flags      | 0x1c       | "taf"
}

pub table Condition | opcode: u8 | mnemonic: Str | flag: Flag | is_set: Bool {
  no_carry          | 0x08       | "jnc"         | :carry     | false
  carry             | 0x09       | "jc"          | :carry     | true
  not_zero          | 0x0a       | "jnz"         | :zero      | false
  zero              | 0x0b       | "jz"          | :zero      | true
  no_overflow       | 0x0c       | "jnv"         | :overflow  | false
  overflow          | 0x0d       | "jv"          | :overflow  | true
}

pub type Instruction =
  | compute(Operation, Source)
  | write(Write, Place)
  | implied(Implied)
  | input
  | output
  | branch(Condition, u16)
  | jump(u16)
  | jump_indirect(Place)
  | call(u16)
  | ret
  | halt
  | illegal

const halt_opcode: u8 = 0x01
const ret_opcode: u8 = 0x02
const jump_opcode: u8 = 0x03
const call_opcode: u8 = 0x04
const input_opcode: u8 = 0x1d
const output_opcode: u8 = 0x1e
const jump_indirect_opcode: u8 = 0x30

pub fn load_image(image: Image) -> Memory {
  claim every address: u16 { result[address] == (image.get(address) else 0) }

  var memory = copy image
  memory.grow_to(memory_size, 0)
  memory
}

// Reads 16 bits, which may wrap around the end of memory.
pub fn read_word(memory: Memory, address: u16) -> u16 {
  u16(memory[address]) | (u16(memory[address +% 1]) << 8)
}

pub fn Instruction.size(self) -> u16 {
  claim 1 <= result <= 3

  match self {
    :implied(_) | :input | :output | :ret | :halt | :illegal => 1
    :compute(_, :immediate(_)) => 2
    :compute(_, :memory(_)) | :write(_, _) | :jump_indirect(_) => 3
    :branch(_, _) | :jump(_) | :call(_) => 3
  }
}

// Whether the instruction after this one can be the next to run, or be returned to.
pub fn Instruction.continues(self) -> Bool {
  match self {
    :compute(_, _) | :write(_, _) | :implied(_) | :input | :output => true
    :branch(_, _) | :call(_) => true
    :jump(_) | :jump_indirect(_) | :ret | :halt | :illegal => false
  }
}

// Where the instruction itself says that it may go.
pub fn Instruction.target(self) -> u16? {
  if self is :branch(_, target) | :jump(target) | :call(target) { target } else { none }
}

pub fn fetch(memory: Memory, address: u16) -> Instruction {
  decode(memory[address], read_word(memory, address +% 1))
}

// `operand` is the two bytes after the opcode, whether or not the instruction uses them.
pub fn decode(opcode: u8, operand: u16) -> Instruction {
  match opcode {
    a8.halt_opcode => return :halt
    a8.ret_opcode => return :ret
    a8.jump_opcode => return :jump(operand)
    a8.call_opcode => return :call(operand)
    a8.input_opcode => return :input
    a8.output_opcode => return :output
    else => {}
  }

  if opcode < Write.store_a.opcode {
    for condition in Condition.all {
      if opcode == condition.opcode { return :branch(condition, operand) }
    }

    for implied in Implied.all {
      if opcode == implied.opcode { return :implied(implied) }
    }

    return :illegal
  }

  family = opcode & 0xfc
  source = decode_source(opcode & 3, operand)
  for operation in Operation.all {
    if family == operation.opcode { return :compute(operation, source) }
  }

  :memory(place) = source else return :illegal
  for write in Write.all {
    if family == write.opcode { return :write(write, place) }
  }

  if family == jump_indirect_opcode { :jump_indirect(place) } else { :illegal }
}

fn decode_source(mode_number: u8, address: u16) -> Source {
  for mode in Mode.all {
    if mode_number == mode.number { return :memory(Place { mode, address }) }
  }

  :immediate(u8.wrap(address))
}

// Returns the opcode and the operand.
fn Instruction.fields(self) -> (u8, u16) {
  match self {
    :compute(operation, :immediate(value)) => (operation.opcode, u16(value))
    :compute(operation, :memory(place)) => (operation.opcode + place.mode.number, place.address)
    :write(write, place) => (write.opcode + place.mode.number, place.address)
    :implied(implied) => (implied.opcode, 0)
    :input => (input_opcode, 0)
    :output => (output_opcode, 0)
    :branch(condition, target) => (condition.opcode, target)
    :jump(target) => (jump_opcode, target)
    :jump_indirect(place) => (jump_indirect_opcode + place.mode.number, place.address)
    :call(target) => (call_opcode, target)
    :ret => (ret_opcode, 0)
    :halt => (halt_opcode, 0)
    :illegal => (0, 0)
  }
}

pub fn Instruction.encode(self, edit out: List<u8>) {
  (opcode, operand) = @fields()
  out.push(opcode)
  out.extend(operand.le_bytes()[..@size() - 1])
}

pub fn address_text(address: Int) -> Text { "0x{address.hex(4)}" }

pub Place is Shown {
  fn text(self) -> Text {
    address = address_text(@address)
    match @mode {
      :direct => address
      :indexed => "{address},x"
      :pointer => "({address}),x"
    }
  }
}

pub Instruction is Shown {
  fn text(self) -> Text {
    match self {
      :compute(operation, :immediate(value)) => "{operation.mnemonic} #{value}"
      :compute(operation, :memory(place)) => "{operation.mnemonic} {place}"
      :write(write, place) => "{write.mnemonic} {place}"
      :implied(implied) => implied.mnemonic
      :input => "in"
      :output => "out"
      :branch(condition, target) => "{condition.mnemonic} {address_text(target)}"
      :jump(target) => "jmp {address_text(target)}"
      :jump_indirect(place) => "jmi {place}"
      :call(target) => "call {address_text(target)}"
      :ret => "ret"
      :halt => "halt"
      :illegal => "illegal"
    }
  }
}
