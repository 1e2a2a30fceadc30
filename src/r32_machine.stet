// Runs the new machine.
import ./a8
import ./firmware { Firmware, is_in_spans }
import ./r32 { Access, Instruction, Operand, Operation, Register, Relation, Test }
import ./running { Processor, Serial, Stop }

// At boot, this register holds the A8 address to start at.
pub const entry_register: Register = 15

pub data Registers { values: [u32; 16] = [0; 16] }

pub fn Registers.get(self, register: Register) -> u32 {
  if register == 0 { 0 } else { @values[register] }
}

pub fn Registers.set(edit self, register: Register, value: u32) { @values[register] = value }

fn Registers.read(self, operand: Operand) -> u32 {
  match operand {
    :register(register) => @get(register)
    :constant(value) => value
  }
}

pub fn Registers.passes(self, test: Test) -> Bool {
  holds(@get(test.left), test.relation, @read(test.right))
}

pub fn holds(left: u32, relation: Relation, right: u32) -> Bool {
  match relation {
    :equal => left == right
    :different => left != right
    :below => left < right
    :at_least => left >= right
    :above => left > right
    :at_most => left <= right
  }
}

pub fn computed(operation: Operation, left: u32, right: u32) -> u32 {
  match operation {
    :add => left +% right
    :subtract => left -% right
    :bit_and => left & right
    :bit_or => left | right
    :bit_xor => left ^ right
    :and_not => left & ~right
    :shift_left => left <<% (right % 32)
    :shift_right => left >> (right % 32)
  }
}

pub type Protection = List<Bool> where it.size == a8.memory_size

pub data Machine {
  code: List<u8>,
  counter: Int,
  memory: a8.Memory,
  is_protected: Protection,
  registers: Registers,
  returns: List<Int> = [],
}

pub fn Machine.new(take firmware: Firmware, entry: u16) -> Machine {
  claim every address: u16 {
    result.is_protected[address] == is_in_spans(firmware.protected, address)
  }

  claim result.memory == a8.load_image(firmware.data) and result.code == firmware.code
  claim result.counter == firmware.start and result.returns.is_empty()
  claim every register: Register {
    result.registers.get(register) == if register == entry_register { entry } else { 0 }
  }

  var is_protected = List.filled(a8.memory_size, false), registers = Registers {}
  for span in firmware.protected { is_protected[span.first..Int(span.last) + 1].fill(true) }

  registers.set(entry_register, entry)
  memory = a8.load_image(firmware.data)
  Machine { counter: firmware.start, code: take firmware.code, memory, is_protected, registers }
}

// Whether the code, the protection and each protected byte are all as they were.
pub spec fn Machine.keeps_protected(self, earlier: Machine) -> Bool {
  @code == earlier.code and @is_protected == earlier.is_protected and every address: u16 {
    if @is_protected[address] { @memory[address] == earlier.memory[address] }
  }
}

fn Machine.access(edit self, access: Access, register: Register, sum: u32) -> Stop? {
  address = u16.wrap(sum)
  match access {
    :load_byte => @registers.set(register, @memory[address])
    :load_word => @registers.set(register, a8.read_word(@memory, address))
    :store_byte => {
      if @is_protected[address] { return :write_into_code(address) }
      @memory[address] = u8.wrap(@registers.get(register))
    }
    :load_code_16 => @registers.set(register, @code.le16(sum) else return :bad_code(@counter))
    :load_code_24 => {
      [low, middle, high] = @code.slice(sum, Int(sum) + 3) else return :bad_code(@counter)
      @registers.set(register, u32(low) | (u32(middle) << 8) | (u32(high) << 16))
    }
  }

  none
}

pub fn Machine.execute(
  edit self,
  instruction: Instruction,
  size: Size,
  edit serial: Serial,
) -> Stop? {
  claim @keeps_protected(old self)
  claim if result is some(:write_into_code(address)) { @is_protected[address] }

  var next = @counter + size
  match instruction {
    :compute(operation, to, left, right) =>
      @registers.set(to, computed(operation, @registers.get(left), @registers.read(right)))
    :set(to, test) => @registers.set(to, if @registers.passes(test) { 1 } else { 0 })
    :access(access, register, base, offset) => {
      sum = @registers.get(base) +% @registers.read(offset)
      if @access(access, register, sum) is some(stop) { return stop }
    }
    :transfer(:jump, distance) => next = @counter + distance
    :transfer(:branch(test), distance) => if @registers.passes(test) { next = @counter + distance }
    :transfer(:call, distance) => {
      if @returns.size == running.stack_depth { return :stack_overflow }
      @returns.push(next)
      next = @counter + distance
    }
    :ret => next = @returns.pop() else return :stack_underflow
    :jump_to(register) => next = @registers.get(register)
    :input(register) => @registers.set(register, serial.receive() else return :out_of_input)
    :output(register) => serial.output.push(u8.wrap(@registers.get(register)))
    :trap(:halt, _) => return :halted
    :trap(:illegal, register) => return :illegal_instruction(u16.wrap(@registers.get(register)))
    :trap(:untranslated, register) => return :untranslated(u16.wrap(@registers.get(register)))
    :trap(:marked, register) => return :marked_as_data(u16.wrap(@registers.get(register)))
  }

  @counter = next
  none
}

pub Machine is Processor {
  fn step(edit self, edit serial: Serial) -> Stop? {
    (instruction, size) = r32.decode_at(@code, @counter) else return :bad_code(@counter)
    @execute(instruction, size, edit serial)
  }
}
