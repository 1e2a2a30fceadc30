// Runs the old machine. It works out every flag every time, and is what a translation has to match.
import ./a8 { Flag, Implied, Operation, Place, Source, Write }
import ./running { Processor, Progress, Runnable, Serial, Stop }

pub data Registers {
  a: u8 = 0,
  x: u8 = 0,
  carry: Bool = false,
  zero: Bool = false,
  overflow: Bool = false,
}

pub data Machine {
  memory: a8.Memory,
  counter: u16,
  registers: Registers = Registers {},
  returns: List<u16> = [],
}

pub fn Machine.new(image: a8.Image, entry: u16) -> Machine {
  Machine { memory: a8.load_image(image), counter: entry }
}

pub fn Registers.flag(self, flag: Flag) -> Bool {
  match flag {
    :carry => @carry
    :zero => @zero
    :overflow => @overflow
  }
}

pub fn Registers.set_a(edit self, value: u8) {
  @a = value
  @zero = value == 0
}

fn Registers.set_x(edit self, value: u8) {
  @x = value
  @zero = value == 0
}

fn signed(byte: u8) -> Int {
  if byte < 128 { Int(byte) } else { Int(byte) - 256 }
}

// Takes an exact sum or difference, of the bytes as unsigned numbers and as signed ones.
fn Registers.set_sum(edit self, as_unsigned: Int, as_signed: Int) {
  @set_a(u8.wrap(as_unsigned))
  @carry = not (0 <= as_unsigned <= 255)
  @overflow = not (-128 <= as_signed <= 127)
}

fn Registers.add(edit self, value: u8, carry: Bool) {
  // No part of a sum is lost, so sums of many bytes come out right.
  claim @a + 256 * Int(@carry) == old @a + value + Int(carry)
  claim @overflow == (signed(@a) != signed(old @a) + signed(value) + Int(carry))

  @set_sum(Int(@a) + value + Int(carry), signed(@a) + signed(value) + Int(carry))
}

fn Registers.subtract(edit self, value: u8, borrow: Bool) {
  claim @a - 256 * Int(@carry) == old @a - value - Int(borrow)
  claim @overflow == (signed(@a) != signed(old @a) - signed(value) - Int(borrow))

  @set_sum(Int(@a) - value - Int(borrow), signed(@a) - signed(value) - Int(borrow))
}

fn Registers.compare(edit self, left: u8, right: u8) {
  @carry = left < right
  @zero = left == right
}

fn Registers.shift_left(edit self, low_bit: Bool) {
  @carry = @a >= 128
  @set_a(@a % 128 * 2 + u8(Int(low_bit)))
}

fn Registers.shift_right(edit self, high_bit: Bool) {
  @carry = @a % 2 == 1
  @set_a(@a / 2 + if high_bit { 128 } else { 0 })
}

pub fn Registers.compute(edit self, operation: Operation, value: u8) {
  match operation {
    :load_a => @set_a(value)
    :load_x => @set_x(value)
    :add => @add(value, false)
    :add_carry => @add(value, @carry)
    :subtract => @subtract(value, false)
    :subtract_carry => @subtract(value, @carry)
    :bit_and => @set_a(@a & value)
    :bit_or => @set_a(@a | value)
    :bit_xor => @set_a(@a ^ value)
    :compare_a => @compare(@a, value)
    :compare_x => @compare(@x, value)
  }
}

pub fn Registers.apply(edit self, implied: Implied) {
  match implied {
    :nothing => {}
    :shift_left => @shift_left(false)
    :shift_right => @shift_right(false)
    :rotate_left => @shift_left(@carry)
    :rotate_right => @shift_right(@carry)
    :increment_x => @set_x(@x +% 1)
    :decrement_x => @set_x(@x -% 1)
    :a_to_x => @set_x(@a)
    :x_to_a => @set_a(@x)
    :clear_carry => @carry = false
    :set_carry => @carry = true
    :flags_to_a => @a = u8(Int(@carry) + 2 * Int(@zero) + 4 * Int(@overflow))
    :a_to_flags => (@carry, @zero, @overflow) = (@a & 1 != 0, @a & 2 != 0, @a & 4 != 0)
  }
}

pub fn Machine.address_of(self, place: Place) -> u16 {
  match place.mode {
    :direct => place.address
    :indexed => place.address +% u16(@registers.x)
    :pointer => a8.read_word(@memory, place.address) +% u16(@registers.x)
  }
}

pub fn Machine.read(self, source: Source) -> u8 {
  match source {
    :immediate(value) => value
    :memory(place) => @memory[@address_of(place)]
  }
}

pub fn Machine.write(edit self, write: Write, address: u16) {
  value = match write {
    :store_a => @registers.a
    :store_x => @registers.x
    :increment => @memory[address] +% 1
    :decrement => @memory[address] -% 1
  }

  @memory[address] = value
  if write is :increment | :decrement { @registers.zero = value == 0 }
}

// Whether the instruction would do more than run on to the next one.
pub spec fn Machine.jumps(self, instruction: a8.Instruction) -> Bool {
  match instruction {
    :branch(condition, _) => @registers.flag(condition.flag) == condition.is_set
    :jump(_) | :jump_indirect(_) | :call(_) | :ret => true
    else => false
  }
}

pub fn Machine.execute(edit self, instruction: a8.Instruction, edit serial: Serial) -> Stop? {
  var next = @counter +% instruction.size()
  match instruction {
    :compute(operation, source) => @registers.compute(operation, @read(source))
    :write(write, place) => @write(write, @address_of(place))
    :implied(implied) => @registers.apply(implied)
    :input => @registers.set_a(serial.receive() else return :out_of_input)
    :output => serial.output.push(@registers.a)
    :branch(condition, target) => if @registers.flag(condition.flag) == condition.is_set {
      next = target
    }
    :jump(target) => next = target
    :jump_indirect(place) => next = a8.read_word(@memory, @address_of(place))
    :call(target) => {
      if @returns.size == running.stack_depth { return :stack_overflow }
      @returns.push(next)
      next = target
    }
    :ret => next = @returns.pop() else return :stack_underflow
    :halt => return :halted
    :illegal => return :illegal_instruction(@counter)
  }

  @counter = next
  none
}

pub Machine is Processor {
  fn step(edit self, edit serial: Serial) -> Stop? {
    @execute(a8.fetch(@memory, @counter), edit serial)
  }
}

pub Machine is Runnable {
  fn run_turn(edit self, edit serial: Serial, max_steps: Size) -> Progress {
    running.run(edit self, edit serial, min(max_steps, running.steps_per_turn))
  }
}
