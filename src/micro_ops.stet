// What the fast machine compiles the new machine's code into, and the loop that runs it.
//
// Ops work on 64-bit slots. The first sixteen are the registers, so slot 0 is always zero. The
// rest only last until the end of their block.
import ./a8
import ./r32 { Operation, Relation }
import ./r32_machine { Machine, computed, holds }
import ./running { Serial }
import ./symbolic

pub const slot_count = 1024

// No op reads this one.
pub const spare_slot: Slot = slot_count - 1

pub type Slot = u16 where it < slot_count
pub type Shift = u8 where it < 64

// With this range, a sum of two products can't overflow.
pub type Factor = i32 where -symbolic.max_factor <= it <= symbolic.max_factor

// Some bits of a slot.
pub data Bits { slot: Slot, shift: Shift, mask: u32 }

// Those bits plus a constant, wrapping at 32 bits.
pub data Operand { bits: Bits, addend: u32 }

// The position of a block's first op.
pub type Block = u32

pub const no_block: Block = 0

// Where in the new machine's code a block is left for, and after how many of its instructions.
pub data Exit { counter: u32, steps: u16 }

pub type WordAddress = u16 where it < 0xffff

pub const batch_words = 4
pub const batch_bytes = 2

// Several loads or stores, since getting to an op takes longer than one of them does. This is laid
// out to fit in an op of 32 bytes. Only stores use the shifts.
pub data Batch {
  word_addresses: [WordAddress; batch_words] = [0; batch_words],
  word_slots: [Slot; batch_words] = [0; batch_words],
  byte_addresses: [u16; batch_bytes] = [0; batch_bytes],
  byte_slots: [Slot; batch_bytes] = [0; batch_bytes],
  word_shifts: [Shift; batch_words] = [0; batch_words],
  byte_shifts: [Shift; batch_bytes] = [0; batch_bytes],
}

pub const text_room = 24

pub type Op =
  | scale(to: Slot, Bits, factor: Factor, constant: i32)
  | add_two(to: Slot, Bits, first_factor: Factor, Bits, second_factor: Factor, constant: i32)
  | add_more(to: Slot, Bits, factor: Factor)
  | copy_of(to: Slot, Operand)
  | compute(Operation, to: Slot, Operand, Operand)
  | compare(Relation, to: Slot, Operand, Operand)
  // Finds the bits in which the operand differs from the first value but not from the second.
  | overflow(to: Slot, Bits, Bits, Operand)
  | load_8(to: Slot, address: u16)
  | load_16(to: Slot, address: WordAddress)
  | load_24(to: Slot, address: u16)
  | load_32(to: Slot, address: u16)
  | load_batch(Batch)
  | load_byte_at(to: Slot, address: Operand)
  | load_word_at(to: Slot, address: Operand)
  | store_8(address: u16, Operand)
  | store_16(address: WordAddress, Operand)
  | store_batch(Batch)
  | output(Operand)
  | output_text([u8; text_room], size: u8)
  | push_return(u32)
  | drop_return
  | add_steps(Bits, u8)  // that many times the bits
  // These three leave the instruction at their exit to the plain machine, if it's about to stop.
  | store_at(address: Operand, value: Operand, Exit)
  | input(to: Slot, count: u8, Exit)
  | ret(expected: u32, Exit)  // The block goes on if it returns to the expected address.
  // `block` is `no_block` until it has been linked.
  | jump_if(Bits, first: u32, span: u32, Exit, block: Block)
  | jump(Exit, block: Block)
  // Goes to the code that the machine boots at, with this value in the entry register.
  | dispatch(Operand, Exit)
  // Goes to a selector, whose blocks start at this position in `by_input`.
  | select(table: u32, Exit)

// Whether the op writes this address without a test of its protection.
pub spec fn Op.writes(self, address: Int) -> Bool {
  match self {
    :store_8(to, _) => address == to
    :store_16(to, _) => to <= address <= to + 1
    :store_batch(batch) => (any to in batch.word_addresses { to <= address <= to + 1 })
      or batch.byte_addresses.has(address)
    else => false
  }
}

pub spec fn any_writes(ops: [Op], address: Int) -> Bool {
  any op in ops { op.writes(address) }
}

pub type BlockTable = List<Block> where it.size == a8.memory_size

pub data Blocks {
  ops: List<Op> = [:drop_return],  // The first is never run, since its position means no block.
  by_counter: Map<Int, Block> = Map(),
  // The blocks that start where the machine boots. Each is for one value of the entry register.
  by_entry: BlockTable = List.filled(a8.memory_size, no_block),
  // A selector is an `in` whose byte decides an indirect jump. It has a block for each byte.
  selectors: Map<Int, u32> = Map(),
  by_input: List<Block> = [],
}

// A block only starts with room for this many more calls, so its own can't overflow the stack.
pub const max_calls_in_block = 4

pub fn has_room_for_calls(depth: Int) -> Bool { depth <= running.stack_depth - max_calls_in_block }

pub type Reason =
  | done
  | jumped(Int)  // by the op at this position, which can be linked
  | stuck        // at an instruction that the plain machine has to run

pub data Departure { steps: Int, reason: Reason }

const output_room = 256

// All but the memory that the inner loop works on. It's one record, to need just one register.
type Core {
  slots: [Int; slot_count] = [0; slot_count],
  steps_left: Int,
  by_entry: [Block],
  by_input: [Block],
  input: [u8],
  input_position: Size,
  output: [u8; output_room] = [0; output_room],
  output_size: Size = 0,
  returns: [u32; running.stack_depth] = [0; running.stack_depth],
  depth: Size,
}

inline fn Core.shifted(self, slot: Slot, shift: Shift) -> Int { @slots[slot] >> shift }

inline fn Core.bits(self, bits: Bits) -> u32 {
  u32.wrap(@shifted(bits.slot, bits.shift)) & bits.mask
}

inline fn Core.get(self, operand: Operand) -> u32 { @bits(operand.bits) +% operand.addend }

inline fn Core.times(self, bits: Bits, factor: Factor) -> Int { Int(@bits(bits)) * Int(factor) }

// Runs ops from `first` until one needs more than this loop has, and returns that one's position.
// There are no calls here, so that the compiler keeps the loop's variables in registers.
simd fn Core.run(edit self, first: Size, ops: [Op], edit memory: [u8]) -> Size {
  require memory.size == a8.memory_size
  claim every address: u16 {
    memory[address] == (old memory)[address] or any_writes(ops, address)
  }

  var at = first
  loop {
    match ops[at] {
      :scale(to, bits, factor, constant) => @slots[to] = @times(bits, factor) + constant
      :add_two(to, one, factor, other, other_factor, constant) =>
        @slots[to] = @times(one, factor) + @times(other, other_factor) + constant
      :add_more(to, bits, factor) => @slots[to] += @times(bits, factor)
      :copy_of(to, operand) => @slots[to] = @get(operand)
      :compute(operation, to, left, right) =>
        @slots[to] = computed(operation, @get(left), @get(right))
      :compare(relation, to, left, right) =>
        @slots[to] = Int(holds(@get(left), relation, @get(right)))
      :overflow(to, one, other, operand) => {
        common = @get(operand)
        @slots[to] = (@bits(one) ^ common) & ~(@bits(other) ^ common)
      }
      :load_8(to, address) => @slots[to] = memory[address]
      :load_16(to, address) => @slots[to] = memory.load_le16(address)
      :load_24(to, address) =>
        @slots[to] = Int(memory.load_le16(address)) | (Int(memory[Int(address) + 2]) << 16)
      :load_32(to, address) => @slots[to] = memory.load_le32(address)
      :load_batch(batch) => {
        for i in 0..batch_words {
          @slots[batch.word_slots[i]] = memory.load_le16(batch.word_addresses[i])
        }

        for i in 0..batch_bytes {
          @slots[batch.byte_slots[i]] = memory[batch.byte_addresses[i]]
        }
      }
      :load_byte_at(to, address) => @slots[to] = memory[u16.wrap(@get(address))]
      :load_word_at(to, address) => {
        low = u16.wrap(@get(address))
        @slots[to] = Int(memory[low]) | (Int(memory[low +% 1]) << 8)
      }
      :store_8(address, value) => memory[address] = u8.wrap(@get(value))
      :store_16(address, value) => memory.store_le16(address, u16.wrap(@get(value)))
      :store_batch(batch) => {
        for i in 0..batch_words {
          word = u16.wrap(@shifted(batch.word_slots[i], batch.word_shifts[i]))
          memory.store_le16(batch.word_addresses[i], word)
        }

        for i in 0..batch_bytes {
          byte = u8.wrap(@shifted(batch.byte_slots[i], batch.byte_shifts[i]))
          memory[batch.byte_addresses[i]] = byte
        }
      }
      :input(to, count, _) => {
        @slots[to] = @input.le32(@input_position) else return at
        @input_position += count
      }
      :output(value) => {
        if @output_size >= output_room { return at }
        @output[@output_size] = u8.wrap(@get(value))
        @output_size += 1
      }
      :output_text(text, size) => {
        if @output_size > output_room - text_room { return at }
        @output[@output_size..@output_size + text_room].copy_from(text)
        @output_size += size
      }
      :push_return(counter) => {
        if not has_room_for_calls(@depth + 1) { return at }
        @returns[@depth] = counter
        @depth += 1
      }
      :drop_return => @depth -= 1
      :add_steps(bits, steps) => @steps_left -= @times(bits, steps)
      :jump_if(bits, low, span, exit, block) => if @bits(bits) -% low <= span {
        if block == no_block or @steps_left <= 0 { return at }
        @steps_left -= exit.steps
        at = block
        continue
      }
      :jump(exit, block) => {
        if block == no_block or @steps_left <= 0 { return at }
        @steps_left -= exit.steps
        at = block
        continue
      }
      :dispatch(entry, exit) => {
        block = @by_entry.get(@get(entry)) else return at
        if block == no_block or @steps_left <= 0 { return at }
        @steps_left -= exit.steps
        at = block
        continue
      }
      :select(table, exit) => {
        block = @by_input[Int(table) + (@input.get(@input_position) else return at)]
        if block == no_block or @steps_left <= 0 { return at }
        @steps_left -= exit.steps
        at = block
        continue
      }
      :ret(expected, _) => {
        if @returns.get(@depth - 1) != expected { return at }
        @depth -= 1
      }
      :store_at(_, _, _) => return at
    }

    at += 1
  }
}

// Runs blocks from `first` on, until one has no successor. It stops within two blocks of taking
// `min_steps`.
pub fn Blocks.run(
  self,
  first: Block,
  min_steps: Size,
  edit machine: Machine,
  edit serial: Serial,
) -> Departure {
  proved require every address: u16 {
    if machine.is_protected[address] { not any_writes(@ops, address) }
  }

  claim machine.keeps_protected(old machine)

  var core = Core {
    steps_left: min_steps,
    by_entry: @by_entry,
    by_input: @by_input,
    input: serial.input,
    input_position: serial.position,
    depth: machine.returns.size,
  }

  for i in 1..16 { core.slots[i] = machine.registers.values[i] }
  for i, counter in machine.returns { core.returns[i] = u32(counter) }
  var next: Size = first, steps_allowed: Int = min_steps
  var exit = Exit { counter: 0, steps: 0 }, reason: Reason = :stuck
  loop {
    at = core.run(next, @ops, edit machine.memory)
    next = at + 1
    match @ops[at] {
      :output(_) | :output_text(_, _) => {
        serial.output.extend(core.output[..core.output_size])
        (core.output_size, next) = (0, at)
      }
      :push_return(counter) => {
        // This block has room for its calls, but the next may not.
        steps_allowed -= replace(edit core.steps_left, 0)
        core.returns[core.depth] = counter
        core.depth += 1
      }
      :store_at(address, value, stuck) => {
        exit = stuck
        to = u16.wrap(core.get(address))
        if machine.is_protected[to] { break }
        machine.memory[to] = u8.wrap(core.get(value))
      }
      :input(to, count, stuck) => {
        exit = stuck
        unread = core.input[core.input_position..]
        if unread.size < count { break }
        core.slots[to] = Int(unread.load_le64_padded())
        core.input_position += count
      }
      :ret(_, stuck) => {
        exit = stuck
        if core.depth == 0 { break }
        core.depth -= 1
        exit = Exit { counter: core.returns[core.depth], steps: stuck.steps + 1 }
        block = @by_counter.get(exit.counter) else no_block
        if block == no_block or core.steps_left <= 0 {
          reason = :done
          break
        }

        core.steps_left -= exit.steps
        next = block
      }
      :jump_if(_, _, _, taken, _) | :jump(taken, _) => {
        (exit, reason) = (taken, :jumped(at))
        break
      }
      :dispatch(entry, taken) => {
        core.slots[r32_machine.entry_register] = core.get(entry)
        (exit, reason) = (taken, :done)
        break
      }
      :select(_, taken) => {
        (exit, reason) = (taken, :done)
        break
      }
      else => panic("the inner loop runs the rest")
    }
  }

  for i in 1..16 { machine.registers.values[i] = u32(core.slots[i]) }
  machine.returns = core.returns[..core.depth].map(counter => Int(counter))
  machine.counter = exit.counter
  serial.output.extend(core.output[..core.output_size])
  serial.position = core.input_position
  Departure { steps: steps_allowed - core.steps_left + exit.steps, reason }
}

// Has the jump at this position go straight to a block from now on.
pub fn Blocks.link(edit self, position: Int, to: Block) {
  claim every address: u16 {
    if any_writes(@ops, address) { any_writes(old @ops, address) }
  }

  if edit @ops[position] is :jump(_, block) | :jump_if(_, _, _, _, block) { block = to }
}

// Blocks that jump to the selector are linked to an op that only selects.
pub fn Blocks.add_selector(edit self, counter: u32) {
  claim every address: u16 {
    if any_writes(@ops, address) { any_writes(old @ops, address) }
  }

  table = u32(@by_input.size)
  @by_input.grow_by(256, no_block)
  @selectors[counter] = table
  @by_counter[counter] = u32(@ops.size)
  @ops.push(:select(table, Exit { counter, steps: 0 }))
}

// What a block is only for. An entry is a value of the entry register where the machine boots, and
// an input is the next byte at a selector.
pub type Premise = entry(u16) | input(u8)

fn Blocks.input_position(self, selector: Int, byte: u8) -> Int {
  Int(@selectors.get(selector) else panic("only a selector has that premise")) + byte
}

// There's no block for a selector without a premise, which is where the input has run out.
pub fn Blocks.find(self, counter: Int, premise: Premise?) -> Block {
  match premise {
    some(:entry(address)) => @by_entry[address]
    some(:input(byte)) => @by_input[@input_position(counter, byte)]
    none => if @selectors.has(counter) { no_block } else { @by_counter.get(counter) else no_block }
  }
}

pub fn Blocks.put(edit self, counter: Int, premise: Premise?, block: Block) {
  match premise {
    some(:entry(address)) => @by_entry[address] = block
    some(:input(byte)) => @by_input[@input_position(counter, byte)] = block
    none => @by_counter[counter] = block
  }
}
