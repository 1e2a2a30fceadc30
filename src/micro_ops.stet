// What the fast machine compiles the new machine's code into, and the loop that runs it.
//
// Ops work on 64-bit slots. The first sixteen are the registers, and the rest only last until the
// end of their block.
import hint
import ./a8
import ./r32 { Operation, Relation }
import ./r32_machine { Machine, computed, holds }
import ./running { Serial }

pub const slot_count = 1024

pub type Slot = u16 where it < slot_count
pub type Shift = u8 where it < 64

// Some bits of a slot.
pub data Bits { slot: Slot, shift: Shift, mask: u32 }

// Those bits plus a constant, wrapping at 32 bits. With no bits, it's just the constant.
pub data Operand { bits: Bits, addend: u32 }

// The position of a block's first op.
pub type Block = u32

pub const no_block: Block = 0

// Where in the new machine's code a block is left for, and after how many of its instructions.
pub data Exit { counter: u32, steps: u16 }

pub type Op =
  | scale(to: Slot, Bits, factor: i32, constant: i32)
  | add_two(to: Slot, Bits, first_factor: i32, Bits, second_factor: i32, constant: i32)
  | add_more(to: Slot, Bits, factor: i32)
  | copy_of(to: Slot, Operand)
  | compute(Operation, to: Slot, Operand, Operand)
  | compare(Relation, to: Slot, Operand, Operand)
  | load_8(to: Slot, address: u16)
  | load_16(to: Slot, address: u16)
  | load_24(to: Slot, address: u16)
  | load_32(to: Slot, address: u16)
  | load_byte_at(to: Slot, address: Operand)
  | load_word_at(to: Slot, address: Operand)
  | store_8(address: u16, Operand)
  | store_16(address: u16, Operand)
  | store_24(address: u16, Operand)
  | store_32(address: u16, Operand)
  | output(Operand)
  | push_return(u32)
  | drop_return
  // These three leave the instruction at their exit to the plain machine, if it's about to stop.
  | store_at(address: Operand, value: Operand, Exit)
  | input(to: Slot, count: u8, Exit)
  | ret(Exit)
  // `block` is `no_block` until it has been linked.
  | jump_if(Bits, first: u32, span: u32, Exit, block: Block)
  | jump(Exit, block: Block)
  // Goes to the code that the machine boots at, with this value in the entry register.
  | dispatch(Operand, Exit)

pub type BlockTable = List<Block> where it.size == a8.memory_size

pub data Blocks {
  ops: List<Op> = [:drop_return],  // The first is never run, since its position means no block.
  by_counter: Map<Int, Block> = Map(),
  // The blocks that start where the machine boots. Each is for one value of the entry register.
  by_entry: BlockTable = List.filled(a8.memory_size, no_block),
}

// A block only starts with room for this many more calls, so its own can't overflow the stack.
pub const max_calls_in_block = 4

pub fn has_room_for_calls(returns: [Int]) -> Bool {
  returns.size <= running.stack_depth - max_calls_in_block
}

pub type Reason =
  | done
  | jumped(Int)  // by the op at this position, which can be linked
  | stuck        // at an instruction that the plain machine has to run

pub data Departure { steps: Int, reason: Reason }

type Slots = [Int; slot_count]

inline fn Bits.get(self, slots: Slots) -> u32 { u32.wrap(slots[@slot] >> @shift) & @mask }

inline fn Operand.get(self, slots: Slots) -> u32 { @bits.get(slots) +% @addend }

// The sums that ops are made from can't overflow, and a guard would cost much of their time.
inline fn Bits.times(self, factor: i32, slots: Slots) -> Int { Int(@get(slots)) *% Int(factor) }

// Runs blocks from `first` on, until one has no successor. It stops within two blocks of taking
// `min_steps`.
pub simd fn Blocks.run(
  self,
  first: Block,
  min_steps: Size,
  edit machine: Machine,
  edit serial: Serial,
) -> Departure {
  var slots: Slots = [0; slot_count]
  for i, value in machine.registers.values { slots[i] = value }
  ops = @ops[..]
  by_entry = @by_entry[..a8.memory_size]
  edit memory = machine.memory[..a8.memory_size]
  var next = Int(first), steps = 0, enough_steps: Int = min_steps
  loop {
    next += 1
    match ops[next - 1] {
      :scale(to, bits, factor, constant) => slots[to] = bits.times(factor, slots) +% Int(constant)
      :add_two(to, one, factor, other, other_factor, constant) =>
        slots[to] = one.times(factor, slots) +% other.times(other_factor, slots) +% Int(constant)
      :add_more(to, bits, factor) => slots[to] = slots[to] +% bits.times(factor, slots)
      :copy_of(to, operand) => slots[to] = operand.get(slots)
      :compute(operation, to, left, right) =>
        slots[to] = computed(operation, left.get(slots), right.get(slots))
      :compare(relation, to, left, right) =>
        slots[to] = Int(holds(left.get(slots), relation, right.get(slots)))
      :load_8(to, address) => slots[to] = memory[address]
      :load_16(to, address) => slots[to] = memory.load_le16(address)
      :load_24(to, address) =>
        slots[to] = Int(memory.load_le16(address)) | (Int(memory[Int(address) + 2]) << 16)
      :load_32(to, address) => slots[to] = memory.load_le32(address)
      :load_byte_at(to, address) => slots[to] = memory[u16.wrap(address.get(slots))]
      :load_word_at(to, address) => {
        at = u16.wrap(address.get(slots))
        slots[to] = Int(memory[at]) | (Int(memory[at +% 1]) << 8)
      }
      :store_8(address, value) => memory[address] = u8.wrap(value.get(slots))
      :store_16(address, value) => memory.store_le16(address, u16.wrap(value.get(slots)))
      :store_24(address, value) => {
        bytes = value.get(slots)
        memory.store_le16(address, u16.wrap(bytes))
        memory[Int(address) + 2] = u8.wrap(bytes >> 16)
      }
      :store_32(address, value) => memory.store_le32(address, value.get(slots))
      :output(value) => serial.output.push(u8.wrap(value.get(slots)))
      :push_return(counter) => {
        machine.returns.push(counter)
        if not has_room_for_calls(machine.returns) { enough_steps = 0 }
      }
      :drop_return => machine.returns.pop()
      :store_at(address, value, exit) => {
        at = u16.wrap(address.get(slots))
        if machine.is_protected[at] { return leave(edit machine, slots, exit, steps, :stuck) }
        memory[at] = u8.wrap(value.get(slots))
      }
      :input(to, count, exit) => {
        unread = serial.input[serial.position..]
        if unread.size < count { return leave(edit machine, slots, exit, steps, :stuck) }
        slots[to] = u32.wrap(unread.load_le64_padded())
        serial.position += count
      }
      :ret(exit) => {
        counter = machine.returns.pop() else return leave(edit machine, slots, exit, steps, :stuck)
        block = @by_counter.get(counter) else no_block
        if block == no_block or steps >= enough_steps {
          return leave(
            edit machine,
            slots,
            Exit { ..exit, counter: u32(counter) },
            steps + 1,
            :done,
          )
        }

        (next, steps) = (block, steps + exit.steps + 1)
      }
      :jump_if(bits, low, span, exit, block) => if bits.get(slots) -% low <= span {
        if block == no_block or steps >= enough_steps {
          return leave(edit machine, slots, exit, steps, :jumped(next - 1))
        }

        (next, steps) = (block, steps + exit.steps)
      }
      :jump(exit, block) => {
        if block == no_block or steps >= enough_steps {
          return leave(edit machine, slots, exit, steps, :jumped(next - 1))
        }

        (next, steps) = (block, steps + exit.steps)
      }
      :dispatch(operand, exit) => {
        entry = operand.get(slots)
        block = by_entry.get(entry) else no_block
        if block == no_block or steps >= enough_steps {
          slots[r32_machine.entry_register] = entry
          return leave(edit machine, slots, exit, steps, :done)
        }

        (next, steps) = (block, steps + exit.steps)
      }
    }
  }
}

fn leave(edit machine: Machine, slots: Slots, exit: Exit, steps: Int, reason: Reason) -> Departure {
  hint.no_inline()
  for i in 0..16 { machine.registers.values[i] = u32(slots[i]) }
  machine.counter = exit.counter
  Departure { steps: steps + exit.steps, reason }
}

// Has the jump at this position go straight to a block from now on.
pub fn Blocks.link(edit self, position: Int, to: Block) {
  if edit @ops[position] is :jump(_, block) | :jump_if(_, _, _, _, block) { block = to }
}
