// Writes the ops of one block. A symbolic value is only calculated once an op asks for it, so the
// many that only led to simpler ones cost nothing.
import ./batching
import ./micro_ops { Bits, Op, Operand, Slot }
import ./r32 { Operation, Register }
import ./symbolic { Field, NodeId, Sum, Value, Values }

// Bytes of a memory node that have been loaded into a slot.
data Load { memory: NodeId, address: u32, size: u32, slot: Slot }

// An op that reads a register or memory, and has to go where those still had their first values.
data EarlyOp { position: Size, op: Op }

// The first sixteen nodes are the registers as the block finds them.
pub type BlockWriter {
  pub values: Values,
  ops: List<Op> = [],
  early_ops: List<EarlyOp> = [],
  memory_positions: List<(NodeId, Size)> = [],
  loads: List<Load> = [],
  slots: List<Slot?>,  // for each node
  slots_used: Size = 16,
}

pub fn BlockWriter.new() -> BlockWriter {
  var values = Values()
  for _ in 0..16 { _ = values.add_unknown(32) }
  BlockWriter { values, slots: List.filled_by(16, register => some(Slot(u16(register)))) }
}

pub fn first_value(register: Register) -> Value {
  :bits(Field { node: register, shift: 0, width: 32 })
}

const all_ones = u32.max_value()

fn whole(slot: Slot) -> Bits { Bits { slot, shift: 0, mask: all_ones } }

// Returns the op's position, until the block is finished.
pub fn BlockWriter.add(edit self, op: Op) -> ignorable Size {
  @ops.push(op)
  @ops.size - 1
}

// The stores have to be to different addresses.
pub fn BlockWriter.add_stores(edit self, stores: [Op]) { batching.add_batched(edit @ops, stores) }

pub fn BlockWriter.output(edit self, value: Value) {
  :constant(number) = value else {
    @add(:output(@operand(value, 8)))
    return
  }

  if not (@ops.last() is some(:output_text(_, size)) and size < micro_ops.text_room) {
    @add(:output_text([0; micro_ops.text_room], 0))
  }

  if edit @ops[@ops.size - 1] is :output_text(text, size) {
    text[size] = u8.wrap(number)
    size += 1
  }
}

// Has an `input` op read one more byte.
pub fn BlockWriter.widen_input(edit self, position: Size) {
  if edit @ops[position] is :input(_, count, _) { count += 1 }
}

// Returns a node for what memory holds after the ops so far.
pub fn BlockWriter.add_memory(edit self) -> NodeId {
  node = @values.add_memory()
  @memory_positions.push((node, @ops.size))
  node
}

// Returns a value that only an op can find, and the slot that the op has to put it in.
pub fn BlockWriter.add_unknown(edit self, width: symbolic.Width) -> (Value, Slot) {
  field = @values.add_unknown(width)
  (:bits(field), @new_slot_for(field.node))
}

fn BlockWriter.new_slot(edit self) -> Slot {
  @slots_used += 1
  u16(@slots_used - 1)
}

fn BlockWriter.new_slot_for(edit self, node: NodeId) -> Slot {
  slot = @new_slot()
  @slots.grow_to(@values.nodes.size, none)
  @slots[node] = slot
  slot
}

// Returns a load that has all of the field.
fn BlockWriter.load_of(edit self, field: Field) -> Load {
  (first, end) = (field.shift / 8, (field.shift + field.width).ceil_div(8))
  for load in @loads {
    if load.memory == field.node and load.address <= first and end <= load.address + load.size {
      return load
    }
  }

  load = Load { memory: field.node, address: first, size: end - first, slot: @new_slot() }
  op: Op = match load.size {
    1 => :load_8(load.slot, u16(first))
    2 => :load_16(load.slot, u16(first))
    3 => :load_24(load.slot, u16(first))
    else => :load_32(load.slot, u16(first))
  }

  (_, position) =
    @memory_positions.first_where(((node, _)) => node == field.node) else panic("it was added here")
  @early_ops.push(EarlyOp { position, op })
  @loads.push(load)
  load
}

fn BlockWriter.add_sum(edit self, to: Slot, sum: Sum) {
  parts = sum.terms.map(term => (@bits(term.field), i32(term.factor)))
  (first, factor) = parts[0]
  if parts.get(1) is some((second, second_factor)) {
    @add(:add_two(to, first, factor, second, second_factor, i32(sum.constant)))
    for (bits, times) in parts[2..] { @add(:add_more(to, bits, times)) }
  } else {
    @add(:scale(to, first, factor, i32(sum.constant)))
  }
}

// The translator finds an overflow by `(a ^ c) & ~(b ^ c)`, which has an op of its own.
fn BlockWriter.computation(
  edit self,
  to: Slot,
  operation: Operation,
  left: Value,
  right: Value,
) -> Op {
  if operation is :and_not
      and @values.as_xor(left) is some((:bits(one), common))
      and @values.as_xor(right) is some((:bits(other), shared))
      and common == shared {
    return :overflow(to, @bits(one), @bits(other), @operand(common))
  }

  :compute(operation, to, @operand(left), @operand(right))
}

fn BlockWriter.slot_of(edit self, node: NodeId) -> Slot {
  if @slots.get(node) is some(some(slot)) { return slot }
  to = @new_slot_for(node)
  match copy @values.nodes[node].kind {
    :sum(sum) => @add_sum(to, sum)
    :computed(operation, left, right) => _ = @add(@computation(to, operation, left, right))
    :compared(relation, left, right) =>
      _ = @add(:compare(relation, to, @operand(left), @operand(right)))
    :unknown => {
      // It's a register that has been overwritten since.
      @early_ops.push(EarlyOp {
        position: 0,
        op: :copy_of(to, Operand { bits: whole(node), addend: 0 }),
      })
    }
    :memory => panic("memory is loaded a field at a time")
  }

  to
}

// The mask is all ones if the slot has nothing above the field.
pub fn BlockWriter.bits(edit self, field: Field) -> Bits {
  mask = symbolic.mask(field.width)
  if @values.nodes[field.node].kind is :memory {
    load = @load_of(field)
    shift = u8(field.shift - 8 * load.address)
    is_top = shift + field.width == 8 * load.size
    Bits { slot: load.slot, shift, mask: if is_top { all_ones } else { mask } }
  } else {
    slot = @slot_of(field.node)
    Bits { slot, shift: u8(field.shift), mask: if @values.is_top(field) { all_ones } else { mask } }
  }
}

// Only the operand's lowest `width` bits are sure to be the value's.
pub fn BlockWriter.operand(edit self, value: Value, width: symbolic.Width = 32) -> Operand {
  (field, addend) = @values.without_constant(value, width)
  Operand { bits: if field is some(varying) { @bits(varying) } else { whole(0) }, addend }
}

pub fn BlockWriter.set_register(edit self, register: Register, value: Value) {
  @add(:copy_of(register, @operand(value)))
  if @slots[register] == register { @slots[register] = none }
}

pub fn BlockWriter.finish(take self, edit out: List<Op>) {
  var copied = 0
  @early_ops.sort_by(early => early.position)
  for group in @early_ops.chunks_by(early => early.position) {
    out.extend(@ops[copied..group[0].position])
    batching.add_batched(edit out, group.map(early => early.op))
    copied = group[0].position
  }

  out.extend(@ops[copied..])
}
