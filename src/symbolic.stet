// What the new machine's registers and memory hold, in terms of values that aren't known yet.
//
// A value is a constant, or a run of the bits of a node. Most nodes are sums of such runs, and are
// as wide as they need to be. So arithmetic that the firmware does a byte at a time comes together
// again: a carry is the top of a sum, adding it to the next byte makes one wider sum, and a rotate
// picks other bits of it. A shift-and-add loop with a constant multiplier ends up as one product.
part symbolic_sums, symbolic_meaning, symbolic_proofs

import ./bit_math {
  adding_keeps_ends, apart_add_up, bits_are_among, bits_move_up, bits_of, bits_of_apart,
  bits_of_bits, bits_of_bottom, bits_of_multiple, bottom, differ_by_multiple, end_alike,
  has_trailing_zeros, is_among, is_shift, known_powers, masking_is_bottom, neighbors_join, no_shift,
  powers_add, shifted_is_among, small_is_whole, splits, splits_twice, top, top_is_at_least, two_to,
  wrapping_is_bottom,
}
import ./r32 { Operation, Relation }
import ./r32_machine

pub type NodeId = u16

// The bits of a node from `shift` up, as an unsigned number of at most 32 bits.
pub data Field { node: NodeId, shift: u32, width: Width }

pub type Width = u8 where 1 <= it <= 32
pub type Value = constant(u32) | bits(Field)

pub type Kind =
  | unknown  // a register's first value, some input, or a load from an address that varies
  | memory   // all of memory as one number, so that neighboring bytes are neighboring bits
  | sum(Sum)
  | computed(Operation, Value, Value)
  | compared(Relation, Value, Value)

fn Kind.only_uses_below(self, id: Int) -> Bool {
  match self {
    :unknown | :memory => true
    :sum(sum) => sum.terms.all(term => term.field.node < id)
    :computed(_, left, right) | :compared(_, left, right) =>
      [left, right].all(value => if value is :bits(field) { field.node < id } else { true })
  }
}

pub data Node {
  kind: Kind,
  low: Int,  // These two bound its number, unless it's memory.
  high: Int,
  layout: Int? = none,  // as `Sum.layout` returns it
  alias: Alias? = none,
}

// A node's bits from `shift` up are also this field of a later node, which is a wider sum.
data Alias { shift: u32, field: Field }

fn Alias.of(self, field: Field) -> Field? {
  claim if result is some(same) {
    same.width == field.width and every world: World {
      if world.has_alias(world.number(field.node), self) { world.field(same) == world.field(field) }
    }
  }

  offset = Int(field.shift) - @shift
  if offset < 0 or offset + field.width > @field.width { return none }
  prove every world: World {
    if world.has_alias(world.number(field.node), self) {
      bits_of(world.number(@field.node), @field.shift + offset, field.width) == world.field(field)
    }
  } by {
    bits_of_bits(world.number(field.node), @shift, @field.width, offset, field.width)
    bits_of_bits(world.number(@field.node), @field.shift, @field.width, offset, field.width)
  }

  Field { ..field, node: @field.node, shift: @field.shift + u32(offset) }
}

pub type Values {
  pub readonly nodes: List<Node> = [],
  last_addition: Addition? = none,
  pub readonly world: ProofOnly<World>,
}
  // A node is only calculated from earlier ones, so each choice of the unknowns gives a run.
  claim every id, node in @nodes { node.kind.only_uses_below(id) }
  claim if @world.fits(@nodes) {
    every id, node in @nodes { @world.bears_out(node, @world.number(id)) }
  }
  claim if @world.fits(@nodes) and @last_addition is some(last) {
    @world.adds_up(last.left, last.factor, last.right, last.result)
  }
  claim every method { @extends(old self) }

data Addition { left: Value, factor: Int, right: Value, result: Value }

pub fn Values.new() -> Values { Values.in_world(proof_only(World {})) }

// The type's claims hold from the start in any world, and not just in the one that `new` names.
fn Values.in_world(world: ProofOnly<World>) -> Values { Values { world } }

pub fn mask(width: Width) -> u32 {
  claim result == two_to(width) - 1

  u32.max_value() >> (32 - width)
}

fn Values.add_node(edit self, take node: Node) -> NodeId {
  require node.kind.only_uses_below(@nodes.size)
  spec number = (old @world).number((old @nodes).size)
  proved require if @is_run() and @world.calculates(node, number) { @world.bears_out(node, number) }
  claim result == (old @nodes).size and @nodes == old @nodes + [node]
  claim if @is_run() { @world.calculates(node, number) }

  @nodes.push(node)
  u16(@nodes.size - 1)
}

fn Values.add_whole(edit self, take kind: Kind, high: u32) -> Value {
  spec world = old @world
  proved require kind is :computed(_, _, _) | :compared(_, _, _)
  proved require if @is_run() { world.outcome(kind) <= high }
  claim if @is_run() { world.value(result) == world.outcome(kind) }

  proof {
    no_shift(world.outcome(kind))
    wrapping_is_bottom(world.outcome(kind))
  }

  @field_of(@add_node(Node { kind, low: 0, high }), 0, 32)
}

pub fn Values.add_unknown(edit self, width: Width) -> Field {
  Field { node: @add_node(Node { kind: :unknown, low: 0, high: mask(width) }), shift: 0, width }
}

pub fn Values.add_memory(edit self) -> NodeId { @add_node(Node { kind: :memory, low: 0, high: 0 }) }

pub fn byte_at(memory: NodeId, address: u16) -> Value {
  :bits(Field { node: memory, shift: 8 * u32(address), width: 8 })
}

// Whether the field's node is never negative, and has no bits above the field.
pub fn Values.is_top(self, field: Field) -> Bool {
  claim if @is_run() and result {
    @world.field(field)
      == top(@world.number(field.node), field.shift)
      <= @nodes[field.node].high >> field.shift
  }

  node = @nodes[field.node]
  spec number = @world.number(field.node)
  proof { top_is_bounded(number, 0, node.high, field.shift) }

  node.kind is not :memory and node.low >= 0 and (node.high >> field.shift) <= mask(field.width)
}

// Whether all of a node's bits from `position` up are copies of its sign.
fn Values.has_sign_at(self, id: NodeId, position: Int) -> Bool {
  claim if @is_run() and result { -1 <= top(@world.number(id), position) <= 0 }

  node = @nodes[id]
  node.kind is :sum(_) and node.low >> position >= -1 and node.high >> position <= 0
}

fn Values.highest_of(self, field: Field) -> u32 {
  claim result <= mask(field.width) and if @is_run() { @world.field(field) <= result }

  if @is_top(field) { u32(@nodes[field.node].high >> field.shift) } else { mask(field.width) }
}

pub fn Values.highest(self, value: Value) -> u32 {
  claim if @is_run() { @world.value(value) <= result }
  claim if value is :bits(field) { result <= mask(field.width) }

  match value {
    :constant(number) => number
    :bits(field) => @highest_of(field)
  }
}

// The bits that may be 1.
fn Values.possible_ones(self, value: Value) -> u32 {
  claim if @is_run() { @world.value(value) & ~result == 0 }

  proof if @is_run() and value is :bits(field) and field.node < @nodes.size {
    ones_of_field(@world, field, @nodes[field.node])
  }

  match value {
    :constant(number) => number
    :bits(field) => match @nodes[field.node].layout {
      some(ones) => u32.wrap(ones >> field.shift) & mask(field.width)
      none => mask(field.width)
    }
  }
}

// Returns the simplest value for some bits of a node.
fn Values.field_of(edit self, id: NodeId, shift: u32, width: Width) -> Value {
  claim if @is_run() {
    @world.value(result) == bits_of(@world.number(id), shift, width)
  }

  node = @nodes[id]
  if node.kind is :memory { return :bits(Field { node: id, shift, width }) }
  proof if @is_run() and shift < 64 { bounded_field(@world.number(id), node, shift, width) }
  if node.low >> shift == node.high >> shift {
    return :constant(u32.wrap(node.low >> shift) & mask(width))
  }

  needed = if node.low >= 0 { u8(min((node.high >> shift).bit_width(), width)) } else { width }
  field = Field { node: id, shift, width: needed }
  if node.layout is some(ones) and node.kind is :sum(sum) and (shift > 0 or ones > mask(needed)) {
    if @part_of_layout(sum, shift, needed) is some(part) { return part }
  }

  :bits(field)
}

// Returns the value's bits from `shift` up, and no more than `width` of them.
pub fn Values.bits(edit self, value: Value, shift: u32, width: Width) -> Value {
  require shift < 32
  claim if @is_run() {
    @world.value(result) == bits_of(@world.value(value), shift, width)
  }

  proof bits_of_value(@world, value, shift, width)
  match value {
    :constant(number) => :constant((number >> shift) & mask(width))
    :bits(field) => {
      if shift >= field.width { return :constant(0) }
      if shift == 0 and width >= field.width { return value }
      @field_of(field.node, field.shift + shift, min(width, field.width - u8(shift)))
    }
  }
}

// Returns the latest field that's known to have the same bits.
fn Values.latest(self, field: Field) -> Field {
  claim if @is_run() { @world.field(result) == @world.field(field) }

  var same = field
  while @nodes[same.node].alias is some(alias) { same = alias.of(same) else break }

  same
}

// Returns low bytes as part of the sum that their carry went into, which is likely to be needed
// too.
pub fn Values.after_carries(self, value: Value) -> Value {
  claim if @is_run() { @world.value(result) == @world.value(value) }

  :bits(first) = value else return value
  var field = first
  while @nodes[field.node].alias is some(alias) and @is_carried(field.node, alias) {
    field = alias.of(field) else break
  }

  :bits(field)
}

fn Values.is_carried(self, id: NodeId, alias: Alias) -> Bool {
  node = @nodes[id]
  node.kind is :sum(_) and alias.shift == 0 and node.high >> alias.field.width <= 1
}

fn Values.extended_down(self, high: Field, low: Field) -> Field? {
  claim if @is_run() and result is some(both) {
    @world.field(both) == @world.field(low) + two_to(low.width) * @world.field(high)
  }

  if high.shift < low.width { return none }
  below = Field { node: high.node, shift: high.shift - low.width, width: low.width }
  if below.shift % 8 + low.width + high.width > 32 { return none }
  if below != low and @latest(below) != @latest(low) { return none }
  proof neighbors_join(@world.number(high.node), below.shift, low.width, high.width)
  Field { ..below, width: low.width + high.width }
}

// Returns one field for both, if `low` is the bits just below `high`. It spans at most four bytes.
pub fn Values.joined(self, low: Field, high: Field) -> Field? {
  claim if @is_run() and result is some(both) {
    @world.field(both) == @world.field(low) + two_to(low.width) * @world.field(high)
  }

  @extended_down(high, low) else @extended_down(@latest(high), low)
}

fn Values.shifted_left(edit self, value: Value, count: u32) -> Value? {
  claim if @is_run() and result is some(shifted) {
    count < 32 and @world.value(shifted) == @world.value(value) <<% count
  }

  proof if count < 32 { shifts(@world.value(value), count) }
  if count > 16 { none } else { @add_up(:constant(0), 1 << count, value) }
}

fn Values.masked(edit self, value: Value, kept: u32) -> Value? {
  claim if @is_run() and result is some(part) { @world.value(part) == @world.value(value) & kept }

  ones = @possible_ones(value)
  if ones & kept == 0 { return :constant(0) }
  if ones & ~kept == 0 { return value }
  shift = u32(kept.trailing_zeros())
  width = u8(kept.count_ones())
  if kept >> shift != mask(width) { return none }
  proof masks_a_run(@world.value(value), kept, width)
  @shifted_left(@bits(value, shift, width), shift)
}

// Returns none if the operation can't be put as a field or a sum.
fn Values.simplified(edit self, operation: Operation, left: Value, right: Value) -> Value? {
  claim if @is_run() and result is some(value) {
    @world.value(value) == r32_machine.computed(operation, @world.value(left), @world.value(right))
  }

  spec first = @world.value(left)
  spec second = @world.value(right)
  proof {
    wraps(first, second)
    wraps(second, first)
    shifts(first, second % 32)
  }

  match (operation, left, right) {
    (:add, _, _) => @add_up(left, 1, right)
    (:subtract, _, _) => @add_up(left, -1, right)
    (:bit_and, value, :constant(kept)) | (:bit_and, :constant(kept), value) => @masked(value, kept)
    (:and_not, value, :constant(dropped)) => @masked(value, ~dropped)
    (:shift_left, value, :constant(count)) => @shifted_left(value, count % 32)
    (:shift_right, value, :constant(count)) => @bits(value, count % 32, 32)
    (:bit_or | :bit_xor, _, _) if @possible_ones(left) & @possible_ones(right) == 0 =>
      @add_up(left, 1, right)
    (:bit_xor, :bits(field), :constant(ones)) if @possible_ones(left) & ~ones == 0 =>
      @add_up(right, -1, :bits(field))
    else => none
  }
}

pub fn Values.compute(edit self, operation: Operation, left: Value, right: Value) -> Value {
  claim if @is_run() {
    @world.value(result) == r32_machine.computed(operation, @world.value(left), @world.value(right))
  }

  if left is :constant(first) and right is :constant(second) {
    return :constant(r32_machine.computed(operation, first, second))
  }

  if @simplified(operation, left, right) is some(value) { return value }
  high = match operation {
    :bit_and => @possible_ones(left) & @possible_ones(right)
    :bit_or | :bit_xor => @possible_ones(left) | @possible_ones(right)
    :and_not | :shift_right => @highest(left)
    :add | :subtract | :shift_left => u32.max_value()
  }

  @add_whole(:computed(operation, left, right), high)
}

// Returns the two values that this is the exclusive or of.
pub fn Values.as_xor(self, value: Value) -> (Value, Value)? {
  claim if @is_run() and result is some((left, right)) {
    @world.value(value) == @world.value(left) ^ @world.value(right)
  }

  :bits(field) = value else return none
  :computed(:bit_xor, left, right) = @nodes[field.node].kind else return none
  if field.shift == 0 and @is_top(field) { (left, right) } else { none }
}

// Returns the carry or the borrow of a sum, if that's all that a field has above `width` bits.
fn Values.overflow_bit(edit self, field: Field, width: Int) -> Value? {
  proved require 0 <= width < field.width
  claim if @is_run() and result is some(bit) {
    @world.value(bit) == Int(@world.field(field) >= two_to(width))
  }

  if field.width == width + 1 or @has_sign_at(field.node, field.shift + width) {
    proof if @is_run() { overflows(@world, field, width) }
    @bits(:bits(field), u32(width), 1)
  } else {
    none
  }
}

// Returns `left < right` as the borrow of a difference, so that a later byte can take it up.
fn Values.borrow(edit self, left: Value, right: Value) -> Value? {
  claim if @is_run() and result is some(bit) {
    @world.value(bit) == Int(@world.value(left) < @world.value(right))
  }

  width = max(Int(@highest(left) | @highest(right)).bit_width(), 8)
  proof if @is_run() and width < 32 { borrows(@world.value(left), @world.value(right), width) }

  if width == 32 { none } else { @bits(try @add_up(left, -1, right), u32(width), 1) }
}

// Returns 1 if the relation holds, and otherwise 0.
pub fn Values.compare(edit self, left: Value, relation: Relation, right: Value) -> Value {
  claim if @is_run() {
    @world.value(result)
      == Int(r32_machine.holds(@world.value(left), relation, @world.value(right)))
  }

  if left is :constant(first) and right is :constant(second) {
    return :constant(if r32_machine.holds(first, relation, second) { 1 } else { 0 })
  }

  if relation is :above and left is :bits(field) and right is :constant(limit) {
    if @highest(left) <= limit { return :constant(0) }
    if (Int(limit) + 1).is_power_of_two() {
      if @overflow_bit(field, Int(limit).bit_width()) is some(bit) { return bit }
    }
  }

  if relation is :different and right == :constant(0) and @highest(left) == 1 { return left }
  if relation is :below and @borrow(left, right) is some(bit) { return bit }
  @add_whole(:compared(relation, left, right), 1)
}

// The numbers from `first` to `first + span`, wrapping at 32 bits.
pub data Range { first: u32, span: u32 }

pub fn Range.has(self, number: u32) -> Bool { number -% @first <= @span }

pub type Condition = known(Bool) | within(Field, Range)

pub fn Condition.opposite(self) -> Condition {
  claim every world: World { world.meets(result) != world.meets(self) }

  match self {
    :known(answer) => :known(not answer)
    :within(field, range) => {
      :within(field, Range {
        first: range.first +% range.span +% 1,
        span: u32.max_value() - 1 - range.span,
      })
    }
  }
}

fn Values.is_between(self, field: Field, from: Int, to: Int) -> Condition {
  claim if @is_run() { @world.meets(result) == (from <= @world.field(field) <= to) }

  high = @highest_of(field)
  (first, last) = (max(from, 0), min(to, high))
  if first > last { return :known(false) }
  if first == 0 and last == high { return :known(true) }

  // The top of a field plus a constant is tested without the sum. If that's negative, its top is
  // above 2^31, and so not in the range either.
  node = @nodes[field.node]
  is_small_top = field.width == 32 and last < 1 << 31 and field.shift <= max_shift
  if node.kind is :sum(sum) and sum.terms is [Term { factor: 1, field: inner }] {
    if @is_top(field) or (is_small_top and node.high >> field.shift <= mask(32)) {
      spec number = @world.number(field.node)
      proof {
        top_is_between(number, field.shift, first, last)
        top_is_bounded(number, node.low, node.high, field.shift)
      }

      lowest = (first << field.shift) - sum.constant
      return @is_between(inner, lowest, ((last + 1) << field.shift) - 1 - sum.constant)
    }
  }

  :within(field, Range { first: u32(first), span: u32(last - first) })
}

fn Values.condition_on(self, value: Value, relation: Relation, limit: u32) -> Condition {
  claim if @is_run() {
    @world.meets(result) == r32_machine.holds(@world.value(value), relation, limit)
  }

  field = match value {
    :constant(number) => return :known(r32_machine.holds(number, relation, limit))
    :bits(field) => field
  }

  match relation {
    :equal => @is_between(field, limit, limit)
    :different => @is_between(field, limit, limit).opposite()
    :below => @is_between(field, 0, Int(limit) - 1)
    :at_least => @is_between(field, 0, Int(limit) - 1).opposite()
    :at_most => @is_between(field, 0, limit)
    :above => @is_between(field, 0, limit).opposite()
  }
}

pub fn Values.condition(edit self, left: Value, relation: Relation, right: Value) -> Condition {
  claim if @is_run() {
    @world.meets(result) == r32_machine.holds(@world.value(left), relation, @world.value(right))
  }

  if right is :constant(limit) {
    // A carry that was only shifted out is tested where it came from.
    if relation is :above | :at_most and limit == 255 and @highest(left) <= 511 {
      if left is :bits(field) and @nodes[field.node].layout is not none {
        proof { is_shift(@world.value(left), 8) }

        return @condition_on(@bits(left, 8, 1), relation, 0)
      }
    }

    return @condition_on(left, relation, limit)
  }

  match relation {
    :equal | :different => @condition_on(@compute(:subtract, left, right), relation, 0)
    :below => @condition_on(@compare(left, :below, right), :different, 0)
    :at_least => @condition_on(@compare(left, :below, right), :equal, 0)
    :above => @condition_on(@compare(right, :below, left), :different, 0)
    :at_most => @condition_on(@compare(right, :below, left), :equal, 0)
  }
}
