// Lemmas for the claims of symbolic values.
part of symbolic

proof fn top_is_bounded(number: Int, low: Int, high: Int, shift: Int) {
  require shift >= 0
  claim if low <= number <= high { low >> shift <= top(number, shift) <= high >> shift }
}

proof fn among_itself(number: Int) {
  require 0 <= number <= Int.max_value()
  claim is_among(number, number) and is_among(0, number)
}

proof fn term_is_among(world: World, term: Term) {
  spec ones = term.factor * mask(term.field.width)

  require term.is_shifted_field(), ones <= Int.max_value()

  claim is_among(world.term(term), ones)

  if term.field.width == 1 {
    among_itself(term.factor)
  } else {
    is_shift(0, term.factor.trailing_zeros())
    shifted_is_among(world.field(term.field), term.field.width, term.factor.trailing_zeros())
  }
}

proof fn term_is_apart(world: World, before: Int, ones: Int, term: Term) {
  spec own = term.factor * mask(term.field.width)

  require term.is_shifted_field(), own <= Int.max_value(), is_among(before, ones), ones & own == 0

  claim is_among(before + world.term(term), ones | own) and has_no_carry(before, world.term(term))

  added = world.term(term)
  term_is_among(world, term)
  apart_add_up(before, ones, added, own)
  prove every shift: u32 {
    every width: u8 {
      bits_of(before + added, shift, width)
        == bits_of(before, shift, width) + bits_of(added, shift, width)
    }
  } by {
    bits_of_apart(before, ones, added, own, shift, width)
  }
}

// What's in some bits of one of a layout's terms.
proof fn part_of_term(world: World, term: Term, shift: u32, width: Width) {
  spec own = term.factor * mask(term.field.width)

  require term.is_shifted_field(), own <= Int.max_value(), shift < 64

  spec ones = (own >> shift) & mask(width)
  spec part = bits_of(world.term(term), shift, width)
  spec start = max(term.factor.trailing_zeros() - shift, 0)
  spec skipped = max(shift - term.factor.trailing_zeros(), 0)
  claim if ones == 0 { part == 0 }
  claim if term.field.width == 1 { part == ones * world.field(term.field) }
  claim if term.field.width > 1 and start < width {
    part == (1 << start) * bits_of(world.field(term.field), skipped, width - start)
  }

  known_powers()
  term_is_among(world, term)
  bits_are_among(world.term(term), own, shift, width)
  is_shift(own, shift)
  masking_is_bottom(own >> shift, width)
  if term.field.width == 1 {} else {
    bits_of_multiple(world.field(term.field), term.factor.trailing_zeros(), shift, width)
  }
}

proof fn adds_a_part(world: World, part: Int, before: Int, term: Term, shift: u32, width: Width) {
  require has_no_carry(before, world.term(term)), end_alike(part, bits_of(before, shift, width), 32)

  spec added = bits_of(world.term(term), shift, width)
  claim end_alike(part + added, bits_of(before + world.term(term), shift, width), 32)
}

// The bits of a term above its field don't matter, if its factor moves them past those that do.
proof fn high_bits_are_lost(factor: Int, number: Int, width: Int, size: Int) {
  require Int.min_value() <= factor <= Int.max_value()
  require width >= 0, 0 <= size <= factor.trailing_zeros() + width
  claim end_alike(factor * number, factor * bottom(number, width), size)

  zeros = factor.trailing_zeros()
  has_trailing_zeros(factor)
  powers_add(zeros, width)
  multiple = top(factor, zeros) * top(number, width)
  differ_by_multiple(factor * number, factor * bottom(number, width), multiple, zeros + width, size)
}

// A term that's replaced by the sum that it's some bits of.
proof fn expands(world: World, field: Field, factor: Int, size: Int) {
  require Int.min_value() <= factor <= Int.max_value(), size >= 0

  spec number = world.number(field.node)
  spec is_whole =
    world.field(field) == top(number, field.shift) or factor.trailing_zeros() + field.width >= size
  spec is_borrow = field.width == 1 and -1 <= top(number, field.shift) <= 0
  claim if field.shift == 0 and is_whole {
    world.widens(factor * number, factor * world.field(field), none, size)
  }

  claim if 0 < field.shift <= 32 and ((factor == 1 and is_whole) or (factor == -1 and is_borrow)) {
    world.widens(
      number,
      factor * world.field(field),
      Field { ..field, shift: 0, width: u8(field.shift) },
      size,
    )
  }

  known_powers()
  no_shift(number)
  if field.shift == 0 {
    if factor.trailing_zeros() + field.width >= size {
      high_bits_are_lost(factor, number, field.width, size)
    }
  } else {
    splits(number, field.shift)
    if factor == 1 and field.width >= size {
      splits_twice(number, field.shift, field.width)
      splits_twice(number, size + field.shift, field.width - size)
    }
  }
}

proof fn top_of_wider(world: World, wider: Field, field: Field) {
  require wider.ends_like(field)

  spec dropped = Field { ..wider, width: wider.width - field.width }
  claim world.field(wider) == world.field(field) * two_to(dropped.width) + world.field(dropped)

  neighbors_join(world.number(wider.node), wider.shift, dropped.width, field.width)
}

// The rest of a sum goes along with the term that's expanded.
proof fn sum_widens(
  world: World,
  whole: Int,
  term: Int,
  expansion: Int,
  dropped: Field?,
  size: Int,
) {
  require size >= 0, world.widens(expansion, term, dropped, size)

  spec scale = two_to(width_of(dropped))
  claim world.widens((whole - term) * scale + expansion, whole, dropped, size)

  low = if dropped is some(field) { world.field(field) } else { 0 }
  adding_keeps_ends(expansion, term * scale + low, (whole - term) * scale, size + width_of(dropped))
}

// Whether a number has a result at `shift`, and each field that was shifted out in its place below.
spec fn World.has_below(self, number: Int, shift: Int, shifted_out: [ShiftedOut]) -> Bool {
  every out in shifted_out {
    out.field.width <= out.depth <= shift
      and @field(out.field) == bits_of(number, shift - out.depth, out.field.width)
  }
}

proof fn keeps_bits(
  world: World,
  wide: Int,
  narrow: Int,
  dropped: Field?,
  shift: Int,
  shifted_out: [ShiftedOut],
) {
  require shift >= 0, world.widens(wide, narrow, dropped, 32 + shift)
  require world.has_below(narrow, shift, shifted_out)

  spec count = width_of(dropped)
  claim bits_of(wide, shift + count, 32) == bits_of(narrow, shift, 32)
  claim world.has_below(wide, shift + count, shifted_out)
  claim if dropped is some(field) { world.field(field) == bits_of(wide, 0, field.width) }

  low = if dropped is some(field) { world.field(field) } else { 0 }
  bits_move_up(wide, narrow, low, count, 32 + shift, shift, 32)
  prove every out in shifted_out {
    world.field(out.field) == bits_of(wide, shift + count - out.depth, out.field.width)
  } by {
    bits_move_up(wide, narrow, low, count, 32 + shift, shift - out.depth, out.field.width)
  }
}

proof fn wraps(left: u32, right: u32) {
  claim left +% right == bottom(left + right, 32) and left -% right == bottom(left - right, 32)
  claim if left & right == 0 {
    left | right == left +% right and left ^ right == left +% right
  }

  claim if left & ~right == 0 { left ^ right == right -% left }
}

proof fn shifts(number: u32, count: u32) {
  require count < 32
  claim number <<% count == bottom((1 << count) * number, 32)
  claim number >> count == bits_of(number, count, 32)
}

proof fn masks_a_run(number: u32, kept: u32, width: Width) {
  spec shift = kept.trailing_zeros()

  require kept != 0, kept >> shift == mask(width)

  claim number & kept == u32.wrap(bits_of(number, shift, width)) <<% shift

  is_shift(number, shift)
  masking_is_bottom(number >> shift, width)
  prove number & kept == ((number >> shift) & (kept >> shift)) <<% shift by bits
}

// A field with just a carry or a sign above some bits is over their limit when that bit is set.
proof fn overflows(world: World, field: Field, width: Int) {
  require 0 <= width < field.width
  require field.width == width + 1 or -1 <= top(world.number(field.node), field.shift + width) <= 0
  claim bits_of(world.field(field), width, 1) == Int(world.field(field) >= two_to(width))

  number = top(world.number(field.node), field.shift)
  rest = field.width - width
  splits_twice(world.number(field.node), field.shift, width)
  splits_twice(number, width, rest)
  small_is_whole(top(number, width), rest)
}

proof fn borrows(left: Int, right: Int, width: Int) {
  require 0 <= width < 32, 0 <= left < two_to(width), 0 <= right < two_to(width)
  claim bits_of(bottom(left - right, 32), width, 1) == Int(left < right)
}

proof fn top_is_between(number: Int, shift: Int, first: Int, last: Int) {
  require shift >= 0
  claim (first <= top(number, shift) <= last) == (first << shift <= number < (last + 1) << shift)
  claim if number >= i32.min_value() { top(number, shift) >= i32.min_value() }

  is_shift(number, shift)
}

proof fn among_is_within(number: u32, ones: u32) {
  require is_among(number, ones)
  claim number & ~ones == 0
}

proof fn ones_of_field(world: World, field: Field, node: Node) {
  spec number = world.number(field.node)
  spec value = u32(world.field(field))

  require world.bears_out(node, number)

  claim value & ~mask(field.width) == 0
  claim if node.layout is some(ones) and field.shift < 64 {
    value & ~(u32.wrap(ones >> field.shift) & mask(field.width)) == 0
  }

  if node.layout is some(ones) and node.kind is :sum(sum) and field.shift < 64 {
    bits_are_among(number, ones, field.shift, field.width)
    is_shift(ones, field.shift)
    masking_is_bottom(ones >> field.shift, field.width)
    among_is_within(value, u32.wrap(ones >> field.shift) & mask(field.width))
  }
}

// A field can leave out the bits that its node's bounds show to be zero, or be constant.
proof fn bounded_field(number: Int, node: Node, shift: u32, width: Width) {
  require node.low <= number <= node.high, shift < 64

  spec bits = bits_of(number, shift, width)
  claim if node.low >> shift == node.high >> shift {
    bits == u32.wrap(node.low >> shift) & mask(width)
  }

  claim if node.low >= 0 {
    bits == bits_of(number, shift, min((node.high >> shift).bit_width(), width))
  }

  top_is_bounded(number, node.low, node.high, shift)
  masking_is_bottom(node.low >> shift, width)
}

proof fn bits_of_value(world: World, value: Value, shift: u32, width: Width) {
  require shift < 32

  spec bits = bits_of(world.value(value), shift, width)
  claim match value {
    :constant(number) => bits == (number >> shift) & mask(width)
    :bits(field) => bits
      == if shift >= field.width {
        0
      } else {
        bits_of(world.number(field.node), field.shift + shift, min(Int(width), field.width - shift))
      }
  }

  if value is :bits(field) {
    bits_of_bits(world.number(field.node), field.shift, field.width, shift, width)
  }
}

proof fn within_32_bits(number: Int, shift: Int, width: Width) {
  claim bottom(bits_of(number, shift, width), 32) == bits_of(number, shift, width)
}

proof fn keeps_low_bits(world: World, field: Field, inner: Int, constant: Int, width: Width) {
  spec number = world.number(field.node)

  require number == inner + constant,
    field.shift == 0,
    Int.min_value() <= constant <= Int.max_value()
  require field.width >= width or world.field(field) == top(number, 0)

  claim end_alike(u32.wrap(constant) + inner, world.field(field), width)

  no_shift(number)
  differ_by_multiple(number, u32.wrap(constant) + inner, top(constant, 32), 32, width)
  if field.width >= width { splits_twice(number, width, field.width - width) }
}
