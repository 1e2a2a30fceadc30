// Facts about the bits of exact numbers, in two's complement. Only proofs use them.

pub spec fn two_to(count: Int) -> Int {
  opaque

  claim result >= 1

  1 << max(count, 0)
}

// What's left of a number without its lowest bits, and those bits by themselves.
pub spec fn top(number: Int, count: Int) -> Int {
  opaque

  number.floor_div(two_to(count))
}

pub spec fn bottom(number: Int, count: Int) -> Int {
  opaque

  claim 0 <= result < two_to(count)

  number.floor_mod(two_to(count))
}

pub spec fn bits_of(number: Int, shift: Int, width: Int) -> Int {
  bottom(top(number, shift), width)
}

pub proof fn splits(number: Int, count: Int) {
  claim number == top(number, count) * two_to(count) + bottom(number, count)
}

pub proof fn splits_as(number: Int, count: Int, high: Int, low: Int) {
  require 0 <= low < two_to(count), number == high * two_to(count) + low
  claim top(number, count) == high and bottom(number, count) == low
}

pub proof fn powers_add(one: Int, other: Int) {
  require one >= 0, other >= 0
  claim two_to(one + other) == two_to(one) * two_to(other)
  claim two_to(one + other) >= two_to(one)
}

pub proof fn is_shift(number: Int, count: Int) {
  require count >= 0
  claim two_to(count) == 1 << count
  claim top(number, count) == number >> count
}

pub proof fn known_powers() {
  claim two_to(0) == 1 and two_to(1) == 2 and two_to(8) == 256
  claim two_to(31) == 0x8000_0000 and two_to(32) == 0x1_0000_0000
}

pub proof fn no_shift(number: Int) { claim top(number, 0) == number and bottom(number, 0) == 0 }

pub proof fn small_is_whole(number: Int, count: Int) {
  claim if 0 <= number < two_to(count) {
    bottom(number, count) == number and top(number, count) == 0
  }

  claim if -two_to(count) <= number < 0 {
    bottom(number, count) == number + two_to(count) and top(number, count) == -1
  }
}

pub proof fn top_is_at_least(number: Int, count: Int, least: Int) {
  claim (top(number, count) >= least) == (number >= least * two_to(count))
}

pub proof fn multiples_move_up(number: Int, multiple: Int, count: Int) {
  claim top(number + multiple * two_to(count), count) == top(number, count) + multiple
  claim bottom(number + multiple * two_to(count), count) == bottom(number, count)
}

pub proof fn splits_twice(number: Int, first: Int, second: Int) {
  require first >= 0, second >= 0

  spec middle = bits_of(number, first, second)
  claim top(number, first + second) == top(top(number, first), second)
  claim bottom(number, first + second) == middle * two_to(first) + bottom(number, first)
  claim top(bottom(number, first + second), first) == middle
  claim bottom(bottom(number, first + second), first) == bottom(number, first)

  high = top(top(number, first), second)
  low = middle * two_to(first) + bottom(number, first)
  powers_add(first, second)
  splits_as(number, first + second, high, low)
}

// Some of a number's lowest bits are those bits of the number.
pub proof fn bits_of_bottom(number: Int, size: Int, shift: Int, width: Int) {
  require size >= 0, shift >= 0, width >= 0
  claim bits_of(bottom(number, size), shift, width)
    == if shift >= size { 0 } else { bits_of(number, shift, min(width, size - shift)) }

  if shift >= size {
    // The shift drops every bit that was kept.
    small_is_whole(bottom(number, size), shift)
  } else {
    left = size - shift
    splits_twice(number, shift, left)
    if width >= left {
      powers_add(left, width - left)
    } else {
      splits_twice(top(number, shift), width, left - width)
    }
  }
}

pub proof fn bits_of_bits(number: Int, start: Int, size: Int, shift: Int, width: Int) {
  require start >= 0, size >= 0, shift >= 0, width >= 0
  claim bits_of(bits_of(number, start, size), shift, width)
    == if shift >= size { 0 } else { bits_of(number, start + shift, min(width, size - shift)) }

  bits_of_bottom(top(number, start), size, shift, width)
  splits_twice(number, start, shift)
}

pub proof fn neighbors_join(number: Int, shift: Int, low: Int, high: Int) {
  require shift >= 0, low >= 0, high >= 0
  claim bits_of(number, shift, low + high)
    == bits_of(number, shift, low) + two_to(low) * bits_of(number, shift + low, high)

  splits_twice(top(number, shift), low, high)
  splits_twice(number, shift, low)
}

// Whether two numbers have the same lowest bits.
pub spec fn end_alike(one: Int, other: Int, count: Int) -> Bool {
  bottom(one, count) == bottom(other, count)
}

pub proof fn differ_by_multiple(one: Int, other: Int, multiple: Int, power: Int, count: Int) {
  require 0 <= count <= power, one == other + multiple * two_to(power)
  claim end_alike(one, other, count)

  powers_add(count, power - count)
  multiples_move_up(other, multiple * two_to(power - count), count)
}

pub proof fn adding_keeps_ends(one: Int, other: Int, more: Int, count: Int) {
  require count >= 0, end_alike(one, other, count)
  claim end_alike(one + more, other + more, count)

  differ_by_multiple(one + more, other + more, top(one, count) - top(other, count), count, count)
}

// If a number has grown by some low bits, its other bits have just moved up.
pub proof fn bits_move_up(
  wide: Int,
  narrow: Int,
  low: Int,
  count: Int,
  size: Int,
  shift: Int,
  width: Int,
) {
  require count >= 0, shift >= 0, width >= 1, shift + width <= size, 0 <= low < two_to(count)
  require end_alike(wide, narrow * two_to(count) + low, size + count)
  claim bits_of(wide, shift + count, width) == bits_of(narrow, shift, width)
  claim bits_of(wide, 0, count) == low

  exact = narrow * two_to(count) + low
  splits_as(exact, count, narrow, low)
  splits_twice(exact, count, shift)
  bits_of_bottom(wide, size + count, shift + count, width)
  bits_of_bottom(exact, size + count, shift + count, width)
  bits_of_bottom(wide, size + count, 0, count)
  bits_of_bottom(exact, size + count, 0, count)
  no_shift(exact)
}

// The bits of a number that has been shifted left.
pub proof fn bits_of_multiple(number: Int, count: Int, shift: Int, width: Int) {
  require count >= 0, shift >= 0, width >= 0

  spec start = max(count - shift, 0)
  claim bits_of(number * two_to(count), shift, width)
    == if start >= width {
      0
    } else {
      two_to(start) * bits_of(number, max(shift - count, 0), width - start)
    }

  product = number * two_to(count)
  if shift >= count {
    splits_as(product, count, number, 0)
    splits_twice(product, count, shift - count)
  } else {
    moved = number * two_to(start)
    splits_as(product, shift, moved, 0)
    if start >= width {
      differ_by_multiple(moved, 0, number, start, width)
    } else {
      splits_as(moved, start, number, 0)
      splits_twice(moved, start, width - start)
      no_shift(number)
    }
  }
}

// The rest tie those terms to what code does with its integers.

pub proof fn wrapping_is_bottom(number: Int) {
  claim bottom(number, 32) == number.floor_mod(0x1_0000_0000)
}

pub proof fn masking_is_bottom(number: Int, width: u8) {
  require 1 <= width <= 32, Int.min_value() <= number <= Int.max_value()

  spec mask = u32.max_value() >> (32 - width)
  claim mask == two_to(width) - 1
  claim u32.wrap(number) & mask == bottom(number, width)
  claim number & Int(mask) == bottom(number, width)
}

pub proof fn has_trailing_zeros(number: Int) {
  require Int.min_value() <= number <= Int.max_value()
  claim bottom(number, number.trailing_zeros()) == 0

  is_shift(0, number.trailing_zeros())
}

// Whether each 1 in a number is in `ones` too.
pub spec fn is_among(number: Int, ones: Int) -> Bool {
  opaque

  0 <= number <= ones <= Int.max_value() and number & ~ones == 0
}

pub proof fn apart_add_up(one: Int, ones: Int, other: Int, others: Int) {
  require is_among(one, ones), is_among(other, others), ones & others == 0
  claim is_among(one + other, ones | others)
}

// Numbers with no 1 in common add up without a carry, wherever they're cut.
pub proof fn apart_have_no_carry(one: Int, ones: Int, other: Int, others: Int, count: Int) {
  require is_among(one, ones), is_among(other, others), ones & others == 0, count >= 0
  claim bottom(one + other, count) == bottom(one, count) + bottom(other, count)

  unfold is_among(one, ones)
  unfold is_among(other, others)
  is_shift(0, count)
  if count < 63 {
    mask = (1 << count) - 1
    prove one & mask == bottom(one, count) and other & mask == bottom(other, count)
    prove (one & mask) + (other & mask) <= mask by bits
  } else {
    powers_add(63, count - 63)
    is_shift(0, 63)
    small_is_whole(one, count)
    small_is_whole(other, count)
  }

  splits_as(
    one + other,
    count,
    top(one, count) + top(other, count),
    bottom(one, count) + bottom(other, count),
  )
}

pub proof fn bits_of_apart(one: Int, ones: Int, other: Int, others: Int, shift: Int, width: Int) {
  require is_among(one, ones), is_among(other, others), ones & others == 0, shift >= 0, width >= 0
  claim bits_of(one + other, shift, width)
    == bits_of(one, shift, width) + bits_of(other, shift, width)

  apart_have_no_carry(one, ones, other, others, shift)
  apart_have_no_carry(one, ones, other, others, shift + width)
  splits_twice(one, shift, width)
  splits_twice(other, shift, width)
  splits_twice(one + other, shift, width)
}

pub proof fn bits_are_among(number: Int, ones: Int, shift: Int, width: u8) {
  require is_among(number, ones), 0 <= shift < 64, 1 <= width <= 32
  claim is_among(bits_of(number, shift, width), bits_of(ones, shift, width))

  unfold is_among(number, ones)
  is_shift(number, shift)
  is_shift(ones, shift)
  masking_is_bottom(number >> shift, width)
  masking_is_bottom(ones >> shift, width)
  mask = Int(u32.max_value() >> (32 - width))
  prove (number >> shift) & ~(ones >> shift) == 0 by bits
  prove is_among((number >> shift) & mask, (ones >> shift) & mask)
}

// A number of so many bits has no 1 outside them, however far it's shifted.
pub proof fn shifted_is_among(number: Int, width: Int, count: Int) {
  require 0 <= width, 0 <= count, 0 <= number < two_to(width)
  require two_to(count) * (two_to(width) - 1) <= Int.max_value(), width <= 32, count < 63
  claim is_among(two_to(count) * number, two_to(count) * (two_to(width) - 1))
}
