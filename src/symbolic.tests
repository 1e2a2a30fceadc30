import random { Rng }
import ./r32_samples { any_constant }
import ./samples { any_of }

// Symbolic values, beside the numbers that they stand for in one run.
type Trial { values: Values, memory: List<u8>, numbers: List<Int> }

// A value, and the number that the new machine would have in its place.
data Pair { value: Value, number: u32 }

fn Trial.new(take memory: List<u8>) -> Trial {
  var values = Values()
  _ = values.add_memory()
  Trial { values, memory, numbers: [0] }
}

fn Trial.evaluate(self, value: Value) -> u32 {
  match value {
    :constant(number) => number
    :bits(Field { node: 0, shift, width }) =>
      u32.wrap(@memory[shift / 8..].load_le64_padded() >> (shift % 8)) & mask(width)
    :bits(Field { node, shift, width }) => u32.wrap(@numbers[node] >> shift) & mask(width)
  }
}

// Works out the nodes that are new, and expects the value to come to the number.
fn Trial.check(edit self, value: Value, number: u32) -> Pair {
  while @numbers.size < @values.nodes.size {
    node = @values.nodes[@numbers.size]
    exact: Int = match node.kind {
      :sum(sum) => sum.constant + sum.terms.sum(term => term.factor * @evaluate(:bits(term.field)))
      :computed(operation, left, right) =>
        r32_machine.computed(operation, @evaluate(left), @evaluate(right))
      :compared(relation, left, right) =>
        Int(r32_machine.holds(@evaluate(left), relation, @evaluate(right)))
      :unknown | :memory => number
    }

    expect node.low <= exact <= node.high
    @numbers.push(exact)
  }

  expect @evaluate(value) == number
  expect number <= @values.highest(value) and number & ~@values.possible_ones(value) == 0
  Pair { value, number }
}

fn constant(number: u32) -> Pair { Pair { value: :constant(number), number } }

fn Trial.load(edit self, address: u16) -> Pair { @check(byte_at(0, address), @memory[address]) }

fn Trial.compute(edit self, operation: Operation, left: Pair, right: Pair) -> Pair {
  value = @values.compute(operation, left.value, right.value)
  @check(value, r32_machine.computed(operation, left.number, right.number))
}

fn Trial.compare(edit self, left: Pair, relation: Relation, right: Pair) -> Pair {
  holds = r32_machine.holds(left.number, relation, right.number)
  condition = @values.condition(left.value, relation, right.value)
  pair = @check(@values.compare(left.value, relation, right.value), u32(Int(holds)))
  expect holds == match condition {
    :known(answer) => answer
    :within(field, range) => range.has(@evaluate(:bits(field)))
  }

  pair
}

// These two work a byte at a time, as a translation does. They return the carry.
fn Trial.add(
  edit self,
  operation: Operation,
  edit total: [Pair],
  more: [Pair],
  is_carry_first: Bool,
) -> Pair {
  var carry = constant(0)
  for i, byte in more {
    (first, second) = if is_carry_first { (carry, byte) } else { (byte, carry) }
    sum = @compute(operation, @compute(operation, total[i], first), second)
    total[i] = @compute(:bit_and, sum, constant(255))
    carry = @compare(sum, :above, constant(255))
  }

  carry
}

fn Trial.rotate_right(edit self, edit bytes: [Pair], carry_in: Pair) -> Pair {
  var carry = carry_in
  for i in reverse 0..bytes.size {
    top = @compute(:shift_left, carry, constant(7))
    carry = @compute(:bit_and, bytes[i], constant(1))
    bytes[i] = @compute(:bit_or, @compute(:shift_right, bytes[i], constant(1)), top)
  }

  carry
}

fn Trial.take_any_step(edit self, edit rng: Rng, edit pairs: List<Pair>) {
  left = any_of(edit rng, pairs)
  right = if rng.chance(0.5) { constant(any_constant(edit rng)) } else { any_of(edit rng, pairs) }
  size = rng.between(1, 4)
  at = rng.below(pairs.size - size + 1)
  from = rng.below(pairs.size - size + 1)
  pair = match rng.below(12) {
    0..=2 => @compute(any_of(edit rng, Operation.all), left, right)
    3 => @compute(any_of(edit rng, Operation.all), right, left)
    4 => @compare(left, any_of(edit rng, Relation.all), right)
    5..=7 => {
      more = copy pairs[from..from + size]
      operation = any_of(edit rng, [Operation.add, :subtract])
      @add(operation, edit pairs[at..at + size], more, rng.chance(0.5))
    }
    8..=9 => @rotate_right(edit pairs[at..at + size], pairs[0])
    10 => {
      for i in 0..size { pairs[at + i] = @load(u16(from + i)) }
      constant(0)
    }
    else => @check(:bits(@values.add_unknown(32)), any_constant(edit rng))
  }

  pairs[if rng.chance(0.8) { 0 } else { rng.below(pairs.size) }] = pair
}

test "every value comes to the number that the machine would have" (seed: u64) {
  var rng = random.new(seed)
  for _ in 0..20 {
    var trial = Trial(List.filled_by(8, _ => u8.wrap(any_constant(edit rng))))
    var pairs = List.filled_by(7, i => trial.load(u16(i)))
    for _ in 0..40 { trial.take_any_step(edit rng, edit pairs) }
  }
}

// Expects the bytes to be one field of `factor` times the first word in memory.
fn Trial.expect_product(self, bytes: [Pair], factor: Int) {
  :bits(first) = bytes[0].value else panic("it varies")
  var whole = first
  for byte in bytes[1..] {
    if byte.value is :bits(field) {
      whole = @values.joined(whole, field) else panic("it's split")
    }
  }

  term = Term { factor, field: Field { node: 0, shift: 0, width: 16 } }
  expect @values.nodes[whole.node].kind == :sum(Sum { terms: [term], constant: 0 })
}

test "shifting and adding becomes one product, whichever way it shifts" {
  is_carry_first = each(false, true)
  for multiplier in 3..256 by 2 {
    var trial = Trial([0xfe, 0xff, 0x55])
    var product: List<Pair> = [trial.load(2), constant(0), constant(0)]
    var shifted: List<Pair> = [trial.load(0), trial.load(1), constant(0)]
    for bit in 0..8 {
      carry = if (multiplier >> bit) % 2 == 1 {
        trial.add(:add, edit product[1..], shifted[..2], is_carry_first)
      } else {
        constant(0)
      }

      _ = trial.rotate_right(edit product, carry)
    }

    trial.expect_product(product, multiplier)
    product.fill(constant(0))
    for bit in 0..8 {
      if (multiplier >> bit) % 2 == 1 { _ = trial.add(:add, edit product, shifted, is_carry_first) }
      _ = trial.add(:add, edit shifted, copy shifted, is_carry_first)
    }

    trial.expect_product(product, multiplier)
  }
}

test "words that are worked on a byte at a time stay whole" {
  var rng = random.new(1), split = 0
  for _ in 0..300 {
    var trial = Trial(rng.bytes(8))
    var bytes = List.filled_by(8, i => trial.load(u16(i)))
    for _ in 0..8 {
      at = 2 * rng.below(4)
      from = 2 * rng.below(4)
      more = if from == at {
        List.filled_by(2, _ => constant(u32(rng.between(1, 255))))
      } else {
        copy bytes[from..from + 2]
      }

      operation = any_of(edit rng, [Operation.add, :subtract])
      carry = trial.add(operation, edit bytes[at..at + 2], more, rng.chance(0.5))
      for i in 0..rng.below(3) {
        top = if i == 0 and carry.value is :bits(_) { carry } else { constant(0) }
        _ = trial.rotate_right(edit bytes[at..at + 2], top)
      }

      if bytes[at].value is :bits(low) and bytes[at + 1].value is :bits(high) {
        split += Int(trial.values.joined(low, high) is none)
      }
    }
  }

  expect split == 0
}
