// Makes sums, and simplifies them. Nearly every rule here undoes a split into bytes.
part of symbolic

pub data Term { factor: Int, field: Field }

// This is an exact number, which may be negative. Its bits are those of two's complement.
pub data Sum { terms: List<Term>, constant: Int }

// Within these limits, a sum can't overflow, and nor can a step in simplifying it.
const max_terms = 10
pub const max_factor = 1 << 26
const max_shift = 30

fn Sum.fits(self) -> Bool {
  @terms.size <= max_terms
    and i32.of(@constant) is not none
    and @terms.all(term => term.factor.abs() <= max_factor)
}

// Returns the bits that may be 1, if the sum only lays fields side by side, as rotates do.
fn Sum.layout(self, world: ProofOnly<World>) -> Int? {
  claim if result is some(ones) { world.has_layout(self, ones) }

  var ones = @constant
  for i, Term { factor, field } in @terms {
    invariant if ones >= 0 {
      is_among(@constant + world.total(@terms[..i]), ones) and world.lays_out(self, i)
    }

    if factor < 0 or (field.width > 1 and not factor.is_power_of_two()) { return none }
    own = factor * mask(field.width)
    if ones & own != 0 { return none }
    proof if ones >= 0 {
      term_is_apart(world, @constant + world.total(@terms[..i]), ones, @terms[i])
    }

    ones |= own
  }

  if ones >= 0 { ones } else { none }
}

// Adds a term, and combines it with any that has the same field, or the bits beside it.
fn Values.add_term(self, edit sum: Sum, term: Term) {
  claim sum.constant == (old sum).constant
  claim if @is_run() {
    @world.total(sum.terms) == @world.total((old sum).terms) + @world.term(term)
  }

  var new = term, i = 0
  while i < sum.terms.size {
    invariant if @is_run() {
      @world.total(sum.terms) + @world.term(new)
        == @world.total((old sum).terms) + @world.term(term)
    }

    other = sum.terms[i]
    new = @combined(other, new) else {
      i += 1
      continue
    }

    sum.terms.swap_remove(i)
    i = 0
  }

  if new.factor != 0 { sum.terms.push(new) }
}

fn Values.combined(self, one: Term, other: Term) -> Term? {
  claim if @is_run() and result is some(both) {
    @world.term(both) == @world.term(one) + @world.term(other)
  }

  if one.field == other.field { return Term { ..one, factor: one.factor + other.factor } }
  (low, high) = if one.factor.abs() < other.factor.abs() { (one, other) } else { (other, one) }
  if i128(low.factor) << low.field.width != high.factor { return none }
  proof is_shift(0, low.field.width)
  Term { ..low, field: try @joined(low.field, high.field) }
}

fn Values.add_value(self, edit sum: Sum, factor: Int, value: Value) {
  claim if @is_run() {
    end_alike(@world.sum(sum), @world.sum(old sum) + factor * @world.value(value), 32)
  }

  match value {
    :constant(number) => sum.constant += factor * i32.wrap(number)
    :bits(field) => @add_term(edit sum, Term { factor, field })
  }
}

// Returns `left + factor * right` in 32 bits, or none if that would be too large a sum.
fn Values.add_up(edit self, left: Value, factor: Int, right: Value) -> Value? {
  claim if @is_run() and result is some(total) { @world.adds_up(left, factor, right, total) }

  proof wrapping_is_bottom(@world.value(left))
  if right == :constant(0) { return left }
  var sum = Sum { terms: [], constant: 0 }

  // Two bytes and a carry are added in two steps, but simplify best when they're seen together.
  if @last_addition is some(last) and last.result == left {
    @add_value(edit sum, 1, last.left)
    @add_value(edit sum, last.factor, last.right)
  } else {
    @add_value(edit sum, 1, left)
  }

  proof if @is_run() {
    adding_keeps_ends(@world.sum(sum), @world.value(left), factor * @world.value(right), 32)
  }

  @add_value(edit sum, factor, right)
  if not sum.fits() { return none }
  result = @simplest(sum)
  @last_addition = if factor.abs() == 1 { Addition { left, factor, right, result } } else { none }
  result
}

// Another way to write a term: `times` a sum, without its lowest bits if those are `dropped`.
data Expansion { sum: Sum, times: Int, dropped: Field? }

fn Values.expansion(self, sum: Sum, term: Term, shift_so_far: u32) -> Expansion? {
  claim if @is_run() and result is some(found) {
    @world.widens(
      found.times * @world.sum(found.sum),
      @world.term(term),
      found.dropped,
      32 + shift_so_far,
    )
  }

  Term { factor, field } = term
  node = @nodes[field.node]
  if node.kind is :sum(inner) {
    // Bits above the field don't matter if there are none, or they'd be above the result too.
    is_whole = @is_top(field) or factor.trailing_zeros() + field.width >= 32 + shift_so_far
    proof expands(@world, field, factor, 32 + shift_so_far)
    if field.shift == 0 and is_whole {
      return Expansion { sum: inner, times: factor, dropped: none }
    }

    if 0 < field.shift <= max_shift {
      // A borrow is the sign of its difference, so to subtract it is to add the difference's top.
      is_borrow = field.width == 1 and @has_sign_at(field.node, field.shift)
      if (factor == 1 and is_whole) or (factor == -1 and is_borrow) {
        dropped = Field { ..field, shift: 0, width: u8(field.shift) }
        return Expansion { sum: inner, times: 1, dropped }
      }
    }
  }

  // As in (x >> 2) + x, the field may be the top of another in the sum. Bytes wait for their carry.
  if factor != 1 { return none }
  wider = (try sum.terms.first_where(other => other.field.ends_like(field))).field
  dropped = Field { ..wider, width: wider.width - field.width }
  proof top_of_wider(@world, wider, field)
  Expansion { sum: Sum { terms: [Term { factor, field: wider }], constant: 0 }, times: 1, dropped }
}

fn Field.ends_like(self, narrower: Field) -> Bool {
  @node == narrower.node
    and @width > max(narrower.width, 8)
    and @shift + @width == narrower.shift + narrower.width
}

// Since x + (y >> n) is ((x << n) + y) >> n, this returns the sum to be shifted.
fn Values.expanded(self, sum: Sum, index: Size, expansion: Expansion) -> Sum {
  proved require index < sum.terms.size
  claim if @is_run() {
    @world.sum(result)
      == (@world.sum(sum) - @world.term(sum.terms[index])) * two_to(width_of(expansion.dropped))
        + expansion.times * @world.sum(expansion.sum)
  }

  scale = 1 << (expansion.dropped?.width else 0)
  proof is_shift(0, width_of(expansion.dropped))
  constant = sum.constant * scale + expansion.sum.constant * expansion.times
  var wider = Sum { terms: [], constant }
  for i, term in sum.terms {
    invariant wider.constant == constant
    invariant @world.total(wider.terms)
      == scale
        * (@world.total(sum.terms[..i]) - if index < i { @world.term(sum.terms[index]) } else { 0 })

    if i != index {
      wider.terms.push(Term { ..term, factor: term.factor * scale })
    }
  }

  spec kept = @world.total(wider.terms)
  for i, term in expansion.sum.terms {
    invariant wider.constant == constant
    invariant if @is_run() {
      @world.total(wider.terms) == kept + expansion.times * @world.total(expansion.sum.terms[..i])
    }

    @add_term(edit wider, Term { ..term, factor: term.factor * expansion.times })
  }

  wider
}

// Expands the first term that it pays to. Carries go first, since the bytes around them can only be
// joined afterward. They always pay, and so do layouts. Otherwise, the sum mustn't get more terms
// than it had, or than one op can add.
fn Values.expand_one(self, sum: Sum, shift_so_far: u32) -> (Sum, Field?)? {
  claim if result is some((wider, _)) { wider.constant >= i32.min_value() }
  claim if @is_run() and result is some((wider, dropped)) {
    @world.widens(@world.sum(wider), @world.sum(sum), dropped, 32 + shift_so_far)
  }

  is_layout = sum.layout(@world) is not none
  for is_carry in [true, false] {
    for i, term in sum.terms {
      if (term.field.width == 1) != is_carry { continue }
      has_layout = @nodes[term.field.node].layout is not none
      if is_layout and not has_layout { continue }
      expansion = @expansion(sum, term, shift_so_far) else continue
      if shift_so_far + (expansion.dropped?.width else 0) > max_shift { continue }
      wider = @expanded(sum, i, expansion)
      proof if @is_run() {
        sum_widens(
          @world,
          @world.sum(sum),
          @world.term(term),
          expansion.times * @world.sum(expansion.sum),
          expansion.dropped,
          32 + shift_so_far,
        )
      }

      pays = is_carry or has_layout or wider.terms.size <= max(sum.terms.size, 2)
      if pays and wider.fits() { return (wider, expansion.dropped) }
    }
  }

  none
}

// Low bits that a sum has taken on, which start this far below its result.
data ShiftedOut { field: Field, depth: u32 }

// Returns the lowest 32 bits of a sum.
fn Values.simplest(edit self, take sum: Sum) -> Value {
  proved require sum.constant >= i32.min_value()
  claim if @is_run() { @world.value(result) == bottom(@world.sum(sum), 32) }

  var shift: u32 = 0, shifted_out = List<ShiftedOut>()
  spec answer = bottom(@world.sum(sum), 32)
  loop {
    invariant if @is_run() {
      bits_of(@world.sum(sum), shift, 32) == answer
        and @world.has_below(@world.sum(sum), shift, shifted_out)
    }

    proof {
      is_shift(sum.constant, shift)
      wrapping_is_bottom(sum.constant >> shift)
    }

    if sum.terms.is_empty() { return :constant(u32.wrap(sum.constant >> shift)) }
    if sum.terms is [Term { factor: 1, field }] {
      if sum.constant == 0 { return @bits(:bits(field), shift, 32) }

      // A store or a test can add a constant for nothing.
      if field.shift > 0 and 1 < field.width < 32 { break }
    }

    (wider, dropped) = @expand_one(sum, shift) else break
    proof if @is_run() {
      keeps_bits(@world, @world.sum(wider), @world.sum(sum), dropped, shift, shifted_out)
    }

    sum = wider
    if dropped is some(field) {
      shift += field.width
      shifted_out.push(ShiftedOut { field, depth: shift })
    }
  }

  (low, high) = @bounds(sum.terms, sum.constant)
  spec total = @world.sum(sum)
  node = @add_node(Node { layout: sum.layout(@world), kind: :sum(sum), low, high })
  spec added = self
  for ShiftedOut { field, depth } in shifted_out {
    invariant @extends(added)

    @nodes[field.node].alias = Alias {
      shift: field.shift,
      field: Field { ..field, node, shift: shift - depth },
    }
  }

  @field_of(node, shift, 32)
}

fn Values.bounds(self, terms: [Term], constant: Int) -> (Int, Int) {
  claim if @is_run() { result.0 <= constant + @world.total(terms) <= result.1 }

  var low = constant, high = constant
  for term in terms {
    extreme = term.factor * @highest_of(term.field)
    if extreme < 0 { low += extreme } else { high += extreme }
  }

  (low, high)
}

// Returns some bits of a layout, as a layout of just the fields that are there.
fn Values.part_of_layout(edit self, layout: Sum, shift: u32, width: Width) -> Value? {
  proved require if @is_run() { @world.lays_out(layout, layout.terms.size) }
  claim if @is_run() and result is some(part) {
    @world.value(part) == bits_of(@world.sum(layout), shift, width)
  }

  var part = Sum { terms: [], constant: (layout.constant >> shift) & mask(width) }
  proof {
    is_shift(layout.constant, shift)
    masking_is_bottom(layout.constant >> shift, width)
  }

  for i, Term { factor, field } in layout.terms {
    spec before = layout.constant + @world.total(layout.terms[..i])

    invariant @extends(old self)
    invariant if @is_run() {
      end_alike(@world.sum(part), bits_of(before, shift, width), 32)
    }

    ones = ((factor * mask(field.width)) >> shift) & mask(width)
    proof if @is_run() {
      part_of_term(@world, layout.terms[i], shift, width)
      adds_a_part(@world, @world.sum(part), before, layout.terms[i], shift, width)
    }

    if ones == 0 { continue }
    if field.width == 1 {
      @add_term(edit part, Term { factor: ones, field })
    } else {
      skipped = u32(max(Int(shift) - factor.trailing_zeros(), 0))
      start = u8(max(factor.trailing_zeros() - Int(shift), 0))
      kept = @bits(:bits(field), skipped, width - start)
      @add_value(edit part, 1 << start, kept)
    }
  }

  proof within_32_bits(@world.sum(layout), shift, width)
  if part.fits() { @simplest(part) } else { none }
}

// Returns a field and a constant whose sum has the same lowest `width` bits as the value.
pub fn Values.without_constant(self, value: Value, width: Width) -> (Field?, u32) {
  claim if @is_run() {
    end_alike(
      result.1 + (if result.0 is some(field) { @world.field(field) } else { 0 }),
      @world.value(value),
      width,
    )
  }

  match value {
    :constant(number) => (none, number)
    :bits(field) => {
      :sum(sum) = @nodes[field.node].kind else return (field, 0)
      [Term { factor: 1, field: inner }] = sum.terms[..] else return (field, 0)
      is_whole = field.shift == 0 and (field.width >= width or @is_top(field))
      proof if @is_run() and is_whole {
        keeps_low_bits(@world, field, @world.field(inner), sum.constant, width)
      }

      if is_whole { (inner, u32.wrap(sum.constant)) } else { (field, 0) }
    }
  }
}
