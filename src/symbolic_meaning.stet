// What symbolic values stand for, in the terms that their claims use.
part of symbolic

// An exact number for each node, as in one run of a block. Code can't look at it, so what's proved
// of one world is true of them all.
pub spec data World { numbers: List<Int> = [] }

pub spec fn World.number(self, id: Int) -> Int { @numbers.get(id) else 0 }

pub spec fn World.field(self, field: Field) -> Int {
  claim 0 <= result < two_to(field.width) and result <= u32.max_value()

  proof {
    powers_add(field.width, 32 - field.width)
    known_powers()
  }

  bits_of(@number(field.node), field.shift, field.width)
}

// What the new machine's register would hold.
pub spec fn World.value(self, value: Value) -> u32 {
  match value {
    :constant(number) => number
    :bits(field) => u32(@field(field))
  }
}

spec fn World.term(self, term: Term) -> Int { term.factor * @field(term.field) }

spec fn World.total(self, terms: [Term]) -> Int { terms.sum(term => @term(term)) }

spec fn World.sum(self, sum: Sum) -> Int { sum.constant + @total(sum.terms) }

pub spec fn World.meets(self, condition: Condition) -> Bool {
  match condition {
    :known(answer) => answer
    :within(field, range) => range.has(u32(@field(field)))
  }
}

spec fn World.outcome(self, kind: Kind) -> u32 {
  match kind {
    :computed(operation, left, right) =>
      r32_machine.computed(operation, @value(left), @value(right))
    :compared(relation, left, right) =>
      u32(Int(r32_machine.holds(@value(left), relation, @value(right))))
    :unknown | :memory | :sum(_) => 0
  }
}

// Whether the number is one that the node's ops could calculate.
spec fn World.calculates(self, node: Node, number: Int) -> Bool {
  opaque

  match node.kind {
    :memory => true
    :unknown => node.low <= number <= node.high
    :sum(sum) => number == @sum(sum)
    :computed(_, _, _) | :compared(_, _, _) => number == @outcome(node.kind)
  }
}

spec fn World.fits(self, nodes: [Node]) -> Bool {
  every id, node in nodes { @calculates(node, @number(id)) }
}

// Whether each node has its number in the world. That leaves the unknowns and memory free.
pub spec fn Values.is_run(self) -> Bool { @world.fits(@nodes) }

// Whether no node has been lost or redefined since earlier.
pub spec fn Values.extends(self, earlier: Values) -> Bool {
  @world == earlier.world
    and @nodes.size >= earlier.nodes.size
    and (every id, node in earlier.nodes { @nodes[id] == Node { ..node, alias: @nodes[id].alias } })
    and if @is_run() { earlier.is_run() }
}

// The rest are the notes that simplifying relies on.

spec fn has_no_carry(one: Int, other: Int) -> Bool {
  opaque

  every shift: u32 {
    every width: u8 {
      bits_of(one + other, shift, width)
        == bits_of(one, shift, width) + bits_of(other, shift, width)
    }
  }
}

spec fn Term.is_shifted_field(self) -> Bool {
  @factor >= 0 and (@field.width == 1 or @factor.is_power_of_two())
}

spec fn World.lays_out(self, sum: Sum, count: Int) -> Bool {
  every i in 0..min(count, sum.terms.size) {
    sum.terms[i].is_shifted_field()
      and has_no_carry(sum.constant + @total(sum.terms[..i]), @term(sum.terms[i]))
  }
}

spec fn World.has_layout(self, sum: Sum, ones: Int) -> Bool {
  opaque

  is_among(@sum(sum), ones) and @lays_out(sum, sum.terms.size)
}

spec fn World.has_alias(self, number: Int, alias: Alias) -> Bool {
  @field(alias.field) == bits_of(number, alias.shift, alias.field.width)
}

spec fn World.bears_out(self, node: Node, number: Int) -> Bool {
  (node.kind is :memory or node.low <= number <= node.high)
    and (if node.kind is :sum(sum) { number == @sum(sum) and sum.constant >= i32.min_value() })
    and (if node.layout is some(ones) { node.kind is :sum(sum) and @has_layout(sum, ones) })
    and (if node.alias is some(alias) { @has_alias(number, alias) })
}

// Whether the result is `left + factor * right`, wrapped at 32 bits.
spec fn World.adds_up(self, left: Value, factor: Int, right: Value, result: Value) -> Bool {
  @value(result) == bottom(@value(left) + factor * @value(right), 32)
}

spec fn width_of(dropped: Field?) -> Int { dropped?.width else 0 }

// Whether `wide` is `narrow` with the dropped bits below it, as far as `size` of its bits matter.
spec fn World.widens(self, wide: Int, narrow: Int, dropped: Field?, size: Int) -> Bool {
  low = if dropped is some(field) { @field(field) } else { 0 }
  end_alike(wide, narrow * two_to(width_of(dropped)) + low, size + width_of(dropped))
}
