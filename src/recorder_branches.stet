// Records branches. One that data decides is costly, since the real processor has to guess it.
part of recorder

// Adds an exit for when the test passes, and returns the field that it tests. Returns none if the
// test never passes, or always does.
fn Recorder.leave_if(edit self, test: Test, target: Int, code: [u8], facts: CodeFacts) -> Field? {
  condition = @out.values.condition(@registers[test.left], test.relation, @read(test.right))
  :within(field, range) = condition else return none

  // Calculating the field first saves a copy of any register that it needs and the exit replaces.
  _ = @out.bits(field)
  exit = Exit { ..@exit_to(target, code, facts), steps: @steps + 1 }
  @out.add(:jump_if(@out.bits(field), range.first, range.span, exit, no_block))
  field
}

// The translation of `inc` or `dec`, for a fixed address.
data Increment { operation: r32.Operation, address: u16, scratch: Register }

const increment_steps = 3

// Returns what the code from `start` to `end` does, if it's just an increment.
fn increment_at(code: [u8], start: Int, end: Int) -> Increment? {
  (:access(:load_byte, scratch, 0, :constant(address)), load_size) =
    try r32.decode_at(code, start) else return none
  (change, change_size) = try r32.decode_at(code, start + load_size)
  (store, store_size) = try r32.decode_at(code, start + load_size + change_size)
  :compute(operation, _, _, _) = change else return none
  is_increment = operation is :add | :subtract
    and scratch != 0
    and change == :compute(operation, scratch, scratch, :constant(1))
    and store == :access(:store_byte, scratch, 0, :constant(address))
    and start + load_size + change_size + store_size == end
  if is_increment { Increment { operation, address: u16.wrap(address), scratch } } else { none }
}

// Returns the carry, if that's what the test is of. A test of the overflow flag or of a limit
// nearly always goes the same way, so it's cheaper as an exit.
fn Recorder.carry_for(edit self, test: Test) -> Field? {
  if (test.relation, test.right) is not ((:above, :constant(255)) | (:different, :constant(0))) {
    return none
  }

  :bits(bit) =
    @out.values.compare(@registers[test.left], test.relation, @read(test.right)) else return none
  if @out.values.nodes[bit.node].kind is :sum(_) | :memory { bit } else { none }
}

// Firmware often adds a carry by a branch around an `inc`. This adds it without a branch.
fn Recorder.add_carry(
  edit self,
  skip_if: Test,
  start: Int,
  end: Int,
  machine: Machine,
  edit facts: CodeFacts,
) -> Bool {
  claim facts.follows(machine, old facts, machine)

  Increment { operation, address, scratch } =
    increment_at(machine.code, start, end) else return false
  if machine.is_protected[address] { return false }
  if facts.live.at(machine.code, end) & only(scratch) != 0 { return false }
  carry = @carry_for(skip_if.opposite()) else return false
  @store(address, @out.values.compute(operation, @load_byte(address), :bits(carry)), edit facts)
  @out.add(:add_steps(@out.bits(carry), increment_steps))
  @optional_steps += increment_steps
  true
}

// A byte's value, and where in the code it was loaded or received.
data ByteSource { field: Field, at: Int }

fn ByteSource.has(self, part: Field) -> Bool {
  @field.node == part.node and @field.shift <= part.shift < @field.shift + 8
}

// A byte whose bits are tested in turn is taken for a multiplier. A block with a premise usually
// has the same one each time, such as its channel's gain, and needs no branches once it knows it.
data PossibleMultiplier { load: ByteSource, tested: Field? = none }

// Call this for each load from a table. If an indirect jump follows, and the index came from the
// input, then a block for each byte would know where the jump goes.
fn Recorder.watch_index(edit self, index: Field) {
  kind = @out.values.nodes[index.node].kind
  source = if kind is :sum(sum) { sum.terms[0].field } else { index }
  @index_source = @received_bytes.first_where(byte => byte.has(source))?.at
}

// Call this after each load of a byte. A multiplier gets an exit for when its value is another.
fn Recorder.watch_load(
  edit self,
  to: Register,
  at: Int,
  next: Int,
  machine: Machine,
  facts: CodeFacts,
) {
  :bits(field) = @registers[to] else return
  if @premise is none or @out.values.nodes[field.node].kind is not (:memory | :unknown) { return }
  if facts.multiplier_loads.has(at) {
    value = machine.registers.get(to)
    has_changed = Test { left: to, relation: :different, right: :constant(value) }
    _ = @leave_if(has_changed, next, machine.code, facts)
    @set(to, :constant(value))
  } else if field.width == 8 and not @possible_multipliers.any(byte => byte.load.field == field) {
    @possible_multipliers.push(PossibleMultiplier { load: ByteSource { field, at } })
  }
}

// Notes a test, and returns where a byte was loaded if this is a second part of it to be tested.
fn Recorder.load_of_multiplier(edit self, part: Field) -> Int? {
  if part.width >= 8 { return none }
  edit byte = try @possible_multipliers.first_where(byte => byte.load.has(part))
  if replace(edit byte.tested, part) is some(earlier) and earlier != part {
    byte.load.at
  } else {
    none
  }
}

// A loop that starts by waiting for input is taken for the main loop, which all blocks can share.
fn is_input_at(code: [u8], counter: Int) -> Bool {
  r32.decode_at(code, counter)?.0 is some(:input(_))
}

fn Recorder.branch(
  edit self,
  test: Test,
  next: Int,
  target: Int,
  machine: Machine,
  edit facts: CodeFacts,
) -> Outcome {
  claim facts.follows(machine, old facts, machine)

  if @add_carry(test, next, target, machine, edit facts) { return :rejoins_at(target) }
  was_taken = machine.counter != next
  is_followed = was_taken and (target >= next or is_input_at(machine.code, target))
  tested = if is_followed {
    @leave_if(test.opposite(), next, machine.code, facts)
  } else {
    @leave_if(test, target, machine.code, facts)
  }

  field = tested else return :goes_on
  @branches += 1
  if @load_of_multiplier(field) is some(at) and not facts.multiplier_loads.has(at) {
    return :finds_multiplier(at)
  }

  // A branch back closes a loop that data decides.
  if not was_taken or target >= next {
    :goes_on
  } else {
    :ends_at(if is_followed { target } else { next })
  }
}

// Whether to end the block at a jump back, which the machine has just made from `at`. A loop is
// unrolled for as long as constants decide its branches.
fn Recorder.closes_loop(edit self, at: Int, machine: Machine) -> Bool {
  is_main_loop = is_input_at(machine.code, machine.counter)
  if @branches > 0 and (is_main_loop or machine.counter == @start) { return true }
  if @jumps_back.first_where(((from, _)) => from == at) is some((_, branches)) {
    return @branches > branches
  }

  @jumps_back.push((at, @branches))
  false
}

// Each exit starts a block with another copy of what follows. In code with many branches, those
// copies would fill the memory, so a block only has so many, and fewer if it can join another.
fn Recorder.has_branched_enough(self, counter: Int, blocks: Blocks) -> Bool {
  @branches >= 20 or (@branches >= 4 and blocks.by_counter.has(counter))
}
