// Records branches. One that data decides is costly, since the real processor has to guess it.
part of recorder

// Adds an exit for when the test passes. Returns false if it never can, or always does.
fn Recorder.leave_if(edit self, test: Test, target: Int, code: [u8], setting: Setting) -> Bool {
  condition = @out.values.condition(@registers[test.left], test.relation, @read(test.right))
  :within(field, range) = condition else return false

  // Calculating the field first saves a copy of any register that it needs and the exit replaces.
  _ = @out.bits(field)
  exit = Exit { ..@exit_to(target, code, setting), steps: @steps + 1 }
  @out.add(:jump_if(@out.bits(field), range.first, range.span, exit, no_block))
  @has_branched = true
  true
}

// The translation of `inc` or `dec`, for a fixed address.
data Increment { operation: r32.Operation, address: u16, scratch: Register }

const increment_steps = 3

// Returns what the code from `start` to `end` does, if it's just an increment.
fn increment_at(code: [u8], start: Int, end: Int) -> Increment? {
  (:access(:load_byte, scratch, 0, :constant(address)), load_size) =
    try r32.decode_at(code, start) else return none
  (change, change_size) = try r32.decode_at(code, start + load_size)
  (store, store_size) = try r32.decode_at(code, start + load_size + change_size)
  :compute(operation, _, _, _) = change else return none
  is_increment = operation is :add | :subtract
    and scratch != 0
    and change == :compute(operation, scratch, scratch, :constant(1))
    and store == :access(:store_byte, scratch, 0, :constant(address))
    and start + load_size + change_size + store_size == end
  if is_increment { Increment { operation, address: u16.wrap(address), scratch } } else { none }
}

// Returns the carry, if that's what the test is of. A test of the overflow flag or of a limit
// nearly always goes the same way, so it's cheaper as an exit.
fn Recorder.carry_for(edit self, test: Test) -> Field? {
  if (test.relation, test.right) is not ((:above, :constant(255)) | (:different, :constant(0))) {
    return none
  }

  :bits(bit) =
    @out.values.compare(@registers[test.left], test.relation, @read(test.right)) else return none
  if @out.values.nodes[bit.node].kind is :sum(_) | :memory { bit } else { none }
}

// Firmware often adds a carry by a branch around an `inc`. This adds it without a branch.
fn Recorder.add_carry(
  edit self,
  skip_if: Test,
  start: Int,
  end: Int,
  machine: Machine,
  setting: Setting,
) -> Bool {
  Increment { operation, address, scratch } =
    increment_at(machine.code, start, end) else return false
  if machine.is_protected[address] { return false }
  if setting.live.at(machine.code, end) & only(scratch) != 0 { return false }
  carry = @carry_for(skip_if.opposite()) else return false
  @store(address, @out.values.compute(operation, @load_byte(address), :bits(carry)))
  @out.add(:add_steps(@out.bits(carry), increment_steps))
  @optional_steps += increment_steps
  true
}

fn Recorder.branch(
  edit self,
  test: Test,
  next: Int,
  target: Int,
  machine: Machine,
  setting: Setting,
) -> Outcome {
  if @add_carry(test, next, target, machine, setting) { return :rejoins_at(target) }
  was_taken = machine.counter != next
  if was_taken and target > next {
    _ = @leave_if(test.opposite(), next, machine.code, setting)
  } else if @leave_if(test, target, machine.code, setting) and was_taken {
    return :ends_at(next)  // It closes a loop that data decides.
  }

  :goes_on
}
