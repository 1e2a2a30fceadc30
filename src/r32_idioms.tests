// Makes up firmware out of the idioms that blocks have shortcuts for, and near misses of them,
// which arbitrary instructions almost never form.
import random { Rng }
import ./firmware { Firmware, Span }
import ./linker { Label, Linker }
import ./r32 { Access, Operand, Operation, Register, Relation, Test }
import ./r32_machine { entry_register }
import ./r32_samples { Boot }
import ./samples { any_of }

// The variables wrap around the end of memory, and a protected byte follows them.
const first_variable = 0xfffc
const variable_count = 8
const protected: u16 = 4

type Maker { rng: Rng, out: Linker, labels: Int = 0 }

// Returns the usual choice, or now and then the other.
fn Maker.mostly<T: Copy>(edit self, take usual: T, take other: T) -> T {
  if @rng.chance(0.12) { other } else { usual }
}

fn Maker.any_variable(edit self) -> u32 { u16.wrap(first_variable + @rng.below(variable_count)) }

fn Maker.compute(edit self, operation: Operation, to: Register, left: Register, right: Operand) {
  @out.add(:compute(operation, to, left, right))
}

fn Maker.access(edit self, access: Access, register: Register, address: u32) {
  @out.add(:access(access, register, 0, :constant(address)))
}

// Returns the label that the branch goes to, for the caller to mark.
fn Maker.skip_if(edit self, left: Register, relation: Relation, limit: u32) -> Label {
  @labels += 1
  @out.add_jump(:branch(Test { left, relation, right: :constant(limit) }), :probe(@labels))
  :probe(@labels)
}

fn Maker.send_whole(edit self, register: Register) {
  for shift in 0..32 by 8 {
    @compute(:shift_right, 9, register, :constant(u32(shift)))
    @out.add(:output(9))
  }
}

// A branch around an increment, which adds a carry.
fn Maker.add_increment(edit self) {
  @out.add(:input(1))
  @compute(:add, 3, 1, :constant(any_of(edit @rng, [20, 128, 250])))
  skip = @skip_if(3, :at_most, 255)
  (scratch, address) = (@mostly<Register>(4, 0), @mostly<u32>(@any_variable(), protected))
  @access(:load_byte, scratch, address)
  operation =
    @mostly(any_of(edit @rng, [Operation.add, :subtract]), any_of(edit @rng, Operation.all))
  @compute(operation, scratch, scratch, :constant(@mostly<u32>(1, 2)))
  @access(:store_byte, @mostly<Register>(scratch, 1), @mostly(address, @any_variable()))
  if @mostly(false, true) { @out.add(:output(1)) }
  @out.mark(skip)
  if @mostly(false, true) { @out.add(:output(scratch)) }
}

// The three instructions that find an overflow.
fn Maker.add_overflow(edit self) {
  for register in 1..=4 { @out.add(:input(u8(register))) }
  @compute(:bit_xor, 5, 1, :register(3))
  @compute(:bit_xor, 6, 2, :register(@mostly<Register>(3, 4)))
  if @mostly(false, true) {
    @compute(any_of(edit @rng, Operation.all), 6, 6, :constant(3))
  }

  @compute(@mostly(Operation.and_not, any_of(edit @rng, Operation.all)), 5, 5, :register(6))
  @out.add(:output(5))
}

// A load from a short table, at or near a byte that has just been stored.
fn Maker.add_table_load(edit self) {
  for register in 1..=2 { @out.add(:input(u8(register))) }
  @compute(:bit_and, 1, 1, :constant(any_of(edit @rng, [1, 3])))
  @access(:store_byte, 2, @any_variable())
  access = any_of(edit @rng, [Access.load_byte, :load_word])
  @out.add(:access(access, 3, 1, :constant(@any_variable())))
  @send_whole(3)
}

// Up to four bytes that are put together as one number, and given new values.
fn Maker.add_wide_load(edit self) {
  start = @any_variable()
  @compute(:bit_or, 3, 0, :constant(0))
  for i in 0..@rng.between(2, 4) {
    address = u16.wrap(start + i)
    @access(:load_byte, 1, address)
    @compute(:shift_left, 1, 1, :constant(u32(8 * i)))
    @compute(:bit_or, 3, 3, :register(1))
    @out.add(:input(2))
    if address != protected { @access(:store_byte, 2, address) }
  }

  @send_whole(3)
}

// A jump back to where the machine boots, with an entry register that may not hold an address.
fn Maker.add_reboot(edit self) {
  @out.add(:input(1))
  skip = @skip_if(1, :above, 100)
  @compute(:bit_and, entry_register, 1, :constant(any_of(edit @rng, [1, 3])))
  if @rng.chance(0.5) {
    @compute(:shift_left, entry_register, entry_register, :constant(any_of(edit @rng, [15, 16])))
  }

  @out.add_jump(:jump, :lookup)
  @out.mark(skip)
}

pub fn idioms(seed: u64) -> Boot {
  var maker = Maker { rng: random.new(seed), out: Linker() }
  maker.out.mark(:lookup)
  for _ in 0..maker.rng.between(1, 5) {
    match maker.rng.below(12) {
      0..=3 => maker.add_increment()
      4..=5 => maker.add_overflow()
      6..=7 => maker.add_table_load()
      8 => maker.add_wide_load()
      9..=10 => maker.add_reboot()
      else => maker.send_whole(entry_register)
    }
  }

  maker.out.add_jump(:jump, :lookup)
  firmware = Firmware {
    code: (take maker.out).link(0).code,
    start: 0,
    data: maker.rng.bytes(8),
    protected: [Span { first: protected, last: protected }],
  }

  Boot { firmware, entry: u16(maker.rng.below(4)), input: maker.rng.bytes(400) }
}
