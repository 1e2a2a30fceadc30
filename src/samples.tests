// Makes up firmware for tests. Random bytes would stop within a few steps, so these are real
// instructions that mostly jump to each other, and share a few variables.
import random { Rng }
import ./a8 { Condition, Implied, Instruction, Operation, Place, Write }
import ./firmware { Span }

pub data Sample { image: a8.Image, entries: List<u16>, input: List<u8>, marked: List<Span> = [] }

const variables: u16 = 0x400
const jump_table: u16 = 0x410
const edges: [u8; 8] = [0, 0, 1, 2, 127, 128, 254, 255]

pub fn any_of<T: Copy>(edit rng: Rng, items: [T]) -> T { items[rng.below(items.size)] }

fn any_byte(edit rng: Rng) -> u8 {
  if rng.chance(0.5) { any_of(edit rng, edges) } else { u8(rng.below(256)) }
}

fn any_place(edit rng: Rng) -> Place {
  match rng.below(40) {
    0 => Place { mode: any_of(edit rng, a8.Mode.all), address: u16(rng.between(0xfff0, 0xffff)) }
    1..=4 => Place { mode: :pointer, address: variables + u16(rng.below(4)) }
    5..=10 => Place { mode: :indexed, address: variables }
    else => Place { mode: :direct, address: variables + u16(rng.below(4)) }
  }
}

// Its target, if it has one, is chosen later.
fn any_instruction(edit rng: Rng) -> Instruction {
  match rng.below(100) {
    0..=17 => :compute(any_of(edit rng, Operation.all), :immediate(any_byte(edit rng)))
    18..=31 => :compute(any_of(edit rng, Operation.all), :memory(any_place(edit rng)))
    32..=39 => :write(any_of(edit rng, Write.all), any_place(edit rng))
    40..=59 => :implied(any_of(edit rng, Implied.all))
    60..=76 => :branch(any_of(edit rng, Condition.all), 0)
    77..=83 => :call(0)
    84..=88 => :ret
    89..=90 => :jump(0)
    91..=93 => :jump_indirect(Place { mode: :direct, address: jump_table + 2 * u16(rng.below(4)) })
    94 => any_of(edit rng, [:halt, :illegal, Instruction.jump_indirect(any_place(edit rng))])
    95..=96 => :input
    else => :output
  }
}

fn with_target(instruction: Instruction, target: u16) -> Instruction {
  match instruction {
    :branch(condition, _) => :branch(condition, target)
    :jump(_) => :jump(target)
    :call(_) => :call(target)
    else => instruction
  }
}

pub fn sample(seed: u64, max_instructions: Int) -> Sample {
  var rng = random.new(seed), instructions = List<Instruction>(), starts = List<u16>()

  // Some programs run across the end of memory.
  origin = if rng.chance(0.1) { u16(rng.between(0xffe0, 0xffff)) } else { 0 }
  var end = origin
  for left in reverse 0..rng.between(2, max_instructions) {
    instruction = if left > 0 {
      any_instruction(edit rng)
    } else {
      any_of(edit rng, [Instruction.ret, :jump(0)])
    }

    instructions.push(instruction)
    starts.push(end)
    end = end +% instruction.size()
  }

  var code = List<u8>(), image = List.filled(a8.memory_size, u8(0))
  for instruction in instructions {
    // Some jumps land inside an instruction.
    target = any_of(edit rng, starts) +% if rng.chance(0.05) { 1 } else { 0 }
    with_target(instruction, target).encode(edit code)
  }

  for i, byte in code { image[origin +% u16(i)] = byte }
  for i in 0..4 { image[variables + i] = any_byte(edit rng) }
  var entries: List<u16> = [origin]
  for row in 0..4 {
    target = any_of(edit rng, starts)
    image.store_le16(jump_table + 2 * row, target)
    if rng.chance(0.8) { entries.push(target) }
  }

  if origin == 0 { image.truncate(jump_table + 8) }
  Sample { image, entries, input: List.filled_by(20, _ => any_byte(edit rng)) }
}

// The same, with marks that are mostly wrong. They fall on opcodes and operands as well as on
// variables, and the firmware writes beside some of them.
pub fn marked_sample(seed: u64, max_instructions: Int) -> Sample {
  var made = sample(seed, max_instructions), rng = random.new(~seed)
  origin = made.entries[0]
  for _ in 0..rng.between(1, 3) {
    first = if rng.chance(0.1) {
      variables
    } else {
      origin +% u16(rng.between(1, max_instructions))
    }

    last = u16(min(Int(first) + any_of(edit rng, [0, 0, 0, 1, 4]), 0xffff))
    made.marked.push(Span { first, last })

    var code = List<u8>()
    place = Place { mode: any_of(edit rng, [:direct, a8.Mode.indexed]), address: first }
    written = Place { ..place, address: first +% u16.wrap(any_of(edit rng, [0, 0, 1, -1])) }
    Instruction.write(any_of(edit rng, Write.all), written).encode(edit code)
    start = any_of(edit rng, made.entries)
    if rng.chance(0.5) and a8.fetch(a8.load_image(made.image), start).size() == code.size {
      for i, byte in code { made.image[start +% u16(i)] = byte }
    }
  }

  // A marked entry point is refused, so most are left out.
  memory = a8.load_image(made.image)
  usable =
    made.entries.filter(entry => unmarked_instruction(memory, made.marked, entry) is not none)
  if not usable.is_empty() and rng.chance(0.9) { made.entries = usable }
  made
}

// Returns none if the instruction has a marked byte. This is the plain version, for the models.
pub fn unmarked_instruction(memory: a8.Memory, marked: [Span], start: u16) -> Instruction? {
  instruction = a8.fetch(memory, start)
  for i in 0..instruction.size() {
    if marked.any(span => span.first <= start +% u16(i) <= span.last) { return none }
  }

  instruction
}
