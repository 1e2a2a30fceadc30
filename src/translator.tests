import random
import ./a8_machine
import ./r32_machine
import ./running { Serial, Stop }
import ./samples { Sample, unmarked_instruction }
import ./snippets { image_of, panel_source }

// Every byte of every instruction that's translated, found in the plainest way.
fn code_of(memory: a8.Memory, entries: [u16], marked: [Span] = []) -> Set<u16> {
  var starts = Set.of(entries).keys(), bytes = Set<u16>(), done = 0
  while done < starts.size {
    start = starts[done]
    done += 1
    instruction = unmarked_instruction(memory, marked, start) else continue
    for i in 0..instruction.size() { bytes.add(start +% u16(i)) }
    if instruction is :branch(_, to) | :jump(to) | :call(to) { starts.push_unique(to) }
    if instruction is not (:jump(_) | :jump_indirect(_) | :ret | :halt | :illegal) {
      starts.push_unique(start +% instruction.size())
    }
  }

  bytes
}

// Both machines, each about to run the same old instruction.
type Pair {
  before: a8_machine.Machine,
  after: r32_machine.Machine,
  serial_before: Serial,
  serial_after: Serial,
  pieces: Map<u16, Piece>,
  lookup_end: Int,
}

// The flags and the working registers start out arbitrary, so nothing can rely on a lucky zero.
fn Pair.new(sample: Sample, translation: Translation, entry: u16, seed: u64) -> Pair {
  var before = a8_machine.Machine(sample.image, entry), rng = random.new(seed), serial = Serial {}
  var after = r32_machine.Machine(translation.firmware, entry)
  before.registers = a8_machine.Registers {
    carry: rng.chance(0.5),
    zero: rng.chance(0.5),
    overflow: rng.chance(0.5),
  }

  for register in 3..15 { after.registers.set(u8(register), u32.wrap(rng.next())) }
  for flag in a8.Flag.all {
    after.registers.set(lowering.register_of(flag), u32(Int(before.registers.flag(flag))))
  }

  serial.feed(sample.input)
  pieces = Map.of(translation.pieces, piece => (piece.node.address, piece))
  lookup_end = translation.pieces[0].start
  Pair { before, after, serial_before: serial, serial_after: serial, pieces, lookup_end }
}

fn Pair.run_lookup(edit self) -> Stop? {
  while @after.counter < @lookup_end {
    if @after.step(edit @serial_after) is some(stop) { return stop }
  }

  none
}

// Runs the new code for the old machine's next instruction.
fn Pair.run_piece(edit self) -> Stop? {
  piece = @pieces.get(@before.counter) else panic("the old machine has left the translated code")

  // A call whose next instruction is detached ends with a jump to it, and is returned to there.
  if @after.counter != piece.start {
    expect @pieces.any((address, call) => {
      is_call = call.node.instruction is some(:call(_)) and address +% 3 == piece.node.address
      is_call and call.start < @after.counter < call.end
    })

    expect @after.step(edit @serial_after) is none
  }

  expect @after.counter == piece.start
  while @after.counter < piece.end {
    from = @after.counter
    if @after.step(edit @serial_after) is some(stop) { return stop }
    if @after.counter <= from { break }
  }

  @run_lookup()
}

// Runs an old instruction, with the three stops that a translation adds.
fn Pair.run_old(edit self, sample: Sample, first_memory: a8.Memory, code: Set<u16>) -> Stop? {
  if unmarked_instruction(first_memory, sample.marked, @before.counter) is none {
    return :marked_as_data(@before.counter)
  }

  instruction = a8.fetch(@before.memory, @before.counter)
  if instruction is :write(_, place) and code.has(@before.address_of(place)) {
    expect place.mode is not :direct
    return :write_into_code(@before.address_of(place))
  }

  stop = @before.step(edit @serial_before)
  is_lost = instruction is :jump_indirect(_) and not sample.entries.has(@before.counter)
  if is_lost { :untranslated(@before.counter) } else { stop }
}

fn expect_lockstep(sample: Sample, seed: u64) {
  memory = a8.load_image(sample.image)
  code = code_of(memory, sample.entries, sample.marked)
  marked_entries =
    sample.entries.filter(at => unmarked_instruction(memory, sample.marked, at) is none)
  if marked_entries.min() is some(lowest) {
    expect translate(sample.image, sample.entries, sample.marked) fails program.MarkedEntry {
      address: lowest,
    }

    return
  }

  translation = translate(
    sample.image, sample.entries, sample.marked,
  ) catch program.WriteIntoCode(refusal) {
    expect refusal.writer.instruction is some(:write(_, place))
      and place.mode is :direct
      and code.has(place.address)
    return
  }

  for entry in sample.entries {
    var pair = Pair(sample, translation, entry, seed)
    expect pair.run_lookup() is none
    for _ in 0..200 {
      stop = pair.run_piece()
      expect stop == pair.run_old(sample, memory, code)
      if stop is not none { break }
      expect pair.after.registers.get(lowering.a) == pair.before.registers.a
      expect pair.after.registers.get(lowering.x) == pair.before.registers.x
    }

    expect pair.serial_after == pair.serial_before
    expect pair.after.memory == pair.before.memory
  }
}

test "the new machine keeps in step with the old one" (seed: u64) {
  expect_lockstep(samples.sample(seed, 100), seed)
}

test "the machines keep in step, in a fixed batch of programs" {
  set_time_limit(120s)
  for seed in 0..1000 { expect_lockstep(samples.sample(u64(seed), 40), u64(seed)) }
}

test "the machines keep in step, with every instruction in the address table" (seed: u64) {
  for sample in [samples.sample(seed, 20), samples.marked_sample(seed, 20)] {
    entries = every_instruction(sample.image, sample.entries, sample.marked)
    expect_lockstep(Sample { ..sample, entries }, seed)
  }
}

test "the machines keep in step, whatever is marked as data" (seed: u64) {
  expect_lockstep(samples.marked_sample(seed, 100), seed)
}

test "the machines keep in step, in a fixed batch of marked programs" {
  set_time_limit(120s)
  for seed in 0..1000 {
    expect_lockstep(samples.marked_sample(u64(seed), 40), u64(seed))
  }
}

test "the machines keep in step, for any bytes at all" (
  image: a8.Image,
  entries: Entries,
  input: List<u8>,
  marked: List<Span>,
) {
  expect_lockstep(Sample { image, entries, input }, 0)
  expect_lockstep(Sample { image, entries, input, marked }, 0)
}

test "the panel's translation is compact, and spends little time on flags" {
  image = image_of(panel_source)
  entries: Entries = [0, 0x1a, 0x51, 0x60, 0x7a]
  translation = translate(image, entries)
  expect translation.firmware.code.size < 2 * code_of(a8.load_image(image), entries).size

  sample = Sample { image, entries, input: copy "A0\nB130\nD200\nD255\nC100\nC100\n".bytes }
  var pair = Pair(sample, translation, 0, 0), for_flags = 0
  new_steps = running.run(edit pair.after, edit pair.serial_after, 100_000).steps
  while pair.pieces.get(pair.before.counter) is some(piece) {
    if pair.before.step(edit pair.serial_before) is not none { break }
    for_flags += piece.flag_instructions
  }

  expect pair.serial_after == pair.serial_before
  expect 20 * for_flags < new_steps
}
