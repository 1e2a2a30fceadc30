import random
import ./r32 { Instruction }
import ./r32_idioms
import ./r32_samples { Boot }
import ./samples { Sample, any_of }
import ./snippets { image_of, panel_source }

// Runs both machines in the same pieces, with the input arriving a little at a time.
fn expect_same_as_plain(boot: Boot, seed: u64, pieces: Int = 12) {
  var rng = random.new(seed)
  tuning = Tuning {
    warm_up_steps: any_of(edit rng, [0, 0, 30]),
    detour_steps: any_of(edit rng, [1, 1, 7]),
    max_block_steps: any_of(edit rng, [6, 20, 100, 400]),
    max_ops: any_of(edit rng, [50, 10_000, 10_000]),
  }

  var fast = Machine(boot.firmware, boot.entry, tuning), serial = Serial {}, fed = 0
  var plain = r32_machine.Machine(boot.firmware, boot.entry), expected = Serial {}
  for _ in 0..pieces {
    limit = rng.below(2000)
    progress = running.run(edit plain, edit expected, limit)
    expect fast.run_turn(edit serial, limit) == progress
    expect serial == expected and fast.plain.memory == plain.memory
    expect fast.plain.counter == plain.counter and fast.plain.returns == plain.returns
    if progress.stop is none { continue }
    if progress.stop != :out_of_input { break }
    more = boot.input[fed..].first_items(rng.below(60))
    serial.feed(more)
    expected.feed(more)
    fed += more.size
  }
}

fn expect_same_for(seed: u64) {
  expect_same_as_plain(r32_samples.handwritten(seed), seed)
  expect_same_as_plain(r32_samples.word_arithmetic(seed), seed)
  for sample in [samples.sample(seed, 60), samples.marked_sample(seed, 60)] {
    if r32_samples.translated(sample) is some(boot) { expect_same_as_plain(boot, seed) }
  }
}

test "the fast machine matches the plain one" (seed: u64) { expect_same_for(seed) }

test "the fast machine matches the plain one, in a fixed batch of programs" {
  set_time_limit(120s)
  for seed in 0..500 { expect_same_for(u64(seed)) }
}

test "idioms that have shortcuts, and near misses of them, match the plain machine" (seed: u64) {
  expect_same_as_plain(r32_idioms.idioms(seed), seed)
}

test "idioms and their near misses match the plain machine, in a fixed batch" {
  set_time_limit(120s)
  for seed in 0..1000 {
    expect_same_as_plain(r32_idioms.idioms(u64(seed)), u64(seed))
  }
}

test "the fast machine matches the plain one, for any firmware at all" (boot: Boot, seed: u64) {
  expect_same_as_plain(boot, seed)
}

test "the fast machine matches the plain one, for the panel" (
  readings: List<(u8, u16)>,
  seed: u64,
) {
  var input = List<u8>()
  for (command, number) in readings { input.extend("{Char('A' + command % 5)}{number % 300}\n") }
  image = image_of(panel_source)
  sample = Sample { image, entries: [0, 0x1a, 0x51, 0x60, 0x7a], input }
  expect_same_as_plain(r32_samples.translated(sample) else panic("it's accepted"), seed, 40)
}

fn boot_of(source: Str) -> Boot {
  image = image_of(source)
  sample = Sample { image, entries: [0], input: random.new(1).bytes(400) }
  r32_samples.translated(sample) else panic("it's accepted")
}

// Runs both machines for a turn of each length, with all of the input there from the start.
fn expect_same_turns(boot: Boot, tuning: Tuning, limits: [Size]) {
  var fast = Machine(boot.firmware, boot.entry, tuning), serial = Serial { input: boot.input }
  var plain = r32_machine.Machine(boot.firmware, boot.entry), expected = copy serial
  for limit in limits {
    expect fast.run_turn(edit serial, limit) == running.run(edit plain, edit expected, limit)
    expect serial == expected and fast.plain.counter == plain.counter
  }

  expect fast.plain.memory == plain.memory
}

test "no loop runs past its limit, however it gets from one block to the next" {
  carries = List.filled_by(12, i => "lda 0x100 / shl / jnc skip{i} / inc 0x101 / skip{i}: nop")
  source = each(
    "again: inc 0x100 / jmp again",
    "again: inc 0x100 / jnz again / jmp again",
    "inc 0x100 / jmi 0x200",
    // Returns that go elsewhere than when they were recorded.
    "again: call f / call f / call f / jmp again / f: inc 0x100 / jnz back / out / back: ret",
    "again: call f / jmp again / f: call g / call g / ret / g: inc 0x100 / jnz g / ret",
    "again: {"call f / ".repeat(40)}jmp again / f: {"inc 0x100 / ".repeat(12)}ret",
    // Carries that are added without a branch, and each take more steps than the block shows.
    "dec 0x100 / again: {carries.join(" / ")} / jmp again",
  )

  tuning = Tuning { warm_up_steps: 0, detour_steps: 1, max_block_steps: each(9, 30, 50) }
  expect_same_turns(boot_of(source), tuning, List.filled_by(300, limit => limit))
}

fn boot_with(instructions: [Instruction], input: [u8]) -> Boot {
  var code = List<u8>()
  for instruction in instructions { instruction.encode(edit code) }
  Instruction.transfer(:jump, i32(-code.size)).encode(edit code)
  Boot { firmware: Firmware { code, start: 0, data: [], protected: [] }, entry: 0, input }
}

test "a block ends before it runs out of slots, for its values or for its loads" {
  is_for_loads = each(false, true)
  var body = List<Instruction>()
  for i in 0..1500 {
    body.push(
      if is_for_loads {
        :access(:load_byte, 1, 0, :constant(u32(i)))
      } else {
        :compute(:bit_xor, 1, 1, :register(2))
      }
    )

    body.push(:output(1))
  }

  boot = boot_with([Instruction.input(2)] + body, [1, 2, 3, 4])
  expect_same_turns(boot, Tuning { warm_up_steps: 0, max_block_steps: 10_000 }, [100_000])
}

test "a register is kept for code that only a jump through a register leads to" {
  // The branch keeps `jr` in a run of its own, and the byte that's read is where that goes.
  start: List<Instruction> = [
    :input(1),
    :input(2),
    :transfer(:branch(r32.Test { left: 1, relation: :equal, right: :constant(0) }), 3),
    :jump_to(2),
  ]

  target = u8(start.sum(instruction => instruction.bytes().size))
  boot = boot_with(start + [:output(1)], [7, target, 8, target, 0, target, 9, target])
  expect_same_turns(boot, Tuning { warm_up_steps: 0, detour_steps: 1 }, [100_000])
}

test "firmware that never stops still ends its turn, so that its output is written" {
  var machine = Machine(boot_of("out / again: inc 0x100 / jmp again").firmware, 0)
  var serial = Serial {}
  progress = machine.run_turn(edit serial, 20 * running.steps_per_turn)
  expect progress.stop is none and serial.output == [0]
  expect running.steps_per_turn <= progress.steps <= running.steps_per_turn + 4000
}

// Returns how many ops the program's longest block has, once it has run for a while.
fn ops_for(source: Str) -> Int {
  boot = boot_of(source)
  var machine = Machine(boot.firmware, 0, Tuning { warm_up_steps: 0 })
  var serial = Serial { input: boot.input }
  expect machine.run_turn(edit serial, 1_000_000).stop == :out_of_input
  blocks = machine.blocks.ops.split_where(op => op is :jump(_, _) | :dispatch(_, _) | :select(_, _))
  blocks.map(block => block.size).max() else 0
}

test "a whole multiplication takes a few ops, wherever its multiplier is and however it carries" {
  multiplier = each("#173", "gain", "0x106")
  carry = each("lda 0x104 / adc #0 / sta 0x104", "jnc skip / inc 0x104")
  expect ops_for("""
    in / sta 0x100 / in / sta 0x101 / lda {multiplier} / sta 0x105 / ldx #8
    bit: lda 0x105 / shl / sta 0x105 / jnc skip
    lda 0x102 / add 0x100 / sta 0x102 / lda 0x103 / adc 0x101 / sta 0x103 / {carry}
    skip: dex / jnz bit / jmi 0x200
    gain: .byte 173
    """)
    < 25
}

test "a message takes one op, until the firmware changes it" {
  say = "ldx #0 / letter: lda text,x / jz said / out / inx / jmp letter"
  data = `jmi 0x200 / pointer: .word text / text: .byte "fire!", 0`
  expect ops_for("in / {say} / said: {data}") < 5

  source = "{say} / said: in / jz done / ldx #4 / sta (pointer),x / done: {data}"
  var machine = Machine(boot_of(source).firmware, 0, Tuning { warm_up_steps: 0 })
  var serial = Serial { input: [0, 0, '?', 0, '.'] }
  expect machine.run_turn(edit serial, 1_000_000).stop == :out_of_input
  expect serial.output == "fire!fire!fire!fire?fire?fire.".bytes
}

test "a write into code still stops it, after any number of guesses have been taken back" {
  // Each pass sends a byte of the code and all of a table, and writes where the input says.
  boot = boot_of("""
    again: lda again / out / ldx #8 / next: lda 0xff,x / out / dex / jnz next
    in / sta 0x200 / in / sta 0x201 / sta (0x200),x / jmp again
    .org 0x100 / .byte "a table."
    """)

  var serial = Serial {}
  for wrong_guess in 0..each(0..7) { serial.feed([9, 9, 9, 9, u8(wrong_guess), 1]) }
  serial.feed([9, 9, 9, 9, 0, 0])
  var expected = copy serial, plain = r32_machine.Machine(boot.firmware, 0)
  var fast = Machine(boot.firmware, 0, Tuning { warm_up_steps: 0, detour_steps: 1 })
  progress = fast.run_turn(edit serial, 1_000_000)
  expect progress.stop == :write_into_code(0)
  expect progress == running.run(edit plain, edit expected, 1_000_000)
  expect serial == expected and fast.plain.memory == plain.memory
}

test "an input byte that chooses an indirect jump gets a block for each of its values" {
  source = "in / and #2 / tax / jmi table,x / table: .word 0, 0"
  var machine = Machine(boot_of(source).firmware, 0, Tuning { warm_up_steps: 0, detour_steps: 1 })
  var serial = Serial { input: [5, 5, 6, 5, 200, 6] }
  expect machine.run_turn(edit serial, 1_000_000).stop == :out_of_input
  expect machine.blocks.by_input.count(block => block != no_block) == 3
}

test "code that's full of branches isn't copied for each of them" {
  var source = "again: in"
  for i in 0..200 {
    source.add(" / adc #{i} / rol / jc skip{i} / xor #{i * 7 % 256} / skip{i}:")
  }

  boot = boot_of("{source} / jmp again")
  var machine = Machine(boot.firmware, 0), serial = Serial { input: boot.input[..100] }
  expect machine.run_turn(edit serial, 1_000_000).stop == :out_of_input
  expect machine.blocks.ops.size < 200 * 100
}
