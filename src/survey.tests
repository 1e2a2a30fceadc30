import random
import tasks
import ./a8_machine { Machine, Registers }
import ./assembler
import ./jump_samples
import ./running { Serial }
import ./samples { any_of }
import ./settings { Setting }
import ./snippets { assembled, image_of }

fn report_of(source: Str, entries: [u16] = [0], marked: [Span] = []) -> Text {
  Survey(image_of(source), entries, marked).report()
}

test "a constant word's target becomes an entry point, until no more are found" {
  expect report_of("jmi w / b: halt / nop / a: jmi w + 2 / w: .word a, b") == """
    jump 0x0000: 0x0005
    jump 0x0005: 0x0003
    unreached 0x0004-0x0004
    unreached 0x0008-0x000b
    jumps: 2 settled, 0 open

    """
}

test "a word is constant even if it's marked, but not if it runs past the image's end" {
  expect report_of("jmi 3 / .word 0", [0], [Span { first: 3, last: 9 }])
    == "jump 0x0000: 0x0000\njumps: 1 settled, 0 open\n"
  expect report_of("jmi 3 / .byte 0")
    == "jump 0x0000: open\nunreached 0x0003-0x0003\njumps: 0 settled, 1 open\n"
}

test "found code reopens a jump, and stays" {
  write = each("sta w", "dec w + 1", "stx w - 255,x", "inc w + 1,x")
  expect report_of("jmi w / a: {write} / halt / .org 0x200 / w: .word a")
    == "jump 0x0000: open\nunreached 0x0007-0x0201\njumps: 0 settled, 1 open\n"
}

test "a write that can't reach the word, or goes through a pointer, leaves it constant" {
  write = each("sta w - 1", "dec w + 2", "stx w - 256,x", "inc w + 2,x", "sta (w),x")
  expect report_of("jmi w / a: {write} / halt / .org 0x200 / w: .word a")
    == "jump 0x0000: 0x0003\nunreached 0x0007-0x0201\njumps: 1 settled, 0 open\n"
}

test "a marked target is listed, but not followed" {
  expect report_of("jmi w / a: sta w / w: .word a", [0], [Span { first: 4, last: 4 }]) == """
    jump 0x0000: 0x0003
    unreached 0x0003-0x0003
    unreached 0x0005-0x0007
    jumps: 1 settled, 0 open

    """
}

test "each direct write into code is listed" {
  expect report_of("sta 9 / sta 0,x / inc 2 / stx 13 / halt / .byte 0")
    == "write 0x0000: 0x0009\nwrite 0x0006: 0x0002\nunreached 0x000d-0x000d\njumps: 0 settled, 0 open\n"
}

test "an empty image has nothing to list" { expect report_of("") == "jumps: 0 settled, 0 open\n" }

// Runs the old machine for as long as its translation would, and returns how many settled jumps
// it took. A change by a pointer only excuses the jumps whose own table or vector it's in.
fn settled_jumps_taken(
  survey: Survey,
  image: a8.Image,
  names: Map<Text, u16>,
  entry: u16,
  seed: u64,
) -> Int {
  var rng = random.new(seed), serial = Serial {}, changed = Set<u16>(), taken = 0
  var machine = Machine(image, entry)
  machine.registers = Registers { a: u8(rng.below(9)), x: u8(rng.below(9)), carry: rng.chance(0.5) }
  serial.feed(List.filled_by(40, _ => u8(rng.below(if rng.chance(0.8) { 8 } else { 256 }))))
  for _ in 0..200 {
    (from, instruction) = (machine.counter, a8.fetch(machine.memory, machine.counter))
    if instruction is :write(_, place) {
      if survey.program.is_code(machine.address_of(place)) { break }
      if place.mode is :pointer { changed.add(machine.address_of(place)) }
    }

    if machine.step(edit serial) is not none { break }
    :jump_indirect(place) = instruction else continue
    word = machine.address_of(place)
    is_excused =
      changed.has(word) or changed.has(word +% 1) or (word == names["v"] and changed.size > 0)
    jump = survey.jumps.first_where(jump => jump.address == from) else panic("it wasn't listed")
    if jump.targets is some(targets) and not is_excused {
      expect targets.has(machine.counter)
      taken += 1
    }

    if not survey.program.entries.has(machine.counter) { break }
  }

  taken
}

fn check_tangle(seed: u64) -> Int {
  assembler.Assembled { image, names } = assembled(jump_samples.tangle(seed))
  survey = Survey(image, [0])

  for jump in survey.jumps {
    expect (jump.targets else []).all(target => survey.program.entries.has(target))
  }

  // Adding to what was known comes to the same as starting again.
  again = Survey(image, survey.program.entries)
  expect again.report() == survey.report() and again.program.entries == survey.program.entries

  // A survey that gives up, at whatever point, is still right about what it settles.
  hurried = Survey(image, [0], effort: 1 << Int(seed % 16))
  var taken = 0
  for run in 0..4 {
    for entry in survey.program.entries.first_items(8) {
      taken += settled_jumps_taken(survey, image, names, entry, seed +% u64(run))
    }

    for entry in hurried.program.entries.first_items(8) {
      _ = settled_jumps_taken(hurried, image, names, entry, seed +% u64(run))
    }
  }

  taken
}

test "a settled jump only goes where it's said to" (seed: u64) { _ = check_tangle(seed) }

test "the same, for a fixed batch of programs" {
  set_time_limit(120s)
  var with_settled_jumps = 0
  for seed in 0..500 { with_settled_jumps += Int(check_tangle(u64(seed)) > 0) }
  expect with_settled_jumps > 100
}

// Where the jump goes, for every input and every way through the forks.
fn targets_taken(image: a8.Image, names: Map<Text, u16>, choices: Int) -> List<u16> {
  var machine = Machine(image, 0), targets = Set<u16>()
  for input in 0..256 {
    for forks in 0..1 << choices {
      var serial = Serial { input: List.filled(20, u8(input)) }
      for i in 0..choices { machine.memory[names["choice"] + i] = u8((forks >> i) & 1) }

      (machine.counter, machine.returns) = (0, [])
      loop {
        is_jump = machine.counter == names["j"]
        if machine.step(edit serial) is not none { break }
        if is_jump {
          targets.add(machine.counter)
          break
        }
      }
    }
  }

  targets.keys().sorted()
}

// The jump has to list just the targets that it takes, or be open if its index isn't limited.
fn check_targets(source: Str, is_limited: Bool, choices: Int, effort: Size = max_effort) {
  assembler.Assembled { image, names } = assembled(source)
  taken = targets_taken(image, names, choices)

  // The targets are marked, so that nothing is followed on from them.
  survey = Survey(image, [0, names["other"]], [Span { first: 0x800, last: 0xffff }], effort)
  expect survey.jumps == [
    Jump {
      address: names["j"],
      targets: if is_limited or taken.is_empty() { taken } else { none },
    },
  ]
}

fn check_dispatch(seed: u64) {
  for is_limited in [true, false] {
    check_targets(jump_samples.dispatch(seed, is_limited), is_limited, jump_samples.choices)
  }
}

test "a limited index settles a jump with just the targets that it takes" (seed: u64) {
  check_dispatch(seed)
}

test "the same, for a fixed batch of dispatches" {
  set_time_limit(120s)
  for seed in 0..200 { check_dispatch(u64(seed)) }
}

fn check_search(seed: u64) {
  for is_limited in [true, false] {
    check_targets(jump_samples.search(seed, is_limited), is_limited, choices: 1)
  }
}

test "an index that a loop steps settles a jump only if it's masked or bounded" (seed: u64) {
  set_time_limit(120s)
  check_search(seed)
}

test "the same, for a fixed batch of searches" {
  set_time_limit(120s)
  for seed in 0..100 { check_search(u64(seed)) }
}

fn check_held(seed: u64) {
  check_targets(jump_samples.held(seed), true, choices: 0, effort: max_effort / 100)
}

test "an index that's held across plain loops takes a hundredth of the effort at most" (seed: u64) {
  set_time_limit(120s)
  check_held(seed)
}

test "the same, for a fixed batch of held indexes" {
  set_time_limit(120s)
  for seed in 0..100 { check_held(u64(seed)) }
}

// The handlers are followed, so nothing may be taken for code that the old machine doesn't run.
fn check_poll(seed: u64) {
  assembler.Assembled { image, names } = assembled(jump_samples.poll(seed))
  var machine = Machine(image, 0), serial = Serial { input: List.filled(99, u8(1)) }
  var taken = Set<u16>()
  for _ in 0..999 {
    is_jump = machine.counter == names["j"]
    if machine.step(edit serial) is not none { break }
    if is_jump { taken.add(machine.counter) }
  }

  expect Survey(image, [0]).jumps[0] == Jump { address: names["j"], targets: taken.keys().sorted() }
}

test "a loop that calls handlers lists just those that it calls" (seed: u64) { check_poll(seed) }

test "the same, for a fixed batch of such loops" {
  set_time_limit(120s)
  for seed in 0..200 { check_poll(u64(seed)) }
}

test "a survey that gives up lists all of a jump's targets or none, and still follows a word" {
  routine = "r: cmp #2 / jnc a / shl / tax / ret"
  image = image_of("in / call r / jmi w,x / {routine} / a: jmi w / b: jmi w + 2 / w: .word b, a")
  whole = Survey(image, [0])
  expect not whole.is_cut_short and whole.open_jumps().is_empty()
  var opened = 0
  for effort in 0..40_000 by 197 {
    hurried = Survey(image, [0], effort: effort)
    expect hurried.jumps[1..] == whole.jumps[1..]
    if hurried.jumps[0] == whole.jumps[0] { continue }
    expect hurried.is_cut_short and hurried.open_jumps() == [4]
    opened += 1
  }

  expect opened > 10
}

test "a survey that gives up may reopen a jump that an earlier round settled" {
  first = "in / and #2 / tax / call r / j: jmi w,x / r: inx / inx / ret / w: .word 0, a, a"
  handler = "a: in / tax / {"inx / ".repeat(400)} and #2 / tax / jmi w,x"
  assembler.Assembled { image, names } = assembled("{first} / {handler}")
  expect Survey(image, [0]).open_jumps().is_empty()

  // The effort runs out in `a`, which is only found by settling the jump at `j`.
  hurried = Survey(image, [0], effort: 50_000)
  expect hurried.program.entries.has(names["a"])
  expect hurried.is_cut_short and hurried.open_jumps().has(names["j"])
}

// Surveys with a hundredth of the effort, so it should take a hundredth of README.md's 1 GB. The
// limit is above that by what any survey takes, and by room that's reserved but not used.
fn check_memory(source: Str) {
  image = image_of(source)
  limits = tasks.Limits { memory: 30 << 20 }
  expect tasks.isolated(
    limits: limits,
    () => Survey(image, [0], effort: max_effort / 100).jumps,
  ) succeeds
}

test "a survey of vectors that are held across a routine of table jumps keeps to its memory" {
  set_time_limit(120s)
  vectors = List.filled_by(200, i => {
    store = "u{i} = v + {2 * i} / lda #<e / sta u{i} / lda #>e / sta u{i} + 1"
    "{store} / call r / in / jz c{i} / jmi u{i} / c{i}:"
  })

  jumps = List.filled_by(500, i => "in / jz d{i} / jmi t,x / d{i}:")
  rows = List.filled_by(128, i => ".word h + {i}")
  routine = "r: in / and #254 / tax / {jumps.join(" / ")} / ret"
  handlers = "h:{"ret / ".repeat(128)}"
  code = "v = 0xf000 / {vectors.join(" / ")} / e: halt / {routine}"
  check_memory("{code} / t: / {rows.join(" / ")} / {handlers}")
}

test "a survey of any crowded image keeps to its memory" (seed: u64) {
  set_time_limit(120s)
  check_memory(jump_samples.crowd(seed))
}

test "the same, for a fixed batch of crowded images" {
  set_time_limit(120s)
  for seed in 0..40 { check_memory(jump_samples.crowd(u64(seed))) }
}

// Sets the bytes at the label `s`.
fn stray_jump_of(source: Str, bytes: [u8], marked: [Span] = [], effort: Size = max_effort) -> u16? {
  assembler.Assembled { image, names } = assembled(source)
  changed = settings.apply(image, [Setting { address: names["s"], bytes }])
  Survey(image, [0], marked).stray_jump(changed, effort)
}

// The jump is at 3, and `a`, `b` and `c` are 6, 7 and 8.
fn dispatch_by(limit: Str, data: Str) -> Text {
  "jmp go / j: jmi t,x / a: halt / b: halt / c: halt / go: in / {limit} / tax / jmp j / {data}"
}

test "a table's rows can be swapped or repeated, but can't gain a target" {
  source = dispatch_by("and #2", "s: / t: .word a, b, c")
  expect stray_jump_of(source, each([7, 0, 6, 0, 0, 0], [6, 0, 6, 0, 9, 9])) is none
  expect stray_jump_of(source, [each(0, 8)]) == 3
  expect stray_jump_of(source, [6, 0, 7, 1]) == 3
}

test "a bound or a mask can change, so long as it selects no other target" {
  bound = dispatch_by("cmp s / jnc a / shl", "s: .byte 2 / t: .word a, b, a, c")
  expect stray_jump_of(bound, [each(0, 1, 3)]) is none
  expect stray_jump_of(bound, [each(4, 255)]) == 3

  mask = dispatch_by("and s", "s: .byte 2 / t: .word a, b, a, c")
  expect stray_jump_of(mask, [each(0, 4)]) is none
  expect stray_jump_of(mask, [6]) == 3
}

test "a jump strays by its table's address, its vector's source, or a path that had been ruled out" {
  expect stray_jump_of("jmp go / j: jmi (s),x / go: ldx #0 / jmp j / s: .word t / t: .word 0, 3", [
    15,
  ]) == 3
  stores = "v = 0xf000 / lda s / sta v / lda #0 / sta v + 1"
  expect stray_jump_of("jmp go / j: jmi v / go: {stores} / jmp j / s: .byte 0", [3]) == 3
  expect stray_jump_of("jmp go / j: jmi t,x / go: ldx s / jz j / halt / s: .byte 1 / t: .word 0", [
    0,
  ]) == 3
}

test "an open jump has no list to stray from, and the lowest that strays is named" {
  source = "jz 6 / jmi s,x / jc 12 / jmi s + 2 / jmi s / s: .word 0, 0"
  expect stray_jump_of(source, [6, 0, 6]) == 9
  expect stray_jump_of(source, [6]) == 12
  expect stray_jump_of(source, [0, 0, 0, 0, 6]) is none
}

test "an instruction that's marked isn't followed, whatever it's set to" {
  source = "jz s / jmi w / s: lda #0 / sta w / w: .word 0"
  expect stray_jump_of(source, [0x10, 0x10, 0x21, 11, 0, 0, 0], [Span { first: 7, last: 7 }])
    is none
  expect stray_jump_of(source, [0x10, 0x10, 0x21, 11, 0, 3, 0], [Span { first: 7, last: 7 }]) == 3
}

test "only a change to what the survey relied on takes any effort" {
  expect stray_jump_of(dispatch_by("and #2", "t: .word a, b / s: .word c"), [1], effort: 0) is none
  expect stray_jump_of(dispatch_by("and #2", "s: / t: .word a, b"), [7], effort: 0) == 3
}

// Changes a byte at a time, and keeps each change that no jump strays by. Returns how many of those
// the survey had relied on.
fn check_settings(seed: u64) -> Int {
  assembler.Assembled { image, names } = assembled(jump_samples.tangle(seed))
  survey = Survey(image, [0])
  var rng = random.new(seed), kept = image, relied_on = 0
  for _ in 0..4 {
    address = names[any_of(edit rng, ["t", "lo", "hi", "k", "p"])] + u16(rng.below(4))
    byte = u8.wrap(
      if rng.chance(0.5) { any_of(edit rng, survey.program.entries) } else { u16(rng.below(8)) }
    )
    changed = settings.apply(kept, [Setting { address, bytes: [byte] }])
    if survey.program.is_code(address)
        or changed == kept
        or survey.stray_jump(changed) is not none {
      continue
    }

    kept = changed
    relied_on += Int(survey.relied_on.has(address))
  }

  for run in 0..4 {
    for entry in survey.program.entries.first_items(8) {
      _ = settled_jumps_taken(survey, kept, names, entry, seed +% u64(run))
    }
  }

  relied_on
}

test "with settings that are taken, a settled jump still only goes where it's said to" (seed: u64) {
  _ = check_settings(seed)
}

test "the same, for a fixed batch of settings" {
  set_time_limit(120s)
  var with_changes = 0
  for seed in 0..500 { with_changes += Int(check_settings(u64(seed)) > 0) }
  expect with_changes > 20
}
