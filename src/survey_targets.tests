// Compares where generated firmware really jumps with what a survey lists.
import random
import ./a8
import ./a8_machine { Machine, Registers }
import ./assembler
import ./effort { max_effort }
import ./firmware { Span }
import ./jump_samples
import ./running { Serial }
import ./snippets { assembled }
import ./survey { Jump, Survey }

// Runs the old machine for as long as its translation would, and returns how many settled jumps
// it took. A change by a pointer only excuses the jumps whose own table or vector it's in.
pub fn settled_jumps_taken(
  survey: Survey,
  image: a8.Image,
  names: Map<Text, u16>,
  entry: u16,
  seed: u64,
) -> Int {
  var rng = random.new(seed), serial = Serial {}, changed = Set<u16>(), taken = 0
  var machine = Machine(image, entry)
  machine.registers = Registers { a: u8(rng.below(9)), x: u8(rng.below(9)), carry: rng.chance(0.5) }
  serial.feed(List.filled_by(40, _ => u8(rng.below(if rng.chance(0.8) { 8 } else { 256 }))))
  for _ in 0..200 {
    (from, instruction) = (machine.counter, a8.fetch(machine.memory, machine.counter))
    if instruction is :write(_, place) {
      if survey.program.is_code(machine.address_of(place)) { break }
      if place.mode is :pointer { changed.add(machine.address_of(place)) }
    }

    if machine.step(edit serial) is not none { break }
    :jump_indirect(place) = instruction else continue
    word = machine.address_of(place)
    is_excused =
      changed.has(word) or changed.has(word +% 1) or (word == names["v"] and changed.size > 0)
    jump = survey.jumps.first_where(jump => jump.address == from) else panic("it wasn't listed")
    if jump.targets is some(targets) and not is_excused {
      expect targets.has(machine.counter)
      taken += 1
    }

    if not survey.program.entries.has(machine.counter) { break }
  }

  taken
}

// Where the jump goes, for every input and every way through the forks.
fn targets_taken(image: a8.Image, names: Map<Text, u16>, choices: Int) -> List<u16> {
  var machine = Machine(image, 0), targets = Set<u16>()
  for input in 0..256 {
    for forks in 0..1 << choices {
      var serial = Serial { input: List.filled(20, u8(input)) }
      for i in 0..choices { machine.memory[names["choice"] + i] = u8((forks >> i) & 1) }

      (machine.counter, machine.returns) = (0, [])
      loop {
        is_jump = machine.counter == names["j"]
        if machine.step(edit serial) is not none { break }
        if is_jump {
          targets.add(machine.counter)
          break
        }
      }
    }
  }

  targets.keys().sorted()
}

// The jump has to list just the targets that it takes, or be open if its index isn't limited.
pub fn check_targets(source: Str, is_limited: Bool, choices: Int, effort: Size = max_effort) {
  assembler.Assembled { image, names } = assembled(source)
  taken = targets_taken(image, names, choices)

  // The targets are marked, so that nothing is followed on from them.
  survey = Survey(image, [0, names["other"]], [Span { first: 0x800, last: 0xffff }], effort)
  expect survey.jumps == [
    Jump {
      address: names["j"],
      targets: if is_limited or taken.is_empty() { taken } else { none },
    },
  ]
}

fn check_tangle(seed: u64) -> Int {
  assembler.Assembled { image, names } = assembled(jump_samples.tangle(seed))
  survey = Survey(image, [0])

  for jump in survey.jumps {
    expect (jump.targets else []).all(target => survey.program.entries.has(target))
  }

  // Adding to what was known comes to the same as starting again.
  again = Survey(image, survey.program.entries)
  expect again.report() == survey.report() and again.program.entries == survey.program.entries

  // A survey that gives up, at whatever point, is still right about what it settles.
  hurried = Survey(image, [0], effort: 1 << Int(seed % 16))
  var taken = 0
  for run in 0..4 {
    for entry in survey.program.entries.first_items(8) {
      taken += settled_jumps_taken(survey, image, names, entry, seed +% u64(run))
    }

    for entry in hurried.program.entries.first_items(8) {
      _ = settled_jumps_taken(hurried, image, names, entry, seed +% u64(run))
    }
  }

  taken
}

test "a settled jump only goes where it's said to" (seed: u64) { _ = check_tangle(seed) }

test "a settled jump only goes where it's said to, in a fixed batch of programs" {
  set_time_limit(120s)
  var with_settled_jumps = 0
  for seed in 0..500 { with_settled_jumps += Int(check_tangle(u64(seed)) > 0) }
  expect with_settled_jumps > 100
}

fn check_dispatch(seed: u64) {
  for is_limited in [true, false] {
    check_targets(jump_samples.dispatch(seed, is_limited), is_limited, jump_samples.choices)
  }
}

test "a limited index settles a jump with just the targets that it takes" (seed: u64) {
  check_dispatch(seed)
}

test "a limited index gives just the targets that are taken, in a fixed batch of dispatches" {
  set_time_limit(120s)
  for seed in 0..200 { check_dispatch(u64(seed)) }
}

fn check_search(seed: u64) {
  for is_limited in [true, false] {
    check_targets(jump_samples.search(seed, is_limited), is_limited, choices: 1)
  }
}

test "an index that a loop steps settles a jump only if it's masked or bounded" (seed: u64) {
  set_time_limit(120s)
  check_search(seed)
}

test "an index that a loop steps has to be masked or bounded, in a fixed batch of searches" {
  set_time_limit(120s)
  for seed in 0..100 { check_search(u64(seed)) }
}

// The handlers are followed, so nothing may be taken for code that the old machine doesn't run.
fn check_poll(seed: u64) {
  assembler.Assembled { image, names } = assembled(jump_samples.poll(seed))
  var machine = Machine(image, 0), serial = Serial { input: List.filled(99, u8(1)) }
  var taken = Set<u16>()
  for _ in 0..999 {
    is_jump = machine.counter == names["j"]
    if machine.step(edit serial) is not none { break }
    if is_jump { taken.add(machine.counter) }
  }

  expect Survey(image, [0]).jumps[0] == Jump { address: names["j"], targets: taken.keys().sorted() }
}

test "a loop that calls handlers lists just those that it calls" (seed: u64) { check_poll(seed) }

test "a loop that calls handlers lists just those that it calls, in a fixed batch" {
  set_time_limit(120s)
  for seed in 0..200 { check_poll(u64(seed)) }
}
