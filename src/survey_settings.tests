// Tests which settings may send a settled jump astray.
import random
import ./assembler
import ./effort { max_effort }
import ./firmware { Span }
import ./jump_samples
import ./samples { any_of }
import ./settings { Setting }
import ./snippets { assembled }
import ./survey { Survey }
import ./survey_targets { settled_jumps_taken }

// Sets the bytes at the label `s`.
fn stray_jump_of(source: Str, bytes: [u8], marked: [Span] = [], effort: Size = max_effort) -> u16? {
  assembler.Assembled { image, names } = assembled(source)
  changed = settings.apply(image, [Setting { address: names["s"], bytes }])
  Survey(image, [0], marked).stray_jump(changed, effort)
}

// The jump is at 3, and `a`, `b` and `c` are 6, 7 and 8.
fn dispatch_by(limit: Str, data: Str) -> Text {
  "jmp go / j: jmi t,x / a: halt / b: halt / c: halt / go: in / {limit} / tax / jmp j / {data}"
}

test "a table's rows can be swapped or repeated, but can't gain a target" {
  source = dispatch_by("and #2", "s: / t: .word a, b, c")
  expect stray_jump_of(source, each([7, 0, 6, 0, 0, 0], [6, 0, 6, 0, 9, 9])) is none
  expect stray_jump_of(source, [each(0, 8)]) == 3
  expect stray_jump_of(source, [6, 0, 7, 1]) == 3
}

test "a bound or a mask can change, so long as it selects no other target" {
  bound = dispatch_by("cmp s / jnc a / shl", "s: .byte 2 / t: .word a, b, a, c")
  expect stray_jump_of(bound, [each(0, 1, 3)]) is none
  expect stray_jump_of(bound, [each(4, 255)]) == 3

  mask = dispatch_by("and s", "s: .byte 2 / t: .word a, b, a, c")
  expect stray_jump_of(mask, [each(0, 4)]) is none
  expect stray_jump_of(mask, [6]) == 3
}

test "a jump strays by its table's address, its vector's source, or a path that had been ruled out" {
  expect stray_jump_of("jmp go / j: jmi (s),x / go: ldx #0 / jmp j / s: .word t / t: .word 0, 3", [
    15,
  ]) == 3
  stores = "v = 0xf000 / lda s / sta v / lda #0 / sta v + 1"
  expect stray_jump_of("jmp go / j: jmi v / go: {stores} / jmp j / s: .byte 0", [3]) == 3
  expect stray_jump_of("jmp go / j: jmi t,x / go: ldx s / jz j / halt / s: .byte 1 / t: .word 0", [
    0,
  ]) == 3
}

test "an open jump has no list to stray from, and the lowest that strays is named" {
  source = "jz 6 / jmi s,x / jc 12 / jmi s + 2 / jmi s / s: .word 0, 0"
  expect stray_jump_of(source, [6, 0, 6]) == 9
  expect stray_jump_of(source, [6]) == 12
  expect stray_jump_of(source, [0, 0, 0, 0, 6]) is none
}

test "an instruction that's marked isn't followed, whatever it's set to" {
  source = "jz s / jmi w / s: lda #0 / sta w / w: .word 0"
  expect stray_jump_of(source, [0x10, 0x10, 0x21, 11, 0, 0, 0], [Span { first: 7, last: 7 }])
    is none
  expect stray_jump_of(source, [0x10, 0x10, 0x21, 11, 0, 3, 0], [Span { first: 7, last: 7 }]) == 3
}

test "only a change to what the survey relied on takes any effort" {
  expect stray_jump_of(dispatch_by("and #2", "t: .word a, b / s: .word c"), [1], effort: 0) is none
  expect stray_jump_of(dispatch_by("and #2", "s: / t: .word a, b"), [7], effort: 0) == 3
}

// Changes a byte at a time, and keeps each change that no jump strays by. Returns how many of those
// the survey had relied on.
fn check_settings(seed: u64) -> Int {
  assembler.Assembled { image, names } = assembled(jump_samples.tangle(seed))
  survey = Survey(image, [0])
  var rng = random.new(seed), kept = image, relied_on = 0
  for _ in 0..4 {
    address = names[any_of(edit rng, ["t", "lo", "hi", "k", "p"])] + u16(rng.below(4))
    byte = u8.wrap(
      if rng.chance(0.5) { any_of(edit rng, survey.program.entries) } else { u16(rng.below(8)) }
    )
    changed = settings.apply(kept, [Setting { address, bytes: [byte] }])
    if survey.program.is_code(address)
        or changed == kept
        or survey.stray_jump(changed) is not none {
      continue
    }

    kept = changed
    relied_on += Int(survey.relied_on.has(address))
  }

  for run in 0..4 {
    for entry in survey.program.entries.first_items(8) {
      _ = settled_jumps_taken(survey, kept, names, entry, seed +% u64(run))
    }
  }

  relied_on
}

test "with settings that are taken, a settled jump still only goes where it's said to" (seed: u64) {
  _ = check_settings(seed)
}

test "settings that are taken keep a settled jump to its list, in a fixed batch" {
  set_time_limit(120s)
  var with_changes = 0
  for seed in 0..500 { with_changes += Int(check_settings(u64(seed)) > 0) }
  expect with_changes > 20
}
