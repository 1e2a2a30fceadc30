// Tests that a survey keeps to its effort and its memory, and what it says when it gives up.
import tasks
import ./assembler
import ./effort { max_effort }
import ./jump_samples
import ./snippets { assembled, image_of }
import ./survey { Survey }
import ./survey_targets { check_targets }

test "a survey that gives up lists all of a jump's targets or none, and still follows a word" {
  routine = "r: cmp #2 / jnc a / shl / tax / ret"
  image = image_of("in / call r / jmi w,x / {routine} / a: jmi w / b: jmi w + 2 / w: .word b, a")
  whole = Survey(image, [0])
  expect not whole.is_cut_short and whole.open_jumps().is_empty()
  var opened = 0
  for effort in 0..40_000 by 197 {
    hurried = Survey(image, [0], effort: effort)
    expect hurried.jumps[1..] == whole.jumps[1..]
    if hurried.jumps[0] == whole.jumps[0] { continue }
    expect hurried.is_cut_short and hurried.open_jumps() == [4]
    opened += 1
  }

  expect opened > 10
}

test "a survey that gives up may reopen a jump that an earlier round settled" {
  first = "in / and #2 / tax / call r / j: jmi w,x / r: inx / inx / ret / w: .word 0, a, a"
  handler = "a: in / tax / {"inx / ".repeat(400)} and #2 / tax / jmi w,x"
  assembler.Assembled { image, names } = assembled("{first} / {handler}")
  expect Survey(image, [0]).open_jumps().is_empty()

  // The effort runs out in `a`, which is only found by settling the jump at `j`.
  hurried = Survey(image, [0], effort: 50_000)
  expect hurried.program.entries.has(names["a"])
  expect hurried.is_cut_short and hurried.open_jumps().has(names["j"])
}

fn check_held(seed: u64) {
  check_targets(jump_samples.held(seed), true, choices: 0, effort: max_effort / 100)
}

test "an index that's held across plain loops takes a hundredth of the effort at most" (seed: u64) {
  set_time_limit(120s)
  check_held(seed)
}

test "an index that's held across plain loops takes little effort, in a fixed batch" {
  set_time_limit(120s)
  for seed in 0..100 { check_held(u64(seed)) }
}

// Surveys with a hundredth of the effort, so it should take a hundredth of README.md's 1 GB. The
// limit is above that by what any survey takes, and by room that's reserved but not used.
fn check_memory(source: Str) {
  image = image_of(source)
  limits = tasks.Limits { memory: 30 << 20 }
  expect tasks.isolated(
    limits: limits,
    () => Survey(image, [0], effort: max_effort / 100).jumps,
  ) succeeds
}

test "a survey of vectors that are held across a routine of table jumps keeps to its memory" {
  set_time_limit(120s)
  vectors = List.filled_by(200, i => {
    store = "u{i} = v + {2 * i} / lda #<e / sta u{i} / lda #>e / sta u{i} + 1"
    "{store} / call r / in / jz c{i} / jmi u{i} / c{i}:"
  })

  jumps = List.filled_by(500, i => "in / jz d{i} / jmi t,x / d{i}:")
  rows = List.filled_by(128, i => ".word h + {i}")
  routine = "r: in / and #254 / tax / {jumps.join(" / ")} / ret"
  handlers = "h:{"ret / ".repeat(128)}"
  code = "v = 0xf000 / {vectors.join(" / ")} / e: halt / {routine}"
  check_memory("{code} / t: / {rows.join(" / ")} / {handlers}")
}

test "a survey of any crowded image keeps to its memory" (seed: u64) {
  set_time_limit(120s)
  check_memory(jump_samples.crowd(seed))
}

test "a survey keeps to its memory, in a fixed batch of crowded images" {
  set_time_limit(120s)
  for seed in 0..40 { check_memory(jump_samples.crowd(u64(seed))) }
}
