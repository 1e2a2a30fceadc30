// Keeps a survey within its time and memory, whatever the image.
//
// Paths can be tangled so as to have billions of cases. The effort is a count of steps, in which
// anything that's kept or queued counts for more. It's checked before each piece of work that can
// do much, so a new collection only has to be counted, here or where it grows.
part of tracer

pub const max_effort = 150_000_000

// For an entry of up to about 100 bytes, one of up to about 30, and a set with a bit for each
// address.
const effort_to_keep = 16
const effort_to_keep_small = 4
const effort_to_keep_set = 80 * effort_to_keep

// This many entries can be looked through in one step.
const scans_per_step = 8

// A lookup that misses the processor's cache takes as long as this many more steps.
const effort_to_look_up = 2

// What isn't taken off `effort_left`, since other modules count it, or it's given back.
fn Tracer.effort_held(self) -> Int {
  effort_to_keep * (@findings.size + @new_answers.size + @new_calls.size)
    + effort_to_keep_small * (@constants.size + @new_onward.size + @new_questions.size)
    + effort_to_keep_set * (@explored.size + @footprints.written.size)
    + @findings.scanned / scans_per_step
    + effort_to_look_up * @findings.slow_lookups
}

fn Tracer.check_effort(edit self) {
  if @effort_left > @effort_held() { return }
  if @has_given_up { @abandon() } else { @give_up() }
}

// From here on, nothing is known of any case that's added, and no routine is followed. Each
// question then has at most one more answer, and that opens the jumps which were waiting for it.
fn Tracer.give_up(edit self) {
  @has_given_up = true
  (@new_onward, @new_calls) = ([], [])
  @effort_left = @effort_held() + @effort_to_wind_up
  for _, routine in replace(edit @routines, Map()) {
    for entrance in routine.entrances {
      if entrance is :call(later) { @add(later, Answer { case: blank }) }
    }
  }
}

// Even that can be too much, so this forgets every question. Each jump then asks its own again, and
// is open unless it goes through a constant word. What's left takes a few steps for each address.
fn Tracer.abandon(edit self) {
  (@findings, @links, @runs) = (Findings(), Map(), Map())
  (@new_questions, @new_answers) = ([], [])
  @stale.extend(@jumps.keys())
  @effort_left = Int.max_value()
}
