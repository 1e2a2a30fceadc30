// What the tracer does at each stage of its effort. No other part of it asks which stage it's in.
//
// - While it's working, it follows everything.
// - While it's winding up, it looks no further back and follows no routine. The answers that are
//   under way go on, but as nothing known, which opens the jumps that were waiting for them.
// - Once it has abandoned that too, it winds up just the question that each jump asks first.
//
// The effort is checked before each step, and before each part of one that can do much.
part of tracer

pub fn Tracer.has_given_up(self) -> Bool { @effort.stage is not :working }

// Returns false if there was nothing left to do.
fn Tracer.step(edit self) -> Bool {
  @check_effort()
  if not @stale.is_empty() {
    @reconsider(@stale.key_at(@stale.size - 1))
    return true
  }

  match @effort.stage {
    :working => @work()
    :winding_up | :abandoned => @wind_up()
  }
}

// Questions come first, so that few answers have to be passed on a second time. Calls come last, so
// that one run's results are known before another starts.
fn Tracer.work(edit self) -> Bool {
  if @new_onward.pop(edit @effort) is some(onward) {
    @add_entrance(onward.target, onward.at_return, :jump(onward.jump))
  } else if @new_questions.pop(edit @effort) is some(question) {
    @trace_back(question)
  } else if @new_answers.pop(edit @effort) is some((question, answer)) {
    if not @split(question, answer) { @carry_forward(question, answer) }
  } else {
    (start, caller) = @new_calls.pop(edit @effort) else return false
    @run_routine(start, caller)
  }

  true
}

fn Tracer.wind_up(edit self) -> Bool {
  if @new_questions.pop(edit @effort) is some(question) {
    @add_blank(question)
  } else if @new_answers.pop(edit @effort) is some((question, answer)) {
    if question.goal.at_return is none { @carry_forward(question, answer) }
  } else {
    // `give_up` has answered what follows the call.
    _ = @new_calls.pop(edit @effort) else return false
  }

  true
}

// After giving up, each question has at most one more answer.
fn Tracer.as_kept(self, answer: Answer) -> Answer {
  if @has_given_up() { Answer { case: blank } } else { answer }
}

// Returns whether there's no effort left to look back from the question, and if so answers it.
fn Tracer.gives_up_on(edit self, question: Question) -> Bool {
  @check_effort()
  if @has_given_up() { @add_blank(question) }
  @has_given_up()
}

inline fn Tracer.check_effort(edit self) {
  if not @effort.has_run_out() { return }
  if @has_given_up() { @abandon() } else { @give_up() }
}

// Forgets the routines, so nothing is known after any call that went into one.
fn Tracer.give_up(edit self) {
  @new_onward.clear(edit @effort)
  @new_calls.clear(edit @effort)
  @effort.start_winding_up()
  for _, edit jump in @jumps { jump.return_needs = [] }
  for _, routine in replace(edit @routines, Map()) {
    for entrance in routine.entrances {
      if entrance is :call(later) { @add_blank(later) }
    }
  }
}

// Forgets every question. Each jump then asks its own again, and is open unless it goes through a
// constant word.
fn Tracer.abandon(edit self) {
  (@findings, @links, @runs) = (Findings(), Map(), Map())
  @new_questions.clear(edit @effort)
  @new_answers.clear(edit @effort)
  @stale.extend(@jumps.keys())
  @effort.abandon()
}
