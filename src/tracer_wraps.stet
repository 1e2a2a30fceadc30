// Tells the loop rules where an index wraps, which in a routine counts for its callers' loops too.
part of tracer

import ./needs { A8Register }

// Takes an instruction that wraps its register, on the way to the later question.
fn Tracer.note_wrap_by(
  edit self,
  instruction: Instruction,
  at: Question,
  answer: Answer,
  later: Question,
) {
  register = flow_of(instruction).to else panic("only a register's value can wrap")
  if later.goal.need.role(register) is not :index { return }
  @loop_rules.note_wrap(at.address, register, edit @stale)

  // Most routines that read an index wrap it before they limit it, as by `sub #'0'`.
  if answer.case.byte(register).kind.is_limited {
    @note_wrap_in_calls(@callers_to_tell(later, answer))
  }
}

// Notes a wrap in the run that an answer is in, if any. Returns its callers, the first time.
fn Tracer.callers_to_tell(edit self, question: Question, answer: Answer) -> List<Caller> {
  if question.goal.at_return is none { return [] }
  edit run = @runs.value_at(answer.run)
  if replace(edit run.has_wrapped, true) { [] } else { run.callers }
}

// A routine may be the part of a loop that steps the index, so a wrap in it counts at each of its
// calls.
fn Tracer.note_wrap_in_calls(edit self, take pending: List<Caller>) {
  while pending.pop() is some(caller) {
    for register in A8Register.all {
      @loop_rules.note_wrap(caller.address(), register, edit @stale)
    }

    pending.append(@callers_to_tell(caller.later, caller.answer))
  }
}
