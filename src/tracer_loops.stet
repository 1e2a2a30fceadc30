// Takes cases round loops.
//
// A counter is worked out like any other index, so a loop that may go round any number of times
// would give it every value of a byte, and call that a limit. It's found out when it wraps, and
// from then on the instruction that wrapped it leaves it unlimited.
part of tracer

import ./cases { Byte }
import ./needs { A8Register }

// A loop that never forks only goes round as often as the old machine would, so it may wrap.
type Course { has_fork: Bool = false, wraps: Set<u16> = Set() }

// The loop that the case's index is in at this question, if it's in that register.
fn Tracer.loop_of_index(self, question: Question, case: Case, register: A8Register) -> Loop? {
  is_index = question.goal.need.role(register) is :index and case.byte(register).kind.is_known
  if is_index { @loops.at(question.address, register) } else { none }
}

// Notes that a case may go on in more than one way.
fn Tracer.note_fork(edit self, question: Question, case: Case) {
  for register in A8Register.all {
    found = @loop_of_index(question, case, register) else continue
    edit course = @courses.get_or_insert(found.number, Course {})
    if not replace(edit course.has_fork, true) { @stale.add_all(course.wraps) }
  }
}

// Notes that the instruction or the call at an address can wrap what's in a register.
fn Tracer.note_wrap(edit self, address: u16, register: A8Register) {
  found = @loops.at(address, register) else return
  edit course = @courses.get_or_insert(found.number, Course {})
  if course.wraps.add(address) and course.has_fork { @stale.add(address) }
}

// Takes an instruction that wraps its register, on the way to the later question.
fn Tracer.note_wrap_by(
  edit self,
  instruction: Instruction,
  at: Question,
  answer: Answer,
  later: Question,
) {
  register = flow_of(instruction).to else panic("only a register's value can wrap")
  if later.goal.need.role(register) is not :index { return }
  @note_wrap(at.address, register)

  // Most routines that read an index wrap it before they limit it, as by `sub #'0'`.
  if answer.case.byte(register).kind.is_limited {
    @note_wrap_in_calls(@callers_to_tell(later, answer))
  }
}

// Notes a wrap in the run that an answer is in, if any. Returns its callers, the first time.
fn Tracer.callers_to_tell(edit self, question: Question, answer: Answer) -> List<Caller> {
  if question.goal.at_return is none { return [] }
  edit run = @runs.value_at(answer.run)
  if replace(edit run.has_wrapped, true) { [] } else { run.callers }
}

// A routine may be the part of a loop that counts, so a wrap in it counts at each of its calls.
fn Tracer.note_wrap_in_calls(edit self, take pending: List<Caller>) {
  while pending.pop() is some(caller) {
    for register in A8Register.all { @note_wrap(caller.address(), register) }
    pending.append(@callers_to_tell(caller.later, caller.answer))
  }
}

// Whether a loop can go on counting here until the register wraps.
fn Tracer.runs_away(self, address: u16, register: A8Register) -> Bool {
  found = @loops.at(address, register) else return false
  course = @courses.get(found.number) else return false
  course.has_fork and course.wraps.has(address)
}

// A register that isn't the index is known because it may narrow the index, as a copy can, or count
// its loop. Once a loop has moved the two apart, there'd be a case for each pair of their values.
// So it's forgotten where such a loop forks, and in a delay, which tells nothing about it.
fn Tracer.is_adrift(self, question: Question, register: A8Register, forks: Bool) -> Bool {
  (address, need) = (question.address, question.goal.need)
  found = @loops.at(address, register) else return false

  // A loop may make the vector or the index afresh each time round, so that it keeps up.
  if need.vector is not none and found.changed.vectors { return false }
  if need.role(register.other()).is_essential and found.changed.has(register.other()) {
    forks and @loops.moves_other(address, register) and not @loops.keeps_count(address, register)
  } else {
    found.changes_value and (forks or (found.is_delay and need.role(register) is :unneeded))
  }
}

// The case that goes into an instruction, once its loops have been allowed for.
fn Tracer.entering(
  edit self,
  question: Question,
  instruction: Instruction,
  take case: Case,
) -> Case {
  if not @loops.has(question.address) { return case }
  (need, forks) = (question.goal.need, case.may_fork(instruction))
  if forks { @note_fork(question, case) }
  for register in A8Register.all {
    if need.role(register) is :index and @runs_away(question.address, register) {
      case = case.with_counter(register, need)
    } else if not need.role(register).is_essential and @is_adrift(question, register, forks) {
      case = case.without(register)
    }
  }

  case
}

// Adds an answer after a call. A counter that the routine left alone is as limited as it was.
fn Tracer.return_to(edit self, later: Question, answer: Answer) {
  runs_away = A8Register.all.any(register => @runs_away(later.address -% call_size, register))
  @add(later, if runs_away { Answer { ..answer, case: answer.case.confirmed() } } else { answer })
}

// What's needed before an instruction, with the count of any loop that's changing the index.
fn Tracer.need_before(self, address: u16, instruction: Instruction, later: Need) -> Need {
  var need = later.before(instruction)
  if not @loops.has(address) { return need }
  for register in A8Register.all {
    if need.role(register.other()).is_essential and @loops.keeps_count(address, register) {
      need.add(register, :count)
    }
  }

  need
}

// An index that isn't limited yet has 256 cases in each round, so it's only followed for as many as
// it takes to shift all of its bits.
const few_rounds = 8

// Whether a constant count is worth a set of cases for each round that's left.
fn is_worth_counting(count: u8, index: Byte) -> Bool {
  index.kind.is_limited or (index.kind.is_known and min(count, 0 -% count) <= few_rounds)
}

// Takes the case after an instruction, and drops a count that would only multiply cases.
fn Tracer.without_spent_count(self, question: Question, take case: Case, later: Need) -> Case {
  for register in A8Register.all {
    if question.goal.need.role(register) is not :count { continue }
    (count, has_ended) = (case.byte(register), later.role(register) is :unneeded)
    is_spent = if count.kind is :constant {
      is_counting = @loops.keeps_count(question.address, register)
      has_ended or (is_counting and not is_worth_counting(count.value, case.byte(register.other())))
    } else {
      // A copy of the index may still narrow it, unless the loop could have ended at any count.
      has_ended and case.may_fork(@instruction_at(question.address))
    }

    if is_spent { case = case.without(register) }
  }

  case
}
