// Takes cases round loops.
//
// A counter is worked out like any other index, so a loop that may go round any number of times
// would give it every value of a byte, and call that a limit. It's found out when it wraps, and
// from then on the instruction that wrapped it leaves it unlimited.
part of tracer

import ./needs { Register }

// A loop that never forks only goes round as often as the old machine would, so it may wrap.
type Course { has_fork: Bool = false, wraps: Set<u16> = Set() }

// The loop that the case's index is in at this question, if it's in that register.
fn Tracer.loop_of_index(self, question: Question, case: Case, register: Register) -> Loop? {
  is_index = question.goal.need.role(register) is :index and case.byte(register).kind.is_known
  if is_index { @loops.at(question.address, register) } else { none }
}

// Notes that a case may go on in more than one way.
fn Tracer.note_fork(edit self, question: Question, case: Case) {
  for register in Register.all {
    found = @loop_of_index(question, case, register) else continue
    edit course = @courses.get_or_insert(found.number, Course {})
    if replace(edit course.has_fork, true) { continue }
    for address in copy course.wraps { @reconsider(address) }
  }
}

// Notes that the instruction or the call at an address can wrap what's in a register.
fn Tracer.note_wrap(edit self, address: u16, register: Register) {
  found = @loops.at(address, register) else return
  edit course = @courses.get_or_insert(found.number, Course {})
  if course.wraps.add(address) and course.has_fork { @reconsider(address) }
}

// Takes an instruction that wraps its register, on the way to the later question.
fn Tracer.note_wrap_by(
  edit self,
  instruction: Instruction,
  at: Question,
  answer: Answer,
  later: Question,
) {
  register = flow_of(instruction).to else panic("only a register's value can wrap")
  if later.goal.need.role(register) is not :index { return }
  @note_wrap(at.address, register)

  // Most routines that read an index wrap it before they limit it, as by `sub #'0'`.
  if answer.case.byte(register).kind.is_limited {
    @note_wrap_in_calls(@callers_to_tell(later, answer))
  }
}

// Notes a wrap in the run that an answer is in, if any. Returns its callers, the first time.
fn Tracer.callers_to_tell(edit self, question: Question, answer: Answer) -> List<Caller> {
  if question.goal.at_return is none { return [] }
  edit run = @runs.value_at(answer.run)
  if replace(edit run.has_wrapped, true) { [] } else { run.callers }
}

// A routine may be the part of a loop that counts, so a wrap in it counts at each of its calls.
fn Tracer.note_wrap_in_calls(edit self, take pending: List<Caller>) {
  while pending.pop() is some(caller) {
    for register in Register.all { @note_wrap(caller.address(), register) }
    pending.append(@callers_to_tell(caller.later, caller.answer))
  }
}

// Whether a loop can go on counting here until the register wraps.
fn Tracer.runs_away(self, address: u16, register: Register) -> Bool {
  found = @loops.at(address, register) else return false
  course = @courses.get(found.number) else return false
  course.has_fork and course.wraps.has(address)
}

// The case that goes into an instruction, once it's known which counters run away.
fn Tracer.entering(self, question: Question, take case: Case) -> Case {
  for register in Register.all {
    if question.goal.need.role(register) is :index and @runs_away(question.address, register) {
      case = case.with_counter(register, question.goal.need)
    }
  }

  case
}

// Adds an answer after a call. A counter that the routine left alone is as limited as it was.
fn Tracer.return_to(edit self, later: Question, answer: Answer) {
  runs_away = Register.all.any(register => @runs_away(later.address -% call_size, register))
  @add(later, if runs_away { Answer { ..answer, case: answer.case.confirmed() } } else { answer })
}

// What's needed before an instruction, with the count of any loop that's changing the index.
fn Tracer.need_before(self, address: u16, instruction: Instruction, later: Need) -> Need {
  var need = later.before(instruction)
  for register in Register.all {
    if need.role(register.other()).is_essential and @loops.keeps_count(address, register) {
      need.add(register, :count)
    }
  }

  need
}

// Takes the case after an instruction, and drops a constant count that would only multiply cases.
fn without_spare(take case: Case, instruction: Instruction, at: Question, later: Question) -> Case {
  for register in Register.all {
    if at.goal.need.role(register) is not :count or case.byte(register).kind is not :constant {
      continue
    }

    // However often it's added to, an index that could be any byte still could.
    is_in_vain =
      case.byte(register.other()).kind is :loose and adds_to(instruction, register.other())
    if is_in_vain or later.goal.need.role(register) is :unneeded { case = case.without(register) }
  }

  case
}

fn adds_to(instruction: Instruction, register: Register) -> Bool {
  match register {
    :a => instruction is :compute(:add | :add_carry | :subtract | :subtract_carry, _)
    :x => instruction is :implied(:increment_x | :decrement_x)
  }
}
