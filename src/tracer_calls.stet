// Takes needs and cases through a call. A routine is run once for each case that it's called with,
// and what comes out goes back only to the calls that had that case. So an index that's held across
// one call doesn't mix with what other callers have.
part of tracer

import bitset { BitSet }

// A way into a routine: by a call, with the question after it, or by another routine's indirect
// jump.
type Entrance = call(Question) | jump(u16)

// What's needed when a routine returns, and whether a loop carries the index round the call. That's
// only noted for a routine that has an indirect jump.
data ReturnNeed { need: Need, is_in_loop: Bool }

// What may be needed at a routine's start, for one need at its return.
type Routine { needs: List<Need>, entrances: List<Entrance> = [] }

// A settled jump's target, which goes on with the routine that the jump is in.
data Onward { jump: u16, target: u16, at_return: ReturnNeed }

data Caller { answer: Answer, later: Question }

type Run { results: Set<Case> = Set(), callers: List<Caller> = [], has_wrapped: Bool = false }

// A routine that makes many cases out of each would repeat that work in every run. So once a call
// has started a run with `many_results`, the rest of its cases share one that's for it alone.
type RunFor = case(Case) | call(Caller)

const many_results = 16

// Keeps only what it takes to resume the caller.
fn Caller.for_any_index(self) -> Caller {
  Case { low, high, .. } = @answer.case
  Caller { ..self, answer: Answer { ..@answer, case: Case { low, high } } }
}

const call_size = a8.Instruction.call(0).size()

fn Caller.address(self) -> u16 { @later.address -% call_size }

// Whether a loop carries the index round, past this question or the routine that it's in.
fn Tracer.is_index_in_loop(self, question: Question) -> Bool {
  Question { address, goal } = question
  (goal.need.has_index() and goal.at_return?.is_in_loop == true)
    or @loop_rules.carries_index(address, goal.need)
}

// What's needed at a routine's return, for a question after the call.
fn Tracer.need_inside(edit self, routine: u16, later: Question) -> ReturnNeed {
  need = later.goal.need
  ReturnNeed {
    need: if @can_write_vector(routine, need) { need } else { need.with_vector(none) },
    is_in_loop: @footprints.at(routine).has_jump and @is_index_in_loop(later),
  }
}

fn Tracer.can_write_vector(edit self, routine: u16, need: Need) -> Bool {
  vector = need.vector else return false
  (need.low and @footprints.can_write(@code, routine, vector, edit @effort))
    or (need.high and @footprints.can_write(@code, routine, vector +% 1, edit @effort))
}

// `start` is a question at the start of a routine.
fn Tracer.link_entrance(edit self, entrance: Entrance, start: Question) {
  match entrance {
    :call(later) => {
      need = start.goal.need.with_vector(later.goal.need.vector)
      @link(later.address -% call_size, need, Link { later, passage: :call })
    }
    :jump(address) => {
      // Handlers that call each other would have to be run for each value of any index that's
      // carried through them, so only one that a loop carries is.
      is_carried = start.goal.at_return?.is_in_loop == true and not @may_go_anywhere(address)
      need = if is_carried { start.goal.need.before_jump() } else { nothing }
      @link(address, need, Link { later: start, passage: :jump })
    }
  }
}

fn Tracer.add_entrance(edit self, address: u16, at_return: ReturnNeed, entrance: Entrance) {
  key = (address, at_return)
  if not @routines.has(key) {
    // Its code may have been traced already, as a part of another routine.
    goals = @findings.questions(address, edit @effort).filter(goal => goal.at_return == at_return)
    @routines[key] = Routine { needs: goals.map(goal => goal.need) }
    @explore(address, at_return)
  }

  @routines[key].entrances.push(entrance)
  @effort.spend(:entrance)
  for need in copy @routines[key].needs {
    @link_entrance(entrance, Question { address, goal: Goal { need, at_return } })
  }
}

fn Tracer.add_routine_need(edit self, start: Question, at_return: ReturnNeed) {
  edit routine = @routines.get((start.address, at_return)) else return
  if routine.needs.has(start.goal.need) { return }
  routine.needs.push(start.goal.need)
  for entrance in copy routine.entrances { @link_entrance(entrance, start) }
}

// Finds where a routine can return from, and asks there for what's needed.
fn Tracer.explore(edit self, start: u16, at_return: ReturnNeed) {
  at_ret = Goal { need: at_return.need, at_return }
  if not @explored.has(at_return) { @effort.spend(:address_set) }
  var pending: List<u16> = [start]
  while pending.pop() is some(address) {
    if not @explored.get_or_insert(at_return, BitSet()).add(address) { continue }
    @effort.spend(:explore)
    instruction = @code.instructions[address] else continue
    if instruction.continues() { pending.push(address +% instruction.size()) }
    match instruction {
      :branch(_, target) | :jump(target) => pending.push(target)
      :ret => @ask(Question { address, goal: at_ret })

      :jump_indirect(_) => @explore_jump(address, at_return)
      else => {}
    }
  }
}

fn Tracer.explore_jump(edit self, address: u16, at_return: ReturnNeed) {
  @ask(Question { address, goal: Goal { need: nothing, at_return } })
  edit jump = @jumps[address]
  jump.return_needs.push(at_return)
  @effort.spend(:explore, jump.targets.size)
  for target in jump.targets {
    if @code.is_entry[target] {
      @new_onward.push(Onward { jump: address, target, at_return }, edit @effort)
    }
  }
}

// Has the routines that a jump is in go on at a target, now that it's an entry point.
fn Tracer.go_on(edit self, jump: u16, target: u16) {
  for at_return in @jumps[jump].return_needs {
    @new_onward.push(Onward { jump, target, at_return }, edit @effort)
  }
}

// Takes a routine's case on to one of its jump's targets, unless its index selects another.
fn Tracer.cross_jump(edit self, question: Question, answer: Answer, later: Question) {
  @effort.spend(:cross_jump)

  // The run already returns with nothing known, which stands for every value.
  if question.goal.need != nothing and @may_go_anywhere(question.address) { return }
  case = answer.case.after_jump(question.goal.need)
  if @target_of(question.address, case) is some(target) and target != later.address { return }
  @add(later, Answer { ..answer, case })
}

// Such a jump may go to code that changes anything, and then returns.
fn Tracer.may_go_anywhere(edit self, address: u16) -> Bool {
  @jumps[address].is_open or not @constants.is_safe_from_pointers(address)
}

// Takes a case past a call, or has the routine run with it if the two are involved.
fn Tracer.cross_call(edit self, question: Question, answer: Answer, later: Question) {
  (from, need) = (question.address, question.goal.need)
  instruction = @instruction_at(from)
  :call(routine) = instruction else panic("only a call is linked to its return")
  case = @loop_rules.entering(from, instruction, need, answer.case, edit @stale)
  at_return = @need_inside(routine, later)
  if case.past(@footprints.at(routine), at_return.need) is some(past) {
    return @return_to(later, Answer { ..answer, case: past })
  }

  goal = Goal { need: need.with_vector(at_return.need.vector), at_return }
  caller = Caller { answer: Answer { ..answer, case }, later }
  @new_calls.push((Question { address: routine, goal }, caller), edit @effort)
}

fn Tracer.run_routine(edit self, start: Question, caller: Caller) {
  case = caller.answer.case.without_vector()
  if not @runs.has((start, :case(case)))
      and @runs.position((start, :call(caller.for_any_index()))) is some(shared_run) {
    return @add(start, Answer { case, run: u32(shared_run) })
  }

  run = u32(@runs.position_or_insert((start, :case(case)), Run {}))
  @runs.value_at(run).callers.push(caller)
  @effort.spend(:caller)
  @add(start, Answer { case, run })
  if @runs.value_at(run).has_wrapped { @note_wrap_in_calls([caller]) }
  for i in 0..@runs.value_at(run).results.size {
    @resume(caller, start.goal.need, @runs.value_at(run).results.key_at(i))
  }
}

fn Tracer.finish_run(edit self, run: u32, result: Case) {
  if not @runs.value_at(run).results.add(result) { return }
  @effort.spend(:run_result)
  start = @runs.key_at(run).0
  if @runs.value_at(run).results.size == many_results {
    first = @runs.value_at(run).callers[0].for_any_index()
    _ = @runs.position_or_insert((start, :call(first)), Run { callers: [first] })
  }

  for i in 0..@runs.value_at(run).callers.size {
    @resume(@runs.value_at(run).callers[i], start.goal.need, result)
  }
}

// A vector's byte that was needed at the routine's start is one that this run left alone.
fn Tracer.resume(edit self, caller: Caller, at_start: Need, result: Case) {
  var case = result
  if at_start.low { case.low.value = caller.answer.case.low.value }
  if at_start.high { case.high.value = caller.answer.case.high.value }
  @return_to(caller.later, Answer { ..caller.answer, case })
}

fn Tracer.return_to(edit self, later: Question, answer: Answer) {
  case = @loop_rules.returning(later.address -% call_size, answer.case)
  @add(later, Answer { ..answer, case })
}
