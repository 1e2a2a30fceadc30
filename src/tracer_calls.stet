// Takes needs and cases through a call. A routine is run once for each case that it's called with,
// and what comes out goes back only to the calls that had that case. So an index that's held across
// one call doesn't mix with what other callers have.
part of tracer

import bitset { BitSet }

// What may be needed at a routine's start, and the questions after the calls that need it.
type Routine { needs: List<Need>, returns_to: List<Question> = [] }

data Caller { answer: Answer, later: Question }

type Run { results: Set<Case> = Set(), callers: List<Caller> = [] }

const call_size = a8.Instruction.call(0).size()

fn Tracer.link_call(edit self, need: Need, later: Question) {
  @link(later.address -% call_size, need, Link { later, way: :returning })
}

fn Tracer.add_caller(edit self, address: u16, later: Question) {
  key = (address, later.goal.need)
  if not @routines.has(key) {
    // Its code may have been traced already, as a part of another routine.
    goals = @findings.questions(address).filter(goal => goal.at_return == later.goal.need)
    @routines[key] = Routine { needs: goals.map(goal => goal.need) }
    @explore(address, later.goal.need)
  }

  @routines[key].returns_to.push(later)
  for need in copy @routines[key].needs { @link_call(need, later) }
}

fn Tracer.add_routine_need(edit self, address: u16, at_return: Need, need: Need) {
  edit routine = @routines.get((address, at_return)) else return
  if routine.needs.has(need) { return }
  routine.needs.push(need)
  for later in copy routine.returns_to { @link_call(need, later) }
}

// Finds where a routine can return from, and asks there for what's needed.
fn Tracer.explore(edit self, start: u16, at_return: Need) {
  var pending: List<u16> = [start]
  while pending.pop() is some(address) {
    if not @explored.get_or_insert(at_return, BitSet()).add(address) { continue }
    instruction = @code.instructions[address] else continue
    if instruction.continues() { pending.push(address +% instruction.size()) }
    match instruction {
      :branch(_, target) | :jump(target) => pending.push(target)
      :ret => @ask(Question { address, goal: Goal { need: at_return, at_return } })

      // Where it goes may change anything, and then return.
      :jump_indirect(_) => @ask(Question { address, goal: Goal { need: nothing, at_return } })
      else => {}
    }
  }
}

fn Tracer.run_routine(edit self, start: Question, caller: Caller) {
  case = caller.answer.case.without_vector()
  run = u32(@runs.position_or_insert((start, case), Run {}))
  @runs.value_at(run).callers.push(caller)
  @add(start, Answer { case, run })
  for i in 0..@runs.value_at(run).results.size {
    @resume(caller, start.goal.need, @runs.value_at(run).results.key_at(i))
  }
}

fn Tracer.finish_run(edit self, run: u32, result: Case) {
  if not @runs.value_at(run).results.add(result) { return }
  need = @runs.key_at(run).0.goal.need
  for i in 0..@runs.value_at(run).callers.size {
    @resume(@runs.value_at(run).callers[i], need, result)
  }
}

// A vector's byte that was needed at the routine's start is one that this run left alone.
fn Tracer.resume(edit self, caller: Caller, at_start: Need, result: Case) {
  var case = result
  if at_start.low { case.low.value = caller.answer.case.low.value }
  if at_start.high { case.high.value = caller.answer.case.high.value }
  @add(caller.later, Answer { ..caller.answer, case })
}
