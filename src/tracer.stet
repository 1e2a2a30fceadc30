// Works out where each indirect jump can go, and keeps that up to date as entry points are added.
//
// It works in two directions. What a jump needs is traced back through the code, to where nothing
// is needed or nothing is known. Cases start there, and are carried forward for as long as they're
// needed. So code that no jump depends on costs nothing, and jumps share the work on what they have
// in common. New code only ever adds needs and cases, so none of the work has to be undone.
part tracer_calls, tracer_stages, tracer_wraps

import ./a8 { Instruction, Place }
import ./cases { Case, blank }
import ./code_map { CodeMap, Edge }
import ./constants { Constants }
import ./effort { Effort, Worklist }
import ./findings { Findings }
import ./footprints { Footprints }
import ./loop_rules { LoopRules }
import ./needs { Need, flow_of, nothing }
import ./program { Program }

type Jump {
  place: Place,
  need: Need = nothing,
  is_open: Bool = false,
  targets: Set<u16> = Set(),
  reported: Size = 0,                   // how many of the targets `trace` has returned
  return_needs: List<ReturnNeed> = [],  // of the routines that it's in
}

// `at_return` is none on the way to a jump. On the way through a routine that's called before one,
// it's what's needed when the routine returns.
data Goal { need: Need, at_return: ReturnNeed? = none }

// A goal before the instruction at an address.
data Question { address: u16, goal: Goal }

// Inside a routine, `run` is a position in `runs`, which keeps its callers' cases apart.
data Answer { case: Case, run: u32 = 0 }

// How an answer gets to a later question: through one instruction, which may be the way into a
// call, across a whole call, or from a routine's indirect jump to its target.
type Passage = step | call | jump

data Link { later: Question, passage: Passage }

pub type Tracer {
  pub readonly code: CodeMap,
  pub readonly constants: Constants,
  footprints: Footprints = Footprints(),
  loop_rules: LoopRules = LoopRules(),
  findings: Findings<Goal, Answer> = Findings(),
  jumps: Map<u16, Jump> = Map(),
  changed_jumps: Set<u16> = Set(),

  // The later questions that each one is asked for, apart from steps that keep its goal.
  links: Map<Question, List<Link>> = Map(),
  has_links: BitSet = BitSet(),  // by address, since most have none

  routines: Map<(u16, ReturnNeed), Routine> = Map(),  // by address, and what's needed at the return
  explored: Map<ReturnNeed, BitSet> = Map(),          // their code, by what's needed at the return
  runs: Map<(Question, RunFor), Run> = Map(),         // by how they start

  waiting_jumps: Map<u16, List<u16>> = Map(),  // by a target that isn't an entry point yet
  new_onward: Worklist<Onward> = Worklist(:queued_onward),
  new_questions: Worklist<Question> = Worklist(:queued_question),
  new_answers: Worklist<(Question, Answer)> = Worklist(:queued_answer),
  new_calls: Worklist<(Question, Caller)> = Worklist(:queued_call),
  stale: Set<u16> = Set(),  // new jumps, and instructions whose answers may now go another way

  effort: Effort,
}

pub fn Tracer.new(image: a8.Image, program: Program, effort: Size) -> Tracer {
  Tracer { code: CodeMap(program), constants: Constants(image), effort: Effort(effort) }
}

pub fn Tracer.add_entry(edit self, entry: u16) {
  for goal in @findings.questions(entry, edit @effort) {
    if goal.at_return is none { @add_blank(Question { address: entry, goal }) }
  }

  for jump in @waiting_jumps.swap_remove(entry) else [] {
    @check_effort()
    @go_on(jump, entry)
  }

  growth = @code.add_entry(entry)
  @footprints.add(@code, growth.nodes)
  @loop_rules.add(@footprints, growth.nodes)
  for node in growth.nodes {
    if node.instruction is some(:write(_, place)) { @stale.extend(@constants.add_write(place)) }
    if node.instruction is some(:jump_indirect(place)) {
      @jumps[node.address] = Jump { place }
      @stale.add(node.address)
    }
  }

  // This comes last, since it can explore a new routine, and its jumps.
  for edge in growth.joins {
    for goal in @findings.questions(edge.to, edit @effort) { @cross_back(edge, goal) }
  }
}

// Returns the targets that settled jumps have gained since the last call.
pub fn Tracer.trace(edit self) -> List<u16> {
  while @step() {}

  var found = List<u16>()
  for address in replace(edit @changed_jumps, Set()) {
    edit jump = @jumps[address]
    if jump.is_open { continue }
    for i in jump.reported..jump.targets.size { found.push(jump.targets.key_at(i)) }
    jump.reported = jump.targets.size
  }

  found
}

// Returns none if the jump is open.
pub fn Tracer.targets(self, address: u16) -> List<u16>? {
  jump = @jumps[address]
  if jump.is_open { none } else { jump.targets.keys().sorted() }
}

// Returns whether the question is new.
fn Tracer.ask(edit self, question: Question) -> ignorable Bool {
  @effort.spend(:ask)
  is_new = @findings.ask(question.address, question.goal, edit @effort)
  if is_new { @new_questions.push(question, edit @effort) }
  is_new
}

fn Tracer.add(edit self, question: Question, answer: Answer) {
  @effort.spend(:answer)
  kept = @as_kept(answer)
  if @findings.add(question.address, question.goal, kept, edit @effort) {
    @new_answers.push((question, kept), edit @effort)
  }
}

fn Tracer.add_blank(edit self, question: Question) { @add(question, Answer { case: blank }) }

fn Tracer.reconsider(edit self, address: u16) {
  _ = @stale.swap_remove(address)
  if @jumps.has(address) { @aim(address) }
  for goal in @findings.questions(address, edit @effort) {
    for answer in @findings.answers(address, goal, edit @effort) {
      @effort.spend(:answer)
      @new_answers.push((Question { address, goal }, answer), edit @effort)
    }
  }
}

fn Tracer.instruction_at(self, address: u16) -> Instruction {
  @code.instructions[address] else panic("only a translated instruction leads anywhere")
}

// The blank case stands for every other, so there's no need to look further back.
fn Tracer.starts_blank(self, address: u16, goal: Goal) -> Bool {
  goal.at_return is none and (goal.need == nothing or @code.is_entry[address])
}

fn Tracer.trace_back(edit self, question: Question) {
  Question { address, goal } = question
  if @starts_blank(address, goal) { return @add_blank(question) }
  if goal.at_return is some(at_return) { @add_routine_need(question, at_return) }
  for i in 0..@code.edges_into[address].size { @cross_back(@code.edges_into[address][i], goal) }
}

// Asks for what's needed at the start of an edge, if this is the goal at its end.
fn Tracer.cross_back(edit self, edge: Edge, goal: Goal) {
  if @starts_blank(edge.to, goal) { return }
  later = Question { address: edge.to, goal }
  if @gives_up_on(later) { return }
  instruction = @instruction_at(edge.from)
  if instruction is :call(routine) {
    if edge.way is :returning {
      return @add_entrance(routine, @need_inside(routine, later), :call(later))
    }

    if goal.at_return is not none { return @effort.spend(:skip_call) }
  }

  need = @loop_rules.need_before(edge.from, instruction, goal.need)
  @link(edge.from, need, Link { later, passage: :step })
}

// Asks for what the link needs, and passes on any answers that have been found already.
fn Tracer.link(edit self, from: u16, need: Need, link: Link) {
  if @gives_up_on(link.later) { return }
  earlier = Question { address: from, goal: Goal { ..link.later.goal, need } }
  if link.passage is not :step or need != link.later.goal.need {
    @links.get_or_insert(earlier, []).push(link)
    @has_links.add(from)
    @effort.spend(:link)
  }

  if @ask(earlier) { return }
  for answer in @findings.answers(from, earlier.goal, edit @effort) {
    if answer.case.split(need) is none { @cross(earlier, answer, link) }
  }
}

// Returns whether the answer knows too little of what's needed, and if so adds cases that know
// more.
fn Tracer.split(edit self, question: Question, answer: Answer) -> Bool {
  cases = answer.case.split(question.goal.need) else return false
  @loop_rules.note_fork(question.address, question.goal.need, answer.case, edit @stale)
  for case in cases { @add(question, Answer { ..answer, case }) }
  true
}

// A long survey spends most of its time here, and is measurably slower unless it's inline.
inline fn Tracer.carry_forward(edit self, question: Question, answer: Answer) {
  Question { address, goal } = question
  instruction = @code.instructions[address] else return
  if goal.at_return is none and instruction is :jump_indirect(_) { @arrive(question, answer.case) }
  if goal.at_return is not none and instruction is :ret | :jump_indirect(_) {
    if instruction is :ret {
      @finish_run(answer.run, answer.case)
    } else if @may_go_anywhere(address) {
      @finish_run(answer.run, blank)
    }
  }

  if @loop_rules.need_before(address, instruction, goal.need) == goal.need {
    if instruction.continues() and instruction is not :call(_) {
      @cross_step(question, answer, Question { address: address +% instruction.size(), goal })
    }

    stays_out = instruction is :call(_) and goal.at_return is not none
    if instruction.target() is some(target) and not stays_out {
      @cross_step(question, answer, Question { address: target, goal })
    }
  }

  if not @has_links.has(address) { return }
  position = @links.position(question) else return
  for i in 0..@links.value_at(position).size {
    @cross(question, answer, @links.value_at(position)[i])
  }
}

// Takes an answer on to the link's question, if it can lead there.
fn Tracer.cross(edit self, question: Question, answer: Answer, link: Link) {
  match link.passage {
    :step => @cross_step(question, answer, link.later)
    :call => @cross_call(question, answer, link.later)
    :jump => @cross_jump(question, answer, link.later)
  }
}

// Whether the case decides that a branch goes elsewhere.
fn rules_out(case: Case, from: u16, instruction: Instruction, to: u16) -> Bool {
  :branch(condition, target) = instruction else return false
  is_taken = case.takes(condition) else return false
  to != if is_taken { target } else { from +% instruction.size() }
}

fn Tracer.cross_step(edit self, question: Question, answer: Answer, later: Question) {
  (from, need) = (question.address, question.goal.need)
  instruction = @instruction_at(from)
  case = @loop_rules.entering(from, instruction, need, answer.case, edit @stale)
  if rules_out(case, from, instruction, later.address) { return }
  operand = @operand(from, instruction, case, later.goal.need)
  next = case.after(instruction, operand, later.goal.need)
  if case.wraps(instruction, next) { @note_wrap_by(instruction, question, answer, later) }
  kept = @loop_rules.leaving(from, instruction, need, later.goal.need, next)
  @add(later, Answer { ..answer, case: kept })
}

fn Tracer.constant_byte(edit self, address: u16, reader: u16) -> u8? {
  @constants.byte(address, reader, edit @effort)
}

// The byte that an instruction reads, if it's a constant.
fn Tracer.operand(edit self, reader: u16, instruction: Instruction, case: Case, need: Need) -> u8? {
  :compute(operation, source) = instruction else return none
  match source {
    :immediate(value) => value
    :memory(place) => {
      // What's added, masked or compared has to be the same for each value of the index.
      x = if operation is :load_a | :load_x or case.x.kind is :constant {
        case.x.known()
      } else {
        none
      }

      address = try @constants.address_of(place, x, reader, edit @effort)
      value = try @constant_byte(address, reader)
      is_for_vector = flow_of(instruction).to is some(to) and need.role(to) is :vector_byte
      if is_for_vector or @constants.is_safe_from_pointers(reader) { value } else { none }
    }
  }
}

// Asks for what a jump needs, which for a vector depends on which of its bytes are constant.
fn Tracer.aim(edit self, address: u16) {
  place = @jumps[address].place
  var need = Need { x: :index }
  if place.mode is :direct {
    low = @constant_byte(place.address, address) is none
    high = @constant_byte(place.address +% 1, address) is none
    need = Need { low, high }.with_vector(place.address)
  }

  if @ask(Question { address, goal: Goal { need } }) {
    edit jump = @jumps[address]
    (jump.need, jump.targets, jump.reported) = (need, Set(), 0)
  }
}

fn Tracer.target_of(edit self, address: u16, case: Case) -> u16? {
  Jump { place, need, .. } = @jumps[address]
  word = try @constants.address_of(place, case.x.if_limited(), address, edit @effort)
  low = try if need.low { case.low.if_limited() } else { @constant_byte(word, address) }
  high = try if need.high { case.high.if_limited() } else { @constant_byte(word +% 1, address) }
  u16(low) | (u16(high) << 8)
}

fn Tracer.arrive(edit self, question: Question, case: Case) {
  Question { address, goal } = question
  if @jumps[address].is_open or goal.need != @jumps[address].need { return }
  match @target_of(address, case) {
    some(target) => if @jumps[address].targets.add(target) {
      @effort.spend(:target)
      @changed_jumps.add(address)
      if @code.is_entry[target] {
        @go_on(address, target)
      } else {
        @waiting_jumps.get_or_insert(target, []).push(address)
      }
    }
    none => {
      @jumps[address].is_open = true
      @stale.add(address)
    }
  }
}
