// Works out where each indirect jump can go, and keeps that up to date as entry points are added.
//
// It works in two directions. What a jump needs is traced back through the code, to where nothing
// is needed or nothing is known. Cases start there, and are carried forward for as long as they're
// needed. So code that no jump depends on costs nothing, and jumps share the work on what they have
// in common. New code only ever adds needs and cases, so none of the work has to be undone.
import ./a8 { Instruction, Place }
import ./cases { Case, blank }
import ./code_map { CodeMap, Edge }
import ./constants { Constants }
import ./findings { Findings }
import ./needs { Need, flow_of, nothing }
import ./program { Program }

type Jump {
  place: Place,
  need: Need = nothing,
  is_open: Bool = false,
  targets: Set<u16> = Set(),
  reported: Size = 0,  // how many of the targets `trace` has returned
}

// A need before the instruction at an address.
data Question { address: u16, need: Need }

pub type Tracer {
  pub readonly code: CodeMap,
  constants: Constants,
  findings: Findings<Need, Case> = Findings(),
  jumps: Map<u16, Jump> = Map(),
  changed_jumps: Set<u16> = Set(),

  // The later questions that each one is asked for, apart from any that have just the same need.
  links: Map<Question, List<Question>> = Map(),

  new_questions: List<Question> = [],
  new_cases: List<(Question, Case)> = [],
  stale: Set<u16> = Set(),  // new jumps, and instructions that read what isn't constant after all
}

pub fn Tracer.new(image: a8.Image, program: Program) -> Tracer {
  Tracer { code: CodeMap(program), constants: Constants(image) }
}

pub fn Tracer.add_entry(edit self, entry: u16) {
  for need in @findings.questions(entry) { @add_case(Question { address: entry, need }, blank) }
  growth = @code.add_entry(entry)
  for edge in growth.joins {
    for need in @findings.questions(edge.to) { @cross_back(edge, need) }
  }

  for node in growth.nodes {
    if node.instruction is some(:write(_, place)) { @stale.extend(@constants.add_write(place)) }
    if node.instruction is some(:jump_indirect(place)) {
      @jumps[node.address] = Jump { place }
      @stale.add(node.address)
    }
  }
}

// Returns the targets that settled jumps have gained since the last call.
pub fn Tracer.trace(edit self) -> List<u16> {
  for address in replace(edit @stale, Set()) {
    if @jumps.has(address) { @aim(address) }
    for need in @findings.questions(address) {
      for case in @findings.answers(address, need) {
        @new_cases.push((Question { address, need }, case))
      }
    }
  }

  while @new_questions.pop() is some(question) { @trace_back(question) }
  while @new_cases.pop() is some((question, case)) { @carry_forward(question, case) }

  var found = List<u16>()
  for address in replace(edit @changed_jumps, Set()) {
    edit jump = @jumps[address]
    if jump.is_open { continue }
    for i in jump.reported..jump.targets.size { found.push(jump.targets.key_at(i)) }
    jump.reported = jump.targets.size
  }

  found
}

// Returns none if the jump is open.
pub fn Tracer.targets(self, address: u16) -> List<u16>? {
  jump = @jumps[address]
  if jump.is_open { none } else { jump.targets.keys().sorted() }
}

// Returns whether the question is new.
fn Tracer.ask(edit self, question: Question) -> ignorable Bool {
  is_new = @findings.ask(question.address, question.need)
  if is_new { @new_questions.push(question) }
  is_new
}

fn Tracer.add_case(edit self, question: Question, case: Case) {
  if @findings.add(question.address, question.need, case) { @new_cases.push((question, case)) }
}

fn Tracer.instruction_at(self, address: u16) -> Instruction {
  @code.instructions[address] else panic("only a translated instruction leads anywhere")
}

fn Tracer.trace_back(edit self, question: Question) {
  Question { address, need } = question
  if need == nothing or @code.is_entry[address] { @add_case(question, blank) }
  for i in 0..@code.edges_into[address].size { @cross_back(@code.edges_into[address][i], need) }
}

// Asks for what's needed at the start of an edge, if this is needed at its end.
fn Tracer.cross_back(edit self, edge: Edge, need: Need) {
  if need == nothing { return }
  later = Question { address: edge.to, need }
  if edge.way is :returning { return @add_case(later, blank) }

  earlier = Question { address: edge.from, need: need.before(@instruction_at(edge.from)) }
  if earlier.need != need { @links.get_or_insert(earlier, []).push(later) }
  if @ask(earlier) { return }
  for case in @findings.answers(earlier.address, earlier.need) {
    if case.split(earlier.need) is none { @cross(earlier.address, case, later) }
  }
}

fn Tracer.carry_forward(edit self, question: Question, case: Case) {
  Question { address, need } = question
  if case.split(need) is some(parts) {
    for part in parts { @add_case(question, part) }
    return
  }

  instruction = @instruction_at(address)
  if instruction is :jump_indirect(_) { return @arrive(question, case) }
  if need.before(instruction) == need {
    if instruction.continues() and instruction is not :call(_) {
      @cross(address, case, Question { address: address +% instruction.size(), need })
    }

    if instruction.target() is some(target) {
      @cross(address, case, Question { address: target, need })
    }
  }

  for i in 0..(@links.get(question)?.size else 0) { @cross(address, case, @links[question][i]) }
}

// Takes a case through the instruction at `from`, if that can lead it to the later question.
fn Tracer.cross(edit self, from: u16, case: Case, later: Question) {
  instruction = @instruction_at(from)
  if instruction is :branch(condition, target) and case.takes(condition) is some(is_taken) {
    if later.address != if is_taken { target } else { from +% instruction.size() } { return }
  }

  operand = @operand(from, instruction, case, later.need)
  @add_case(later, case.after(instruction, operand, later.need))
}

// The byte that an instruction reads, if it's a constant.
fn Tracer.operand(edit self, reader: u16, instruction: Instruction, case: Case, need: Need) -> u8? {
  :compute(operation, source) = instruction else return none
  match source {
    :immediate(value) => value
    :memory(place) => {
      // What's added, masked or compared has to be the same for each value of the index.
      x = if operation is :load_a | :load_x or case.x.kind is :constant {
        case.x.known()
      } else {
        none
      }

      value = try @constants.byte(try @constants.address_of(place, x, reader), reader)
      is_for_vector = flow_of(instruction).to is some(to) and need.role(to) is :vector_byte
      if is_for_vector or @constants.is_safe_from_pointers(reader) { value } else { none }
    }
  }
}

// Asks for what a jump needs, which for a vector depends on which of its bytes are constant.
fn Tracer.aim(edit self, address: u16) {
  place = @jumps[address].place
  var need = Need { x: :index }
  if place.mode is :direct {
    low = @constants.byte(place.address, address) is none
    high = @constants.byte(place.address +% 1, address) is none
    need = Need { low, high, vector: if low or high { place.address } else { 0 } }
  }

  if @ask(Question { address, need }) {
    @jumps[address] = Jump { place, need, is_open: @jumps[address].is_open }
  }
}

fn Tracer.target_of(edit self, address: u16, case: Case) -> u16? {
  Jump { place, need, .. } = @jumps[address]
  word = try @constants.address_of(place, case.x.if_limited(), address)
  low = try if need.low { case.low.if_limited() } else { @constants.byte(word, address) }
  high = try if need.high { case.high.if_limited() } else { @constants.byte(word +% 1, address) }
  u16(low) | (u16(high) << 8)
}

fn Tracer.arrive(edit self, question: Question, case: Case) {
  Question { address, need } = question
  if @jumps[address].is_open or need != @jumps[address].need { return }
  match @target_of(address, case) {
    some(target) => if @jumps[address].targets.add(target) { @changed_jumps.add(address) }
    none => @jumps[address].is_open = true
  }
}
