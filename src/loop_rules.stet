// Says what a case forgets in a loop. The *index* is the register that selects a jump's target. The
// other one may be a *count* of the loop's rounds, or a *copy* that can still narrow the index.
//
// There's a rule for each, and README.md and NOTES.md give them in a user's words:
// - An index that a loop can wrap loses its limit, unless the loop never forks: `runs_away`.
// - A copy is forgotten once a loop that forks has stepped it or the index: `forgets_copy`.
// - A count is followed until it's over, unless it's too long: `leaving`.
import ./a8 { Instruction }
import ./cases { Case }
import ./footprints { Footprints }
import ./loops { Loops }
import ./needs { A8Register, Need, Role }
import ./program { Node }

// What's been seen of a loop so far. `wraps` is the addresses where it can wrap an index.
type Course { has_fork: Bool = false, wraps: Set<u16> = Set() }

pub type LoopRules {
  loops: Loops = Loops(),
  courses: Map<u32, Course> = Map(),  // by the loop's number
}

pub fn LoopRules.new() -> LoopRules { LoopRules {} }

// Takes the nodes that have just been added to the map.
pub fn LoopRules.add(edit self, footprints: Footprints, nodes: [Node]) {
  @loops.add(footprints, nodes)
}

// Whether a loop carries the index round, past this address.
pub fn LoopRules.carries_index(self, address: u16, need: Need) -> Bool {
  A8Register.all.any(register => {
    need.role(register) is :index and @loops.at(address, register) is not none
  })
}

// What's needed before an instruction, with the count of any loop that's changing the index. This
// and `entering` are inline, since most instructions are in no loop and needn't pay for a call.
pub inline fn LoopRules.need_before(
  self,
  address: u16,
  instruction: Instruction,
  later: Need,
) -> Need {
  var need = later.before(instruction)
  if not @loops.has(address) { return need }
  for register in A8Register.all {
    if need.role(register.other()).is_essential and @loops.keeps_count(address, register) {
      need.add(register, :count)
    }
  }

  need
}

// The case that goes into an instruction, where `need` is for before it.
pub inline fn LoopRules.entering(
  edit self,
  address: u16,
  instruction: Instruction,
  need: Need,
  take case: Case,
  edit stale: Set<u16>,
) -> Case {
  if not @loops.has(address) { return case }
  forks = case.may_fork(instruction)
  if forks { @note_fork(address, need, case, edit stale) }
  for register in A8Register.all {
    role = need.role(register)
    match role {
      :index => if @runs_away(address, register) { case = case.with_runaway(register, need) }
      :unneeded | :count => if forgets_copy(@drift(address, need, register), role, forks) {
        case = case.without(register)
      }
      :vector_byte => {}
    }
  }

  case
}

// The case that comes out of an instruction, where `need` is for before it and `later` for after.
pub fn LoopRules.leaving(
  self,
  address: u16,
  instruction: Instruction,
  need: Need,
  later: Need,
  take case: Case,
) -> Case {
  for register in A8Register.all {
    if need.role(register) is not :count { continue }
    if is_count_over(case, register, instruction, later)
        or @is_count_too_long(address, case, register) {
      case = case.without(register)
    }
  }

  case
}

// The case after a call. An index that the routine left alone is as limited as it was.
pub fn LoopRules.returning(self, call: u16, case: Case) -> Case {
  if A8Register.all.any(register => @runs_away(call, register)) { case.confirmed() } else { case }
}

// An index is worked out exactly, so a loop that may go round any number of times would give it
// every value of a byte, and call that a limit. That's found out when it wraps. A loop that never
// forks only goes round as often as the old machine would, so it may wrap.
fn LoopRules.runs_away(self, address: u16, register: A8Register) -> Bool {
  found = @loops.at(address, register) else return false
  course = @courses.get(found.number) else return false
  course.has_fork and course.wraps.has(address)
}

// Notes that a case may go on in more than one way. Adds to `stale` where an index now runs away.
pub fn LoopRules.note_fork(edit self, address: u16, need: Need, case: Case, edit stale: Set<u16>) {
  for register in A8Register.all {
    if need.role(register) is not :index or not case.byte(register).kind.is_known { continue }
    found = @loops.at(address, register) else continue
    edit course = @courses.get_or_insert(found.number, Course {})
    if not replace(edit course.has_fork, true) { stale.add_all(course.wraps) }
  }
}

// Notes that an instruction or a call can wrap the register, and adds it to `stale` if that's now
// a runaway.
pub fn LoopRules.note_wrap(edit self, address: u16, register: A8Register, edit stale: Set<u16>) {
  found = @loops.at(address, register) else return
  edit course = @courses.get_or_insert(found.number, Course {})
  if course.wraps.add(address) and course.has_fork { stale.add(address) }
}

// How a loop moves a copy and the index apart. A delay steps the copy by ones, to a single end.
type Drift = keeps_up | steps_index | steps_copy | delay

fn LoopRules.drift(self, address: u16, need: Need, register: A8Register) -> Drift {
  own = @loops.at(address, register) else return :keeps_up

  // The loop may make the vector afresh each time round.
  if need.vector is not none and own.changed.vectors { return :keeps_up }

  if need.role(register.other()).is_essential and own.changed.has(register.other()) {
    // It may make the index afresh too, or count its steps in this register.
    is_afresh = not @loops.moves_other(address, register)
    return if is_afresh or @loops.keeps_count(address, register) { :keeps_up } else { :steps_index }
  }

  if own.is_delay { :delay } else if own.changes_value { :steps_copy } else { :keeps_up }
}

// Once the two have drifted apart, a fork would make a case for each pair of their values. A delay
// tells nothing about the index, so it's only followed for a register that's needed as a count.
table forgets_copy(drift: Drift, role: Role, forks: Bool) -> Bool {
  :keeps_up | _         | _    => false
  _         | _         | true => true
  :delay    | :unneeded | _    => true
  _         | _         | _    => false
}

// A count that isn't a constant is a copy of the index. That may still narrow it after the loop,
// unless the loop could have ended at any count.
fn is_count_over(case: Case, count: A8Register, instruction: Instruction, later: Need) -> Bool {
  later.role(count) is :unneeded
    and (case.byte(count).kind is :constant or case.may_fork(instruction))
}

// An index that isn't limited yet has 256 cases in each round, so it's only followed for as many as
// it takes to shift all of its bits.
const few_rounds = 8

// Whether a constant count isn't worth a set of cases for each round that's left.
fn LoopRules.is_count_too_long(self, address: u16, case: Case, count: A8Register) -> Bool {
  (left, index) = (case.byte(count), case.byte(count.other()))
  if left.kind is not :constant or not @loops.keeps_count(address, count) { return false }
  is_short = min(left.value, 0 -% left.value) <= few_rounds
  not (index.kind.is_limited or (index.kind.is_known and is_short))
}
