// Finds the loops that a register's value can go round. That's narrower than the code's loops: a
// main loop that loads its index afresh each time isn't one for the index.
import graph { Graph }
import ./a8 { Instruction }
import ./flags { flags_set, no_flags }
import ./footprints { Footprints, Parts }
import ./needs { A8Register, flow_of }
import ./program { Node }

// Loops that a value can pass between, both ways, count as one. So do nested ones.
pub data Loop {
  number: u32,
  changed: Parts,       // by any of its instructions
  changes_value: Bool,  // the one that goes round
  is_tested: Bool,      // whether a flag that it sets is read
  is_delay: Bool,       // it counts by ones to a single end, so it comes to the same from any start
}

pub type Loops { numbers: List<u32?>, all: List<Loop> = [] }

// Numbers a register at an address, or at a position in a list of nodes.
fn place_of(position: Size, register: A8Register) -> Int { 2 * position + Int(register) }

pub fn Loops.new() -> Loops { Loops { numbers: List.filled(2 * a8.memory_size, none) } }

// The loop that can bring a register's value back to this instruction, changed or not.
pub fn Loops.at(self, address: u16, register: A8Register) -> Loop? {
  @all[try @numbers[place_of(address, register)]]
}

pub fn Loops.has(self, address: u16) -> Bool {
  @numbers[place_of(address, :a)] is not none or @numbers[place_of(address, :x)] is not none
}

// Has an edge for each way that a value can get from one of the nodes to the next.
fn value_graph(footprints: Footprints, nodes: [Node]) -> Graph {
  positions = Map.of_pairs(List.filled_by(nodes.size, i => (nodes[i].address, i)))
  var values = Graph()
  for node in nodes {
    next = if node.next() is some(address) { positions.get(address) } else { none }
    target = if node.target() is some(address) { positions.get(address) } else { none }
    for from in A8Register.all {
      if target is some(position) { values.add(place_of(position, from)) }
      if next is some(position) and node.instruction is some(instruction) {
        reached = footprints.spread_across(instruction).of(from)
        for to in A8Register.all {
          if reached.has(to) { values.add(place_of(position, to)) }
        }
      }

      values.end_node()
    }
  }

  values
}

fn is_step_of_one(instruction: Instruction) -> Bool {
  instruction is :implied(:increment_x | :decrement_x) | :compute(:add | :subtract, :immediate(1))
}

// An instruction in a loop, and the register that the value is in before it.
data Member { node: Node, register: A8Register }

// Whether the instruction works on the value, and sets a flag that something goes on to read.
fn Member.tests_value(self, footprints: Footprints, instruction: Instruction) -> Bool {
  if instruction is :call(routine) { return footprints.at(routine).used.has(@register) }
  next = @node.next() else return false
  flow_of(instruction).from == @register
    and flags_set(instruction).intersection(footprints.at(next).used.flags) != no_flags
}

fn loop_of(footprints: Footprints, members: [Member], number: u32) -> Loop {
  var changed = Parts {}, steps = List<Instruction>(), branches = List<a8.Flag>(), is_tested = false
  for member in members {
    instruction = member.node.instruction else panic("only a translated instruction leads anywhere")
    changed = changed.union(footprints.changed_by(instruction))
    if footprints.changed_by(instruction).has(member.register) { steps.push(instruction) }
    if instruction is :branch(condition, _) { branches.push(condition.flag) }
    if member.tests_value(footprints, instruction) { is_tested = true }
  }

  is_delay = steps is [step] and is_step_of_one(step) and branches is [:zero]
  Loop { number, changed, changes_value: not steps.is_empty(), is_tested, is_delay }
}

// Takes the nodes that have just been added to the map. No earlier one can be in a loop with them.
pub fn Loops.add(edit self, footprints: Footprints, nodes: [Node]) {
  var found = Map<Int, List<Member>>()
  for place, cycle in value_graph(footprints, nodes).cycles() {
    position = found.position_or_insert(cycle else continue, [])
    member = Member { node: nodes[place / 2], register: A8Register.all[place % 2] }
    found.value_at(position).push(member)
    @numbers[place_of(member.node.address, member.register)] = u32(@all.size + position)
  }

  for _, members in found { @all.push(loop_of(footprints, members, u32(@all.size))) }
}

// Whether this register goes round a loop here that keeps changing the other one.
pub fn Loops.moves_other(self, address: u16, register: A8Register) -> Bool {
  @at(address, register)?.changed.has(register.other()) == true
    and @at(address, register.other())?.changes_value == true
}

// Whether this register is the count of such a loop, which steps it and tests it.
pub fn Loops.keeps_count(self, address: u16, register: A8Register) -> Bool {
  own = @at(address, register) else return false
  own.changes_value and own.is_tested and @moves_other(address, register)
}
