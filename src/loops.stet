// Finds the loops that a register's value can go round. That's narrower than the code's loops: a
// main loop that loads its index afresh each time isn't one for the index.
import graph { Graph }
import ./a8
import ./footprints { Footprints, Parts }
import ./needs { Register }
import ./program { Node }

// Loops that a value can pass between, both ways, count as one. So do nested ones.
pub data Loop {
  number: u32,
  changed: Parts = Parts {},    // by any of its instructions
  changes_value: Bool = false,  // the one that goes round
}

pub type Loops { numbers: List<u32?>, all: List<Loop> = [] }

// Numbers a register at an address, or at a position in a list of nodes.
fn place_of(position: Size, register: Register) -> Int { 2 * position + Int(register) }

pub fn Loops.new() -> Loops { Loops { numbers: List.filled(2 * a8.memory_size, none) } }

// The loop that can bring a register's value back to this instruction, changed or not.
pub fn Loops.at(self, address: u16, register: Register) -> Loop? {
  @all[try @numbers[place_of(address, register)]]
}

// Has an edge for each way that a value can get from one of the nodes to the next.
fn value_graph(footprints: Footprints, nodes: [Node]) -> Graph {
  positions = Map.of_pairs(List.filled_by(nodes.size, i => (nodes[i].address, i)))
  var values = Graph()
  for node in nodes {
    next = if node.next() is some(address) { positions.get(address) } else { none }
    target = if node.target() is some(address) { positions.get(address) } else { none }
    for from in Register.all {
      if target is some(position) { values.add(place_of(position, from)) }
      if next is some(position) and node.instruction is some(instruction) {
        reached = footprints.spread_across(instruction).of(from)
        for to in Register.all {
          if reached.has(to) { values.add(place_of(position, to)) }
        }
      }

      values.end_node()
    }
  }

  values
}

// Takes the nodes that have just been added to the map. No earlier one can be in a loop with them.
pub fn Loops.add(edit self, footprints: Footprints, nodes: [Node]) {
  var numbers = Map<Int, u32>()
  for place, cycle in value_graph(footprints, nodes).cycles() {
    root = cycle else continue
    (node, register) = (nodes[place / 2], Register.all[place % 2])
    number = numbers.get_or_insert(root, u32(@all.size))
    if number == @all.size { @all.push(Loop { number }) }
    @numbers[place_of(node.address, register)] = number

    instruction = node.instruction else panic("only a translated instruction leads anywhere")
    changed = footprints.changed_by(instruction)
    edit found = @all[number]
    found.changed = found.changed.union(changed)
    if changed.has(register) { found.changes_value = true }
  }
}

// Whether a register is stepped here by a loop that goes on changing the other one too.
pub fn Loops.keeps_count(self, address: u16, register: Register) -> Bool {
  own = @at(address, register) else return false
  others = @at(address, register.other()) else return false
  own.changes_value and own.changed.has(register.other()) and others.changes_value
}
