// Works out which of the new machine's registers may be read before they're set, at each place in
// its code. The fast machine doesn't bother to calculate the others.
import ./address_table
import ./r32 { Instruction, Operand, Register }

// A bit for each register.
pub type RegisterSet = u16

const all_registers: RegisterSet = 0xffff

pub fn only(register: Register) -> RegisterSet { u16(1) << register }

fn read_by(operand: Operand) -> RegisterSet {
  if operand is :register(register) { only(register) } else { 0 }
}

// The registers that some code reads before it sets them, and those that it sets.
data Usage { read: RegisterSet = 0, set: RegisterSet = 0 }

fn Usage.live_before(self, after: RegisterSet) -> RegisterSet { @read | (after & ~@set) }

fn usage_of(instruction: Instruction) -> Usage {
  match instruction {
    :compute(_, to, left, right) => Usage { read: only(left) | read_by(right), set: only(to) }
    :set(to, test) => Usage { read: only(test.left) | read_by(test.right), set: only(to) }
    :access(:store_byte, value, base, offset) => Usage {
      read: only(value) | only(base) | read_by(offset),
    }
    :access(_, to, base, offset) => Usage { read: only(base) | read_by(offset), set: only(to) }
    :transfer(:branch(test), _) => Usage { read: only(test.left) | read_by(test.right) }
    :transfer(:jump | :call, _) | :ret => Usage {}
    :input(register) => Usage { set: only(register) }
    :jump_to(register) | :output(register) | :trap(_, register) => Usage { read: only(register) }
  }
}

// Where a run of plain instructions leads.
type Ending =
  | stops
  | goes_to(Int)
  | branches(target: Int, next: Int)
  | calls(target: Int, next: Int)
  | returns
  | goes_anywhere

// A run also ends with its page. Otherwise, many jumps into a long one would each scan it all.
const page_size = 256

fn scan_run(code: [u8], start: Int) -> (Usage, Ending) {
  var usage = Usage {}, at = start
  while at / page_size == start / page_size {
    (instruction, size) = r32.decode_at(code, at) else return (usage, :stops)
    own = usage_of(instruction)
    usage = Usage { read: usage.live_before(own.read), set: usage.set | own.set }
    match instruction {
      :transfer(:jump, distance) => return (usage, :goes_to(at + distance))
      :transfer(:branch(_), distance) => return (usage, :branches(at + distance, at + size))
      :transfer(:call, distance) => return (usage, :calls(at + distance, at + size))
      :ret => return (usage, :returns)
      :jump_to(_) => return (usage, :goes_anywhere)
      :trap(_, _) => return (usage, :stops)
      :compute(_, _, _, _) | :set(_, _) | :access(_, _, _, _) | :input(_) | :output(_) => at += size
    }
  }

  (usage, :goes_to(at))
}

// There's a vertex for each run. The edges that lead to it are a linked list.
data Vertex { start: Int, usage: Usage = Usage {}, last_edge: u32? = none }
data Edge { from: u32, earlier: u32? }

// The first vertex isn't a run. Every return leads to it, and it leads to what follows every call.
const after_any_call: u32 = 0

type Graph {
  vertex_at: Map<Int, u32> = Map(),
  vertices: List<Vertex> = [Vertex { start: 0 }],
  edges: List<Edge> = [],
}

fn Graph.find_or_add(edit self, start: Int) -> u32 {
  vertex: u32 = @vertex_at.get_or_insert(start, u32(@vertices.size))
  if vertex == @vertices.size { @vertices.push(Vertex { start }) }
  vertex
}

fn Graph.connect(edit self, from: u32, to: u32) {
  @edges.push(Edge { from, earlier: @vertices[to].last_edge })
  @vertices[to].last_edge = u32(@edges.size - 1)
}

fn Graph.lead_to(edit self, from: u32, start: Int) { @connect(from, @find_or_add(start)) }

// Returns none if the code has an indirect jump other than the address table's.
fn graph_of(code: [u8], boot: Size) -> Graph? {
  var graph = Graph {}
  first = graph.find_or_add(boot)
  var next = first
  if address_table.read_targets(code, boot) is some(targets) {
    graph.vertices[first].usage = Usage {
      read: only(address_table.address_register),
      set: only(address_table.row_register) | only(address_table.key_register),
    }

    for target in targets { graph.lead_to(first, target) }
    next += 1
  }

  while next < graph.vertices.size {
    (usage, ending) = scan_run(code, graph.vertices[next].start)
    graph.vertices[next].usage = usage
    match ending {
      :stops => {}
      :goes_to(target) => graph.lead_to(next, target)
      :branches(target, after) => {
        graph.lead_to(next, target)
        graph.lead_to(next, after)
      }
      :calls(target, after) => {
        graph.lead_to(next, target)
        graph.lead_to(after_any_call, after)
      }
      :returns => graph.connect(next, after_any_call)
      :goes_anywhere => return none
    }

    next += 1
  }

  graph
}

// A set only ever gains registers, so each changes at most sixteen times.
fn Graph.find_live(self) -> List<RegisterSet> {
  var live = @vertices.map(vertex => vertex.usage.read)
  var pending = List.filled_by(@vertices.size, index => u32(index))
  while pending.pop() is some(vertex) {
    var next = @vertices[vertex].last_edge
    while next is some(index) {
      Edge { from, earlier } = @edges[index]
      wider = live[from] | @vertices[from].usage.live_before(live[vertex])
      if wider != live[from] { pending.push(from) }
      live[from] = wider
      next = earlier
    }
  }

  live
}

pub type LiveRegisters { vertex_at: Map<Int, u32>, live: List<RegisterSet> }

// The answers hold for a machine that booted at `boot`.
pub fn LiveRegisters.new(code: [u8], boot: Size) -> LiveRegisters {
  var graph = graph_of(code, boot)
    else return LiveRegisters { vertex_at: Map(), live: [all_registers] }
  live = graph.find_live()
  LiveRegisters { vertex_at: take graph.vertex_at, live }
}

fn LiveRegisters.at_run(self, start: Int) -> RegisterSet {
  @live[@vertex_at.get(start) else return all_registers]
}

pub fn LiveRegisters.at(self, code: [u8], counter: Int) -> RegisterSet {
  if @vertex_at.get(counter) is some(vertex) { return @live[vertex] }
  (usage, ending) = scan_run(code, counter)
  usage.live_before(match ending {
    :stops => 0
    :goes_to(target) | :calls(target, _) => @at_run(target)
    :branches(target, next) => @at_run(target) | @at_run(next)
    :returns => @live[after_any_call]
    :goes_anywhere => all_registers
  })
}
