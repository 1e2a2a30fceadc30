// Proves that a flag is wanted wherever some path goes on to read it, however deep its calls go.
part of liveness

import ./paths { Path, Visit }

// Whether the edge leads to the vertex of the instruction at this address.
spec fn is_vertex_of(program: Program, edge: Int, address: u16) -> Bool {
  0 <= edge < program.nodes.size and program.nodes[edge].address == address
}

spec fn Vertex.is_for(self, program: Program, node: Node) -> Bool {
  instruction = node.instruction else return true
  @own.read == flags.flags_read(instruction)
    and @own.returned == flags.flags_set(instruction).complement()
    and @is_call == (instruction is :call(_))
    and @is_return == (instruction is :ret)
    and (if node.next() is some(next) { is_vertex_of(program, @next, next) })
    and (if instruction.target() is some(target) { is_vertex_of(program, @target, target) })
    and (if instruction is :jump_indirect(_) { @target == program.nodes.size })
}

spec fn Vertex.is_link_for(self, program: Program, row: Int) -> Bool {
  0 <= row < program.entries.size
    and @own == at_return
    and not @is_call
    and not @is_return
    and @next == program.nodes.size + row + 1
    and is_vertex_of(program, @target, program.entries[row])
}

spec fn has_all_edges(graph: [Vertex]) -> Bool {
  every vertex in graph { vertex.next < graph.size and vertex.target < graph.size }
}

spec fn is_graph_of(graph: [Vertex], program: Program) -> Bool {
  count = program.nodes.size
  graph.size == count + program.entries.size + 1
    and has_all_edges(graph)
    and (every i in 0..count { graph[i].is_for(program, program.nodes[i]) })
    and (every i in count..graph.size - 1 { graph[i].is_link_for(program, i - count) })
}

// Where an edge leads, for the numbers that `find_fates` gives them.
spec fn end_of(graph: [Vertex], edge: Int) -> Int {
  vertex = graph.get(edge / 2) else return -1
  if edge % 2 == 0 { vertex.next } else { vertex.target }
}

// Whether `edge` is the last before `limit` that leads to the vertex, or there's none.
spec fn is_last_edge(graph: [Vertex], edge: Int, to: Int, limit: Int) -> Bool {
  is_none = edge == 2 * graph.size
  (is_none or (0 <= edge < limit and end_of(graph, edge) == to)) and every later in 0..limit {
    if end_of(graph, later) == to { not is_none and later <= edge }
  }
}

spec fn is_fate_settled(graph: [Vertex], fates: [Fate], index: Int) -> Bool {
  require has_all_edges(graph), fates.size == graph.size, 0 <= index < graph.size

  fates[index] == graph[index].fate(fates)
}

spec fn is_read_settled(graph: [Vertex], fates: [Fate], read: [FlagSet], index: Int) -> Bool {
  require has_all_edges(graph), fates.size == graph.size, read.size == graph.size
  require 0 <= index < graph.size

  Vertex { next, target, is_call, .. } = graph[index]
  passed_on = if is_call { fates[next].wanted(read[index]) } else { read[index] }
  read[index].is_within(read[next]) and passed_on.is_within(read[target])
}

// What the two passes leave.
data Solution { program: Program, graph: List<Vertex>, fates: List<Fate>, read: List<FlagSet> }

spec fn Solution.is_settled(self) -> Bool {
  is_graph_of(@graph, @program)
    and @fates.size == @graph.size
    and @read.size == @graph.size
    and (every i in 0..@graph.size { is_fate_settled(@graph, @fates, i) })
    and (every i in 0..@graph.size { is_read_settled(@graph, @fates, @read, i) })
}

spec fn position(program: Program, address: u16) -> Int {
  opaque

  claim if program.is_reached[address] { is_vertex_of(program, result, address) }
  claim every i in 0..program.nodes.size {
    if program.nodes[i].address == address { result == i }
  }

  program.nodes.find_where(node => node.address == address) else 0
}

spec fn Solution.fate_at(self, address: u16) -> Fate {
  @fates.get(position(@program, address)) else dead_end
}

spec fn Solution.read_at(self, address: u16) -> FlagSet {
  @read.get(position(@program, address)) else no_flags
}

// The flags that may be read after a return to this very stack.
spec fn Solution.read_after(self, stack: [u16]) -> FlagSet {
  last = stack.last() else return no_flags
  @fate_at(last).wanted(@read_after(stack[..stack.size - 1]))
}

// Whether the second pass allowed for getting here with this stack, and for each of its returns.
spec fn Solution.allows_for(self, address: u16, stack: [u16]) -> Bool {
  @program.is_reached[address]
    and @read_after(stack).is_within(@read_at(address))
    and (if stack.last() is some(last) { @allows_for(last, stack[..stack.size - 1]) })
}

// Whether what's true of one vertex covers another that it leads to in the same routine.
spec fn Solution.covers(self, from: Int, to: Int) -> Bool {
  0 <= from < @fates.size
    and 0 <= to < @fates.size
    and @read.size == @fates.size
    and @fates[to].read.is_within(@fates[from].read)
    and @fates[to].returned.is_within(@fates[from].returned)
    and @read[from].is_within(@read[to])
}

proof fn chain_covers_its_links(found: Solution, row: Int) {
  require found.is_settled(), 0 <= row <= found.program.entries.size
  decreases row
  claim found.covers(found.program.nodes.size, found.program.nodes.size + row)

  if row > 0 { chain_covers_its_links(found, row - 1) }
}

proof fn chain_covers_entry(found: Solution, entry: u16) {
  require found.is_settled(), found.program.entries.has(entry)
  claim found.covers(found.program.nodes.size, position(found.program, entry))

  row = found.program.entries.find_where(each => each == entry) else 0
  chain_covers_its_links(found, row)
}

proof fn one_step(found: Solution, from: Visit, address: u16, stack: [u16]) {
  require found.is_settled(), found.allows_for(from.address, from.stack)
  require from.leads_to(found.program, address, stack)

  spec index = position(found.program, from.address)
  spec instruction = from.instruction(found.program)
  spec later = found.fate_at(address).wanted(found.read_after(stack))
  claim found.allows_for(address, stack)
  claim later.is_within(
    wanted_at(found.graph, found.fates, found.read, index).on_leaving(from.jumps)
  )
  claim flags.needed_before(instruction, later)
    .is_within(found.fate_at(from.address).wanted(found.read_after(from.stack)))

  prove found.program.nodes[index].instruction == instruction
  prove found.graph[index].is_for(found.program, found.program.nodes[index])
  prove is_fate_settled(found.graph, found.fates, index)
  prove is_read_settled(found.graph, found.fates, found.read, index)
  if from.jumps and instruction is some(:jump_indirect(_)) { chain_covers_entry(found, address) }
}

proof fn path_is_allowed_for(found: Solution, path: Path, step: Int) {
  require found.is_settled(), path.is_in(found.program), 0 <= step < path.visits.size
  decreases step
  claim found.allows_for(path.visits[step].address, path.visits[step].stack)

  if step > 0 {
    path_is_allowed_for(found, path, step - 1)
    one_step(found, path.visits[step - 1], path.visits[step].address, path.visits[step].stack)
  }
}

proof fn read_flags_are_live(found: Solution, path: Path, step: Int) {
  require found.is_settled(), path.is_in(found.program), 0 <= step < path.visits.size
  decreases path.visits.size - step

  spec visit = path.visits[step]
  spec index = position(found.program, visit.address)
  claim path.read_from(found.program, step)
    .is_within(found.fate_at(visit.address).wanted(found.read_after(visit.stack)))
  claim found.program.is_reached[visit.address]
  claim path.read_from(found.program, step + 1)
    .is_within(wanted_at(found.graph, found.fates, found.read, index).on_leaving(visit.jumps))

  path_is_allowed_for(found, path, step)
  if path.visits.get(step + 1) is some(next) {
    read_flags_are_live(found, path, step + 1)
    one_step(found, visit, next.address, next.stack)
  }
}

proof fn wanted_is_enough(found: Solution, index: Int) {
  require found.is_settled(), 0 <= index < found.program.nodes.size

  spec wanted = wanted_at(found.graph, found.fates, found.read, index)
  spec address = found.program.nodes[index].address
  claim wanted.is_enough_at(found.program, address)

  prove every path: Path {
    every step, visit in path.visits {
      if path.is_in(found.program) and visit.address == address {
        path.read_from(found.program, step + 1).is_within(wanted.on_leaving(visit.jumps))
      }
    }
  } by {
    read_flags_are_live(found, path, step)
  }
}
