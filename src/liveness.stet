// Works out which flags may be read after each instruction.
//
// A return only goes back to a caller of its own routine, so one routine that returns a status in
// the carry doesn't make the others keep theirs. That takes two passes. The first goes backward,
// and finds what becomes of the flags from each instruction until its routine returns. The second
// goes forward, and finds which flags are read after that return.
import ./flags { FlagSet, all_flags, no_flags }
import ./program { Program }

// The flags that may be read if an instruction runs on, and if it jumps, calls or returns.
pub data Wanted { at_next: FlagSet, at_target: FlagSet }

// From some point to its routine's return: the flags that may be read before they're set, and those
// that may still be unchanged at the return.
data Fate { read: FlagSet, returned: FlagSet }

const dead_end = Fate { read: no_flags, returned: no_flags }
const at_return = Fate { read: no_flags, returned: all_flags }

fn Fate.either(self, other: Fate) -> Fate {
  Fate { read: @read.union(other.read), returned: @returned.union(other.returned) }
}

fn Fate.wanted(self, after_return: FlagSet) -> FlagSet {
  @read.union(@returned.intersection(after_return))
}

fn Fate.then(self, later: Fate) -> Fate {
  Fate { read: @wanted(later.read), returned: @returned.intersection(later.returned) }
}

// There's a vertex for each instruction, and then a chain with one for each entry point, which
// indirect jumps lead into. So no vertex has more than two edges, and the work is linear. The chain
// ends at a vertex that leads nowhere else, and so does each edge that an instruction doesn't have.
data Vertex {
  own: Fate = at_return,  // what the instruction does by itself
  next: u32,
  target: u32,  // in the same routine, unless this is a call
  is_call: Bool = false,
  is_return: Bool = false,
}

fn graph_of(program: Program) -> List<Vertex> {
  nodes = program.nodes[..]
  nowhere = u32(nodes.size + program.entries.size)
  var graph = List<Vertex>()
  graph.reserve_exact(Int(nowhere) + 1)
  for index, node in nodes {
    instruction = node.instruction
    kept = flags.flags_set(instruction).complement()
    next = match node.next() {
      some(address) if nodes.get(index + 1)?.address == address => u32(index + 1)
      some(address) => u32(program.index_of(address))
      none => nowhere
    }

    target = match instruction {
      :branch(_, address) | :jump(address) | :call(address) => u32(program.index_of(address))
      :jump_indirect(_) => u32(nodes.size)
      else => nowhere
    }

    graph.push(Vertex {
      own: Fate { read: flags.flags_read(instruction), returned: kept },
      next,
      target,
      is_call: instruction is :call(_),
      is_return: instruction is :ret,
    })
  }

  for entry in program.entries {
    graph.push(Vertex { next: u32(graph.size + 1), target: u32(program.index_of(entry)) })
  }

  graph.push(Vertex { next: nowhere, target: nowhere })
  graph
}

fn Vertex.fate(self, fates: [Fate]) -> Fate {
  if @is_return { return @own }
  if @is_call { return fates[@target].then(fates[@next]) }
  @own.then(fates[@next].either(fates[@target]))
}

// Visits each vertex, from the last to the first, and again whenever `visit` adds it to the list.
fn work_through(count: Size, visit: fn(u32, edit List<u32>)) {
  var pending = List<u32>()
  for index in reverse 0..count {
    pending.push(u32(index))
    while pending.pop() is some(vertex) { visit(vertex, edit pending) }
  }
}

// A fate only ever gains flags, so each changes at most six times.
fn find_fates(graph: [Vertex]) -> List<Fate> {
  // Vertex n has the edges 2n and 2n + 1. Those that lead to each vertex are a linked list.
  no_edge = u32(2 * graph.size)
  var last_edge = List.filled(graph.size, no_edge), earlier_edge = List.filled(no_edge, no_edge)
  for index, vertex in graph {
    for i, to in [vertex.next, vertex.target] {
      earlier_edge[2 * index + i] = replace(edit last_edge[to], u32(2 * index + i))
    }
  }

  var fates = List.filled(graph.size, dead_end)
  work_through(graph.size, (index, edit pending) => {
    fate = graph[index].fate(fates)
    if fate == fates[index] { return }
    fates[index] = fate
    var edge = last_edge[index]
    while edge != no_edge {
      pending.push(edge / 2)
      edge = earlier_edge[edge]
    }
  })

  fates
}

// Returns, for each vertex, the flags that may be read after its routine returns. There's none at
// the top level, where a return stops the machine.
fn find_read_after_return(graph: [Vertex], fates: [Fate]) -> List<FlagSet> {
  var read = List.filled(graph.size, no_flags)
  work_through(graph.size, (index, edit pending) => {
    Vertex { next, target, is_call, .. } = graph[index]
    own = read[index]
    widen(edit read, next, own, edit pending)
    widen(edit read, target, if is_call { fates[next].wanted(own) } else { own }, edit pending)
  })

  read
}

fn widen(edit sets: [FlagSet], index: u32, more: FlagSet, edit pending: List<u32>) {
  wider = sets[index].union(more)
  if wider == sets[index] { return }
  sets[index] = wider
  pending.push(index)
}

// Returns an answer for each of the program's nodes.
pub fn find_wanted(program: Program) -> List<Wanted> {
  graph = graph_of(program)
  fates = find_fates(graph)
  read_after_return = find_read_after_return(graph, fates)
  List.filled_by(program.nodes.size, index => {
    vertex = graph[index]
    at_target = if vertex.is_call or vertex.is_return { fates[index] } else { fates[vertex.target] }
    later = read_after_return[index]
    Wanted { at_next: fates[vertex.next].wanted(later), at_target: at_target.wanted(later) }
  })
}
