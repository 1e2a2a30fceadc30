// Works out which flags may be read after each instruction.
//
// A return only goes back to a caller of its own routine, so one routine that returns a status in
// the carry doesn't make the others keep theirs. That takes two passes. The first goes backward,
// and finds what becomes of the flags from each instruction until its routine returns. The second
// goes forward, and finds which flags are read after that return.
part liveness_proofs

import ./flags { FlagSet, all_flags, no_flags }
import ./program { Node, Program }

// The flags that may be read if an instruction runs on, and if it jumps, calls or returns.
pub data Wanted { at_next: FlagSet, at_target: FlagSet }

pub spec fn Wanted.on_leaving(self, jumps: Bool) -> FlagSet {
  if jumps { @at_target } else { @at_next }
}

// From some point to its routine's return: the flags that may be read before they're set, and those
// that may still be unchanged at the return.
data Fate { read: FlagSet, returned: FlagSet }

const dead_end = Fate { read: no_flags, returned: no_flags }
const at_return = Fate { read: no_flags, returned: all_flags }

fn Fate.either(self, other: Fate) -> Fate {
  Fate { read: @read.union(other.read), returned: @returned.union(other.returned) }
}

fn Fate.wanted(self, after_return: FlagSet) -> FlagSet {
  @read.union(@returned.intersection(after_return))
}

fn Fate.then(self, later: Fate) -> Fate {
  Fate { read: @wanted(later.read), returned: @returned.intersection(later.returned) }
}

// There's a vertex for each instruction, and then a chain with one for each entry point, which
// indirect jumps lead into. So no vertex has more than two edges, and the work is linear. The chain
// ends at a vertex that leads nowhere else, and so does each edge that an instruction doesn't have.
data Vertex {
  own: Fate = at_return,  // what the instruction does by itself
  next: u32,
  target: u32,  // in the same routine, unless this is a call
  is_call: Bool = false,
  is_return: Bool = false,
}

fn graph_of(program: Program) -> List<Vertex> {
  claim is_graph_of(result, program)

  nodes = program.nodes[..]
  nowhere = u32(nodes.size + program.entries.size)
  var graph = List<Vertex>()
  graph.reserve_exact(Int(nowhere) + 1)
  for index, node in nodes {
    invariant every i in 0..index { graph[i].is_for(program, nodes[i]) }

    instruction = node.instruction else {
      graph.push(Vertex { next: nowhere, target: nowhere })
      continue
    }

    kept = flags.flags_set(instruction).complement()
    next = match node.next() {
      some(address) if nodes.get(index + 1)?.address == address => u32(index + 1)
      some(address) => u32(program.index_of(address))
      none => nowhere
    }

    target = match instruction {
      :branch(_, address) | :jump(address) | :call(address) => u32(program.index_of(address))
      :jump_indirect(_) => u32(nodes.size)
      else => nowhere
    }

    graph.push(Vertex {
      own: Fate { read: flags.flags_read(instruction), returned: kept },
      next,
      target,
      is_call: instruction is :call(_),
      is_return: instruction is :ret,
    })
  }

  for row, entry in program.entries {
    invariant graph.size == nodes.size + row
    invariant every vertex in graph { vertex.next <= nowhere and vertex.target <= nowhere }

    graph.push(Vertex { next: u32(graph.size + 1), target: u32(program.index_of(entry)) })
  }

  graph.push(Vertex { next: nowhere, target: nowhere })
  graph
}

fn Vertex.fate(self, fates: [Fate]) -> Fate {
  if @is_return { return @own }
  if @is_call { return fates[@target].then(fates[@next]) }
  @own.then(fates[@next].either(fates[@target]))
}

// Each pass visits every vertex, from the last to the first, and again whenever it's put back.
fn all_vertices(graph: [Vertex]) -> List<u32> {
  claim every i in 0..graph.size { result.has(i) }

  List.filled_by(graph.size, index => u32(index))
}

// Vertex n has the edges 2n and 2n + 1. Those that lead to each vertex are a linked list, which
// ends with the number after the last edge's. Returns each vertex's last edge, and the one before
// each.
fn link_edges(graph: [Vertex]) -> (List<u32>, List<u32>) {
  claim result.0.size == graph.size and result.1.size == 2 * graph.size
  claim every to in 0..graph.size { is_last_edge(graph, result.0[to], to, 2 * graph.size) }
  claim every edge in 0..2 * graph.size {
    is_last_edge(graph, result.1[edge], end_of(graph, edge), edge)
  }

  no_edge = u32(2 * graph.size)
  var last_edge = List.filled(graph.size, no_edge), earlier_edge = List.filled(no_edge, no_edge)
  for edge in 0..Int(no_edge) {
    // Each list has just the edges so far that lead to its vertex.
    invariant every to in 0..graph.size { is_last_edge(graph, last_edge[to], to, edge) }

    to = if edge % 2 == 0 { graph[edge / 2].next } else { graph[edge / 2].target }
    earlier_edge[edge] = replace(edit last_edge[to], u32(edge))
  }

  (last_edge, earlier_edge)
}

// A fate only ever gains flags, so each changes at most six times.
fn find_fates(graph: [Vertex]) -> List<Fate> {
  proved require has_all_edges(graph)
  claim result.size == graph.size
  claim every i in 0..graph.size { is_fate_settled(graph, result, i) }

  (last_edge, earlier_edge) = link_edges(graph)
  var fates = List.filled(graph.size, dead_end), pending = all_vertices(graph)
  while pending.pop() is some(index) {
    invariant every i in 0..graph.size { pending.has(i) or is_fate_settled(graph, fates, i) }

    fate = graph[index].fate(fates)
    if fate == fates[index] { continue }
    fates[index] = fate
    var edge = last_edge[index]
    spec var limit = 2 * graph.size
    while edge != earlier_edge.size {
      invariant 0 <= limit <= 2 * graph.size and is_last_edge(graph, edge, index, limit)
      invariant every i in 0..graph.size {
        pending.has(i)
          or is_fate_settled(graph, fates, i)
          or (2 * i < limit and end_of(graph, 2 * i) == index)
          or (2 * i + 1 < limit and end_of(graph, 2 * i + 1) == index)
      }

      pending.push(edge / 2)
      spec limit = edge
      edge = earlier_edge[edge]
    }
  }

  fates
}

// Returns, for each vertex, the flags that may be read after its routine returns. There's none at
// the top level, where a return stops the machine.
fn find_read_after_return(graph: [Vertex], fates: [Fate]) -> List<FlagSet> {
  proved require has_all_edges(graph) and fates.size == graph.size
  claim result.size == graph.size
  claim every i in 0..graph.size { is_read_settled(graph, fates, result, i) }

  var read = List.filled(graph.size, no_flags), pending = all_vertices(graph)
  while pending.pop() is some(index) {
    invariant every i in 0..graph.size { pending.has(i) or is_read_settled(graph, fates, read, i) }

    Vertex { next, target, is_call, .. } = graph[index]
    own = read[index]
    widen(edit read, next, own, edit pending)
    widen(edit read, target, if is_call { fates[next].wanted(own) } else { own }, edit pending)
  }

  read
}

fn widen(edit sets: [FlagSet], index: u32, more: FlagSet, edit pending: List<u32>) {
  wider = sets[index].union(more)
  if wider == sets[index] { return }
  sets[index] = wider
  pending.push(index)
}

fn wanted_at(graph: [Vertex], fates: [Fate], read_after_return: [FlagSet], index: Size) -> Wanted {
  vertex = graph[index]
  at_target = if vertex.is_call or vertex.is_return { fates[index] } else { fates[vertex.target] }
  later = read_after_return[index]
  Wanted { at_next: fates[vertex.next].wanted(later), at_target: at_target.wanted(later) }
}

// Whether these have each flag that any path goes on to read, on leaving this address.
pub spec fn Wanted.is_enough_at(self, program: Program, address: u16) -> Bool {
  every path: Path {
    every step, visit in path.visits {
      if path.is_in(program) and visit.address == address {
        path.read_from(program, step + 1).is_within(@on_leaving(visit.jumps))
      }
    }
  }
}

// Returns an answer for each of the program's nodes.
pub fn find_wanted(program: Program) -> List<Wanted> {
  claim result.size == program.nodes.size
  claim every i, node in program.nodes { result[i].is_enough_at(program, node.address) }

  graph = graph_of(program)
  fates = find_fates(graph)
  read = find_read_after_return(graph, fates)
  wanted = List.filled_by(program.nodes.size, index => wanted_at(graph, fates, read, index))
  prove every i, node in program.nodes { wanted[i].is_enough_at(program, node.address) } by {
    wanted_is_enough(Solution { program, graph, fates, read }, i)
  }

  wanted
}
