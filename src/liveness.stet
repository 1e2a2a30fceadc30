// Works out which flags may be read after each instruction.
//
// A return only goes back to a caller of its own routine, so one routine that returns a status in
// the carry doesn't make the others keep theirs. That takes two passes. The first goes backward,
// and finds what becomes of the flags from each instruction until its routine returns. The second
// goes forward, and finds which flags are read after that return.
import ./flags { FlagSet, all_flags, no_flags }
import ./program { Program }

// The flags that may be read if an instruction runs on, and if it jumps, calls or returns.
pub data Wanted { at_next: FlagSet, at_target: FlagSet }

// From some point to its routine's return: the flags that may be read before they're set, and those
// that may still be unchanged at the return.
data Fate { read: FlagSet, returned: FlagSet }

const dead_end = Fate { read: no_flags, returned: no_flags }
const at_return = Fate { read: no_flags, returned: all_flags }

fn Fate.either(self, other: Fate) -> Fate {
  Fate { read: @read.union(other.read), returned: @returned.union(other.returned) }
}

fn Fate.wanted(self, after_return: FlagSet) -> FlagSet {
  @read.union(@returned.intersection(after_return))
}

fn Fate.then(self, later: Fate) -> Fate {
  Fate { read: @wanted(later.read), returned: @returned.intersection(later.returned) }
}

// There's a vertex for each instruction, and then a chain with one for each entry point, which
// indirect jumps lead into. So no vertex has more than two successors, and the work is linear.
data Vertex {
  own: Fate = at_return,        // what the instruction does by itself
  successors: List<Size> = [],  // in the same routine
  callee: Size? = none,
  is_return: Bool = false,
}

fn graph_of(program: Program) -> List<Vertex> {
  var graph = List<Vertex>()
  for node in program.nodes {
    instruction = node.instruction
    kept = flags.flags_set(instruction).complement()
    own = Fate { read: flags.flags_read(instruction), returned: kept }
    var vertex = Vertex { own, is_return: instruction is :ret }
    if node.next() is some(next) { vertex.successors.push(program.index_of(next)) }
    match instruction {
      :branch(_, target) | :jump(target) => vertex.successors.push(program.index_of(target))
      :jump_indirect(_) => vertex.successors.push(program.nodes.size)
      :call(target) => vertex.callee = program.index_of(target)
      else => {}
    }

    graph.push(vertex)
  }

  for entry in program.entries {
    graph.push(Vertex { successors: [program.index_of(entry), graph.size + 1] })
  }

  graph.push(Vertex {})
  graph
}

// The fate of the flags once this vertex, and any routine that it calls, has run.
fn Vertex.fate_after(self, fates: [Fate]) -> Fate {
  var fate = if @is_return { at_return } else { dead_end }
  for successor in @successors { fate = fate.either(fates[successor]) }
  fate
}

fn Vertex.fate(self, fates: [Fate]) -> Fate {
  step = if @callee is some(callee) { fates[callee] } else { @own }
  step.then(@fate_after(fates))
}

// A fate only ever gains flags, so each changes at most six times.
fn find_fates(graph: [Vertex]) -> List<Fate> {
  var dependents = List.filled(graph.size, List<Size>())
  for index, vertex in graph {
    for successor in vertex.successors { dependents[successor].push(index) }
    if vertex.callee is some(callee) { dependents[callee].push(index) }
  }

  var fates = List.filled(graph.size, dead_end)
  var pending = List.filled_by(graph.size, index => index)
  while pending.pop() is some(index) {
    fate = graph[index].fate(fates)
    if fate == fates[index] { continue }
    fates[index] = fate
    pending.extend(dependents[index])
  }

  fates
}

// Returns, for each vertex, the flags that may be read after its routine returns. There's none at
// the top level, where a return stops the machine.
fn find_read_after_return(graph: [Vertex], fates: [Fate]) -> List<FlagSet> {
  var read = List.filled(graph.size, no_flags), pending = List.filled_by(graph.size, index => index)
  while pending.pop() is some(index) {
    vertex = graph[index]
    own = read[index]
    for successor in vertex.successors { widen(edit read, successor, own, edit pending) }
    if vertex.callee is some(callee) {
      widen(edit read, callee, vertex.fate_after(fates).wanted(own), edit pending)
    }
  }

  read
}

fn widen(edit sets: [FlagSet], index: Size, more: FlagSet, edit pending: List<Int>) {
  wider = sets[index].union(more)
  if wider == sets[index] { return }
  sets[index] = wider
  pending.push(index)
}

// Returns an answer for each of the program's nodes.
pub fn find_wanted(program: Program) -> List<Wanted> {
  graph = graph_of(program)
  fates = find_fates(graph)
  read_after_return = find_read_after_return(graph, fates)
  List.filled_by(program.nodes.size, index => {
    node = program.nodes[index]
    at_next = if node.next() is some(next) { fates[program.index_of(next)] } else { dead_end }
    at_target = match node.instruction {
      :branch(_, target) => fates[program.index_of(target)]
      :jump(_) | :jump_indirect(_) | :call(_) | :ret => fates[index]
      else => dead_end
    }

    later = read_after_return[index]
    Wanted { at_next: at_next.wanted(later), at_target: at_target.wanted(later) }
  })
}
