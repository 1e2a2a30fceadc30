// Follows code as Program does, but an entry point at a time, and keeps the ways into each
// instruction. A survey can find thousands of entry points, one after another, and can't afford to
// start again for each.
import ./a8 { Instruction }
import ./program { AddressSet, Node, Program, node_at }

// `returning` is from a call to the instruction after it, and `direct` includes the way into a
// call.
pub type Way = direct | returning

pub data Edge { from: u16, to: u16, way: Way }

pub type CodeMap {
  memory: a8.Memory,
  is_marked: AddressSet,
  is_reached: AddressSet,
  pub readonly is_entry: AddressSet,
  pub readonly instructions: List<Instruction?>,  // by address, for those that are translated
  pub readonly edges_into: List<List<Edge>>,
}

pub fn CodeMap.new(program: Program) -> CodeMap {
  no_addresses = List.filled(a8.memory_size, false)
  CodeMap {
    memory: program.memory,
    is_marked: program.is_marked,
    is_reached: no_addresses,
    is_entry: no_addresses,
    instructions: List.filled(a8.memory_size, none),
    edges_into: List.filled_by(a8.memory_size, _ => []),
  }
}

pub fn CodeMap.node(self, address: u16) -> Node { node_at(@memory, @is_marked, address) }

// The instructions that hadn't been reached before, and their edges into those that had.
pub data Growth { nodes: List<Node> = [], joins: List<Edge> = [] }

pub fn CodeMap.add_entry(edit self, entry: u16) -> Growth {
  @is_entry[entry] = true
  var growth = Growth {}, pending: List<u16> = [entry], is_new = Set<u16>()
  while pending.pop() is some(address) {
    if @is_reached[address] { continue }
    @is_reached[address] = true
    is_new.add(address)
    node = @node(address)
    @instructions[address] = node.instruction
    growth.nodes.push(node)
    for edge in edges_from(node) {
      @edges_into[edge.to].push(edge)
      if @is_reached[edge.to] and not is_new.has(edge.to) { growth.joins.push(edge) }
      pending.push(edge.to)
    }
  }

  growth
}

fn edges_from(node: Node) -> List<Edge> {
  var edges = List<Edge>()
  if node.next() is some(to) {
    way: Way = if node.instruction is some(:call(_)) { :returning } else { :direct }
    edges.push(Edge { from: node.address, to, way })
  }

  if node.target() is some(to) { edges.push(Edge { from: node.address, to, way: :direct }) }
  edges
}
