// Follows code as Program does, but an entry point at a time. A survey can find thousands of them,
// one after another, and can't afford to start again for each.
import ./a8 { Instruction }
import ./firmware { Span }
import ./program { AddressSet, Node, Program, node_at }

pub type CodeMap {
  memory: a8.Memory,
  is_marked: AddressSet,
  is_entry: AddressSet,
  is_reached: AddressSet,
}

pub fn CodeMap.new(program: Program) -> CodeMap {
  no_addresses = List.filled(a8.memory_size, false)
  CodeMap {
    memory: program.memory,
    is_marked: program.is_marked,
    is_entry: no_addresses,
    is_reached: no_addresses,
  }
}

pub fn CodeMap.node(self, address: u16) -> Node { node_at(@memory, @is_marked, address) }

// Returns the instructions that hadn't been reached before.
pub fn CodeMap.add_entry(edit self, entry: u16) -> List<Node> {
  @is_entry[entry] = true
  var found = List<Node>(), pending: List<u16> = [entry]
  while pending.pop() is some(address) {
    if @is_reached[address] { continue }
    @is_reached[address] = true
    node = @node(address)
    found.push(node)
    if node.next() is some(next) { pending.push(next) }
    if node.target() is some(target) { pending.push(target) }
  }

  found
}
