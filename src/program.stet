// Finds which of an image's bytes are code, by following it from its entry points.
import ./a8 { Instruction, Memory, address_text }
import ./firmware { Span, is_in_spans }

// One Bool for each address.
pub type AddressSet = List<Bool> where it.size == a8.memory_size

// An instruction that can be reached. Two may overlap, if something jumps into the middle of one.
pub data Node {
  address: u16,
  instruction: Instruction?,  // none if any of its bytes is marked as data, so the firmware stops
}

// How many bytes it makes code.
pub fn Node.size(self) -> u16 { @instruction?.size() else 0 }

pub fn Node.next(self) -> u16? {
  if (try @instruction).continues() { @address +% @size() } else { none }
}

pub fn Node.target(self) -> u16? { (try @instruction).target() }

pub fn node_at(memory: Memory, is_marked: AddressSet, address: u16) -> Node {
  spec whole = Node { address, instruction: a8.fetch(memory, address) }
  spec is_data = any byte: u16 { is_marked[byte] and covers(whole, byte) }
  claim result == if is_data { Node { address, instruction: none } } else { whole }

  instruction = a8.fetch(memory, address)
  has_mark = is_marked[address]
    or (instruction.size() > 1 and is_marked[address +% 1])
    or (instruction.size() > 2 and is_marked[address +% 2])
  Node { address, instruction: if has_mark { none } else { instruction } }
}

pub type Program {
  pub readonly entries: List<u16>,
  pub readonly nodes: List<Node>,
  pub readonly memory: Memory,
  pub readonly is_marked: AddressSet,
  pub readonly is_reached: AddressSet,
}
  // Both lists are in order of address, with no repeats.
  claim every j in 0..@entries.size {
    every i in 0..j { @entries[i] < @entries[j] }
  }
  claim every j in 0..@nodes.size {
    every i in 0..j { @nodes[i].address < @nodes[j].address }
  }
  claim every entry in @entries { @is_reached[entry] }
  claim every node in @nodes {
    @is_reached[node.address] and node == node_at(@memory, @is_marked, node.address)
  }
  claim every address: u16 {
    if @is_reached[address] { @nodes.has(node_at(@memory, @is_marked, address)) }
  }
  claim is_closed(@memory, @is_marked, @is_reached)

// Whether each instruction in the set can only run on, jump or call to another that is.
spec fn is_closed(memory: Memory, is_marked: AddressSet, members: AddressSet) -> Bool {
  every address: u16 {
    if members[address] { leads_into(node_at(memory, is_marked, address), members, []) }
  }
}

spec fn leads_into(node: Node, members: AddressSet, pending: [u16]) -> Bool {
  (if node.next() is some(next) { members[next] or pending.has(next) })
    and (if node.target() is some(target) { members[target] or pending.has(target) })
}

// Whether these addresses are in every closed set that has the entry points.
spec fn is_needed(
  memory: Memory,
  is_marked: AddressSet,
  entries: [u16],
  members: AddressSet,
  pending: [u16],
) -> Bool {
  every closed: AddressSet {
    if is_closed(memory, is_marked, closed) and (every entry in entries { closed[entry] }) {
      (every at: u16 {
        if members[at] { closed[at] }
      }) and (every at in pending { closed[at] })
    }
  }
}

fn reach(memory: Memory, is_marked: AddressSet, entries: [u16]) -> AddressSet {
  claim every entry in entries { result[entry] }
  claim is_closed(memory, is_marked, result) and is_needed(memory, is_marked, entries, result, [])

  var is_reached = List.filled(a8.memory_size, false), pending = copy entries
  while pending.pop() is some(address) {
    invariant every entry in entries { is_reached[entry] or pending.has(entry) }
    invariant every at: u16 {
      if is_reached[at] {
        leads_into(node_at(memory, is_marked, at), is_reached, pending)
      }
    }

    invariant is_needed(memory, is_marked, entries, is_reached, pending)

    if is_reached[address] { continue }
    is_reached[address] = true
    node = node_at(memory, is_marked, address)
    if node.next() is some(next) { pending.push(next) }
    if node.target() is some(target) { pending.push(target) }
  }

  is_reached
}

fn addresses_in(spans: [Span]) -> AddressSet {
  claim every address: u16 { result[address] == is_in_spans(spans, address) }

  var addresses = List.filled(a8.memory_size, false)
  for span in spans { addresses[span.first..Int(span.last) + 1].fill(true) }
  addresses
}

// `marked` is the addresses that are known to be data. Its spans may overlap, in any order.
pub fn Program.new(image: a8.Image, entries: [u16], marked: [Span] = []) -> Program {
  claim every entry in entries { result.nodes.any(node => node.address == entry) }
  claim every address: u16 { result.entries.has(address) == entries.has(address) }
  claim result.memory == a8.load_image(image)
  claim every address: u16 { result.is_marked[address] == is_in_spans(marked, address) }

  // Nothing is taken for code unless an entry point leads to it.
  claim is_needed(result.memory, result.is_marked, entries, result.is_reached, [])

  memory = a8.load_image(image)
  is_marked = addresses_in(marked)
  is_reached = reach(memory, is_marked, entries)
  var nodes = List<Node>(), distinct_entries = entries.sorted()
  distinct_entries.dedup()
  for address in 0..a8.memory_size {
    invariant every at: u16 {
      if at < address and is_reached[at] { nodes.has(node_at(memory, is_marked, at)) }
    }

    invariant every node in nodes { node.address < address }

    if is_reached[address] { nodes.push(node_at(memory, is_marked, u16(address))) }
  }

  Program { entries: distinct_entries, nodes, memory, is_marked, is_reached }
}

// Returns the position in `nodes` of an instruction that can be reached.
pub fn Program.index_of(self, address: u16) -> Size {
  require @is_reached[address]
  claim result < @nodes.size and @nodes[result].address == address

  @nodes.partition_point(node => node.address < address)
}

pub fn Program.can_translate(self, address: u16) -> Bool {
  node_at(@memory, @is_marked, address).instruction is not none
}

pub spec fn covers(node: Node, address: u16) -> Bool {
  (Int(address) - node.address).floor_mod(a8.memory_size) < node.size()
}

fn Program.has_instruction_over(self, start: u16, size: u16) -> Bool {
  @is_reached[start] and node_at(@memory, @is_marked, start).size() > size
}

// An operand is code too, and so is an illegal opcode, since a write could make it a legal one.
pub fn Program.is_code(self, address: u16) -> Bool {
  claim result == any node in @nodes { covers(node, address) }
  claim if @is_marked[address] { not result }

  @has_instruction_over(address, 0)
    or @has_instruction_over(address -% 1, 1)
    or @has_instruction_over(address -% 2, 2)
}

// While the bytes that are code stay as they are, so does each instruction that was translated.
pub proof fn code_decides_instructions(program: Program, memory: Memory, node: Node) {
  require program.nodes.has(node), node.instruction is not none
  require every address: u16 {
    if program.is_code(address) { memory[address] == program.memory[address] }
  }

  claim a8.fetch(memory, node.address) == node.instruction

  at = node.address
  prove program.is_code(at)
  prove if node.size() > 1 { program.is_code(at +% 1) }
  prove if node.size() > 2 { program.is_code(at +% 2) }
}

// Adds addresses to the spans, where none of those starts later.
pub fn add_span(edit spans: List<Span>, first: u16, last: u16) {
  proved require first <= last and every span in spans { span.first <= first }
  claim every span in spans { span.first <= first }
  claim every address: u16 {
    is_in_spans(spans, address) == (is_in_spans(old spans, address) or first <= address <= last)
  }

  if edit spans.last() is some(span) and first <= Int(span.last) + 1 {
    span.last = max(span.last, last)
  } else {
    spans.push(Span { first, last })
  }
}

pub fn Program.code_spans(self) -> List<Span> {
  claim every address: u16 { is_in_spans(result, address) == @is_code(address) }

  var spans = List<Span>()

  // An instruction at the end of memory can wrap around into the first two bytes.
  if @is_code(0) { add_span(edit spans, 0, 0) }
  if @has_instruction_over(0xffff, 2) { add_span(edit spans, 0, 1) }
  spec wrapped = spans
  for done, node in @nodes {
    invariant every address: u16 {
      is_in_spans(spans, address)
        == (is_in_spans(wrapped, address) or any earlier in @nodes[..done] {
          earlier.address <= address and covers(earlier, address)
        })
    }

    if node.instruction is none { continue }
    last = min(Int(node.address) + node.size(), a8.memory_size) - 1
    add_span(edit spans, node.address, u16(last))
  }

  spans
}

pub Node is Shown {
  fn text(self) -> Text {
    if @instruction is some(instruction) { "{instruction}" } else { "not translated" }
  }
}

pub data MarkedEntry { address: u16 }

pub MarkedEntry is Shown {
  fn text(self) -> Text {
    "the instruction at the entry point {address_text(@address)} has a byte that's marked as data"
  }
}

pub spec fn Program.has_marked_entry(self) -> Bool {
  any entry in @entries { node_at(@memory, @is_marked, entry).instruction is none }
}

pub fn Program.refuse_marked_entries(self) {
  claim fails == @has_marked_entry()

  // It names the lowest.
  claim if fails MarkedEntry { address } {
    @entries.has(address)
      and node_at(@memory, @is_marked, address).instruction is none
      and every entry in @entries {
        if node_at(@memory, @is_marked, entry).instruction is none { address <= entry }
      }
  }

  for address in @entries {
    if node_at(@memory, @is_marked, address).instruction is none { fail MarkedEntry { address } }
  }
}

pub data Write { address: u16, written: u16 }

// They're in order of address.
pub fn Program.direct_writes_into_code(self) -> List<Write> {
  claim every write: Write {
    result.has(write)
      == (@is_code(write.written) and any node in @nodes {
        node.address == write.address
          and node.instruction is some(:write(_, place))
          and place == a8.Place { mode: :direct, address: write.written }
      })
  }

  claim every write in result { result[0].address <= write.address }

  @nodes.filter_map(node => {
    some(:write(_, place)) = node.instruction else return none
    if place.mode is :direct and @is_code(place.address) {
      Write { address: node.address, written: place.address }
    } else {
      none
    }
  })
}

pub data WriteIntoCode { writer: Node }

pub WriteIntoCode is Shown {
  fn text(self) -> Text {
    "`{@writer}` at {address_text(@writer.address)} writes into code"
  }
}

spec fn writes_directly_into(writer: Node, victim: Node) -> Bool {
  writer.instruction is some(:write(_, place))
    and place.mode is :direct
    and covers(victim, place.address)
}

spec fn Program.writes_into_code(self, writer: Node) -> Bool {
  any victim in @nodes { writes_directly_into(writer, victim) }
}

pub spec fn Program.writes_directly_into_itself(self) -> Bool {
  any writer in @nodes { @writes_into_code(writer) }
}

pub fn Program.refuse_writes_into_code(self) {
  claim fails == @writes_directly_into_itself()

  // It names the write with the lowest address.
  claim if fails WriteIntoCode { writer } {
    @nodes.has(writer) and @writes_into_code(writer) and every node in @nodes {
      if @writes_into_code(node) { writer.address <= node.address }
    }
  }

  if @direct_writes_into_code().first() is some(write) {
    fail WriteIntoCode { writer: node_at(@memory, @is_marked, write.address) }
  }
}
