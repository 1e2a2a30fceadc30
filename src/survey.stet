// Finds an image's entry points, by following its indirect jumps, and reports what that leaves.
import ./a8 { address_text }
import ./effort { max_effort }
import ./firmware { Span, is_in_spans }
import ./program { Program, Write, add_span }
import ./tracer { Tracer }

pub data Jump {
  address: u16,
  targets: List<u16>?,  // none if the jump is open
}

pub data Survey {
  program: Program,  // with the entry points that were given, and those that were found
  jumps: List<Jump>,
  writes: List<Write>,
  unreached: List<Span>,
  relied_on: List<u16>,  // the constant bytes that were read on the way to a jump, or by one
  is_cut_short: Bool,    // whether jumps may be open only because they took too much effort
}

fn unreached_spans(program: Program, image: a8.Image) -> List<Span> {
  claim every address: u16 {
    is_in_spans(result, address)
      == (address < image.size and not program.is_code(address) and not program.is_marked[address])
  }

  var spans = List<Span>()
  for at in 0..image.size {
    address = u16(at)
    if not program.is_code(address) and not program.is_marked[address] {
      add_span(edit spans, address, address)
    }
  }

  spans
}

// Each round adds all of its entry points before any is traced, so their order doesn't matter.
fn find_entries(edit tracer: Tracer, start: Program) -> List<u16> {
  claim every entry in start.entries { result.has(entry) }
  claim every entry in result { start.entries.has(entry) or start.can_translate(entry) }

  var entries = copy start.entries
  for entry in entries { tracer.add_entry(entry) }
  loop {
    found = tracer.trace()
    if found.is_empty() { return entries }
    for target in found {
      if start.can_translate(target) and not tracer.code.is_entry[target] {
        tracer.add_entry(target)
        entries.push(target)
      }
    }
  }
}

pub fn Survey.new(
  image: a8.Image,
  given: [u16],
  marked: [Span] = [],
  effort: Size = max_effort,
) -> Survey {
  claim fails == Program(image, given, marked).has_marked_entry()
  claim if succeeds {
    every entry in given { result.program.entries.has(entry) }
  }

  // So a marked target never gets a translation refused.
  claim if succeeds { not result.program.has_marked_entry() }

  start = Program(image, given, marked)
  start.refuse_marked_entries()

  var tracer = Tracer(image, start, effort)
  entries = find_entries(edit tracer, start)
  program = Program(image, entries, marked)
  jumps = program.nodes
    .filter(node => node.instruction is some(:jump_indirect(_)))
    .map(node => Jump { address: node.address, targets: tracer.targets(node.address) })
  Survey {
    jumps,
    writes: program.direct_writes_into_code(),
    unreached: unreached_spans(program, image),
    relied_on: tracer.constants.relied_on(),
    is_cut_short: tracer.has_given_up(),
    program,
  }
}

pub fn Survey.open_jumps(self) -> List<u16> {
  @jumps.filter(jump => jump.targets is none).map(jump => jump.address)
}

// Returns the lowest settled jump that may go where it isn't listed, if the same code starts with
// this image in its memory.
pub fn Survey.stray_jump(self, image: a8.Image, effort: Size = max_effort) -> u16? {
  memory = a8.load_image(image)
  if @relied_on.all(address => memory[address] == @program.memory[address]) { return none }

  // No entry point is added, since the firmware won't have it.
  var tracer = Tracer(image, @program, effort)
  for entry in @program.entries { tracer.add_entry(entry) }
  _ = tracer.trace()
  for jump in @jumps {
    listed = Set.of(jump.targets else continue)
    targets = tracer.targets(jump.address) else return jump.address
    if not targets.all(target => listed.has(target)) { return jump.address }
  }

  none
}

pub data StrayJump { address: u16 }

pub StrayJump is Shown {
  fn text(self) -> Text {
    "--set may send the jump at {address_text(@address)} where survey doesn't list"
  }
}

pub fn Survey.refuse_stray_jumps(self, image: a8.Image) {
  if @stray_jump(image) is some(address) { fail StrayJump { address } }
}

pub fn Survey.report(self) -> Text {
  var text = ""
  for jump in @jumps {
    targets = jump.targets.map(all => all.map(target => " {address_text(target)}").join(""))
    text.add("jump {address_text(jump.address)}:{targets else " open"}\n")
  }

  for write in @writes {
    text.add("write {address_text(write.address)}: {address_text(write.written)}\n")
  }

  for span in @unreached {
    text.add("unreached {address_text(span.first)}-{address_text(span.last)}\n")
  }

  open = @open_jumps().size
  text + "jumps: {@jumps.size - open} settled, {open} open\n"
}
