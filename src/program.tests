import ./samples
import ./snippets { image_of }

fn program_of(source: Str, entries: [u16] = [0], marked: [Span] = []) -> Program {
  Program(image_of(source), entries, marked)
}

fn found(source: Str) -> List<u16> { program_of(source).nodes.map(node => node.address) }

test found {
  "nop / halt / nop"                     => [0, 1]
  "jmp 4 / nop / ret"                    => [0, 4]
  "jz 5 / halt / nop / halt"             => [0, 3, 5]
  "call 5 / halt / nop / ret"            => [0, 3, 5]
  "jmi 3 / .word 5 / halt"               => [0]
  "lda #1 / jmp 1"                       => [0, 1, 2]
  "jmp 0xffff"                           => [0, 0xffff]
  "jmp 0xfffe / .org 0xfffe / nop / nop" => [0, 0xfffe, 0xffff]
}

test "entry points are followed, whatever their order" {
  program = program_of("halt / nop / nop / halt", [2, 0, 2])
  expect program.entries == [0, 2]
  expect program.code_spans() == [Span { first: 0, last: 0 }, Span { first: 2, last: 3 }]
}

test "an instruction can wrap around the end of memory" {
  program = program_of(".byte 0, 0, 1 / .org 0xffff / .byte 0x41", [0xffff])
  expect program.code_spans() == [Span { first: 0, last: 2 }, Span { first: 0xffff, last: 0xffff }]
}

fn mark(address: u16) -> Span { Span { first: address, last: address } }

test "a mark on any byte of an instruction leaves all of it out, and what only it leads to" {
  program = program_of("nop / call 5 / halt / ret", [0], [mark(each(1, 2, 3))])
  expect program.nodes == [
    Node { address: 0, instruction: :implied(:nothing) },
    Node { address: 1, instruction: none },
  ]
  expect program.code_spans() == [mark(0)]
}

test "a mark is found in an operand that wraps around the end of memory" {
  source = ".byte 0, 0, 1 / .org 0xffff / .byte 0x41"
  expect program_of(source, [2, 0xffff], [mark(each(0xffff, 0, 1))]).code_spans() == [mark(2)]
}

test "a byte is still code if a translated instruction overlaps one that isn't" {
  // The jump is to the operand of `lda`, which begins a second `lda` that has the marked byte.
  program = program_of("sta 7 / jz 7 / lda #0x41 / halt / .byte 0", [0], [mark(9)])
  expect program.nodes[program.index_of(7)].instruction is none
  expect program.refuse_writes_into_code() fails WriteIntoCode { writer: Node { address: 0, .. } }
}

test "a direct write is refused if it's to any byte of any instruction" {
  mnemonic = each("sta", "stx", "inc", "dec")
  address = each(0..12)
  program = program_of("{mnemonic} {address} / jmp 8 / .byte 0, 0 / lda #1 / .byte 0")
  if address is 6 | 7 | 11 {
    expect program.refuse_writes_into_code() succeeds
  } else {
    expect program.refuse_writes_into_code() fails WriteIntoCode { writer: Node { address: 0, .. } }
  }
}

test "other writes aren't refused" {
  source = each("sta 0,x / halt", "sta (0),x / halt", "halt / sta 0")
  expect program_of(source).refuse_writes_into_code() succeeds
}

test "the spans have just the bytes that are code" (seed: u64) {
  sample = samples.marked_sample(seed, 20)
  marked = sample.marked.first_items(each(0, 3))
  program = Program(sample.image, sample.entries + [0xfffe, 0xffff], marked)
  var expected = List<Span>()
  for address in 0..a8.memory_size {
    if not program.is_code(u16(address)) { continue }
    if edit expected.last() is some(span) and span.last == address - 1 {
      span.last += 1
    } else {
      expected.push(Span { first: u16(address), last: u16(address) })
    }
  }

  expect program.code_spans() == expected
}
