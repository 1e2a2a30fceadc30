import ./assembler
import ./samples

fn program_of(source: Str, entries: [u16] = [0]) -> Program {
  Program(assembler.assemble(source).image, entries)
}

fn found(source: Str) -> List<u16> { program_of(source).nodes.map(node => node.address) }

test found {
  "nop\nhalt\nnop"                    => [0, 1]
  "jmp 4\nnop\nret"                   => [0, 4]
  "jz 5\nhalt\nnop\nhalt"             => [0, 3, 5]
  "call 5\nhalt\nnop\nret"            => [0, 3, 5]
  "jmi 3\n.word 5\nhalt"              => [0]
  "lda #1\njmp 1"                     => [0, 1, 2]
  "jmp 0xffff"                        => [0, 0xffff]
  "jmp 0xfffe\n.org 0xfffe\nnop\nnop" => [0, 0xfffe, 0xffff]
}

test "entry points are followed, whatever their order" {
  program = program_of("halt\nnop\nnop\nhalt", [2, 0, 2])
  expect program.entries == [0, 2]
  expect program.code_spans() == [Span { first: 0, last: 0 }, Span { first: 2, last: 3 }]
}

test "an instruction can wrap around the end of memory" {
  program = program_of(".byte 0, 0, 1\n.org 0xffff\n.byte 0x41", [0xffff])
  expect program.code_spans() == [Span { first: 0, last: 2 }, Span { first: 0xffff, last: 0xffff }]
}

test "a direct write is refused if it's to any byte of any instruction" {
  mnemonic = each("sta", "stx", "inc", "dec")
  address = each(0..12)
  program = program_of("{mnemonic} {address}\njmp 8\n.byte 0, 0\nlda #1\n.byte 0")
  if address is 6 | 7 | 11 {
    expect program.refuse_writes_into_code() succeeds
  } else {
    expect program.refuse_writes_into_code() fails WriteIntoCode { writer: Node { address: 0, .. } }
  }
}

test "other writes aren't refused" {
  source = each("sta 0,x\nhalt", "sta (0),x\nhalt", "halt\nsta 0")
  expect program_of(source).refuse_writes_into_code() succeeds
}

test "the spans have just the bytes that are code" (seed: u64) {
  sample = samples.sample(seed, 20)
  program = Program(sample.image, sample.entries + [0xfffe, 0xffff])
  var expected = List<Span>()
  for address in 0..a8.memory_size {
    if not program.is_code(u16(address)) { continue }
    if edit expected.last() is some(span) and span.last == address - 1 {
      span.last += 1
    } else {
      expected.push(Span { first: u16(address), last: u16(address) })
    }
  }

  expect program.code_spans() == expected
}
