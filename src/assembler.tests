test "an instruction's text assembles to its bytes" (instruction: Instruction) {
  var bytes = List<u8>()
  instruction.encode(edit bytes)
  text = if instruction is :illegal { ".byte 0" } else { "{instruction}" }
  expect assemble(text).image == bytes
}

test "labels, names and data" {
  assembled = assemble("""
    count = 0x200        ; a comment
    start: lda #>table
      ldx #<table + 1
      sta (count - 1),x
      .org 9
    table: .word start, table
      .byte "a;b", ';', ',', 10
    """)

  expect assembled.image
    == concat([[0x40, 0, 0x44, 10, 0x23, 0xff, 1, 0, 0, 0, 0, 9, 0], "a;b;,\n"])
  expect assembled.names.get("table") == 9
}

fn mistake_in(source: Str) -> Text {
  _ = assemble(source) catch e { return "{e.line_number}: {e.message}" }
  "none"
}

test mistake_in {
  "nop\nfly"               => "2: fly isn't an instruction"
  "jmp nowhere"            => "1: nowhere isn't defined"
  "a: nop\na: nop"         => "2: a is defined twice"
  "lda #256"               => "1: 256 doesn't fit in a byte"
  "lda 65536"              => "1: 65536 isn't a 16-bit number"
  "lda 0 - 1"              => "1: -1 isn't a 16-bit number"
  "sta #1"                 => "1: expected a value"
  "lda"                    => "1: expected a value"
  ".byte"                  => "1: expected a value"
  "ret 1"                  => "1: ret takes no operand"
  "5"                      => "1: expected an instruction"
  "lda é"                  => "1: unexpected character"
  ".byte \"a"              => "1: the text never ends"
  "nop\n.org 0"            => "2: .org can't go backward"
  ".org 0xffff\nlda #1"    => "2: the image is over 64 KiB"
  ".org 0xffff\nnop\nend:" => "3: end is past the end of memory"
}
