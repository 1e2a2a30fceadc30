import ./firmware { Span }
import ./snippets { image_of }

fn translation_of(source: Str, marked: [Span] = []) -> Translation {
  translator.translate(image_of(source), [0], marked)
}

test "a listing, in which two flags are read and neither is saved" {
  translation = translation_of("again: in / cmp #7 / jz again / add 0x200,x / jc again / halt")
  expect side_by_side(translation) == """
    table lookup              0x0005  or r14, r0, 0
                              0x0007  ldc16 r13, [r14 + 0]
                              0x0009  bne r13, r15, 0x0012
                              0x000d  ldc24 r14, [r14 + 2]
                              0x0010  jr r14
                              0x0012  trap untranslated, r15
    0x0000  in                0x0014  in a
    0x0001  cmp #7
    0x0003  jz 0x0000         0x0016  beq a, 7, 0x0014
    0x0006  add 0x0200,x      0x001a  ldb r7, [x + 0x0200]
                              0x001e  add c, a, r7
                              0x0021  and a, c, 255
    0x0009  jc 0x0000         0x0023  bgt c, 255, 0x0014
    0x000c  halt              0x0026  trap halt, r0

    """

  expect summary(translation) == """
    A8:  6 instructions in 13 bytes
    R32: 13 instructions in 40 bytes, with the address table
    instructions that only imitate flags: 0

    """

  expect warnings(translation) == []
}

test "illegal instructions that may be reached get a warning" {
  expect warnings(translation_of("nop"))
    == ["an illegal instruction at 0x0001 may be reached, and would stop the firmware"]
  expect warnings(translation_of("jz 9"))
    == ["an illegal instruction at 0x0003, and 1 more, may be reached, and would stop the firmware"]
}

test "a marked instruction is listed as a stop, and isn't counted as old code" {
  translation = translation_of("add #1 / adc 0x200 / halt", [Span { first: 4, last: 4 }])
  expect side_by_side(translation).ends_with("""
    0x0000  add #1            0x0014  add a, a, 1
                              0x0016  and a, a, 255
    0x0002  not translated    0x0018  or r15, r0, 2
                              0x001b  trap marked, r15

    """)
  expect summary(translation).starts_with("A8:  1 instruction in 2 bytes\n")
}

test "a marked instruction's stop is as large as an illegal one's" {
  address = each(u16(1), 2, 255, 256, 0xffff)
  source = if address < 3 { "nop / ".repeat(address) } else { "jmp {address}" }
  marked = translation_of(source, [Span { first: address, last: address }])
  illegal = translation_of(source)
  expect marked.firmware.code.size == illegal.firmware.code.size
  expect marked.instruction_count == illegal.instruction_count
}

test "marked instructions get one warning, and don't count as illegal" {
  source = "jz 30 / jc 20 / jv 10"
  expect warnings(translation_of(source, [Span { first: 9, last: 30 }])) == [
    "the instruction at 0x0009, and 3 more, is marked as data, and would stop the firmware if reached",
  ]
  expect warnings(translation_of(source, [Span { first: 20, last: 29 }])) == [
    "an illegal instruction at 0x0009, and 2 more, may be reached, and would stop the firmware",
    "the instruction at 0x0014 is marked as data, and would stop the firmware if reached",
  ]
}
