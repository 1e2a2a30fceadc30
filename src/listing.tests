import ./assembler

fn translation_of(source: Str) -> Translation {
  translator.translate(assembler.assemble(source).image, [0])
}

test "a listing, in which two flags are read and neither is saved" {
  translation = translation_of("again: in\ncmp #7\njz again\nadd 0x200,x\njc again\nhalt")
  expect side_by_side(translation) == """
    table lookup              0x0005  or r14, r0, 0
                              0x0007  ldc16 r13, [r14 + 0]
                              0x0009  bne r13, r15, 0x0012
                              0x000d  ldc24 r14, [r14 + 2]
                              0x0010  jr r14
                              0x0012  trap untranslated, r15
    0x0000  in                0x0014  in a
    0x0001  cmp #7
    0x0003  jz 0x0000         0x0016  beq a, 7, 0x0014
    0x0006  add 0x0200,x      0x001a  ldb r7, [x + 0x0200]
                              0x001e  add c, a, r7
                              0x0021  and a, c, 255
    0x0009  jc 0x0000         0x0023  bgt c, 255, 0x0014
    0x000c  halt              0x0026  trap halt, r0

    """

  expect summary(translation) == """
    A8:  6 instructions in 13 bytes
    R32: 13 instructions in 40 bytes, with the address table
    instructions that only imitate flags: 0

    """

  expect warning(translation) is none
}

test "illegal instructions that may be reached get a warning" {
  expect warning(translation_of("nop"))
    == "an illegal instruction at 0x0001 may be reached, and would stop the firmware"
  expect warning(translation_of("jz 9"))
    == "an illegal instruction at 0x0003, and 1 more, may be reached, and would stop the firmware"
}
