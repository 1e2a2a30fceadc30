// Tests a survey's report. The survey_*.tests files have its targets, its effort and settings.
import ./snippets { image_of }

fn report_of(source: Str, entries: [u16] = [0], marked: [Span] = []) -> Text {
  Survey(image_of(source), entries, marked).report()
}

test "a constant word's target becomes an entry point, until no more are found" {
  expect report_of("jmi w / b: halt / nop / a: jmi w + 2 / w: .word a, b") == """
    jump 0x0000: 0x0005
    jump 0x0005: 0x0003
    unreached 0x0004-0x0004
    unreached 0x0008-0x000b
    jumps: 2 settled, 0 open

    """
}

test "a word is constant even if it's marked, but not if it runs past the image's end" {
  expect report_of("jmi 3 / .word 0", [0], [Span { first: 3, last: 9 }])
    == "jump 0x0000: 0x0000\njumps: 1 settled, 0 open\n"
  expect report_of("jmi 3 / .byte 0")
    == "jump 0x0000: open\nunreached 0x0003-0x0003\njumps: 0 settled, 1 open\n"
}

test "found code reopens a jump, and stays" {
  write = each("sta w", "dec w + 1", "stx w - 255,x", "inc w + 1,x")
  expect report_of("jmi w / a: {write} / halt / .org 0x200 / w: .word a")
    == "jump 0x0000: open\nunreached 0x0007-0x0201\njumps: 0 settled, 1 open\n"
}

test "a write that can't reach the word, or goes through a pointer, leaves it constant" {
  write = each("sta w - 1", "dec w + 2", "stx w - 256,x", "inc w + 2,x", "sta (w),x")
  expect report_of("jmi w / a: {write} / halt / .org 0x200 / w: .word a")
    == "jump 0x0000: 0x0003\nunreached 0x0007-0x0201\njumps: 1 settled, 0 open\n"
}

test "a marked target is listed, but not followed" {
  expect report_of("jmi w / a: sta w / w: .word a", [0], [Span { first: 4, last: 4 }]) == """
    jump 0x0000: 0x0003
    unreached 0x0003-0x0003
    unreached 0x0005-0x0007
    jumps: 1 settled, 0 open

    """
}

test "each direct write into code is listed" {
  expect report_of("sta 9 / sta 0,x / inc 2 / stx 13 / halt / .byte 0")
    == "write 0x0000: 0x0009\nwrite 0x0006: 0x0002\nunreached 0x000d-0x000d\njumps: 0 settled, 0 open\n"
}

test "an empty image has nothing to list" { expect report_of("") == "jumps: 0 settled, 0 open\n" }
