// Tests `--data`.
import server/scenarios { CommandResult, read_file, read_file_bytes, run_command, write_file }
import ./main {
  counter_source, failure, make_image, marked_entry, marked_stop, marked_warning, panel_handlers,
  panel_summary, translate_with, untranslated_stop, with_tool,
}
import ./snippets { panel_source }

test "a variable that's taken for code is refused until it's marked" with scenarios {
  with_tool(() => {
    write_file("source", counter_source)
    expect run_command("assemble source -o old")
      == CommandResult { stdout: "0x0000 start\n0x0010 fatal\n0x0014 fault\n0x0017 count\n" }
    expect run_command("run-old old", input: "ab!c") == CommandResult { stdout: "12F" }
    refused = failure(1, "refused: `inc 0x0017` at 0x0006 writes into code")
    expect translate_with("") == refused
    expect translate_with("--data 0x18-0xffff") == refused

    translated =
      translate_with(each("--data 0x17", "--data 23-23", "--data 0x18-0x30 --data 23-0x20"))
    expect translated.exit_code == 0 and translated.stdout == """
      A8:  11 instructions in 23 bytes
      R32: 20 instructions in 55 bytes, with the address table
      instructions that only imitate flags: 0

      """

    expect translated.stderr == marked_warning("0x0017")
    expect run_command("run new", input: "ab!c") == CommandResult { stdout: "12F" }
  })
}

test "a marked byte can be written and read in each mode" with scenarios {
  with_tool(() => {
    place = each("kept", "kept - 2,x", "(base),x")
    make_image("""
      ldx #2 / lda #'j' / sta {place} / inc {place} / lda {place} / out / sec / jc done
      kept: .byte 0 / done: halt / base: .word kept - 2
      """)
    expect translate_with("--data 18").exit_code == 0
    expect run_command("run new") == CommandResult { stdout: "k" }
  })
}

test "marks on bytes that weren't taken for code change nothing" with scenarios {
  with_tool(() => {
    make_image(panel_source)
    expect translate_with(panel_handlers).exit_code == 0
    unmarked = read_file_bytes("new")
    expect translate_with("{panel_handlers} --data 0x800-0xffff")
      == CommandResult { stdout: panel_summary }
    expect read_file_bytes("new") == unmarked
  })
}

test "beside a mark, the code that's translated still can't be written" with scenarios {
  with_tool(() => {
    make_image("sta 5 / call 7 / .byte 0 / halt")
    expect translate_with("--data 6")
      == failure(1, "refused: `sta 0x0005` at 0x0000 writes into code")

    // The byte would keep its value.
    make_image("lda 8,x / sta 8,x / call 10 / .byte 0 / halt")
    expect translate_with("--data 9").exit_code == 0
    expect run_command("run new") == failure(1, "stopped: write into the code at 0x0008")
  })
}

test "a wrong mark stops the firmware when it gets there" with scenarios {
  with_tool(() => {
    make_image(counter_source)
    translated = translate_with("--data 0x11 --data 0x17-0xffff")
    expect translated.exit_code == 0 and translated.stdout == """
      A8:  8 instructions in 19 bytes
      R32: 19 instructions in 53 bytes, with the address table
      instructions that only imitate flags: 0

      """

    expect translated.stderr == marked_warning("0x0010, and 1 more,")
    expect run_command("run new", input: "ab!c") == marked_stop("0x0010", "12")
  })
}

test "each way of arriving at a marked instruction stops there" with scenarios {
  with_tool(() => {
    way = each("nop / nop / nop", "jnz 0x10", "jmp 0x10", "call 0x10", "call back")
    make_image("jmp 10 / back: ret / .org 10 / lda #'k' / out / {way} / lda #'x' / out / halt")
    expect translate_with("--data {each(0x10, 0x11)}{each("", " --any-target")}").exit_code == 0
    expect run_command("run new") == marked_stop("0x0010", "k")
  })
}

test "an indirect jump to a marked instruction stops, even with --any-target" with scenarios {
  with_tool(() => {
    make_image("jz 6 / jmi target / lda #'x' / out / halt / target: .word 6")
    expect translate_with("--data 7{each("", " --any-target")}").exit_code == 0
    expect run_command("run new") == untranslated_stop("0x0006")
  })
}

test "the lowest entry point that's marked is named, and nothing is saved" with scenarios {
  with_tool(() => {
    make_image(counter_source)
    write_file("new", "earlier")

    // With the last of these, the write to `count` would be refused too.
    options = each(
      "-e 0x14 --data 0x16-0x17",
      "-e 0x17 -e 0x14 --data 0x16-0x17",
      "-e 0x14 -e 0x17 --data 0x14",
    )
    expect translate_with("{options}{each("", " --any-target")}") == marked_entry("0x0014")
    expect read_file("new") == "earlier"
  })
}

test "ranges that can't be used" with scenarios {
  with_tool(() => {
    make_image(counter_source)
    range =
      each("0x18-0x17", "", "-", "5-", "-5", "1-2-3", "1--2", "0x", "count", "+5", "5-0x10000")
    refused = translate_with("--data={range}")
    expect refused.exit_code == 2 and refused.stdout == "" and refused.stderr.contains("--data")
    expect read_file("new") is none
  })
}
