// Tests `survey` and `--find-targets`.
import server/scenarios { CommandResult, read_file, read_file_bytes, run_command, write_file }
import ./main {
  counter_source, failure, make_image, marked_entry, marked_warning, open_warning, panel_handlers,
  panel_summary, stray_jump, tables_source, translate_with, untranslated_stop, with_tool,
}
import ./snippets { panel_source }

const search_source = """
  start:  in
          sta 0x1000
          ldx #0
  find:   lda keys,x
          jz start
          cmp 0x1000
          jz found
          inx
          jmp find
  found:  txa
          shl
          tax
          jmi handlers,x
  one:    lda #49
          out
          jmp start
  two:    lda text
          out
          jmp start
  keys:   .byte "AB", 0
  handlers:
          .word one, two
  text:   .byte "high", 0
          .org 0x200
  """

const shift_source = """
  start:  in
          and #0x80
          ldx #6
  shift:  shr
          dex
          jnz shift
          tax
          jmi table,x
  one:    lda #1
  two:    add #48
          out
          inc 0x1000
          jmp start
  table:  .word one, two
  text:   .byte "high", 0
          .org 0x100
  """

const poll_source = """
  start:  ldx #0
  next:   call poll
          inx
          inx
          cpx #4
          jc next
          jmp start
  one:    in
  two:    sta 0x1000
          out
          ret
  poll:   jmi table,x
  table:  .word one, two
          .byte "high", 0
  """

const held_source = """
  start:  in
          sta 0x1000
          in
          tax
          call fill
          call pause
          and #2
          tax
          jmi table,x
  fill:   sta 0x2000,x
          inx
          dec 0x1000
          jnz fill
          ret
  pause:  dex
          jnz pause
          ret
  one:    out
  two:    jmp start
  table:  .word one, two
  """

const rounds_source: Str = embed "../examples/rounds.asm"

// The image ports from its start alone, with no warning, and sends what the original does.
fn check_port(input: Str) {
  ported = translate_with("--find-targets")
  expect ported.exit_code == 0 and ported.stderr == ""
  original = run_command("run-old old", input: input)
  expect original.stdout != "" and run_command("run new", input: input) == original
}

test "survey lists a write into code without failing" with scenarios {
  with_tool(() => {
    make_image(counter_source)
    expect run_command("survey old -e 0")
      == CommandResult { stdout: "write 0x0006: 0x0017\njumps: 0 settled, 0 open\n" }
    expect run_command("survey old -e 0 --data 0x17")
      == CommandResult { stdout: "jumps: 0 settled, 0 open\n" }
  })
}

test "survey settles a table of words and a vector, each with an index that's held across a call"
    with scenarios {
  with_tool(() => {
    make_image(tables_source)
    expect run_command("survey old -e 0") == CommandResult {
      stdout: """
        jump 0x000d: 0x0010 0x0016
        jump 0x002e: 0x0035 0x0100
        unreached 0x003b-0x00ff
        unreached 0x0106-0x0115
        jumps: 2 settled, 0 open

        """,
    }

    marks = "--data 0x36 --data 0x54-0xff --data 0x106-0xffff"
    expect run_command("survey old -e 0 -e 0x3b {marks}") == CommandResult {
      stdout: """
        jump 0x000d: 0x0010 0x0016
        jump 0x002e: 0x0035 0x0100
        jump 0x003e: open
        unreached 0x0035-0x0035
        unreached 0x0037-0x003a
        unreached 0x0041-0x0053
        jumps: 2 settled, 1 open

        """,
    }

    expect run_command("survey old -e 0 -e 0x35 --data 0x36") == marked_entry("0x0035")
  })
}

test "survey fails as translate does for bad options, files and marked entry points"
    with scenarios {
  with_tool(() => {
    make_image(counter_source)
    write_file("large", List.filled(65_537, u8(1)))
    for arguments in ["missing -e 0", "large -e 0", "old -e 0x17 -e 0x14 --data 0x16-0x17"] {
      refused = run_command("survey {arguments}")
      expect refused.exit_code == 2 and refused == run_command("translate {arguments} -o new")
    }

    for arguments in ["old", "old -e 0x10000", "old -e 0 --data 2-1", "old -e 0 -o new"] {
      refused = run_command("survey {arguments}")
      expect refused.exit_code == 2 and refused.stdout == ""
    }
  })
}

test "--find-targets does what an -e for each target does" with scenarios {
  with_tool(() => {
    make_image("jmi w / jmi w + 2 / lda #'k' / out / halt / w: .word 3, 6")
    options = each("", "--any-target", "--listing")
    by_hand = run_command("translate old -o by_hand -e 0 -e 3 -e 6 {options}")
    expect by_hand.exit_code == 0 and translate_with("--find-targets {options}") == by_hand
    expect read_file_bytes("new") == read_file_bytes("by_hand")
    expect run_command("run new") == CommandResult { stdout: "k" }
  })
}

test "the panel ports from its start alone" with scenarios {
  with_tool(() => {
    make_image(panel_source)
    expect translate_with(panel_handlers).exit_code == 0
    by_hand = read_file_bytes("new")
    expect translate_with("--find-targets") == CommandResult { stdout: panel_summary }
    expect read_file_bytes("new") == by_hand
  })
}

test "a found target that's marked stops the firmware, and one that's given is refused"
    with scenarios {
  with_tool(() => {
    make_image("jmi w / halt / w: .word 3")
    options = "--find-targets --data 3 {each("", "--any-target")}"
    expect translate_with(options).exit_code == 0
    expect run_command("run new") == untranslated_stop("0x0003")
    expect translate_with("{options} -e 3") == marked_entry("0x0003")
  })
}

test "found code can reopen a jump, and get the translation refused" with scenarios {
  with_tool(() => {
    make_image(tables_source)
    expect run_command("survey old -e 0x41") == CommandResult {
      stdout: """
        jump 0x0045: open
        write 0x004e: 0x0043
        unreached 0x0000-0x0040
        unreached 0x0054-0x0115
        jumps: 0 settled, 1 open

        """,
    }

    expect run_command("translate old -o new -e 0x41 --find-targets")
      == failure(1, "refused: `inc 0x0043` at 0x004e writes into code")
    expect read_file("new") is none
  })
}

test "a settled jump whose word a pointer changes still arrives or stops" with scenarios {
  with_tool(() => {
    make_image("in / sta (p),x / jmi w / lda #'k' / out / halt / w: .word 7 / p: .word w")
    expect translate_with("--find-targets").stderr == ""
    expect run_command("run new", input: "\u{0}\u{7}") == CommandResult { stdout: "k" }
    expect run_command("run new", input: "\u{9}") == untranslated_stop("0x0009")
  })
}

test "--find-targets warns of open jumps, after the other warnings" with scenarios {
  with_tool(() => {
    make_image("jz 6 / jmi 0x100 / jc 12 / jmi 0x100 / halt")
    expect translate_with("").stderr == ""
    expect translate_with("--find-targets").stderr == open_warning("0x0003, and 1 more,")
    expect translate_with("--find-targets --data 9").stderr
      == marked_warning("0x0009") + open_warning("0x0003")
  })
}

test "firmware with an open jump is translated with a warning, and runs" with scenarios {
  with_tool(() => {
    make_image(tables_source)
    stdout = """
      A8:  35 instructions in 71 bytes
      R32: 55 instructions in 179 bytes, with the address table
      instructions that only imitate flags: 0

      """
    expect translate_with("-e 0x3b --find-targets")
      == CommandResult { stdout, stderr: open_warning("0x003e") }
    expect run_command("run new", input: "BA0DC1A2B") == CommandResult { stdout: ">s>>c>>b>>>s" }
  })
}

test "an open jump stops the firmware until its target is given" with scenarios {
  with_tool(() => {
    make_image(tables_source)
    port = "translate old -o new -e 0x3b --find-targets"
    expect run_command(port).stderr == open_warning("0x003e")
    expect run_command("run new -e 0x3b", input: "\u{1}") == untranslated_stop("0x0010")
    expect run_command("{port} -e 0x10").stderr == open_warning("0x003e")
    expect run_command("run new -e 0x3b", input: "\u{1}") == CommandResult { stdout: "s" }
  })
}

test "a search loop's index leaves its jump open, so what follows the table can be set"
    with scenarios {
  with_tool(() => {
    make_image(search_source)
    expect run_command("survey old -e 0").stdout
      == "jump 0x0019: open\nunreached 0x001c-0x01ff\njumps: 0 settled, 1 open\n"

    stdout = """
      A8:  19 instructions in 41 bytes
      R32: 34 instructions in 105 bytes, with the address table
      instructions that only imitate flags: 0

      """
    expect translate_with("-e 0x1c -e 0x22 --find-targets --set 0x30=72")
      == CommandResult { stdout, stderr: open_warning("0x0019") }
    expect run_command("run new", input: "ABC") == CommandResult { stdout: "1H" }
  })
}

test "an index that's shifted in a counted loop has just its own targets" with scenarios {
  with_tool(() => {
    make_image(shift_source)
    expect run_command("survey old -e 0") == CommandResult {
      stdout: "jump 0x000b: 0x000e 0x0010\nunreached 0x0019-0x00ff\njumps: 1 settled, 0 open\n",
    }

    check_port("aéb")
  })
}

test "a loop that calls each handler in turn has just those targets" with scenarios {
  with_tool(() => {
    make_image(poll_source)
    expect run_command("survey old -e 0") == CommandResult {
      stdout: "jump 0x0015: 0x000f 0x0010\nunreached 0x0018-0x0020\njumps: 1 settled, 0 open\n",
    }

    check_port("abc")
  })
}

test "a command that's held across two plain loops is settled" with scenarios {
  with_tool(() => {
    make_image(held_source)
    expect run_command("survey old -e 0") == CommandResult {
      stdout: "jump 0x000f: 0x0022 0x0023\nunreached 0x0026-0x0029\njumps: 1 settled, 0 open\n",
    }

    check_port("1a2b3d")
  })
}

test "a count in a variable gives a jump too many targets, and -e gets round that" with scenarios {
  with_tool(() => {
    make_image(rounds_source)
    expect run_command("survey old -e 0").stdout
      .starts_with("jump 0x0010: 0x0000 0x0013 0x0015 0x1500 0x6968\nwrite 0x0018: 0x1500\n")
    expect translate_with("--find-targets")
      == failure(1, "refused: `inc 0x1500` at 0x0018 writes into code")
    expect translate_with("--find-targets --data 0x1500").exit_code == 0
    expect translate_with("--find-targets --data 0x1500 --set 0x22=72") == stray_jump("0x0010")
    expect translate_with("-e 0x13 -e 0x15 --set 0x22=72").exit_code == 0
    expect run_command("run new", input: "aé") == CommandResult { stdout: "122" }
  })
}
