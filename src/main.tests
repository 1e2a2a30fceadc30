// These tests run the real main on a simulated machine.
import server/scenarios { CommandResult, read_file, read_file_bytes, run_command, write_file }
import ./snippets { panel_source, source_of }

const panel_input = "B30\nB120\nC100\nC28\nC250\nD200\nD255\nD256\n?\n"
const panel_output = """
  ok
  ALARM: bilge water high
  ok
  ALARM: cargo temperature off scale
  ok
  00200
  00455
  bad reading

  """

fn with_tool(scene: fn()) { scenarios.run(main, autostart: false, scene) }

// Assembles the snippet as the file "old".
fn make_image(snippet: Str) {
  write_file("source", source_of(snippet))
  expect run_command("assemble source -o old").exit_code == 0
}

fn failure(exit_code: Int, message: Str) -> CommandResult {
  CommandResult { exit_code, stderr: "refit: {message}\n" }
}

test "the panel runs on the old machine" with scenarios {
  with_tool(() => {
    make_image(panel_source)
    expect run_command("run-old old", input: panel_input) == CommandResult { stdout: panel_output }
  })
}

test "assemble prints the labels, or the first mistake" with scenarios {
  with_tool(() => {
    write_file("good", "nop\nnext: halt")
    write_file("bad", "nop\nfly")
    expect run_command("assemble good -o old") == CommandResult { stdout: "0x0001 next\n" }
    expect run_command("assemble bad -o old") == failure(1, "line 2: fly isn't an instruction")
    expect run_command("assemble good -o good") == failure(2, "the output would replace the input")
    expect read_file("good") == "nop\nnext: halt"
  })
}

test "a run's options and errors" with scenarios {
  with_tool(() => {
    make_image("spin: jmp spin / lda #'k' / out / halt / ret")
    expect run_command("run-old old -e 3 --stats")
      == CommandResult { stdout: "k", stderr: "ran 2 instructions\n" }
    expect run_command("run-old old --max-steps 9")
      == failure(1, "still running after 9 instructions")
    expect run_command("run-old old -e 0x7")
      == failure(1, "stopped: a return has no call to go back to")
    expect run_command("run-old old -e 0x10000").exit_code == 2
    expect run_command("run-old missing") == failure(2, "\"missing\": no such file or folder")

    write_file("large", List.filled(65_537, u8(1)))
    expect run_command("run-old large")
      == failure(2, "the image is larger than the A8's 64 KiB of memory")
  })
}

const translate_panel = "translate old -o new -e 0 -e 0x1a -e 0x51 -e 0x60 -e 0x7a"
const panel_summary = """
  A8:  106 instructions in 262 bytes
  R32: 162 instructions in 504 bytes, with the address table
  instructions that only imitate flags: 8

  """

test "the translated panel does what the old one did" with scenarios {
  with_tool(() => {
    make_image(panel_source)
    expect run_command(translate_panel) == CommandResult { stdout: panel_summary }
    expect run_command("run new", input: panel_input) == CommandResult { stdout: panel_output }

    // The self-test reads the old code.
    checksum = read_file_bytes("old")?.sum(byte => Int(byte)) else panic("it was just assembled")
    expect run_command("run new", input: "A0\n").stdout == "{checksum.zero_pad(5)}\n"
  })
}

test "a long run counts each instruction, and stops just at its limit" with scenarios {
  with_tool(() => {
    // The lookup takes five instructions, and then each pass takes four and sends a byte.
    make_image("again: xor #1 / xor #2 / out / jmp again")
    expect run_command("translate old -o new -e 0").exit_code == 0
    limit = each(1_500_003..1_500_007)
    stopped = run_command("run new --max-steps {limit} --stats")
    expect stopped.exit_code == 1 and stopped.stdout.size == (limit - 4) / 4
    expect stopped.stderr
      == "ran {limit} instructions\nrefit: still running after {limit} instructions\n"
  })
}

test "an indirect jump to an address that wasn't translated stops with an error" with scenarios {
  with_tool(() => {
    make_image(panel_source)
    expect run_command("translate old -o new -e 0 -e 0x51").exit_code == 0
    stopped = failure(1, "stopped: jump to 0x0060, which isn't a translated entry point")
    expect run_command("run new", input: "B1\nC1\nB1\n")
      == CommandResult { ..stopped, stdout: "ok\n" }
    expect run_command("run new -e 0x60") == stopped
  })
}

test "a direct write into code is refused, and the output is left alone" with scenarios {
  with_tool(() => {
    make_image("again: lda #0 / out / inc again + 1 / jmp again")
    write_file("new", "earlier")
    expect run_command("translate old -o new -e 0")
      == failure(1, "refused: `inc 0x0001` at 0x0003 writes into code")
    expect read_file("new") == "earlier"
  })
}

test "any other write into code stops the firmware" with scenarios {
  with_tool(() => {
    make_image("ldx #4 / again: sta 0xfffe,x / jmp again")
    expect run_command("translate old -o new -e 0").exit_code == 0
    expect run_command("run new") == failure(1, "stopped: write into the code at 0x0002")
  })
}

test "files and options that can't be used" with scenarios {
  with_tool(() => {
    make_image("halt")
    expect run_command("translate old -o new").exit_code == 2
    expect run_command("translate old -o old -e 0")
      == failure(2, "the output would replace the input")
    expect run_command("run old") == failure(2, "can't load the file: it isn't R32 firmware")
  })
}

test "whatever fails, the output is the earlier file or the whole new one" with scenarios {
  with_tool(() => {
    make_image("halt")
    write_file("new", "earlier")
    scenarios.check_all_or_nothing("translate old -o new -e 0")
  })
}

test "a command that fails because it can't print leaves the output alone" with scenarios {
  with_tool(() => {
    make_image("start: halt")
    write_file("new", "earlier")
    command = scenarios.start_command(
      each(
        "translate old -o new -e 0",
        "translate old -o new -e 0 --listing",
        "assemble source -o new",
      )
    )

    command.close_output()
    exit_code = command.wait_for_exit(1s)
    expect read_file("new") == "earlier"
    expect exit_code == 2 and command.stderr() == "refit: \"standard output\": it's closed\n"
  })
}

test "translate can print a listing, and warns of an illegal instruction" with scenarios {
  with_tool(() => {
    make_image("nop")
    translated = run_command("translate old -o new -e 0 --listing")
    expect translated.exit_code == 0 and translated.stdout.contains("0x0001  illegal")
    expect translated.stderr.starts_with("refit: warning: an illegal instruction at 0x0001 ")
    expect run_command("run new") == failure(1, "stopped: illegal instruction at 0x0001")
  })
}

test "--any-target lets an indirect jump into the middle of a routine" with scenarios {
  with_tool(() => {
    // The jump arrives with Z set, though A isn't 0.
    make_image(
      "lda #'k' / middle: jz done / ldx #0 / jmi target / done: out / halt / target: .word middle"
    )
    expect run_command("translate old -o new -e 0").exit_code == 0
    expect run_command("run new")
      == failure(1, "stopped: jump to 0x0002, which isn't a translated entry point")
    expect run_command("translate old -o new -e 0 --any-target").exit_code == 0
    expect run_command("run new") == CommandResult { stdout: "k" }
  })
}

const counter_source: Str = embed "../examples/counter.asm"

fn translate_with(options: Str) -> CommandResult {
  run_command("translate old -o new -e 0 {options}")
}

fn marked_warning(places: Str) -> Text {
  "refit: warning: the instruction at {places} is marked as data, and would stop the firmware if reached\n"
}

fn marked_stop(address: Str, stdout: Str = "") -> CommandResult {
  message =
    "the instruction at {address} wasn't translated, since it has a byte that's marked as data"
  CommandResult { ..failure(1, "stopped: {message}"), stdout }
}

test "a variable that's taken for code is refused until it's marked" with scenarios {
  with_tool(() => {
    write_file("source", counter_source)
    expect run_command("assemble source -o old")
      == CommandResult { stdout: "0x0000 start\n0x0010 fatal\n0x0014 fault\n0x0017 count\n" }
    expect run_command("run-old old", input: "ab!c") == CommandResult { stdout: "12F" }
    refused = failure(1, "refused: `inc 0x0017` at 0x0006 writes into code")
    expect run_command("translate old -o new -e 0") == refused
    expect translate_with("--data 0x18-0xffff") == refused

    translated =
      translate_with(each("--data 0x17", "--data 23-23", "--data 0x18-0x30 --data 23-0x20"))
    expect translated.exit_code == 0 and translated.stdout == """
      A8:  11 instructions in 23 bytes
      R32: 20 instructions in 55 bytes, with the address table
      instructions that only imitate flags: 0

      """

    expect translated.stderr == marked_warning("0x0017")
    expect run_command("run new", input: "ab!c") == CommandResult { stdout: "12F" }
  })
}

test "a wrong mark stops the firmware when it gets there" with scenarios {
  with_tool(() => {
    make_image(counter_source)
    translated = translate_with("--data 0x11 --data 0x17-0xffff")
    expect translated.exit_code == 0 and translated.stdout == """
      A8:  8 instructions in 19 bytes
      R32: 19 instructions in 53 bytes, with the address table
      instructions that only imitate flags: 0

      """

    expect translated.stderr == marked_warning("0x0010, and 1 more,")
    expect run_command("run new", input: "ab!c") == marked_stop("0x0010", "12")
  })
}

test "each way of arriving at a marked instruction stops there" with scenarios {
  with_tool(() => {
    way = each("nop / nop / nop", "jnz 0x10", "jmp 0x10", "call 0x10", "call back")
    make_image("jmp 10 / back: ret / .org 10 / lda #'k' / out / {way} / lda #'x' / out / halt")
    expect translate_with("--data {each(0x10, 0x11)}{each("", " --any-target")}").exit_code == 0
    expect run_command("run new") == marked_stop("0x0010", "k")
  })
}

test "an indirect jump to a marked instruction stops, even with --any-target" with scenarios {
  with_tool(() => {
    make_image("jz 6 / jmi target / lda #'x' / out / halt / target: .word 6")
    expect translate_with("--data 7{each("", " --any-target")}").exit_code == 0
    expect run_command("run new")
      == failure(1, "stopped: jump to 0x0006, which isn't a translated entry point")
  })
}

test "a marked byte can be written and read in each mode" with scenarios {
  with_tool(() => {
    place = each("kept", "kept - 2,x", "(base),x")
    make_image("""
      ldx #2 / lda #'j' / sta {place} / inc {place} / lda {place} / out / sec / jc done
      kept: .byte 0 / done: halt / base: .word kept - 2
      """)
    expect translate_with("--data 18").exit_code == 0
    expect run_command("run new") == CommandResult { stdout: "k" }
  })
}

test "beside a mark, the code that's translated still can't be written" with scenarios {
  with_tool(() => {
    make_image("sta 5 / call 7 / .byte 0 / halt")
    expect translate_with("--data 6")
      == failure(1, "refused: `sta 0x0005` at 0x0000 writes into code")

    // The byte would keep its value.
    make_image("lda 8,x / sta 8,x / call 10 / .byte 0 / halt")
    expect translate_with("--data 9").exit_code == 0
    expect run_command("run new") == failure(1, "stopped: write into the code at 0x0008")
  })
}

test "the lowest entry point that's marked is named, and nothing is saved" with scenarios {
  with_tool(() => {
    make_image(counter_source)
    write_file("new", "earlier")

    // With the last of these, the write to `count` would be refused too.
    options = each(
      "-e 0x14 --data 0x16-0x17",
      "-e 0x17 -e 0x14 --data 0x16-0x17",
      "-e 0x14 -e 0x17 --data 0x14",
    )
    expect translate_with("{options}{each("", " --any-target")}")
      == failure(2, "the instruction at the entry point 0x0014 has a byte that's marked as data")
    expect read_file("new") == "earlier"
  })
}

test "ranges that can't be used" with scenarios {
  with_tool(() => {
    make_image(counter_source)
    range =
      each("0x18-0x17", "", "-", "5-", "-5", "1-2-3", "1--2", "0x", "count", "+5", "5-0x10000")
    refused = translate_with("--data={range}")
    expect refused.exit_code == 2 and refused.stdout == "" and refused.stderr.contains("--data")
    expect read_file("new") is none
  })
}

test "marks on bytes that weren't taken for code change nothing" with scenarios {
  with_tool(() => {
    make_image(panel_source)
    expect run_command(translate_panel).exit_code == 0
    unmarked = read_file_bytes("new")
    expect run_command("{translate_panel} --data 0x800-0xffff")
      == CommandResult { stdout: panel_summary }
    expect read_file_bytes("new") == unmarked
  })
}

test "survey lists a write into code without failing" with scenarios {
  with_tool(() => {
    make_image(counter_source)
    expect run_command("survey old -e 0")
      == CommandResult { stdout: "write 0x0006: 0x0017\njumps: 0 settled, 0 open\n" }
    expect run_command("survey old -e 0 --data 0x17")
      == CommandResult { stdout: "jumps: 0 settled, 0 open\n" }
  })
}

test "survey fails as translate does for bad options, files and marked entry points"
    with scenarios {
  with_tool(() => {
    make_image(counter_source)
    write_file("large", List.filled(65_537, u8(1)))
    for arguments in ["missing -e 0", "large -e 0", "old -e 0x17 -e 0x14 --data 0x16-0x17"] {
      refused = run_command("survey {arguments}")
      expect refused.exit_code == 2 and refused == run_command("translate {arguments} -o new")
    }

    for arguments in ["old", "old -e 0x10000", "old -e 0 --data 2-1", "old -e 0 -o new"] {
      refused = run_command("survey {arguments}")
      expect refused.exit_code == 2 and refused.stdout == ""
    }
  })
}

fn open_warning(places: Str) -> Text {
  "refit: warning: the jump at {places} is open, and would stop the firmware if its target isn't an entry point\n"
}

test "--find-targets does what an -e for each target does" with scenarios {
  with_tool(() => {
    make_image("jmi w / jmi w + 2 / lda #'k' / out / halt / w: .word 3, 6")
    options = each("", "--any-target", "--listing")
    by_hand = run_command("translate old -o by_hand -e 0 -e 3 -e 6 {options}")
    expect by_hand.exit_code == 0 and translate_with("--find-targets {options}") == by_hand
    expect read_file_bytes("new") == read_file_bytes("by_hand")
    expect run_command("run new") == CommandResult { stdout: "k" }
  })
}

test "--find-targets warns of open jumps, after the other warnings" with scenarios {
  with_tool(() => {
    make_image("jz 6 / jmi 0x100 / jc 12 / jmi 0x100 / halt")
    expect translate_with("").stderr == ""
    expect translate_with("--find-targets").stderr == open_warning("0x0003, and 1 more,")
    expect translate_with("--find-targets --data 9").stderr
      == marked_warning("0x0009") + open_warning("0x0003")
  })
}

test "a found target that's marked stops the firmware, and one that's given is refused"
    with scenarios {
  with_tool(() => {
    make_image("jmi w / halt / w: .word 3")
    options = "--find-targets --data 3 {each("", "--any-target")}"
    expect translate_with(options).exit_code == 0
    expect run_command("run new")
      == failure(1, "stopped: jump to 0x0003, which isn't a translated entry point")
    expect translate_with("{options} -e 3")
      == failure(2, "the instruction at the entry point 0x0003 has a byte that's marked as data")
  })
}

test "a settled jump whose word a pointer changes still arrives or stops" with scenarios {
  with_tool(() => {
    make_image("in / sta (p),x / jmi w / lda #'k' / out / halt / w: .word 7 / p: .word w")
    expect translate_with("--find-targets").stderr == ""
    expect run_command("run new", input: "\u{0}\u{7}") == CommandResult { stdout: "k" }
    expect run_command("run new", input: "\u{9}")
      == failure(1, "stopped: jump to 0x0009, which isn't a translated entry point")
  })
}

const tables_source: Str = embed "../examples/tables.asm"

test "survey settles a table of words and a vector, each with an index that's held across a call"
    with scenarios {
  with_tool(() => {
    make_image(tables_source)
    expect run_command("survey old -e 0") == CommandResult {
      stdout: """
        jump 0x000d: 0x0010 0x0016
        jump 0x002e: 0x0035 0x0100
        unreached 0x003b-0x00ff
        unreached 0x0106-0x0115
        jumps: 2 settled, 0 open

        """,
    }

    marks = "--data 0x36 --data 0x54-0xff --data 0x106-0xffff"
    expect run_command("survey old -e 0 -e 0x3b {marks}") == CommandResult {
      stdout: """
        jump 0x000d: 0x0010 0x0016
        jump 0x002e: 0x0035 0x0100
        jump 0x003e: open
        unreached 0x0035-0x0035
        unreached 0x0037-0x003a
        unreached 0x0041-0x0053
        jumps: 2 settled, 1 open

        """,
    }

    expect run_command("survey old -e 0 -e 0x35 --data 0x36")
      == failure(2, "the instruction at the entry point 0x0035 has a byte that's marked as data")
  })
}

test "found code can reopen a jump, and get the translation refused" with scenarios {
  with_tool(() => {
    make_image(tables_source)
    expect run_command("survey old -e 0x41") == CommandResult {
      stdout: """
        jump 0x0045: open
        write 0x004e: 0x0043
        unreached 0x0000-0x0040
        unreached 0x0054-0x0115
        jumps: 0 settled, 1 open

        """,
    }

    expect run_command("translate old -o new -e 0x41 --find-targets")
      == failure(1, "refused: `inc 0x0043` at 0x004e writes into code")
    expect read_file("new") is none
  })
}

test "firmware with an open jump is translated with a warning, and runs" with scenarios {
  with_tool(() => {
    make_image(tables_source)
    stdout = """
      A8:  35 instructions in 71 bytes
      R32: 55 instructions in 179 bytes, with the address table
      instructions that only imitate flags: 0

      """
    expect translate_with("-e 0x3b --find-targets")
      == CommandResult { stdout, stderr: open_warning("0x003e") }
    expect run_command("run new", input: "BA0DC1A2B") == CommandResult { stdout: ">s>>c>>b>>>s" }
  })
}

test "the panel ports from its start alone" with scenarios {
  with_tool(() => {
    make_image(panel_source)
    expect run_command(translate_panel).exit_code == 0
    by_hand = read_file_bytes("new")
    expect translate_with("--find-targets") == CommandResult { stdout: panel_summary }
    expect read_file_bytes("new") == by_hand
  })
}

test "an open jump stops the firmware until its target is given" with scenarios {
  with_tool(() => {
    make_image(tables_source)
    port = "translate old -o new -e 0x3b --find-targets"
    expect run_command(port).stderr == open_warning("0x003e")
    expect run_command("run new -e 0x3b", input: "\u{1}")
      == failure(1, "stopped: jump to 0x0010, which isn't a translated entry point")
    expect run_command("{port} -e 0x10").stderr == open_warning("0x003e")
    expect run_command("run new -e 0x3b", input: "\u{1}") == CommandResult { stdout: "s" }
  })
}

const search_source = """
  start:  in
          sta 0x1000
          ldx #0
  find:   lda keys,x
          jz start
          cmp 0x1000
          jz found
          inx
          jmp find
  found:  txa
          shl
          tax
          jmi handlers,x
  one:    lda #49
          out
          jmp start
  two:    lda text
          out
          jmp start
  keys:   .byte "AB", 0
  handlers:
          .word one, two
  text:   .byte "high", 0
          .org 0x200
  """

test "a search loop's index leaves its jump open, so what follows the table can be set"
    with scenarios {
  with_tool(() => {
    make_image(search_source)
    expect run_command("survey old -e 0").stdout
      == "jump 0x0019: open\nunreached 0x001c-0x01ff\njumps: 0 settled, 1 open\n"

    stdout = """
      A8:  19 instructions in 41 bytes
      R32: 34 instructions in 105 bytes, with the address table
      instructions that only imitate flags: 0

      """
    expect translate_with("-e 0x1c -e 0x22 --find-targets --set 0x30=72")
      == CommandResult { stdout, stderr: open_warning("0x0019") }
    expect run_command("run new", input: "ABC") == CommandResult { stdout: "1H" }
  })
}

const shift_source = """
  start:  in
          and #0x80
          ldx #6
  shift:  shr
          dex
          jnz shift
          tax
          jmi table,x
  one:    lda #1
  two:    add #48
          out
          inc 0x1000
          jmp start
  table:  .word one, two
  text:   .byte "high", 0
          .org 0x100
  """

// The image ports from its start alone, with no warning, and sends what the original does.
fn check_port(input: Str) {
  ported = translate_with("--find-targets")
  expect ported.exit_code == 0 and ported.stderr == ""
  original = run_command("run-old old", input: input)
  expect original.stdout != "" and run_command("run new", input: input) == original
}

test "an index that's shifted in a counted loop has just its own targets" with scenarios {
  with_tool(() => {
    make_image(shift_source)
    expect run_command("survey old -e 0") == CommandResult {
      stdout: "jump 0x000b: 0x000e 0x0010\nunreached 0x0019-0x00ff\njumps: 1 settled, 0 open\n",
    }

    check_port("aéb")
  })
}

const poll_source = """
  start:  ldx #0
  next:   call poll
          inx
          inx
          cpx #4
          jc next
          jmp start
  one:    in
  two:    sta 0x1000
          out
          ret
  poll:   jmi table,x
  table:  .word one, two
          .byte "high", 0
  """

test "a loop that calls each handler in turn has just those targets" with scenarios {
  with_tool(() => {
    make_image(poll_source)
    expect run_command("survey old -e 0") == CommandResult {
      stdout: "jump 0x0015: 0x000f 0x0010\nunreached 0x0018-0x0020\njumps: 1 settled, 0 open\n",
    }

    check_port("abc")
  })
}

const held_source = """
  start:  in
          sta 0x1000
          in
          tax
          call fill
          call pause
          and #2
          tax
          jmi table,x
  fill:   sta 0x2000,x
          inx
          dec 0x1000
          jnz fill
          ret
  pause:  dex
          jnz pause
          ret
  one:    out
  two:    jmp start
  table:  .word one, two
  """

test "a command that's held across two plain loops is settled" with scenarios {
  with_tool(() => {
    make_image(held_source)
    expect run_command("survey old -e 0") == CommandResult {
      stdout: "jump 0x000f: 0x0022 0x0023\nunreached 0x0026-0x0029\njumps: 1 settled, 0 open\n",
    }

    check_port("1a2b3d")
  })
}

const rounds_source: Str = embed "../examples/rounds.asm"

test "a count in a variable gives a jump too many targets, and -e gets round that" with scenarios {
  with_tool(() => {
    make_image(rounds_source)
    expect run_command("survey old -e 0").stdout
      .starts_with("jump 0x0010: 0x0000 0x0013 0x0015 0x1500 0x6968\nwrite 0x0018: 0x1500\n")
    expect translate_with("--find-targets")
      == failure(1, "refused: `inc 0x1500` at 0x0018 writes into code")
    expect translate_with("--find-targets --data 0x1500").exit_code == 0
    expect translate_with("--find-targets --data 0x1500 --set 0x22=72")
      == failure(1, "refused: --set may send the jump at 0x0010 where survey doesn't list")
    expect translate_with("-e 0x13 -e 0x15 --set 0x22=72").exit_code == 0
    expect run_command("run new", input: "aé") == CommandResult { stdout: "122" }
  })
}

const tank_source: Str = embed "../examples/tank.asm"
const tank_summary = """
  A8:  17 instructions in 38 bytes
  R32: 31 instructions in 93 bytes, with the address table
  instructions that only imitate flags: 0

  """

test "--set gives a ship its own limit, message and count" with scenarios {
  with_tool(() => {
    write_file("source", tank_source)
    expect run_command("assemble source -o old") == CommandResult {
      stdout: """
        0x1000 alarms
        0x0000 start
        0x000a dot
        0x0010 alarm
        0x001b letter
        0x0026 normal
        0x0028 limit
        0x0029 text

        """,
    }

    image = read_file_bytes("old")
    first = "--find-targets --set 0x28=0x33 --set 0x2a=0x66,0x75,0x6c,0x6c --set 0x1000=4,0"
    expect translate_with(first) == CommandResult { stdout: tank_summary }
    expect run_command("run new", input: "2345")
      == CommandResult { stdout: ".5 full\n6 full\n7 full\n" }

    second = "--set 0x29=63 --set 40=57,33,33,0 --set 0x2a=10 --set 65535=255"
    expect translate_with("-e 10 --data 0x26-0xffff {second}")
      == CommandResult { stdout: tank_summary }
    expect run_command("run new", input: "589") == CommandResult { stdout: "..1!\n" }

    expect read_file_bytes("old") == image
    expect run_command("run-old old", input: "45") == CommandResult { stdout: ".1 high\n" }
  })
}

test "settings that can't be used" with scenarios {
  with_tool(() => {
    make_image(tank_source)
    expect translate_with("--find-targets").exit_code == 0
    earlier = read_file_bytes("new")
    setting = each(
      "0x28=256",
      "0x28=1,0x100",
      "0x28=65536",
      "0x28=-1",
      "0x10000=1",
      "0xffff=1,2",
      "",
      "40",
      "40=",
      "=1",
      "40=1,",
      "40=,1",
      "40=1,,2",
      "40=1=2",
      "40=+1",
      "limit=1",
    )
    refused = translate_with("--find-targets --set={setting}")
    expect refused.exit_code == 2 and refused.stdout == "" and refused.stderr.contains("--set")
    expect read_file_bytes("new") == earlier
  })
}

fn saved_firmware() -> Firmware {
  firmware.decode(read_file_bytes("new") else panic("it was just translated"))
}

test "with any other options, settings change nothing but the starting memory" with scenarios {
  with_tool(() => {
    // There's an open jump, an illegal instruction and one that can be marked.
    make_image("jz 6 / jmi 0x100 / jc 12 / lda #1 / halt / .byte 0, 5")
    options = "{each("", "--find-targets")} {each("", "--any-target")} {each("", "--data 10")}"
    without = translate_with("--listing {options}")
    plain = saved_firmware()
    expect without.exit_code == 0 and without.stderr != ""
    expect translate_with("--listing {options} --set 13=7 --set 0x100=9,0") == without
    data = plain.data[..13] + [7] + List.filled(0x100 - 14, u8(0)) + [9, 0]
    expect saved_firmware() == Firmware { ..plain, data }
  })
}

test "a setting that changes a translated instruction is refused" with scenarios {
  with_tool(() => {
    make_image(tank_source)
    write_file("new", "earlier")

    // These are the operand of `lda #'.'`, which is only code once it's found, and the last byte.
    expect translate_with("--find-targets --set 0x25=1 --set 0x0b=33")
      == failure(1, "refused: --set changes the code at 0x000b")
    expect translate_with("--set 0x25=1 --set 0x0b=33")
      == failure(1, "refused: --set changes the code at 0x0025")
    expect read_file("new") == "earlier"
    expect translate_with("--find-targets --set 0x0b=46") == CommandResult { stdout: tank_summary }
  })
}

test "an instruction that's marked can be set, and still stops the firmware" with scenarios {
  with_tool(() => {
    make_image("lda 5 / out / lda #'x' / halt")
    expect translate_with("--data 5 --set 4=0x10,107").stderr == marked_warning("0x0004")
    expect run_command("run new") == marked_stop("0x0004", "k")
  })
}

test "a setting that sends a settled jump astray is refused, unless the jump isn't held to a list"
    with scenarios {
  with_tool(() => {
    make_image(tank_source)
    write_file("new", "earlier")
    expect translate_with("--find-targets --set 0x26=0x10 {each("", "-e 0x10")}")
      == failure(1, "refused: --set may send the jump at 0x0007 where survey doesn't list")
    expect read_file("new") == "earlier"

    expect translate_with("-e 10 --set 0x26=0x10").exit_code == 0
    expect run_command("run new", input: "1")
      == failure(1, "stopped: jump to 0x0010, which isn't a translated entry point")
    for options in ["-e 0x10", "--find-targets --any-target"] {
      expect translate_with("{options} --set 0x26=0x10").exit_code == 0
      expect run_command("run new", input: "1") == CommandResult { stdout: "1 high\n" }
    }
  })
}

test "with --find-targets, a table can be set to fewer of its targets, and the code is the same"
    with scenarios {
  with_tool(() => {
    make_image(tables_source)
    without = translate_with("--find-targets --listing")
    plain = saved_firmware()
    expect translate_with("--find-targets --listing --set 0x106=0x10,0,0x10,0,0x10,0") == without
    expect Firmware { ..saved_firmware(), data: plain.data } == plain
    expect run_command("run new", input: "AC") == CommandResult { stdout: ">s>s" }
  })
}

// The limit is an operand, at 2. The code at `probe` sends a byte of memory, and writes it back.
const level_source = """
  start:  in
          cmp #'5'
          jnc high
          jmi normal
  dot:    lda #'.'
          out
          jmp start
  high:   lda #'!'
          out
          jmp start
  probe:  in
          tax
          lda 0,x
          out
          sta 0,x
          jmp probe
          .org 'a'
          .byte "k"
          .org 0x100
  normal: .word dot
  """

test "an operand can only be set to the value that it has, and is still protected" with scenarios {
  with_tool(() => {
    write_file("source", level_source)
    expect run_command("assemble source -o old") == CommandResult {
      stdout: "0x0000 start\n0x0009 dot\n0x000f high\n0x0015 probe\n0x0100 normal\n",
    }

    expect translate_with("--find-targets --set 2=0x37")
      == failure(1, "refused: --set changes the code at 0x0002")
    expect translate_with("--find-targets --set 0x100=0x0f")
      == failure(1, "refused: --set may send the jump at 0x0006 where survey doesn't list")

    stdout = """
      A8:  16 instructions in 33 bytes
      R32: 35 instructions in 175 bytes, with the address table
      instructions that only imitate flags: 1

      """
    expect translate_with("-e 0x15 --find-targets --any-target --set 2=0x35 --set 0x100=0x0f")
      == CommandResult { stdout }
    expect run_command("run new", input: "16") == CommandResult { stdout: "!!" }
    expect run_command("run new -e 0x15", input: "a\u{2}a")
      == CommandResult { ..failure(1, "stopped: write into the code at 0x0002"), stdout: "k5" }
  })
}

test "--max-steps has to leave room for the instruction that stops the machine" with scenarios {
  with_tool(() => {
    make_image(level_source)
    expect run_command("run-old old --max-steps 13", input: "16")
      == CommandResult { ..failure(1, "still running after 13 instructions"), stdout: ".!" }
    expect run_command("run-old old --max-steps 14 --stats", input: "16")
      == CommandResult { stdout: ".!", stderr: "ran 13 instructions\n" }
  })
}

test "marking an operand lets it be set, but the firmware then stops there" with scenarios {
  with_tool(() => {
    make_image(level_source)
    expect translate_with("--find-targets --data 2 --set 2=0x37").stderr == marked_warning("0x0001")
    expect run_command("run new", input: "16") == marked_stop("0x0001")
  })
}

test "with --any-target, a new handler still needs an -e" with scenarios {
  with_tool(() => {
    make_image(level_source)
    options = "--find-targets --any-target --set 0x100=0x15"
    expect translate_with(options).stderr == ""
    expect run_command("run new", input: "1a")
      == failure(1, "stopped: jump to 0x0015, which isn't a translated entry point")
    expect translate_with("{options} -e 0x15").stderr == ""
    expect run_command("run new", input: "1a") == CommandResult { stdout: "k" }
  })
}
