// These tests run the real main on a simulated machine. This file has the helpers that they share,
// and the tests of assembling, running and files. The main_*.tests files have a subject each.
import server/scenarios { CommandResult, read_file, run_command, write_file }
import ./snippets { panel_source, source_of }

pub fn with_tool(scene: fn()) { scenarios.run(main, autostart: false, scene) }

// Assembles the snippet as the file "old".
pub fn make_image(snippet: Str) {
  write_file("source", source_of(snippet))
  expect run_command("assemble source -o old").exit_code == 0
}

// Translates "old" into "new", from the entry point 0.
pub fn translate_with(options: Str) -> CommandResult {
  run_command("translate old -o new -e 0 {options}")
}

pub fn failure(exit_code: Int, message: Str) -> CommandResult {
  CommandResult { exit_code, stderr: "refit: {message}\n" }
}

pub fn untranslated_stop(address: Str) -> CommandResult {
  failure(1, "stopped: jump to {address}, which isn't a translated entry point")
}

pub fn marked_stop(address: Str, stdout: Str = "") -> CommandResult {
  message =
    "the instruction at {address} wasn't translated, since it has a byte that's marked as data"
  CommandResult { ..failure(1, "stopped: {message}"), stdout }
}

pub fn marked_entry(address: Str) -> CommandResult {
  failure(2, "the instruction at the entry point {address} has a byte that's marked as data")
}

pub fn stray_jump(address: Str) -> CommandResult {
  failure(1, "refused: --set may send the jump at {address} where survey doesn't list")
}

pub fn marked_warning(places: Str) -> Text {
  "refit: warning: the instruction at {places} is marked as data, and would stop the firmware if reached\n"
}

pub fn open_warning(places: Str) -> Text {
  "refit: warning: the jump at {places} is open, and would stop the firmware if its target isn't an entry point\n"
}

pub const counter_source: Str = embed "../examples/counter.asm"

pub const tables_source: Str = embed "../examples/tables.asm"

pub const panel_handlers = "-e 0x1a -e 0x51 -e 0x60 -e 0x7a"

pub const panel_summary = """
  A8:  106 instructions in 262 bytes
  R32: 162 instructions in 504 bytes, with the address table
  instructions that only imitate flags: 8

  """

pub const panel_input = "B30\nB120\nC100\nC28\nC250\nD200\nD255\nD256\n?\n"

pub const panel_output = """
  ok
  ALARM: bilge water high
  ok
  ALARM: cargo temperature off scale
  ok
  00200
  00455
  bad reading

  """

// The limit is an operand, at 2. The code at `probe` sends a byte of memory, and writes it back.
pub const level_source = """
  start:  in
          cmp #'5'
          jnc high
          jmi normal
  dot:    lda #'.'
          out
          jmp start
  high:   lda #'!'
          out
          jmp start
  probe:  in
          tax
          lda 0,x
          out
          sta 0,x
          jmp probe
          .org 'a'
          .byte "k"
          .org 0x100
  normal: .word dot
  """

test "assemble prints the labels, or the first mistake" with scenarios {
  with_tool(() => {
    write_file("good", "nop\nnext: halt")
    write_file("bad", "nop\nfly")
    expect run_command("assemble good -o old") == CommandResult { stdout: "0x0001 next\n" }
    expect run_command("assemble bad -o old") == failure(1, "line 2: fly isn't an instruction")
    expect run_command("assemble good -o good") == failure(2, "the output would replace the input")
    expect read_file("good") == "nop\nnext: halt"
  })
}

test "the panel runs on the old machine" with scenarios {
  with_tool(() => {
    make_image(panel_source)
    expect run_command("run-old old", input: panel_input) == CommandResult { stdout: panel_output }
  })
}

test "a run's options and errors" with scenarios {
  with_tool(() => {
    make_image("spin: jmp spin / lda #'k' / out / halt / ret")
    expect run_command("run-old old -e 3 --stats")
      == CommandResult { stdout: "k", stderr: "ran 2 instructions\n" }
    expect run_command("run-old old --max-steps 9")
      == failure(1, "still running after 9 instructions")
    expect run_command("run-old old -e 0x7")
      == failure(1, "stopped: a return has no call to go back to")
    expect run_command("run-old old -e 0x10000").exit_code == 2
    expect run_command("run-old missing") == failure(2, "\"missing\": no such file or folder")

    write_file("large", List.filled(65_537, u8(1)))
    expect run_command("run-old large")
      == failure(2, "the image is larger than the A8's 64 KiB of memory")
  })
}

test "--max-steps has to leave room for the instruction that stops the machine" with scenarios {
  with_tool(() => {
    make_image(level_source)
    expect run_command("run-old old --max-steps 13", input: "16")
      == CommandResult { ..failure(1, "still running after 13 instructions"), stdout: ".!" }
    expect run_command("run-old old --max-steps 14 --stats", input: "16")
      == CommandResult { stdout: ".!", stderr: "ran 13 instructions\n" }
  })
}

test "a long run counts each instruction, and stops just at its limit" with scenarios {
  with_tool(() => {
    // The lookup takes five instructions, and then each pass takes four and sends a byte.
    make_image("again: xor #1 / xor #2 / out / jmp again")
    expect translate_with("").exit_code == 0
    limit = each(1_500_003..1_500_007)
    stopped = run_command("run new --max-steps {limit} --stats")
    expect stopped.exit_code == 1 and stopped.stdout.size == (limit - 4) / 4
    expect stopped.stderr
      == "ran {limit} instructions\nrefit: still running after {limit} instructions\n"
  })
}

test "files and options that can't be used" with scenarios {
  with_tool(() => {
    make_image("halt")
    expect run_command("translate old -o new").exit_code == 2
    expect run_command("translate old -o old -e 0")
      == failure(2, "the output would replace the input")
    expect run_command("run old") == failure(2, "can't load the file: it isn't R32 firmware")
  })
}

test "whatever fails, the output is the earlier file or the whole new one" with scenarios {
  with_tool(() => {
    make_image("halt")
    write_file("new", "earlier")
    scenarios.check_all_or_nothing("translate old -o new -e 0")
  })
}

test "a command that fails because it can't print leaves the output alone" with scenarios {
  with_tool(() => {
    make_image("start: halt")
    write_file("new", "earlier")
    command = scenarios.start_command(
      each(
        "translate old -o new -e 0",
        "translate old -o new -e 0 --listing",
        "assemble source -o new",
      )
    )

    command.close_output()
    exit_code = command.wait_for_exit(1s)
    expect read_file("new") == "earlier"
    expect exit_code == 2 and command.stderr() == "refit: \"standard output\": it's closed\n"
  })
}
