// Tests `translate` with entry points that are given, and what its firmware does.
import server/scenarios { CommandResult, read_file, read_file_bytes, run_command, write_file }
import ./main {
  failure, make_image, panel_handlers, panel_input, panel_output, panel_summary, translate_with,
  untranslated_stop, with_tool,
}
import ./snippets { panel_source }

test "the translated panel does what the old one did" with scenarios {
  with_tool(() => {
    make_image(panel_source)
    expect translate_with(panel_handlers) == CommandResult { stdout: panel_summary }
    expect run_command("run new", input: panel_input) == CommandResult { stdout: panel_output }

    // The self-test reads the old code.
    checksum = read_file_bytes("old")?.sum(byte => Int(byte)) else panic("it was just assembled")
    expect run_command("run new", input: "A0\n").stdout == "{checksum.zero_pad(5)}\n"
  })
}

test "translate can print a listing, and warns of an illegal instruction" with scenarios {
  with_tool(() => {
    make_image("nop")
    translated = translate_with("--listing")
    expect translated.exit_code == 0 and translated.stdout.contains("0x0001  illegal")
    expect translated.stderr.starts_with("refit: warning: an illegal instruction at 0x0001 ")
    expect run_command("run new") == failure(1, "stopped: illegal instruction at 0x0001")
  })
}

test "an indirect jump to an address that wasn't translated stops with an error" with scenarios {
  with_tool(() => {
    make_image(panel_source)
    expect translate_with("-e 0x51").exit_code == 0
    stopped = untranslated_stop("0x0060")
    expect run_command("run new", input: "B1\nC1\nB1\n")
      == CommandResult { ..stopped, stdout: "ok\n" }
    expect run_command("run new -e 0x60") == stopped
  })
}

test "--any-target lets an indirect jump into the middle of a routine" with scenarios {
  with_tool(() => {
    // The jump arrives with Z set, though A isn't 0.
    make_image(
      "lda #'k' / middle: jz done / ldx #0 / jmi target / done: out / halt / target: .word middle"
    )
    expect translate_with("").exit_code == 0
    expect run_command("run new") == untranslated_stop("0x0002")
    expect translate_with("--any-target").exit_code == 0
    expect run_command("run new") == CommandResult { stdout: "k" }
  })
}

test "a direct write into code is refused, and the output is left alone" with scenarios {
  with_tool(() => {
    make_image("again: lda #0 / out / inc again + 1 / jmp again")
    write_file("new", "earlier")
    expect translate_with("") == failure(1, "refused: `inc 0x0001` at 0x0003 writes into code")
    expect read_file("new") == "earlier"
  })
}

test "any other write into code stops the firmware" with scenarios {
  with_tool(() => {
    make_image("ldx #4 / again: sta 0xfffe,x / jmp again")
    expect translate_with("").exit_code == 0
    expect run_command("run new") == failure(1, "stopped: write into the code at 0x0002")
  })
}
