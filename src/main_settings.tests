// Tests `--set`.
import server/scenarios { CommandResult, read_file, read_file_bytes, run_command, write_file }
import ./firmware { Firmware }
import ./main {
  failure, level_source, make_image, marked_stop, marked_warning, stray_jump, tables_source,
  translate_with, untranslated_stop, with_tool,
}

const tank_source: Str = embed "../examples/tank.asm"

const tank_summary = """
  A8:  17 instructions in 38 bytes
  R32: 31 instructions in 93 bytes, with the address table
  instructions that only imitate flags: 0

  """

fn saved_firmware() -> Firmware {
  firmware.decode(read_file_bytes("new") else panic("it was just translated"))
}

test "--set gives a ship its own limit, message and count" with scenarios {
  with_tool(() => {
    write_file("source", tank_source)
    expect run_command("assemble source -o old") == CommandResult {
      stdout: """
        0x1000 alarms
        0x0000 start
        0x000a dot
        0x0010 alarm
        0x001b letter
        0x0026 normal
        0x0028 limit
        0x0029 text

        """,
    }

    image = read_file_bytes("old")
    first = "--find-targets --set 0x28=0x33 --set 0x2a=0x66,0x75,0x6c,0x6c --set 0x1000=4,0"
    expect translate_with(first) == CommandResult { stdout: tank_summary }
    expect run_command("run new", input: "2345")
      == CommandResult { stdout: ".5 full\n6 full\n7 full\n" }

    second = "--set 0x29=63 --set 40=57,33,33,0 --set 0x2a=10 --set 65535=255"
    expect translate_with("-e 10 --data 0x26-0xffff {second}")
      == CommandResult { stdout: tank_summary }
    expect run_command("run new", input: "589") == CommandResult { stdout: "..1!\n" }

    expect read_file_bytes("old") == image
    expect run_command("run-old old", input: "45") == CommandResult { stdout: ".1 high\n" }
  })
}

test "with any other options, settings change nothing but the starting memory" with scenarios {
  with_tool(() => {
    // There's an open jump, an illegal instruction and one that can be marked.
    make_image("jz 6 / jmi 0x100 / jc 12 / lda #1 / halt / .byte 0, 5")
    options = "{each("", "--find-targets")} {each("", "--any-target")} {each("", "--data 10")}"
    without = translate_with("--listing {options}")
    plain = saved_firmware()
    expect without.exit_code == 0 and without.stderr != ""
    expect translate_with("--listing {options} --set 13=7 --set 0x100=9,0") == without
    data = plain.data[..13] + [7] + List.filled(0x100 - 14, u8(0)) + [9, 0]
    expect saved_firmware() == Firmware { ..plain, data }
  })
}

test "settings that can't be used" with scenarios {
  with_tool(() => {
    make_image(tank_source)
    expect translate_with("--find-targets").exit_code == 0
    earlier = read_file_bytes("new")
    setting = each(
      "0x28=256",
      "0x28=1,0x100",
      "0x28=65536",
      "0x28=-1",
      "0x10000=1",
      "0xffff=1,2",
      "",
      "40",
      "40=",
      "=1",
      "40=1,",
      "40=,1",
      "40=1,,2",
      "40=1=2",
      "40=+1",
      "limit=1",
    )
    refused = translate_with("--find-targets --set={setting}")
    expect refused.exit_code == 2 and refused.stdout == "" and refused.stderr.contains("--set")
    expect read_file_bytes("new") == earlier
  })
}

test "a setting that changes a translated instruction is refused" with scenarios {
  with_tool(() => {
    make_image(tank_source)
    write_file("new", "earlier")

    // These are the operand of `lda #'.'`, which is only code once it's found, and the last byte.
    expect translate_with("--find-targets --set 0x25=1 --set 0x0b=33")
      == failure(1, "refused: --set changes the code at 0x000b")
    expect translate_with("--set 0x25=1 --set 0x0b=33")
      == failure(1, "refused: --set changes the code at 0x0025")
    expect read_file("new") == "earlier"
    expect translate_with("--find-targets --set 0x0b=46") == CommandResult { stdout: tank_summary }
  })
}

test "an operand can only be set to the value that it has, and is still protected" with scenarios {
  with_tool(() => {
    write_file("source", level_source)
    expect run_command("assemble source -o old") == CommandResult {
      stdout: "0x0000 start\n0x0009 dot\n0x000f high\n0x0015 probe\n0x0100 normal\n",
    }

    expect translate_with("--find-targets --set 2=0x37")
      == failure(1, "refused: --set changes the code at 0x0002")
    expect translate_with("--find-targets --set 0x100=0x0f") == stray_jump("0x0006")

    stdout = """
      A8:  16 instructions in 33 bytes
      R32: 35 instructions in 175 bytes, with the address table
      instructions that only imitate flags: 1

      """
    expect translate_with("-e 0x15 --find-targets --any-target --set 2=0x35 --set 0x100=0x0f")
      == CommandResult { stdout }
    expect run_command("run new", input: "16") == CommandResult { stdout: "!!" }
    expect run_command("run new -e 0x15", input: "a\u{2}a")
      == CommandResult { ..failure(1, "stopped: write into the code at 0x0002"), stdout: "k5" }
  })
}

test "an instruction that's marked can be set, and still stops the firmware" with scenarios {
  with_tool(() => {
    make_image("lda 5 / out / lda #'x' / halt")
    expect translate_with("--data 5 --set 4=0x10,107").stderr == marked_warning("0x0004")
    expect run_command("run new") == marked_stop("0x0004", "k")
  })
}

test "marking an operand lets it be set, but the firmware then stops there" with scenarios {
  with_tool(() => {
    make_image(level_source)
    expect translate_with("--find-targets --data 2 --set 2=0x37").stderr == marked_warning("0x0001")
    expect run_command("run new", input: "16") == marked_stop("0x0001")
  })
}

test "a setting that sends a settled jump astray is refused, unless the jump isn't held to a list"
    with scenarios {
  with_tool(() => {
    make_image(tank_source)
    write_file("new", "earlier")
    expect translate_with("--find-targets --set 0x26=0x10 {each("", "-e 0x10")}")
      == stray_jump("0x0007")
    expect read_file("new") == "earlier"

    expect translate_with("-e 10 --set 0x26=0x10").exit_code == 0
    expect run_command("run new", input: "1") == untranslated_stop("0x0010")
    for options in ["-e 0x10", "--find-targets --any-target"] {
      expect translate_with("{options} --set 0x26=0x10").exit_code == 0
      expect run_command("run new", input: "1") == CommandResult { stdout: "1 high\n" }
    }
  })
}

test "with --find-targets, a table can be set to fewer of its targets, and the code is the same"
    with scenarios {
  with_tool(() => {
    make_image(tables_source)
    without = translate_with("--find-targets --listing")
    plain = saved_firmware()
    expect translate_with("--find-targets --listing --set 0x106=0x10,0,0x10,0,0x10,0") == without
    expect Firmware { ..saved_firmware(), data: plain.data } == plain
    expect run_command("run new", input: "AC") == CommandResult { stdout: ">s>s" }
  })
}

test "with --any-target, a new handler still needs an -e" with scenarios {
  with_tool(() => {
    make_image(level_source)
    options = "--find-targets --any-target --set 0x100=0x15"
    expect translate_with(options).stderr == ""
    expect run_command("run new", input: "1a") == untranslated_stop("0x0015")
    expect translate_with("{options} -e 0x15").stderr == ""
    expect run_command("run new", input: "1a") == CommandResult { stdout: "k" }
  })
}
