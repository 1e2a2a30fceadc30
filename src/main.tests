// These tests run the real main on a simulated machine.
import server/scenarios { CommandResult, read_file, run_command, write_file }

const panel_source: [u8] = embed "../examples/panel.asm"
const panel_input = "B30\nB120\nC100\nC28\nC250\nD200\nD255\nD256\n?\n"
const panel_output = """
  ok
  ALARM: bilge water high
  ok
  ALARM: cargo temperature off scale
  ok
  00200
  00455
  bad reading

  """

fn with_tool(scene: fn()) { scenarios.run(main, autostart: false, scene) }

// Assembles the source as the file "old".
fn make_image(source: [u8]) {
  write_file("source", source)
  expect run_command("assemble source -o old").exit_code == 0
}

fn failure(exit_code: Int, message: Str) -> CommandResult {
  CommandResult { exit_code, stderr: "refit: {message}\n" }
}

test "the panel runs on the old machine" with scenarios {
  with_tool(() => {
    make_image(panel_source)
    expect run_command("run-old old", input: panel_input) == CommandResult { stdout: panel_output }
  })
}

test "assemble prints the labels, or the first mistake" with scenarios {
  with_tool(() => {
    write_file("good", "nop\nnext: halt")
    write_file("bad", "nop\nfly")
    expect run_command("assemble good -o old") == CommandResult { stdout: "0x0001 next\n" }
    expect run_command("assemble bad -o old") == failure(1, "line 2: fly isn't an instruction")
    expect run_command("assemble good -o good") == failure(2, "the output would replace the input")
    expect read_file("good") == "nop\nnext: halt"
  })
}

test "a run's options and errors" with scenarios {
  with_tool(() => {
    make_image("spin: jmp spin\nlda #'k'\nout\nhalt\nret")
    expect run_command("run-old old -e 3 --stats")
      == CommandResult { stdout: "k", stderr: "ran 2 instructions\n" }
    expect run_command("run-old old --max-steps 9")
      == failure(1, "still running after 9 instructions")
    expect run_command("run-old old -e 0x7")
      == failure(1, "stopped: a return has no call to go back to")
    expect run_command("run-old old -e 0x10000").exit_code == 2
    expect run_command("run-old missing") == failure(2, "\"missing\": no such file or folder")

    write_file("large", List.filled(65_537, u8(1)))
    expect run_command("run-old large")
      == failure(2, "the image is larger than the A8's 64 KiB of memory")
  })
}
