import cli
import io
import system
import ./a8
import ./a8_machine
import ./assembler
import ./fast_machine
import ./firmware { Firmware, Span }
import ./listing
import ./program { MarkedEntry, WriteIntoCode }
import ./running { Progress, Runnable, Serial }
import ./settings { ChangedCode, Setting }
import ./survey { StrayJump, Survey }
import ./translator { Entries, Translation }

// Ports firmware from the A8, an accumulator machine, to the R32, which has no flags.
type Command =
  | translate(image: cli.File, TranslateOptions)  // translate an A8 image into R32 firmware
  | survey(image: cli.File, SurveyOptions)        // find where an A8 image's indirect jumps go
  | run(firmware: cli.File, RunOptions)           // run R32 firmware
  | run_old(image: cli.File, RunOptions)          // run an A8 image
  | assemble(source: cli.File, AssembleOptions)   // make an A8 image, and print its labels

data TranslateOptions {
  entries: Addresses,  // where the firmware can start, or an indirect jump can go
  out: cli.File,  // where to write the firmware
  marked: List<Range>,  // addresses that aren't code, as FIRST-LAST or just one
  settings: List<Setting>,  // bytes for the memory to start with, separated by commas
  find_targets: Bool,  // add the entry points that survey finds
  any_target: Bool,  // let indirect jumps go to any translated instruction, at a cost in size
  listing: Bool,  // print each old instruction beside its translation
}

data SurveyOptions {
  entries: Addresses,   // where the firmware can start, or an open jump can go
  marked: List<Range>,  // addresses that aren't code, as FIRST-LAST or just one
}

type Addresses = List<Address> where it.size > 0, "is needed at least once"

data RunOptions {
  entry: Address = Address { value: 0 },  // the A8 address to start at
  max_steps: Size?,                       // stop with an error after this many instructions
  stats: Bool,                            // say how many instructions were run
}

data AssembleOptions {
  out: cli.File,  // where to write the image
}

Command is cli.Cli

TranslateOptions is cli.Cli {
  entries as "-e --entry ADDRESS",
  out as "-o --out FILE",
  marked as "--data RANGE",
  settings as "--set ADDRESS=BYTES"
}

SurveyOptions is cli.Cli { entries as "-e --entry ADDRESS", marked as "--data RANGE" }
RunOptions is cli.Cli { entry as "-e --entry ADDRESS" }
AssembleOptions is cli.Cli { out as "-o --out FILE" }

data Address { value: u16 }

Address is Shown {
  fn text(self) -> Text { a8.address_text(@value) }
}

Address is FromText {
  misfit = "must be an address from 0 to 0xffff"

  fn read(text: Str) -> Address? { Address { value: try assembler.parse_number(text) } }
}

data Range { span: Span }

Range is Shown {
  fn text(self) -> Text {
    "{a8.address_text(@span.first)}-{a8.address_text(@span.last)}"
  }
}

Range is FromText {
  misfit = "must be an address from 0 to 0xffff, or FIRST-LAST where FIRST isn't above LAST"

  fn read(text: Str) -> Range? {
    (start, end) = text.cut('-')
    first = try assembler.parse_number(start)
    last = try assembler.parse_number(end else start)
    if first <= last { Range { span: Span { first, last } } } else { none }
  }
}

// `firmware` is a fault in the firmware or its source, and `usage` one in the options or the files
// that were named. The refusals have types of their own, which `main` gives their exit codes.
type Failure = firmware(Text) | usage(Text)

fn read_image(path: Path) -> a8.Image {
  bytes = io.read(path, max_bytes: a8.memory_size) catch io.Error { reason: :too_large, .. } {
    fail Failure.usage("the image is larger than the A8's 64 KiB of memory")
  }

  bytes
}

// An image, with what the options say of it.
data Original { image: a8.Image, entries: Entries, marked: List<Span> }

fn read_original(path: Path, entries: Addresses, marked: [Range]) -> Original {
  Original {
    image: read_image(path),
    entries: entries.map(entry => entry.value),
    marked: marked.map(range => range.span),
  }
}

fn read_firmware(path: Path) -> Firmware {
  file = io.read(path, max_bytes: firmware.max_file_size)
  firmware.decode(file) catch firmware.Damage(damage) {
    fail Failure.usage("can't load the file: {damage.message}")
  }
}

// Whether what's printed would end up in this file. Nothing ends up in /dev/null.
fn is_printed_to(path: Path) -> Bool {
  (io.is_same_file(path, "/dev/stdout") or io.is_same_file(path, "/dev/stderr"))
    and not io.is_same_file(path, "/dev/null")
}

fn check_output(out: Path, input: Path) {
  if io.is_same_file(out, input) { fail Failure.usage("the output would replace the input") }
  if is_printed_to(out) {
    fail Failure.usage("the output would be mixed with what refit prints")
  }
}

// Runs a machine with its serial line on standard input and output.
fn run_on_streams<M: Runnable>(edit machine: M, max_steps: Size?) -> Progress {
  var serial = Serial {}, steps = 0
  while steps != max_steps {
    allowed = if max_steps is some(limit) { limit - steps } else { Size.largest() }
    progress = machine.run_turn(edit serial, allowed)
    steps += progress.steps
    if not serial.output.is_empty() { io.write_stdout(serial.output) }
    serial.output.clear()
    if progress.stop == :out_of_input and io.read_stdin_chunk() is some(bytes) {
      serial.feed(bytes)
    } else if progress.stop is not none {
      return Progress { steps, stop: progress.stop }
    }
  }

  Progress { steps, stop: none }
}

fn operate<M: Runnable>(take machine: M, options: RunOptions) {
  progress = run_on_streams(edit machine, options.max_steps)
  if options.stats { Log.line("ran {progress.steps} instructions") }
  stop =
    progress.stop else fail Failure.firmware("still running after {progress.steps} instructions")
  if stop.is_error() { fail Failure.firmware("stopped: {stop}") }
}

fn warn(message: Str) { Log.line("refit: warning: {system.unquoted_line(message)}") }

fn survey_of(original: Original) -> Survey {
  surveyed = Survey(original.image, original.entries, original.marked)
  if surveyed.is_cut_short {
    warn("the paths were too many to follow, so more jumps may be open")
  }

  surveyed
}

fn print_survey(input: Path, options: SurveyOptions) {
  io.write_stdout(survey_of(read_original(input, options.entries, options.marked)).report())
}

// The addresses that the new firmware can start at, or jump to indirectly.
fn choose_entries(original: Original, surveyed: Survey?, any_target: Bool) -> Entries {
  known = surveyed?.program.entries else original.entries
  if any_target {
    translator.every_instruction(original.image, copy known, original.marked)
  } else {
    known
  }
}

// A translation that wasn't refused. `firmware` is its firmware with the settings put in.
data Port { translation: Translation, firmware: Firmware, open_jumps: List<u16> }

fn make_port(original: Original, options: TranslateOptions) -> Port {
  surveyed = if options.find_targets { survey_of(original) } else { none }
  entries = choose_entries(original, surveyed, options.any_target)
  translation = translator.translate(original.image, entries, original.marked)
  ported = settings.install(translation.firmware, options.settings)

  // With --any-target, a settled jump isn't held to its list.
  if surveyed is some(found) and not options.any_target { found.refuse_stray_jumps(ported.data) }
  Port { translation, firmware: ported, open_jumps: surveyed?.open_jumps() else [] }
}

fn print_port(made: Port, has_listing: Bool) {
  for warning in listing.warnings(made.translation, made.open_jumps) { warn(warning) }
  if has_listing { io.write_stdout(listing.side_by_side(made.translation)) }
  io.write_stdout(listing.summary(made.translation))
}

fn translate(input: Path, out: Path, options: TranslateOptions) {
  // Nothing is written but the whole of a translation that wasn't refused, with its settings.
  claim never uses files except [files.read, io.save]
  claim before io.save(_, bytes, _) {
    last translator.translate returned translation
      and bytes == settings.install(translation.firmware, options.settings).encode()
  }

  // What's translated is the image as it was read, whatever the settings are.
  claim before translator.translate(translated, _, _) {
    last read_image returned image and translated == image
  }

  made = make_port(read_original(input, options.entries, options.marked), options)
  check_output(out, input)
  print_port(made, options.listing)
  io.save(out, made.firmware.encode())
}

fn assemble(source: Path, out: Path) {
  assembled = assembler.assemble(io.read_text(source)) catch assembler.Mistake(mistake) {
    fail Failure.firmware("line {mistake.line_number}: {mistake.message}")
  }

  check_output(out, source)
  labels = assembled.names.map((name, value) => "{a8.address_text(value)} {name}\n")
  io.write_stdout(labels.join(""))
  io.save(out, assembled.image)
}

fn perform(command: Command) {
  // A command that fails has saved nothing. A Console line that's lost would only fail it later.
  claim if fails { io.save never returned _ }
  claim never uses Console except [io.write_stdout]
  claim before io.save(out, _, _) { check_output(out, _) returned _ }

  match command {
    :translate(image, options) => translate(image.path(), options.out.path(), options)
    :survey(image, options) => print_survey(image.path(), options)
    :run(file, options) =>
      operate(fast_machine.Machine(read_firmware(file.path()), options.entry.value), options)
    :run_old(image, options) =>
      operate(a8_machine.Machine(read_image(image.path()), options.entry.value), options)
    :assemble(source, options) => assemble(source.path(), options.out.path())
  }
}

fn report(exit_code: u8, message: Str) -> u8 {
  io.report(exit_code, "refit: {system.unquoted_line(message)}")
}

fn main() -> u8 {
  command = cli.read<Command>("refit") catch e { return cli.report(e) }
  perform(command) catch e {
    return match e {
      WriteIntoCode(write) => report(1, "refused: {write}")
      ChangedCode(change) => report(1, "refused: {change}")
      StrayJump(jump) => report(1, "refused: {jump}")
      Failure(:firmware(message)) => report(1, message)
      MarkedEntry(entry) => report(2, "{entry}")
      Failure(:usage(message)) => report(2, message)
      io.Error(error) => report(2, "{error}")
    }
  }

  0
}
