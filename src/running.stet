// What the two machines have in common: a serial line, a return stack and their reasons to stop.
import ./a8 { address_text }

pub const stack_depth = 32

pub type Stop =
  | halted
  | out_of_input
  | illegal_instruction(u16)
  | stack_overflow
  | stack_underflow
  // Only the new machine stops for the rest.
  | untranslated(u16)
  | marked_as_data(u16)
  | write_into_code(u16)
  | bad_code(Int)

pub Stop is Shown {
  fn text(self) -> Text {
    match self {
      :halted => "the firmware halted"
      :out_of_input => "the input ended"
      :illegal_instruction(address) => "illegal instruction at {address_text(address)}"
      :stack_overflow => "more than {stack_depth} calls are nested"
      :stack_underflow => "a return has no call to go back to"
      :untranslated(address) =>
        "jump to {address_text(address)}, which isn't a translated entry point"
      :marked_as_data(address) => "the instruction at {address_text(address)} wasn't translated, since it has a byte that's marked as data"
      :write_into_code(address) => "write into the code at {address_text(address)}"
      :bad_code(offset) => "invalid R32 code at offset {offset}"
    }
  }
}

pub fn Stop.is_error(self) -> Bool { self is not (:halted | :out_of_input) }

// The input before `position` has been read.
pub data Serial { input: List<u8> = [], position: Size = 0, output: List<u8> = [] }

pub fn Serial.feed(edit self, take bytes: List<u8>) {
  @input = if @position == @input.size { bytes } else { @input[@position..] + bytes }
  @position = 0
}

pub fn Serial.peek(self) -> u8? { @input.get(@position) }

pub fn Serial.receive(edit self) -> u8? {
  byte = try @peek()
  @position += 1
  byte
}

pub trait Processor {
  // Runs one instruction. One that stops the machine changes nothing, so after `out_of_input` it
  // can be tried again.
  step(edit self, edit serial: Serial) -> Stop?
}

// `stop` is none if the machine was still running after the last step that it was allowed.
pub data Progress { steps: Size, stop: Stop? }

pub fn run<M: Processor>(edit machine: M, edit serial: Serial, max_steps: Size) -> Progress {
  for steps in 0..max_steps {
    if machine.step(edit serial) is some(stop) { return Progress { steps, stop } }
  }

  Progress { steps: max_steps, stop: none }
}

// The output is written after each turn, since firmware may never stop.
pub const steps_per_turn = 1_000_000

pub trait Runnable {
  // Runs until the machine stops or has taken about `steps_per_turn`, but never over `max_steps`.
  run_turn(edit self, edit serial: Serial, max_steps: Size) -> Progress
}
