// Runs the new machine quickly, by compiling its code into blocks of micro-ops as it's reached. It
// sends the same bytes as the plain machine, and stops for the same reason after as many steps.
import ./constant_bytes { ConstantBytes }
import ./firmware { Firmware, is_in_spans }
import ./live_registers { LiveRegisters }
import ./micro_ops { Block, Blocks, Premise, any_writes, no_block }
import ./r32_machine { entry_register }
import ./recorder { CodeFacts }
import ./running { Progress, Runnable, Serial, Stop }

// These only affect its speed and memory.
pub data Tuning {
  warm_up_steps: Size = 20_000,    // A shorter run isn't worth compiling.
  detour_steps: DetourSteps = 50,  // for the plain machine, when no block can run
  max_block_steps: BlockSteps = 2000,
  max_ops: Size = 1 << 18,  // Code that doesn't fit is left to the plain machine.
}

type DetourSteps = Size where it > 0
type BlockSteps = u16 where 4 <= it <= 10_000

pub type Machine {
  plain: r32_machine.Machine,  // Its registers are only right while they're live.
  boot: u32,
  image_size: Size,
  tuning: Tuning,
  plain_steps: Size,  // to take before the next block
  facts: CodeFacts? = none,
  blocks: Blocks = Blocks {},
  firmware: ProofOnly<Firmware>,
}
  // The bytes that the firmware protects are always protected, and always have their first values.
  // Any other byte that's protected is a guess.
  claim every method { @firmware == old @firmware }
  claim every address: u16 {
    is_in_spans(@firmware.protected, address) == is_code(@plain, @facts, address)
  }
  claim every address: u16 {
    if is_in_spans(@firmware.protected, address) {
      @plain.memory[address] == (@firmware.data.get(address) else 0)
    }
  }
  claim every address: u16 {
    if any_writes(@blocks.ops, address) {
      @facts is some(facts) and facts.constants.is_variable(@plain, address)
    }
  }

spec fn is_code(plain: r32_machine.Machine, facts: CodeFacts?, address: u16) -> Bool {
  if facts is some(known) {
    known.constants.is_code(plain, address)
  } else {
    plain.is_protected[address]
  }
}

pub fn Machine.new(take firmware: Firmware, entry: u16, tuning: Tuning = Tuning {}) -> Machine {
  claim result.firmware == firmware

  (boot, image_size) = (firmware.start, firmware.data.size)
  loaded: ProofOnly<Firmware> = proof_only(firmware)
  plain = r32_machine.Machine(firmware, entry)
  Machine { plain, boot, image_size, tuning, plain_steps: tuning.warm_up_steps, firmware: loaded }
}

// Returns what chooses the next block, if that isn't just the machine's place in the code.
fn Machine.premise(self, serial: Serial) -> Premise? {
  if @blocks.selectors.has(@plain.counter) { return :input(try serial.peek()) }
  if @plain.counter != @boot { return none }
  :entry(try u16.of(@plain.registers.get(entry_register)))
}

// These two return how many steps they took.
fn Machine.record_block(edit self, edit serial: Serial) -> Size {
  if @blocks.ops.size > @tuning.max_ops {
    @plain_steps = @tuning.detour_steps
    return 0
  }

  if @facts is none {
    @facts = CodeFacts {
      boot: @boot,
      live: LiveRegisters(@plain.code, @boot),
      constants: ConstantBytes(@plain.code, @boot, @image_size),
      max_block_steps: @tuning.max_block_steps,
    }
  }

  premise = @premise(serial)
  edit facts = @facts else panic("it was just made")
  (counter, block) = (@plain.counter, u32(@blocks.ops.size))
  recording = recorder.record(edit @plain, edit serial, premise, edit facts, edit @blocks)
  if recording.has_block {
    @blocks.put(counter, premise, block)
  } else {
    @plain_steps = @tuning.detour_steps
  }

  recording.steps
}

fn Machine.run_blocks(edit self, first: Block, min_steps: Size, edit serial: Serial) -> Int {
  departure = @blocks.run(first, min_steps, edit @plain, edit serial)
  match departure.reason {
    :done => {}
    :jumped(position) => if @blocks.by_counter.get(@plain.counter) is some(block) {
      @blocks.link(position, block)
    }
    :stuck => @plain_steps = @tuning.detour_steps
  }

  departure.steps
}

// Returns whether the plain machine only stopped because a variable was taken for a constant.
fn Machine.overrules(edit self, stop: Stop) -> Bool {
  claim if not result and stop is :write_into_code(address) and (old @plain).is_protected[address] {
    is_in_spans(@firmware.protected, address)
  }

  :write_into_code(address) = stop else return false
  edit facts = @facts else return false
  if not facts.constants.take_back(address, edit @plain) { return false }
  @blocks = Blocks {}
  true
}

pub Machine is Runnable {
  fn run_turn(edit self, edit serial: Serial, max_steps: Size) -> Progress {
    // A guess never stops the firmware.
    claim if result.stop is some(:write_into_code(address)) {
      is_in_spans(@firmware.protected, address)
    }

    var steps = 0
    turn = min(max_steps, running.steps_per_turn)
    while steps < turn {
      // Blocks don't stop halfway, so the last steps before the limit are plain ones.
      spare = max_steps - steps - 2 * Int(@tuning.max_block_steps)
      if @plain_steps == 0
          and (spare < 0 or not micro_ops.has_room_for_calls(@plain.returns.size)) {
        @plain_steps = @tuning.detour_steps
      }

      if @plain_steps > 0 {
        progress = running.run(edit @plain, edit serial, min(@plain_steps, max_steps - steps))
        steps += progress.steps
        @plain_steps -= progress.steps
        if progress.stop is some(stop) and not @overrules(stop) { return Progress { steps, stop } }
        continue
      }

      block = @blocks.find(@plain.counter, @premise(serial))
      steps += if block == no_block {
        @record_block(edit serial)
      } else {
        @run_blocks(block, min(spare, turn - steps), edit serial)
      }
    }

    Progress { steps, stop: none }
  }
}
