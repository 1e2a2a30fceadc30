// The ways that the old machine can go through a program, in terms that only proofs use. A path may
// take either side of any branch, and an indirect jump to any entry point. It ends at an
// instruction that has a byte marked as data.
import ./a8 { Instruction }
import ./a8_machine { Machine }
import ./flags { FlagSet }
import ./program { Program, node_at }
import ./running { Serial }

// One instruction of a path. It `jumps` unless it just runs on to the next one.
pub spec data Visit { address: u16, stack: List<u16>, jumps: Bool }

pub spec data Path { visits: List<Visit> }

pub spec fn Visit.instruction(self, program: Program) -> Instruction? {
  node_at(program.memory, program.is_marked, @address).instruction
}

pub spec fn Visit.leads_to(self, program: Program, address: u16, stack: [u16]) -> Bool {
  instruction = @instruction(program) else return false
  next = @address +% instruction.size()
  if not @jumps {
    return instruction.continues()
      and instruction is not :call(_)
      and address == next
      and stack == @stack
  }

  match instruction {
    :branch(_, target) | :jump(target) => address == target and stack == @stack
    :jump_indirect(_) => program.entries.has(address) and stack == @stack
    :call(target) => address == target and stack == @stack + [next]
    :ret => @stack == stack + [address]
    else => false
  }
}

pub spec fn Path.is_in(self, program: Program) -> Bool {
  @visits.size > 0
    and program.entries.has(@visits[0].address)
    and @visits[0].stack.size == 0
    and every i in 1..@visits.size {
      @visits[i - 1].leads_to(program, @visits[i].address, @visits[i].stack)
    }
}

// The flags that are read from this step on, before anything sets them.
pub spec fn Path.read_from(self, program: Program, step: Int) -> FlagSet {
  decreases @visits.size - step

  visit = @visits.get(step) else return flags.no_flags
  flags.needed_before(visit.instruction(program), @read_from(program, step + 1))
}

// Nothing calls this. It's here for its claim, that the old machine only takes steps that a path
// can, until it changes its code, jumps to an address that isn't an entry point, or comes to an
// instruction that isn't translated.
pub fn step_is_on_a_path(edit machine: Machine, edit serial: Serial, program: Program) -> Bool {
  spec start = old machine
  spec instruction = a8.fetch(program.memory, start.counter)
  proved require a8.fetch(machine.memory, machine.counter) == instruction
  proved require node_at(program.memory, program.is_marked, machine.counter).instruction is not none
  claim if result
      and (instruction is not :jump_indirect(_) or program.entries.has(machine.counter)) {
    Visit {
      address: start.counter,
      stack: start.returns,
      jumps: start.jumps(instruction),
    }.leads_to(program, machine.counter, machine.returns)
  }

  machine.step(edit serial) is none
}
