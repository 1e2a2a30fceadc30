// Proves that each instruction's new code does what the old instruction did, for all values, for
// each set of wanted flags, and wherever the flags were left by the instructions before. Nothing
// calls these functions. Each runs one instruction on both machines, and claims that they agree.
//
// `live` is the flags that this run goes on to read. Other runs may want more, and those needn't be
// right in this one, as when only another caller of a routine reads the carry that it passes on.
part of lowering

import ./a8_machine
import ./r32_machine
import ./running { Serial, Stop }

// How the new machine left a piece, other than by running off its end.
pub type Exit = stopped(Stop) | jumped(Label) | left_by(Instruction)

// In place of a linker, this runs each new instruction as it's emitted, until one leaves the piece.
// Instructions have no size here, so a call pushes the counter that the piece began with.
pub data Runner { machine: r32_machine.Machine, serial: Serial, exit: Exit?, has_skipped: Bool }

Runner is Sink {
  fn emit(edit self, instruction: Instruction, _purpose: Purpose) {
    if @exit is not none {
      @has_skipped = true
    } else if @machine.execute(instruction, 0, edit @serial) is some(stop) {
      @exit = :stopped(stop)
    } else if instruction is :ret | :jump_to(_) | :transfer(_, _) {
      @exit = :left_by(instruction)
    }
  }

  fn emit_jump(edit self, transfer: Transfer, label: Label) {
    counter = @machine.counter
    if @exit is not none {
      @has_skipped = true
    } else if @machine.execute(:transfer(transfer, 1), 0, edit @serial) is some(stop) {
      @exit = :stopped(stop)
    } else if @machine.counter != counter {
      @exit = :jumped(label)
    }
  }
}

type Code = Lowering<Runner>

// Whether a flag's test only reads registers that the lowering knows to protect.
fn is_protected(value: Value, home: Register) -> Bool {
  :deferred(test) = value else return true
  if test.left == home { return test.right is :constant(_) }
  home != v
    and (test.left == a or test.left == x)
    and (test.right is :constant(_) or test.right == :register(compared))
}

fn has_value(registers: r32_machine.Registers, value: Value, home: Register, is_set: Bool) -> Bool {
  match value {
    :saved => registers.get(home) == if is_set { 1 } else { 0 }
    :known(known) => known == is_set
    :deferred(test) => registers.passes(test) == is_set
    :lost => false
  }
}

// Whether the new machine has the old one's A, X and live flags, where the lowering says they are.
fn agrees(code: Code, registers: a8_machine.Registers, live: FlagSet) -> Bool {
  new = code.out.machine.registers
  is_protected(code.carry, c)
    and is_protected(code.zero, z)
    and is_protected(code.overflow, v)
    and new.get(a) == registers.a
    and new.get(x) == registers.x
    and (not live.carry or has_value(new, code.carry, c, registers.carry))
    and (not live.zero or has_value(new, code.zero, z, registers.zero))
    and (not live.overflow or has_value(new, code.overflow, v, registers.overflow))
}

// The same, with each flag in its own register, which is where code that's jumped to expects it.
fn agrees_at_join(code: Code, registers: a8_machine.Registers, live: FlagSet) -> Bool {
  new = code.out.machine.registers
  new.get(a) == registers.a
    and new.get(x) == registers.x
    and (not live.carry or has_value(new, :saved, c, registers.carry))
    and (not live.zero or has_value(new, :saved, z, registers.zero))
    and (not live.overflow or has_value(new, :saved, v, registers.overflow))
}

spec fn has_all_saved(code: Code) -> Bool {
  code.carry is :saved and code.zero is :saved and code.overflow is :saved
}

// The old machine, with the two stops that a translation adds to an instruction.
pub data Original { machine: a8_machine.Machine, serial: Serial, stop: Stop? }

fn Original.execute(edit self, translated: a8.Instruction?, is_code: r32_machine.Protection) {
  @stop = match translated {
    none => :marked_as_data(@machine.counter)
    some(:write(_, place)) if is_code[@machine.address_of(place)] =>
      :write_into_code(@machine.address_of(place))
    some(instruction) => @machine.execute(instruction, edit @serial)
  }
}

spec fn Original.jumps(self, node: Node) -> Bool {
  node.instruction is some(instruction) and @machine.jumps(instruction)
}

// A return address on the new machine goes by the old one that it stands for.
spec fn has_same_data(new: Runner, original: Original) -> Bool {
  stack = original.machine.returns
  new.machine.memory == original.machine.memory
    and new.serial == original.serial
    and new.machine.returns.size == stack.size
    and every i, address in stack { new.machine.returns[i] == address }
}

// Whether the new machine has left for the translation of this address.
spec fn Runner.goes_to(self, address: u16) -> Bool {
  match @exit {
    some(:jumped(:translation_of(target))) => target == address
    some(:jumped(:lookup)) => @machine.registers.get(address_register) == address
    some(:left_by(:ret)) => @machine.counter == address
    else => false
  }
}

// Whether both machines are about to run the node, and the flags that will be read are wanted.
spec fn is_ready(
  new: Runner,
  original: Original,
  node: Node,
  wanted: Wanted,
  live: FlagSet,
) -> Bool {
  original.machine.counter == node.address
    and new.machine.counter == node.address +% node.size()
    and new.exit is none
    and not new.has_skipped
    and has_same_data(new, original)
    and live.is_within(wanted.on_leaving(original.jumps(node)))
}

// Whether both machines have stopped for one reason, jumped to one place, or run on.
spec fn ends_alike(code: Code, original: Original, node: Node, jumps: Bool, live: FlagSet) -> Bool {
  machine = original.machine
  has_same_data(code.out, original)
    and if original.stop is some(stop) {
      code.out.exit == :stopped(stop)
    } else if jumps {
      code.out.goes_to(machine.counter) and agrees_at_join(code, machine.registers, live)
    } else {
      code.out.exit is none
        and node.next() == machine.counter
        and agrees(code, machine.registers, live)
    }
}

// What the three instructions for overflow find, for a sum and for a difference.
proof fn sign_rule(before: u8, operand: u8, after: u8) {
  claim ((u32(after) ^ u32(operand)) & ~(u32(before) ^ u32(operand)) > 127)
    == ((before > 127) == (operand > 127) and (after > 127) != (operand > 127)) by bits
  claim ((u32(before) ^ u32(operand)) & ~(u32(after) ^ u32(operand)) > 127)
    == ((before > 127) != (operand > 127) and (after > 127) == (operand > 127)) by bits
}

fn with_instruction(before: Code, node: Node, wanted: Wanted) -> Code {
  var code = copy before
  code.add_instruction(node, wanted)
  code
}

// The search is too long for all instructions at once, so these each take some of them.
fn compute_is_exact(
  edit code: Code,
  edit original: Original,
  operation: a8.Operation,
  source: Source,
  wanted: Wanted,
  live: FlagSet,
) {
  spec node = Node {
    address: (old original).machine.counter,
    instruction: :compute(operation, source),
  }

  proved require is_ready(code.out, original, node, wanted, live)
  proved require agrees(code, original.machine.registers, needed_before(node.instruction, live))
  claim code == with_instruction(old code, node, wanted)
  claim ends_alike(code, original, node, false, live)

  spec before = original.machine
  code.add_instruction(
    Node { address: original.machine.counter, instruction: :compute(operation, source) },
    wanted,
  )
  original.execute(:compute(operation, source), code.out.machine.is_protected)
  prove code.out.exit is none and has_same_data(code.out, original)
  proof sign_rule(before.registers.a, before.read(source), original.machine.registers.a)

  spec is_exact = agrees(code, original.machine.registers, live)
  prove if operation is :add_carry and source is :immediate(_) { is_exact }
  prove if operation is :add_carry and (old code).carry is :known(_) { is_exact }
  prove if operation is :add_carry { is_exact }
  prove if operation is :subtract_carry and source is :immediate(_) { is_exact }
  prove if operation is :subtract_carry and (old code).carry is :known(_) { is_exact }
  prove if operation is :subtract_carry { is_exact }
  prove if operation is :add | :subtract { is_exact }
  prove is_exact
}

fn implied_is_exact(
  edit code: Code,
  edit original: Original,
  node: Node,
  wanted: Wanted,
  live: FlagSet,
) {
  proved require node.instruction is some(:implied(_))
    and is_ready(code.out, original, node, wanted, live)
  proved require agrees(code, original.machine.registers, needed_before(node.instruction, live))
  claim code == with_instruction(old code, node, wanted)
  claim ends_alike(code, original, node, false, live)

  some(:implied(implied)) = node.instruction else panic("it's required")
  original.execute(node.instruction, code.out.machine.is_protected)
  code.add_instruction(node, wanted)

  spec is_exact = agrees(code, original.machine.registers, live)
  prove if implied is :flags_to_a { is_exact }
  prove if implied is :rotate_left { is_exact }
  prove if implied is :rotate_right { is_exact }
}

fn transfer_is_exact(
  edit code: Code,
  edit original: Original,
  node: Node,
  wanted: Wanted,
  live: FlagSet,
) {
  proved require node.instruction
    is some(:branch(_, _) | :jump(_) | :jump_indirect(_) | :call(_) | :ret)
  proved require is_ready(code.out, original, node, wanted, live)
  proved require agrees(code, original.machine.registers, needed_before(node.instruction, live))
  claim code == with_instruction(old code, node, wanted)
  claim ends_alike(code, original, node, (old original).jumps(node), live)

  // A return comes back to just after the call, where each flag is taken to be saved.
  claim if node.instruction is some(:call(_)) { not code.out.has_skipped and has_all_saved(code) }

  spec jumps = original.jumps(node)
  original.execute(node.instruction, code.out.machine.is_protected)
  code.add_instruction(node, wanted)

  spec is_exact = ends_alike(code, original, node, jumps, live)
  prove if node.instruction is some(:jump(_)) { is_exact }
  prove if node.instruction is some(:call(_)) { is_exact }
  prove if node.instruction is some(:ret) { is_exact }
  prove if node.instruction is some(:jump_indirect(_)) { is_exact }
  prove if node.instruction is some(:branch(_, _)) and jumps { is_exact }
}

fn instruction_is_exact(
  edit code: Code,
  edit original: Original,
  node: Node,
  wanted: Wanted,
  live: FlagSet,
) {
  proved require is_ready(code.out, original, node, wanted, live)
  proved require agrees(code, original.machine.registers, needed_before(node.instruction, live))
  claim code == with_instruction(old code, node, wanted)
  claim ends_alike(code, original, node, (old original).jumps(node), live)

  match node.instruction {
    some(:compute(operation, source)) =>
      compute_is_exact(edit code, edit original, operation, source, wanted, live)
    some(:implied(_)) => implied_is_exact(edit code, edit original, node, wanted, live)
    some(:branch(_, _) | :jump(_) | :jump_indirect(_) | :call(_) | :ret) =>
      transfer_is_exact(edit code, edit original, node, wanted, live)
    some(:write(_, _) | :input | :output | :halt | :illegal) | none => {
      original.execute(node.instruction, code.out.machine.is_protected)
      code.add_instruction(node, wanted)
    }
  }
}

// Whether a run that hasn't stopped or jumped has got to the next piece, with the flags where that
// expects them.
spec fn is_past(seam: Seam, code: Code, machine: a8_machine.Machine, live: FlagSet) -> Bool {
  match seam {
    :plain => code.out.exit is none and agrees(code, machine.registers, live)
    :joined => code.out.exit is none and agrees_at_join(code, machine.registers, live)
    :detached(next) => code.out.goes_to(next) and agrees_at_join(code, machine.registers, live)
  }
}

fn with_seam(before: Code, seam: Seam, wanted: FlagSet) -> Code {
  var code = copy before
  code.add_seam(seam, wanted)
  code
}

// This also covers a run that has come back from a call, with all of its live flags saved.
pub fn seam_is_exact(
  edit code: Code,
  original: Original,
  seam: Seam,
  wanted: FlagSet,
  live: FlagSet,
) {
  spec start = (old code).out
  proved require if start.exit is none {
    agrees(code, original.machine.registers, live)
      and (live.is_within(wanted) or has_all_saved(code))
  }

  proved require has_same_data(code.out, original)
  claim code == with_seam(old code, seam, wanted) and has_same_data(code.out, original)
  claim if start.exit is none {
    is_past(seam, code, original.machine, live)
  } else {
    code.out.exit == start.exit and code.out.machine == start.machine
  }

  code.add_seam(seam, wanted)
}

pub fn piece_is_exact(
  edit code: Code,
  edit original: Original,
  node: Node,
  wanted: Wanted,
  is_join: Bool,
  seam: Seam,
  live: FlagSet,
) {
  spec jumps = (old original).jumps(node)
  spec needed = needed_before(node.instruction, live)
  proved require is_ready(code.out, original, node, wanted, live)
  proved require if is_join {
    agrees_at_join(code, original.machine.registers, needed)
  } else {
    agrees(code, original.machine.registers, needed)
  }

  claim if original.stop is none and not jumps {
    has_same_data(code.out, original)
      and node.next() == original.machine.counter
      and is_past(seam, code, original.machine, live)
  } else {
    ends_alike(code, original, node, jumps, live)
  }

  // The parts are proved on a copy, which has to come out the same.
  var in_parts = copy code
  if is_join { in_parts.join() }
  middle = with_instruction(in_parts, node, wanted)
  end = with_seam(middle, seam, wanted.at_next)
  code.add_piece(node, wanted, is_join, seam)
  prove code == end

  instruction_is_exact(edit in_parts, edit original, node, wanted, live)
  seam_is_exact(edit in_parts, original, seam, wanted.at_next, live)
}
