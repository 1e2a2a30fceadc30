// Compiles a block, by following the plain machine as it runs the code for the first time.
//
// A block goes on through jumps, calls, returns and any branch that constants decide, so a counted
// loop is unrolled. At any other branch it goes the way that the machine did, and has an exit for
// the other way. Registers and memory are only brought up to date before an exit.
part recorder_branches

import ./block_writer { BlockWriter }
import ./constant_bytes { ConstantBytes }
import ./live_registers { LiveRegisters, RegisterSet, only }
import ./micro_ops { Blocks, Exit, Op, Premise, any_writes, no_block }
import ./r32 { Access, Instruction, Operand, Register, Test }
import ./r32_machine { Machine, entry_register }
import ./running { Serial }
import ./symbolic { Field, NodeId, Value }

// What's known about the whole of the code.
pub data CodeFacts {
  boot: Int,
  live: LiveRegisters,
  constants: ConstantBytes,
  max_block_steps: u16,
  multiplier_loads: Set<Int> = Set(),  // where they are in the code
}

pub spec fn CodeFacts.follows(self, machine: Machine, earlier: CodeFacts, before: Machine) -> Bool {
  @constants.follows(machine, earlier.constants, before)
}

// A byte at a fixed address that the block has used. It's stale until memory has its value.
data Cell { address: u16, value: Value, is_stale: Bool }

// An `input` op that can read more bytes, since there has been no exit after it.
data OpenInput { position: Size, bytes: Value, count: u32 }

type Recorder {
  out: BlockWriter,
  registers: [Value; 16],
  written_registers: [Value; 16],  // what their slots hold
  memory: NodeId,                  // what the bytes that have no cell hold
  cells: List<Cell> = [],          // in order of address
  bytes_loaded: Size = 0,
  returns: List<Int> = [],  // for the calls that the block has made
  returns_pushed: Size = 0,
  input: OpenInput? = none,
  steps: u16 = 0,
  optional_steps: u16 = 0,  // those that `add_steps` ops may add
  start: Int,
  jumps_back: List<(Int, Size)> = [],  // each with how many branches had an exit by then
  branches: Size = 0,
  premise: Premise?,
  received_bytes: List<ByteSource> = [],
  index_source: Int? = none,  // the `in` whose byte was the latest index into a table
  possible_multipliers: List<PossibleMultiplier> = [],
}

fn Recorder.new(start: Int, premise: Premise?) -> Recorder {
  var out = BlockWriter(), registers = [Value.constant(0); 16]
  for register in 1..16 { registers[register] = block_writer.first_value(u8(register)) }
  memory = out.add_memory()
  written_registers = registers
  if premise is some(:entry(address)) { registers[entry_register] = :constant(address) }
  Recorder { out, registers, written_registers, memory, start, premise }
}

fn Recorder.read(self, operand: Operand) -> Value {
  match operand {
    :register(register) => @registers[register]
    :constant(number) => :constant(number)
  }
}

fn Recorder.set(edit self, register: Register, value: Value) {
  if register != 0 { @registers[register] = value }
}

// Returns the position of the address's cell, which is added if it's new.
fn Recorder.cell_at(edit self, address: u16) -> Size {
  index = @cells.partition_point(cell => cell.address < address)
  if @cells.get(index)?.address != address {
    @cells.insert(index, Cell {
      address,
      value: symbolic.byte_at(@memory, address),
      is_stale: false,
    })
  }

  index
}

fn Recorder.load_byte(edit self, address: u16) -> Value {
  known = @cells.size
  index = @cell_at(address)
  @bytes_loaded += @cells.size - known
  @cells[index].value
}

// Returns the word that two bytes make, if that takes no arithmetic.
fn Recorder.word_of(self, low: Cell, high: Cell) -> Value? {
  if high.address != Int(low.address) + 1 { return none }
  match (low.value, high.value) {
    (:constant(below), :constant(above)) => :constant(below | (above << 8))
    (:bits(_), :constant(0)) => low.value
    (:bits(below), :bits(above)) if below.width == 8 => :bits(try @out.values.joined(below, above))
    else => none
  }
}

fn Recorder.write_memory(edit self) {
  stale = @cells.filter(cell => cell.is_stale)
  var stores = List<Op>(), index = 0
  while stale.get(index) is some(cell) {
    if stale.get(index + 1) is some(next) and @word_of(cell, next) is some(word) {
      stores.push(:store_16(cell.address, @out.operand(@out.values.after_carries(word), 16)))
      index += 2
    } else {
      stores.push(:store_8(cell.address, @out.operand(@out.values.after_carries(cell.value), 8)))
      index += 1
    }
  }

  @out.add_stores(stores)
  for edit cell in @cells { cell.is_stale = false }
}

// Brings the machine up to date for code that only reads these registers.
fn Recorder.write_state(edit self, live: RegisterSet) {
  @write_memory()
  for register in 1..16 {
    value = @registers[register]
    if live & only(u8(register)) == 0 or value == @written_registers[register] { continue }
    @out.set_register(u8(register), value)
    @written_registers[register] = value
  }

  for i in @returns_pushed..@returns.size { @out.add(:push_return(u32(@returns[i]))) }
  @returns_pushed = @returns.size
  @input = none
}

fn Recorder.exit_to(edit self, counter: Int, code: [u8], facts: CodeFacts) -> Exit {
  @write_state(facts.live.at(code, counter))
  Exit { counter: u32(counter), steps: @steps }
}

fn Recorder.load_fixed(
  edit self,
  address: u16,
  edit machine: Machine,
  edit facts: CodeFacts,
) -> Value {
  if facts.constants.get(address, edit machine) is some(byte) {
    :constant(byte)
  } else {
    @load_byte(address)
  }
}

fn Recorder.load(
  edit self,
  address: Value,
  is_word: Bool,
  edit machine: Machine,
  edit facts: CodeFacts,
) -> Value {
  claim facts.follows(machine, old facts, old machine)

  if address is :constant(number) {
    low = @load_fixed(u16.wrap(number), edit machine, edit facts)
    if not is_word { return low }
    high = @load_fixed(u16.wrap(number +% 1), edit machine, edit facts)
    return @out.values.compute(:add, low, @out.values.compute(:shift_left, high, :constant(8)))
  }

  (index, base) = @out.values.without_constant(address, 16)
  varying = index else panic("it isn't a constant")
  @watch_index(varying)
  reach = Int(@out.values.highest(:bits(varying))) + Int(is_word)
  if @cells.any(cell => cell.is_stale and cell.address -% u16.wrap(base) <= reach) {
    @write_memory()
  }

  at = @out.operand(address, 16)
  (value, to) = @out.add_unknown(if is_word { 16 } else { 8 })
  @out.add(if is_word { :load_word_at(to, at) } else { :load_byte_at(to, at) })
  value
}

fn Recorder.store(edit self, address: u16, value: Value, edit facts: CodeFacts) {
  facts.constants.rule_out(address)
  byte = @out.values.bits(value, 0, 8)
  edit cell = @cells[@cell_at(address)]
  if cell.value != byte { cell = Cell { address, value: byte, is_stale: true } }
}

fn Recorder.store_anywhere(edit self, address: Value, value: Value, exit: Exit) {
  @out.add(:store_at(@out.operand(address, 16), @out.operand(value, 8), exit))
  @cells.clear()
  @memory = @out.add_memory()
}

fn Recorder.receive(edit self, counter: Int, code: [u8], facts: CodeFacts) -> Value {
  if @input is some(open) and open.count < 4 {
    @out.widen_input(open.position)
    @input = OpenInput { ..open, count: open.count + 1 }
    return @out.values.bits(open.bytes, 8 * open.count, 8)
  }

  exit = @exit_to(counter, code, facts)
  (bytes, to) = @out.add_unknown(32)
  @input = OpenInput { position: @out.add(:input(to, 1, exit)), bytes, count: 1 }
  @out.values.bits(bytes, 0, 8)
}

fn Recorder.end_at(edit self, counter: Int, code: [u8], facts: CodeFacts, blocks: Blocks) {
  if blocks.selectors.get(counter) is some(table) {
    @out.add(:select(table, @exit_to(counter, code, facts)))
  } else if counter == facts.boot {
    @write_state(facts.live.at(code, counter) & ~only(entry_register))
    exit = Exit { counter: u32(counter), steps: @steps }
    @out.add(:dispatch(@out.operand(@registers[entry_register]), exit))
  } else {
    @out.add(:jump(@exit_to(counter, code, facts), no_block))
  }
}

// The rest are left to the plain machine. A translation has none of them outside its lookup.
fn Recorder.can_record(self, instruction: Instruction, machine: Machine) -> Bool {
  match instruction {
    :access(:load_code_16 | :load_code_24, _, base, offset) =>
      @registers[base] is :constant(_) and @read(offset) is :constant(_)
    :jump_to(register) => @registers[register] is :constant(_)
    :transfer(:call, _) if @returns.size == micro_ops.max_calls_in_block => false
    :transfer(_, distance) => 0 <= machine.counter + distance < machine.code.size
    else => true
  }
}

// Each node may need a slot, and so may four loads for each byte. The rest is a margin for the
// registers, their copies and one more instruction.
fn Recorder.is_full(self, facts: CodeFacts) -> Bool {
  @out.values.nodes.size + 4 * @bytes_loaded > micro_ops.slot_count - 64
    or @steps + @optional_steps + increment_steps >= facts.max_block_steps
}

// What comes after an instruction.
type Outcome =
  | goes_on
  | rejoins_at(Int)  // The block covers both ways to there.
  | ends_at(Int)
  // After these two, the block is better recorded again. Each has the instruction's address.
  | finds_multiplier(Int)
  | finds_selector(Int)

// Adds the instruction at `at`, which the machine has just run.
fn Recorder.add(
  edit self,
  instruction: Instruction,
  at: Int,
  next: Int,
  edit machine: Machine,
  edit facts: CodeFacts,
) -> Outcome {
  claim facts.follows(machine, old facts, old machine)

  match instruction {
    :compute(operation, to, left, right) =>
      @set(to, @out.values.compute(operation, @registers[left], @read(right)))
    :set(to, test) =>
      @set(to, @out.values.compare(@registers[test.left], test.relation, @read(test.right)))
    :access(access, register, base, offset) => {
      address = @out.values.compute(:add, @registers[base], @read(offset))
      match access {
        :load_byte => {
          @set(register, @load(address, false, edit machine, edit facts))
          @watch_load(register, at, next, machine, facts)
        }
        :load_word => @set(register, @load(address, true, edit machine, edit facts))
        :load_code_16 | :load_code_24 => @set(register, :constant(machine.registers.get(register)))
        :store_byte => if address is :constant(number) {
          @store(u16.wrap(number), @registers[register], edit facts)
        } else {
          @store_anywhere(address, @registers[register], @exit_to(at, machine.code, facts))
        }
      }
    }
    :transfer(:branch(test), distance) =>
      return @branch(test, next, at + distance, machine, edit facts)
    :transfer(:jump, distance) => if distance <= 0 and @closes_loop(at, machine) {
      return :ends_at(at + distance)
    }
    :transfer(:call, _) => @returns.push(next)
    :ret => {
      if @returns.pop() is none {
        @out.add(:ret(u32(machine.counter), @exit_to(at, machine.code, facts)))
      }

      if @returns_pushed > @returns.size { @out.add(:drop_return) }
      @returns_pushed = min(@returns_pushed, @returns.size)
    }
    :jump_to(_) => {}
    :input(register) => {
      byte = @receive(at, machine.code, facts)
      if byte is :bits(field) { @received_bytes.push(ByteSource { field, at }) }
      @set(
        register,
        if @steps == 0 and @premise is some(:input(known)) { :constant(known) } else { byte },
      )
    }
    :output(register) => @out.output(@registers[register])
    :trap(_, _) => panic("a trap stops the machine")
  }

  :goes_on
}

// There's no block if none can start where the machine was, or if it's to be recorded again.
pub data Recording { steps: Size, has_block: Bool }

// Runs the machine for one block, and adds the block's ops.
pub fn record(
  edit machine: Machine,
  edit serial: Serial,
  premise: Premise?,
  edit facts: CodeFacts,
  edit blocks: Blocks,
) -> Recording {
  claim facts.follows(machine, old facts, old machine)
  claim every address: u16 {
    if any_writes(blocks.ops, address) {
      any_writes((old blocks).ops, address) or facts.constants.is_variable(machine, address)
    }
  }

  var recorder = Recorder(machine.counter, premise), outcome: Outcome = :goes_on, steps = 0
  while outcome is :goes_on and not recorder.is_full(facts) {
    invariant facts.follows(machine, old facts, old machine)

    at = machine.counter
    (instruction, size) = r32.decode_at(machine.code, at) else break
    if recorder.steps > 0 {
      // With a known address, a search of the address table leaves just its count of steps.
      if at == facts.boot and recorder.registers[entry_register] is :bits(_) {
        if recorder.index_source is some(source) { outcome = :finds_selector(source) }
        break
      }

      if instruction is :input(_) and blocks.selectors.has(at) { break }
      if recorder.has_branched_enough(at, blocks) { break }
    }

    if not recorder.can_record(instruction, machine) { break }
    if machine.execute(instruction, size, edit serial) is not none { break }
    outcome = recorder.add(instruction, at, at + size, edit machine, edit facts)
    recorder.steps += 1
    steps += 1
    if outcome is :rejoins_at(counter) {
      if machine.counter != counter {
        steps += running.run(edit machine, edit serial, increment_steps).steps
      }

      outcome = :goes_on
    }
  }

  if steps == 0 { return Recording { steps, has_block: false } }
  match outcome {
    :goes_on => recorder.end_at(machine.counter, machine.code, facts, blocks)
    :ends_at(counter) | :rejoins_at(counter) =>
      recorder.end_at(counter, machine.code, facts, blocks)
    :finds_selector(at) => {
      blocks.add_selector(u32(at))
      return Recording { steps, has_block: false }
    }
    :finds_multiplier(at) => {
      facts.multiplier_loads.add(at)
      return Recording { steps, has_block: false }
    }
  }

  // With this check, no mistake in compiling a block can let it change a protected byte.
  var ops = List<Op>()
  (take recorder.out).finish(edit ops)
  if not ops.all(op => facts.constants.allows(op, machine)) {
    panic("a block only stores to variables")
  }

  blocks.ops.extend(ops)
  Recording { steps, has_block: true }
}
