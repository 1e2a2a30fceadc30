import ./a8 { Flag }
import ./assembler
import ./firmware { Span }
import ./samples { Sample, unmarked_instruction }
import ./snippets { assembled }

// Returns the flags that are wanted after the instruction that's labeled `here`. Labels that begin
// with "entry" are entry points, and so is 0. The byte that's labeled `data` is marked.
fn wanted_here(source: Str) -> Text {
  assembler.Assembled { image, names } = assembled(source)
  entries = names.filter_map((name, at) => if name.starts_with("entry") { at } else { none })
  marked =
    names.filter_map((name, at) => if name == "data" { Span { first: at, last: at } } else { none })

  program = Program(image, entries + [0], marked)
  here = names.get("here") else panic("the source has that label")
  wanted = find_wanted(program)[program.index_of(here)]
  either = wanted.at_next.union(wanted.at_target)
  Flag.all.filter(flag => either.has(flag)).map(flag => flag.letter).join("")
}

test wanted_here {
  "here: add #1 / halt"                                         => ""
  "here: add #1 / tfa / halt"                                   => "czv"
  "here: add #1 / lda #0 / tfa / halt"                          => "cv"
  "here: add #1 / jz far / halt / far: jv far / halt"           => "zv"
  "again: adc #1 / here: dex / jnz again / halt"                => "cz"
  "here: add #1 / call f / jc 0 / jz 0 / halt / f: inx / ret"   => "c"
  "call f / jc 0 / call g / halt / f: nop / here: ret / g: ret" => "c"
  "call f / jc 0 / call g / halt / f: ret / g: nop / here: ret" => ""
  "call f / jc 0 / here: sec / call f / halt / f: ret"          => ""
  "call f / jv 0 / halt / f: call g / ret / g: jz f / here: ret" => "zv"
  "in / here: jmi 0x100 / entry: jv entry / halt"               => "v"
  "in / call f / jc 0 / halt / f: jmi 0x100 / entry: sec / here: ret" => "c"
  "here: add #1 / data: tfa / halt"                             => ""
  "here: add #1 / jz far / data: nop / tfa / far: jv far / halt" => "zv"
  "here: add #1 / call data / tfa / halt / data: ret"           => ""
  "call f / data: jc 0 / f: sec / here: ret"                    => ""
}

// The plain version tries every path, with a real stack of return addresses.
data State { address: u16, returns: List<u16> }

const max_model_depth = 3

data Model { memory: a8.Memory, entries: List<u16>, marked: List<Span> }

// The firmware stops at a marked instruction, just as it would at a halt.
fn Model.instruction(self, state: State) -> a8.Instruction {
  unmarked_instruction(@memory, @marked, state.address) else :halt
}

fn Model.steps_from(self, state: State) -> List<State> {
  instruction = @instruction(state)
  next = state.address +% instruction.size()
  match instruction {
    :halt | :illegal => []
    :jump(address) => [State { ..state, address }]
    :branch(_, address) => [State { ..state, address }, State { ..state, address: next }]
    :jump_indirect(_) => @entries.map(address => State { ..state, address })
    :call(address) => [State { address, returns: state.returns + [next] }]
    :ret => {
      address = state.returns.last() else return []
      [State { address, returns: state.returns[..state.returns.size - 1] }]
    }
    else => [State { ..state, address: next }]
  }
}

// Returns the states that can be reached without going on from one that `is_end`.
fn Model.explore(self, starts: [State], is_end: fn(State) -> Bool) -> Set<State> {
  var seen = Set<State>(), pending = copy starts
  while pending.pop() is some(state) {
    if seen.has(state) { continue }
    seen.add(state)
    if state.returns.size > max_model_depth or is_end(state) { continue }
    pending.append(@steps_from(state))
  }

  seen
}

// Returns whether the plain version could try every path, so that the two had to agree exactly.
fn compare_with_model(sample: Sample) -> Bool {
  program = Program(sample.image, sample.entries, sample.marked)
  model = Model {
    memory: a8.load_image(sample.image),
    entries: program.entries,
    marked: sample.marked,
  }

  starts = model.entries.map(address => State { address, returns: [] })
  states = model.explore(starts, _ => false).keys()
  returned_to = states.filter_map(state => {
    if model.instruction(state) is :ret { state.returns.last() } else { none }
  })

  // The analysis supposes that every call can return.
  is_exact = states.all(state => state.returns.size <= max_model_depth)
    and program.nodes.all(
      node => node.instruction is not some(:call(_)) or returned_to.has(node.address +% 3)
    )

  for index, wanted in find_wanted(program) {
    here = states.filter(state => state.address == program.nodes[index].address)
    after = here.flat_map(state => model.steps_from(state))
    for flag in Flag.all {
      reached = model.explore(after, state => flags.flags_set(model.instruction(state)).has(flag))
      can_be_read = reached.any(state => flags.flags_read(model.instruction(state)).has(flag))
      is_wanted = wanted.at_next.has(flag) or wanted.at_target.has(flag)
      if can_be_read { expect is_wanted }
      if is_exact and program.nodes[index].instruction is not some(:call(_)) {
        expect is_wanted == can_be_read
      }
    }
  }

  is_exact
}

test "a flag is wanted just when some path reads it" (seed: u64) {
  _ = compare_with_model(samples.sample(seed, 16))
  _ = compare_with_model(samples.marked_sample(seed, 16))
}

test "wanted flags match the model in a fixed batch of programs, and mostly exactly" {
  set_time_limit(120s)
  has_marks = each(false, true)
  var exact = 0
  for seed in u64(0)..1000 {
    sample = if has_marks { samples.marked_sample(seed, 16) } else { samples.sample(seed, 16) }
    exact += Int(compare_with_model(sample))
  }

  expect exact > 500
}
