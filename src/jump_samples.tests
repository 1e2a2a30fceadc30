// Makes up firmware for testing surveys, as snippets, with tables that any index can select from.
//
// In the options that a generator chooses from, `%` is a random number, `@` is any label, and `$`
// is the number of a repeat.
import random { Rng }
import ./samples { any_of }

// `k` is constant bytes, `p` points at them or at the table `t`, and `v` is a vector.
fn with_tables(code: Str, edit rng: Rng, targets: [Text]) -> Text {
  chosen = List.filled_by(256, _ => any_of(edit rng, targets))
  lines = [
    "v = 0xf000 / choice = 0xf100",
    "{code}",
    ".org 0x800 / t: .word {chosen[..129].join(", ")}",
    "lo: .byte <{chosen.join(", <")}",
    "hi: .byte >{chosen.join(", >")}",
    "k: .byte 2, 4, 6, 0 / p: .word {any_of(edit rng, ["k", "k", "t"])}",
  ]

  lines.join(" / ")
}

const look_up = "lda lo,x / sta v / lda hi,x / sta v + 1"

// Chooses from options that are separated by bars or lines, and puts a number for each `%`.
fn pick(edit rng: Rng, options: Str, largest: Int) -> Text {
  chosen = any_of(edit rng, options.replace("\n", "|").split('|').map(option => "{option}"))
  chosen.replace("%", "{rng.between(0, largest)}")
}

const fragments = """
  in|in|tax|txa|shl|shr|rol|ror|inx|dex|clc|sec|tfa|taf|sta v|sta choice|inc choice
  lda #%|ldx #%|and #%|add #%|sub #%|adc #%|sbc #%|xor #%|cmp #%|cpx #%
  ldx k|and k + 2|cmp k + 1|lda k,x|lda choice|add choice|lda #6 / and choice
  jc @|jnc @|jz @|jnz @|jv @|jmp @|call @|call @|call @|ret|ret|ret
  and #6 / tax|and #6 / tax / ret|cmp #% / jnc @ / shl / tax|cpx #% / jnc @|in / and #6 / tax
  jmi t,x|call @ / jmi t,x|jmi t + 2|jmi (p),x|jmi v|call @ / jmi v
  {look_up}|cpx #% / jnc @ / {look_up}|lda lo / ldx hi / sta v / stx v + 1
  """

const limits =
  "and #6 / tax|in / and #6 / tax|cmp #% / jnc @ / shl / tax|ldx k|cpx #% / jnc @ / {look_up}"

const writes = "inc k|sta t + 2|sta v - 1,x|dec v|ldx #0 / sta (p),x|sta (p),x|inc lo"

// Jumps, calls and indexes in any order, so that some jumps are settled and some aren't.
pub fn tangle(seed: u64) -> Text {
  var rng = random.new(seed), lines = List<Text>()
  labels = List.filled_by(rng.between(4, 24), i => "at{i}")
  for label in labels {
    options = if rng.chance(0.05) { writes } else { fragments }
    var parts: List<Text> = [pick(edit rng, options, 7)]
    if rng.chance(0.2) {
      parts.insert(0, pick(edit rng, limits, 7))
      parts.push(if parts[0].contains("sta v") { "jmi v" } else { "jmi t,x" })
    }

    lines.push(
      "{label}: {parts.map(part => part.replace("@", any_of(edit rng, labels))).join(" / ")}"
    )
  }

  with_tables("{lines.join(" / ")} / ret", edit rng, labels)
}

// The steps of a dispatch can go either way on this many bytes, from `choice` on.
pub const choices = 3

type Dispatch { rng: Rng, lines: List<Text> = [], is_in_x: Bool = false, forks: Int = 0 }

const steps_of_x = """
  inx|dex|lda 0xf200|call keeps_x|txa / shl / tax|txa / sub #% / tax / out
  cpx #% / jz end|cpx #% / jc end
  """

const steps_of_a = """
  shl|shr|add #%|sub #%|sec / adc #%|clc / sbc #%|clc / rol|shr / ror
  ldx #%|call keeps_a|cmp #% / jz end
  """

// A step that leaves the index in the same register.
fn Dispatch.step(edit self) -> Text {
  pick(edit @rng, if @is_in_x { steps_of_x } else { steps_of_a }, 4)
}

// Goes round a step a fixed number of times, which the other register counts.
fn Dispatch.counted_loop(edit self) -> Text {
  (load, up, down, compare, steps) = if @is_in_x {
    ("lda", "add #1", "sub #1", "cmp", "inx|dex|inx / out / inx")
  } else {
    ("ldx", "inx", "dex", "cpx", "shl|shr|shr / inc 0xf200|clc / rol|add #%|sub #%|call halves")
  }

  (top, rounds, step) = ("top{@lines.size}", @rng.between(1, 6), pick(edit @rng, steps, 4))
  shapes: List<Text> = [
    "{load} #{rounds} / {top}: {step} / {down} / jnz {top}",
    "{load} #{256 - rounds} / {top}: {step} / {up} / jnz {top}",
    "{load} #0 / {top}: {step} / {up} / {compare} #{rounds} / jc {top}",
    "{load} #{rounds} / {top}: {down} / jz {top}_end / {step} / jmp {top} / {top}_end:",
  ]

  any_of(edit @rng, shapes)
}

fn Dispatch.wander(edit self) {
  for _ in 0..@rng.below(4) {
    step = @step()
    if @rng.chance(0.3) {
      @lines.push(if @is_in_x { "txa" } else { "tax" })
      @is_in_x = not @is_in_x
    } else if @forks < choices and @rng.chance(0.3) {
      @lines.push("dec choice + {@forks} / jz join{@forks} / {step} / join{@forks}:")
      @forks += 1
    } else if @rng.chance(0.3) {
      @lines.push(@counted_loop())
    } else {
      @lines.push(step)
    }
  }
}

// One input is the index for the jump at `j`, in a way that has to be settled if it's limited.
pub fn dispatch(seed: u64, is_limited: Bool) -> Text {
  var made = Dispatch { rng: random.new(seed) }
  made.lines.push("in")
  made.wander()
  limit = if made.is_in_x {
    """
      cpx #% / jnc end|cpx #% / call keeps_x / jc ok / halt / ok:
      txa / cmp #% / jnc end|txa / and #% / tax
      """
  } else {
    "cmp #% / jnc end|and #%|tax / cpx #% / jnc end"
  }

  if is_limited { made.lines.push(pick(edit made.rng, limit, 40)) }
  made.wander()
  if not made.is_in_x { made.lines.push("tax") }
  jump = any_of(edit made.rng, ["j: jmi t,x", "{look_up} / call keeps_x / j: jmi v"])

  // The routines have another caller, which knows nothing.
  routines = "keeps_x: in / keeps_a: out / ret / halves: shr / ret"
  rest = "other: call keeps_x / call keeps_a / call halves / end: halt"
  with_tables(
    "{made.lines.join(" / ")} / {jump} / {routines} / {rest}",
    edit made.rng,
    far_targets(),
  )
}

fn far_targets() -> List<Text> { List.filled_by(200, i => "{0x2020 + 257 * i}") }

fn jump_by_x(edit rng: Rng) -> Text { any_of(edit rng, ["j: jmi t,x", "{look_up} / j: jmi v"]) }

// A loop steps the index for the jump at `j`, until the input says to stop. If it's limited, that's
// each time round or afterwards.
pub fn search(seed: u64, is_limited: Bool) -> Text {
  var rng = random.new(seed)
  is_in_x = rng.chance(0.5)
  (copy_a, copy_x, compare) = if is_in_x { ("txa", "tax", "cpx") } else { ("nop", "nop", "cmp") }
  start = pick(edit rng, "lda #%|lda choice / and #1|lda choice / cmp #2 / jnc end / add #%", 3)

  // A loop that ends at zero has to count up, or that would limit it.
  (step, again) = if rng.chance(0.3) {
    (if is_in_x { pick(edit rng, "dex|dex / dex", 0) } else { "sub #2" }, "jmp l")
  } else {
    steps = if is_in_x {
      "inx|inx / inx|txa / add #4 / tax"
    } else {
      "add #1|sec / adc #1|tax / inx / txa"
    }

    (pick(edit rng, steps, 0), pick(edit rng, "jmp l|jnz l|{compare} #0 / jnz l", 0))
  }

  var parts: List<Text> = [
    pick(edit rng, "dec left / jz found|call ask / jc found|call leave", 0),
    if rng.chance(0.3) { "call step" } else { step },
    "{again} / halt / found:",
  ]

  limit = pick(edit rng, "{compare} #% / jnc end|{copy_a} / and #% / {copy_x}", 40)
  if is_limited { parts.insert(any_of(edit rng, [0, 3]), limit) }
  lines = [
    "left = 0xf200 / in / sta left / {start} / {copy_x} / l: {parts.join(" / ")}",
    "{if is_in_x { "nop" } else { "tax" }} / {jump_by_x(edit rng)}",
    "step: {step} / ret / leave: dec left / jz found / ret / other: / end: halt",
    "ask: dec left / jz yes / clc / ret / yes: sec / ret",
  ]

  with_tables(lines.join(" / "), edit rng, far_targets())
}

// A loop calls some of a table's handlers in turn, by the jump at `j`. Each leaves X as it was.
pub fn poll(seed: u64) -> Text {
  var rng = random.new(seed), lines = List<Text>()
  (first, rows) = (2 * rng.below(3), rng.between(1, 6))
  calls = pick(edit rng, "call j|call j / call j|in / jz skip / call j / skip:|call by_way_of", 0)
  shapes: List<Text> = [
    "ldx #{first} / l: {calls} / inx / inx / cpx #{first + 2 * rows} / jc l",
    "ldx #{first} / l: cpx #{first + 2 * rows} / jnc done / {calls} / txa / add #2 / tax / jmp l",
    "ldx #{2 * rows} / l: {calls} / dex / dex / cpx #{2 * rows} / jc l",
    "ldx #{first} / l: {calls} / txa / add #2 / and #6 / tax / jmp l",
  ]

  lines.push("{any_of(edit rng, shapes)} / done: jmp 0 / j: jmi t,x / by_way_of: call j / ret")
  handlers = List.filled_by(10, i => "h{i}")
  var bodies = "out|in / shl / sta v|in / jz 0|call send|txa / add #% / out|in / jz 0 / jmi w"

  // X has to be limited again after this, and nothing does that between two calls in a row.
  if calls != "call j / call j" { bodies.add("|inx / out / dex") }
  for name in handlers { lines.push("{name}: {pick(edit rng, bodies, 9)} / ret") }

  with_tables("{lines.join(" / ")} / send: out / ret / w: .word send", edit rng, handlers)
}

// Loops at the label `top` that step the register which isn't the index.
fn plain_loops(top: Str, is_in_x: Bool) -> List<Text> {
  (up, down, compare) = if is_in_x { ("add #1", "sub #1", "cmp") } else { ("inx", "dex", "cpx") }

  // A variable that ends one is raised first, so that it soon does.
  [
    "{top}: {down} / jnz {top}",
    "{top}: {up} / {compare} #% / jnz {top}",
    "{top}: {up} / {compare} #9 / jc {top}",
    "inc n / inc n / {top}: sta 0x9000,x / {up} / dec n / jnz {top}",
    "inc n / {top}: {up} / call more / jc {top}",
    "inc n / {top}: call step / dec n / jnz {top}",
    "inc n / {top}: dec n / jz {top}_end / {down} / jnz {top} / {top}_end: nop",
    "inc n / {top}: {down} / jnz {top} / dec n / jnz {top}",
  ]
}

// An index is held across loops that step a copy of it, on its way to the jump at `j`.
pub fn held(seed: u64) -> Text {
  var rng = random.new(seed), parts = List<Text>(), routines = List<Text>()
  is_in_x = rng.chance(0.5)
  for i in 0..rng.between(2, 5) {
    body = pick(edit rng, any_of(edit rng, plain_loops("top{i}", is_in_x)), 9)
    if rng.chance(0.5) {
      parts.push(body)
    } else {
      parts.push("call routine{i}")
      routines.push("routine{i}: / {body} / ret")
    }
  }

  ways = if is_in_x {
    "cpx #% / jnc end|txa / and #% / tax"
  } else {
    "cmp #% / jnc end|and #% / tax"
  }

  parts.insert(any_of(edit rng, [0, parts.size, parts.size]), pick(edit rng, ways, 127))
  lines = [
    "n = 0xf200 / in / tax / {parts.join(" / ")} / {if is_in_x { "nop" } else { "tax" }}",
    "{jump_by_x(edit rng)} / {routines.join(" / ")}",
    "step: {if is_in_x { "add #1" } else { "inx" }} / ret / other: / end: halt",
    "more: dec n / jz no / sec / ret / no: clc / ret",
  ]

  with_tables(lines.join(" / "), edit rng, far_targets())
}

// Repeats one of the options up to 1,500 times.
fn many(edit rng: Rng, options: Str) -> Text {
  chosen = pick(edit rng, options, 0)
  List.filled_by(rng.between(300, 1500), i => chosen.replace("$", "{i}")).join(" / ")
}

// Many cases, many jumps, and many ways between them, so that any two or three may be multiplied.
pub fn crowd(seed: u64) -> Text {
  var rng = random.new(seed)
  steps = List.filled_by(8, i => "dec v / jz p{i} / {"inx / ".repeat(1 << i)}p{i}:")
  starts: List<Text> = ["in", "in / and #254 / tax", "in / tax / {steps.join(" / ")}"]
  ways = "call r|jv f$ / call r / f$:|call r + $|lda t + $,x|jv hub"
  jumps = "jv k$ / jmi v + $ / k$:|jv k$ / jmi t + $,x / k$:|jv k$ / and #2 / tax / jmi t,x / k$:"
  routine = "jv d$ / jmi t,x / d$:|inx|sta v + $|jv d$ / inx / call r / d$:"
  lines = [
    "v = 0xf000 / {any_of(edit rng, starts)} / jc later / {many(edit rng, ways)}",
    "hub: / {many(edit rng, jumps)} / halt / later: jmi w / w: .word found",
    "found: / {many(edit rng, "jv hub|call r / jv hub|nop")}",
    "halt / r: / {many(edit rng, routine)} / h: / {"ret / ".repeat(1500)}t:",
    List.filled_by(900, i => ".word h + {i}").join(" / "),
  ]

  lines.join(" / ")
}
