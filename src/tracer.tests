import ./assembler
import ./effort { max_effort }
import ./snippets { assembled, image_of }
import ./survey { Survey }

// A table `t` of words, and tables `lo` and `hi` of bytes, lead to t0, t1, t2 and t3, which halt.
// No indexed write to the code or to `v` can reach them.
const tables = """
  .org 0x200
  t: .word t0, t1, t2, t3
  lo: .byte <t0, <t1, <t2, <t3
  hi: .byte >t0, >t1, >t2, >t3
  p: .word t
  two: .byte 2
  .org 0x400
  t0: halt
  .org 0x501
  t1: halt
  .org 0x602
  t2: halt
  .org 0x703
  t3: halt
  """

// Names the targets of the jump at `j`. The entry points are 0, and `e` if there's such a label.
fn targets(lines: Str) -> Text {
  assembler.Assembled { image, names } = assembled("v = 0xf000 / {lines} / end: halt / {tables}")
  jumps = Survey(image, [0, names.get("e") else 0]).jumps
  jump = jumps.first_where(jump => jump.address == names["j"]) else return "unreached"
  found = jump.targets else return "open"
  name_at = Map.of_pairs(names.map((name, address) => (address, name)))
  found.map(target => name_at.get(target) else a8.address_text(target)).join(" ")
}

test "a table with a limited index" {
  expect targets("ldx #2 / j: jmi t,x") == "t1"
  expect targets("in / and #4 / tax / j: jmi t,x") == "t0 t2"
  expect targets("in / and #4 / tax / j: jmi (p),x") == "t0 t2"
  expect targets("txa / cmp #3 / jnc end / shl / tax / j: jmi t,x") == "t0 t1 t2"
  expect targets("cpx #2 / jc ok / halt / ok: txa / shl / tax / j: jmi t + 2,x") == "t1 t2"
  expect targets("ldx #4 / cpx #2 / jnc end / j: jmi t,x") == ""
}

test "a table's length is never guessed" {
  expect targets("in / shl / tax / j: jmi t,x") == "open"
  expect targets("cpx #1 / jc j / j: jmi t,x") == "open"
  expect targets("in / and #2 / tax / j: jmi t3 - 2,x") == "open"
  expect targets("in / and #2 / sta v / ldx v / j: jmi t,x") == "open"
  expect targets("in / and #2 / tax / j: jmi (v),x") == "open"
}

test "where paths join, each one's targets count" {
  expect targets("in / ldx #0 / jc j / ldx #6 / j: jmi t,x") == "t0 t3"
  expect targets("in / cmp #2 / jc ok / lda #3 / ok: shl / tax / j: jmi t,x") == "t0 t1 t3"
  expect targets("in / jz j / ldx #6 / j: jmi t,x") == "open"
  expect targets("ldx #0 / a: in / jz j / inx / inx / cpx #6 / jnz a / halt / j: jmi t,x")
    == "t0 t1 t2"
  expect targets("ldx #0 / call j / ldx #4 / call j / halt / j: jmi t,x") == "t0 t2"
}

test "an index that a loop can wrap isn't limited" {
  search = "l: dec v / jz j"
  expect targets("ldx #0 / {search} / inx / inx / {each("jmp l", "jnz l")} / j: jmi t,x") == "open"
  expect targets("in / and #2 / tax / {search} / dex / dex / jmp l / j: jmi t,x") == "open"
  expect targets("lda #2 / l: tax / dec v / jz j / shl / jmp l / j: jmi t,x") == "open"
  expect targets("lda #0 / l: tax / cmp v / jc j / adc #2 / jmp l / j: jmi t,x") == "open"
  expect targets("in / tax / l: add #2 / dec v / jnz l / cpx #2 / jnc end / tax / j: jmi t,x")
    == "open"
}

test "an index that a recursive routine can wrap isn't limited" {
  routine = each("inx / call r", "call r / inx")
  expect targets("ldx #0 / call r / j: jmi t,x / r: dec v / jz s / {routine} / s: ret") == "open"
  expect targets("ldx #0 / r: dec v / jz j / inx / call r / halt / j: jmi t,x") == "open"
}

test "an index that wraps is still limited, unless a loop can go round an unknown number of times" {
  expect targets(
    "l: call r / add #254 / tax / in / jz l / j: jmi t,x / r: in / and #4 / add #2 / ret"
  ) == "t0 t2"
  expect targets("in / and #15 / l: sub #3 / jnc l / add #3 / shl / tax / j: jmi t,x") == "t0 t1 t2"
  expect targets("ldx #6 / l: in / jz j / dex / dex / jnz l / halt / j: jmi t,x") == "t1 t2 t3"
}

test "a routine that steps a loop's index only loses the limit where it does" {
  next = "r: inx / inx / ret"
  other = "ldx #0 / l: call r / in / jnz l / jmi t,x"
  expect targets("{other} / e: ldx #0 / call r / call r / j: jmi t,x / {next}") == "t2"

  previous = "r: in / jz s / dex / cpx #3 / jc s / ldx #2 / s: ret"
  expect targets("ldx #0 / l: call r / in / jnz l / txa / shl / tax / j: jmi t,x / {previous}")
    == "t0 t1 t2"
}

test "a loop's count can be set before its index is read, or by its routine's caller" {
  shift = "l: shr / dex / jnz l"
  expect targets("ldx #6 / in / and #0x80 / {shift} / tax / j: jmi t,x") == "t0 t1"
  expect targets("ldx #6 / in / sub #48 / {shift} / and #6 / tax / j: jmi t,x") == "t0 t1"
  expect targets("in / ldx #6 / {shift} / and #6 / tax / j: jmi t,x") == "t0 t1"
  expect targets("in / and #0x10 / ldx two / {shift} / tax / j: jmi t,x") == "t0 t2"
  expect targets("in / and #0x80 / ldx #5 / call l / tax / j: jmi t,x / e: call l / {shift} / ret")
    == "t0 t2"
}

test "a count that isn't known leaves every number of rounds possible" {
  count = each("ldx v / l: shl / and #6 / dex", "ldx #1 / stx v / l: shl / and #6 / dec v")
  expect targets("lda #1 / {count} / jnz l / tax / j: jmi t,x") == "t0 t1 t2"
}

test "a loop that counts doesn't limit the index that it changes" {
  expect targets("in / ldx #0 / l: shr / inx / cpx #6 / jc l / tax / j: jmi t,x") == "open"
}

test "a long count is followed for a limited index, and otherwise takes no effort" {
  expect targets("in / and #2 / ldx #128 / l: add #2 / dex / jnz l / tax / j: jmi t,x") == "t0 t1"

  step = each("add #3", "add 0x9000,x", "rol")
  count = each("dex / jnz l", "inx / dec 0x9000 / jnz l")
  source = "in / ldx #200 / l: {step} / {count} / and #2 / tax / jmi w,x / w: .word 0, 0"
  image = image_of(source)
  expect not Survey(image, [0], effort: max_effort / 1000).is_cut_short
}

test "a copy that's stepped in a loop can still narrow the index" {
  remainder = "l: sub #3 / jnc l / cmp #253 / jnz end"
  expect targets("in / and #3 / tax / {remainder} / txa / shl / tax / j: jmi t,x") == "t0 t3"
  expect targets("in / and #1 / add #1 / tax / l: shl / dex / jnz l / tax / j: jmi t - 2,x")
    == "t0 t3"
  expect targets("in / tax / l: dec v / jnz l / cpx #2 / jnc end / shl / tax / j: jmi t,x")
    == "t0 t1"
}

test "an index can be bounded after a loop has looked a vector up by it" {
  store = each("{look_up}", "call r")
  search = "ldx #0 / l: {store} / dec v + 2 / jz a / inx / jmp l"
  expect targets("{search} / a: cpx #3 / jnc end / j: jmi v / r: {look_up} / ret") == "t0 t1 t2"
}

test "nothing is known at an entry point, given or found" {
  expect targets("ldx #2 / e: nop / j: jmi t,x") == "open"
  expect targets("ldx #2 / jmi w / j: jmi t,x / w: .word j") == "open"
  expect targets("ldx #0 / a: nop / j: jmi w,x / w: .word a") == "open"
}

test "found code can add to a jump's targets" {
  expect targets("ldx #0 / j: jmi w,x / a: ldx #2 / jmp j / w: .word a, t3") == "a t3"
}

test "only the words that an index selects have to be constant" {
  expect targets("sta t + 2 / in / and #4 / tax / j: jmi t,x") == "t0 t2"
  expect targets("sta t + 5 / in / and #4 / tax / j: jmi t,x") == "open"
  expect targets("in / and #2 / tax / j: jmi w,x / a: sta w + 3 / halt / w: .word a, a") == "open"
}

test "an index, a mask or a bound can be a constant byte, until something could write it" {
  (limit, settled) = each(
    ("ldx two", "t1"),
    ("in / and two / tax", "t0 t1"),
    ("in / cmp two / jnc end / shl / tax", "t0 t1"),
  )
  expect targets("{limit} / j: jmi t,x") == settled

  // The write is only found in the second round.
  write = each("inc two", "sta (v),x")
  expect targets("jc b / {limit} / j: jmi t,x / b: jmi w / w: .word a / a: {write}") == "open"
}

test "a table's entry has to be limited before it's an index" {
  expect targets("ldx #1 / ldx two - 1,x / j: jmi t,x") == "t1"
  expect targets("in / and #1 / tax / ldx m,x / j: jmi t,x / m: .byte 0, 6") == "open"
  expect targets("in / and #1 / tax / lda m,x / and #6 / tax / j: jmi t,x / m: .byte 0, 7")
    == "t0 t3"
  expect targets("lda t,x / cmp #1 / jnc end / j: jmi t,x") == "open"
}

const set_t1 = "lda #<t1 / sta v / lda #>t1 / sta v + 1"
const look_up = "lda lo,x / sta v / lda hi,x / sta v + 1"

test "a vector that's stored from constants" {
  expect targets("{set_t1} / j: jmi v") == "t1"
  expect targets("ldx #>t2 / lda two / stx v + 1 / tax / stx v / j: jmi v") == "t2"
  expect targets("lda #>t1 / sta w + 1 / j: jmi w / w: .word t1 - 0x100") == "t1"
}

test "where paths join, a vector's bytes stay in their pairs" {
  expect targets("{set_t1} / jc j / lda #<t2 / sta v / lda #>t2 / sta v + 1 / j: jmi v") == "t1 t2"
  expect targets(
    "lda #<t0 / ldx #>t0 / jc a / lda #<t3 / ldx #>t3 / a: sta v / stx v + 1 / j: jmi v"
  ) == "t0 t3"
}

test "a vector that's stored from tables with the same index" {
  expect targets("cpx #3 / jnc end / {look_up} / j: jmi v") == "t0 t1 t2"
  expect targets("in / and #4 / tax / lda t,x / inx / ldx t,x / sta v / stx v + 1 / j: jmi v")
    == "t0 t2"
  expect targets("in / and #3 / tax / {look_up} / cpx #1 / jz end / j: jmi v") == "t0 t2 t3"
  expect targets("in / tax / {look_up} / cpx #2 / jnc end / j: jmi v") == "t0 t1"
  expect targets("lda #>t0 / sta v + 1 / cpx #2 / jnc end / lda lo,x / sta v / j: jmi v")
    == "t0 0x0401"
  expect targets("sta (v),x / cpx #2 / jnc end / {look_up} / sta (v),x / j: jmi v") == "t0 t1"
}

test "a vector that isn't known on some path" {
  expect targets("j: jmi v") == "open"
  expect targets("lda #<t1 / sta v / j: jmi v") == "open"
  expect targets("jc j / {set_t1} / j: jmi v") == "open"
  expect targets("{set_t1} / e: nop / j: jmi v") == "open"
  expect targets(
    "{set_t1} / {each("inc v", "dec v + 1", "sta v - 255,x", "in / sta v")} / j: jmi v"
  ) == "open"
  expect targets("{look_up} / j: jmi v") == "open"
  expect targets("{look_up} / cmp #5 / jnc end / j: jmi v") == "open"
  expect targets("lda lo,x / sta v / in / and #1 / tax / lda hi,x / sta v + 1 / j: jmi v") == "open"
  expect targets("inc hi + 1 / cpx #2 / jnc end / {look_up} / j: jmi v") == "open"
}

test "found code that writes a vector's table reopens its jump" {
  expect targets("ldx #0 / lda w,x / sta v / stx v + 1 / j: jmi v / a: inc w / halt / w: .byte a")
    == "open"
}

test "an index is held across a call that leaves it alone, whoever else calls it" {
  routine = each(
    "out / ret",
    "in / jz s / out / s: ret",
    "txa / ldx #9 / tax / ret",
    "in / jz s / call r / s: ret",
  )
  other = each("in / tax", "ldx #6")
  expect targets("{other} / call r / in / and #2 / tax / call r / j: jmi t,x / e: / r: {routine}")
    == "t0 t1"
}

test "a flag is held across a call too" {
  expect targets("in / tax / cmp #1 / call r / jnc end / j: jmi t,x / r: in / ret") == "t0"
  expect targets("in / tax / cmp #1 / call r / jnc end / j: jmi t,x / r: in / shl / ret") == "open"
}

test "a routine that can change the index" {
  (routine, expected) = each(
    ("in / tax / ret", "open"),
    ("jz s / ldx v / s: ret", "open"),
    ("call s / ret / s: jmp u / u: ldx v / ret", "open"),
    ("jmi v", "open"),
    ("inx / inx / ret", "t1 t2"),
    ("in / jz s / ldx #6 / s: ret", "t0 t1 t3"),
    ("cpx #0 / jz end / ret", "t1"),
  )
  expect targets("in / and #2 / tax / call r / j: jmi t,x / r: {routine}") == expected
}

test "a routine can limit the index, and say so in the carry" {
  check = "r: in / cmp #3 / jnc s / shl / tax / clc / ret / s: sec / ret"
  expect targets("call r / jc end / j: jmi t,x / {check}") == "t0 t1 t2"
  expect targets("call r / j: jmi t,x / {check}") == "open"
  expect targets("in / cmp #2 / jc a / call end / a: shl / tax / j: jmi t,x") == "t0 t1"
}

test "a vector is held across a call, or stored in one" {
  store = "r: sta v / stx v + 1 / ret"
  expect targets("lda #0 / tax / call r / lda #<t2 / ldx #>t2 / call r / j: jmi v / {store}")
    == "t2"
  expect targets("call r / {set_t1} / call r / j: jmi v / r: sta v + 2 / ret") == "t1"
  expect targets("{set_t1} / call r / j: jmi v / r: jc s / lda #4 / sta v + 1 / s: ret")
    == "0x0401 t1"
  expect targets("{set_t1} / call r / j: jmi v / r: jc s / sta v - 9,x / s: ret") == "open"
  expect targets("{look_up} / call r / j: jmi v / r: cpx #2 / jnc end / ret") == "t0 t1"
  expect targets("{look_up} / call r / j: jmi v / r: in / tax / cpx #2 / jnc end / ret") == "open"
}

test "a routine goes on at a settled jump's targets, where only a loop's index is known" {
  dispatch = "r: in / and #2 / tax / jmi w,x / w: .word a, b"
  expect targets("call r / j: jmi t,x / {dispatch} / a: ldx #2 / ret / b: ldx #6 / ret") == "t1 t3"
  expect targets("call r / j: jmi v / {dispatch} / a: {set_t1} / ret / b: halt") == "t1"
  expect targets("call r / j: jmi u / {dispatch} / a: / b: lda #4 / sta u + 1 / ret / u: .word 0")
    == "t0"
  expect targets("call r / j: jmi t,x / {dispatch} / a: ldx #2 / ret / b: ret") == "open"
  expect targets("{set_t1} / call r / j: jmi v / {dispatch} / a: / b: ret") == "open"
  expect targets("call r / j: jmi t,x / {dispatch} / a: ldx #2 / ret / b: inc w / halt") == "open"
}

test "a loop's index that's held across handlers has to be limited again once it's changed" {
  poll = "j: jmi w,x / w: .word a, b, t2, t3 / a: ret"
  again = each("jmp l", "in / jnz l", "cpx v / jc l")
  expect targets("ldx #0 / l: call j / inx / inx / {again} / halt / {poll} / b: halt") == "open"
  expect targets("ldx #0 / l: call j / jmp l / j: jmi w,x / w: .word a / a: inx / inx / ret")
    == "open"
  expect targets("lda #0 / l: tax / call j / add #2 / cmp #4 / jc l / halt / {poll} / b: ret")
    == "a b"
}

test "handlers that call their own routine again take little effort" {
  routine = "r: dex / jv s / jc a / jz b / and #6 / tax / s: ret"
  source =
    "in / and #2 / tax / jmi w,x / a: call r / jmi w,x / b: jmi w / {routine} / w: .word a, b"
  image = image_of(source)
  expect not Survey(image, [0], effort: max_effort / 1000).is_cut_short
}

test "no row after the first becomes an entry point while a loop's index is followed" {
  image = image_of("ldx #0 / l: call j / inx / inx / jmp l / j: jmi w,x / a: ret / w: .word a, 99")
  expect Survey(image, [0]).program.entries == [0, 13]
}

test "a pointer could send a routine's jump elsewhere, which mustn't spoil a later jump" {
  source = "call r / j: jmi t,x / r: jmi w / w: .word a / a: ldx #2 / ret / e: ldx #6"
  expect targets("{source} / ret") == "t1"
  expect targets("{source} / sta (v),x / ret") == "open"
}

test "found code can return into code that's been traced, from a routine that has a jump" {
  expect targets("ldx #0 / jmp j / a: call r / j: jmi w,x / r: jmi v / w: .word a") == "open"
}

test "a routine's jump to an entry point counts at once, so nothing is found by a jump that it opens" {
  source = "ldx #0 / call r / jmi w,x / j: jmi v / r: jc e / jmi w + 2 / e: ret / w: .word j, e"
  expect targets(source) == "unreached"
}

test "a pointer may be taken to leave a table alone, but not the word that says where it is" {
  expect targets("sta (p),x / ldx #2 / j: jmi t,x") == "t1"
  expect targets("sta (p),x / ldx #2 / j: jmi (p),x") == "open"
}

test "a routine that makes many indexes out of each still keeps its callers apart" {
  count_up = "r: in / jz s / cpx #99 / jnc s / inx / inx / jmp r / s: ret"
  call = each("call r", "call outer")
  other = "in / and #6 / tax / {call} / cpx #8 / jnc a / jmi t,x"
  from_four = "in / and #6 / add #4 / tax / {call} / cpx #8 / jnc end"
  expect targets("{other} / a: {from_four} / j: jmi t,x / outer: call r / ret / {count_up}")
    == "t2 t3"
}

test "each of a vector's values is held across a routine that makes many indexes" {
  count_up = "r: in / jz s / inx / jmp r / s: ret"
  expect targets("in / and #3 / tax / {look_up} / call r / j: jmi v / {count_up}") == "t0 t1 t2 t3"
}

test "vectors that are held across the same routine stay apart" {
  routine = each("out / ret", "cpx #3 / jnc end / ret", "call s / s: txa / ret")
  set_other = "lda #<t3 / sta v + 2 / lda #>t3 / sta v + 3"
  both = "{set_other} / cpx #2 / jnc end / {look_up} / call r / in / jz a"
  expect targets("{both} / j: jmi v / a: jmi v + 2 / r: {routine}") == "t0 t1"
  expect targets("{both} / jmi v / a: / j: jmi v + 2 / r: {routine}") == "t3"
  expect targets("{both} / j: jmi v / a: jmi v + 2 / r: inc v + 2 / {routine}") == "t0 t1"
  expect targets("{both} / jmi v / a: / j: jmi v + 2 / r: inc v + 3 / {routine}") == "open"
}
