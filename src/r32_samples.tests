// Makes up firmware for the new machine that no translation would hold, as well as some that would.
import random { Rng }
import ./firmware { Firmware, Span }
import ./r32 { Access, Instruction, Operand, Operation, Register, Relation, Test }
import ./linker { Linker }
import ./samples { any_of }
import ./snippets { image_of }
import ./translator

pub data Boot { firmware: Firmware, entry: u16, input: List<u8> }

const edges: [u32; 16] = [
  0, 1, 1, 2, 7, 8, 8, 31, 127, 128, 255, 255, 256, 0xffff, 0x8000_0000, 0xffff_ffff,
]

fn any_register(edit rng: Rng) -> Register { any_of(edit rng, [0, 1, 1, 2, 2, 3, 3, 4, 15]) }

pub fn any_constant(edit rng: Rng) -> u32 {
  if rng.chance(0.8) { any_of(edit rng, edges) } else { u32.wrap(rng.next()) >> rng.below(32) }
}

fn any_operand(edit rng: Rng) -> Operand {
  if rng.chance(0.5) {
    :register(any_register(edit rng))
  } else {
    :constant(any_constant(edit rng))
  }
}

fn any_test(edit rng: Rng) -> Test {
  relation = any_of(edit rng, Relation.all)
  Test { left: any_register(edit rng), relation, right: any_operand(edit rng) }
}

fn any_plain_instruction(edit rng: Rng) -> Instruction {
  to = any_register(edit rng)
  from = any_register(edit rng)
  access = any_of(edit rng, [Access.load_byte, :load_word, :store_byte, :store_byte])
  match rng.below(200) {
    0..=89 => :compute(any_of(edit rng, Operation.all), to, from, any_operand(edit rng))
    90..=104 => :set(to, any_test(edit rng))
    105..=154 => :access(access, to, 0, :constant(u32(0xfffd + rng.below(8))))
    155..=169 => :access(access, to, from, any_operand(edit rng))
    170 => :access(any_of(edit rng, Access.all), to, from, :constant(u32(rng.below(4))))
    171 => :ret
    172 => if rng.chance(0.3) { :jump_to(to) } else { :trap(any_of(edit rng, r32.Trap.all), to) }
    173..=179 => :input(to)
    else => :output(to)
  }
}

// Any instructions at all, in a loop.
pub fn handwritten(seed: u64) -> Boot {
  var rng = random.new(seed), out = Linker()
  count = rng.between(1, 60)
  for i in 0..count {
    out.mark(:probe(i))
    target = rng.below(count)
    match rng.below(50) {
      0..=4 => out.add_jump(:branch(any_test(edit rng)), :probe(target))
      5 => out.add_jump(any_of(edit rng, [r32.Transfer.jump, :call]), :probe(target))
      else => out.add(any_plain_instruction(edit rng))
    }
  }

  restart = rng.below(count)
  out.add_jump(:jump, :probe(restart))
  protected = u16(rng.between(4, 300))
  firmware = Firmware {
    code: out.link(0).code,
    start: 0,
    data: rng.bytes(300),
    protected: [Span { first: protected, last: protected }],
  }

  Boot { firmware, entry: u16(rng.below(0x1_0000)), input: rng.bytes(200) }
}

// Returns none if the translation is refused.
pub fn translated(sample: samples.Sample) -> Boot? {
  translation = translator.translate(sample.image, sample.entries, sample.marked) catch _ {
    return none
  }

  Boot { firmware: translation.firmware, entry: sample.entries[0], input: sample.input }
}

const word_routines: List<Text> = [
  "lda A / add B / sta A / lda A + 1 / adc B + 1 / sta A + 1",
  "lda A / sub B / sta A / lda A + 1 / sbc B + 1 / sta A + 1",
  "lda A / adc #N / sta A / lda A + 1 / adc #N / sta A + 1",
  "lda A / cmp B / lda A + 1 / sbc #N",
  "lda A / add B / sta A / jnc L / inc A + 1 / L:",
  "lda A / sub B / sta A / jnc L / dec A + 1 / L:",
  "lda A / shr / jnc L / inc B / L:",
  "lda A + 1 / ror / sta A + 1 / lda A / ror / sta A",
  "lda A + 1 / shr / sta A + 1 / lda A / ror / sta A",
  "lda A + 1 / shl / lda A + 1 / ror / sta A + 1 / lda A / ror / sta A",
  "lda A / shl / sta A / lda A + 1 / rol / sta A + 1",
  "lda A / xor #255 / add #1 / sta A / lda A + 1 / xor #255 / adc #0 / sta A + 1",
  "lda A / sta B / lda A + 1 / sta B + 1",
  "lda #N / sta A / lda #0 / sta A + 1",
  "ldx #8 / L: lda A + 1 / ror / sta A + 1 / lda A / ror / sta A / dex / jnz L",
  "lda #N / call multiply",
  "lda A / call multiply",
  "lda gain / call multiply",
  "ldx A / lda B,x / sta A,x",
  "jnv L / out / L:",
  "jc L / lda A / out / L:",
  "in / sta A",
  "tfa / out",
  "lda #<text / ldx #>text / call say",
  "lda #<gain / sta 0x1010 / lda #>gain / sta 0x1011 / lda A / and #7 / tax / jc L / sta (0x1010),x / L:",
]

const word_program = """
  lda 0x1007 / jz plain / in / and #2 / tax / jmi vectors,x
  plain: in / sta 0x1007 / jmi 0x2000
  vectors: .word 0, 0
  gain: .byte N
  text: .byte "a message of more than one op's bytes", 0
  say: sta 0x1012 / stx 0x1013 / ldx #0
  letter: lda (0x1012),x / jz said / out / inx / jmp letter
  said: ret
  multiply: sta 0x1008 / ldx #8
  bit: lda 0x1008 / shr / sta 0x1008 / jnc shift
  lda 0x1002 / add 0x1000 / sta 0x1002 / lda 0x1003 / adc 0x1001 / sta 0x1003
  shift: lda 0x1003 / ror / sta 0x1003 / lda 0x1002 / ror / sta 0x1002 / dex / jnz bit / ret
  """

// A translation of a loop that works on 16-bit numbers, in the ways that real firmware does.
pub fn word_arithmetic(seed: u64) -> Boot {
  var rng = random.new(seed), source = "in / sta 0x1000 / in / sta 0x1001 / "
  for i in 0..rng.between(1, 14) {
    routine = any_of(edit rng, word_routines)
      .replace("A", "{0x1000 + rng.below(6)}")
      .replace("B", "{0x1000 + 2 * rng.below(4)}")
    source.add(
      routine.replace("L", "label{i}").replace("N", "{any_constant(edit rng) % 256}") + " / "
    )
  }

  source.add(word_program.replace("N", "{rng.below(256)}"))
  image = image_of(source)
  translated(samples.Sample { image, entries: [0], input: rng.bytes(300) })
    else panic("it's accepted")
}
