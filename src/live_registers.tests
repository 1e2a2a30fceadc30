import ./assembler
import ./lowering { a, c, x }
import ./r32_machine { Machine }
import ./r32_samples { Boot }
import ./running { Serial }
import ./samples
import ./snippets { assembled }
import ./translator

// The registers that are live where the old instruction labeled `here` begins. The label `entry` is
// an entry point, and so is 0.
fn live_here(source: Str) -> List<Int> {
  assembler.Assembled { image, names } = assembled(source)
  translation = translator.translate(image, [0, names.get("entry") else 0])
  piece = translation.pieces.first_where(piece => piece.node.address == names.get("here"))
    else panic("the source has that label")
  code = translation.firmware.code[..]
  live = LiveRegisters(code, translation.firmware.start).at(code, piece.start)
  List.filled_by(16, i => i).filter(i => i > 0 and live & only(u8(i)) != 0)
}

test live_here {
  "here: lda #1 / out / halt"                     => []
  "in / here: stx 0x100 / out / halt"             => [a, x]
  "again: adc #1 / here: dex / jnz again / halt"  => [a, x, c]
  "call f / out / halt / f: nop / here: ret"      => [a]
  "in / here: jmi 0x100 / entry: stx 0x200 / ret" => [x]
}

// One machine has every dead register spoiled before every step.
fn expect_dead_registers_unread(boot: Boot) {
  live = LiveRegisters(boot.firmware.code, boot.firmware.start)
  var plain = Machine(boot.firmware, boot.entry), spoiled = Machine(boot.firmware, boot.entry)
  var serial = Serial { input: boot.input }, other = Serial { input: boot.input }
  for step in 0..300 {
    set = live.at(spoiled.code, spoiled.counter)
    for register in 1..16 {
      if set & only(u8(register)) == 0 { spoiled.registers.set(u8(register), u32(step * 99_991)) }
    }

    stop = plain.step(edit serial)
    expect spoiled.step(edit other) == stop and spoiled.counter == plain.counter
    if stop is not none { break }
  }

  expect other == serial and spoiled.memory == plain.memory
}

test "a register that isn't live makes no difference" (seed: u64) {
  expect_dead_registers_unread(r32_samples.handwritten(seed))
  if r32_samples.translated(samples.sample(seed, 60)) is some(boot) {
    expect_dead_registers_unread(boot)
  }
}
