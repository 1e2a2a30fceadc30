import ./assembler
import ./code_map { CodeMap }
import ./program { Program }
import ./snippets { assembled }

// The loop that a register is in at the label `at`.
fn loop_at(lines: Str, register: A8Register) -> Loop? {
  assembler.Assembled { image, names } = assembled(lines)
  var code = CodeMap(Program(image, [0])), footprints = Footprints(), loops = Loops()
  nodes = code.add_entry(0).nodes
  footprints.add(code, nodes)
  loops.add(footprints, nodes)
  loops.at(names["at"], register)
}

fn registers_in_loops(lines: Str) -> Text {
  A8Register.all.filter(register => loop_at(lines, register) is not none).map(r => r.name).join("")
}

test registers_in_loops {
  "at: inx / halt"                                    => ""
  "at: inx / jnz at"                                  => "ax"
  "l: in / at: inx / jmp l"                           => "x"
  "l: txa / at: add #1 / tax / jmp l"                 => "a"
  "at: lda 9,x / tax / jmp at"                        => ""
  "at: call r / jmp at / r: in / ret"                 => "x"
  "at: call r / jmp at / r: jz s / in / s: ret"       => "ax"
  "at: call r / tax / jmp at / r: txa / ret"          => "x"
  "at: call r / tax / jmp at / r: lda 9,x / ret"      => ""
  "at: call r / jmp at / r: halt"                     => ""
  "at: call r / jmp at / r: jmi 9"                    => "ax"
  "call at / call at / halt / at: inx / ret"          => ""
  "call at / halt / at: in / jz s / call at / s: ret" => "x"
}

fn is_delay(lines: Str) -> Bool { loop_at(lines, :x)?.is_delay == true }

test is_delay {
  "at: dex / jnz at"                    => true
  "at: sta 9,x / inx / cpx #9 / jnz at" => true
  "at: dex / dex / jnz at"              => false
  "at: inx / cpx #9 / jc at"            => false
  "at: dex / jz 9 / cpx #3 / jnz at"    => false
}
