import ./snippets { image_of }

fn split_fully(cases: [Case], need: Need) -> Set<Case> {
  var done = Set<Case>(), pending = copy cases
  while pending.pop() is some(case) {
    if case.split(need) is some(parts) { pending.append(parts) } else { done.add(case) }
  }

  done
}

// The values of X after lines that run straight through, with no branch taken, or none if X isn't
// limited. All memory is variable.
fn indexes(lines: Str) -> List<u8>? {
  image = image_of(lines)
  var code = List<Instruction>(), at: u16 = 0, needs: List<Need> = [Need { x: :index }]
  while at < image.size {
    instruction = a8.fetch(a8.load_image(image), at)
    code.push(instruction)
    at += instruction.size()
  }

  for instruction in reverse code { needs.insert(0, needs[0].before(instruction)) }
  var cases = split_fully([blank], needs[0]).keys()
  for i, instruction in code {
    if instruction is :branch(condition, _) { cases.retain(case => case.takes(condition) != true) }
    operand = if instruction is :compute(_, :immediate(value)) { value } else { none }
    after = cases.map(case => case.after(instruction, operand, needs[i + 1]))
    cases = split_fully(after, needs[i + 1]).keys()
  }

  if cases.any(case => not case.x.kind.is_limited) { return none }
  Set.of(cases.map(case => case.x.value)).keys().sorted()
}

test indexes {
  "ldx #4 / inx / inx / dex"                    => [5]
  "in / and #5 / tax"                           => [0, 1, 4, 5]
  "lda #6 / and 9 / tax"                        => [0, 2, 4, 6]
  "txa / and #3 / sub #1 / shl / tax"           => [0, 2, 4, 254]
  "in / sub #65 / cmp #3 / jnc 0 / shl / tax"   => [0, 2, 4]
  "in / tax / cmp #3 / inx / jnc 0"             => [1, 2, 3]
  "in / tax / sub #48 / cmp #2 / lda 9 / jnc 0" => [48, 49]
  "cpx #5 / jnc 0 / cpx #2 / jc 0 / cpx #3 / jz 0" => [2, 4]
  "in / jz 0 / cmp #3 / jnc 0 / tax"            => [1, 2]
  "in / and #1 / rol / tax"                     => [0, 1, 2, 3]
  "clc / in / and #1 / rol / adc #4 / tax"      => [4, 6]
  "in / cmp #2 / jnc 0 / sbc #0 / tax"          => [0, 255]
  "ldx #4 / cpx #2 / jnc 0"                     => []
  "nop"                                         => none
  "in / shr / shr / shr / shr / shr / shr / tax" => none
  "in / cmp #2 / jnz 0 / tax"                   => none
  "in / cmp #254 / jc 0 / tax"                  => none
  "in / sub #3 / jnc 0 / tax"                   => none
  "in / cmp 9 / jnc 0 / tax"                    => none
  "in / cmp #3 / sec / jnc 0 / tax"             => none
  "in / cmp #3 / in / jnc 0 / tax"              => none
  "in / tax / in / cmp #3 / jnc 0"              => none
  "in / tax / and #3 / cmp #2 / jnc 0"          => none
  "in / and #3 / add 9 / tax"                   => none
  "tfa / tax"                                   => none
}
