// The terms in which the linker's proofs follow its bytes.
part of linker

// The plain bytes that come after this many jumps, and before the next.
spec fn run_start(jumps: [Jump], count: Int) -> Int {
  jumps.get(count - 1)?.position.plain_bytes else 0
}

spec fn run_end(plain: [u8], jumps: [Jump], count: Int) -> Int {
  if jumps.get(count) is some(jump) { jump.position.plain_bytes } else { plain.size }
}

// Whether the linker holds what was added, at its place among the plain bytes and the jumps.
spec fn Added.is_in(self, plain: [u8], jumps: [Jump]) -> Bool {
  match @item {
    :plain(instruction) => @start.jumps == @end.jumps
      and @end.jumps <= jumps.size
      and run_start(jumps, @start.jumps) <= @start.plain_bytes
      and @end.plain_bytes == @start.plain_bytes + encoding(instruction).size
      and @end.plain_bytes <= run_end(plain, jumps, @start.jumps)
      and appears_at(plain, encoding(instruction), @start.plain_bytes)
    :jump(transfer, label) => @end.jumps == @start.jumps + 1
      and @end.plain_bytes == @start.plain_bytes
      and jumps.get(@start.jumps) == Jump { position: @start, transfer, label }
  }
}

spec fn offset(position: Position, jump_bytes: [Int]) -> Int {
  position.plain_bytes + (jump_bytes.get(position.jumps) else 0)
}

spec fn Jump.instruction(self, target: Position, jump_bytes: [Int]) -> Instruction {
  :transfer(@transfer, i32.wrap(offset(target, jump_bytes) - offset(@position, jump_bytes)))
}

// Whether the plain bytes after this many jumps have been copied to their place in the code.
spec fn has_run(code: [u8], plain: [u8], jumps: [Jump], jump_bytes: [Int], count: Int) -> Bool {
  shift = jump_bytes.get(count) else 0
  every at in run_start(jumps, count)..run_end(plain, jumps, count) {
    0 <= at < plain.size and 0 <= at + shift < code.size and code[at + shift] == plain[at]
  }
}

spec fn has_jump(code: [u8], jump: Jump, target: Position, jump_bytes: [Int]) -> Bool {
  start = offset(jump.position, jump_bytes)
  instruction = jump.instruction(target, jump_bytes)
  instruction is :transfer(_, distance)
    and start + distance == offset(target, jump_bytes)
    and appears_at(code, encoding(instruction), start)
}
