// Shows A and the flags that are set, as in "0 cz".
fn summary(registers: Registers) -> Text {
  letters = Flag.all.filter(flag => registers.flag(flag)).map(flag => flag.letter).join("")
  "{registers.a} {letters}".trim()
}

fn computed(a: u8, carry: Bool, operation: Operation, value: u8) -> Text {
  var registers = Registers { a, carry }
  registers.compute(operation, value)
  summary(registers)
}

test computed {
  255, false, :add, 1           => "0 cz"
  1, true, :add, 1              => "2"
  127, false, :add, 1           => "128 v"
  128, false, :add, 128         => "0 czv"
  127, true, :add_carry, 0      => "128 v"
  255, true, :add_carry, 255    => "255 c"
  0, false, :subtract, 1        => "255 c"
  128, false, :subtract, 1      => "127 v"
  0, false, :subtract, 128      => "128 cv"
  0, true, :subtract_carry, 255 => "0 cz"
  0, true, :subtract_carry, 128 => "127 c"
  5, false, :compare_a, 6       => "5 c"
  5, true, :compare_a, 5        => "5 z"
  12, true, :bit_and, 3         => "0 cz"
}

fn applied(a: u8, carry: Bool, implied: Implied) -> Text {
  var registers = Registers { a, carry }
  registers.apply(implied)
  summary(registers)
}

test applied {
  128, true, :shift_left  => "0 cz"
  128, true, :rotate_left => "1 c"
  1, true, :shift_right   => "0 cz"
  2, true, :rotate_right  => "129"
  9, true, :flags_to_a    => "1 c"
  254, true, :a_to_flags  => "254 zv"
}

fn stop_of(image: a8.Image) -> running.Progress {
  var machine = Machine(image, 0), serial = Serial {}
  running.run(edit machine, edit serial, 100)
}

test "each way to stop" {
  expect stop_of([0x10, 0x01]) == running.Progress { steps: 1, stop: :halted }
  expect stop_of([0x1d]) == running.Progress { steps: 0, stop: :out_of_input }
  expect stop_of([0x10]) == running.Progress { steps: 1, stop: :illegal_instruction(1) }
  expect stop_of([0x02]) == running.Progress { steps: 0, stop: :stack_underflow }
  expect stop_of([0x04, 0, 0]) == running.Progress { steps: 32, stop: :stack_overflow }
  expect stop_of([0x03, 0, 0]) == running.Progress { steps: 100, stop: none }
}

test "addresses wrap around the end of memory" {
  var machine = Machine([0xff], 0)
  machine.memory[0xffff] = 0xfe
  machine.registers.x = 3
  expect machine.address_of(Place { mode: :indexed, address: 0xffff }) == 2
  expect machine.address_of(Place { mode: :pointer, address: 0xffff }) == 1
}
