import ./firmware { Span }

test computed {
  :add, 255, 1                  => 256
  :subtract, 0, 1               => 0xffff_ffff
  :and_not, 0b1100, 0b1010      => 0b0100
  :shift_left, 0x8000_0001, 33  => 2
  :shift_right, 0x8000_0000, 31 => 1
}

test "a relation and its opposite disagree" (registers: Registers, test: Test) {
  opposite = Test { ..test, relation: test.relation.opposite() }
  expect registers.passes(test) != registers.passes(opposite)
}

// Boots at entry 7 with the data 5, 6, 7, of which the 6 is protected.
fn outcome(instructions: [Instruction]) -> (List<u8>, Stop?) {
  var code = List<u8>(), serial = Serial {}
  for instruction in instructions { instruction.encode(edit code) }
  protected = Span { first: 1, last: 1 }
  var machine = Machine(Firmware { code, start: 0, data: [5, 6, 7], protected: [protected] }, 7)
  stop = running.run(edit machine, edit serial, 100).stop
  (serial.output, stop)
}

test "a write to a protected byte stops the machine" {
  expect outcome([
    :access(:store_byte, 15, 0, :constant(0x1_0000)),
    :access(:load_byte, 1, 0, :constant(0)),
    :output(1),
    :access(:store_byte, 15, 0, :constant(1)),
  ]) == ([7], :write_into_code(1))
}

test "r0 stays zero" {
  expect outcome([:compute(:add, 0, 15, :constant(1)), :output(0), :trap(:halt, 0)])
    == ([0], :halted)
}

test "each way to stop" {
  expect outcome([:trap(:untranslated, 15)]).1 == :untranslated(7)
  expect outcome([:trap(:marked, 15)]).1 == :marked_as_data(7)
  expect outcome([:trap(:illegal, 15)]).1 == :illegal_instruction(7)
  expect outcome([:input(1)]).1 == :out_of_input
  expect outcome([:ret]).1 == :stack_underflow
  expect outcome([:transfer(:call, 0)]).1 == :stack_overflow
  expect outcome([:transfer(:jump, 0)]).1 is none
  expect outcome([:transfer(:jump, -1)]).1 == :bad_code(-1)
  expect outcome([:jump_to(15)]).1 == :bad_code(7)
  expect outcome([:access(:load_code_24, 1, 0, :constant(0))]).1 == :bad_code(0)
}
