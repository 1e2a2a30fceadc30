import ./firmware { Firmware }
import ./running { Serial, Stop }

// Each entry's translation is a trap that names it, so the stop shows where a jump arrived.
fn machine_with(entries: [u16]) -> r32_machine.Machine {
  var out = Linker()
  add_lookup(edit out, entries.size)
  for entry in entries {
    out.mark(:translation_of(entry))
    out.add(:compute(:bit_or, 1, 0, :constant(entry)))
    out.add(:trap(:illegal, 1))
  }

  linked = out.link(size(entries.size))
  code = encode(entries, linked) + linked.code
  start = u32(linked.offset_of(:lookup))
  r32_machine.Machine(Firmware { code, start, data: [], protected: [] }, 0)
}

fn expect_lookups(entries: [u16], addresses: [u16]) {
  var machine = machine_with(entries), serial = Serial {}
  lookup = machine.counter
  for address in addresses {
    machine.counter = lookup
    machine.registers.set(address_register, address)
    expected: Stop = if entries.has(address) {
      :illegal_instruction(address)
    } else {
      :untranslated(address)
    }

    expect running.run(edit machine, edit serial, 100).stop == expected
  }
}

test "every address in and around a table of each small size" {
  for rows in 1..=40 {
    entries = List.filled_by(rows, i => u16(2 * i + 1))
    expect_lookups(entries, List.filled_by(2 * rows + 2, i => u16(i)))
  }
}

test "any table finds just its own addresses" (first: u16, more: List<u16>, others: List<u16>) {
  entries = Set.of(more + [first]).keys().sorted()
  expect_lookups(entries, entries + others + [0, 0xffff])
}

test "a table whose strides and targets need more than 16 bits" {
  entries = List.filled_by(32_768, i => u16(2 * i))
  expect_lookups(entries, [0, 1, 2, 32_767, 32_768, 0xfffe, 0xffff])
}

test "a table's targets are read back, unless its search has been changed" {
  var machine = machine_with([3, 9, 200])
  start = Size(machine.counter)
  targets = read_targets(machine.code, start) else panic("it's a table")
  expect targets.map(target => r32.decode_at(machine.code, target)?.0)
    == [3, 9, 200].map(entry => some(r32.Instruction.compute(:bit_or, 1, 0, :constant(u32(entry)))))
  expect read_targets(machine.code, start - 5) is none
  machine.code[each(start..targets[0])] ^= 1
  expect read_targets(machine.code, start) is none
}
