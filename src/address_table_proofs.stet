// Proves that the search, as the new machine runs it, finds just the addresses that the table has.
part of address_table

import ./linker { Added, Item, Label, Position }
import ./r32_machine { Machine }
import ./running { Serial, Stop }

// How many rows may still be the one, after this many probes.
spec fn rows_left(rows: Int, probes: Int) -> Int {
  claim if rows > 0 { 0 < result <= rows }

  if probes <= 0 { return rows }
  before = rows_left(rows, probes - 1)
  before - before / 2
}

spec fn probe_count(rows: Int) -> Int {
  claim result >= 0

  if rows <= 1 { 0 } else { 1 + probe_count(rows - rows / 2) }
}

// Whether these three instructions halve the rows that are left.
spec fn is_probe(added: [Added], labels: Map<Label, Position>, at: Int, remaining: Int) -> Bool {
  stride = u32.wrap(remaining / 2 * row_size)
  1 < remaining <= a8.memory_size
    and 0 <= at
    and at + 3 <= added.size
    and added[at].item
      == :plain(:access(:load_code_16, key_register, row_register, :constant(stride)))
    and added[at + 1].item == :jump(:branch(key_is(:above)), :probe(remaining))
    and added[at + 2].item == :plain(:compute(:add, row_register, row_register, :constant(stride)))
    and labels.get(:probe(remaining)) == added[at + 2].end
}

// Whether these five jump to the translation of the row that's left, or stop.
spec fn is_ending(added: [Added], labels: Map<Label, Position>, at: Int) -> Bool {
  0 <= at
    and at + 5 <= added.size
    and added[at].item == :plain(:access(:load_code_16, key_register, row_register, :constant(0)))
    and added[at + 1].item == :jump(:branch(key_is(:different)), :probe(1))
    and added[at + 2].item
      == :plain(:access(:load_code_24, row_register, row_register, :constant(2)))
    and added[at + 3].item == :plain(:jump_to(row_register))
    and added[at + 4].item == :plain(:trap(:untranslated, address_register))
    and labels.get(:probe(1)) == added[at + 4].start
}

spec fn is_opening(added: [Added], labels: Map<Label, Position>) -> Bool {
  added.size > 0
    and added[0].item == :plain(:compute(:bit_or, row_register, 0, :constant(0)))
    and labels.get(:lookup) == added[0].start
}

// Whether the code begins with the search of a table that has this many rows.
pub spec fn has_lookup(added: [Added], labels: Map<Label, Position>, rows: Int) -> Bool {
  count = probe_count(rows)
  is_opening(added, labels)
    and (every i in 0..count { is_probe(added, labels, 1 + 3 * i, rows_left(rows, i)) })
    and rows_left(rows, count) == 1
    and is_ending(added, labels, 1 + 3 * count)
}

spec fn has_row(code: [u8], row: Int, entry: u16, target: Int) -> Bool {
  at = row * row_size
  0 <= at
    and at + row_size <= code.size
    and code[at] + 0x100 * code[at + 1] == entry
    and code[at + 2] + 0x100 * code[at + 3] + 0x1_0000 * code[at + 4] == target
}

// Whether this is the table for these entry points, followed by the linked code and its search.
pub spec fn is_laid_out(code: [u8], entries: [u16], linked: Linked) -> Bool {
  has_lookup(linked.added, linked.labels, entries.size)
    and (every i, entry in entries {
      has_row(code, i, entry, linked.address_of(:translation_of(entry)))
    })
    and (every j in 0..entries.size {
      every i in 0..j { entries[i] < entries[j] }
    })
    and linked.is_loaded_in(code)
}

// Whether nothing differs but the counter and the search's own two registers.
pub spec fn has_only_searched(now: Machine, before: Machine) -> Bool {
  now.code == before.code
    and now.memory == before.memory
    and now.is_protected == before.is_protected
    and now.returns == before.returns
    and every register: Register {
      register == row_register
        or register == key_register
        or now.registers.get(register) == before.registers.get(register)
    }
}

// Takes a step, where the machine is about to run this instruction of the linked code.
inline fn step_at(
  edit machine: Machine,
  edit serial: Serial,
  linked: ProofOnly<Linked>,
  index: Int,
) -> Stop? {
  proved require linked.is_loaded_in(machine.code) and 0 <= index < linked.added.size

  proof linker.runs_as_added(linked, machine.code, index)
  machine.step(edit serial)
}

fn probe_is_exact(
  edit machine: Machine,
  edit serial: Serial,
  entries: [u16],
  linked: ProofOnly<Linked>,
  at: Int,
  row: Int,
  remaining: Int,
) -> Bool {
  proved require is_laid_out(machine.code, entries, linked)
    and is_probe(linked.added, linked.labels, at, remaining)
  proved require 0 <= row and row + remaining <= entries.size <= a8.memory_size
  proved require machine.counter == linked.address(linked.added[at].start)
  proved require machine.registers.get(row_register) == row * row_size
  claim result and has_only_searched(machine, old machine) and serial == old serial
  claim machine.counter == linked.address(linked.added[at + 2].end)
  claim machine.registers.get(row_register)
    == row_size
      * if entries[row + remaining / 2] > machine.registers.get(address_register) {
        row
      } else {
        row + remaining / 2
      }

  // The key that's loaded is the middle row's, and the branch skips the add if that's too high.
  spec middle = entries[row + remaining / 2]
  prove has_row(
    machine.code,
    row + remaining / 2,
    middle,
    linked.address_of(:translation_of(middle)),
  )
  if step_at(edit machine, edit serial, linked, at) is not none { return false }
  prove machine.registers.get(key_register) == middle  // by the row's first two bytes
  is_skipped = machine.registers.passes(key_is(:above))
  if step_at(edit machine, edit serial, linked, at + 1) is not none { return false }
  is_skipped or step_at(edit machine, edit serial, linked, at + 2) is none
}

fn ending_is_exact(
  edit machine: Machine,
  edit serial: Serial,
  entries: [u16],
  linked: ProofOnly<Linked>,
  at: Int,
  row: Int,
) -> Stop? {
  spec address = u16.wrap((old machine).registers.get(address_register))
  proved require is_laid_out(machine.code, entries, linked)
    and is_ending(linked.added, linked.labels, at)
  proved require 0 <= row < entries.size <= a8.memory_size
  proved require machine.counter == linked.address(linked.added[at].start)
  proved require machine.registers.get(row_register) == row * row_size
  proved require machine.registers.get(address_register) == address
  claim has_only_searched(machine, old machine) and serial == old serial
  claim if entries[row] == address {
    result is none and machine.counter == linked.address_of(:translation_of(address))
  } else {
    result == :untranslated(address)
  }

  prove has_row(machine.code, row, entries[row], linked.address_of(:translation_of(entries[row])))
  if step_at(edit machine, edit serial, linked, at) is some(stop) { return stop }
  prove machine.registers.get(key_register)
    == machine.code[5 * row] + 0x100 * machine.code[5 * row + 1]
  prove machine.registers.get(key_register) == entries[row]
  is_missing = machine.registers.passes(key_is(:different))
  if step_at(edit machine, edit serial, linked, at + 1) is some(stop) { return stop }
  if is_missing { return step_at(edit machine, edit serial, linked, at + 4) }
  if step_at(edit machine, edit serial, linked, at + 2) is some(stop) { return stop }
  step_at(edit machine, edit serial, linked, at + 3)
}

// Nothing calls this but other proofs. All that it does to the machine is to have it take steps.
pub fn lookup_is_exact(
  edit machine: Machine,
  edit serial: Serial,
  entries: [u16],
  linked: ProofOnly<Linked>,
  address: u16,
) -> Stop? {
  proved require is_laid_out(machine.code, entries, linked) and 0 < entries.size <= a8.memory_size
  proved require machine.counter == linked.address_of(:lookup)
  proved require machine.registers.get(address_register) == address
  claim has_only_searched(machine, old machine) and serial == old serial
  claim if entries.has(address) {
    result is none and machine.counter == linked.address_of(:translation_of(address))
  } else {
    result == :untranslated(address)
  }

  if step_at(edit machine, edit serial, linked, 0) is some(stop) { return stop }
  var row = 0, remaining = entries.size, probes = 0
  while remaining > 1 {
    invariant has_only_searched(machine, old machine) and serial == old serial
    invariant probes >= 0 and remaining == rows_left(entries.size, probes)
    invariant probes + probe_count(remaining) == probe_count(entries.size)
    invariant machine.counter == linked.address(linked.added[3 * probes].end)
    invariant 0 <= row and row + remaining <= entries.size
    invariant machine.registers.get(row_register) == row * row_size
    invariant every i, entry in entries {
      if entry == address { row <= i < row + remaining }
    }

    prove is_probe(linked.added, linked.labels, 1 + 3 * probes, remaining)
    if not probe_is_exact(
      edit machine,
      edit serial,
      entries,
      linked,
      1 + 3 * probes,
      row,
      remaining,
    ) {
      return :bad_code(machine.counter)
    }

    if entries[row + remaining / 2] <= address { row += remaining / 2 }
    (remaining, probes) = (remaining - remaining / 2, probes + 1)
  }

  ending_is_exact(edit machine, edit serial, entries, linked, 1 + 3 * probes, row)
}
