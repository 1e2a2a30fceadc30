// The table that takes an indirect jump from an old address to its translation, and the new code
// that searches it. The table is at code address 0, in order of old address. A row has two bytes
// for the old address, and three for the new one.
part address_table_proofs

import ./a8
import ./linker { Linked, Linker }
import ./r32 { Register, Test }
import ./r32_machine

// The search takes the old address here, so the machine can boot straight into it.
pub const address_register: Register = r32_machine.entry_register

// These are the only registers that the search changes.
pub const row_register: Register = 14
pub const key_register: Register = 13

const row_size = 5

pub fn size(rows: Size) -> Size { rows * row_size }

// Adds a binary search at the label `lookup`. The table's size is known, so the search is unrolled,
// with a constant stride at each step. It leaves the old machine's registers and flags alone.
pub fn add_lookup(edit out: Linker, rows: Size) {
  require rows > 0
  claim if (old out).added.size == 0 and rows <= a8.memory_size {
    has_lookup(out.added, out.labels, rows)
  }

  claim every address: u16 {
    out.labels.has(:translation_of(address)) == (old out).labels.has(:translation_of(address))
  }

  out.mark(:lookup)
  out.add(:compute(:bit_or, row_register, 0, :constant(0)))
  var remaining = rows
  spec is_first = (old out).added.size == 0 and rows <= a8.memory_size
  spec var probes = 0
  while remaining > 1 {
    invariant every address: u16 {
      out.labels.has(:translation_of(address)) == (old out).labels.has(:translation_of(address))
    }

    invariant probes >= 0 and remaining == rows_left(rows, probes)
    invariant probes + probe_count(remaining) == probe_count(rows)
    invariant if is_first {
      out.added.size == 1 + 3 * probes and is_opening(out.added, out.labels)
    }

    invariant every i in 0..probes {
      rows_left(rows, i) > remaining
        and if is_first {
          is_probe(out.added, out.labels, 1 + 3 * i, rows_left(rows, i))
        }
    }

    stride = u32(remaining / 2 * row_size)
    out.add(:access(:load_code_16, key_register, row_register, :constant(stride)))
    out.add_jump(:branch(key_is(:above)), :probe(remaining))
    out.add(:compute(:add, row_register, row_register, :constant(stride)))
    out.mark(:probe(remaining))
    remaining -= remaining / 2
    spec probes += 1
  }

  out.add(:access(:load_code_16, key_register, row_register, :constant(0)))
  out.add_jump(:branch(key_is(:different)), :probe(1))
  out.add(:access(:load_code_24, row_register, row_register, :constant(2)))
  out.add(:jump_to(row_register))
  out.mark(:probe(1))
  out.add(:trap(:untranslated, address_register))
}

fn key_is(relation: r32.Relation) -> Test {
  Test { left: key_register, relation, right: :register(address_register) }
}

pub fn encode(entries: [u16], linked: Linked) -> List<u8> {
  require entries.is_sorted()
  claim result.size == entries.size * row_size
  claim every entry in entries { linked.labels.has(:translation_of(entry)) }
  claim every i, entry in entries {
    has_row(result, i, entry, linked.address_of(:translation_of(entry)))
  }

  var table = List<u8>()
  for row, entry in entries {
    invariant table.size == row * row_size

    offset = linked.offset_of(:translation_of(entry))
    table.put_le16(entry)
    table.put_le16(u16(offset % 0x1_0000))
    table.push(u8(offset / 0x1_0000))
  }

  table
}

// Returns where the code at `start` can jump to, if it's the search of a table that ends there.
pub fn read_targets(code: [u8], start: Size) -> List<Int>? {
  rows = start / row_size
  if rows == 0 or start != size(rows) or start > code.size { return none }
  var lookup = Linker()
  add_lookup(edit lookup, rows)
  if not code[start..].starts_with(lookup.link(start).code) { return none }
  List.filled_by(rows, row => Int(code.load_le32(size(row) + 1) >> 8))
}
