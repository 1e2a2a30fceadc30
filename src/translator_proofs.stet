// Proves that the pieces fit together, and that an indirect jump arrives at the right one.
part of translator

import ./r32_machine { Machine }
import ./running { Serial, Stop }

// Whether paths meet at each place that the node can get to, other than by running on into it.
spec fn has_joins_for(joins: BitSet, nodes: [Node], index: Int) -> Bool {
  node = nodes.get(index) else return false
  (if node.target() is some(target) { joins.has(target) })
    and (if node.next() is some(next) { joins.has(next) or nodes.get(index + 1)?.address == next })
}

// Whether the seam leads to the next instruction's piece, and saves the flags if that expects it.
spec fn is_seam_after(seam: Seam, nodes: [Node], index: Int, joins: BitSet) -> Bool {
  node = nodes.get(index) else return false
  next = node.next() else return true
  match seam {
    :plain => nodes.get(index + 1)?.address == next and not joins.has(next)
    :joined => nodes.get(index + 1)?.address == next and joins.has(next)
    :detached(target) => target == next and joins.has(next)
  }
}

spec fn labels_start_drafts(labels: Map<Label, Position>, nodes: [Node], drafts: [Draft]) -> Bool {
  every address: u16 {
    if labels.get(:translation_of(address)) is some(position) {
      any i in 0..min(nodes.size, drafts.size) {
        nodes[i].address == address and drafts[i].start == position
      }
    }
  }
}

spec fn Translation.starts_piece(self, address: u16, counter: Int) -> Bool {
  any piece in @pieces { piece.node.address == address and piece.start == counter }
}

// Whether the firmware has the address table and all of the linked code, boots at the search, and
// has each label of an old address at the start of that address's piece.
spec fn Translation.is_laid_out(self, entries: [u16]) -> Bool {
  address_table.is_laid_out(@firmware.code, entries, @linked)
    and 0 < entries.size <= a8.memory_size
    and @firmware.start == @linked.address_of(:lookup)
    and (every entry in entries { @linked.labels.has(:translation_of(entry)) })
    and every address: u16 {
      if @linked.labels.has(:translation_of(address)) {
        @starts_piece(address, @linked.address_of(:translation_of(address)))
      }
    }
}

// Nothing calls this. It runs the search that the machine boots at, and that each indirect jump
// goes to. That arrives at the address's piece if it's an entry point, and otherwise stops.
pub fn indirect_jump_is_exact(
  edit machine: Machine,
  edit serial: Serial,
  translation: Translation,
  entries: [u16],
  address: u16,
) -> Stop? {
  proved require translation.is_laid_out(entries) and machine.code == translation.firmware.code
  proved require machine.counter == translation.firmware.start
  proved require machine.registers.get(address_table.address_register) == address
  claim address_table.has_only_searched(machine, old machine) and serial == old serial
  claim if entries.has(address) {
    result is none and translation.starts_piece(address, machine.counter)
  } else {
    result == :untranslated(address)
  }

  address_table.lookup_is_exact(edit machine, edit serial, entries, translation.linked, address)
}
