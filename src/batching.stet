// Puts loads or stores together in batches, which take one op each.
import ./micro_ops { Batch, Op, Operand, Shift, Slot, batch_bytes, batch_words }

// A batch takes about as long as this many ops would.
const min_batch = 3

data Move { address: u16, slot: Slot, shift: Shift, alone: Op }

// Whether the operand's lowest bits are just some bits of a slot.
fn is_plain(operand: Operand, mask: u32) -> Bool {
  operand.addend == 0 and operand.bits.mask & mask == mask
}

// Places that are left over repeat the last move, which does no harm.
fn batch_of(words: [Move], bytes: [Move]) -> Batch {
  var batch = Batch {}
  for i in 0..batch_words {
    Move { address, slot, shift, .. } = words[min(i, words.size - 1)]
    (batch.word_addresses[i], batch.word_slots[i], batch.word_shifts[i]) = (address, slot, shift)
  }

  for i in 0..batch_bytes {
    Move { address, slot, shift, .. } = bytes[min(i, bytes.size - 1)]
    (batch.byte_addresses[i], batch.byte_slots[i], batch.byte_shifts[i]) = (address, slot, shift)
  }

  batch
}

// Adds ops that can run in any order, and that don't include both loads and stores.
pub fn add_batched(edit out: List<Op>, ops: [Op]) {
  var words = List<Move>(), bytes = List<Move>()
  for alone in ops {
    match alone {
      :load_16(slot, address) => words.push(Move { address, slot, shift: 0, alone })
      :load_8(slot, address) => bytes.push(Move { address, slot, shift: 0, alone })
      :store_16(address, value) if is_plain(value, 0xffff) =>
        words.push(Move { address, slot: value.bits.slot, shift: value.bits.shift, alone })
      :store_8(address, value) if is_plain(value, 0xff) =>
        bytes.push(Move { address, slot: value.bits.slot, shift: value.bits.shift, alone })
      else => out.push(alone)
    }
  }

  var words_left = words[..], bytes_left = bytes[..]
  while words_left.first() is some(first) {
    some_words = words_left.first_items(batch_words)
    some_bytes = bytes_left.first_items(batch_bytes)
    if some_words.size + some_bytes.size < min_batch { break }

    // With no bytes to move, a word's low byte is stored again, or loaded into a slot that's spare.
    is_load = first.alone is :load_16(_, _)
    filler = [if is_load { Move { ..first, slot: micro_ops.spare_slot } } else { first }]
    batch = batch_of(some_words, if some_bytes.is_empty() { filler[..] } else { some_bytes })
    out.push(if is_load { :load_batch(batch) } else { :store_batch(batch) })
    (words_left, bytes_left) = (words_left[some_words.size..], bytes_left[some_bytes.size..])
  }

  for move in words_left { out.push(move.alone) }
  for move in bytes_left { out.push(move.alone) }
}
