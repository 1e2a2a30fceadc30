// Puts together the new code for one old instruction, with its jumps and the flags that they need.
part of lowering

import ./address_table { address_register }
import ./liveness { Wanted }
import ./program { Node }

fn Lowering.go(edit self, transfer: Transfer, label: Label, wanted: FlagSet) {
  @save(wanted)
  @out.emit_jump(transfer, label)
}

fn Lowering.stop_at(edit self, address: u16, reason: r32.Trap) {
  @work(:bit_or, address_register, always_zero, :constant(address))
  @out.emit(:trap(reason, address_register), :work)
}

fn Lowering.add_instruction(edit self, node: Node, wanted: Wanted) {
  Wanted { at_next, at_target } = wanted
  instruction = node.instruction else {
    @stop_at(node.address, :marked)
    return
  }

  match instruction {
    :compute(operation, source) => @compute(operation, source, at_next)
    :write(write, place) => @write(write, place)
    :implied(implied) => @implied(implied, at_next)
    :input => @input(at_next)
    :output => @out.emit(:output(a), :work)
    :branch(condition, target) => {
      // Saving a flag can change its test, so that comes first.
      @save(at_target)
      @out.emit_jump(:branch(@test_for(condition)), :translation_of(target))
    }
    :jump(target) => @go(:jump, :translation_of(target), at_target)
    :jump_indirect(place) => {
      (base, offset) = @locate(place)
      @out.emit(:access(:load_word, address_register, base, offset), :work)
      @go(:jump, :lookup, at_target)
    }
    :call(target) => {
      @go(:call, :translation_of(target), at_target)
      @join()
    }
    :ret => {
      @save(at_target)
      @out.emit(:ret, :work)
    }
    :halt => @out.emit(:trap(:halt, 0), :work)
    :illegal => @stop_at(node.address, :illegal)
  }
}

// How a piece gets to the next instruction's, if it can. That one may follow it and have no other
// way in, follow it and be where paths meet, or be elsewhere in the code.
pub type Seam = plain | joined | detached(u16)

fn Lowering.add_seam(edit self, seam: Seam, wanted: FlagSet) {
  match seam {
    :plain => {}
    :joined => @save(wanted)
    :detached(next) => @go(:jump, :translation_of(next), wanted)
  }
}

pub fn Lowering.add_piece(edit self, node: Node, wanted: Wanted, is_join: Bool, seam: Seam) {
  if is_join { @join() }
  @add_instruction(node, wanted)
  @add_seam(seam, wanted.at_next)
}
