// Lets blocks take bytes of the image for constants, so that a message or a table costs no loads.
//
// Such a byte is protected, as if it were code. So nothing can change it without the machine
// stopping first, and then the guess is taken back.
import bitset { BitSet }
import ./micro_ops { Op }
import ./r32
import ./r32_machine { Machine }

// Each costs all of the blocks, so after this many there are no more guesses.
const max_wrong_guesses = 4

pub type ConstantBytes {
  image_size: Size,
  variables: BitSet,  // bytes that the code seems to write, and all that blocks do
  guesses: List<u16> = [],
  wrong_guesses: Size = 0,
}

pub spec fn ConstantBytes.is_guess(self, address: u16) -> Bool { @guesses.has(address) }

// Whether the firmware protects this byte, and not just a guess.
pub spec fn ConstantBytes.is_code(self, machine: Machine, address: u16) -> Bool {
  machine.is_protected[address] and not @is_guess(address)
}

// Whether the byte isn't protected, and never will be.
pub fn ConstantBytes.is_variable(self, machine: Machine, address: u16) -> Bool {
  @variables.has(address) and not machine.is_protected[address]
}

// Whether, since earlier, no protected byte has changed, and none but a guess has been protected.
pub spec fn ConstantBytes.follows(
  self,
  machine: Machine,
  earlier: ConstantBytes,
  before: Machine,
) -> Bool {
  every address: u16 {
    @is_code(machine, address) == earlier.is_code(before, address)
      and (if earlier.is_variable(before, address) { @is_variable(machine, address) })
      and (if before.is_protected[address] {
        machine.is_protected[address] and machine.memory[address] == before.memory[address]
      })
  }
}

// The code is only read through once, from `boot` on, since a write that's missed is still caught.
pub fn ConstantBytes.new(code: [u8], boot: Int, image_size: Size) -> ConstantBytes {
  claim every address: u16 { not result.is_guess(address) }

  var variables = BitSet(), at = boot
  while r32.decode_at(code, at) is some((instruction, size)) {
    at += size
    :access(:store_byte, _, base, :constant(offset)) = instruction else continue
    first = Int(u16.wrap(offset))
    _ = variables.add_range(first, first + if base == 0 { 1 } else { 256 })
  }

  ConstantBytes { image_size, variables }
}

// Call this for each address that a block writes without a test of its protection.
pub fn ConstantBytes.rule_out(edit self, address: u16) { @variables.add(address) }

// Whether it's safe for the op to write where it does without a test of the protection.
pub fn ConstantBytes.allows(self, op: Op, machine: Machine) -> Bool {
  claim result == every address: u16 {
    if op.writes(address) { @is_variable(machine, address) }
  }

  match op {
    :store_8(address, _) => @is_variable(machine, address)
    :store_16(address, _) => @is_variable(machine, address) and @is_variable(machine, address + 1)
    :store_batch(batch) => batch.word_addresses.all(
      at => @is_variable(machine, at) and @is_variable(machine, at + 1)
    ) and batch.byte_addresses.all(at => @is_variable(machine, at))
    else => true
  }
}

// Returns the byte, if it can't change without `take_back` being called.
pub fn ConstantBytes.get(edit self, address: u16, edit machine: Machine) -> u8? {
  claim if result is some(byte) {
    machine.is_protected[address] and machine.memory[address] == byte
  }

  claim @follows(machine, old self, old machine)

  if not machine.is_protected[address] {
    if address >= @image_size or @variables.has(address) or @wrong_guesses == max_wrong_guesses {
      return none
    }

    machine.is_protected[address] = true
    @guesses.push(address)
  }

  machine.memory[address]
}

// Call this when the machine stops at a write. Returns whether that was only because of a guess, in
// which case all of them are taken back, and the blocks have to be dropped.
pub fn ConstantBytes.take_back(edit self, written: u16, edit machine: Machine) -> Bool {
  claim result == (old self).is_guess(written) and machine.memory == (old machine).memory
  claim if not result { identical(self, old self) and machine == old machine }

  // No byte of real code is ever freed.
  claim every address: u16 {
    @is_code(machine, address) == (old self).is_code(old machine, address)
  }

  if not @guesses.has(written) { return false }
  for address in @guesses.take() { machine.is_protected[address] = false }
  @rule_out(written)
  @wrong_guesses += 1
  true
}
