// Lets blocks take bytes of the image for constants, so that a message or a table costs no loads.
//
// Such a byte is protected, as if it were code. So nothing can change it without the machine
// stopping first, and then the guess is taken back.
import bitset { BitSet }
import ./r32
import ./r32_machine { Machine }

// Each costs all of the blocks, so after this many there are no more guesses.
const max_wrong_guesses = 4

pub type ConstantBytes {
  image_size: Size,
  variables: BitSet,  // bytes that the code seems to write, and all that blocks do
  guesses: List<u16> = [],
  wrong_guesses: Size = 0,
}

// The code is only read through once, from `boot` on, since a write that's missed is still caught.
pub fn ConstantBytes.new(code: [u8], boot: Int, image_size: Size) -> ConstantBytes {
  var variables = BitSet(), at = boot
  while r32.decode_at(code, at) is some((instruction, size)) {
    at += size
    :access(:store_byte, _, base, :constant(offset)) = instruction else continue
    first = Int(u16.wrap(offset))
    _ = variables.add_range(first, first + if base == 0 { 1 } else { 256 })
  }

  ConstantBytes { image_size, variables }
}

// Call this for each address that a block writes without a test of its protection.
pub fn ConstantBytes.rule_out(edit self, address: u16) { @variables.add(address) }

// Returns the byte, if it can't change without `take_back` being called.
pub fn ConstantBytes.get(edit self, address: u16, edit machine: Machine) -> u8? {
  if not machine.is_protected[address] {
    if address >= @image_size or @variables.has(address) or @wrong_guesses == max_wrong_guesses {
      return none
    }

    machine.is_protected[address] = true
    @guesses.push(address)
  }

  machine.memory[address]
}

// Call this when the machine stops at a write. Returns whether that was only because of a guess, in
// which case all of them are taken back, and the blocks have to be dropped.
pub fn ConstantBytes.take_back(edit self, written: u16, edit machine: Machine) -> Bool {
  if not @guesses.has(written) { return false }
  for address in @guesses.take() { machine.is_protected[address] = false }
  @rule_out(written)
  @wrong_guesses += 1
  true
}
