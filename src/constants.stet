// Which of an image's bytes keep their values, as far as the code that's been reached can tell.
import ./a8 { Place }
import ./effort { Effort }
import ./program { AddressSet }

pub type Constants {
  memory: a8.Memory,
  is_constant: AddressSet,
  readers: Map<u16, Set<u16>> = Map(),  // the instructions that have relied on each byte
  has_pointer_write: Bool = false,
  trusting: Set<u16> = Set(),  // the instructions that have relied on there being none
}

pub fn Constants.new(image: a8.Image) -> Constants {
  is_constant = List.filled_by(a8.memory_size, address => address < image.size)
  Constants { memory: a8.load_image(image), is_constant }
}

// How many bytes a write can reach, from its address on. One through a pointer is taken to reach
// no table or vector.
pub fn reach_of(place: Place) -> u16 {
  match place.mode {
    :direct => 1
    :indexed => 256
    :pointer => 0
  }
}

pub fn can_reach(write: Place, address: u16) -> Bool { address -% write.address < reach_of(write) }

// Returns the instructions that relied on something which this write could change.
pub fn Constants.add_write(edit self, place: Place) -> List<u16> {
  claim every address: u16 {
    @is_constant[address] == ((old @is_constant)[address] and not can_reach(place, address))
  }

  var misled = List<u16>()
  if place.mode is :pointer {
    @has_pointer_write = true
    misled = replace(edit @trusting, Set()).into_list()
  }

  for offset in 0..reach_of(place) {
    address = place.address +% u16(offset)
    if not @is_constant[address] { continue }
    @is_constant[address] = false
    if @readers.swap_remove(address) is some(readers) { misled.append(readers.into_list()) }
  }

  misled
}

// `reader` is the address of the instruction that relies on the answer.
pub fn Constants.byte(edit self, address: u16, reader: u16, edit effort: Effort) -> u8? {
  if not @is_constant[address] { return none }
  if @readers.get_or_insert(address, Set()).add(reader) { effort.spend(:reader) }
  @memory[address]
}

pub fn Constants.relied_on(self) -> List<u16> { @readers.keys() }

pub fn Constants.word(edit self, address: u16, reader: u16, edit effort: Effort) -> u16? {
  low = try @byte(address, reader, edit effort)
  high = try @byte(address +% 1, reader, edit effort)
  u16(low) | (u16(high) << 8)
}

// Whether no write through a pointer has been reached. One that changes a jump's own table is
// excused, but one that changes anything else mustn't send the jump astray.
pub fn Constants.is_safe_from_pointers(edit self, reader: u16) -> Bool {
  if not @has_pointer_write { @trusting.add(reader) }
  not @has_pointer_write
}

// Returns none unless the address is known, given this value of X.
pub fn Constants.address_of(
  edit self,
  place: Place,
  x: u8?,
  reader: u16,
  edit effort: Effort,
) -> u16? {
  match place.mode {
    :direct => place.address
    :indexed => place.address +% u16(try x)
    :pointer if @is_safe_from_pointers(reader) =>
      (try @word(place.address, reader, edit effort)) +% u16(try x)
    :pointer => none
  }
}
