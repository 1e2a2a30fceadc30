// The file that a translation produces, and the new machine boots from. MACHINES.md has its layout.
import crc
import cursor
import ./a8

const magic = "R32F"
const max_code_size = 1 << 24

// The header, the code, the data, a span for each address, and the checksum.
pub const max_file_size = 16 + max_code_size + a8.memory_size + 4 * a8.memory_size + 4

pub data Span { first: u16, last: u16 } where first <= last

pub type Spans = List<Span> where every i in 1..it.size { it[i - 1].last < it[i].first }
pub type Code = List<u8> where it.size <= max_code_size

pub spec fn is_in_spans(spans: [Span], address: Int) -> Bool {
  any span in spans { span.first <= address <= span.last }
}

pub data Firmware {
  code: Code,
  start: u32,  // the code address to boot at
  data: a8.Image,
  protected: Spans,
}

pub table Damage | message: Str {
  not_firmware   | "it isn't R32 firmware"
  bad_checksum   | "its checksum is wrong, so it's damaged or cut short"
  bad_layout     | "its parts have impossible sizes"
}

pub fn Firmware.encode(self) -> List<u8> {
  var out = copy magic.bytes
  out.put_le32(@start)
  out.put_le32(u32(@code.size))
  out.put_le32(u32(@data.size))
  out.extend(@code)
  out.extend(@data)
  for span in @protected {
    out.put_le16(span.first)
    out.put_le16(span.last)
  }

  out.put_le32(crc.crc32(0, out))
  out
}

pub fn decode(file: [u8]) -> Firmware fails Damage {
  claim never panics

  if not file.starts_with(magic) { fail :not_firmware }
  end = file.size - 4
  if end < magic.size or crc.crc32(0, file[..end]) != file.load_le32(end) { fail :bad_checksum }
  read_parts(file[magic.size..end]) catch _ { fail :bad_layout }
}

fn read_parts(bytes: [u8]) -> Firmware {
  var input = cursor.new(bytes)
  start = input.le32()
  code_size = input.le32()
  data_size = input.le32()
  code = Code.of(copy input.bytes(code_size)) else fail Damage.bad_layout
  data = a8.Image.of(copy input.bytes(data_size)) else fail Damage.bad_layout
  var spans = List<Span>()
  while not input.is_at_end() {
    first = input.le16()
    last = input.le16()
    if last < first { fail Damage.bad_layout }
    spans.push(Span { first, last })
  }

  Firmware { code, start, data, protected: Spans.of(spans) else fail Damage.bad_layout }
}
