// The file that a translation produces, and the new machine boots from. MACHINES.md has its layout.
import crc
import cursor
import ./a8

const magic = "R32F"
const max_code_size = 1 << 24

// The header, the code, the data, a span for each address, and the checksum.
pub const max_file_size = 16 + max_code_size + a8.memory_size + 4 * a8.memory_size + 4

pub data Span { first: u16, last: u16 } where first <= last

pub type Spans = List<Span> where every i in 1..it.size { it[i - 1].last < it[i].first }
pub type Code = List<u8> where it.size <= max_code_size

pub spec fn is_in_spans(spans: [Span], address: Int) -> Bool {
  any span in spans { span.first <= address <= span.last }
}

pub data Firmware {
  code: Code,
  start: u32,  // the code address to boot at
  data: a8.Image,
  protected: Spans,
}

pub table Damage | message: Str {
  not_firmware   | "it isn't R32 firmware"
  bad_checksum   | "its checksum is wrong, so it's damaged or cut short"
  bad_layout     | "its parts have impossible sizes"
}

// Whether these bytes are the firmware's parts, with this many of its spans.
spec fn has_parts(bytes: [u8], firmware: Firmware, spans: Int) -> Bool {
  data_start = 12 + firmware.code.size
  spans_start = data_start + firmware.data.size
  0 <= spans <= firmware.protected.size
    and bytes.size == spans_start + 4 * spans
    and bytes[..4] == firmware.start.le_bytes()
    and bytes[4..8] == u32(firmware.code.size).le_bytes()
    and bytes[8..12] == u32(firmware.data.size).le_bytes()
    and bytes[12..data_start] == firmware.code
    and bytes[data_start..spans_start] == firmware.data
    and every i in 0..spans { has_span(bytes, spans_start + 4 * i, firmware.protected[i]) }
}

spec fn has_span(bytes: [u8], at: Int, span: Span) -> Bool {
  0 <= at <= bytes.size - 4
    and bytes[at] + 256 * bytes[at + 1] == span.first
    and bytes[at + 2] + 256 * bytes[at + 3] == span.last
}

spec fn is_file_of(file: [u8], firmware: Firmware) -> Bool {
  end = file.size - 4
  4 <= end <= Size.max_items()
    and file[..4] == magic
    and has_parts(file[4..end], firmware, firmware.protected.size)
    and file[end..] == crc.crc32(0, file[..end]).le_bytes()
}

pub fn Firmware.encode(self) -> List<u8> {
  claim is_file_of(result, self)

  var out = copy magic.bytes
  out.put_le32(@start)
  out.put_le32(u32(@code.size))
  out.put_le32(u32(@data.size))
  out.extend(@code)
  out.extend(@data)
  for i, span in @protected {
    invariant out.size >= 4 and out[..4] == magic and has_parts(out[4..], self, i)

    out.put_le16(span.first)
    out.put_le16(span.last)
  }

  spec checked = out
  out.put_le32(crc.crc32(0, out))
  prove out[..out.size - 4] == checked and out[4..out.size - 4] == checked[4..]
  out
}

pub fn decode(file: [u8]) -> Firmware fails Damage {
  claim never panics
  claim every firmware: Firmware {
    if is_file_of(file, firmware) { succeeds and result == firmware }
  }

  if not file.starts_with(magic) { fail :not_firmware }
  end = file.size - 4
  if end < magic.size or crc.crc32(0, file[..end]) != file.load_le32(end) { fail :bad_checksum }
  read_parts(file[magic.size..end]) catch _ { fail :bad_layout }
}

fn read_parts(bytes: [u8]) -> Firmware {
  claim every firmware: Firmware {
    if has_parts(bytes, firmware, firmware.protected.size) { succeeds and result == firmware }
  }

  var input = cursor.new(bytes)
  start = input.le32()
  code_size = input.le32()
  data_size = input.le32()
  code = Code.of(copy input.bytes(code_size)) else fail Damage.bad_layout
  data = a8.Image.of(copy input.bytes(data_size)) else fail Damage.bad_layout
  prove every firmware: Firmware {
    if has_parts(bytes, firmware, firmware.protected.size) {
      start == firmware.start and code == firmware.code and data == firmware.data
    }
  }

  var spans = List<Span>()
  while not input.is_at_end() {
    spec done = 12 + code.size + data.size + 4 * spans.size

    invariant done <= bytes.size and input.rest == bytes[done..]
    invariant every firmware: Firmware {
      if has_parts(bytes, firmware, firmware.protected.size) {
        spans.is_prefix_of(firmware.protected)
      }
    }

    first = input.le16()
    last = input.le16()
    if last < first { fail Damage.bad_layout }
    spans.push(Span { first, last })
  }

  Firmware { code, start, data, protected: Spans.of(spans) else fail Damage.bad_layout }
}

pub proof fn reads_back(firmware: Firmware) { claim decode(firmware.encode()) == firmware }
