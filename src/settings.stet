// Gives firmware the bytes that one ship's copy starts with, and leaves the rest of it as it is.
import ./a8 { address_text }
import ./assembler
import ./firmware { Firmware, is_in_spans }

// The bytes go at the address and those after it.
pub data Setting { address: u16, bytes: List<u8> }
  where bytes.size > 0 and address + bytes.size <= a8.memory_size

pub Setting is Shown {
  fn text(self) -> Text {
    "{address_text(@address)}={@bytes.map(byte => "{byte}").join(",")}"
  }
}

pub Setting is FromText {
  misfit =
    "must be ADDRESS=BYTES, with commas between numbers from 0 to 255, and can't run past 0xffff"

  fn read(text: Str) -> Setting? {
    (start, numbers) = text.cut('=')
    address = try assembler.parse_number(start)
    var bytes = List<u8>()
    for number in (try numbers).split(',') {
      bytes.push(try u8.of(try assembler.parse_number(number)))
    }

    if address + bytes.size <= a8.memory_size { Setting { address, bytes } } else { none }
  }
}

// The last byte that's given for the address, or else the one that it would have had.
pub spec fn starting_byte(image: [u8], settings: [Setting], address: Int) -> u8 {
  last = settings.last() else return image.get(address) else 0
  last.bytes.get(address - last.address)
    else starting_byte(image, settings[..settings.size - 1], address)
}

pub fn apply(image: a8.Image, settings: [Setting]) -> a8.Image {
  claim every address: u16 {
    (result.get(address) else 0) == starting_byte(image, settings, address)
  }

  claim if settings.is_empty() { result == image }

  var bytes: List<u8> = copy image
  for setting in settings {
    end = setting.address + setting.bytes.size
    bytes.grow_to(end, 0)
    bytes[setting.address..end].copy_from(setting.bytes)
  }

  bytes
}

pub data ChangedCode { address: u16 }

pub ChangedCode is Shown {
  fn text(self) -> Text { "--set changes the code at {address_text(@address)}" }
}

spec fn changes_code(firmware: Firmware, settings: [Setting], address: u16) -> Bool {
  is_in_spans(firmware.protected, address)
    and starting_byte(firmware.data, settings, address) != (firmware.data.get(address) else 0)
}

// The new code was made from the old instructions, so it would take no notice of a change to one.
pub fn install(firmware: Firmware, settings: [Setting]) -> Firmware {
  claim fails == any address: u16 { changes_code(firmware, settings, address) }
  claim if fails ChangedCode { address } { changes_code(firmware, settings, address) }
  claim if succeeds {
    every address: u16 {
      a8.load_image(result.data)[address] == starting_byte(firmware.data, settings, address)
    }
  }

  // Only the starting memory differs, and without settings nothing does.
  claim if succeeds { result == Firmware { ..firmware, data: result.data } }
  claim if settings.is_empty() { succeeds and result == firmware }

  // So the machine never holds one instruction and runs another.
  claim if succeeds {
    every address: u16 {
      if is_in_spans(firmware.protected, address) {
        a8.load_image(result.data)[address] == a8.load_image(firmware.data)[address]
      }
    }
  }

  data = apply(firmware.data, settings)
  (before, after) = (a8.load_image(firmware.data), a8.load_image(data))
  for span in firmware.protected {
    for address in span.first..=span.last {
      if after[address] != before[address] { fail ChangedCode { address } }
    }
  }

  Firmware { ..firmware, data }
}
