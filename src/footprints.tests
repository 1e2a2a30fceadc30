import ./program { Program }
import ./snippets { image_of }

// Names what's used, and then what's changed. The code at 9 is found first.
fn footprint(lines: Str) -> Text {
  image = image_of("{lines} / .org 9 / dex / ret")
  var code = CodeMap(Program(image, [0])), footprints = Footprints()
  for entry in [u16(9), 0] {
    nodes = code.add_entry(entry).nodes
    footprints.add(code, nodes)
  }

  Footprint { used, changed, .. } = footprints.at(0)
  "{letters(used)}/{letters(changed)}"
}

fn letters(parts: Parts) -> Text {
  flags = a8.Flag.all.filter(flag => parts.flags.has(flag)).map(flag => flag.letter).join("")
  "{if parts.a { "a" } else { "" }}{if parts.x { "x" } else { "" }}{flags}"
}

test footprint {
  "out / sta 0,x / ret / tax" => "/"
  "in / cmp #1 / jc 0 / ret"  => "/acz"
  "jv 4 / in / shl / ret"     => "av/acz"
  "call 9 / ret"              => "x/xz"
  "jmi 0"                     => "/axczv"
}

fn writes(lines: Str, address: u16) -> Bool {
  image = image_of(lines)
  var code = CodeMap(Program(image, [0])), footprints = Footprints()
  var effort = Effort(0)
  _ = code.add_entry(0)
  footprints.can_write(code, 0, address, edit effort)
}

test "the bytes that a routine can write" {
  expect writes(each("sta 99 / ret", "jz 4 / ret / inc 99", "call 4 / ret / stx 99,x", "jmi 0"), 99)
  expect not writes(each("sta 98 / sta 100,x / ret", "ret / sta 99", "sta (99),x"), 99)
  expect writes("dec 0xff64,x", 99) and not writes("dec 0xff63,x", 99)
}
