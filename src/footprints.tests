import ./assembler
import ./program { Program }

// Names what's used, and then what's changed. The code at 9 is found first.
fn footprint(lines: Str) -> Text {
  image = assembler.assemble("{lines}; .org 9; dex; ret".replace(";", "\n")).image
  var code = CodeMap(Program(image, [0])), footprints = Footprints()
  for entry in [u16(9), 0] {
    nodes = code.add_entry(entry).nodes
    footprints.add(code, nodes)
  }

  Footprint { used, changed } = footprints.at(0)
  "{letters(used)}/{letters(changed)}"
}

fn letters(parts: Parts) -> Text {
  flags = a8.Flag.all.filter(flag => parts.flags.has(flag)).map(flag => flag.letter).join("")
  "{if parts.a { "a" } else { "" }}{if parts.x { "x" } else { "" }}{flags}"
}

test footprint {
  "out; sta 0,x; ret; tax" => "/"
  "in; cmp #1; jc 0; ret"  => "/acz"
  "jv 4; in; shl; ret"     => "av/acz"
  "call 9; ret"            => "x/xz"
  "jmi 0"                  => "/axczv"
}
