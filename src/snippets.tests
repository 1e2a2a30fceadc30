// Assembles the A8 code that's written in tests. In such a snippet, " / " ends a line, as a newline
// does, and a semicolon starts a comment, as in any other source.
import ./a8
import ./assembler { Assembled }

pub const panel_source: Str = embed "../examples/panel.asm"

pub fn source_of(snippet: Str) -> Text { snippet.replace(" / ", "\n") }

pub fn assembled(snippet: Str) -> Assembled { assembler.assemble(source_of(snippet)) }

pub fn image_of(snippet: Str) -> a8.Image { assembled(snippet).image }

test "a snippet's lines can end either way, or be empty" {
  expect image_of("nop / a: /  / jmp a ; back\nhalt") == [0x10, 0x03, 1, 0, 0x01]
}
