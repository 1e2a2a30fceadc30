import ./a8
import ./assembler

fn need_before(line: Str, later: Need) -> Need {
  later.before(a8.fetch(a8.load_image(assembler.assemble(line).image), 0))
}

test "what's needed before an instruction" {
  expect need_before("tax", Need { x: :index }) == Need { a: :index }
  expect need_before("tax", Need { a: :index }) == Need { a: :index }
  expect need_before("in", Need { a: :index, carry: true }) == Need { carry: true }
  expect need_before("lda 9", Need { a: :index }) == Need {}
  expect need_before("lda 9,x", Need { a: :index }) == Need { x: :index }
  expect need_before("ldx 9,x", Need { x: :index }) == Need { x: :index }
  expect need_before("adc #1", Need { a: :index }) == Need { a: :index, carry: true }
  expect need_before("adc #1", Need { x: :index }) == Need { x: :index }
  expect need_before("cpx #1", Need { a: :index, carry: true }) == Need { a: :index }
}
