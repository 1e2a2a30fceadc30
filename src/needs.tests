import ./a8
import ./snippets { image_of }

fn need_before(line: Str, later: Need) -> Need {
  later.before(a8.fetch(a8.load_image(image_of(line)), 0))
}

test "what's needed before an instruction" {
  expect need_before("tax", Need { x: :index }) == Need { a: :index }
  expect need_before("tax", Need { a: :index }) == Need { a: :index }
  expect need_before("in", Need { a: :index, carry: true }) == Need { carry: true }
  expect need_before("lda 9", Need { a: :index }) == Need {}
  expect need_before("lda 9,x", Need { a: :index }) == Need { x: :index }
  expect need_before("ldx 9,x", Need { x: :index }) == Need { x: :index }
  expect need_before("adc #1", Need { a: :index }) == Need { a: :index, carry: true }
  expect need_before("adc #1", Need { x: :index }) == Need { x: :index }
  expect need_before("cpx #1", Need { a: :index, carry: true }) == Need { a: :index }
}

test "what's needed for a vector" {
  both = Need { low: true, high: true, vector: 0xffff }
  expect need_before("stx 0", both) == Need { ..both, high: false, x: :vector_byte }
  expect need_before("inc 0xffff", both) == Need { ..both, low: false }
  expect need_before("sta 0xfff0,x", both) == nothing
  expect need_before(each("sta 1", "sta 1,x", "sta (0xffff),x"), both) == both
  expect need_before("tax", Need { x: :vector_byte }) == Need { a: :vector_byte }
  expect need_before("tax", Need { a: :index, x: :vector_byte }) == Need { a: :index }
  expect need_before("shl", Need { a: :vector_byte }) == Need { a: :index }
}
