import random
import ./drawings { draw, random_shapes }
import ./helpers { kinds, parse_heap }
import ./transfer

fn form_of(text: Str) -> Folded {
  (board, heap) = parse_heap(kinds + text)
  fold(transfer.read_back(board, heap)).numbered()
}

test "a chain or a ring has one form, wherever it's cut into runs" {
  expect form_of("net \{ Z ~ S^2(x), x ~ S(y), y ~ S^3(T(Z)) }")
    == form_of("net \{ Z ~ S^6(T(Z)) }")
  expect form_of("net \{ x ~ S^2(y), y ~ S^3(x) }") == form_of("net \{ x ~ S^5(x) }")
  expect form_of("net \{ x ~ S^2(T(S^3(x))) }") == form_of("net \{ x ~ T(S^5(x)) }")
}

test "chains that face each other or away from each other stay apart" {
  expect form_of("net \{ S^2(x) ~ S^3(x) }").chains.map(chain => chain.length) == [2, 3]
}

test "a folded net's form doesn't depend on the order of its nodes" (seed: u32) {
  var rng = random.new(seed)
  shapes = random_shapes(edit rng, rng.below(30), [:z, :s, :s, :s, :s, :t, :p])
  var drawing = draw(edit rng, rng.below(3), shapes)
  form = form_of(drawing.net_text())
  rng.shuffle(edit drawing.cells)
  expect form_of(drawing.net_text()) == form
}
