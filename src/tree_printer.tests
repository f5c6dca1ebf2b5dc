import random
import ./audit
import ./drawings { Drawing, Shape, draw, random_shapes }
import ./helpers { expect_same_text, kinds, padding, parse_heap }

// Returns false if the net isn't one for this printer.
fn compare(text: Str) -> Bool {
  (board, heap) = parse_heap(text)
  if audit.check(board, heap) != :outside { return false }
  expect_same_text(board, heap)
  true
}

test "random nets are printed as the plain printer would" {
  var rng = random.new(1), compared = 0
  for _ in 0..400 {
    shapes = random_shapes(edit rng, rng.below(7), Shape.all)
    drawing = Drawing { ..draw(edit rng, rng.below(12), shapes), loops: rng.below(3) }
    compared += Int(compare(kinds + drawing.net_text()))
  }

  expect compared >= 100
}

test "text that's longer than a snippet or the buffer is printed whole" {
  size = each(1, 13, 15, 16, 17, 70_000)
  (leaf, cons) = ("L".repeat(size), "C".repeat(size))
  count = 200_000 / (2 * size + 4) + 2
  list = "{"{cons}({leaf}, ".repeat(count)}N{")".repeat(count)}"
  expect compare("node N, {leaf}, {cons}(a, b) net(r) \{ r ~ {list} }")
}

test "a term can be nested deeper than the stack, on either side" {
  expect compare(kinds + "net(r) \{ r ~ {"S(T(".repeat(40_000)}Z{"))".repeat(40_000)} }")
  expect compare(kinds + "net(r) \{ r ~ {"P(".repeat(40_000)}Z{", E)".repeat(40_000)} }")
}

test "rare kinds are printed too" {
  expect compare(
    padding(each(250, 254)) + kinds + "net(r) \{ r ~ P(S^2(T^3(Z)), W(E, x, Q(Z, Q(Z, x)))) }"
  )
}
