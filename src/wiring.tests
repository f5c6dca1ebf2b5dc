import random
import ./drawings { Shape, draw, random_shapes, rule_text }
import ./helpers { kinds, parse }

fn program(rule: Str) -> Text {
  board = parse(kinds + rule)
  listing(board, board.rules[0]).lines()[1..].map(line => line.trim()).join("; ")
}

test "addition reuses both nodes, and leaves one wire where it is" {
  expect program("rule S(x) >< P(sum, y) \{ sum ~ S(rest), x ~ P(rest, y) }")
    == "move left.1 to right.0; move right.1 to left.0; join left.1 with right.1"
}

test "nodes are freed, created and relabeled as the body needs" {
  expect program("rule Z >< P(a, b) \{ a ~ b }")
    == "splice right.1 with right.2; free left; free right"
  expect program("rule Z >< E \{ x ~ x }") == "add a loop; free left; free right"
  expect program("rule Z >< S(a) \{ T(a) ~ W(x, x, Z) }")
    == "relabel right as T; create new1 as W; join right.0 with new1.0; join new1.1 with new1.2; "
      + "join new1.3 with left.0"
}

test "wires that change places go through the spare port" {
  expect program("rule Z >< P(a, b) \{ Z ~ P(b, a) }")
    == "move right.1 to spare.1; move right.2 to right.1; move spare.1 to right.2; "
      + "join left.0 with right.0"
}

test "a program only creates the nodes that can't take over from the pair" (
  seed: u32,
  a: Shape,
  b: Shape,
) {
  if a == b { return }
  var rng = random.new(seed)
  shapes = random_shapes(edit rng, rng.below(5), Shape.all)
  body = draw(edit rng, a.arity + b.arity, shapes)
  board = parse(kinds + rule_text(a, b, body))

  var created = 0, freed = 0
  for arities in [[0, 1, 2], [3, 4, 5], [6, 7, 8]] {
    needed = body.cells.count(cell => arities.has(cell.shape.arity))
    consumed = [a, b].count(shape => arities.has(shape.arity))
    created += max(needed - consumed, 0)
    freed += max(consumed - needed, 0)
  }

  steps = compile(board, board.rules[0])
  expect steps.count(step => step is :create(_, _)) == created
  expect steps.count(step => step is :free(_, _)) == freed
}
