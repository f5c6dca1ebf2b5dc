import random
import ./drawings { Drawing, Shape, draw, is_same_diagram }
import ./helpers { kinds, machine_with, padding, parse_heap }

fn outcome_of(text: Str) -> Outcome {
  (board, heap) = parse_heap(text)
  var machine = machine_with(board, heap)
  Outcome(board, edit machine)
}

test "two nets are the same just when their nodes can be matched up" {
  var rng = random.new(1), alike = 0
  declarations = padding(each(0, 254)) + kinds
  board = helpers.parse(declarations)
  outside = each(0, 2, 4)
  shapes: List<Shape> = each([:s, :s, :t], [:p, :q], [:p, :s, :s, :z, :e], [:w])
  samples = List.filled_by(100, _ => {
    Drawing { ..draw(edit rng, outside, shapes), loops: Int(rng.chance(0.2)) }
  })

  outcomes = samples.map(sample => outcome_of(declarations + sample.net_text()))
  for i in 0..samples.size {
    for j in 0..samples.size {
      is_same = is_same_diagram(samples[i], samples[j])
      expect outcomes[i].has_same_net(board, outcomes[j]) == is_same
      alike += Int(is_same)
    }
  }

  expect alike > samples.size or outside == 4
}

test "trees are compared by their nodes and wires, however they're stored" {
  // The items of a list that's typed out are shared, if there's enough text after them.
  list = "{"P(S^2(Z), ".repeat(20)}Z{")".repeat(20)}"
  nested = "diagram a ~ Item(b) \{ a ~ P(S(x), b), x ~ S(Z) }"
  for (left, right, is_same) in [
    (list, "Item^20(Z)", true),
    (list, "Item^19(P(S(Z), Z))", false),
    (list, "Item^19(P(S^2(E), Z))", false),
    ("S^5(Z)", "S^2(x), x ~ S^3(Z)", true),
    ("S^5(Z)", "S^2(x), x ~ S^2(Z)", false),
    ("S^2(T(Z))", "S(T^2(Z))", false),
    ("P(P(x, y), P(x, y))", "P(P(y, x), P(y, x))", true),
    ("P(P(x, y), P(x, y))", "P(P(x, y), P(y, x))", false),
    ("P(x, x)", "P(Z, Z)", false),
  ] {
    sides = [left, right].map(term => outcome_of("{kinds}{nested} net(r) \{ r ~ {term} }"))
    board = helpers.parse(kinds)
    expect sides[0].has_same_net(board, sides[1]) == is_same
    expect sides[1].has_same_net(board, sides[0]) == is_same
  }
}
