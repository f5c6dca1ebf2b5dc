import random
import ./canonical { canonical }
import ./helpers { expect_same_run, kinds, padding, parse, parse_heap, parse_net, refusal }
import ./machine { Order, Schedule }
import ./plain_parser { PlainBoard }
import ./random_bodies { Choice, outside_names, random_body }

const library = """
  diagram a ~ Id(b) \{ a ~ b }
  diagram a ~ Cross(b, c, d) \{ a ~ d, b ~ c }
  diagram n ~ Two \{ n ~ S^2(Z) }
  diagram a ~ Knot(b) \{ a ~ P(w, Q(w, b)) }
  diagram a ~ Back(b) \{ b ~ S(T(a)) }
  diagram a ~ Litter(b) \{ a ~ b, Z ~ E, x ~ x }
  diagram a ~ Ring(b) \{ a ~ b, x ~ Id(x) }

  """

test "a use stands for a fresh copy of the diagram's body" {
  for (used, by_hand) in [
    ("r ~ P(Two, Two)", "r ~ P(S^2(Z), S^2(Z))"),
    ("r ~ S(S(Id(S(Two))))", "r ~ S^5(Z)"),
    ("r ~ Knot(Knot(w)), w ~ Z", "r ~ P(x, Q(x, P(y, Q(y, Z))))"),
    ("r ~ Knot^2(Z)", "r ~ P(x, Q(x, P(y, Q(y, Z))))"),
    ("r ~ S(Knot^0(S(Z)))", "r ~ S^2(Z)"),
    ("r ~ Back^2(Z)", "Z ~ S(T(S(T(r))))"),
    ("r ~ Litter^2(Z)", "r ~ Z, Z ~ E, Z ~ E, x ~ x, y ~ y"),
    ("r ~ Cross(S(Z), E, Two)", "r ~ S^2(Z), S(Z) ~ E"),
    ("r ~ Z, x ~ Cross(y, y, x)", "r ~ Z, x ~ x, y ~ y"),
    ("r ~ Z, x ~ Cross(x, y, y)", "r ~ Z, x ~ x"),
    ("r ~ Id^99999999999999999999(Z)", "r ~ Z"),
  ] {
    expect canonical(parse_net("{library} net(r) \{ {used} }"))
      == canonical(parse_net("net(r) \{ {by_hand} }"))
  }
}

test "a diagram is only merged if it's one whole chain of one kind" {
  for (body, cubed) in [
    ("a ~ S(x), y ~ S(b), x ~ S^2(y)", "a ~ S^12(b)"),
    ("x ~ S(a), b ~ S(x)", "b ~ S^6(a)"),
    ("a ~ S(T(b))", "a ~ S(T(S(T(S(T(b))))))"),
    ("a ~ S(b), x ~ S(x)", "a ~ S^3(b), x ~ S(x), y ~ S(y), z ~ S(z)"),
    ("a ~ S(b), x ~ x", "a ~ S^3(b), x ~ x, y ~ y, z ~ z"),
    ("a ~ S(x), b ~ S(x)", "a ~ S(x), S(x) ~ S(y), S(y) ~ S(z), S(z) ~ b"),
    ("S(a) ~ S(b)", "S(a) ~ S(x), S(x) ~ S(y), S(y) ~ S(b)"),
  ] {
    expect canonical(parse_net("diagram a ~ D(b) \{ {body} } net(a, b) \{ a ~ D^3(b) }"))
      == canonical(parse_net("net(a, b) \{ {cubed} }"))
  }
}

test "wrapping a use many times adds no work to each copy" {
  var text = "diagram a ~ D0(b) \{ a ~ P(Z, b) }\n"
  for at in 0..20_000 { text.add("diagram a ~ D{at + 1}(b) \{ b ~ D{at}(a) }\n") }
  expect parse_net(text + "net(r) \{ r ~ D20000^200000(Z) }").node_count() == 400_001
}

test "diagrams can be nested deeper than the stack" {
  var text = "diagram a ~ D0 \{ a ~ Z }\n"
  for at in 0..100_000 { text.add("diagram a ~ D{at + 1} \{ a ~ P(D{at}, Z) }\n") }
  expect parse_net(text + "net(r) \{ r ~ D100000 }").node_count() == 200_001
}

test "a rule's body has a diagram's nodes where the use is" {
  used = parse("{kinds}{library} rule S(x) >< T(y) \{ x ~ W(E, Knot(y), Two) }")
  by_hand = parse("{kinds} rule S(x) >< T(y) \{ x ~ W(E, P(w, Q(w, y)), S^2(Z)) }")
  expect used.rules == by_hand.rules
}

test "mistakes in diagrams are explained" {
  for (line, expected) in [
    (
      "diagram a ~ D(b) \{ a ~ Z }",
      "15: the outside connection b is lost: it has to be used exactly once",
    ),
    ("diagram a ~ D \{ a ~ S(w) }", "23: the wire w has 1 end, and needs exactly 2"),
    ("diagram a ~ D(a) \{}", "15: two outside connections are named a"),
    ("diagram a ~ D(b) \{ a ~ D^0(b) }", "24: D isn't declared"),
    ("diagram D \{}", "9: expected a wire's name, which begins with a letter from a to z"),
    ("diagram a ~ d \{}", "13: expected a node's name, such as Add or δ"),
    ("diagram a ~ Z \{ a ~ E }", "13: Z is already declared"),
    ("diagram a ~ Two \{ a ~ E }", "13: Two is already declared"),
    ("node Two", "6: Two is already declared"),
    ("rule Z >< Two \{}", "11: Two is a diagram, and can't have a rule"),
    ("net \{ Z ~ Id }", "11: Id takes 1 argument"),
    ("net \{ Z ~ Two^2(Z) }", "11: Two takes 0 arguments, and ^ needs 1"),
    ("net \{ Z ~ Cross(Z) }", "18: expected \",\", since Cross takes 3 arguments"),
    ("net \{ Z ~ Id(Z, Z) }", "15: expected \")\", since Id takes 1 argument"),
    ("diagram diagram ~ D(node) \{ diagram ~ node }", "accepted"),
  ] {
    expect refusal(library + line) == expected
  }
}

test "a rule's symmetry is judged with its diagrams written out" {
  expect refusal(library + "rule S(a) >< S(b) \{ a ~ Id(b) }") == "accepted"
  expect refusal(library + "rule S(a) >< S(b) \{ a ~ Two, b ~ S(S(Z)) }") == "accepted"
  expect refusal(library + "rule S(a) >< S(b) \{ a ~ Knot(b) }")
    == "1: the rule for S >< S changes when its two nodes are swapped"
}

test "a body can have just 2^32 - 1 ports, and as many closed wires" {
  start = each("net(r)        ", "diagram r ~ D ")
  ports = "this diagram has more than 2^32 - 1 ports"
  loops = "this diagram has more than 2^32 - 1 closed wires"
  for (body, expected) in [
    // A body's ports come in twos, so the most that it can have is 2^32 - 2.
    ("r ~ Knot^715827882(Z), x ~ Ring^4294967294(x)", "accepted"),
    ("r ~ Knot^715827882(S(Z))", "39: {ports}"),
    ("r ~ S^3(Knot^715827882(Z))", "25: {ports}"),
    ("r ~ Knot^99999999999999999999(Z)", "21: {ports}"),
    ("r ~ Z, x ~ Ring^4294967295(x)", "48: {loops}"),
    ("r ~ Ring^4294967295(Z), x ~ x", "48: {loops}"),
    ("r ~ Ring^99999999999999999999(Z)", "51: {loops}"),
  ] {
    expect refusal(library + "{start}\{ {body} }") == expected
  }
}

// Diagrams that use each other, and rules and a net that use them.
fn random_file(seed: Int) -> Text {
  var rng = random.new(seed), text = padding([0, 0, 0, 251][seed % 4]) + kinds
  nodes = [("S", 1), ("Z", 0), ("P", 2), ("T", 1), ("W", 3)]
  var choices = nodes[..rng.between(1, 5)].map(((name, arity)) => Choice { name, arity })
  for at in 0..rng.between(1, 5) {
    arity = [0, 1, 1, 1, 2, 3][rng.below(6)]
    body = random_body(edit rng, choices, arity + 1, rng.between(1, 2))
    text.add("diagram o0 ~ D{at}({outside_names(1, arity + 1)}) {body}")
    choices.push(Choice { name: "D{at}", arity })
  }

  text.add("rule Z >< S(o0) {random_body(edit rng, choices, 1, 1)}")
  text.add("rule S(o0) >< P(o1, o2) {random_body(edit rng, choices, 3, 1)}")
  text.add("rule S(a) >< S(b) \{ a ~ b } rule Z >< Z \{}\n")
  text + "net(o0, o1) {random_body(edit rng, choices, 2, rng.below(6))}"
}

test "diagrams give the net and counts that writing them out does" (seed: u32, order: Order) {
  text = random_file(seed)
  (board, heap) = parse_heap(text)
  var plain = PlainBoard {}
  plain_parser.read(edit plain, text)
  expect board.rules.map(rule => canonical(rule.body))
    == plain.board.rules.map(rule => canonical(rule.body))

  // Only a diagram that's just a chain can have its nodes in another order.
  has_chain = board.definitions.any(definition => {
    definition.outline.ends == 2 and definition.outline.parts is [:nodes(_, _)]
  })

  expect has_chain or board.rules == plain.board.rules
  net = plain.net else panic("the file has a net")

  // A net that's stopped also shows whether its pairs were in the order of the text.
  for limit in [0, 1, 3, 20] {
    expect_same_run(board, heap, net.diagram, Schedule { order, seed, limit })
  }
}
