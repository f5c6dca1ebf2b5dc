import ./canonical { canonical }
import ./helpers { kinds, parse, parse_net }
import ./input { ParseError }

const library = """
  diagram a ~ Id(b) \{ a ~ b }
  diagram a ~ Cross(b, c, d) \{ a ~ d, b ~ c }
  diagram n ~ Two \{ n ~ S^2(Z) }
  diagram a ~ Knot(b) \{ a ~ P(w, Q(w, b)) }
  diagram a ~ Back(b) \{ b ~ S(T(a)) }
  diagram a ~ Litter(b) \{ a ~ b, Z ~ E, x ~ x }
  diagram a ~ Ring(b) \{ a ~ b, x ~ Id(x) }

  """

test "a use stands for a fresh copy of the diagram's body" {
  for (used, by_hand) in [
    ("r ~ P(Two, Two)", "r ~ P(S^2(Z), S^2(Z))"),
    ("r ~ S(S(Id(S(Two))))", "r ~ S^5(Z)"),
    ("r ~ Knot(Knot(w)), w ~ Z", "r ~ P(x, Q(x, P(y, Q(y, Z))))"),
    ("r ~ Knot^2(Z)", "r ~ P(x, Q(x, P(y, Q(y, Z))))"),
    ("r ~ S(Knot^0(S(Z)))", "r ~ S^2(Z)"),
    ("r ~ Back^2(Z)", "Z ~ S(T(S(T(r))))"),
    ("r ~ Litter^2(Z)", "r ~ Z, Z ~ E, Z ~ E, x ~ x, y ~ y"),
    ("r ~ Cross(S(Z), E, Two)", "r ~ S^2(Z), S(Z) ~ E"),
    ("r ~ Z, x ~ Cross(y, y, x)", "r ~ Z, x ~ x, y ~ y"),
    ("r ~ Z, x ~ Cross(x, y, y)", "r ~ Z, x ~ x"),
    ("r ~ Id^99999999999999999999(Z)", "r ~ Z"),
  ] {
    expect canonical(parse_net("{library} net(r) \{ {used} }"))
      == canonical(parse_net("net(r) \{ {by_hand} }"))
  }
}

test "a rule's body has a diagram's nodes where the use is" {
  used = parse("{kinds}{library} rule S(x) >< T(y) \{ x ~ W(E, Knot(y), Two) }")
  by_hand = parse("{kinds} rule S(x) >< T(y) \{ x ~ W(E, P(w, Q(w, y)), S^2(Z)) }")
  expect used.rules == by_hand.rules
}

// Returns the column and message of the error in a line that follows the library.
fn refusal(line: Str) -> Text {
  _ = parse(kinds + library + line) catch ParseError(e) { return "{e.column}: {e.message}" }
  "accepted"
}

test "mistakes in diagrams are explained" {
  for (line, expected) in [
    (
      "diagram a ~ D(b) \{ a ~ Z }",
      "15: the outside connection b is lost: it has to be used exactly once",
    ),
    ("diagram a ~ D \{ a ~ S(w) }", "23: the wire w has 1 end, and needs exactly 2"),
    ("diagram a ~ D(a) \{}", "15: two outside connections are named a"),
    ("diagram a ~ D(b) \{ a ~ D^0(b) }", "24: D isn't declared"),
    ("diagram D \{}", "9: expected a wire's name, which begins with a letter from a to z"),
    ("diagram a ~ d \{}", "13: expected a node's name, such as Add or δ"),
    ("diagram a ~ Z \{ a ~ E }", "13: Z is already declared"),
    ("diagram a ~ Two \{ a ~ E }", "13: Two is already declared"),
    ("node Two", "6: Two is already declared"),
    ("rule Z >< Two \{}", "11: Two is a diagram, and can't have a rule"),
    ("net \{ Z ~ Id }", "11: Id takes 1 argument"),
    ("net \{ Z ~ Two^2(Z) }", "11: Two takes 0 arguments, and ^ needs 1"),
    ("net \{ Z ~ Cross(Z) }", "18: expected \",\", since Cross takes 3 arguments"),
    ("net \{ Z ~ Id(Z, Z) }", "15: expected \")\", since Id takes 1 argument"),
    ("diagram diagram ~ D(node) \{ diagram ~ node }", "accepted"),
  ] {
    expect refusal(line) == expected
  }
}

test "a rule's symmetry is judged with its diagrams written out" {
  expect refusal("rule S(a) >< S(b) \{ a ~ Id(b) }") == "accepted"
  expect refusal("rule S(a) >< S(b) \{ a ~ Two, b ~ S(S(Z)) }") == "accepted"
  expect refusal("rule S(a) >< S(b) \{ a ~ Knot(b) }")
    == "1: the rule for S >< S changes when its two nodes are swapped"
}

test "a body can have just 2^32 - 1 ports, and as many closed wires" {
  start = each("net(r)        ", "diagram r ~ D ")
  ports = "this diagram has more than 2^32 - 1 ports"
  loops = "this diagram has more than 2^32 - 1 closed wires"
  for (body, expected) in [
    // A body's ports come in twos, so the most that it can have is 2^32 - 2.
    ("r ~ Knot^715827882(Z), x ~ Ring^4294967294(x)", "accepted"),
    ("r ~ Knot^715827882(S(Z))", "39: {ports}"),
    ("r ~ S^3(Knot^715827882(Z))", "25: {ports}"),
    ("r ~ Knot^99999999999999999999(Z)", "21: {ports}"),
    ("r ~ Z, x ~ Ring^4294967295(x)", "48: {loops}"),
    ("r ~ Ring^4294967295(Z), x ~ x", "48: {loops}"),
    ("r ~ Ring^99999999999999999999(Z)", "51: {loops}"),
  ] {
    expect refusal("{start}\{ {body} }") == expected
  }
}
