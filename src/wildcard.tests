import random
import server/scenarios { CommandResult }
import ./commands { adding, numerals, expect_run, multiplying }
import ./helpers { expect_same_result, kinds, machine_with, padding, parse, parse_heap, refusal }
import ./input { ParseError }
import ./machine { Order, Schedule }
import ./plain_machine { PlainMachine }
import ./plain_parser { PlainBoard }
import ./random_bodies { Choice, outside_names, random_body }

test "one set of rules erases and copies kinds that a later file declares" with scenarios {
  input = """
    node Z, S(n), Nil, Cons(head, tail)
    net(a, b) \{ Cons(S^2(Z), Cons(Z, Nil)) ~ Copy(a, b), Cons(S(Z), Nil) ~ Erase }
    """

  stdout = """
    net(a, b) \{
      a ~ Cons(S^2(Z), Cons(Z, Nil))
      b ~ Cons(S^2(Z), Cons(Z, Nil))
    }
    # 11 rewrites
    #   1  Z >< Erase
    #   1  Nil >< Erase
    #   1  S >< Erase
    #   1  Cons >< Erase
    #   2  Z >< Copy
    #   1  Nil >< Copy
    #   2  S >< Copy
    #   2  Cons >< Copy

    """

  expect_run("general", input, CommandResult { stdout })
}

test "a pair's own rule wins, and _ only fits kinds with as many ports" with scenarios {
  input = """
    node True, False, Z, S(n), Nil, IsNil(r)
    rule IsNil(r) >< _ \{ r ~ False }
    rule Nil >< IsNil(r) \{ r ~ True }
    net(a, b, c, d) \{ Z ~ IsNil(a), Nil ~ IsNil(b), True ~ IsNil(c), S(Z) ~ IsNil(d) }
    """

  stdout = """
    net(a, b, c, d) \{
      a ~ False
      b ~ True
      c ~ False
      IsNil(d) ~ S(Z)
    }
    # 3 rewrites
    #   1  IsNil >< True
    #   1  IsNil >< Z
    #   1  Nil >< IsNil
    # 1 pair with no rule
    #   1  S >< IsNil

    """

  expect_run("", input, CommandResult { stdout })
}

test "of two rules with _ that fit a pair, the first applies" with scenarios {
  input = """
    node Ask(r), Yes, No, Top
    rule _(x) >< Top \{ x ~ _^2(Yes) }
    rule _ >< Ask(r) \{ r ~ No }
    net(a, b) \{ Top ~ Ask(a), Yes ~ Ask(b) }
    """

  stdout = """
    net(a, b) \{
      a ~ Ask^2(Yes)
      b ~ No
    }
    # 2 rewrites
    #   1  Ask >< Top
    #   1  Yes >< Ask

    """

  expect_run("", input, CommandResult { stdout })
}

test "_ can have a high power" with scenarios {
  input = """
    node Z, S(n), T(n), Stretch(r, end)
    rule _(x) >< Stretch(r, end) \{ r ~ _^1000(rest), x ~ Stretch(rest, end) }
    rule Z >< Stretch(r, end) \{ r ~ end }
    net(r) \{ S^3(T^2(Z)) ~ Stretch(r, Z) }
    """

  stdout = """
    net(r) \{
      r ~ S^3000(T^2000(Z))
    }
    # 6 rewrites
    #   3  S >< Stretch
    #   2  T >< Stretch
    #   1  Z >< Stretch

    """

  expect_run("", input, CommandResult { stdout })
}

test "rules with _ take the shortcuts that typed rules do" with scenarios {
  input = numerals + adding + multiplying + "net(r) \{ S^40000(Z) ~ Mul(r, S^50000(Z)) }"
  stdout = """
    net(r) \{
      r ~ S^2000000000(Z)
    }
    # 4,000,170,002 rewrites
    #               1  Z >< Erase
    #          50,000  S >< Erase
    #          40,000  Z >< Copy
    #   2,000,000,000  S >< Copy
    #          40,000  Z >< Add
    #   2,000,000,000  S >< Add
    #               1  Z >< Mul
    #          40,000  S >< Mul

    """

  expect_run("general", input, CommandResult { stdout })
}

test "rules with _ serve --check" with scenarios {
  input = """
    node Z, S(n), Leaf
    equation counit(r) \{ Leaf ~ Copy(r, Erase) } = \{ r ~ Leaf }
    equation far(r) \{ Z ~ Copy(x, Erase), r ~ S^2000(x) } = \{ r ~ S^2001(Z) }
    equation rings \{ Z ~ Erase, x ~ x } = \{ x ~ x, y ~ y }
    equation long \{ S^100(Z) ~ Erase } = \{}
    """

  stdout = """
    counit holds
    far fails
    net(r) \{
      r ~ S^2000(Z)
    }
    # 2 rewrites
    #   1  Z >< Erase
    #   1  Z >< Copy
    net(r) \{
      r ~ S^2001(Z)
    }
    # 0 rewrites
    rings fails
    net \{
      w1 ~ w1
    }
    # 1 rewrite
    #   1  Z >< Erase
    net \{
      w1 ~ w1
      w2 ~ w2
    }
    # 0 rewrites
    long is undecided

    """

  expect_run("--check --limit 100 general", input, CommandResult { exit_code: 4, stdout })
}

test "--programs lists a rule with _ once for each kind that it applies to" with scenarios {
  input = """
    node Erase, S(n), Keep(n)
    rule _(x) >< Erase \{ x ~ Erase }
    rule Keep(x) >< Erase \{ x ~ Keep(Erase) }
    node T(n), P(a, b)
    """

  stdout = """
    S >< Erase
      move left.1 to right.0
      free left
    T >< Erase
      move left.1 to right.0
      free left
    Keep >< Erase
      move left.1 to left.0
      join left.1 with right.0

    """

  expect_run("--programs", input, CommandResult { stdout })
}

test "a rule with _ leaves two nodes of its named kind alone, unless it treats them alike"
    with scenarios {
  input = """
    node Z, S(n), False, Erase, IsZero(r)
    rule _ >< Erase \{}
    rule IsZero(r) >< _(x) \{ r ~ False, x ~ Erase }
    net(a, b, c) \{ S(Z) ~ IsZero(a), IsZero(b) ~ IsZero(c), Erase ~ Erase }
    """

  stdout = """
    net(a, b, c) \{
      a ~ False
      IsZero(b) ~ IsZero(c)
    }
    # 3 rewrites
    #   1  Z >< Erase
    #   1  Erase >< Erase
    #   1  IsZero >< S
    # 1 pair with no rule
    #   1  IsZero >< IsZero

    """

  expect_run("", input, CommandResult { stdout })
}

test "such a pair is reported, and the same rule still applies to other kinds" with scenarios {
  input = """
    node False, Erase, S(n), IsZero(r)
    rule IsZero(r) >< _(x) \{ r ~ False, x ~ Erase }
    net(a, b, c, d) \{ IsZero(a) ~ IsZero(b), S(c) ~ IsZero(d) }
    """

  stdout = """
    net(a, b, c, d) \{
      c ~ Erase
      d ~ False
      IsZero(a) ~ IsZero(b)
    }
    # 1 rewrite
    #   1  IsZero >< S
    # 1 pair with no rule
    #   1  IsZero >< IsZero

    """

  expect_run("", input, CommandResult { stdout })
}

fn pairs(rules: Str) -> List<Text> {
  board = parse(rules)
  board.rules.map(rule => board.pair_name(rule.left, rule.right))
}

test "each pair goes to its own rule, or else to the first rule with _ that fits it" {
  expect pairs("node A, B  rule A >< _ \{}  rule B >< _ \{}") == ["A >< A", "A >< B", "B >< B"]
  expect pairs("node A, B  rule B >< _ \{}  rule A >< _ \{}") == ["B >< A", "B >< B", "A >< A"]
  expect pairs("node A, B  rule B >< A \{}  rule A >< _ \{}") == ["B >< A", "A >< A"]
  expect pairs("node A  rule A >< _ \{}  node B, C  rule B >< A \{}")
    == ["A >< A", "A >< C", "B >< A"]
}

test "_ doesn't fit a diagram, and may fit nothing" {
  expect pairs("node A  diagram a ~ D(b) \{ a ~ b }  rule _(x) >< A \{ x ~ A }").is_empty()
}

test "whether a rule treats two nodes alike is judged with the kind in the place of _" {
  expect pairs("node S(n)  rule _(x) >< S(y) \{ x ~ _(w), y ~ S(w) }") == ["S >< S"]
  expect pairs("node S(n), T(n)  rule _(x) >< S(y) \{ x ~ _(w), y ~ T(w) }") == ["T >< S"]
}

test "a rule with _ is refused if it loses a wire, or repeats another" with scenarios {
  for (input, message) in [
    (
      "node Erase\nrule _ >< Erase \{}\nrule _(x, y, z) >< Erase \{ x ~ Erase, y ~ Erase }\nnet \{}",
      "3:14: the outside connection z is lost: it has to be used exactly once",
    ),
    (
      "node Erase, Z\nrule _(x) >< Erase \{ x ~ Erase }\nrule Erase >< _(y) \{ y ~ Z }\nnet \{}",
      "3:1: Erase already has a rule for _ with 1 auxiliary port",
    ),
  ] {
    expect_run("", input, CommandResult { exit_code: 1, stderr: "rewire: -:{message}\n" })
  }
}

test "mistakes in a pair with _ are explained" {
  for (line, expected) in [
    ("rule _ >< _ \{}", "1: only one node of a rule's pair can be _"),
    ("rule _ >< Z \{} rule _() >< Z \{}", "16: Z already has a rule for _ with 0 auxiliary ports"),
    ("rule _(x) >< S(x) \{}", "16: two outside connections are named x"),
    ("rule _(_) >< Z \{}", "8: expected a wire's name, which begins with a letter from a to z"),
    ("rule _x >< Z \{}", "6: expected a node"),
    ("rule _ >< S \{}", "11: S has 1 auxiliary port"),
    ("node _", "6: expected a node's name, such as Add or δ"),
  ] {
    expect refusal(line) == expected
  }
}

test "in a body, _ is checked like a node with those ports" {
  ports = "this diagram has more than 2^32 - 1 ports"
  for (line, expected) in [
    ("rule _(x) >< Z \{ x ~ _ }", "22: _ has 1 auxiliary port"),
    ("rule _ >< S(x) \{ x ~ _(Z) }", "22: _ has 0 auxiliary ports"),
    ("rule _(x) >< Z \{ x ~ _(Z, Z) }", "25: expected \")\", since _ has 1 auxiliary port"),
    ("rule _(x, y) >< Z \{ x ~ _^2(y, Z) }", "25: _ has 2 auxiliary ports, and ^ needs 1"),
    ("rule _(x) >< Z \{ x ~ _^2147483648(Z) }", "34: {ports}"),
    ("rule _(x) >< Z \{ x ~ __(Z) }", "22: expected a wire or a node"),
    ("rule _(x) >< Z \{ x ~ _^0(Z) }", "accepted"),
  ] {
    expect refusal(line) == expected
  }
}

test "_ is refused in any other body" {
  for start in [
    "rule S(r) >< Z",
    "diagram r ~ D",
    "net(r)",
    "equation e(r)",
    "equation e(r) \{ r ~ Z } =",
  ] {
    before = "rule _ >< S(r) \{ r ~ _ } {start} \{ r ~ "
    expect refusal("{before}_ }") == "{before.size + 1}: expected a wire or a node"
  }
}

test "a body that no kind fits is measured, but never written out" {
  start = "node A  diagram a ~ Ring(b) \{ a ~ b, x ~ x }  rule _(x) >< A"
  expect pairs("{start} \{ x ~ _^2147483646(Ring^4294967295(A)) }").is_empty()
  expect parse("{start} \{ x ~ _^2147483647(A) }") fails ParseError { .. }
  expect parse("{start} \{ x ~ _(Ring^4294967296(A)) }") fails ParseError { .. }
}

// Rules with and without `_`, among the declarations of the kinds, and then a net.
fn random_file(seed: Int) -> Text {
  var rng = random.new(seed), text = "node Z\n", headings = Set<List<Text>>()
  var declared: List<Choice> = [Choice { name: "Z", arity: 0 }]
  for at in 0..rng.between(5, 25) {
    if rng.chance(0.2) {
      kind = Choice { name: "N{at}", arity: rng.below(3) }
      text.add("node {kind.name}({outside_names(0, kind.arity)})\n")
      declared.push(kind)
      continue
    }

    var choices = copy declared, pair = rng.sample(declared, 2)
    if pair.size < 2 or rng.chance(0.7) {
      choices.push(Choice { name: "_", arity: rng.below(3) })
      pair = [pair[0], choices[declared.size]]
      rng.shuffle(edit pair)
    }

    if not headings.add(pair.map(side => "{side.name}/{side.arity}").sorted()) { continue }
    (middle, end) = (pair[0].arity, pair[0].arity + pair[1].arity)
    text.add("rule {pair[0].name}({outside_names(0, middle)})")
    text.add(" >< {pair[1].name}({outside_names(middle, end)})")
    text.add(random_body(edit rng, choices, end, rng.below(2)))
  }

  text + "net(o0, o1) {random_body(edit rng, declared, 2, 12)}"
}

// Compares a random file's rules and results with those of typing its rules out. Returns how many
// rewrites by a rule with `_` were compared.
fn compare(seed: Int) -> i128 {
  text = padding([0, 0, 0, 251][seed % 4]) + random_file(seed)
  (board, heap) = parse_heap(text)
  var plain = PlainBoard {}
  plain_parser.read(edit plain, text)
  typed_out = plain.typed_out()

  // The machine has nothing else to go by, so the same rules are also as fast.
  expect board.rules == typed_out.rules

  net = plain.net else panic("the file has a net")
  var by_hand = PlainMachine(typed_out, net.diagram)
  if not by_hand.reduce(Schedule { limit: 100 }) { return 0 }
  for order in Order.all {
    var machine = machine_with(board, heap, Schedule { order, seed })
    expect machine.reduce()
    expect_same_result(board, machine, by_hand)
  }

  var rewrites: i128 = 0
  for at, rule in board.rules {
    if plain.board.find_rule(rule.left, rule.right) is none { rewrites += by_hand.counts[at] }
  }

  rewrites
}

test "rules with _ are the rules typed out, and give one result in every order" (seed: u32) {
  _ = compare(seed)
}

test "the random nets use rules with _ enough to be worth comparing" {
  expect List.filled_by(100, compare).count(rewrites => rewrites >= 3) >= 25
}
