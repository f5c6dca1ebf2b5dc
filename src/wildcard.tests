import server/scenarios { CommandResult, run_command }
import ./helpers { kinds, parse }
import ./input { ParseError }
import ./main

// Runs the command on this input, and compares all that it does.
fn expect_run(options: Str, input: Str, expected: CommandResult) {
  scenarios.run(main.main, autostart: false, () => {
    expect run_command("{options} -", input: input) == expected
  })
}

test "a pair's own rule wins, and _ only fits kinds with as many ports" with scenarios {
  input = """
    node True, False, Z, S(n), Nil, IsNil(r)
    rule IsNil(r) >< _ \{ r ~ False }
    rule Nil >< IsNil(r) \{ r ~ True }
    net(a, b, c, d) \{ Z ~ IsNil(a), Nil ~ IsNil(b), True ~ IsNil(c), S(Z) ~ IsNil(d) }
    """

  stdout = """
    net(a, b, c, d) \{
      a ~ False
      b ~ True
      c ~ False
      IsNil(d) ~ S(Z)
    }
    # 3 rewrites
    #   1  IsNil >< True
    #   1  IsNil >< Z
    #   1  Nil >< IsNil
    # 1 pair with no rule
    #   1  S >< IsNil

    """

  expect_run("", input, CommandResult { stdout })
}

test "--programs lists a rule with _ once for each kind that it applies to" with scenarios {
  input = """
    node Erase, S(n), Keep(n)
    rule _(x) >< Erase \{ x ~ Erase }
    rule Keep(x) >< Erase \{ x ~ Keep(Erase) }
    node T(n), P(a, b)
    """

  stdout = """
    S >< Erase
      move left.1 to right.0
      free left
    T >< Erase
      move left.1 to right.0
      free left
    Keep >< Erase
      move left.1 to left.0
      join left.1 with right.0

    """

  expect_run("--programs", input, CommandResult { stdout })
}

test "a rule with _ leaves two nodes of its named kind alone, unless it treats them alike"
    with scenarios {
  input = """
    node Z, S(n), False, Erase, IsZero(r)
    rule _ >< Erase \{}
    rule IsZero(r) >< _(x) \{ r ~ False, x ~ Erase }
    net(a, b, c) \{ S(Z) ~ IsZero(a), IsZero(b) ~ IsZero(c), Erase ~ Erase }
    """

  stdout = """
    net(a, b, c) \{
      a ~ False
      IsZero(b) ~ IsZero(c)
    }
    # 3 rewrites
    #   1  Z >< Erase
    #   1  Erase >< Erase
    #   1  IsZero >< S
    # 1 pair with no rule
    #   1  IsZero >< IsZero

    """

  expect_run("", input, CommandResult { stdout })
}

fn pairs(rules: Str) -> List<Text> {
  board = parse(rules)
  board.rules.map(rule => board.pair_name(rule.left, rule.right))
}

test "each pair goes to its own rule, or else to the first rule with _ that fits it" {
  expect pairs("node A, B  rule A >< _ \{}  rule B >< _ \{}") == ["A >< A", "A >< B", "B >< B"]
  expect pairs("node A, B  rule B >< _ \{}  rule A >< _ \{}") == ["B >< A", "B >< B", "A >< A"]
  expect pairs("node A, B  rule B >< A \{}  rule A >< _ \{}") == ["B >< A", "A >< A"]
  expect pairs("node A  rule A >< _ \{}  node B, C  rule B >< A \{}")
    == ["A >< A", "A >< C", "B >< A"]
}

test "_ doesn't fit a diagram, and may fit nothing" {
  expect pairs("node A  diagram a ~ D(b) \{ a ~ b }  rule _(x) >< A \{ x ~ A }").is_empty()
}

test "a rule with _ is refused if it loses a wire, or repeats another" with scenarios {
  for (input, message) in [
    (
      "node Erase\nrule _ >< Erase \{}\nrule _(x, y, z) >< Erase \{ x ~ Erase, y ~ Erase }\nnet \{}",
      "3:14: the outside connection z is lost: it has to be used exactly once",
    ),
    (
      "node Erase, Z\nrule _(x) >< Erase \{ x ~ Erase }\nrule Erase >< _(y) \{ y ~ Z }\nnet \{}",
      "3:1: Erase already has a rule for _ with 1 auxiliary port",
    ),
  ] {
    expect_run("", input, CommandResult { exit_code: 1, stderr: "rewire: -:{message}\n" })
  }
}

// Returns the column and message of the error in a line that follows the usual kinds.
fn refusal(line: Str) -> Text {
  _ = parse(kinds + line) catch ParseError(e) { return "{e.column}: {e.message}" }
  "accepted"
}

test "mistakes in a pair with _ are explained" {
  for (line, expected) in [
    ("rule _ >< _ \{}", "1: only one node of a rule's pair can be _"),
    ("rule _ >< Z \{} rule _() >< Z \{}", "16: Z already has a rule for _ with 0 auxiliary ports"),
    ("rule _(x) >< S(x) \{}", "16: two outside connections are named x"),
    ("rule _(_) >< Z \{}", "8: expected a wire's name, which begins with a letter from a to z"),
    ("rule _x >< Z \{}", "6: expected a node"),
    ("rule _ >< S \{}", "11: S has 1 auxiliary port"),
    ("node _", "6: expected a node's name, such as Add or δ"),
  ] {
    expect refusal(line) == expected
  }
}
