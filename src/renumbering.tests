import random { Rng }
import server/scenarios { CommandResult, run_command }
import ./commands { expect_run, with_tool }
import ./helpers { kinds, padding, parse }
import ./random_bodies { Choice, outside_names, random_body }

fn first_names(text: Str) -> List<Text> {
  var board = parse(padding(300) + kinds + text)
  if board.net is none { _ = prepare_equations(edit board) } else { _ = prepare_net(edit board) }
  board.kinds[..board.kinds.find_where(kind => kind.name == "K1") else 0].map(kind => kind.name)
}

test "the kinds of the nets, and of the rules that they can come to, go first in their order" {
  expect first_names("net(r) \{ r ~ P(K9, E), K0 ~ Z }") == ["K0", "K9", "Z", "E", "P"]
  expect first_names("equation e \{ K0 ~ E } = \{ x ~ T(x) }") == ["K0", "E", "T"]
  expect first_names("net \{ K0 ~ Z } equation e \{ K0 ~ E } = \{}") == ["K0", "Z"]

  diagrams =
    "diagram r ~ A \{ r ~ S(T(E)) } diagram r ~ B \{ r ~ Z } diagram r ~ C \{ r ~ P(A, A) }"
  expect first_names("{diagrams} net \{ K0 ~ C }") == ["K0", "E", "S", "T", "P"]

  rules = "rule S(x) >< Z \{ x ~ T(Z) } rule K0 >< Z \{ Z ~ S(Z) } rule Z >< E \{ x ~ P(x, Z) }"
  expect first_names("{rules} net \{ K0 ~ Z }") == ["K0", "Z", "S", "T"]
}

test "a list's shared items are counted under their kinds' new numbers" with scenarios {
  input = """
    node Z, S(n), Nil, Cons(head, tail), Erase
    rule _ >< Erase \{}
    rule _(x) >< Erase \{ x ~ Erase }
    rule _(x, y) >< Erase \{ x ~ Erase, y ~ Erase }
    net \{ {"Cons(S^2(Z), ".repeat(40)}Nil{")".repeat(40)} ~ Erase }
    """

  stdout = """
    net \{
    }
    # 161 rewrites
    #   40  Z >< Erase
    #    1  Nil >< Erase
    #   80  S >< Erase
    #   40  Cons >< Erase

    """

  expect_run("", padding(300) + input, CommandResult { stdout })
}

// Returns an input's lines. The net has a long list, since its items are stored in another way.
fn random_lines(edit rng: Rng) -> List<Text> {
  var choices: List<Choice> = [Choice { name: "Z", arity: 0 }, Choice { name: "P", arity: 2 }]
  for at, arity in [1, 0, rng.below(3), rng.below(6)] {
    choices.push(Choice { name: "N{at}", arity })
  }

  rng.shuffle(edit choices)
  var lines = choices.map(kind => "node {kind.name}({outside_names(0, kind.arity)})")
  for at, left in choices {
    for right in choices[at + 1..] {
      if rng.chance(0.3) { continue }
      end = left.arity + right.arity
      pair = "{left.name}({outside_names(0, left.arity)}) >< {right.name}({outside_names(left.arity, end)})"
      lines.push("rule {pair} {random_body(edit rng, choices, end, rng.below(2))}")
    }
  }

  lines.push("diagram o0 ~ D(o1) {random_body(edit rng, choices, 2, 2)}")
  if rng.chance(0.5) { choices.push(Choice { name: "D", arity: 1 }) }
  items = List.filled_by(30, _ => "P({["Z", "N1", "N0^2(Z)"][rng.below(3)]}, ")
  list = "\{ N1 ~ {items.join("")}Z{")".repeat(30)}"
  bodies = List.filled_by(3, _ => random_body(edit rng, choices, 2, 6).replace("\{", list))
  lines + ["net(o0, o1) {bodies[0]}", "equation e(o0, o1) {bodies[1]} = {bodies[2]}"]
}

test "unused kinds and rules don't change the output, wherever they are" (seed: u32)
    with scenarios {
  var rng = random.new(seed), plain = "", padded = padding(rng.between(200, 260))
  for at, line in random_lines(edit rng) {
    plain.add("{line}\n")
    padded.add("{line}\n")
    for extra in 0..rng.below(30) { padded.add("node U{at}_{extra}({"x".repeat(extra % 2)})\n") }
    padded.add("node Unused{at} rule Unused{at} >< _ \{ _ ~ K{at} }\n")
  }

  with_tool(() => {
    for mode in ["", "--check"] {
      var has_finished = false
      for order in ["newest", "oldest", "random"] {
        options = "{mode} --limit 50 --order {order}"
        expected = run_command(options, input: plain)
        expect expected.exit_code is 0 | 3 | 4
        expect run_command(options, input: padded) == expected
        has_finished = expected.exit_code != 3
      }

      if has_finished {
        expect run_command(mode, input: padded) == run_command(mode, input: plain)
      }
    }
  })
}
