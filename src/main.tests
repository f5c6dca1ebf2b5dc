// These tests run the real main on a simulated machine, which gives it only 16 MB.
import random
import server/scenarios { CommandResult, run_command, start_command }
import ./commands { expect_run, numbers, with_tool }
import ./drawings { draw, node_text, random_shapes }
import ./helpers { kinds, padding }

test "the input can be several files, or standard input" with scenarios {
  with_tool(() => {
    expected = CommandResult { stdout: "net(n) \{\n  n ~ S^2(Z)\n}\n# 0 rewrites\n" }
    expect run_command("add two") == expected
    expect run_command("add -", input: "net(n) \{ S^2(Z) ~ n }") == expected
    expect run_command("", input: "node Z, S(n) net(n) \{ S^2(Z) ~ n }") == expected
  })
}

test "the final net is printed with the counts by rule" with scenarios {
  with_tool(() => {
    result = run_command("add -", input: "net(n) \{ S^12(Z) ~ Add(n, S^3(Z)) }")
    expect result == CommandResult {
      stdout: """
        net(n) \{
          n ~ S^15(Z)
        }
        # 13 rewrites
        #    1  Z >< Add
        #   12  S >< Add

        """,
    }
  })
}

test "a pair with no rule is left in place and reported" with scenarios {
  with_tool(() => {
    input = "net(n, m) \{ S(Add(m, Z)) ~ Add(n, Z), S(Z) ~ Z, Z ~ S(Z) }"
    expect run_command("add -", input: input) == CommandResult {
      stdout: """
        net(n, m) \{
          n ~ S(w1)
          Add(m, Z) ~ Add(w1, Z)
          Z ~ S(Z)
          Z ~ S(Z)
        }
        # 1 rewrite
        #   1  S >< Add
        # 3 pairs with no rule
        #   2  Z >< S
        #   1  Add >< Add

        """,
    }
  })
}

test "--limit stops a net that needs more rewrites, and its output can be resumed" with scenarios {
  with_tool(() => {
    input = "net(n) \{ S^3(Z) ~ Add(n, Z), Z ~ Z }"
    stopped = run_command("--limit 3 add -", input: input)
    expect stopped.exit_code == 3
      and stopped.stderr == "rewire: the net hadn't finished at the limit\n"
    expect stopped.stdout.contains("# 3 rewrites\n#   3  S >< Add\n# 1 pair with no rule\n")

    resumed = run_command("add -", input: stopped.stdout)
    expect resumed.stdout.starts_with("net(n) \{\n  n ~ S^3(Z)\n  Z ~ Z\n}\n# 1 rewrite\n")

    // The pair with no rule doesn't count as unfinished work.
    for order in ["newest", "oldest", "random --seed 5"] {
      expect run_command("--limit 4 --order {order} add -", input: input)
        == run_command("add -", input: input)
    }

    expect run_command("--limit -1 add two").exit_code == 2
  })
}

test "a limit can stop a net partway along a chain" with scenarios {
  stdout = """
    net(r) \{
      r ~ S^2(w1)
      Add(w1, S(Z)) ~ S^3(Z)
    }
    # 2 rewrites
    #   2  S >< Add

    """

  expect_run("--limit 2 numbers", "net(r) \{ S^5(Z) ~ Add(r, S(Z)) }\n", CommandResult {
    exit_code: 3,
    stdout,
    stderr: "rewire: the net hadn't finished at the limit\n",
  })
}

test "a file from Windows is reduced in a random order, beside a circle" with scenarios {
  input = """
    \u{feff}# Three times four, beside a circle.
    net(r) \{
      S^3(Z) ~ Mul(r, S^4(Z))
      x ~ S(y)
      y ~ S(x)
    }

    """

  stdout = """
    net(r) \{
      r ~ S^12(Z)
      w1 ~ S^2(w1)
    }
    # 39 rewrites
    #    1  Z >< Erase
    #    4  S >< Erase
    #    3  Z >< Copy
    #   12  S >< Copy
    #    3  Z >< Add
    #   12  S >< Add
    #    1  Z >< Mul
    #    3  S >< Mul

    """

  file = input.replace("\n", "\r\n")
  expect_run("--order random --seed 7 numbers", file, CommandResult { stdout })
}

test "beside a pair with no rule, each of many wires has a name of its own" with scenarios {
  input = """
    node Z, P(a, b)
    diagram a ~ Knot(b) \{ a ~ P(w, P(w, b)) }
    net(w1) \{ w1 ~ Knot^120(Z), Z ~ Z, x ~ x }
    """

  knots = List.filled_by(120, at => "P(ww{at + 1}, P(ww{at + 1}, ").join("")
  stdout = """
    net(w1) \{
      w1 ~ {knots}Z{")".repeat(240)}
      Z ~ Z
      ww121 ~ ww121
    }
    # 0 rewrites
    # 1 pair with no rule
    #   1  Z >< Z

    """

  expect_run("", input, CommandResult { stdout })
}

test "--programs lists the wiring programs, and needs no net" with scenarios {
  with_tool(() => {
    expect run_command("--programs add").stdout == """
      Z >< Add
        splice right.1 with right.2
        free left
        free right
      S >< Add
        move left.1 to right.0
        move right.1 to left.0
        join left.1 with right.1

      """
  })
}

test "--programs shows which sizes of node can take over from each other" with scenarios {
  input = """
    node Z, P(a, b), W(a, b, c), V(a, b, c, d, e)
    rule Z >< P(a, b) \{ Z ~ P(b, a) }
    rule Z >< W(a, b, c) \{ Z ~ V(a, b, c, x, x) }
    rule Z >< Z \{ x ~ W(x, y, y), l ~ l }
    """

  stdout = """
    Z >< P
      move right.1 to spare.1
      move right.2 to right.1
      move spare.1 to right.2
      join left.0 with right.0
    Z >< W
      relabel right as V
      join left.0 with right.0
      join right.4 with right.5
    Z >< Z
      create new1 as W
      join new1.0 with new1.1
      join new1.2 with new1.3
      add a loop
      free left
      free right

    """

  expect_run("--programs", input, CommandResult { stdout })
}

test "a mistake in the input is reported with its place, and exits with 1" with scenarios {
  with_tool(() => {
    expect run_command("add - two", input: "\nrule S(x) >< Z \{}") == CommandResult {
      exit_code: 1,
      stderr: "rewire: -:2:8: the outside connection x is lost: it has to be used exactly once\n",
    }

    expect run_command("two add")
      == CommandResult { exit_code: 1, stderr: "rewire: two:1:14: S isn't declared\n" }
    expect run_command("add")
      == CommandResult { exit_code: 1, stderr: "rewire: there's no net to reduce\n" }
  })
}

test "a missing file exits with 2" with scenarios {
  with_tool(() => {
    expect run_command("x")
      == CommandResult { exit_code: 2, stderr: "rewire: \"x\": no such file or folder\n" }
  })
}

test "a reader that goes away ends the tool with 141" with scenarios {
  with_tool(() => {
    process = start_command("add two")
    process.close_output()
    expect process.wait_for_exit(1m) == 141
  })
}

test "a pair with no rule is reported beside a large number" with scenarios {
  with_tool(() => {
    input = "net(n) \{ S^20000000(Z) ~ Add(n, Z), Z ~ Z }"
    expect run_command("add -", input: input) == CommandResult {
      stdout: """
        net(n) \{
          n ~ S^20000000(Z)
          Z ~ Z
        }
        # 20,000,001 rewrites
        #            1  Z >< Add
        #   20,000,000  S >< Add
        # 1 pair with no rule
        #   1  Z >< Z

        """,
    }
  })
}

test "a rule that's too large is refused without filling memory" with scenarios {
  with_tool(() => {
    input = "node Z, S(n)\nrule Z >< Z \{ S^2000000000(Z) ~ S^2000000000(Z) }"
    expect run_command("", input: input) == CommandResult {
      exit_code: 1,
      stderr: "rewire: -:2:45: this diagram has more than 2^32 - 1 ports\n",
    }
  })
}

// Diagrams with one argument, from {name}0 up to {name}{last}. Each uses the one before twice.
fn doublings(name: Str, first_body: Str, last: Int) -> Text {
  var text = "diagram a ~ {name}0(b) \{ {first_body} }\n"
  for at in 0..last {
    text.add("diagram a ~ {name}{at + 1}(b) \{ a ~ {name}{at}({name}{at}(b)) }\n")
  }

  text
}

test "large diagrams cost nothing if they're unused, or only chains or wires" with scenarios {
  with_tool(() => {
    library = "node Z, S(n), P(a, b)\n"
      + doublings("Unused", "a ~ P(Z, b)", 29)
      + doublings("Up", "b ~ S(a)", 29)
      + doublings("Wire", "a ~ b", 200)
    input = library + "net(r) \{ Wire200(Unused29^0(Z)) ~ Up29^3(r) }"
    expect run_command("", input: input)
      == CommandResult { stdout: "net(r) \{\n  r ~ S^1610612736(Z)\n}\n# 0 rewrites\n" }
  })
}

test "an ordinary run neither reduces an equation nor writes it out" with scenarios {
  with_tool(() => {
    input = "node Z, P(a, b) rule Z >< Z \{ Z ~ Z }\n"
      + doublings("D", "a ~ P(Z, b)", 29)
      + "equation e \{ Z ~ Z } = \{ x ~ D29(x) } net \{}"
    expect run_command("", input: input) == CommandResult { stdout: "net \{\n}\n# 0 rewrites\n" }
  })
}

test "a body whose diagrams are too large together is refused in little memory" with scenarios {
  with_tool(() => {
    library = "node Z, P(a, b)\n" + doublings("D", "a ~ P(Z, b)", 29)
    heading = each("net", "rule Z >< Z", "equation e \{} =", "diagram x ~ Unused")
    expect run_command("", input: "{library}{heading} \{\nZ ~ D29(D29(Z))\n}") == CommandResult {
      exit_code: 1,
      stderr: "rewire: -:33:9: this diagram has more than 2^32 - 1 ports\n",
    }
  })
}

// A random net with chains on most of its wires, and in rings. Each length is followed by `zeros`.
fn net_of_chains(seed: Int, zeros: Str) -> Text {
  var rng = random.new(seed)
  nodes = random_shapes(edit rng, rng.below(5), [:z, :e, :p, :w])
  drawing = draw(edit rng, rng.below(3), nodes)
  var text = "net({List.filled_by(drawing.outside.size, at => "o{at}").join(", ")}) \{\n"
  for at, wire in drawing.outside { text.add("o{at} ~ {chains(edit rng, wire, zeros)}\n") }
  for cell in drawing.cells {
    ports = cell.wires.map(wire => chains(edit rng, wire, zeros))
    text.add("{ports[0]} ~ {node_text(cell.shape, ports[1..])}\n")
  }

  for ring in 100..100 + rng.below(3) { text.add("x{ring} ~ {chains(edit rng, ring, zeros)}\n") }
  text + "}\n"
}

fn chains(edit rng: random.Rng, wire: Int, zeros: Str) -> Text {
  var term = "x{wire}"
  for _ in 0..rng.below(4) {
    term = "{["S", "T"][rng.below(2)]}^{rng.between(2, 4)}{zeros}({term})"
  }

  term
}

test "longer chains only change the numbers in a printed net" (seed: u32) with scenarios {
  with_tool(() => {
    // The limit leaves both sorts of pair in the net: those with a rule and those with none.
    rules = "{kinds} rule S(x) >< E \{ x ~ E } rule S(x) >< S(y) \{ x ~ y }"
    short = run_command("--limit 0", input: rules + net_of_chains(seed, ""))
    long = run_command("--limit 0", input: rules + net_of_chains(seed, "000000"))
    expect short.stdout.starts_with("net")
    expect CommandResult { ..long, stdout: long.stdout.replace("000000(", "(") } == short
  })
}

test "a product takes its shortcuts after 256 unused kinds" with scenarios {
  input = padding(256) + numbers + "net(r) \{ S^20000(Z) ~ Mul(r, S^50000(Z)) }"
  stdout = """
    net(r) \{
      r ~ S^1000000000(Z)
    }
    # 2,000,110,002 rewrites
    #               1  Z >< Erase
    #          50,000  S >< Erase
    #          20,000  Z >< Copy
    #   1,000,000,000  S >< Copy
    #          20,000  Z >< Add
    #   1,000,000,000  S >< Add
    #               1  Z >< Mul
    #          20,000  S >< Mul

    """

  expect_run("", input, CommandResult { stdout })
}

test "a tree is shared after a thousand unused kinds" with scenarios {
  input = """
    node Leaf, Fork(l, r), Erase, Copy(a, b)
    rule Leaf >< Erase \{}
    rule Fork(l, r) >< Erase \{ l ~ Erase, r ~ Erase }
    rule Leaf >< Copy(a, b) \{ a ~ Leaf, b ~ Leaf }
    rule Fork(l, r) >< Copy(a, b) \{ a ~ Fork(l1, r1), b ~ Fork(l2, r2), l ~ Copy(l1, l2), r ~ Copy(r1, r2) }
    diagram r ~ Twin(x) \{ x ~ Copy(a, b), r ~ Fork(a, b) }
    net \{ Twin^30(Leaf) ~ Erase }
    """

  stdout = """
    net \{
    }
    # 4,294,967,263 rewrites
    #   1,073,741,824  Leaf >< Erase
    #   1,073,741,823  Fork >< Erase
    #   1,073,741,823  Leaf >< Copy
    #   1,073,741,793  Fork >< Copy

    """

  expect_run("", padding(1000) + input, CommandResult { stdout })
}

test "two chains are matched at once, though a word has all the quick kinds" with scenarios {
  letters = List.filled_by(260, at => "L{at}")
  word = "{letters.join("(")}(Z{")".repeat(260)}"
  input = """
    node {letters.join("(x), ")}(x)
    node Z, T(n), S(n), Left(r, y), Right(r, x)
    rule S(x) >< Left(r, y) \{ y ~ Right(r, x) }
    rule S(y) >< Right(r, x) \{ x ~ Left(r, y) }
    net(word, r) \{
      word ~ {word}
      S^900000000(Z) ~ Left(r, S^800000000(T^5(Z)))
    }
    """

  stdout = """
    net(word, r) \{
      word ~ {word}
      Right(r, S^99999999(Z)) ~ T^5(Z)
    }
    # 1,600,000,001 rewrites
    #   800,000,001  S >< Left
    #   800,000,000  S >< Right
    # 1 pair with no rule
    #   1  T >< Right

    """

  expect_run("", input, CommandResult { stdout })
}

test "a mistake is reported while its input is still open" with scenarios {
  with_tool(() => {
    process = start_command("")
    process.type_text("node Z\nnet(r) \{ r ~ Q }\n")
    expect process.wait_for_exit(1m) == 1
    expect process.stderr() == "rewire: -:2:14: Q isn't declared\n"
    expect run_command("", input: "node Z\nnet(r) \{ r ~ Q }\nnode Q\ny\n")
      == CommandResult { exit_code: 1, stderr: process.stderr() }
  })
}
