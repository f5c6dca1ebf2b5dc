// These tests run the real main on diagrams and equations.
import server/scenarios { CommandResult, run_command }
import ./commands { expect_run, with_tool }

test "diagrams can use each other, and using one counts as no rewrite" with scenarios {
  input = """
    diagram n ~ Three \{ n ~ S^3(Z) }
    diagram x ~ Double(r) \{ x ~ Copy(y, Add(r, y)) }
    diagram x ~ Times8(r) \{ x ~ Double^3(r) }
    net(y, diagram) \{ Three ~ Times8(y), Three ~ Double^0(diagram) }
    """

  stdout = """
    net(y, diagram) \{
      y ~ S^24(Z)
      diagram ~ S^3(Z)
    }
    # 48 rewrites
    #    3  Z >< Copy
    #   21  S >< Copy
    #    3  Z >< Add
    #   21  S >< Add

    """

  expect_run("numbers", input, CommandResult { stdout })
}

test "a diagram can be only wires" with scenarios {
  input = """
    node γ(a, b), Z
    diagram a ~ Id(b) \{ a ~ b }
    diagram a ~ Swap(b, c, d) \{ a ~ d, b ~ c }
    rule γ(a, b) >< γ(c, d) \{ a ~ Swap(b, c, d) }
    net(left, right) \{
      x ~ Id^2(x)
      γ(left, p) ~ Id(γ(p, right))
      Z ~ Id(Z)
    }
    """

  stdout = """
    net(left, right) \{
      left ~ right
      Z ~ Z
      w1 ~ w1
      w2 ~ w2
    }
    # 1 rewrite
    #   1  γ >< γ
    # 1 pair with no rule
    #   1  Z >< Z

    """

  expect_run("", input, CommandResult { stdout })
}

test "a diagram is checked even if it's unused" with scenarios {
  stderr = "rewire: -:2:18: the outside connection r is lost: it has to be used exactly once\n"
  expect_run("", "node Z\ndiagram x ~ Drop(r) \{ x ~ Z }\nnet(a) \{ a ~ Z }\n", CommandResult {
    exit_code: 1,
    stderr,
  })
}

test "a diagram that's too large is refused where it stands" with scenarios {
  var input = "node Z, P(a, b)\ndiagram t ~ T0 \{ t ~ Z }\n"
  for at in 0..31 {
    input.add("diagram t ~ T{at + 1} \{ t ~ P(T{at}, T{at}) }\n")
  }

  stderr = "rewire: -:33:25: this diagram has more than 2^32 - 1 ports\n"
  expect_run("", input + "net(r) \{ r ~ T1 }", CommandResult { exit_code: 1, stderr })
}

test "each copy of a diagram has wires of its own" with scenarios {
  input = """
    node Spin, Top
    rule Spin >< Top \{ Spin ~ Top }
    node Z, P(a, b)
    diagram a ~ Knot(b) \{ a ~ P(w, P(w, b)) }
    equation spins \{ Spin ~ Top } = \{}
    net(r) \{ r ~ Knot^120(Z) }
    """

  knots = List.filled_by(120, at => "P(w{at + 1}, P(w{at + 1}, ").join("")
  stdout = "net(r) \{\n  r ~ {knots}Z{")".repeat(240)}\n}\n# 0 rewrites\n"
  expect_run("", input, CommandResult { stdout })
}

test "--check says which equations hold, and leaves the net alone" with scenarios {
  input = """
    node Spin, Top
    rule Spin >< Top \{ Spin ~ Top }
    diagram x ~ Double(r) \{ x ~ Copy(y, Add(r, y)) }
    equation commutes(r) \{ S^30000(Z) ~ Mul(r, S^20000(Z)) } = \{ S^20000(Z) ~ Mul(r, S^30000(Z)) }
    equation twice(r) \{ S^5(Z) ~ Double(r) } = \{ r ~ S^4(w), w ~ S^6(Z) }
    equation islands \{ Z ~ Top, x ~ S(Copy(x, Z)) } = \{ a ~ Copy(b, Z), b ~ S(a), Z ~ Add(Top, Z) }
    net \{ Spin ~ Top }
    """

  stdout = """
    commutes holds
    twice holds
    islands holds
    # 1 pair with no rule
    #   1  Z >< Top

    """

  expect_run("--check numbers", input, CommandResult { stdout })
}

test "an equation that fails is followed by both results" with scenarios {
  input = """
    node Spin, Top
    rule Spin >< Top \{ Spin ~ Top }
    equation swap(a, b) \{ S(Z) ~ Add(a, Z), b ~ Z } = \{ a ~ Z, b ~ S(Z) }
    equation spins \{ Spin ~ Top } = \{ Spin ~ Top }
    equation circle(r) \{ r ~ Z, Z ~ Add(x, x) } = \{ r ~ Z }
    equation nothing \{ S^2(Z) ~ Erase } = \{}
    """

  stdout = """
    swap fails
    net(a, b) \{
      a ~ S(Z)
      b ~ Z
    }
    # 2 rewrites
    #   1  Z >< Add
    #   1  S >< Add
    net(a, b) \{
      a ~ Z
      b ~ S(Z)
    }
    # 0 rewrites
    spins is undecided
    circle fails
    net(r) \{
      r ~ Z
      w1 ~ w1
    }
    # 1 rewrite
    #   1  Z >< Add
    net(r) \{
      r ~ Z
    }
    # 0 rewrites
    nothing holds

    """

  expect_run("--check --limit 100 --order oldest numbers", input, CommandResult {
    exit_code: 4,
    stdout,
  })
}

test "the shortcuts that one side takes aren't counted for a later one" with scenarios {
  input = """
    node Fork(l, r)
    rule Fork(l, r) >< Erase \{ l ~ Erase, r ~ Erase }
    rule Fork(l, r) >< Copy(a, b) \{ a ~ Fork(l1, r1), b ~ Fork(l2, r2), l ~ Copy(l1, l2), r ~ Copy(r1, r2) }
    diagram r ~ Twin(x) \{ x ~ Copy(a, b), r ~ Fork(a, b) }
    equation sum(r) \{ S^1000000(Z) ~ Add(r, Z) } = \{ r ~ S^1000000(Z) }
    equation tree \{ Twin^25(Z) ~ Erase } = \{}
    equation wrong(r) \{ S^5000(Z) ~ Add(r, Z) } = \{ r ~ Z, Twin^20(Z) ~ Erase }
    """

  stdout = """
    sum holds
    tree holds
    wrong fails
    net(r) \{
      r ~ S^5000(Z)
    }
    # 5,001 rewrites
    #       1  Z >< Add
    #   5,000  S >< Add
    net(r) \{
      r ~ Z
    }
    # 4,194,281 rewrites
    #   1,048,576  Z >< Erase
    #   1,048,575  Z >< Copy
    #   1,048,575  Fork >< Erase
    #   1,048,555  Fork >< Copy

    """

  expect_run("--check numbers", input, CommandResult { exit_code: 4, stdout })
}

test "the limit applies afresh to each side" with scenarios {
  input = """
    equation exact(r) \{ S^3(Z) ~ Add(r, S^3(Z)) } = \{ S^3(Z) ~ Add(r, S^3(Z)) }
    equation over(r) \{ r ~ S^4(Z) } = \{ S^4(Z) ~ Add(r, Z) }
    equation after(r) \{ S^2(Z) ~ Add(r, S(Z)) } = \{ S(Z) ~ Add(r, S^2(Z)) }
    """

  stdout = """
    exact holds
    over is undecided
    after holds

    """

  expect_run("--check --limit 4 numbers", input, CommandResult { exit_code: 3, stdout })
}

test "an equation is checked under the rules that come after it too" with scenarios {
  input = "node A, B equation e \{ A ~ B } = \{} rule A >< B \{}"
  expect_run("--check", input, CommandResult { stdout: "e holds\n" })
}

test "a side that outgrows the machine is undecided" with scenarios {
  input = """
    equation huge(r) \{ r ~ Z } = \{ S^100000(Z) ~ Mul(r, S^100000(Z)) }
    equation next \{} = \{}
    """

  stdout = "huge is undecided\nnext holds\n"
  expect_run("--check numbers", input, CommandResult { exit_code: 3, stdout })
}

test "--check prints nothing if the input has a mistake or no equation" with scenarios {
  for (input, message) in [
    ("equation e \{} = \{} net \{ Z ~ Z }", "-:1:26: Z isn't declared"),
    ("net \{}", "there's no equation to check"),
  ] {
    expect_run("--check", input, CommandResult { exit_code: 1, stderr: "rewire: {message}\n" })
  }
}

test "--check with --programs is a bad option" with scenarios {
  with_tool(() => {
    result = run_command("--check --programs", input: "equation e \{} = \{}")
    expect result.exit_code == 2 and result.stdout.is_empty()
    expect result.stderr.contains("--check and --programs can't be used together")
  })
}

test "nothing that one side leaves changes a later one's answer, counts or limit" with scenarios {
  input = """
    node Spin, Top
    rule Spin >< Top \{ Spin ~ Top }
    equation spins \{ Spin ~ Top, Z ~ Top, w ~ w } = \{}
    equation stuck \{ Z ~ Z } = \{ Z ~ Z }
    equation wrong(r) \{ S^2(Z) ~ Add(r, Z) } = \{ S(Z) ~ Add(r, Z) }
    equation sum(r) \{ S^2(Z) ~ Add(r, S(Z)) } = \{ S^2(Z) ~ Add(r, S(Z)) }
    """

  stdout = """
    spins is undecided
    stuck holds
    # 1 pair with no rule
    #   1  Z >< Z
    wrong fails
    net(r) \{
      r ~ S^2(Z)
    }
    # 3 rewrites
    #   1  Z >< Add
    #   2  S >< Add
    net(r) \{
      r ~ S(Z)
    }
    # 2 rewrites
    #   1  Z >< Add
    #   1  S >< Add
    sum holds

    """

  expect_run("--check --limit 3 add", input, CommandResult { exit_code: 4, stdout })
}
