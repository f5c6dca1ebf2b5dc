import random
import ./code
import ./drawings { Drawing, Shape, draw, random_shapes, rule_text }
import ./helpers { kinds, padding, parse }

fn program_of(board: Board, sides: [Register; 2], with_shortcuts: Bool) -> Program {
  code.encode(board, 0, wiring.compile(board, board.rules[0]), sides, with_shortcuts)
}

fn random_rule(seed: u32, a: Shape, b: Shape) -> Text {
  var rng = random.new(seed)
  shapes = random_shapes(edit rng, rng.below(6), Shape.all)
  rule_text(a, b, Drawing { ..draw(edit rng, a.arity + b.arity, shapes), loops: rng.below(2) })
}

test "every rule's instructions are accepted" (seed: u32, a: Shape, b: Shape) {
  if a == b { return }
  board = parse(padding([0, 0, 250, 254][seed % 4]) + kinds + random_rule(seed, a, b))
  for sides in [[Register(0), 1], [1, 0]] {
    for with_shortcuts in [false, true] {
      expect is_right(board, board.rules[0], program_of(board, sides, with_shortcuts))
    }
  }
}

test "no instruction can be left out or repeated" (seed: u32, a: Shape, b: Shape) {
  if a == b { return }
  board = parse(kinds + random_rule(seed, a, b))
  program = program_of(board, [0, 1], false)
  for at, instruction in program.instructions {
    var shorter = copy program, longer = copy program
    shorter.instructions.remove(at)
    longer.instructions.insert(at, instruction)
    expect not is_right(board, board.rules[0], shorter)
    expect is_right(board, board.rules[0], longer) == (instruction is :label(_, _) | :start_run(_))
  }
}

test "one rule's instructions aren't accepted for another" {
  bodies = [
    "r ~ S(n), x ~ P(n, y)",
    "r ~ T(n), x ~ P(n, y)",
    "r ~ S(n), x ~ P(y, n)",
    "r ~ S(n), x ~ P(n, y), l ~ l",
    "r ~ S(n), x ~ P(n, y), Z ~ Z",
    "r ~ S(n), x ~ P(n, y), Z ~ E",
    "x ~ S(n), r ~ P(n, y)",
    "r ~ y, x ~ Z",
    "r ~ y, x ~ E",
    "r ~ x, y ~ Z",
  ]

  boards = bodies.map(body => parse("{kinds} rule S(x) >< P(r, y) \{ {body} }"))
  for i, board in boards {
    for j, other in boards {
      expect is_right(board, board.rules[0], program_of(other, [0, 1], false)) == (i == j)
    }
  }
}

test "a run can't be peeled late, nor a node freed early" {
  board = parse(kinds + "rule S(x) >< P(r, y) \{ r ~ y, x ~ Z }")
  program = program_of(board, [0, 1], false)
  for at, instruction in program.instructions {
    if instruction is not :peel(_) | :free(_, _) { continue }
    var changed = copy program
    changed.instructions.remove(at)
    changed.instructions.insert(2, instruction)
    expect not is_right(board, board.rules[0], changed)
  }
}
