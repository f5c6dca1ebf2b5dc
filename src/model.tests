// Compares the program with a plain reducer, on random rules and nets.
import random { Rng }
import ./audit
import ./canonical { canonical }
import ./diagram { Diagram }
import ./drawings { Cell, Drawing, Shape, draw, is_same_diagram, random_shapes, rule_text }
import ./equations
import ./helpers {
  counts_of, diagram_of, expect_same_run, kinds, machine_with, padding, parse, parse_heap,
  parse_net, plain_net,
}
import ./machine { Machine, Order, Schedule }

const max_rewrites = 60

data Rule { left: Shape, right: Shape, body: Drawing }

type Model { rules: List<Rule>, net: Drawing, counts: List<Int>, unused_wire: Int = 1000 }

// Returns a rule, and the positions of its left and right nodes.
fn Model.find_pair(self) -> (Size, Size, Size)? {
  for i, a in @net.cells {
    for j, b in @net.cells {
      if i == j or a.wires[0] != b.wires[0] { continue }
      rule = @rules.find_where(rule => rule.left == a.shape and rule.right == b.shape) else continue
      return (rule, i, j)
    }
  }

  none
}

// Takes the pair out, puts in a copy of the rule's body, and ties the loose ends together.
fn Model.rewrite(edit self, rule: Size, left: Size, right: Size) {
  body = @rules[rule].body
  fresh = @unused_wire
  var loose = @net.cells[left].wires[1..]
    + @net.cells[right].wires[1..]
    + body.outside.map(wire => fresh + wire)
  @net.cells.remove(max(left, right))
  @net.cells.remove(min(left, right))
  for cell in body.cells {
    @net.cells.push(Cell { ..cell, wires: cell.wires.map(wire => fresh + wire) })
  }

  for at in 0..body.outside.size {
    (a, b) = (loose[at], loose[at + body.outside.size])
    if a == b { @net.loops += 1 }
    rename(edit loose, a, b)
    rename(edit @net.outside, a, b)
    for edit cell in @net.cells { rename(edit cell.wires, a, b) }
  }

  @net.loops += body.loops
  @unused_wire += 1000
  @counts[rule] += 1
}

fn rename(edit wires: [Int], from: Int, to: Int) {
  for edit wire in wires {
    if wire == from { wire = to }
  }
}

// Returns false if the net doesn't finish within `max_rewrites`.
fn Model.reduce(edit self) -> Bool {
  for _ in 0..max_rewrites {
    (rule, left, right) = @find_pair() else return true
    @rewrite(rule, left, right)
  }

  @find_pair() is none
}

// Some pairs get no rule.
fn random_rules(edit rng: Rng, shapes: [Shape]) -> List<Rule> {
  var rules = List<Rule>()
  for at, a in shapes {
    for b in shapes[at..] {
      (left, right) = if rng.chance(0.5) { (a, b) } else { (b, a) }
      for _ in 0..rng.below(8) {
        nodes = random_shapes(edit rng, rng.below(4), shapes)
        body = Drawing { ..draw(edit rng, a.arity + b.arity, nodes), loops: Int(rng.chance(0.1)) }
        swapped = Drawing { ..body, outside: body.outside[a.arity..] + body.outside[..a.arity] }
        if a == b and not is_same_diagram(body, swapped) { continue }
        rules.push(Rule { left, right, body })
        break
      }
    }
  }

  rules
}

fn random_model(seed: Int) -> Model {
  var rng = random.new(seed)
  shapes = [Shape.z] + rng.sample(Shape.all[1..], rng.between(1, 4))
  rules = random_rules(edit rng, shapes)
  nodes = random_shapes(edit rng, rng.below(40), shapes)
  Model { rules, net: draw(edit rng, rng.below(3), nodes), counts: List.filled(rules.size, 0) }
}

fn Model.text(self) -> Text {
  kinds + @rules.map(rule => rule_text(rule.left, rule.right, rule.body)).join("") + @net.net_text()
}

// Returns how many rewrites were compared.
fn compare(seed: Int) -> Int {
  var model = random_model(seed)
  (board, heap) = parse_heap(model.text())
  finishes = model.reduce()
  for order in Order.all {
    var machine = machine_with(board, heap, Schedule { order, seed, limit: max_rewrites })
    expect machine.reduce() == finishes
    if finishes {
      expect counts_of(board, machine) == model.counts.map(count => i128(count))
      expect canonical(diagram_of(board, machine.heap))
        == canonical(parse_net(model.net.net_text()))
    }
  }

  if finishes { model.counts.sum() } else { 0 }
}

test "every order gives the plain reducer's net and counts" (seed: u32) { _ = compare(seed) }

test "the random nets do enough rewriting to be worth comparing" {
  rewrites = List.filled_by(300, compare)
  expect rewrites.count(count => count >= 5) >= 50
}

test "after each rewrite, every port has exactly one wire" (seed: u32, order: Order) {
  (board, heap) = parse_heap(random_model(seed).text())
  var machine = machine_with(board, heap, Schedule { order, seed, limit: 1 })
  for _ in 0..max_rewrites {
    is_finished = machine.reduce()
    _ = audit.check(board, machine.heap)
    peers = diagram_of(board, machine.heap).peers
    for port, peer in peers { expect peer != port and peers[peer] == port }
    if is_finished { break }
  }
}

test "a run stops at the limit just where the plain machine's does" (seed: u32, order: Order) {
  text = padding([0, 0, 250, 254][seed % 4]) + random_model(seed).text()
  (board, heap) = parse_heap(text)
  diagram = plain_net(text).diagram
  for limit in [0, 1, 2, 5, 20, 200] {
    expect_same_run(board, heap, diagram, Schedule { order, seed, limit })
  }
}

// Returns what the plain reducer makes of the net, if it finishes.
fn Model.final_net(self) -> Diagram? {
  var model = copy self
  if model.reduce() { canonical(parse_net(model.net.net_text())) } else { none }
}

// Sets a net equal to itself a few rewrites later, perhaps with two wires exchanged. Returns the
// exit code.
fn compare_equation(seed: Int) -> u8 {
  model = random_model(seed)
  var rng = random.new(seed), later = copy model
  for _ in 0..rng.below(10) {
    if later.find_pair() is some((rule, left, right)) { later.rewrite(rule, left, right) }
  }

  edit cells = later.net.cells
  if cells.size >= 2 and rng.chance(0.5) {
    cells.edit_two(0, 1, (a, b) => swap(edit a.wires[0], edit b.wires[0]))
  }

  rng.shuffle(edit cells)
  other = later.net
  expected: u8 = match (model.final_net(), later.final_net()) {
    (some(left), some(right)) => if left == right { 0 } else { 4 }
    else => 3
  }

  names = List.filled_by(other.outside.size, at => "o{at}").join(", ")
  board = parse("{model.text()} equation e({names}) {model.net.body_text()} = {other.body_text()}")
  equation = board.equations["e"]
  var schedules = Order.all.map(order => Schedule { order, seed, limit: max_rewrites })
  if expected != 3 { schedules.push(Schedule {}) }
  for schedule in schedules {
    var machine = Machine(board, schedule)
    verdict = equations.decide(board, edit machine, equation.left, equation.right)
    expect verdict.exit_code() == expected
  }

  expected
}

test "an equation holds just when the plain reducer gives one net, in any order" (seed: u32) {
  _ = compare_equation(seed)
}

test "the random equations get every answer" {
  codes = List.filled_by(100, compare_equation)
  for code in [0, 3, 4] { expect codes.count(each => each == code) >= 5 }
}
