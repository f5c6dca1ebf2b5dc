// Compares the machine's shortcuts with the plain machine, on rules that are made to have them.
import random { Rng }
import ./drawings { Shape, draw, node_text, random_shapes, rule_text }
import ./helpers {
  counts_of, diagram_of, expect_same_result, expect_same_run, expect_same_stuck_pairs, kinds,
  leave_room, machine_with, padding, parse_heap, plain_net, scattered_kinds,
}
import ./machine { Order, Schedule }
import ./plain_machine { PlainMachine }

// Returns how many rewrites were compared, which is 0 if the net takes too long.
fn compare(text: Str, declarations: Str = kinds) -> i128 {
  (board, heap) = parse_heap(declarations + text)
  var plain = PlainMachine(board, plain_net(declarations + text).diagram)
  if not plain.reduce(Schedule { limit: 1500 }) { return 0 }

  // A net this small would finish in the pause after its first search for a cycle.
  for has_pauses in [true, false] {
    var machine = machine_with(board, heap)
    if not has_pauses { machine.cycles.search_steps = 0 }
    expect machine.reduce()
    expect_same_result(board, machine, plain)
  }

  var rewrites: i128 = 0
  for count in plain.counts { rewrites += count }
  rewrites
}

fn pick<T: Copy>(edit rng: Rng, choices: [T]) -> T { choices[rng.below(choices.size)] }

fn names(prefix: Str, count: Size) -> List<Text> { List.filled_by(count, at => "{prefix}{at}") }

// A rule that moves an agent on, usually to the chain's next node, and may add to its other ports.
fn stepping_rule(edit rng: Rng, chain: Shape, agent: Shape) -> Text {
  var ports = ["next"] + names("a", agent.arity), body = ""
  if rng.chance(0.3) { rng.shuffle(edit ports) }
  for at, edit port in ports[1..] {
    nodes = "{pick(edit rng, ["S", "S", "T"])}^{rng.between(1, 2)}"
    match rng.below(8) {
      0 => port = "{nodes}({port})"
      1 | 2 => {
        body.add("{port} ~ {nodes}(b{at}), ")
        port = "b{at}"
      }
      3 => {
        body.add("{port} ~ E, ")
        port = "Z"
      }
      else => {}
    }
  }

  heir = pick(edit rng, Shape.all.filter(shape => shape.arity == agent.arity and shape != :s))
  body.add("{ports[0]} ~ {node_text(if rng.chance(0.6) { agent } else { heir }, ports[1..])}")
  if rng.chance(0.1) {
    body.add(pick(edit rng, [", x ~ x", ", x ~ S(x)", ", Z ~ E", ", Z ~ Z"]))
  }

  "rule {chain.label}(next) >< {node_text(agent, names("a", agent.arity))} \{ {body} }\n"
}

fn any_rule(edit rng: Rng, left: Shape, right: Shape) -> Text {
  nodes = random_shapes(edit rng, rng.below(3), [:z, :e, :s, :p])
  rule_text(left, right, draw(edit rng, left.arity + right.arity, nodes))
}

// A random net, in which most wires have a chain on them, and some end at a leaf.
fn net_of_chains(edit rng: Rng, shapes: [Shape]) -> Text {
  nodes = random_shapes(edit rng, rng.between(1, 8), shapes)
  drawing = draw(edit rng, rng.below(3), nodes)
  var text = "net({names("o", drawing.outside.size).join(", ")}) \{\n"
  for at, wire in drawing.outside { text.add("o{at} ~ x{wire}\n") }
  for cell in drawing.cells {
    ports = cell.wires.map(wire => {
      if rng.chance(0.3) { return "x{wire}" }
      "{pick(edit rng, ["S", "S", "S", "T"])}^{rng.between(1, 12)}(x{wire})"
    })

    text.add("{ports[0]} ~ {node_text(cell.shape, ports[1..])}\n")
  }

  text + "}\n"
}

fn random_chains(seed: Int) -> Text {
  var rng = random.new(seed), text = "rule Z >< E \{}\n"
  for agent in [Shape.e, :t, :p, :q, :w] {
    text.add(stepping_rule(edit rng, :s, agent))
    if agent != :t and rng.chance(0.5) { text.add(stepping_rule(edit rng, :t, agent)) }
    if agent != :e and rng.chance(0.5) { text.add(any_rule(edit rng, :z, agent)) }
  }

  text + net_of_chains(edit rng, [:z, :z, :z, :e, :t, :p, :q, :w])
}

test "shortcuts along chains give the plain machine's net and counts" (seed: u32) {
  _ = compare(random_chains(seed))
}

test "the random chains do enough rewriting to be worth comparing" {
  expect List.filled_by(200, seed => compare(random_chains(seed))).count(count => count >= 10)
    >= 100
}

// Each net here would take a plain machine over 100 million rewrites.
test "each sort of cycle is repeated along a whole run at once, whatever its kinds" (seed: u32) {
  declarations = each(kinds, scattered_kinds(seed))
  for (rules, start, rewrites) in [
    ("rule S(x) >< P(r, y) \{ r ~ S(n), x ~ P(n, y) }", "P(a, b)", 1),
    ("rule S(x) >< P(r, y) \{ x ~ P(r, T^2(y)) }", "P(a, b)", 1),
    ("rule S(x) >< P(r, y) \{ x ~ Q(y, r) } rule S(x) >< Q(r, y) \{ x ~ P(y, r) }", "P(a, b)", 1),
    ("rule S(x) >< W(r, s, y) \{ y ~ E, x ~ W(r, s, Z) } rule Z >< E \{}", "W(a, b, Z)", 2),
    (
      "rule S(x) >< P(r, y) \{ y ~ Q(r, x) } rule T(y) >< Q(r, x) \{ x ~ P(r, y) }",
      "P(a, T^1000000001(b))",
      2,
    ),
  ] {
    (board, heap) = parse_heap("{declarations} {rules} net(a, b) \{ S(Z) ~ {start} }")
    var machine = machine_with(board, heap), total: i128 = 0
    machine.heap.capacity = 100_000
    machine.heap.set_run_length(machine.heap.pairs[0].a, 1_000_000_000)
    expect machine.reduce()
    for count in counts_of(board, machine) { total += count }
    expect total == rewrites * 1_000_000_000
  }
}

// What a cycle may find on an agent's port: each leaf, each kind of chain, chains that are too
// short or change kind, a wider node and a wire.
const feeds: List<Text> = [
  "Z", "E", "S^5(Z)", "T^5(Z)", "S(E)", "S^2(T^3(Z))", "S^9(E)", "P(Z, Z)", "S^3(c)", "c",
]

// Has two P's pass along chains, so that the second meets the cycle that the first one found.
fn compare_every_two_feeds(rules: Str) {
  declarations = padding(each(0, 254)) + kinds
  for first in feeds {
    for second in feeds {
      pairs = "S^5(Z) ~ P(a, {first}), S^5(Z) ~ P(b, {second.replace("c", "d")})"
      outside = ["a", "b", "c", "d"].filter(name => pairs.contains(name))
      expect compare("{rules} net({outside.join(", ")}) \{ {pairs} }", declarations) > 0
    }
  }
}

test "a cycle that needs a leaf isn't repeated with anything else there" {
  rules = """
    rule S(x) >< P(r, y) \{ y ~ Erase, x ~ P(r, Z) }
    rule Z >< Erase \{}
    rule E >< Erase \{}
    """
  compare_every_two_feeds("node Erase {rules}")
}

test "a cycle that uses up a second chain isn't repeated with anything else there" {
  rules = "rule S(x) >< P(r, y) \{ y ~ Q(r, x) } rule S(y) >< Q(r, x) \{ x ~ P(r, y) }"
  compare_every_two_feeds(rules)
  compare_every_two_feeds("{rules} rule T(y) >< Q(r, x) \{ x ~ P(r, y) }")
  compare_every_two_feeds(rules.replace("S(y)", "T(y)"))
}

test "a pass can use up two nodes of the second chain" {
  compare_every_two_feeds("""
    node R(r, x)
    rule S(x) >< P(r, y) \{ y ~ Q(r, x) }
    rule S(y) >< Q(r, x) \{ y ~ R(r, x) }
    rule S(y) >< R(r, x) \{ x ~ P(r, y) }
    """)
}

// The rule by which an agent erases or copies a node. Now and then it has two wires swapped, so
// that it only looks like one.
fn sweeping_rule(edit rng: Rng, agent: Shape, other: Shape) -> Text {
  ports = names("a", other.arity)
  var firsts = names("p", other.arity), seconds = names("q", other.arity)
  var body = ""
  for at, port in ports {
    body.add("{port} ~ {node_text(agent, [firsts[at], seconds[at]][..agent.arity])}, ")
  }

  if agent.arity == 2 {
    if agent != other and other.arity > 0 and rng.chance(0.1) {
      swap(edit firsts[0], edit seconds[0])
    }

    body.add("x ~ {node_text(other, firsts)}, y ~ {node_text(other, seconds)}")
  }

  var pair = [
    node_text(agent, ["x", "y"].map(name => copy name)[..agent.arity]),
    node_text(other, ports),
  ]
  rng.shuffle(edit pair)
  "rule {pair[0]} >< {pair[1]} \{ {body} }\n"
}

// Writes a term with about `size` nodes, and adds the name of each wire that it leaves open.
fn any_term(edit rng: Rng, shapes: [Shape], size: Int, edit wires: List<Text>) -> Text {
  if size <= 1 {
    if not rng.chance(0.04) { return pick(edit rng, ["Z", "Z", "E", "S(Z)", "S^3(Z)"]) }
    wires.push("w{wires.size}")
    return "w{wires.size - 1}"
  }

  shape = pick(edit rng, shapes)
  var ports = List<Text>()
  for _ in 0..shape.arity {
    ports.push(any_term(edit rng, shapes, (size - 1) / shape.arity, edit wires))
  }

  node_text(shape, ports)
}

// Trees of data meet trees of copiers, whose leaves may erase, keep, open or nest the copies.
fn random_sweeps(seed: Int) -> Text {
  var rng = random.new(seed)
  var text = "rule E >< E \{}\nrule T(r) >< W(a, b, c) \{ b ~ T(r), a ~ E, c ~ E }\n"
  for (agent, others) in [(Shape.e, [Shape.z, :s, :p, :q, :w]), (:p, [:z, :s, :p, :q, :w])] {
    for other in others {
      if rng.chance(0.93) { text.add(sweeping_rule(edit rng, agent, other)) }
    }
  }

  var wires = List<Text>(), body = ""
  for _ in 0..rng.between(1, 3) {
    tree = any_term(edit rng, [:s, :q, :q, :w], rng.between(5, 40), edit wires)
    var first = "x{wires.size}", second = "y{wires.size}"
    wires.extend([first, second])
    match rng.below(4) {
      0 => first = "T({first})"
      1 => first = "P(E, {first})"
      2 => {
        // The two copies go into one tree, which is copied in turn.
        inner = "i{wires.size}"
        body.add("W(Q({inner}, S(Z)), {inner}', Q(Q(Z, E), Z)) ~ P({first}, P(E, {second})), ")
        (first, second) = (inner, "{inner}'")
      }
      else => second = "P({second}, {any_term(edit rng, [:p], rng.below(9), edit wires)})"
    }

    body.add("{tree} ~ P({first}, {second}), ")
  }

  // The loose wires are joined to each other, or go to the outside.
  rng.shuffle(edit wires)
  while wires.size >= 2 and rng.chance(0.5) { body.add("{wires.remove(0)} ~ {wires.remove(0)}, ") }

  text + "net({wires.join(", ")}) \{ {body} }"
}

test "sweeps give the plain machine's net and counts" (seed: u32) {
  _ = compare(random_sweeps(seed))
}

test "the random sweeps share enough trees to be worth comparing" {
  var shared = 0
  for seed in 0..100 {
    (board, heap) = parse_heap(kinds + random_sweeps(seed))
    if compare(random_sweeps(seed)) == 0 { continue }
    var machine = machine_with(board, heap)
    expect machine.reduce()
    shared += Int(machine.heap.censuses.size > 0)
  }

  expect shared >= 20
}

test "shortcuts are right when some of the kinds are rare" {
  // Each count puts the table's edge before another of the usual kinds.
  declarations = padding(each(247..255)) + kinds
  for seed in 0..12 {
    _ = compare(random_chains(seed), declarations)
    _ = compare(random_sweeps(seed), declarations)
  }
}

test "shortcuts are right wherever their kinds are declared" (seed: u32) {
  _ = compare(random_chains(seed), scattered_kinds(seed))
  _ = compare(random_sweeps(seed), scattered_kinds(seed))
}

test "a chain or a tree can have rare kinds in it, which all have one tag" {
  rules = """
    node A(n), B(n), Leaf
    rule S(x) >< E \{ x ~ E }
    rule A(x) >< E \{ x ~ E }
    rule B(x) >< E \{ x ~ E }
    rule Z >< E \{}
    rule Leaf >< E \{}
    rule Q(a, b) >< E \{ a ~ E, b ~ E }
    """
  var tree = each("Leaf", "A^3(B^2(Z))", "S^3(A^2(B(Z)))")
  for _ in 0..3 { tree = "Q({tree}, {tree})" }
  expect compare("{rules} net \{ {tree} ~ E }", kinds + padding(each(243..247))) > 0
}

test "a pair with no rule is reported by its kinds, even while one of them is in a box" {
  list = "{"Q(S(Z), ".repeat(30)}Z{")".repeat(30)}"
  rule = "rule {each("Q(x, xs) >< T(y)", "T(y) >< Q(x, xs)")} \{ x ~ y, xs ~ T(E) }"
  (board, heap) = parse_heap("{kinds} {rule} net \{ {list} ~ T(E) }")
  for order in Order.all {
    var machine = machine_with(board, heap, Schedule { order, limit: 10 })
    expect not machine.reduce()
    expect_same_stuck_pairs(board, machine.heap, diagram_of(board, machine.heap))
  }
}

// The rules by which E erases and P copies a tree of Q and Z, each without its closing brace.
const true_sweeps: List<Text> = [
  "rule Z >< E \{",
  "rule E >< Q(a, b) \{ a ~ E, b ~ E",
  "rule Z >< P(x, y) \{ x ~ Z, y ~ Z",
  "rule P(x, y) >< Q(a, b) \{ x ~ Q(p, q), y ~ Q(r, s), a ~ P(p, r), b ~ P(q, s)",
]

// Has both agents meet a closed tree of 15 nodes, with one of those rules replaced.
fn compare_with_rule(at: Size, rule: Str) {
  var rules = copy true_sweeps, tree = "Z"
  rules[at] = rule
  for _ in 0..3 { tree = "Q({tree}, {tree})" }
  net = "net(a, b) \{ {tree} ~ E, {tree} ~ P(a, b) }"
  expect compare("node Nil, R(a, b) {rules.join(" }\n")} }\n{net}") > 0
}

test "a rule that erases or copies, and leaves something else too, isn't taken for a sweep" {
  for at, rule in true_sweeps {
    for extra in ["", "l ~ l", "Nil ~ Nil", "l ~ S(l)", "Z ~ Nil", "E ~ E"] {
      compare_with_rule(at, "{rule} {extra}")
    }
  }
}

test "a rule with one wrong node or wire isn't taken for a sweep" {
  for (at, right, wrong) in [
    (1, "a ~ E", "a ~ Nil"),
    (1, "b ~ E", "b ~ Nil"),
    (1, "a ~ E, b ~ E", "a ~ b, E ~ E"),
    (2, "x ~ Z", "x ~ Nil"),
    (2, "y ~ Z", "y ~ Nil"),
    (2, "x ~ Z, y ~ Z", "x ~ y, Z ~ Z"),
    (3, "x ~ Q", "x ~ R"),
    (3, "y ~ Q", "y ~ R"),
    (3, "a ~ P", "a ~ R"),
    (3, "b ~ P", "b ~ R"),
    (3, "Q(p, q)", "Q(q, p)"),
    (3, "Q(r, s)", "Q(s, r)"),
    (3, "x ~ Q(p, q)", "p ~ Q(x, q)"),
    (3, "y ~ Q(r, s)", "s ~ Q(r, y)"),
  ] {
    expect true_sweeps[at].contains(right)
    compare_with_rule(at, true_sweeps[at].replace(right, wrong))
  }
}

test "a list whose items are shared is reduced as a plain one is" (seed: u32, order: Order) {
  var rng = random.new(seed), rules = "rule Z >< T(r) \{ r ~ E } rule S(x) >< T(r) \{ x ~ T(r) }\n"
  rules.add("rule Q(x, xs) >< T(r) \{ r ~ W(y, Z, ys), x ~ T(y), xs ~ T(ys) }\n")
  for agent in [Shape.e, :p] {
    for other in [Shape.z, :s, :q] { rules.add(sweeping_rule(edit rng, agent, other)) }
  }

  items = List.filled_by(30, _ => "Q({pick(edit rng, ["Z", "S(Z)", "S^3(Z)"])}, ")
  agent = pick(edit rng, ["P(a, T(b))", "T(P(a, b))", "P(E, P(a, b))"])
  text = "{rules} net(a, b) \{ {items.join("")}Z{")".repeat(30)} ~ {agent} }"
  expect compare(text) > 0

  // A limit leaves some items in their boxes, and some pairs waiting to open one.
  (board, heap) = parse_heap(kinds + text)
  expect heap.censuses.size > 0
  schedule = Schedule { order, seed, limit: rng.below(100) }
  expect_same_run(board, heap, plain_net(kinds + text).diagram, schedule)
}

test "a chain can be longer than one run holds" {
  (board, heap) = parse_heap(
    kinds + """
      rule S(x) >< P(r, y) \{ r ~ S^5(n), x ~ P(n, y) }
      rule Z >< P(r, y) \{ r ~ y }
      rule S(x) >< E \{ x ~ E }
      rule Z >< E \{}
      net \{ S^2000000000(Z) ~ P(P(E, Z), Z) }
      """
  )

  var machine = machine_with(board, heap)
  expect machine.reduce()
  expect counts_of(board, machine) == [12_000_000_000, 2, 50_000_000_000, 1]
  expect machine.heap.used == 0
}

test "a list with an open end isn't surveyed again at every node" {
  var rng = random.new(0), rules = ""
  for other in [Shape.z, :q] { rules.add(sweeping_rule(edit rng, :e, other)) }
  list = "{"Q(Z, ".repeat(100_000)}r{")".repeat(100_000)}"
  (board, heap) = parse_heap("{kinds} {rules} net(r) \{ E ~ {list} }")
  var machine = machine_with(board, heap)
  expect machine.reduce()
  expect counts_of(board, machine) == [100_000, 100_000]
}

test "trees of any kinds are shared, even beside a long list with an open end" (seed: u32) {
  declarations = each(kinds, scattered_kinds(seed))
  var rng = random.new(0), rules = ""
  for other in [Shape.z, :q] { rules.add(sweeping_rule(edit rng, :e, other)) }
  for rule in true_sweeps[2..] { rules.add("{rule} }\n") }
  rules.add(
    "diagram r ~ Twin(x) \{ x ~ P(a, b), r ~ Q(a, b) } diagram r ~ Item(x) \{ r ~ Q(Z, x) }"
  )
  (list, tree) = ("Item^10000(r) ~ E", "Twin^30(Z) ~ E")
  (board, heap) =
    parse_heap("{declarations} {rules} net(r) \{ {each("{list}, {tree}", "{tree}, {list}")} }")
  var machine = machine_with(board, heap)
  machine.heap.capacity = 100_000
  expect machine.reduce()
  expect counts_of(board, machine)[0] == 10_000 + (1 << 30)
}

test "a machine that's loaded again does just what a new one does" (seed: u32) {
  text = if seed % 2 == 0 { random_chains(seed) } else { random_sweeps(seed) }
  if compare(text) == 0 { return }
  (board, heap) = parse_heap(kinds + text)
  var fresh = machine_with(board, heap), used = machine_with(board, heap)
  expect fresh.reduce()

  // The last net may have finished, or outgrown the heap partway through a rewrite.
  if seed % 4 >= 2 { leave_room(edit used.heap, 3) }
  _ = used.reduce() catch _ { false }
  used.load(heap)
  expect used.reduce()
  expect counts_of(board, used) == counts_of(board, fresh)

  // The heaps are only laid out alike if both took the same shortcuts.
  expect used.heap == fresh.heap
}
