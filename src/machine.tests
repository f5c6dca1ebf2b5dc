import ./canonical { canonical }
import ./helpers {
  counts_of, diagram_of, kinds, leave_room, machine_with, padding, parse_heap, parse_net,
}

fn reduces_to(text: Str, expected: Str) -> Bool {
  (board, heap) = parse_heap(kinds + text)
  var machine = machine_with(board, heap)
  expect machine.reduce()
  canonical(diagram_of(board, machine.heap)) == canonical(parse_net(expected))
}

test "a rule applies whichever way round its pair is" {
  rule = "rule S(a) >< P(b, c) \{ a ~ Q(c, b) }"
  for pair in ["S(x) ~ P(y, z)", "P(y, z) ~ S(x)"] {
    expect reduces_to("{rule} net(x, y, z) \{ {pair} }", "net(x, y, z) \{ x ~ Q(z, y) }")
  }
}

test "a pair can have wires between its own ports" {
  annihilate = "rule P(a, b) >< P(c, d) \{ a ~ c, b ~ d }"
  expect reduces_to("{annihilate} net \{ P(x, y) ~ P(x, y) }", "net \{ x ~ x, y ~ y }")
  expect reduces_to("{annihilate} net \{ P(x, y) ~ P(y, x) }", "net \{ x ~ x }")
  expect reduces_to("{annihilate} net \{ P(x, x) ~ P(Z, E) }", "net \{ Z ~ E }")

  turn = "rule Z >< W(a, b, c) \{ E ~ W(b, c, a) }"
  expect reduces_to("{turn} net(r) \{ Z ~ W(x, x, r) }", "net(r) \{ E ~ W(x, r, x) }")
}

test "a long run of a small net makes no new blocks" {
  (board, heap) = parse_heap(
    kinds + """
      rule S(n) >< T(r) \{ n ~ T(r), E ~ Z }
      rule E >< Z \{}
      net(r) \{ S^1000(Z) ~ T(r) }
      """
  )

  var machine = machine_with(board, heap)
  leave_room(edit machine.heap, 2)
  expect machine.reduce()
  expect counts_of(board, machine) == [1000, 1000]
}

const combinators: [u8] = embed "../examples/combinators.net"

test "a small net that runs forever stays small" {
  (board, heap) = parse_heap(combinators.utf8_lossy())
  var machine = machine_with(board, heap, Schedule { order: :oldest, limit: 100_000 })
  leave_room(edit machine.heap, 20)
  expect not machine.reduce()
}

test "a net that outgrows the heap fails" {
  (board, heap) = parse_heap(kinds + "rule Z >< T(r) \{ r ~ S(x), Z ~ T(x) } net(r) \{ Z ~ T(r) }")
  var machine = machine_with(board, heap)
  leave_room(edit machine.heap, 100)
  expect machine.reduce() fails Full {}
}

test "kinds on both sides of the table's edge have their rules" {
  var text = "node Go(r)\n"
  for n in 0..300 { text.add("node K{n}\n") }
  for n in 0..298 { text.add("rule K{n} >< Go(r) \{ K{n + 1} ~ Go(r) }\n") }
  (board, heap) = parse_heap(text + "net(r) \{ Go(r) ~ K0 }")
  var machine = machine_with(board, heap)
  expect machine.reduce()
  expect counts_of(board, machine) == List.filled(298, i128(1))
}

// Returns how many times each of two rules is used by a net's first rewrite.
fn first_rewrite(schedule: Schedule) -> List<i128> {
  (board, heap) = parse_heap(kinds + "rule Z >< Z \{} rule E >< E \{} net \{ Z ~ Z, E ~ E }")
  var machine = machine_with(board, heap, Schedule { ..schedule, limit: 1 })
  expect not machine.reduce()
  counts_of(board, machine)
}

test "the order decides which pair is first" {
  expect first_rewrite(Schedule { order: :oldest }) == [1, 0]
  expect first_rewrite(Schedule { order: :newest }) == [0, 1]
  expect Set.of(List.filled_by(20, seed => first_rewrite(Schedule { order: :random, seed }))).size
    == 2
}

test "more pairs of rare kinds meet than the machine remembers" {
  var text = padding(254), net = "", expected = List<i128>()
  for a in 0..50 { text.add("node A{a}, B{a}\n") }
  for a in 0..50 {
    for b in 0..50 {
      times = (a + b) % 3 + 1
      net.add("A{a} ~ B{b}\n".repeat(times))
      if (a * b) % 7 == 1 { continue }
      text.add("rule A{a} >< B{b} \{}\n")
      expected.push(times)
    }
  }

  (board, heap) = parse_heap("{text} net \{ {net} }")
  var machine = machine_with(board, heap, Schedule { order: :random })
  expect machine.reduce()
  expect counts_of(board, machine) == expected
}
