// Checks the rules in examples/ against ordinary arithmetic and lists.
import ./chains
import ./helpers { machine_with, parse_heap }
import ./machine { Order, Schedule }
import ./printer
import ./transfer

const arithmetic: [u8] = embed "../examples/arithmetic.rules"
const lists: [u8] = embed "../examples/lists.rules"

// Returns the final net of a body whose one outside connection is r.
fn result_of(body: Str, order: Order = :newest) -> Text {
  rules = concat([arithmetic, lists]).utf8_lossy()
  (board, heap) = parse_heap("{rules} net(r) \{ {body} }")
  var machine = machine_with(board, heap, Schedule { order }), text = ""
  expect machine.reduce()
  form = chains.fold(transfer.read_back(board, machine.heap)).numbered()
  printer.write_net(board, ["r"], form, piece => text.add(piece))
  text
}

type Small = Int where 0 <= it <= 9

fn number(n: Int) -> Text {
  if n == 0 { "Z" } else if n == 1 { "S(Z)" } else { "S^{n}(Z)" }
}

fn list(items: [Small]) -> Text {
  items.map(item => "Cons({number(item)}, ").join("") + "Nil" + ")".repeat(items.size)
}

fn only(term: Str) -> Text { "net(r) \{\n  r ~ {term}\n}\n" }

test "sums and products" (x: Small, y: Small, order: Order) {
  expect result_of("{number(x)} ~ Add(r, {number(y)})", order) == only(number(x + y))
  expect result_of("{number(x)} ~ Mul(r, {number(y)})", order) == only(number(x * y))
}

test "the Ackermann function" {
  y = each(0..4)
  for x, answer in [y + 1, y + 2, 2 * y + 3, (8 << y) - 3] {
    expect result_of("{number(x)} ~ Ack(r, {number(y)})") == only(number(answer))
  }
}

test "lists" (xs: List<Small>, ys: List<Small>, order: Order) {
  expect result_of("{list(xs)} ~ Append(r, {list(ys)})", order) == only(list(xs + ys))
  expect result_of("{list(xs)} ~ Reverse(r, Nil)", order) == only(list(xs.reversed()))
  expect result_of("{list(xs)} ~ Sum(r)", order) == only(number(xs.sum()))
  expect result_of("{list(xs)} ~ Sort(r)", order) == only(list(xs.sorted()))
}
