import sim
import tasks
import ./helpers { kinds, parse_heap }
import ./transfer

fn check_net(text: Str) -> Roots {
  (board, heap) = parse_heap(kinds + text)
  check(board, heap)
}

test "pairs and vicious circles are noticed" {
  expect check_net("net(a, b) \{ a ~ P(S(x), W(x, Z, b)), y ~ y }") == :outside
  expect check_net("net(a) \{ S(a) ~ Z }") == :pairs
  expect check_net("net(a) \{ a ~ S(y), x ~ P(x, y) }") == :circles
}

// Makes a sound heap, overwrites one cell of its root, and returns whether the check passes.
fn accepts_change(slot: Int, choose: pure fn(Heap, Block) -> Link) -> Bool {
  var (board, heap) = parse_heap(kinds + "net(r) \{ r ~ W(S(x), x, T(Z)) }")
  root = heap.cells[first_outside_cell]
  heap.cells[cell_of(root, slot)] = choose(heap, root)
  tasks.isolated(() => {
    if check(board, heap) == :circles { _ = transfer.read_back(board, heap) }
  }) catch _ {
    return false
  }

  true
}

test "a loose, shared or stray wire is caught" {
  sim.allow_panics(5)
  expect accepts_change(1, (heap, root) => heap.cells[cell_of(root, 1)])
  expect not accepts_change(3, (heap, root) => heap.cells[cell_of(root, 1)])
  expect not accepts_change(3, (_, _) => 0)
  expect not accepts_change(2, (_, _) => 0)
  expect not accepts_change(2, (_, root) => link_to(cell_of(root, 2)))
  expect not accepts_change(3, (heap, _) => Block(heap.tags.size - 1))
}

test "a net is too large if it has more ports than 32 bits can number" {
  var (board, heap) = parse_heap(kinds + "net(r) \{ r ~ S(Z) }")
  heap.set_run_length(heap.cells[first_outside_cell], (1 << 31) - 2)
  expect check(board, heap) == :outside
  heap.set_run_length(heap.cells[first_outside_cell], (1 << 31) - 1)
  expect check(board, heap) fails TooLarge {}
}
