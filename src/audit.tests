import sim
import tasks
import ./helpers { kinds, parse_heap }
import ./sharing

fn check_net(text: Str) -> Roots {
  (board, heap) = parse_heap(kinds + text)
  check(board, heap)
}

test "pairs and vicious circles are noticed" {
  expect check_net("net(a, b) \{ a ~ P(S(x), W(x, Z, b)), y ~ y }") == :outside
  expect check_net("net(a) \{ S(a) ~ Z }") == :pairs
  expect check_net("net(a) \{ a ~ S(y), x ~ P(x, y) }") == :circles
}

fn accepts(board: Board, heap: Heap) -> Bool {
  _ = tasks.isolated(() => check(board, heap)) catch _ { return false }
  true
}

// Makes a sound heap, overwrites one cell of its root, and returns whether the check passes.
fn accepts_change(slot: Int, choose: pure fn(Heap, Block) -> Link) -> Bool {
  var (board, heap) = parse_heap(kinds + "net(r) \{ r ~ W(S(x), x, T(Z)) }")
  root = heap.cells[first_outside_cell]
  heap.cells[cell_of(root, slot)] = choose(heap, root)
  accepts(board, heap)
}

test "a loose, shared or stray wire is caught" {
  sim.allow_panics(5)
  expect accepts_change(1, (heap, root) => heap.cells[cell_of(root, 1)])
  expect not accepts_change(3, (heap, root) => heap.cells[cell_of(root, 1)])
  expect not accepts_change(3, (_, _) => 0)
  expect not accepts_change(2, (_, _) => 0)
  expect not accepts_change(2, (_, root) => link_to(cell_of(root, 2)))
  expect not accepts_change(3, (heap, _) => Block(heap.tags.size - 1))
}

// Puts what hangs from an outside connection in a box, and returns the box.
fn share_outside(edit heap: Heap, port: Int) -> Block {
  cell = first_outside_cell + port
  tree = sharing.share(edit heap, heap.cells[cell], sharing.Census {})
  heap.hang(tree, cell)
  tree
}

test "each box has to have as many links as copies" {
  sim.allow_panics(3)
  var (board, heap) = parse_heap(kinds + "net(a, b, c) \{ a ~ S(Z), b ~ T(Z), c ~ Z }")
  first = share_outside(edit heap, 0)
  second = share_outside(edit heap, 1)
  expect accepts(board, heap)
  heap.hang(first, first_outside_cell + 2)
  expect not accepts(board, heap)

  // Now there are as many links as copies in all, but to the wrong box.
  sharing.add_copies(edit heap, second, 1)
  expect not accepts(board, heap)
  heap.hang(second, first_outside_cell + 2)
  expect accepts(board, heap)
  heap.hang(0, first_outside_cell + 2)
  expect not accepts(board, heap)
}

test "a shared tree can't have a wire that leaves it" {
  sim.allow_panics(1)
  var (board, heap) = parse_heap(kinds + "net(a, b) \{ a ~ S(b) }")
  _ = share_outside(edit heap, 0)
  expect not accepts(board, heap)
}

test "a run can't be empty, and a kind with auxiliary ports can't stand as a leaf" {
  sim.allow_panics(2)
  var (board, heap) = parse_heap(kinds + "net(r) \{ r ~ S(Z) }")
  run = heap.cells[first_outside_cell]
  if each(true, false) { heap.set_run_length(run, 0) } else { heap.hang(2, cell_of(run, 1)) }
  expect not accepts(board, heap)
}

test "any change to one wire's end is caught, unless it swaps a leaf for a leaf" {
  sim.allow_panics(1000)
  net = each("r ~ P(Z, P(E, x)), S(x) ~ Q(y, y)", "r ~ T(y), x ~ W(S(x), y, P(Z, E))")
  (board, heap) = parse_heap("{kinds} net(r) \{ {net} }")
  expect accepts(board, heap)

  var cells: List<Int> = [first_outside_cell], links: List<Link> = [0, 1, 2, link_to(0)]
  for node in Block(heap.first_node)..Block(heap.tags.size) {
    arity = board.kinds[heap.kind(node)].arity
    if arity > 0 { links.push(node) }
    for slot in 1..=arity { cells.push(cell_of(node, slot)) }
  }

  links.extend(cells.map(link_to))
  expect cells.size >= 8
  for cell in cells {
    for link in links {
      var changed = copy heap
      changed.cells[cell] = link
      expect accepts(board, changed)
        == (link == heap.cells[cell] or max(link, heap.cells[cell]) < 2)
    }
  }
}

test "a net is too large if it has more ports than 32 bits can number" {
  var (board, heap) = parse_heap(kinds + "net(r) \{ r ~ S(Z) }")
  heap.set_run_length(heap.cells[first_outside_cell], (1 << 31) - 2)
  expect check(board, heap) == :outside
  heap.set_run_length(heap.cells[first_outside_cell], (1 << 31) - 1)
  expect check(board, heap) fails TooLarge {}
}
