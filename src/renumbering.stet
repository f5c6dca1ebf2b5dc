// The machine is quickest on the first kinds (see blocks.stet), and those may be ones that a run
// never uses. So the kinds that it can come to are moved ahead of the rest. They keep their own
// order, which is all that the output depends on, and none of them gets a higher number.
import ./blocks {
  Block, Link, blocks_for, cell_of, is_main, is_shared_leaf, leads_to_shared_leaf, quick_kinds,
}
import ./board { Board }
import ./diagram { Kind }
import ./heap { Heap, Pair, first_outside_cell }
import ./sharing { is_box }

// Returns each kind's new number, or none if that would gain nothing. It goes by the board's net
// and equations, so the board should only have those that are to be reduced.
pub fn new_numbers(board: Board) -> List<Kind>? {
  if board.kinds.size <= quick_kinds { return none }
  is_reachable = reachable_kinds(board)
  order = List.filled_by(board.kinds.size, at => Kind(at)).sorted_by(kind => not is_reachable[kind])
  if order[..quick_kinds].all(kind => kind < quick_kinds) { return none }

  var numbers = List.filled(order.size, Kind(0))
  for number, kind in order { numbers[kind] = Kind(number) }
  numbers
}

// By kind, whether it's in a net, or in the body of a rule whose pair is of reachable kinds.
fn reachable_kinds(board: Board) -> List<Bool> {
  var rules_by_kind = List.filled(board.kinds.size, List<u32>())
  for at, rule in board.rules {
    rules_by_kind[rule.left].push(u32(at))
    rules_by_kind[rule.right].push(u32(at))
  }

  var is_reachable = List.filled(board.kinds.size, false), pending = starting_kinds(board)
  while pending.pop() is some(kind) {
    if replace(edit is_reachable[kind], true) { continue }
    for at in rules_by_kind[kind] {
      rule = board.rules[at]
      if is_reachable[rule.left] and is_reachable[rule.right] {
        pending.extend(rule.body.layout.kinds)
      }
    }
  }

  is_reachable
}

// Returns the kinds that the net and the equations' sides have once they're written out.
fn starting_kinds(board: Board) -> List<Kind> {
  var found = Found {
    kinds: List.filled(board.kinds.size, false),
    definitions: List.filled(board.definitions.size, false),
  }

  if board.net is some(net) { net.draft.find_symbols(board, edit found) }
  for _, equation in board.equations {
    equation.left.find_symbols(board, edit found)
    equation.right.find_symbols(board, edit found)
  }

  // A diagram only uses those that come before it.
  for at, definition in reverse board.definitions {
    if found.definitions[at] { definition.outline.find_symbols(edit found) }
  }

  List.filled_by(board.kinds.size, at => Kind(at)).filter(kind => found.kinds[kind])
}

// Which kinds and diagrams some bodies have.
pub data Found { kinds: List<Bool>, definitions: List<Bool> }

// Notes the kind of a shared leaf, if the link leads to one.
pub inline fn Found.add_link(edit self, link: Link) {
  if leads_to_shared_leaf(link) { @kinds[link] = true }
}

// The heap may have vacant ports. A stale link there can add a kind, which does no harm.
pub fn Found.add_heap(edit self, board: Board, heap: Heap) {
  for link in heap.cells[first_outside_cell..first_outside_cell + heap.outside] { @add_link(link) }
  for pair in heap.pairs {
    @add_link(pair.a)
    @add_link(pair.b)
  }

  for node in nodes_of(board, heap) {
    @kinds[heap.kind(node)] = true
    for slot in 1..=board.kinds[heap.kind(node)].arity {
      @add_link(heap.cells[cell_of(node, slot)])
    }
  }
}

// Lists the nodes that have blocks of their own.
fn nodes_of(board: Board, heap: Heap) -> List<Block> {
  var is_free = List.filled(heap.tags.size, false)
  heap.each_free((first, size) => is_free[first..first + size].fill(true))
  var nodes = List<Block>(), block = heap.first_node
  while block < heap.tags.size {
    node = Block(block)
    if is_free[node] or is_box(heap, node) {
      block += 1
    } else {
      nodes.push(node)
      block += blocks_for(heap.kind(node), board.kinds[heap.kind(node)].arity)
    }
  }

  nodes
}

// Returns what a link becomes. That only changes for a leaf, whose kind may now share a block.
pub inline fn new_link(board: Board, numbers: [Kind], heap: Heap, link: Link) -> Link {
  if not is_main(link) or is_box(heap, link) { return link }
  kind = heap.kind(link)
  if is_shared_leaf(numbers[kind], board.kinds[kind].arity) { numbers[kind] } else { link }
}

// Gives the new numbers to a net that hasn't been reduced. The board still has the old ones.
pub fn renumber_heap(board: Board, numbers: [Kind], edit heap: Heap) {
  nodes = nodes_of(board, heap)
  for cell in first_outside_cell..first_outside_cell + heap.outside {
    relink(board, numbers, edit heap, cell)
  }

  heap.pairs = heap.pairs.map(pair => {
    Pair { a: new_link(board, numbers, heap, pair.a), b: new_link(board, numbers, heap, pair.b) }
  })

  for node in nodes {
    for slot in 1..=board.kinds[heap.kind(node)].arity {
      relink(board, numbers, edit heap, cell_of(node, slot))
    }
  }

  for tree in heap.censuses.keys() {
    relink(board, numbers, edit heap, cell_of(tree, 1))
    for edit (kind, _) in heap.censuses[tree].nodes { kind = numbers[kind] }
  }

  for node in nodes {
    kind = heap.kind(node)
    if is_shared_leaf(numbers[kind], board.kinds[kind].arity) {
      heap.free(node, 1)
    } else {
      heap.label(node, numbers[kind])
    }
  }
}

inline fn relink(board: Board, numbers: [Kind], edit heap: Heap, cell: Int) {
  heap.cells[cell] = new_link(board, numbers, heap, heap.cells[cell])
}
