// The machine is quickest on the first kinds (see blocks.stet), and those may be ones that a run
// never uses. So the kinds that it can come to are moved ahead of the rest. They keep their own
// order, which is all that the output depends on, and none of them gets a higher number.
//
// A run reduces either the net or the equations. The other is dropped, since its kinds mustn't take
// the quick numbers, and it can't stay on the board with its old ones.
part of draft

// Takes the net off the board, and numbers the kinds for it.
pub fn prepare_net(edit board: Board) -> Net? {
  _ = board.take_equations()
  var net = try board.take_net()
  numbers = new_numbers(board, (edit found) => found.add_draft(board, net.draft)) else return net
  net.draft.renumber_kinds(board, numbers)
  board.renumber_kinds(numbers)
  net
}

// Takes the equations off the board, and numbers the kinds for them.
pub fn prepare_equations(edit board: Board) -> Map<Text, Equation> {
  _ = board.take_net()
  var equations = board.take_equations()
  numbers = new_numbers(
    board,
    (edit found) => for _, equation in equations {
      found.add_draft(board, equation.left)
      found.add_draft(board, equation.right)
    },
  ) else return equations

  for _, edit equation in equations {
    equation.left.renumber_kinds(board, numbers)
    equation.right.renumber_kinds(board, numbers)
  }

  board.renumber_kinds(numbers)
  equations
}

// Returns each kind's new number, or none if that would gain nothing. `add_drafts` adds those that
// are to be reduced.
fn new_numbers(board: Board, add_drafts: fn(edit Found)) -> List<Kind>? {
  if board.kinds.size <= quick_kinds { return none }
  is_reachable = reachable_kinds(board, starting_kinds(board, add_drafts))
  order = List.filled_by(board.kinds.size, at => Kind(at)).sorted_by(kind => not is_reachable[kind])
  if order[..quick_kinds].all(kind => kind < quick_kinds) { return none }

  var numbers = List.filled(order.size, Kind(0))
  for number, kind in order { numbers[kind] = Kind(number) }
  numbers
}

// By kind, whether it's pending, or in the body of a rule whose pair is of reachable kinds.
fn reachable_kinds(board: Board, take pending: List<Kind>) -> List<Bool> {
  var rules_by_kind = List.filled(board.kinds.size, List<u32>())
  for at, rule in board.rules {
    rules_by_kind[rule.left].push(u32(at))
    rules_by_kind[rule.right].push(u32(at))
  }

  var is_reachable = List.filled(board.kinds.size, false)
  while pending.pop() is some(kind) {
    if replace(edit is_reachable[kind], true) { continue }
    for at in rules_by_kind[kind] {
      rule = board.rules[at]
      if is_reachable[rule.left] and is_reachable[rule.right] {
        pending.extend(rule.body.layout.kinds)
      }
    }
  }

  is_reachable
}

// Returns the kinds that the drafts have once they're written out.
fn starting_kinds(board: Board, add_drafts: fn(edit Found)) -> List<Kind> {
  var found = Found {
    kinds: List.filled(board.kinds.size, false),
    definitions: List.filled(board.definitions.size, false),
  }

  add_drafts(edit found)

  // A diagram only uses those that come before it.
  for at, definition in reverse board.definitions {
    if found.definitions[at] { found.add_outline(definition.outline) }
  }

  List.filled_by(board.kinds.size, at => Kind(at)).filter(kind => found.kinds[kind])
}

// Which kinds and diagrams some bodies have.
data Found { kinds: List<Bool>, definitions: List<Bool> }

fn Found.add_draft(edit self, board: Board, draft: Draft) {
  @add_heap(board, draft.heap)
  for link in draft.stubs { @add_link(link) }
  if draft.outline is some(outline) { @add_outline(outline) }
}

fn Found.add_outline(edit self, outline: Outline) {
  for part in outline.parts {
    match part {
      :nodes(kind, _) => @kinds[kind] = true
      :uses(definition, _) => @definitions[definition] = true
      :wildcards(_, _) | :stubs(_) => {}
    }
  }
}

// Notes the kind of a shared leaf, if the link leads to one.
inline fn Found.add_link(edit self, link: Link) {
  if leads_to_shared_leaf(link) { @kinds[link] = true }
}

// The heap may have vacant ports. A stale link there can add a kind, which does no harm.
fn Found.add_heap(edit self, board: Board, heap: Heap) {
  for link in heap.cells[first_outside_cell..first_outside_cell + heap.outside] { @add_link(link) }
  for pair in heap.pairs {
    @add_link(pair.a)
    @add_link(pair.b)
  }

  each_node(board, heap, node => {
    @kinds[heap.kind(node)] = true
    for slot in 1..=board.kinds[heap.kind(node)].arity {
      @add_link(heap.cells[cell_of(node, slot)])
    }
  })
}

// The board still has the old numbers, here and below.
fn Draft.renumber_kinds(edit self, board: Board, numbers: [Kind]) {
  if edit @outline is some(outline) { outline.renumber_kinds(numbers) }
  for edit link in @stubs { link = new_link(board, numbers, @heap, link) }
  renumber_heap(board, numbers, edit @heap)
}

// Returns what a link becomes. That only changes for a leaf, whose kind may now share a block.
inline fn new_link(board: Board, numbers: [Kind], heap: Heap, link: Link) -> Link {
  if not is_main(link) or is_box(heap, link) { return link }
  kind = heap.kind(link)
  if is_shared_leaf(numbers[kind], board.kinds[kind].arity) { numbers[kind] } else { link }
}

// Gives the new numbers to a net that hasn't been reduced.
fn renumber_heap(board: Board, numbers: [Kind], edit heap: Heap) {
  var nodes = List<Block>()
  each_node(board, heap, node => nodes.push(node))
  for cell in first_outside_cell..first_outside_cell + heap.outside {
    relink(board, numbers, edit heap, cell)
  }

  heap.pairs = heap.pairs.map(pair => {
    Pair { a: new_link(board, numbers, heap, pair.a), b: new_link(board, numbers, heap, pair.b) }
  })

  for node in nodes {
    for slot in 1..=board.kinds[heap.kind(node)].arity {
      relink(board, numbers, edit heap, cell_of(node, slot))
    }
  }

  for tree in heap.censuses.keys() {
    relink(board, numbers, edit heap, cell_of(tree, 1))
    for edit (kind, _) in heap.censuses[tree].nodes { kind = numbers[kind] }
  }

  for node in nodes {
    kind = heap.kind(node)
    if is_shared_leaf(numbers[kind], board.kinds[kind].arity) {
      heap.free(node, 1)
    } else {
      heap.label(node, numbers[kind])
    }
  }
}

inline fn relink(board: Board, numbers: [Kind], edit heap: Heap, cell: Int) {
  heap.cells[cell] = new_link(board, numbers, heap, heap.cells[cell])
}
