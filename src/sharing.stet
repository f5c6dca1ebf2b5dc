// Shared trees. A tree is closed if every auxiliary port in it has a main port on its wire. No
// rewrite can touch it but through its root, so all its copies can be one tree in the heap.
//
// Links to such a tree go to its box, which is a block with `box_tag`. The box's cells hold the
// root and the number of those links. A copy is opened when it meets a node that takes it apart.
import ./blocks { Block, Link, blocks_for, box_tag, cell_of, is_main, leads_to_shared_leaf }
import ./board { Board }
import ./diagram { Kind }
import ./heap { Full, Heap }

// How many nodes of each kind a tree has, counting those in the boxes inside it.
pub data Census { nodes: List<(Kind, Int)> = [], ports: Int = 0 }

// This many kinds are quicker to search than to look up.
const few_kinds = 4

// Returns whether the kind is new. `places` says where each after the first few is in the list.
inline fn Census.add(
  edit self,
  board: Board,
  edit places: Map<Kind, Size>,
  kind: Kind,
  count: Int,
) -> Bool {
  @ports += count * (board.kinds[kind].arity + 1)
  at = @nodes.first_items(few_kinds).find_where(entry => entry.0 == kind)
    else if @nodes.size < few_kinds { @nodes.size } else { places.get_or_insert(kind, @nodes.size) }
  is_new = at == @nodes.size
  if is_new { @nodes.push((kind, count)) } else { @nodes[at].1 += count }
  is_new
}

pub inline fn is_box(heap: Heap, node: Block) -> Bool { heap.tags[node] == box_tag }

pub inline fn root_of(heap: Heap, tree: Block) -> Block { heap.cells[cell_of(tree, 1)] }

pub inline fn unboxed(heap: Heap, node: Block) -> Block {
  if is_box(heap, node) { root_of(heap, node) } else { node }
}

pub inline fn copy_count(heap: Heap, tree: Block) -> u32 { heap.cells[cell_of(tree, 2)] }

pub inline fn add_copies(edit heap: Heap, tree: Block, count: u32) {
  heap.cells[cell_of(tree, 2)] += count
}

// Returns the last run of a chain of one kind, and the number of nodes in the chain.
pub fn follow_chain(heap: Heap, first: Block) -> (Block, Int) {
  var last = first, length = Int(heap.run_length(first))
  loop {
    link = heap.cells[cell_of(last, 1)]
    if not is_main(link) or heap.kind(unboxed(heap, link)) != heap.kind(first) {
      return (last, length)
    }

    last = unboxed(heap, link)
    length += heap.run_length(last)
  }
}

// Passes `visit` each node of a tree, and each box in it, but nothing that's inside a box. It stops
// and returns false if the tree isn't closed, or if `visit` returns false.
pub inline fn walk(board: Board, heap: Heap, root: Block, visit: fn(Block) -> Bool) -> Bool {
  var pending: List<Link> = [root]
  while pending.pop() is some(node) {
    if not is_main(node) or not visit(node) { return false }
    if is_box(heap, node) { continue }
    for slot in reverse 1..=board.kinds[heap.kind(node)].arity {
      pending.push(heap.cells[cell_of(node, slot)])
    }
  }

  true
}

// Passes `visit` each node that has blocks of its own, in their order, even if it's inside a box.
pub inline fn each_node<E>(board: Board, heap: Heap, visit: fn(Block) fails E) fails E {
  var is_free = List.filled(heap.tags.size, false)
  heap.each_free((first, size) => is_free[first..first + size].fill(true))
  var block = heap.first_node
  while block < heap.tags.size {
    node = Block(block)
    if is_free[node] or is_box(heap, node) {
      block += 1
    } else {
      visit(node)
      block += max(blocks_for(heap.kind(node), board.kinds[heap.kind(node)].arity), 1)
    }
  }
}

// `census` is none unless the tree can be shared. `steps` is how many of its nodes and boxes were
// looked at, and `entries` is how many entries of those boxes' censuses.
pub data Survey { census: Census?, steps: Int, entries: Int }

// A tree can be shared if it's closed, `accepts` all its kinds, and isn't larger than a net can be.
pub fn survey(board: Board, heap: Heap, root: Block, accepts: fn(Kind) -> Bool) -> Survey {
  var census = Census {}, places = Map<Kind, Size>(), steps = 0, entries = 0
  can_share = walk(board, heap, root, node => {
    steps += 1
    if is_box(heap, node) {
      for (kind, count) in heap.censuses[node].nodes {
        entries += 1
        if census.add(board, edit places, kind, count) and not accepts(kind) { return false }
      }
    } else {
      kind = heap.kind(node)
      count = if board.kinds[kind].arity == 1 { heap.run_length(node) } else { 1 }
      if census.add(board, edit places, kind, count) and not accepts(kind) { return false }
    }

    census.ports <= u32.max_value()
  })

  Survey { census: if can_share { census } else { none }, steps, entries }
}

// Puts a tree whose root is vacant in a box, as its only copy.
pub fn share(edit heap: Heap, root: Block, take census: Census) -> Block fails Full {
  tree = heap.allocate(1)
  heap.tags[tree] = box_tag
  heap.cells[cell_of(tree, 1)] = root
  heap.cells[cell_of(tree, 2)] = 1
  heap.censuses[tree] = census
  tree
}

// Gives up one copy. If it was the last, this frees the box and returns the root.
fn remove_copy(edit heap: Heap, tree: Block) -> Block? {
  heap.cells[cell_of(tree, 2)] -= 1
  if copy_count(heap, tree) > 0 { return none }
  root = root_of(heap, tree)
  _ = heap.censuses.swap_remove(tree)
  heap.free(tree, 1)
  root
}

// Erases one copy.
pub fn release(board: Board, edit heap: Heap, tree: Block) {
  var pending: List<Block> = [remove_copy(edit heap, tree) else return]
  while pending.pop() is some(node) {
    if is_box(heap, node) {
      if remove_copy(edit heap, node) is some(root) { pending.push(root) }
    } else if not leads_to_shared_leaf(node) {
      kind = heap.kind(node)
      arity = board.kinds[kind].arity
      for slot in 1..=arity { pending.push(heap.cells[cell_of(node, slot)]) }
      heap.free(node, blocks_for(kind, arity))
    }
  }
}

// Returns a node as it is, or opens a box and returns its root.
pub fn opened(board: Board, edit heap: Heap, node: Block) -> Block fails Full {
  if is_box(heap, node) { open(board, edit heap, node) } else { node }
}

// Turns one copy into nodes of its own, and returns their root. The boxes inside it stay shut.
fn open(board: Board, edit heap: Heap, tree: Block) -> Block fails Full {
  if remove_copy(edit heap, tree) is some(root) { return root }
  var unfinished = List<Int>()
  root = duplicate(board, edit heap, root_of(heap, tree), edit unfinished)
  while unfinished.pop() is some(cell) {
    heap.hang(duplicate(board, edit heap, heap.cells[cell], edit unfinished), cell)
  }

  root
}

// Copies one node, and lists those of its cells that still lead to nodes of the original.
inline fn duplicate(board: Board, edit heap: Heap, node: Block, edit unfinished: List<Int>) -> Block
    fails Full {
  if is_box(heap, node) {
    add_copies(edit heap, node, 1)
    return node
  }

  kind = heap.kind(node)
  arity = board.kinds[kind].arity
  twin = heap.create(kind, arity)
  if arity == 1 { heap.set_run_length(twin, heap.run_length(node)) }
  for slot in 1..=arity {
    child = heap.cells[cell_of(node, slot)]
    heap.hang(child, cell_of(twin, slot))
    if not leads_to_shared_leaf(child) { unfinished.push(cell_of(twin, slot)) }
  }

  twin
}
