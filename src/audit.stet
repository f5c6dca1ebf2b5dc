// Checks that every port in a heap has exactly one wire, without making a Diagram of it.
//
// A node hangs from the port that its main port faces. So this walks down from the outside
// connections, the pairs and the boxes, and has to come to each block once.
import ./blocks { Block, Link, blocks_for, box, cell_at, cell_of, is_main, link_to, rare }
import ./board { Board }
import ./diagram { TooLarge }
import ./heap { Heap, first_outside_cell }
import ./sharing { copy_count, root_of }

// A set of numbers below a bound, in which nothing can be put twice.
type Marks { words: List<u64> }

fn Marks.new(bound: Size) -> Marks { Marks { words: List.filled(bound / 64 + 1, u64(0)) } }

inline fn Marks.add(edit self, number: Size) {
  bit = u64(1) << (number % 64)
  if @words[number / 64] & bit != 0 { panic("a port has two wires") }
  @words[number / 64] |= bit
}

type Audit {
  board: read Board,
  heap: read Heap,
  blocks: Marks,
  wire_ends: Marks,    // The cells that a link leads to.
  wire_starts: Marks,  // The cells that have a link to a cell.
  pending: List<Block> = [],
  block_count: Int = 0,
  box_links: Int = 0,
  ports: Int = 0,
}

// What a net's nodes hang from: only outside connections, pairs too, or vicious circles too. What
// hangs from a circle isn't checked. That's rare, so the caller can make a Diagram instead.
pub type Roots = outside | pairs | circles

// Panics if the wires are unsound, which only a bug can cause.
pub fn check(board: Board, heap: Heap) -> Roots fails TooLarge {
  var audit = Audit {
    board,
    heap,
    blocks: Marks(heap.tags.size),
    wire_ends: Marks(heap.cells.size),
    wire_starts: Marks(heap.cells.size),
    ports: heap.outside,
  }

  heap.each_free((first, size) => for block in first..first + size { audit.blocks.add(block) })
  for port in 0..heap.outside { audit.follow(first_outside_cell + port) }
  for pairs in [heap.pairs[..], heap.stuck[..]] {
    for pair in pairs {
      audit.reach(pair.a)
      audit.reach(pair.b)
    }
  }

  var copies = 0, copied_ports: i128 = 0
  for tree, census in heap.censuses {
    audit.blocks.add(tree)
    audit.block_count += 1
    audit.reach(root_of(heap, tree))
    copies += copy_count(heap, tree)
    copied_ports += i128(copy_count(heap, tree) - 1) * census.ports
  }

  if copied_ports + audit.ports > u32.max_value() { fail TooLarge {} }

  if audit.block_count < heap.used { return :circles }
  if audit.block_count != heap.used
      or audit.box_links != copies
      or audit.wire_ends != audit.wire_starts {
    panic("a wire has a loose end")
  }

  if heap.pairs.is_empty() and heap.stuck.is_empty() { :outside } else { :pairs }
}

fn Audit.follow(edit self, cell: Int) {
  link = @heap.cells[cell]
  if is_main(link) { @reach(link) } else { @check_wire(cell, link) }
}

fn Audit.check_wire(edit self, cell: Int, link: Link) {
  if cell_at(link) == cell or @heap.cells[cell_at(link)] != link_to(cell) {
    panic("a wire doesn't lead back")
  }

  @wire_starts.add(cell)
  @wire_ends.add(cell_at(link))
}

// Checks a node and all that hangs from it.
fn Audit.reach(edit self, root: Block) {
  (cells, tags) = (@heap.cells[..], @heap.tags[..])
  var node = root, ports = 0, block_count = 0, box_links = 0
  loop {
    // Which of these two a link is can be hard to predict, so they're told apart without a branch.
    tag = tags[node]
    if (node < rare) | (tag == box) {
      ports += Int(node < rare)
      box_links += Int(tag == box)
      node = @pending.pop() else break
      continue
    }

    kind = @heap.kind(node)
    arity = @board.kinds[kind].arity
    size = blocks_for(kind, arity)
    for block in Int(node)..node + size { @blocks.add(block) }
    block_count += size
    ports += if arity == 1 { 2 * Int(@heap.run_length(node)) } else { arity + 1 }
    for slot in reverse 1..=arity {
      link = cells[cell_of(node, slot)]
      if is_main(link) { @pending.push(link) } else { @check_wire(cell_of(node, slot), link) }
    }

    node = @pending.pop() else break
  }

  @ports += ports
  @block_count += block_count
  @box_links += box_links
}
