// Checks that every port in a heap has exactly one wire, without making a Diagram of it.
//
// A node hangs from the port that its main port faces. So this walks down from the outside
// connections, the pairs and the boxes, and has to come to each block once.
import ./blocks { Block, Link, blocks_for, box, cell_at, cell_of, is_main, link_to, rare }
import ./board { Board }
import ./diagram { TooLarge }
import ./heap { Heap, first_outside_cell }
import ./sharing { copy_count, is_box, root_of }

// A set of numbers below a bound, in which nothing can be put twice.
type Marks { words: List<u64> }

fn Marks.new(bound: Size) -> Marks { Marks { words: List.filled(bound / 64 + 1, u64(0)) } }

inline fn Marks.add(edit self, number: Size) {
  @words[number / 64] = with_mark(@words[number / 64], number)
}

inline fn with_mark(word: u64, number: Size) -> u64 {
  bit = u64(1) << (number % 64)
  if word & bit != 0 { panic("a port has two wires") }
  word | bit
}

type Audit {
  board: read Board,
  heap: read Heap,
  blocks: Marks,
  wire_ends: Marks,                           // The cells that a link leads to.
  wire_starts: Marks,                         // The cells that have a link to a cell.
  has_two_ports: [Bool; 256] = [false; 256],  // By tag, whether there are two auxiliary ports.
  pending: List<Block> = [],
  block_count: Int = 0,
  box_links: Int = 0,
  ports: Int = 0,
}

// What a net's nodes hang from: only outside connections, pairs too, or vicious circles too. What
// hangs from a circle isn't checked. That's rare, so the caller can make a Diagram instead.
pub type Roots = outside | pairs | circles

// Panics if the wires are unsound, which only a bug can cause.
pub fn check(board: Board, heap: Heap) -> Roots fails TooLarge {
  var audit = Audit {
    board,
    heap,
    blocks: Marks(heap.tags.size),
    wire_ends: Marks(heap.cells.size),
    wire_starts: Marks(heap.cells.size),
    ports: heap.outside,
  }

  for tag, kind in board.kinds.first_items(rare) { audit.has_two_ports[tag] = kind.arity == 2 }
  heap.each_free((first, size) => for block in first..first + size { audit.blocks.add(block) })
  for port in 0..heap.outside { audit.follow(first_outside_cell + port) }
  for pairs in [heap.pairs[..], heap.stuck[..]] {
    for pair in pairs {
      audit.reach(pair.a)
      audit.reach(pair.b)
    }
  }

  var copies = 0, copied_ports: i128 = 0
  for tree, census in heap.censuses {
    audit.blocks.add(tree)
    audit.block_count += 1
    audit.reach(root_of(heap, tree))
    copies += copy_count(heap, tree)
    copied_ports += i128(copy_count(heap, tree) - 1) * census.ports
  }

  if copied_ports + audit.ports > u32.max_value() { fail TooLarge {} }

  if audit.block_count < heap.used { return :circles }
  if audit.block_count != heap.used
      or audit.box_links != copies
      or audit.wire_ends != audit.wire_starts {
    panic("a wire has a loose end")
  }

  if heap.pairs.is_empty() and heap.stuck.is_empty() { :outside } else { :pairs }
}

fn Audit.follow(edit self, cell: Int) {
  link = @heap.cells[cell]
  if is_main(link) { @reach(link) } else { @check_wire(cell, link) }
}

fn Audit.check_wire(edit self, cell: Int, link: Link) {
  if cell_at(link) == cell or @heap.cells[cell_at(link)] != link_to(cell) {
    panic("a wire doesn't lead back")
  }

  @wire_starts.add(cell)
  @wire_ends.add(cell_at(link))
}

// Checks a node and all that hangs from it.
fn Audit.reach(edit self, root: Block) {
  @pending.push(root)
  while @pending.pop() is some(first) {
    node = @pass_items(first)
    if node < rare {
      @ports += 1
    } else if is_box(@heap, node) {
      @box_links += 1
    } else {
      @check_node(node)
    }
  }
}

inline fn Audit.check_node(edit self, node: Block) {
  kind = @heap.kind(node)
  arity = @board.kinds[kind].arity
  size = blocks_for(kind, arity)
  for block in Int(node)..node + size { @blocks.add(block) }
  @block_count += size
  @ports += if arity == 1 { 2 * Int(@heap.run_length(node)) } else { arity + 1 }
  for slot in reverse 1..=arity {
    link = @heap.cells[cell_of(node, slot)]
    if is_main(link) { @pending.push(link) } else { @check_wire(cell_of(node, slot), link) }
  }
}

// Checks the nodes of a list for as long as each item is a leaf or a box, and returns the rest.
inline fn Audit.pass_items(edit self, first: Block) -> Block {
  (cells, tags) = (@heap.cells[..], @heap.tags[..])
  edit words = @blocks.words[..]
  var node = first, count = 0, boxes = 0

  // A list's nodes are mostly neighbors, so the word with their marks is kept out of memory.
  var place = node / 64, word = words[place]
  while @has_two_ports[tags[node]] {
    (item, rest) = (cells[cell_of(node, 1)], cells[cell_of(node, 2)])
    if not is_main(item) or not is_main(rest) { break }

    // Which of the two an item is can be hard to predict, so they're told apart without a branch.
    is_boxed = Int(tags[item] == box)
    if is_boxed + Int(item < rare) == 0 { break }
    if node / 64 != place {
      words[place] = word
      place = node / 64
      word = words[place]
    }

    word = with_mark(word, node)
    count += 1
    boxes += is_boxed
    node = rest
  }

  words[place] = word
  @block_count += count
  @box_links += boxes
  @ports += 4 * count - boxes
  node
}
