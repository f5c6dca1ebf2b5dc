// Checks that every port in a heap has exactly one wire, without making a Diagram of it.
//
// A node hangs from the port that its main port faces. So this walks down from the outside
// connections, the pairs and the boxes, and has to come to each block once. Any nodes that it
// doesn't come to are in vicious circles, or hang from one.
import ./blocks { Block, Link, blocks_for, box, cell_at, cell_of, is_main, link_to, rare }
import ./board { Board }
import ./diagram { TooLarge }
import ./heap { Heap, Pair, first_outside_cell }
import ./sharing { copy_count, is_box, root_of }

// A set of numbers below a bound, in which nothing can be put twice.
type Marks { words: List<u64> }

fn Marks.new(bound: Size) -> Marks { Marks { words: List.filled(bound / 64 + 1, u64(0)) } }

inline fn Marks.add(edit self, number: Size) {
  @words[number / 64] = with_mark(@words[number / 64], number)
}

inline fn Marks.has(self, number: Size) -> Bool { (@words[number / 64] >> (number % 64)) & 1 == 1 }

fn Marks.is_empty(self) -> Bool { @words.all(word => word == 0) }

inline fn with_mark(word: u64, number: Size) -> u64 {
  bit = u64(1) << (number % 64)
  if word & bit != 0 { panic("a port has two wires") }
  word | bit
}

type Audit {
  board: read Board,
  heap: read Heap,
  blocks: Marks,
  wire_ends: Marks,            // The cells that a link leads to.
  wire_starts: Marks,          // The cells that have a link to a cell.
  has_two_ports: [Bool; 256],  // By tag, whether there are two auxiliary ports.
  shared_links: List<u32>,     // By block, how many links lead to a leaf or a box.
  pending: List<Block> = [],   // Where the links lead that haven't been followed yet.
  block_count: Int = 0,
  ports: Int = 0,
}

// What a net's nodes hang from: only outside connections, pairs too, or vicious circles too.
pub type Roots = outside | pairs | circles

// Panics if the wires are unsound, which only a bug can cause.
pub fn check(board: Board, heap: Heap) -> Roots fails TooLarge {
  var audit = Audit(board, heap)
  audit.check_boxes()
  audit.add_outside()
  audit.add_pairs(heap.pairs)
  audit.add_pairs(heap.stuck)
  audit.walk()

  has_circles = audit.block_count + heap.censuses.size < heap.used
  if has_circles { audit.check_circles() }
  if audit.block_count + heap.censuses.size != heap.used { panic("a node is lost") }
  if audit.wire_ends != audit.wire_starts { panic("a wire has a loose end") }
  check_shared_links(board, heap, audit.shared_links)

  if copied_ports(heap) + audit.ports + heap.outside > u32.max_value() { fail TooLarge {} }
  if has_circles { return :circles }
  if heap.pairs.is_empty() and heap.stuck.is_empty() { :outside } else { :pairs }
}

fn Audit.new(board: Board, heap: Heap) -> Audit {
  var has_two_ports = [false; 256], shared_end: Size = rare
  for tag, kind in board.kinds.first_items(rare) { has_two_ports[tag] = kind.arity == 2 }
  for tree, _ in heap.censuses { shared_end = max(shared_end, Int(tree) + 1) }
  Audit {
    board,
    heap,
    blocks: blocks_without_nodes(heap),
    wire_ends: Marks(heap.cells.size),
    wire_starts: Marks(heap.cells.size),
    has_two_ports,
    shared_links: List.filled(shared_end, u32(0)),
  }
}

fn blocks_without_nodes(heap: Heap) -> Marks {
  var blocks = Marks(heap.tags.size)
  for block in 0..heap.first_node { blocks.add(block) }
  for tree, _ in heap.censuses { blocks.add(tree) }
  heap.each_free((first, size) => for block in first..first + size { blocks.add(block) })
  blocks
}

// Checks the shared trees. They come first, so that any wire that's found is in one of them.
fn Audit.check_boxes(edit self) {
  for tree in @heap.censuses.keys() { @add_root(root_of(@heap, tree)) }
  @walk()
  if not @wire_starts.is_empty() { panic("the copies of a tree share a wire") }
}

fn Audit.add_outside(edit self) {
  for cell in first_outside_cell..first_outside_cell + @heap.outside { @follow(cell) }
}

fn Audit.add_pairs(edit self, pairs: [Pair]) {
  for pair in pairs {
    @add_root(pair.a)
    @add_root(pair.b)
  }
}

inline fn Audit.add_root(edit self, link: Link) {
  if not is_main(link) { panic("a pair or a box leads to an auxiliary port") }
  @pending.push(link)
}

inline fn Audit.follow(edit self, cell: Int) {
  link = @heap.cells[cell]
  if is_main(link) { @pending.push(link) } else { @check_wire(cell, link) }
}

fn Audit.check_wire(edit self, cell: Int, link: Link) {
  if cell_at(link) == cell or @heap.cells[cell_at(link)] != link_to(cell) {
    panic("a wire doesn't lead back")
  }

  @wire_starts.add(cell)
  @wire_ends.add(cell_at(link))
}

// Checks the pending nodes and all that hangs from them.
fn Audit.walk(edit self) {
  while @pending.pop() is some(first) {
    node = @pass_items(first)
    if not @count_if_shared(node) { @check_node(node) }
  }
}

// Counts a link if it leads to a leaf or a box, and returns whether it does.
inline fn Audit.count_if_shared(edit self, link: Link) -> Bool {
  if link >= rare and not is_box(@heap, link) { return false }
  @shared_links[link] += 1
  @ports += Int(link < rare)
  true
}

inline fn Audit.check_node(edit self, node: Block) {
  kind = @heap.kind(node)
  arity = @board.kinds[kind].arity
  size = blocks_for(kind, arity)
  if size == 0
      or node + size > @heap.tags.size
      or is_box(@heap, node)
      or (arity == 1 and @heap.run_length(node) == 0) {
    panic("a wire leads to something that isn't a node")
  }

  for block in Int(node)..node + size { @blocks.add(block) }
  @block_count += size
  @ports += if arity == 1 { 2 * Int(@heap.run_length(node)) } else { arity + 1 }
  for cell in reverse cell_of(node, 1)..cell_of(node, 1) + arity { @follow(cell) }
}

// The blocks that are left have to hold nodes that face each other, or hang from those that do.
fn Audit.check_circles(edit self) {
  var nodes = List<Block>(), faced = List<Block>()
  for block in @heap.first_node..@heap.tags.size {
    if @blocks.has(block) { continue }
    nodes.push(Block(block))
    @check_node(Block(block))
  }

  while @pending.pop() is some(link) {
    if not @count_if_shared(link) { faced.push(link) }
  }

  faced.sort()
  if faced != nodes { panic("a main port has no wire, or two") }
}

fn check_shared_links(board: Board, heap: Heap, shared_links: [u32]) {
  for tree, _ in heap.censuses {
    if not is_box(heap, tree) or shared_links[tree] != copy_count(heap, tree) {
      panic("a box's links aren't as many as its copies")
    }
  }

  for block, count in shared_links {
    if count == 0 { continue }
    is_leaf = block < rare and heap.tags[block] == block and board.kinds[block].arity == 0
    if not is_leaf and not heap.censuses.has(Block(block)) {
      panic("a wire leads to something that isn't a leaf or a box")
    }
  }
}

// Returns how many more ports there would be if the boxes' copies weren't shared.
fn copied_ports(heap: Heap) -> i128 {
  var ports: i128 = 0
  for tree, census in heap.censuses { ports += i128(copy_count(heap, tree) - 1) * census.ports }
  ports
}

// Checks the nodes of a list for as long as each item is a leaf or a box, and returns the rest.
inline fn Audit.pass_items(edit self, first: Block) -> Block {
  (cells, tags) = (@heap.cells[..], @heap.tags[..])
  edit words = @blocks.words[..]
  edit shared_links = @shared_links[..]
  var node = first, count = 0, boxes = 0

  // A list's nodes are mostly neighbors, so the word with their marks is kept out of memory.
  var place = node / 64, word = words[place]
  while @has_two_ports[tags[node]] {
    (item, rest) = (cells[cell_of(node, 1)], cells[cell_of(node, 2)])
    if not is_main(item) or not is_main(rest) { break }

    // Which of the two an item is can be hard to predict, so they're told apart without a branch.
    is_boxed = Int(tags[item] == box)
    if is_boxed + Int(item < rare) == 0 { break }
    if node / 64 != place {
      words[place] = word
      place = node / 64
      word = words[place]
    }

    word = with_mark(word, node)
    shared_links[item] += 1
    count += 1
    boxes += is_boxed
    node = rest
  }

  words[place] = word
  @block_count += count
  @ports += 4 * count - boxes
  node
}
