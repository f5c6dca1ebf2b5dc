// Checks that every port in a heap has exactly one wire, without making a Diagram of it.
//
// A node hangs from the port that its main port faces. So this walks down from the outside
// connections, the pairs and the boxes, and has to come to each block once. Any nodes that it
// doesn't come to are in vicious circles, or hang from one.
import ./blocks {
  Block, Link, blocks_for, box_tag, cell_at, cell_of, is_main, leads_to_shared_leaf, link_to,
  max_blocks, quick_kinds,
}
import ./board { Board }
import ./diagram { TooLarge }
import ./heap { Heap, Pair, first_outside_cell }
import ./sharing { copy_count, is_box, root_of }
import ./soundness {
  Inventory, are_the_nodes, arity_at, box_links, boxes_are_closed, cell_links, cells_have_one_wire,
  far_cell, has_wire_to_cell, holders, is_boxed, is_leaf, is_node, is_outside, is_shared, is_sound,
  is_taken, leads_back, link_in, main_ports_have_one_wire, node_links, owners, pair_links,
  root_links, size_at, total_size,
}

// A set of numbers below a bound, in which nothing can be put twice.
type Marks { words: List<u64> }

spec fn has_bit(word: u64, at: Int) -> Bool {
  opaque

  0 <= at < 64 and (word >> at) & 1 == 1
}

spec fn is_marked(words: [u64], number: Int) -> Bool {
  0 <= number < 64 * words.size and has_bit(words[number / 64], number % 64)
}

// How many times a number is in the set.
spec fn Marks.count(self, number: Int) -> Int { Int(is_marked(@words, number)) }

fn Marks.new(bound: Size) -> Marks {
  claim every number: Int { result.count(number) == 0 }

  Marks { words: List.filled(bound / 64 + 1, u64(0)) }
}

inline fn Marks.add(edit self, number: Size) {
  claim every other: Int {
    @count(other) == (old self).count(other) + Int(other == number)
  }

  @words[number / 64] = with_mark(@words[number / 64], number)
}

inline fn Marks.has(self, number: Size) -> Bool { (@words[number / 64] >> (number % 64)) & 1 == 1 }

fn Marks.is_empty(self) -> Bool {
  claim if result {
    every number: Int { @count(number) == 0 }
  }

  @words.all(word => word == 0)
}

inline fn with_mark(word: u64, number: Size) -> u64 {
  claim not has_bit(word, number % 64)
  claim every at in 0..64 {
    has_bit(result, at) == (has_bit(word, at) or at == number % 64)
  }

  bit = u64(1) << (number % 64)
  if word & bit != 0 { panic("a port has two wires") }
  word | bit
}

// The wires between cells that have been found.
type Wires { starts: Marks, ends: Marks }

// Each wire that has been found leads back, and its far end is noted.
spec fn Wires.are_checked(self, heap: Heap) -> Bool {
  every cell: Int {
    if @starts.count(cell) > 0 {
      leads_back(heap, cell) and @ends.count(far_cell(heap, cell)) > 0
    }
  }
}

fn Wires.add(edit self, heap: Heap, cell: Int, link: Link) {
  proved require link == link_in(heap, cell) and 0 <= cell < heap.cells.size
  claim if (old self).are_checked(heap) { @are_checked(heap) }
  claim every other: Int {
    @starts.count(other) == (old @starts).count(other) + Int(other == cell)
  }

  if cell_at(link) == cell or heap.cells[cell_at(link)] != link_to(cell) {
    panic("a wire doesn't lead back")
  }

  @starts.add(cell)
  @ends.add(cell_at(link))
}

type Audit {
  board: read Board,
  heap: read Heap,
  blocks: Marks,
  wires: Wires,
  has_two_ports: [Bool; 256],  // By tag, whether there are two auxiliary ports.
  shared_links: List<u32>,     // By block, how many links lead to a leaf or a box.
  pending: List<Block> = [],   // Where the links lead that haven't been followed yet.
  block_count: Int = 0,
  ports: Int = 0,
  nodes: ProofOnly<List<Block>> = proof_only([]),  // Those that have been checked.
}

// The proof keeps three balances, of what the audit has noted less what its nodes account for.
// Checking a node changes none of them, so at the end they only hold what the walk started from.
spec fn Audit.block_balance(self, block: Int) -> Int {
  @blocks.count(block) - owners(@board.kinds, @heap, @nodes, block)
}

spec fn Audit.wire_balance(self, cell: Int) -> Int {
  held = if has_wire_to_cell(@heap, cell) { holders(@board.kinds, @heap, @nodes, cell) } else { 0 }
  @wires.starts.count(cell) - held
}

spec fn Audit.link_balance(self, block: Block) -> Int {
  if block >= max_blocks { return 0 }
  followed = @nodes.count_of(block) + (@shared_links.get(block) else 0)
  @pending.count_of(block) + followed - node_links(@board.kinds, @heap, @nodes, block)
}

spec fn Audit.is_in_order(self) -> Bool {
  @wires.are_checked(@heap)
    and (every node in @nodes { is_node(@board.kinds, @heap, node) })
    and @block_count == total_size(@board.kinds, @heap, @nodes)
    and (every block, count in @shared_links { count == 0 or is_shared(@heap, block) })
    and every tag, has_two in @has_two_ports {
      not has_two
        or (tag < quick_kinds and tag < @board.kinds.size and @board.kinds[tag].arity == 2)
    }
}

spec fn Audit.keeps_blocks(self, before: Audit) -> Bool {
  every block: Int { @block_balance(block) == before.block_balance(block) }
}

spec fn Audit.keeps_wires(self, before: Audit) -> Bool {
  every cell: Int { @wire_balance(cell) == before.wire_balance(cell) }
}

spec fn Audit.keeps_links(self, before: Audit) -> Bool {
  every block: Block { @link_balance(block) == before.link_balance(block) }
}

// Whether a link has been followed since `before`, or added to those that are pending.
spec fn Audit.gains_link(self, before: Audit, link: Link) -> Bool {
  every block: Block {
    @link_balance(block) == before.link_balance(block) + Int(block == link and link < max_blocks)
  }
}

// What a net's nodes hang from: only outside connections, pairs too, or vicious circles too.
pub type Roots = outside | pairs | circles

// Panics if the wires are unsound, which only a bug can cause.
pub fn check(board: Board, heap: Heap) -> Roots fails TooLarge {
  claim if succeeds { is_sound(board.kinds, heap) }
  claim if succeeds and result == :outside { heap.pairs.is_empty() and heap.stuck.is_empty() }

  check_sizes(heap)
  var audit = Audit(board, heap)
  audit.check_boxes()
  spec boxed = audit.nodes
  audit.follow(first_outside_cell, first_outside_cell + heap.outside)
  audit.add_pairs(heap.pairs)
  audit.add_pairs(heap.stuck)
  audit.walk()

  has_circles = audit.block_count + heap.censuses.size < heap.used
  if has_circles { audit.check_circles() }
  if audit.block_count + heap.censuses.size != heap.used { panic("a node is lost") }
  if audit.wires.ends != audit.wires.starts { panic("a wire has a loose end") }
  check_shared_links(board, heap, audit.shared_links)

  prove are_the_nodes(board.kinds, heap, audit.nodes)
  prove cells_have_one_wire(board.kinds, heap, audit.nodes)
  proof soundness.nodes_are_listed_once(board.kinds, heap, audit.nodes)
  prove every block: Block {
    block >= max_blocks or audit.link_balance(block) == root_links(heap, block)
  }

  prove main_ports_have_one_wire(board.kinds, heap, audit.nodes)
  prove boxes_are_closed(board.kinds, heap, boxed)
  proof soundness.sound_by(board.kinds, heap, Inventory { nodes: audit.nodes, boxed })

  if copied_ports(heap) + audit.ports + heap.outside > u32.max_value() { fail TooLarge {} }
  if has_circles { return :circles }
  if heap.pairs.is_empty() and heap.stuck.is_empty() { :outside } else { :pairs }
}

fn check_sizes(heap: Heap) {
  claim soundness.has_sound_sizes(heap)

  if heap.tags.size > max_blocks
      or heap.cells.size != 2 * heap.tags.size
      or not (first_outside_cell + heap.outside <= 2 * heap.first_node <= heap.cells.size) {
    panic("the heap's blocks don't all have their cells")
  }
}

fn Audit.new(board: Board, heap: Heap) -> Audit {
  claim identical(result.board, board) and identical(result.heap, heap)
  claim result.is_in_order() and result.nodes.is_empty() and result.pending.is_empty()
  claim every block: Block { result.block_balance(block) >= Int(is_taken(heap, block)) }
  claim every cell: Int { result.wire_balance(cell) == 0 }
  claim every block: Block { result.link_balance(block) == 0 }

  var has_two_ports = [false; 256], shared_end: Size = quick_kinds
  for tag, kind in board.kinds.first_items(quick_kinds) { has_two_ports[tag] = kind.arity == 2 }
  for tree, _ in heap.censuses { shared_end = max(shared_end, Int(tree) + 1) }
  Audit {
    board,
    heap,
    blocks: blocks_without_nodes(heap),
    wires: Wires { starts: Marks(heap.cells.size), ends: Marks(heap.cells.size) },
    has_two_ports,
    shared_links: List.filled(shared_end, u32(0)),
  }
}

fn blocks_without_nodes(heap: Heap) -> Marks {
  claim every block: Block { result.count(block) >= Int(is_taken(heap, block)) }

  var blocks = Marks(heap.tags.size)
  for block in 0..heap.first_node { blocks.add(block) }
  for tree, _ in heap.censuses { blocks.add(tree) }
  heap.each_free((first, size) => for block in first..first + size { blocks.add(block) })
  blocks
}

// Checks the shared trees. They come first, so that any wire that's found is in one of them.
fn Audit.check_boxes(edit self) {
  proved require @is_in_order()
  proved require every cell: Int { @wire_balance(cell) == 0 }
  proved require every block: Block { @link_balance(block) == 0 }
  claim @is_in_order() and @keeps_blocks(old self) and @keeps_wires(old self)
  claim every block: Block {
    block >= max_blocks or @link_balance(block) == box_links(@heap, block)
  }

  claim boxes_are_closed(@board.kinds, @heap, @nodes)

  trees = @heap.censuses.keys()
  for done, tree in trees {
    invariant every other in trees[..done] { not has_wire_to_cell(@heap, 2 * other) }
    invariant every block: Block {
      @pending.count_of(block)
        == (old @pending).count_of(block)
          + trees[..done].count(other => link_in(@heap, 2 * other) == block)
    }

    @add_root(root_of(@heap, tree))
  }

  @walk()
  if not @wires.starts.is_empty() { panic("the copies of a tree share a wire") }
}

// Notes the wires in a row of cells. The first cell's link is the next to be followed.
inline fn Audit.follow(edit self, first: Int, end: Int) {
  proved require first <= end and @wires.are_checked(@heap)
  claim @wires.are_checked(@heap)
  claim every cell: Int {
    @wires.starts.count(cell)
      == (old @wires).starts.count(cell)
        + Int(first <= cell < end and has_wire_to_cell(@heap, cell))
  }

  claim every block: Block {
    block >= max_blocks
      or @pending.count_of(block)
        == (old @pending).count_of(block) + cell_links(@heap, first, end, block)
  }

  for at in reverse first..end {
    invariant @wires.are_checked(@heap) and (at == end or (0 <= at and end <= @heap.cells.size))

    invariant every block: Block {
      block >= max_blocks
        or @pending.count_of(block)
          == (old @pending).count_of(block) + cell_links(@heap, at, end, block)
    }

    link = @heap.cells[at]
    if is_main(link) { @pending.push(link) } else { @wires.add(@heap, at, link) }
  }
}

fn Audit.add_pairs(edit self, pairs: [Pair]) {
  claim every block: Block {
    @pending.count_of(block) == (old @pending).count_of(block) + pair_links(pairs, block)
  }

  claim every pair in pairs { is_main(pair.a) and is_main(pair.b) }

  for pair in pairs {
    @add_root(pair.a)
    @add_root(pair.b)
  }
}

inline fn Audit.add_root(edit self, link: Link) {
  if not is_main(link) { panic("a pair or a box leads to an auxiliary port") }
  @pending.push(link)
}

// Checks the pending nodes and all that hangs from them.
fn Audit.walk(edit self) {
  proved require @is_in_order()
  claim @is_in_order()
    and @keeps_blocks(old self)
    and @keeps_wires(old self)
    and @keeps_links(old self)
  claim @pending.is_empty()

  while @pending.pop() is some(first) {
    invariant @is_in_order()
      and @keeps_blocks(old self)
      and @keeps_wires(old self)
      and @keeps_links(old self)

    node = @pass_items(first)
    if not @count_if_shared(node) { @check_node(node) }
  }
}

// Counts a link if it leads to a leaf or a box, and returns whether it does.
inline fn Audit.count_if_shared(edit self, link: Link) -> Bool {
  proved require @is_in_order()
  claim @is_in_order() and @keeps_blocks(old self) and @keeps_wires(old self)
  claim if result {
    @gains_link(old self, link)
  } else {
    @keeps_links(old self) and link >= quick_kinds
  }

  if not leads_to_shared_leaf(link) and not is_box(@heap, link) { return false }
  @shared_links[link] += 1
  @ports += Int(leads_to_shared_leaf(link))
  true
}

inline fn Audit.check_node(edit self, node: Block) {
  proved require @is_in_order()
  claim @is_in_order()
    and @keeps_blocks(old self)
    and @keeps_wires(old self)
    and @gains_link(old self, node)

  kind = @heap.kind(node)
  arity = @board.kinds[kind].arity
  size = blocks_for(kind, arity)
  if size == 0
      or leads_to_shared_leaf(node)
      or node + size > @heap.tags.size
      or is_box(@heap, node)
      or (arity == 1 and @heap.run_length(node) == 0) {
    panic("a wire leads to something that isn't a node")
  }

  for block in Int(node)..node + size {
    invariant every other: Int {
      @blocks.count(other) == (old @blocks).count(other) + Int(node <= other < block)
    }

    @blocks.add(block)
  }

  @block_count += size
  @ports += if arity == 1 { 2 * Int(@heap.run_length(node)) } else { arity + 1 }
  @follow(cell_of(node, 1), cell_of(node, 1) + arity)
  @nodes = proof_only(@nodes + [node])
}

// The blocks that are left have to hold nodes that face each other, or hang from those that do.
fn Audit.check_circles(edit self) {
  proved require @is_in_order()
  claim @is_in_order()
    and @keeps_blocks(old self)
    and @keeps_wires(old self)
    and @keeps_links(old self)
  claim @pending.is_empty()

  var nodes = List<Block>(), faced = List<Block>()
  for block in @heap.first_node..@heap.tags.size {
    if @blocks.has(block) { continue }
    nodes.push(Block(block))
    @check_node(Block(block))
  }

  while @pending.pop() is some(link) {
    invariant every other: Block {
      other >= max_blocks
        or @link_balance(other) + faced.count_of(other)
          == (old self).link_balance(other) + nodes.count_of(other)
    }

    if not @count_if_shared(link) { faced.push(link) }
  }

  faced.sort()
  if faced != nodes { panic("a main port has no wire, or two") }
}

fn check_shared_links(board: Board, heap: Heap, shared_links: [u32]) {
  claim every tree, _ in heap.censuses {
    is_boxed(heap, tree) and (shared_links.get(tree) else 0) == link_in(heap, 2 * tree + 1)
  }

  claim every block: Block {
    (shared_links.get(block) else 0) == 0
      or is_leaf(board.kinds, heap, block)
      or heap.censuses.has(block)
  }

  for tree, _ in heap.censuses {
    if not is_box(heap, tree) or shared_links[tree] != copy_count(heap, tree) {
      panic("a box's links aren't as many as its copies")
    }
  }

  for block, count in shared_links {
    if count == 0 { continue }
    is_leaf = leads_to_shared_leaf(Block(block))
      and heap.tags[block] == block
      and board.kinds[block].arity == 0
    if not is_leaf and not heap.censuses.has(Block(block)) {
      panic("a wire leads to something that isn't a leaf or a box")
    }
  }
}

// Returns how many more ports there would be if the boxes' copies weren't shared.
fn copied_ports(heap: Heap) -> i128 {
  var ports: i128 = 0
  for tree, census in heap.censuses { ports += i128(copy_count(heap, tree) - 1) * census.ports }
  ports
}

// Checks the nodes of a list for as long as each item is a leaf or a box, and returns the rest.
inline fn Audit.pass_items(edit self, first: Block) -> Block {
  proved require @is_in_order()
  claim @is_in_order() and @keeps_blocks(old self) and @keeps_wires(old self)
  claim every block: Block {
    block >= max_blocks
      or @link_balance(block) + Int(block == result)
        == (old self).link_balance(block) + Int(block == first)
  }

  (cells, tags) = (@heap.cells[..], @heap.tags[..])
  edit words = @blocks.words[..]
  edit shared_links = @shared_links[..]
  var node = first, count = 0, boxes = 0

  // A list's nodes are mostly neighbors, so the word with their marks is kept out of memory.
  var place = node / 64, word = words[place]
  spec var nodes = @nodes
  while not leads_to_shared_leaf(node) and @has_two_ports[tags[node]] {
    invariant total_size(@board.kinds, @heap, nodes) == @block_count + count
    invariant every block: Int {
      Int(is_marked(words.with_item_at(place, word), block))
          - owners(@board.kinds, @heap, nodes, block)
        == (old self).block_balance(block)
    }

    invariant every cell: Int {
      not has_wire_to_cell(@heap, cell)
        or holders(@board.kinds, @heap, nodes, cell) == holders(@board.kinds, @heap, @nodes, cell)
    }

    invariant every block: Block {
      followed = nodes.count_of(block) + (shared_links.get(block) else 0) + Int(block == node)
      block >= max_blocks
        or @pending.count_of(block) + followed - node_links(@board.kinds, @heap, nodes, block)
          == (old self).link_balance(block) + Int(block == first)
    }

    (item, rest) = (cells[cell_of(node, 1)], cells[cell_of(node, 2)])
    if not is_main(item) or not is_main(rest) { break }

    // Which of the two an item is can be hard to predict, so they're told apart without a branch.
    is_boxed = Int(tags[item] == box_tag)
    if is_boxed + Int(leads_to_shared_leaf(item)) == 0 { break }
    if node / 64 != place {
      words[place] = word
      place = node / 64
      word = words[place]
    }

    word = with_mark(word, node)
    shared_links[item] += 1
    count += 1
    boxes += is_boxed
    spec nodes = nodes + [node]
    node = rest
  }

  words[place] = word
  @nodes = proof_only(nodes)
  @block_count += count
  @ports += 4 * count - boxes
  node
}
