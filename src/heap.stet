// A net in the machine's memory, with the operations that wiring programs are made of. blocks.stet
// shows how a node is laid out.
//
// The first blocks are the shared leaves. Then come the wiring programs' spare cell, the cells of
// the net's outside connections, and the nodes.
import ./blocks {
  Block, Link, blocks_for, cell_at, cell_of, is_main, length_cell, link_to, max_blocks, quick_kinds,
  rare_tag,
}
import ./diagram { Kind }
import ./netlist { Netlist, adds_wire, moves_wire, splices_wires }
import ./sharing { Census }
import ./soundness { length_at }

// The net needs more memory than 32-bit links can address.
pub data Full {}

pub const spare_block: Block = quick_kinds
pub const first_outside_cell = cell_of(spare_block + 1, 1)

// Ends a list of free blocks, in which each one's first cell has the next.
const nowhere: Block = 0

// Single blocks are added to the heap this many at a time.
const batch = 256

pub const max_run = u32.max_value()

// Two nodes that are joined at their main ports.
pub data Pair { a: Block, b: Block }

pub type Heap {
  pub cells: List<Link>,
  pub tags: List<u8>,
  rare_kinds: List<Kind> = [],  // By block, as far as the last one whose tag is `rare_tag`.
  pub readonly outside: Size,
  pub readonly first_node: Size,
  pub capacity: Int = max_blocks,
  pub readonly used: Int = 0,  // How many blocks hold nodes.
  free_single: Block = nowhere,
  free_wide: List<Block> = [],               // By size in blocks.
  pub censuses: Map<Block, Census> = Map(),  // By box.
  pub loops: Int = 0,
  pub pairs: List<Pair> = [],  // Those that haven't been looked at, oldest first.
  pub stuck: List<Pair> = [],  // Those that have no rule.
}

pub fn Heap.new(outside: Size) -> Heap fails Full {
  // Any net can be built from here, a wire at a time.
  claim if succeeds {
    every net: Netlist {
      is_empty = net.links.size == net.peers.size
        and net.loops == 0
        and every link in net.links { link is none }
      if is_empty { net.is_in(result) }
    }
  }

  first_node = (first_outside_cell + outside + 1) / 2
  if first_node > max_blocks { fail Full {} }
  Heap {
    cells: List.filled(2 * first_node, Link(0)),
    tags: List.filled_by(first_node, block => u8(min(block, rare_tag))),
    outside,
    first_node,
  }
}

pub fn Heap.empty() -> Heap {
  Heap(0) catch _ { panic("a net with no ports fits") }
}

pub inline fn Heap.kind(self, node: Block) -> Kind {
  tag = @tags[node]
  if tag < rare_tag { tag } else { @rare_kinds[node] }
}

// The same for claims, which need an answer for any block. It's -1 if there's no kind.
pub spec fn Heap.kind_at(self, block: Int) -> Int {
  tag = @tags.get(block) else return -1
  if tag < rare_tag { return tag }
  if @rare_kinds.get(block) is some(kind) { kind } else { -1 }
}

// Whether a link leads to the main port of a node of this kind, and not to a box.
pub inline fn Heap.leads_to(self, link: Link, kind: Kind) -> Bool {
  if not is_main(link) { return false }
  if kind < quick_kinds {
    @tags[link] == kind
  } else {
    @tags[link] == rare_tag and @rare_kinds[link] == kind
  }
}

// Whether every block that had a kind still has it, but for this one.
pub spec fn Heap.keeps_kinds(self, before: Heap, changed: Int) -> Bool {
  every block in 0..before.tags.size {
    block == changed or before.kind_at(block) < 0 or @kind_at(block) == before.kind_at(block)
  }
}

// Whether the pairs, the closed wires and all the cells but this one are as they were.
pub spec fn Heap.keeps_wires(self, before: Heap, changed: Int) -> Bool {
  @pairs == before.pairs
    and @stuck == before.stuck
    and @loops == before.loops
    and @cells.size >= before.cells.size
    and every cell, link in before.cells { cell == changed or @cells[cell] == link }
}

pub spec fn Heap.has_cells_for_blocks(self) -> Bool { @cells.size == 2 * @tags.size }

pub inline fn Heap.label(edit self, node: Block, kind: Kind) {
  claim @kind_at(node) == kind and @keeps_kinds(old self, node) and @tags.size == old @tags.size

  if kind < quick_kinds { @tags[node] = u8(kind) } else { @label_rare(node, kind) }
}

fn Heap.label_rare(edit self, node: Block, kind: Kind) {
  @tags[node] = rare_tag
  @rare_kinds.grow_to(Int(node) + 1, 0)
  @rare_kinds[node] = kind
}

// Returns a new node, whose ports are vacant. A vacant port isn't marked, and just has a stale link
// until it's joined again.
pub inline fn Heap.create(edit self, kind: Kind, arity: Size) -> Block fails Full {
  size = blocks_for(kind, arity)
  if size == 0 { return kind }
  @create_sized(kind, size)
}

// Whether a node has been given a kind and a length, and nothing else in the net has changed.
pub spec fn Heap.is_given(self, before: Heap, node: Block, kind: Kind, length: u32) -> Bool {
  @kind_at(node) == kind
    and @cells.get(2 * node + 1) == length
    and @keeps_kinds(before, node)
    and @keeps_wires(before, 2 * node + 1)
    and @has_cells_for_blocks()
}

// If the node is a run, it has the length 1.
pub inline fn Heap.create_sized(edit self, kind: Kind, size: Int) -> Block fails Full {
  claim if succeeds and (old self).has_cells_for_blocks() { @is_given(old self, result, kind, 1) }
  claim if succeeds { @used == old @used + size }

  node = @allocate(size)
  @label(node, kind)
  @set_run_length(node, 1)
  node
}

pub inline fn Heap.create_run(edit self, kind: Kind, length: u32) -> Block fails Full {
  claim if succeeds and (old self).has_cells_for_blocks() {
    @is_given(old self, result, kind, length)
  }

  claim if succeeds { @used == old @used + 1 }

  run = @allocate(1)
  @label(run, kind)
  @set_run_length(run, length)
  run
}

pub inline fn Heap.allocate(edit self, size: Int) -> Block fails Full {
  claim if succeeds and (old self).has_cells_for_blocks() {
    @keeps_kinds(old self, -1) and @keeps_wires(old self, -1) and @has_cells_for_blocks()
  }

  claim @used == old @used + size

  @used += size
  if size != 1 { return @allocate_wide(size) }
  if @free_single == nowhere { @add_batch() }
  node = @free_single
  @free_single = @cells[cell_of(node, 1)]
  node
}

fn Heap.add_batch(edit self) fails Full {
  claim if succeeds and (old self).has_cells_for_blocks() {
    @keeps_kinds(old self, -1) and @keeps_wires(old self, -1) and @has_cells_for_blocks()
  }

  size = (@capacity - @tags.size).clamp(1, batch)
  first = @grow(size)
  for at in 1..size { @cells[cell_of(first, 1) + 2 * (at - 1)] = Block(first + at) }
  @free_single = first
}

inline fn Heap.allocate_wide(edit self, size: Int) -> Block fails Full {
  if size >= @free_wide.size { @free_wide.grow_to(size + 1, nowhere) }
  node = @free_wide[size]
  if node == nowhere { return @grow(size) }
  @free_wide[size] = @cells[cell_of(node, 1)]
  node
}

fn Heap.grow(edit self, size: Int) -> Block fails Full {
  first = @tags.size
  if first + size > @capacity { fail Full {} }
  @cells.grow_by(2 * size, nowhere)
  @tags.grow_by(size, 0)
  Block(first)
}

pub inline fn Heap.free(edit self, node: Block, size: Int) {
  claim @keeps_wires(old self, 2 * node) and @used == old @used - size

  @used -= size
  if size == 1 {
    @cells[cell_of(node, 1)] = replace(edit @free_single, node)
  } else {
    @cells[cell_of(node, 1)] = replace(edit @free_wide[size], node)
  }
}

// Calls `visit` with the start and the size of everything that's free.
pub fn Heap.each_free(self, visit: fn(Block, Int)) {
  for size in 1..max(@free_wide.size, 2) {
    var block = if size == 1 { @free_single } else { @free_wide[size] }
    while block != nowhere {
      visit(block, size)
      block = @cells[cell_of(block, 1)]
    }
  }
}

// Puts a wire between two vacant ports.
pub inline fn Heap.join(edit self, a: Link, b: Link) {
  claim adds_wire(old self, self, a, b)

  if is_main(b) { @join_main(a, b) } else { @join_cell(a, cell_at(b)) }
  proof netlist.joining_adds_a_wire(old self, self, a, b)
}

inline fn Heap.join_main(edit self, link: Link, node: Block) {
  if is_main(link) { @pairs.push(Pair { a: link, b: node }) } else { @cells[cell_at(link)] = node }
}

inline fn Heap.join_cell(edit self, link: Link, cell: Int) {
  @cells[cell] = link
  if not is_main(link) { @cells[cell_at(link)] = link_to(cell) }
}

pub inline fn Heap.join_cells(edit self, a: Int, b: Int) {
  claim adds_wire(old self, self, max_blocks + a, max_blocks + b)

  @cells[a] = link_to(b)
  @cells[b] = link_to(a)
}

pub inline fn Heap.join_mains(edit self, a: Block, b: Block) {
  claim if is_main(a) and is_main(b) { adds_wire(old self, self, a, b) }

  @pairs.push(Pair { a, b })
  proof netlist.joining_adds_a_wire(old self, self, a, b)
}

// Joins a main port to an auxiliary one.
pub inline fn Heap.hang(edit self, node: Block, cell: Int) {
  claim if is_main(node) { adds_wire(old self, self, node, max_blocks + cell) }

  @cells[cell] = node
}

// Unplugs a cell's wire, and plugs it into another cell.
pub inline fn Heap.move(edit self, from: Int, to: Int) {
  claim moves_wire(old self, self, from, max_blocks + to)

  @join_cell(@cells[from], to)
}

// Unplugs a cell's wire, and plugs it into a node's main port.
pub inline fn Heap.plug(edit self, from: Int, node: Block) {
  claim if is_main(node) { moves_wire(old self, self, from, node) }

  @join_main(@cells[from], node)
  proof netlist.joining_moves_a_wire(old self, self, from, node)
}

// Unplugs two cells' wires, and joins them to each other.
pub inline fn Heap.splice(edit self, a: Int, b: Int) {
  claim splices_wires(old self, self, a, b)

  if @cells[a] == link_to(b) { @loops += 1 } else { @join(@cells[a], @cells[b]) }
  proof netlist.joining_splices_wires(old self, self, a, b)
}

pub inline fn Heap.run_length(self, run: Block) -> u32 { @cells[length_cell(run)] }

pub inline fn Heap.set_run_length(edit self, run: Block, length: u32) {
  @cells[length_cell(run)] = length
}

// Takes nodes off a run, and returns whether any are left.
pub inline fn Heap.shorten(edit self, run: Block, length: u32) -> Bool {
  @cells[length_cell(run)] -= length
  @run_length(run) > 0
}

// Splits the first node off a run whose main port is vacant, and returns that node.
pub inline fn Heap.peel(edit self, run: Block) -> Block fails Full {
  claim if succeeds and (old self).has_cells_for_blocks() { length_at(self, result) == 1 }
  claim if old @cells.get(2 * run + 1) == 1 {
    succeeds and result == run and identical(self, old self)
  }

  // One node of the run's kind faces the rest, if it was given a block that wasn't the run's.
  claim if succeeds and result != run and (old self).has_cells_for_blocks() {
    @kind_at(result) == (old self).kind_at(run)
      and @kind_at(run) == @kind_at(result)
      and length_at(self, result) == 1
      and length_at(self, run) == length_at(old self, run) - 1
      and @cells[2 * result] == run
      and every cell, link in old @cells {
        cell == 2 * run + 1 or cell / 2 == result or @cells[cell] == link
      }
  }

  if @run_length(run) == 1 { return run }
  _ = @shorten(run, 1)
  first = @create_run(@kind(run), 1)
  @hang(run, cell_of(first, 1))
  first
}

// Whether a run goes on in another block.
pub inline fn Heap.is_continued(self, run: Block) -> Bool {
  next = @cells[cell_of(run, 1)]
  is_main(next)
    and @tags[next] == @tags[run]
    and (@tags[run] < rare_tag or @rare_kinds[next] == @rare_kinds[run])
}

// Merges into a run the ones that continue it. Nothing does that as they're made, since a link to a
// cell doesn't say whose cell it is.
pub inline fn Heap.gather(edit self, run: Block) {
  if @is_continued(run) { @absorb_all(run) }
}

fn Heap.absorb_all(edit self, run: Block) {
  while @absorb_next(run) {}
}

// Returns false if the run doesn't go on, or if the two are too long to be one.
inline fn Heap.absorb_next(edit self, run: Block) -> Bool {
  spec absorbed = old @cells.get(2 * run) else 0
  spec far = old @cells.get(2 * absorbed) else 0
  claim if result {
    is_main(absorbed) and @tags[absorbed] == @tags[run] and @kind_at(absorbed) == @kind_at(run)
  } else {
    identical(self, old self)
  }

  // The run has the nodes of both, and ends on the wire that the second ended on.
  claim if result
      and absorbed != run
      and (is_main(far) or (cell_at(far) / 2 != run and cell_at(far) / 2 != absorbed)) {
    length_at(self, run) == length_at(old self, run) + length_at(old self, absorbed)
      and @cells[2 * run] == far
      and (is_main(far) or @cells[cell_at(far)] == max_blocks + 2 * run)
  }

  if not @is_continued(run) { return false }
  next = @cells[cell_of(run, 1)]
  length = @run_length(run).checked_add(@run_length(next)) else return false
  @set_run_length(run, length)
  @move(cell_of(next, 1), cell_of(run, 1))
  @free(next, 1)
  true
}
