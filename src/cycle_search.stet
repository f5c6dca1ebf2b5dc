// Finds a cycle (see cycles.stet) by running the rules' own programs on a scrap of net, so no kind
// is special.
import ./blocks { Block, Link, blocks_for, cell_of, is_main, link_to }
import ./board { Board }
import ./cycles { Cycle, Role }
import ./diagram { Kind }
import ./heap { Full, Heap, Pair, first_outside_cell }
import ./sharing { is_box }

const max_rewrites = 16

// What's beyond one of the agent's ports, as far as a search has looked.
data Feed {
  kind: Kind?,  // The leaf or the chain that's there in the real net, if either is.
  taken: u32 = 0,
}

// A copy of the agent, alone in a net whose outside connections are its ports.
type Scrap { board: read Board, agent: Kind, heap: Heap, feeds: List<Feed> }

// Looks for a cycle that starts with this pair. `rewrite` does one rewrite in a heap and returns
// its rule, or returns none to give up.
pub fn find_cycle(
  board: Board,
  heap: Heap,
  chain: Block,
  agent: Block,
  rewrite: fn(edit Heap, Pair) -> u32? fails Full,
) -> Cycle? fails Full {
  kind = heap.kind(agent)
  arity = board.kinds[kind].arity
  var scrap = Scrap { board, agent: kind, heap: Heap(arity + 1), feeds: [feed(board, heap, chain)] }
  stand_in = scrap.heap.create(kind, arity)
  scrap.heap.hang(stand_in, first_outside_cell)
  for slot in 1..=arity {
    scrap.heap.join_cells(cell_of(stand_in, slot), first_outside_cell + slot)
    scrap.feeds.push(feed(board, heap, heap.cells[cell_of(agent, slot)]))
  }

  var rules = List<u32>()
  while rules.size < max_rewrites and (not scrap.heap.pairs.is_empty() or scrap.supply()) {
    pair = scrap.heap.pairs.pop() else panic("a node that's supplied makes a pair")
    rules.push(try rewrite(edit scrap.heap, pair))
    roles = scrap.roles() else continue
    return Cycle { stride: scrap.feeds[0].taken, roles, rules }
  }

  none
}

fn feed(board: Board, heap: Heap, link: Link) -> Feed {
  if not is_main(link) or is_box(heap, link) { return Feed { kind: none } }
  kind = heap.kind(link)
  Feed { kind: if board.kinds[kind].arity <= 1 { kind } else { none } }
}

// Brings in the next node from beyond a port where something is waiting for it. The main chain is
// the last choice. Returns false if there's no such port.
fn Scrap.supply(edit self) -> Bool fails Full {
  for port in reverse 0..@feeds.size {
    cell = first_outside_cell + port
    waiting = @heap.cells[cell]
    kind = @feeds[port].kind else continue
    arity = @board.kinds[kind].arity
    if arity == 0 and @feeds[port].taken > 0 { continue }
    if not is_main(waiting) or @board.find_rule(kind, @heap.kind(waiting)) is none { continue }

    node = @heap.create(kind, arity)
    @heap.plug(cell, node)
    if arity == 1 { @heap.join_cells(cell_of(node, 1), cell) }
    @feeds[port].taken += 1
    return true
  }

  false
}

// Returns the roles of the agent's ports, if the scrap is back where it started but for chains.
fn Scrap.roles(self) -> List<(u32, Role)>? {
  agent = @heap.cells[first_outside_cell]
  if not @heap.pairs.is_empty() or @heap.loops > 0 { return none }
  if not is_main(agent) or @heap.kind(agent) != @agent { return none }

  var roles = List<(u32, Role)>(), blocks = blocks_for(@agent, @feeds.size - 1)
  for slot in 1..@feeds.size {
    cell = cell_of(agent, slot)
    if @feeds[slot].taken == 0 and @heap.cells[cell] == link_to(first_outside_cell + slot) {
      continue
    }

    role = try @role(slot, cell)
    if role is :hold(leaf) { blocks += blocks_for(leaf, 0) }
    if role is :wrap(_, length) | :emit(_, length) { blocks += length }
    roles.push((u32(slot), role))
  }

  // Any other block would belong to an island, which a pass would leave behind.
  if blocks == @heap.used { roles } else { none }
}

fn Scrap.role(self, slot: Size, cell: Int) -> Role? {
  beyond = first_outside_cell + slot
  Feed { kind: fed, taken } = @feeds[slot]
  if taken > 0 and fed is some(kind) {
    if @board.kinds[kind].arity == 0 {
      return if @heap.leads_to(@heap.cells[cell], kind) { :hold(kind) } else { none }
    }

    return if @heap.cells[cell] == link_to(beyond) { :consume(kind, taken) } else { none }
  }

  if @chain_between(cell, beyond) is some((kind, length)) { return :wrap(kind, length) }
  (kind, length) = try @chain_between(beyond, cell)
  :emit(kind, length)
}

// Returns the kind and length of a chain that faces one cell and ends at another.
fn Scrap.chain_between(self, first: Int, last: Int) -> (Kind, u32)? {
  var link = @heap.cells[first], length: u32 = 0
  if not is_main(link) { return none }
  kind = @heap.kind(link)
  if @board.kinds[kind].arity != 1 { return none }
  while is_main(link) and @heap.kind(link) == kind {
    link = @heap.cells[cell_of(link, 1)]
    length += 1
  }

  if link == link_to(last) { (kind, length) } else { none }
}
