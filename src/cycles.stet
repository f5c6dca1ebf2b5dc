// Shortcuts along chains. Rules often come back to where they started: an adder that has passed one
// S of a number faces the next S, and only the lengths of some chains have changed. Such a cycle
// can be repeated along a whole run at once, by changing those lengths.
//
// Cycles are found by running the rules' own programs on a scrap of net, so no kind is special. A
// shortcut only does rewrites that the net could have done next, which can't change the outcome.
import ./blocks { Block, Link, blocks_for, cell_of, is_main, link_to, max_blocks, rare }
import ./board { Board }
import ./diagram { Kind }
import ./heap { Full, Heap, Pair, first_outside_cell, max_run }
import ./sharing { is_box }
import ./soundness { length_at, link_in }

// What one pass of a cycle does at an auxiliary port of the agent, the node that moves on the
// chain.
type Role =
  | hold(Kind)          // It needs this leaf there, and leaves another.
  | consume(Kind, u32)  // It uses up so many nodes of a chain that faces the agent.
  | wrap(Kind, u32)     // It adds so many nodes that face the agent.
  | emit(Kind, u32)     // It adds so many nodes that face away.

data Cycle {
  stride: u32,       // How many nodes of the main chain a pass uses up.
  rules: List<u32>,  // Those that a pass uses, once for each use.

  // By slot. The ports that a pass leaves alone aren't listed, since a rewrite spends no time on
  // them.
  roles: List<(u32, Role)>,
} where every at in 1..roles.size { roles[at - 1].0 < roles[at].0 }

// The cycles that start with one rule. They can differ by what's on the agent's ports.
pub type Cycles {
  known: List<Cycle> = [],
  passes: List<i128> = [],  // By cycle. A long run of passes can outgrow 64 bits.
}

pub fn Cycles.new() -> Cycles { Cycles {} }

const max_known = 8
const max_rewrites = 16

pub inline fn Cycles.is_empty(self) -> Bool { @known.is_empty() }

pub inline fn Cycles.is_full(self) -> Bool { @known.size >= max_known }

// Takes as many passes of a known cycle as the chains allow. Returns false if none applies.
pub inline fn Cycles.repeat(edit self, edit heap: Heap, chain: Block, agent: Block) -> Bool
    fails Full {
  for at, cycle in @known {
    cycle.gather_feeds(edit heap, agent)
    passes = cycle.count_passes(heap, chain, agent)
    if passes > 0 {
      cycle.apply(edit heap, chain, agent, passes)
      @passes[at] += passes
      return true
    }
  }

  false
}

inline fn Cycle.gather_feeds(self, edit heap: Heap, agent: Block) {
  for (slot, role) in @roles {
    :consume(kind, _) = role else continue
    link = heap.cells[cell_of(agent, slot)]
    if heap.leads_to(link, kind) { heap.gather(link) }
  }
}

// Whether each of so many passes would find what the search found, and no run would overflow.
spec fn Cycle.allows(self, heap: Heap, chain: Block, agent: Block, passes: Int) -> Bool {
  passes * @stride <= length_at(heap, chain) and every (slot, role) in @roles {
    role.allows(heap, link_in(heap, 2 * agent + slot - 1), passes)
  }
}

spec fn Role.allows(self, heap: Heap, link: Int, passes: Int) -> Bool {
  match self {
    :hold(kind) => faces(heap, link, kind)
    :consume(kind, stride) => faces(heap, link, kind) and passes * stride <= length_at(heap, link)
    :wrap(_, stride) | :emit(_, stride) => passes * stride <= max_run
  }
}

spec fn faces(heap: Heap, link: Int, kind: Kind) -> Bool {
  link < max_blocks and heap.tags.get(link) == min(kind, rare) and heap.kind_at(link) == kind
}

inline fn Cycle.count_passes(self, heap: Heap, chain: Block, agent: Block) -> u32 {
  claim result == 0 or @allows(heap, chain, agent, result)
  claim not @allows(heap, chain, agent, result + 1)

  var passes = divide(heap.run_length(chain), @stride)
  for (slot, role) in @roles {
    link = heap.cells[cell_of(agent, slot)]
    match role {
      :hold(kind) => if not heap.leads_to(link, kind) { return 0 }
      :consume(kind, stride) => {
        if not heap.leads_to(link, kind) { return 0 }
        passes = min(passes, divide(heap.run_length(link), stride))
      }
      :wrap(_, stride) | :emit(_, stride) => passes = min(passes, divide(max_run, stride))
    }
  }

  passes
}

inline fn divide(length: u32, stride: u32) -> u32 {
  if stride == 1 { length } else { length / stride }
}

// The agent's own pair is the newest afterward, so that it finishes a chain before another node
// starts on it. Otherwise chains would reach that node in short pieces.
inline fn Cycle.apply(self, edit heap: Heap, chain: Block, agent: Block, passes: u32) fails Full {
  proved require @allows(heap, chain, agent, passes)

  // Each chain changes by as many nodes as that many single passes would change it.
  claim before consume(_, cell, count) {
    any (slot, role) in @roles {
      cell == 2 * agent + slot - 1 and role is :consume(_, stride) and count == passes * stride
    }
  }

  claim before wrap(_, cell, kind, count) {
    any (slot, role) in @roles {
      cell == 2 * agent + slot - 1
        and role is :wrap(added, stride)
        and kind == added
        and count == passes * stride
    }
  }

  claim before emit(_, cell, kind, count) {
    any (slot, role) in @roles {
      cell == 2 * agent + slot - 1
        and role is :emit(added, stride)
        and kind == added
        and count == passes * stride
    }
  }

  claim before advance(_, run, node, count) {
    run == chain and node == agent and count == passes * @stride
  }

  claim if succeeds {
    advance.calls.size == 1
      and consume.calls.size == @roles.count(entry => entry.1 is :consume(_, _))
      and wrap.calls.size == @roles.count(entry => entry.1 is :wrap(_, _))
      and emit.calls.size == @roles.count(entry => entry.1 is :emit(_, _))
  }

  for (slot, role) in @roles {
    cell = cell_of(agent, slot)
    match role {
      :hold(_) => {}
      :consume(_, stride) => consume(edit heap, cell, passes * stride)
      :wrap(kind, stride) => _ = wrap(edit heap, cell, kind, passes * stride)
      :emit(kind, stride) => _ = emit(edit heap, cell, kind, passes * stride)
    }
  }

  advance(edit heap, chain, agent, passes * @stride)
}

// The claims below are about a wire that leads out of the blocks that are changed. That's so in a
// sound heap, as long as a new run gets a block that was free.
spec fn avoids(link: Int, block: Int) -> Bool {
  link < max_blocks or (link - max_blocks) / 2 != block
}

spec fn can_insert(heap: Heap, cell: Int, run: Block) -> Bool {
  far = link_in(heap, cell)
  heap.has_cells_for_blocks()
    and cell < heap.cells.size
    and far != max_blocks + cell
    and run < max_blocks
    and cell / 2 != run
    and avoids(far, run)
}

// Takes nodes off the run that hangs from a cell.
inline fn consume(edit heap: Heap, cell: Int, count: u32) {
  spec run = link_in(old heap, cell)
  spec rest = link_in(old heap, 2 * run)
  claim if count < length_at(old heap, run) {
    length_at(heap, run) == length_at(old heap, run) - count
      and heap.keeps_wires(old heap, 2 * run + 1)
  } else {
    count == length_at(old heap, run)
      and if cell / 2 != run and avoids(rest, run) {
        has_wire(heap, max_blocks + cell, rest)
      } else {
        true
      }
  }

  first = heap.cells[cell]
  if not heap.shorten(first, count) {
    heap.move(cell_of(first, 1), cell)
    heap.free(first, 1)
  }
}

// Puts a run on a cell's wire, facing the cell, and returns it.
inline fn wrap(edit heap: Heap, cell: Int, kind: Kind, count: u32) -> Block fails Full {
  spec far = link_in(old heap, cell)
  claim if succeeds and can_insert(old heap, cell, result) {
    is_run(heap, result, kind, count)
      and link_in(heap, cell) == result
      and has_wire(heap, max_blocks + 2 * result, far)
  }

  run = heap.create_run(kind, count)
  heap.move(cell, cell_of(run, 1))
  heap.hang(run, cell)
  run
}

// Puts a run on a cell's wire, facing away from the cell, and returns it.
inline fn emit(edit heap: Heap, cell: Int, kind: Kind, count: u32) -> Block fails Full {
  spec far = link_in(old heap, cell)
  claim if succeeds and can_insert(old heap, cell, result) {
    is_run(heap, result, kind, count)
      and has_wire(heap, far, result)
      and has_wire(heap, max_blocks + 2 * result, max_blocks + cell)
  }

  run = heap.create_run(kind, count)
  heap.plug(cell, run)
  heap.join_cells(cell_of(run, 1), cell)
  run
}

// Takes nodes off the main chain, and has the agent face what's left.
inline fn advance(edit heap: Heap, chain: Block, agent: Block, count: u32) {
  spec rest = link_in(old heap, 2 * chain)
  claim if count < length_at(old heap, chain) {
    length_at(heap, chain) == length_at(old heap, chain) - count
      and heap.pairs == old heap.pairs + [Pair { a: chain, b: agent }]
  } else {
    count == length_at(old heap, chain)
      and if agent < max_blocks and avoids(rest, chain) {
        has_wire(heap, rest, agent)
      } else {
        true
      }
  }

  if heap.shorten(chain, count) {
    heap.join_mains(chain, agent)
  } else {
    heap.plug(cell_of(chain, 1), agent)
    heap.free(chain, 1)
  }
}

spec fn is_run(heap: Heap, run: Int, kind: Kind, length: Int) -> Bool {
  heap.kind_at(run) == kind and length_at(heap, run) == length
}

spec fn has_wire(heap: Heap, a: Int, b: Int) -> Bool {
  (a < max_blocks or link_in(heap, a - max_blocks) == b)
    and (b < max_blocks or link_in(heap, b - max_blocks) == a)
    and (a >= max_blocks
      or b >= max_blocks
      or heap.pairs.last() is some(pair) and pair.a == a and pair.b == b)
}

// How many times the passes of the first cycles have used a rule.
spec fn Cycles.uses(self, rule: Int, cycles: Int) -> Int {
  cycle = @known.get(cycles - 1) else return 0
  @uses(rule, cycles - 1)
    + (@passes.get(cycles - 1) else 0) * cycle.rules.count(each => each == rule)
}

pub fn Cycles.add_uses(self, edit counts: Map<u32, i128>) {
  // Each pass is counted once for each use that it makes of a rule.
  claim every rule: u32 {
    (counts.get(rule) else 0) == ((old counts).get(rule) else 0) + @uses(rule, @known.size)
  }

  for at, cycle in @known {
    for done, used in cycle.rules {
      invariant every rule: u32 {
        so_far = @uses(rule, at)
          + (@passes.get(at) else 0) * cycle.rules[..done].count(each => each == rule)
        (counts.get(rule) else 0) == ((old counts).get(rule) else 0) + so_far
      }

      counts.get_or_insert(used, 0) += @passes[at]
    }
  }
}

// What's beyond one of the agent's ports, as far as a search has looked.
data Feed {
  kind: Kind?,  // The leaf or the chain that's there in the real net, if either is.
  taken: u32 = 0,
}

// A copy of the agent, alone in a net whose outside connections are its ports.
type Scrap { board: read Board, agent: Kind, heap: Heap, feeds: List<Feed> }

// Looks for a cycle that starts with this pair. `rewrite` does one rewrite in a heap and returns
// its rule, or returns none if the pair has no rule.
pub fn Cycles.search(
  edit self,
  board: Board,
  heap: Heap,
  chain: Block,
  agent: Block,
  rewrite: fn(edit Heap, Pair) -> u32? fails Full,
) fails Full {
  kind = heap.kind(agent)
  arity = board.kinds[kind].arity
  var scrap = Scrap { board, agent: kind, heap: Heap(arity + 1), feeds: [feed(board, heap, chain)] }
  stand_in = scrap.heap.create(kind, arity)
  scrap.heap.hang(stand_in, first_outside_cell)
  for slot in 1..=arity {
    scrap.heap.join_cells(cell_of(stand_in, slot), first_outside_cell + slot)
    scrap.feeds.push(feed(board, heap, heap.cells[cell_of(agent, slot)]))
  }

  var rules = List<u32>()
  while rules.size < max_rewrites and (not scrap.heap.pairs.is_empty() or scrap.supply()) {
    pair = scrap.heap.pairs.pop() else panic("a node that's supplied makes a pair")
    rules.push(rewrite(edit scrap.heap, pair) else return)
    roles = scrap.roles() else continue
    cycle = Cycle { stride: scrap.feeds[0].taken, roles, rules }
    if not @known.has(cycle) {
      @known.push(cycle)
      @passes.push(0)
    }

    return
  }
}

fn feed(board: Board, heap: Heap, link: Link) -> Feed {
  if not is_main(link) or is_box(heap, link) { return Feed { kind: none } }
  kind = heap.kind(link)
  Feed { kind: if board.kinds[kind].arity <= 1 { kind } else { none } }
}

// Brings in the next node from beyond a port where something is waiting for it. The main chain is
// the last choice. Returns false if there's no such port.
fn Scrap.supply(edit self) -> Bool fails Full {
  for port in reverse 0..@feeds.size {
    cell = first_outside_cell + port
    waiting = @heap.cells[cell]
    kind = @feeds[port].kind else continue
    arity = @board.kinds[kind].arity
    if arity == 0 and @feeds[port].taken > 0 { continue }
    if not is_main(waiting) or @board.find_rule(kind, @heap.kind(waiting)) is none { continue }

    node = @heap.create(kind, arity)
    @heap.plug(cell, node)
    if arity == 1 { @heap.join_cells(cell_of(node, 1), cell) }
    @feeds[port].taken += 1
    return true
  }

  false
}

// Returns the roles of the agent's ports, if the scrap is back where it started but for chains.
fn Scrap.roles(self) -> List<(u32, Role)>? {
  agent = @heap.cells[first_outside_cell]
  if not @heap.pairs.is_empty() or @heap.loops > 0 { return none }
  if not is_main(agent) or @heap.kind(agent) != @agent { return none }

  var roles = List<(u32, Role)>(), blocks = blocks_for(@agent, @feeds.size - 1)
  for slot in 1..@feeds.size {
    cell = cell_of(agent, slot)
    if @feeds[slot].taken == 0 and @heap.cells[cell] == link_to(first_outside_cell + slot) {
      continue
    }

    role = try @role(slot, cell)
    if role is :hold(leaf) { blocks += blocks_for(leaf, 0) }
    if role is :wrap(_, length) | :emit(_, length) { blocks += length }
    roles.push((u32(slot), role))
  }

  // Any other block would belong to an island, which a pass would leave behind.
  if blocks == @heap.used { roles } else { none }
}

fn Scrap.role(self, slot: Size, cell: Int) -> Role? {
  beyond = first_outside_cell + slot
  Feed { kind: fed, taken } = @feeds[slot]
  if taken > 0 and fed is some(kind) {
    if @board.kinds[kind].arity == 0 {
      return if @heap.leads_to(@heap.cells[cell], kind) { :hold(kind) } else { none }
    }

    return if @heap.cells[cell] == link_to(beyond) { :consume(kind, taken) } else { none }
  }

  if @chain_between(cell, beyond) is some((kind, length)) { return :wrap(kind, length) }
  (kind, length) = try @chain_between(beyond, cell)
  :emit(kind, length)
}

// Returns the kind and length of a chain that faces one cell and ends at another.
fn Scrap.chain_between(self, first: Int, last: Int) -> (Kind, u32)? {
  var link = @heap.cells[first], length: u32 = 0
  if not is_main(link) { return none }
  kind = @heap.kind(link)
  if @board.kinds[kind].arity != 1 { return none }
  while is_main(link) and @heap.kind(link) == kind {
    link = @heap.cells[cell_of(link, 1)]
    length += 1
  }

  if link == link_to(last) { (kind, length) } else { none }
}
