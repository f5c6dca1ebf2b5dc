// Shortcuts along chains. Rules often come back to where they started: an adder that has passed one
// S of a number faces the next S, and only the lengths of some chains have changed. Such a cycle
// can be repeated along a whole run at once, by changing those lengths.
//
// A shortcut only does rewrites that the net could have done next, which can't change the outcome.
// cycle_search.stet finds the cycles, and patience.stet says when to search.
import ./blocks { Block, cell_of, max_blocks, rare_tag }
import ./board { Board }
import ./code { Code }
import ./cycle_search { find_cycle }
import ./diagram { Kind }
import ./heap { Full, Heap, Pair, max_run }
import ./patience { Patience, time_so_far }
import ./sites { Site, site_count }
import ./soundness { length_at, link_in }
import ./sparse { Sparse }

// What one pass of a cycle does at an auxiliary port of the agent, the node that moves on the
// chain.
pub type Role =
  | hold(Kind)          // It needs this leaf there, and leaves another.
  | consume(Kind, u32)  // It uses up so many nodes of a chain that faces the agent.
  | wrap(Kind, u32)     // It adds so many nodes that face the agent.
  | emit(Kind, u32)     // It adds so many nodes that face away.

pub data Cycle {
  stride: u32,       // How many nodes of the main chain a pass uses up.
  rules: List<u32>,  // Those that a pass uses, once for each use.

  // By slot. The ports that a pass leaves alone aren't listed, since a rewrite spends no time on
  // them.
  roles: List<(u32, Role)>,
} where every at in 1..roles.size { roles[at - 1].0 < roles[at].0 }

// The cycles that start at one site. They can differ by what's on the agent's ports.
type SiteCycles {
  known: List<Cycle> = [],
  passes: List<i128> = [],  // By cycle. A long run of passes can outgrow 64 bits.
}

const max_known = 8

// The largest body of a rule that a search tries before the net has used it.
const max_unused_ports = 256

pub type Cycles {
  sites: Sparse<SiteCycles>,
  patience: Patience,
  pub search_steps: Int = 256,  // A search takes about as long as this many rewrites.
  registers: List<Block> = [],  // They're made for the first search.
}

pub fn Cycles.new(board: Board) -> Cycles {
  Cycles { sites: Sparse(site_count(board), SiteCycles {}), patience: Patience(board) }
}

// Forgets the net, and the cycles that were found in it.
pub fn Cycles.reset(edit self) {
  @sites.reset()
  @patience.reset()
}

// Adds how many times the cycles have used each rule.
pub fn Cycles.add_uses(self, edit counts: Map<u32, i128>) {
  for site in @sites.changed { @sites.item(site).add_uses(edit counts) }
}

// A quick test that spares most pairs a call of `repeat`. A chain needs more than one node, and a
// site with no known cycle only has to be tried when it's no longer skipping pairs.
pub inline fn Cycles.is_worth_trying(edit self, heap: Heap, site: Site, chain: Block) -> Bool {
  (heap.run_length(chain) > 1 or heap.is_continued(chain))
    and not (@sites.item(site.number).known.is_empty() and @patience.skips(site))
}

// Takes a shortcut along a chain if it can, and returns whether it did. `uses` counts the net's
// single rewrites by rule.
pub inline fn Cycles.repeat(
  edit self,
  board: Board,
  code: Code,
  uses: Sparse<Int>,
  edit heap: Heap,
  rewrites: Int,
  site: Site,
  chain: Block,
  agent: Block,
) -> Bool fails Full {
  // A run of agents has to be taken apart one at a time.
  if board.kinds[heap.kind(agent)].arity == 1 and heap.run_length(agent) > 1 { return false }
  heap.gather(chain)
  edit cycles = @sites.change(site.number)
  if cycles.repeat(edit heap, chain, agent) { return true }

  now = time_so_far(heap, rewrites)
  if cycles.known.size == max_known or not @patience.is_due(site, now) { return false }
  @patience.note_search(site, now + @search_steps)
  @search(board, code, uses, heap, site, chain, agent)
  @sites.change(site.number).repeat(edit heap, chain, agent)
}

// Looks for a cycle that starts with this pair, and keeps it if it's new.
inline fn Cycles.search(
  edit self,
  board: Board,
  code: Code,
  uses: Sparse<Int>,
  heap: Heap,
  site: Site,
  chain: Block,
  agent: Block,
) fails Full {
  if @registers.is_empty() { @registers = code.new_registers() }
  found = find_cycle(board, heap, chain, agent, (edit scrap, pair) => {
    (a, b) = (scrap.kind(pair.a), scrap.kind(pair.b))
    rule = try board.find_rule(a, b)

    // A search supposes that chains go on, so it can come to a large rule that the net never uses.
    is_used = rule == site.rule() or uses.item(rule) > 0
    if not is_used and board.rules[rule].body.peers.size > max_unused_ports { return none }
    code.run(edit scrap, edit @registers, try code.find_start(board, a, b), pair)
    u32(rule)
  })

  edit cycles = @sites.change(site.number)
  if found is some(cycle) and not cycles.known.has(cycle) {
    cycles.known.push(cycle)
    cycles.passes.push(0)
  }
}

// Takes as many passes of a known cycle as the chains allow. Returns false if none applies.
inline fn SiteCycles.repeat(edit self, edit heap: Heap, chain: Block, agent: Block) -> Bool
    fails Full {
  for at, cycle in @known {
    cycle.gather_feeds(edit heap, agent)
    passes = cycle.count_passes(heap, chain, agent)
    if passes > 0 {
      cycle.apply(edit heap, chain, agent, passes)
      @passes[at] += passes
      return true
    }
  }

  false
}

inline fn Cycle.gather_feeds(self, edit heap: Heap, agent: Block) {
  for (slot, role) in @roles {
    :consume(kind, _) = role else continue
    link = heap.cells[cell_of(agent, slot)]
    if heap.leads_to(link, kind) { heap.gather(link) }
  }
}

// Whether each of so many passes would find what the search found, and no run would overflow.
spec fn Cycle.allows(self, heap: Heap, chain: Block, agent: Block, passes: Int) -> Bool {
  passes * @stride <= length_at(heap, chain) and every (slot, role) in @roles {
    role.allows(heap, link_in(heap, 2 * agent + slot - 1), passes)
  }
}

spec fn Role.allows(self, heap: Heap, link: Int, passes: Int) -> Bool {
  match self {
    :hold(kind) => faces(heap, link, kind)
    :consume(kind, stride) => faces(heap, link, kind) and passes * stride <= length_at(heap, link)
    :wrap(_, stride) | :emit(_, stride) => passes * stride <= max_run
  }
}

spec fn faces(heap: Heap, link: Int, kind: Kind) -> Bool {
  link < max_blocks and heap.tags.get(link) == min(kind, rare_tag) and heap.kind_at(link) == kind
}

inline fn Cycle.count_passes(self, heap: Heap, chain: Block, agent: Block) -> u32 {
  claim result == 0 or @allows(heap, chain, agent, result)
  claim not @allows(heap, chain, agent, result + 1)

  var passes = divide(heap.run_length(chain), @stride)
  for (slot, role) in @roles {
    link = heap.cells[cell_of(agent, slot)]
    match role {
      :hold(kind) => if not heap.leads_to(link, kind) { return 0 }
      :consume(kind, stride) => {
        if not heap.leads_to(link, kind) { return 0 }
        passes = min(passes, divide(heap.run_length(link), stride))
      }
      :wrap(_, stride) | :emit(_, stride) => passes = min(passes, divide(max_run, stride))
    }
  }

  passes
}

inline fn divide(length: u32, stride: u32) -> u32 {
  if stride == 1 { length } else { length / stride }
}

// The agent's own pair is the newest afterward, so that it finishes a chain before another node
// starts on it. Otherwise chains would reach that node in short pieces.
inline fn Cycle.apply(self, edit heap: Heap, chain: Block, agent: Block, passes: u32) fails Full {
  proved require @allows(heap, chain, agent, passes)

  // Each chain changes by as many nodes as that many single passes would change it.
  claim before consume(_, cell, count) {
    any (slot, role) in @roles {
      cell == 2 * agent + slot - 1 and role is :consume(_, stride) and count == passes * stride
    }
  }

  claim before wrap(_, cell, kind, count) {
    any (slot, role) in @roles {
      cell == 2 * agent + slot - 1
        and role is :wrap(added, stride)
        and kind == added
        and count == passes * stride
    }
  }

  claim before emit(_, cell, kind, count) {
    any (slot, role) in @roles {
      cell == 2 * agent + slot - 1
        and role is :emit(added, stride)
        and kind == added
        and count == passes * stride
    }
  }

  claim before advance(_, run, node, count) {
    run == chain and node == agent and count == passes * @stride
  }

  claim if succeeds {
    advance.calls.size == 1
      and consume.calls.size == @roles.count(entry => entry.1 is :consume(_, _))
      and wrap.calls.size == @roles.count(entry => entry.1 is :wrap(_, _))
      and emit.calls.size == @roles.count(entry => entry.1 is :emit(_, _))
  }

  for (slot, role) in @roles {
    cell = cell_of(agent, slot)
    match role {
      :hold(_) => {}
      :consume(_, stride) => consume(edit heap, cell, passes * stride)
      :wrap(kind, stride) => _ = wrap(edit heap, cell, kind, passes * stride)
      :emit(kind, stride) => _ = emit(edit heap, cell, kind, passes * stride)
    }
  }

  advance(edit heap, chain, agent, passes * @stride)
}

// The claims below are about a wire that leads out of the blocks that are changed. That's so in a
// sound heap, as long as a new run gets a block that was free.
spec fn avoids(link: Int, block: Int) -> Bool {
  link < max_blocks or (link - max_blocks) / 2 != block
}

spec fn can_insert(heap: Heap, cell: Int, run: Block) -> Bool {
  far = link_in(heap, cell)
  heap.has_cells_for_blocks()
    and cell < heap.cells.size
    and far != max_blocks + cell
    and run < max_blocks
    and cell / 2 != run
    and avoids(far, run)
}

// Takes nodes off the run that hangs from a cell.
inline fn consume(edit heap: Heap, cell: Int, count: u32) {
  spec run = link_in(old heap, cell)
  spec rest = link_in(old heap, 2 * run)
  claim if count < length_at(old heap, run) {
    length_at(heap, run) == length_at(old heap, run) - count
      and heap.keeps_wires(old heap, 2 * run + 1)
  } else {
    count == length_at(old heap, run)
      and if cell / 2 != run and avoids(rest, run) {
        has_wire(heap, max_blocks + cell, rest)
      } else {
        true
      }
  }

  first = heap.cells[cell]
  if not heap.shorten(first, count) {
    heap.move(cell_of(first, 1), cell)
    heap.free(first, 1)
  }
}

// Puts a run on a cell's wire, facing the cell, and returns it.
inline fn wrap(edit heap: Heap, cell: Int, kind: Kind, count: u32) -> Block fails Full {
  spec far = link_in(old heap, cell)
  claim if succeeds and can_insert(old heap, cell, result) {
    is_run(heap, result, kind, count)
      and link_in(heap, cell) == result
      and has_wire(heap, max_blocks + 2 * result, far)
  }

  run = heap.create_run(kind, count)
  heap.move(cell, cell_of(run, 1))
  heap.hang(run, cell)
  run
}

// Puts a run on a cell's wire, facing away from the cell, and returns it.
inline fn emit(edit heap: Heap, cell: Int, kind: Kind, count: u32) -> Block fails Full {
  spec far = link_in(old heap, cell)
  claim if succeeds and can_insert(old heap, cell, result) {
    is_run(heap, result, kind, count)
      and has_wire(heap, far, result)
      and has_wire(heap, max_blocks + 2 * result, max_blocks + cell)
  }

  run = heap.create_run(kind, count)
  heap.plug(cell, run)
  heap.join_cells(cell_of(run, 1), cell)
  run
}

// Takes nodes off the main chain, and has the agent face what's left.
inline fn advance(edit heap: Heap, chain: Block, agent: Block, count: u32) {
  spec rest = link_in(old heap, 2 * chain)
  claim if count < length_at(old heap, chain) {
    length_at(heap, chain) == length_at(old heap, chain) - count
      and heap.pairs == old heap.pairs + [Pair { a: chain, b: agent }]
  } else {
    count == length_at(old heap, chain)
      and if agent < max_blocks and avoids(rest, chain) {
        has_wire(heap, rest, agent)
      } else {
        true
      }
  }

  if heap.shorten(chain, count) {
    heap.join_mains(chain, agent)
  } else {
    heap.plug(cell_of(chain, 1), agent)
    heap.free(chain, 1)
  }
}

spec fn is_run(heap: Heap, run: Int, kind: Kind, length: Int) -> Bool {
  heap.kind_at(run) == kind and length_at(heap, run) == length
}

spec fn has_wire(heap: Heap, a: Int, b: Int) -> Bool {
  (a < max_blocks or link_in(heap, a - max_blocks) == b)
    and (b < max_blocks or link_in(heap, b - max_blocks) == a)
    and (a >= max_blocks
      or b >= max_blocks
      or heap.pairs.last() is some(pair) and pair.a == a and pair.b == b)
}

// How many times the passes of the first cycles have used a rule.
spec fn SiteCycles.uses(self, rule: Int, cycles: Int) -> Int {
  cycle = @known.get(cycles - 1) else return 0
  @uses(rule, cycles - 1)
    + (@passes.get(cycles - 1) else 0) * cycle.rules.count(each => each == rule)
}

fn SiteCycles.add_uses(self, edit counts: Map<u32, i128>) {
  // Each pass is counted once for each use that it makes of a rule.
  claim every rule: u32 {
    (counts.get(rule) else 0) == ((old counts).get(rule) else 0) + @uses(rule, @known.size)
  }

  for at, cycle in @known {
    for done, used in cycle.rules {
      invariant every rule: u32 {
        so_far = @uses(rule, at)
          + (@passes.get(at) else 0) * cycle.rules[..done].count(each => each == rule)
        (counts.get(rule) else 0) == ((old counts).get(rule) else 0) + so_far
      }

      counts.get_or_insert(used, 0) += @passes[at]
    }
  }
}
