// Reduces a net: takes a pair, looks up the wiring program for its two kinds, and runs it.
import random
import ./blocks { Block, rare }
import ./board { Board }
import ./code { Code, Shortcut, not_in_table, table_width }
import ./cycles { Cycles }
import ./diagram { Kind }
import ./heap { Full, Heap, Pair }
import ./pause { Pause, time_so_far }
import ./sharing { is_box }
import ./sparse { Sparse }
import ./sweeps { Sweeps }

pub type Machine {
  board: read Board,
  pub heap: Heap,
  uses: Sparse<Int>,  // By rule, apart from the uses in shortcuts.
  pub repeats: Repeats,
  sweeps: Sweeps,
}

pub fn Machine.new(board: Board, take heap: Heap) -> Machine {
  Machine {
    board,
    heap,
    uses: Sparse(board.rules.size, 0),
    repeats: Repeats { cycles: Sparse(2 * board.rules.size, Cycles()) },
    sweeps: Sweeps(board),
  }
}

// Starts afresh on another net. Unlike making a machine, that takes no time for the rules that the
// last net didn't use.
pub fn Machine.load(edit self, take heap: Heap) {
  @heap = heap
  @uses.reset()
  @repeats.cycles.reset()
  @repeats.pause = Pause {}
  @sweeps.reset()
}

// Which pair is rewritten next.
pub type Order = newest | oldest | random

pub data Schedule { order: Order = :newest, seed: Int = 0, limit: Size? = none }

// Shortcuts do rewrites out of turn, which would show in a net that's stopped by a limit.
fn Schedule.takes_shortcuts(self) -> Bool { @order == :newest and @limit is none }

// The rules' code, and the room that it needs to run. What one net leaves there can't affect
// another.
pub type Compiled {
  code: Code,
  registers: List<Block>,
  recent: List<Lookup>,  // By a hash of the two kinds.
  guesses: List<Guess>,  // By the start of the program that came before.
}

pub fn compile(board: Board, schedule: Schedule) -> Compiled {
  code = Code(board, schedule.takes_shortcuts())
  guesses = List.filled(code.instructions.size, Guess { entry: 0, start: code.table[0] })
  Compiled {
    registers: code.new_registers(),
    recent: List.filled(lookups, Lookup {}),
    guesses,
    code,
  }
}

// Rewrites pairs until there are none left that have a rule, and returns true. Returns false if
// that would take more rewrites than the limit.
pub fn Machine.reduce(edit self, schedule: Schedule = Schedule {}) -> Bool fails Full {
  var compiled = compile(@board, schedule)
  @reduce_with(edit compiled, schedule)
}

// The same, with rules that have already been compiled for this schedule.
pub fn Machine.reduce_with(edit self, edit compiled: Compiled, schedule: Schedule) -> Bool
    fails Full {
  // Each order gets its own copy of the loop.
  match schedule.order {
    :newest => @reduce_by(edit compiled, schedule, (edit pairs) => pairs.pop())
    :oldest => {
      var taken = 0
      is_finished =
        @reduce_by(edit compiled, schedule, (edit pairs) => take_oldest(edit pairs, edit taken))
      @heap.pairs.remove_range(0, taken)
      is_finished
    }
    :random => {
      var rng = random.new(schedule.seed)
      @reduce_by(edit compiled, schedule, (edit pairs) => {
        last = try pairs.pop()
        at = rng.below(pairs.size + 1)
        if at == pairs.size { last } else { replace(edit pairs[at], last) }
      })
    }
  }
}

// The pairs that have been taken stay at the front of the list until they're half of it.
inline fn take_oldest(edit pairs: List<Pair>, edit taken: Int) -> Pair? {
  if taken >= 64 and 2 * taken >= pairs.size { pairs.remove_range(0, replace(edit taken, 0)) }
  pair = copy try pairs.get(taken)
  taken += 1
  pair
}

// The table's entry for the pair that came after a program the last time. If it's the same again,
// the processor can start on the instructions before it has loaded the pair's tags.
data Guess { entry: u16, start: u32 }

// A pair that wasn't in the table, and where its program starts.
data Lookup { kinds: (Kind, Kind)? = none, start: u32? = none }

const lookups = 1024

// It's the same as `Code.find_start`, but quicker for a pair that has come recently.
inline fn find_start(board: Board, code: Code, edit recent: [Lookup], a: Kind, b: Kind) -> u32? {
  edit lookup = recent[(37 * Int(a) + b) % lookups]
  if lookup.kinds != (a, b) {
    lookup = Lookup { kinds: (a, b), start: code.find_start(board, a, b) }
  }

  lookup.start
}

fn Machine.reduce_by(
  edit self,
  edit compiled: Compiled,
  schedule: Schedule,
  take_pair: fn(edit List<Pair>) -> Pair?,
) -> Bool fails Full {
  with_shortcuts = schedule.takes_shortcuts()
  code = compiled.code
  table = code.table[..table_width * table_width]
  edit registers = compiled.registers[..]
  edit guesses = compiled.guesses[..]
  var start = not_in_table, rewrites = 0
  while take_pair(edit @heap.pairs) is some(taken) {
    var pair = taken
    entry = u16(Int(@heap.tags[pair.a]) * table_width + @heap.tags[pair.b])
    if guesses[start].entry != entry { guesses[start] = Guess { entry, start: table[entry] } }
    start = guesses[start].start
    if start == not_in_table {
      if with_shortcuts and @sweep(pair) { continue }
      pair.a = @open(pair.a)
      pair.b = @open(pair.b)
      (a, b) = (@heap.kind(pair.a), @heap.kind(pair.b))
      start = find_start(@board, code, edit compiled.recent, a, b) else {
        @heap.stuck.push(pair)
        continue
      }
    }

    if rewrites == schedule.limit {
      @heap.pairs.push(pair)
      return false
    }

    rewrites += 1
    rule = run(
      code,
      edit registers,
      edit @heap,
      start,
      pair,
      (edit heap, shortcut, node, agent) => {
        now = time_so_far(heap, rewrites)
        match shortcut {
          :repeat(site) => {
            (heap.run_length(node) > 1 or heap.is_continued(node))
              and @repeats.cycles.change(site).is_worth_trying()
              and @repeats.repeat(@board, code, @uses.items, edit heap, now, site, node, agent)
          }
          :share(site) => @sweeps.share(@board, edit heap, now, site, node, agent)
        }
      },
    )

    if rule is some(used) { @uses.change(used) += 1 }
  }

  true
}

fn Machine.sweep(edit self, pair: Pair) -> Bool {
  (tree, agent) = if is_box(@heap, pair.a) { (pair.a, pair.b) } else { (pair.b, pair.a) }
  is_box(@heap, tree) and @sweeps.sweep(@board, edit @heap, tree, agent)
}

fn Machine.open(edit self, node: Block) -> Block fails Full {
  if is_box(@heap, node) { sharing.open(@board, edit @heap, node) } else { node }
}

// The largest body of a rule that a search tries before the net has used it.
const max_unused_ports = 256

// The shortcuts along chains that a run has found.
pub type Repeats {
  cycles: Sparse<Cycles>,       // By site.
  registers: List<Block> = [],  // For the searches. They're made for the first one.
  pause: Pause = Pause {},
  pub search_steps: Int = 256,  // A search for a cycle takes about as long as this many rewrites.
}

// Takes a shortcut along a chain if it can, and returns whether it did.
fn Repeats.repeat(
  edit self,
  board: Board,
  code: Code,
  uses: [Int],
  edit heap: Heap,
  now: Int,
  site: u32,
  chain: Block,
  agent: Block,
) -> Bool fails Full {
  // A run of agents has to be taken apart one at a time.
  if board.kinds[heap.kind(agent)].arity == 1 and heap.run_length(agent) > 1 { return false }
  heap.gather(chain)
  edit cycles = @cycles.change(site)
  if cycles.repeat(edit heap, chain, agent) { return true }
  if not @pause.is_over(now) or not cycles.miss() { return false }

  @pause.begin(now, @search_steps)
  if @registers.is_empty() { @registers = code.new_registers() }
  cycles.search(board, heap, chain, agent, (edit scrap, pair) => {
    (a, b) = (scrap.kind(pair.a), scrap.kind(pair.b))
    rule = try board.find_rule(a, b)

    // A search supposes that chains go on, so it can come to a large rule that the net never uses.
    is_used = rule == site / 2 or uses[rule] > 0
    if not is_used and board.rules[rule].body.peers.size > max_unused_ports { return none }
    start = try code.find_start(board, a, b)
    run(code, edit @registers, edit scrap, start, pair, (edit _, _, _, _) => false)
  })

  cycles.repeat(edit heap, chain, agent)
}

// Rewrites a pair and returns the rule, or returns none if it took a shortcut. `try_shortcut` is
// given the chain or the tree, and then the agent that faces it.
inline fn run(
  code: Code,
  edit registers: [Block],
  edit heap: Heap,
  start: u32,
  pair: Pair,
  try_shortcut: fn(edit Heap, Shortcut, Block, Block) -> Bool fails Full,
) -> u32? fails Full {
  registers[1] = pair.b
  registers[0] = pair.a
  var at = Int(start)
  loop {
    instruction = code.instructions[at]
    match instruction {
      :try_shortcut(shortcut, side) => {
        if try_shortcut(edit heap, shortcut, registers[side], registers[1 - side]) { return none }
      }
      :finish(rule) => return rule
      else => instruction.execute(edit heap, edit registers)
    }

    at += 1
  }
}

// Returns how many times each rule has been used, by its position. It leaves out most that haven't.
pub fn Machine.counts(self) -> Map<u32, i128> {
  var counts = Map.of(@uses.changed, rule => (rule, i128(@uses.items[rule])))
  for rule in @sweeps.uses.changed { counts.get_or_insert(rule, 0) += @sweeps.uses.items[rule] }
  for site in @repeats.cycles.changed { @repeats.cycles.items[site].add_uses(edit counts) }
  counts
}
