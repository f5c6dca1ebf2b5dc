// Reduces a net: takes a pair, looks up the wiring program for its two kinds, and runs it.
import random
import ./blocks { Block, rare }
import ./board { Board }
import ./code { Code, Shortcut, not_in_table, table_width }
import ./cycles { Cycles }
import ./heap { Full, Heap, Pair }
import ./pause { Pause, time_so_far }
import ./sharing { is_box }
import ./sweeps { Sweeps }

pub type Machine {
  board: read Board,
  pub heap: Heap,
  uses: List<Int>,  // By rule, apart from the uses in shortcuts.
  pub repeats: Repeats,
  sweeps: Sweeps,
}

pub fn Machine.new(board: Board, take heap: Heap) -> Machine {
  Machine {
    board,
    heap,
    uses: List.filled(board.rules.size, 0),
    repeats: Repeats { cycles: List.filled(2 * board.rules.size, Cycles()) },
    sweeps: Sweeps(board),
  }
}

// Which pair is rewritten next.
pub type Order = newest | oldest | random

pub data Schedule { order: Order = :newest, seed: Int = 0, limit: Size? = none }

// Shortcuts do rewrites out of turn, which would show in a net that's stopped by a limit.
fn Schedule.takes_shortcuts(self) -> Bool { @order == :newest and @limit is none }

pub fn compile(board: Board, schedule: Schedule) -> Code { Code(board, schedule.takes_shortcuts()) }

// Rewrites pairs until there are none left that have a rule, and returns true. Returns false if
// that would take more rewrites than the limit.
pub fn Machine.reduce(edit self, schedule: Schedule = Schedule {}) -> Bool fails Full {
  @reduce_with(compile(@board, schedule), schedule)
}

// The same, with rules that have already been compiled for this schedule.
pub fn Machine.reduce_with(edit self, code: Code, schedule: Schedule) -> Bool fails Full {
  // Each order gets its own copy of the loop.
  match schedule.order {
    :newest => @reduce_by(code, schedule, (edit pairs) => pairs.pop())
    :oldest => {
      var taken = 0
      is_finished = @reduce_by(code, schedule, (edit pairs) => take_oldest(edit pairs, edit taken))
      @heap.pairs.remove_range(0, taken)
      is_finished
    }
    :random => {
      var rng = random.new(schedule.seed)
      @reduce_by(code, schedule, (edit pairs) => {
        last = try pairs.pop()
        at = rng.below(pairs.size + 1)
        if at == pairs.size { last } else { replace(edit pairs[at], last) }
      })
    }
  }
}

// The pairs that have been taken stay at the front of the list until they're half of it.
inline fn take_oldest(edit pairs: List<Pair>, edit taken: Int) -> Pair? {
  if taken >= 64 and 2 * taken >= pairs.size { pairs.remove_range(0, replace(edit taken, 0)) }
  pair = copy try pairs.get(taken)
  taken += 1
  pair
}

// The table's entry for the pair that came after a program the last time. If it's the same again,
// the processor can start on the instructions before it has loaded the pair's tags.
data Guess { entry: u16, start: u32 }

fn Machine.reduce_by(
  edit self,
  code: Code,
  schedule: Schedule,
  take_pair: fn(edit List<Pair>) -> Pair?,
) -> Bool fails Full {
  with_shortcuts = schedule.takes_shortcuts()
  table = code.table[..table_width * table_width]
  var registers = code.new_registers(), rewrites = 0
  var guesses = List.filled(code.instructions.size, Guess { entry: 0, start: table[0] })
  var start = not_in_table
  while take_pair(edit @heap.pairs) is some(taken) {
    var pair = taken
    entry = u16(Int(@heap.tags[pair.a]) * table_width + @heap.tags[pair.b])
    if guesses[start].entry != entry { guesses[start] = Guess { entry, start: table[entry] } }
    start = guesses[start].start
    if start == not_in_table {
      if with_shortcuts and @sweep(pair) { continue }
      pair.a = @open(pair.a)
      pair.b = @open(pair.b)
      start = code.find_start(@board, @heap.kind(pair.a), @heap.kind(pair.b)) else {
        @heap.stuck.push(pair)
        continue
      }
    }

    if rewrites == schedule.limit {
      @heap.pairs.push(pair)
      return false
    }

    rewrites += 1
    rule = run(
      code,
      edit registers,
      edit @heap,
      start,
      pair,
      (edit heap, shortcut, node, agent) => {
        now = time_so_far(heap, rewrites)
        match shortcut {
          :repeat(site) => {
            (heap.run_length(node) > 1 or heap.is_continued(node))
              and @repeats.cycles[site].is_worth_trying()
              and @repeats.repeat(@board, code, edit heap, now, site, node, agent)
          }
          :share(site) => @sweeps.share(@board, edit heap, now, site, node, agent)
        }
      },
    )

    if rule is some(used) { @uses[used] += 1 }
  }

  true
}

fn Machine.sweep(edit self, pair: Pair) -> Bool {
  (tree, agent) = if is_box(@heap, pair.a) { (pair.a, pair.b) } else { (pair.b, pair.a) }
  is_box(@heap, tree) and @sweeps.sweep(@board, edit @heap, tree, agent)
}

fn Machine.open(edit self, node: Block) -> Block fails Full {
  if is_box(@heap, node) { sharing.open(@board, edit @heap, node) } else { node }
}

// The shortcuts along chains that a run has found.
pub type Repeats {
  cycles: List<Cycles>,  // By site.
  pause: Pause = Pause {},
  pub search_steps: Int = 256,  // A search for a cycle takes about as long as this many rewrites.
}

// Takes a shortcut along a chain if it can, and returns whether it did.
fn Repeats.repeat(
  edit self,
  board: Board,
  code: Code,
  edit heap: Heap,
  now: Int,
  site: u32,
  chain: Block,
  agent: Block,
) -> Bool fails Full {
  // A run of agents has to be taken apart one at a time.
  if board.kinds[heap.kind(agent)].arity == 1 and heap.run_length(agent) > 1 { return false }
  heap.gather(chain)
  edit cycles = @cycles[site]
  if cycles.repeat(edit heap, chain, agent) { return true }
  if not @pause.is_over(now) or not cycles.miss() { return false }

  @pause.begin(now, @search_steps)
  var registers = code.new_registers()
  cycles.search(board, heap, chain, agent, (edit scrap, pair) => {
    start = try code.find_start(board, scrap.kind(pair.a), scrap.kind(pair.b))
    run(code, edit registers, edit scrap, start, pair, (edit _, _, _, _) => false)
  })

  cycles.repeat(edit heap, chain, agent)
}

// Rewrites a pair and returns the rule, or returns none if it took a shortcut. `try_shortcut` is
// given the chain or the tree, and then the agent that faces it.
inline fn run(
  code: Code,
  edit registers: [Block],
  edit heap: Heap,
  start: u32,
  pair: Pair,
  try_shortcut: fn(edit Heap, Shortcut, Block, Block) -> Bool fails Full,
) -> u32? fails Full {
  registers[1] = pair.b
  registers[0] = pair.a
  var at = Int(start)
  loop {
    instruction = code.instructions[at]
    match instruction {
      :try_shortcut(shortcut, side) => {
        if try_shortcut(edit heap, shortcut, registers[side], registers[1 - side]) { return none }
      }
      :finish(rule) => return rule
      else => instruction.execute(edit heap, edit registers)
    }

    at += 1
  }
}

// Returns how many times each of the board's rules has been used.
pub fn Machine.counts(self) -> List<i128> {
  var counts = List.filled_by(@uses.size, rule => @sweeps.uses[rule] + @uses[rule])
  for cycles in @repeats.cycles { cycles.add_uses(edit counts) }
  counts
}
