// Reduces a net: takes a pair, looks up the wiring program for its two kinds, and runs it.
import random
import ./blocks { Block, rare }
import ./board { Board }
import ./code { Code, not_in_table, table_width }
import ./cycles { Cycles }
import ./diagram { Kind }
import ./heap { Full, Heap, Pair }
import ./sharing { is_box }
import ./sparse { Sparse }
import ./sweeps { Sweeps }

pub type Machine {
  board: read Board,
  pub heap: Heap,
  uses: Sparse<Int>,  // By rule, apart from the uses in shortcuts.
  pub cycles: Cycles,
  sweeps: Sweeps,
}

pub fn Machine.new(board: Board, take heap: Heap) -> Machine {
  Machine {
    board,
    heap,
    uses: Sparse(board.rules.size, 0),
    cycles: Cycles(board),
    sweeps: Sweeps(board),
  }
}

// Starts afresh on another net. Unlike making a machine, that takes no time for the rules that the
// last net didn't use.
pub fn Machine.load(edit self, take heap: Heap) {
  @heap = heap
  @uses.reset()
  @cycles.reset()
  @sweeps.reset()
}

// Which pair is rewritten next.
pub type Order = newest | oldest | random

pub data Schedule { order: Order = :newest, seed: Int = 0, limit: Size? = none }

// Shortcuts do rewrites out of turn, which would show in a net that's stopped by a limit.
fn Schedule.takes_shortcuts(self) -> Bool { @order == :newest and @limit is none }

// The rules' code, and the room that it needs to run. What one net leaves there can't affect
// another.
pub type Compiled {
  code: Code,
  registers: List<Block>,
  recent: List<Lookup>,  // By a hash of the two kinds.
  guesses: List<Guess>,  // By the start of the program that came before.
}

pub fn compile(board: Board, schedule: Schedule) -> Compiled {
  code = Code(board, schedule.takes_shortcuts())
  guesses = List.filled(code.instructions.size, Guess { entry: 0, start: code.table[0] })
  Compiled {
    registers: code.new_registers(),
    recent: List.filled(lookups, Lookup {}),
    guesses,
    code,
  }
}

// Rewrites pairs until there are none left that have a rule, and returns true. Returns false if
// that would take more rewrites than the limit.
pub fn Machine.reduce(edit self, schedule: Schedule = Schedule {}) -> Bool fails Full {
  var compiled = compile(@board, schedule)
  @reduce_with(edit compiled, schedule)
}

// The same, with rules that have already been compiled for this schedule.
pub fn Machine.reduce_with(edit self, edit compiled: Compiled, schedule: Schedule) -> Bool
    fails Full {
  code = compiled.code
  edit registers = compiled.registers[..]
  edit guesses = compiled.guesses[..]
  edit recent = compiled.recent[..]

  // Each order gets its own copy of the loop.
  match schedule.order {
    :newest => @reduce_by(
      code,
      edit registers,
      edit guesses,
      edit recent,
      schedule,
      (edit pairs) => pairs.pop(),
    )
    :oldest => {
      var taken = 0
      is_finished = @reduce_by(
        code,
        edit registers,
        edit guesses,
        edit recent,
        schedule,
        (edit pairs) => take_oldest(edit pairs, edit taken),
      )
      @heap.pairs.remove_range(0, taken)
      is_finished
    }
    :random => {
      var rng = random.new(schedule.seed)
      @reduce_by(code, edit registers, edit guesses, edit recent, schedule, (edit pairs) => {
        last = try pairs.pop()
        at = rng.below(pairs.size + 1)
        if at == pairs.size { last } else { replace(edit pairs[at], last) }
      })
    }
  }
}

// The pairs that have been taken stay at the front of the list until they're half of it.
inline fn take_oldest(edit pairs: List<Pair>, edit taken: Int) -> Pair? {
  if taken >= 64 and 2 * taken >= pairs.size { pairs.remove_range(0, replace(edit taken, 0)) }
  pair = copy try pairs.get(taken)
  taken += 1
  pair
}

// The table's entry for the pair that came after a program the last time. If it's the same again,
// the processor can start on the instructions before it has loaded the pair's tags.
data Guess { entry: u16, start: u32 }

// A pair that wasn't in the table, and where its program starts.
data Lookup { kinds: (Kind, Kind)? = none, start: u32? = none }

const lookups = 1024

// It's the same as `Code.find_start`, but quicker for a pair that has come recently.
inline fn find_start(board: Board, code: Code, edit recent: [Lookup], a: Kind, b: Kind) -> u32? {
  edit lookup = recent[(37 * Int(a) + b) % lookups]
  if lookup.kinds != (a, b) {
    lookup = Lookup { kinds: (a, b), start: code.find_start(board, a, b) }
  }

  lookup.start
}

fn Machine.reduce_by(
  edit self,
  code: Code,
  edit registers: [Block],
  edit guesses: [Guess],
  edit recent: [Lookup],
  schedule: Schedule,
  take_pair: fn(edit List<Pair>) -> Pair?,
) -> Bool fails Full {
  with_shortcuts = schedule.takes_shortcuts()
  table = code.table[..table_width * table_width]
  limit = schedule.limit else -1
  var start = not_in_table, rewrites = 0
  while take_pair(edit @heap.pairs) is some(taken) {
    var pair = taken
    entry = u16(Int(@heap.tags[pair.a]) * table_width + @heap.tags[pair.b])
    if guesses[start].entry != entry { guesses[start] = Guess { entry, start: table[entry] } }
    start = guesses[start].start
    if start == not_in_table {
      if with_shortcuts and @sweep(pair) { continue }
      pair.a = @open(pair.a)
      pair.b = @open(pair.b)
      (a, b) = (@heap.kind(pair.a), @heap.kind(pair.b))
      start = find_start(@board, code, edit recent, a, b) else {
        @heap.stuck.push(pair)
        continue
      }
    }

    if rewrites == limit {
      @heap.pairs.push(pair)
      return false
    }

    rewrites += 1
    rule = code.run(edit @heap, edit registers, start, pair, (edit heap, shortcut, node, agent) => {
      match shortcut {
        :repeat(site) => @cycles.is_worth_trying(heap, site, node)
          and @cycles.repeat(@board, code, @uses, edit heap, rewrites, site, node, agent)
        :share(site) => @sweeps.share(@board, edit heap, rewrites, site, node, agent)
      }
    })

    if rule is some(used) { @uses.change(used) += 1 }
  }

  true
}

fn Machine.sweep(edit self, pair: Pair) -> Bool {
  (tree, agent) = if is_box(@heap, pair.a) { (pair.a, pair.b) } else { (pair.b, pair.a) }
  is_box(@heap, tree) and @sweeps.sweep(@board, edit @heap, tree, agent)
}

fn Machine.open(edit self, node: Block) -> Block fails Full {
  if is_box(@heap, node) { sharing.open(@board, edit @heap, node) } else { node }
}

// Returns how many times each rule has been used, by its position. It leaves out most that haven't.
pub fn Machine.counts(self) -> Map<u32, i128> {
  var counts = Map.of(@uses.changed, rule => (rule, i128(@uses.item(rule))))
  for rule in @sweeps.uses.changed { counts.get_or_insert(rule, 0) += @sweeps.uses.item(rule) }
  @cycles.add_uses(edit counts)
  counts
}
