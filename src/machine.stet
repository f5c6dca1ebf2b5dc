// Reduces a net: takes a pair, looks up the wiring program for its two kinds, and runs it.
import random
import ./blocks { Block }
import ./board { Board }
import ./code { Code, not_in_table, table_width }
import ./cycles { Cycles }
import ./diagram { Kind, TooLarge }
import ./draft { Draft }
import ./heap { Full, Heap, Pair }
import ./sharing { opened }
import ./sites { Site }
import ./sparse { Sparse }
import ./sweeps { Sweeps }

// Which pair is rewritten next.
pub type Order = newest | oldest | random

pub data Schedule { order: Order = :newest, seed: Int = 0, limit: Size? = none }

// Shortcuts do rewrites out of turn, which would show in a net that's stopped by a limit.
fn Schedule.takes_shortcuts(self) -> Bool { @order == :newest and @limit is none }

// A machine is set up once for a board's rules and a schedule, and can then reduce many nets.
pub type Machine {
  // The net, and all that `load` has to reset. The main loop is quickest with the heap first.
  pub heap: Heap,
  uses: Sparse<Int>,  // By rule, apart from the uses in shortcuts.
  pub cycles: Cycles,
  sweeps: Sweeps,

  board: read Board,
  schedule: Schedule,
  code: Frozen<Code>,  // It has shortcuts just if the schedule takes them.
  scratch: Scratch? = none,
}

// Compiles the rules. The machine's net is empty.
pub fn Machine.new(board: Board, schedule: Schedule) -> Machine {
  Machine {
    heap: Heap.empty(),
    uses: Sparse(board.rules.size, 0),
    cycles: Cycles(board),
    sweeps: Sweeps(board),
    board,
    schedule,
    code: Frozen.of(Code(board, schedule.takes_shortcuts())),
  }
}

// Writes out a net and reduces it. Returns whether it finished.
pub fn Machine.run(edit self, take draft: Draft) -> Bool fails TooLarge | Full {
  claim if succeeds and result { Machine.reduce returned true }

  @heap = Heap.empty()  // A net that was stopped may have left gigabytes there.
  @load(draft.to_heap(@board))
  @reduce()
}

// Starts afresh on another net. Unlike making a machine, that takes no time for the rules that the
// last net didn't use.
pub fn Machine.load(edit self, take heap: Heap) {
  @heap = heap
  @uses.reset()
  @cycles.reset()
  @sweeps.reset()
}

// Rewrites pairs until there are none left that have a rule, and returns true. Returns false if
// that would take more rewrites than the limit.
pub fn Machine.reduce(edit self) -> Bool fails Full {
  // Each order gets its own copy of the loop.
  match @schedule.order {
    :newest => @reduce_by((edit pairs) => pairs.pop())
    :oldest => {
      var taken = 0
      is_finished = @reduce_by((edit pairs) => take_oldest(edit pairs, edit taken))
      @heap.pairs.remove_range(0, taken)
      is_finished
    }
    :random => {
      var rng = random.new(@schedule.seed)
      @reduce_by((edit pairs) => {
        last = try pairs.pop()
        at = rng.below(pairs.size + 1)
        if at == pairs.size { last } else { replace(edit pairs[at], last) }
      })
    }
  }
}

// The pairs that have been taken stay at the front of the list until they're half of it.
inline fn take_oldest(edit pairs: List<Pair>, edit taken: Int) -> Pair? {
  if taken >= 64 and 2 * taken >= pairs.size { pairs.remove_range(0, replace(edit taken, 0)) }
  pair = copy try pairs.get(taken)
  taken += 1
  pair
}

// The table's entry for the pair that came after a program the last time. If it's the same again,
// the processor can start on the instructions before it has loaded the pair's tags.
data Guess { entry: u32, start: u32 }

// A pair that wasn't in the table, and where its program starts.
data Lookup { kinds: (Kind, Kind)? = none, start: u32? = none }

const lookups = 1024

// The room that the main loop needs. What one net leaves here can't affect another.
type Scratch {
  registers: List<Block>,
  recent: List<Lookup>,  // By a hash of the two kinds.
  guesses: List<Guess>,  // By the start of the program that came before.
}

fn Scratch.new(code: Code) -> Scratch {
  Scratch {
    registers: code.new_registers(),
    recent: List.filled(lookups, Lookup {}),
    guesses: List.filled(code.instructions.size, Guess { entry: 0, start: code.table[0] }),
  }
}

// It's the same as `Code.find_start`, but quicker for a pair that has come recently.
inline fn Scratch.find_start(edit self, board: Board, code: Code, a: Kind, b: Kind) -> u32? {
  edit lookup = @recent[(37 * Int(a) + b) % lookups]
  if lookup.kinds != (a, b) {
    lookup = Lookup { kinds: (a, b), start: code.find_start(board, a, b) }
  }

  lookup.start
}

fn Machine.reduce_by(edit self, take_pair: fn(edit List<Pair>) -> Pair?) -> Bool fails Full {
  // The loop is up to a quarter slower if it reaches these through the machine. A net that outgrows
  // the heap loses the scratch space, and the next makes it again.
  code = copy @code
  var scratch = @scratch.take() else Scratch(code)

  with_shortcuts = @schedule.takes_shortcuts()
  limit = @schedule.limit else Int.max_value()
  table = code.table[..table_width * table_width]
  var start = not_in_table, rewrites = 0
  while take_pair(edit @heap.pairs) is some(taken) {
    var pair = taken
    entry = u32(Int(@heap.tags[pair.a]) * table_width + @heap.tags[pair.b])
    var guess = copy scratch.guesses[start]
    if guess.entry != entry {
      guess = Guess { entry, start: table[entry] }
      scratch.guesses[start] = guess
    }

    start = guess.start
    if start == not_in_table {
      if with_shortcuts and @sweeps.sweep_pair(@board, edit @heap, pair) { continue }
      pair.a = opened(@board, edit @heap, pair.a)
      pair.b = opened(@board, edit @heap, pair.b)
      (a, b) = (@heap.kind(pair.a), @heap.kind(pair.b))
      start = scratch.find_start(@board, code, a, b) else {
        @heap.stuck.push(pair)
        continue
      }
    }

    if rewrites >= limit {
      @heap.pairs.push(pair)
      @scratch = scratch
      return false
    }

    rewrites += 1
    @rewrite(code, edit scratch.registers, start, pair, rewrites)
  }

  @scratch = scratch
  true
}

// Rewrites a pair, or takes a shortcut that does so.
inline fn Machine.rewrite(
  edit self,
  code: Code,
  edit registers: [Block],
  start: u32,
  pair: Pair,
  rewrites: Int,
) fails Full {
  instructions = code.instructions[..]
  registers[1] = pair.b
  registers[0] = pair.a
  var at = Int(start)
  loop {
    instruction = instructions[at]
    match instruction {
      :try_shortcut(:repeat(site), side) => {
        chain = registers[side]
        if @cycles.is_worth_trying(@heap, site, chain)
            and @repeat(code, rewrites, site, chain, registers[1 - side]) {
          return
        }
      }
      :try_shortcut(:share(site), side) => {
        if @sweeps.share(@board, edit @heap, rewrites, site, registers[side], registers[1 - side]) {
          return
        }
      }
      :finish(rule) => {
        @uses.change(rule) += 1
        return
      }
      else => instruction.execute(edit @heap, edit registers)
    }

    at += 1
  }
}

// This call keeps the cycles' code out of the main loop, which it would crowd out of the
// processor's registers. Nothing can forbid inlining, so it relies on `Cycles.repeat` being
// `inline` and large.
fn Machine.repeat(
  edit self,
  code: Code,
  rewrites: Int,
  site: Site,
  chain: Block,
  agent: Block,
) -> Bool fails Full {
  @cycles.repeat(@board, code, @uses, edit @heap, rewrites, site, chain, agent)
}

// Returns how many times each rule has been used, by its position. It leaves out most that haven't.
pub fn Machine.counts(self) -> Map<u32, i128> {
  var counts = Map.of(@uses.changed, rule => (rule, i128(@uses.item(rule))))
  for rule in @sweeps.uses.changed { counts.get_or_insert(rule, 0) += @sweeps.uses.item(rule) }
  @cycles.add_uses(edit counts)
  counts
}
