// Reduces a net: takes a pair, looks up the wiring program for its two kinds, and runs it.
import hint
import random
import ./blocks { Block, cell_of, rare }
import ./board { Board }
import ./code { Code, first_leaf_register }
import ./diagram { Diagram, Kind, TooLarge }
import ./heap { Full, Heap, Pair, spare_block }
import ./transfer
import ./wiring { Place }

// The table has a row for each tag that's in use, and a column for every tag. Rare kinds go through
// the board's Map, since a table of every pair would grow with the square of the input.
const table_width = rare + 1
const not_in_table = u32.max_value()

pub type Machine {
  board: read Board,
  pub heap: Heap,
  code: Code,
  table: List<u32>,  // Where the instructions for each pair of tags begin.
  registers: List<Block>,
  uses: List<Int>,  // By rule.
}

pub fn Machine.new(board: Board, net: Diagram) -> Machine fails Full {
  code = Code(board)
  var table = List.filled(min(board.kinds.size, table_width) * table_width, not_in_table)
  for at, rule in board.rules {
    if max(rule.left, rule.right) < rare {
      table[rule.right * table_width + rule.left] = code.starts[at][1]
      table[rule.left * table_width + rule.right] = code.starts[at][0]
    }
  }

  var registers = List.filled(code.registers, Block(0))
  registers[wiring.spare] = spare_block
  for kind in 0..Kind(rare) { registers[first_leaf_register + kind] = kind }
  uses = List.filled(board.rules.size, 0)
  Machine { board, heap: transfer.load(net), code, table, registers, uses }
}

// Which pair is rewritten next.
pub type Order = newest | oldest | random

pub data Schedule { order: Order = :newest, seed: Int = 0, limit: Size? = none }

// Rewrites pairs until there are none left that have a rule, and returns true. Returns false if
// that would take more rewrites than the limit.
pub fn Machine.reduce(edit self, schedule: Schedule = Schedule {}) -> Bool fails Full {
  // Each order gets its own copy of the loop.
  match schedule.order {
    :newest => @reduce_by(schedule.limit, (edit pairs) => pairs.pop())
    :oldest => {
      var taken = 0
      is_finished = @reduce_by(schedule.limit, (edit pairs) => take_oldest(edit pairs, edit taken))
      @heap.pairs.remove_range(0, taken)
      is_finished
    }
    :random => {
      var rng = random.new(schedule.seed)
      @reduce_by(schedule.limit, (edit pairs) => {
        last = try pairs.pop()
        at = rng.below(pairs.size + 1)
        if at == pairs.size { last } else { replace(edit pairs[at], last) }
      })
    }
  }
}

// The pairs that have been taken stay at the front of the list until they're half of it.
inline fn take_oldest(edit pairs: List<Pair>, edit taken: Int) -> Pair? {
  if taken >= 64 and 2 * taken >= pairs.size { pairs.remove_range(0, replace(edit taken, 0)) }
  pair = copy try pairs.get(taken)
  taken += 1
  pair
}

fn Machine.reduce_by(edit self, limit: Size?, take_pair: fn(edit List<Pair>) -> Pair?) -> Bool
    fails Full {
  var rewrites = 0
  while take_pair(edit @heap.pairs) is some(pair) {
    var start = @table[Int(@heap.tags[pair.a]) * table_width + @heap.tags[pair.b]]
    if start == not_in_table {
      start = find_start(@board, @code, @heap.kind(pair.a), @heap.kind(pair.b)) else {
        @heap.stuck.push(pair)
        continue
      }
    }

    if rewrites == limit {
      @heap.pairs.push(pair)
      return false
    }

    rewrites += 1
    @run(start, pair)
  }

  true
}

fn find_start(board: Board, code: Code, a: Kind, b: Kind) -> u32? {
  hint.no_inline()
  rule = try board.find_rule(a, b)
  code.starts[rule][Int(board.rules[rule].left != a)]
}

inline fn Machine.run(edit self, start: u32, pair: Pair) fails Full {
  edit heap = @heap
  edit registers = @registers[..]
  registers[1] = pair.b
  registers[0] = pair.a
  var at = Int(start)
  loop {
    match @code.instructions[at] {
      :create(register, kind, size) => {
        registers[register] = heap.allocate(size)
        heap.label(registers[register], kind)
      }
      :label(register, kind) => heap.label(registers[register], kind)
      :free(register, size) => heap.free(registers[register], size)
      :move(from, to) => heap.move(locate(from, registers), locate(to, registers))
      :plug(from, register) => heap.plug(locate(from, registers), registers[register])
      :splice(a, b) => heap.splice(locate(a, registers), locate(b, registers))
      :join_cells(a, b) => heap.join_cells(locate(a, registers), locate(b, registers))
      :hang(register, place) => heap.hang(registers[register], locate(place, registers))
      :join_mains(a, b) => heap.pairs.push(Pair { a: registers[a], b: registers[b] })
      :add_loop => heap.loops += 1
      :finish(rule) => {
        @uses[rule] += 1
        return
      }
    }

    at += 1
  }
}

inline fn locate(place: Place, registers: [Block]) -> Int {
  cell_of(registers[place.register], place.slot)
}

// Returns how many times each of the board's rules has been used.
pub fn Machine.counts(self) -> List<Int> { @uses }

pub fn Machine.diagram(self) -> Diagram fails TooLarge { transfer.read_back(@board, @heap) }
