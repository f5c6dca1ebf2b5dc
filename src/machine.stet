// Reduces a net: takes a pair, looks up the wiring program for its two kinds, and runs it.
import random
import ./blocks { Block, cell_of, rare }
import ./board { Board }
import ./code { Instruction, first_leaf_register, first_new_register }
import ./diagram { Diagram, Kind, TooLarge }
import ./heap { Full, Heap, Pair, spare_block }
import ./transfer
import ./wiring { Place }

// A rule, with its wiring program.
data Program { left: Kind, instructions: List<Instruction>, uses: Int = 0 }

// The table of rules has a row for each tag that's in use, and a column for every tag. Rare kinds
// go through the board's Map, since a table of every pair would grow with the square of the input.
const table_width = rare + 1
const no_rule = u32.max_value()

pub type Machine {
  board: read Board,
  pub heap: Heap,
  programs: List<Program>,
  table: List<u32>,
  registers: List<Block>,
}

pub fn Machine.new(board: Board, net: Diagram) -> Machine fails Full {
  var table = List.filled(min(board.kinds.size, table_width) * table_width, no_rule)
  var programs = List<Program>(), registers = List.filled(first_new_register, Block(0))
  for at, rule in board.rules {
    encoded = code.encode(board, rule)
    registers.grow_to(encoded.registers, 0)
    programs.push(Program { left: rule.left, instructions: take encoded.instructions })
    if max(rule.left, rule.right) < rare {
      table[rule.left * table_width + rule.right] = u32(at)
      table[rule.right * table_width + rule.left] = u32(at)
    }
  }

  registers[wiring.spare] = spare_block
  for kind in 0..Kind(rare) { registers[first_leaf_register + kind] = kind }
  Machine { board, heap: transfer.load(net), programs, table, registers }
}

// Which pair is rewritten next.
pub type Order = newest | oldest | random

pub data Schedule { order: Order = :newest, seed: Int = 0, limit: Size? = none }

// Rewrites pairs until there are none left that have a rule, and returns true. Returns false if
// that would take more rewrites than the limit.
pub fn Machine.reduce(edit self, schedule: Schedule = Schedule {}) -> Bool fails Full {
  // Each order gets its own copy of the loop.
  match schedule.order {
    :newest => @reduce_by(schedule.limit, (edit pairs) => pairs.pop())
    :oldest => {
      var taken = 0
      is_finished = @reduce_by(schedule.limit, (edit pairs) => take_oldest(edit pairs, edit taken))
      @heap.pairs.remove_range(0, taken)
      is_finished
    }
    :random => {
      var rng = random.new(schedule.seed)
      @reduce_by(schedule.limit, (edit pairs) => {
        last = try pairs.pop()
        at = rng.below(pairs.size + 1)
        if at == pairs.size { last } else { replace(edit pairs[at], last) }
      })
    }
  }
}

// The pairs that have been taken stay at the front of the list until they're half of it.
inline fn take_oldest(edit pairs: List<Pair>, edit taken: Int) -> Pair? {
  if taken >= 64 and 2 * taken >= pairs.size { pairs.remove_range(0, replace(edit taken, 0)) }
  pair = copy try pairs.get(taken)
  taken += 1
  pair
}

fn Machine.reduce_by(edit self, limit: Size?, take_pair: fn(edit List<Pair>) -> Pair?) -> Bool
    fails Full {
  var rewrites = 0
  while take_pair(edit @heap.pairs) is some(pair) {
    rule = @find_rule(pair) else {
      @heap.stuck.push(pair)
      continue
    }

    if rewrites == limit {
      @heap.pairs.push(pair)
      return false
    }

    edit program = @programs[rule]
    is_left = @heap.kind(pair.a) == program.left
    @registers[wiring.left] = if is_left { pair.a } else { pair.b }
    @registers[wiring.right] = if is_left { pair.b } else { pair.a }
    run(program.instructions, edit @registers, edit @heap)
    program.uses += 1
    rewrites += 1
  }

  true
}

inline fn Machine.find_rule(self, pair: Pair) -> u32? {
  rule = @table[Int(@heap.tags[pair.a]) * table_width + @heap.tags[pair.b]]
  if rule != no_rule { return rule }
  u32(try @board.find_rule(@heap.kind(pair.a), @heap.kind(pair.b)))
}

inline fn run(instructions: [Instruction], edit registers: [Block], edit heap: Heap) fails Full {
  for instruction in instructions {
    match instruction {
      :create(register, kind, size) => {
        registers[register] = heap.allocate(size)
        heap.label(registers[register], kind)
      }
      :label(register, kind) => heap.label(registers[register], kind)
      :free(register, size) => heap.free(registers[register], size)
      :move(from, to) => heap.move(locate(from, registers), locate(to, registers))
      :plug(from, register) => heap.plug(locate(from, registers), registers[register])
      :splice(a, b) => heap.splice(locate(a, registers), locate(b, registers))
      :join_cells(a, b) => heap.join_cells(locate(a, registers), locate(b, registers))
      :hang(register, place) => heap.hang(registers[register], locate(place, registers))
      :join_mains(a, b) => heap.pairs.push(Pair { a: registers[a], b: registers[b] })
      :add_loop => heap.loops += 1
    }
  }
}

inline fn locate(place: Place, registers: [Block]) -> Int {
  cell_of(registers[place.register], place.slot)
}

// Returns how many times each of the board's rules has been used.
pub fn Machine.counts(self) -> List<Int> { @programs.map(program => program.uses) }

pub fn Machine.diagram(self) -> Diagram fails TooLarge { transfer.read_back(@board, @heap) }
