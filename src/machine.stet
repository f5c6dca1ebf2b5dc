// Reduces a net: takes a pair, looks up the wiring program for its two kinds, and runs it.
import random
import ./board { Board }
import ./diagram { Diagram, Kind }
import ./heap { Address, Full, Heap }
import ./wiring { Place, Step }

// Pairs of the first this many kinds are looked up in a table. A table of every pair would grow
// with the square of the input, so any others go through the board's Map.
const table_width = 256

// A rule, with its wiring program.
data Program { left: Kind, steps: List<Step>, uses: Int = 0 }

pub type Machine {
  board: read Board,
  heap: Heap,
  programs: List<Program>,
  table: List<u32?>,
  registers: List<Address>,
}

pub fn Machine.new(board: Board, net: Diagram) -> Machine fails Full {
  var table: List<u32?> = List.filled(table_width * table_width, none), most_nodes = 0
  for at, rule in board.rules {
    most_nodes = max(most_nodes, rule.body.node_count())
    if max(rule.left, rule.right) < table_width {
      table[rule.left * table_width + rule.right] = u32(at)
      table[rule.right * table_width + rule.left] = u32(at)
    }
  }

  Machine {
    board,
    heap: Heap.load(board, net),
    programs: board.rules.map(rule => Program {
      left: rule.left,
      steps: wiring.compile(board, rule),
    }),
    table,

    // The spare register stays at 0, where the heap has its spare port.
    registers: List.filled(wiring.spare + 1 + most_nodes, Address(0)),
  }
}

// Which pair is rewritten next.
pub type Order = newest | oldest | random

pub data Schedule { order: Order = :newest, seed: Int = 0, limit: Size? = none }

// Rewrites pairs until there are none left that have a rule, and returns true. Returns false if
// that would take more rewrites than the limit.
pub fn Machine.reduce(edit self, schedule: Schedule = Schedule {}) -> Bool fails Full {
  // Each order gets its own copy of the loop.
  match schedule.order {
    :newest => @reduce_by(schedule.limit, (edit pairs) => pairs.pop_back())
    :oldest => @reduce_by(schedule.limit, (edit pairs) => pairs.pop_front())
    :random => {
      var rng = random.new(schedule.seed)
      @reduce_by(schedule.limit, (edit pairs) => {
        last = try pairs.pop_back()
        at = rng.below(pairs.size + 1)
        if at == pairs.size { last } else { replace(edit pairs[at], last) }
      })
    }
  }
}

fn Machine.reduce_by(
  edit self,
  limit: Size?,
  take_pair: fn(edit Deque<Address>) -> Address?,
) -> Bool fails Full {
  var rewrites = 0
  while take_pair(edit @heap.pairs) is some(node) {
    partner = @heap.peer(node)
    kind = @heap.kind(node)
    rule = @find_rule(kind, @heap.kind(partner)) else continue
    if rewrites == limit {
      @heap.pairs.push_back(node)
      return false
    }

    edit program = @programs[rule]
    is_left = kind == program.left
    @registers[wiring.left] = if is_left { node } else { partner }
    @registers[wiring.right] = if is_left { partner } else { node }
    run(program.steps, edit @registers, edit @heap)
    program.uses += 1
    rewrites += 1
  }

  true
}

inline fn Machine.find_rule(self, a: Kind, b: Kind) -> u32? {
  if max(a, b) < table_width {
    @table[a * table_width + b]
  } else {
    u32(try @board.find_rule(a, b))
  }
}

inline fn run(steps: [Step], edit registers: [Address], edit heap: Heap) fails Full {
  for step in steps {
    match step {
      :create(register, kind) => registers[register] = heap.create(kind)
      :relabel(register, kind) => heap.relabel(registers[register], kind)
      :splice(a, b) => heap.splice(locate(a, registers), locate(b, registers))
      :move(from, to) => heap.move(locate(from, registers), locate(to, registers))
      :join(a, b) => heap.join(locate(a, registers), locate(b, registers))
      :free(register, kind) => heap.free(registers[register], kind)
      :add_loop => heap.add_loop()
    }
  }
}

inline fn locate(place: Place, registers: [Address]) -> Address {
  registers[place.register] + place.offset
}

// Returns how many times each of the board's rules has been used.
pub fn Machine.counts(self) -> List<Int> { @programs.map(program => program.uses) }

pub fn Machine.diagram(self) -> Diagram { @heap.diagram() }
