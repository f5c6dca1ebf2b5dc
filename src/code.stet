// Encodes a wiring program for the machine. Each step becomes the instruction for its sort of
// ports, main or auxiliary, so that the machine needn't ask which they are. Without shortcuts the
// steps stay in order, since that decides which new pair is the newest.
import ./blocks { Block, blocks_for, cell_of, is_shared_leaf, quick_kinds }
import ./board { Board }
import ./diagram { Kind }
import ./heap { Full, Heap, Pair, spare_block }
import ./rehearsal { Program }
import ./sites { Site }
import ./sweeps
import ./wiring { Place, Register, Step }

// The machine's registers begin with the pair, in the order that it was joined, and the spare. Then
// there's one for each shared leaf, which always holds its block, and the rest are for new nodes.
pub const first_leaf_register: Register = wiring.spare + 1
pub const first_new_register: Register = first_leaf_register + quick_kinds

// cycles.stet and sweeps.stet explain these.
pub type Shortcut = repeat(Site) | share(Site)

// heap.stet says what most of these do. A size is in blocks.
pub type Instruction =
  | create(Register, Kind, size: u32)
  | label(Register, Kind)
  | free(Register, size: u32)
  | move(Place, Place)
  | plug(Place, Register)
  | splice(Place, Place)
  | join_cells(Place, Place)
  | hang(Register, Place)
  | join_mains(Register, Register)
  | add_loop
  | peel(Register)
  | start_run(Register)
  | try_shortcut(Shortcut, Register)
  | finish(rule: u32)

// The caller sees to the shortcuts and to `finish`.
pub inline fn Instruction.execute(self, edit heap: Heap, edit registers: [Block]) fails Full {
  claim if succeeds {
    rehearsal.is_effect(self, old heap, heap, old registers, registers)
  }

  match self {
    :create(register, kind, size) => registers[register] = heap.create_sized(kind, size)
    :label(register, kind) => heap.label(registers[register], kind)
    :free(register, size) => heap.free(registers[register], size)
    :move(from, to) => heap.move(locate(from, registers), locate(to, registers))
    :plug(from, register) => heap.plug(locate(from, registers), registers[register])
    :splice(a, b) => heap.splice(locate(a, registers), locate(b, registers))
    :join_cells(a, b) => heap.join_cells(locate(a, registers), locate(b, registers))
    :hang(register, place) => heap.hang(registers[register], locate(place, registers))
    :join_mains(a, b) => heap.join_mains(registers[a], registers[b])
    :add_loop => heap.loops += 1
    :peel(register) => registers[register] = heap.peel(registers[register])
    :start_run(register) => heap.set_run_length(registers[register], 1)
    :try_shortcut(_, _) | :finish(_) => {}
  }
}

inline fn locate(place: Place, registers: [Block]) -> Int {
  cell_of(registers[place.register], place.slot)
}

// The table has an entry for every pair of tags. Rare kinds go through the board's Map, since a
// table of every pair of kinds would grow with the square of the input.
pub const table_width = 256
pub const not_in_table: u32 = 0

// Every rule's instructions. A rule has two versions, so that the machine never has to turn a pair
// around: the first is for a pair that begins with its left node, and the second with its right.
pub type Code {
  pub readonly instructions: List<Instruction>,
  starts: List<[u32; 2]>,         // By rule.
  pub readonly table: List<u32>,  // The same, by the pair's tags.
  registers: Size,
}

pub fn Code.new(board: Board, with_shortcuts: Bool) -> Code {
  var code = Code {
    instructions: [:add_loop],  // This only keeps a rule from starting at `not_in_table`.
    starts: [],
    table: List.filled(table_width * table_width, not_in_table),
    registers: first_new_register,
  }

  for at, rule in board.rules {
    steps = wiring.compile(board, rule)
    forward = code.add(board, u32(at), encode(board, u32(at), steps, [0, 1], with_shortcuts))
    backward = code.add(board, u32(at), encode(board, u32(at), steps, [1, 0], with_shortcuts))
    code.starts.push([forward, backward])
    if max(rule.left, rule.right) < quick_kinds {
      code.table[rule.right * table_width + rule.left] = backward
      code.table[rule.left * table_width + rule.right] = forward
    }
  }

  code
}

// Returns where the instructions for two kinds begin, if they have a rule.
pub fn Code.find_start(self, board: Board, a: Kind, b: Kind) -> u32? {
  rule = try board.find_rule(a, b)
  @starts[rule][Int(board.rules[rule].left != a)]
}

// Rewrites a pair by the instructions that begin at `start`, and takes no shortcut. This is for a
// scrap of net. The machine's main loop is a tenth slower if it goes through a function here.
pub fn Code.run(self, edit heap: Heap, edit registers: [Block], start: u32, pair: Pair) fails Full {
  (registers[0], registers[1]) = (pair.a, pair.b)
  for instruction in @instructions[start..] {
    if instruction is :finish(_) { return }
    instruction.execute(edit heap, edit registers)
  }
}

pub fn Code.new_registers(self) -> List<Block> {
  var registers = List.filled(@registers, Block(0))
  registers[wiring.spare] = spare_block
  for kind in 0..Kind(quick_kinds) { registers[first_leaf_register + kind] = kind }
  registers
}

// Returns where the program's instructions begin. It panics if they don't do what the rule says,
// which only a bug can cause.
fn Code.add(edit self, board: Board, rule: u32, program: Program) -> u32 {
  claim rehearsal.is_right(board, board.rules[rule], program)
  claim result == old @instructions.size
  claim @instructions == old @instructions + program.instructions + [:finish(rule)]

  if not rehearsal.is_right(board, board.rules[rule], program) {
    panic("a wiring program doesn't do what its rule says")
  }

  start = u32(@instructions.size)
  @instructions.extend(program.instructions)
  @instructions.push(:finish(rule))
  for home in program.homes { @registers = max(@registers, Int(home) + 1) }
  start
}

type Encoder {
  board: read Board,
  sides: [Register; 2],            // Where the rule's left and right nodes are.
  homes: Map<Register, Register>,  // Where each node of the body is, by the program's register.
  instructions: List<Instruction> = [],
  next_register: Register = first_new_register,
}

pub fn encode(
  board: Board,
  rule: u32,
  steps: [Step],
  sides: [Register; 2],
  with_shortcuts: Bool,
) -> Program {
  pair = [board.rules[rule].left, board.rules[rule].right]
  var encoder = Encoder { board, sides, homes: Map.of_pairs([(wiring.spare, wiring.spare)]) }
  if with_shortcuts { encoder.add_shortcuts(rule, pair) }
  for side, kind in pair {
    if board.kinds[kind].arity == 1 { encoder.instructions.push(:peel(sides[side])) }
  }

  // This is the kind of each node of the body, by the program's register.
  var kinds = Map.of_pairs([(wiring.left, pair[0]), (wiring.right, pair[1])])
  var unplugged = Set<Place>()
  for step in steps {
    match step {
      :create(register, kind) => {
        kinds[register] = kind
        encoder.create(register, kind)
      }
      :relabel(register, kind) => kinds[register] = kind
      :free(register, _) => _ = kinds.swap_remove(register)
      :splice(a, b) => unplugged.extend([a, b])
      :move(from, _) => _ = unplugged.add(from)
      :join(_, _) | :add_loop => {}
    }
  }

  for side, kind in pair {
    heir = kinds.get(Register(side)) else continue
    encoder.inherit(Register(side), kind, heir, unplugged)
  }

  // A rule that loops makes its own next pair first, so that its other pairs are newer and don't
  // pile up. A move to a main port can always go first, since it needs no cell to be vacant.
  encoder.add_wiring(steps.sorted_by(step => {
    not (with_shortcuts and step is :move(_, to) and to.slot == 0 and pair.has(kinds[to.register]))
  }))

  for side, kind in pair {
    encoder.settle(Register(side), kind, kinds.get(Register(side)))
  }

  homes = wiring.registers_for(board, board.rules[rule]).map(register => encoder.homes[register])
  Program { sides, homes, instructions: take encoder.instructions }
}

// Each shortcut can do this rewrite and many more, in place of the instructions that follow.
fn Encoder.add_shortcuts(edit self, rule: u32, pair: [Kind; 2]) {
  for side, kind in pair {
    if @board.kinds[kind].arity == 1 {
      @instructions.push(:try_shortcut(:repeat(Site(rule, side)), @sides[side]))
    }
  }

  for side, kind in pair {
    if @board.kinds[kind].arity > 0 and sweeps.is_sweep(@board, @board.rules[rule], 1 - side) {
      @instructions.push(:try_shortcut(:share(Site(rule, side)), @sides[side]))
    }
  }
}

fn Encoder.add_wiring(edit self, steps: [Step]) {
  for step in steps {
    match step {
      :splice(a, b) => @instructions.push(:splice(@source(a), @source(b)))
      :move(from, to) => @move(from, to)
      :join(a, b) => @join(@home(a), @home(b))
      :add_loop => @instructions.push(:add_loop)
      :create(_, _) | :relabel(_, _) | :free(_, _) => {}
    }
  }
}

// Deals with the blocks of one of the pair, once its old wires have gone.
fn Encoder.settle(edit self, side: Register, kind: Kind, heir: Kind?) {
  if @homes.get(side) != @sides[side] {
    if @size(kind) > 0 { @instructions.push(:free(@sides[side], @size(kind))) }
  } else if heir is some(next) and @board.kinds[next].arity == 1 and @board.kinds[kind].arity != 1 {
    // It still has a link where a run's length belongs.
    @instructions.push(:start_run(@sides[side]))
  }
}

fn Encoder.size(self, kind: Kind) -> u32 { u32(blocks_for(kind, @board.kinds[kind].arity)) }

fn Encoder.create(edit self, register: Register, kind: Kind) {
  if is_shared_leaf(kind, @board.kinds[kind].arity) {
    @homes[register] = first_leaf_register + kind
  } else {
    @homes[register] = @next_register
    @instructions.push(:create(@next_register, kind, @size(kind)))
    @next_register += 1
  }
}

// Turns one of the pair into its heir. An heir of another size gets blocks of its own, and then the
// wires that the program leaves alone have to move there too.
fn Encoder.inherit(edit self, side: Register, kind: Kind, heir: Kind, unplugged: Set<Place>) {
  if @size(heir) == @size(kind) and @size(kind) > 0 {
    @homes[side] = @sides[side]
    if heir != kind { @instructions.push(:label(@sides[side], heir)) }
    return
  }

  @create(side, heir)
  for slot in 1..=u32(@board.kinds[kind].arity) {
    place = Place { register: side, slot }
    if not unplugged.has(place) { @move(place, place) }
  }
}

// Returns where a port of the pair is, or the spare.
fn Encoder.source(self, place: Place) -> Place {
  if place.register == wiring.spare {
    place
  } else {
    Place { ..place, register: @sides[place.register] }
  }
}

// Returns where a port of the rule's body is.
fn Encoder.home(self, place: Place) -> Place { Place { ..place, register: @homes[place.register] } }

fn Encoder.move(edit self, from: Place, to: Place) {
  (source, home) = (@source(from), @home(to))
  @instructions.push(if to.slot == 0 { :plug(source, home.register) } else { :move(source, home) })
}

fn Encoder.join(edit self, a: Place, b: Place) {
  @instructions.push(match (a.slot, b.slot) {
    (0, 0) => :join_mains(a.register, b.register)
    (0, _) => :hang(a.register, b)
    (_, 0) => :hang(b.register, a)
    else => :join_cells(a, b)
  })
}
