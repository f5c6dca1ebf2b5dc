// Encodes a wiring program for the machine. Each step becomes the instruction for its sort of
// ports, main or auxiliary, so that the machine needn't ask which they are. The steps stay in
// order, since that decides which new pair is the newest.
import ./blocks { Block, blocks_for, is_shared_leaf, rare }
import ./board { Board }
import ./diagram { Kind }
import ./heap { spare_block }
import ./sweeps
import ./wiring { Place, Register, Step }

// The machine's registers begin with the pair, in the order that it was joined, and the spare. Then
// there's one for each shared leaf, which always holds its block, and the rest are for new nodes.
const first_leaf_register: Register = wiring.spare + 1
const first_new_register: Register = first_leaf_register + rare

// heap.stet says what most of these do. A size is in blocks, and a site is one side of a rule.
pub type Instruction =
  | create(Register, Kind, size: u32)
  | label(Register, Kind)
  | free(Register, size: u32)
  | move(Place, Place)
  | plug(Place, Register)
  | splice(Place, Place)
  | join_cells(Place, Place)
  | hang(Register, Place)
  | join_mains(Register, Register)
  | add_loop
  | peel(Register)
  | start_run(Register)
  | repeat(chain: Register, site: u32)
  | share(root: Register, site: u32)
  | finish(rule: u32)

// Every rule's instructions. A rule has two versions, so that the machine never has to turn a pair
// around: the first is for a pair that begins with its left node, and the second with its right.
pub data Code { instructions: List<Instruction>, starts: List<[Start; 2]>, registers: Size }

// A version begins with its shortcuts, each of which can do this rewrite and many more in place of
// the rest. Starting at `plain` skips them.
pub data Start { shortcuts: u32, plain: u32 }

pub fn Start.choose(self, with_shortcuts: Bool) -> u32 {
  if with_shortcuts { @shortcuts } else { @plain }
}

pub fn Code.new(board: Board) -> Code {
  // No rule starts at 0, so the machine's table can use that for a pair that it lacks.
  var code = Code { instructions: [:add_loop], starts: [], registers: first_new_register }
  for rule in 0..u32(board.rules.size) {
    steps = wiring.compile(board, board.rules[rule])
    forward = code.add(encode(board, rule, steps, [0, 1]))
    backward = code.add(encode(board, rule, steps, [1, 0]))
    code.starts.push([forward, backward])
  }

  code
}

pub fn Code.new_registers(self) -> List<Block> {
  var registers = List.filled(@registers, Block(0))
  registers[wiring.spare] = spare_block
  for kind in 0..Kind(rare) { registers[first_leaf_register + kind] = kind }
  registers
}

fn Code.add(edit self, encoder: Encoder) -> Start {
  start = Start {
    shortcuts: u32(@instructions.size),
    plain: u32(@instructions.size + encoder.shortcuts.size),
  }

  @instructions.extend(encoder.shortcuts)
  @instructions.extend(encoder.instructions)
  @registers = max(@registers, encoder.next_register)
  start
}

type Encoder {
  board: read Board,
  sides: [Register; 2],            // Where the rule's left and right nodes are.
  homes: Map<Register, Register>,  // Where each node of the body is, by the program's register.
  shortcuts: List<Instruction> = [],
  instructions: List<Instruction> = [],
  next_register: Register = first_new_register,
}

fn encode(board: Board, rule: u32, steps: [Step], sides: [Register; 2]) -> Encoder {
  pair = [board.rules[rule].left, board.rules[rule].right]
  var encoder = Encoder { board, sides, homes: Map.of_pairs([(wiring.spare, wiring.spare)]) }
  for side, kind in pair {
    if board.kinds[kind].arity != 1 { continue }
    encoder.instructions.push(:peel(sides[side]))
    if kind < rare {
      encoder.shortcuts.push(:repeat(sides[side], 2 * rule + u32(side)))
    }
  }

  for side, kind in pair {
    if board.kinds[kind].arity > 0 and sweeps.is_sweep(board, board.rules[rule], 1 - side) {
      encoder.shortcuts.push(:share(sides[side], 2 * rule + u32(side)))
    }
  }

  var heirs: [Kind?; 2] = [pair[0], pair[1]], unplugged = Set<Place>()
  for step in steps {
    match step {
      :create(register, kind) => encoder.create(register, kind)
      :relabel(register, kind) => heirs[register] = kind
      :free(register, _) => heirs[register] = none
      :splice(a, b) => unplugged.extend([a, b])
      :move(from, _) => _ = unplugged.add(from)
      :join(_, _) | :add_loop => {}
    }
  }

  for side, heir in heirs {
    if heir is some(kind) { encoder.inherit(Register(side), pair[side], kind, unplugged) }
  }

  for step in steps {
    match step {
      :splice(a, b) => encoder.instructions.push(:splice(encoder.source(a), encoder.source(b)))
      :move(from, to) => encoder.move(from, to)
      :join(a, b) => encoder.join(encoder.home(a), encoder.home(b))
      :add_loop => encoder.instructions.push(:add_loop)
      :create(_, _) | :relabel(_, _) | :free(_, _) => {}
    }
  }

  for side, register in sides {
    size = encoder.size(pair[side])
    is_reused = encoder.homes.get(Register(side)) == register
    if size > 0 and not is_reused { encoder.instructions.push(:free(register, size)) }

    // A node that has become a run still has a link where its length belongs.
    if is_reused
        and heirs[side] is some(heir)
        and board.kinds[heir].arity == 1
        and board.kinds[pair[side]].arity != 1 {
      encoder.instructions.push(:start_run(register))
    }
  }

  encoder.instructions.push(:finish(rule))
  encoder
}

fn Encoder.size(self, kind: Kind) -> u32 { u32(blocks_for(kind, @board.kinds[kind].arity)) }

fn Encoder.create(edit self, register: Register, kind: Kind) {
  if is_shared_leaf(kind, @board.kinds[kind].arity) {
    @homes[register] = first_leaf_register + kind
  } else {
    @homes[register] = @next_register
    @instructions.push(:create(@next_register, kind, @size(kind)))
    @next_register += 1
  }
}

// Turns one of the pair into its heir. An heir of another size gets blocks of its own, and then the
// wires that the program leaves alone have to move there too.
fn Encoder.inherit(edit self, side: Register, kind: Kind, heir: Kind, unplugged: Set<Place>) {
  if @size(heir) == @size(kind) and @size(kind) > 0 {
    @homes[side] = @sides[side]
    if heir != kind { @instructions.push(:label(@sides[side], heir)) }
    return
  }

  @create(side, heir)
  for slot in 1..=u32(@board.kinds[kind].arity) {
    place = Place { register: side, slot }
    if not unplugged.has(place) { @move(place, place) }
  }
}

// Returns where a port of the pair is, or the spare.
fn Encoder.source(self, place: Place) -> Place {
  if place.register == wiring.spare {
    place
  } else {
    Place { ..place, register: @sides[place.register] }
  }
}

// Returns where a port of the rule's body is.
fn Encoder.home(self, place: Place) -> Place { Place { ..place, register: @homes[place.register] } }

fn Encoder.move(edit self, from: Place, to: Place) {
  (source, home) = (@source(from), @home(to))
  @instructions.push(if to.slot == 0 { :plug(source, home.register) } else { :move(source, home) })
}

fn Encoder.join(edit self, a: Place, b: Place) {
  @instructions.push(match (a.slot, b.slot) {
    (0, 0) => :join_mains(a.register, b.register)
    (0, _) => :hang(a.register, b)
    (_, 0) => :hang(b.register, a)
    else => :join_cells(a, b)
  })
}
