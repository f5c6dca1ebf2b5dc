// Encodes a wiring program for the machine. Each step becomes the instruction for its sort of
// ports, main or auxiliary, so that the machine needn't ask which they are. The steps stay in
// order, since that decides which new pair is the newest.
import ./blocks { blocks_for, is_shared_leaf, rare }
import ./board { Board, Rule }
import ./diagram { Kind }
import ./wiring { Place, Register }

// The machine's registers begin with the wiring programs' three. Then there's one for each shared
// leaf, which always holds its block, and the rest are for new nodes.
pub const first_leaf_register: Register = wiring.spare + 1
pub const first_new_register: Register = first_leaf_register + rare

// heap.stet says what most of these do. A size is in blocks.
pub type Instruction =
  | create(Register, Kind, size: u32)
  | label(Register, Kind)
  | free(Register, size: u32)
  | move(Place, Place)
  | plug(Place, Register)
  | splice(Place, Place)
  | join_cells(Place, Place)
  | hang(Register, Place)
  | join_mains(Register, Register)
  | add_loop

pub data Code { instructions: List<Instruction>, registers: Size }

type Encoder {
  board: read Board,
  homes: Map<Register, Register>,  // The machine's register for each of the program's.
  instructions: List<Instruction> = [],
  next_register: Register = first_new_register,
}

pub fn encode(board: Board, rule: Rule) -> Code {
  steps = wiring.compile(board, rule)
  var encoder = Encoder { board, homes: Map.of_pairs([(wiring.spare, wiring.spare)]) }
  var pair = [rule.left, rule.right], heirs: [Kind?; 2] = [rule.left, rule.right]
  var unplugged = Set<Place>()
  for step in steps {
    match step {
      :create(register, kind) => encoder.create(register, kind)
      :relabel(register, kind) => heirs[register] = kind
      :free(register, _) => heirs[register] = none
      :splice(a, b) => unplugged.extend([a, b])
      :move(from, _) => _ = unplugged.add(from)
      :join(_, _) | :add_loop => {}
    }
  }

  for side, heir in heirs {
    if heir is some(kind) { encoder.inherit(Register(side), pair[side], kind, unplugged) }
  }

  for step in steps {
    match step {
      :splice(a, b) => encoder.instructions.push(:splice(a, b))
      :move(from, to) => encoder.move(from, encoder.home(to))
      :join(a, b) => encoder.join(encoder.home(a), encoder.home(b))
      :add_loop => encoder.instructions.push(:add_loop)
      :create(_, _) | :relabel(_, _) | :free(_, _) => {}
    }
  }

  for side in [wiring.left, wiring.right] {
    size = encoder.size(pair[side])
    if size > 0 and encoder.homes.get(side) != side { encoder.instructions.push(:free(side, size)) }
  }

  Code { instructions: take encoder.instructions, registers: encoder.next_register }
}

fn Encoder.size(self, kind: Kind) -> u32 { u32(blocks_for(kind, @board.kinds[kind].arity)) }

fn Encoder.create(edit self, register: Register, kind: Kind) {
  if is_shared_leaf(kind, @board.kinds[kind].arity) {
    @homes[register] = first_leaf_register + kind
  } else {
    @homes[register] = @next_register
    @instructions.push(:create(@next_register, kind, @size(kind)))
    @next_register += 1
  }
}

// Turns one of the pair into its heir. An heir of another size gets blocks of its own, and then the
// wires that the program leaves alone have to move there too.
fn Encoder.inherit(edit self, side: Register, kind: Kind, heir: Kind, unplugged: Set<Place>) {
  if @size(heir) == @size(kind) and @size(kind) > 0 {
    @homes[side] = side
    if heir != kind { @instructions.push(:label(side, heir)) }
    return
  }

  @create(side, heir)
  for slot in 1..=u32(@board.kinds[kind].arity) {
    place = Place { register: side, slot }
    if not unplugged.has(place) { @move(place, @home(place)) }
  }
}

// Returns where a port of the rule's body is.
fn Encoder.home(self, place: Place) -> Place { Place { ..place, register: @homes[place.register] } }

fn Encoder.move(edit self, from: Place, to: Place) {
  @instructions.push(if to.slot == 0 { :plug(from, to.register) } else { :move(from, to) })
}

fn Encoder.join(edit self, a: Place, b: Place) {
  @instructions.push(match (a.slot, b.slot) {
    (0, 0) => :join_mains(a.register, b.register)
    (0, _) => :hang(a.register, b)
    (_, 0) => :hang(b.register, a)
    else => :join_cells(a, b)
  })
}
