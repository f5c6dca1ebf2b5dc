// Checks a rule's instructions before the machine may run them. It follows them on paper, noting
// where each wire is, and they have to end with just the rule's body. So nothing has to be taken on
// trust from the compiler or the encoder. rewriting.stet proves that this check is enough.
part rewriting, proofs/rehearsal

import ./blocks { Block, blocks_for, is_shared_leaf, max_blocks, quick_kinds }
import ./board { Board, Rule }
import ./code { Instruction, first_leaf_register, first_new_register }
import ./diagram { Diagram, Kind, Port }
import ./heap { Full, Heap }
import ./netlist { Netlist, adds_wire, moves_wire, splices_wires }
import ./soundness { length_at }
import ./wiring { Place, Register, spare }

// `sides` has the registers of the rule's left and right nodes, and `homes` has the register that
// each node of its body ends up in.
pub data Program { sides: [Register; 2], homes: List<Register>, instructions: List<Instruction> }

pub fn is_right(board: Board, rule: Rule, program: Program) -> Bool {
  if program.homes.size != rule.body.node_count() { return false }
  var rehearsal = Rehearsal.new(board, rule, program.sides) else return false
  for instruction in program.instructions {
    if not rehearsal.follow(rule.body, program.homes, instruction) { return false }
  }

  rehearsal.has_the_wires(rule.body, program.homes)
    and rehearsal.has_the_nodes(board, rule.body, program.homes)
    and rehearsal.frees_the_rest(program.homes)
    and is_in_order(board, rule, program)
}

// What a register holds. The size is in blocks, and the spare has no kind.
data Held { kind: Kind?, size: u32 }

type Rehearsal {
  nodes: Map<Register, Held>,
  singles: Set<Register> = Set(),  // The nodes whose second cell is known to hold a length of 1.
  freed: Set<Register> = Set(),

  // Where each of the body's ports is. An outside connection is where its wire is plugged in, and
  // another port is nowhere until it's joined.
  spots: List<Place?>,
  holders: Map<Place, Port> = Map(),  // The same by cell.

  splices: List<Port> = [],  // The first outside connection of each one so far.
  next_join: Size = 0,
  loops: Int = 0,
}

// Returns none unless the body has an outside connection for each of the pair's auxiliary ports.
fn Rehearsal.new(board: Board, rule: Rule, sides: [Register; 2]) -> Rehearsal? {
  claim if result is some(start) {
    start.is_tidy(rule.body) and start.is_start(board, rule, sides)
  }

  (left, right) = (board.kinds[rule.left].arity, board.kinds[rule.right].arity)
  if sides[0] + sides[1] != 1 or rule.body.layout.outside != left + right { return none }

  var rehearsal = Rehearsal {
    nodes: Map.of_pairs([(spare, Held { kind: none, size: 1 })]),
    spots: List.filled(rule.body.peers.size, none),
  }

  rehearsal.hold(sides[0], rule.left, left)
  rehearsal.hold(sides[1], rule.right, right)
  for port in 0..left + right {
    invariant rehearsal.is_tidy(rule.body)
    invariant every other, spot in rehearsal.spots {
      if other < port {
        spot is some(place) and is_pair_port(place, other, left, sides)
      } else {
        spot is none
      }
    }

    place = if port < left {
      Place { register: sides[0], slot: u32(port + 1) }
    } else {
      Place { register: sides[1], slot: u32(port - left + 1) }
    }

    rehearsal.spots[port] = place
    rehearsal.holders[place] = Port(port)
  }

  rehearsal
}

// Notes one of the pair. If it's a run, it has one node by the time that any wire is moved.
fn Rehearsal.hold(edit self, register: Register, kind: Kind, arity: Size) {
  if is_shared_leaf(kind, arity) { return }
  @nodes[register] = Held { kind, size: u32(blocks_for(kind, arity)) }
  if arity == 1 { @singles.add(register) }
}

// Returns false if the instruction can't be right.
fn Rehearsal.follow(edit self, body: Diagram, homes: [Register], instruction: Instruction) -> Bool {
  claim if result and (old self).is_tidy(body) {
    @is_tidy(body) and @follows(old self, body, instruction)
  }

  match instruction {
    :create(register, kind, size) => @create(register, kind, size)
    :label(register, kind) => @label(register, kind)
    :free(register, size) => @free(register, size)
    :move(from, to) => to.slot > 0 and @move(from, to)
    :plug(from, register) => @move(from, main_port(register))
    :splice(a, b) => @splice(body, a, b)
    :join_cells(a, b) => a.slot > 0 and b.slot > 0 and @join(body, homes, a, b)
    :hang(register, place) => place.slot > 0 and @join(body, homes, main_port(register), place)
    :join_mains(a, b) => @join(body, homes, main_port(a), main_port(b))
    :add_loop => {
      @loops += 1
      true
    }
    :peel(register) => @singles.has(register)
    :start_run(register) => @start_run(register)
    :try_shortcut(_, _) => true
    :finish(_) => false
  }
}

fn main_port(register: Register) -> Place { Place { register, slot: 0 } }

fn is_leaf_register(register: Register) -> Bool {
  first_leaf_register <= register < first_new_register
}

fn Rehearsal.create(edit self, register: Register, kind: Kind, size: u32) -> Bool {
  if register < first_new_register or @nodes.has(register) or size == 0 { return false }
  @nodes[register] = Held { kind, size }
  @singles.add(register)
  true
}

fn Rehearsal.label(edit self, register: Register, kind: Kind) -> Bool {
  size = (@nodes.get(register) else return false).size
  @nodes[register] = Held { kind, size }
  true
}

// The heap keeps its list of free blocks in their first cells.
fn Rehearsal.free(edit self, register: Register, size: u32) -> Bool {
  register != spare
    and @nodes.get(register)?.size == size
    and @is_vacant(Place { register, slot: 1 })
    and @freed.add(register)
}

fn Rehearsal.start_run(edit self, register: Register) -> Bool {
  if not @is_vacant(Place { register, slot: 2 }) { return false }
  @singles.add(register)
  true
}

// A main port that has two wires is only caught at the end, when each has to be at its own port.
fn Rehearsal.is_vacant(self, place: Place) -> Bool {
  claim result == @is_open(place)

  if @holders.has(place) { return false }
  node = @nodes.get(place.register) else return place.slot == 0 and is_leaf_register(place.register)
  place.slot <= 2 * Int(node.size)
}

fn Rehearsal.put(edit self, port: Port, place: Place) {
  @spots[port] = place
  if place.slot > 0 { @holders[place] = port }
  if place.slot == 2 { _ = @singles.swap_remove(place.register) }
}

fn Rehearsal.move(edit self, from: Place, to: Place) -> Bool {
  claim every body: Diagram {
    if result and (old self).is_tidy(body) { @is_tidy(body) and @has_moved(old self, from, to) }
  }

  if not @is_vacant(to) { return false }
  port = @holders.swap_remove(from) else return false
  @put(port, to)
  true
}

fn Rehearsal.splice(edit self, body: Diagram, a: Place, b: Place) -> Bool {
  claim if result and (old self).is_tidy(body) {
    @is_tidy(body) and @has_spliced(old self, body, a, b)
  }

  first = @holders.swap_remove(a) else return false
  second = @holders.swap_remove(b) else return false
  if not is_splice(body, first) or body.peers[first] != second { return false }
  @spots[first] = none
  @spots[second] = none
  @splices.push(first)
  true
}

// Whether an outside connection is the first of two that the rule joins to each other.
fn is_splice(body: Diagram, port: Size) -> Bool { port < body.peers[port] < body.layout.outside }

fn is_inner_wire(body: Diagram, port: Size) -> Bool {
  min(port, body.peers[port]) >= body.layout.outside
}

// The wires have to be joined in the order of their ports, since two leaves can't be told apart.
fn Rehearsal.join(edit self, body: Diagram, homes: [Register], a: Place, b: Place) -> Bool {
  claim if result and (old self).is_tidy(body) {
    @is_tidy(body) and @has_joined(old self, body, a, b)
  }

  port = @next_inner_wire(body) else return false
  first = if home(body, homes, port) == a { port } else { body.peers[port] }
  second = body.peers[first]
  if not @is_vacant(a) or not @is_vacant(b) or (a == b and a.slot > 0) { return false }
  @put(first, a)
  @put(second, b)
  true
}

fn Rehearsal.next_inner_wire(edit self, body: Diagram) -> Port? {
  claim if result is some(port) { @can_join(body, port) }

  while body.peers.get(@next_join) is some(peer) {
    port = Port(@next_join)
    @next_join += 1
    if is_inner_wire(body, port) and @spots[port] is none and @spots[peer] is none { return port }
  }

  none
}

// Returns where a port of one of the body's nodes belongs, or none for an outside connection.
fn home(body: Diagram, homes: [Register], port: Port) -> Place? {
  node = try body.layout.owner(port)
  Place { register: homes[node], slot: port - body.layout.main_port(node) }
}

fn Rehearsal.has_the_wires(self, body: Diagram, homes: [Register]) -> Bool {
  claim if result { @has_all_wires(body, homes) }

  var splices = List<Port>()
  for port, peer in body.peers {
    invariant splices.map(each => Int(each)) == splices_below(body, port)
    invariant every done in 0..port { @is_at_its_end(body, homes, done) }

    if is_splice(body, port) { splices.push(Port(port)) }

    // An outside connection's wire has taken the place of the port that the rule joins it to.
    wanted = if port < body.layout.outside {
      home(body, homes, peer)
    } else if is_inner_wire(body, port) {
      home(body, homes, Port(port))
    } else {
      none
    }

    if @spots[port] != wanted { return false }
  }

  @splices == splices and @loops == body.loops
}

fn Rehearsal.has_the_nodes(self, board: Board, body: Diagram, homes: [Register]) -> Bool {
  claim if result { @has_all_nodes(board, body, homes) }

  for node, kind in body.layout.kinds {
    (register, arity) = (homes[node], board.kinds[kind].arity)
    if is_shared_leaf(kind, arity) {
      if register != first_leaf_register + kind { return false }
    } else if @nodes.get(register) != Held { kind, size: u32(blocks_for(kind, arity)) }
        or (arity == 1 and not @singles.has(register)) {
      return false
    }
  }

  true
}

// Each node has to be freed, or else be just one of the body's.
fn Rehearsal.frees_the_rest(self, homes: [Register]) -> Bool {
  kept = homes.filter(register => not is_leaf_register(register))
  (kept + @freed.keys() + [spare]).sorted() == @nodes.keys().sorted()
}

// A shortcut needs the pair untouched, each run has to be peeled before it's taken for one node,
// and no block may be used or made once one has been freed.
fn is_in_order(board: Board, rule: Rule, program: Program) -> Bool {
  var peels = List<Instruction>()
  for side, kind in [rule.left, rule.right] {
    if board.kinds[kind].arity == 1 { peels.push(:peel(program.sides[side])) }
  }

  program.instructions.filter(instruction => instruction is :peel(_)) == peels
    and program.instructions.map(phase).is_sorted()
}

fn phase(instruction: Instruction) -> Int {
  match instruction {
    :try_shortcut(_, _) => 0
    :peel(_) => 1
    :free(_, _) | :start_run(_) => 3
    else => 2
  }
}
