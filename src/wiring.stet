// Compiles a rule into a wiring program: a few steps that turn the pair into the rule's body, in
// place. The pair's two nodes become nodes of the body where they can, and a wire that's already
// where the body wants it isn't touched.
//
// Each step keeps every wire whole, and only plugs one into a vacant port. So a program needs no
// special case for a pair that has wires between its own auxiliary ports.
import ./board { Board, Rule }
import ./diagram { Diagram, Kind, Node, Port }

// A register holds a node's address while a program runs. Those after `spare` are for new nodes.
pub type Register = u32

pub const left: Register = 0
pub const right: Register = 1
pub const spare: Register = 2  // Its port 1 holds a wire for a moment, while others change places.

// A port of the node that a register holds. Slot 0 is the main port.
pub data Place { register: Register, slot: u32 }

// A program begins with the pair's main ports vacant.
pub type Step =
  | create(Register, Kind)   // Makes a node whose ports are vacant.
  | relabel(Register, Kind)  // Changes a node to another kind, of the same size class.
  | splice(Place, Place)     // Unplugs two wires, and joins them to each other.
  | move(Place, Place)       // Unplugs the first port's wire, and plugs it into the second.
  | join(Place, Place)       // Puts a new wire between two ports.
  | free(Register, Kind)     // Gives up a node whose ports are all vacant.
  | add_loop                 // Adds a closed wire.

pub fn compile(board: Board, rule: Rule) -> List<Step> {
  body = rule.body
  pair = [rule.left, rule.right]
  registers = registers_for(board, rule)

  // This is where each of the body's ports is. An outside connection is where its wire is now.
  var places = List<Place>(), steps = List<Step>()
  for side, kind in pair {
    for slot in 1..=board.kinds[kind].arity { places.push(place(Register(side), slot)) }
  }

  for node, kind in body.layout.kinds {
    register = registers[node]
    if register > spare {
      steps.push(:create(register, kind))
    } else if kind != pair[register] {
      steps.push(:relabel(register, kind))
    }

    for slot in 0..=body.layout.arity(Node(node)) { places.push(place(register, slot)) }
  }

  add_wiring(body, places, edit steps)
  for side, kind in pair {
    if not registers.has(Register(side)) { steps.push(:free(Register(side), kind)) }
  }

  steps
}

// Returns the register of each node of the rule's body.
pub fn registers_for(board: Board, rule: Rule) -> List<Register> {
  heirs = choose_heirs(board, rule)
  var registers = List<Register>(), next_register = spare + 1
  for node in 0..Node(rule.body.node_count()) {
    if heirs.find(node) is some(side) {
      registers.push(Register(side))
    } else {
      registers.push(next_register)
      next_register += 1
    }
  }

  registers
}

fn place(register: Register, slot: Size) -> Place { Place { register, slot: u32(slot) } }

// A node can only take over from one of its own class: 0 to 2 auxiliary ports, 3 to 5, and so on.
// These were the sizes of an earlier heap's blocks, and they have to stay, since `--programs` shows
// them. Today's blocks hold two ports (see `blocks_for`), so code.stet gives an heir new blocks if
// it needs more or fewer.
fn size_class(arity: Size) -> Int { arity / 3 }

// Returns the nodes of the body that take over from the left node and from the right.
fn choose_heirs(board: Board, rule: Rule) -> [Node?; 2] {
  lefts = best_heirs(board, rule.body, rule.left, 0)
  rights = best_heirs(board, rule.body, rule.right, board.kinds[rule.left].arity)
  var best: [Node?; 2] = [none, none], best_score = (0, 0)
  for a in lefts {
    for b in rights {
      score = (Int(a.node is not none) + Int(b.node is not none), a.steps_saved + b.steps_saved)
      if a.node != b.node and score > best_score { (best, best_score) = ([a.node, b.node], score) }
    }
  }

  best
}

data Heir { node: Node?, steps_saved: Int }

// Returns the two best nodes to take over from one of the pair, since the other may want one of
// them, and also the choice of none. `first_outside` is the outside connection on its port 1.
fn best_heirs(board: Board, body: Diagram, kind: Kind, first_outside: Size) -> List<Heir> {
  arity = board.kinds[kind].arity
  var heirs = List<Heir>()
  for node in 0..Node(body.node_count()) {
    if size_class(body.layout.arity(node)) != size_class(arity) { continue }
    var steps_saved = Int(body.layout.kinds[node] == kind)
    for slot in 1..=min(arity, body.layout.arity(node)) {
      steps_saved += Int(body.peers[body.layout.main_port(node) + slot] == first_outside + slot - 1)
    }

    heirs.push(Heir { node, steps_saved })
  }

  heirs.sort_by(heir => -heir.steps_saved)
  heirs.truncate(2)
  heirs + [Heir { node: none, steps_saved: 0 }]
}

// Splices only vacate ports and joins only fill them, so they go before and after the moves.
fn add_wiring(body: Diagram, places: [Place], edit steps: List<Step>) {
  outside = body.layout.outside
  var sources = Map<Place, Place>()
  for port, peer in body.peers[..outside] {
    if port < peer < outside { steps.push(:splice(places[port], places[peer])) }
    if peer >= outside and places[peer] != places[port] { sources[places[peer]] = places[port] }
  }

  add_moves(sources, edit steps)
  for port in outside..body.peers.size {
    peer = body.peers[port]
    if port < peer { steps.push(:join(places[port], places[peer])) }
  }

  steps.grow_by(body.loops, :add_loop)
}

// Orders the moves so that each goes to a vacant port. `sources` says where each port's new wire
// is.
fn add_moves(take sources: Map<Place, Place>, edit steps: List<Step>) {
  occupied = Set.of(sources.values())
  targets = sources.keys()
  for target in targets {
    if not occupied.has(target) { add_chain(target, edit sources, edit steps) }
  }

  // The moves that are left form cycles, in which every port is waiting for another.
  for target in targets {
    source = sources.swap_remove(target) else continue
    steps.push(:move(source, place(spare, 1)))
    add_chain(source, edit sources, edit steps)
    steps.push(:move(place(spare, 1), target))
  }
}

// Fills a vacant port, then the port which that vacates, and so on.
fn add_chain(start: Place, edit sources: Map<Place, Place>, edit steps: List<Step>) {
  var vacant = start
  while sources.swap_remove(vacant) is some(source) {
    steps.push(:move(source, vacant))
    vacant = source
  }
}

// Returns a rule's program as people read it.
pub fn listing(board: Board, rule: Rule) -> Text {
  var text = "{board.pair_name(rule.left, rule.right)}\n"
  for step in compile(board, rule) { text.add("  {step.describe(board)}\n") }
  text
}

fn Step.describe(self, board: Board) -> Text {
  match self {
    :create(register, kind) => "create {register_name(register)} as {board.kinds[kind].name}"
    :relabel(register, kind) => "relabel {register_name(register)} as {board.kinds[kind].name}"
    :splice(a, b) => "splice {a.name()} with {b.name()}"
    :move(from, to) => "move {from.name()} to {to.name()}"
    :join(a, b) => "join {a.name()} with {b.name()}"
    :free(register, _) => "free {register_name(register)}"
    :add_loop => "add a loop"
  }
}

fn register_name(register: Register) -> Text {
  if register > spare { "new{register - spare}" } else { ["left", "right", "spare"][register] }
}

fn Place.name(self) -> Text { "{register_name(@register)}.{@slot}" }
