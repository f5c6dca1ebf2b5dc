// The machine as it was before it was tuned, for tests to compare with. It runs each wiring program
// just as it's listed, one rewrite at a time, on nodes that have a cell for every port.
import random
import ./board { Board }
import ./diagram { Diagram, Kind, Layout, Node, Port }
import ./machine { Schedule }
import ./wiring { Place, Step }

// Slot 0 is the main port. Node 0 isn't a real one: its slot 1 is the spare, and the slots after
// that are the outside connections.
data Address { node: Size, slot: Size }

pub type PlainMachine {
  board: read Board,
  programs: List<List<Step>>,
  outside: Size,
  kinds: List<Kind?> = [none],  // It's none for a node that has been freed.
  peers: Map<Address, Address> = Map(),
  pairs: Deque<Address> = Deque(),
  loops: Int,
  pub readonly counts: List<i128>,
}

pub fn PlainMachine.new(board: Board, net: Diagram) -> PlainMachine {
  var machine = PlainMachine {
    board,
    programs: board.rules.map(rule => wiring.compile(board, rule)),
    outside: net.layout.outside,
    loops: net.loops,
    counts: List.filled(board.rules.size, i128(0)),
  }

  for kind in net.layout.kinds { machine.kinds.push(kind) }
  addresses = machine.addresses()
  for port, peer in net.peers {
    if port < peer { machine.join(addresses[port], addresses[peer]) }
  }

  machine
}

// Lists every port, in the order that a Diagram numbers them.
fn PlainMachine.addresses(self) -> List<Address> {
  var all = List.filled_by(@outside, port => Address { node: 0, slot: 2 + port })
  for node, entry in @kinds {
    kind = entry else continue
    for slot in 0..=@board.kinds[kind].arity { all.push(Address { node, slot }) }
  }

  all
}

fn PlainMachine.join(edit self, a: Address, b: Address) {
  @peers[a] = b
  @peers[b] = a
  if a.slot == 0 and b.slot == 0 { @pairs.push_back(a) }
}

fn PlainMachine.kind(self, node: Size) -> Kind { @kinds[node] else panic("a pair was freed") }

pub fn PlainMachine.reduce(edit self, schedule: Schedule) -> Bool {
  var rng = random.new(schedule.seed), rewrites = 0
  loop {
    var first = (if schedule.order == :oldest { @pairs.pop_front() } else { @pairs.pop_back() })
      else return true
    if schedule.order == :random {
      at = rng.below(@pairs.size + 1)
      if at < @pairs.size { first = replace(edit @pairs[at], first) }
    }

    (a, b) = (first.node, @peers[first].node)
    rule = @board.find_rule(@kind(a), @kind(b)) else continue
    if rewrites == schedule.limit { return false }
    @run(copy @programs[rule], if @kind(a) == @board.rules[rule].left { [a, b] } else { [b, a] })
    @counts[rule] += 1
    rewrites += 1
  }
}

fn PlainMachine.run(edit self, steps: [Step], pair: [Size; 2]) {
  var nodes: List<Size> = [pair[0], pair[1], 0]
  for step in steps {
    match step {
      :create(_, kind) => {
        nodes.push(@kinds.size)
        @kinds.push(kind)
      }
      :relabel(register, kind) => @kinds[nodes[register]] = kind
      :splice(a, b) => if @peers[locate(a, nodes)] == locate(b, nodes) {
        @loops += 1
      } else {
        @join(@peers[locate(a, nodes)], @peers[locate(b, nodes)])
      }
      :move(from, to) => @join(@peers[locate(from, nodes)], locate(to, nodes))
      :join(a, b) => @join(locate(a, nodes), locate(b, nodes))
      :free(register, _) => @kinds[nodes[register]] = none
      :add_loop => @loops += 1
    }
  }
}

fn locate(place: Place, nodes: [Size]) -> Address {
  Address { node: nodes[place.register], slot: place.slot }
}

pub fn PlainMachine.diagram(self) -> Diagram {
  var layout = Layout(@outside), ports = Map<Address, Port>()
  for entry in @kinds {
    if entry is some(kind) { _ = layout.add(kind, @board.kinds[kind].arity) }
  }

  addresses = @addresses()
  for port, address in addresses { ports[address] = Port(port) }
  Diagram(layout, addresses.map(address => ports[@peers[address]]), @loops)
}
