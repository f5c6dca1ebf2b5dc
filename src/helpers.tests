import random
import ./audit
import ./board { Board }
import ./canonical { canonical }
import ./chains { Folded, Runs }
import ./diagram { Diagram, Layout, Node, Port }
import ./drawings { Shape, node_text }
import ./heap { Heap }
import ./input { ParseError }
import ./machine { Machine, Schedule }
import ./parser
import ./plain_machine { PlainMachine }
import ./plain_parser { PlainBoard, PlainNet }
import ./printer
import ./summary
import ./transfer
import ./tree_printer

// Kinds with blocks of each of three sizes, for tests that don't declare their own.
pub const kinds =
  "node Z, E, S(n), T(n), P(a, b), Q(a, b), W(a, b, c), V(a, b, c, d, e), X(a, b, c, d, e, f)\n"

// Declares so many kinds before the usual ones that some or all of those are rare.
pub fn padding(count: Size) -> Text { List.filled_by(count, at => "node K{at}\n").join("") }

// Declares the usual kinds with others among them, so that any of them may be the first rare one.
pub fn scattered_kinds(seed: Int) -> Text {
  var rng = random.new(seed), text = padding(rng.between(200, 260))
  for shape in Shape.all {
    text.add("node {node_text(shape, List.filled_by(shape.arity, at => "a{at}"))}\n")
    for at in 0..rng.below(20) {
      text.add("node After{shape.label}{at}({"a".repeat(at % 2)})\n")
    }
  }

  text
}

pub type Chunks { rest: [u8], size: Size }

pub Chunks is Iterator {
  fn next(edit self) -> List<u8>? {
    if @rest.is_empty() { return none }
    chunk = copy @rest.first_items(@size)
    @rest = @rest[chunk.size..]
    chunk
  }
}

pub fn in_chunks(bytes: [u8], size: Size = 4096) -> Chunks { Chunks { rest: bytes, size } }

pub fn parse(text: Str) -> Board {
  var board = Board()
  parser.read(edit board, in_chunks(text))
  board.expand_wildcards()
  board
}

// Returns the column and message of the error in a text that follows the usual kinds.
pub fn refusal(text: Str) -> Text {
  _ = parse(kinds + text) catch ParseError(e) { return "{e.column}: {e.message}" }
  "accepted"
}

// Returns the board with no net, and the net's heap.
pub fn parse_heap(text: Str) -> (Board, Heap) {
  var board = parse(text)
  net = board.take_net() else panic("the test has no net")
  (board, net.draft.to_heap(board))
}

// Returns the net as the plain parser reads it, with its nodes in the order of the text.
pub fn plain_net(text: Str) -> PlainNet {
  var plain = PlainBoard {}
  plain_parser.read(edit plain, text)
  plain.net else panic("the test has no net")
}

pub fn parse_net(text: Str) -> Diagram {
  (board, heap) = parse_heap(kinds + text)
  diagram_of(board, heap)
}

// Returns a heap's net as the printer gets it, but with each chain unfolded again.
pub fn diagram_of(board: Board, heap: Heap) -> Diagram {
  unfold(chains.fold(transfer.read_back(board, heap)))
}

// It also checks that no chain goes on in another node.
fn unfold(form: Folded) -> Diagram {
  net = form.diagram
  var layout = Layout(net.layout.outside), links = List<Port>()
  var new_ports = List.filled_by(net.layout.outside, port => Port(port))
  for node in 0..Node(net.node_count()) {
    (chain, arity) = (form.chains[net.layout.kinds[node]], net.layout.arity(node))
    var main = layout.add(chain.kind, arity)
    new_ports.push(main)
    for _ in 1..chain.length {
      main = layout.add(chain.kind, arity)
      links.push(main)
    }

    for slot in 1..=arity { new_ports.push(Port(main + slot)) }
    if arity == 1
        and net.layout.node_headed_by(net.peers[net.layout.main_port(node) + 1]) is some(next) {
      expect next == node or form.chains[net.layout.kinds[next]].kind != chain.kind
    }
  }

  var peers = List.filled(layout.port_count(), Port(0))
  for port, peer in net.peers { peers[new_ports[port]] = new_ports[peer] }
  for main in links { (peers[main], peers[main - 1]) = (main - 1, main) }
  Diagram(layout, peers, net.loops)
}

// Folds a diagram that has a node for each node of the net.
pub fn folded(diagram: Diagram) -> Folded {
  chains.fold(Runs { diagram, lengths: List.filled(diagram.node_count(), u32(1)) })
}

pub fn machine_with(board: Board, take heap: Heap, schedule: Schedule = Schedule {}) -> Machine {
  var machine = Machine(board, schedule)
  machine.load(heap)
  machine
}

// Leaves the heap just this many blocks for new nodes.
pub fn leave_room(edit heap: Heap, blocks: Int) {
  var free = 0
  heap.each_free((_, size) => { free += size })
  for _ in 0..free { _ = heap.allocate(1) }
  heap.capacity = heap.tags.size + blocks
}

// Returns a count for each of the board's rules.
pub fn counts_of(board: Board, machine: Machine) -> List<i128> {
  counts = machine.counts()
  List.filled_by(board.rules.size, rule => counts.get(u32(rule)) else 0)
}

// Checks that the machine has come to the plain one's net and counts, and would report them alike.
pub fn expect_same_result(board: Board, machine: Machine, plain: PlainMachine) {
  net = plain.diagram()
  expect counts_of(board, machine) == plain.counts
  expect canonical(diagram_of(board, machine.heap)) == canonical(net)
  expect_same_stuck_pairs(board, machine.heap, net)
  if audit.check(board, machine.heap) == :outside { expect_same_text(board, machine.heap) }
}

// Gives both machines the same net and schedule, and checks that they stop at the same point.
pub fn expect_same_run(board: Board, heap: Heap, net: Diagram, schedule: Schedule) {
  var machine = machine_with(board, heap, schedule), plain = PlainMachine(board, net)
  expect machine.reduce() == plain.reduce(schedule)
  expect_same_result(board, machine, plain)
}

// Checks that the tree printer writes a heap just as the plain printer does.
pub fn expect_same_text(board: Board, heap: Heap) {
  names = List.filled_by(heap.outside, port => "w{port}")
  var fast = List<u8>(), plain = ""
  tree_printer.write_net(board, names, heap, piece => fast.extend(piece))
  form = chains.fold(transfer.read_back(board, heap)).numbered()
  printer.write_net(board, names, form, piece => plain.add(piece))
  expect fast.utf8() == plain
}

// Checks that a heap's summary reports just the pairs of a diagram that have no rule.
pub fn expect_same_stuck_pairs(board: Board, heap: Heap, net: Diagram) {
  var pairs = List<(u32, u32)>()
  for node, kind in net.layout.kinds {
    partner = net.partner(u32(node)) else continue
    other = net.layout.kinds[partner]
    if node < partner and board.find_rule(kind, other) is none {
      pairs.push((min(kind, other), max(kind, other)))
    }
  }

  pairs.sort()
  var rows = List<Text>()
  for pair in pairs {
    rows.push_unique("# {pairs.count(each => each == pair)} {board.pair_name(pair.0, pair.1)}")
  }

  if not pairs.is_empty() {
    rows.insert(0, "# {pairs.size.with_noun("pair", "pairs")} with no rule")
  }

  text = summary.describe_pairs(board, heap)
  expect text.lines().map(line => line.words().list().join(" ")) == rows
}
