// Folds each chain of a net, such as `S^1000(x)`, into one node. Numbering and printing the net
// then cost no more for a large number than for a small one.
import ./canonical { canonical }
import ./diagram { Diagram, Kind, Layout, Node, Port, TooLarge }

// A net in which a node with one auxiliary port stands for a run of them. Where a chain is cut into
// runs depends on how it was made. `lengths` is by node, and is 1 for the other nodes.
pub data Runs { diagram: Diagram, lengths: List<u32> }

// As many nodes of one kind as there are in a row, each facing the one before. A node that hasn't
// just one auxiliary port is a chain by itself.
pub data Chain { kind: Kind, length: Int }

// A net that has one node for each chain. The diagram's kinds are positions in `chains`, which is
// sorted, so that they don't depend on the order of the nodes.
pub data Folded { diagram: Diagram, chains: List<Chain> }

// Returns the same net, numbered by its shape alone.
pub fn Folded.numbered(self) -> Folded { Folded { diagram: canonical(@diagram), chains: @chains } }

// The runs that a chain begins and ends with.
data Span { first: Node, last: Node, chain: Chain }

pub fn fold(take runs: Runs) -> Folded fails TooLarge {
  spans = runs.find_spans()
  var distinct_chains = Set<Chain>()
  for span in spans { distinct_chains.add(span.chain) }
  chains = distinct_chains.keys().sorted_by(chain => (chain.kind, chain.length))
  var kinds = Map<Chain, Kind>()
  for at, chain in chains { kinds[chain] = Kind(at) }

  // A chain has its first run's main port, and its last run's auxiliary ports.
  net = runs.diagram
  var layout = Layout(net.layout.outside)
  var old_ports = List.filled_by(net.layout.outside, port => Port(port))
  for span in spans {
    _ = layout.add(kinds[span.chain], net.layout.arity(span.last))
    old_ports.push(net.layout.main_port(span.first))
    for port in net.layout.main_port(span.last) + 1..net.layout.end_port(span.last) {
      old_ports.push(port)
    }
  }

  var new_ports = List.filled(net.peers.size, Port.max_value())
  for port, old_port in old_ports { new_ports[old_port] = Port(port) }
  peers = old_ports.map(port => new_ports[net.peers[port]])
  Folded { diagram: Diagram(layout, peers, net.loops), chains }
}

fn Runs.find_spans(self) -> List<Span> {
  var is_first = List.filled(@diagram.node_count(), true)
  for run in 0..Node(@diagram.node_count()) {
    if @next_run(run) is some(next) { is_first[next] = false }
  }

  var spans = List<Span>(), is_passed = List.filled(@diagram.node_count(), false)
  for run in 0..Node(@diagram.node_count()) {
    if is_first[run] { spans.push(@span_from(run, edit is_passed)) }
  }

  // The runs that are left are in rings of one kind, which look the same from any of them.
  for run in 0..Node(@diagram.node_count()) {
    if not is_passed[run] { spans.push(@span_from(run, edit is_passed)) }
  }

  spans
}

fn Runs.span_from(self, first: Node, edit is_passed: [Bool]) -> Span {
  var last = first, length = Int(@lengths[first])
  is_passed[first] = true
  while @next_run(last) is some(next) and next != first {
    is_passed[next] = true
    length += @lengths[next]
    last = next
  }

  Span { first, last, chain: Chain { kind: @diagram.layout.kinds[first], length } }
}

// Returns the run that a chain goes on in.
fn Runs.next_run(self, run: Node) -> Node? {
  layout = @diagram.layout
  if layout.arity(run) != 1 { return none }
  next = try layout.node_headed_by(@diagram.peers[layout.main_port(run) + 1])
  if layout.kinds[next] == layout.kinds[run] { next } else { none }
}
