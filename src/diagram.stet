// A diagram is a set of nodes with a wire on every port. It stands for a net, or for what a rule
// puts in place of a pair. This form is for reading, comparing and printing, and the machine has a
// tighter one for rewriting.

// A kind of node, by its position in the board's list. That's the order of the declarations, until
// renumbering.stet moves the kinds that a run can come to ahead of the rest.
pub type Kind = u32

// Nodes and ports are numbered from 0. The outside connections are the first ports. After them come
// each node's main port and then its auxiliary ports.
pub type Node = u32
pub type Port = u32

// There are more ports than 32 bits can number.
pub data TooLarge {}

// A diagram's nodes and ports, without the wires.
pub type Layout {
  pub readonly outside: Size,
  pub readonly kinds: List<Kind>,
  starts: List<Port>,  // Each node's main port, and lastly the number of ports.
  owners: List<Node>,  // The node of each port that isn't an outside connection.
}

pub fn Layout.new(outside: Size) -> Layout fails TooLarge {
  first = u32.of(outside) else fail TooLarge {}
  Layout { outside, kinds: [], starts: [first], owners: [] }
}

// Adds a node with `arity` auxiliary ports, and returns its main port.
pub fn Layout.add(edit self, kind: Kind, arity: Size) -> Port fails TooLarge {
  main = Port(@port_count())
  @starts.push(u32.of(main + arity + 1) else fail TooLarge {})
  @owners.grow_by(arity + 1, Node(@kinds.size))
  @kinds.push(kind)
  main
}

pub fn Layout.port_count(self) -> Int { @outside + @owners.size }

pub fn Layout.main_port(self, node: Node) -> Port { @starts[node] }

// Returns the number that follows the node's last port.
pub fn Layout.end_port(self, node: Node) -> Port { @starts[Int(node) + 1] }

pub fn Layout.arity(self, node: Node) -> Size { @end_port(node) - @main_port(node) - 1 }

// Returns none for an outside connection.
pub fn Layout.owner(self, port: Port) -> Node? {
  if port < @outside { none } else { @owners[port - @outside] }
}

// Returns the node whose main port this is, if it is one.
pub fn Layout.node_headed_by(self, port: Port) -> Node? {
  node = try @owner(port)
  if @main_port(node) == port { node } else { none }
}

// The same as `main_port`, for claims. It's -1 if there's no such node.
pub spec fn Layout.head_of(self, node: Int) -> Int {
  if @starts.get(node) is some(port) { port } else { -1 }
}

// The same as `owner`, for claims. It's -1 for an outside connection.
pub spec fn Layout.owner_of(self, port: Int) -> Int {
  if @owners.get(port - @outside) is some(node) { node } else { -1 }
}

pub type Diagram {
  pub readonly layout: Layout,
  pub readonly peers: List<Port>,  // The port at the other end of each port's wire.
  pub readonly loops: Int,         // Closed wires, which touch no port.
}
  // Every port has exactly one wire, whose other end is a different port.
  claim @peers.size == @layout.port_count()
  claim every port, peer in @peers { peer < @peers.size and peer != port and @peers[peer] == port }

// This is the only way to make a Diagram. It panics if the wires are unsound, which only a bug in
// the caller can cause.
pub fn Diagram.new(take layout: Layout, take peers: List<Port>, loops: Int) -> Diagram {
  require peers.size == layout.port_count()
  require every port, peer in peers { peer < peers.size and peer != port and peers[peer] == port }

  Diagram { layout, peers, loops }
}

// `numbers` has each kind's new number.
pub fn Diagram.renumber_kinds(edit self, numbers: [Kind]) {
  for edit kind in @layout.kinds { kind = numbers[kind] }
}

// It's -1 if there's no such port.
pub spec fn Diagram.peer_of(self, port: Int) -> Int {
  if @peers.get(port) is some(peer) { peer } else { -1 }
}

pub fn Diagram.node_count(self) -> Size { @layout.kinds.size }

// Returns the node whose main port is joined to this node's, if there is one.
pub fn Diagram.partner(self, node: Node) -> Node? {
  @layout.node_headed_by(@peers[@layout.main_port(node)])
}
