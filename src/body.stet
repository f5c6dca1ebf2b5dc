// Builds what's between a body's braces, a term at a time. Its parts are listed for an Outline, and
// their ports are joined in a Sketch. Where its nodes go is left to a Store.
import ./blocks { Link }
import ./board { Board, Symbol }
import ./diagram { Kind, Port, TooLarge }
import ./heap { Full }
import ./input { Position }
import ./outline { Outline, Part, TooManyLoops }
import ./sketch { End, Sketch, Wires }

// A rule's or a diagram's nodes go InOutline. A net's go to a Drafter, which puts them in a heap.
pub trait Store {
  // Fills the body's hole with a node, or with a chain if it has one auxiliary port, and moves the
  // hole to the first of those ports.
  add_nodes(edit self, edit body: Body, kind: Kind, arity: Size, copies: u32) fails TooLarge | Full

  // It's called after the comma in a node with two auxiliary ports, which may be in a list. It may
  // read more of that list, and returns where it stopped. `piece` begins at `offset` in the file.
  read_list(edit self, board: Board, edit body: Body, piece: [u8], offset: Size, at: Size) -> Size
    fails Full
}

pub data InOutline {}

pub InOutline is Store {
  fn add_nodes(edit self, edit body: Body, kind: Kind, arity: Size, copies: u32)
      fails TooLarge | Full {
    body.add_part(:nodes(kind, copies), arity)
  }

  fn read_list(
    edit self,
    _board: Board,
    edit _body: Body,
    _piece: [u8],
    _offset: Size,
    at: Size,
  ) -> Size fails Full {
    at
  }
}

// Where the next part of a term goes. That may be a port in the sketch, or a cell in a net's heap.
pub type Hole = root | port(Port) | cell(Link)

// Either way, a node's auxiliary ports are in a row.
inline fn Hole.following(self) -> Hole {
  match self {
    :port(port) => :port(port + 1)
    :cell(link) => :cell(link + 1)
    :root => panic("a node is open")
  }
}

// Nodes or uses whose `)` is still to come.
pub type Open =
  | ports(Symbol, next: Hole, left: u32)  // One that has more ports to fill.
  | closers(Symbol, count: Int)  // So many that have none, so a long list takes no memory here.

pub type Body {
  pub sketch: Sketch,
  pub readonly positions: List<Position>,  // Those of the sketch's mentions.
  pub readonly parts: List<Part> = [],
  pub stubs: List<Link> = [],
  pub readonly ports: Int,
  pub readonly wildcard: Symbol?,  // What `_` stands for, if the body can use it.

  // The term that's being read.
  root: End? = none,
  pub hole: Hole = :root,
  pub readonly open: List<Open> = [],

  // Counts what a Store isn't told of: wires, uses, powers of 0 and the ends of terms.
  pub readonly interruptions: Int = 0,
}

pub fn Body.new(outside: [Text], take positions: List<Position>, wildcard: Symbol?) -> Body
    fails TooLarge {
  Body { sketch: Sketch(outside), positions, ports: outside.size, wildcard }
}

// Returns how many more ports can be added.
pub fn Body.spare_ports(self) -> Int { Int(u32.max_value()) - @ports }

pub fn Body.add_wire(edit self, name: Str, at: Position) fails TooLarge {
  end = @sketch.mention(name)
  @interruptions += 1
  @positions.push(at)
  @attach(end)
}

// Fills the hole.
pub fn Body.attach(edit self, end: End) fails TooLarge {
  match @hole {
    :root => @root = end
    :port(port) => @sketch.connect(:port(port), end)
    :cell(link) => @sketch.connect(@add_stub(link), end)
  }
}

// Returns a port of the sketch that stands for one in a net's heap.
pub fn Body.add_stub(edit self, link: Link) -> End fails TooLarge {
  port = @sketch.add_ports(1)
  @stubs.push(link)
  if edit @parts.last() is some(:stubs(count)) { count += 1 } else { @parts.push(:stubs(1)) }
  :port(port)
}

// Fills the hole with a part, and moves the hole to its first auxiliary port.
fn Body.add_part(edit self, part: Part, arity: Size) fails TooLarge {
  main = @sketch.add_ports(arity + 1)
  @parts.push(part)
  @attach(:port(main))
  if arity > 0 { @hole = :port(main + 1) }
}

// Adds a node, a `_` or a use of a diagram, or any number of them if `arity` is 1.
pub inline fn Body.add<T: Store + Owned>(
  edit self,
  board: Board,
  edit store: T,
  symbol: Symbol,
  arity: Size,
  copies: Size,
) fails TooLarge | Full {
  ports_each = if symbol is :diagram(used) {
    Int(board.definitions[used].outline.node_ports)
  } else {
    arity + 1
  }

  ports = ports_each.checked_mul(copies) else fail TooLarge {}
  if ports > @spare_ports() { fail TooLarge {} }
  @ports += ports
  if copies == 0 or symbol is not :node(_) { @interruptions += 1 }
  if copies > 0 {
    match symbol {
      :node(kind) => store.add_nodes(edit self, kind, arity, u32(copies))
      :wildcard(_) => @add_part(:wildcards(u32(arity), u32(copies)), arity)
      :diagram(definition) => @add_part(:uses(definition, copies), arity)
    }
  }

  if arity > 0 { @expect_ports(symbol, u32(arity - 1)) }
}

// Notes how many of a node's ports come after the one that the hole is at.
inline fn Body.expect_ports(edit self, symbol: Symbol, left: u32) {
  if left == 0 {
    @expect_closers(symbol, 1)
  } else {
    @open.push(:ports(symbol, @hole.following(), left))
  }
}

inline fn Body.expect_closers(edit self, symbol: Symbol, count: Int) {
  if edit @open.last() is some(:closers(last, total)) and last == symbol {
    total += count
  } else {
    @open.push(:closers(symbol, count))
  }
}

// Takes account of a list's nodes that a Store has read by itself, each as far as its comma.
pub inline fn Body.skip_list(edit self, kind: Kind, nodes: Int, ports: Int, hole: Hole) {
  @hole = hole
  @ports += ports
  @expect_closers(:node(kind), nodes)
}

// Moves the hole to the next port of the innermost open node.
pub inline fn Body.next_port(edit self) {
  some(:ports(symbol, next, left)) = @open.pop() else panic("an open node has a port left")
  @hole = next
  @expect_ports(symbol, left - 1)
}

// Closes the innermost open nodes, which have to be of one kind.
pub inline fn Body.close(edit self, count: Int) {
  some(:closers(_, total)) = edit @open.last() else panic("an open node is complete")
  total -= count
  if total == 0 { @open.pop() }
}

// Returns the root of the term that has just been read.
pub fn Body.finish_term(edit self) -> End {
  @hole = :root
  @interruptions += 1
  @root.take() else panic("a term's first part is its root")
}

// `wires` is the finished sketch.
pub fn Body.finish(self, board: Board, wires: Wires) -> Outline fails TooManyLoops {
  Outline(board, wires, @parts, u32(@ports - wires.outside))
}
