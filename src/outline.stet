// A body as it was typed, in which a chain is still one part. It takes no more memory than its
// text, so it can be checked and measured before it's written out.
import ./audit
import ./blocks { Link, cell_of, is_main, link_to }
import ./board { Board }
import ./diagram { Diagram, Kind, Layout, Port, TooLarge }
import ./heap { Full, Heap, first_outside_cell }
import ./soundness { is_sound }

pub type Part =
  | nodes(Kind, copies: u32)  // One node, or a chain of them if it has one auxiliary port.
  | stub(Link)                // A port of a node that's already in the heap.

// An outline's ports are its ends, and then each part's ports. The ends are the outside connections
// that lead to a part.
pub type Outline {
  through: List<Port?>,  // By outside connection, the other one that it leads straight to.
  ends: Size,
  parts: List<Part>,
  peers: List<Port>,
  loops: Int,
}

// `wires` has a node for each part.
pub fn Outline.new(wires: Diagram, take parts: List<Part>) -> Outline {
  layout = wires.layout
  through =
    wires.peers[..layout.outside].map(peer => if peer < layout.outside { peer } else { none })
  var old_ports = List<Port>()
  for port, other in through {
    if other is none { old_ports.push(Port(port)) }
  }

  ends = old_ports.size
  for port in layout.outside..layout.port_count() { old_ports.push(Port(port)) }

  var new_ports = List.filled(wires.peers.size, Port.max_value())
  for port, old_port in old_ports { new_ports[old_port] = Port(port) }
  peers = old_ports.map(port => new_ports[wires.peers[port]])
  Outline { through, ends, parts, peers, loops: wires.loops }
}

// A port that has been made and has no wire yet. `at` is its number in a diagram, or its link in a
// heap, and `rank` is its part's place in the body.
data Plug { at: u32, rank: u32 }

// Where an outline's nodes and wires are put.
trait Canvas {
  // Returns the first node's main port, and the last one's auxiliary ports, which are in a row.
  add(edit self, kind: Kind, arity: Size, copies: u32) -> (u32, Int) fails Full
  join(edit self, earlier: Plug, later: Plug)
}

// `outside` is where the first outside connection is on the canvas.
fn Outline.write_out<C: Canvas>(self, board: Board, edit canvas: C, outside: u32) fails Full {
  var plugs = List<Plug>()
  for rank, part in @parts {
    match part {
      :stub(link) => plugs.push(Plug { at: link, rank: u32(rank) })
      :nodes(kind, copies) => {
        arity = board.kinds[kind].arity
        (main, first) = canvas.add(kind, arity, copies)
        plugs.push(Plug { at: main, rank: u32(rank) })
        for at in first..first + arity { plugs.push(Plug { at: u32(at), rank: u32(rank) }) }
      }
    }
  }

  @wire_up(edit canvas, edit plugs, 0)
  var end = 0
  for port, through in @through {
    near = Plug { at: outside + u32(port), rank: 0 }
    if through is some(other) {
      if port < other { canvas.join(near, Plug { at: outside + other, rank: 0 }) }
    } else {
      canvas.join(near, plugs[end])
      end += 1
    }
  }
}

// Joins the parts' ports, which are the plugs from `first` on, and leaves just those for the ends.
fn Outline.wire_up<C: Canvas>(self, edit canvas: C, edit plugs: List<Plug>, first: Size) {
  for port in @ends..@peers.size {
    peer = @peers[port]
    if port < peer {
      canvas.join(plugs[first + port - @ends], plugs[first + peer - @ends])
    }
  }

  count = plugs.size
  for peer in @peers[..@ends] { plugs.push(plugs[first + peer - @ends]) }
  plugs.remove_range(first, count)
}

type DiagramCanvas { layout: Layout, peers: List<Port> }

DiagramCanvas is Canvas {
  fn add(edit self, kind: Kind, arity: Size, copies: u32) -> (u32, Int) fails Full {
    first = Port(@peers.size)
    for _ in 0..copies {
      main = @layout.add(kind, arity) catch _ { panic("the body's ports have been counted") }

      // Until it's joined, a port is its own peer, which no Diagram accepts.
      for port in main..@layout.port_count() { @peers.push(Port(port)) }
      if main > first { @peers.swap(main - 1, main) }
    }

    (first, @peers.size - arity)
  }

  fn join(edit self, earlier: Plug, later: Plug) {
    @peers[earlier.at] = later.at
    @peers[later.at] = earlier.at
  }
}

// Writes out a rule's body.
pub fn Outline.to_diagram(self, board: Board) -> Diagram fails TooLarge | Full {
  var canvas = DiagramCanvas {
    layout: Layout(@through.size),
    peers: List.filled_by(@through.size, port => Port(port)),
  }

  @write_out(board, edit canvas, 0)
  Diagram(take canvas.layout, take canvas.peers, @loops)
}

type HeapCanvas { heap: Heap }

HeapCanvas is Canvas {
  fn add(edit self, kind: Kind, arity: Size, copies: u32) -> (u32, Int) fails Full {
    node = if arity == 1 { @heap.create_run(kind, copies) } else { @heap.create(kind, arity) }
    (node, link_to(cell_of(node, 1)))
  }

  fn join(edit self, earlier: Plug, later: Plug) { @heap.join(earlier.at, later.at) }
}

// A net that has been read. The nodes that were typed out are in the heap, and the outline has the
// wires between its terms.
pub type Draft { heap: Heap, outline: Outline }

pub fn Draft.new(take heap: Heap, take outline: Outline) -> Draft { Draft { heap, outline } }

// Writes out the net.
pub fn Draft.to_heap(take self, board: Board) -> Heap fails TooLarge | Full {
  // This is the only way to get a net's heap, so none is read without the audit.
  claim if succeeds { is_sound(board.kinds, result) }

  var canvas = HeapCanvas { heap: take @heap }
  @outline.write_out(board, edit canvas, link_to(first_outside_cell))
  var heap = take canvas.heap
  heap.loops = @outline.loops
  _ = audit.check(board, heap)
  heap
}
