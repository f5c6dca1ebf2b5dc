// Writes out an outline, with a fresh copy of each diagram that it uses. A rule's body is written
// as a Diagram, and a net into its heap.
import ./blocks { Link, cell_of, is_main, link_to }
import ./board { Board }
import ./diagram { Diagram, Kind, Layout, Port, TooLarge }
import ./heap { Full, Heap, first_outside_cell }
import ./outline { Outline }

// A port that has been made and has no wire yet. `at` is its number in a diagram, or its link in a
// heap, and `rank` is its part's place in the body.
data Plug { at: u32, rank: u32 }

// Where an outline's nodes and wires are put.
trait Canvas {
  // Returns the first node's main port, and the last one's auxiliary ports, which are in a row.
  add(edit self, kind: Kind, arity: Size, copies: u32) -> (u32, Int) fails Full
  join(edit self, earlier: Plug, later: Plug)
}

// An outline that's being written out. `done` counts the parts of its current copy, whose plugs
// begin at `first`.
data Frame { outline: read Outline, copies_left: Int, first: Size, done: Size = 0, is_nested: Bool }

// Makes the nodes and the wires between them, and returns a plug for each end. It doesn't recurse,
// since each of a million diagrams can use the one before.
fn write_parts<C: Canvas + Owned>(
  board: Board,
  outline: Outline,
  stubs: [Link],
  edit canvas: C,
) -> List<Plug> fails Full {
  var plugs = List<Plug>(), outer = List<Frame>(), rank: u32 = 0, stubs_done = 0
  var frame = Frame { outline, copies_left: 1, first: 0, is_nested: false }
  loop {
    part = frame.outline.parts.get(frame.done) else {
      frame.finish_copy(edit canvas, edit plugs)
      if frame.copies_left == 0 { frame = outer.pop() else return plugs }
      continue
    }

    frame.done += 1
    match part {
      :nodes(kind, copies) => {
        arity = board.kinds[kind].arity
        (main, first) = canvas.add(kind, arity, copies)
        plugs.push(Plug { at: main, rank })
        for at in first..first + arity { plugs.push(Plug { at: u32(at), rank }) }
        rank += 1
      }
      :uses(definition, copies) => {
        outer.push(frame)
        inner = board.definitions[definition].outline
        frame = Frame { outline: inner, copies_left: copies, first: plugs.size, is_nested: false }
      }
      :stubs(count) => for _ in 0..count {
        plugs.push(Plug { at: stubs[stubs_done], rank })
        stubs_done += 1
        rank += 1
      }
      :wildcards(_, _) => panic("a rule's _ is given a kind before its body is written out")
    }
  }
}

fn Frame.finish_copy<C: Canvas>(edit self, edit canvas: C, edit plugs: List<Plug>) {
  wire_up(@outline, edit canvas, edit plugs, @first)

  // A diagram that's nested has two ends, or else none, if its one wire passes through.
  if @is_nested and @outline.ends > 0 {
    canvas.join(plugs[@first - 1], plugs[@first])
    plugs.remove_range(@first - 1, @first + 1)
  }

  @copies_left -= 1
  (@first, @done, @is_nested) = (plugs.size, 0, true)
}

// `outside` is where the first outside connection is on the canvas.
fn write_out<C: Canvas + Owned>(
  board: Board,
  outline: Outline,
  stubs: [Link],
  edit canvas: C,
  outside: u32,
) fails Full {
  plugs = write_parts(board, outline, stubs, edit canvas)
  var end = 0
  for port, through in outline.through {
    near = Plug { at: outside + u32(port), rank: 0 }
    if through is some(other) {
      if port < other { canvas.join(near, Plug { at: outside + other, rank: 0 }) }
    } else {
      canvas.join(near, plugs[end])
      end += 1
    }
  }
}

// Joins the parts' ports, which are the plugs from `first` on, and leaves just those for the ends.
fn wire_up<C: Canvas>(outline: Outline, edit canvas: C, edit plugs: List<Plug>, first: Size) {
  for port in outline.ends..outline.peers.size {
    peer = outline.peers[port]
    if port < peer {
      canvas.join(plugs[first + port - outline.ends], plugs[first + peer - outline.ends])
    }
  }

  count = plugs.size
  for peer in outline.peers[..outline.ends] { plugs.push(plugs[first + peer - outline.ends]) }
  plugs.remove_range(first, count)
}

type DiagramCanvas { layout: Layout, peers: List<Port> }

DiagramCanvas is Canvas {
  fn add(edit self, kind: Kind, arity: Size, copies: u32) -> (u32, Int) fails Full {
    first = Port(@peers.size)
    for _ in 0..copies {
      main = @layout.add(kind, arity) catch _ { panic("the body's ports have been counted") }

      // Until it's joined, a port is its own peer, which no Diagram accepts.
      for port in main..@layout.port_count() { @peers.push(Port(port)) }
      if main > first { @peers.swap(main - 1, main) }
    }

    (first, @peers.size - arity)
  }

  fn join(edit self, earlier: Plug, later: Plug) {
    @peers[earlier.at] = later.at
    @peers[later.at] = earlier.at
  }
}

// Writes out a rule's body.
pub fn to_diagram(board: Board, outline: Outline) -> Diagram fails TooLarge | Full {
  var canvas = DiagramCanvas {
    layout: Layout(outline.through.size),
    peers: List.filled_by(outline.through.size, port => Port(port)),
  }

  write_out(board, outline, [], edit canvas, 0)
  Diagram(take canvas.layout, take canvas.peers, outline.loops)
}

// The pairs are held back, so that they can be put in the order of the text.
type HeapCanvas { heap: Heap, pairs: List<(Plug, Link)> = [] }

HeapCanvas is Canvas {
  fn add(edit self, kind: Kind, arity: Size, copies: u32) -> (u32, Int) fails Full {
    node = if arity == 1 { @heap.create_run(kind, copies) } else { @heap.create(kind, arity) }
    (node, link_to(cell_of(node, 1)))
  }

  fn join(edit self, earlier: Plug, later: Plug) {
    if is_main(earlier.at) and is_main(later.at) {
      @pairs.push((earlier, later.at))
    } else {
      @heap.join(earlier.at, later.at)
    }
  }
}

// Writes out the rest of a net, whose stubs lead into the heap.
pub fn complete_heap(board: Board, outline: Outline, stubs: [Link], take heap: Heap) -> Heap
    fails Full {
  var canvas = HeapCanvas { heap }
  write_out(board, outline, stubs, edit canvas, link_to(first_outside_cell))
  canvas.pairs.sort_by_int(pair => pair.0.rank)
  for (earlier, later) in canvas.pairs { canvas.heap.join_mains(earlier.at, later) }
  canvas.heap.loops = outline.loops
  take canvas.heap
}
