// A body as it was typed, in which a chain or a use of a named diagram is still one part. It takes
// no more memory than its text, so it can be checked and measured before it's written out.
import ./audit
import ./blocks { Link, cell_of, is_main, link_to }
import ./board { Board }
import ./diagram { Diagram, Kind, Layout, Node, Port, TooLarge }
import ./heap { Full, Heap, first_outside_cell }
import ./renumbering { Found }
import ./soundness { is_sound }

// Several copies are nested, each in the one auxiliary port of the one before.
pub type Part =
  | nodes(Kind, copies: u32)
  | uses(definition: u32, copies: Int)
  | wildcards(copies: u32)  // Nodes of the kind that a rule's `_` fits.
  | stub(Link)              // A port of a node that's already in the heap.

// There are more than 2^32 - 1 closed wires.
pub data TooManyLoops {}

// An outline's ports are its ends, and then each part's ports. The ends are the outside connections
// that lead to a part, and they're the only ports that a use of it has. So a wire that just passes
// through a diagram costs nothing to write out, and nor does a diagram that's only wires.
pub type Outline {
  through: List<Port?>,  // By outside connection, the other one that it leads straight to.
  ends: Size,
  parts: List<Part>,
  peers: List<Port>,

  // These are for the body as it's written out.
  pub readonly node_ports: u32,
  loops: u32,
}

// `wires` has a node for each part. A use has a port there for each of its outside connections.
pub fn Outline.new(board: Board, wires: Diagram, parts: [Part], node_ports: u32) -> Outline
    fails TooManyLoops {
  layout = wires.layout
  var spliced = copy wires.peers, loops = i128(wires.loops)
  for node, part in parts {
    :uses(definition, copies) = part else continue
    inner = board.definitions[definition].outline
    loops += i128(copies) * inner.loops
    loops += inner.splice_through(edit spliced, layout.main_port(Node(node)))
  }

  through = spliced[..layout.outside].map(peer => if peer < layout.outside { peer } else { none })
  var old_ports = ends_at(through, 0)
  ends = old_ports.size
  var kept = List<Part>()
  for node, part in parts {
    main = layout.main_port(Node(node))
    :uses(definition, copies) = part else {
      kept.push(part)
      for port in main..layout.end_port(Node(node)) { old_ports.push(port) }
      continue
    }

    inner = board.definitions[definition].outline
    ports = ends_at(inner.through, main)
    if inner.as_one_part(copies) is some(only) {
      kept.push(only)
      for end in inner.peers[inner.ends..] { old_ports.push(ports[end]) }
    } else if not inner.parts.is_empty() {
      kept.push(part)
      old_ports.append(ports)
    }
  }

  var new_ports = List.filled(spliced.size, Port.max_value())
  for port, old_port in old_ports { new_ports[old_port] = Port(port) }
  peers = old_ports.map(port => new_ports[spliced[port]])
  Outline {
    through,
    ends,
    parts: kept,
    peers,
    node_ports,
    loops: u32.of(loops) else fail TooManyLoops {},
  }
}

// Returns the outside connections that lead to a part, if they're numbered from `first`.
fn ends_at(through: [Port?], first: Port) -> List<Port> {
  var ends = List<Port>()
  for port, other in through {
    if other is none { ends.push(Port(first + port)) }
  }

  ends
}

// Joins up the wires that pass through a use, whose ports begin at `first`. Returns how many closed
// wires that makes.
fn Outline.splice_through(self, edit peers: [Port], first: Port) -> Int {
  var loops = 0
  for port, through in @through {
    other = through else continue
    if other < port { continue }
    (a, b) = (peers[first + port], peers[first + other])
    if a == first + other { loops += 1 } else { (peers[a], peers[b]) = (b, a) }
  }

  loops
}

// Returns a part that can stand for so many uses, if the outline is only that part, with an end on
// each port. So the power of a chain is a chain, and wrapping a use again and again adds no work.
fn Outline.as_one_part(self, uses: Int) -> Part? {
  if @parts.size != 1 or @peers.size != 2 * @ends { return none }
  if @parts[0] is :nodes(kind, copies) { return :nodes(kind, u32(copies * uses)) }
  if uses == 1 { @parts[0] } else { none }
}

// Makes one part of an outline that's just a chain of one kind.
pub fn Outline.merge_chain(edit self, board: Board) {
  some(:nodes(kind, _)) = @parts.first() else return
  if @ends != 2 or board.kinds[kind].arity != 1 { return }
  if not @parts.all(part => part is :nodes(other, _) and other == kind) { return }

  // The parts have two ports each, so their main ports are the even ones.
  head = Port(@peers[0] % 2)
  var port = @peers[head], passed = 0
  while port >= @ends and port % 2 == 0 {
    port = @peers[port + 1]
    passed += 1
  }

  if passed < @parts.size { return }
  @parts = [:nodes(kind, @node_ports / 2)]
  @peers = if head == 0 { [2, 3, 0, 1] } else { [3, 2, 1, 0] }
}

// Returns the outline with nodes of this kind in the place of `_`.
pub fn Outline.fill_wildcards(self, kind: Kind) -> Outline {
  parts =
    @parts.map(part => if part is :wildcards(copies) { Part.nodes(kind, copies) } else { part })
  Outline { ..self, parts }
}

pub fn Outline.find_symbols(self, edit found: Found) {
  for part in @parts {
    match part {
      :nodes(kind, _) => found.kinds[kind] = true
      :uses(definition, _) => found.definitions[definition] = true
      :stub(link) => found.add_link(link)
      :wildcards(_) => {}
    }
  }
}

// `numbers` has each kind's new number.
pub fn Outline.renumber_kinds(edit self, numbers: [Kind]) {
  for edit part in @parts {
    if edit part is :nodes(kind, _) { kind = numbers[kind] }
  }
}

// A port that has been made and has no wire yet. `at` is its number in a diagram, or its link in a
// heap, and `rank` is its part's place in the body.
data Plug { at: u32, rank: u32 }

// Where an outline's nodes and wires are put.
trait Canvas {
  // Returns the first node's main port, and the last one's auxiliary ports, which are in a row.
  add(edit self, kind: Kind, arity: Size, copies: u32) -> (u32, Int) fails Full
  join(edit self, earlier: Plug, later: Plug)
}

// An outline that's being written out. `done` counts the parts of its current copy, whose plugs
// begin at `first`.
data Frame { outline: read Outline, copies_left: Int, first: Size, done: Size = 0, is_nested: Bool }

// Makes the nodes and the wires between them, and returns a plug for each end. It doesn't recurse,
// since each of a million diagrams can use the one before.
fn Outline.write_parts<C: Canvas + Owned>(self, board: Board, edit canvas: C) -> List<Plug>
    fails Full {
  var plugs = List<Plug>(), outer = List<Frame>(), rank: u32 = 0
  var frame = Frame { outline: self, copies_left: 1, first: 0, is_nested: false }
  loop {
    part = frame.outline.parts.get(frame.done) else {
      frame.finish_copy(edit canvas, edit plugs)
      if frame.copies_left == 0 { frame = outer.pop() else return plugs }
      continue
    }

    frame.done += 1
    match part {
      :nodes(kind, copies) => {
        arity = board.kinds[kind].arity
        (main, first) = canvas.add(kind, arity, copies)
        plugs.push(Plug { at: main, rank })
        for at in first..first + arity { plugs.push(Plug { at: u32(at), rank }) }
        rank += 1
      }
      :uses(definition, copies) => {
        outer.push(frame)
        outline = board.definitions[definition].outline
        frame = Frame { outline, copies_left: copies, first: plugs.size, is_nested: false }
      }
      :stub(link) => {
        plugs.push(Plug { at: link, rank })
        rank += 1
      }
      :wildcards(_) => panic("a rule's _ is given a kind before its body is written out")
    }
  }
}

fn Frame.finish_copy<C: Canvas>(edit self, edit canvas: C, edit plugs: List<Plug>) {
  @outline.wire_up(edit canvas, edit plugs, @first)

  // A diagram that's nested has two ends, or else none, if its one wire passes through.
  if @is_nested and @outline.ends > 0 {
    canvas.join(plugs[@first - 1], plugs[@first])
    plugs.remove_range(@first - 1, @first + 1)
  }

  @copies_left -= 1
  (@first, @done, @is_nested) = (plugs.size, 0, true)
}

// `outside` is where the first outside connection is on the canvas.
fn Outline.write_out<C: Canvas + Owned>(self, board: Board, edit canvas: C, outside: u32)
    fails Full {
  plugs = @write_parts(board, edit canvas)
  var end = 0
  for port, through in @through {
    near = Plug { at: outside + u32(port), rank: 0 }
    if through is some(other) {
      if port < other { canvas.join(near, Plug { at: outside + other, rank: 0 }) }
    } else {
      canvas.join(near, plugs[end])
      end += 1
    }
  }
}

// Joins the parts' ports, which are the plugs from `first` on, and leaves just those for the ends.
fn Outline.wire_up<C: Canvas>(self, edit canvas: C, edit plugs: List<Plug>, first: Size) {
  for port in @ends..@peers.size {
    peer = @peers[port]
    if port < peer {
      canvas.join(plugs[first + port - @ends], plugs[first + peer - @ends])
    }
  }

  count = plugs.size
  for peer in @peers[..@ends] { plugs.push(plugs[first + peer - @ends]) }
  plugs.remove_range(first, count)
}

type DiagramCanvas { layout: Layout, peers: List<Port> }

DiagramCanvas is Canvas {
  fn add(edit self, kind: Kind, arity: Size, copies: u32) -> (u32, Int) fails Full {
    first = Port(@peers.size)
    for _ in 0..copies {
      main = @layout.add(kind, arity) catch _ { panic("the body's ports have been counted") }

      // Until it's joined, a port is its own peer, which no Diagram accepts.
      for port in main..@layout.port_count() { @peers.push(Port(port)) }
      if main > first { @peers.swap(main - 1, main) }
    }

    (first, @peers.size - arity)
  }

  fn join(edit self, earlier: Plug, later: Plug) {
    @peers[earlier.at] = later.at
    @peers[later.at] = earlier.at
  }
}

// Writes out a rule's body.
pub fn Outline.to_diagram(self, board: Board) -> Diagram fails TooLarge | Full {
  var canvas = DiagramCanvas {
    layout: Layout(@through.size),
    peers: List.filled_by(@through.size, port => Port(port)),
  }

  @write_out(board, edit canvas, 0)
  Diagram(take canvas.layout, take canvas.peers, @loops)
}

// The pairs are held back, so that they can be put in the order of the text.
type HeapCanvas { heap: Heap, pairs: List<(Plug, Link)> = [] }

HeapCanvas is Canvas {
  fn add(edit self, kind: Kind, arity: Size, copies: u32) -> (u32, Int) fails Full {
    node = if arity == 1 { @heap.create_run(kind, copies) } else { @heap.create(kind, arity) }
    (node, link_to(cell_of(node, 1)))
  }

  fn join(edit self, earlier: Plug, later: Plug) {
    if is_main(earlier.at) and is_main(later.at) {
      @pairs.push((earlier, later.at))
    } else {
      @heap.join(earlier.at, later.at)
    }
  }
}

// Writes out the rest of a net, whose stubs lead into the heap.
fn Outline.complete(self, board: Board, take heap: Heap) -> Heap fails Full {
  var canvas = HeapCanvas { heap }
  @write_out(board, edit canvas, link_to(first_outside_cell))
  canvas.pairs.sort_by_int(pair => pair.0.rank)
  for (earlier, later) in canvas.pairs { canvas.heap.join_mains(earlier.at, later) }
  canvas.heap.loops = @loops
  take canvas.heap
}

// A net that has been read. The nodes that were typed out are in the heap. If it uses diagrams, the
// outline has those uses and the wires between its terms.
pub type Draft { heap: Heap, outline: Outline? }

pub fn Draft.new(take heap: Heap, take outline: Outline?) -> Draft { Draft { heap, outline } }

pub fn Draft.find_symbols(self, board: Board, edit found: Found) {
  found.add_heap(board, @heap)
  if @outline is some(outline) { outline.find_symbols(edit found) }
}

// The board still has the old numbers.
pub fn Draft.renumber_kinds(edit self, board: Board, numbers: [Kind]) {
  if edit @outline is some(outline) {
    outline.renumber_kinds(numbers)
    for edit part in outline.parts {
      if edit part is :stub(link) { link = renumbering.new_link(board, numbers, @heap, link) }
    }
  }

  renumbering.renumber_heap(board, numbers, edit @heap)
}

// Writes out the net.
pub fn Draft.to_heap(take self, board: Board) -> Heap fails TooLarge | Full {
  // This is the only way to get a net's heap, so none is read without the audit.
  claim if succeeds { is_sound(board.kinds, result) }

  var heap = take @heap
  if @outline is some(outline) { heap = outline.complete(board, heap) }
  _ = audit.check(board, heap)
  heap
}
