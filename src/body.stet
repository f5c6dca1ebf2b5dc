// Builds what's between a body's braces, a term at a time.
//
// It's built in a Sketch, which has the ports of each part of its Outline. A net or a side of an
// equation can be large, so its nodes go straight into a heap, and the Sketch only joins its terms
// and named wires. There it has a stub for each of the heap's ports that's on such a wire.
import ./blocks { Block, Link, cell_at, cell_of, is_main, leads_to_shared_leaf, link_to }
import ./board { Board, Definition, Symbol }
import ./diagram { Kind, Port, TooLarge }
import ./draft { Draft }
import ./heap { Full, Heap, first_outside_cell }
import ./input { Position }
import ./outline { Outline, Part, TooManyLoops }
import ./phrases { Phrase, find_commas, key_of, max_phrase, slot_count, slot_of, window }
import ./sharing
import ./sketch { End, Sketch, Wires }

// A port's number in the sketch, or its link in the heap. Either way a node's auxiliary ports are
// in a row.
type Plug = u32

// Where the next part of a term goes.
type Hole = root | port(Port) | cell(Link)

// Nodes or uses whose `)` is still to come. If `ports_left` is 0, there are `count` of them in a
// row, so that a long list takes no memory here. Otherwise there's one, which is to go on at
// `next`.
pub data Open { symbol: Symbol, ports_left: u32, next: Plug = 0, count: Int = 1 }

pub type Body {
  pub sketch: Sketch,
  pub readonly positions: List<Position>,  // Those of the sketch's mentions.
  parts: List<Part> = [],
  stubs: List<Link> = [],
  heap: Heap?,
  ports: Int,
  pub readonly wildcard: Symbol?,  // What `_` stands for, if the body can use it.

  // The term that's being read.
  root: End? = none,
  hole: Hole = :root,
  pub readonly open: List<Open> = [],
  open_run: (Block, Kind)? = none,  // The run that the hole belongs to, if any.

  phrases: List<Phrase> = [],  // By slot. It's empty until there's a phrase.
  phrase_start: PhraseStart? = none,
}

// How things stood at the last comma, unless a wire or a use has come since. `offset` is from the
// start of the file.
data PhraseStart { offset: Size, hole: Link, ports: Int }

pub fn Body.new(
  outside: [Text],
  take positions: List<Position>,
  take heap: Heap?,
  wildcard: Symbol?,
) -> Body fails TooLarge {
  Body { sketch: Sketch(outside), positions, heap, ports: outside.size, wildcard }
}

// Returns how many more ports can be added.
pub fn Body.spare_ports(self) -> Int { Int(u32.max_value()) - @ports }

fn Body.current_hole(self) -> Link {
  :cell(link) = @hole else panic("a node in the heap is open")
  link
}

fn Body.add_stub(edit self, link: Link) -> End fails TooLarge {
  port = @sketch.add_ports(1)
  @stubs.push(link)
  if edit @parts.last() is some(:stubs(count)) { count += 1 } else { @parts.push(:stubs(1)) }
  :port(port)
}

pub fn Body.add_wire(edit self, name: Str, at: Position) fails TooLarge {
  end = @sketch.mention(name)
  @phrase_start = none
  @positions.push(at)
  @attach(end)
}

fn Body.attach(edit self, end: End) fails TooLarge {
  match @hole {
    :root => @root = end
    :port(port) => @sketch.connect(:port(port), end)
    :cell(link) => @sketch.connect(@add_stub(link), end)
  }
}

// Adds a part to the term, and moves the hole to its first auxiliary port.
fn Body.add_to_sketch(edit self, part: Part, arity: Size) fails TooLarge {
  main = @sketch.add_ports(arity + 1)
  @parts.push(part)
  @attach(:port(main))
  if arity > 0 { @hole = :port(main + 1) }
}

// Adds a use of a named diagram, or any number of them if it takes one argument.
pub fn Body.add_uses(edit self, board: Board, definition: u32, copies: Size) fails TooLarge {
  Definition { arity, outline, .. } = board.definitions[definition]
  if i128(copies) * outline.node_ports > @spare_ports() { fail TooLarge {} }
  @ports += copies * outline.node_ports
  @phrase_start = none
  if copies > 0 {
    @add_to_sketch(:uses(definition, copies), arity)
    @open_run = none
  }

  @expect_ports(:diagram(definition), arity)
}

// Adds a node, or a chain of any length if it has one auxiliary port.
pub inline fn Body.add_nodes(edit self, kind: Kind, arity: Size, copies: Size)
    fails TooLarge | Full {
  if copies * (arity + 1) > @spare_ports() { fail TooLarge {} }
  @ports += copies * (arity + 1)
  if copies == 0 {
    // `S^0(` leaves no node, so a phrase couldn't tell that it needs a `)`.
    @phrase_start = none
  } else if @heap is none {
    @add_to_sketch(:nodes(kind, u32(copies)), arity)
  } else {
    @add_to_heap(kind, arity, u32(copies))
  }

  @expect_ports(:node(kind), arity)
}

// The same for a rule's `_`.
pub fn Body.add_wildcards(edit self, arity: u32, copies: Size) fails TooLarge {
  if copies * (Int(arity) + 1) > @spare_ports() { fail TooLarge {} }
  @ports += copies * (Int(arity) + 1)
  if copies > 0 { @add_to_sketch(:wildcards(arity, u32(copies)), arity) }
  @expect_ports(:wildcard(arity), arity)
}

// The hole has to be at the first of them.
inline fn Body.expect_ports(edit self, symbol: Symbol, arity: Size) {
  if arity == 1 {
    @expect_closers(symbol, 1)
  } else if arity > 1 and @hole is :port(plug) | :cell(plug) {
    @open.push(Open { symbol, ports_left: u32(arity - 1), next: plug + 1 })
  }
}

inline fn Body.add_to_heap(edit self, kind: Kind, arity: Size, copies: u32) fails TooLarge | Full {
  edit heap = @heap else panic("a net has a heap")
  if @open_run is some((run, run_kind)) and run_kind == kind {
    return heap.set_run_length(run, heap.run_length(run) + copies)
  }

  node = if arity == 1 { heap.create_run(kind, copies) } else { heap.create(kind, arity) }
  if @hole is :cell(link) { heap.hang(node, cell_at(link)) } else { @attach(@add_stub(node)) }

  if arity > 0 { @hole = :cell(link_to(cell_of(node, 1))) }
  @open_run = if arity == 1 { (node, kind) } else { none }
}

inline fn Body.expect_closers(edit self, symbol: Symbol, count: Int) {
  if edit @open.last() is some(last) and last.symbol == symbol and last.ports_left == 0 {
    last.count += count
  } else {
    @open.push(Open { symbol, ports_left: 0, count })
  }
}

// Moves the hole to the next port of the innermost open node.
pub inline fn Body.next_port(edit self) {
  open = @open.pop() else panic("a node is open")
  is_in_heap = @heap is not none and open.symbol is :node(_)
  @hole = if is_in_heap { :cell(open.next) } else { :port(open.next) }
  @open_run = none
  if open.ports_left == 1 {
    @expect_closers(open.symbol, 1)
  } else {
    @open.push(Open { ..open, ports_left: open.ports_left - 1, next: open.next + 1 })
  }
}

// Closes the innermost open nodes, which have to be of one kind.
pub inline fn Body.close(edit self, count: Int) {
  edit open = @open.last() else panic("a node is open")
  open.count -= count
  if open.count == 0 { @open.pop() }
}

// Goes on from the comma in a node with two auxiliary ports, which may be in a list. It reads any
// known phrases that follow, and returns where they end. `piece` begins at `piece_offset` in the
// file.
pub inline fn Body.read_phrases(
  edit self,
  board: Board,
  piece: [u8],
  piece_offset: Size,
  at: Size,
) -> Size fails Full {
  if @heap is none { return at }
  if @phrase_start is some(start)
      and 0 <= start.offset - piece_offset
      and piece_offset + at - start.offset <= max_phrase {
    @learn(board, piece[start.offset - piece_offset..], piece_offset + at - start.offset, start)
  }

  end = if @phrases.is_empty() { at } else { @read_known(piece, at) }
  @phrase_start = PhraseStart { offset: piece_offset + end, hole: @current_hole(), ports: @ports }
  end
}

// Remembers the first `size` bytes of the text, if they made one node of a list, and its item is a
// leaf or a number: a chain that ends in a leaf.
fn Body.learn(edit self, board: Board, text: [u8], size: Int, start: PhraseStart) fails Full {
  edit heap = @heap else panic("a net has a heap")
  if text.size < window or text.find(',') != size - 1 { return }
  node = heap.cells[cell_at(start.hole)]
  if @hole != :cell(link_to(cell_of(node, 2))) { return }

  key = key_of(text[..window], size)
  @phrases.grow_to(slot_count, Phrase {})
  if not @phrases[slot_of(key)].is_unused() { return }
  var item = heap.cells[cell_of(node, 1)]
  if not leads_to_shared_leaf(item) {
    census =
      sharing.survey(board, heap, item, kind => board.kinds[kind].arity <= 1).census else return
    item = sharing.share(edit heap, item, census)
    heap.hang(item, cell_of(node, 1))
  }

  @phrases[slot_of(key)] = Phrase {
    key,
    kind: heap.kind(node),
    item,
    ports: u32(@ports - start.ports),
  }
}

// Returns where the known phrases of one kind of node end.
simd fn Body.read_known(edit self, piece: [u8], start: Size) -> Size fails Full {
  some(:node(kind)) = @open.last()?.symbol else panic("a node is open")
  var at = start, cell = cell_at(@current_hole()), spare_ports = @spare_ports(), count = 0
  edit heap = @heap else panic("a net has a heap")
  edit phrases = @phrases[..slot_count]
  var commas: u64 = 0, searched = at
  while at + window <= piece.size {
    // One search for commas serves two phrases, so the second needn't wait for it.
    if count % 2 == 0 {
      (commas, searched) = (find_commas(piece[at..at + window]), at)
    }

    size = searched + commas.trailing_zeros() + 1 - at
    if size > max_phrase { break }
    commas &= commas - 1
    key = key_of(piece[at..at + window], size)
    edit phrase = phrases[slot_of(key)]
    if not phrase.matches(key) or phrase.kind != kind or phrase.ports > spare_ports { break }

    node = heap.allocate(1)
    heap.label(node, kind)
    heap.hang(node, cell)
    heap.hang(phrase.item, cell_of(node, 1))
    cell = cell_of(node, 2)
    phrase.uses += 1
    spare_ports -= phrase.ports
    count += 1
    at += size
  }

  @hole = :cell(link_to(cell))
  @ports = u32.max_value() - spare_ports
  @expect_closers(:node(kind), count)
  at
}

// Returns the root of the term that has just been read.
pub fn Body.finish_term(edit self) -> End {
  (@hole, @open_run, @phrase_start) = (:root, none, none)
  @root.take() else panic("a term's first part is its root")
}

// `wires` is the finished sketch.
pub fn Body.finish(self, board: Board, wires: Wires) -> Outline fails TooManyLoops {
  Outline(board, wires, @parts, u32(@ports - wires.outside))
}

pub fn Body.finish_net(edit self, board: Board, wires: Wires) -> Draft fails TooManyLoops {
  var heap = @heap.take() else panic("a net has a heap")
  for phrase in @phrases {
    if not leads_to_shared_leaf(phrase.item) {
      sharing.add_copies(edit heap, phrase.item, phrase.uses)
    }
  }

  if @parts.any(part => part is :uses(_, _)) {
    return Draft(heap, @finish(board, wires), replace(edit @stubs, []))
  }

  // With no diagram to write out, it's quicker to join the stubs now. That's in the order of the
  // text, which decides which pair is the oldest.
  for port, peer in wires.peers {
    if port < peer {
      heap.join(@link_of(wires, Port(port)), @link_of(wires, peer))
    }
  }

  heap.loops = wires.loops
  Draft(heap, none, [])
}

fn Body.link_of(self, wires: Wires, port: Port) -> Link {
  if port < wires.outside {
    link_to(first_outside_cell + port)
  } else {
    @stubs[port - wires.outside]
  }
}
