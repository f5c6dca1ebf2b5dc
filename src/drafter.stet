// Builds a Draft. A net or a side of an equation can be large, so its nodes go straight into a
// heap, and the body's Sketch only joins its terms, uses and named wires. The Sketch has a stub for
// each of the heap's ports that's joined there.
import ./blocks { Block, Link, cell_at, cell_of, link_to }
import ./board { Board }
import ./body { Body, Hole, Store }
import ./diagram { Kind, Port, TooLarge }
import ./draft { Draft }
import ./heap { Full, Heap, first_outside_cell }
import ./outline { TooManyLoops }
import ./phrases { Phrases }
import ./sketch { Wires }

pub type Drafter { heap: Heap, last_run: (Block, Kind)? = none, phrases: Phrases }

pub fn Drafter.new(outside: Size) -> Drafter fails Full {
  Drafter { heap: Heap(outside), phrases: Phrases() }
}

pub Drafter is Store {
  inline fn add_nodes(edit self, edit body: Body, kind: Kind, arity: Size, copies: u32)
      fails TooLarge | Full {
    if @last_run is some((run, run_kind)) and run_kind == kind and body.hole == first_hole(run) {
      return @heap.set_run_length(run, @heap.run_length(run) + copies)
    }

    node = if arity == 1 { @heap.create_run(kind, copies) } else { @heap.create(kind, arity) }
    if body.hole is :cell(link) {
      @heap.hang(node, cell_at(link))
    } else {
      body.attach(body.add_stub(node))
    }

    if arity > 0 { body.hole = first_hole(node) }
    if arity == 1 { @last_run = (node, kind) }
  }

  inline fn read_list(
    edit self,
    board: Board,
    edit body: Body,
    piece: [u8],
    offset: Size,
    at: Size,
  ) -> Size fails Full {
    @phrases.read(board, edit @heap, edit body, piece, offset, at)
  }
}

inline fn first_hole(node: Block) -> Hole { :cell(link_to(cell_of(node, 1))) }

// `wires` is the body's finished sketch.
pub fn Drafter.finish(take self, board: Board, take body: Body, wires: Wires) -> Draft
    fails TooManyLoops {
  var heap = take @heap
  @phrases.finish(edit heap)
  if body.parts.any(part => part is :uses(_, _)) {
    outline = body.finish(board, wires)
    return Draft(heap, outline, take body.stubs)
  }

  // With no diagram to write out, it's quicker to join the stubs now. That's in the order of the
  // text, which decides which pair is the oldest.
  for port, peer in wires.peers {
    if port < peer {
      heap.join(link_of(body, wires, Port(port)), link_of(body, wires, peer))
    }
  }

  heap.loops = wires.loops
  Draft(heap, none, [])
}

// The body's only parts have to be stubs.
fn link_of(body: Body, wires: Wires, port: Port) -> Link {
  if port < wires.outside { return link_to(first_outside_cell + port) }
  body.stubs[port - wires.outside]
}
