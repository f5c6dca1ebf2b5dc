// Turns a heap into a diagram, with a node of its own for everything that the heap shares. A run
// stays one node.
import ./blocks { Block, Link, cell_at, cell_of, is_main, link_to }
import ./board { Board }
import ./chains { Runs }
import ./diagram { Diagram, Layout, Node, Port, TooLarge }
import ./heap { Full, Heap, first_outside_cell }
import ./sharing { is_box, root_of, unboxed }

// A wire that led to anything but a port would get this number, and fail the Diagram's check.
const no_port = Port.max_value()

type Reader {
  board: read Board,
  heap: read Heap,
  layout: Layout,
  peers: List<Port>,
  lengths: List<u32> = [],  // By node.
  main_ports: List<Port>,   // By block.
  cell_ports: List<Port>,   // By cell.
}

// Reads the net back. Making the Diagram checks that every port has exactly one wire.
pub fn read_back(board: Board, heap: Heap) -> Runs fails TooLarge {
  var reader = Reader {
    board,
    heap,
    layout: Layout(heap.outside),
    peers: List.filled(heap.outside, no_port),
    main_ports: List.filled(heap.tags.size, no_port),
    cell_ports: List.filled(heap.cells.size, no_port),
  }

  for port in 0..heap.outside { reader.cell_ports[first_outside_cell + port] = Port(port) }
  reader.add_nodes()
  for cell in 0..heap.cells.size {
    port = reader.cell_ports[cell]
    if port == no_port { continue }
    link = heap.cells[cell]
    if is_main(link) {
      reader.join(port, reader.main_port(link))
    } else {
      reader.peers[port] = reader.cell_ports[cell_at(link)]
    }
  }

  for pairs in [heap.pairs[..], heap.stuck[..]] {
    for pair in pairs {
      first = reader.main_port(pair.a)
      reader.join(first, reader.main_port(pair.b))
    }
  }

  diagram = Diagram(take reader.layout, take reader.peers, heap.loops)
  Runs { diagram, lengths: take reader.lengths }
}

// Adds the nodes that aren't shared.
fn Reader.add_nodes(edit self) fails TooLarge {
  var is_shared = List.filled(@heap.tags.size, false)
  for tree, _ in @heap.censuses {
    _ = sharing.walk(@board, @heap, root_of(@heap, tree), node => {
      is_shared[node] = true
      true
    })
  }

  sharing.each_node(@board, @heap, node => {
    if is_shared[node] { return }
    @main_ports[node] = @add_node(node)
    for slot in 1..=@arity(node) { @cell_ports[cell_of(node, slot)] = @newest_port(node, slot) }
  })
}

fn Reader.arity(self, node: Block) -> Size { @board.kinds[@heap.kind(node)].arity }

// Returns an auxiliary port of the node that was just added.
fn Reader.newest_port(self, node: Block, slot: Size) -> Port {
  Port(@peers.size - 1 - @arity(node) + slot)
}

// Adds a node or a run, and returns its main port.
fn Reader.add_node(edit self, node: Block) -> Port fails TooLarge {
  kind = @heap.kind(node)
  arity = @board.kinds[kind].arity
  main = @layout.add(kind, arity)
  @peers.grow_by(arity + 1, no_port)
  @lengths.push(if arity == 1 { @heap.run_length(node) } else { 1 })
  main
}

// Each link to a leaf or a box stands for nodes of its own, which this adds.
fn Reader.main_port(edit self, link: Link) -> Port fails TooLarge {
  if link < @heap.first_node { return @add_node(link) }
  if not is_box(@heap, link) { return @main_ports[link] }

  root = Port(@peers.size)
  var pending: List<(Block, Port?)> = [(link, none)]
  while pending.pop() is some((child, parent)) {
    node = unboxed(@heap, child)
    main = @add_node(node)
    if parent is some(port) { @join(port, main) }
    for slot in 1..=@arity(node) {
      pending.push((@heap.cells[cell_of(node, slot)], @newest_port(node, slot)))
    }
  }

  root
}

fn Reader.join(edit self, a: Port, b: Port) {
  @peers[a] = b
  @peers[b] = a
}
