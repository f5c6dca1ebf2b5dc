// Turns a diagram into a heap, and back.
import ./blocks { Block, Link, blocks_for, cell_at, cell_of, is_main, link_to }
import ./board { Board }
import ./diagram { Diagram, Layout, Node, Port, TooLarge }
import ./heap { Full, Heap, first_outside_cell }

pub fn load(net: Diagram) -> Heap fails Full {
  layout = net.layout
  var heap = Heap(layout.outside)
  var links = List.filled_by(layout.outside, port => link_to(first_outside_cell + port))
  for node, kind in layout.kinds {
    block = heap.create(kind, layout.arity(Node(node)))
    links.push(block)
    for slot in 1..=layout.arity(Node(node)) { links.push(link_to(cell_of(block, slot))) }
  }

  for port, peer in net.peers {
    if port < peer { heap.join(links[port], links[peer]) }
  }

  heap.loops = net.loops
  heap
}

// A wire that led to anything but a port would get this number, and fail the Diagram's check.
const no_port = Port.max_value()

type Reader {
  board: read Board,
  heap: read Heap,
  layout: Layout,
  peers: List<Port>,
  main_ports: List<Port>,  // By block.
  cell_ports: List<Port>,  // By cell.
}

// Reads the net back. Making the Diagram checks that every port has exactly one wire.
pub fn read_back(board: Board, heap: Heap) -> Diagram fails TooLarge {
  var reader = Reader {
    board,
    heap,
    layout: Layout(heap.outside),
    peers: List.filled(heap.outside, no_port),
    main_ports: List.filled(heap.tags.size, no_port),
    cell_ports: List.filled(heap.cells.size, no_port),
  }

  for port in 0..heap.outside { reader.cell_ports[first_outside_cell + port] = Port(port) }
  reader.add_nodes()
  for cell in 0..heap.cells.size {
    port = reader.cell_ports[cell]
    if port == no_port { continue }
    link = heap.cells[cell]
    if is_main(link) {
      reader.join(port, reader.main_port(link))
    } else {
      reader.peers[port] = reader.cell_ports[cell_at(link)]
    }
  }

  for pairs in [heap.pairs[..], heap.stuck[..]] {
    for pair in pairs {
      first = reader.main_port(pair.a)
      reader.join(first, reader.main_port(pair.b))
    }
  }

  Diagram(take reader.layout, take reader.peers, heap.loops)
}

// Adds the nodes that have blocks of their own.
fn Reader.add_nodes(edit self) fails TooLarge {
  var is_free = List.filled(@heap.tags.size, false)
  @heap.each_free((first, size) => is_free[first..first + size].fill(true))

  var block = @heap.first_node
  while block < is_free.size {
    if is_free[block] {
      block += 1
      continue
    }

    node = Block(block)
    kind = @heap.kind(node)
    arity = @board.kinds[kind].arity
    main = @add_node(node)
    @main_ports[node] = main
    last = if arity == 1 { @peers.size - 2 } else { Int(main) }
    for slot in 1..=arity { @cell_ports[cell_of(node, slot)] = Port(last + slot) }
    block += max(blocks_for(kind, arity), 1)
  }
}

// Adds a node, or all the nodes of a run, and returns the first main port.
fn Reader.add_node(edit self, node: Block) -> Port fails TooLarge {
  kind = @heap.kind(node)
  arity = @board.kinds[kind].arity
  main = @layout.add(kind, arity)
  @peers.grow_by(arity + 1, no_port)
  if arity != 1 { return main }

  for _ in 1..@heap.run_length(node) {
    next = @layout.add(kind, 1)
    @peers.grow_by(2, no_port)
    @join(next - 1, next)
  }

  main
}

// Each link to a shared block stands for a node of its own.
fn Reader.main_port(edit self, link: Link) -> Port fails TooLarge {
  if link < @heap.first_node { @add_node(link) } else { @main_ports[link] }
}

fn Reader.join(edit self, a: Port, b: Port) {
  @peers[a] = b
  @peers[b] = a
}
