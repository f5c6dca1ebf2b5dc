// A net in the machine's memory, with the operations that wiring programs are made of. blocks.stet
// shows how a node is laid out.
//
// The block at address 0 isn't a node. Its port 1 is the wiring programs' spare, and the ports
// after that are the net's outside connections.
import ./blocks { kind_offset, port_offset, quad, quads_for }
import ./board { Board }
import ./diagram { Diagram, Kind, Layout, Node, Port }

pub type Address = u32

// The net needs more cells than 32 bits can address.
pub data Full {}

const first_outside_slot = 2

// A free block has this in its main port, where a node never does. The block's next cell has the
// address of another free block of its size, or this again.
const nowhere: Address = 0

pub type Heap {
  cells: List<u32>,
  max_cells: Int,
  outside: Size,
  arities: List<Size>,         // By kind.
  sizes: List<u32>,            // Each kind's block, in quads.
  free_blocks: List<Address>,  // By size in quads.
  loops: Int,
  pub pairs: Deque<Address> = Deque(),  // One node of each pair that hasn't been looked at.
}

pub fn Heap.load(board: Board, net: Diagram, max_cells: Int = 1 << 32) -> Heap fails Full {
  layout = net.layout
  sizes = board.kinds.map(kind => u32(quads_for(kind.arity)))
  reserved = first_node(layout.outside)
  if reserved > max_cells { fail Full {} }
  var heap = Heap {
    cells: List.filled(reserved, u32(0)),
    max_cells,
    outside: layout.outside,
    arities: board.kinds.map(kind => kind.arity),
    sizes,
    free_blocks: List.filled(Int(sizes.max() else 0) + 1, nowhere),
    loops: net.loops,
  }

  var addresses = List.filled_by(layout.outside, outside_address)
  for node, kind in layout.kinds {
    block = heap.create(kind)
    for slot in 0..=layout.arity(Node(node)) { addresses.push(Address(block + port_offset(slot))) }
  }

  for port, peer in net.peers {
    if port < peer { heap.join(addresses[port], addresses[peer]) }
  }

  heap
}

fn outside_address(port: Size) -> Address { Address(port_offset(first_outside_slot + port)) }

fn first_node(outside: Size) -> Int { quad * quads_for(first_outside_slot + outside - 1) }

pub fn Heap.cell_count(self) -> Size { @cells.size }

pub inline fn Heap.peer(self, port: Address) -> Address { @cells[port] }

pub inline fn Heap.kind(self, node: Address) -> Kind { @cells[Int(node) + kind_offset] }

pub inline fn Heap.relabel(edit self, node: Address, kind: Kind) {
  @cells[Int(node) + kind_offset] = kind
}

pub inline fn Heap.create(edit self, kind: Kind) -> Address fails Full {
  size = @sizes[kind]
  var node = @free_blocks[size]
  if node == nowhere { node = @grow(size) } else { @free_blocks[size] = @cells[Int(node) + 1] }

  @relabel(node, kind)
  node
}

fn Heap.grow(edit self, size: u32) -> Address fails Full {
  start = @cells.size
  if start + quad * Int(size) > @max_cells { fail Full {} }
  for _ in 0..size { @cells.extend([u32(0); quad]) }
  Address(start)
}

// The block keeps its kind, so that its size is still known.
pub inline fn Heap.free(edit self, node: Address, kind: Kind) {
  size = @sizes[kind]
  @cells[node] = nowhere
  @cells[Int(node) + 1] = @free_blocks[size]
  @free_blocks[size] = node
}

// A vacant port isn't marked, and just has a stale address until it's joined again.
pub inline fn Heap.join(edit self, a: Address, b: Address) {
  @cells[a] = b
  @cells[b] = a
  if (a | b) % quad == 0 { @pairs.push_back(a) }
}

pub inline fn Heap.move(edit self, from: Address, to: Address) { @join(@cells[from], to) }

pub inline fn Heap.splice(edit self, a: Address, b: Address) {
  if @cells[a] == b { @add_loop() } else { @join(@cells[a], @cells[b]) }
}

pub inline fn Heap.add_loop(edit self) { @loops += 1 }

// Reads the net back. Making the Diagram checks that every port has exactly one wire.
pub fn Heap.diagram(self) -> Diagram {
  var addresses = List.filled_by(@outside, outside_address)
  layout = {
    var nodes = Layout(@outside), block = first_node(@outside)
    while block < @cells.size {
      kind = @kind(Address(block))
      if @cells[block] != nowhere {
        _ = nodes.add(kind, @arities[kind])
        for slot in 0..=@arities[kind] { addresses.push(Address(block + port_offset(slot))) }
      }

      block += quad * Int(@sizes[kind])
    }

    nodes
  } catch _ {
    panic("there are fewer ports than cells")
  }

  // A wire that led to any other cell would get a number that no port has, and fail the check.
  var ports = List.filled(@cells.size, Port.max_value())
  for port, address in addresses { ports[address] = Port(port) }
  for edit address in addresses { address = ports[@cells[address]] }
  Diagram(layout, addresses, @loops)
}
