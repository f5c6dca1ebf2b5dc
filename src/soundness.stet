// What it means for every port in a heap to have exactly one wire. Nothing here is run: audit.stet
// is proved to accept only the heaps that this describes.
import ./blocks { Block, box_tag, max_blocks, quick_kinds }
import ./board { Declaration }
import ./heap { Heap, Pair, first_outside_cell }

// A heap doesn't say which blocks are nodes, so this lists them, apart from the shared leaves.
// `boxed` lists those that are in shared trees.
pub spec data Inventory { nodes: List<Block>, boxed: List<Block> }

pub spec fn is_sound(kinds: [Declaration], heap: Heap) -> Bool {
  opaque

  has_sound_sizes(heap) and any inventory: Inventory {
    are_the_nodes(kinds, heap, inventory.nodes)
      and cells_have_one_wire(kinds, heap, inventory.nodes)
      and main_ports_have_one_wire(kinds, heap, inventory.nodes)
      and boxes_are_closed(kinds, heap, inventory.boxed)
  }
}

pub spec fn has_sound_sizes(heap: Heap) -> Bool {
  heap.tags.size <= max_blocks
    and heap.cells.size == 2 * heap.tags.size
    and first_outside_cell + heap.outside <= 2 * heap.first_node <= heap.cells.size
}

// The nodes overlap neither each other nor a box, and with the boxes they fill as many blocks as
// the heap has given out.
pub spec fn are_the_nodes(kinds: [Declaration], heap: Heap, nodes: [Block]) -> Bool {
  (every node in nodes { is_node(kinds, heap, node) })
    and (every block: Block {
      owners(kinds, heap, nodes, block) + Int(is_taken(heap, block)) <= 1
    })
    and total_size(kinds, heap, nodes) + heap.censuses.size == heap.used
}

// An auxiliary port or an outside connection leads to a main port, or else to another of them that
// leads back.
pub spec fn cells_have_one_wire(kinds: [Declaration], heap: Heap, nodes: [Block]) -> Bool {
  every cell in 0..heap.cells.size {
    if is_port(kinds, heap, nodes, cell) and has_wire_to_cell(heap, cell) {
      leads_back(heap, cell) and is_port(kinds, heap, nodes, far_cell(heap, cell))
    }
  }
}

// One link leads to each node, and one to each copy of a box. Any other leads to a shared leaf.
pub spec fn main_ports_have_one_wire(kinds: [Declaration], heap: Heap, nodes: [Block]) -> Bool {
  (every pair in heap.pairs + heap.stuck { pair.a < max_blocks and pair.b < max_blocks })
    and every block: Block {
      links = root_links(heap, block) + node_links(kinds, heap, nodes, block)
      if block >= max_blocks or is_leaf(kinds, heap, block) {
        true
      } else if heap.censuses.has(block) {
        is_boxed(heap, block) and links == link_in(heap, 2 * block + 1)
      } else {
        links == Int(nodes.has(block))
      }
    }
}

// No wire leaves a shared tree, since all its copies would be on that one wire.
pub spec fn boxes_are_closed(kinds: [Declaration], heap: Heap, boxed: [Block]) -> Bool {
  (every cell in 0..heap.cells.size {
    holders(kinds, heap, boxed, cell) == 0 or not has_wire_to_cell(heap, cell)
  })
    and (every tree in heap.censuses.keys() { not has_wire_to_cell(heap, 2 * tree) })
    and every block: Block {
      block >= max_blocks
        or is_shared(heap, block)
        or box_links(heap, block) + node_links(kinds, heap, boxed, block) == boxed.count_of(block)
    }
}

pub spec fn link_in(heap: Heap, cell: Int) -> Int { heap.cells.get(cell) else 0 }

pub spec fn length_at(heap: Heap, run: Int) -> Int { link_in(heap, 2 * run + 1) }

pub spec fn has_wire_to_cell(heap: Heap, cell: Int) -> Bool { link_in(heap, cell) >= max_blocks }

pub spec fn far_cell(heap: Heap, cell: Int) -> Int { link_in(heap, cell) - max_blocks }

pub spec fn leads_back(heap: Heap, cell: Int) -> Bool {
  far = far_cell(heap, cell)
  far != cell and 0 <= far < heap.cells.size and far_cell(heap, far) == cell
}

pub spec fn is_boxed(heap: Heap, block: Int) -> Bool { heap.tags.get(block) == box_tag }

// Whether many links may lead to a block.
pub spec fn is_shared(heap: Heap, block: Int) -> Bool {
  block < quick_kinds or is_boxed(heap, block)
}

pub spec fn is_leaf(kinds: [Declaration], heap: Heap, block: Int) -> Bool {
  block < quick_kinds and heap.kind_at(block) == block and arity_at(kinds, heap, block) == 0
}

// It's -1 if the block's kind isn't declared.
pub spec fn arity_at(kinds: [Declaration], heap: Heap, node: Int) -> Int {
  if kinds.get(heap.kind_at(node)) is some(kind) { kind.arity } else { -1 }
}

pub spec fn size_at(kinds: [Declaration], heap: Heap, node: Int) -> Int {
  max((arity_at(kinds, heap, node) + 1) / 2, 1)
}

pub spec fn is_node(kinds: [Declaration], heap: Heap, node: Int) -> Bool {
  arity = arity_at(kinds, heap, node)
  arity >= 0
    and not is_shared(heap, node)
    and node + size_at(kinds, heap, node) <= heap.tags.size
    and (arity != 1 or length_at(heap, node) > 0)
}

pub spec fn total_size(kinds: [Declaration], heap: Heap, nodes: [Block]) -> Int {
  nodes.sum(node => size_at(kinds, heap, node))
}

// Whether a block is a box, or one of those that come before the nodes.
pub spec fn is_taken(heap: Heap, block: Block) -> Bool {
  block < heap.first_node or heap.censuses.has(block)
}

// How many of the nodes a block is part of.
pub spec fn owners(kinds: [Declaration], heap: Heap, nodes: [Block], block: Int) -> Int {
  nodes.count(node => node <= block < node + size_at(kinds, heap, node))
}

// How many of the nodes have an auxiliary port in a cell.
pub spec fn holders(kinds: [Declaration], heap: Heap, nodes: [Block], cell: Int) -> Int {
  nodes.count(node => 2 * node <= cell < 2 * node + arity_at(kinds, heap, node))
}

pub spec fn is_outside(heap: Heap, cell: Int) -> Bool {
  first_outside_cell <= cell < first_outside_cell + heap.outside
}

pub spec fn is_port(kinds: [Declaration], heap: Heap, nodes: [Block], cell: Int) -> Bool {
  is_outside(heap, cell) or holders(kinds, heap, nodes, cell) > 0
}

// How many of the cells from `first` up to `end` lead to a block.
pub spec fn cell_links(heap: Heap, first: Int, end: Int, block: Block) -> Int {
  if 0 <= first <= end <= heap.cells.size { heap.cells[first..end].count_of(block) } else { 0 }
}

pub spec fn node_links(kinds: [Declaration], heap: Heap, nodes: [Block], block: Block) -> Int {
  nodes.sum(node => cell_links(heap, 2 * node, 2 * node + arity_at(kinds, heap, node), block))
}

pub spec fn pair_links(pairs: [Pair], block: Block) -> Int {
  pairs.count(pair => pair.a == block) + pairs.count(pair => pair.b == block)
}

pub spec fn box_links(heap: Heap, block: Block) -> Int {
  heap.censuses.keys().count(tree => link_in(heap, 2 * tree) == block)
}

// How many links lead to a block from the outside, the pairs and the boxes.
pub spec fn root_links(heap: Heap, block: Block) -> Int {
  cell_links(heap, first_outside_cell, first_outside_cell + heap.outside, block)
    + pair_links(heap.pairs, block)
    + pair_links(heap.stuck, block)
    + box_links(heap, block)
}

pub proof fn sound_by(kinds: [Declaration], heap: Heap, inventory: Inventory) {
  require has_sound_sizes(heap)
  require are_the_nodes(kinds, heap, inventory.nodes)
  require cells_have_one_wire(kinds, heap, inventory.nodes)
  require main_ports_have_one_wire(kinds, heap, inventory.nodes)
  require boxes_are_closed(kinds, heap, inventory.boxed)
  claim is_sound(kinds, heap)
}

pub proof fn nodes_are_listed_once(kinds: [Declaration], heap: Heap, nodes: [Block]) {
  require are_the_nodes(kinds, heap, nodes)
  claim every block: Block { nodes.count_of(block) == Int(nodes.has(block)) }
}
