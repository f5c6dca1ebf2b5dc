// How a net is laid out in the machine's memory, which is a list of blocks. A block has two 32-bit
// cells, and a byte in a list of its own, the tag, which says what kind of node starts there.
//
// A node has a cell for each auxiliary port, in as many blocks in a row as that takes. The cell
// holds a link, which is the port at the other end of the wire. A main port has no cell, since the
// machine only comes to a node through that port. So a leaf, which is a node with no other port,
// has nothing to store, and all the leaves of one quick kind share a block. A leaf of a rare kind
// has a block to itself.
//
// A node with one auxiliary port has a cell to spare, which holds a length. The block stands for a
// run of that many nodes, each facing the one before, as `S^3(x)` does in the notation.
import ./diagram { Kind }

pub type Block = u32

// A main port's link is its node's block. The links to cells come after all of those.
pub type Link = u32

// Each block needs three links.
pub const max_blocks = (1 << 32) / 3

pub inline fn is_main(link: Link) -> Bool { link < max_blocks }

pub inline fn link_to(cell: Int) -> Link { Link(max_blocks + cell) }

pub inline fn cell_at(link: Link) -> Int { Int(link) - max_blocks }

// The auxiliary ports are numbered from 1.
pub inline fn cell_of(node: Block, slot: Int) -> Int { 2 * Int(node) + slot - 1 }

pub inline fn length_cell(run: Block) -> Int { cell_of(run, 2) }

// The first kinds are the quick ones, whose tag is their number. The rest are rare.
pub const quick_kinds = 254

// The tag of every rare kind. The heap has another list that says which it is.
pub const rare_tag = quick_kinds

// The tag of a block that stands for a shared tree. See sharing.stet.
pub const box_tag = rare_tag + 1

// The leaves of a quick kind share the block that has the kind's number.
pub inline fn is_shared_leaf(kind: Kind, arity: Size) -> Bool { arity == 0 and kind < quick_kinds }

pub inline fn leads_to_shared_leaf(link: Link) -> Bool { link < quick_kinds }

// Returns how many blocks a node has to itself.
pub inline fn blocks_for(kind: Kind, arity: Size) -> Int {
  if is_shared_leaf(kind, arity) { 0 } else { max((arity + 1) / 2, 1) }
}

// A node's auxiliary ports and a run's length have different cells, inside its blocks. A link to
// one leads back to that cell, and doesn't look like a main port's.
pub proof fn ports_have_their_own_cells(node: Block, kind: Kind, arity: Size, slot: Size) {
  require 1 <= slot <= arity and node + blocks_for(kind, arity) <= max_blocks
  claim 2 * node <= cell_of(node, slot) < 2 * (node + blocks_for(kind, arity))
  claim every other in 1..slot { cell_of(node, other) != cell_of(node, slot) }
  claim cell_at(link_to(cell_of(node, slot))) == cell_of(node, slot)
  claim if arity == 1 {
    cell_of(node, slot) < length_cell(node) < 2 * (node + blocks_for(kind, arity))
  }

  claim is_main(node) and not is_main(link_to(cell_of(node, slot)))
}
