// Where a node's ports are in the machine's memory, which is a list of 32-bit cells. A node takes a
// block of one or more quads, of four cells each:
//
//   main port | port 1 | port 2 | kind      unused | port 3 | port 4 | port 5      unused | …
//
// A port's cell holds the address of the port at the other end of its wire. A node's address is
// that of its main port. No other port begins a quad, so an address alone shows whether it's a main
// port, and the machine can notice a new pair without reading either node.

pub const quad = 4
pub const kind_offset: u32 = 3

// The ports are numbered from 0, which is the main port.
pub fn port_offset(slot: Size) -> Int {
  if slot < 3 { slot } else { slot + 1 + slot / 3 }
}

pub fn slot_at(offset: Int) -> Int {
  if offset < quad { offset } else { offset - 1 - offset / quad }
}

// Returns the size of the block for a node with `arity` auxiliary ports.
pub fn quads_for(arity: Size) -> Int { arity / 3 + 1 }

// No two ports share a cell, and none is on the kind or outside the block.
pub proof fn ports_have_their_own_cells(arity: Size, slot: Size, other: Size) {
  require other < slot <= arity
  claim 0 <= port_offset(other) < port_offset(slot) < quad * quads_for(arity)
  claim port_offset(slot) != kind_offset and port_offset(slot) % quad != 0
  claim slot_at(port_offset(slot)) == slot
}
