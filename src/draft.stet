// A net or a side of an equation, between being read and being reduced.
//
// Only this module can reach a draft's heap before it's audited. Renumbering has to, so it's a
// part.
part renumbering

import ./audit
import ./blocks { Block, Link, cell_of, is_main, is_shared_leaf, leads_to_shared_leaf, quick_kinds }
import ./board { Board, Equation, Net }
import ./canvas
import ./diagram { Kind, TooLarge }
import ./heap { Full, Heap, Pair, first_outside_cell }
import ./outline { Outline }
import ./sharing { each_node, is_box }
import ./soundness { is_sound }

// The nodes that were typed out are in the heap. If the net uses diagrams, the outline has those
// uses and the wires between its terms, and `stubs` lists the heap's ports on those wires.
pub type Draft { heap: Heap, outline: Outline?, stubs: List<Link> }

pub fn Draft.new(take heap: Heap, take outline: Outline?, take stubs: List<Link>) -> Draft {
  Draft { heap, outline, stubs }
}

// Writes out the net.
pub fn Draft.to_heap(take self, board: Board) -> Heap fails TooLarge | Full {
  // This is the only way to get a net's heap, so none is read without the audit.
  claim if succeeds { is_sound(board.kinds, result) }

  var heap = take @heap
  if @outline is some(outline) { heap = canvas.complete_heap(board, outline, @stubs, heap) }
  _ = audit.check(board, heap)
  heap
}
