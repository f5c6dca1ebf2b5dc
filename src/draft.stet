// A net or a side of an equation, between being read and being reduced.
import ./audit
import ./blocks { Link }
import ./board { Board }
import ./canvas
import ./diagram { Kind, TooLarge }
import ./heap { Full, Heap }
import ./outline { Outline }
import ./renumbering { Found }
import ./soundness { is_sound }

// The nodes that were typed out are in the heap. If the net uses diagrams, the outline has those
// uses and the wires between its terms, and `stubs` lists the heap's ports on those wires.
pub type Draft { heap: Heap, outline: Outline?, stubs: List<Link> }

pub fn Draft.new(take heap: Heap, take outline: Outline?, take stubs: List<Link>) -> Draft {
  Draft { heap, outline, stubs }
}

pub fn Draft.find_symbols(self, board: Board, edit found: Found) {
  found.add_heap(board, @heap)
  for link in @stubs { found.add_link(link) }
  if @outline is some(outline) { outline.find_symbols(edit found) }
}

// The board still has the old numbers.
pub fn Draft.renumber_kinds(edit self, board: Board, numbers: [Kind]) {
  if edit @outline is some(outline) { outline.renumber_kinds(numbers) }
  for edit link in @stubs { link = renumbering.new_link(board, numbers, @heap, link) }
  renumbering.renumber_heap(board, numbers, edit @heap)
}

// Writes out the net.
pub fn Draft.to_heap(take self, board: Board) -> Heap fails TooLarge | Full {
  // This is the only way to get a net's heap, so none is read without the audit.
  claim if succeeds { is_sound(board.kinds, result) }

  var heap = take @heap
  if @outline is some(outline) { heap = canvas.complete_heap(board, outline, @stubs, heap) }
  _ = audit.check(board, heap)
  heap
}
