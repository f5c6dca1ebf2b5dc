// What a run leaves: the final net, in a form that can be printed or compared, and its counts.
import ./audit
import ./blocks { cell_at, cell_of, is_main }
import ./board { Board }
import ./chains { Folded }
import ./heap { Heap, first_outside_cell }
import ./machine { Machine }
import ./printer
import ./sharing { follow_chain, unboxed }
import ./soundness { is_sound }
import ./summary
import ./transfer
import ./tree_printer

// The final net. Most can be printed as they are, and the rest have to be numbered first.
type Form = trees(Heap) | numbered(Folded)

spec fn Form.is_printable(self, board: Board) -> Bool {
  if self is :trees(heap) { tree_printer.can_print(board, heap) } else { true }
}

// The texts are the comments that follow the net.
pub type Outcome { form: Form, rewrites: Text, pub readonly pairs_with_no_rule: Text }

pub spec fn Outcome.is_printable(self, board: Board) -> Bool { @form.is_printable(board) }

// It takes the net out of the machine.
pub fn Outcome.new(board: Board, edit machine: Machine) -> Outcome {
  claim if succeeds { result.is_printable(board) }

  rewrites = summary.describe_rewrites(board, machine.counts())
  pairs_with_no_rule = summary.describe_pairs(board, machine.heap)
  Outcome {
    form: form_of(board, replace(edit machine.heap, Heap.empty())),
    rewrites,
    pairs_with_no_rule,
  }
}

fn form_of(board: Board, take heap: Heap) -> Form {
  // A net that's numbered gets the audit too, as well as a Diagram's own check.
  claim if succeeds {
    is_sound(board.kinds, old heap) and result.is_printable(board)
  }

  if audit.check(board, heap) == :outside { return :trees(heap) }
  runs = transfer.read_back(board, heap)
  heap = Heap.empty()  // Numbering a large net needs the memory.
  :numbered(chains.fold(runs).numbered())
}

// Passes the text to `add`, a piece at a time.
pub fn Outcome.write<E>(self, board: Board, outside_names: [Text], add: fn([u8]) fails E) fails E {
  proved require @is_printable(board)

  match @form {
    :trees(heap) => tree_printer.write_net(board, outside_names, heap, add)
    :numbered(form) => printer.write_net(board, outside_names, form, text => add(text))
  }

  add(@rewrites)
  add(@pairs_with_no_rule)
}

// Whether two runs have left the same net. A net's shape decides which form it has.
pub fn Outcome.has_same_net(self, board: Board, other: Outcome) -> Bool {
  match @form {
    :trees(heap) => other.form is :trees(twin) and are_same_trees(board, heap, twin)
    :numbered(form) => other.form is :numbered(twin) and form == twin
  }
}

// Walks down from the outside connections of both heaps in step. They can differ in what's shared,
// and in where their chains are cut into runs.
fn are_same_trees(board: Board, a: Heap, b: Heap) -> Bool {
  if a.outside != b.outside or a.loops != b.loops { return false }
  var pending =
    List.filled_by(a.outside, port => (first_outside_cell + port, first_outside_cell + port))

  // For each wire of `a` that has been seen at one end, where its other end has to be in `b`.
  var far_ends = Map<Int, Int>()
  while pending.pop() is some((a_cell, b_cell)) {
    (a_link, b_link) = (a.cells[a_cell], b.cells[b_cell])
    if is_main(a_link) != is_main(b_link) { return false }
    if not is_main(a_link) {
      if far_ends.swap_remove(a_cell) is some(expected) {
        if expected != b_cell { return false }
      } else {
        far_ends[cell_at(a_link)] = cell_at(b_link)
      }

      continue
    }

    (a_node, b_node) = (unboxed(a, a_link), unboxed(b, b_link))
    if a.kind(a_node) != b.kind(b_node) { return false }
    arity = board.kinds[a.kind(a_node)].arity
    if arity == 1 {
      (a_last, a_length) = follow_chain(a, a_node)
      (b_last, b_length) = follow_chain(b, b_node)
      if a_length != b_length { return false }
      pending.push((cell_of(a_last, 1), cell_of(b_last, 1)))
    } else {
      for slot in reverse 1..=arity { pending.push((cell_of(a_node, slot), cell_of(b_node, slot))) }
    }
  }

  true
}
