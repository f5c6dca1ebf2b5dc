// Prints a net straight from the heap, if all its nodes hang from outside connections, as in most
// results. Their order is then fixed, so they needn't be numbered first. The text is the same as
// printer.stet's, which prints any net.
import ./blocks {
  Block, Link, box_tag, cell_at, cell_of, is_main, leads_to_shared_leaf, link_to, quick_kinds,
}
import ./board { Board }
import ./heap { Heap, first_outside_cell }
import ./printer
import ./sharing { follow_chain, is_box, unboxed }
import ./soundness { is_sound }

const buffer_size = 1 << 16

// Text that's short enough to copy in one move. A size of 0 means that it didn't fit.
const snippet_size = 16
data Snippet { bytes: [u8; snippet_size] = [0; snippet_size], size: u8 = 0 }

fn Snippet.new(text: [u8]) -> Snippet {
  var snippet = Snippet {}
  if text.size <= snippet_size {
    snippet.bytes[..text.size].copy_from(text)
    snippet.size = u8(text.size)
  }

  snippet
}

// The whole text of a leaf or a shared number, by its link.
const memo_size = 512
data Memo { link: Link = Link.max_value(), text: Snippet = Snippet {} }

// A node that has ports from `cell` up to `end` still to write. `closers` are due after the last.
data Frame { cell: u32, end: u32, closers: u32 }

type Printer {
  board: read Board,
  outside_names: [Text],
  heap: read Heap,
  buffer: List<u8>,
  size: Size = 0,
  pair_openers: [Snippet; 256],  // By tag, the text up to `(` if the kind has two auxiliary ports.
  memos: [Memo; memo_size] = [Memo {}; memo_size],
  frames: List<Frame> = [],
  wire_prefix: Text,
  wire_count: Int = 0,
  open_wires: Map<Link, Int> = Map(),  // The number of the wire at each end that's still to come.
}

// No net is printed without the audit, and none that has a pair for this printer to leave out.
pub spec fn can_print(board: Board, heap: Heap) -> Bool {
  is_sound(board.kinds, heap) and heap.pairs.is_empty() and heap.stuck.is_empty()
}

// Passes the text to `add`, a piece at a time.
pub fn write_net<E>(board: Board, outside_names: [Text], heap: Heap, add: fn([u8]) fails E)
    fails E {
  proved require can_print(board, heap)

  var out = Printer {
    board,
    outside_names,
    heap,
    buffer: List.filled(buffer_size, u8(0)),
    pair_openers: [Snippet {}; 256],
    wire_prefix: printer.unused_prefix(outside_names),
  }

  for tag, kind in board.kinds.first_items(quick_kinds) {
    if kind.arity == 2 { out.pair_openers[tag] = Snippet("{kind.name}(") }
  }

  out.write(printer.heading(outside_names), add)
  for port, name in outside_names {
    cell = first_outside_cell + port
    link = heap.cells[cell]
    if is_main(link) or cell < cell_at(link) < first_outside_cell + heap.outside {
      out.write("  {name} ~ ", add)
      out.write_term(cell, add)
      out.write("\n", add)
    }
  }

  for _ in 0..heap.loops {
    out.wire_count += 1
    name = "{out.wire_prefix}{out.wire_count}"
    out.write("  {name} ~ {name}\n", add)
  }

  out.write("}\n", add)
  out.flush(add)
}

fn Printer.flush<E>(edit self, add: fn([u8]) fails E) fails E {
  add(@buffer[..@size])
  @size = 0
}

inline fn Printer.write<E>(edit self, text: [u8], add: fn([u8]) fails E) fails E {
  if @size + text.size > buffer_size {
    @flush(add)
    if text.size > buffer_size { return add(text) }
  }

  @buffer[@size..@size + text.size].copy_from(text)
  @size += text.size
}

fn Printer.write_closers<E>(edit self, count: Int, add: fn([u8]) fails E) fails E {
  var left = count
  while left > 0 {
    if @size == buffer_size { @flush(add) }
    some_more = min(left, buffer_size - @size)
    @buffer[@size..@size + some_more].fill(')')
    @size += some_more
    left -= some_more
  }
}

// Writes what's on a cell's wire. A node's last port needs no frame, so a long list takes no
// memory.
fn Printer.write_term<E>(edit self, root: Int, add: fn([u8]) fails E) fails E {
  var cell = root, closers = 0
  loop {
    closers += @write_items(edit cell)
    link = @heap.cells[cell]
    if not is_main(link) {
      @write_wire(cell, link, add)
    } else if not @write_memo(link, add) {
      node = unboxed(@heap, link)
      declaration = @board.kinds[@heap.kind(node)]
      @write(declaration.name, add)
      if declaration.arity == 1 {
        (last, length) = follow_chain(@heap, node)
        if length > 1 { @write("^{length}", add) }
        cell = cell_of(last, 1)
      } else {
        cell = cell_of(node, 1)
      }

      if declaration.arity > 0 {
        @write("(", add)
        closers += 1
        if declaration.arity > 1 {
          end = cell + declaration.arity
          @frames.push(Frame { cell: u32(cell + 1), end: u32(end), closers: u32(closers) })
          closers = 0
        }

        continue
      }
    }

    @write_closers(closers, add)
    frame = @frames.pop() else return
    @write(", ", add)
    cell = frame.cell
    closers = if frame.cell + 1 == frame.end { frame.closers } else { 0 }
    if frame.cell + 1 < frame.end { @frames.push(Frame { ..frame, cell: frame.cell + 1 }) }
  }
}

// Writes the nodes of a list for as long as each item has a memo and there's room, and returns how
// many it wrote. It leaves `cell` at the rest of the list.
inline fn Printer.write_items(edit self, edit cell: Int) -> Int {
  (cells, tags) = (@heap.cells[..], @heap.tags[..])
  edit buffer = @buffer[..buffer_size]
  var size = @size, count = 0
  while size <= buffer_size - 3 * snippet_size {
    node = cells[cell]
    if not is_main(node) { break }
    opener = @pair_openers[tags[node]]
    if opener.size == 0 { break }
    item = cells[cell_of(node, 1)]
    memo = @memos[item % memo_size]
    if memo.link != item { break }

    buffer[size..size + snippet_size].copy_from(opener.bytes)
    size += opener.size
    buffer[size..size + snippet_size].copy_from(memo.text.bytes)
    size += memo.text.size
    buffer[size..size + 2].copy_from(", ")
    size += 2
    cell = cell_of(node, 2)
    count += 1
  }

  @size = size
  count
}

// Writes a leaf or a shared number, and returns true, if its text is short.
fn Printer.write_memo<E>(edit self, link: Link, add: fn([u8]) fails E) -> Bool fails E {
  if not leads_to_shared_leaf(link) and not is_box(@heap, link) { return false }
  if @memos[link % memo_size].link != link {
    text = Snippet(@short_text(unboxed(@heap, link)) else return false)
    if text.size == 0 { return false }
    @memos[link % memo_size] = Memo { link, text }
  }

  text = copy @memos[link % memo_size].text
  @write(text.bytes[..text.size], add)
  true
}

// Returns the text of a leaf, or of a run that ends in one.
fn Printer.short_text(self, node: Block) -> Text? {
  declaration = @board.kinds[@heap.kind(node)]
  if declaration.arity == 0 { return declaration.name }
  leaf = @heap.cells[cell_of(node, 1)]
  if declaration.arity > 1 or not leads_to_shared_leaf(leaf) { return none }
  length = @heap.run_length(node)
  "{declaration.name}{if length > 1 { "^{length}" } else { "" }}({@board.kinds[leaf].name})"
}

// Writes the name of the wire from a cell. It's called once for each end.
fn Printer.write_wire<E>(edit self, cell: Int, link: Link, add: fn([u8]) fails E) fails E {
  if @outside_names.get(cell_at(link) - first_outside_cell) is some(name) {
    return @write(name, add)
  }

  number = @open_wires.swap_remove(link_to(cell)) else {
    @wire_count += 1
    @open_wires[link] = @wire_count
    @wire_count
  }

  @write("{@wire_prefix}{number}", add)
}
