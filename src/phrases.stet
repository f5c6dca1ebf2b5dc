// A memo for reading long lists. A phrase is the text of one node of a list, from the comma before
// it to the comma after its item, such as ` Cons(S(Z),`. Once the parser has read a phrase, the
// same text can be turned into the same node with one lookup. The nodes of one phrase share their
// item.
import ./blocks { Link, cell_at, cell_of, leads_to_shared_leaf, link_to }
import ./board { Board }
import ./body { Body }
import ./diagram { Kind }
import ./heap { Full, Heap }
import ./sharing

// A phrase's text, padded with zeros.
const key_words = 3
const max_phrase = 8 * key_words
type Key = [u64; key_words]

// How many bytes have to follow the start of a phrase for it to be looked up.
const window = 64

// `uses` counts the lookups, which the item's box doesn't know about until the net has been read.
data Phrase {
  key: Key = [0; key_words],
  kind: Kind = 0,
  item: Link = 0,
  ports: u32 = 0,
  uses: u32 = 0,
}

// A phrase can only be in one slot, and the first to arrive keeps it.
const slot_count = 1024

// By size, the bits of a key that a phrase fills.
const masks: [Key; max_phrase + 1] = make_masks()

fn make_masks() -> [Key; max_phrase + 1] {
  var all = [[u64(0); key_words]; max_phrase + 1]
  for size, edit mask in all {
    for at in 0..size { mask[at / 8] |= u64(0xff) << (8 * (at % 8)) }
  }

  all
}

// Returns a bit for each byte, which is set if it's a comma.
inline fn find_commas(text: [u8]) -> u64 {
  require text.size == window

  var commas: u64 = 0
  for at in 0..window {
    commas |= if text[at] == ',' { u64(1) << at } else { 0 }
  }

  commas
}

inline fn key_of(text: [u8], size: Int) -> Key {
  require text.size == window, 0 < size <= max_phrase

  mask = masks[size]
  [text.load_le64(0) & mask[0], text.load_le64(8) & mask[1], text.load_le64(16) & mask[2]]
}

inline fn slot_of(key: Key) -> Int {
  mixed = (key[0] *% 0x9e37_79b9_7f4a_7c15) ^ (key[1] *% 0xc2b2_ae3d_27d4_eb4f) ^ key[2]
  Int((mixed *% 0x1656_67b1_9e37_79f9) >> 54)
}

inline fn Phrase.matches(self, key: Key) -> Bool {
  (@key[0] ^ key[0]) | (@key[1] ^ key[1]) | (@key[2] ^ key[2]) == 0
}

fn Phrase.is_unused(self) -> Bool { @ports == 0 }

// How the body stood at a comma. `offset` is from the start of the file.
data Comma { offset: Size, hole: Link, ports: Int, interruptions: Int }

pub type Phrases {
  slots: List<Phrase> = [],  // It's empty until there's a phrase.
  last_comma: Comma? = none,
}

pub fn Phrases.new() -> Phrases { Phrases {} }

// Learns the phrase that ends at this comma, if there is one. Then it reads any known phrases that
// follow, and returns where they end. `piece` begins at `offset` in the file.
pub inline fn Phrases.read(
  edit self,
  board: Board,
  edit heap: Heap,
  edit body: Body,
  piece: [u8],
  offset: Size,
  at: Size,
) -> Size fails Full {
  // A phrase can only be nodes. Even `S^0(` won't do, since no node would show that it needs a `)`.
  if @last_comma is some(start)
      and start.interruptions == body.interruptions
      and 0 <= start.offset - offset
      and offset + at - start.offset <= max_phrase {
    @learn(
      board,
      edit heap,
      body,
      piece[start.offset - offset..],
      offset + at - start.offset,
      start,
    )
  }

  end = if @slots.is_empty() { at } else { @read_known(edit heap, edit body, piece, at) }
  @last_comma = Comma {
    offset: offset + end,
    hole: hole_of(body),
    ports: body.ports,
    interruptions: body.interruptions,
  }

  end
}

fn hole_of(body: Body) -> Link {
  :cell(link) = body.hole else panic("a node in the heap is open")
  link
}

// Remembers the first `size` bytes of the text, if they made one node of a list, and its item is a
// leaf or a number: a chain that ends in a leaf.
fn Phrases.learn(
  edit self,
  board: Board,
  edit heap: Heap,
  body: Body,
  text: [u8],
  size: Int,
  start: Comma,
) fails Full {
  if text.size < window or text.find(',') != size - 1 { return }
  node = heap.cells[cell_at(start.hole)]
  if hole_of(body) != link_to(cell_of(node, 2)) { return }

  key = key_of(text[..window], size)
  @slots.grow_to(slot_count, Phrase {})
  if not @slots[slot_of(key)].is_unused() { return }
  var item = heap.cells[cell_of(node, 1)]
  if not leads_to_shared_leaf(item) {
    census =
      sharing.survey(board, heap, item, kind => board.kinds[kind].arity <= 1).census else return
    item = sharing.share(edit heap, item, census)
    heap.hang(item, cell_of(node, 1))
  }

  @slots[slot_of(key)] = Phrase {
    key,
    kind: heap.kind(node),
    item,
    ports: u32(body.ports - start.ports),
  }
}

// Returns where the known phrases of one kind of node end.
simd fn Phrases.read_known(
  edit self,
  edit heap: Heap,
  edit body: Body,
  piece: [u8],
  start: Size,
) -> Size fails Full {
  some(:closers(:node(kind), _)) = copy body.open.last() else panic("a node is open")
  var at = start, cell = cell_at(hole_of(body)), spare_ports = body.spare_ports(), count = 0
  edit phrases = @slots[..slot_count]
  var commas: u64 = 0, searched = at
  while at + window <= piece.size {
    // One search for commas serves two phrases, so the second needn't wait for it.
    if count % 2 == 0 {
      (commas, searched) = (find_commas(piece[at..at + window]), at)
    }

    size = searched + commas.trailing_zeros() + 1 - at
    if size > max_phrase { break }
    commas &= commas - 1
    key = key_of(piece[at..at + window], size)
    edit phrase = phrases[slot_of(key)]
    if not phrase.matches(key) or phrase.kind != kind or phrase.ports > spare_ports { break }

    node = heap.allocate(1)
    heap.label(node, kind)
    heap.hang(node, cell)
    heap.hang(phrase.item, cell_of(node, 1))
    cell = cell_of(node, 2)
    phrase.uses += 1
    spare_ports -= phrase.ports
    count += 1
    at += size
  }

  body.skip_list(kind, count, body.spare_ports() - spare_ports, :cell(link_to(cell)))
  at
}

// Tells each item's box about the copies that lookups have made.
pub fn Phrases.finish(self, edit heap: Heap) {
  for phrase in @slots {
    if not leads_to_shared_leaf(phrase.item) {
      sharing.add_copies(edit heap, phrase.item, phrase.uses)
    }
  }
}
