// A memo for reading long lists. A phrase is the text of one node of a list, from the comma before
// it to the comma after its item, such as ` Cons(S(Z),`. Once the parser has read a phrase, the
// same text can be turned into the same node with one lookup. The nodes of one phrase share their
// item.
import ./blocks { Link }
import ./diagram { Kind }

// A phrase's text, padded with zeros.
const key_words = 3
pub const max_phrase = 8 * key_words
type Key = [u64; key_words]

// How many bytes have to follow the start of a phrase for it to be looked up.
pub const window = 64

// `uses` counts the lookups, which the item's box doesn't know about until the net has been read.
pub data Phrase {
  key: Key = [0; key_words],
  kind: Kind = 0,
  item: Link = 0,
  ports: u32 = 0,
  uses: u32 = 0,
}

// A phrase can only be in one slot, and the first to arrive keeps it.
pub const slot_count = 1024

// By size, the bits of a key that a phrase fills.
const masks: [Key; max_phrase + 1] = make_masks()

fn make_masks() -> [Key; max_phrase + 1] {
  var all = [[u64(0); key_words]; max_phrase + 1]
  for size, edit mask in all {
    for at in 0..size { mask[at / 8] |= u64(0xff) << (8 * (at % 8)) }
  }

  all
}

// Returns a bit for each byte, which is set if it's a comma.
pub inline fn find_commas(text: [u8]) -> u64 {
  require text.size == window

  var commas: u64 = 0
  for at in 0..window {
    commas |= if text[at] == ',' { u64(1) << at } else { 0 }
  }

  commas
}

pub inline fn key_of(text: [u8], size: Int) -> Key {
  require text.size == window, 0 < size <= max_phrase

  mask = masks[size]
  [text.load_le64(0) & mask[0], text.load_le64(8) & mask[1], text.load_le64(16) & mask[2]]
}

pub inline fn slot_of(key: Key) -> Int {
  mixed = (key[0] *% 0x9e37_79b9_7f4a_7c15) ^ (key[1] *% 0xc2b2_ae3d_27d4_eb4f) ^ key[2]
  Int((mixed *% 0x1656_67b1_9e37_79f9) >> 54)
}

pub inline fn Phrase.matches(self, key: Key) -> Bool {
  (@key[0] ^ key[0]) | (@key[1] ^ key[1]) | (@key[2] ^ key[2]) == 0
}

pub fn Phrase.is_unused(self) -> Bool { @ports == 0 }
