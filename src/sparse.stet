// A list with an item for each rule or site, of which a net may only change a few. It notes which
// those are, so that going through them or starting afresh takes no time for the rest.

data Slot<T> { item: T, is_changed: Bool = false }

pub type Sparse<T: Copy> {
  slots: List<Slot<T>>,
  pub readonly changed: List<u32> = [],  // Each position is listed once.
  blank: T,
}
  // No change goes unnoted.
  claim every at, slot in @slots {
    if slot.is_changed {
      any listed in @changed { listed == at }
    } else {
      identical(slot.item, @blank)
    }
  }

pub fn Sparse.new<T: Copy>(size: Size, take blank: T) -> Sparse<T> {
  Sparse { slots: List.filled(size, Slot { item: blank }), blank }
}

pub fn Sparse.size(self) -> Size { @slots.size }

pub inline fn Sparse.item(self, at: Int) -> read T { @slots[at].item }

pub inline fn Sparse.change(edit self, at: u32) -> edit T {
  edit slot = @slots[at]
  if not slot.is_changed {
    slot.is_changed = true
    @changed.push(at)
  }

  slot.item
}

// Makes every item blank again.
pub fn Sparse.reset(edit self) {
  claim @size() == old @size() and every at in 0..@size() { identical(@item(at), @blank) }

  while @changed.pop() is some(at) { @slots[at] = Slot { item: @blank } }
}
