// A list with an item for each rule or site, of which a net may only change a few. It notes which
// those are, so that going through them or starting afresh takes no time for the rest.

pub type Sparse<T: Copy> {
  pub readonly items: List<T>,
  pub readonly changed: List<u32>,  // Each position is listed once.
  is_changed: List<Bool>,
  blank: T,
}

pub fn Sparse.new<T: Copy>(size: Size, take blank: T) -> Sparse<T> {
  Sparse {
    items: List.filled(size, blank),
    changed: [],
    is_changed: List.filled(size, false),
    blank,
  }
}

pub inline fn Sparse.change(edit self, at: u32) -> edit T {
  if not @is_changed[at] {
    @is_changed[at] = true
    @changed.push(at)
  }

  @items[at]
}

// Makes every item blank again.
pub fn Sparse.reset(edit self) {
  while @changed.pop() is some(at) {
    @items[at] = @blank
    @is_changed[at] = false
  }
}
