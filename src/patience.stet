// Decides when to look for a shortcut, which takes time and may find none. Cycles and sweeps each
// have a Patience, which holds their looks back in two ways:
// - All the sites pause, until the machine has spent as long on the net as the last look took.
//   Otherwise each of a thousand rules could look through the same long word.
// - The site that looked also skips its next pairs, so that the other sites get their turn.
import ./board { Board }
import ./heap { Heap }
import ./sites { Site, site_count }
import ./sparse { Sparse }

// Returns how long a run has taken, in steps that are each about as long as a rewrite. The blocks
// count too, since one rewrite can make millions.
pub inline fn time_so_far(heap: Heap, rewrites: Int) -> Int { rewrites + heap.tags.size }

// The more misses a site has had, the more pairs it skips after a look.
data Wait { misses: Int = 0, pairs_to_skip: Int = 0 }

pub type Patience {
  waits: Sparse<Wait>,  // By site.
  pause_end: Int = 0,
}

pub fn Patience.new(board: Board) -> Patience {
  Patience { waits: Sparse(site_count(board), Wait {}) }
}

pub fn Patience.reset(edit self) {
  @waits.reset()
  @pause_end = 0
}

// Returns whether the site has to skip this pair, and counts it if so.
pub inline fn Patience.skips(edit self, site: Site) -> Bool {
  if @waits.item(site.number).pairs_to_skip <= 0 { return false }
  @waits.change(site.number).pairs_to_skip -= 1
  true
}

// Returns whether to look for a shortcut from this pair.
pub inline fn Patience.is_due(edit self, site: Site, now: Int) -> Bool {
  not @skips(site) and now >= @pause_end
}

// Notes a search for a cycle. Each pair that no known cycle fits is a miss, even if it's skipped.
// So the gaps grow by a quarter each time, and a rule that has no cycle is seldom searched.
pub fn Patience.note_search(edit self, site: Site, pause_end: Int) {
  @pause_end = pause_end
  edit wait = @waits.change(site.number)
  wait.pairs_to_skip = (wait.misses + 1) / 4
  wait.misses += 1 + wait.pairs_to_skip
}

// Notes a tree that couldn't be shared. The site's next pairs are likely to be with the `nodes`
// that were just looked at, so it skips that many, and one more for each such miss in a row.
pub fn Patience.note_unshared(edit self, site: Site, pause_end: Int, nodes: Int) {
  @pause_end = pause_end
  edit wait = @waits.change(site.number)
  wait.misses += 1
  wait.pairs_to_skip = nodes + wait.misses
}

// Notes a tree that was shared. That pays for the look, so nothing has to wait.
pub fn Patience.note_shared(edit self, site: Site) { @waits.change(site.number).misses = 0 }
