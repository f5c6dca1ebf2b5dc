// Looking for a shortcut takes time, and may find none. So the machine then stops looking for that
// sort of shortcut until it has spent as long on the net itself. The pause is for all the rules at
// once, or else each of a thousand rules could look through the same long word.
import ./heap { Heap }

// Returns how long a run has taken, in steps that are each about as long as a rewrite. The blocks
// count too, since one rewrite can make millions.
pub inline fn time_so_far(heap: Heap, rewrites: Int) -> Int { rewrites + heap.tags.size }

pub data Pause { end: Int = 0 }

pub inline fn Pause.is_over(self, now: Int) -> Bool { now >= @end }

pub fn Pause.begin(edit self, now: Int, steps: Int) { @end = now + steps }
