// A net as claims see it: a list of ports, each of which has one wire. Nothing here is run. Each of
// the heap's operations claims to turn a heap that shows a netlist into one that shows another.
import ./blocks { max_blocks }
import ./heap { Heap, Pair }

// A port keeps its number as it's moved. `links` says where each is in the heap, and is none for a
// port that isn't part of the net. Any cell that it doesn't list is vacant.
pub spec data Netlist { peers: List<Int>, links: List<Int?>, loops: Int }

// The heap has just the netlist's wires.
pub spec fn Netlist.is_in(self, heap: Heap) -> Bool {
  @is_whole()
    and (every port in 0..@links.size {
      @link(port) < max_blocks or heap.cells.get(@link(port) - max_blocks) == @far_link(port)
    })
    and (every ends: Ends {
      pair_count(heap.pairs, ends) + pair_count(heap.stuck, ends) == @pair_ends().count_of(ends)
    })
    and heap.loops == @loops
}

// Each port has one wire, to another port, and no two ports are in the same cell.
pub spec fn Netlist.is_whole(self) -> Bool {
  @links.size == @peers.size
    and (every port in 0..@links.size {
      if @has(port) {
        @link(port) >= 0
          and @has(@peer(port))
          and @peer(port) != port
          and @peer(@peer(port)) == port
      }
    })
    and every port in 0..@links.size {
      every other in 0..@links.size {
        port == other or @link(port) < max_blocks or @link(port) != @link(other)
      }
    }
}

pub spec fn Netlist.has(self, port: Int) -> Bool { @links.get(port) is some(some(_)) }

pub spec fn Netlist.link(self, port: Int) -> Int {
  if @links.get(port) is some(some(link)) { link } else { -1 }
}

pub spec fn Netlist.peer(self, port: Int) -> Int { @peers.get(port) else -1 }

pub spec fn Netlist.far_link(self, port: Int) -> Int { @link(@peer(port)) }

// Whether a port is in this cell.
pub spec fn Netlist.is_at(self, port: Int, cell: Int) -> Bool {
  cell >= 0 and @link(port) == max_blocks + cell
}

// A main port always counts as vacant, since any number of leaves can share one.
pub spec fn Netlist.is_vacant(self, link: Int) -> Bool {
  link < max_blocks or every port in 0..@links.size { @link(port) != link }
}

// A pair, seen from one of its two ends.
pub spec data Ends { near: Int, far: Int }

spec fn pair_count(pairs: [Pair], ends: Ends) -> Int {
  pairs.count(pair => pair.a == ends.near and pair.b == ends.far)
    + pairs.count(pair => pair.b == ends.near and pair.a == ends.far)
}

spec fn Netlist.pair_at(self, port: Int) -> Ends? {
  if 0 <= @link(port) < max_blocks and @far_link(port) < max_blocks {
    Ends { near: @link(port), far: @far_link(port) }
  } else {
    none
  }
}

spec fn Netlist.pair_ends(self) -> [Ends?] {
  range_list(0, @links.size).map(port => @pair_at(port))
}

// The same net, with a port somewhere else, or with none.
pub spec fn Netlist.moved(self, port: Int, link: Int?) -> Netlist {
  if 0 <= port < @links.size {
    Netlist { ..self, links: @links.with_item_at(port, link) }
  } else {
    self
  }
}

// The same net, with a wire between two ports.
pub spec fn Netlist.tied(self, a: Int, b: Int) -> Netlist {
  if 0 <= a < @peers.size and 0 <= b < @peers.size {
    Netlist { ..self, peers: @peers.with_item_at(a, b).with_item_at(b, a) }
  } else {
    self
  }
}

// The net without two ports, whose wires have become one.
pub spec fn Netlist.spliced(self, a: Int, b: Int) -> Netlist {
  rest = @moved(a, none).moved(b, none)
  if @peer(a) == b { Netlist { ..rest, loops: @loops + 1 } } else { rest.tied(@peer(a), @peer(b)) }
}

// Whether two ports are waiting to be added, with a wire between them, and can go at these links.
pub spec fn Netlist.can_add(self, port: Int, a: Int, b: Int) -> Bool {
  other = @peer(port)
  0 <= port < @links.size
    and 0 <= other < @links.size
    and other != port
    and @peer(other) == port
    and not @has(port)
    and not @has(other)
    and a >= 0
    and b >= 0
    and @is_vacant(a)
    and @is_vacant(b)
    and (a != b or a < max_blocks)
}

pub spec fn Netlist.added(self, port: Int, a: Int, b: Int) -> Netlist {
  @moved(port, a).moved(@peer(port), b)
}

// The heap now has this net, and no kind or vacant cell has changed.
pub spec fn Netlist.is_made(self, before: Heap, after: Heap) -> Bool {
  @is_in(after) and has_same_blocks(before, after) and every cell, link in before.cells {
    not @is_vacant(max_blocks + cell) or after.cells[cell] == link
  }
}

pub spec fn has_same_blocks(before: Heap, after: Heap) -> Bool {
  after.cells.size == before.cells.size
    and after.tags == before.tags
    and every block in 0..before.tags.size { after.kind_at(block) == before.kind_at(block) }
}

// Whatever net the heap held, it now has one more wire, if both these ports were vacant.
pub spec fn adds_wire(before: Heap, after: Heap, a: Int, b: Int) -> Bool {
  every net: Netlist {
    every port in 0..net.links.size {
      if net.is_in(before) and net.can_add(port, a, b) {
        net.added(port, a, b).is_made(before, after)
      }
    }
  }
}

// Whatever net the heap held, the wire in a cell is now at another port, if that was vacant.
pub spec fn moves_wire(before: Heap, after: Heap, from: Int, to: Int) -> Bool {
  every net: Netlist {
    every port in 0..net.links.size {
      if net.is_in(before) and net.is_at(port, from) and to >= 0 and net.is_vacant(to) {
        net.moved(port, to).is_made(before, after)
      }
    }
  }
}

// Whatever net the heap held, the wires in two cells are now one, and those cells are vacant.
pub spec fn splices_wires(before: Heap, after: Heap, a: Int, b: Int) -> Bool {
  every net: Netlist {
    every first in 0..net.links.size {
      every second in 0..net.links.size {
        if net.is_in(before) and net.is_at(first, a) and net.is_at(second, b) and a != b {
          net.spliced(first, second).is_made(before, after)
        }
      }
    }
  }
}

// What each of the heap's operations comes down to: it has put a wire between two links, and has
// changed no other cell.
pub spec fn is_joined(before: Heap, after: Heap, a: Int, b: Int) -> Bool {
  has_same_blocks(before, after)
    and a - max_blocks < after.cells.size
    and b - max_blocks < after.cells.size
    and (every cell, link in after.cells {
      link
        == if max_blocks + cell == a {
          b
        } else if max_blocks + cell == b {
          a
        } else {
          before.cells[cell]
        }
    })
    and (every ends: Ends {
      is_pair = a < max_blocks and b < max_blocks
      pair_count(after.pairs, ends)
        == pair_count(before.pairs, ends)
          + Int(is_pair and ends.near == a and ends.far == b)
          + Int(is_pair and ends.near == b and ends.far == a)
    })
    and after.stuck == before.stuck
    and after.loops == before.loops
}

// A heap shows any netlist that only differs from the last by the one wire that was joined.
proof fn shows_new_wire(before: Heap, after: Heap, net: Netlist, next: Netlist, port: Int) {
  require net.is_in(before) and next.is_whole() and next.has(port)
  require is_joined(before, after, next.link(port), next.far_link(port))
  require next.links.size == net.links.size and next.loops == net.loops
  require net.pair_at(port) is none and net.pair_at(next.peer(port)) is none
  require every other in 0..net.links.size {
    other == port
      or other == next.peer(port)
      or (next.link(other) == net.link(other)
        and (not net.has(other) or next.far_link(other) == net.far_link(other)))
      or (not next.has(other) and net.pair_at(other) is none)
  }

  claim next.is_made(before, after)

  spec peer = next.peer(port)
  prove next.pair_ends()
    == net.pair_ends().with_item_at(port, next.pair_at(port)).with_item_at(peer, next.pair_at(peer))
}

pub proof fn joining_adds_a_wire(before: Heap, after: Heap, a: Int, b: Int) {
  claim if is_joined(before, after, a, b) { adds_wire(before, after, a, b) }

  if not is_joined(before, after, a, b) { return }
  prove every net: Netlist {
    every port in 0..net.links.size {
      if net.is_in(before) and net.can_add(port, a, b) {
        net.added(port, a, b).is_made(before, after)
      }
    }
  } by {
    shows_new_wire(before, after, net, net.added(port, a, b), port)
  }
}

pub proof fn joining_moves_a_wire(before: Heap, after: Heap, from: Int, to: Int) {
  require 0 <= from < before.cells.size
  claim if is_joined(before, after, before.cells[from], to) { moves_wire(before, after, from, to) }

  if not is_joined(before, after, before.cells[from], to) { return }
  prove every net: Netlist {
    every port in 0..net.links.size {
      if net.is_in(before) and net.is_at(port, from) and to >= 0 and net.is_vacant(to) {
        net.moved(port, to).is_made(before, after)
      }
    }
  } by {
    shows_new_wire(before, after, net, net.moved(port, to), port)
  }
}

pub proof fn joining_splices_wires(before: Heap, after: Heap, a: Int, b: Int) {
  require 0 <= a < before.cells.size
  require if before.cells[a] == max_blocks + b {
    has_same_blocks(before, after)
      and after.cells == before.cells
      and after.pairs == before.pairs
      and after.stuck == before.stuck
      and after.loops == before.loops + 1
  } else {
    0 <= b < before.cells.size and is_joined(before, after, before.cells[a], before.cells[b])
  }

  claim splices_wires(before, after, a, b)

  prove every net: Netlist {
    every first in 0..net.links.size {
      every second in 0..net.links.size {
        if net.is_in(before) and net.is_at(first, a) and net.is_at(second, b) and a != b {
          net.spliced(first, second).is_made(before, after)
        }
      }
    }
  } by {
    spec next = net.spliced(first, second)
    prove next.is_whole()
    if net.peer(first) == second {
      prove next.pair_ends() == net.pair_ends()
    } else {
      shows_new_wire(before, after, net, next, net.peer(first))
    }
  }
}

pub proof fn vacant_cell_is_ignored(before: Heap, after: Heap, net: Netlist, cell: Int) {
  require net.is_in(before)
    and after.keeps_wires(before, cell)
    and (cell < 0 or net.is_vacant(max_blocks + cell))
  claim net.is_in(after)
}
