// The steps of the proof in rewriting.stet. A rehearsal is kept in step with a heap: the places
// that it has noted make a netlist, and each instruction changes that and the heap alike.
part of rehearsal

// Whether a place is a port of a node that the rehearsal knows.
spec fn Rehearsal.knows(self, place: Place) -> Bool {
  if @nodes.get(place.register) is some(node) {
    place.slot <= 2 * node.size
  } else {
    place.slot == 0 and first_leaf_register <= place.register < first_new_register
  }
}

spec fn Rehearsal.is_open(self, place: Place) -> Bool { @knows(place) and not @holders.has(place) }

// The rehearsal's notes agree with each other.
spec fn Rehearsal.is_tidy(self, body: Diagram) -> Bool {
  @spots.size == body.peers.size
    and (every port, spot in @spots {
      if spot is some(place) {
        @knows(place)
          and (place.slot == 0 or @holders.get(place) is some(holder) and holder == port)
      }
    })
    and (every place, port in @holders {
      place.slot > 0 and @spots.get(port) is some(some(spot)) and spot == place
    })
    and (every register in @singles { @is_open(Place { register, slot: 2 }) })
    and every register, node in @nodes {
      node.size > 0 and not (first_leaf_register <= register < first_new_register)
    }
}

spec fn is_pair_port(place: Place, port: Int, left: Int, sides: [Register; 2]) -> Bool {
  if port < left {
    place.register == sides[0] and place.slot == port + 1
  } else {
    place.register == sides[1] and place.slot == port - left + 1
  }
}

spec fn Rehearsal.is_start(self, board: Board, rule: Rule, sides: [Register; 2]) -> Bool {
  @splices.is_empty()
    and @loops == 0
    and arity_of(board, rule.left) <= rule.body.layout.outside
    and (every port, spot in @spots {
      if port < rule.body.layout.outside {
        spot is some(place) and is_pair_port(place, port, arity_of(board, rule.left), sides)
      } else {
        spot is none
      }
    })
    and (every register, node in @nodes {
      if node.kind is some(kind) {
        (arity_of(board, kind) > 0 or kind >= quick_kinds)
          and ((register == sides[0] and kind == rule.left)
            or (register == sides[1] and kind == rule.right))
      }
    })
    and every register in @singles {
      (register == sides[0] and arity_of(board, rule.left) == 1)
        or (register == sides[1] and arity_of(board, rule.right) == 1)
    }
}

// Whether only wires have changed.
spec fn Rehearsal.has_same_nodes(self, before: Rehearsal) -> Bool {
  identical(@nodes, before.nodes)
    and @loops == before.loops
    and every register in @singles { before.singles.has(register) }
}

spec fn Rehearsal.has_same_wires(self, before: Rehearsal) -> Bool {
  @spots == before.spots and @splices == before.splices and identical(@holders, before.holders)
}

spec fn Rehearsal.has_moved(self, before: Rehearsal, from: Place, to: Place) -> Bool {
  port = before.holders.get(from) else return false
  port < before.spots.size
    and before.is_open(to)
    and @spots == before.spots.with_item_at(port, to)
    and @splices == before.splices
    and @has_same_nodes(before)
}

spec fn Rehearsal.has_spliced(self, before: Rehearsal, body: Diagram, a: Place, b: Place) -> Bool {
  first = before.holders.get(a) else return false
  second = before.holders.get(b) else return false
  first < second < body.layout.outside
    and second < before.spots.size
    and body.peer_of(first) == second
    and @spots == before.spots.with_item_at(first, none).with_item_at(second, none)
    and @splices == before.splices + [first]
    and @has_same_nodes(before)
}

spec fn Rehearsal.can_join(self, body: Diagram, port: Int) -> Bool {
  peer = body.peer_of(port)
  min(port, peer) >= body.layout.outside
    and @spots.get(port) is some(none)
    and @spots.get(peer) is some(none)
}

spec fn Rehearsal.has_joined_at(
  self,
  before: Rehearsal,
  body: Diagram,
  port: Int,
  a: Place,
  b: Place,
) -> Bool {
  before.can_join(body, port)
    and @spots == before.spots.with_item_at(port, a).with_item_at(body.peer_of(port), b)
}

spec fn Rehearsal.has_joined(self, before: Rehearsal, body: Diagram, a: Place, b: Place) -> Bool {
  before.is_open(a)
    and before.is_open(b)
    and (a != b or a.slot == 0)
    and @splices == before.splices
    and @has_same_nodes(before)
    and any port in 0..@spots.size { @has_joined_at(before, body, port, a, b) }
}

// Whether one register's node may have been made or changed, and no other.
spec fn Rehearsal.has_changed(self, before: Rehearsal, register: Register) -> Bool {
  @has_same_wires(before) and @loops == before.loops and every other: Register {
    other == register
      or (@nodes.get(other) == before.nodes.get(other)
        and @singles.has(other) == before.singles.has(other))
  }
}

spec fn Rehearsal.follows(
  self,
  before: Rehearsal,
  body: Diagram,
  instruction: Instruction,
) -> Bool {
  match instruction {
    :create(register, kind, size) => @has_changed(before, register)
      and not before.nodes.has(register)
      and @nodes.get(register) == Held { kind, size }
    :label(register, kind) => {
      @has_changed(before, register)
        and identical(@singles, before.singles)
        and before.nodes.get(register) is some(node)
        and @nodes.get(register) == Held { kind, size: node.size }
    }
    :free(register, _) =>
      @has_same_wires(before) and @has_same_nodes(before) and @is_open(Place { register, slot: 1 })
    :move(from, to) => to.slot > 0 and @has_moved(before, from, to)
    :plug(from, register) => @has_moved(before, from, Place { register, slot: 0 })
    :splice(a, b) => @has_spliced(before, body, a, b)
    :join_cells(a, b) => a.slot > 0 and b.slot > 0 and @has_joined(before, body, a, b)
    :hang(register, place) =>
      place.slot > 0 and @has_joined(before, body, Place { register, slot: 0 }, place)
    :join_mains(a, b) =>
      @has_joined(before, body, Place { register: a, slot: 0 }, Place { register: b, slot: 0 })
    :add_loop =>
      identical(self, Rehearsal { ..before, loops: @loops }) and @loops == before.loops + 1
    :peel(register) => identical(self, before) and @singles.has(register)
    :start_run(register) =>
      @has_changed(before, register) and identical(@nodes, before.nodes) and @singles.has(register)
    :try_shortcut(_, _) => identical(self, before)
    :finish(_) => false
  }
}

spec fn Rehearsal.is_at_its_end(self, body: Diagram, homes: [Register], port: Int) -> Bool {
  spot = @spots.get(port) else return false
  if body.peer_of(port) < body.layout.outside { return spot is none }
  end = if port < body.layout.outside { body.peer_of(port) } else { port }
  node = body.layout.owner_of(end)
  spot is some(place)
    and homes.get(node) == place.register
    and place.slot == end - body.layout.head_of(node)
}

spec fn Rehearsal.has_all_wires(self, body: Diagram, homes: [Register]) -> Bool {
  @splices.map(each => Int(each)) == splices_below(body, body.peers.size)
    and @loops == body.loops
    and every port in 0..body.peers.size { @is_at_its_end(body, homes, port) }
}

spec fn Rehearsal.has_all_nodes(self, board: Board, body: Diagram, homes: [Register]) -> Bool {
  every node, kind in body.layout.kinds {
    register = homes.get(node) else 0
    if arity_of(board, kind) == 0 and kind < quick_kinds {
      register == first_leaf_register + kind
    } else {
      @nodes.get(register) is some(held)
        and held.kind == kind
        and (arity_of(board, kind) != 1 or @singles.has(register))
    }
  }
}

spec fn link_at(registers: [Block], place: Place) -> Int {
  link_to_slot(block_in(registers, place.register), place.slot)
}

spec fn Rehearsal.netlist(self, body: Diagram, registers: [Block], net: Netlist) -> Netlist {
  tied = spliced_at(net, body, @splices.map(each => Int(each)))
  links = range_list(0, net.links.size).map(port => {
    if port >= @spots.size {
      net.links[port]
    } else if @spots[port] is some(place) {
      some(link_at(registers, place))
    } else {
      none
    }
  })

  Netlist { peers: tied.peers, links, loops: tied.loops + @loops }
}

// The body's own wires are as they were at the start, whether or not they've been joined.
spec fn Rehearsal.keeps_inner_wires(self, body: Diagram, now: Netlist) -> Bool {
  every port in body.layout.outside..@spots.size {
    now.peer(port) == body.peer_of(port)
      and (@spots[port] is none or body.peer_of(port) >= body.layout.outside)
  }
}

spec fn Rehearsal.has_room(self, body: Diagram, registers: [Block], net: Netlist) -> Bool {
  @is_tidy(body)
    and @nodes_are_apart(body, registers, net)
    and body.peers.size <= net.links.size
    and every kind in 0..quick_kinds { block_in(registers, first_leaf_register + kind) == kind }
}

spec fn Rehearsal.knows_the_nodes(self, heap: Heap, registers: [Block]) -> Bool {
  heap.has_cells_for_blocks()
    and (every register, node in @nodes {
      if node.kind is some(kind) { heap.kind_at(block_in(registers, register)) == kind }
    })
    and every register in @singles { length_at(heap, block_in(registers, register)) == 1 }
}

spec fn Rehearsal.is_in_step(
  self,
  body: Diagram,
  heap: Heap,
  registers: [Block],
  net: Netlist,
) -> Bool {
  now = @netlist(body, registers, net)
  @has_room(body, registers, net)
    and @knows_the_nodes(heap, registers)
    and now.is_in(heap)
    and @keeps_inner_wires(body, now)
}

proof fn starts_in_step(
  start: Rehearsal,
  board: Board,
  rule: Rule,
  sides: [Register; 2],
  heap: Heap,
  registers: [Block],
  net: Netlist,
) {
  require start.is_tidy(rule.body) and start.is_start(board, rule, sides)
  claim if is_ready(board, rule, sides, heap, registers, net)
      and start.nodes_are_apart(rule.body, registers, net) {
    start.is_in_step(rule.body, heap, registers, net)
  }
}

proof fn ends_rewritten(
  end: Rehearsal,
  board: Board,
  body: Diagram,
  homes: [Register],
  heap: Heap,
  registers: [Block],
  net: Netlist,
) {
  require end.has_all_wires(body, homes) and end.has_all_nodes(board, body, homes)
  claim if end.is_in_step(body, heap, registers, net) {
    is_rewritten(board, body, homes, heap, registers, net)
  }

  if end.is_in_step(body, heap, registers, net) {
    prove end.netlist(body, registers, net) == rewritten(body, homes, registers, net)
  }
}

// Different places are in different cells, so a place that's open on paper is vacant in the heap.
proof fn open_is_vacant(
  notes: Rehearsal,
  body: Diagram,
  registers: [Block],
  net: Netlist,
  place: Place,
) {
  require notes.has_room(body, registers, net) and notes.is_open(place)
  claim notes.netlist(body, registers, net).is_vacant(link_at(registers, place))
  claim (link_at(registers, place) < max_blocks) == (place.slot == 0)
}

proof fn rewiring_stays_in_step(
  notes: Rehearsal,
  next: Rehearsal,
  body: Diagram,
  before: Heap,
  after: Heap,
  registers: [Block],
  net: Netlist,
) {
  require notes.has_room(body, registers, net) and notes.knows_the_nodes(before, registers)
  require next.is_tidy(body) and next.has_same_nodes(notes)
  require next.netlist(body, registers, net).is_made(before, after)
  require next.keeps_inner_wires(body, next.netlist(body, registers, net))
  claim next.is_in_step(body, after, registers, net)
  claim next.leaves_the_rest(before, after, registers, net)

  prove every register in next.singles { length_at(after, block_in(registers, register)) == 1 } by {
    open_is_vacant(next, body, registers, net, Place { register, slot: 2 })
  }
}

proof fn move_stays_in_step(
  notes: Rehearsal,
  next: Rehearsal,
  body: Diagram,
  before: Heap,
  after: Heap,
  registers: [Block],
  net: Netlist,
  from: Place,
  to: Place,
) {
  require notes.is_in_step(body, before, registers, net)
  require next.is_tidy(body) and next.has_moved(notes, from, to)
  require if (link_at(registers, to) < max_blocks) == (to.slot == 0) {
    moves_wire(before, after, link_at(registers, from) - max_blocks, link_at(registers, to))
  }

  claim next.is_in_step(body, after, registers, net)
  claim next.leaves_the_rest(before, after, registers, net)

  spec now = notes.netlist(body, registers, net)
  spec port = notes.holders[from]
  open_is_vacant(notes, body, registers, net, to)
  prove now.moved(port, link_at(registers, to)).is_made(before, after)
  rewiring_stays_in_step(notes, next, body, before, after, registers, net)
}

proof fn splice_stays_in_step(
  notes: Rehearsal,
  next: Rehearsal,
  body: Diagram,
  before: Heap,
  after: Heap,
  registers: [Block],
  net: Netlist,
  a: Place,
  b: Place,
) {
  require notes.is_in_step(body, before, registers, net)
  require next.is_tidy(body) and next.has_spliced(notes, body, a, b)
  require splices_wires(
    before,
    after,
    link_at(registers, a) - max_blocks,
    link_at(registers, b) - max_blocks,
  )
  claim next.is_in_step(body, after, registers, net)
  claim next.leaves_the_rest(before, after, registers, net)

  spec now = notes.netlist(body, registers, net)
  spec first = notes.holders[a]
  spec second = notes.holders[b]
  prove now.is_at(first, link_at(registers, a) - max_blocks)
    and now.is_at(second, link_at(registers, b) - max_blocks)
  prove now.spliced(first, second).is_made(before, after)
  prove next.splices.map(each => Int(each)) == notes.splices.map(each => Int(each)) + [Int(first)]
  prove next.netlist(body, registers, net) == now.spliced(first, second)
  prove every port in body.layout.outside..notes.spots.size {
    now.peer(first) != port and now.peer(second) != port
  }

  rewiring_stays_in_step(notes, next, body, before, after, registers, net)
}

proof fn join_stays_in_step(
  notes: Rehearsal,
  next: Rehearsal,
  body: Diagram,
  before: Heap,
  after: Heap,
  registers: [Block],
  net: Netlist,
  a: Place,
  b: Place,
) {
  require notes.is_in_step(body, before, registers, net)
  require next.is_tidy(body) and next.has_joined(notes, body, a, b)
  require if (link_at(registers, a) < max_blocks) == (a.slot == 0)
      and (link_at(registers, b) < max_blocks) == (b.slot == 0) {
    adds_wire(before, after, link_at(registers, a), link_at(registers, b))
  }

  claim next.is_in_step(body, after, registers, net)
  claim next.leaves_the_rest(before, after, registers, net)

  spec now = notes.netlist(body, registers, net)
  spec port = range_list(0, next.spots.size)
      .first_where(each => next.has_joined_at(notes, body, each, a, b))
    else 0
  prove next.has_joined_at(notes, body, port, a, b)
  open_is_vacant(notes, body, registers, net, a)
  open_is_vacant(notes, body, registers, net, b)
  prove now.can_add(port, link_at(registers, a), link_at(registers, b))
  prove next.netlist(body, registers, net)
    == now.added(port, link_at(registers, a), link_at(registers, b))
  rewiring_stays_in_step(notes, next, body, before, after, registers, net)
}

// For an instruction that writes to an open place, and moves no wire.
proof fn write_keeps_wires(
  notes: Rehearsal,
  body: Diagram,
  before: Heap,
  after: Heap,
  registers: [Block],
  net: Netlist,
  place: Place,
) {
  require notes.has_room(body, registers, net) and notes.is_open(place) and place.slot > 0
  require notes.netlist(body, registers, net).is_in(before)
  require after.keeps_wires(before, link_at(registers, place) - max_blocks)
  claim notes.netlist(body, registers, net).is_in(after)
  claim every register in notes.singles {
    block = block_in(registers, register)
    place == Place { register, slot: 2 }
      or length_at(before, block) != 1
      or length_at(after, block) == 1
  }
}

// What an instruction does to the heap and the registers.
pub spec fn is_effect(
  instruction: Instruction,
  before: Heap,
  after: Heap,
  registers: [Block],
  later: [Block],
) -> Bool {
  match instruction {
    :create(register, kind, _) => {
      register < registers.size
        and later.size == registers.size
        and later == registers.with_item_at(register, later[register])
        and if before.has_cells_for_blocks() {
          after.is_given(before, later[register], kind, 1)
        } else {
          true
        }
    }
    :peel(register) => length_at(before, block_in(registers, register)) != 1
      or (identical(after, before) and later == registers)
    else => later == registers and is_effect_in_place(instruction, before, after, registers)
  }
}

spec fn is_effect_in_place(
  instruction: Instruction,
  before: Heap,
  after: Heap,
  registers: [Block],
) -> Bool {
  match instruction {
    :label(register, kind) => {
      node = block_in(registers, register)
      after.kind_at(node) == kind
        and after.keeps_kinds(before, node)
        and after.keeps_wires(before, -1)
        and after.cells.size == before.cells.size
        and after.tags.size == before.tags.size
    }
    :free(register, _) => after.keeps_wires(before, 2 * block_in(registers, register))
      and netlist.has_same_blocks(before, after)
    :start_run(register) => {
      node = block_in(registers, register)
      after.keeps_wires(before, 2 * node + 1)
        and netlist.has_same_blocks(before, after)
        and length_at(after, node) == 1
    }
    :move(from, to) =>
      moves_wire(before, after, cell_in(registers, from), max_blocks + cell_in(registers, to))
    :plug(from, register) => block_in(registers, register) >= max_blocks
      or moves_wire(before, after, cell_in(registers, from), block_in(registers, register))
    :splice(a, b) => splices_wires(before, after, cell_in(registers, a), cell_in(registers, b))
    :join_cells(a, b) => adds_wire(
      before,
      after,
      max_blocks + cell_in(registers, a),
      max_blocks + cell_in(registers, b),
    )
    :hang(register, place) => block_in(registers, register) >= max_blocks
      or adds_wire(
        before,
        after,
        block_in(registers, register),
        max_blocks + cell_in(registers, place),
      )
    :join_mains(a, b) => max(block_in(registers, a), block_in(registers, b)) >= max_blocks
      or adds_wire(before, after, block_in(registers, a), block_in(registers, b))
    :add_loop => after.cells == before.cells
      and after.pairs == before.pairs
      and after.stuck == before.stuck
      and netlist.has_same_blocks(before, after)
      and after.loops == before.loops + 1
    else => identical(after, before)
  }
}

spec fn cell_in(registers: [Block], place: Place) -> Int {
  2 * block_in(registers, place.register) + place.slot - 1
}

proof fn create_stays_in_step(
  notes: Rehearsal,
  next: Rehearsal,
  body: Diagram,
  before: Heap,
  after: Heap,
  registers: [Block],
  later: [Block],
  net: Netlist,
  register: Register,
  kind: Kind,
  size: u32,
) {
  require notes.is_in_step(body, before, registers, net)
  require next.is_tidy(body) and next.follows(notes, body, :create(register, kind, size))
  require is_effect(:create(register, kind, size), before, after, registers, later)
  require next.nodes_are_apart(body, later, net)
  claim next.is_in_step(body, after, later, net) and next.leaves_the_rest(before, after, later, net)

  prove next.netlist(body, later, net) == notes.netlist(body, registers, net)

  write_keeps_wires(next, body, before, after, later, net, Place { register, slot: 2 })
}

proof fn stays_in_step(
  notes: Rehearsal,
  next: Rehearsal,
  body: Diagram,
  before: Heap,
  after: Heap,
  registers: [Block],
  later: [Block],
  net: Netlist,
  instruction: Instruction,
) {
  require next.is_tidy(body) and next.follows(notes, body, instruction)
  require is_effect(instruction, before, after, registers, later)
  claim if notes.is_in_step(body, before, registers, net)
      and (instruction is not :create(_, _, _) or next.nodes_are_apart(body, later, net)) {
    next.is_in_step(body, after, later, net) and next.leaves_the_rest(before, after, later, net)
  }

  if not notes.is_in_step(body, before, registers, net) { return }
  spec now = notes.netlist(body, registers, net)
  match instruction {
    :create(register, kind, size) => if next.nodes_are_apart(body, later, net) {
      create_stays_in_step(
        notes, next, body, before, after, registers, later, net, register, kind, size,
      )
    }
    :label(_, _) => {
      prove next.netlist(body, registers, net) == now
      prove next.has_room(body, registers, net)
      netlist.vacant_cell_is_ignored(before, after, now, -1)
      prove next.knows_the_nodes(after, registers)
    }
    :free(register, _) => {
      prove next.netlist(body, registers, net) == now
      write_keeps_wires(next, body, before, after, registers, net, Place { register, slot: 1 })
      prove next.knows_the_nodes(after, registers)
    }
    :start_run(register) => {
      prove next.netlist(body, registers, net) == now
      write_keeps_wires(next, body, before, after, registers, net, Place { register, slot: 2 })
      prove next.knows_the_nodes(after, registers)
    }
    :move(from, to) =>
      move_stays_in_step(notes, next, body, before, after, registers, net, from, to)
    :plug(from, register) => move_stays_in_step(
      notes,
      next,
      body,
      before,
      after,
      registers,
      net,
      from,
      Place { register, slot: 0 },
    )
    :splice(a, b) => splice_stays_in_step(notes, next, body, before, after, registers, net, a, b)
    :join_cells(a, b) => join_stays_in_step(notes, next, body, before, after, registers, net, a, b)
    :hang(register, place) => join_stays_in_step(
      notes,
      next,
      body,
      before,
      after,
      registers,
      net,
      Place { register, slot: 0 },
      place,
    )
    :join_mains(a, b) => join_stays_in_step(
      notes,
      next,
      body,
      before,
      after,
      registers,
      net,
      Place { register: a, slot: 0 },
      Place { register: b, slot: 0 },
    )
    :add_loop => {
      prove next.netlist(body, registers, net) == Netlist { ..now, loops: now.loops + 1 }
    }
    :peel(_) | :try_shortcut(_, _) | :finish(_) => {}
  }
}

proof fn rest_stays_alone(
  notes: Rehearsal,
  next: Rehearsal,
  body: Diagram,
  start: Heap,
  before: Heap,
  after: Heap,
  registers: [Block],
  later: [Block],
  net: Netlist,
  instruction: Instruction,
) {
  require next.follows(notes, body, instruction)
  require is_effect(instruction, before, after, registers, later)
  claim if notes.is_in_step(body, before, registers, net)
      and notes.leaves_the_rest(start, before, registers, net)
      and next.leaves_the_rest(before, after, later, net) {
    next.leaves_the_rest(start, after, later, net)
  }

  if not notes.is_in_step(body, before, registers, net) { return }
  prove every register, node in notes.nodes {
    next.nodes.get(register) is some(held)
      and held.size == node.size
      and block_in(later, register) == block_in(registers, register)
  }
}
