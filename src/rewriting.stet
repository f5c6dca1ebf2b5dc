// The proof that a program which passes the rehearsal does what its rule says, in any net. Nothing
// here is run. Only `does_what_the_rule_says` and the spec functions in this file have to be read,
// and the steps are in proofs/rehearsal.stet.
part of rehearsal

// Runs a program as the machine does when it takes no shortcut. Returns true unless it turned a net
// that has the rule's pair into anything but the rewritten net.
//
// It takes for granted that each new node gets blocks which nothing else is using.
pub fn does_what_the_rule_says(
  board: Board,
  rule: Rule,
  program: Program,
  take heap: Heap,
  take registers: List<Block>,
  net: ProofOnly<Netlist>,
) -> ProofOnly<Bool> fails Full {
  claim if succeeds { result }

  if not is_right(board, rule, program) { return proof_only(true) }
  var rehearsal = Rehearsal.new(board, rule, program.sides) else return proof_only(false)
  spec has_the_pair = is_ready(board, rule, program.sides, heap, registers, net)
  spec var are_apart = rehearsal.nodes_are_apart(rule.body, registers, net)
  proof starts_in_step(rehearsal, board, rule, program.sides, heap, registers, net)
  for at, instruction in program.instructions {
    invariant identical(rehearsal, is_right.given(board, rule, program).after(at).rehearsal)
    invariant if has_the_pair and are_apart {
      rehearsal.is_in_step(rule.body, heap, registers, net)
        and rehearsal.leaves_the_rest(old heap, heap, registers, net)
    }

    spec earlier = rehearsal
    spec earlier_heap = heap
    spec earlier_registers = registers
    if not rehearsal.follow(rule.body, program.homes, instruction) { return proof_only(false) }
    instruction.execute(edit heap, edit registers)
    spec are_apart = are_apart
      and (instruction is not :create(_, _, _)
        or rehearsal.nodes_are_apart(rule.body, registers, net))
    proof stays_in_step(
      earlier, rehearsal, rule.body, earlier_heap, heap, earlier_registers, registers, net,
      instruction,
    )
    proof rest_stays_alone(
      earlier,
      rehearsal,
      rule.body,
      old heap,
      earlier_heap,
      heap,
      earlier_registers,
      registers,
      net,
      instruction,
    )
  }

  proof ends_rewritten(rehearsal, board, rule.body, program.homes, heap, registers, net)
  proof_only(
    not (has_the_pair and are_apart)
      or (is_rewritten(board, rule.body, program.homes, heap, registers, net)
        and rehearsal.leaves_the_rest(old heap, heap, registers, net))
  )
}

// The net's first ports are numbered as the body's are. The outside connections are the pair's
// auxiliary ports, whose wires may lead anywhere, even to each other. The other ports of the body
// aren't in the net yet, and the pair's own wire has been taken off the list of pairs.
spec fn is_ready(
  board: Board,
  rule: Rule,
  sides: [Register; 2],
  heap: Heap,
  registers: [Block],
  net: Netlist,
) -> Bool {
  body = rule.body
  left = arity_of(board, rule.left)
  (left_node, right_node) = (block_in(registers, sides[0]), block_in(registers, sides[1]))
  net.is_in(heap)
    and heap.has_cells_for_blocks()
    and body.peers.size <= net.links.size
    and (every kind in 0..quick_kinds { block_in(registers, first_leaf_register + kind) == kind })
    and is_one_node(board, heap, left_node, rule.left)
    and is_one_node(board, heap, right_node, rule.right)
    and every port in 0..body.peers.size {
      if port < left {
        net.is_at(port, 2 * left_node + port)
      } else if port < body.layout.outside {
        net.is_at(port, 2 * right_node + port - left)
      } else {
        not net.has(port) and net.peer(port) == body.peer_of(port)
      }
    }
}

// The heap has the body's nodes, and just the wires of the rewritten net.
spec fn is_rewritten(
  board: Board,
  body: Diagram,
  homes: [Register],
  heap: Heap,
  registers: [Block],
  net: Netlist,
) -> Bool {
  rewritten(body, homes, registers, net).is_in(heap) and every node, kind in body.layout.kinds {
    is_one_node(board, heap, block_in(registers, homes.get(node) else 0), kind)
  }
}

// What a rule says. The outside connections that it joins to each other are spliced, each of the
// others becomes the port of the body that it's joined to, and the body's own wires are added.
spec fn rewritten(body: Diagram, homes: [Register], registers: [Block], net: Netlist) -> Netlist {
  tied = spliced_at(net, body, splices_below(body, body.peers.size))
  links = range_list(0, net.links.size).map(port => {
    if port >= body.peers.size {
      net.links[port]
    } else if body.peer_of(port) < body.layout.outside {
      none
    } else {
      some(
        link_of(
          body,
          homes,
          registers,
          if port < body.layout.outside { body.peer_of(port) } else { port },
        )
      )
    }
  })

  Netlist { peers: tied.peers, links, loops: tied.loops + body.loops }
}

// The first of each two outside connections that the body joins, up to some port.
spec fn splices_below(body: Diagram, end: Int) -> [Int] {
  range_list(0, end).filter(port => port < body.peer_of(port) < body.layout.outside)
}

spec fn spliced_at(net: Netlist, body: Diagram, ports: [Int]) -> Netlist {
  last = ports.last() else return net
  spliced_at(net, body, ports[..ports.size - 1]).spliced(last, body.peer_of(last))
}

// Where a port of one of the body's nodes is in the heap.
spec fn link_of(body: Diagram, homes: [Register], registers: [Block], port: Int) -> Int {
  node = body.layout.owner_of(port)
  link_to_slot(block_in(registers, homes.get(node) else 0), port - body.layout.head_of(node))
}

spec fn link_to_slot(block: Int, slot: Int) -> Int {
  if slot == 0 { block } else { max_blocks + 2 * block + slot - 1 }
}

spec fn block_in(registers: [Block], register: Int) -> Int { registers.get(register) else 0 }

spec fn arity_of(board: Board, kind: Kind) -> Int {
  if board.kinds.get(kind) is some(declared) { declared.arity } else { 0 }
}

// Whether a block is a node of this kind, and not a longer run.
spec fn is_one_node(board: Board, heap: Heap, block: Int, kind: Kind) -> Bool {
  arity = arity_of(board, kind)
  if arity == 0 and kind < quick_kinds {
    block == kind
  } else {
    heap.kind_at(block) == kind and (arity != 1 or length_at(heap, block) == 1)
  }
}

// Outside the rule's nodes no kind has changed, and no cell but those of the net's ports. So the
// other runs keep their lengths, and the boxes their copies.
spec fn Rehearsal.leaves_the_rest(
  self,
  before: Heap,
  after: Heap,
  registers: [Block],
  net: Netlist,
) -> Bool {
  after.cells.size >= before.cells.size
    and after.tags.size >= before.tags.size
    and (every block in 0..before.tags.size {
      @covers(registers, block)
        or before.kind_at(block) < 0
        or after.kind_at(block) == before.kind_at(block)
    })
    and every cell, link in before.cells {
      @covers(registers, cell / 2)
        or not net.is_vacant(max_blocks + cell)
        or after.cells[cell] == link
    }
}

// Whether a block is part of the pair, the spare or a new node.
spec fn Rehearsal.covers(self, registers: [Block], block: Int) -> Bool {
  any register, node in @nodes {
    block_in(registers, register) <= block < block_in(registers, register) + node.size
  }
}

// The pair, the spare and the new nodes overlap neither each other nor any other port of the net.
spec fn Rehearsal.nodes_are_apart(self, body: Diagram, registers: [Block], net: Netlist) -> Bool {
  every register, node in @nodes {
    first = block_in(registers, register)
    end = first + node.size
    end <= max_blocks
      and (every other, next in @nodes {
        other == register
          or end <= block_in(registers, other)
          or block_in(registers, other) + next.size <= first
      })
      and every port in body.peers.size..net.links.size {
        not (2 * first <= net.link(port) - max_blocks < 2 * end)
      }
  }
}
