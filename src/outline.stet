// A body as it was typed, in which a chain or a use of a named diagram is still one part. It takes
// no more memory than its text, so it can be checked and measured before it's written out.
import ./board { Board }
import ./diagram { Kind, Port }
import ./sketch { Wires }

// Several copies are nested, each in the one auxiliary port of the one before.
pub type Part =
  | nodes(Kind, copies: u32)
  | uses(definition: u32, copies: Int)
  | wildcards(arity: u32, copies: u32)  // Nodes of the kind that a rule's `_` fits.
  | stubs(count: u32)                   // Ports in a net's heap, whose links are in its Draft.

// A use has a port for each of its outside connections.
fn Part.port_count(self, board: Board) -> Int {
  match self {
    :nodes(kind, _) => board.kinds[kind].arity + 1
    :uses(definition, _) => board.definitions[definition].arity + 1
    :wildcards(arity, _) => Int(arity) + 1
    :stubs(count) => count
  }
}

// There are more than 2^32 - 1 closed wires.
pub data TooManyLoops {}

// An outline's ports are its ends, and then each part's ports. The ends are the outside connections
// that lead to a part, and they're the only ports that a use of it has. So a wire that just passes
// through a diagram costs nothing to write out, and nor does a diagram that's only wires.
pub type Outline {
  // By outside connection, the other one that it leads straight to.
  pub readonly through: List<Port?>,

  pub readonly ends: Size,
  pub readonly parts: List<Part>,
  pub readonly peers: List<Port>,

  // These are for the body as it's written out.
  pub readonly node_ports: u32,
  pub readonly loops: u32,
}

// After the outside connections, `wires` has each part's ports in turn.
pub fn Outline.new(board: Board, wires: Wires, parts: [Part], node_ports: u32) -> Outline
    fails TooManyLoops {
  var starts: List<Port> = [Port(wires.outside)]
  for at, part in parts { starts.push(Port(starts[at] + part.port_count(board))) }

  var spliced = copy wires.peers, loops = i128(wires.loops)
  for at, part in parts {
    :uses(definition, copies) = part else continue
    inner = board.definitions[definition].outline
    loops += i128(copies) * inner.loops
    loops += inner.splice_through(edit spliced, starts[at])
  }

  through = spliced[..wires.outside].map(peer => if peer < wires.outside { peer } else { none })
  var old_ports = ends_at(through, 0)
  ends = old_ports.size
  var kept = List<Part>()
  for at, part in parts {
    main = starts[at]
    :uses(definition, copies) = part else {
      kept.push(part)
      for port in main..starts[at + 1] { old_ports.push(port) }
      continue
    }

    inner = board.definitions[definition].outline
    ports = ends_at(inner.through, main)
    if inner.as_one_part(copies) is some(only) {
      kept.push(only)
      for end in inner.peers[inner.ends..] { old_ports.push(ports[end]) }
    } else if not inner.parts.is_empty() {
      kept.push(part)
      old_ports.append(ports)
    }
  }

  var new_ports = List.filled(spliced.size, Port.max_value())
  for port, old_port in old_ports { new_ports[old_port] = Port(port) }
  peers = old_ports.map(port => new_ports[spliced[port]])
  Outline {
    through,
    ends,
    parts: kept,
    peers,
    node_ports,
    loops: u32.of(loops) else fail TooManyLoops {},
  }
}

// Returns the outside connections that lead to a part, if they're numbered from `first`.
fn ends_at(through: [Port?], first: Port) -> List<Port> {
  var ends = List<Port>()
  for port, other in through {
    if other is none { ends.push(Port(first + port)) }
  }

  ends
}

// Joins up the wires that pass through a use, whose ports begin at `first`. Returns how many closed
// wires that makes.
fn Outline.splice_through(self, edit peers: [Port], first: Port) -> Int {
  var loops = 0
  for port, through in @through {
    other = through else continue
    if other < port { continue }
    (a, b) = (peers[first + port], peers[first + other])
    if a == first + other { loops += 1 } else { (peers[a], peers[b]) = (b, a) }
  }

  loops
}

// Returns a part that can stand for so many uses, if the outline is only that part, with an end on
// each port. So the power of a chain is a chain, and wrapping a use again and again adds no work.
fn Outline.as_one_part(self, uses: Int) -> Part? {
  if @parts.size != 1 or @peers.size != 2 * @ends { return none }
  if @parts[0] is :nodes(kind, copies) { return :nodes(kind, u32(copies * uses)) }
  if uses == 1 { @parts[0] } else { none }
}

// Makes one part of an outline that's just a chain of one kind.
pub fn Outline.merge_chain(edit self, board: Board) {
  some(:nodes(kind, _)) = @parts.first() else return
  if @ends != 2 or board.kinds[kind].arity != 1 { return }
  if not @parts.all(part => part is :nodes(other, _) and other == kind) { return }

  // The parts have two ports each, so their main ports are the even ones.
  head = Port(@peers[0] % 2)
  var port = @peers[head], passed = 0
  while port >= @ends and port % 2 == 0 {
    port = @peers[port + 1]
    passed += 1
  }

  if passed < @parts.size { return }
  @parts = [:nodes(kind, @node_ports / 2)]
  @peers = if head == 0 { [2, 3, 0, 1] } else { [3, 2, 1, 0] }
}

// Returns the outline with nodes of this kind in the place of `_`.
pub fn Outline.fill_wildcards(self, kind: Kind) -> Outline {
  parts =
    @parts.map(part => if part is :wildcards(_, copies) { Part.nodes(kind, copies) } else { part })
  Outline { ..self, parts }
}

// `numbers` has each kind's new number.
pub fn Outline.renumber_kinds(edit self, numbers: [Kind]) {
  for edit part in @parts {
    if edit part is :nodes(kind, _) { kind = numbers[kind] }
  }
}
