// Numbers a diagram's nodes by its shape alone, so that two drawings of one diagram become equal.
//
// A node's ports are in order, so a breadth-first walk depends only on where it starts. What's
// connected to the outside is walked from there. An island, which is a connected part with no
// outside connection, needs a starting node that can be told by its surroundings.
import graph { UnionFind }
import ./diagram { Diagram, Layout, Node, Port }

pub fn canonical(net: Diagram) -> Diagram {
  var walker = Walker { net, places: List.filled(net.node_count(), none) }
  var order = walker.walk_from_outside()
  var is_placed = List.filled(net.node_count(), false)
  for node in order { is_placed[node] = true }

  var islands = List<(Description, Node)>()
  for node in 0..Node(net.node_count()) {
    if is_placed[node] { continue }
    members = walker.walk(node).nodes
    for member in members { is_placed[member] = true }
    root = walker.choose_root(members)
    islands.push((walker.walk(root).description, root))
  }

  islands.sort()
  for (_, root) in islands { order.append(walker.walk(root).nodes) }
  renumber(net, order)
}

// Whether a diagram stays the same when the two halves of its outside connections change places.
pub fn is_symmetric(body: Diagram) -> Bool {
  outside = body.layout.outside
  swapped = List.filled_by(body.peers.size, port => {
    Port(if port < outside { (port + outside / 2) % outside } else { port })
  })

  canonical(Diagram(body.layout, rewire(body.peers, swapped), body.loops)) == canonical(body)
}

// For each node of a walk: its kind, and then where each of its wires leads, as a place in the walk
// and a position among that node's ports. Whole walks with equal descriptions have the same shape.
type Description = List<u32>

data Walk { nodes: List<Node>, description: Description }

type Walker {
  net: read Diagram,
  places: List<u32?>,                  // Where each node is in the walk that's under way.
  symmetric: UnionFind = UnionFind(),  // Nodes from which their island is known to look the same.
}

// Adds a node to the walk if it's new, and returns its place.
fn Walker.reach(edit self, node: Node, edit nodes: List<Node>) -> u32 {
  if @places[node] is some(place) { return place }
  place = u32(nodes.size)
  @places[node] = place
  nodes.push(node)
  place
}

// The places aren't cleared afterward, since no other walk comes to these nodes.
fn Walker.walk_from_outside(edit self) -> List<Node> {
  layout = @net.layout
  var nodes = List<Node>(), done = 0, ports = (Port(0), Port(layout.outside))
  loop {
    for port in ports.0..ports.1 {
      if layout.owner(@net.peers[port]) is some(node) { _ = @reach(node, edit nodes) }
    }

    if done == nodes.size { return nodes }
    ports = (layout.main_port(nodes[done]), layout.end_port(nodes[done]))
    done += 1
  }
}

// Walks an island, and stops once it has described `limit` nodes.
fn Walker.walk(edit self, root: Node, limit: Int = Int.max_value()) -> Walk {
  layout = @net.layout
  var nodes = List<Node>(), description = Description(), done = 0
  _ = @reach(root, edit nodes)
  while done < min(nodes.size, limit) {
    node = nodes[done]
    description.push(layout.kinds[node])
    for peer in @net.peers[layout.main_port(node)..layout.end_port(node)] {
      neighbor = layout.owner(peer) else panic("an island has no outside connection")
      description.push(@reach(neighbor, edit nodes))
      description.push(peer - layout.main_port(neighbor))
    }

    done += 1
  }

  for node in nodes { @places[node] = none }
  Walk { nodes, description }
}

// Comparing whole walks from every node would take quadratic time. So this looks twice as far in
// each round, and keeps only the candidates whose view is the rarest.
fn Walker.choose_root(edit self, island: [Node]) -> Node {
  var candidates = copy island, limit = 1
  loop {
    var by_view = Map<Description, List<Node>>()
    for node in candidates {
      by_view.get_or_insert(@walk(node, limit).description, []).push(node)
    }

    views = by_view.entry_list()
    rarest =
      views.min_by(view => (view.value.size, view.key[..])) else panic("an island has a node")
    candidates = copy rarest.value
    if limit >= island.size { return candidates[0] }

    // Each try walks the whole island, so the tries take a small part of the next round's time.
    @drop_symmetric(edit candidates, tries: 1 + candidates.size * limit / (4 * island.size))
    if candidates.size == 1 { return candidates[0] }
    limit *= 2
  }
}

// No view can tell apart the nodes of a symmetric island such as a ring, so this finds symmetries
// and keeps one candidate for each set that they interchange. A symmetry moves every node of an
// island, so those sets are all of one size, and dropping them doesn't change which view is rarest.
//
// Candidates can look alike without being symmetric, as on a Klein bottle. So it goes on until
// `tries` of them have turned out to differ from the first.
fn Walker.drop_symmetric(edit self, edit candidates: List<Node>, tries: Int) {
  if candidates.size == 1 { return }
  first = @walk(candidates[0])
  var at = 1
  while at <= tries and at < candidates.size {
    other = @walk(candidates[at])
    if other.description != first.description {
      at += 1
      continue
    }

    for place, node in first.nodes { _ = @symmetric.union(node, other.nodes[place]) }
    var kept = Set<Size>()
    candidates.retain(node => kept.add(@symmetric.find(node)))
  }
}

// Returns the same diagram with its nodes in the given order.
fn renumber(net: Diagram, order: [Node]) -> Diagram {
  var new_ports = List.filled_by(net.peers.size, port => Port(port))
  layout = {
    var moved = Layout(net.layout.outside)
    for node in order {
      main = moved.add(net.layout.kinds[node], net.layout.arity(node))
      for slot in 0..=net.layout.arity(node) {
        new_ports[net.layout.main_port(node) + slot] = Port(main + slot)
      }
    }

    moved
  } catch _ {
    panic("there are no more ports than before")
  }

  Diagram(layout, rewire(net.peers, new_ports), net.loops)
}

// Returns the same wires, after each port has been given a new number.
fn rewire(peers: [Port], new_ports: [Port]) -> List<Port> {
  var new_peers = List.filled(peers.size, Port(0))
  for port, peer in peers { new_peers[new_ports[port]] = new_ports[peer] }
  new_peers
}
