// Shortcuts through closed trees. Some nodes sweep through a tree, rewriting each of its nodes
// once: an eraser leaves nothing, and a copier leaves two copies. So a sweep of a shared tree only
// has to change the number of copies, and count the rewrites from the tree's census.
//
// Erasers and copiers are known by the shape of their rules.
import ./blocks { Block, cell_of, is_shared_leaf, max_blocks, quick_kinds }
import ./board { Board, Rule }
import ./diagram { Diagram, Kind, Port }
import ./heap { Full, Heap, Pair }
import ./netlist { Netlist }
import ./patience { Patience, time_so_far }
import ./sharing { Census, Survey, is_box }
import ./sites { Site }
import ./soundness { link_in }
import ./sparse { Sparse }

// Whether a port is the main port of a node of this kind.
spec fn is_head(body: Diagram, port: Int, kind: Kind) -> Bool {
  any node, found in body.layout.kinds { found == kind and body.layout.head_of(node) == port }
}

// The body has no closed wire, and no node but those that face the first outside connections.
spec fn only_faces(body: Diagram, count: Int) -> Bool {
  body.loops <= 0 and every node in 0..body.layout.kinds.size {
    0 <= body.peer_of(body.layout.head_of(node)) < count
  }
}

// The node is gone, and an eraser faces each of its wires.
spec fn erases(body: Diagram, eraser: Kind, arity: Int) -> Bool {
  only_faces(body, arity) and every port in 0..arity { is_head(body, body.peer_of(port), eraser) }
}

// Each of the copier's wires, which begin at `own`, gets a node of the other's kind. Each of the
// other's wires, which begin at `others`, gets a copier that feeds the same port of both of those.
spec fn copies(
  body: Diagram,
  copier: Kind,
  own: Int,
  other: Kind,
  others: Int,
  arity: Int,
) -> Bool {
  (first, second) = (body.peer_of(own), body.peer_of(own + 1))
  only_faces(body, arity + 2)
    and is_head(body, first, other)
    and is_head(body, second, other)
    and every port in others..others + arity {
      feeds(body, port, copier, first + port - others + 1, second + port - others + 1)
    }
}

// Whether a copier faces a port, and has its two auxiliary ports on these others.
spec fn feeds(body: Diagram, port: Int, copier: Kind, first: Int, second: Int) -> Bool {
  heir = body.peer_of(port)
  is_head(body, heir, copier)
    and body.peer_of(heir + 1) == first
    and body.peer_of(heir + 2) == second
}

// Whether a rule has the agent, which is on this side of it, do nothing but erase or copy the
// other.
spec fn sweeps_through(board: Board, rule: Rule, side: Int) -> Bool {
  (agent, other) = if side == 0 { (rule.left, rule.right) } else { (rule.right, rule.left) }
  agent_kind = board.kinds.get(agent) else return false
  other_kind = board.kinds.get(other) else return false
  (own_arity, arity) = (agent_kind.arity, other_kind.arity)
  (own, others) = if side == 0 { (0, own_arity) } else { (arity, 0) }
  (own_arity == 0 and erases(rule.body, agent, arity))
    or (own_arity == 2 and copies(rule.body, agent, own, other, others, arity))
}

// Whether the node on one side of a rule erases or copies the other. The left side is 0.
pub fn is_sweep(board: Board, rule: Rule, side: Size) -> Bool {
  claim if result { sweeps_through(board, rule, side) }

  (agent, other) = if side == 0 { (rule.left, rule.right) } else { (rule.right, rule.left) }
  if rule.body.loops > 0 { return false }

  // The outside connections are the left node's ports and then the right's.
  arity = board.kinds[other].arity
  own = if side == 0 { 0 } else { arity }
  others = if side == 0 { board.kinds[agent].arity } else { 0 }
  body = rule.body
  match board.kinds[agent].arity {
    0 => {
      body.node_count() == arity and body.peers[..arity].all(port => heads(body, port, agent))
    }
    2 => {
      (first, second) = (body.peers[own], body.peers[own + 1])
      if body.node_count() != arity + 2 { return false }
      if not heads(body, first, other) or not heads(body, second, other) { return false }
      for port in others..others + arity {
        invariant every done in others..port {
          feeds(body, done, agent, first + done - others + 1, second + done - others + 1)
        }

        (heir, slot) = (body.peers[port], port - others + 1)
        if not heads(body, heir, agent) { return false }
        if body.peers[heir + 1] != first + slot or body.peers[heir + 2] != second + slot {
          return false
        }
      }

      proof no_other_nodes(body, arity + 2)
      true
    }
    else => false
  }
}

fn heads(body: Diagram, port: Port, kind: Kind) -> Bool {
  claim if result { is_head(body, port, kind) and node_at(body, port) >= 0 }

  body.layout.node_headed_by(port) is some(node) and body.layout.kinds[node] == kind
}

// Returns the node whose main port this is, or -1.
spec fn node_at(body: Diagram, port: Int) -> Int {
  range_list(0, body.layout.kinds.size).find_where(node => body.layout.head_of(node) == port)
    else -1
}

// If as many outside connections lead to main ports as there are nodes, that's all of the nodes.
proof fn no_other_nodes(body: Diagram, count: Int) {
  claim if body.loops <= 0
      and count == body.layout.kinds.size
      and count <= body.peers.size
      and (every port in 0..count { node_at(body, body.peer_of(port)) >= 0 }) {
    only_faces(body, count)
  }

  if count == body.layout.kinds.size
      and count <= body.peers.size
      and (every port in 0..count { node_at(body, body.peer_of(port)) >= 0 }) {
    pigeonhole_in_range(range_list(0, count), port => node_at(body, body.peer_of(port)), 0, count)
  }
}

// A smaller tree is quicker to rewrite than to share.
const min_steps = 8

// An agent may read a box's whole census and still have to open it, and then do the same with the
// boxes inside. So a box around another needs some nodes of its own for each kind that it repeats,
// which keeps all those censuses to at most four entries a node.
fn is_worth_sharing(survey: Survey, census: Census) -> Bool {
  survey.steps >= min_steps and 4 * survey.steps + survey.entries >= 2 * census.nodes.size
}

pub type Sweeps {
  // The sweeps of the kinds that aren't rare, by the agent and then the other. Most lists are
  // empty.
  rules: List<List<u32?>>,

  patience: Patience,
  pub readonly uses: Sparse<i128>,  // By rule.
}

// Whether each entry is the rule for its two kinds, by which the first sweeps through the second.
spec fn lists_sweeps(board: Board, rules: [List<u32?>]) -> Bool {
  every agent, row in rules {
    every other, entry in row {
      if entry is some(at) {
        board.rules.get(at) is some(rule) and is_sweep_by(board, rule, agent, other)
      }
    }
  }
}

spec fn is_sweep_by(board: Board, rule: Rule, agent: Int, other: Int) -> Bool {
  opaque

  (rule.left == agent and rule.right == other and sweeps_through(board, rule, 0))
    or (rule.right == agent and rule.left == other and sweeps_through(board, rule, 1))
}

pub fn Sweeps.new(board: Board) -> Sweeps {
  claim lists_sweeps(board, result.rules)

  kinds = min(board.kinds.size, quick_kinds)
  var rules = List.filled(kinds, List<u32?>())
  for at, rule in board.rules {
    if max(rule.left, rule.right) >= quick_kinds { continue }
    for side, (agent, other) in [(rule.left, rule.right), (rule.right, rule.left)] {
      if not is_sweep(board, rule, side) { continue }
      rules[agent].grow_to(kinds, none)
      rules[agent][other] = u32(at)
    }
  }

  Sweeps { rules, patience: Patience(board), uses: Sparse(board.rules.size, i128(0)) }
}

// Forgets the net, and keeps what it knows of the rules.
pub fn Sweeps.reset(edit self) {
  @patience.reset()
  @uses.reset()
}

// Returns the rule by which an agent sweeps through a kind, if it does.
inline fn Sweeps.find_rule(self, board: Board, agent: Kind, other: Kind) -> u32? {
  claim if lists_sweeps(board, @rules) and result is some(at) {
    board.rules.get(at) is some(rule) and is_sweep_by(board, rule, agent, other)
  }

  if max(agent, other) >= quick_kinds { return find_rare_rule(board, agent, other) }
  try (try @rules.get(agent)).get(other)
}

fn find_rare_rule(board: Board, agent: Kind, other: Kind) -> u32? {
  claim if result is some(at) { is_sweep_by(board, board.rules[at], agent, other) }

  at = try board.find_rule(agent, other)
  rule = board.rules[at]
  for side, pair in [(rule.left, rule.right), (rule.right, rule.left)] {
    if pair == (agent, other) and is_sweep(board, rule, side) { return u32(at) }
  }

  none
}

// Shares the tree that an agent faces, if the agent can sweep all of it, and returns whether it
// did. The agent is then in a new pair with the box.
pub inline fn Sweeps.share(
  edit self,
  board: Board,
  edit heap: Heap,
  rewrites: Int,
  site: Site,
  root: Block,
  agent: Block,
) -> Bool fails Full {
  now = time_so_far(heap, rewrites)
  @patience.is_due(site, now) and @try_sharing(board, edit heap, now, site, root, agent)
}

fn Sweeps.try_sharing(
  edit self,
  board: Board,
  edit heap: Heap,
  now: Int,
  site: Site,
  root: Block,
  agent: Block,
) -> Bool fails Full {
  sweeper = heap.kind(agent)
  survey = sharing.survey(board, heap, root, kind => @find_rule(board, sweeper, kind) is not none)
  if survey.census is some(census) and is_worth_sharing(survey, census) {
    @patience.note_shared(site)
    heap.pairs.push(Pair { a: sharing.share(edit heap, root, census), b: agent })
    return true
  }

  @patience.note_unshared(site, now + survey.steps + survey.entries, survey.steps)
  false
}

spec fn Sweeps.rule_for(self, board: Board, agent: Kind, other: Kind) -> Int {
  if @find_rule(board, agent, other) is some(rule) { rule } else { -1 }
}

// How many of a tree's nodes an agent would rewrite by one rule.
spec fn Sweeps.rewrites(self, board: Board, agent: Kind, nodes: [(Kind, Int)], rule: Int) -> Int {
  nodes.sum(entry => if @rule_for(board, agent, entry.0) == rule { entry.1 } else { 0 })
}

// Sweeps through whichever of a pair is a shared tree, if one is, and returns whether it did.
pub fn Sweeps.sweep_pair(edit self, board: Board, edit heap: Heap, pair: Pair) -> Bool {
  (tree, agent) = if is_box(heap, pair.a) { (pair.a, pair.b) } else { (pair.b, pair.a) }
  is_box(heap, tree) and @sweep(board, edit heap, tree, agent)
}

// Has a node sweep through a shared tree, if it has a rule for that with each of the tree's kinds.
// Returns whether it did.
fn Sweeps.sweep(edit self, board: Board, edit heap: Heap, tree: Block, agent: Block) -> Bool {
  claim result or (identical(self, old self) and identical(heap, old heap))

  // Each of the tree's nodes is counted once, under the rule that would have rewritten it.
  claim if result {
    sweeper = (old heap).kind(agent)
    census = (old heap).censuses[tree].nodes
    (every entry in census { @rule_for(board, sweeper, entry.0) >= 0 })
      and every rule in 0..@uses.size() {
        @uses.item(rule)
          == (old @uses).item(rule) + (old self).rewrites(board, sweeper, census, rule)
      }
  }

  // An eraser gives up the tree's copy, and a copier hands out two.
  claim before sharing.release(_, _, erased) { erased == tree }
  claim before hand_out_copies(_, copied, copier) { copied == tree and copier == agent }
  claim if result {
    is_eraser = board.kinds[(old heap).kind(agent)].arity == 0
    sharing.release.calls.size == Int(is_eraser)
      and hand_out_copies.calls.size == Int(not is_eraser)
  }

  if is_box(heap, agent) { return false }
  kind = heap.kind(agent)
  nodes = heap.censuses[tree].nodes
  if nodes.any(((other, _)) => @find_rule(board, kind, other) is none) { return false }
  for done, (other, count) in nodes {
    invariant every rule in 0..@uses.size() {
      @uses.item(rule)
        == (old @uses).item(rule) + (old self).rewrites(board, kind, nodes[..done], rule)
    }

    if @find_rule(board, kind, other) is some(rule) { @uses.change(rule) += count }
  }

  if board.kinds[kind].arity == 0 {
    sharing.release(board, edit heap, tree)
    if not is_shared_leaf(kind, 0) { heap.free(agent, 1) }
  } else {
    hand_out_copies(edit heap, tree, agent)
  }

  true
}

// Replaces a copier that faces a box by a copy of that box on each of its two wires.
inline fn hand_out_copies(edit heap: Heap, tree: Block, copier: Block) {
  claim every net: Netlist {
    every first in 0..net.links.size {
      every second in 0..net.links.size {
        if net.is_in(old heap)
            and net.is_at(first, 2 * copier)
            and net.is_at(second, 2 * copier + 1)
            and tree < max_blocks
            and net.is_vacant(max_blocks + 2 * tree + 1) {
          net.moved(first, tree).moved(second, tree).is_in(heap)
            and link_in(heap, 2 * tree + 1) == link_in(old heap, 2 * tree + 1) + 1
        }
      }
    }
  }

  sharing.add_copies(edit heap, tree, 1)
  heap.plug(cell_of(copier, 1), tree)
  spec half_done = heap
  heap.plug(cell_of(copier, 2), tree)
  spec done = heap
  heap.free(copier, 1)

  prove every net: Netlist {
    every first in 0..net.links.size {
      every second in 0..net.links.size {
        if net.is_in(old heap)
            and net.is_at(first, 2 * copier)
            and net.is_at(second, 2 * copier + 1)
            and tree < max_blocks
            and net.is_vacant(max_blocks + 2 * tree + 1) {
          net.moved(first, tree).moved(second, tree).is_in(heap)
            and link_in(heap, 2 * tree + 1) == link_in(old heap, 2 * tree + 1) + 1
        }
      }
    }
  } by {
    prove net.moved(first, tree).is_in(half_done)
    netlist.vacant_cell_is_ignored(
      done,
      heap,
      net.moved(first, tree).moved(second, tree),
      2 * copier,
    )
  }
}
