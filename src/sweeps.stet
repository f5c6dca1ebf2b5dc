// Shortcuts through closed trees. Some nodes sweep through a tree, rewriting each of its nodes
// once: an eraser leaves nothing, and a copier leaves two copies. So a sweep of a shared tree only
// has to change the number of copies, and count the rewrites from the tree's census.
//
// Erasers and copiers are known by the shape of their rules.
import ./blocks { Block, cell_of, rare }
import ./board { Board, Rule }
import ./diagram { Diagram, Kind, Port }
import ./heap { Full, Heap, Pair }
import ./sharing { Census, is_box }

// Whether the node on one side of a rule erases or copies the other. The left side is 0.
pub fn is_sweep(board: Board, rule: Rule, side: Size) -> Bool {
  (agent, other) = if side == 0 { (rule.left, rule.right) } else { (rule.right, rule.left) }
  if max(agent, other) >= rare or rule.body.loops > 0 { return false }

  // The outside connections are the left node's ports and then the right's.
  arity = board.kinds[other].arity
  own = if side == 0 { 0 } else { arity }
  others = if side == 0 { board.kinds[agent].arity } else { 0 }
  body = rule.body
  match board.kinds[agent].arity {
    0 => {
      body.node_count() == arity
        and body.peers[others..others + arity].all(port => heads(body, port, agent))
    }
    2 => {
      (first, second) = (body.peers[own], body.peers[own + 1])
      if body.node_count() != arity + 2 { return false }
      if not heads(body, first, other) or not heads(body, second, other) { return false }
      for slot in 1..=arity {
        heir = body.peers[others + slot - 1]
        if not heads(body, heir, agent) { return false }
        if body.peers[heir + 1] != first + slot or body.peers[heir + 2] != second + slot {
          return false
        }
      }

      true
    }
    else => false
  }
}

// Whether a port is the main port of a node of this kind.
fn heads(body: Diagram, port: Port, kind: Kind) -> Bool {
  body.layout.node_headed_by(port) is some(node) and body.layout.kinds[node] == kind
}

// A smaller tree is quicker to rewrite than to share.
const min_steps = 8

// Surveys that fail are paid for by leaving the next pairs alone. Otherwise a long list with an
// open end would be surveyed again at each of its nodes.
data Patience { failures: Int = 0, pairs_to_skip: Int = 0 }

pub type Sweeps {
  rules: List<List<u32?>>,        // By the agent's kind and then the other's. Most lists are empty.
  patience: List<Patience>,       // By site.
  pub readonly uses: List<i128>,  // By rule.
}

pub fn Sweeps.new(board: Board) -> Sweeps {
  kinds = min(board.kinds.size, rare)
  var rules = List.filled(kinds, List<u32?>())
  for at, rule in board.rules {
    for side, (agent, other) in [(rule.left, rule.right), (rule.right, rule.left)] {
      if not is_sweep(board, rule, side) { continue }
      rules[agent].grow_to(kinds, none)
      rules[agent][other] = u32(at)
    }
  }

  Sweeps {
    rules,
    patience: List.filled(2 * board.rules.size, Patience {}),
    uses: List.filled(board.rules.size, i128(0)),
  }
}

// Shares the tree that an agent faces, if the agent can sweep all of it, and returns whether it
// did. The agent is then in a new pair with the box.
pub inline fn Sweeps.share(
  edit self,
  board: Board,
  edit heap: Heap,
  site: u32,
  root: Block,
  agent: Block,
) -> Bool fails Full {
  if @patience[site].pairs_to_skip == 0 { return @try_sharing(board, edit heap, site, root, agent) }
  @patience[site].pairs_to_skip -= 1
  false
}

fn Sweeps.try_sharing(
  edit self,
  board: Board,
  edit heap: Heap,
  site: u32,
  root: Block,
  agent: Block,
) -> Bool fails Full {
  rules = @rules[heap.kind(agent)]
  survey = sharing.survey(board, heap, root, kind => rules[kind] is not none)
  edit patience = @patience[site]
  if survey.steps >= min_steps and survey.census is some(census) {
    patience.failures = 0
    heap.pairs.push(Pair { a: sharing.share(edit heap, root, census), b: agent })
    return true
  }

  patience.failures += 1
  patience.pairs_to_skip = survey.steps + patience.failures
  false
}

// Has a node sweep through a shared tree, if it has a rule for that with each of the tree's kinds.
// Returns whether it did.
pub fn Sweeps.sweep(edit self, board: Board, edit heap: Heap, tree: Block, agent: Block) -> Bool {
  kind = heap.tags[agent]
  if kind >= rare or @rules[kind].is_empty() { return false }
  nodes = heap.censuses[tree].nodes
  if nodes.any(((other, _)) => @rules[kind][other] is none) { return false }
  for (other, count) in nodes {
    if @rules[kind][other] is some(rule) { @uses[rule] += count }
  }

  if board.kinds[kind].arity == 0 {
    sharing.release(board, edit heap, tree)
  } else {
    sharing.add_copies(edit heap, tree, 1)
    heap.plug(cell_of(agent, 1), tree)
    heap.plug(cell_of(agent, 2), tree)
    heap.free(agent, 1)
  }

  true
}
