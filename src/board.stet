// Everything that the input defines: the kinds of node, the rules and the net.
import ./diagram { Diagram, Kind }
import ./outline { Draft }

// `arity` counts the auxiliary ports, which are all but the main one.
pub data Declaration { name: Text, arity: Size }

// The body's outside connections are the left node's auxiliary ports, and then the right node's.
pub data Rule { left: Kind, right: Kind, body: Diagram }

pub data Net { outside_names: List<Text>, draft: Draft }

pub type Board {
  pub readonly kinds: List<Declaration> = [],
  pub readonly rules: List<Rule> = [],
  pub readonly net: Net? = none,
  kinds_by_name: Map<Text, Kind> = Map(),
  rules_by_pair: Map<(Kind, Kind), Size> = Map(),
}

pub fn Board.new() -> Board { Board {} }

pub fn Board.find_kind(self, name: Str) -> Kind? { try @kinds_by_name.get(name) }

pub fn Board.declare(edit self, name: Str, arity: Size) {
  require @find_kind(name) is none

  @kinds_by_name[name] = Kind(@kinds.size)
  @kinds.push(Declaration { name, arity })
}

// Returns the position of the rule for two kinds, in either order.
pub fn Board.find_rule(self, a: Kind, b: Kind) -> Size? {
  try @rules_by_pair.get((min(a, b), max(a, b)))
}

pub fn Board.add_rule(edit self, take rule: Rule) {
  require @find_rule(rule.left, rule.right) is none

  @rules_by_pair[(min(rule.left, rule.right), max(rule.left, rule.right))] = @rules.size
  @rules.push(rule)
}

pub fn Board.set_net(edit self, take net: Net) { @net = net }

pub fn Board.take_net(edit self) -> Net? { @net.take() }

pub fn Board.pair_name(self, a: Kind, b: Kind) -> Text { "{@kinds[a].name} >< {@kinds[b].name}" }
