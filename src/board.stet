// Everything that the input defines: the kinds of node, named diagrams, rules, equations and the
// net.
import ./diagram { Diagram, Kind }
import ./draft { Draft }
import ./outline { Outline }
import ./wildcard { Wildcard }

// `arity` counts the auxiliary ports, which are all but the main one.
pub data Declaration { name: Text, arity: Size }

// A named diagram. The outline's outside connections are the one that a use stands for, and then
// `arity` more for its arguments. It only uses the definitions that come before it.
pub data Definition { name: Text, arity: Size, outline: Outline }

// What a name such as `Add` stands for. Diagrams aren't numbered among the kinds, since only the
// first kinds are quick. `_` is only a symbol in a rule that has it in its pair.
pub type Symbol = node(Kind) | diagram(definition: u32) | wildcard(arity: u32)

// The body's outside connections are the left node's auxiliary ports, and then the right node's.
pub data Rule { left: Kind, right: Kind, body: Diagram }

pub data Net { outside_names: List<Text>, draft: Draft }

pub data Equation { outside_names: List<Text>, left: Draft, right: Draft }

pub type Board {
  pub readonly kinds: List<Declaration> = [],
  pub readonly definitions: List<Definition> = [],
  pub readonly rules: List<Rule> = [],
  pub readonly net: Net? = none,
  pub readonly equations: Map<Text, Equation> = Map(),  // By name, in the order of the input.

  // The rules with `_` that have yet to be expanded, by their named kind and the arity of their
  // `_`, in the order of the input.
  pub readonly wildcards: Map<(Kind, Size), Wildcard> = Map(),

  symbols: Map<Text, Symbol> = Map(),
  rules_by_pair: Map<(Kind, Kind), Size> = Map(),
}

pub fn Board.new() -> Board { Board {} }

pub fn Board.find_symbol(self, name: Str) -> Symbol? { try @symbols.get(name) }

pub fn Board.declare(edit self, name: Str, arity: Size) {
  require @find_symbol(name) is none

  @symbols[name] = :node(Kind(@kinds.size))
  @kinds.push(Declaration { name, arity })
}

pub fn Board.define(edit self, take definition: Definition) {
  require @find_symbol(definition.name) is none

  @symbols[definition.name] = :diagram(u32(@definitions.size))
  @definitions.push(definition)
}

// Returns how many terms go in the parentheses after a name.
pub inline fn Board.arity(self, symbol: Symbol) -> Size {
  match symbol {
    :node(kind) => @kinds[kind].arity
    :diagram(definition) => @definitions[definition].arity
    :wildcard(arity) => arity
  }
}

fn pair_key(a: Kind, b: Kind) -> (Kind, Kind) { (min(a, b), max(a, b)) }

// Returns the position of the rule for two kinds, in either order.
pub fn Board.find_rule(self, a: Kind, b: Kind) -> Size? { try @rules_by_pair.get(pair_key(a, b)) }

// Whether this is the rule that's found for its pair, whichever way round they meet.
spec fn Board.applies(self, rule: Rule) -> Bool {
  @find_rule(rule.left, rule.right) is some(at)
    and @find_rule(rule.right, rule.left) == at
    and @rules.get(at) is some(found)
    and identical(found, rule)
}

pub fn Board.add_rule(edit self, take rule: Rule) {
  require @find_rule(rule.left, rule.right) is none
  claim @applies(old rule)
  claim every other in old @rules {
    if (old self).applies(other) { @applies(other) }
  }

  @rules_by_pair[pair_key(rule.left, rule.right)] = @rules.size
  @rules.push(rule)
}

pub fn Board.add_wildcard(edit self, take wildcard: Wildcard) {
  require not @wildcards.has((wildcard.named, wildcard.arity))

  key = (wildcard.named, wildcard.arity)
  @wildcards[key] = wildcard
}

// Replaces each rule with `_` by a rule for each kind that it applies to. This has to wait for the
// end of the input, which can still bring more kinds, or a pair's own rule.
pub fn Board.expand_wildcards(edit self) {
  claim @wildcards.is_empty()

  // A pair's own rule always wins, and no other is even made for that pair.
  claim every rule in old @rules {
    if (old self).applies(rule) { @applies(rule) }
  }

  claim before Wildcard.fit(general, _, kind) { (old self).find_rule(kind, general.named) is none }

  if @wildcards.is_empty() { return }
  wildcards = replace(edit @wildcards, Map())
  own_rules = replace(edit @rules, [])
  own_pairs = replace(edit @rules_by_pair, Map())
  kinds_by_arity = List.filled_by(@kinds.size, at => Kind(at)).group_by(kind => @kinds[kind].arity)
  var done: Size = 0
  for _, wildcard in wildcards {
    for rule in own_rules[done..wildcard.rules_before] { @add_rule(rule) }
    done = wildcard.rules_before
    kinds = kinds_by_arity.get(wildcard.arity) else continue
    for kind in kinds {
      // The pair may have its own rule, or one from an earlier rule with `_`.
      if own_pairs.has(pair_key(kind, wildcard.named)) { continue }
      if @find_rule(kind, wildcard.named) is not none { continue }
      if wildcard.fit(self, kind) is some(rule) { @add_rule(rule) }
    }
  }

  for rule in own_rules[done..] { @add_rule(rule) }
}

// `numbers` has each kind's new number. See renumbering.stet.
pub fn Board.renumber_kinds(edit self, numbers: [Kind]) {
  require @wildcards.is_empty() and @net is none and @equations.is_empty()

  for edit definition in @definitions { definition.outline.renumber_kinds(numbers) }
  for kind, declaration in copy @kinds {
    @symbols[declaration.name] = :node(numbers[kind])
    @kinds[numbers[kind]] = declaration
  }

  @rules_by_pair.clear()
  for at, edit rule in @rules {
    (rule.left, rule.right) = (numbers[rule.left], numbers[rule.right])
    rule.body.renumber_kinds(numbers)
    @rules_by_pair[pair_key(rule.left, rule.right)] = at
  }
}

pub fn Board.set_net(edit self, take net: Net) { @net = net }

pub fn Board.take_net(edit self) -> Net? { @net.take() }

pub fn Board.add_equation(edit self, name: Str, take equation: Equation) {
  require not @equations.has(name)

  @equations[name] = equation
}

pub fn Board.take_equations(edit self) -> Map<Text, Equation> { replace(edit @equations, Map()) }

pub fn Board.pair_name(self, a: Kind, b: Kind) -> Text { "{@kinds[a].name} >< {@kinds[b].name}" }
