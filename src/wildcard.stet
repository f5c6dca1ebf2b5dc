// A rule that has `_` for one node of its pair. It stands for an ordinary rule for each kind that
// it fits. The board puts those in its place once all the input has been read, so the machine never
// sees a `_`.
import ./board { Board, Rule }
import ./canonical
import ./canvas
import ./diagram { Kind }
import ./outline { Outline }

// `named` is the pair's other kind, and `arity` counts the auxiliary ports on the `_`.
pub data Wildcard {
  named: Kind,
  arity: Size,
  is_on_left: Bool,  // Whether the `_` is.
  body: Outline,
  rules_before: Size,  // How many rules with no `_` come before it in the input.
}

// Returns the rule that has this kind in the place of `_`. If that's the named kind, there's only a
// rule if it treats its two nodes alike, or else a net's result could depend on the order.
pub fn Wildcard.fit(self, board: Board, kind: Kind) -> Rule? {
  require board.kinds[kind].arity == @arity
  claim if result is some(rule) { rule.left != rule.right or canonical.is_symmetric(rule.body) }
  claim result is not none or kind == @named

  body = canvas.to_diagram(board, @body.fill_wildcards(kind)) catch _ {
    panic("the body's ports have been counted")
  }

  if kind == @named and not canonical.is_symmetric(body) { return none }
  (left, right) = if @is_on_left { (kind, @named) } else { (@named, kind) }
  Rule { left, right, body }
}
