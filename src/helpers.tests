import ./board { Board }
import ./diagram { Diagram }
import ./parser

// Kinds with blocks of each of three sizes, for tests that don't declare their own.
pub const kinds =
  "node Z, E, S(n), T(n), P(a, b), Q(a, b), W(a, b, c), V(a, b, c, d, e), X(a, b, c, d, e, f)\n"

pub fn parse(text: Str) -> Board {
  var board = Board()
  parser.read(edit board, text)
  board
}

pub fn parse_net(text: Str) -> Diagram {
  net = parse(kinds + text).net else panic("the test has no net")
  net.diagram
}
