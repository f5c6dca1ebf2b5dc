// Reads declarations, diagrams, rules, equations and a net onto a board. README.md has the
// notation.
import ./board { Board, Definition, Equation, Net, Rule, Symbol }
import ./body { Body, InOutline, Store }
import ./canonical
import ./canvas
import ./diagram { Kind, TooLarge }
import ./draft { Draft }
import ./drafter { Drafter }
import ./input { Input, ParseError, Position, error_at }
import ./outline { Outline, TooManyLoops }
import ./sketch { End, Miswired, Wires }
import ./wildcard { Wildcard }

const too_many_ports = "this diagram has more than 2^32 - 1 ports"

const keywords: List<Text> = ["node", "diagram", "rule", "equation", "net"]

data Name { text: Text, at: Position }

// Adds one file to the board. It can use the kinds and diagrams that earlier files declared. It
// stops at the first mistake, and leaves the rest unread.
pub fn read<S: Iterator of List<u8>>(edit board: Board, take chunks: S) {
  var input = Input(chunks)
  while input.skip_to_token() is not none {
    keyword = read_name(edit input, start => keywords.any(word => word.starts_with(start)))
    match keyword.text {
      "node" => read_declarations(edit input, edit board)
      "diagram" => read_definition(edit input, edit board)
      "rule" => read_rule(edit input, edit board, keyword.at)
      "equation" => read_equation(edit input, edit board)
      "net" => read_net(edit input, edit board, keyword.at)
      else => fail error_at(keyword.at, "expected node, diagram, rule, equation or net")
    } catch failure {
      match failure {
        TooLarge(_) => fail input.error(too_many_ports)
        TooManyLoops(_) => fail input.error("this diagram has more than 2^32 - 1 closed wires")
        else => fail failure
      }
    }
  }
}

fn read_name<S: Iterator of List<u8>>(edit input: Input<S>, is_promising: fn(Str) -> Bool) -> Name {
  input.read_name(is_promising)
  text = copy input.name()
  Name { text, at: input.position_of_name() }
}

fn is_wire(name: Str) -> Bool { name.get(0) is some('a'..='z') }

fn is_kind(name: Str) -> Bool { name.get(0) is some('A'..='Z' | 128..=255) }

fn read_wire_name<S: Iterator of List<u8>>(edit input: Input<S>) -> Name {
  name = read_name(edit input, is_wire)
  if not is_wire(name.text) {
    fail error_at(name.at, "expected a wire's name, which begins with a letter from a to z")
  }

  name
}

// Reads the name of a new node or diagram.
fn read_new_name<S: Iterator of List<u8>>(edit input: Input<S>, board: Board) -> Text {
  name = read_name(edit input, is_kind)
  if not is_kind(name.text) {
    fail error_at(name.at, "expected a node's name, such as Add or δ")
  }

  if board.find_symbol(name.text) is not none {
    fail error_at(name.at, "{name.text} is already declared")
  }

  name.text
}

// Reads a list such as `(x, y)`, which may be left out if it's empty.
fn read_wire_names<S: Iterator of List<u8>>(edit input: Input<S>) -> List<Name> {
  var names = List<Name>()
  if not input.eat_token("(") or input.eat_token(")") { return names }
  loop {
    names.push(read_wire_name(edit input))
    if not input.eat_token(",") { break }
  }

  input.expect_token(")")
  names
}

// node Z, S(n)
fn read_declarations<S: Iterator of List<u8>>(edit input: Input<S>, edit board: Board) {
  loop {
    name = read_new_name(edit input, board)
    board.declare(name, read_wire_names(edit input).size)
    if not input.eat_token(",") { break }
  }
}

// diagram x ~ Double(r) { … }
fn read_definition<S: Iterator of List<u8>>(edit input: Input<S>, edit board: Board) {
  var outside: List<Name> = [read_wire_name(edit input)]
  input.expect_token("~")
  name = read_new_name(edit input, board)
  outside.append(read_wire_names(edit input))

  // The name is only declared after the body, so a diagram can't use itself.
  var outline = read_outline(edit input, board, outside, none)
  outline.merge_chain(board)
  board.define(Definition { name, arity: outside.size - 1, outline })
}

fn kind_named(board: Board, name: Name) -> Kind {
  if not is_kind(name.text) { fail error_at(name.at, "expected a node") }
  symbol = board.find_symbol(name.text) else fail error_at(name.at, "{name.text} isn't declared")
  :node(kind) =
    symbol else fail error_at(name.at, "{name.text} is a diagram, and can't have a rule")
  kind
}

fn describe_arity(board: Board, symbol: Symbol) -> Text {
  arity = board.arity(symbol)
  ports = arity.with_noun("auxiliary port", "auxiliary ports")
  match symbol {
    :node(kind) => "{board.kinds[kind].name} has {ports}"
    :wildcard(_) => "_ has {ports}"
    :diagram(at) => "{board.definitions[at].name} takes {arity.with_noun("argument", "arguments")}"
  }
}

// One side of a rule's pair.
type Pattern = node(Kind) | wildcard(arity: u32)

// Reads one side of a rule's pair, and adds the names of its ports to `outside`.
fn read_pattern<S: Iterator of List<u8>>(
  edit input: Input<S>,
  board: Board,
  edit outside: List<Name>,
) -> Pattern {
  name = read_name(edit input, start => is_kind(start) or start == "_")
  if name.text == "_" {
    ports = read_wire_names(edit input)
    arity = u32.of(ports.size) else fail TooLarge {}
    outside.append(ports)
    return :wildcard(arity)
  }

  kind = kind_named(board, name)
  ports = read_wire_names(edit input)
  if ports.size != board.kinds[kind].arity {
    fail error_at(name.at, describe_arity(board, :node(kind)))
  }

  outside.append(ports)
  :node(kind)
}

// rule S(x) >< Add(sum, y) { … }
fn read_rule<S: Iterator of List<u8>>(edit input: Input<S>, edit board: Board, at: Position) {
  var outside = List<Name>()
  left = read_pattern(edit input, board, edit outside)
  input.expect_token("><")
  right = read_pattern(edit input, board, edit outside)
  match (left, right) {
    (:node(a), :node(b)) => read_own_rule(edit input, edit board, at, outside, a, b)
    (:wildcard(arity), :node(named)) | (:node(named), :wildcard(arity)) => {
      if board.wildcards.has((named, arity)) {
        ports = Int(arity).with_noun("auxiliary port", "auxiliary ports")
        fail error_at(at, "{board.kinds[named].name} already has a rule for _ with {ports}")
      }

      body = read_outline(edit input, board, outside, :wildcard(arity))
      board.add_wildcard(Wildcard {
        named,
        arity,
        is_on_left: left is :wildcard(_),
        body,
        rules_before: board.rules.size,
      })
    }
    (:wildcard(_), :wildcard(_)) => fail error_at(at, "only one node of a rule's pair can be _")
  }
}

// Reads the body of a rule whose pair has no `_`.
fn read_own_rule<S: Iterator of List<u8>>(
  edit input: Input<S>,
  edit board: Board,
  at: Position,
  outside: [Name],
  left: Kind,
  right: Kind,
) {
  if board.find_rule(left, right) is not none {
    fail error_at(at, "{board.pair_name(left, right)} already has a rule")
  }

  body = canvas.to_diagram(board, read_outline(edit input, board, outside, none))

  // Nothing says which of two nodes of one kind is on the left, so the result mustn't depend on it.
  if left == right and not canonical.is_symmetric(body) {
    message = "the rule for {board.pair_name(left, right)} changes when its two nodes are swapped"
    fail error_at(at, message)
  }

  board.add_rule(Rule { left, right, body })
}

// net(answer) { … }
fn read_net<S: Iterator of List<u8>>(edit input: Input<S>, edit board: Board, at: Position) {
  if board.net is not none { fail error_at(at, "there can only be one net") }
  outside = read_wire_names(edit input)
  draft = read_draft(edit input, board, outside)
  board.set_net(Net { outside_names: outside.map(name => name.text), draft })
}

// equation twice(r) { … } = { … }
fn read_equation<S: Iterator of List<u8>>(edit input: Input<S>, edit board: Board) {
  name = read_name(edit input, is_wire)
  if not is_wire(name.text) {
    fail error_at(name.at, "expected an equation's name, which begins with a letter from a to z")
  }

  if board.equations.has(name.text) {
    fail error_at(name.at, "two equations are named {name.text}")
  }

  outside = read_wire_names(edit input)
  left = read_draft(edit input, board, outside)
  input.expect_token("=")
  right = read_draft(edit input, board, outside)
  board.add_equation(name.text, Equation {
    outside_names: outside.map(wire => wire.text),
    left,
    right,
  })
}

// Reads the body of a net, or one side of an equation.
fn read_draft<S: Iterator of List<u8>>(
  edit input: Input<S>,
  board: Board,
  outside: [Name],
) -> Draft {
  var drafter = Drafter(outside.size)
  (body, wires) = read_body(edit input, board, edit drafter, outside, none)
  drafter.finish(board, body, wires)
}

// Reads the body of a rule or a diagram.
fn read_outline<S: Iterator of List<u8>>(
  edit input: Input<S>,
  board: Board,
  outside: [Name],
  wildcard: Symbol?,
) -> Outline {
  var store = InOutline {}
  (body, wires) = read_body(edit input, board, edit store, outside, wildcard)
  body.finish(board, wires)
}

// { a ~ b, c ~ d }
//
// It can only use `_` if there's a symbol for that.
fn read_body<S: Iterator of List<u8>, T: Store + Owned>(
  edit input: Input<S>,
  board: Board,
  edit store: T,
  outside: [Name],
  wildcard: Symbol?,
) -> (Body, Wires) {
  var seen = Set<Text>()
  for name in outside {
    if seen.has(name.text) {
      fail error_at(name.at, "two outside connections are named {name.text}")
    }

    seen.add(name.text)
  }

  var body = Body(seen.keys(), outside.map(name => name.at), wildcard)
  input.expect_token("\{")
  while not input.eat_token("}") {
    left = read_term(edit input, board, edit store, edit body)
    input.expect_token("~")
    right = read_term(edit input, board, edit store, edit body)
    body.sketch.connect(left, right)
    _ = input.eat_token(",")
  }

  wires = body.sketch.finish() catch wire {
    name = body.sketch.mentions[wire.mention]
    message = describe_miswired(wire, name, wire.mention < outside.size)
    fail error_at(body.positions[wire.mention], message)
  }

  (body, wires)
}

fn describe_miswired(wire: Miswired, name: Str, is_outside: Bool) -> Text {
  if not is_outside {
    "the wire {name} has {wire.ends.with_noun("end", "ends")}, and needs exactly 2"
  } else if wire.ends == 1 {
    "the outside connection {name} is lost: it has to be used exactly once"
  } else {
    "the outside connection {name} is repeated: it has to be used exactly once"
  }
}

// Reads a wire, or a node or a use with a term for each argument. It doesn't recurse, since a list
// of a million items is nested a million deep.
fn read_term<S: Iterator of List<u8>, T: Store + Owned>(
  edit input: Input<S>,
  board: Board,
  edit store: T,
  edit body: Body,
) -> End {
  loop {
    input.read_name(start => {
      is_wire(start) or is_kind(start) or (start == "_" and body.wildcard is not none)
    })

    if is_wire(input.name()) {
      at = input.position_of_name()
      body.add_wire(input.name(), at)
    } else if read_node(edit input, board, edit store, edit body) {
      continue
    }

    if not find_next_hole(edit input, board, edit store, edit body) { return body.finish_term() }
  }
}

// Reads from a node's or a diagram's name up to its `(`. Returns whether it has ports to fill.
inline fn read_node<S: Iterator of List<u8>, T: Store + Owned>(
  edit input: Input<S>,
  board: Board,
  edit store: T,
  edit body: Body,
) -> Bool {
  symbol = board.find_symbol(input.name()) else expect_wildcard(edit input, body)
  arity = board.arity(symbol)
  var copies: Size = 1
  if input.eat_token("^") {
    if arity != 1 {
      fail error_at(input.position_of_name(), "{describe_arity(board, symbol)}, and ^ needs 1")
    }

    copies = read_power(edit input)
    if symbol is not :diagram(_) and copies > body.spare_ports() / 2 { fail TooLarge {} }
  }

  has_ports = input.eat_token("(") and not input.eat_token(")")
  if has_ports != (arity > 0) {
    fail error_at(input.position_of_name(), describe_arity(board, symbol))
  }

  body.add(board, edit store, symbol, arity, copies) catch TooLarge(failure) {
    if symbol is not :diagram(_) { fail failure }
    fail error_at(input.position_of_name(), too_many_ports)
  }

  has_ports
}

// A name that isn't a wire's and isn't declared has to be `_`, in a body that can use that.
fn expect_wildcard<S: Iterator of List<u8>>(edit input: Input<S>, body: Body) -> Symbol {
  name = copy input.name()
  if name == "_" and body.wildcard is some(symbol) { return symbol }
  message = if is_kind(name) { "{name} isn't declared" } else { "expected a wire or a node" }
  fail error_at(input.position_of_name(), message)
}

// The powers from this one on all come to the same thing. They're too large if there's a port or a
// closed wire to repeat, and otherwise they're one wire.
const huge_power = 1 << 32

fn read_power<S: Iterator of List<u8>>(edit input: Input<S>) -> Size {
  digits = input.read_digits()
  if digits.is_empty() { fail input.error("expected a number") }
  if digits.to_int() is some(power) and power < huge_power { power } else { huge_power }
}

// Closes the nodes that are complete. Returns false if that ends the term.
inline fn find_next_hole<S: Iterator of List<u8>, T: Store + Owned>(
  edit input: Input<S>,
  board: Board,
  edit store: T,
  edit body: Body,
) -> Bool {
  loop {
    open = copy body.open.last() else return false
    match open {
      :closers(symbol, count) => body.close(expect_repeated(edit input, board, symbol, ')', count))
      :ports(symbol, _, _) => {
        _ = expect_repeated(edit input, board, symbol, ',', 1)
        body.next_port()
        if symbol is :node(kind) and board.kinds[kind].arity == 2 {
          input.at = store.read_list(board, edit body, input.piece, input.piece_offset, input.at)
        }

        return true
      }
    }
  }
}

// Reads a token that an open node needs, up to `most` times, and returns how many it read.
inline fn expect_repeated<S: Iterator of List<u8>>(
  edit input: Input<S>,
  board: Board,
  symbol: Symbol,
  token: u8,
  most: Int,
) -> Int {
  count = input.eat_repeated(token, most)
  if count == 0 {
    fail input.error("expected \"{Char(token)}\", since {describe_arity(board, symbol)}")
  }

  count
}
