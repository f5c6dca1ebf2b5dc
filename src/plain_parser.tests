// The parser as it was before it was tuned, for tests to compare with. It reads a whole file, and
// writes out each use of a diagram as it comes to it.
import scan { ParseError, Scanner }
import ./board { Board, Rule }
import ./canonical
import ./diagram { Diagram, Kind, Layout, Node, Port, TooLarge }
import ./sketch { End, Miswired, Sketch }

const name_bytes = ascii_set_where(c => c is 'a'..='z' | 'A'..='Z' | '0'..='9' | '_' | '\'')
const digits = ascii_set("0123456789")

// A name, and its offset in the input.
data Name { text: Str, at: Size }

pub data PlainNet { outside_names: List<Text>, diagram: Diagram }

// Stands for `_`, until a kind is put in its place.
const blank = Kind.max_value()

// A rule as it was written. `blank_arity` counts the ports on its `_`, if it has one.
pub data Written { rule: Rule, blank_arity: Size? }

// The board only has the kinds and the rules with no `_`.
pub data PlainBoard {
  board: Board = Board(),
  diagrams: Map<Text, Diagram> = Map(),
  equations: Map<Text, List<PlainNet>> = Map(),
  net: PlainNet? = none,
  written: List<Written> = [],
}

// Returns the board that typing out each rule with `_` would give.
pub fn PlainBoard.typed_out(self) -> Board {
  var board = Board()
  for kind in @board.kinds { board.declare(kind.name, kind.arity) }
  for at, written in @written {
    if written.blank_arity is none {
      board.add_rule(written.rule)
      continue
    }

    for kind in 0..Kind(board.kinds.size) {
      if written.blank_arity != board.kinds[kind].arity { continue }
      rule = with_kind(written.rule, kind)
      if @board.find_rule(rule.left, rule.right) is not none { continue }
      if @written.find_where(other => @fits(other, rule.left, rule.right)) != at { continue }
      if rule.left != rule.right or canonical.is_symmetric(rule.body) { board.add_rule(rule) }
    }
  }

  board
}

// Whether a rule has a `_`, and fits a pair either way round.
fn PlainBoard.fits(self, written: Written, a: Kind, b: Kind) -> Bool {
  [(a, b), (b, a)].any(((named, other)) => {
    written.names(named) and written.blank_arity == @board.kinds[other].arity
  })
}

fn Written.names(self, kind: Kind) -> Bool { @rule.left == kind or @rule.right == kind }

fn with_kind(rule: Rule, kind: Kind) -> Rule {
  layout = rule.body.layout
  var filled = Layout(layout.outside)
  for node, found in layout.kinds {
    _ = filled.add(if found == blank { kind } else { found }, layout.arity(Node(node)))
  }

  Rule {
    left: if rule.left == blank { kind } else { rule.left },
    right: if rule.right == blank { kind } else { rule.right },
    body: Diagram(filled, rule.body.peers, rule.body.loops),
  }
}

// Adds one file to the board. It can use the kinds that earlier files declared.
pub fn read(edit plain: PlainBoard, bytes: [u8]) fails ParseError {
  // Bytes that aren't UTF-8 become U+FFFD, which only a comment can hold.
  text = bytes.utf8_lossy()
  var input = scan.new(text.trim_prefix("\u{feff}"), scan.Comments { line: "#" })
  while input.skip_to_token() is not none {
    keyword = read_name(edit input)
    match keyword.text {
      "node" => read_declarations(edit input, edit plain)
      "diagram" => read_diagram(edit input, edit plain)
      "rule" => read_rule(edit input, edit plain, keyword.at)
      "equation" => read_equation(edit input, edit plain)
      "net" => read_net(edit input, edit plain, keyword.at)
      else => fail input.error_at(keyword.at, "expected node, diagram, rule, equation or net")
    } catch TooLarge(_) {
      fail input.error("this diagram has more than 2^32 - 1 ports")
    }
  }
}

fn is_name_char(c: Char) -> Bool {
  if Int(c) < 128 { return name_bytes.has(u8(Int(c))) }
  not (c.is_space() or c.is_unsafe_to_print() or c == '\u{fffd}')
}

// The name is empty if there's none here.
fn read_name(edit input: Scanner) -> Name {
  _ = input.skip_to_token()
  at = input.offset()
  Name { text: input.eat_chars_while(is_name_char), at }
}

fn Name.is_wire(self) -> Bool { @text.get(0) is some('a'..='z') }

fn Name.is_kind(self) -> Bool { @text.get(0) is some('A'..='Z' | 128..=255) }

fn read_wire_name(edit input: Scanner) -> Name {
  name = read_name(edit input)
  if not name.is_wire() {
    fail input.error_at(name.at, "expected a wire's name, which begins with a letter from a to z")
  }

  name
}

fn read_new_name(edit input: Scanner, plain: PlainBoard) -> Text {
  name = read_name(edit input)
  if not name.is_kind() {
    fail input.error_at(name.at, "expected a node's name, such as Add or δ")
  }

  if plain.board.find_symbol(name.text) is not none or plain.diagrams.has(name.text) {
    fail input.error_at(name.at, "{name.text} is already declared")
  }

  name.text
}

// Reads a list such as `(x, y)`, which may be left out if it's empty.
fn read_wire_names(edit input: Scanner) -> List<Name> {
  var names = List<Name>()
  if not input.eat_token("(") or input.eat_token(")") { return names }
  loop {
    names.push(read_wire_name(edit input))
    if not input.eat_token(",") { break }
  }

  input.expect_token(")")
  names
}

// node Z, S(n)
fn read_declarations(edit input: Scanner, edit plain: PlainBoard) {
  loop {
    name = read_new_name(edit input, plain)
    plain.board.declare(name, read_wire_names(edit input).size)
    if not input.eat_token(",") { break }
  }
}

// diagram x ~ Double(r) { … }
fn read_diagram(edit input: Scanner, edit plain: PlainBoard) {
  var outside: List<Name> = [read_wire_name(edit input)]
  input.expect_token("~")
  name = read_new_name(edit input, plain)
  outside.append(read_wire_names(edit input))
  plain.diagrams[name] = read_body(edit input, plain, outside)
}

fn kind_named(input: Scanner, board: Board, name: Name) -> Kind {
  if not name.is_kind() { fail input.error_at(name.at, "expected a node") }
  some(:node(kind)) =
    board.find_symbol(name.text) else fail input.error_at(name.at, "{name.text} isn't declared")
  kind
}

fn describe_arity(board: Board, kind: Kind) -> Text {
  declaration = board.kinds[kind]
  "{declaration.name} has {declaration.arity.with_noun("auxiliary port", "auxiliary ports")}"
}

// Reads one side of a rule's pair, and adds the names of its ports to `outside`.
fn read_pattern(edit input: Scanner, plain: PlainBoard, edit outside: List<Name>) -> Kind {
  board = plain.board
  name = read_name(edit input)
  if name.text == "_" {
    outside.append(read_wire_names(edit input))
    return blank
  }

  if plain.diagrams.has(name.text) {
    fail input.error_at(name.at, "{name.text} is a diagram, and can't have a rule")
  }

  kind = kind_named(input, board, name)
  ports = read_wire_names(edit input)
  if ports.size != board.kinds[kind].arity {
    fail input.error_at(name.at, describe_arity(board, kind))
  }

  outside.append(ports)
  kind
}

// rule S(x) >< Add(sum, y) { … }
fn read_rule(edit input: Scanner, edit plain: PlainBoard, at: Size) {
  var outside = List<Name>()
  left = read_pattern(edit input, plain, edit outside)
  input.expect_token("><")
  right = read_pattern(edit input, plain, edit outside)
  board = plain.board
  if left == blank and right == blank {
    fail input.error_at(at, "only one node of a rule's pair can be _")
  }

  if left == blank or right == blank {
    named = min(left, right)
    arity = outside.size - board.kinds[named].arity
    if plain.written.any(other => other.names(named) and other.blank_arity == arity) {
      ports = arity.with_noun("auxiliary port", "auxiliary ports")
      fail input.error_at(at, "{board.kinds[named].name} already has a rule for _ with {ports}")
    }

    rule = Rule { left, right, body: read_body(edit input, plain, outside, arity) }
    return plain.written.push(Written { rule, blank_arity: arity })
  }

  if board.find_rule(left, right) is not none {
    fail input.error_at(at, "{board.pair_name(left, right)} already has a rule")
  }

  body = read_body(edit input, plain, outside)

  // Nothing says which of two nodes of one kind is on the left, so the result mustn't depend on it.
  if left == right and not canonical.is_symmetric(body) {
    message = "the rule for {board.pair_name(left, right)} changes when its two nodes are swapped"
    fail input.error_at(at, message)
  }

  plain.board.add_rule(Rule { left, right, body })
  plain.written.push(Written { rule: Rule { left, right, body }, blank_arity: none })
}

// net(answer) { … }
fn read_net(edit input: Scanner, edit plain: PlainBoard, at: Size) {
  if plain.net is not none { fail input.error_at(at, "there can only be one net") }
  outside = read_wire_names(edit input)
  diagram = read_body(edit input, plain, outside)
  plain.net = PlainNet { outside_names: outside.map(name => copy name.text), diagram }
}

// equation twice(r) { … } = { … }
fn read_equation(edit input: Scanner, edit plain: PlainBoard) {
  name = read_name(edit input)
  if not name.is_wire() {
    fail input.error_at(
      name.at,
      "expected an equation's name, which begins with a letter from a to z",
    )
  }

  if plain.equations.has(name.text) {
    fail input.error_at(name.at, "two equations are named {name.text}")
  }

  outside = read_wire_names(edit input)
  outside_names = outside.map(wire => copy wire.text)
  left = PlainNet { outside_names, diagram: read_body(edit input, plain, outside) }
  input.expect_token("=")
  right = PlainNet { outside_names, diagram: read_body(edit input, plain, outside) }
  plain.equations[name.text] = [left, right]
}

// A body that's being read, with the offset of each of the sketch's mentions.
type Body { sketch: Sketch, layout: Layout, offsets: List<Size>, blank_arity: Size? }

// Returns the two ends of a wire whose name can't be typed.
fn Body.fresh_wire(edit self) -> (End, End) {
  name = "#{@offsets.size}"
  @offsets.extend([0, 0])
  first = @sketch.mention(name)
  (first, @sketch.mention(name))
}

// Adds a copy of a diagram, and returns its outside connections.
fn Body.add_copy(edit self, diagram: Diagram) -> List<End> {
  var ports = List<End>(), outside = List<End>()
  for _ in 0..diagram.layout.outside {
    (inner, outer) = @fresh_wire()
    ports.push(inner)
    outside.push(outer)
  }

  for node, kind in diagram.layout.kinds {
    ports.append(@add_node(kind, diagram.layout.arity(Node(node))))
  }

  for port, peer in diagram.peers {
    if port < peer { @sketch.connect(ports[port], ports[peer]) }
  }

  for _ in 0..diagram.loops {
    (first, second) = @fresh_wire()
    @sketch.connect(first, second)
  }

  outside
}

// Adds a node, and returns its ports.
fn Body.add_node(edit self, kind: Kind, arity: Size) -> List<End> {
  main = @layout.add(kind, arity)
  _ = @sketch.add_ports(arity + 1)
  List.filled_by(arity + 1, slot => End.port(Port(main + slot)))
}

// { a ~ b, c ~ d }
fn read_body(
  edit input: Scanner,
  plain: PlainBoard,
  outside: [Name],
  blank_arity: Size? = none,
) -> Diagram {
  var seen = Set<Text>()
  for name in outside {
    if seen.has(name.text) {
      fail input.error_at(name.at, "two outside connections are named {name.text}")
    }

    seen.add(name.text)
  }

  var body = Body {
    sketch: Sketch(seen.keys()),
    layout: Layout(outside.size),
    offsets: outside.map(name => name.at),
    blank_arity,
  }

  input.expect_token("\{")
  while not input.eat_token("}") {
    left = read_term(edit input, plain, edit body)
    input.expect_token("~")
    right = read_term(edit input, plain, edit body)
    body.sketch.connect(left, right)
    _ = input.eat_token(",")
  }

  wires = body.sketch.finish() catch wire {
    name = body.sketch.mentions[wire.mention]
    message = describe_miswired(wire, name, wire.mention < outside.size)
    fail input.error_at(body.offsets[wire.mention], message)
  }

  Diagram(body.layout, wires.peers, wires.loops)
}

fn describe_miswired(wire: Miswired, name: Str, is_outside: Bool) -> Text {
  if not is_outside {
    "the wire {name} has {wire.ends.with_noun("end", "ends")}, and needs exactly 2"
  } else if wire.ends == 1 {
    "the outside connection {name} is lost: it has to be used exactly once"
  } else {
    "the outside connection {name} is repeated: it has to be used exactly once"
  }
}

// A node or a use whose `)` is still to come. `holes` are its ports that are yet to be read, last
// first.
data Open { description: Text, holes: List<End> }

// A term that's being read. `hole` is what its next part is connected to, or none if that part is
// the root.
type Term { root: End? = none, hole: End? = none, open: List<Open> = [] }

fn Term.attach(edit self, edit sketch: Sketch, end: End) {
  if @hole is some(hole) { sketch.connect(hole, end) } else { @root = end }
}

// Reads a wire, or a node with a term for each auxiliary port. It doesn't recurse, since a list of
// a million items is nested a million deep.
fn read_term(edit input: Scanner, plain: PlainBoard, edit body: Body) -> End {
  var term = Term {}
  loop {
    name = read_name(edit input)
    if name.is_wire() {
      body.offsets.push(name.at)
      end = body.sketch.mention(name.text)
      term.attach(edit body.sketch, end)
    } else if not name.is_kind() and (name.text != "_" or body.blank_arity is none) {
      fail input.error_at(name.at, "expected a wire or a node")
    } else if read_node(edit input, plain, name, edit body, edit term) {
      continue
    }

    if not find_next_hole(edit input, edit term) {
      return term.root else panic("a term's first part is its root")
    }
  }
}

// Reads what follows a node's or a diagram's name, up to its `(`. Returns whether it has ports to
// fill.
fn read_node(
  edit input: Scanner,
  plain: PlainBoard,
  name: Name,
  edit body: Body,
  edit term: Term,
) -> Bool {
  diagram = plain.diagrams.get(name.text)
  (arity, description) = if diagram is some(used) {
    count = used.layout.outside - 1
    (count, "{name.text} takes {count.with_noun("argument", "arguments")}")
  } else if name.text == "_" and body.blank_arity is some(count) {
    (count, "_ has {count.with_noun("auxiliary port", "auxiliary ports")}")
  } else {
    kind = kind_named(input, plain.board, name)
    (plain.board.kinds[kind].arity, describe_arity(plain.board, kind))
  }

  var copies = 1
  if input.eat_token("^") {
    if arity != 1 { fail input.error_at(name.at, "{description}, and ^ needs 1") }
    count = input.eat_word(digits)
    if count.is_empty() { fail input.error("expected a number") }
    copies = count.to_int() else fail TooLarge {}
    if copies > (Int(u32.max_value()) - body.layout.port_count()) / 2 { fail TooLarge {} }
  }

  has_ports = input.eat_token("(") and not input.eat_token(")")
  if has_ports != (arity > 0) { fail input.error_at(name.at, description) }

  var holes = List<End>()
  for _ in 0..copies {
    ports = if diagram is some(used) {
      body.add_copy(used)
    } else if name.text == "_" {
      body.add_node(blank, arity)
    } else {
      body.add_node(kind_named(input, plain.board, name), arity)
    }

    term.attach(edit body.sketch, ports[0])
    holes = ports[1..].reversed()
    if has_ports { term.hole = holes.pop() }
  }

  if has_ports { term.open.push(Open { description, holes }) }
  has_ports
}

// Closes the nodes that are complete. Returns false if that ends the term.
fn find_next_hole(edit input: Scanner, edit term: Term) -> Bool {
  loop {
    var open = term.open.pop() else return false
    token = if open.holes.is_empty() { ")" } else { "," }
    if not input.eat_token(token) {
      fail input.error("expected \"{token}\", since {open.description}")
    }

    if open.holes.pop() is some(hole) {
      term.hole = hole
      term.open.push(open)
      return true
    }
  }
}
