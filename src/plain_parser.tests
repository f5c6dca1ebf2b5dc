// The parser as it was before it was tuned, for tests to compare with. It reads a whole file.
import scan { ParseError, Scanner }
import ./board { Board, Rule }
import ./canonical
import ./diagram { Diagram, Kind, Port, TooLarge }
import ./sketch { End, Miswired, Sketch }

const name_bytes = ascii_set_where(c => c is 'a'..='z' | 'A'..='Z' | '0'..='9' | '_' | '\'')
const digits = ascii_set("0123456789")

// A name, and its offset in the input.
data Name { text: Str, at: Size }

pub data PlainNet { outside_names: List<Text>, diagram: Diagram }

// Adds one file to the board. It can use the kinds that earlier files declared.
pub fn read(edit board: Board, edit net: PlainNet?, bytes: [u8]) fails ParseError {
  // Bytes that aren't UTF-8 become U+FFFD, which only a comment can hold.
  text = bytes.utf8_lossy()
  var input = scan.new(text.trim_prefix("\u{feff}"), scan.Comments { line: "#" })
  while input.skip_to_token() is not none {
    keyword = read_name(edit input)
    match keyword.text {
      "node" => read_declarations(edit input, edit board)
      "rule" => read_rule(edit input, edit board, keyword.at)
      "net" => read_net(edit input, board, edit net, keyword.at)
      else => fail input.error_at(keyword.at, "expected node, diagram, rule or net")
    } catch TooLarge(_) {
      fail input.error("this diagram has more than 2^32 - 1 ports")
    }
  }
}

fn is_name_char(c: Char) -> Bool {
  if Int(c) < 128 { return name_bytes.has(u8(Int(c))) }
  not (c.is_space() or c.is_unsafe_to_print() or c == '\u{fffd}')
}

// The name is empty if there's none here.
fn read_name(edit input: Scanner) -> Name {
  _ = input.skip_to_token()
  at = input.offset()
  Name { text: input.eat_chars_while(is_name_char), at }
}

fn Name.is_wire(self) -> Bool { @text.get(0) is some('a'..='z') }

fn Name.is_kind(self) -> Bool { @text.get(0) is some('A'..='Z' | 128..=255) }

// Reads a list such as `(x, y)`, which may be left out if it's empty.
fn read_wire_names(edit input: Scanner) -> List<Name> {
  var names = List<Name>()
  if not input.eat_token("(") or input.eat_token(")") { return names }
  loop {
    name = read_name(edit input)
    if not name.is_wire() {
      fail input.error_at(name.at, "expected a wire's name, which begins with a letter from a to z")
    }

    names.push(name)
    if not input.eat_token(",") { break }
  }

  input.expect_token(")")
  names
}

// node Z, S(n)
fn read_declarations(edit input: Scanner, edit board: Board) {
  loop {
    name = read_name(edit input)
    if not name.is_kind() {
      fail input.error_at(name.at, "expected a node's name, such as Add or δ")
    }

    if board.find_symbol(name.text) is not none {
      fail input.error_at(name.at, "{name.text} is already declared")
    }

    board.declare(name.text, read_wire_names(edit input).size)
    if not input.eat_token(",") { break }
  }
}

fn kind_named(input: Scanner, board: Board, name: Name) -> Kind {
  if not name.is_kind() { fail input.error_at(name.at, "expected a node") }
  some(:node(kind)) =
    board.find_symbol(name.text) else fail input.error_at(name.at, "{name.text} isn't declared")
  kind
}

fn describe_arity(board: Board, kind: Kind) -> Text {
  declaration = board.kinds[kind]
  "{declaration.name} has {declaration.arity.with_noun("auxiliary port", "auxiliary ports")}"
}

// Reads one side of a rule's pair, and adds the names of its ports to `outside`.
fn read_pattern(edit input: Scanner, board: Board, edit outside: List<Name>) -> Kind {
  name = read_name(edit input)
  kind = kind_named(input, board, name)
  ports = read_wire_names(edit input)
  if ports.size != board.kinds[kind].arity {
    fail input.error_at(name.at, describe_arity(board, kind))
  }

  outside.append(ports)
  kind
}

// rule S(x) >< Add(sum, y) { … }
fn read_rule(edit input: Scanner, edit board: Board, at: Size) {
  var outside = List<Name>()
  left = read_pattern(edit input, board, edit outside)
  input.expect_token("><")
  right = read_pattern(edit input, board, edit outside)
  if board.find_rule(left, right) is not none {
    fail input.error_at(at, "{board.pair_name(left, right)} already has a rule")
  }

  body = read_body(edit input, board, outside)

  // Nothing says which of two nodes of one kind is on the left, so the result mustn't depend on it.
  if left == right and not canonical.is_symmetric(body) {
    message = "the rule for {board.pair_name(left, right)} changes when its two nodes are swapped"
    fail input.error_at(at, message)
  }

  board.add_rule(Rule { left, right, body })
}

// net(answer) { … }
fn read_net(edit input: Scanner, board: Board, edit net: PlainNet?, at: Size) {
  if net is not none { fail input.error_at(at, "there can only be one net") }
  outside = read_wire_names(edit input)
  diagram = read_body(edit input, board, outside)
  net = PlainNet { outside_names: outside.map(name => copy name.text), diagram }
}

// A body that's being read, with the offset of each of the sketch's mentions.
type Body { sketch: Sketch, offsets: List<Size> }

// { a ~ b, c ~ d }
fn read_body(edit input: Scanner, board: Board, outside: [Name]) -> Diagram {
  var seen = Set<Text>()
  for name in outside {
    if seen.has(name.text) {
      fail input.error_at(name.at, "two outside connections are named {name.text}")
    }

    seen.add(name.text)
  }

  var body = Body { sketch: Sketch(seen.keys()), offsets: outside.map(name => name.at) }
  input.expect_token("\{")
  while not input.eat_token("}") {
    left = read_term(edit input, board, edit body)
    input.expect_token("~")
    right = read_term(edit input, board, edit body)
    body.sketch.connect(left, right)
    _ = input.eat_token(",")
  }

  body.sketch.finish() catch wire {
    name = body.sketch.mentions[wire.mention]
    message = describe_miswired(wire, name, wire.mention < outside.size)
    fail input.error_at(body.offsets[wire.mention], message)
  }
}

fn describe_miswired(wire: Miswired, name: Str, is_outside: Bool) -> Text {
  if not is_outside {
    "the wire {name} has {wire.ends.with_noun("end", "ends")}, and needs exactly 2"
  } else if wire.ends == 1 {
    "the outside connection {name} is lost: it has to be used exactly once"
  } else {
    "the outside connection {name} is repeated: it has to be used exactly once"
  }
}

// A node whose `)` is still to come. Its ports from `next` up to `end` are yet to be read.
data Open { kind: Kind, next: Port, end: Port }

// A term that's being read. `hole` is the port that its next part is connected to, or none if that
// part is the root.
type Term { root: End? = none, hole: Port? = none, open: List<Open> = [] }

fn Term.attach(edit self, edit sketch: Sketch, end: End) {
  if @hole is some(port) { sketch.connect(:port(port), end) } else { @root = end }
}

// Reads a wire, or a node with a term for each auxiliary port. It doesn't recurse, since a list of
// a million items is nested a million deep.
fn read_term(edit input: Scanner, board: Board, edit body: Body) -> End {
  var term = Term {}
  loop {
    name = read_name(edit input)
    if name.is_wire() {
      body.offsets.push(name.at)
      end = body.sketch.mention(name.text)
      term.attach(edit body.sketch, end)
    } else if not name.is_kind() {
      fail input.error_at(name.at, "expected a wire or a node")
    } else if read_node(edit input, board, name, edit body.sketch, edit term) {
      continue
    }

    if not find_next_hole(edit input, board, edit term) {
      return term.root else panic("a term's first part is its root")
    }
  }
}

// Reads what follows a node's name, up to its `(`. Returns whether it has ports to fill.
fn read_node(
  edit input: Scanner,
  board: Board,
  name: Name,
  edit sketch: Sketch,
  edit term: Term,
) -> Bool {
  kind = kind_named(input, board, name)
  arity = board.kinds[kind].arity
  var copies = 1
  if input.eat_token("^") {
    if arity != 1 {
      fail input.error_at(name.at, "{describe_arity(board, kind)}, and ^ needs 1")
    }

    count = input.eat_word(digits)
    if count.is_empty() { fail input.error("expected a number") }
    copies = count.to_int() else fail TooLarge {}
    if copies > (Int(u32.max_value()) - sketch.layout.port_count()) / 2 { fail TooLarge {} }
  }

  has_ports = input.eat_token("(") and not input.eat_token(")")
  if has_ports != (arity > 0) { fail input.error_at(name.at, describe_arity(board, kind)) }

  var open = Open { kind, next: 0, end: 0 }
  for _ in 0..copies {
    main = sketch.add_node(kind, arity)
    term.attach(edit sketch, :port(main))
    if has_ports {
      term.hole = main + 1
      open = Open { kind, next: main + 2, end: Port(main + arity + 1) }
    }
  }

  if has_ports { term.open.push(open) }
  has_ports
}

// Closes the nodes that are complete. Returns false if that ends the term.
fn find_next_hole(edit input: Scanner, board: Board, edit term: Term) -> Bool {
  loop {
    open = term.open.pop() else return false
    token = if open.next < open.end { "," } else { ")" }
    if not input.eat_token(token) {
      fail input.error("expected \"{token}\", since {describe_arity(board, open.kind)}")
    }

    if open.next < open.end {
      term.hole = open.next
      term.open.push(Open { ..open, next: open.next + 1 })
      return true
    }
  }
}
