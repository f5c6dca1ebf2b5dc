import random { Rng }
import ./drawings { Drawing, draw, is_same_diagram, random_shapes }
import ./helpers { Chunks, diagram_of, in_chunks, kinds, parse, parse_net, refusal }
import ./plain_parser { PlainBoard, PlainNet }

test "a rule's outside connections are the left node's ports and then the right's" {
  board = parse(kinds + "rule S(x) >< P(a, b) \{ x ~ b  a ~ Z }")
  expect board.find_rule(2, 4) == 0 and board.find_rule(4, 2) == 0 and board.find_rule(2, 2) is none
  expect board.rules[0].body.peers == [2, 3, 0, 1]
}

test "nesting joins a main port to an auxiliary one" {
  expect parse_net("net(r) \{ r ~ P(S(x), x) }").peers == [1, 0, 4, 5, 2, 3]
}

test "a power is a chain of nodes" {
  expect parse_net("net(r) \{ r ~ P(S^3(Z), E) }") == parse_net("net(r) \{ r ~ P(S(S(S(Z))), E) }")
  expect parse_net("net(r) \{ S^0(r) ~ T(S^0(Z())) }") == parse_net("net(r) \{ r ~ T(Z) }")
}

test "a term can be nested deeper than the stack" {
  expect parse_net("net(r) \{ r ~ {"S(".repeat(200_000)}Z{")".repeat(200_000)} }").node_count()
    == 200_001
}

test "names can be Greek, and comments can hold any bytes" {
  var board = Board()
  read(edit board, in_chunks(concat(["\u{feff}node δ(a, b'), ε # ", [u8(0xff), 0], "\r\nnet \{}"])))
  expect board.find_symbol("ε") == :node(1) and board.net is not none
  expect read(edit board, in_chunks(concat(["node ", [u8(0xff)]]))) fails ParseError {
    column: 6,
    ..,
  }
}

test "a rule that loses or repeats an outside connection is refused" {
  expect refusal("rule S(x) >< T(y) \{ x ~ Z }")
    == "16: the outside connection y is lost: it has to be used exactly once"
  expect refusal("rule S(x) >< T(y) \{ y ~ P(x, x) }")
    == "8: the outside connection x is repeated: it has to be used exactly once"
  expect refusal("rule S(x) >< T(x) \{}") == "16: two outside connections are named x"
}

type Wire = x | y | u | v

test "of all small rules, just those that give each wire two ends are accepted" {
  for code in 0..256 {
    used = List.filled_by(4, i => Wire.all[(code >> (2 * i)) & 3].name)
    times = Wire.all.map(wire => used.count(name => name == wire.name))
    is_sound = times[0] == 1 and times[1] == 1 and (times[2] == 2 or times[3] == 2)
    rule = "rule S(x) >< T(y) \{ {used[0]} ~ W({used[1]}, {used[2]}, {used[3]}) }"
    expect (refusal(rule) == "accepted") == is_sound
  }
}

test "a rule for two nodes of one kind has to treat them alike" {
  expect refusal("rule P(a, b) >< P(c, d) \{ a ~ c, b ~ d }") == "accepted"
  expect refusal("rule P(a, b) >< P(c, d) \{ a ~ d, b ~ c }") == "accepted"
  expect refusal("rule S(a) >< S(b) \{ a ~ P(x, y), b ~ P(y, x), Z ~ E }") == "accepted"
  expect refusal("rule Z >< Z \{ E ~ S(Z) }") == "accepted"
  expect refusal("rule S(a) >< S(b) \{ a ~ T(b) }")
    == "1: the rule for S >< S changes when its two nodes are swapped"
}

test "such a rule is accepted just when swapping its nodes gives the same diagram" (seed: u32) {
  var rng = random.new(seed)
  shapes = random_shapes(edit rng, rng.below(3), [:z, :s, :p])
  body = draw(edit rng, 4, shapes)
  swapped = Drawing { ..body, outside: body.outside[2..] + body.outside[..2] }
  rule = "rule P(o0, o1) >< P(o2, o3) {body.body_text()}"
  expect (refusal(rule) == "accepted") == is_same_diagram(body, swapped)
}

test "other mistakes are explained" {
  for (line, expected) in [
    ("net \{ w ~ Z }", "7: the wire w has 1 end, and needs exactly 2"),
    ("net \{ w ~ P(w, w) }", "7: the wire w has 3 ends, and needs exactly 2"),
    ("net \{ Z ~ Nil }", "11: Nil isn't declared"),
    ("net \{ Z ~ S }", "11: S has 1 auxiliary port"),
    ("net \{ Z ~ Z(Z) }", "11: Z has 0 auxiliary ports"),
    ("net \{ Z ~ P(Z) }", "14: expected \",\", since P has 2 auxiliary ports"),
    ("net \{ Z ~ S(Z, Z) }", "14: expected \")\", since S has 1 auxiliary port"),
    ("net \{ Z ~ P^2(Z, Z) }", "11: P has 2 auxiliary ports, and ^ needs 1"),
    ("net \{ Z ~ S^(Z) }", "13: expected a number"),
    ("net \{ Z ~ S^2147483648(Z) }", "23: this diagram has more than 2^32 - 1 ports"),
    ("net \{ Z ~ S^99999999999999999999(Z) }", "33: this diagram has more than 2^32 - 1 ports"),
    ("net \{ Z ~ Z", "12: expected a wire or a node"),
    ("net \{} net \{}", "8: there can only be one net"),
    ("rule Z >< E \{} rule E >< Z \{}", "16: E >< Z already has a rule"),
    ("rule S >< E \{}", "6: S has 1 auxiliary port"),
    ("rule x >< E \{}", "6: expected a node"),
    ("rule S(Z) >< E \{}", "8: expected a wire's name, which begins with a letter from a to z"),
    ("node Z", "6: Z is already declared"),
    ("node zero", "6: expected a node's name, such as Add or δ"),
    (
      "equation Law \{} = \{}",
      "10: expected an equation's name, which begins with a letter from a to z",
    ),
    ("equation e \{} = \{} equation e \{} = \{}", "29: two equations are named e"),
    ("equation e \{} \{}", "15: expected `=`"),
    (
      "equation e(r) \{ r ~ Z } = \{}",
      "12: the outside connection r is lost: it has to be used exactly once",
    ),
    ("equation e \{ w ~ Z } = \{ w ~ Z }", "14: the wire w has 1 end, and needs exactly 2"),
    ("Z ~ Z", "1: expected node, diagram, rule, equation or net"),
  ] {
    expect refusal(line) == expected
  }
}

fn expect_same_net(board: Board, fast: Draft, slow: PlainNet) {
  expect canonical.canonical(diagram_of(board, fast.to_heap(board)))
    == canonical.canonical(slow.diagram)
}

// Reads a file in chunks of this size, and compares the outcome with the plain parser's. Returns
// whether the file was accepted.
fn compare(file: [u8], chunk_size: Size) -> Bool {
  var board = Board(), plain = PlainBoard {}, error = "", plain_error = ""
  read(edit board, in_chunks(file, chunk_size)) catch ParseError(e) {
    error = "{e.line}:{e.column}: {e.message}"
  }

  plain_parser.read(edit plain, file) catch e { plain_error = "{e.line}:{e.column}: {e.message}" }

  expect error == plain_error
  board.expand_wildcards()
  typed_out = plain.typed_out()
  net = board.take_net()
  expect net?.outside_names == plain.net?.outside_names
  if plain.diagrams.is_empty() and plain.equations.is_empty() {
    expect board == typed_out
  } else {
    expect board.kinds == typed_out.kinds and board.rules == typed_out.rules
    expect board.definitions.map(definition => definition.name) == plain.diagrams.keys()
  }

  if net is some(fast) and plain.net is some(slow) { expect_same_net(board, fast.draft, slow) }
  expect board.equations.keys() == plain.equations.keys()
  for name, equation in board.equations {
    sides = plain.equations[name]
    expect equation.outside_names == sides[0].outside_names
    expect_same_net(board, equation.left, sides[0])
    expect_same_net(board, equation.right, sides[1])
  }

  error.is_empty()
}

const sample = """
  \u{feff}# A comment, with (punctuation), δ and ><.
  node Z, S(n), δ(a, b'), Cons(x, xs), W(a,b,c)
  rule S(x)><δ(a, b) \{ a ~ S^2(p), b ~ S ^ 0 (q)  x ~ δ(p, q) }\r
  net(r, s) \{
    S(Cons(Z, Cons(Z, Cons(u, Cons(u, Cons(S(v), Cons(S(v), Cons(Z, δ(Z, δ(Z, δ(Z, Z)))))))))))
      ~ Cons(Cons(Cons(Z, Z), Z), Cons(Cons(Z, Z), Z))
  \tr ~ Cons(Z, Cons(S(Z), Cons(S(Z), Cons(S(S(Z)), Cons(S^2(Z), Cons(S(Z), Cons(Z(), x)))))))
    δ(Z, S^0(δ(Z, δ(Z, S^0(δ(Z, y)))))) ~ S(S(W(x, y, δ(S(Z), # a, b
    δ(S(Z), δ(S(Z), δ(S(Z), s))))))), Z ~ Z
  } # the end
  """

const sample_with_diagrams = """
  node Z, S(n), δ(a, b')
  diagram x ~ Id(y) \{ x ~ y } diagram n~One() \{ n ~ Id(S(Z)) }
  diagram x ~ Tie(y, diagram) \{ x ~ δ(w, Id^2(y)), w ~ diagram, z ~ Id(z) }
  rule S(x) >< S(y) \{ x ~ Tie(One, p), y ~ Tie(Id ^ 0 (One), q), p ~ q }
  equation e(equation) \{ One ~ Id(equation) }=\{ equation ~ S(Z) } equation e0 \{} = \{ Z ~ One }
  net(r, s) \{
    r ~ δ(One, δ(One, δ(Z, δ(Z, Id(δ(Z, Id(δ(Z, Id^0(δ(Z, Id^0(δ(Z, Tie(Z, Tie(Z, x))))))))))))))
    S(Id(S(One))) ~ δ(Z, δ(Z, Tie(δ(Z, δ(Z, δ(Z, s))), δ(Z, δ(Z, x)))))
  } # The comment lets the phrases before it be looked up, since they need bytes after them.
  """

const sample_with_wildcards = """
  node Z, S(n), δ(a, b')
  diagram x ~ Twice(y) \{ x ~ δ(S(y), Z) }
  rule _><Z\{} rule _(x) >< Z \{ x ~ _^2(_ ^ 0 (Twice(_(Z)))) }
  rule δ(a, b) >< _(x, y) \{ a ~ _(x1, y1), b ~ _(x2, y2), x ~ δ(x1, x2), y ~ δ(y1, y2) }
  rule S(x) >< _() \{ x ~ _ } rule S(x) >< _(y) \{ x ~ _(y) } rule δ(a, b) >< Z \{ a ~ b }
  node E, T(n), P(a, b) rule Z >< T(x) \{ x ~ E }
  net(r) \{ T(r) ~ Z }
  """

fn damage(edit rng: Rng, edit file: List<u8>) {
  at = rng.below(file.size)
  match rng.below(5) {
    0 => _ = file.remove(at)
    1 => file.truncate(at + 1)
    2 => file.insert(at, u8(rng.below(256)))
    else => {
      pieces = [
        " ",
        "\n",
        "#",
        ",",
        "(",
        ")",
        "^",
        "0",
        "Z",
        "x",
        "_",
        "~",
        "\u{b}",
        "\u{c}",
        "\u{a0}",
        "é",
      ]
      file.replace_range(at, at, copy pieces[rng.below(pieces.size)].bytes)
    }
  }
}

test "a file reads the same however it's cut into chunks" {
  file = each(sample, sample_with_diagrams, sample_with_wildcards)
  for size in 1..=file.size { expect compare(file, size) }
}

test "a damaged file gets the plain parser's board or its error" (seed: u32) {
  var rng = random.new(seed)
  original = each(sample, sample_with_diagrams, sample_with_wildcards)
  for _ in 0..10 {
    var file = copy original.bytes
    for _ in 0..rng.between(1, 3) {
      if not file.is_empty() { damage(edit rng, edit file) }
    }

    _ = compare(file, [1, 7, 50, 4096][rng.below(4)])
  }
}

test "any byte is a blank, a name or a mistake just as it is for the plain parser" {
  for byte in 0..256 {
    _ = compare(
      concat(["node", [u8(byte)], "A", [u8(byte)], " #", [u8(byte)], "\nnet \{ #", [u8(byte)]]),
      3,
    )
  }
}

test "a long list reads as it does for the plain parser" (seed: u32) {
  var rng = random.new(seed), list = "", size = rng.below(300)
  items = [
    "Z", "E", "S(Z)", "S(S(Z))", "S^2(Z)", "S(T(E))", "S^0(Z)", "P(Z, Z)", "Z # ,\n", "S( Z )",
  ]
  for _ in 0..size {
    item = if rng.chance(0.1) {
      "S^{rng.below(30)}(Z)"
    } else {
      items[rng.below(rng.between(1, items.size))]
    }

    list.add(
      "{if rng.chance(0.9) { "P" } else { "Q" }}({item},{["", " ", " ", " ", "\n"][rng.below(5)]}"
    )
  }

  closers = size + [0, 0, 0, 1, -1][rng.below(5)]
  file = "{kinds} net(r) \{ r ~ {list}Z{")".repeat(max(closers, 0))} }"
  expect compare(file, each(40, 4096)) == (max(closers, 0) == size)
}

test "a list's phrases count toward the limit on ports" {
  list = "P(S^500000000(Z), ".repeat(5)
  expect refusal("net(r) \{ r ~ {list}Z))))) }{" ".repeat(80)}")
    == "99: this diagram has more than 2^32 - 1 ports"
}

// An input that's still open, and has nothing more for now.
type Stalling { chunks: Chunks }
data Waiting {}

Stalling is Iterator {
  fn next(edit self) -> List<u8>? fails Waiting { @chunks.next() else fail Waiting {} }
}

fn is_waiting(start: [u8], chunk_size: Size) -> Bool {
  var board = Board()
  read(edit board, Stalling { chunks: in_chunks(start, chunk_size) }) catch failure {
    return failure is Waiting(_)
  }

  false
}

// It's empty if the file is accepted.
fn plain_error(file: [u8]) -> Text {
  var plain = PlainBoard {}
  plain_parser.read(edit plain, file) catch e { return "{e.line}:{e.column}: {e.message}" }
  ""
}

// Finds the most of a file that the parser still waits after, and checks that what comes next could
// change the message. It may wait for the rest of a character.
fn expect_no_idle_wait(file: [u8], chunk_size: Size) {
  sizes = List.filled_by(file.size + 1, size => size)
  start = file[..sizes.partition_point(size => is_waiting(file[..size], chunk_size)) - 1]
  if start.trim_partial_char() != start { return }

  var endings: List<Text> = ["x", "0", "<", "(", ")", "(x)", "(X", ";"]
  endings.append(endings.map(ending => "\n{ending}"))  // These get out of a comment.
  for keyword in ["node", "diagram", "rule", "equation", "net"] {
    for at in 1..keyword.size { endings.push(keyword[at..]) }
  }

  expect endings.any(ending => plain_error(concat([start, ending])) != plain_error(start))
}

test "the parser only waits for input that could change its message" (seed: u32) {
  var rng = random.new(seed)
  original = each(sample, sample_with_diagrams, sample_with_wildcards)
  for _ in 0..5 {
    var file = copy original.bytes
    damage(edit rng, edit file)
    expect_no_idle_wait(file, [1, 7, 4096][rng.below(3)])
  }
}

test "it doesn't wait for the end of a name that can't be right" {
  start =
    each("", "node ", "node A(", "diagram ", "rule ", "equation ", "net \{ ", "rule _ >< Z \{ ")
  name = each("yyy", "YYY", "nets", "_", "__", "_x", "000", "'''", "δδδ", ">>>", "Q\u{a0}")
  expect_no_idle_wait("{kinds}{start}{name}", each(1, 4096))
}
