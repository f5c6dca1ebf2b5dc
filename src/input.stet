// Reads tokens from a file that arrives in chunks, and only keeps the piece that it's reading.

const name_bytes = ascii_set_where(c => c is 'a'..='z' | 'A'..='Z' | '0'..='9' | '_' | '\'')
const digits = ascii_set("0123456789")

// Both are counted from 1, and columns count characters.
pub data Position { line: Int, column: Int }

pub data ParseError { message: Text, line: Int, column: Int }

pub type Input<S: Iterator of List<u8>> {
  source: S,
  has_ended: Bool = false,

  // A piece can end inside a token. Bytes that aren't UTF-8 become U+FFFD, which only a comment can
  // hold.
  pub readonly piece: Text = "",
  pub at: Size = 0,
  pub readonly piece_offset: Size = 0,  // How much text came before the piece.
  held_back: List<u8> = [],             // What has arrived of the next character.

  // Lines and columns are only counted when they're asked for, or as a piece is dropped.
  counted: Size = 0,
  counted_position: Position = Position { line: 1, column: 1 },
  name_start: Size = 0,
  name_position: Position? = none,
}

pub fn Input.new<S: Iterator of List<u8>>(take source: S) -> Input<S> {
  var input = Input { source }
  _ = input.read_more(0)
  input.piece = copy input.piece.trim_prefix("\u{feff}")
  input
}

// Drops the piece's text up to `keep`, and adds what comes next. Returns false at the end of the
// file. It may have to wait, so it's only for when the piece leaves a question open.
fn Input.read_more(edit self, keep: Size) -> Bool {
  text = @next_text() else return false
  _ = @position_of_name()
  @count_to(keep)
  if keep == @piece.size {
    @piece = text
  } else {
    if keep > 0 { @piece = copy @piece[keep..] }
    @piece.add(text)
  }

  @piece_offset += keep
  (@at, @counted, @name_start) = (@at - keep, 0, 0)
  true
}

// Returns at least one character, or none at the end of the file.
fn Input.next_text(edit self) -> Text? {
  var bytes = @held_back.take()
  while not @has_ended {
    chunk = @source.next() else break
    if bytes.is_empty() { bytes = chunk } else { bytes.append(chunk) }
    whole = bytes.trim_partial_char().size
    if whole > 0 {
      @held_back = bytes.split_off(whole)
      return bytes.into_text_lossy()
    }
  }

  @has_ended = true
  if bytes.is_empty() { none } else { bytes.into_text_lossy() }
}

fn Input.count_to(edit self, offset: Size) {
  @counted_position = advance(@counted_position, @piece.bytes[@counted..offset])
  @counted = offset
}

simd fn advance(start: Position, text: [u8]) -> Position {
  line_start = (text.find_last('\n') else -1) + 1
  lines = text[..line_start].count(byte => byte == '\n')
  characters = text[line_start..].count(byte => byte & 0xc0 != 0x80)
  Position {
    line: start.line + lines,
    column: characters + if lines > 0 { 1 } else { start.column },
  }
}

// Returns where the name that was read last begins.
pub fn Input.position_of_name(edit self) -> Position {
  if @name_position is some(position) { return position }
  @count_to(@name_start)
  @name_position = @counted_position
  @counted_position
}

pub fn Input.error(edit self, message: Str) -> ParseError {
  @count_to(@at)
  error_at(@counted_position, message)
}

pub fn error_at(position: Position, message: Str) -> ParseError {
  ParseError { message, line: position.line, column: position.column }
}

// Skips whitespace and comments, and returns the next byte. Returns none at the end of the file.
pub inline fn Input.skip_to_token(edit self) -> u8? {
  if @piece.get(@at) is some(byte) and byte > '#' { return byte }
  @skip_blanks()
}

fn Input.skip_blanks(edit self) -> u8? {
  var is_in_comment = false
  loop {
    byte = @piece.get(@at) else {
      if not @read_more(@at) { return none }
      continue
    }

    is_in_comment = byte == '#' or (is_in_comment and byte != '\n')
    if is_in_comment {
      @at += @piece.bytes[@at..].find_or_end('\n')
    } else if byte.is_space() {
      @at += 1
    } else {
      return byte
    }
  }
}

// Consumes a token if it comes next, and returns whether it did.
pub inline fn Input.eat_token(edit self, token: Str) -> Bool {
  if @skip_to_token() != token[0] { return false }
  while @at + token.size > @piece.size and token.bytes.starts_with(@piece.bytes[@at..]) {
    if not @read_more(@at) { return false }
  }

  if not @piece.bytes[@at..].starts_with(token) { return false }
  @at += token.size
  true
}

// Consumes up to `most` of a one-byte token, if they come in a row, and returns how many.
pub inline fn Input.eat_repeated(edit self, token: u8, most: Int) -> Int {
  if @skip_to_token() != token { return 0 }
  rest = @piece.bytes[@at..].first_items(most)
  count = rest.find_where(byte => byte != token) else rest.size
  @at += count
  count
}

pub fn Input.expect_token(edit self, token: Str) {
  if not @eat_token(token) { fail @error("expected `{token}`") }
}

// The result is empty if there's no number here.
pub fn Input.read_digits(edit self) -> Text {
  _ = @skip_to_token()
  var number = ""
  loop {
    start = replace(edit @at, @piece.bytes.skip(@at, digits))
    number.add(@piece[start..@at])
    if @at < @piece.size or not @read_more(@at) { return number }
  }
}

// If only the start of the name has arrived, and `is_promising` refuses that, it stops there. The
// caller then has to refuse it too, as it would any name that begins that way.
pub inline fn Input.read_name(edit self, is_promising: fn(Str) -> Bool) {
  _ = @skip_to_token()
  (@name_start, @name_position) = (@at, none)
  loop {
    byte = @piece.get(@at) else {
      if is_promising(@name()) and @read_more(@name_start) { continue }
      break
    }

    if name_bytes.has(byte) {
      @at += 1
    } else if byte >= 128 and @piece.bytes.decode_char(@at) is some((c, size)) and is_name_char(c) {
      @at += size
    } else {
      break
    }
  }
}

// Returns the name that has just been read, which is empty if there was none.
pub inline fn Input.name(self) -> Str { @piece[@name_start..@at] }

// For a character outside ASCII.
fn is_name_char(c: Char) -> Bool {
  not (c.is_space() or c.is_unsafe_to_print() or c == '\u{fffd}')
}
