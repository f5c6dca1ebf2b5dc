// Helpers that run the real main on a simulated machine.
import tasks
import server/scenarios { CommandResult, run_command }
import ./main

pub const numerals = "node Z, S(n)\n"

const erasing_and_copying = """
  node Erase, Copy(a, b)
  rule Z >< Erase \{}
  rule S(x) >< Erase \{ x ~ Erase }
  rule Z >< Copy(a, b) \{ a ~ Z, b ~ Z }
  rule S(x) >< Copy(a, b) \{ a ~ S(x1), b ~ S(x2), x ~ Copy(x1, x2) }

  """

// The same for every kind with at most two auxiliary ports.
const general = """
  node Erase, Copy(a, b)
  rule _ >< Erase \{}
  rule _(x) >< Erase \{ x ~ Erase }
  rule _(x, y) >< Erase \{ x ~ Erase, y ~ Erase }
  rule _ >< Copy(a, b) \{ a ~ _, b ~ _ }
  rule _(x) >< Copy(a, b) \{ a ~ _(x1), b ~ _(x2), x ~ Copy(x1, x2) }
  rule _(x, y) >< Copy(a, b) \{ a ~ _(x1, y1), b ~ _(x2, y2), x ~ Copy(x1, x2), y ~ Copy(y1, y2) }

  """

pub const adding = """
  node Add(r, y)
  rule Z >< Add(r, y) \{ r ~ y }
  rule S(x) >< Add(r, y) \{ r ~ S(rest), x ~ Add(rest, y) }

  """

pub const multiplying = """
  node Mul(r, y)
  rule Z >< Mul(r, y) \{ r ~ Z, y ~ Erase }
  rule S(x) >< Mul(r, y) \{ y ~ Copy(Add(r, rest), y2), x ~ Mul(rest, y2) }

  """

pub const numbers: Text = numerals + erasing_and_copying + adding + multiplying

// The files that a command can name.
const files: List<(Text, Text)> = [
  ("add", numerals + adding),
  ("numbers", numbers),
  ("general", general),
  ("two", "net(n) \{ n ~ S(S(Z)) }"),
]

// Exits with 102, as it would on a computer that has run out of memory, if it needs over 16 MB.
fn main_in_little_memory() -> u8 {
  tasks.isolated(limits: tasks.Limits { memory: 16 << 20 }, main.main) catch _ { 102 }
}

// Runs a test's commands on a machine that has those files, and 16 MB for each command.
pub fn with_tool(scene: fn()) {
  contents = files.map(file => (file.0[..], file.1.bytes))
  scenarios.run(main_in_little_memory, autostart: false, files: contents, scene)
}

// Runs the command on these arguments and then this input, and compares all that it does.
pub fn expect_run(arguments: Str, input: Str, expected: CommandResult) {
  with_tool(() => {
    expect run_command("{arguments} -", input: input) == expected
  })
}
