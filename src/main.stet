// The command: reads the files onto one board, and reduces its net or checks its equations.
import cli
import io
import system
import ./board { Board, Equation }
import ./draft { Draft, prepare_equations, prepare_net }
import ./equations
import ./heap { Full }
import ./input { ParseError }
import ./machine { Machine, Order, Schedule }
import ./outcome { Outcome }
import ./parser
import ./wiring

// Reduces an interaction net, and prints the result with the number of times each rule was used.
data Options {
  files: List<cli.FileOrDash>,  // the rules and one net, read in order; - or none is standard input
  order: Order = :newest,       // which pair to rewrite next
  seed: Int = 0,                // the seed for --order random
  limit: Size?,                 // stop after N rewrites, and print the net as it is then
  programs: Bool,               // print each rule's wiring program, and don't reduce the net
  check: Bool,                  // check each equation, and don't reduce the net
} where not (check and programs), "--check and --programs can't be used together"

Options is cli.Cli { files as "FILE", order as "--order" }

// The ways that a run can fail. Each one holds the message for the user.
type Failure = refused(Text) | io_failed(Text) | unfinished(Text)

fn outgrown() -> Failure {
  :unfinished("the net has outgrown the machine's 32-bit addresses")
}

fn read_file(edit board: Board, name: Str, path: Path?) {
  parser.read(edit board, io.reader_or_stdin(path)) catch failure {
    fail match failure {
      io.Error(e) => Failure.io_failed("{e}")
      Full(_) => outgrown()
      ParseError(e) => Failure.refused("{name}:{e.line}:{e.column}: {e.message}")
    }
  }
}

fn read_board(files: [cli.FileOrDash]) -> Board {
  // No rule with `_` is left out, whatever is then done with the board.
  claim if succeeds { result.wildcards.is_empty() }

  var board = Board()
  if files.is_empty() { read_file(edit board, "-", none) }
  for file in files { read_file(edit board, file.text(), file.path()) }
  board.expand_wildcards()
  board
}

fn print(write: fn(fn([u8]) fails io.Error) fails io.Error) {
  io.with_stdout(write) catch e {
    fail Failure.io_failed("the output is incomplete: {e.text()}")
  }
}

// Also returns whether the net finished.
fn reduce(board: Board, take draft: Draft, schedule: Schedule) -> (Outcome, Bool) {
  claim if succeeds { result.0.is_printable(board) }

  var machine = Machine(board, schedule)
  is_finished = machine.run(draft)
  (Outcome(board, edit machine), is_finished)
}

fn reduce_net(take board: Board, schedule: Schedule) {
  var net = prepare_net(edit board) else fail Failure.refused("there's no net to reduce")
  (outcome, is_finished) = reduce(board, take net.draft, schedule) catch _ { fail outgrown() }
  print(add => outcome.write(board, net.outside_names, add))
  if not is_finished {
    fail Failure.unfinished("the net hadn't finished at the limit")
  }
}

// Returns the exit code. Each answer is printed at once, since the next may never come.
fn check_equations(take board: Board, schedule: Schedule) -> u8 {
  all = prepare_equations(edit board)
  if all.is_empty() { fail Failure.refused("there's no equation to check") }
  var machine = Machine(board, schedule), exit_code: u8 = 0
  for name, equation in take all {
    Equation { outside_names, left, right } = take equation
    verdict = equations.decide(board, edit machine, left, right)
    print(add => verdict.write(board, name, outside_names, add))
    exit_code = max(exit_code, verdict.exit_code())
  }

  exit_code
}

// Returns the exit code.
fn run(options: Options) -> u8 {
  // Equations are only reduced with --check, and the net only without it.
  claim if options.check { reduce never called } else { equations.decide never called }

  // A mistake anywhere in the input is found before anything is printed.
  claim before print(_) { read_board returned _ }
  claim never uses Stdout except [print]

  board = read_board(options.files)
  schedule = Schedule { order: options.order, seed: options.seed, limit: options.limit }
  if options.check { return check_equations(board, schedule) }
  if options.programs {
    print(add => for rule in board.rules { add(wiring.listing(board, rule)) })
  } else {
    reduce_net(board, schedule)
  }

  0
}

// Prints the message on standard error, with any control characters escaped, and returns the code.
fn report_error(exit_code: u8, message: Str) -> u8 {
  io.report(exit_code, "rewire: {system.unquoted_line(message)}")
}

fn main() -> u8 {
  options = cli.read<Options>("rewire") catch e { return cli.report(e) }
  run(options) catch failure {
    match failure {
      :refused(message) => report_error(1, message)
      :io_failed(message) => report_error(2, message)
      :unfinished(message) => report_error(3, message)
    }
  }
}
