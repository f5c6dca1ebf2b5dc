// Checks an equation, by reducing both of its sides and comparing what's left.
import ./board { Board }
import ./draft { Draft }
import ./machine { Machine }
import ./outcome { Outcome }

pub type Verdict = holds(Outcome) | differs(left: Outcome, right: Outcome) | undecided

spec fn Verdict.is_printable(self, board: Board) -> Bool {
  if self is :differs(left, right) {
    left.is_printable(board) and right.is_printable(board)
  } else {
    true
  }
}

// All the equations can share one machine, so that they only pay once for the rules.
pub fn decide(board: Board, edit machine: Machine, take left: Draft, take right: Draft) -> Verdict {
  claim result.is_printable(board)
  claim if result is :holds(_) { Outcome.has_same_net returned true }
  claim if result is :differs(_, _) { Outcome.has_same_net returned false }

  // There's an answer just when both sides have finished.
  claim (result is :undecided) == (finish returned none)
  claim result is :undecided or (finish(side: left) called and finish(side: right) called)

  left_outcome = finish(board, edit machine, left) else return :undecided
  right_outcome = finish(board, edit machine, right) else return :undecided
  if left_outcome.has_same_net(board, right_outcome) {
    :holds(left_outcome)
  } else {
    :differs(left_outcome, right_outcome)
  }
}

// Returns none if the side is stopped by the limit, or outgrows the machine's addresses.
fn finish(board: Board, edit machine: Machine, take side: Draft) -> Outcome? {
  claim if result is some(outcome) { outcome.is_printable(board) }

  // A net that was stopped is never compared.
  claim if result is not none { Machine.run returned true }

  {
    if not machine.run(side) { return none }
    Outcome(board, edit machine)
  } catch _ {
    return none
  }
}

// Passes the text to `add`, a piece at a time.
pub fn Verdict.write<E>(self, board: Board, name: Str, outside_names: [Text], add: fn([u8]) fails E)
    fails E {
  proved require @is_printable(board)

  match self {
    :holds(outcome) => add("{name} holds\n{outcome.pairs_with_no_rule}")
    :differs(left, right) => {
      add("{name} fails\n")
      left.write(board, outside_names, add)
      right.write(board, outside_names, add)
    }
    :undecided => add("{name} is undecided\n")
  }
}

// A run exits with the highest of its equations' codes.
pub fn Verdict.exit_code(self) -> u8 {
  match self {
    :holds(_) => 0
    :undecided => 3
    :differs(_, _) => 4
  }
}
