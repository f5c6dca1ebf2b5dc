// Describes a run. Each line is a comment, so that the whole output can be read again as a net.
import ./board { Board }
import ./diagram { Kind }
import ./heap { Heap }
import ./sharing { unboxed }

data Row { count: i128, pair: Text }

// `counts` says how many times the board's rules were used, by their positions.
pub fn describe_rewrites(board: Board, counts: Map<u32, i128>) -> Text {
  var used = List<Row>()
  for at in counts.keys().sorted() {
    rule = board.rules[at]
    if counts[at] > 0 {
      used.push(Row { count: counts[at], pair: board.pair_name(rule.left, rule.right) })
    }
  }

  section(total(used, "rewrite"), used)
}

// It's empty if every pair has a rule.
pub fn describe_pairs(board: Board, heap: Heap) -> Text {
  stuck = pairs_with_no_rule(board, heap)
  if stuck.is_empty() { "" } else { section("{total(stuck, "pair")} with no rule", stuck) }
}

// The rows are in the order that the kinds were declared.
fn pairs_with_no_rule(board: Board, heap: Heap) -> List<Row> {
  var counts = Map<(Kind, Kind), Int>()
  for pairs in [heap.stuck[..], heap.pairs[..]] {
    for pair in pairs {
      (a, b) = (heap.kind(unboxed(heap, pair.a)), heap.kind(unboxed(heap, pair.b)))
      if board.find_rule(a, b) is none { counts.increment((min(a, b), max(a, b))) }
    }
  }

  counts.keys().sorted().map(((a, b)) => Row { count: counts[(a, b)], pair: board.pair_name(a, b) })
}

fn total(rows: [Row], noun: Str) -> Text {
  var sum: i128 = 0
  for row in rows { sum += row.count }
  "{sum.text().with_commas()} {noun}{if sum == 1 { "" } else { "s" }}"
}

fn section(heading: Str, rows: [Row]) -> Text {
  var text = "# {heading}\n", width = 0
  for row in rows { width = max(width, row.count.text().with_commas().size) }
  for row in rows {
    text.add("#   {row.count.text().with_commas().pad_start(width)}  {row.pair}\n")
  }

  text
}
