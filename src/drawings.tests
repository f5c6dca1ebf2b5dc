// Random diagrams for tests. A drawing is a plain list of nodes whose wires have numbers, and it
// uses none of the program's code.
import random { Rng }

// These match the declarations in helpers.tests.
pub table Shape | label: Str | arity: Size {
  z             | "Z"        | 0
  e             | "E"        | 0
  s             | "S"        | 1
  t             | "T"        | 1
  p             | "P"        | 2
  q             | "Q"        | 2
  w             | "W"        | 3
  v             | "V"        | 5
  x             | "X"        | 6
}

// The first wire is on the main port.
pub data Cell { shape: Shape, wires: List<Int> }

// Each wire's number appears twice, in `outside` or in the cells.
pub data Drawing { outside: List<Int>, cells: List<Cell>, loops: Int = 0 }

// Wires up the ports at random. It adds a Z if there would be a port left over.
pub fn draw(edit rng: Rng, outside_count: Size, take shapes: List<Shape>) -> Drawing {
  if (outside_count + shapes.sum(shape => shape.arity + 1)) % 2 == 1 { shapes.push(:z) }
  var ends = List.filled_by(outside_count + shapes.sum(shape => shape.arity + 1), end => end / 2)
  rng.shuffle(edit ends)
  cells = shapes.map(shape => Cell { shape, wires: ends.split_off(ends.size - shape.arity - 1) })
  Drawing { outside: ends, cells }
}

pub fn random_shapes(edit rng: Rng, count: Size, choices: [Shape]) -> List<Shape> {
  List.filled_by(count, _ => choices[rng.below(choices.size)])
}

// Writes a node's name, and its ports if it has any.
pub fn node_text(shape: Shape, ports: [Text]) -> Text {
  if ports.is_empty() { shape.label } else { "{shape.label}({ports.join(", ")})" }
}

// The outside connections are named o0, o1 and so on.
pub fn Drawing.body_text(self) -> Text {
  var text = "\{\n"
  for at, wire in @outside { text.add("o{at} ~ x{wire}\n") }
  for cell in @cells {
    text.add("x{cell.wires[0]} ~ {node_text(cell.shape, cell.wires[1..].map(wire => "x{wire}"))}\n")
  }

  for at in 0..@loops { text.add("loop{at} ~ loop{at}\n") }
  text + "}\n"
}

pub fn Drawing.net_text(self) -> Text {
  "net({List.filled_by(@outside.size, at => "o{at}").join(", ")}) {@body_text()}"
}

pub fn rule_text(left: Shape, right: Shape, body: Drawing) -> Text {
  names = List.filled_by(body.outside.size, at => "o{at}")
  pair = "{node_text(left, names[..left.arity])} >< {node_text(right, names[left.arity..])}"
  "rule {pair} {body.body_text()}"
}

// Whether two drawings are of the same diagram. It tries every way to match up their nodes.
pub fn is_same_diagram(a: Drawing, b: Drawing) -> Bool {
  a.loops == b.loops
    and a.outside.size == b.outside.size
    and a.cells.size == b.cells.size
    and can_match(a.outside, b.outside, a.cells, b.cells)
}

// `a_wires` and `b_wires` are the wires at the ports that have been matched so far.
fn can_match(a_wires: [Int], b_wires: [Int], a_cells: [Cell], b_cells: [Cell]) -> Bool {
  for at, wire in a_wires {
    if a_wires.find(wire) != b_wires.find(b_wires[at]) { return false }
  }

  [next, ..] = a_cells else return true
  for at, cell in b_cells {
    if cell.shape != next.shape { continue }
    others = b_cells[..at] + b_cells[at + 1..]
    if can_match(a_wires + next.wires, b_wires + cell.wires, a_cells[1..], others) { return true }
  }

  false
}
