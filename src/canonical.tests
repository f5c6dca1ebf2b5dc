import random { Rng }
import ./drawings { Cell, Drawing, Shape, draw, is_same_diagram, random_shapes }
import ./helpers { folded, kinds, parse_net }
import ./printer

fn canonical_form(drawing: Drawing) -> Diagram { canonical(parse_net(drawing.net_text())) }

test "two drawings have the same form just when they're of the same diagram" {
  var rng = random.new(1)
  outside = each(0, 2)
  shapes: List<Shape> = each([:s, :s, :t], [:p, :p], [:p, :p, :s, :z, :z], [:w, :w])
  samples = List.filled_by(40, _ => draw(edit rng, outside, shapes))
  forms = samples.map(canonical_form)
  for i in 0..samples.size {
    for j in 0..i {
      expect (forms[i] == forms[j]) == is_same_diagram(samples[i], samples[j])
    }
  }
}

// Returns several copies of a drawing, with some wires crossing from each copy to another. It has
// many nodes that look alike, and if the copies are crossed by turning them, it's symmetric.
fn cover(edit rng: Rng, base: Drawing, copies: Size, is_symmetric: Bool) -> Drawing {
  var cells = List<Cell>(), seen = Set<Int>()
  for cell in base.cells {
    var layers = List.filled(copies, Cell { shape: cell.shape, wires: [] })
    for wire in cell.wires {
      turn = if seen.add(wire) { 0 } else { rng.below(copies) }
      var targets = List.filled_by(copies, layer => (layer + turn) % copies)
      if not is_symmetric and rng.chance(0.3) { targets.swap(0, copies - 1) }
      for layer in 0..copies { layers[layer].wires.push(wire * copies + targets[layer]) }
    }

    cells.append(layers)
  }

  Drawing { outside: [], cells }
}

test "an island's form doesn't depend on the order of its nodes" (seed: u32, is_symmetric: Bool) {
  var rng = random.new(seed)
  shapes = random_shapes(edit rng, rng.between(1, 4), [:s, :p, :w])
  base = draw(edit rng, 0, shapes)
  var drawing = cover(edit rng, base, rng.between(1, 12), is_symmetric)
  form = canonical_form(drawing)
  rng.shuffle(edit drawing.cells)
  expect canonical_form(drawing) == form
}

test "a printed net reads back as the same net" (seed: u32) {
  var rng = random.new(seed)
  shapes = random_shapes(edit rng, rng.below(12), Shape.all)
  drawing = Drawing { ..draw(edit rng, rng.below(4), shapes), loops: rng.below(2) }
  form = canonical_form(drawing)
  names = List.filled_by(drawing.outside.size, at => "w{at}")
  var text = ""
  printer.write_net(helpers.parse(kinds), names, folded(form).numbered(), piece => text.add(piece))
  expect canonical(parse_net(text)) == form
}

test "large rings don't take quadratic time" {
  for (one, other) in [
    ("S^30000(x)", "S^30000(x)"),
    ("S^15000(T^15000(x))", "T^5000(S^15000(T^10000(x)))"),
    ("S^9000(T(S^9001(T(x))))", "S(T(S^9000(T(S^9000(x)))))"),
    ("S^9000(T(S^9000(T(x))))", "S(T(S^9000(T(S^8999(x)))))"),
  ] {
    expect canonical(parse_net("net \{ x ~ {one} }"))
      == canonical(parse_net("net \{ x ~ {other} }"))
  }
}

// How a grid's nodes are turned: all alike, as mirror images in every other column, or by quarter
// turns around each square of four.
type Tiling = plain | mirrored | pinwheel

// A closed grid of W's, whose sides have to be even. Its nodes can all look alike until a walk has
// gone round it. If it's flipped, it's on a Klein bottle, and otherwise on a torus.
fn closed_grid(width: Size, height: Size, tiling: Tiling, is_flipped: Bool) -> Drawing {
  var cells = List<Cell>()
  for y in 0..height {
    for x in 0..width {
      wrapped = (height - 1) * width + if is_flipped { width - 1 - x } else { x }
      above = if y > 0 { (y - 1) * width + x } else { wrapped }
      (here, left) = (y * width + x, y * width + (x + width - 1) % width)
      var wires: List<Int> = [2 * here + 1, 2 * here, 2 * left + 1, 2 * above]
      if tiling == :mirrored and x % 2 == 1 { wires.swap(0, 2) }
      turns = if tiling == :pinwheel { [[0, 3], [1, 2]][y % 2][x % 2] } else { 0 }
      cells.push(Cell { shape: :w, wires: wires[turns..] + wires[..turns] })
    }
  }

  Drawing { outside: [], cells }
}

test "a closed grid doesn't take quadratic time, however it's tiled and joined" {
  (width, height) = each((160, 160), (120, 180), (2000, 10))
  grid = closed_grid(width, height, each(Tiling.all), each(true, false))
  expect canonical_form(grid).node_count() == width * height
}

test "a closed grid's form doesn't depend on the order of its nodes" (seed: u32, tiling: Tiling) {
  var rng = random.new(seed)
  var grid = closed_grid(2 * rng.between(1, 6), 2 * rng.between(1, 6), tiling, rng.chance(0.5))
  form = canonical_form(grid)
  rng.shuffle(edit grid.cells)
  expect canonical_form(grid) == form
}
