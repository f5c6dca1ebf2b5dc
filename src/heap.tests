import random
import ./drawings { Drawing, Shape, draw, random_shapes }
import ./helpers { kinds, parse, parse_net }

test "a net is read back as it was loaded, and its pairs are found" (seed: u32) {
  var rng = random.new(seed)
  shapes = random_shapes(edit rng, rng.below(12), Shape.all)
  drawing = Drawing { ..draw(edit rng, rng.below(9), shapes), loops: rng.below(2) }
  net = parse_net(drawing.net_text())
  heap = Heap.load(parse(kinds), net)
  expect heap.diagram() == net

  main_wires = drawing.cells.map(cell => cell.wires[0])
  expect heap.pairs.size == main_wires.size - Set.of(main_wires).size
}

test "a freed block is used again, by a node of its size" {
  (z, p, w) = (Kind(0), Kind(4), Kind(6))
  empty = parse_net("net \{}")
  var heap = Heap.load(parse(kinds), empty)
  narrow = heap.create(z)
  wide = heap.create(w)
  heap.free(narrow, z)
  heap.free(wide, w)
  expect heap.diagram() == empty
  expect heap.create(p) == narrow
  expect heap.create(p) == wide + 8
  expect heap.create(w) == wide
}

test "a net that doesn't fit is refused" {
  net = parse_net("net \{ Z ~ E }")
  expect Heap.load(parse(kinds), net, 12).cell_count() == 12
  expect Heap.load(parse(kinds), net, 11) fails Full {}
}
