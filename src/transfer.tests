import random
import ./canonical { canonical }
import ./drawings { Drawing, Shape, draw, random_shapes }
import ./helpers { diagram_of, kinds, parse_heap, plain_net }

test "a net is read back as it was written, and its pairs are found" (seed: u32) {
  var rng = random.new(seed)
  shapes = random_shapes(edit rng, rng.below(12), Shape.all)
  drawing = Drawing { ..draw(edit rng, rng.below(9), shapes), loops: rng.below(2) }
  text = kinds + drawing.net_text()
  (board, heap) = parse_heap(text)
  expect canonical(diagram_of(board, heap)) == canonical(plain_net(text).diagram)

  main_wires = drawing.cells.map(cell => cell.wires[0])
  expect heap.pairs.size == main_wires.size - Set.of(main_wires).size
}
