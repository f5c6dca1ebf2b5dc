import ./helpers { diagram_of, kinds, parse, parse_net }

test "a freed block is used again, by a node of its size" {
  (s, p, w) = (Kind(2), Kind(4), Kind(6))
  var heap = Heap(0)
  narrow = heap.create(s, 1)
  wide = heap.create(w, 3)
  heap.free(narrow, 1)
  heap.free(wide, 2)
  expect diagram_of(parse(kinds), heap) == parse_net("net \{}")
  expect heap.create(p, 2) == narrow
  expect heap.create(p, 2) == narrow + 1
  expect heap.create(w, 3) == wide
}

test "a net that doesn't fit is refused" {
  var heap = Heap(0)
  heap.capacity = heap.first_node + 3
  _ = heap.create(6, 3)
  expect heap.create(6, 3) fails Full {}
  _ = heap.create(4, 2)
  expect heap.create(4, 2) fails Full {}
}
