fn Sketch.connect_names(edit self, a: Str, b: Str) {
  first = @mention(a)
  second = @mention(b)
  @connect(first, second)
}

test "a node's ports are wired to the outside by name" {
  var sketch = Sketch(["a", "b"])
  main = sketch.add_ports(2)
  b = sketch.mention("b")
  a = sketch.mention("a")
  sketch.connect(:port(main), b)
  sketch.connect(:port(main + 1), a)
  net = sketch.finish()
  expect net.peers == [3, 2, 1, 0] and net.loops == 0
}

test "a chain of names is one wire" {
  var sketch = Sketch(["a", "b"])
  for (from, to) in [("x", "y"), ("b", "y"), ("a", "x")] { sketch.connect_names(from, to) }
  net = sketch.finish()
  expect net.peers == [1, 0] and net.loops == 0
}

test "a ring of names is a closed loop" {
  var sketch = Sketch([])
  for (from, to) in [("x", "y"), ("z", "z"), ("x", "y")] { sketch.connect_names(from, to) }
  expect sketch.finish().loops == 2
}

test "a wire with one end or three is refused" {
  var lost = Sketch(["a", "b", "c"])
  lost.connect_names("a", "c")
  expect lost.finish() fails Miswired { mention: 1, ends: 1 }

  var repeated = Sketch(["a", "b", "c"])
  repeated.connect_names("a", "b")
  repeated.connect_names("b", "c")
  expect repeated.finish() fails Miswired { mention: 1, ends: 3 }
}
