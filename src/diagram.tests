import sim
import tasks

fn is_accepted(peers: [Port]) -> Bool {
  _ = tasks.isolated(() => Diagram(Layout(4), peers, 0).loops) catch _ { return false }
  true
}

test "a diagram can't be made with a loose, shared or stray wire" {
  sim.allow_panics(4)
  expect is_accepted([1, 0, 3, 2])
  expect not is_accepted([1, 0, 2, 3])
  expect not is_accepted([1, 0, 3, 0])
  expect not is_accepted([1, 0, 3, 4])
  expect not is_accepted([1, 0])
}

test "a node's ports come after the outside connections" {
  var layout = Layout(2)
  expect layout.add(7, 1) == 2
  expect layout.owner(1) is none and layout.owner(3) == 0
  expect layout.node_headed_by(2) == 0 and layout.node_headed_by(3) is none
}
