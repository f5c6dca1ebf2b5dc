// Joins ports by named wires. A wire's name has to be mentioned exactly twice, once for each end.
// An outside connection uses up one mention, which leaves one for the body.
import ./diagram { Port, TooLarge }

// A finished sketch. The outside connections are its first ports, and `peers` has the port at the
// other end of each port's wire.
pub data Wires { outside: Size, peers: List<Port>, loops: Int }
  where every port, peer in peers { peer < peers.size and peer != port and peers[peer] == port }

// Something that can be connected, which has to happen exactly once.
pub type End = port(Port) | mention(Size)

// A wire that doesn't have two ends. `mention` is its first mention.
pub data Miswired { mention: Size, ends: Int }

pub type Sketch {
  outside: Size,
  peers: List<Port>,
  pub readonly mentions: List<Text>,
  neighbors: List<End>,  // What each mention is connected to.
}

// Starts a sketch whose outside connections have these names, which are its first mentions.
pub fn Sketch.new(outside: [Text]) -> Sketch fails TooLarge {
  if outside.size > Port.max_value() { fail TooLarge {} }
  Sketch {
    outside: outside.size,
    peers: List.filled_by(outside.size, port => Port(port)),
    mentions: copy outside,
    neighbors: List.filled_by(outside.size, port => End.port(Port(port))),
  }
}

// Adds ports in a row, and returns the first.
pub fn Sketch.add_ports(edit self, count: Int) -> Port fails TooLarge {
  first = Port(@peers.size)
  end = Port.of(first + count) else fail TooLarge {}

  // Until it's connected, a port is its own peer, which Wires doesn't accept.
  for port in first..end { @peers.push(port) }
  first
}

pub fn Sketch.mention(edit self, name: Str) -> End {
  end = End.mention(@mentions.size)
  @mentions.push(name)
  @neighbors.push(end)
  end
}

pub fn Sketch.connect(edit self, a: End, b: End) {
  @point(a, b)
  @point(b, a)
}

// A port that's connected to a mention gets its peer later, when `finish` takes the name away.
fn Sketch.point(edit self, from: End, to: End) {
  match from {
    :mention(mention) => @neighbors[mention] = to
    :port(port) => if to is :port(peer) { @peers[port] = peer }
  }
}

fn find_miswired(mentions: [Text]) -> Miswired? {
  claim (result is none) == every name in mentions { mentions.count(other => other == name) == 2 }

  var ends = Map<Text, Int>()
  for done, name in mentions {
    invariant every wire: Text {
      (ends.get(wire) else 0) == mentions[..done].count(other => other == wire)
    }

    ends.increment(name)
  }

  for mention, name in mentions {
    if ends[name] != 2 { return Miswired { mention, ends: ends[name] } }
  }

  none
}

// Joins the two ends of each named wire.
pub fn Sketch.finish(edit self) -> Wires fails Miswired {
  // It's refused if a wire has a loose end or a third one, and for no other reason.
  claim succeeds
    == every name in old @mentions { (old @mentions).count(other => other == name) == 2 }

  if find_miswired(@mentions) is some(wire) { fail wire }

  var first_mentions = Map<Text, Size>(), loops = 0
  for second in 0..@mentions.size {
    first = copy first_mentions.get_or_insert(@mentions[second], second)
    if first == second { continue }
    if @neighbors[first] == :mention(second) {
      loops += 1
    } else {
      @connect(@neighbors[first], @neighbors[second])
    }
  }

  Wires { outside: @outside, peers: replace(edit @peers, []), loops }
}
