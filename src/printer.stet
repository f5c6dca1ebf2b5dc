// Prints a net in the notation that the parser reads. A node is written inside the node that its
// main port faces, so only the other wires need names.
import ./board { Board }
import ./chains { Chain, Folded }
import ./diagram { Diagram, Node, Port }

// What's left to write of a term. A port stands for whatever is there: a node, or a wire's name.
type Piece = port(Port) | comma | close

type Printer {
  board: read Board,
  outside_names: [Text],
  net: read Diagram,
  chains: [Chain],  // By the kinds in `net`.
  is_written: List<Bool>,
  wire_prefix: Text,
  wire_count: Int = 0,
  open_wires: Map<Port, Int> = Map(),  // The number of the wire at each end that's still to come.
}

// Passes the text to `add`, a piece at a time.
pub fn write_net<E>(board: Board, outside_names: [Text], form: Folded, add: fn(Str) fails E)
    fails E {
  net = form.diagram
  var printer = Printer {
    board,
    outside_names,
    net,
    chains: form.chains,
    is_written: List.filled(net.node_count(), false),
    wire_prefix: unused_prefix(outside_names),
  }

  add(heading(outside_names))
  for port in 0..Port(net.layout.outside) {
    peer = net.peers[port]
    if port < peer < net.layout.outside or net.layout.node_headed_by(peer) is not none {
      printer.write_connection(port, peer, add)
    }
  }

  for node in 0..Node(net.node_count()) {
    if net.partner(node) is some(partner) and node < partner {
      printer.write_connection(net.layout.main_port(node), net.layout.main_port(partner), add)
    }
  }

  // Every node that's left leads to a vicious circle, in which each node faces the next. Naming one
  // of a circle's wires opens it up into a term.
  var is_passed = List.filled(net.node_count(), false)
  for start in 0..Node(net.node_count()) {
    if printer.is_written[start] { continue }
    var node = start
    while not is_passed[node] {
      is_passed[node] = true
      node = net.layout.owner(net.peers[net.layout.main_port(node)])
        else panic("a node that faces the outside has been written")
    }

    main = net.layout.main_port(node)
    printer.write_connection(net.peers[main], main, add)
  }

  for _ in 0..net.loops {
    name = printer.wire_name(printer.new_wire())
    add("  {name} ~ {name}\n")
  }

  add("}\n")
}

pub fn heading(outside_names: [Text]) -> Text {
  if outside_names.is_empty() { "net \{\n" } else { "net({outside_names.join(", ")}) \{\n" }
}

// Returns a prefix that doesn't spell any of the names when a number follows it.
pub fn unused_prefix(names: [Text]) -> Text {
  var prefix = "w"
  while names.any(name => name.strip_prefix(prefix) is some(rest) and rest.to_u64() is not none) {
    prefix.add("w")
  }

  prefix
}

fn Printer.new_wire(edit self) -> Int {
  @wire_count += 1
  @wire_count
}

fn Printer.wire_name(self, number: Int) -> Text { "{@wire_prefix}{number}" }

// Returns the name of the wire at a port. It's called once for each end.
fn Printer.name_wire(edit self, port: Port) -> Text {
  if @open_wires.swap_remove(port) is some(number) { return @wire_name(number) }
  number = @new_wire()
  @open_wires[@net.peers[port]] = number
  @wire_name(number)
}

fn Printer.write_connection<E>(edit self, left: Port, right: Port, add: fn(Str) fails E) fails E {
  add("  ")
  @write_term(left, add)
  add(" ~ ")
  @write_term(right, add)
  add("\n")
}

fn Printer.unwritten_node_at(self, port: Port) -> Node? {
  node = try @net.layout.node_headed_by(port)
  if @is_written[node] { none } else { node }
}

// Like the parser, this doesn't recurse, since terms can be nested millions deep.
fn Printer.write_term<E>(edit self, root: Port, add: fn(Str) fails E) fails E {
  var pieces: List<Piece> = [:port(root)]
  while pieces.pop() is some(piece) {
    match piece {
      :comma => add(", ")
      :close => add(")")
      :port(port) => if port < @net.layout.outside {
        add(@outside_names[port])
      } else if @unwritten_node_at(port) is some(node) {
        @write_node(node, edit pieces, add)
      } else {
        add(@name_wire(port))
      }
    }
  }
}

// Writes a node or a chain up to its `(`, and leaves the rest in `pieces`.
fn Printer.write_node<E>(edit self, node: Node, edit pieces: List<Piece>, add: fn(Str) fails E)
    fails E {
  layout = @net.layout
  chain = @chains[layout.kinds[node]]
  @is_written[node] = true
  add(@board.kinds[chain.kind].name)
  if layout.arity(node) == 0 { return }

  if chain.length > 1 { add("^{chain.length}") }
  add("(")
  for port in reverse layout.main_port(node) + 1..layout.end_port(node) {
    pieces.push(if port + 1 == layout.end_port(node) { :close } else { :comma })
    pieces.push(:port(@net.peers[port]))
  }
}
