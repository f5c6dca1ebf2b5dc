import ./helpers { folded, kinds, parse, plain_net }

// Returns the net as it's printed, on one line.
fn reprint(text: Str) -> Text {
  board = parse(kinds + text)
  net = plain_net(kinds + text)
  var output = ""
  write_net(board, net.outside_names, folded(net.diagram), piece => output.add(piece))
  output.words().list().join(" ")
}

test "each shape of net is printed as it would be written" {
  for text in [
    "net \{ }",
    "net(a, b) \{ a ~ b }",
    "net(r) \{ r ~ P(S^3(T(Z)), W(w1, E, w1)) }",
    "net(a, b) \{ b ~ S(a) }",
    "net(a) \{ S(a) ~ P(w1, w2) T(w2) ~ T(w1) }",
    "net \{ w1 ~ S(w1) w2 ~ T^3(w2) }",
    "net \{ w1 ~ w1 w2 ~ w2 }",
  ] {
    expect reprint(text) == text
  }
}

test "a vicious circle is opened on the circle, and not on what hangs from it" {
  expect reprint("net \{ x ~ S(Z)  y ~ P(x, T(y)) }") == "net \{ w1 ~ P(S(Z), T(w1)) }"
}

test "a wire never gets the name of an outside connection" {
  expect reprint("net(w1, ww2) \{ w1 ~ W(x, x, ww2) }")
    == "net(w1, ww2) \{ w1 ~ W(www1, www1, ww2) }"
}

test "a term can be nested deeper than the stack" {
  text = "net(r) \{ r ~ {"S(T(".repeat(50_000)}Z{"))".repeat(50_000)} }"
  expect reprint(text) == text
}
