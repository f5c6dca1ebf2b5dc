// Random bodies for tests, as they'd be typed, with nested terms and powers.
import random { Rng }

// A node or a diagram that a random body can use.
pub data Choice { name: Text, arity: Size }

// Each wire in the term is left as a `?`.
fn random_term(edit rng: Rng, choices: [Choice], depth: Int) -> Text {
  if depth == 0 or rng.chance(0.3) { return "?" }
  Choice { name, arity } = choices[rng.below(choices.size)]
  if arity == 0 { return name }
  power = if arity == 1 and rng.chance(0.4) { "^{rng.below(4)}" } else { "" }
  arguments = List.filled_by(arity, _ => random_term(edit rng, choices, depth - 1))
  "{name}{power}({arguments.join(", ")})"
}

// It's often only wires, or only one node or use. The outside connections are o0, o1 and so on.
pub fn random_body(edit rng: Rng, choices: [Choice], outside: Size, lines: Size) -> Text {
  var text = ""
  for _ in 0..lines {
    left = random_term(edit rng, choices, rng.below(3))
    text.add("{left} ~ {random_term(edit rng, choices, rng.between(1, 2))}\n")
  }

  while text.count("?") < outside { text.add("? ~ ?\n") }
  if (text.count("?") - outside) % 2 == 1 { text.add("? ~ Z\n") }
  var wires = List.filled_by(text.count("?"), at => {
    if at < outside { "o{at}" } else { "x{(at - outside) / 2}" }
  })

  rng.shuffle(edit wires)
  var body = "\{\n"
  for piece in text.split('?') { body.add(piece + (wires.pop() else "}\n")) }
  body
}

pub fn outside_names(first: Int, end: Int) -> Text {
  List.filled_by(end - first, at => "o{first + at}").join(", ")
}
