# Notes

## Open questions about the spec
None.

## Rules that must always hold
1. Every port always has exactly one wire.
2. A rule that loses or repeats an outside connection is refused.
3. A net that finishes gives the same result and the same counts in any order.
4. A rewrite does just what its rule says, and is counted once, under that rule.
5. A pair with no rule is left in place and reported, and every other pair is rewritten.
6. The printed net is the whole net, with nothing lost or added.
7. A rewrite reuses the nodes that it consumes, so a long run of a small net needs little memory.
8. Using a diagram gives the same result and counts as writing its body out by hand.
9. A body that's too large is refused without filling memory.
10. A pair's own rule always wins over a rule with `_`. Where a rule with `_` does apply, it rewrites as fast as the same rule typed out for that kind.
11. An equation holds just when both sides finish as the same net. Each side starts afresh: nothing that an earlier one left changes its answer, its counts or its limit.
12. Looking for a shortcut never makes a run much slower than the same run with `--limit`.
13. Diagrams, rules and kinds that a run never uses cost it no shortcut, and only a one-time setup, however many rewrites or equations it has. For a diagram, that's no more than its text. README.md says which kinds count as used for the speed of single rewrites.

## Other rules
- A mistake in the input is reported as FILE:LINE:COLUMN on standard error, where standard input is named `-`. If the input pauses inside a character, the rest of that character is waited for.
- The input is UTF-8, but a comment can hold any bytes, and a byte-order mark at the start is skipped.
- The counts are in the order of the rules, and leave out any that weren't used. A rule with `_` lists its kinds in the order that they were declared, there and in `--programs`. Pairs with no rule are in the order that their kinds were declared.
- Parts that have no outside connection are reduced and printed like the rest. A closed wire is printed as `w1 ~ w1`, and a circle of nodes that each face the next as `w1 ~ S(w1)`.
- Outside connections keep their names, and other wires become w1, w2 and so on, with more w's if an outside name would clash.
- A net that needs exactly as many rewrites as `--limit` allows has finished. One that's stopped by the limit can differ from one order to another.
- `S^0(x)` is just `x`, and so is `Double^0(x)`, however large the diagram is. A diagram that's only a wire can have any power. One that's only wires or only a chain costs no more for a high power than for a low one, outside a rule.
- A diagram's nodes come where its use does, before its arguments. That decides which pair is the oldest, and how `--programs` numbers new nodes, though a diagram that's just one chain is written from its main port on.
- `_` only fits kinds of node, and never a diagram. A rule whose `_` fits no kind costs no more than its text.
- With shortcuts, rewrites aren't done strictly newest first, which only shows in time and memory.
- A body's ports include its outside connections. Too many ports are reported at the node or the use that passes the limit, and too many closed wires at the body's `}`.
- If the nodes that are typed out in a side of an equation pass the limit of 12 GiB by themselves, that stops the whole run, and doesn't just leave the equation undecided.
- `--check` prints each equation's answer as soon as it has it, and nothing on standard error for one that fails or is undecided. If the left side is undecided, the right isn't reduced.
- In `--programs`, a node only takes over from one of its own class: 0 to 2 auxiliary ports, 3 to 5, and so on.
