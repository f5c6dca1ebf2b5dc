# Notes

## Open questions about the spec
- The spec doesn't say what happens to a rule for two nodes of the same kind that treats them differently. Its result would depend on which node came first, which breaks rule 3 below, so it's refused.
- The spec doesn't say whether a pair with no rule is an error. Here it isn't: the pair is reported with the counts, and the exit code is 0.
- The spec doesn't say what to do with a net that never finishes. It runs until it's interrupted or memory runs out, unless the user gives a limit on rewrites.
- The spec calls for wiring programs, and doesn't say whether each rewrite has to run one. In the default order with no limit, a shortcut can do many rewrites in one step, with the same net and counts (README.md). `--limit` or another order runs a program for every rewrite.
- The spec doesn't say how large a rule can be. A wiring program has steps for each node of the rule's body, so `S^4000000(Z)` in a rule takes about 12 s and 1 GB before the first rewrite, and a far longer chain runs out of memory. In the net it costs nothing. Should a wiring program have a step that makes a whole run?
- The spec doesn't say how large a result can be. One with more than 2^32 - 1 ports, such as 100,000 times 100,000, prints nothing, not even its counts. It could be printed as `S^10000000000(Z)`, but couldn't be read back. Should it be?

## Rules that must always hold
1. Every port always has exactly one wire.
2. A rule that loses or repeats an outside connection is refused.
3. A net that finishes gives the same result and the same counts in any order.
4. A rewrite does just what its rule says, and is counted once, under that rule.
5. A pair with no rule is left in place and reported, and every other pair is rewritten.
6. The printed net is the whole net, with nothing lost or added.
7. A rewrite reuses the nodes that it consumes, so a long run of a small net needs little memory.

## Other rules
- Only the first mistake in the input is reported, as FILE:LINE:COLUMN on standard error. Standard input is named `-`.
- The input is UTF-8, but a comment can hold any bytes, and a byte-order mark at the start is skipped.
- The counts are in the order of the rules, and leave out any that weren't used. Pairs with no rule are in the order that their kinds were declared.
- Parts that have no outside connection are reduced and printed like the rest. A closed wire is printed as `w1 ~ w1`, and a circle of nodes that each face the next as `w1 ~ S(w1)`.
- Outside connections keep their names, and other wires become w1, w2 and so on, with more w's if an outside name would clash.
- A net that needs exactly as many rewrites as `--limit` allows has finished. One that's stopped by the limit can differ from one order to another.
- `S^0(x)` is just `x`.
- With shortcuts, rewrites aren't done strictly newest first, which only shows in time and memory. A growing chain or a shared tree takes little memory, so a net that never finishes may run for much longer before memory runs out.
- Ports and links have 32-bit numbers. A diagram in the input with more than 2^32 - 1 ports is refused. A result with more than that, or a net that outgrows 2^32 / 3 blocks (12 GiB), stops the run with nothing printed. A smaller computer runs out of memory first.
- In a wiring program, a node takes over from one of its own class: 0 to 2 auxiliary ports, 3 to 5, and so on. In the heap it keeps the same blocks if it needs as many, and otherwise takes freed ones of its size first.
