# Notes

## Open questions about the spec
- The spec doesn't say what happens to a rule for two nodes of the same kind that treats them differently. Its result would depend on which node came first, which breaks rule 3 below, so it's refused.
- The spec doesn't say whether a pair with no rule is an error. Here it isn't: the pair is reported with the counts, and the exit code is 0.
- The spec doesn't say what to do with a net that never finishes. It runs until it's interrupted or memory runs out, unless the user gives a limit on rewrites.

## Rules that must always hold
1. Every port always has exactly one wire.
2. A rule that loses or repeats an outside connection is refused.
3. A net that finishes gives the same result and the same counts in any order.
4. A rewrite does just what its rule says, and is counted once, under that rule.
5. A pair with no rule is left in place and reported, and every other pair is rewritten.
6. The printed net is the whole net, with nothing lost or added.
7. A rewrite reuses the nodes that it consumes, so a long run of a small net needs little memory.
