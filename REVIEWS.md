# Reviews

## 2027-01-07, at 60c9409

I found no wrong net, count or answer, and no panic. There are two bugs of time and memory.

### Bugs

**1. `--check` takes minutes on one-step equations, if there are many rules that they don't use.** This input has a thousand tests like the README's `IsNil`, and two equations for each:

    awk 'BEGIN {
      print "node True, False"
      for (i = 0; i < 1000; i++) {
        print "node K" i ", Is" i "(r)"
        print "rule Is" i "(r) >< K" i " { r ~ True }  rule Is" i "(r) >< _ { r ~ False }"
        print "equation yes" i "(r) { K" i " ~ Is" i "(r) } = { r ~ True }"
        print "equation no" i "(r) { True ~ Is" i "(r) } = { r ~ False }"
      }
    }' | tmp/main --check

- Right: 2,000 lines of `holds` in a second or two. It's 2,000 rewrites in all, and with the same rules, one equation that has all those pairs takes 1.2 s.
- Seen: the right lines, after 143 s. It doesn't need `_`: with the table of a group of 200 elements typed out as rules, the 19,900 equations that say it commutes take 37 s.

**2. Declaring unused kinds first turns the shortcuts off, with no warning.**

    echo 'net(r) { S^20000(Z) ~ Mul(r, S^50000(Z)) }' > tmp/product.net
    seq -f 'node B%g' 0 255 | tmp/main - examples/arithmetic.rules tmp/product.net

- Right: `S^1000000000(Z)` in about 10 ms, as when the same 256 kinds are declared after arithmetic.rules. README.md says that the default order with no limit takes the shortcuts, and neither it nor NOTES.md makes an exception for the number of kinds or their order.
- Seen: the right net after 70 s, in 13 GB. The ticket's 40,000 times 50,000 takes 10 ms after 248 unused kinds, and after 256 I stopped it at 14 GB. The rate still meets SPEC.md.

### For the owner to decide

README.md or NOTES.md names each of these, and each could hurt a user.

- **A net that never finishes fills memory.** examples/combinators.net, run without `--limit`, had taken 6 GB when I stopped it at 20 s. Should there be a default limit?
- **A large number in a rule is costly even if the rule is never used, and `_` multiplies that.** `rule Big(r) >< _ { r ~ Million }`, where the diagram is `S^1000000(Z)` and ten kinds fit, takes 9 s and 1.2 GB on an empty net. I stopped one rule with `S^100000000(Z)` at 14 GB. The same number in a net costs nothing.
- **Rules with `_` cost memory for pairs that never meet.** 5,000 lines like `node K1 rule K1 >< _ {}` take 7 s and 5.7 GB on an empty net.
- **A result with over 2^32 - 1 ports is thrown away.** 100,000 times 100,000 prints nothing, not even its counts. The equation between 50,000 times 60,000 and 60,000 times 50,000 is undecided, though each result would be one short line.
- **One pair with no rule makes a shared tree costly.** An equation between two shared trees of 2^25 nodes takes about 1 MB, and 3.2 GB with `Leaf ~ Leaf` added to each side.
- **`_` can skip its own rule's kind** (the open question in NOTES.md). With `rule IsZero(r) >< _(x) { r ~ False, x ~ Erase }`, the pair `IsZero(a) ~ IsZero(b)` is reported as having no rule, though the ticket says that `_` fits any kind. That keeps the result the same in any order, but the output doesn't say why the rule was skipped.

### What I tried

- About 76,000 random inputs that finish, against a reducer that I wrote separately. They mixed `_`, own rules, diagrams, powers, erasers, copiers, cycles along chains, repeated list items, closed wires and over 254 kinds. I compared the net, the counts and their order, and the pairs with no rule, in all three orders and at an exact limit. I also stopped them early and resumed from the output, and used `--check` against the result and an altered copy.
- A file cut short at every byte, and 15,000 damaged copies of it.
- Links, pipes, a folder, a file given twice, a full disk, CRLF, a byte-order mark, names outside ASCII, misplaced `_`, odd options, and both sides of the limit on ports.
- A `_` with 100,000 ports, a million named wires, rings of a million nodes, a grid of 160,000 on a Klein bottle, 100,000 equations, and counts of over 10^14.
