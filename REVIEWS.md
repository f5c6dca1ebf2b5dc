# Reviews

## 2027-01-07, at 60c9409

I found no wrong net, count or answer, and no panic. There are two bugs of time and memory.

### Bugs

**1. `--check` takes minutes on one-step equations, if there are many rules that they don't use.** This input has a thousand tests like the README's `IsNil`, and two equations for each:

    awk 'BEGIN {
      print "node True, False"
      for (i = 0; i < 1000; i++) {
        print "node K" i ", Is" i "(r)"
        print "rule Is" i "(r) >< K" i " { r ~ True }  rule Is" i "(r) >< _ { r ~ False }"
        print "equation yes" i "(r) { K" i " ~ Is" i "(r) } = { r ~ True }"
        print "equation no" i "(r) { True ~ Is" i "(r) } = { r ~ False }"
      }
    }' | tmp/main --check

- Right: 2,000 lines of `holds` in a second or two. It's 2,000 rewrites in all, and with the same rules, one equation that has all those pairs takes 1.2 s.
- Seen: the right lines, after 143 s. It doesn't need `_`: with the table of a group of 200 elements typed out as rules, the 19,900 equations that say it commutes take 37 s.

**2. Declaring unused kinds first turns the shortcuts off, with no warning.**

    echo 'net(r) { S^20000(Z) ~ Mul(r, S^50000(Z)) }' > tmp/product.net
    seq -f 'node B%g' 0 255 | tmp/main - examples/arithmetic.rules tmp/product.net

- Right: `S^1000000000(Z)` in about 10 ms, as when the same 256 kinds are declared after arithmetic.rules. README.md says that the default order with no limit takes the shortcuts, and neither it nor NOTES.md makes an exception for the number of kinds or their order.
- Seen: the right net after 70 s, in 13 GB. The ticket's 40,000 times 50,000 takes 10 ms after 248 unused kinds, and after 256 I stopped it at 14 GB. The rate still meets SPEC.md.

### For the owner to decide

README.md or NOTES.md names each of these, and each could hurt a user.

- **A net that never finishes fills memory.** examples/combinators.net, run without `--limit`, had taken 6 GB when I stopped it at 20 s. Should there be a default limit?
- **A large number in a rule is costly even if the rule is never used, and `_` multiplies that.** `rule Big(r) >< _ { r ~ Million }`, where the diagram is `S^1000000(Z)` and ten kinds fit, takes 9 s and 1.2 GB on an empty net. I stopped one rule with `S^100000000(Z)` at 14 GB. The same number in a net costs nothing.
- **Rules with `_` cost memory for pairs that never meet.** 5,000 lines like `node K1 rule K1 >< _ {}` take 7 s and 5.7 GB on an empty net.
- **A result with over 2^32 - 1 ports is thrown away.** 100,000 times 100,000 prints nothing, not even its counts. The equation between 50,000 times 60,000 and 60,000 times 50,000 is undecided, though each result would be one short line.
- **One pair with no rule makes a shared tree costly.** An equation between two shared trees of 2^25 nodes takes about 1 MB, and 3.2 GB with `Leaf ~ Leaf` added to each side.
- **`_` can skip its own rule's kind** (the open question in NOTES.md). With `rule IsZero(r) >< _(x) { r ~ False, x ~ Erase }`, the pair `IsZero(a) ~ IsZero(b)` is reported as having no rule, though the ticket says that `_` fits any kind. That keeps the result the same in any order, but the output doesn't say why the rule was skipped.

### What I tried

- About 76,000 random inputs that finish, against a reducer that I wrote separately. They mixed `_`, own rules, diagrams, powers, erasers, copiers, cycles along chains, repeated list items, closed wires and over 254 kinds. I compared the net, the counts and their order, and the pairs with no rule, in all three orders and at an exact limit. I also stopped them early and resumed from the output, and used `--check` against the result and an altered copy.
- A file cut short at every byte, and 15,000 damaged copies of it.
- Links, pipes, a folder, a file given twice, a full disk, CRLF, a byte-order mark, names outside ASCII, misplaced `_`, odd options, and both sides of the limit on ports.
- A `_` with 100,000 ports, a million named wires, rings of a million nodes, a grid of 160,000 on a Klein bottle, 100,000 equations, and counts of over 10^14.

## 2027-01-07, a second review, at 934d376

I looked where the review above didn't. I also found no wrong net, count or answer, and no panic. There's one more bug of time.

### Bug

**Copying or erasing a long term that ends in a wire takes minutes in the default order, if it has many kinds.** This input copies a word of ten million letters, from an alphabet of 250:

    awk -v k=250 -v n=40000 'BEGIN {
      print "node Copy(a, b)  rule _(x) >< Copy(a, b) { a ~ _(p), b ~ _(q), x ~ Copy(p, q) }"
      for (i = 0; i < k; i++) { print "node L" i "(x)"; word = word "L" i "("; ends = ends ")" }
      print "diagram w ~ Word(x) { w ~ " word "x" ends " }"
      print "net(a, b, x) { Word^" n "(x) ~ Copy(a, b) }"
    }' | tmp/main > tmp/word.out

- Right: a few seconds at most. It's ten million rewrites, and SPEC.md asks for millions a second. `--order oldest`, `--order random` and `--limit 99999999` each print the same output in about 1 s. The default order is as quick if the word ends in a leaf.
- Seen: the right output after 168 s, which is 60,000 rewrites a second. A word of the same length takes 37 s with 100 letters, and 6 s with 26. The rate is as low for a word a tenth as long, with the rules typed out instead of `_`, and with an eraser instead of `Copy`.

### For the owner to decide

README.md or NOTES.md allows the first three, and each could hurt a user.

- **A product can fail one way round, and be instant the other.** With arithmetic.rules, `S(Z) ~ Mul(r, S^2000000000(Z))` takes 10 ms. `S^2000000000(Z) ~ Mul(r, S(Z))` takes 123 s and 13 GB, and then exits with 3 for outgrowing the addresses, though its result is the same short line. A billion times 2 does finish, in 120 s and 9 GB.
- **Which way round a diagram's heading is written can decide whether a tree is shared.** Take the body `{ x ~ Copy(a, b), r ~ Cons(a, b) }`, with rules that copy `Z` and `Cons`. As `diagram r ~ Twin(x)`, an equation with `r ~ Twin^26(Z)` on each side takes 0.7 s and 1 MB. As `diagram x ~ Twin(r)`, which is how the README writes `Double`, the same net is `Z ~ Twin^26(r)`, and that takes over a minute and 2.4 GB.
- **Printing a part whose nodes all look alike can take about a minute.** A grid of 60 × 60 × 60 nodes with its opposite faces joined takes 0.8 s. With one pair of faces joined after a half turn, it takes 55 s, with no rewrite.
- **A mistake isn't reported until its file ends.** Someone who types a bad line at a terminal sees nothing until Ctrl-D, and `yes | tmp/main` keeps reading. It looks deliberate in the code, but neither README.md nor NOTES.md says so.
- **The random order can fall a little short of the README's two million rewrites a second.** The README's two trees, 13 deep, took 161 s, which is 1.7 million a second. `--order oldest` took 6 s. A faster computer might meet it.

### What I tried

- 28,000 nets with no outside connection, built as covers of a small graph so that their nodes look alike. I checked each against a shuffled copy, its own output and another cover, and compared `--check` with a search from every node.
- 70,000 rules for nodes with up to 12 auxiliary ports. I carried out each `--programs` listing separately, and used `--check` to compare that and the rule's body with the machine's result, also with the pair's own ports wired together.
- 9,500 random programs on numbers and lists, with open ends and up to three million rewrites, in all three orders.
- 2,200 lists of up to 15,000 items, copied and compared with known text. They came through a pipe in small pieces, with comments that look like items, and names of up to 140,000 bytes. Some had a mistake, whose line and column I checked.
- Factorials, powers, Fibonacci numbers, ranges, repeated halving, and chains of over 2^32 nodes on the way to a small result. Also rings that almost repeat, 500,000 nested diagrams, and over 2^32 closed wires in an equation's results.
- A terminal, signals, non-blocking pipes, a read that fails partway, closed input and output, odd file names, 5,000 files, and piping the program into itself.
- The 16 given cases, which pass, and the README's table of times and memory, which holds.
