#!/bin/bash
# Looking for a shortcut never makes a run much slower than it is with --limit, which takes none.
# This tries the built program, $PROGRAM, on nets that tempt each sort of shortcut and then miss it,
# or gain little by it.
set -eu
. "$(dirname "$0")/timing.bash"

cat > sweeps <<'RULES'
node Erase, Copy(a, b)
rule _ >< Erase {}
rule _(x) >< Erase { x ~ Erase }
rule _(x, y) >< Erase { x ~ Erase, y ~ Erase }
rule _ >< Copy(a, b) { a ~ _, b ~ _ }
rule _(x) >< Copy(a, b) { a ~ _(p), b ~ _(q), x ~ Copy(p, q) }
rule _(x, y) >< Copy(a, b) { a ~ _(p, r), b ~ _(q, s), x ~ Copy(p, q), y ~ Copy(r, s) }

# Neither sweeps through Stop, though both have a rule for it.
node Leaf, Fork(l, r), Stop
rule Stop >< Erase { Leaf ~ Erase }
rule Stop >< Copy(a, b) { a ~ Leaf, b ~ Leaf }
RULES

# Compares the two runs of the net on standard input, after those rules. $1 names it.
compare() {
  cat sweeps - > net
  expect_as_fast "$1" 300 net '--limit 1000000000000 net'
  cmp out other
}

# Prints the diagram Word, which has each of $1 letters once. $2 declares a letter's ports, and $3
# is what comes between its name and the next letter.
word() {
  awk -v letters="$1" -v ports="$2" -v opener="$3" 'BEGIN {
    for (i = 0; i < letters; i++) print "node L" i ports
    printf "diagram w ~ Word(x) { w ~ "
    for (i = 0; i < letters; i++) printf "L%d%s", i, opener
    printf "x"
    for (i = 0; i < letters; i++) printf ")"
    print " }"
  }'
}

# Words of a million letters, by their alphabet, the shape of a letter, their end and the agent.
tree='Fork(Fork(Fork(Leaf, Leaf), Leaf), Fork(Leaf, Leaf))'
for letters in 26 240 5000; do
  for letter in '(x);(' '(x);^2(' '(x, y);(Leaf, ' "(x, y);($tree, "; do
    for end in x Leaf Stop; do
      for agent in Erase 'Copy(Erase, Erase)'; do
        length=$((${#letter} > 20 ? 300000 : 1000000))
        outside=$([ $end != x ] || echo x)
        compare "$letters letters $letter to $end, and $agent" < <(
          word $letters "${letter%;*}" "${letter#*;}"
          echo "net($outside) { Word^$((length / letters))($end) ~ $agent }"
        )
      done
    done
  done
done

# Many trees that are only just large enough to share, on a list that has no sweep.
for agent in Erase 'Copy(Erase, Erase)'; do
  compare "small trees, and $agent" <<RULES
node Each
rule Fork(item, rest) >< Each { item ~ $agent, rest ~ Each }
diagram xs ~ Item(rest) { xs ~ Fork($tree, rest) }
net(x) { Item^500000(x) ~ Each }
RULES
done

# Shared trees of many kinds, each inside the next, with Stop at the bottom. Only Twin sweeps them,
# and then each of its 2,000 copies is erased.
for letters in 240 2000; do
  compare "nested trees of $letters letters" < <(
    word $letters '(x)' '('
    cat <<RULES
node Twin(a, b)
rule _ >< Twin(a, b) { a ~ _, b ~ _ }
rule _(x) >< Twin(a, b) { a ~ _(p), b ~ _(q), x ~ Twin(p, q) }
diagram r ~ Drop(x) { x ~ Twin(Erase, r) }
diagram r ~ Grow(x) { r ~ Drop(L0(L1(L0(L1(L0(L1(L0(L1(x))))))))) }
net { Erase ~ Drop^2000(Grow^200(Word(Stop))) }
RULES
  )
done

# Short chains, and 14,400 rules that have no cycle, since they add to a tree.
compare 'many rules with no cycle' < <(
  word 120 '(x)' '^2('
  for at in $(seq 120); do
    echo "node A$at(y) rule _(x) >< A$at(y) { x ~ A$at(Fork(y, Leaf)) } rule Leaf >< A$at(y) { y ~ Erase }"
  done

  echo "net { $(seq -f 'Word^50(Leaf) ~ A%g(Leaf)' 120) }"
)

# Short chains, and an agent with so many ports that its rule hardly touches any.
for ports in 10 1000; do
  compare "an agent with $ports ports" < <(
    names=$(seq -s , -f 'a%g' $ports)
    word 2 '(x)' '^2('
    echo "node Wide($names) rule _(x) >< Wide($names) { x ~ Wide($names) }"
    echo "net(x, $names) { Word^500000(x) ~ Wide($names) }"
  )
done
