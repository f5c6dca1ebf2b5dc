#!/bin/sh
# Writes the nets that rewire is tuned on, and a few of other shapes, into a folder. Each file has
# its own rules. Usage: bench/loads.sh FOLDER
set -eu
examples=$(cd "$(dirname "$0")/../examples" && pwd)
mkdir -p "$1"
cd "$1"

# Writes a file that has the arithmetic and list rules, and then standard input.
with_rules() { cat "$examples/arithmetic.rules" "$examples/lists.rules" - > "$1.net"; }

# Prints a list of $1 random numbers below $2. With a third argument, they're written with no ^.
list() {
  awk -v size="$1" -v below="$2" -v in_full="${3:-}" 'BEGIN {
    number[0] = "Z"
    for (n = 1; n < below; n++) number[n] = in_full ? "S(" number[n - 1] ")" : "S^" n "(Z)"
    seed = 1
    for (i = 0; i < size; i++) {
      seed = seed * 16807 % 2147483647
      printf "Cons(%s, ", number[int(seed / 1024) % below]
    }
    printf "Nil"
    for (i = 0; i < size; i++) printf ")"
  }'
}

# Prints a full binary tree of $1, which is $2 deep and has ε at its leaves.
tree() {
  awk -v kind="$1" -v depth="$2" 'BEGIN {
    for (term = "ε"; depth > 0; depth--) term = kind "(" term ", " term ")"
    printf "%s", term
  }'
}

echo 'net(r) { S^3(Z) ~ Ack(r, S^11(Z)) }' | with_rules ackermann
echo "net(r) { $(list 1200 200) ~ Sort(r) }" | with_rules sort
{ sed '/^net/,$d' "$examples/combinators.net"; echo "net { $(tree γ 13) ~ $(tree δ 13) }"; } > trees.net
echo 'net(r) { S^5000(Z) ~ Mul(r, S^5000(Z)) }' | with_rules product
{ printf 'net(r) { '; list 3000000 4 in_full; echo ' ~ Reverse(r, Nil) }'; } | with_rules reverse

# The others: a tiny net, one made of named wires, one that leaves pairs with no rule, a large
# tree, a long list that's made by diagrams, and a binary counter, whose rules allow no shortcut.
with_rules tiny < "$examples/multiply.net"
awk 'BEGIN {
  print "net(r) { x0 ~ Reverse(r, Nil)"
  for (i = 0; i < 1000000; i++) print "x" i " ~ Cons(Z, x" i + 1 ")"
  print "x1000000 ~ Nil }"
}' | with_rules wires
{ echo 'net { x ~ S^1000000(x)'; yes 'Z ~ Nil' | head -n 500000; echo '}'; } | with_rules islands
awk 'BEGIN {
  term = "Z"
  for (depth = 0; depth < 20; depth++) term = "Cons(" term ", S(" term "))"
  print "net(r) { r ~ " term " }"
}' | with_rules branches
with_rules diagrams <<'END'
diagram xs ~ Item(rest) { xs ~ Cons(Z, rest) }
diagram xs ~ Items(rest) { xs ~ Item^2(Cons(S(Z), rest)) }
net(r) { Items^1000000(Nil) ~ Sum(r) }
END
with_rules counter <<'END'
node O(rest), I(rest), Up(r, carry), Count(r, total)
rule Nil  >< Up(r, carry)    { r ~ I(carry) }
rule O(x) >< Up(r, carry)    { r ~ I(x), carry ~ Erase }
rule I(x) >< Up(r, carry)    { r ~ O(rest), x ~ Up(rest, carry) }
rule Nil  >< Erase           {}
rule Z    >< Count(r, total) { r ~ total }
rule S(n) >< Count(r, total) { n ~ Count(r, next), total ~ Up(next, Nil) }
net(r) { S^20000000(Z) ~ Count(r, Nil) }
END
