#!/bin/sh
# Runs the built program, $PROGRAM, on long reductions and large nets.
set -eu
examples=$(dirname "$0")/../examples

reduce() {
  "$PROGRAM" "$examples/arithmetic.rules" "$examples/lists.rules" "$@"
}

expect_line() {
  grep -qxF -- "$2" "$1" || { echo "expected '$2' in $1, but got: $(head -c 500 "$1")"; exit 1; }
}

# 67 million rewrites in 30 seconds is over 2 million a second. It usually takes about 2 seconds.
start=$(date +%s)
reduce "$examples/ackermann.net" > newest
seconds=$(($(date +%s) - start))
[ "$seconds" -le 30 ] || { echo "the Ackermann example took $seconds seconds"; exit 1; }
expect_line newest '  answer ~ S^8189(Z)'
expect_line newest '# 67,059,751 rewrites'

for order in oldest random; do
  reduce --order $order "$examples/ackermann.net" | cmp - newest
done

# A result of four million nodes.
echo 'net(r) { S^2000(Z) ~ Mul(r, S^2000(Z)) }' | reduce - > product
expect_line product '  r ~ S^4000000(Z)'

# A list of a million items is nested a million deep, in the input and in the output.
repeat() { yes "$1" | head -n "$2" | tr -d '\n'; }
list() { repeat "Cons($1, Cons($2, " 500000; printf Nil; repeat ')' 1000000; }
{ printf 'net(r) { Reverse(r, Nil) ~ '; list Z 'S(Z)'; echo ' }'; } | reduce - | sed -n 2p > reversed
{ printf '  r ~ '; list 'S(Z)' Z; echo; } | cmp - reversed

# Many pairs with no rule, and a large ring, none of which touch the outside.
{ echo 'net { x ~ S^1000000(x)'; yes 'Z ~ Nil' | head -n 500000; echo '}'; } | reduce - > islands
expect_line islands '  w1 ~ S^1000000(w1)'
expect_line islands '# 500,000 pairs with no rule'
