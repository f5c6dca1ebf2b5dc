#!/bin/sh
# Runs the built program, $PROGRAM, on long reductions and large nets.
set -eu
examples=$(dirname "$0")/../examples

reduce() {
  "$PROGRAM" "$examples/arithmetic.rules" "$examples/lists.rules" "$@"
}

expect_line() {
  grep -qxF -- "$2" "$1" || { echo "expected '$2' in $1, but got: $(head -c 500 "$1")"; exit 1; }
}

# 67 million rewrites in 30 seconds is over 2 million a second. With shortcuts it takes a few
# milliseconds, and the other orders, which have none, take a few seconds.
start=$(date +%s)
reduce "$examples/ackermann.net" > newest
seconds=$(($(date +%s) - start))
[ "$seconds" -le 30 ] || { echo "the Ackermann example took $seconds seconds"; exit 1; }
expect_line newest '  answer ~ S^8189(Z)'
expect_line newest '# 67,059,751 rewrites'

for order in oldest random; do
  reduce --order $order "$examples/ackermann.net" | cmp - newest
done

# A result of four million nodes.
echo 'net(r) { S^2000(Z) ~ Mul(r, S^2000(Z)) }' | reduce - > product
expect_line product '  r ~ S^4000000(Z)'

# A list of a million items is nested a million deep, in the input and in the output.
repeat() { yes "$1" | head -n "$2" | tr -d '\n'; }
list() { repeat "Cons($1, Cons($2, " 500000; printf Nil; repeat ')' 1000000; }
{ printf 'net(r) { Reverse(r, Nil) ~ '; list Z 'S(Z)'; echo ' }'; } | reduce - | sed -n 2p > reversed
{ printf '  r ~ '; list 'S(Z)' Z; echo; } | cmp - reversed

# Many pairs with no rule, and a large ring, none of which touch the outside.
{ echo 'net { x ~ S^1000000(x)'; yes 'Z ~ Nil' | head -n 500000; echo '}'; } | reduce - > islands
expect_line islands '  w1 ~ S^1000000(w1)'
expect_line islands '# 500,000 pairs with no rule'

# The loads that the program is tuned on. The counts are those that it gave before it had shortcuts.
"$(dirname "$0")/../bench/loads.sh" loads
for name in ackermann sort trees product reverse; do "$PROGRAM" loads/$name.net > $name; done
expect_line ackermann '  r ~ S^16381(Z)'
expect_line ackermann '# 268,337,194 rewrites'
expect_line sort '# 145,124,159 rewrites'
expect_line trees '# 268,402,689 rewrites'
expect_line trees '#   67,092,481  γ >< δ'
expect_line product '  r ~ S^25000000(Z)'
expect_line product '# 50,020,002 rewrites'
expect_line reverse '# 3,000,001 rewrites'

# A limit turns the shortcuts off.
for name in sort reverse; do "$PROGRAM" --limit 1000000000 loads/$name.net | cmp - $name; done

# A result of ten billion nodes is too large, and then nothing is printed.
code=0
echo 'net(r) { S^100000(Z) ~ Mul(r, S^100000(Z)) }' | reduce - > huge 2> error || code=$?
[ "$code" = 3 ] && [ ! -s huge ] || { echo "the huge product exited with $code"; exit 1; }
expect_line error "rewire: the net has outgrown the machine's 32-bit addresses"
