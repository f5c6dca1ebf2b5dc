#!/bin/sh
# Runs the built program, $PROGRAM, on long reductions and large nets.
set -eu
examples=$(dirname "$0")/../examples

reduce() {
  "$PROGRAM" "$examples/arithmetic.rules" "$examples/lists.rules" "$@"
}

expect_line() {
  grep -qxF -- "$2" "$1" || { echo "expected '$2' in $1, but got: $(head -c 500 "$1")"; exit 1; }
}

# Runs a command with its output in the file $1, and checks that it did at least two million
# rewrites a second, by the count that it printed.
expect_speed() {
  output=$1
  shift
  start=$(date +%s)
  "$@" > "$output"
  seconds=$(($(date +%s) - start))
  rewrites=$(sed -n 's/^# \([0-9,]*\) rewrites$/\1/p' "$output" | tr -d ,)
  [ "$rewrites" -ge $((seconds * 2000000)) ] || {
    echo "$output: $rewrites rewrites took $seconds seconds"
    exit 1
  }
}

expect_speed newest reduce "$examples/ackermann.net"
expect_line newest '  answer ~ S^8189(Z)'
expect_line newest '# 67,059,751 rewrites'

# A limit or another order turns the shortcuts off, so these time single rewrites.
expect_speed limited reduce --limit 1000000000 "$examples/ackermann.net"
expect_speed oldest reduce --order oldest "$examples/ackermann.net"
expect_speed random reduce --order random "$examples/ackermann.net"
for name in limited oldest random; do cmp $name newest; done

# A result of four million nodes.
echo 'net(r) { S^2000(Z) ~ Mul(r, S^2000(Z)) }' | reduce - > product
expect_line product '  r ~ S^4000000(Z)'

# A list of a million items is nested a million deep, in the input and in the output.
repeat() { yes "$1" | head -n "$2" | tr -d '\n'; }
list() { repeat "Cons($1, Cons($2, " 500000; printf Nil; repeat ')' 1000000; }
{ printf 'net(r) { Reverse(r, Nil) ~ '; list Z 'S(Z)'; echo ' }'; } | reduce - | sed -n 2p > reversed
{ printf '  r ~ '; list 'S(Z)' Z; echo; } | cmp - reversed

# Many pairs with no rule, and a large ring, none of which touch the outside.
{ echo 'net { x ~ S^1000000(x)'; yes 'Z ~ Nil' | head -n 500000; echo '}'; } | reduce - > islands
expect_line islands '  w1 ~ S^1000000(w1)'
expect_line islands '# 500,000 pairs with no rule'

# The longest chain that a net can have, beside a pair with no rule.
echo 'net(r) { r ~ S^2147483645(Z), Z ~ Nil }' | reduce - > longest
expect_line longest '  r ~ S^2147483645(Z)'
expect_line longest '# 1 pair with no rule'

# The loads that the program is tuned on. The counts are those that it gave before it had shortcuts.
"$(dirname "$0")/../bench/loads.sh" loads
for name in ackermann sort trees product reverse; do "$PROGRAM" loads/$name.net > $name; done
expect_line ackermann '  r ~ S^16381(Z)'
expect_line ackermann '# 268,337,194 rewrites'
expect_line sort '# 145,124,159 rewrites'
expect_line trees '# 268,402,689 rewrites'
expect_line trees '#   67,092,481  γ >< δ'
expect_line product '  r ~ S^25000000(Z)'
expect_line product '# 50,020,002 rewrites'
expect_line reverse '# 3,000,001 rewrites'

# The counter's rules allow no shortcut, so this times single rewrites with the default options.
expect_speed counter "$PROGRAM" loads/counter.net
expect_line counter '# 79,999,968 rewrites'

# A limit turns the shortcuts off.
for name in sort reverse; do "$PROGRAM" --limit 1000000000 loads/$name.net | cmp - $name; done

# A result of ten billion nodes is too large, and then nothing is printed.
code=0
echo 'net(r) { S^100000(Z) ~ Mul(r, S^100000(Z)) }' | reduce - > huge 2> error || code=$?
[ "$code" = 3 ] && [ ! -s huge ] || { echo "the huge product exited with $code"; exit 1; }
expect_line error "rewire: the net has outgrown the machine's 32-bit addresses"

# Three million items from two small diagrams.
"$PROGRAM" loads/diagrams.net > diagrams
expect_line diagrams '  r ~ S^1000000(Z)'
expect_line diagrams '# 7,000,001 rewrites'

# Equations with two billion nodes, the most closed wires that a side can have, and long lists.
cat > laws <<'END'
diagram a ~ Ring(b) { a ~ b, x ~ x }
diagram xs ~ Items(rest) { xs ~ Cons(Z, Cons(S(Z), rest)) }
diagram xs ~ Reversed(rest) { xs ~ Cons(S(Z), Cons(Z, rest)) }
equation commutes(r) { S^50000(Z) ~ Mul(r, S^40000(Z)) } = { S^40000(Z) ~ Mul(r, S^50000(Z)) }
equation rings { Z ~ Ring^4294967295(Erase) } = { x ~ Ring^4294967294(x) }
equation reverses(r) { Items^1000000(Nil) ~ Reverse(r, Nil) } = { r ~ Reversed^1000000(Nil) }
END
reduce --check laws > answers
printf '%s holds\n' commutes rings reverses | cmp - answers

# The rules are compiled once, and not for each side. This one takes about 0.1 s.
awk 'BEGIN {
  print "rule Nil >< Erase { S^50000(Z) ~ Erase }"
  for (i = 0; i < 5000; i++) print "equation e" i "(r) { S^" i "(Z) ~ Add(r, Z) } = { r ~ S^" i "(Z) }"
}' | reduce --check - > answers
[ "$(grep -c ' holds$' answers)" = 5000 ] || { echo "not every equation held"; exit 1; }

# Rules with _ in place of those for erasing and copying, with and without shortcuts.
cat > general <<'END'
rule _ >< Erase {}
rule _(x) >< Erase { x ~ Erase }
rule _ >< Copy(a, b) { a ~ _, b ~ _ }
rule _(x) >< Copy(a, b) { a ~ _(x1), b ~ _(x2), x ~ Copy(x1, x2) }
END
sed -e '/^rule .* >< \(Erase\|Copy\)/d' -e '/^node Erase/r general' "$examples/arithmetic.rules" > short
"$PROGRAM" short "$examples/ackermann.net" | cmp - newest
expect_speed fitted "$PROGRAM" --limit 1000000000 short "$examples/ackermann.net"
cmp fitted newest

# They fit 100,000 kinds that are declared later.
awk 'BEGIN {
  for (i = 0; i < 100000; i++) print "node K" i "(n)"
  print "net(a, b) { K99999^1000(K0(Z)) ~ Copy(a, b) }"
}' | "$PROGRAM" short - > kinds
expect_line kinds '  b ~ K99999^1000(K0(Z))'
expect_line kinds '#   1,000  K99999 >< Copy'

# Erasing and copying long words of 250 letters that end in a wire. Each takes under a second.
awk 'BEGIN {
  print "node Erase, Copy(a, b)"
  print "rule _(x) >< Erase { x ~ Erase }"
  print "rule _(x) >< Copy(a, b) { a ~ _(p), b ~ _(q), x ~ Copy(p, q) }"
  for (i = 0; i < 250; i++) { print "node L" i "(x)"; word = word "L" i "("; ends = ends ")" }
  print "diagram w ~ Word(x) { w ~ " word "x" ends " }"
  print "net(x) { Word^40000(x) ~ Erase }"
  print "equation copied(a, b, x) { Word^8000(x) ~ Copy(a, b) }"
  print "  = { a ~ Word^8000(p), b ~ Word^8000(q), x ~ Copy(p, q) }"
}' > word
expect_speed erased timeout 20 "$PROGRAM" word
{
  printf 'net(x) {\n  x ~ Erase\n}\n# 10,000,000 rewrites\n'
  seq -f '#   40,000  L%g >< Erase' 0 249
} | cmp - erased
timeout 20 "$PROGRAM" --check word > answers
echo 'copied holds' | cmp - answers

# Two equations of one rewrite for each of a thousand tests, which make a million rules.
awk 'BEGIN {
  print "node True, False"
  for (i = 0; i < 1000; i++) {
    print "node K" i ", Is" i "(r)"
    print "rule Is" i "(r) >< K" i " { r ~ True }  rule Is" i "(r) >< _ { r ~ False }"
    print "equation yes" i "(r) { K" i " ~ Is" i "(r) } = { r ~ True }"
    print "equation no" i "(r) { True ~ Is" i "(r) } = { r ~ False }"
  }
}' | timeout 20 "$PROGRAM" --check > answers
seq 0 999 | sed 's/.*/yes& holds\nno& holds/' | cmp - answers

# A group of 200 elements commutes, by its table.
awk 'BEGIN {
  for (i = 0; i < 200; i++) print "node G" i ", Times" i "(r)"
  for (i = 0; i < 200; i++) for (j = 0; j < 200; j++) {
    print "rule G" i " >< Times" j "(r) { r ~ G" (i + j) % 200 " }"
    if (i < j) print "equation e" i "_" j "(r) { G" i " ~ Times" j "(r) } = { G" j " ~ Times" i "(r) }"
  }
}' | timeout 10 "$PROGRAM" --check > answers
[ "$(grep -c ' holds$' answers)" = 19900 ] || { echo "the group doesn't commute"; exit 1; }
