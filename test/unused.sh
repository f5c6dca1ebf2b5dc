#!/bin/bash
# Rules and kinds that a run never uses only cost it a one-time setup. So the built program,
# $PROGRAM, should take about as long on both as on the unused ones and the work apart, and give the
# same output.
set -eu
. "$(dirname "$0")/timing.bash"
examples=$(dirname "$0")/../examples

cat "$examples/arithmetic.rules" "$examples/lists.rules" - > rules <<'RULES'
node One, Two, Three
rule S(x) >< One { x ~ Two }
rule S(x) >< Two { x ~ Three }
rule Z >< Three {}
rule Nil >< Erase {}
rule Cons(x, xs) >< Erase { x ~ Erase, xs ~ Erase }
diagram xs ~ Item(rest) { xs ~ Cons(Z, rest) }
RULES

# Things that go unused. The last rule would apply if a chain were longer.
seq -f 'node K%g' 100000 > many_kinds
seq 300 | sed 's/.*/node K&, Is&(r) rule Is&(r) >< _ { r ~ K& }/' > many_rules
seq -f 'diagram x ~ D%g { x ~ S(Z) }' 50000 > many_diagrams
echo 'rule Nil >< Nil { S^200000(Z) ~ Erase }' > large_rule
echo 'rule S(x) >< Three { x ~ S^200000(Z) }' > near_rule

# Equations that use each part of the machine and each sort of result.
seq 2000 | sed 's/.*/\
equation product&(r) { S^3(Z) ~ Mul(r, S^20(Z)) } = { r ~ S^60(Z) }\
equation tree&(r) { Item^20(r) ~ Erase } = { Item^20(Nil) ~ Erase, r ~ Erase }\
equation stuck& { Z ~ Z, x ~ S(x) } = { S(y) ~ y, Z ~ Z }\
equation short& { S^2(Z) ~ One } = {}/' > equations
echo 'equation nothing {} = {}' > no_equations

for unused in many_kinds many_rules many_diagrams large_rule near_rule; do
  for options in --check '--check --order oldest' '--check --limit 1000'; do
    expect_as_fast "$unused with $options" 150 "$options rules $unused equations" \
      "$options rules $unused no_equations" "$options rules equations"
    cmp out other
  done
done

# Kinds that come first. They may be in rules, and in a body that the run doesn't reduce.
seq 300 | sed 's/.*/node K&(n)/' > first_kinds
chain="$(seq -f 'K%g(' 300)Z$(yes ')' | head -n 300)"
seq 300 | sed 's/.*/rule K&(n) >< Erase { n ~ Erase }/' > their_rules
echo "diagram r ~ All { r ~ $chain } rule K1(n) >< Z { n ~ All }" >> their_rules
echo "equation all(r) { r ~ $chain } = { r ~ All }" > their_equation
echo "net(r) { r ~ $chain }" > their_net

# The counter takes no shortcut, and the others do.
"$(dirname "$0")/../bench/loads.sh" loads
sed -i 's/S^20000000/S^5000000/' loads/counter.net
for name in counter ackermann sort reverse; do
  for options in '' '--limit 1000000000'; do
    case $name$options in ackermann?* | sort?*) continue ;; esac

    # The list's time is nearly all setup, since it's read from 40 MB and then renumbered.
    percent=$([ $name = reverse ] && echo 300 || echo 150)
    expect_as_fast "$name $options after unused kinds" $percent \
      "$options first_kinds loads/$name.net their_rules their_equation" "$options loads/$name.net"
    cmp out other
  done
done

sed 's/^net(r) \(.*\)/equation count(r) \1 = \1/' loads/counter.net > counter_equation
expect_as_fast 'an equation after unused kinds' 150 \
  '--check first_kinds counter_equation their_rules their_net' '--check counter_equation'
cmp out other
