# Lafont's interaction combinators, and a net that makes a copy of itself and erases the rest.
# It never finishes, so run it with --limit, and with --order oldest so that the erasers keep up.
node γ(a, b), δ(a, b), ε

rule γ(a, b) >< γ(c, d) { a ~ d, b ~ c }
rule δ(a, b) >< δ(c, d) { a ~ c, b ~ d }
rule ε >< ε {}
rule γ(a, b) >< ε { a ~ ε, b ~ ε }
rule δ(a, b) >< ε { a ~ ε, b ~ ε }
rule γ(a, b) >< δ(c, d) { a ~ δ(p, q), b ~ δ(r, s), c ~ γ(p, r), d ~ γ(q, s) }

net {
  γ(ε, x) ~ δ(x, ε)
}
