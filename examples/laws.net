# Diagrams built from smaller ones, and equations between them. This needs arithmetic.rules.
# Run it with --check for the equations, and without for the net.
diagram n ~ Three     { n ~ S^3(Z) }
diagram x ~ Double(r) { x ~ Copy(y, Add(r, y)) }
diagram x ~ Square(r) { x ~ Copy(y, Mul(r, y)) }
diagram x ~ Times8(r) { x ~ Double^3(r) }

equation twice(r)    { Three ~ Double(r) }         = { r ~ S^6(Z) }
equation scaling(r)  { Three ~ Double(Square(r)) } = { Three ~ Square(Double^2(r)) }
equation zero(r, x)  { Z ~ Add(r, x) }             = { r ~ x }
equation discard     { Three ~ Times8(Erase) }     = {}

net(answer) {
  Three ~ Times8(Square(answer))
}
