# Natural numbers in unary: 3 is S(S(S(Z))), or S^3(Z) for short.
# An operation's main port faces the number that it takes apart.
node Z, S(n)

node Erase, Copy(a, b)
rule Z    >< Erase      {}
rule S(x) >< Erase      { x ~ Erase }
rule Z    >< Copy(a, b) { a ~ Z, b ~ Z }
rule S(x) >< Copy(a, b) { a ~ S(x1), b ~ S(x2), x ~ Copy(x1, x2) }

# x ~ Add(r, y) makes r the sum of x and y.
node Add(r, y)
rule Z    >< Add(r, y) { r ~ y }
rule S(x) >< Add(r, y) { r ~ S(rest), x ~ Add(rest, y) }

# x ~ Mul(r, y) makes r their product.
node Mul(r, y)
rule Z    >< Mul(r, y) { r ~ Z, y ~ Erase }
rule S(x) >< Mul(r, y) { y ~ Copy(Add(r, rest), y2), x ~ Mul(rest, y2) }

# x ~ Ack(r, y) makes r the Ackermann function of x and y.
node Ack(r, y), Ack'(r, x)
rule Z    >< Ack(r, y)  { r ~ S(y) }
rule S(x) >< Ack(r, y)  { y ~ Ack'(r, x) }
rule Z    >< Ack'(r, x) { x ~ Ack(r, S(Z)) }
rule S(y) >< Ack'(r, x) { x ~ Copy(Ack(r, inner), x2), y ~ Ack'(inner, x2) }

# x ~ Order(low, high, y) makes low the smaller of x and y, and high the larger.
node Order(low, high, y), Order'(low, high, x)
rule Z    >< Order(low, high, y)  { low ~ Z, high ~ y }
rule S(x) >< Order(low, high, y)  { y ~ Order'(low, high, x) }
rule Z    >< Order'(low, high, x) { low ~ Z, high ~ S(x) }
rule S(y) >< Order'(low, high, x) { low ~ S(l), high ~ S(h), x ~ Order(l, h, y) }
