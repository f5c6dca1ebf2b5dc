# Lists. Read arithmetic.rules first, for the numbers.
node Nil, Cons(head, tail)

# xs ~ Append(r, ys) makes r the items of xs and then those of ys.
node Append(r, ys)
rule Nil         >< Append(r, ys) { r ~ ys }
rule Cons(x, xs) >< Append(r, ys) { r ~ Cons(x, rest), xs ~ Append(rest, ys) }

# xs ~ Reverse(r, Nil) makes r the items of xs, last first.
node Reverse(r, done)
rule Nil         >< Reverse(r, done) { r ~ done }
rule Cons(x, xs) >< Reverse(r, done) { xs ~ Reverse(r, Cons(x, done)) }

# xs ~ Sum(r) adds up a list of numbers.
node Sum(r)
rule Nil         >< Sum(r) { r ~ Z }
rule Cons(x, xs) >< Sum(r) { x ~ Add(r, rest), xs ~ Sum(rest) }

# xs ~ Sort(r) sorts a list of numbers, by inserting each into the sorted rest.
node Sort(r), Insert(r, y)
rule Nil         >< Sort(r)      { r ~ Nil }
rule Cons(x, xs) >< Sort(r)      { xs ~ Sort(Insert(r, x)) }
rule Nil         >< Insert(r, y) { r ~ Cons(y, Nil) }
rule Cons(x, xs) >< Insert(r, y) { r ~ Cons(low, rest), x ~ Order(low, high, y), xs ~ Insert(rest, high) }
