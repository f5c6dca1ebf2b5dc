# Sorts [3, 1] followed by [4, 0, 2]. This needs arithmetic.rules and lists.rules.
net(sorted) {
  front ~ Cons(S^3(Z), Cons(S(Z), Nil))
  back ~ Cons(S^4(Z), Cons(Z, Cons(S^2(Z), Nil)))
  front ~ Append(Sort(sorted), back)
}
