# A(3, 10) is 8189, which takes a great many rewrites. This needs arithmetic.rules.
net(answer) {
  S^3(Z) ~ Ack(answer, S^10(Z))
}
