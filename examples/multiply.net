# 6 times 7. This needs arithmetic.rules.
net(product) {
  S^6(Z) ~ Mul(product, S^7(Z))
}
