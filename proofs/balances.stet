// The lemma behind the claims in balances.stet.

part of balances

proof fn scaled_total(scaled: [Integer], plain: [Integer], factor: Int) {
  require scaled.size == plain.size
  require every i, balance in scaled { balance.value() == plain[i].value() * factor }

  claim scaled.sum(balance => balance.value()) == plain.sum(balance => balance.value()) * factor

  if scaled.size > 0 {
    scaled_total(scaled[..scaled.size - 1], plain[..plain.size - 1], factor)
  }
}
