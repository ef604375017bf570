// The lemmas behind the claims in posting.stet.

part of posting

// An entry has the same effect, as a fraction of a turn, when the parts are cut finer.
pub proof fn effect_scales(entry: Entry, scale: Int, factor: Int) {
  require scale > 0, factor > 0, fits(entry, scale)

  claim fits(entry, scale * factor)
  claim every name: Text {
    effect(entry, name, scale * factor) == effect(entry, name, scale) * factor
  }

  match entry {
    :occasion(occasion) => {
      quotient_scales(scale, occasion.attendees.size, factor)
      if occasion.cars is none { quotient_scales(scale, occasion.servers.size, factor) }
    }
    :payment(payment) => quotient_scales(scale, payment.amount.denominator.value(), factor)
  }
}

proof fn quotient_scales(n: Int, divisor: Int, factor: Int) {
  require n > 0, factor > 0, divides(divisor, n)

  claim divides(divisor, n * factor) and n * factor / divisor == n / divisor * factor
}
