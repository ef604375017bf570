// How someone who leaves can get even.

part of ledger

// Suggests payments that bring the leaver to zero, and records nothing. A leaver who is behind pays
// those furthest ahead, and one who is ahead is paid by those furthest behind, so that it takes as
// few payments as it can without pushing anyone past zero.
pub fn Ledger.settlement(self, leaver: Str) -> List<Payment> {
  spec direction = if @earned(leaver) < 0 { -1 } else { 1 }

  claim result.sum(payment => payment.amount.in_parts(@scale())) == @earned(leaver) * direction
  claim result.all_distinct(payment => other_party(payment, leaver))

  claim every payment in result {
    leaver == (if @earned(leaver) < 0 { payment.payer } else { payment.payee })
      and @scale() % payment.amount.denominator.value() == 0
      and 0
        < payment.amount.in_parts(@scale())
        <= -@earned(other_party(payment, leaver)) * direction
  }

  // Each payment is with whoever is furthest on the other side of those left, with ties by name.
  claim every at, payment in result {
    every name: Text {
      (any earlier in result[..at + 1] { other_party(earlier, leaver) == name })
        or @settles_before(other_party(payment, leaver), name, leaver)
    }
  }

  // Only the last payment can leave the other person short of zero.
  claim every at, payment in result {
    at == result.size - 1
      or payment.amount.in_parts(@scale()) == @opposite(other_party(payment, leaver), leaver)
  }

  // I'm never asked for more payments than it takes: no smaller group could settle with me.
  claim every group: List<Text> {
    if group.all_distinct(name => name) and group.size < result.size {
      group.sum(name => @opposite(name, leaver)) < @earned(leaver) * direction
    }
  }

  // The payments can be recorded. Together they'd even the leaver, and push nobody past zero.
  claim every payment in result { Entry.payment(payment).is_valid() }
  claim @earned(leaver) + moved_by(result, leaver, @scale()) == 0
  claim every name: Text {
    min(@earned(name), 0)
      <= @earned(name) + moved_by(result, name, @scale())
      <= max(@earned(name), 0)
  }

  balance = @balances.get(leaver)
  is_behind = balance.sign() < 0
  others = @other_side(leaver, is_behind)
  var payments = List<Payment>(), left = balance.abs()
  for at, other in others {
    invariant 0 <= left.value() <= others[at..].sum(each => size_of(each))
    invariant payments.sum(payment => payment.amount.in_parts(@scale())) + left.value()
      == @earned(leaver) * direction
    invariant payments.size == at
    invariant at == 0 or others[..at - 1].sum(each => size_of(each)) < @earned(leaver) * direction
    invariant left.value() == 0
      or others[..at].sum(each => size_of(each)) + left.value() == @earned(leaver) * direction
    invariant every i, payment in payments {
      leaver == (if is_behind { payment.payer } else { payment.payee })
        and other_party(payment, leaver) == others[i].name
        and @scale() % payment.amount.denominator.value() == 0
        and 0 < payment.amount.in_parts(@scale()) <= size_of(others[i])
        and (payment.amount.in_parts(@scale()) == size_of(others[i])
          or (i == at - 1 and left.value() == 0))
    }

    if left.is_zero() { break }
    most = other.parts.abs()
    parts = if most.compare(left) < 0 { most } else { copy left }
    (payer, payee) = if is_behind { (leaver, other.name[..]) } else { (other.name[..], leaver) }
    payments.push(Payment { payer, payee, amount: ratio(parts, @balances.scale) })
    left = left.sub(parts)
  }

  prove every group: List<Text> {
    if group.all_distinct(name => name) and group.size < payments.size {
      group.sum(name => @opposite(name, leaver))
        <= others[..payments.size - 1].sum(each => size_of(each))
    }
  } by {
    front_covers_most(self, leaver, others, payments.size - 1, group)
  }

  proof payments_move_toward_zero(self, leaver, payments)
  payments
}

// Returns the balances on the other side of zero from the leaver's, from the largest.
fn Ledger.other_side(self, leaver: Str, is_behind: Bool) -> List<Balance> {
  proved require is_behind == (@earned(leaver) < 0)

  claim result.sum(balance => size_of(balance)) >= max(@earned(leaver), -@earned(leaver))
  claim result.all_distinct(balance => balance.name)

  claim every balance in result {
    balance.name != leaver
      and size_of(balance) > 0
      and size_of(balance) == if is_behind { @earned(balance.name) } else { -@earned(balance.name) }
  }

  claim every name: Text {
    @opposite(name, leaver) <= 0 or any balance in result { balance.name == name }
  }

  claim every i in 0..result.size {
    every j in 0..i { @settles_before(result[j].name, result[i].name, leaver) }
  }

  uneven = @balances.uneven()
  var others = uneven.filter(balance => balance.parts.negative != is_behind)
  proof other_side_covers(uneven, is_behind)
  spec unsorted = others
  prove every balance in unsorted { size_of(balance) == @opposite(balance.name, leaver) }
  prove every i in 0..unsorted.size {
    every j in 0..i {
      size_of(unsorted[j]) != size_of(unsorted[i]) or unsorted[j].name < unsorted[i].name
    }
  }

  others.sort_with((a, b) => a.parts.magnitude.compare(b.parts.magnitude) > 0)
  proof permutation_sum(others, unsorted, balance => size_of(balance))
  proof permutation_distinct(others, unsorted, balance => balance.name)
  others
}

// What these payments add to a person's standing, in parts.
pub spec fn moved_by(payments: [Payment], name: Text, scale: Int) -> Int {
  payments.sum(payment => effect(:payment(payment), name, scale))
}

// How far someone is on the other side of zero from the leaver, which is negative on the same side.
spec fn Ledger.opposite(self, name: Text, leaver: Text) -> Int {
  if @earned(leaver) < 0 { @earned(name) } else { -@earned(name) }
}

spec fn Ledger.settles_before(self, name: Text, other: Text, leaver: Text) -> Bool {
  @opposite(name, leaver) > @opposite(other, leaver)
    or (@opposite(name, leaver) == @opposite(other, leaver) and name < other)
}

spec fn other_party(payment: Payment, leaver: Str) -> Text {
  if payment.payer == leaver { payment.payee } else { payment.payer }
}

spec fn size_of(balance: Balance) -> Int { balance.parts.magnitude.value() }
