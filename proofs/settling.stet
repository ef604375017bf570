// The lemmas behind the claims in settling.stet.

part of ledger

// Since the balances add up to zero, those on one side cover any one on the other.
proof fn other_side_covers(all: [Balance], is_behind: Bool) {
  require all.sum(balance => balance.parts.value()) == 0

  spec other_side =
    all.filter(balance => balance.parts.negative != is_behind).sum(balance => size_of(balance))

  claim other_side >= 0
  claim every balance in all {
    balance.parts.negative != is_behind or size_of(balance) <= other_side
  }

  sides_differ_by_total(all, is_behind)
}

proof fn sides_differ_by_total(all: [Balance], is_behind: Bool) {
  spec other_side =
    all.filter(balance => balance.parts.negative != is_behind).sum(balance => size_of(balance))
  spec total = all.sum(balance => balance.parts.value())
  spec own_side = if is_behind { other_side - total } else { other_side + total }

  claim own_side >= 0
  claim every balance in all {
    balance.parts.negative != is_behind or size_of(balance) <= own_side
  }

  if all.size > 0 { sides_differ_by_total(all[..all.size - 1], is_behind) }
}

// No group is further on the other side, all told, than as many people from the front of it.
proof fn front_covers_most(
  ledger: Ledger,
  leaver: Text,
  others: [Balance],
  count: Int,
  group: [Text],
) {
  require group.all_distinct(name => name), group.size <= count < others.size
  require every balance in others {
    0 < size_of(balance) == ledger.opposite(balance.name, leaver)
  }

  require every name: Text {
    ledger.opposite(name, leaver) <= 0 or any balance in others { balance.name == name }
  }

  require every i in 0..others.size {
    every j in 0..i {
      ledger.settles_before(others[j].name, others[i].name, leaver)
    }
  }

  claim group.sum(name => ledger.opposite(name, leaver))
    <= others[..count].sum(each => size_of(each))

  excess_is_in_front(ledger, leaver, others[..count], size_of(others[count]), group)
  scaling_keeps_order(group.size, count, size_of(others[count]))
}

// If those in front are the only ones above some level, no group exceeds it by more than they do.
proof fn excess_is_in_front(
  ledger: Ledger,
  leaver: Text,
  front: [Balance],
  level: Int,
  group: [Text],
) {
  require group.all_distinct(name => name)
  require every balance in front {
    level <= size_of(balance) == ledger.opposite(balance.name, leaver)
  }

  require every name in group {
    ledger.opposite(name, leaver) <= level or any balance in front { balance.name == name }
  }

  claim group.sum(name => ledger.opposite(name, leaver)) - group.size * level
    <= front.sum(each => size_of(each)) - front.size * level

  decreases group.size

  if group.last() is some(last) {
    rest = group[..group.size - 1]
    if front.find_where(balance => balance.name == last) is some(at) {
      excess_is_in_front(ledger, leaver, front.without(at), level, rest)
    } else {
      excess_is_in_front(ledger, leaver, front, level, rest)
    }
  }
}

// The leaver is moved by all of the payments, and anyone else by at most one.
proof fn payments_move_toward_zero(ledger: Ledger, leaver: Text, payments: [Payment]) {
  spec scale = ledger.scale()
  spec direction = if ledger.earned(leaver) < 0 { -1 } else { 1 }

  require payments.all_distinct(payment => other_party(payment, leaver))
  require every payment in payments {
    leaver == (if ledger.earned(leaver) < 0 { payment.payer } else { payment.payee })
      and 0
        < payment.amount.in_parts(scale)
        <= ledger.opposite(other_party(payment, leaver), leaver)
  }

  claim moved_by(payments, leaver, scale)
    == -direction * payments.sum(payment => payment.amount.in_parts(scale))
  claim every name: Text {
    name == leaver or moved_by(payments, name, scale) == 0 or any payment in payments {
      other_party(payment, leaver) == name
        and moved_by(payments, name, scale) == direction * payment.amount.in_parts(scale)
    }
  }

  if payments.size > 0 {
    payments_move_toward_zero(ledger, leaver, payments[..payments.size - 1])
  }
}
