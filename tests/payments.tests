import turns { Fraction, Ledger }
import ./helpers { occasion, payment, table_of }

test "a payment moves the payer ahead and the payee back, and can be corrected" {
  var ledger = Ledger.new()
  ledger.record("mon", occasion("Ann Bob Cy", "Ann"))
  ledger.record("cash", payment("Bob", "Ann", Fraction(1, 7)))
  expect table_of(ledger) == "Cy -1/3, Bob -4/21, Ann 11/21"
  ledger.correct("cash", payment("Cy", "Ann", Fraction(1, 3)))
  expect table_of(ledger) == "Bob -1/3, Ann 1/3"
  ledger.erase("cash")
  expect table_of(ledger) == "Bob -1/3, Cy -1/3, Ann 2/3"
}

test "a payment that makes no sense is refused" {
  var ledger = Ledger.new()
  expect ledger.record("cash", payment("Ann", "Ann", Fraction(1))) fails :listed_twice("Ann")
  expect ledger.record("cash", payment("Ann", "Bob", Fraction(-1, 2))) fails :negative_payment
  expect ledger.ids().is_empty()
}
