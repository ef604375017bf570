import turns { Fraction, Ledger }
import ./helpers { occasion, sample, table_of }

fn suggestion(ledger: Ledger, leaver: Str) -> Text {
  payments = ledger.settlement(leaver)
  payments.map(payment => "{payment.payer} pays {payment.payee} {payment.amount}").join(", ")
}

expect table_of(sample()) == "Dee -13/12, Cy -1/12, Bob 5/12, Ann 3/4"

test "a leaver who is behind pays those furthest ahead" {
  expect suggestion(sample(), "Dee") == "Dee pays Ann 3/4, Dee pays Bob 1/3"
  expect suggestion(sample(), "Cy") == "Cy pays Ann 1/12"
}

test "a leaver who is ahead is paid by those furthest behind" {
  expect suggestion(sample(), "Ann") == "Dee pays Ann 3/4"
}

test "someone who is even has nothing to settle" {
  expect sample().settlement("Stranger").is_empty()
  expect Ledger.new().settlement("Ann").is_empty()
}

test "ties go by name, on either side" {
  var ledger = Ledger.new()
  ledger.record("mon", occasion("Dee Cy Bob Ann", "Bob Ann"))
  expect suggestion(ledger, "Dee") == "Dee pays Ann 1/4"
  expect suggestion(ledger, "Bob") == "Cy pays Bob 1/4"
}

test "ties go by the names' bytes, so capitals come first" {
  var ledger = Ledger.new()
  ledger.record("mon", occasion("ann Bob cy Dee", "ann Bob"))
  expect suggestion(ledger, "cy") == "cy pays Bob 1/4"
  expect suggestion(ledger, "ann") == "Dee pays ann 1/4"
}

test "once the payments are recorded, the leaver drops out of the standings" {
  var ledger = sample()
  for at, payment in ledger.settlement("Dee") { ledger.record("Dee {at}", :payment(payment)) }
  expect table_of(ledger) == "Cy -1/12, Bob 1/12"
}

test "a correction after someone has settled can leave them with more to settle" {
  var ledger = sample()
  ledger.record("Cy leaves", :payment(ledger.settlement("Cy")[0]))
  ledger.correct("wed", occasion("Cy Dee", "Dee"))
  expect ledger.standing("Cy") == Fraction(-1)
  expect suggestion(ledger, "Cy") == "Cy pays Ann 2/3, Cy pays Bob 1/3"
}
