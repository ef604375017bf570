import turns { Fraction, Ledger }
import ./helpers { occasion, sample, suggestion, table_of }

expect table_of(sample()) == "Dee -13/12, Cy -1/12, Bob 5/12, Ann 3/4"

test "a leaver who is behind pays those furthest ahead" {
  expect suggestion(sample(), "Dee") == "Dee pays Ann 3/4, Dee pays Bob 1/3"
  expect suggestion(sample(), "Cy") == "Cy pays Ann 1/12"
}

test "a leaver who is ahead is paid by those furthest behind" {
  expect suggestion(sample(), "Ann") == "Dee pays Ann 3/4"
}

test "someone who is even has nothing to settle" {
  expect sample().settlement("Stranger").is_empty()
  expect Ledger.new().settlement("Ann").is_empty()
}

test "ties go by name, on either side" {
  var ledger = Ledger.new()
  ledger.record("mon", occasion("Dee Cy Bob Ann", "Bob Ann"))
  expect suggestion(ledger, "Dee") == "Dee pays Ann 1/4"
  expect suggestion(ledger, "Bob") == "Cy pays Bob 1/4"
}

test "ties go by the names' bytes, so capitals come first" {
  var ledger = Ledger.new()
  ledger.record("mon", occasion("ann Bob cy Dee", "ann Bob"))
  expect suggestion(ledger, "cy") == "cy pays Bob 1/4"
  expect suggestion(ledger, "ann") == "Dee pays ann 1/4"
}

test "once the payments are recorded, the leaver drops out of the standings" {
  var ledger = sample()
  for at, payment in ledger.settlement("Dee") { ledger.record("Dee {at}", :payment(payment)) }
  expect table_of(ledger) == "Cy -1/12, Bob 1/12"
}

test "a correction after someone has settled can leave them with more to settle" {
  var ledger = sample()
  ledger.record("Cy leaves", :payment(ledger.settlement("Cy")[0]))
  ledger.correct("wed", occasion("Cy Dee", "Dee"))
  expect ledger.standing("Cy") == Fraction(-1)
  expect suggestion(ledger, "Cy") == "Cy pays Ann 2/3, Cy pays Bob 1/3"
}

fn two_behind_and_two_ahead() -> Ledger {
  var ledger = Ledger.new()
  ledger.record("mon", occasion("Ann Bob Cy Di", "Ann", burden: 4))
  ledger.record("tue", occasion("Bob Cy Di", "Di", burden: 6))
  ledger
}

expect table_of(two_behind_and_two_ahead()) == "Bob -3, Cy -3, Ann 3, Di 3"

test "two leavers who settle one after the other leave everyone even" {
  var ledger = two_behind_and_two_ahead()
  expect suggestion(ledger, "Bob") == "Bob pays Ann 3"
  ledger.record("Bob leaves", :payment(ledger.settlement("Bob")[0]))
  expect suggestion(ledger, "Cy") == "Cy pays Di 3"
  ledger.record("Cy leaves", :payment(ledger.settlement("Cy")[0]))
  expect table_of(ledger) == ""
}

test "a settlement that's out of date is accepted, even if it pushes someone past zero" {
  asked = two_behind_and_two_ahead()
  expect suggestion(asked, "Bob") == "Bob pays Ann 3" and suggestion(asked, "Cy") == "Cy pays Ann 3"

  var ledger = copy asked
  ledger.record("Bob leaves", :payment(asked.settlement("Bob")[0]))
  ledger.record("Cy leaves", :payment(asked.settlement("Cy")[0]))
  expect table_of(ledger) == "Ann -3, Di 3"
  expect suggestion(ledger, "Ann") == "Ann pays Di 3"
}
