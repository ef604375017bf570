// A claim says nothing about a call that panics, so these show that each function gets to its end.

import ./tests/helpers { cars_of, group, occasion }

fn monday() -> Ledger {
  var ledger = Ledger.new()
  ledger.record("mon", occasion("Ann Bob Cy", "Ann"))
  ledger
}

test "an occasion moves someone who attends, and not someone who misses it" {
  attendees = group("Ann Bob")
  tuesday = Occasion { attendees, servers: ["Bob"] }
  expect absence_changes_nothing(monday(), "tue", tuesday, "Cy")
    == (Fraction(-1, 3), Fraction(-1, 3))
  expect absence_changes_nothing(monday(), "tue", tuesday, "Bob")
    == (Fraction(-1, 3), Fraction(1, 6))
}

test "a record can be corrected after a later one" {
  later: List<(Text, Entry)> = [("wed", occasion("Bob Cy", "Cy"))]
  expect correction_leaves_no_trace(
    monday(),
    "tue",
    occasion("Ann Cy", "Cy"),
    occasion("Ann Bob", "Bob"),
    later,
    "Cy",
  ) == 0
}

test "a record can be erased after a later one" {
  later: List<(Text, Entry)> = [("wed", occasion("Bob Cy", "Cy"))]
  (erased, spotless) = erasure_leaves_no_trace(monday(), "tue", occasion("Ann Cy", "Cy"), later)
  expect erased.ids() == ["mon", "wed"] and erased.standings() == spotless.standings()
}

test "a plan can be recorded, and so can cars that are written by hand" {
  attendees = group("Ann Bob")
  var ledger = monday()
  expect plan_can_be_recorded(edit ledger, "tue", attendees, 2)
  expect ledger.standing("Bob") == Fraction(2, 3)
  each_rider_is_one_share(edit ledger, "wed", Occasion { attendees, cars: cars_of("Ann Bob") })

  expect ledger.standing("Bob") == Fraction(1, 6)
}

test "anyone can leave" {
  var ledger = monday()
  expect settlement_evens_the_leaver(edit ledger, each("Ann", "Bob", "Stranger"), [
    "first", "second",
  ]) == Fraction(0)
}
