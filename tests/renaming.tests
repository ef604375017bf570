import json
import turns { Attendee, Fraction, Ledger, Occasion, Problem }
import ./helpers { cars_of, group, occasion, payment, table_of, trip }

fn misspelled_monday() -> Ledger {
  var ledger = Ledger.new()
  ledger.record("mon", occasion("Anne Bob Cy", "Anne"))
  ledger
}

// Returns why a rename is refused, having seen that it changed nothing.
fn rename_refusal(before: Ledger, wrong: Str, right: Str) -> Problem? {
  var ledger = copy before
  _ = ledger.rename(wrong, right) catch problem {
    expect json.encode(ledger) == json.encode(before) and table_of(ledger) == table_of(before)
    return problem
  }

  none
}

test "a new name takes over the old one's records and standing" {
  var ledger = misspelled_monday()
  expect ledger.rename("Anne", "Ann") == ["mon"]
  expect ledger.get("mon") == occasion("Ann Bob Cy", "Ann")
  expect table_of(ledger) == "Bob -1/3, Cy -1/3, Ann 2/3"
}

test "a rename isn't remembered, and needs a name that some record holds" {
  var ledger = misspelled_monday()
  _ = ledger.rename("Anne", "Ann")
  expect rename_refusal(ledger, "Anne", "Ann") == :no_such_name("Anne")
  expect ledger.rename("Bob", "Bob").is_empty()
  expect rename_refusal(ledger, "Zed", "Zed") == :no_such_name("Zed")
  expect rename_refusal(ledger, "mon", "tue") == :no_such_name("mon")
  ledger.record("tue", occasion("Anne Bob", "Bob"))
  expect table_of(ledger) == "Anne -1/2, Cy -1/3, Bob 1/6, Ann 2/3"
}

expect rename_refusal(Ledger.new(), "Anne", "Ann") == :no_such_name("Anne")

test "a split standing is joined, so that the right person is picked" {
  var ledger = Ledger.new()
  ledger.record("mon", occasion("Ann Bob", "Bob"))
  ledger.record("tue", occasion("Anne Bob Cy", "Anne", burden: 3))
  expect ledger.choose(group("Ann Bob")).recommended == ["Ann"]
  expect ledger.rename("Anne", "Ann") == ["tue"]
  expect table_of(ledger) == "Cy -1, Bob -1/2, Ann 3/2"
  expect ledger.choose(group("Ann Bob")).recommended == ["Bob"]
}

fn days_with_cars(name: Str) -> Ledger {
  attendees: List<Attendee> = [
    Attendee { name, role: :volunteer, capacity: 4 },
    Attendee { name: "Bob", wish: name },
  ]

  var ledger = Ledger.new()
  ledger.record("b", :occasion(Occasion { attendees, cars: cars_of("{name} Bob"), burden: 2 }))
  ledger.record("c", occasion("Bob Cy", "Cy"))
  ledger.record("a", trip("Bob Cy {name}", "Bob Cy {name}", burden: 6))
  ledger
}

test "wishes, drivers and riders are renamed, and all else stays as it was written" {
  var ledger = days_with_cars("Anne")
  expect ledger.rename("Anne", "Ann") == ["b", "a"]
  expect table_of(ledger) == "Cy -3/2, Ann -1, Bob 5/2"
  expect json.encode(ledger) == json.encode(days_with_cars("Ann"))
}

test "payers and payees are renamed, but not ids or names that are only alike" {
  var ledger = Ledger.new()
  ledger.record("Anne", payment("Anne", "Bob", Fraction(1, 3)))
  ledger.record("p2", payment("Cy", "Anne", Fraction(1, 2)))
  ledger.record("p3", payment("anne", "Annette", Fraction(1)))
  expect ledger.rename("Anne", "Ann") == ["Anne", "p2"]
  expect ledger.ids() == ["Anne", "p2", "p3"]
  expect table_of(ledger) == "Annette -1, Bob -1/3, Ann -1/6, Cy 1/2, anne 1"
}

fn day_with_wish(wish: Str) -> Ledger {
  attendees = group("Ann") + [Attendee { name: "Bob", wish }] + group("Cy")
  var ledger = Ledger.new()
  ledger.record("mon", :occasion(Occasion { attendees, cars: cars_of("Ann, Cy Bob") }))
  ledger
}

test "a name that's only wished for is renamed, and nobody changes cars" {
  var ledger = day_with_wish("Anne")
  expect ledger.rename("Anne", "Ann") == ["mon"]
  expect ledger.get("mon") == day_with_wish("Ann").get("mon")
  expect table_of(ledger) == "Bob -1/3, Cy 1/3"
}

test "a rename may leave someone wishing for themselves" {
  (wrong, right) = each(("Rob", "Bob"), ("Bob", "Rob"))
  var ledger = day_with_wish("Rob")
  expect ledger.rename(wrong, right) == ["mon"]
  expect ledger.get("mon") is some(:occasion(monday))
    and monday.attendees[1] == Attendee { name: right, wish: right }
  expect table_of(ledger) == "{right} -1/3, Cy 1/3"
}

test "two standings can cancel out, and a renamed record can be corrected or erased" {
  var ledger = Ledger.new()
  ledger.record("mon", occasion("Anne Bob", "Anne"))
  ledger.record("tue", occasion("Ann Bob", "Bob"))
  expect ledger.rename("Anne", "Ann") == ["mon"]
  expect table_of(ledger) == ""
  expect ledger.rename("Ann", "Di") == ["mon", "tue"]
  ledger.correct("mon", occasion("Di Bob", "Bob"))
  expect table_of(ledger) == "Di -1, Bob 1"
  ledger.erase("tue")
  expect table_of(ledger) == "Di -1/2, Bob 1/2"
}

test "a rename is refused whole, until no record has both names taking part" {
  both = each(
    occasion("Ann Anne Bob", "Bob"),
    occasion("Anne Ann", "Ann Anne", burden: 0),
    trip("Ann Anne Bob", "Ann, Anne Bob"),
    payment("Anne", "Ann", Fraction(1, 2)),
    payment("Ann", "Anne", Fraction(0)),
  )

  var ledger = misspelled_monday()
  ledger.record("wed", both)
  ledger.record("thu", both)
  expect rename_refusal(ledger, "Anne", "Ann") == :would_be_listed_twice("Ann", "wed")
  ledger.correct("wed", occasion("Anne Bob", "Bob"))
  expect rename_refusal(ledger, "Anne", "Ann") == :would_be_listed_twice("Ann", "thu")
  ledger.erase("thu")
  expect ledger.rename("Anne", "Ann") == ["mon", "wed"]
  expect table_of(ledger) == "Cy -1/3, Ann 1/6, Bob 1/6"
}

test "a rename goes by the order recorded, whichever record has been erased" {
  var ledger = Ledger.new()
  days: List<Text> = ["mon", "tue", "wed", "thu"]
  for day in days { ledger.record(day, occasion("Anne Bob", "Bob")) }
  mistake = each(days)
  ledger.erase(mistake)
  left = days.filter(day => day != mistake)
  expect rename_refusal(ledger, "Anne", "Bob") == :would_be_listed_twice("Bob", left[0])
  expect ledger.rename("Anne", "Ann") == left
}
