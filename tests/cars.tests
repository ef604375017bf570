import json
import turns { Attendee, Entry, Fraction, Ledger, Occasion, Problem }
import ./helpers { cars_of, group, occasion, sample, table_of, trip }

test "a driver gains a share for each rider, and each rider loses one" {
  var ledger = Ledger.new()
  ledger.record("mon", trip("Ann Bob Cy Di Ed Flo", "Ann Bob, Cy Di Ed Flo", burden: 2))
  expect table_of(ledger) == "Bob -1/3, Di -1/3, Ed -1/3, Flo -1/3, Ann 1/3, Cy 1"
}

test "driving only myself doesn't change my standing" {
  var ledger = sample()
  ledger.record("thu", trip("Ann Bob Cy", "Bob, Ann Cy", burden: each(0, 1, Int.max_value())))
  expect ledger.standing("Bob") == Fraction(5, 12)
}

test "a correction can change, remove and add the cars" {
  present = "Ann Bob Cy Di Ed Flo"
  riders = "Bob -1/3, Di -1/3, Ed -1/3, Flo -1/3"
  var ledger = Ledger.new()
  ledger.record("mon", trip(present, "Ann Bob, Cy Di Ed Flo", burden: 2))

  changed = trip(present, "Ann, Cy Bob Di Ed Flo", burden: 2)
  ledger.correct("mon", changed)
  expect table_of(ledger) == "{riders}, Cy 4/3"

  ledger = json.decode_saved<Ledger>(json.encode(ledger))
  expect ledger.get("mon") == changed and table_of(ledger) == "{riders}, Cy 4/3"

  ledger.correct("mon", occasion(present, "Ann Cy", burden: 2))
  expect table_of(ledger) == "{riders}, Ann 2/3, Cy 2/3"

  ledger.correct("mon", changed)
  expect table_of(ledger) == "{riders}, Cy 4/3"

  ledger.erase("mon")
  expect table_of(ledger) == ""
}

test "an overfull car or an exempt driver is accepted" {
  ann = Attendee { name: "Ann", role: each(:able, :exempt), capacity: 2 }
  attendees = [ann] + group("Bob Cy")
  var ledger = Ledger.new()
  ledger.record("mon", :occasion(Occasion { attendees, cars: cars_of("Ann Bob Cy"), burden: 900 }))
  expect table_of(ledger) == "Bob -300, Cy -300, Ann 600"
}

test "the drivers may be listed as the servers, in any order, or left out" {
  entry = trip("Ann Bob Cy", "Ann Cy, Bob", served: each("", "Ann Bob", "Bob Ann"))
  var ledger = Ledger.new()
  ledger.record("mon", entry)
  expect table_of(ledger) == "Cy -1/3, Ann 1/3" and ledger.get("mon") == entry
}

// Returns why an entry is refused, which is the same for a new record and a correction.
fn record_refusal(entry: Entry) -> Problem? {
  var ledger = sample()
  ledger.record("thu", entry) catch problem {
    expect ledger.correct("mon", entry) fails same and same == problem
    expect json.encode(ledger) == json.encode(sample()) and table_of(ledger) == table_of(sample())
    return problem
  }

  none
}

test "cars are refused unless they seat each attendee once, and nobody else" {
  expect record_refusal(trip("Ann Bob Cy", "Ann Bob")) == :no_seat("Cy")

  twice =
    each("Ann Cy, Bob Cy", "Ann Bob Cy Cy", "Cy Ann Bob Cy", "Cy Ann, Cy Bob", "Ann Cy, Cy Bob")
  expect record_refusal(trip("Ann Bob Cy", twice)) == :two_seats("Cy")

  stranger = each("Ann Bob Cy Zed", "Zed Ann Bob Cy", "Ann Bob Cy, Zed")
  expect record_refusal(trip("Ann Bob Cy", stranger)) == :absent_in_car("Zed")
}

test "servers that differ from the drivers are refused" {
  cars = "Ann Cy, Bob"
  expect record_refusal(trip("Ann Bob Cy", cars, served: "Ann")) == :unlisted_driver("Bob")
  expect record_refusal(trip("Ann Bob Cy", cars, served: "Ann Bob Cy")) == :server_without_car("Cy")
  expect record_refusal(trip("Ann Bob Cy", cars, served: "Ann Zed")) == :server_without_car("Zed")
  expect record_refusal(trip("Ann Bob Cy", cars, served: "Ann Bob Ann")) == :listed_twice("Ann")
}

test "an empty list of cars seats nobody" {
  expect record_refusal(:occasion(Occasion { attendees: group("Ann"), servers: ["Ann"], cars: [] }))
    == :no_seat("Ann")
  expect record_refusal(:occasion(Occasion { attendees: [], cars: [] })) == :nobody_served
}

expect record_refusal(:occasion(Occasion { attendees: group("Ann") })) == :nobody_served
expect record_refusal(trip("Ann Bob Ann", "Ann Bob")) == :listed_twice("Ann")
expect record_refusal(trip("Ann Bob", "Ann Bob", burden: -1)) == :negative_burden
