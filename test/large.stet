// Runs far more than any real group would: a long history, a large group, many guests and cars.

import json
import random
import turns { Attendee, Car, Fraction, Ledger, Occasion }
import ./checks { confirm, table_of, time_call, time_steps }

// Follows the choices through a history with varying turnout, corrects its start and has someone
// leave. The standings then still add up to zero, and read back the same.
fn stay_exact_over_history(people: Size, days: Size) {
  everyone = List.filled_by(people, n => Attendee { name: "p{n}", capacity: 1 + n % 6 })
  var ledger = Ledger.new(), rng = random.new(7)
  time_steps("choosing and recording {days} days for {people} people", days, day => {
    turnout = rng.below(100)
    attendees = everyone.filter(_ => rng.below(100) <= turnout)
    if attendees.is_empty() { return }
    servers = ledger.choose(attendees).servers
    ledger.record("{day}", :occasion(Occasion { attendees, servers, burden: servers.size }))
  }, limit: 30s)

  for id in ledger.ids().first_items(100) {
    ledger.correct(id, :occasion(Occasion { attendees: everyone, servers: ["p0"] }))
  }

  for at, payment in ledger.settlement("p0") { ledger.record("leaving {at}", :payment(payment)) }
  confirm(ledger.standing("p0") == Fraction(0), "the leaver is even")

  standings = ledger.standings()
  var sum = Fraction(0)
  for standing in standings { sum = sum.add(standing.turns) }
  confirm(sum == Fraction(0), "the standings add up to zero")
  confirm(json.decode_saved<Ledger>(json.encode(ledger)).standings() == standings, "it reads back")
}

// Each guest rides once, settles and leaves. That takes well under a second, and would take over a
// minute if each settlement went through everyone who came before.
fn settle_guest_after_guest(guests: Size) {
  var ledger = Ledger.new()
  time_steps("settling with {guests} guests", guests, n => {
    guest = "guest {n}"
    attendees: List<Attendee> = [Attendee { name: "host" }, Attendee { name: guest }]
    ledger.record("{guest} rides", :occasion(Occasion { attendees, servers: ["host"] }))
    for payment in ledger.settlement(guest) { ledger.record("{guest} pays", :payment(payment)) }
    confirm(ledger.standings().is_empty(), "everyone is even")
  }, limit: 30s)
}

// Plans a day and records it, with a share of 1 each. That takes well under a second, and would
// take billions of steps if each rider or server went through all of the cars.
fn plan_day(title: Str, attendees: [Attendee]) -> List<Car> {
  var ledger = Ledger.new()
  cars = time_call("planning and recording for {attendees.size} people, {title}", () => {
    planned = ledger.plan(attendees).cars
    ledger.record(title, :occasion(Occasion { attendees, cars: planned, burden: attendees.size }))
    planned
  })

  for car in cars {
    confirm(
      ledger.standing(car.driver) == Fraction(car.riders.size),
      "a driver gains a share for each rider",
    )
    confirm(car.riders.all(name => ledger.standing(name) == Fraction(-1)), "a rider loses a share")
  }

  loaded = json.decode_saved<Ledger>(json.encode(ledger))
  confirm(loaded.get(title) == ledger.get(title), "the cars read back")
  cars
}

// In a huge group, the cars still fill evenly, wishes go in order, and needless cars are spared.
fn seat_large_groups() {
  everyone = List.filled_by(100_000, n => Attendee { name: "p{n}", capacity: 4 })
  cars = plan_day("four to a car", everyone)
  confirm(cars.size == 25_000 and cars.all(car => car.riders.size == 3), "each car is full")
  confirm(
    cars[0] == Car { driver: "p0", riders: ["p25000", "p50000", "p75000"] },
    "the cars fill evenly",
  )

  wished =
    plan_day("all with one wish", everyone.map(person => Attendee { ..person, wish: "p24999" }))
  confirm(wished[24_999].riders == ["p25000", "p25001", "p25002"], "the first wishes are granted")

  bikes = everyone[1..].map(person => Attendee { ..person, capacity: 1 })
  confirm(plan_day("one bus", bikes + [Attendee { name: "bus" }]).size == 1, "the rest are spared")
}

// Renames someone to Ann. That takes well under a second, and would take billions of steps if each
// changed record or attendee went through all of the others.
fn rename_to_ann(edit ledger: Ledger, wrong: Str, title: Str) -> List<Text> {
  time_call("renaming among {title}", () => ledger.rename(wrong, "Ann"))
}

fn rename_in_long_history() {
  var ledger = Ledger.new()
  for day in 0..100_000 {
    name = if day % 2 == 0 { "Anne" } else { "Ann" }
    attendees: List<Attendee> = [Attendee { name: "Bob" }, Attendee { name }]
    ledger.record("d{day}", :occasion(Occasion { attendees, servers: ["Bob"], burden: 2 }))
  }

  ids = rename_to_ann(edit ledger, "Anne", "100000 days")
  confirm(ids == List.filled_by(50_000, n => "d{n * 2}"), "the even days change")
  confirm(table_of(ledger) == "Ann -100000, Bob 100000", "the two standings are joined")
}

fn rename_in_large_group() {
  attendees = List.filled_by(100_000, n => Attendee { name: "p{n}", capacity: 4, wish: "p24999" })
  var ledger = Ledger.new()
  cars = ledger.plan(attendees).cars
  ledger.record("day", :occasion(Occasion { attendees, cars, burden: attendees.size }))
  confirm(rename_to_ann(edit ledger, "p24999", "100000 people") == ["day"], "the day changes")
  confirm(ledger.standing("Ann") == Fraction(3), "the driver keeps their standing")
  confirm(not json.encode(ledger).contains("p24999"), "the old name is gone")
}

fn main() {
  stay_exact_over_history(people: 10, days: 100_000)
  stay_exact_over_history(people: 1_000, days: 1_000)
  settle_guest_after_guest(100_000)
  seat_large_groups()
  rename_in_long_history()
  rename_in_large_group()
}
