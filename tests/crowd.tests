// A large group whose size varies widely. Its standings don't fit in an Int, and its lists are long
// enough to be sorted differently from the model's.

import json
import random
import turns { Attendee, Fraction, Ledger, Occasion, Payment, Role }

const people = 60

// Returns a ledger with an occasion of each size, as one more person joins each time. Some have no
// burden, which leaves people tied.
fn crowd(seed: Int) -> Ledger {
  var ledger = Ledger.new(), rng = random.new(seed)
  for size in 1..=people {
    attendees = everyone()[..size]
    servers: List<Text> = [attendees[rng.below(size)].name]
    ledger.record("{size}", :occasion(Occasion { attendees, servers, burden: rng.below(3) }))
  }

  ledger
}

fn everyone() -> List<Attendee> {
  List.filled_by(people, n => Attendee { name: if n % 3 == 0 { "p{n}" } else { "P{n}" } })
}

// Orders names by a value, taking the least that's left each time, or the first of several.
fn from_least(names: [Text], value: fn(Str) -> Fraction) -> List<Text> {
  var left = names.map(name => (name, value(name))), ordered = List<Text>()
  while not left.is_empty() {
    var least = 0
    for at, (_, amount) in left {
      if amount.compare(left[least].1) < 0 { least = at }
    }

    ordered.push(left.remove(least).0)
  }

  ordered
}

fn by_name() -> List<Text> { everyone().map(attendee => attendee.name).sorted() }

test "the crowd has ties, and standings that don't fit in an Int" {
  standings = crowd(each(0..4)).standings()
  expect standings.any(standing => standing.turns.numerator.to_int() is none)
  expect standings.chunks_by(standing => "{standing.turns}").size < standings.size
}

test "the standings run from the furthest behind, with ties by name" {
  ledger = crowd(each(0..4))
  uneven = by_name().filter(name => ledger.standing(name) != Fraction(0))
  expect ledger.standings().map(standing => standing.name)
    == from_least(uneven, name => ledger.standing(name))
}

test "those furthest behind are picked, with ties as listed, and volunteers serve first" {
  seed = each(0..4)
  ledger = crowd(seed)
  var rng = random.new(seed)
  var attendees =
    everyone().map(person => Attendee { ..person, role: Role.all[rng.below(3)], capacity: 2 })
  rng.shuffle(edit attendees)

  able = attendees.filter(person => person.role != :exempt).map(person => person.name)
  offered = attendees.filter(person => person.role == :volunteer).map(person => person.name)
  queue = from_least(able, name => ledger.standing(name))
  stepping_in =
    queue.filter(name => offered.has(name)) + queue.filter(name => not offered.has(name))
  choice = ledger.choose(attendees)
  expect choice.recommended == queue[..people / 2]
  expect choice.servers == stepping_in[..people / 2]
}

// Settles in full with one person after another, from the furthest on the other side of zero.
fn plain_settlement(ledger: Ledger, leaver: Str) -> List<Payment> {
  side = Fraction(ledger.standing(leaver).sign())
  var left = ledger.standing(leaver).mul(side), payments = List<Payment>()
  for other in from_least(by_name(), name => ledger.standing(name).mul(side)) {
    if left == Fraction(0) { break }
    most = ledger.standing(other).mul(side).mul(Fraction(-1))
    amount = if most.compare(left) < 0 { most } else { copy left }
    (payer, payee) = if side == Fraction(-1) { (leaver, other[..]) } else { (other[..], leaver) }
    payments.push(Payment { payer, payee, amount })
    left = left.add(amount.mul(Fraction(-1)))
  }

  payments
}

test "everyone leaves in turn, settling with those furthest on the other side" {
  var ledger = crowd(each(0..2))
  for Attendee { name, .. } in everyone() {
    payments = ledger.settlement(name)
    expect payments == plain_settlement(ledger, name)
    for at, payment in payments { ledger.record("{name} leaves {at}", :payment(payment)) }
    expect ledger.standing(name) == Fraction(0)
  }

  expect ledger.standings().is_empty()
}

test "a long history keeps its order, and reads back" {
  var ledger = crowd(0)
  ledger.correct("7", ledger.get("50") else panic("it was recorded"))
  ledger.erase("1")
  loaded = json.decode_saved<Ledger>(json.encode(ledger))
  expect ledger.ids() == List.filled_by(people - 1, n => "{n + 2}") and loaded.ids() == ledger.ids()
  expect loaded.standings() == ledger.standings()
}
