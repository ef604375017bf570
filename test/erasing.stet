// Erases a great many records. Each run takes well under a second, and would take over a minute if
// each erasure went through the whole history, or each call through the records that were erased.

import json
import random
import turns { Attendee, Entry, Fraction, Ledger, Occasion, Payment }
import ./checks { confirm, table_of, time_steps }

// Ann serves on the even days, and Bob on the odd ones.
fn day(n: Int) -> Entry {
  attendees: List<Attendee> = [Attendee { name: "Ann" }, Attendee { name: "Bob" }]
  :occasion(Occasion { attendees, servers: [attendees[n % 2].name], burden: 2 })
}

fn ledger_of(days: [Int]) -> Ledger {
  var ledger = Ledger.new()
  for n in days { ledger.record("d{n}", day(n)) }
  ledger
}

fn erase_odd_days(title: Str, odd: [Int]) {
  var ledger = ledger_of(List.filled_by(100_000, n => n))
  time_steps(title, odd.size, at => ledger.erase("d{odd[at]}"))

  even = List.filled_by(50_000, n => n * 2)
  confirm(table_of(ledger) == "Bob -50000, Ann 50000", "only the even days count")
  confirm(ledger.ids() == even.map(n => "d{n}"), "the others keep their order")
  confirm(json.encode(ledger) == json.encode(ledger_of(even)), "the odd days aren't saved")

  var refusal = ""
  ledger.erase("d1") catch problem { refusal = "{problem}" }
  confirm(refusal == "there's no record called d1", "a record can't be erased twice")

  ledger.record("d1", day(1))
  ledger.correct("d0", day(1))
  confirm(ledger.rename("Bob", "Rob") == even.map(n => "d{n}") + ["d1"], "a reused id goes last")
  confirm(table_of(ledger) == "Rob -49997, Ann 49997", "the later calls count")
}

// No two of these have the same denominator.
fn unlike_payment(n: Int) -> Entry {
  :payment(Payment { payer: "Bob", payee: "Ann", amount: Fraction(1, 1_000_000_000 + n) })
}

fn record_and_erase(title: Str, mistake: fn(Int) -> Entry) {
  var ledger = Ledger.new()
  ledger.record("keep", day(0))
  time_steps(title, 200_000, n => {
    ledger.record("d{n}", mistake(n))
    ledger.erase("d{n}")
    confirm(ledger.ids() == ["keep"], "only one record is left")
  })

  confirm(table_of(ledger) == "Bob -1, Ann 1", "only that record counts")
}

// Each mistake has the balances cut finer, which goes through everyone. So it would take billions
// of steps if each erasure undid that.
fn erase_beside_a_crowd() {
  crowd = List.filled_by(100_000, n => Attendee { name: "p{n}" })
  var ledger = Ledger.new()
  ledger.record("keep", :occasion(Occasion { attendees: crowd, servers: ["p0"] }))
  standings = ledger.standings()
  time_steps("beside a crowd", 250_000, n => {
    ledger.record("d{n}", :occasion(Occasion { attendees: crowd[..3], servers: ["p1"] }))
    ledger.erase("d{n}")
    confirm(ledger.ids() == ["keep"], "only the crowd's record is left")
  })

  confirm(ledger.standings() == standings, "the crowd stands as it did")
}

// Erases all of a long history in a drawn order, from stretches of any length, while some of the
// ids are used again. What's left is then as quick to read and copy as if the rest had never been.
fn erase_at_random(seed: Size) {
  days = List.filled_by(100_000, n => n)
  var ledger = ledger_of(days), rng = random.new(seed)
  var stretches = days.chunks(10.pow(seed % 6)).map(stretch => {
    if rng.below(2) == 0 { stretch.reversed() } else { copy stretch }
  })

  rng.shuffle(edit stretches)
  queue = stretches.flat_map(stretch => stretch)
  again = queue.filter(_ => rng.below(3) == 0)
  reused = Set.of(again)
  time_steps("order {seed}", queue.size, at => {
    ledger.erase("d{queue[at]}")
    if reused.has(queue[at]) { ledger.record("d{queue[at]}", day(queue[at])) }
  })

  confirm(json.encode(ledger) == json.encode(ledger_of(again)), "the reused ids are in their order")
  time_steps("then all but one", again.size - 1, at => ledger.erase("d{again[at + 1]}"))

  saved = json.encode(ledger_of(again[..1]))
  time_steps("then read and copy", 100_000, _ => {
    var other = copy ledger
    confirm(other.rename("Bob", "Rob") == ledger.ids(), "the last record is renamed")
    confirm(json.encode(ledger) == saved, "only the last record is saved")
  })
}

fn main() {
  var odd = List.filled_by(50_000, n => n * 2 + 1), rng = random.new(7)
  erase_odd_days("first to last", odd)
  erase_odd_days("last to first", odd.reversed())
  rng.shuffle(edit odd)
  erase_odd_days("shuffled", odd)
  record_and_erase("one occasion after another", day)
  record_and_erase("one payment after another", unlike_payment)
  erase_beside_a_crowd()
  for seed in 0..6 { erase_at_random(seed) }
}
