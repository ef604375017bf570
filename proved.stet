// Rules about several calls, each stated on a function that makes them. This file is only here for
// its proofs, and the package's users can't import it.

import ./entries { Attendee, Capacity, Car, Entry, Occasion, times_seated }
import ./fraction { Fraction, equal_ratios }
import ./ledger { Ledger, moved_by, standings_follow_from_records }
import ./posting { carried, effect, effect_scales, fits }

// Checks the number of people that a member says they can carry. Any count is kept as it was given,
// so it never turns into no limit.
pub fn check_capacity(people: Int) -> Capacity? {
  claim if people >= 0 { result == people } else { result is none }

  Capacity.of(people)
}

// Records an entry, and returns how a person's standing compares with what it was. Missing an
// occasion never changes it.
pub fn record_occasion(take ledger: Ledger, id: Text, entry: Entry, name: Text) -> Int {
  claim if succeeds
      and entry is :occasion(occasion)
      and every attendee in occasion.attendees { attendee.name != name } {
    result == 0
  }

  spec earlier = ledger
  before = ledger.standing(name)
  ledger.record(id, entry)
  after = ledger.standing(name)
  prove if effect(entry, name, ledger.scale()) == 0 {
    after.is_ratio(before.numerator.value(), before.denominator.value())
  } by {
    equal_ratios(
      after,
      ledger.earned(name),
      ledger.scale(),
      before,
      earlier.earned(name),
      earlier.scale(),
    )
  }

  after.compare(before)
}

// Plans a day, and returns whether there was a plan. If so, recording its cars always succeeds.
pub fn record_plan(edit ledger: Ledger, id: Text, attendees: [Attendee], burden: Int) -> Bool {
  proved require ledger.get(id) is none, burden >= 0

  claim succeeds

  plan = ledger.plan(attendees) catch _ { return false }
  prove times_seated(plan.cars, attendees[0].name) == 1
  ledger.record(id, :occasion(Occasion { attendees, cars: plan.cars, burden }))
  true
}

// On an occasion with cars, a driver gains exactly one share for each rider, and each rider loses
// exactly one. So driving only myself never changes my standing.
pub fn record_cars(edit ledger: Ledger, id: Text, occasion: Occasion) {
  claim if succeeds and occasion.cars is some(cars) {
    every car in cars {
      gains(car.driver, car.riders.size, occasion, old ledger, ledger)
        and every rider in car.riders { gains(rider, -1, occasion, old ledger, ledger) }
    }
  }

  spec before = ledger
  ledger.record(id, :occasion(occasion))
  spec given = occasion.cars else []
  prove every at, car in given { gains(car.driver, car.riders.size, occasion, before, ledger) } by {
    one_seat(given, at, car.driver)
    gains_for_others(car.driver, given, occasion, before, ledger)
  }

  prove every at, car in given {
    every rider in car.riders { gains(rider, -1, occasion, before, ledger) }
  } by {
    one_seat(given, at, rider)
    gains_for_others(rider, given, occasion, before, ledger)
  }
}

// Whether a person's standing rises by this many shares, each of which is the burden divided by
// the number present. The products put it all over one denominator.
spec fn gains(name: Text, shares: Int, occasion: Occasion, before: Ledger, after: Ledger) -> Bool {
  (after.earned(name) * before.scale() - before.earned(name) * after.scale())
      * occasion.attendees.size
    == shares * occasion.burden * before.scale() * after.scale()
}

// Starting from any ledger, one copy records a mistake and corrects it after any number of later
// records, while another gets it right the first time. Returns how a person's standings compare.
pub fn correct_later(
  start: Ledger,
  id: Text,
  mistake: Entry,
  truth: Entry,
  later: [(Text, Entry)],
  name: Text,
) -> Int {
  claim if succeeds { result == 0 }

  var corrected = copy start, original = copy start
  corrected.record(id, mistake)
  original.record(id, truth)
  for (later_id, entry) in later {
    invariant original.get(id) == truth
    invariant every other: Text { other == id or corrected.get(other) == original.get(other) }

    corrected.record(later_id, entry)
    original.record(later_id, entry)
  }

  corrected.correct(id, truth)
  proof standings_follow_from_records(corrected, original, name)
  mended = corrected.standing(name)
  right = original.standing(name)
  proof equal_ratios(
    mended,
    corrected.earned(name),
    corrected.scale(),
    right,
    original.earned(name),
    original.scale(),
  )
  mended.compare(right)
}

// Starting from any ledger, one copy records a mistake and erases it after any number of later
// records, while another never has it. Returns both, in that order.
pub fn erase_later(
  start: Ledger,
  id: Text,
  mistake: Entry,
  later: [(Text, Entry)],
) -> (Ledger, Ledger) {
  claim if succeeds {
    result.0.ids() == result.1.ids()
      and every other: Text { result.0.get(other) == result.1.get(other) }
  }

  // The products put both standings over one denominator.
  claim if succeeds {
    every name: Text {
      result.0.earned(name) * result.1.scale() == result.1.earned(name) * result.0.scale()
    }
  }

  var erased = copy start, spotless = copy start
  erased.record(id, mistake)
  proof filter_all(start.ids(), other => other != id)
  for (later_id, entry) in later {
    invariant erased.get(id) is not none and spotless.get(id) is none
    invariant erased.ids().filter(other => other != id) == spotless.ids()
    invariant every other: Text { other == id or erased.get(other) == spotless.get(other) }

    erased.record(later_id, entry)
    spotless.record(later_id, entry)
  }

  erased.erase(id)
  prove every name: Text {
    erased.earned(name) * spotless.scale() == spotless.earned(name) * erased.scale()
  } by {
    standings_follow_from_records(erased, spotless, name)
  }

  (erased, spotless)
}

// Records the settlement that's suggested for a leaver, under any new ids, and returns where the
// leaver then stands.
pub fn leave(edit ledger: Ledger, leaver: Text, ids: [Text]) -> Fraction {
  spec start = old ledger

  require ids.size >= ledger.settlement(leaver).size
  proved require ids.all_distinct(id => id), every id in ids { ledger.get(id) is none }

  claim succeeds and result.numerator.value() == 0

  // Everyone ends up between zero and where they stood. The products put both over one denominator.
  claim every name: Text {
    min(start.earned(name), 0) * ledger.scale()
      <= ledger.earned(name) * start.scale()
      <= max(start.earned(name), 0) * ledger.scale()
  }

  payments = ledger.settlement(leaver)
  for at, payment in payments {
    invariant every id in ids[at..] { ledger.get(id) is none }
    invariant every name: Text {
      ledger.earned(name) * start.scale()
        == (start.earned(name) + moved_by(payments[..at], name, start.scale())) * ledger.scale()
    }

    spec before = ledger
    ledger.record(ids[at], :payment(payment))
    prove every name: Text {
      ledger.earned(name) * start.scale()
        == (
          start.earned(name) + moved_by(payments[..at], name, start.scale())
            + effect(:payment(payment), name, start.scale())
        ) * ledger.scale()
    } by {
      effect_adds(
        :payment(payment),
        name,
        start.earned(name) + moved_by(payments[..at], name, start.scale()),
        start.scale(),
        before,
        ledger,
      )
    }
  }

  // These two steps spare the prover a long search.
  prove ledger.earned(leaver) * start.scale() == 0
  prove ledger.earned(leaver) == 0
  ledger.standing(leaver)
}

// A standing of parts/scale moves by an entry's effect at that scale, however the ledger's own
// parts are cut meanwhile.
proof fn effect_adds(
  entry: Entry,
  name: Text,
  parts: Int,
  scale: Int,
  before: Ledger,
  after: Ledger,
) {
  require scale > 0, fits(entry, scale), fits(entry, after.scale())
  require before.earned(name) * scale == parts * before.scale()
  require (after.earned(name) - effect(entry, name, after.scale())) * before.scale()
    == before.earned(name) * after.scale()

  claim after.earned(name) * scale == (parts + effect(entry, name, scale)) * after.scale()

  effect_scales(entry, scale, after.scale())
  effect_scales(entry, after.scale(), scale)
}

// Someone whose only seat is in this car carries everyone in it if they drive, and otherwise
// nobody.
proof fn one_seat(cars: [Car], at: Int, name: Text) {
  require 0 <= at < cars.size, times_seated(cars, name) <= 1
  require cars[at].driver == name or cars[at].riders.has(name)

  claim times_seated(cars, name) == 1
  claim carried(cars, name) == if cars[at].riders.has(name) { 0 } else { 1 + cars[at].riders.size }
}

proof fn gains_for_others(
  name: Text,
  cars: [Car],
  occasion: Occasion,
  before: Ledger,
  after: Ledger,
) {
  spec entry = Entry.occasion(occasion)

  require occasion.cars is some(given) and given == cars,
    entry.is_valid(),
    fits(entry, after.scale())
  require times_seated(cars, name) == 1
  require (after.earned(name) - effect(entry, name, after.scale())) * before.scale()
    == before.earned(name) * after.scale()

  claim gains(name, carried(cars, name) - 1, occasion, before, after)

  spec share = after.scale() / occasion.attendees.size
  prove share * occasion.attendees.size == after.scale()
  prove effect(entry, name, after.scale()) == (carried(cars, name) - 1) * share * occasion.burden
}
