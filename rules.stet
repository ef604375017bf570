// The rules that can't be claimed on any one of the package's functions, since they span several
// calls, or are about one that Stet provides. Each is stated on a function that makes those calls.
// The package's users can't import this file.

part proofs/rules

import ./entries { Attendee, Capacity, Car, Entry, Occasion, times_seated }
import ./fraction { Fraction, equal_ratios }
import ./ledger { Ledger, is_just_enough, moved_by, place, standings_follow_from_records }
import ./posting { carried, effect, effect_scales, fits }
import ./serving { capacity_by_name, has_offered, is_able, is_excused }

// On an occasion with cars, a driver gains exactly one share for each rider, and each rider loses
// exactly one. So driving only myself never changes my standing.
pub fn each_rider_is_one_share(edit ledger: Ledger, id: Text, occasion: Occasion) {
  claim if succeeds and occasion.cars is some(cars) {
    every car in cars {
      gains(car.driver, car.riders.size, occasion, old ledger, ledger)
        and every rider in car.riders { gains(rider, -1, occasion, old ledger, ledger) }
    }
  }

  spec before = ledger
  ledger.record(id, :occasion(occasion))
  spec given = occasion.cars else []
  prove every at, car in given { gains(car.driver, car.riders.size, occasion, before, ledger) } by {
    one_seat(given, at, car.driver)
    gains_for_others(car.driver, given, occasion, before, ledger)
  }

  prove every at, car in given {
    every rider in car.riders { gains(rider, -1, occasion, before, ledger) }
  } by {
    one_seat(given, at, rider)
    gains_for_others(rider, given, occasion, before, ledger)
  }
}

// Missing an occasion never changes my standing. Returns it from before and after.
pub fn absence_changes_nothing(
  take ledger: Ledger,
  id: Text,
  occasion: Occasion,
  name: Text,
) -> (Fraction, Fraction) {
  claim if succeeds and every attendee in occasion.attendees { attendee.name != name } {
    result.1.is_ratio(result.0.numerator.value(), result.0.denominator.value())
  }

  spec earlier = ledger
  before = ledger.standing(name)
  ledger.record(id, :occasion(occasion))
  after = ledger.standing(name)
  prove if effect(:occasion(occasion), name, ledger.scale()) == 0 {
    after.is_ratio(before.numerator.value(), before.denominator.value())
  } by {
    equal_ratios(
      after,
      ledger.earned(name),
      ledger.scale(),
      before,
      earlier.earned(name),
      earlier.scale(),
    )
  }

  (before, after)
}

// If those with no car were exempt instead, the choice would be just the same.
pub proof fn no_car_is_as_exempt(ledger: Ledger, attendees: [Attendee], exempted: [Attendee]) {
  require exempts_those_with_no_car(attendees, exempted)

  claim if ledger.choose(attendees) returns choice {
    ledger.choose(exempted) returns same and same == choice
  } by {
    same_group(ledger, attendees, exempted)
    if ledger.choose(attendees) returns choice and ledger.choose(exempted) returns other {
      right_pick_carries_over(ledger, other.recommended, attendees, exempted, false)
      one_right_pick(ledger, choice.recommended, other.recommended, attendees, false)

      // The same two reasons hold for the servers.
      right_pick_carries_over(ledger, other.servers, attendees, exempted, true)
      one_right_pick(ledger, choice.servers, other.servers, attendees, true)
    }
  }

  claim if ledger.choose(attendees) fails _ { ledger.choose(exempted) fails _ } by {
    same_group(ledger, attendees, exempted)
  }
}

// Recording a plan's cars always succeeds. Returns whether there was a plan.
pub fn plan_can_be_recorded(
  edit ledger: Ledger,
  id: Text,
  attendees: [Attendee],
  burden: Int,
) -> Bool {
  proved require ledger.get(id) is none, burden >= 0

  claim succeeds

  plan = ledger.plan(attendees) catch _ { return false }
  prove times_seated(plan.cars, attendees[0].name) == 1
  ledger.record(id, :occasion(Occasion { attendees, cars: plan.cars, burden }))
  true
}

// Recording a suggested settlement, under any new ids, brings the leaver to zero and pushes nobody
// past zero. Returns where the leaver then stands.
pub fn settlement_evens_the_leaver(edit ledger: Ledger, leaver: Text, ids: [Text]) -> Fraction {
  spec start = old ledger

  require ids.size >= ledger.settlement(leaver).size
  proved require ids.all_distinct(id => id), every id in ids { ledger.get(id) is none }

  claim succeeds and result.numerator.value() == 0

  // Everyone ends up between zero and where they stood. The products put both over one denominator.
  claim every name: Text {
    min(start.earned(name), 0) * ledger.scale()
      <= ledger.earned(name) * start.scale()
      <= max(start.earned(name), 0) * ledger.scale()
  }

  payments = ledger.settlement(leaver)
  for at, payment in payments {
    invariant every id in ids[at..] { ledger.get(id) is none }
    invariant every name: Text {
      ledger.earned(name) * start.scale()
        == (start.earned(name) + moved_by(payments[..at], name, start.scale())) * ledger.scale()
    }

    spec before = ledger
    ledger.record(ids[at], :payment(payment))
    prove every name: Text {
      ledger.earned(name) * start.scale()
        == (
          start.earned(name) + moved_by(payments[..at], name, start.scale())
            + effect(:payment(payment), name, start.scale())
        ) * ledger.scale()
    } by {
      effect_adds(
        :payment(payment),
        name,
        start.earned(name) + moved_by(payments[..at], name, start.scale()),
        start.scale(),
        before,
        ledger,
      )
    }
  }

  // These two steps spare the prover a long search.
  prove ledger.earned(leaver) * start.scale() == 0
  prove ledger.earned(leaver) == 0
  ledger.standing(leaver)
}

// Correcting an old record gives the same standings as recording it correctly in the first place.
// Starting from any ledger, one copy records a mistake and corrects it after any number of later
// records, while another gets it right the first time. Returns how a person's standings compare.
pub fn correction_leaves_no_trace(
  start: Ledger,
  id: Text,
  mistake: Entry,
  truth: Entry,
  later: [(Text, Entry)],
  name: Text,
) -> Int {
  claim if succeeds { result == 0 }

  var corrected = copy start, original = copy start
  corrected.record(id, mistake)
  original.record(id, truth)
  for (later_id, entry) in later {
    invariant original.get(id) == truth
    invariant every other: Text { other == id or corrected.get(other) == original.get(other) }

    corrected.record(later_id, entry)
    original.record(later_id, entry)
  }

  corrected.correct(id, truth)
  proof standings_follow_from_records(corrected, original, name)
  mended = corrected.standing(name)
  right = original.standing(name)
  proof equal_ratios(
    mended,
    corrected.earned(name),
    corrected.scale(),
    right,
    original.earned(name),
    original.scale(),
  )
  mended.compare(right)
}

// Erasing a record leaves the ids, the records and the standings of a ledger that never had it.
// Starting from any ledger, one copy records a mistake and erases it after any number of later
// records, while another never has it. Returns both, in that order.
pub fn erasure_leaves_no_trace(
  start: Ledger,
  id: Text,
  mistake: Entry,
  later: [(Text, Entry)],
) -> (Ledger, Ledger) {
  claim if succeeds {
    result.0.ids() == result.1.ids()
      and every other: Text { result.0.get(other) == result.1.get(other) }
  }

  // The products put both standings over one denominator.
  claim if succeeds {
    every name: Text {
      result.0.earned(name) * result.1.scale() == result.1.earned(name) * result.0.scale()
    }
  }

  var erased = copy start, spotless = copy start
  erased.record(id, mistake)
  proof filter_all(start.ids(), other => other != id)
  for (later_id, entry) in later {
    invariant erased.get(id) is not none and spotless.get(id) is none
    invariant erased.ids().filter(other => other != id) == spotless.ids()
    invariant every other: Text { other == id or erased.get(other) == spotless.get(other) }

    erased.record(later_id, entry)
    spotless.record(later_id, entry)
  }

  erased.erase(id)
  prove every name: Text {
    erased.earned(name) * spotless.scale() == spotless.earned(name) * erased.scale()
  } by {
    standings_follow_from_records(erased, spotless, name)
  }

  (erased, spotless)
}

// Any ledger is rebuilt from what it saves, with the same records in the same order. Writing those
// as JSON and reading them again is only tested.
pub proof fn saved_ledger_reads_back(ledger: Ledger) {
  claim if Ledger.from_stand_in(ledger.stand_in()) returns rebuilt {
    rebuilt is some(loaded)
      and loaded.ids() == ledger.ids()
      and every id: Text { loaded.get(id) == ledger.get(id) }
  }
}

// `Capacity.of` keeps any count as it was given, so a count never turns into no limit.
pub fn capacity_is_kept_as_given(people: Int) -> Capacity? {
  claim if people >= 0 { result == people } else { result is none }

  Capacity.of(people)
}

// Whether a person's standing rises by this many shares, each of which is the burden divided by
// the number present. The products put it all over one denominator.
spec fn gains(name: Text, shares: Int, occasion: Occasion, before: Ledger, after: Ledger) -> Bool {
  (after.earned(name) * before.scale() - before.earned(name) * after.scale())
      * occasion.attendees.size
    == shares * occasion.burden * before.scale() * after.scale()
}

spec fn exempts_those_with_no_car(before: [Attendee], after: [Attendee]) -> Bool {
  after.size == before.size and every at, was in before {
    after[at] == if was.capacity == 0 { Attendee { ..was, role: :exempt } } else { was }
  }
}
