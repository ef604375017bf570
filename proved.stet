// Rules about several calls, each stated on a function that makes them. This file is only here for
// its proofs, and the package's users can't import it.

import ./entries { Entry }
import ./fraction { equal_ratios }
import ./ledger { Ledger, standings_follow_from_records }
import ./posting { effect }

// Records an entry, and returns how a person's standing compares with what it was. Missing an
// occasion never changes it.
pub fn record_occasion(take ledger: Ledger, id: Text, entry: Entry, name: Text) -> Int {
  claim if succeeds
      and entry is :occasion(occasion)
      and every attendee in occasion.attendees { attendee.name != name } {
    result == 0
  }

  spec earlier = ledger
  before = ledger.standing(name)
  ledger.record(id, entry)
  after = ledger.standing(name)
  prove if effect(entry, name, ledger.scale()) == 0 {
    after.is_ratio(before.numerator.value(), before.denominator.value())
  } by {
    equal_ratios(
      after,
      ledger.earned(name),
      ledger.scale(),
      before,
      earlier.earned(name),
      earlier.scale(),
    )
  }

  after.compare(before)
}

// Starting from any ledger, one copy records a mistake and corrects it after any number of later
// records, while another gets it right the first time. Returns how a person's standings compare.
pub fn correct_later(
  start: Ledger,
  id: Text,
  mistake: Entry,
  truth: Entry,
  later: [(Text, Entry)],
  name: Text,
) -> Int {
  claim if succeeds { result == 0 }

  var corrected = copy start, original = copy start
  corrected.record(id, mistake)
  original.record(id, truth)
  for (later_id, entry) in later {
    invariant original.get(id) == truth
    invariant every other: Text { other == id or corrected.get(other) == original.get(other) }

    corrected.record(later_id, entry)
    original.record(later_id, entry)
  }

  corrected.correct(id, truth)
  proof standings_follow_from_records(corrected, original, name)
  mended = corrected.standing(name)
  right = original.standing(name)
  proof equal_ratios(
    mended,
    corrected.earned(name),
    corrected.scale(),
    right,
    original.earned(name),
    original.scale(),
  )
  mended.compare(right)
}
