// A ledger is saved as its records alone. The standings are worked out again when it's read, so a
// file can't hold ones that disagree with its history.
//
// So `stet accept` records the code that rebuilds a ledger, both here and in each program that
// saves one. If a change makes stet report `old-bytes` here, it will there too when they upgrade.

part of ledger

data SavedRecord { id: Text, entry: Entry }
  where can_be_recorded(entry), "must be an entry that could be recorded"

pub SavedRecord is Json { is_saved = true }

fn can_be_recorded(entry: Entry) -> Bool {
  claim result == entry.is_valid()

  entry.check() catch _ { return false }
  true
}

pub Ledger is StandIn {
  rejection = "must not have two records with the same id"

  fn stand_in(self) -> List<SavedRecord> {
    claim @has_just(result)

    // allow(slow-guard): checking an entry takes no longer than writing it.
    @map_records((id, entry) => SavedRecord { id, entry })
  }

  fn from_stand_in(take records: List<SavedRecord>) -> Ledger? {
    claim (result is not none) == (old records).all_distinct(record => record.id)
    claim if result is some(ledger) { ledger.has_just(old records) }

    var ledger = Ledger.new()
    for at, SavedRecord { id, entry } in take records {
      invariant ledger.has_just((old records)[..at])

      ledger.record(id, entry) catch _ { return none }
    }

    ledger
  }
}

// Whether these are the ledger's records, in its order.
spec fn Ledger.has_just(self, saved: [SavedRecord]) -> Bool {
  @ids() == saved.map(record => record.id)
    and every record in saved { @get(record.id) == record.entry }
}
