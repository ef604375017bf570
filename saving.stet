// A ledger is saved as its records alone. The standings are worked out again when it's read, so a
// file can't hold ones that disagree with its history.

part of ledger

data SavedRecord { id: Text, entry: Entry }
  where can_be_recorded(entry), "must be an entry that could be recorded"

pub SavedRecord is Json { is_saved = true }

fn can_be_recorded(entry: Entry) -> Bool {
  entry.check() catch _ { return false }
  true
}

pub Ledger is StandIn {
  rejection = "must not have two records with the same id"

  fn stand_in(self) -> List<SavedRecord> { @records.map((id, entry) => SavedRecord { id, entry }) }

  fn from_stand_in(take records: List<SavedRecord>) -> Ledger? {
    var ledger = Ledger.new()
    for SavedRecord { id, entry } in take records {
      ledger.record(id, entry) catch _ { return none }
    }

    ledger
  }
}
