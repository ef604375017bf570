// The lemmas behind the claims in ledger.stet.

part of ledger

// The Map and the order both move the last record into the gap, so the other ids read as they did.
proof fn ids_after_removal(positions: [Int], before: [Text], after: [Text], removed: Int) {
  spec last = before.size - 1

  require before.all_distinct(id => id), every at in positions { 0 <= at <= last }
  require after.size == last, 0 <= removed <= last
  require every at, id in after {
    id == before[if at == removed { last } else { at }]
  }

  claim ids_at(after_removal(positions, removed, last), after)
    == ids_at(positions, before).filter(id => id != before[removed])

  if positions.size > 0 {
    ids_after_removal(positions[..positions.size - 1], before, after, removed)
  }
}

// However two ledgers came by their records, and in whatever order, the same records give the same
// standings.
pub proof fn standings_follow_from_records(a: Ledger, b: Ledger, name: Text) {
  require every id: Text { a.get(id) == b.get(id) }

  claim a.earned(name) * b.scale() == b.earned(name) * a.scale()

  permutation_of_equal_maps(a.records, b.records)
  permutation_sum(a.records.values(), b.records.values(), entry => effect(entry, name, a.scale()))
  same_value(b.records.values(), name, a.scale(), b.scale())
}
