// The lemma behind the claims in renaming.stet.

part of ledger

proof fn history_merges(before: [Entry], after: [Entry], wrong: Text, right: Text, scale: Int) {
  require wrong != right, after.size == before.size
  require every entry in before {
    entry.is_valid() and fits(entry, scale) and not involves_both(entry, wrong, right)
  }

  require every at, entry in before { is_renaming(entry, after[at], wrong, right) }

  claim every entry in after {
    entry.is_valid() and fits(entry, scale) and not mentions(entry, wrong)
  }

  claim every name: Text {
    total_effect(after, name, scale) == merged(
      name,
      wrong,
      right,
      total_effect(before, name, scale),
      total_effect(before, wrong, scale),
    )
  }

  if before.size > 0 {
    spec last = before.size - 1
    history_merges(before[..last], after[..last], wrong, right, scale)
    renaming_merges(before[last], after[last], wrong, right, scale)
  }
}
