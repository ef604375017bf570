// The lemmas about what a renaming does to one entry.

part of names

// What a person has after a renaming, given what they had and what the wrong name had.
pub spec fn merged(name: Text, wrong: Text, right: Text, own: Int, moved: Int) -> Int {
  if name == wrong { 0 } else if name == right { own + moved } else { own }
}

// The entry stays valid, and what it did to the wrong name it now does to the right one.
pub proof fn renaming_merges(before: Entry, after: Entry, wrong: Text, right: Text, scale: Int) {
  require before.is_valid(), fits(before, scale), is_renaming(before, after, wrong, right)
  require wrong != right, not involves_both(before, wrong, right)

  claim after.is_valid() and fits(after, scale) and not mentions(after, wrong)
  claim every name: Text {
    effect(after, name, scale)
      == merged(name, wrong, right, effect(before, name, scale), effect(before, wrong, scale))
  }

  if before is :occasion(was) and after is :occasion(now) {
    group_merges(participants(before), participants(after), wrong, right)
    group_merges(was.servers, now.servers, wrong, right)
    cars_merge(was.cars else [], now.cars else [], wrong, right)
  }
}

proof fn group_merges(before: [Text], after: [Text], wrong: Text, right: Text) {
  require names_match(before, after, wrong, right), wrong != right
  require before.all_distinct(name => name), not (before.has(wrong) and before.has(right))

  claim after.all_distinct(name => name)
  claim every name: Text {
    after.has(name)
      == (name != wrong and (before.has(name) or (name == right and before.has(wrong))))
  }
}

proof fn cars_merge(before: [Car], after: [Car], wrong: Text, right: Text) {
  require cars_match(before, after, wrong, right), wrong != right

  claim every name: Text {
    times_seated(after, name)
      == merged(name, wrong, right, times_seated(before, name), times_seated(before, wrong))
  }

  claim every name: Text {
    carried(after, name)
      == merged(name, wrong, right, carried(before, name), carried(before, wrong))
  }

  if before.size > 0 {
    spec last = before.size - 1
    cars_merge(before[..last], after[..last], wrong, right)
    counts_merge(before[last].riders, after[last].riders, wrong, right)
  }
}

proof fn counts_merge(before: [Text], after: [Text], wrong: Text, right: Text) {
  require names_match(before, after, wrong, right), wrong != right

  claim every name: Text {
    after.count_of(name)
      == merged(name, wrong, right, before.count_of(name), before.count_of(wrong))
  }

  if before.size > 0 {
    counts_merge(before[..before.size - 1], after[..after.size - 1], wrong, right)
  }
}
