// How a misspelled name is put right.

part of ledger

// Puts the right name wherever a record holds the wrong one, and returns the ids of the records
// that changed, in the order recorded. It's refused if both names attend one occasion, or one pays
// the other, since only the caller can know what that record should say.
pub fn Ledger.rename(edit self, wrong: Str, right: Str) -> List<Text> fails Problem {
  spec before = old @records
  spec is_held = any _, entry in before { mentions(entry, wrong) }

  claim succeeds
    == (is_held
      and (wrong == right or every _, entry in before { not involves_both(entry, wrong, right) }))
  claim if fails problem {
    if problem is :would_be_listed_twice(name, id) {
      name == right and before.get(id) is some(entry) and involves_both(entry, wrong, right)
    } else {
      problem == :no_such_name(wrong) and not is_held
    }
  }

  claim if fails or wrong == right { identical(self, old self) }
  claim @ids() == (old self).ids()
  claim if succeeds {
    result == if wrong == right { [] } else { (old self).ids_mentioning(wrong) }
  }

  claim if succeeds {
    every id, entry in before {
      @get(id) is some(now) and is_renaming(entry, now, wrong, right)
    }
  }

  // No record holds my old name, and I stand at the sum of what the two names stood at.
  claim @scale() == (old self).scale()
  claim if succeeds and wrong != right {
    (every _, entry in @records { not mentions(entry, wrong) })
      and @earned(wrong) == 0
      and @earned(right) == (old self).earned(wrong) + (old self).earned(right)
  }

  // Renaming someone else never changes my standing.
  claim every name: Text {
    name == wrong or name == right or @earned(name) == (old self).earned(name)
  }

  ids = @ids_holding(wrong)
  if ids.is_empty() { fail :no_such_name(wrong) }
  if wrong == right { return [] }
  @each_record((done, id, entry) => {
    invariant every at in @order.listed()[..done] {
      not involves_both(@records.value_at(at), wrong, right)
    }

    if takes_part(entry, wrong) and takes_part(entry, right) {
      fail Problem.would_be_listed_twice(right, id)
    }
  })

  rename_in(edit @records, wrong, right)
  proof history_merges(before.values(), @records.values(), wrong, right, (old self).scale())
  balance = @balances.get(wrong)
  @balances.transfer([wrong], balance, [right], balance)
  ids
}

fn Ledger.ids_holding(self, name: Str) -> List<Text> {
  claim result == @ids_mentioning(name)
  claim result.is_empty() == every _, entry in @records { not mentions(entry, name) }

  spec all = @ids()
  var ids = List<Text>()
  @each_record((done, id, entry) => {
    invariant ids == all[..done].filter(other => @get(other) is some(held) and mentions(held, name))

    if holds(entry, name) { ids.push(id) }
  })

  ids
}

fn rename_in(edit records: Map<Text, Entry>, wrong: Str, right: Str) {
  proved require every _, entry in records { entry.is_valid() }

  claim records.keys() == (old records).keys()
  claim every id, entry in old records { is_renaming(entry, records[id], wrong, right) }

  for _, edit entry in records {
    if holds(entry, wrong) { entry = renamed(entry, wrong, right) }
  }
}

spec fn Ledger.ids_mentioning(self, name: Text) -> [Text] {
  @ids().filter(id => @get(id) is some(entry) and mentions(entry, name))
}
