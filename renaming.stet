// How a misspelled name is put right.

part of ledger

// Puts the right name wherever a record holds the wrong one, and returns the ids of the records
// that changed, in the order recorded. It's refused if both names attend one occasion, or one pays
// the other, since only the caller can know what that record should say.
pub fn Ledger.rename(edit self, wrong: Str, right: Str) -> List<Text> fails Problem {
  ids = @ids().filter(id => holds(@records[id], wrong))
  if ids.is_empty() { fail :no_such_name(wrong) }
  if wrong == right { return [] }
  for id, entry in @records {
    if takes_part(entry, wrong) and takes_part(entry, right) {
      fail :would_be_listed_twice(right, id)
    }
  }

  for _, edit entry in @records {
    if holds(entry, wrong) { entry = renamed(entry, wrong, right) }
  }

  balance = @balances.get(wrong)
  @balances.transfer([wrong], balance, [right], balance)
  ids
}
