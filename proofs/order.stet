// The lemmas behind the claims in order.stet.

part of order

proof fn none_twice(slots: [Int?]) {
  require every i in 0..slots.size {
    every j in 0..i { slots[i] is none or slots[i] != slots[j] }
  }

  claim filled(slots).all_distinct(position => position)

  if slots.size > 0 { none_twice(slots[..slots.size - 1]) }
}

proof fn without_gaps(slots: [Int?]) {
  claim filled(slots.filter(slot => slot is not none)) == filled(slots)

  if slots.size > 0 { without_gaps(slots[..slots.size - 1]) }
}

proof fn slots_after_removal(before: [Int?], after: [Int?], removed: Int, last: Int) {
  require after.size == before.size
  require every at, slot in before {
    if slot == removed {
      after[at] is none
    } else if slot == last {
      after[at] == removed
    } else {
      after[at] == slot
    }
  }

  claim filled(after) == after_removal(filled(before), removed, last)

  if before.size > 0 {
    slots_after_removal(before[..before.size - 1], after[..after.size - 1], removed, last)
  }
}
