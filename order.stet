// The order in which a Map's entries were added. A Map only keeps that itself until a
// `swap_remove`, which moves its last entry into the place of the one that's removed.

part proofs/order

// `slots` has each entry's position in the Map, from the oldest. An entry that's removed leaves a
// gap there, so that the others needn't move. `slot_of` leads from a position back to its slot.
pub type Order { slots: List<Int?>, slot_of: List<Int> }
  claim are_linked(@slots, @slot_of)
  claim filled(@slots).size == @slot_of.size

  // The gaps never outnumber the entries.
  claim @slots.size <= 2 * @slot_of.size

pub fn Order.new() -> Order {
  claim result.listed().size == 0

  Order { slots: [], slot_of: [] }
}

// Returns the position of each entry, from the oldest.
pub fn Order.positions(self) -> List<Int> {
  claim result == @listed()

  var positions = List<Int>()
  positions.reserve(@slot_of.size)
  for slot in @slots {
    if slot is some(position) { positions.push(position) }
  }

  positions
}

// Follows the Map as it gains an entry.
pub fn Order.push(edit self) {
  claim @listed() == (old self).listed() + [(old self).listed().size]

  position = @slot_of.size
  @slot_of.push(@slots.size)
  @slots.push(position)
}

// Follows the Map as it loses the entry at this position.
pub fn Order.swap_remove(edit self, position: Int) {
  proved require 0 <= position < @listed().size

  claim @listed() == after_removal((old self).listed(), position, (old self).listed().size - 1)

  spec before = @slots
  @slots[@slot_of[@slot_of.size - 1]] = position
  @slots[@slot_of[position]] = none
  _ = @slot_of.swap_remove(position)
  proof slots_after_removal(before, @slots, position, @slot_of.size)

  // This goes through every slot, but only after half of them have been emptied.
  if @slots.size > 2 * @slot_of.size { close_gaps(edit @slots, edit @slot_of) }
}

fn close_gaps(edit slots: List<Int?>, edit slot_of: List<Int>) {
  proved require are_linked(slots, slot_of)

  claim are_linked(slots, slot_of) and slot_of.size == old slot_of.size
  claim filled(slots) == filled(old slots) and slots.size == filled(slots).size

  proof without_gaps(slots)
  slots.retain(slot => slot is not none)
  for at, slot in slots {
    if slot is some(position) { slot_of[position] = at }
  }

  slots.shrink_to_fit()
  slot_of.shrink_to_fit()
}

// Each position comes once.
pub spec fn Order.listed(self) -> [Int] {
  claim result.all_distinct(position => position) by { none_twice(@slots) }
  claim every position: Int { result.has(position) == (0 <= position < result.size) }

  filled(@slots)
}

// The other positions in the same order, with the last entry now where the removed one was.
pub spec fn after_removal(positions: [Int], removed: Int, last: Int) -> [Int] {
  positions
    .filter(position => position != removed)
    .map(position => if position == last { removed } else { position })
}

spec fn filled(slots: [Int?]) -> [Int] { slots.filter_map(slot => slot) }

// Whether each position is in just one slot, which is the one that `slot_of` gives.
spec fn are_linked(slots: [Int?], slot_of: [Int]) -> Bool {
  (every position, at in slot_of { 0 <= at < slots.size and slots[at] == position })
    and every at, slot in slots {
      if slot is some(position) { 0 <= position < slot_of.size and slot_of[position] == at }
    }
}
