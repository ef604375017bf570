// Keeps the balances at a scale that the whole history fits, as records come and go. The scale is
// how many parts a turn is cut into. Changing it never changes what anyone stands at.

part proofs/tally

import big { Integer }
import ./balances { Balances, missing_factor }
import ./entries { Entry }
import ./posting { effect, effect_scales, fits, parts_needed }

// Grows the scale, until a new entry fits as well as those that the balances are a tally of.
pub fn grow_scale_for(edit balances: Balances, entry: Entry, history: ProofOnly<List<Entry>>) {
  proved require entry.is_valid(), is_tally(balances, history)

  claim is_tally(balances, history) and fits(entry, balances.scale.value())
  claim every name: Text {
    balances.of(name) * (old balances).scale.value()
      == (old balances).of(name) * balances.scale.value()
  }

  spec coarse = balances.scale.value()
  needed = parts_needed(entry)
  balances.grow_scale(needed)
  spec fine = balances.scale.value()
  proof history_scales(history, coarse, fine / coarse)
}

// Shrinks the scale to what it would be, had these been the only records.
pub fn shrink_scale_for(edit balances: Balances, records: Map<Text, Entry>) {
  proved require is_tally(balances, records.values())
  proved require every _, entry in records { entry.is_valid() }

  claim is_tally(balances, records.values())

  spec was = balances.scale.value()
  scale = scale_needed(records)
  balances.set_scale(scale)
  prove every name: Text {
    balances.of(name) == total_effect(records.values(), name, scale.value())
  } by {
    same_value(records.values(), name, was, scale.value())
  }
}

// Returns the least common multiple of the parts that each record needs.
fn scale_needed(records: Map<Text, Entry>) -> Integer {
  proved require every _, entry in records { entry.is_valid() }

  claim result.value() > 0 and every entry in records.values() { fits(entry, result.value()) }

  var scale = Integer.from_int(1)
  for at in 0..records.size {
    factor = missing_factor(scale, parts_needed(records.value_at(at)))
    proof history_scales(records.values()[..at], scale.value(), factor.value())
    if factor.to_int() != 1 { scale = scale.mul(factor) }
  }

  scale
}

// What a history adds up to for one person, in parts.
pub spec fn total_effect(history: [Entry], name: Text, scale: Int) -> Int {
  history.sum(entry => effect(entry, name, scale))
}

// Whether the balances are exactly what the history adds up to.
pub spec fn is_tally(balances: Balances, history: [Entry]) -> Bool {
  scale = balances.scale.value()
  (every entry in history { fits(entry, scale) })
    and every name: Text { balances.of(name) == total_effect(history, name, scale) }
}
