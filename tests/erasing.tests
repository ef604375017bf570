import bytes
import json
import random
import turns { Entry, Fraction, Ledger }
import ./helpers { occasion, payment }

fn ledger_of(records: Map<Text, Entry>) -> Ledger {
  var ledger = Ledger.new()
  for id, entry in records { ledger.record(id, entry) }
  ledger
}

fn memory_of(ledger: Ledger) -> Int {
  bytes.memory_size(ledger) else panic("a ledger can be measured")
}

fn any_entry(edit rng: random.Rng) -> Entry {
  match rng.below(4) {
    0 => occasion("Ann Bob Cy", "Ann", burden: rng.below(9))
    1 => occasion("Bob Guest{rng.below(1_000)}", "Bob")
    2 => payment("Cy", "Ann", Fraction(1, 1 + rng.below(9)))
    else => payment("Bob", "Cy", Fraction(rng.below(9), 1 + rng.below(Int.max_value())))
  }
}

// The history grows and shrinks by turns, and its ids are used again and again.
test "a ledger is just like one that never had the erased records, and is little larger" {
  var ledger = Ledger.new(), kept = Map<Text, Entry>(), rng = random.new(each(0..4))
  ids = each(1, 5, 40)
  for step in 0..600 {
    id = "d{rng.below(ids)}"
    is_growing = step / 150 % 2 == 0
    entry = any_entry(edit rng)
    if not kept.has(id) {
      expect ledger.erase(id) fails :no_such_record(missing) and missing == id
      if is_growing {
        ledger.record(id, entry)
        kept[id] = entry
      }
    } else if rng.below(2) == 0 {
      ledger.correct(id, entry)
      kept[id] = entry
    } else {
      ledger.erase(id)
      kept.retain((other, _) => other != id)
    }

    fresh = ledger_of(kept)
    expect ledger.ids() == kept.keys() and ledger.get(id) == kept.get(id)
    expect ledger.standings() == fresh.standings()
    expect json.encode(ledger) == json.encode(fresh)
    expect memory_of(ledger) <= 2 * memory_of(fresh)
  }
}
