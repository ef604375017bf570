// A group's records, and the standings that follow from them.

part choosing, planning, renaming, saving, settling
part proofs/choosing, proofs/ledger, proofs/planning, proofs/renaming, proofs/settling

import big { Integer }
import json { Json }
import ./balances { Balance, Balances }
import ./entries {
  Attendee, Car, Entry, Payment, Problem, distinct, names_a_repeat, drives, seats_just,
  times_seated,
}
import ./fraction { Fraction, ratio }
import ./names {
  holds, involves_both, is_renaming, mentions, merged, renamed, renaming_merges, takes_part,
}
import ./order { Order, after_removal }
import ./posting { effect, fits, post }
import ./seating { fill_cars, times_listed }
import ./serving {
  are_able, capacity_by_name, capacity_of, carries, has_offered, is_able, is_excused, is_volunteer,
  steps_in, total_capacity,
}
import ./tally { grow_scale_for, is_tally, same_value, shrink_scale_for, total_effect }

// The balances are a running total, so that a standing needn't be added up from the history.
// Erasing shuffles the Map, so only `map_records` and `each_record` give the order recorded.
pub type Ledger {
  records: Map<Text, Entry>,
  order: Order,
  balances: Balances,
  erased_since_compacting: Size = 0,
}
  claim @order.listed().size == @records.size
  claim every _, entry in @records { entry.is_valid() }
  claim is_tally(@balances, @records.values())

// Positive turns are ahead, and negative ones are behind.
pub data Standing { name: Text, turns: Fraction }

pub fn Ledger.new() -> Ledger {
  claim every id: Text { result.get(id) is none }
  claim result.ids().is_empty()

  Ledger { records: Map(), order: Order.new(), balances: Balances.new() }
}

// Adds a record under an id of the caller's choice, such as its date. An id can't be used twice,
// so a call that's repeated by mistake charges nobody again.
pub fn Ledger.record(edit self, id: Str, take entry: Entry) fails Problem {
  claim succeeds == ((old self).get(id) is none and (old entry).is_valid())
  claim if fails problem {
    if (old self).get(id) is none {
      (old entry).has_problem(problem)
    } else {
      problem == :id_in_use(id)
    }
  }

  claim if succeeds { @get(id) == old entry } else { identical(self, old self) }
  claim every other: Text { other == id or @get(other) == (old self).get(other) }
  claim if succeeds { @ids() == (old self).ids() + [id] }
  claim if succeeds { fits(old entry, @scale()) }

  // Each standing moves by the entry's effect. The products put both over one denominator.
  claim if succeeds {
    every name: Text {
      (@earned(name) - effect(old entry, name, @scale())) * (old self).scale()
        == (old self).earned(name) * @scale()
    }
  }

  if @records.has(id) { fail :id_in_use(id) }
  entry.check()
  grow_scale_for(edit @balances, entry, proof_only(@records.values()))
  post(edit @balances, entry, times: 1)
  @records[id] = entry
  @order.push()
}

// Replaces a record, however old. Later records stay as they are, since they say what happened.
pub fn Ledger.correct(edit self, id: Str, take entry: Entry) fails Problem {
  claim succeeds == ((old self).get(id) is not none and (old entry).is_valid())
  claim if fails problem {
    if (old self).get(id) is none {
      problem == :no_such_record(id)
    } else {
      (old entry).has_problem(problem)
    }
  }

  claim if succeeds { @get(id) == old entry } else { identical(self, old self) }
  claim every other: Text { other == id or @get(other) == (old self).get(other) }
  claim @ids() == (old self).ids()

  mistake = @records.get(id) else fail :no_such_record(id)
  entry.check()
  grow_scale_for(edit @balances, entry, proof_only(@records.values()))
  post(edit @balances, mistake, times: -1)
  post(edit @balances, entry, times: 1)
  @records[id] = entry
}

// Removes a record of something that never happened. The others keep their order.
pub fn Ledger.erase(edit self, id: Str) fails Problem {
  claim succeeds == ((old self).get(id) is not none)
  claim if fails problem { problem == :no_such_record(id) }
  claim if succeeds { @get(id) is none } else { identical(self, old self) }
  claim every other: Text { other == id or @get(other) == (old self).get(other) }
  claim if succeeds { @ids() == (old self).ids().filter(other => other != id) }

  position = @records.position(id) else fail :no_such_record(id)
  post(edit @balances, @records.value_at(position), times: -1)
  @records.swap_remove(id)
  @order.swap_remove(position)
  proof ids_after_removal((old @order).listed(), (old @records).keys(), @records.keys(), position)

  // Compacting goes through all that's left, so it waits until as much has been erased.
  if @erased_since_compacting < @records.size + @balances.size() {
    @erased_since_compacting += 1
  } else {
    @compact()
  }
}

// Frees what only the erased records needed: their room, and the finer parts that they called for.
fn Ledger.compact(edit self) {
  claim identical(@records.entry_list(), (old @records).entry_list())
    and identical(@order, old @order)

  shrink_scale_for(edit @balances, @records)
  @records.shrink_to_fit()
  @erased_since_compacting = 0
}

// Returns the ids in the order that they were recorded. A corrected record keeps its place.
pub fn Ledger.ids(self) -> List<Text> {
  claim result == ids_at(@order.listed(), @records.keys())
  claim result.all_distinct(id => id)
  claim every id: Text { result.has(id) == (@get(id) is not none) }

  ids = @map_records((id, _) => copy id)
  prove every id: Text {
    if @records.position(id) is some(at) { @order.listed().has(at) and ids.has(id) }
  }

  ids
}

// Returns what `f` makes of each record's id and entry, in the order recorded. This and the next
// take a closure, since making a list of the records first would slow their callers down.
fn Ledger.map_records<T>(self, f: fn(Str, Entry) -> T) -> List<T> {
  @order.positions().map(at => f(@records.key_at(at), @records.value_at(at)))
}

// Gives `visit` each record's number, id and entry, in the order recorded.
fn Ledger.each_record<E>(self, visit: fn(Int, Str, Entry) fails E) fails E {
  for done, at in @order.positions() { visit(done, @records.key_at(at), @records.value_at(at)) }
}

pub fn Ledger.get(self, id: Str) -> Entry? { @records.get(id) }

// Returns how far ahead a person is, or behind if it's negative. A newcomer stands at zero.
pub fn Ledger.standing(self, name: Str) -> Fraction {
  claim result.is_ratio(@earned(name), @scale())

  @balances.turns(name)
}

// Returns everyone who is behind or ahead, from the furthest behind, with ties in order of name.
// Anyone who isn't listed stands at zero.
pub fn Ledger.standings(self) -> List<Standing> {
  claim result.sum(standing => standing.turns.in_parts(@scale())) == 0
  claim result.all_distinct(standing => standing.name)
  claim every standing in result { standing.turns.is_ratio(@earned(standing.name), @scale()) }

  claim every name: Text {
    (@earned(name) != 0) == any standing in result { standing.name == name }
  }

  claim every i in 0..result.size {
    every j in 0..i {
      @earned(result[j].name) < @earned(result[i].name)
        or (@earned(result[j].name) == @earned(result[i].name) and result[j].name < result[i].name)
    }
  }

  uneven = @balances.uneven()
  var standings = List<Standing>()
  for at, balance in uneven {
    invariant standings.size == at
    invariant standings.sum(standing => standing.turns.in_parts(@scale()))
      == uneven[..at].sum(each => each.parts.value())
    invariant every i, standing in standings {
      standing.name == uneven[i].name and standing.turns.is_ratio(uneven[i].parts.value(), @scale())
    }

    standings.push(Standing { name: balance.name, turns: ratio(balance.parts, @balances.scale) })
  }

  standings
}

// The Map's keys at these positions.
spec fn ids_at(positions: [Int], keys: [Text]) -> [Text] {
  positions.map(at => keys.get(at) else "")
}

// How many parts a turn is cut into.
pub spec fn Ledger.scale(self) -> Int { @balances.scale.value() }

// What the records add up to for one person, in those parts.
pub spec fn Ledger.earned(self, name: Text) -> Int {
  total_effect(@records.values(), name, @scale())
}
