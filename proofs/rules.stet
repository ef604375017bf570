// The lemmas behind the claims in rules.stet.

part of rules

// Someone whose only seat is in this car carries everyone in it if they drive, and otherwise
// nobody.
proof fn one_seat(cars: [Car], at: Int, name: Text) {
  require 0 <= at < cars.size, times_seated(cars, name) <= 1
  require cars[at].driver == name or cars[at].riders.has(name)

  claim times_seated(cars, name) == 1
  claim carried(cars, name) == if cars[at].riders.has(name) { 0 } else { 1 + cars[at].riders.size }
}

proof fn gains_for_others(
  name: Text,
  cars: [Car],
  occasion: Occasion,
  before: Ledger,
  after: Ledger,
) {
  spec entry = Entry.occasion(occasion)

  require occasion.cars is some(given) and given == cars,
    entry.is_valid(),
    fits(entry, after.scale())
  require times_seated(cars, name) == 1
  require (after.earned(name) - effect(entry, name, after.scale())) * before.scale()
    == before.earned(name) * after.scale()

  claim gains(name, carried(cars, name) - 1, occasion, before, after)

  spec share = after.scale() / occasion.attendees.size
  prove share * occasion.attendees.size == after.scale()
  prove effect(entry, name, after.scale()) == (carried(cars, name) - 1) * share * occasion.burden
}

// Nothing that a choice goes by tells someone with no car from someone who's exempt.
proof fn same_group(ledger: Ledger, attendees: [Attendee], exempted: [Attendee]) {
  require exempts_those_with_no_car(attendees, exempted)

  claim attendees.map(attendee => attendee.name) == exempted.map(attendee => attendee.name)
  claim attendees.filter(is_able) == exempted.filter(is_able)
  claim every name: Text {
    place(name, attendees) == place(name, exempted)
      and capacity_by_name(name, attendees) == capacity_by_name(name, exempted)
      and has_offered(name, attendees) == has_offered(name, exempted)
  }
}

// The right pick once those with no car are exempt is also the right one as they were.
proof fn right_pick_carries_over(
  ledger: Ledger,
  names: [Text],
  attendees: [Attendee],
  exempted: [Attendee],
  volunteers_first: Bool,
) {
  require exempts_those_with_no_car(attendees, exempted)
  require ledger.is_right_pick(names, exempted, volunteers_first)

  claim ledger.is_right_pick(names, attendees, volunteers_first)

  same_group(ledger, attendees, exempted)
  prove every at, attendee in attendees {
    attendee.name == exempted[at].name and is_excused(attendee) == is_excused(exempted[at])
  }
}

// The claims of `choose` leave room for only one answer.
proof fn one_right_pick(
  ledger: Ledger,
  a: [Text],
  b: [Text],
  attendees: [Attendee],
  volunteers_first: Bool,
) {
  require ledger.is_right_pick(a, attendees, volunteers_first),
    ledger.is_right_pick(b, attendees, volunteers_first)

  claim a == b

  spec size = min(a.size, b.size)
  same_front(ledger, a, b, attendees, volunteers_first, size)
  front_is_too_small(a, size, attendees)
  front_is_too_small(b, size, attendees)
}

// No shorter front of a list that's just enough can carry the group.
proof fn front_is_too_small(names: [Text], size: Int, attendees: [Attendee]) {
  require is_just_enough(names, attendees), 0 <= size <= names.size

  claim size == names.size
    or names[..size].sum(name => capacity_by_name(name, attendees)) < attendees.size
}

proof fn same_front(
  ledger: Ledger,
  a: [Text],
  b: [Text],
  attendees: [Attendee],
  volunteers_first: Bool,
  size: Int,
) {
  require ledger.is_right_pick(a, attendees, volunteers_first),
    ledger.is_right_pick(b, attendees, volunteers_first)
  require 0 <= size <= min(a.size, b.size)

  claim a[..size] == b[..size]

  if size > 0 {
    same_front(ledger, a, b, attendees, volunteers_first, size - 1)
  }
}

// A standing of parts/scale moves by an entry's effect at that scale, however the ledger's own
// parts are cut meanwhile.
proof fn effect_adds(
  entry: Entry,
  name: Text,
  parts: Int,
  scale: Int,
  before: Ledger,
  after: Ledger,
) {
  require scale > 0, fits(entry, scale), fits(entry, after.scale())
  require before.earned(name) * scale == parts * before.scale()
  require (after.earned(name) - effect(entry, name, after.scale())) * before.scale()
    == before.earned(name) * after.scale()

  claim after.earned(name) * scale == (parts + effect(entry, name, scale)) * after.scale()

  effect_scales(entry, scale, after.scale())
  effect_scales(entry, after.scale(), scale)
}
