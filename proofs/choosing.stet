// The lemmas behind the claims in choosing.stet.

part of ledger

proof fn front_is_just_enough(names: [Text], queue: [Attendee], attendees: [Attendee]) {
  require attendees.all_distinct(attendee => attendee.name)
  require every attendee in queue { attendees.has(attendee) }
  require is_shortest_front(names, queue, attendees.size)

  claim is_just_enough(names, attendees)

  prove every attendee in queue {
    capacity_by_name(attendee.name, attendees) == capacity_of(attendee, attendees.size)
  }
}

proof fn front_is_next(
  ledger: Ledger,
  names: [Text],
  queue: [Attendee],
  attendees: [Attendee],
  volunteers_first: Bool,
) {
  require ledger.is_queue(queue, attendees, volunteers_first)
  require is_shortest_front(names, queue, attendees.size)

  claim ledger.are_next(names, attendees, volunteers_first)
  claim are_able(names, attendees) and names.all_distinct(name => name)
}

proof fn one_shortest_front(a: [Text], b: [Text], queue: [Attendee], group_size: Int) {
  require group_size > 0,
    is_shortest_front(a, queue, group_size),
    is_shortest_front(b, queue, group_size)

  claim a == b
}

// Moving the volunteers to the front of the queue leaves each kind in order, and loses no room.
proof fn volunteers_move_up(
  ledger: Ledger,
  queue: [Attendee],
  moved: [Attendee],
  attendees: [Attendee],
) {
  spec volunteers = queue.filter(steps_in)
  spec others = queue.filter(attendee => not steps_in(attendee))

  require attendees.all_distinct(attendee => attendee.name)
  require ledger.is_queue(queue, attendees, false), moved == volunteers + others

  claim ledger.is_queue(moved, attendees, true)
  claim total_capacity(moved, attendees.size) == total_capacity(queue, attendees.size)
  claim if attendees.all(attendee => not is_volunteer(attendee)) { moved == queue } by {
    filter_none(queue, steps_in)
    filter_all(queue, attendee => not steps_in(attendee))
  }

  filter_sum(queue, steps_in, attendee => capacity_of(attendee, attendees.size))
  prove every attendee in queue {
    has_offered(attendee.name, attendees) == is_volunteer(attendee)
  }

  prove every i in 0..volunteers.size {
    every j in 0..i {
      ledger.is_due_before(volunteers[j].name, volunteers[i].name, attendees)
    }
  }

  prove every i in 0..others.size {
    every j in 0..i {
      ledger.is_due_before(others[j].name, others[i].name, attendees)
    }
  }
}

// Nothing that a choice goes by tells someone with no car from someone who's exempt.
proof fn same_group(ledger: Ledger, attendees: [Attendee], exempted: [Attendee]) {
  require exempts_those_with_no_car(attendees, exempted)

  claim attendees.map(attendee => attendee.name) == exempted.map(attendee => attendee.name)
  claim attendees.filter(is_able) == exempted.filter(is_able)
  claim every name: Text {
    place(name, attendees) == place(name, exempted)
      and capacity_by_name(name, attendees) == capacity_by_name(name, exempted)
      and has_offered(name, attendees) == has_offered(name, exempted)
  }
}

// The right pick once those with no car are exempt is also the right one as they were.
proof fn right_pick_carries_over(
  ledger: Ledger,
  names: [Text],
  attendees: [Attendee],
  exempted: [Attendee],
  volunteers_first: Bool,
) {
  require exempts_those_with_no_car(attendees, exempted)
  require ledger.is_right_pick(names, exempted, volunteers_first)

  claim ledger.is_right_pick(names, attendees, volunteers_first)

  same_group(ledger, attendees, exempted)
  prove every at, attendee in attendees {
    attendee.name == exempted[at].name and is_excused(attendee) == is_excused(exempted[at])
  }
}

// The claims of `choose` leave room for only one answer.
proof fn one_right_pick(
  ledger: Ledger,
  a: [Text],
  b: [Text],
  attendees: [Attendee],
  volunteers_first: Bool,
) {
  require ledger.is_right_pick(a, attendees, volunteers_first),
    ledger.is_right_pick(b, attendees, volunteers_first)

  claim a == b

  spec size = min(a.size, b.size)
  same_front(ledger, a, b, attendees, volunteers_first, size)
  front_is_too_small(a, size, attendees)
  front_is_too_small(b, size, attendees)
}

// No shorter front of a list that's just enough can carry the group.
proof fn front_is_too_small(names: [Text], size: Int, attendees: [Attendee]) {
  require is_just_enough(names, attendees), 0 <= size <= names.size

  claim size == names.size
    or names[..size].sum(name => capacity_by_name(name, attendees)) < attendees.size
}

proof fn same_front(
  ledger: Ledger,
  a: [Text],
  b: [Text],
  attendees: [Attendee],
  volunteers_first: Bool,
  size: Int,
) {
  require ledger.is_right_pick(a, attendees, volunteers_first),
    ledger.is_right_pick(b, attendees, volunteers_first)
  require 0 <= size <= min(a.size, b.size)

  claim a[..size] == b[..size]

  if size > 0 {
    same_front(ledger, a, b, attendees, volunteers_first, size - 1)
  }
}
