// The lemmas behind the claims in choosing.stet.

part of ledger

proof fn front_is_just_enough(names: [Text], queue: [Attendee], attendees: [Attendee]) {
  require attendees.all_distinct(attendee => attendee.name)
  require every attendee in queue { attendees.has(attendee) }
  require is_shortest_front(names, queue, attendees.size)

  claim is_just_enough(names, attendees)

  prove every attendee in queue {
    capacity_by_name(attendee.name, attendees) == capacity_of(attendee, attendees.size)
  }
}

proof fn front_is_next(
  ledger: Ledger,
  names: [Text],
  queue: [Attendee],
  attendees: [Attendee],
  volunteers_first: Bool,
) {
  require ledger.is_queue(queue, attendees, volunteers_first)
  require is_shortest_front(names, queue, attendees.size)

  claim ledger.are_next(names, attendees, volunteers_first)
  claim are_able(names, attendees) and names.all_distinct(name => name)
}

proof fn one_shortest_front(a: [Text], b: [Text], queue: [Attendee], group_size: Int) {
  require group_size > 0,
    is_shortest_front(a, queue, group_size),
    is_shortest_front(b, queue, group_size)

  claim a == b
}

// Moving the volunteers to the front of the queue leaves each kind in order, and loses no room.
proof fn volunteers_move_up(
  ledger: Ledger,
  queue: [Attendee],
  moved: [Attendee],
  attendees: [Attendee],
) {
  spec volunteers = queue.filter(steps_in)
  spec others = queue.filter(attendee => not steps_in(attendee))

  require attendees.all_distinct(attendee => attendee.name)
  require ledger.is_queue(queue, attendees, false), moved == volunteers + others

  claim ledger.is_queue(moved, attendees, true)
  claim total_capacity(moved, attendees.size) == total_capacity(queue, attendees.size)
  claim if attendees.all(attendee => not is_volunteer(attendee)) { moved == queue }

  prove every attendee in queue {
    has_offered(attendee.name, attendees) == is_volunteer(attendee)
  }

  prove every i in 0..volunteers.size {
    every j in 0..i {
      ledger.is_due_before(volunteers[j].name, volunteers[i].name, attendees)
    }
  }

  prove every i in 0..others.size {
    every j in 0..i {
      ledger.is_due_before(others[j].name, others[i].name, attendees)
    }
  }
}
