// The lemmas behind the claims in choosing.stet.

part of ledger

proof fn front_is_just_enough(names: [Text], queue: [Attendee], attendees: [Attendee]) {
  require has_no_repeats(attendees.map(attendee => attendee.name))
  require every attendee in queue { attendees.has(attendee) }
  require is_shortest_front(names, queue, attendees.size)

  claim is_just_enough(names, attendees)

  prove every attendee in queue {
    seats(attendee.name, attendees) == (attendee.capacity else attendees.size)
  }
}

proof fn front_is_next(
  ledger: Ledger,
  names: [Text],
  line: [Attendee],
  attendees: [Attendee],
  volunteers_first: Bool,
) {
  require ledger.is_line(line, attendees, volunteers_first)
  require is_shortest_front(names, line, attendees.size)

  claim ledger.are_next(names, attendees, volunteers_first)
  claim are_able(names, attendees) and has_no_repeats(names)
}

proof fn one_shortest_front(a: [Text], b: [Text], queue: [Attendee], group_size: Int) {
  require group_size > 0,
    is_shortest_front(a, queue, group_size),
    is_shortest_front(b, queue, group_size)

  claim a == b
}

// Moving the volunteers to the front of the queue leaves each kind in order, and loses no room.
proof fn volunteers_move_up(
  ledger: Ledger,
  queue: [Attendee],
  moved: [Attendee],
  attendees: [Attendee],
) {
  spec volunteers = queue.filter(attendee => attendee.role == :volunteer)
  spec others = queue.filter(attendee => attendee.role != :volunteer)

  require attendees.all_distinct(attendee => attendee.name)
  require ledger.is_line(queue, attendees, false), moved == volunteers + others

  claim ledger.is_line(moved, attendees, true)
  claim room(moved, attendees.size) == room(queue, attendees.size)
  claim if attendees.all(attendee => not is_volunteer(attendee)) { moved == queue } by {
    filter_none(queue, attendee => attendee.role == :volunteer)
    filter_all(queue, attendee => attendee.role != :volunteer)
  }

  filter_sum(
    queue,
    attendee => attendee.role == :volunteer,
    attendee => attendee.capacity else attendees.size,
  )
  prove every attendee in queue {
    has_offered(attendee.name, attendees) == (attendee.role == :volunteer)
  }

  prove every i in 0..volunteers.size {
    every j in 0..i {
      ledger.is_due_before(volunteers[j].name, volunteers[i].name, attendees)
    }
  }

  prove every i in 0..others.size {
    every j in 0..i {
      ledger.is_due_before(others[j].name, others[i].name, attendees)
    }
  }
}
