// Whose turn it is.

part of ledger

// `recommended` is whose turn it is: the able attendee who is furthest behind, and then the next,
// until they can carry the group. `servers` is picked in the same way, but with volunteers first.
pub data Choice { recommended: List<Text>, servers: List<Text> }

// Chooses who serves this group, and records nothing. A tie goes to whoever is listed first.
pub fn Ledger.choose(self, attendees: [Attendee]) -> Choice fails Problem {
  claim succeeds
    == (attendees.all_distinct(attendee => attendee.name)
      and attendees.size > 0
      and total_capacity(attendees.filter(is_able), attendees.size) >= attendees.size)

  // The reason that's given for a refusal is true.
  claim if fails problem {
    match problem {
      :nobody_able => attendees.all(attendee => is_excused(attendee))
      :too_little_room(short_by) =>
        0 < short_by == attendees.size - total_capacity(attendees.filter(is_able), attendees.size)
      else => names_a_repeat(problem, attendees.map(attendee => attendee.name))
    }
  }

  // The first recommendation is always an able attendee who is furthest behind.
  claim if succeeds {
    result.recommended.size > 0
      and are_able(result.recommended[..1], attendees)
      and every attendee in attendees {
        if not is_excused(attendee) { @earned(result.recommended[0]) <= @earned(attendee.name) }
      }
  }

  // Each list has just as many able attendees as it takes, in the order that they're due.
  claim if succeeds {
    @is_right_pick(result.recommended, attendees, volunteers_first: false)
      and @is_right_pick(result.servers, attendees, volunteers_first: true)
  }

  // I'm never made to serve while a volunteer sits out.
  claim if succeeds {
    every attendee in attendees {
      not is_volunteer(attendee)
        or result.servers.has(attendee.name)
        or every name in result.servers { has_offered(name, attendees) }
    }
  }

  // With no volunteers, those who serve are those whose turn it is.
  claim if succeeds and attendees.all(attendee => not is_volunteer(attendee)) {
    result.servers == result.recommended
  }

  // I'm never picked if I have no car.
  claim if succeeds {
    every attendee in attendees {
      attendee.capacity != 0
        or not (result.recommended.has(attendee.name) or result.servers.has(attendee.name))
    }
  }

  _ = distinct(attendees.map(attendee => attendee.name))
  queue = @queue(attendees)
  if queue.is_empty() { fail :nobody_able }

  volunteers = queue.filter(steps_in)
  others = queue.filter(attendee => not steps_in(attendee))
  serving_queue = volunteers + others
  proof volunteers_move_up(self, queue, serving_queue, attendees)
  recommended = just_enough(queue, attendees.size)
  servers = just_enough(serving_queue, attendees.size)
  proof front_is_next(self, recommended, queue, attendees, false)
  proof front_is_next(self, servers, serving_queue, attendees, true)
  proof front_is_just_enough(recommended, queue, attendees)

  // The servers are the front of their own queue, so the same reason holds for them.
  proof front_is_just_enough(servers, serving_queue, attendees)
  prove if serving_queue == queue { servers == recommended } by {
    one_shortest_front(recommended, servers, queue, attendees.size)
  }

  Choice { recommended, servers }
}

data Ranked { attendee: read Attendee, parts: Integer }

// Returns the able attendees, from the furthest behind, with ties in the order that they're listed.
fn Ledger.queue(self, attendees: [Attendee]) -> List<Attendee> {
  proved require attendees.all_distinct(attendee => attendee.name)

  claim is_permutation(result, attendees.filter(is_able))
  claim total_capacity(result, attendees.size)
    == total_capacity(attendees.filter(is_able), attendees.size)
  claim @is_queue(result, attendees, volunteers_first: false)

  able = attendees.filter(is_able)
  prove every i in 0..able.size {
    every j in 0..i {
      place(able[j].name, attendees) < place(able[i].name, attendees)
    }
  }

  // Each balance is looked up before the sort, since the prover can't show that ties keep their
  // order if the comparison reads the ledger.
  var ranked = able.map(attendee => Ranked { attendee, parts: @balances.get(attendee.name) })
  spec listed = ranked
  prove every i in 0..listed.size {
    every j in 0..i {
      place(listed[j].attendee.name, attendees) < place(listed[i].attendee.name, attendees)
    }
  }

  prove every each in listed { each.parts.value() == @earned(each.attendee.name) }
  prove listed.map(each => each.attendee) == able
  ranked.sort_with((a, b) => a.parts.compare(b.parts) < 0)
  prove every each in ranked { each.parts.value() == @earned(each.attendee.name) }
  prove every i in 0..ranked.size {
    every j in 0..i {
      @is_due_before(ranked[j].attendee.name, ranked[i].attendee.name, attendees)
    }
  }

  proof permutation_map(ranked, listed, each => each.attendee)
  ranked.map(each => each.attendee)
}

// Returns the names from the front of the queue that it takes to carry a group.
fn just_enough(queue: [Attendee], group_size: Int) -> List<Text> fails Problem {
  require group_size > 0

  claim succeeds == (total_capacity(queue, group_size) >= group_size)
  claim if fails problem {
    problem is :too_little_room(short_by)
      and short_by == group_size - total_capacity(queue, group_size)
  }

  claim if succeeds { is_shortest_front(result, queue, group_size) }

  var waiting = group_size
  for at, attendee in queue {
    // Those still waiting are the group, less those whom the servers so far can carry.
    invariant waiting > 0 and waiting == group_size - total_capacity(queue[..at], group_size)

    waiting -= carries(attendee, group_size)
    if waiting <= 0 { return queue[..at + 1].map(server => server.name) }
  }

  fail :too_little_room(waiting)
}

// Whether these are the people to pick: each is able and comes once, nobody is passed over, and it
// takes all of them to carry the group.
internal spec fn Ledger.is_right_pick(
  self,
  names: [Text],
  attendees: [Attendee],
  volunteers_first: Bool,
) -> Bool {
  @are_next(names, attendees, volunteers_first)
    and are_able(names, attendees)
    and names.all_distinct(name => name)
    and is_just_enough(names, attendees)
}

// Whether each of these people goes before everyone able who hasn't been picked yet.
spec fn Ledger.are_next(
  self,
  names: [Text],
  attendees: [Attendee],
  volunteers_first: Bool,
) -> Bool {
  every at, name in names {
    every attendee in attendees {
      is_excused(attendee)
        or names[..at + 1].has(attendee.name)
        or @goes_before(name, attendee.name, attendees, volunteers_first)
    }
  }
}

// Whether this is just the able attendees, in the order that they'd be picked.
spec fn Ledger.is_queue(
  self,
  queue: [Attendee],
  attendees: [Attendee],
  volunteers_first: Bool,
) -> Bool {
  (every attendee in queue { attendees.has(attendee) and not is_excused(attendee) })
    and (every attendee in attendees { is_excused(attendee) or queue.has(attendee) })
    and every i in 0..queue.size {
      every j in 0..i {
        @goes_before(queue[j].name, queue[i].name, attendees, volunteers_first)
      }
    }
}

spec fn Ledger.goes_before(
  self,
  name: Text,
  other: Text,
  attendees: [Attendee],
  volunteers_first: Bool,
) -> Bool {
  if volunteers_first and has_offered(name, attendees) != has_offered(other, attendees) {
    has_offered(name, attendees)
  } else {
    @is_due_before(name, other, attendees)
  }
}

// Whether one attendee is further behind than another, or is level with them and listed earlier.
spec fn Ledger.is_due_before(self, name: Text, other: Text, attendees: [Attendee]) -> Bool {
  @earned(name) < @earned(other)
    or (@earned(name) == @earned(other) and place(name, attendees) < place(other, attendees))
}

internal spec fn place(name: Text, attendees: [Attendee]) -> Int {
  attendees.find_where(attendee => attendee.name == name) else attendees.size
}

// Whether the people with these names can carry the group, and couldn't without the last of them.
internal spec fn is_just_enough(names: [Text], attendees: [Attendee]) -> Bool {
  names.size > 0
    and names.sum(name => capacity_by_name(name, attendees)) >= attendees.size
    and names[..names.size - 1].sum(name => capacity_by_name(name, attendees)) < attendees.size
}

spec fn is_shortest_front(names: [Text], queue: [Attendee], group_size: Int) -> Bool {
  0 < names.size <= queue.size
    and (every i, name in names { name == queue[i].name })
    and total_capacity(queue[..names.size - 1], group_size)
      < group_size
      <= total_capacity(queue[..names.size], group_size)
}
