// Who can serve, and how many people they can carry.
//
// The code asks the functions at the top, and the claims use the spec functions below them. Those
// say the same things again on purpose, so that one slip can't change both.

import ./entries { Attendee }

pub fn is_able(attendee: Attendee) -> Bool {
  claim result == not is_excused(attendee)

  attendee.role != :exempt and attendee.capacity != 0
}

// Whether someone goes before those who didn't offer, and isn't spared in their place.
pub fn steps_in(attendee: Attendee) -> Bool {
  claim result == is_volunteer(attendee)

  attendee.role == :volunteer and is_able(attendee)
}

// Returns how many of a group someone can carry, counting themselves.
pub fn carries(attendee: Attendee, group_size: Int) -> Int {
  claim result == capacity_of(attendee, group_size)

  attendee.capacity else group_size
}

// Whether someone is exempt, or has no car.
pub spec fn is_excused(attendee: Attendee) -> Bool {
  attendee.role == :exempt or attendee.capacity == 0
}

// An offer doesn't count if it's from someone with no car.
pub spec fn is_volunteer(attendee: Attendee) -> Bool {
  attendee.role == :volunteer and not is_excused(attendee)
}

pub spec fn has_offered(name: Text, attendees: [Attendee]) -> Bool {
  any attendee in attendees { attendee.name == name and is_volunteer(attendee) }
}

pub spec fn are_able(names: [Text], attendees: [Attendee]) -> Bool {
  every name in names {
    any attendee in attendees { attendee.name == name and not is_excused(attendee) }
  }
}

// Someone with no capacity given can carry the whole group.
pub spec fn capacity_of(attendee: Attendee, group_size: Int) -> Int {
  attendee.capacity else group_size
}

// The capacity of the attendee who has this name, or 0 if they're away.
pub spec fn capacity_by_name(name: Text, attendees: [Attendee]) -> Int {
  at = attendees.find_where(attendee => attendee.name == name) else return 0
  capacity_of(attendees[at], attendees.size)
}

// How many people these servers can carry between them.
pub spec fn total_capacity(servers: [Attendee], group_size: Int) -> Int {
  servers.sum(server => capacity_of(server, group_size))
}
