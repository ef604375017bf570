// The lemmas behind the claims in planning.stet.

part of ledger

// Names aren't repeated, so each leads back to its own attendee.
proof fn found_by_name(attendees: [Attendee]) {
  require attendees.all_distinct(attendee => attendee.name)

  claim every attendee in attendees {
    capacity_by_name(attendee.name, attendees) == capacity_of(attendee, attendees.size)
  }

  claim every attendee in attendees {
    has_offered(attendee.name, attendees) == is_volunteer(attendee)
  }
}

proof fn listed_once(people: [Attendee], name: Text) {
  require people.all_distinct(person => person.name)

  claim times_listed(people, name) == Int(people.map(person => person.name).has(name))
  claim times_listed(people, name) == people.map(person => person.name).count_of(name)
}

// Each attendee is either a driver or a rider.
proof fn drives_or_rides(attendees: [Attendee], drivers: [Attendee], riders: [Attendee]) {
  spec present = attendees.map(attendee => attendee.name)

  require attendees.all_distinct(attendee => attendee.name)
  require drivers.all_distinct(driver => driver.name),
    every driver in drivers { attendees.has(driver) }
  require riders == attendees.filter(attendee => times_listed(drivers, attendee.name) == 0)

  claim every name: Text {
    times_listed(drivers, name) + times_listed(riders, name) == Int(present.has(name))
  }

  claim drivers.size + riders.size == attendees.size

  spec seated = drivers.map(driver => driver.name) + riders.map(rider => rider.name)
  prove every name: Text {
    times_listed(drivers, name) + times_listed(riders, name) == Int(present.has(name))
      and seated.count_of(name) == present.count_of(name)
  } by {
    listed_once(attendees, name)
    listed_once(drivers, name)
  }

  prove is_permutation(seated, present)
}

// What's left of the servers, once some are spared.
proof fn after_sparing(servers: [Attendee], spared: Set<Text>, group_size: Int) {
  spec drivers = servers.filter(server => not spared.has(server.name))

  claim total_capacity(drivers, group_size) == unspared_capacity(spared, servers, group_size)
  claim drivers.map(driver => driver.name)
    == servers.map(server => server.name).filter(name => not spared.has(name))

  if servers.size > 0 {
    after_sparing(servers[..servers.size - 1], spared, group_size)
  }
}

proof fn divided_by_set(plan: Plan, chosen: [Text], spared: Set<Text>) {
  require plan.cars.map(car => car.driver) == chosen.filter(name => not spared.has(name))
  require plan.spared == chosen.filter(name => spared.has(name))

  claim plan.divides_up(chosen)

  prove every name in chosen { plan.spared.has(name) == spared.has(name) }
}

proof fn who_drives(plan: Plan, chosen: [Text]) {
  require plan.divides_up(chosen)

  claim every car in plan.cars { chosen.has(car.driver) }
  claim every name in chosen { plan.spared.has(name) or drives(plan.cars, name) }
}
