// Which of the chosen servers have to drive.

part of ledger

// The spared are servers whose cars aren't needed, and who ride instead. They and the cars come in
// the servers' order, and each car's riders in the attendees' order.
pub data Plan { cars: List<Car>, spared: List<Text> }

// Plans who drives and who rides with whom, and records nothing.
pub fn Ledger.plan(self, attendees: [Attendee]) -> Plan fails Problem {
  // It's refused exactly when choosing is, and for the same reason.
  claim if fails problem { @choose(attendees) fails same and same == problem }
  claim if succeeds {
    @choose(attendees) returns choice and result.divides_up(choice.servers)
  }

  // Everyone present has exactly one seat, and no car is over its capacity.
  claim if succeeds {
    seats_just(result.cars, attendees.map(attendee => attendee.name))
  }

  claim if succeeds {
    every car in result.cars {
      1 + car.riders.size <= capacity_by_name(car.driver, attendees)
    }
  }

  claim if succeeds { result.has_no_needless_car(attendees) }

  // If I have no car, I neither drive nor am spared.
  claim if succeeds {
    every attendee in attendees {
      attendee.capacity != 0
        or not (drives(result.cars, attendee.name) or result.spared.has(attendee.name))
    }
  }

  // I'm never made to drive while a volunteer sits out.
  claim if succeeds {
    every attendee in attendees {
      not is_volunteer(attendee)
        or drives(result.cars, attendee.name)
        or every car in result.cars { has_offered(car.driver, attendees) }
    }
  }

  chosen = @choose(attendees).servers
  plan = plan_for(chosen, attendees)
  proof who_drives(plan, chosen)

  // This spares the prover a long search.
  prove every attendee in attendees {
    not is_volunteer(attendee)
      or (chosen.has(attendee.name) and not plan.spared.has(attendee.name))
      or every name in chosen { has_offered(name, attendees) }
  }

  plan
}

fn plan_for(chosen: [Text], attendees: [Attendee]) -> Plan {
  proved require attendees.all_distinct(attendee => attendee.name),
    chosen.all_distinct(name => name)
  proved require are_able(chosen, attendees), is_just_enough(chosen, attendees)

  claim result.divides_up(chosen)
  claim seats_just(result.cars, attendees.map(attendee => attendee.name))
  claim every car in result.cars {
    1 + car.riders.size <= capacity_by_name(car.driver, attendees)
  }

  claim result.has_no_needless_car(attendees)
  claim every name in result.spared {
    not has_offered(name, attendees) or every server in chosen { has_offered(server, attendees) }
  }

  servers = look_up(chosen, attendees)
  spared = spare(servers, attendees.size)
  drivers = servers.filter(server => not spared.has(server.name))
  riders = everyone_but(drivers, attendees)
  proof found_by_name(attendees)
  proof drives_or_rides(attendees, drivers, riders)
  proof after_sparing(servers, spared, attendees.size)

  plan = Plan { cars: fill_cars(drivers, riders), spared: chosen.filter(name => spared.has(name)) }
  prove servers.map(server => server.name) == chosen
  prove plan.cars.map(car => car.driver) == drivers.map(driver => driver.name)
  prove plan.cars.sum(car => capacity_by_name(car.driver, attendees))
    == total_capacity(drivers, attendees.size)

  // This spares the prover a long search.
  prove every driver in drivers {
    has_offered(driver.name, attendees)
      or total_capacity(drivers, attendees.size) - capacity_by_name(driver.name, attendees)
        < attendees.size
  }

  proof divided_by_set(plan, chosen, spared)
  plan
}

// Returns the attendees who have these names, in the names' order.
fn look_up(names: [Text], attendees: [Attendee]) -> List<Attendee> {
  proved require attendees.all_distinct(attendee => attendee.name), are_able(names, attendees)

  claim result.size == names.size
  claim every at, attendee in result { attendee.name == names[at] and attendees.has(attendee) }

  by_name = Map.of(attendees, attendee => (attendee.name, attendee))
  names.map(name => by_name[name])
}

fn everyone_but(drivers: [Attendee], attendees: [Attendee]) -> List<Attendee> {
  claim result == attendees.filter(attendee => times_listed(drivers, attendee.name) == 0)

  driving = Set.of(drivers.map(driver => driver.name))
  proof filter_same(
    attendees,
    attendee => not driving.has(attendee.name),
    attendee => times_listed(drivers, attendee.name) == 0,
  )
  attendees.filter(attendee => not driving.has(attendee.name))
}

// Goes through the servers from last to first, and returns the names of those who aren't needed.
fn spare(servers: [Attendee], group_size: Int) -> Set<Text> {
  proved require servers.all_distinct(server => server.name)
  proved require 0 < group_size <= total_capacity(servers, group_size)

  claim unspared_capacity(result, servers, group_size) >= group_size

  claim every server in servers {
    if is_volunteer(server) {
      not result.has(server.name) or servers.all(other => is_volunteer(other))
    } else {
      result.has(server.name)
        or unspared_capacity(result, servers, group_size) - capacity_of(server, group_size)
          < group_size
    }
  }

  // Otherwise, sparing a volunteer would leave someone to drive who hadn't offered.
  all_offered = servers.all(steps_in)

  // A capacity can be any Int, so their total may not fit in one.
  var capacity_left = servers.sum(server => i128(carries(server, group_size)))
  var spared = Set<Text>()
  for at, server in reverse servers {
    invariant group_size <= capacity_left == unspared_capacity(spared, servers, group_size)
    invariant every earlier in servers[..at] { not spared.has(earlier.name) }
    invariant every later in servers[at..] {
      if is_volunteer(later) {
        all_offered or not spared.has(later.name)
      } else {
        spared.has(later.name) or capacity_left - capacity_of(later, group_size) < group_size
      }
    }

    without = capacity_left - carries(server, group_size)
    if without >= group_size and (all_offered or not steps_in(server)) {
      spared.add(server.name)
      capacity_left = without
    }
  }

  spared
}

// Whether each server either drives or is spared, and nobody else does, all in the servers' order.
spec fn Plan.divides_up(self, servers: [Text]) -> Bool {
  @cars.map(car => car.driver) == servers.filter(name => not @spared.has(name))
    and @spared == servers.filter(name => @spared.has(name))
}

// Whether each driver volunteered, or the other cars have no room for everyone.
spec fn Plan.has_no_needless_car(self, attendees: [Attendee]) -> Bool {
  total = @cars.sum(car => capacity_by_name(car.driver, attendees))
  every car in @cars {
    has_offered(car.driver, attendees)
      or total - capacity_by_name(car.driver, attendees) < attendees.size
  }
}

// How many people the servers who aren't spared can carry between them.
spec fn unspared_capacity(spared: Set<Text>, servers: [Attendee], group_size: Int) -> Int {
  servers.sum(server => if spared.has(server.name) { 0 } else { capacity_of(server, group_size) })
}
