// Which of the chosen servers have to drive.

part of ledger

// The spared are servers whose cars aren't needed, and who ride instead. They and the cars come in
// the servers' order, and each car's riders in the attendees' order.
pub data Plan { cars: List<Car>, spared: List<Text> }

// Plans who drives and who rides with whom, and records nothing.
pub fn Ledger.plan(self, attendees: [Attendee]) -> Plan fails Problem {
  chosen = @choose(attendees).servers
  servers = look_up(chosen, attendees)
  spared = spare(servers, attendees.size)
  drivers = servers.filter(server => not spared.has(server.name))
  cars = fill_cars(drivers, everyone_but(drivers, attendees))
  Plan { cars, spared: chosen.filter(name => spared.has(name)) }
}

// Returns the attendees who have these names, in the names' order.
fn look_up(names: [Text], attendees: [Attendee]) -> List<Attendee> {
  by_name = Map.of(attendees, attendee => (attendee.name, attendee))
  names.map(name => by_name[name])
}

fn everyone_but(drivers: [Attendee], attendees: [Attendee]) -> List<Attendee> {
  driving = Set.of(drivers.map(driver => driver.name))
  attendees.filter(attendee => not driving.has(attendee.name))
}

// Goes through the servers from last to first, and returns the names of those who aren't needed.
fn spare(servers: [Attendee], group_size: Int) -> Set<Text> {
  // Otherwise, sparing a volunteer would leave someone to drive who hadn't offered.
  all_offered = servers.all(server => server.role == :volunteer)

  // A capacity can be any Int, so their total may not fit in one.
  var seats_left = servers.sum(server => i128(server.capacity else group_size))
  var spared = Set<Text>()
  for server in reverse servers {
    without = seats_left - (server.capacity else group_size)
    if without >= group_size and (all_offered or server.role != :volunteer) {
      spared.add(server.name)
      seats_left = without
    }
  }

  spared
}
