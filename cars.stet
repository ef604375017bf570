// Who rode with whom.

part of entries

// The driver isn't one of the riders.
pub data Car { driver: Text, riders: List<Text> = [] }

// Fails unless each of these people has exactly one seat, and nobody else has any.
fn check_seats(cars: [Car], present: [Text]) fails Problem {
  claim succeeds == seats_just(cars, present)
  claim if fails problem { is_seating_problem(problem, cars, present) }

  attending = Set.of(present)
  people = cars.flat_map(car => [car.driver] + car.riders)
  prove every name: Text { people.count_of(name) == times_seated(cars, name) } by {
    seats_add_up(cars, name)
  }

  var seated = Set<Text>()
  for at, name in people {
    invariant every other: Text { people[..at].count_of(other) == Int(seated.has(other)) }
    invariant every other in seated { present.has(other) }

    prove times_seated(cars, name) > people[..at].count_of(name)
    if not attending.has(name) { fail :absent_in_car(name) }
    if seated.has(name) { fail :two_seats(name) }
    seated.add(name)
  }

  for name in present {
    if not seated.has(name) { fail :no_seat(name) }
  }
}

// Fails unless the servers are just the drivers, in any order.
fn check_drivers(cars: [Car], servers: [Text]) fails Problem {
  claim succeeds == are_driven_by(cars, servers)
  claim if fails problem { is_driving_problem(problem, cars, servers) }

  driving = Set.of(cars.map(car => car.driver))
  for name in servers {
    if not driving.has(name) { fail :server_without_car(name) }
  }

  listed = Set.of(servers)
  for car in cars {
    if not listed.has(car.driver) { fail :unlisted_driver(car.driver) }
  }
}

// How many seats a person has, whether as a driver or as a rider.
pub spec fn times_seated(cars: [Car], name: Text) -> Int {
  cars.sum(car => Int(car.driver == name) + car.riders.count_of(name))
}

// Whether each of these people has exactly one seat, and nobody else has any.
pub spec fn seats_just(cars: [Car], present: [Text]) -> Bool {
  every name: Text { times_seated(cars, name) == Int(present.has(name)) }
}

pub spec fn drives(cars: [Car], name: Text) -> Bool {
  any car in cars { car.driver == name }
}

spec fn are_driven_by(cars: [Car], servers: [Text]) -> Bool {
  (every name in servers { drives(cars, name) }) and every car in cars { servers.has(car.driver) }
}

spec fn is_seating_problem(problem: Problem, cars: [Car], present: [Text]) -> Bool {
  match problem {
    :no_seat(name) => present.has(name) and times_seated(cars, name) == 0
    :two_seats(name) => times_seated(cars, name) >= 2
    :absent_in_car(name) => times_seated(cars, name) > 0 and not present.has(name)
    else => false
  }
}

spec fn is_driving_problem(problem: Problem, cars: [Car], servers: [Text]) -> Bool {
  match problem {
    :server_without_car(name) => servers.has(name) and not drives(cars, name)
    :unlisted_driver(name) => drives(cars, name) and not servers.has(name)
    else => false
  }
}
