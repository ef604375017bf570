// Which car each rider takes.

part proofs/seating

import ./entries { Attendee, Car, times_seated }
import ./serving { capacity_of, carries, total_capacity }

// Seats the riders in the drivers' cars, which must have room for them all. Both keep their order.
pub fn fill_cars(drivers: [Attendee], riders: [Attendee]) -> List<Car> {
  spec group_size = drivers.size + riders.size

  proved require every driver in drivers { driver.capacity != 0 }
  proved require total_capacity(drivers, group_size) >= group_size

  claim result.size == drivers.size
  claim every at, car in result {
    car.driver == drivers[at].name and 1 + car.riders.size <= capacity_of(drivers[at], group_size)
  }

  claim every name: Text {
    times_seated(result, name) == times_listed(drivers, name) + times_listed(riders, name)
  }

  capacities = drivers.map(driver => carries(driver, drivers.size + riders.size))
  (granted, people) = grant_wishes(wished_cars(drivers, riders), capacities)
  var fleet = Fleet.new(capacities, people)
  var cars = drivers.map(driver => Car { driver: driver.name })
  for at, rider in riders {
    invariant cars.size == drivers.size and fleet.capacities == capacities
    invariant fleet.people.sum() + granted[at..].count_of(none) == group_size
    invariant every i, each in cars {
      each.driver == drivers[i].name
        and 1 + each.riders.size + granted[at..].count_of(i) == fleet.people[i]
    }

    invariant every name: Text {
      times_seated(cars, name) == times_listed(drivers, name) + times_listed(riders[..at], name)
    }

    car = granted[at] else fleet.take_seat()
    cars[car].riders.push(rider.name)
  }

  cars
}

// Returns the position of the car that each rider wishes for, if their wish names a driver.
fn wished_cars(drivers: [Attendee], riders: [Attendee]) -> List<Int?> {
  claim result.size == riders.size
  claim every at, wish in result {
    if wish is some(car) {
      0 <= car < drivers.size and riders[at].wish == drivers[car].name
    } else {
      every driver in drivers { riders[at].wish != driver.name }
    }
  }

  var car_of = Map<Text, Int>()
  for car, driver in drivers {
    invariant every name, at in car_of { 0 <= at < car and drivers[at].name == name }

    car_of[driver.name] = car
  }

  riders.map(rider => car_of.get(try rider.wish))
}

// Grants each wish in turn if its car has a free seat. Returns the car that each rider was granted,
// and how many people each car then has.
fn grant_wishes(wishes: [Int?], capacities: [Int]) -> (List<Int?>, List<Int>) {
  proved require every capacity in capacities { capacity >= 1 }
  proved require every wish in wishes {
    if wish is some(car) { 0 <= car < capacities.size }
  }

  claim result.0.size == wishes.size and are_granted(result.0, result.1, wishes, capacities)

  var granted = List<Int?>(), people = List.filled(capacities.size, 1)
  for wish in wishes {
    if wish is some(car) and people[car] < capacities[car] {
      people[car] += 1
      granted.push(car)
    } else {
      granted.push(none)
    }
  }

  (granted, people)
}

// How full each car is, by its position. Those with a free seat are also in a heap, so that seating
// a rider doesn't go through every car.
type Fleet { capacities: List<Int>, people: List<Int>, open: Heap<Opening> }
  claim are_within(@people, @capacities)
  claim are_openings(@open.items(), @people, @capacities, @people.size)

data Opening { car: Int, people: Int }

fn fills_first(a: Opening, b: Opening) -> Bool {
  a.people < b.people or (a.people == b.people and a.car < b.car)
}

fn Fleet.new(capacities: [Int], take people: List<Int>) -> Fleet {
  proved require are_within(people, capacities)

  claim result.capacities == capacities and result.people == old people

  var open = Heap<Opening>()
  for car, capacity in capacities {
    if people[car] < capacity { open.push(Opening { car, people: people[car] }, fills_first) }
  }

  Fleet { capacities, people, open }
}

// Adds a person to the emptiest car that has a free seat, or the first of several, and returns it.
fn Fleet.take_seat(edit self) -> Int {
  proved require @people.sum() < @capacities.sum()

  claim @capacities == old @capacities and 0 <= result < @capacities.size
  claim @people == (old @people).with_item_at(result, (old @people)[result] + 1)

  // No claim needs this step. It shows that the panic below is never reached.
  prove @open.size > 0 by {
    spec free = free_car(@people, @capacities)
    prove @open.items().count_of(Opening { car: free, people: @people[free] }) == 1
  }

  Opening { car, .. } = @open.pop(fills_first) else panic("the cars have room for everyone")
  @people[car] += 1
  if @people[car] < @capacities[car] {
    @open.push(Opening { car, people: @people[car] }, fills_first)
  }

  car
}

pub spec fn times_listed(people: [Attendee], name: Text) -> Int {
  people.count(person => person.name == name)
}

spec fn are_within(people: [Int], capacities: [Int]) -> Bool {
  people.size == capacities.size and every car, count in people { count <= capacities[car] }
}

// Whether each rider so far has their wish or nothing, and `people` counts them with their drivers.
spec fn are_granted(granted: [Int?], people: [Int], wishes: [Int?], capacities: [Int]) -> Bool {
  granted.size <= wishes.size
    and are_within(people, capacities)
    and (every at, car in granted { car is none or car == wishes[at] })
    and (every car, count in people { count == 1 + granted.count_of(car) })
    and people.sum() + granted.count_of(none) == people.size + granted.size
}

// Whether these are just the cars before `end` that have a free seat, once each.
spec fn are_openings(open: [Opening], people: [Int], capacities: [Int], end: Int) -> Bool {
  end <= people.size == capacities.size and every opening: Opening {
    open.count_of(opening) == Int(
      0 <= opening.car < end and opening.people == people[opening.car] < capacities[opening.car]
    )
  }
}
