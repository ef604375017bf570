// Which car each rider takes.

import ./entries { Attendee, Car }

// Seats the riders in the drivers' cars, which must have room for them all. Both keep their order.
pub fn fill_cars(drivers: [Attendee], riders: [Attendee]) -> List<Car> {
  capacities: List<Int> = drivers.map(driver => driver.capacity else (drivers.size + riders.size))
  (granted, people) = grant_wishes(wished_cars(drivers, riders), capacities)
  var fleet = Fleet.new(capacities, people)
  var cars = drivers.map(driver => Car { driver: driver.name })
  for at, rider in riders {
    car = granted[at] else fleet.take_seat()
    cars[car].riders.push(rider.name)
  }

  cars
}

// Returns the position of the car that each rider wishes for, if their wish names a driver.
fn wished_cars(drivers: [Attendee], riders: [Attendee]) -> List<Int?> {
  var car_of = Map<Text, Int>()
  for car, driver in drivers { car_of[driver.name] = car }
  riders.map(rider => car_of.get(try rider.wish))
}

// Grants each wish in turn if its car has a free seat. Returns the car that each rider was granted,
// and how many people each car then has.
fn grant_wishes(wishes: [Int?], capacities: [Int]) -> (List<Int?>, List<Int>) {
  var granted = List<Int?>(), people = List.filled(capacities.size, 1)
  for wish in wishes {
    if wish is some(car) and people[car] < capacities[car] {
      people[car] += 1
      granted.push(car)
    } else {
      granted.push(none)
    }
  }

  (granted, people)
}

// How full each car is, by its position. Those with a free seat are also in a heap, so that seating
// a rider doesn't go through every car.
type Fleet { capacities: List<Int>, people: List<Int>, open: Heap<Opening> }

data Opening { car: Int, people: Int }

fn fills_first(a: Opening, b: Opening) -> Bool {
  a.people < b.people or (a.people == b.people and a.car < b.car)
}

fn Fleet.new(take capacities: List<Int>, take people: List<Int>) -> Fleet {
  var open = Heap<Opening>()
  for car, capacity in capacities {
    if people[car] < capacity { open.push(Opening { car, people: people[car] }, fills_first) }
  }

  Fleet { capacities, people, open }
}

// Adds a person to the emptiest car that has a free seat, or the first of several, and returns it.
fn Fleet.take_seat(edit self) -> Int {
  Opening { car, .. } = @open.pop(fills_first) else panic("the cars have room for everyone")
  @people[car] += 1
  if @people[car] < @capacities[car] {
    @open.push(Opening { car, people: @people[car] }, fills_first)
  }

  car
}
