// What the proof in seating.stet needs, to show that a rider always finds a seat.

part of seating

// If there are fewer people than seats, this car has a free one.
spec fn free_car(people: [Int], capacities: [Int]) -> Int {
  claim if people.size == capacities.size and people.sum() < capacities.sum() {
    0 <= result < people.size and people[result] < capacities[result]
  }

  last = min(people.size, capacities.size) - 1
  if last < 0 or people[last] < capacities[last] {
    last
  } else {
    free_car(people[..last], capacities[..last])
  }
}
