// The lemma behind the claims in cars.stet.

part of entries

proof fn seats_add_up(cars: [Car], name: Text) {
  claim cars.flat_map(car => [car.driver] + car.riders).count_of(name) == times_seated(cars, name)

  if cars.size > 0 { seats_add_up(cars[..cars.size - 1], name) }
}
