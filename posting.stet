// What an entry does to the balances.

part proofs/posting

import big { Integer }
import ./balances { Balances }
import ./entries { Car, Entry, Payment, times_seated }
import ./fraction { divide_exactly }

// The rule for charging and crediting: what this entry adds to a person's standing, where a turn is
// cut into `scale` parts. The divisions are exact if the entry fits that scale.
pub spec fn effect(entry: Entry, name: Text, scale: Int) -> Int {
  match entry {
    :occasion(occasion) => {
      present = occasion.attendees.map(attendee => attendee.name)
      credit = if occasion.cars is some(cars) {
        carried(cars, name) * share(present, name, scale)
      } else {
        share(occasion.servers, name, scale)
      }

      credit * occasion.burden - share(present, name, scale) * occasion.burden
    }
    :payment(payment) => {
      parts = payment.amount.in_parts(scale)
      if name == payment.payer { parts } else if name == payment.payee { -parts } else { 0 }
    }
  }
}

// A person's equal share of one turn that's split among a group.
spec fn share(group: [Text], name: Text, scale: Int) -> Int {
  if group.has(name) { scale / group.size } else { 0 }
}

// How many people someone drove, counting themselves.
pub spec fn carried(cars: [Car], name: Text) -> Int {
  claim result == 0 or times_seated(cars, name) > 0

  cars.sum(car => if car.driver == name { 1 + car.riders.size } else { 0 })
}

// Whether each share in the entry is a whole number of parts.
pub spec fn fits(entry: Entry, scale: Int) -> Bool {
  match entry {
    :occasion(occasion) => divides(occasion.attendees.size, scale)
      and (occasion.cars is not none or divides(occasion.servers.size, scale))
    :payment(payment) => divides(payment.amount.denominator.value(), scale)
  }
}

pub spec fn divides(divisor: Int, n: Int) -> Bool { divisor > 0 and n % divisor == 0 }

// Returns a number of parts that a turn can be cut into, so that the entry fits.
pub fn parts_needed(entry: Entry) -> Integer {
  proved require entry.is_valid()

  claim result.value() > 0 and fits(entry, result.value())

  match entry {
    :occasion(occasion) => {
      present = Integer.from_int(occasion.attendees.size)
      prove if occasion.cars is some(cars) { times_seated(cars, cars[0].driver) > 0 }
      if occasion.cars is none { present.mul_int(occasion.servers.size) } else { present }
    }
    :payment(payment) => payment.amount.denominator
  }
}

// Adds an entry's effect to the balances this many times, where -1 takes it back.
pub fn post(edit balances: Balances, entry: Entry, times: Int) {
  proved require entry.is_valid(), fits(entry, balances.scale.value())

  claim balances.scale == old balances.scale

  claim every name: Text {
    balances.of(name)
      == (old balances).of(name) + effect(entry, name, balances.scale.value()) * times
  }

  match entry {
    :occasion(occasion) => {
      burden = Integer.from_int(occasion.burden).mul_int(times)
      if occasion.cars is some(cars) {
        unit = divide_exactly(balances.scale, Integer.from_int(occasion.attendees.size))
        proof division_is_unique(balances.scale.value(), occasion.attendees.size, unit.value(), 0)
        pay_drivers(edit balances, cars, unit.mul(burden))
      } else {
        share_out(edit balances, burden, occasion.names(), occasion.servers)
      }
    }
    :payment(Payment { payer, payee, amount }) => {
      unit = divide_exactly(balances.scale, amount.denominator)
      proof division_is_unique(balances.scale.value(), amount.denominator.value(), unit.value(), 0)
      parts = unit.mul(amount.numerator).mul_int(times)
      balances.transfer([payee], parts, [payer], parts)
    }
  }
}

// Moves a fare from each rider to their driver. A driver's own charge and credit cancel out.
fn pay_drivers(edit balances: Balances, cars: [Car], fare: Integer) {
  claim balances.scale == old balances.scale

  claim every name: Text {
    balances.of(name)
      == (old balances).of(name) + (carried(cars, name) - times_seated(cars, name)) * fare.value()
  }

  for car in cars {
    balances.transfer(car.riders, fare, [car.driver], fare.mul_int(car.riders.size))
  }
}

fn share_out(edit balances: Balances, burden: Integer, charged: [Text], credited: [Text]) {
  spec scale = (old balances).scale.value()

  proved require charged.all_distinct(name => name), divides(charged.size, scale)
  proved require credited.all_distinct(name => name), divides(credited.size, scale)

  claim balances.scale == old balances.scale

  claim every name: Text {
    balances.of(name)
      == (old balances).of(name)
        + share(credited, name, scale) * burden.value()
        - share(charged, name, scale) * burden.value()
  }

  charge = divide_exactly(balances.scale, Integer.from_int(charged.size))
  credit = divide_exactly(balances.scale, Integer.from_int(credited.size))
  proof division_is_unique(scale, charged.size, charge.value(), 0)
  proof division_is_unique(scale, credited.size, credit.value(), 0)
  prove every name: Text {
    charged.count_of(name) == if charged.has(name) { 1 } else { 0 }
  }

  // As with the charge, nobody is listed twice, so each gets just one share.
  prove every name: Text {
    credited.count_of(name) == if credited.has(name) { 1 } else { 0 }
  }

  balances.transfer(charged, charge.mul(burden), credited, credit.mul(burden))
}
