// Where an entry holds people's names, and how one is replaced.

import ./entries { Attendee, Car, Entry, Occasion, Payment }

// Whether someone attends, pays or is paid. Being wished for isn't taking part.
pub fn takes_part(entry: Entry, name: Str) -> Bool {
  match entry {
    :occasion(occasion) => occasion.attendees.any(attendee => attendee.name == name)
    :payment(payment) => payment.payer == name or payment.payee == name
  }
}

// Whether the name is anywhere in a recorded entry, whose servers, drivers and riders all attend.
pub fn holds(entry: Entry, name: Str) -> Bool {
  takes_part(entry, name)
    or (entry is :occasion(occasion) and occasion.attendees.any(attendee => attendee.wish == name))
}

// Returns the entry with the right name wherever it has the wrong one.
pub fn renamed(entry: Entry, wrong: Str, right: Str) -> Entry {
  match entry {
    :occasion(occasion) => :occasion(Occasion {
      ..occasion,
      attendees: occasion.attendees.map(attendee => renamed_attendee(attendee, wrong, right)),
      servers: occasion.servers.map(name => put_right(name, wrong, right)),
      cars: occasion.cars.map(cars => cars.map(car => renamed_car(car, wrong, right))),
    })
    :payment(payment) => :payment(Payment {
      ..payment,
      payer: put_right(payment.payer, wrong, right),
      payee: put_right(payment.payee, wrong, right),
    })
  }
}

fn renamed_attendee(attendee: Attendee, wrong: Str, right: Str) -> Attendee {
  Attendee {
    ..attendee,
    name: put_right(attendee.name, wrong, right),
    wish: attendee.wish.map(name => put_right(name, wrong, right)),
  }
}

fn renamed_car(car: Car, wrong: Str, right: Str) -> Car {
  Car {
    driver: put_right(car.driver, wrong, right),
    riders: car.riders.map(name => put_right(name, wrong, right)),
  }
}

fn put_right(name: Str, wrong: Str, right: Str) -> Text {
  if name == wrong { right } else { name }
}
