// Where an entry holds people's names, and how one is replaced.

part proofs/names

import ./entries { Attendee, Car, Entry, Occasion, Payment, times_seated }
import ./posting { carried, effect, fits }

// Whether someone attends, pays or is paid. Being wished for isn't taking part.
pub fn takes_part(entry: Entry, name: Str) -> Bool {
  claim result == participants(entry).has(name)

  match entry {
    :occasion(occasion) => occasion.attendees.any(attendee => attendee.name == name)
    :payment(payment) => payment.payer == name or payment.payee == name
  }
}

// Whether the name is anywhere in a recorded entry, whose servers, drivers and riders all attend.
pub fn holds(entry: Entry, name: Str) -> Bool {
  claim if entry.is_valid() { result == mentions(entry, name) }

  takes_part(entry, name)
    or (entry is :occasion(occasion) and occasion.attendees.any(attendee => attendee.wish == name))
}

// Returns the entry with the right name wherever it has the wrong one.
pub fn renamed(take entry: Entry, wrong: Str, right: Str) -> Entry {
  claim is_renaming(old entry, result, wrong, right)

  match take entry {
    :occasion(occasion) => :occasion(Occasion {
      ..occasion,
      attendees: occasion.attendees.map(attendee => renamed_attendee(attendee, wrong, right)),
      servers: occasion.servers.map(name => put_right(name, wrong, right)),
      cars: occasion.cars.map(cars => cars.map(car => renamed_car(car, wrong, right))),
    })
    :payment(payment) => :payment(Payment {
      ..payment,
      payer: put_right(payment.payer, wrong, right),
      payee: put_right(payment.payee, wrong, right),
    })
  }
}

fn renamed_attendee(attendee: Attendee, wrong: Str, right: Str) -> Attendee {
  Attendee {
    ..attendee,
    name: put_right(attendee.name, wrong, right),
    wish: attendee.wish.map(name => put_right(name, wrong, right)),
  }
}

fn renamed_car(car: Car, wrong: Str, right: Str) -> Car {
  Car {
    driver: put_right(car.driver, wrong, right),
    riders: car.riders.map(name => put_right(name, wrong, right)),
  }
}

fn put_right(name: Str, wrong: Str, right: Str) -> Text {
  if name == wrong { right } else { name }
}

spec fn participants(entry: Entry) -> [Text] {
  match entry {
    :occasion(occasion) => occasion.attendees.map(attendee => attendee.name)
    :payment(payment) => [payment.payer, payment.payee]
  }
}

// Whether both people attend, or one pays the other.
pub spec fn involves_both(entry: Entry, name: Text, other: Text) -> Bool {
  participants(entry).has(name) and participants(entry).has(other)
}

// Whether the name is an attendee, a wish, a server, a driver, a rider, a payer or a payee.
pub spec fn mentions(entry: Entry, name: Text) -> Bool {
  match entry {
    :occasion(occasion) => {
      (any attendee in occasion.attendees { attendee.name == name or attendee.wish == name })
        or occasion.servers.has(name)
        or (occasion.cars is some(cars) and times_seated(cars, name) > 0)
    }
    :payment(payment) => payment.payer == name or payment.payee == name
  }
}

// Whether the second entry has the right name wherever the first has the wrong one, and is the same
// in all else.
pub spec fn is_renaming(before: Entry, after: Entry, wrong: Text, right: Text) -> Bool {
  match before {
    :occasion(was) => after is :occasion(now)
      and now.burden == was.burden
      and attendees_match(was.attendees, now.attendees, wrong, right)
      and names_match(was.servers, now.servers, wrong, right)
      and (now.cars is none) == (was.cars is none)
      and cars_match(was.cars else [], now.cars else [], wrong, right)
    :payment(was) => after is :payment(now)
      and now.amount == was.amount
      and becomes(was.payer, now.payer, wrong, right)
      and becomes(was.payee, now.payee, wrong, right)
  }
}

spec fn attendees_match(before: [Attendee], after: [Attendee], wrong: Text, right: Text) -> Bool {
  after.size == before.size and every at, was in before {
    becomes(was.name, after[at].name, wrong, right)
      and becomes(was.wish, after[at].wish, wrong, right)
      and after[at].role == was.role
      and after[at].capacity == was.capacity
  }
}

spec fn cars_match(before: [Car], after: [Car], wrong: Text, right: Text) -> Bool {
  after.size == before.size and every at, was in before {
    becomes(was.driver, after[at].driver, wrong, right)
      and names_match(was.riders, after[at].riders, wrong, right)
  }
}

spec fn names_match(before: [Text], after: [Text], wrong: Text, right: Text) -> Bool {
  after.size == before.size and every at, was in before { becomes(was, after[at], wrong, right) }
}

spec fn becomes(before: Text?, after: Text?, wrong: Text, right: Text) -> Bool {
  if before == wrong { after == right } else { after == before }
}
