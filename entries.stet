// What a caller records, and the reasons why a call may be refused.

part cars, proofs/cars

import json { Json }
import ./fraction { Fraction }

// A volunteer is able to serve, and has offered to. Someone who's exempt isn't asked to serve, but
// is charged like everyone else.
pub type Role = able | volunteer | exempt

// How many people someone can carry, counting themselves. Someone with no car has 0, and is treated
// as exempt, whatever their role.
pub type Capacity = Int where it >= 0

// Someone with no capacity given can carry a group of any size. A wish names the one person whom
// they'd like to ride with.
pub data Attendee { name: Text, role: Role = :able, capacity: Capacity? = none, wish: Text? = none }

// The burden is that of the whole occasion, in any unit: turns, kilometers or cents. The attendees
// share its cost equally. Without cars, the servers share the credit equally. With cars, the
// drivers are the servers, who needn't be listed, and each is credited with the shares of those in
// their car.
pub data Occasion {
  attendees: List<Attendee>,
  servers: List<Text> = [],
  burden: Int = 1,
  cars: List<Car>? = none,
}

// The payer has made up for some of the burden in another way, such as with money. That moves the
// payer ahead by the amount, and the payee back.
pub data Payment { payer: Text, payee: Text, amount: Fraction }

pub type Entry = occasion(Occasion) | payment(Payment)

pub Entry is Json { tag = :member("type") }

pub type Problem =
  | listed_twice(Text)
  | nobody_served
  | absent_server(Text)
  | negative_burden
  | negative_payment
  | id_in_use(Text)
  | no_such_record(Text)
  | nobody_able
  | too_little_room(short_by: Int)
  | no_seat(Text)
  | two_seats(Text)
  | absent_in_car(Text)
  | server_without_car(Text)
  | unlisted_driver(Text)
  | no_such_name(Text)
  | would_be_listed_twice(name: Text, id: Text)

pub Problem is Shown {
  fn text(self) -> Text {
    match self {
      :listed_twice(name) => "{name} is listed twice"
      :nobody_served => "nobody is listed as having served"
      :absent_server(name) => "{name} served, but isn't among the attendees"
      :negative_burden => "the burden is negative"
      :negative_payment => "the payment is negative"
      :id_in_use(id) => "there's already a record called {id}"
      :no_such_record(id) => "there's no record called {id}"
      :nobody_able => "nobody present is able to serve"
      :too_little_room(short_by) => {
        "there's no room for {short_by.with_noun("person", "people")}, even if everyone able serves"
      }
      :no_seat(name) => "{name} has no seat"
      :two_seats(name) => "{name} has two seats"
      :absent_in_car(name) => "{name} is in a car, but isn't among the attendees"
      :server_without_car(name) => "{name} is listed as a server, but didn't drive"
      :unlisted_driver(name) => "{name} drove, but isn't among the servers"
      :no_such_name(name) => "no record holds the name {name}"
      :would_be_listed_twice(name, id) => "{name} would be listed twice in the record called {id}"
    }
  }
}

pub fn Occasion.names(self) -> List<Text> { @attendees.map(attendee => attendee.name) }

// Fails if the entry can't be recorded. A record says what happened, so any attendee may have
// served, whatever their role and capacity.
pub fn Entry.check(self) fails Problem {
  claim succeeds == @is_valid()
  claim if fails problem { @has_problem(problem) }

  match self {
    :occasion(occasion) => {
      names = occasion.names()
      present = distinct(names)
      _ = distinct(occasion.servers)
      if occasion.cars is some(cars) {
        check_seats(cars, names)
        if not occasion.servers.is_empty() { check_drivers(cars, occasion.servers) }
        if cars.is_empty() { fail :nobody_served }
      } else {
        if occasion.servers.is_empty() { fail :nobody_served }
        for name in occasion.servers {
          if not present.has(name) { fail :absent_server(name) }
        }
      }

      if occasion.burden < 0 { fail :negative_burden }
    }
    :payment(payment) => {
      if payment.payer == payment.payee { fail :listed_twice(payment.payer) }
      if payment.amount.sign() < 0 { fail :negative_payment }
    }
  }
}

// Returns the names as a set, and fails if any is listed twice.
pub fn distinct(names: [Text]) -> Set<Text> fails Problem {
  claim succeeds == names.all_distinct(name => name)
  claim if fails problem { names_a_repeat(problem, names) }
  claim if succeeds {
    every name: Text { result.has(name) == names.has(name) }
  }

  var seen = Set<Text>()
  for at, name in names {
    invariant every other: Text { seen.has(other) == names[..at].has(other) }

    if seen.has(name) { fail :listed_twice(name) }
    seen.add(name)
  }

  seen
}

pub spec fn Entry.is_valid(self) -> Bool {
  match self {
    :occasion(occasion) => {
      present = occasion.attendees.map(attendee => attendee.name)
      present.all_distinct(name => name)
        and occasion.servers.all_distinct(name => name)
        and occasion.burden >= 0
        and if occasion.cars is some(cars) {
          cars.size > 0
            and seats_just(cars, present)
            and (occasion.servers.size == 0 or are_driven_by(cars, occasion.servers))
        } else {
          occasion.servers.size > 0 and every name in occasion.servers { present.has(name) }
        }
    }
    :payment(payment) => payment.payer != payment.payee and payment.amount.numerator.value() >= 0
  }
}

// Whether what the problem says is true of this entry.
pub spec fn Entry.has_problem(self, problem: Problem) -> Bool {
  match self {
    :occasion(occasion) => {
      present = occasion.attendees.map(attendee => attendee.name)
      match problem {
        :nobody_served => occasion.servers.size == 0 and (occasion.cars?.size else 0) == 0
        :absent_server(name) => occasion.servers.has(name) and not present.has(name)
        :negative_burden => occasion.burden < 0
        :no_seat(_) | :two_seats(_) | :absent_in_car(_) =>
          occasion.cars is some(cars) and is_seating_problem(problem, cars, present)
        :server_without_car(_) | :unlisted_driver(_) => occasion.cars is some(cars)
          and occasion.servers.size > 0
          and is_driving_problem(problem, cars, occasion.servers)
        else => names_a_repeat(problem, present) or names_a_repeat(problem, occasion.servers)
      }
    }
    :payment(payment) => match problem {
      :negative_payment => payment.amount.numerator.value() < 0
      else => names_a_repeat(problem, [payment.payer, payment.payee])
    }
  }
}

// Whether the problem says that someone is listed twice, and they are.
pub spec fn names_a_repeat(problem: Problem, names: [Text]) -> Bool {
  problem is :listed_twice(name) and names.count_of(name) >= 2
}
