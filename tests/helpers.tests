import turns { Attendee, Car, Entry, Fraction, Ledger, Occasion, Payment, Role }

// The capacity is a plain Int, as it is when a member has just been asked for it.
pub fn member(name: Str, capacity: Int, role: Role = :able, wish: Text? = none) -> Attendee {
  Attendee { name, role, capacity, wish }
}

// These take names with spaces between them, as in "Ann Bob".

pub fn group(names: Str) -> List<Attendee> { names.words().map(name => Attendee { name }) }

// An occasion without cars.
pub fn occasion(present: Str, served: Str, burden: Int = 1) -> Entry {
  servers = served.words().map(name => "{name}")
  :occasion(Occasion { attendees: group(present), servers, burden })
}

// Commas separate the cars, and each starts with its driver, as in "Ann Bob, Cy".
pub fn cars_of(text: Str) -> List<Car> {
  text.split(',').map(car => {
    people = car.words().map(name => "{name}")
    Car { driver: people[0], riders: people[1..] }
  })
}

// An occasion with cars.
pub fn trip(present: Str, cars: Str, served: Str = "", burden: Int = 1) -> Entry {
  servers = served.words().map(name => "{name}")
  :occasion(Occasion { attendees: group(present), servers, burden, cars: cars_of(cars) })
}

pub fn payment(payer: Str, payee: Str, amount: Fraction) -> Entry {
  :payment(Payment { payer, payee, amount })
}

pub fn table_of(ledger: Ledger) -> Text {
  ledger.standings().map(standing => "{standing.name} {standing.turns}").join(", ")
}

pub fn suggestion(ledger: Ledger, leaver: Str) -> Text {
  payments = ledger.settlement(leaver)
  payments.map(payment => "{payment.payer} pays {payment.payee} {payment.amount}").join(", ")
}

// From the furthest behind, these stand in the order Dee, Cy, Bob, Ann.
pub fn sample() -> Ledger {
  var ledger = Ledger.new()
  ledger.record("mon", occasion("Ann Bob Cy Dee", "Ann"))
  ledger.record("tue", occasion("Bob Cy Dee", "Bob"))
  ledger.record("wed", occasion("Cy Dee", "Cy"))
  ledger
}
