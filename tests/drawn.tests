// The inputs that are drawn to compare the package with model.tests, and how each is put to the
// package. There are few people and ids, so that the steps often meet.

import turns { Attendee, Capacity, Car, Entry, Fraction, Occasion, Payment, Role }

// Payments and the model count in these parts of a turn, which any group of up to eight can share.
pub const parts_per_turn = 840

// These are in byte order, which isn't that of a dictionary, and two differ only in case.
pub table Person | title: Str {
  ann            | "Ann"
  ann_marie      | "Ann Marie"
  bob            | "Bob"
  cy             | "Cy"
  zoe            | "Zoe"
  lower_ann      | "ann"
  bea            | "bea"
  emile          | "Émile"
}

// Each is a record's id.
pub type Day = mon | tue | wed | thu | fri | sat

pub type DrawnCapacity = Int where 0 <= it <= 5
pub type DrawnBurden = Int where 0 <= it <= 5

// People are listed by their places, and so in any order.
pub type ListPlace = Int where 0 <= it <= 5

// Each person has one of these, so that most generated occasions are valid.
pub type Presence = away | rides | serves

// All that's said of an attendee on one occasion, apart from their name.
pub data Profile { role: Role, capacity: DrawnCapacity?, place: ListPlace, wish: Person? }

// Each rider has a number that picks one of the drivers.
pub data Seating { picks: [u8; 8], lists_servers: Bool }

// The arrays have an item for each person. An occasion has cars if it has a seating.
pub type Event =
  | occasion([Presence; 8], [Profile; 8], Seating?, burden: DrawnBurden)
  | paid(Person, Person, parts: u16)

// An event, and the name that each of its people goes by after any renames.
pub data Record { event: Event, names: List<Person> }

pub type Step = record(Day, Event) | correct(Day, Event) | erase(Day) | rename(Person, Person)

pub fn Record.new(event: Event) -> Record { Record { event, names: copy Person.all[..] } }

fn Record.title(self, person: Person) -> Text { @names[Int(person)].title }

fn Profile.attendee(self, person: Person, names: [Person]) -> Attendee {
  Attendee {
    name: names[Int(person)].title,
    role: @role,
    capacity: @capacity.map(seats => Capacity(seats)),
    wish: @wish.map(other => "{names[Int(other)].title}"),
  }
}

// Returns whose car a person is in.
pub fn Seating.driver_of(self, person: Person, presences: [Presence; 8]) -> Person? {
  drivers = Person.all.filter(other => presences[Int(other)] == :serves)
  match presences[Int(person)] {
    :away => none
    :serves => person
    :rides => drivers[Int(@picks[Int(person)]) % drivers.size]
  }
}

pub fn Record.entry(self) -> Entry {
  match @event {
    :occasion(presences, profiles, seating, burden) => {
      listed = Person.all.sorted_by(person => profiles[Int(person)].place)
      present = listed.filter(person => presences[Int(person)] != :away)
      serving = listed.filter(person => presences[Int(person)] == :serves)
      attendees = present.map(person => profiles[Int(person)].attendee(person, @names))
      servers = serving.map(person => @title(person))
      seats = seating else return :occasion(Occasion { attendees, servers, burden })
      cars = serving.map(driver => {
        riders = present.filter(
          person => person != driver and seats.driver_of(person, presences) == driver
        )
        Car { driver: @title(driver), riders: riders.map(person => @title(person)) }
      })

      :occasion(Occasion {
        attendees,
        servers: if seats.lists_servers { servers } else { [] },
        burden,
        cars,
      })
    }
    :paid(payer, payee, parts) => {
      :payment(Payment {
        payer: @title(payer),
        payee: @title(payee),
        amount: Fraction(parts, parts_per_turn),
      })
    }
  }
}

// Returns those who are present, which is those who have a profile, in the order listed.
pub fn as_listed(profiles: [Profile?; 8]) -> List<Person> {
  present = Person.all.filter(person => profiles[Int(person)] is not none)
  present.sorted_by(person => profiles[Int(person)]?.place else 0)
}

pub fn attendees_of(profiles: [Profile?; 8]) -> List<Attendee> {
  as_listed(profiles).filter_map(person => {
    profile = try profiles[Int(person)]
    profile.attendee(person, Person.all)
  })
}
