// Compares the package with a plain model, which was written from the spec's words and adds up the
// whole history for each answer.

import json
import random
import turns {
  Attendee, Capacity, Car, Entry, Fraction, Ledger, Occasion, Payment, Plan, Problem, Role,
}

// The model counts in these parts of a turn, which any group of up to eight can share.
const whole = 840

// These are in byte order, which isn't that of a dictionary, and two differ only in case.
table Person | title: Str {
  ann        | "Ann"
  ann_marie  | "Ann Marie"
  bob        | "Bob"
  cy         | "Cy"
  zoe        | "Zoe"
  lower_ann  | "ann"
  bea        | "bea"
  emile      | "Émile"
}

type Day = mon | tue | wed | thu | fri | sat
type Small = Int where 0 <= it <= 5

// Each person has one of these, so that most generated occasions are valid.
type Presence = away | rides | serves

// People are listed by their places, and so in any order.
type Offer { role: Role, capacity: Small?, place: Small, wish: Person? }

// Each rider has a number that picks one of the drivers.
type Seating { picks: [u8; 8], lists_servers: Bool }

type Event =
  | trip([Presence; 8], [Offer; 8], Seating?, burden: Small)
  | paid(Person, Person, parts: u16)

// An event, and the name that each of its people goes by after any renames.
type Record { event: Event, names: List<Person> }

type Step = record(Day, Event) | correct(Day, Event) | erase(Day) | rename(Person, Person)

fn Record.new(event: Event) -> Record { Record { event, names: copy Person.all[..] } }

fn Record.title(self, person: Person) -> Text { @names[Int(person)].title }

fn Offer.attendee(self, person: Person, names: [Person]) -> Attendee {
  Attendee {
    name: names[Int(person)].title,
    role: @role,
    capacity: @capacity.map(seats => Capacity(seats)),
    wish: @wish.map(other => "{names[Int(other)].title}"),
  }
}

// Returns whose car a person is in.
fn Seating.driver_of(self, person: Person, presences: [Presence; 8]) -> Person? {
  drivers = Person.all.filter(other => presences[Int(other)] == :serves)
  match presences[Int(person)] {
    :away => none
    :serves => person
    :rides => drivers[Int(@picks[Int(person)]) % drivers.size]
  }
}

fn Record.entry(self) -> Entry {
  match @event {
    :trip(presences, offers, seating, burden) => {
      listed = Person.all.sorted_by(person => offers[Int(person)].place)
      present = listed.filter(person => presences[Int(person)] != :away)
      serving = listed.filter(person => presences[Int(person)] == :serves)
      attendees = present.map(person => offers[Int(person)].attendee(person, @names))
      servers = serving.map(person => @title(person))
      seats = seating else return :occasion(Occasion { attendees, servers, burden })
      cars = serving.map(driver => {
        riders = present.filter(
          person => person != driver and seats.driver_of(person, presences) == driver
        )
        Car { driver: @title(driver), riders: riders.map(person => @title(person)) }
      })

      :occasion(Occasion {
        attendees,
        servers: if seats.lists_servers { servers } else { [] },
        burden,
        cars,
      })
    }
    :paid(payer, payee, parts) => {
      :payment(Payment {
        payer: @title(payer),
        payee: @title(payee),
        amount: Fraction(parts, whole),
      })
    }
  }
}

fn Event.makes_sense(self) -> Bool {
  match self {
    :trip(presences, _, _, _) => presences.has(:serves)
    :paid(payer, payee, _) => payer != payee
  }
}

fn Event.parts_for(self, person: Person) -> Int {
  var parts = 0
  match self {
    :trip(presences, _, seating, burden) => {
      own = presences[Int(person)]
      share = burden * whole / presences.count(p => p != :away)
      if own != :away { parts -= share }
      if seating is some(seats) {
        parts += share * Person.all.count(other => seats.driver_of(other, presences) == person)
      } else if own == :serves {
        parts += burden * whole / presences.count(p => p == :serves)
      }
    }
    :paid(payer, payee, amount) => {
      if person == payer { parts += amount }
      if person == payee { parts -= amount }
    }
  }

  parts
}

fn model_standing(history: Map<Day, Record>, name: Person) -> Int {
  history.values().sum(record => {
    named = Person.all.filter(person => record.names[Int(person)] == name)
    named.sum(person => record.event.parts_for(person))
  })
}

// Returns the ids of the records that read differently afterward.
fn model_rename(edit history: Map<Day, Record>, wrong: Person, right: Person) -> List<Text> {
  if not history.any((_, record) => json.encode(record.entry()).contains("\"{wrong.title}\"")) {
    fail Problem.no_such_name(wrong.title)
  }

  var renamed = copy history, ids = List<Text>()
  for day, edit record in renamed {
    record.names = record.names.map(name => if name == wrong { right } else { name })
    record.entry().check() catch _ { fail Problem.would_be_listed_twice(right.title, day.name) }
    if record.entry() != history[day].entry() { ids.push(day.name) }
  }

  history = renamed
  ids
}

fn apply(edit ledger: Ledger, step: Step) -> Bool {
  {
    match step {
      :record(day, event) => ledger.record(day.name, Record(event).entry())
      :correct(day, event) => ledger.correct(day.name, Record(event).entry())
      :erase(day) => ledger.erase(day.name)
      :rename(wrong, right) => _ = ledger.rename(wrong.title, right.title)
    }
  } catch _ {
    return false
  }

  true
}

fn apply_to_model(edit history: Map<Day, Record>, step: Step) -> Bool {
  match step {
    :record(day, event) if not history.has(day) and event.makes_sense() =>
      history[day] = Record(event)
    :correct(day, event) if history.has(day) and event.makes_sense() => history[day] = Record(event)
    :erase(day) if history.has(day) => history.retain((other, _) => other != day)
    :rename(wrong, right) => _ = model_rename(edit history, wrong, right) catch _ { return false }
    else => return false
  }

  true
}

fn expect_model_rename(
  take ledger: Ledger,
  take history: Map<Day, Record>,
  wrong: Person,
  right: Person,
) {
  ids = model_rename(edit history, wrong, right) catch problem {
    expect ledger.rename(wrong.title, right.title) fails same and same == problem
    return
  }

  expect ledger.rename(wrong.title, right.title) == ids
}

// Returns the ledger after these steps, and each person's standing in the model.
fn play(steps: [Step]) -> (Ledger, List<Int>) {
  var ledger = Ledger.new(), history = Map<Day, Record>()
  for step in steps {
    if step is :rename(wrong, right) { expect_model_rename(ledger, history, wrong, right) }
    expect apply(edit ledger, step) == apply_to_model(edit history, step)
  }

  expect ledger.ids() == history.keys().map(day => "{day.name}")
  for day in Day.all {
    expect ledger.get(day.name) == history.get(day).map(record => record.entry())
  }

  (ledger, Person.all.map(person => model_standing(history, person)))
}

test "the standings agree with the model" (steps: List<Step>) {
  (ledger, parts) = play(steps)
  for person in Person.all {
    expect ledger.standing(person.title) == Fraction(parts[Int(person)], whole)
  }

  listed =
    Person.all.filter(person => parts[Int(person)] != 0).sorted_by(person => parts[Int(person)])
  expect ledger.standings().map(standing => (standing.name, standing.turns))
    == listed.map(person => ("{person.title}", Fraction(parts[Int(person)], whole)))
}

fn as_listed(offers: [Offer?; 8]) -> List<Person> {
  present = Person.all.filter(person => offers[Int(person)] is not none)
  present.sorted_by(person => offers[Int(person)]?.place else 0)
}

fn attendees_of(offers: [Offer?; 8]) -> List<Attendee> {
  as_listed(offers).filter_map(person => {
    offer = try offers[Int(person)]
    offer.attendee(person, Person.all)
  })
}

// Picks one person at a time, until everyone has a seat. Returns none if they never do. Of several
// who are equally far behind, `min_by` gives the first.
fn model_pick(parts: [Int], offers: [Offer?; 8], volunteers_first: Bool) -> List<Text>? {
  var picked = List<Text>(), seats = 0
  while picked.is_empty() or seats < offers.count(offer => offer is not none) {
    free = as_listed(offers).filter(person => {
      offers[Int(person)] is some(offer)
        and offer.role != :exempt
        and offer.capacity != 0
        and not picked.has("{person.title}")
    })

    offered = free.filter(person => volunteers_first and offers[Int(person)]?.role == :volunteer)
    next =
      try (if offered.is_empty() { free } else { offered }).min_by(person => parts[Int(person)])
    picked.push(next.title)
    seats += offers[Int(next)]?.capacity else offers.size
  }

  picked
}

test "the choice agrees with the model" (steps: List<Step>, offers: [Offer?; 8]) {
  (ledger, parts) = play(steps)
  attendees = attendees_of(offers)
  recommended = model_pick(parts, offers, false) else {
    able = attendees.filter(attendee => attendee.role != :exempt and attendee.capacity != 0)
    short_by = attendees.size - able.sum(attendee => attendee.capacity else attendees.size)
    expected: Problem = if able.is_empty() { :nobody_able } else { :too_little_room(short_by) }
    expect ledger.choose(attendees) fails problem and problem == expected
    return
  }

  choice = ledger.choose(attendees)
  expect choice.recommended == recommended
  expect choice.servers == model_pick(parts, offers, true)
  var next = copy ledger
  next.record("next", :occasion(Occasion { attendees, servers: choice.servers }))
}

// Follows the rules for a plan word for word, and counts again for each decision.
fn model_plan(attendees: [Attendee], servers: [Text]) -> Plan {
  people = Map.of(attendees, attendee => (attendee.name, attendee))
  room = Map.of(attendees, attendee => (attendee.name, attendee.capacity else 100))

  var drivers = copy servers
  for server in reverse servers {
    others = drivers.filter(name => name != server)
    may_be_spared =
      people[server].role != :volunteer or servers.all(name => people[name].role == :volunteer)
    if may_be_spared and others.sum(name => Int(room[name])) >= attendees.size { drivers = others }
  }

  riders = people.keys().filter(name => not drivers.has(name))
  var car_of = Map.of(drivers, name => (name, name))
  for rider in riders {
    wish = people[rider].wish else continue
    if drivers.has(wish) and car_of.count((_, car) => car == wish) < room[wish] {
      car_of[rider] = wish
    }
  }

  for rider in riders.filter(name => not car_of.has(name)) {
    free = drivers.filter(driver => car_of.count((_, car) => car == driver) < room[driver])
    car_of[rider] = free.min_by(driver => car_of.count((_, car) => car == driver))
      else panic("there's a free seat")
  }

  Plan {
    cars: drivers.map(driver => Car {
      driver,
      riders: riders.filter(name => car_of[name] == driver),
    }),
    spared: servers.filter(name => not drivers.has(name)),
  }
}

fn expect_model_plan(edit ledger: Ledger, id: Str, attendees: [Attendee]) {
  choice = ledger.choose(attendees) catch problem {
    expect ledger.plan(attendees) fails same and same == problem
    return
  }

  plan = ledger.plan(attendees)
  expect plan == model_plan(attendees, choice.servers)
  unwished = ledger.plan(attendees.map(attendee => Attendee { ..attendee, wish: none }))
  expect unwished.cars.map(car => car.driver) == plan.cars.map(car => car.driver)
  ledger.record(id, :occasion(Occasion { attendees, cars: plan.cars }))
}

test "the plan agrees with the model, and can be recorded" (
  steps: List<Step>,
  offers: [Offer?; 8],
) {
  var ledger = play(steps).0
  expect_model_plan(edit ledger, "next", attendees_of(offers))
}

test "having no car gives the same choice and plan as being exempt" (
  steps: List<Step>,
  offers: [Offer?; 8],
  seats: Small?,
) {
  ledger = play(steps).0
  attendees = attendees_of(offers)

  // It makes no difference how much room the exempt have.
  excused = attendees.map(attendee => if attendee.capacity == 0 {
    Attendee { ..attendee, role: :exempt, capacity: seats.map(n => Capacity(n)) }
  } else {
    attendee
  })

  choice = ledger.choose(excused) catch problem {
    expect ledger.choose(attendees) fails same and same == problem
    expect ledger.plan(attendees) fails same and same == problem
    return
  }

  expect ledger.choose(attendees) == choice
  expect ledger.plan(attendees) == ledger.plan(excused)
}

// Eight people seldom need more than two or three cars.
test "the plans for groups of up to forty agree with the model" {
  var ledger = Ledger.new(), rng = random.new(each(0..10))
  for size in 0..=40 {
    largest = 1 + rng.below(12)
    var attendees = List.filled_by(size, n => Attendee {
      name: "p{n}",
      role: if rng.below(2) == 0 { :able } else { Role.all[rng.below(3)] },
      capacity: rng.below(largest + 1),
      wish: if rng.below(3) == 0 { none } else { "p{rng.below(size + 1)}" },
    })

    rng.shuffle(edit attendees)
    expect_model_plan(edit ledger, "{size}", attendees)
  }
}

test "a recorded settlement evens the leaver, and moves others only toward zero" (
  steps: List<Step>,
  leaver: Person,
) {
  (before, parts) = play(steps)
  payments = before.settlement(leaver.title)
  var ledger = copy before
  for at, payment in payments { ledger.record("{at}", :payment(payment)) }
  expect ledger.standing(leaver.title) == Fraction(0)
  for person in Person.all {
    was = parts[Int(person)]
    now = ledger.standing(person.title)
    expect now.compare(Fraction(min(was, 0), whole)) >= 0
      and now.compare(Fraction(max(was, 0), whole)) <= 0
  }

  // With one payment fewer, not even the largest balances on the other side would be enough.
  owed = parts[Int(leaver)]
  largest = parts.filter(other => other * owed < 0).map(other => other.abs()).sorted().reversed()
  expect payments.is_empty() or largest[..payments.size - 1].sum() < owed.abs()
}

test "a ledger reads back with the same records and standings" (steps: List<Step>) {
  (ledger, _) = play(steps)
  loaded = json.decode_saved<Ledger>(json.encode(ledger))
  expect loaded.ids() == ledger.ids() and loaded.ids().all(id => loaded.get(id) == ledger.get(id))
  expect loaded.standings() == ledger.standings()
}
