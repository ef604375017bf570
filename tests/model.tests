// A plain model of the package, which was written from the spec's words and adds up the whole
// history for each answer. A history keeps its records in the order recorded. The comparisons are
// in against_model.tests.

import json
import turns { Attendee, Car, Plan, Problem }
import ./drawn { Day, Event, Person, Profile, Record, Step, as_listed, parts_per_turn }

// Returns whether the step is accepted. One that isn't changes nothing.
pub fn take_step(edit history: Map<Day, Record>, step: Step) -> Bool {
  match step {
    :record(day, event) if not history.has(day) and makes_sense(event) =>
      history[day] = Record(event)
    :correct(day, event) if history.has(day) and makes_sense(event) => history[day] = Record(event)
    :erase(day) if history.has(day) => history.retain((other, _) => other != day)
    :rename(wrong, right) => _ = rename(edit history, wrong, right) catch _ { return false }
    else => return false
  }

  true
}

fn makes_sense(event: Event) -> Bool {
  match event {
    :occasion(presences, _, _, _) => presences.has(:serves)
    :paid(payer, payee, _) => payer != payee
  }
}

// Returns the ids of the records that read differently afterward.
pub fn rename(edit history: Map<Day, Record>, wrong: Person, right: Person) -> List<Text> {
  if not history.any((_, record) => json.encode(record.entry()).contains("\"{wrong.title}\"")) {
    fail Problem.no_such_name(wrong.title)
  }

  var renamed = copy history, ids = List<Text>()
  for day, edit record in renamed {
    record.names = record.names.map(name => if name == wrong { right } else { name })
    record.entry().check() catch _ { fail Problem.would_be_listed_twice(right.title, day.name) }
    if record.entry() != history[day].entry() { ids.push(day.name) }
  }

  history = renamed
  ids
}

// Returns what someone stands at, in parts.
pub fn standing(history: Map<Day, Record>, name: Person) -> Int {
  history.values().sum(record => {
    named = Person.all.filter(person => record.names[Int(person)] == name)
    named.sum(person => parts_for(record.event, person))
  })
}

// Returns what an event credits a person with, less what it charges them.
fn parts_for(event: Event, person: Person) -> Int {
  var parts = 0
  match event {
    :occasion(presences, _, seating, burden) => {
      own = presences[Int(person)]
      share = burden * parts_per_turn / presences.count(p => p != :away)
      if own != :away { parts -= share }
      if seating is some(seats) {
        parts += share * Person.all.count(other => seats.driver_of(other, presences) == person)
      } else if own == :serves {
        parts += burden * parts_per_turn / presences.count(p => p == :serves)
      }
    }
    :paid(payer, payee, amount) => {
      if person == payer { parts += amount }
      if person == payee { parts -= amount }
    }
  }

  parts
}

// Picks one person at a time, until everyone has a seat. Returns none if they never do. Of several
// who are equally far behind, `min_by` gives the first.
pub fn pick(parts: [Int], profiles: [Profile?; 8], volunteers_first: Bool) -> List<Text>? {
  var picked = List<Text>(), seats = 0
  while picked.is_empty() or seats < profiles.count(profile => profile is not none) {
    free = as_listed(profiles).filter(person => {
      profiles[Int(person)] is some(profile)
        and profile.role != :exempt
        and profile.capacity != 0
        and not picked.has("{person.title}")
    })

    offered = free.filter(person => volunteers_first and profiles[Int(person)]?.role == :volunteer)
    next =
      try (if offered.is_empty() { free } else { offered }).min_by(person => parts[Int(person)])
    picked.push(next.title)
    seats += profiles[Int(next)]?.capacity else profiles.size
  }

  picked
}

// Returns why a group is refused, if `pick` gives none.
pub fn why_no_pick(attendees: [Attendee]) -> Problem {
  able = attendees.filter(attendee => attendee.role != :exempt and attendee.capacity != 0)
  short_by = attendees.size - able.sum(attendee => attendee.capacity else attendees.size)
  if able.is_empty() { :nobody_able } else { :too_little_room(short_by) }
}

// Follows the rules for a plan word for word, and counts again for each decision.
pub fn plan(attendees: [Attendee], servers: [Text]) -> Plan {
  people = Map.of(attendees, attendee => (attendee.name, attendee))
  room = Map.of(attendees, attendee => (attendee.name, attendee.capacity else 100))

  var drivers = copy servers
  for server in reverse servers {
    others = drivers.filter(name => name != server)
    may_be_spared =
      people[server].role != :volunteer or servers.all(name => people[name].role == :volunteer)
    if may_be_spared and others.sum(name => Int(room[name])) >= attendees.size { drivers = others }
  }

  riders = people.keys().filter(name => not drivers.has(name))
  var car_of = Map.of(drivers, name => (name, name))
  for rider in riders {
    wish = people[rider].wish else continue
    if drivers.has(wish) and car_of.count((_, car) => car == wish) < room[wish] {
      car_of[rider] = wish
    }
  }

  for rider in riders.filter(name => not car_of.has(name)) {
    free = drivers.filter(driver => car_of.count((_, car) => car == driver) < room[driver])
    car_of[rider] = free.min_by(driver => car_of.count((_, car) => car == driver))
      else panic("there's a free seat")
  }

  Plan {
    cars: drivers.map(driver => Car {
      driver,
      riders: riders.filter(name => car_of[name] == driver),
    }),
    spared: servers.filter(name => not drivers.has(name)),
  }
}
