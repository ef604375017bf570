// Compares the package with the plain model in model.tests, on the inputs in drawn.tests.

import json
import random
import turns { Attendee, Capacity, Fraction, Ledger, Occasion, Role }
import ./drawn { Day, DrawnCapacity, Person, Profile, Record, Step, attendees_of, parts_per_turn }
import ./model

// Returns whether the ledger accepted the step.
fn take_step(edit ledger: Ledger, step: Step) -> Bool {
  {
    match step {
      :record(day, event) => ledger.record(day.name, Record(event).entry())
      :correct(day, event) => ledger.correct(day.name, Record(event).entry())
      :erase(day) => ledger.erase(day.name)
      :rename(wrong, right) => _ = ledger.rename(wrong.title, right.title)
    }
  } catch _ {
    return false
  }

  true
}

fn expect_model_rename(
  take ledger: Ledger,
  take history: Map<Day, Record>,
  wrong: Person,
  right: Person,
) {
  ids = model.rename(edit history, wrong, right) catch problem {
    expect ledger.rename(wrong.title, right.title) fails same and same == problem
    return
  }

  expect ledger.rename(wrong.title, right.title) == ids
}

// Returns the ledger after these steps, and each person's standing in the model.
fn play(steps: [Step]) -> (Ledger, List<Int>) {
  var ledger = Ledger.new(), history = Map<Day, Record>()
  for step in steps {
    if step is :rename(wrong, right) { expect_model_rename(ledger, history, wrong, right) }
    expect take_step(edit ledger, step) == model.take_step(edit history, step)
  }

  expect ledger.ids() == history.keys().map(day => "{day.name}")
  for day in Day.all {
    expect ledger.get(day.name) == history.get(day).map(record => record.entry())
  }

  (ledger, Person.all.map(person => model.standing(history, person)))
}

fn expect_model_plan(edit ledger: Ledger, id: Str, attendees: [Attendee]) {
  choice = ledger.choose(attendees) catch problem {
    expect ledger.plan(attendees) fails same and same == problem
    return
  }

  plan = ledger.plan(attendees)
  expect plan == model.plan(attendees, choice.servers)
  unwished = ledger.plan(attendees.map(attendee => Attendee { ..attendee, wish: none }))
  expect unwished.cars.map(car => car.driver) == plan.cars.map(car => car.driver)
  ledger.record(id, :occasion(Occasion { attendees, cars: plan.cars }))
}

test "the standings agree with the model" (steps: List<Step>) {
  (ledger, parts) = play(steps)
  for person in Person.all {
    expect ledger.standing(person.title) == Fraction(parts[Int(person)], parts_per_turn)
  }

  listed =
    Person.all.filter(person => parts[Int(person)] != 0).sorted_by(person => parts[Int(person)])
  expect ledger.standings().map(standing => (standing.name, standing.turns))
    == listed.map(person => ("{person.title}", Fraction(parts[Int(person)], parts_per_turn)))
}

test "the choice agrees with the model" (steps: List<Step>, profiles: [Profile?; 8]) {
  (ledger, parts) = play(steps)
  attendees = attendees_of(profiles)
  recommended = model.pick(parts, profiles, false) else {
    expect ledger.choose(attendees) fails problem and problem == model.why_no_pick(attendees)
    return
  }

  choice = ledger.choose(attendees)
  expect choice.recommended == recommended
  expect choice.servers == model.pick(parts, profiles, true)
  var next = copy ledger
  next.record("next", :occasion(Occasion { attendees, servers: choice.servers }))
}

test "the plan agrees with the model, and can be recorded" (
  steps: List<Step>,
  profiles: [Profile?; 8],
) {
  var ledger = play(steps).0
  expect_model_plan(edit ledger, "next", attendees_of(profiles))
}

test "having no car gives the same choice and plan as being exempt" (
  steps: List<Step>,
  profiles: [Profile?; 8],
  seats: DrawnCapacity?,
) {
  ledger = play(steps).0
  attendees = attendees_of(profiles)

  // It makes no difference how much room the exempt have.
  excused = attendees.map(attendee => if attendee.capacity == 0 {
    Attendee { ..attendee, role: :exempt, capacity: seats.map(n => Capacity(n)) }
  } else {
    attendee
  })

  choice = ledger.choose(excused) catch problem {
    expect ledger.choose(attendees) fails same and same == problem
    expect ledger.plan(attendees) fails same and same == problem
    return
  }

  expect ledger.choose(attendees) == choice
  expect ledger.plan(attendees) == ledger.plan(excused)
}

// Eight people seldom need more than two or three cars.
test "the plans for groups of up to forty agree with the model" {
  var ledger = Ledger.new(), rng = random.new(each(0..10))
  for size in 0..=40 {
    largest = 1 + rng.below(12)
    var attendees = List.filled_by(size, n => Attendee {
      name: "p{n}",
      role: if rng.below(2) == 0 { :able } else { Role.all[rng.below(3)] },
      capacity: rng.below(largest + 1),
      wish: if rng.below(3) == 0 { none } else { "p{rng.below(size + 1)}" },
    })

    rng.shuffle(edit attendees)
    expect_model_plan(edit ledger, "{size}", attendees)
  }
}

test "a recorded settlement evens the leaver, and moves others only toward zero" (
  steps: List<Step>,
  leaver: Person,
) {
  (before, parts) = play(steps)
  payments = before.settlement(leaver.title)
  var ledger = copy before
  for at, payment in payments { ledger.record("{at}", :payment(payment)) }
  expect ledger.standing(leaver.title) == Fraction(0)
  for person in Person.all {
    was = parts[Int(person)]
    now = ledger.standing(person.title)
    expect now.compare(Fraction(min(was, 0), parts_per_turn)) >= 0
      and now.compare(Fraction(max(was, 0), parts_per_turn)) <= 0
  }

  // With one payment fewer, not even the largest balances on the other side would be enough.
  owed = parts[Int(leaver)]
  largest = parts.filter(other => other * owed < 0).map(other => other.abs()).sorted().reversed()
  expect payments.is_empty() or largest[..payments.size - 1].sum() < owed.abs()
}

test "a ledger reads back with the same records and standings" (steps: List<Step>) {
  (ledger, _) = play(steps)
  loaded = json.decode_saved<Ledger>(json.encode(ledger))
  expect loaded.ids() == ledger.ids() and loaded.ids().all(id => loaded.get(id) == ledger.get(id))
  expect loaded.standings() == ledger.standings()
}
