import json
import turns { Attendee, Capacity, Choice, Ledger, Occasion, Plan }
import ./helpers { cars_of, group, member, table_of }

test "someone with no car rides, and is charged" {
  ann = if each(false, true) {
    member("Ann", 0)
  } else {
    Attendee { name: "Ann", capacity: Capacity.of(0) }
  }

  attendees = [ann, member("Bob", 4), member("Cy", 4)]
  var ledger = Ledger.new()
  expect ledger.choose(attendees) == Choice { recommended: ["Bob"], servers: ["Bob"] }
  plan = ledger.plan(attendees)
  expect plan == Plan { cars: cars_of("Bob Ann Cy"), spared: [] }
  ledger.record("mon", :occasion(Occasion { attendees, cars: plan.cars, burden: 3 }))
  expect table_of(ledger) == "Ann -1, Cy -1, Bob 2"
  expect ledger.choose(attendees).recommended == ["Cy"]
}

test "someone with no car doesn't count as a volunteer, but has their wish" {
  attendees = [
    member("Ann", 0, :volunteer, wish: "Cy"),
    member("Bob", 2),
    member("Cy", 2),
    member("Di", 0, wish: "Ann"),
  ]

  expect Ledger.new().choose(attendees)
    == Choice { recommended: ["Bob", "Cy"], servers: ["Bob", "Cy"] }
  expect Ledger.new().plan(attendees) == Plan { cars: cars_of("Bob Di, Cy Ann"), spared: [] }
}

test "a group with no car between them has nobody able to serve" {
  attendees = [member("Ann", 0), member("Bob", 0, :volunteer)]
  expect Ledger.new().choose(attendees) fails :nobody_able
  expect Ledger.new().plan(attendees) fails :nobody_able
}

test "someone with no car still needs a seat" {
  attendees = [member("Ann", 0), member("Bob", 1)]
  expect Ledger.new().choose(attendees) fails :too_little_room(1)
  expect Ledger.new().plan(attendees) fails :too_little_room(1)
}

test "someone with no car may be recorded as serving or driving, and reads back as written" {
  attendees = [member("Ann", 0, :volunteer)] + group("Bob")
  monday =
    each(Occasion { attendees, servers: ["Ann"] }, Occasion { attendees, cars: cars_of("Ann Bob") })

  var ledger = Ledger.new()
  ledger.record("mon", :occasion(monday))
  expect table_of(ledger) == "Bob -1/2, Ann 1/2"

  saved = json.encode(ledger)
  expect saved.contains(`{"name":"Ann","role":"volunteer","capacity":0}`)
  loaded = json.decode_saved<Ledger>(saved)
  expect table_of(loaded) == "Bob -1/2, Ann 1/2"
  expect loaded.get("mon") == :occasion(monday)
  expect json.decode_saved<Ledger>(saved.replace(`"capacity":0`, `"capacity":-1`)) fails _
}
