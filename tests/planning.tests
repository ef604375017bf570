import turns { Attendee, Choice, Ledger, Occasion, Plan }
import ./helpers { cars_of, group, member, sample, table_of }

fn exempt(names: Str) -> List<Attendee> {
  group(names).map(attendee => Attendee { ..attendee, role: :exempt })
}

fn wishing(names: Str, wish: Str) -> List<Attendee> {
  exempt(names).map(attendee => Attendee { ..attendee, wish })
}

// Plans a day, and records its cars.
fn drive(edit ledger: Ledger, attendees: [Attendee], burden: Int = 1) -> Plan {
  plan = ledger.plan(attendees)
  ledger.record("today", :occasion(Occasion { attendees, cars: plan.cars, burden }))
  plan
}

test "a small car is still chosen, but is spared if a van has room for everyone" {
  attendees = [member("Ann", 2), member("Bob", 7), member("Cy", 5), member("Di", 5)]
  var ledger = Ledger.new()
  expect ledger.choose(attendees) == Choice { recommended: ["Ann", "Bob"], servers: ["Ann", "Bob"] }
  expect drive(edit ledger, attendees) == Plan { cars: cars_of("Bob Ann Cy Di"), spared: ["Ann"] }
  expect table_of(ledger) == "Ann -1/4, Cy -1/4, Di -1/4, Bob 3/4"
  expect ledger.plan(attendees) == Plan { cars: cars_of("Cy Ann Bob Di"), spared: ["Ann"] }
}

test "of two servers who could be spared, the later one is" {
  attendees = [member("Ann", 2), member("Bob", 2), member("Cy", 5)] + exempt("Di Ed Flo")
  var ledger = Ledger.new()
  expect drive(edit ledger, attendees, burden: 2)
    == Plan { cars: cars_of("Ann Bob, Cy Di Ed Flo"), spared: ["Bob"] }
  expect table_of(ledger) == "Bob -1/3, Di -1/3, Ed -1/3, Flo -1/3, Ann 1/3, Cy 1"
}

test "a volunteer isn't spared while someone who didn't offer serves" {
  attendees = [member("Ann", 5), member("Bob", 1, :volunteer)] + exempt("Cy")
  var ledger = Ledger.new()
  expect drive(edit ledger, attendees) == Plan { cars: cars_of("Bob, Ann Cy"), spared: [] }
  expect table_of(ledger) == "Cy -1/3, Ann 1/3"
}

test "a volunteer is spared if all of the servers are volunteers" {
  attendees = [member("Bob", 1, :volunteer), member("Ann", 5, :volunteer)] + exempt("Cy")
  expect Ledger.new().plan(attendees) == Plan { cars: cars_of("Ann Bob Cy"), spared: ["Bob"] }
}

test "each rider takes the emptiest car, and a tie goes to the earlier server" {
  attendees = [member("Ann", 5), member("Bob", 5)] + exempt("Cy Di Ed Flo Gus")
  expect Ledger.new().plan(attendees)
    == Plan { cars: cars_of("Ann Cy Ed Gus, Bob Di Flo"), spared: [] }
}

test "the cars come in the servers' order, and the riders in the attendees'" {
  attendees =
    exempt("Zoe") + [member("Cy", 2), member("Bob", 2), member("Dee", 3), member("Ann", 2)]
  expect sample().plan(attendees).cars == cars_of("Dee Zoe Ann, Cy Bob")
}

test "a car of any size spares all those before it, who come in the servers' order" {
  van = Attendee { name: "Ann", capacity: each(none, 5, Int.max_value()) }
  attendees = [van, member("Bob", 1), member("Dee", 2), member("Cy", 1)] + exempt("Ed")
  expect sample().plan(attendees)
    == Plan { cars: cars_of("Ann Bob Dee Cy Ed"), spared: ["Dee", "Cy", "Bob"] }
}

test "someone who is alone drives" {
  expect sample().plan([member("Ann", each(1, 9), each(:able, :volunteer))])
    == Plan { cars: cars_of("Ann"), spared: [] }
}

test "a plan is refused when choosing is" {
  crowded = [member("Ann", 3), member("Bob", 3)] + exempt("Cy Di Ed Flo Gus")
  expect Ledger.new().plan(crowded) fails :too_little_room(1)
  expect Ledger.new().plan(exempt(each("", "Ann"))) fails :nobody_able
  expect Ledger.new().plan(group("Ann Bob Ann")) fails :listed_twice("Ann")
}

test "wishes are granted in the order listed, while the driver has a free seat" {
  attendees = [Attendee { name: "Ann", capacity: 3, wish: "Bob" }, member("Bob", 4)]
    + wishing("Cy", "Zed")
    + wishing("Di Ed Flo", "Ann")
  expect Ledger.new().plan(attendees) == Plan { cars: cars_of("Ann Di Ed, Bob Cy Flo"), spared: [] }
}

test "a wish that doesn't name a driver is ignored" {
  attendees =
    [member("Ann", 3), member("Bob", 3)] + exempt("Cy") + wishing("Di", each("Cy", "Di", "ann", ""))
  var ledger = Ledger.new()
  expect drive(edit ledger, attendees).cars == cars_of("Ann Cy, Bob Di")
}

test "a wish doesn't keep a server from being spared, and the spared have their wishes too" {
  ann = Attendee { name: "Ann", capacity: 1, wish: "Cy" }
  attendees = [ann, member("Bob", 3), member("Cy", 3)] + wishing("Di Ed", "Ann")
  expect Ledger.new().plan(attendees)
    == Plan { cars: cars_of("Bob Di Ed, Cy Ann"), spared: ["Ann"] }
}

test "a rider whose wish is granted keeps their place in the attendees' order" {
  attendees = [member("Ann", 3), member("Bob", 3)] + exempt("Cy Di") + wishing("Ed", "Ann")
  expect Ledger.new().plan(attendees).cars == cars_of("Ann Di Ed, Bob Cy")
}
