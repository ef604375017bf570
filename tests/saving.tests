import json
import turns { Attendee, Capacity, Entry, Fraction, Ledger, Occasion, Role }
import ./helpers { occasion, payment, table_of, trip }

const monday = `{"id":"mon","entry":{"type":"occasion","attendees":[{"name":"Ann","role":"volunteer","capacity":4},{"name":"Bob","role":"exempt"}],"servers":["Ann"],"burden":3}}`
const cash = `{"id":"cash","entry":{"type":"payment","payer":"Bob","payee":"Ann","amount":"1/3"}}`

test "a ledger is saved as its records" {
  attendees: List<Attendee> = [
    Attendee { name: "Ann", role: :volunteer, capacity: 4 },
    Attendee { name: "Bob", role: :exempt },
  ]

  var ledger = Ledger.new()
  ledger.record("mon", :occasion(Occasion { attendees, servers: ["Ann"], burden: 3 }))
  ledger.record("cash", payment("Bob", "Ann", Fraction(1, 3)))
  expect json.encode(ledger) == "[{monday},{cash}]"
  expect table_of(json.decode_saved<Ledger>("[{monday},{cash}]")) == "Bob -7/6, Ann 7/6"
}

fn expect_to_read_back(id: Str, entry: Entry) {
  var ledger = Ledger.new()
  ledger.record(id, entry)
  loaded = json.decode_saved<Ledger>(json.encode(ledger))
  expect loaded.ids() == ledger.ids() and loaded.get(id) == entry
  expect loaded.standings() == ledger.standings()
  expect json.decode<Ledger>(json.encode(ledger)).get(id) == entry
}

test "an occasion reads back, whatever its server's role and room, and whatever its burden" {
  capacity: Capacity? = each(none, 0, 1, 2, Int.max_value())
  attendees: List<Attendee> = [
    Attendee { name: "Ann", role: each(Role.all), capacity },
    Attendee { name: "Bob" },
  ]

  burden = each(0, 1, Int.max_value())
  expect_to_read_back("mon", :occasion(Occasion { attendees, servers: ["Ann"], burden }))
}

test "any id and any name reads back" (id: Text, name: Text) {
  expect_to_read_back(id, payment(name, "{name}.", Fraction(1, 3)))
}

test "an id or a name reads back if it's empty, or has to be escaped" {
  text = each("", " Ann ", `"A\n"`, "A\nB", "\u{0}", "\u{feff}Zoë 🚗")
  expect_to_read_back(text, payment(text, "Bob", Fraction(1, 3)))
}

// By default, a big number is only read if it has at most 5,000 digits.
test "a payment reads back, from nothing to one with thousands of digits" {
  zeros = "0".repeat(5_000)
  amount = Fraction.read(each("0", "7", "1{zeros}/3", "3/1{zeros}")) else panic("it's a fraction")
  expect_to_read_back("cash", payment("Bob", "Ann", amount))
}

test "a ledger that's read back still refuses an id that's in use, and can be corrected" {
  var ledger = json.decode_saved<Ledger>("[{monday},{cash}]")
  expect ledger.record("mon", occasion("Ann Bob", "Bob")) fails :id_in_use("mon")
  ledger.correct("mon", occasion("Ann Bob", "Bob"))
  expect table_of(ledger) == "Ann -5/6, Bob 5/6"
}

fn load_refusal(text: Str) -> Text {
  _ = json.decode_saved<Ledger>(text) catch e { return "{e}" }
  "accepted"
}

expect load_refusal("[{cash},{cash}]") == `must not have two records with the same id`

expect load_refusal("[{cash},{monday.replace(`["Ann"]`, `["Cy"]`)}]")
  == `"[1]": must be an entry that could be recorded`

expect load_refusal("[{cash.replace("1/3", "1/0")}]")
  == `"[0].entry.amount": must be a fraction, such as 2/3`

expect load_refusal("[{monday.replace(":4", ":-1")}]")
  == `"[0].entry.attendees[0].capacity": must be at least 0`

fn saved_with_cars(cars: Str) -> Text {
  `{"id":"tue","entry":{"type":"occasion","attendees":[{"name":"Ann","role":"able"},{"name":"Bob","role":"able"},{"name":"Cy","role":"able"}],"servers":[],"burden":1,"cars":[CARS]}}`.replace(
    "CARS",
    cars,
  )
}

test "cars are saved with their record" {
  var ledger = Ledger.new()
  ledger.record("tue", trip("Ann Bob Cy", "Bob, Ann Cy"))
  tuesday = saved_with_cars(`{"driver":"Bob","riders":[]},{"driver":"Ann","riders":["Cy"]}`)
  expect json.encode(ledger) == "[{tuesday}]"
  expect json.decode_saved<Ledger>("[{tuesday}]").get("tue") == ledger.get("tue")
}

test "a saved ledger is refused whole if someone has no seat, has two or wasn't present" {
  cars = each(
    `{"driver":"Ann","riders":["Bob"]}`,
    `{"driver":"Ann","riders":["Cy"]},{"driver":"Bob","riders":["Cy"]}`,
    `{"driver":"Ann","riders":["Bob","Cy","Zed"]}`,
  )
  expect load_refusal("[{monday},{saved_with_cars(cars)}]")
    == `"[1]": must be an entry that could be recorded`
}

test "a wish is saved with its record, whoever it names" {
  wish = each("Ann", "Zed", "")
  saved = "[{monday.replace(`"exempt"`, "\"exempt\",\"wish\":\"{wish}\"")}]"
  ledger = json.decode_saved<Ledger>(saved)
  expect ledger.get("mon") is some(:occasion(loaded)) and loaded.attendees[1].wish == wish
  expect json.encode(ledger) == saved
}
