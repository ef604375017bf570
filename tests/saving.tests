import json
import turns { Attendee, Fraction, Ledger, Occasion }
import ./helpers { payment, table_of }

const monday = `{"id":"mon","entry":{"type":"occasion","attendees":[{"name":"Ann","role":"volunteer","capacity":4},{"name":"Bob","role":"exempt"}],"servers":["Ann"],"burden":3}}`
const cash = `{"id":"cash","entry":{"type":"payment","payer":"Bob","payee":"Ann","amount":"1/3"}}`

test "a ledger is saved as its records" {
  attendees: List<Attendee> = [
    Attendee { name: "Ann", role: :volunteer, capacity: 4 },
    Attendee { name: "Bob", role: :exempt },
  ]

  var ledger = Ledger.new()
  ledger.record("mon", :occasion(Occasion { attendees, servers: ["Ann"], burden: 3 }))
  ledger.record("cash", payment("Bob", "Ann", Fraction(1, 3)))
  expect json.encode(ledger) == "[{monday},{cash}]"
  expect table_of(json.decode<Ledger>("[{monday},{cash}]")) == "Bob -7/6, Ann 7/6"
}

fn refusal(text: Str) -> Text {
  _ = json.decode<Ledger>(text) catch e { return "{e}" }
  "accepted"
}

expect refusal("[{cash},{cash}]") == `must not have two records with the same id`

expect refusal("[{cash},{monday.replace(`["Ann"]`, `["Cy"]`)}]")
  == `"[1]": must be an entry that could be recorded`

expect refusal("[{cash.replace("1/3", "1/0")}]")
  == `"[0].entry.amount": must be a fraction, such as 2/3`

expect refusal("[{monday.replace(":4", ":0")}]")
  == `"[0].entry.attendees[0].capacity": must be at least 1`
