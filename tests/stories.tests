// Each of these follows one ledger through calls of several kinds.

import json
import turns { Attendee, Choice, Fraction, Ledger, Occasion, Plan }
import ./helpers { cars_of, group, member, occasion, payment, suggestion, table_of }

test "an occasion can be corrected to a payment, and back again" {
  monday = occasion("Ann Bob Cy", "Ann", burden: 3)
  var ledger = Ledger.new()
  ledger.record("mon", monday)
  ledger.record("tue", occasion("Ann Bob", "Bob", burden: 2))
  expect ledger.ids() == ["mon", "tue"]

  ledger.correct("mon", payment("Cy", "Bob", Fraction(1, 4)))
  expect table_of(ledger) == "Ann -1, Cy 1/4, Bob 3/4" and ledger.ids() == ["mon", "tue"]

  ledger.correct("mon", monday)
  expect table_of(ledger) == "Cy -1, Ann 1" and ledger.ids() == ["mon", "tue"]
}

fn cents(turns: Fraction) -> Int? { turns.mul(Fraction(100)).rounded().to_int() }

test "rounded payments may not add up to the rounded standing" {
  var ledger = Ledger.new()
  ledger.record("mon", occasion("Ann Cy Bob", "Ann"))
  expect suggestion(ledger, "Ann") == "Bob pays Ann 1/3, Cy pays Ann 1/3"
  expect ledger.settlement("Ann").all(due => cents(due.amount) == 33)
  expect cents(ledger.standing("Ann")) == 67
}

test "a settlement between two spellings stops a rename, and renaming back doesn't split them" {
  var ledger = Ledger.new()
  ledger.record("mon", occasion("Anne Bob", "Bob"))
  ledger.record("tue", occasion("Ann Bob", "Ann"))
  expect suggestion(ledger, "Anne") == "Anne pays Ann 1/2"

  ledger.record("cash", :payment(ledger.settlement("Anne")[0]))
  expect ledger.rename("Anne", "Ann") fails problem
    and "{problem}" == "Ann would be listed twice in the record called cash"

  ledger.erase("cash")
  expect ledger.rename("Anne", "Ann") == ["mon"]
  expect table_of(ledger) == ""
  expect ledger.rename("Ann", "Anne") == ["mon", "tue"]
  expect table_of(ledger) == ""
}

fn regulars() -> List<Attendee> { [member("Ann", 0)] + group("Bob Cy") }

// Has whoever is chosen serve on each of these days, and returns their names.
fn serve_as_chosen(edit ledger: Ledger, days: [Int], attendees: [Attendee], burden: Int) -> Text {
  var served = List<Text>()
  for day in days {
    servers = ledger.choose(attendees).servers
    ledger.record("{day}", :occasion(Occasion { attendees, servers, burden }))
    served.extend(servers)
  }

  served.join(" ")
}

test "a newcomer is picked days running, unless whoever never serves has settled" {
  var ledger = Ledger.new()
  expect serve_as_chosen(edit ledger, List.filled_by(12, n => n), regulars(), burden: 3)
    == "Bob Cy Bob Cy Bob Cy Bob Cy Bob Cy Bob Cy"
  expect table_of(ledger) == "Ann -12, Bob 6, Cy 6"

  var settled = copy ledger
  expect suggestion(settled, "Ann") == "Ann pays Bob 6, Ann pays Cy 6"
  for at, due in ledger.settlement("Ann") { settled.record("cash {at}", :payment(due)) }

  with_di = regulars() + group("Di")
  expect serve_as_chosen(edit ledger, [12, 13, 14], with_di, burden: 4) == "Di Di Bob"
  expect serve_as_chosen(edit settled, [12, 13, 14], with_di, burden: 4) == "Bob Cy Di"
}

test "an offer from someone with no car doesn't count, and another volunteer is spared" {
  attendees = [
    member("Ann", 0, :volunteer),
    member("Bob", 1, :volunteer),
    member("Cy", 4, :volunteer),
    member("Di", 4),
  ]

  expect Ledger.new().choose(attendees)
    == Choice { recommended: ["Bob", "Cy"], servers: ["Bob", "Cy"] }
  expect Ledger.new().plan(attendees) == Plan { cars: cars_of("Cy Ann Bob Di"), spared: ["Bob"] }
}

test "records that move nobody still hold their names, until they're erased" {
  var ledger = Ledger.new()
  ledger.record("mon", occasion("Ann Bob", "Ann", burden: 0))
  ledger.record("cash", payment("Cy", "Ann", Fraction(0)))
  expect table_of(ledger) == ""
  expect ledger.rename("Ann", "Di") == ["mon", "cash"]

  ledger.erase("mon")
  ledger.erase("cash")
  expect json.encode(ledger) == "[]"

  var loaded = json.decode_saved<Ledger>("[]")
  expect loaded.ids().is_empty()
  expect loaded.rename("Di", "Ann") fails :no_such_name("Di")
}

test "a ledger that's written by hand is saved with its defaults, and in lowest terms" {
  ledger = json.decode_saved<Ledger>(
    `[{"id":"mon","entry":{"type":"occasion","attendees":[{"name":"Ann"},{"name":"Bob"}],"servers":["Ann"]}},{"id":"cash","entry":{"type":"payment","payer":"Bob","payee":"Ann","amount":"2/8"}}]`
  )

  expect table_of(ledger) == "Bob -1/4, Ann 1/4"
  expect json.encode(ledger)
    == `[{"id":"mon","entry":{"type":"occasion","attendees":[{"name":"Ann","role":"able"},{"name":"Bob","role":"able"}],"servers":["Ann"],"burden":1}},{"id":"cash","entry":{"type":"payment","payer":"Bob","payee":"Ann","amount":"1/4"}}]`
}
