// A week in a carpool.

import json
import turns { Attendee, Ledger, Occasion }

// Asks who should drive, and records that they did. Each car on the road counts as one turn.
fn drive(edit ledger: Ledger, day: Str, attendees: [Attendee]) {
  choice = ledger.choose(attendees)
  occasion = Occasion { attendees, servers: choice.servers, burden: choice.servers.size }
  ledger.record(day, :occasion(occasion))

  Console.print(
    "{day}: recommended {choice.recommended.join(" and ")}, driven by {choice.servers.join(" and ")}"
  )
  print_standings(ledger)
}

// Plans who rides with whom, and records the cars.
fn drive_by_plan(edit ledger: Ledger, day: Str, attendees: [Attendee]) {
  plan = ledger.plan(attendees)
  ledger.record(day, :occasion(Occasion { attendees, cars: plan.cars, burden: plan.cars.size }))

  for car in plan.cars {
    Console.print("{day}: {car.driver} takes {car.riders.join(", ")}")
  }

  for name in plan.spared { Console.print("  {name} is spared") }
  print_standings(ledger)
}

fn print_standings(ledger: Ledger) {
  standings = ledger.standings().map(standing => "{standing.name} {standing.turns}")
  Console.print("  {standings.join(", ")}")
}

// Unlike `json.decode`, this refuses a field that it doesn't know, which the next save would lose.
fn load(saved: Str) -> Ledger { json.decode_saved<Ledger>(saved) }

fn main() {
  ann = Attendee { name: "Ann", capacity: 4 }
  bob = Attendee { name: "Bob", capacity: 4 }
  cy = Attendee { name: "Cy", capacity: 2 }
  dee = Attendee { name: "Dee", capacity: 5 }

  var ledger = Ledger.new()
  drive(edit ledger, "Monday", [ann, bob, cy])
  drive(edit ledger, "Tuesday", [ann, Attendee { ..bob, role: :exempt }, cy, dee])
  drive(edit ledger, "Wednesday", [Attendee { ..ann, role: :volunteer }, bob, dee])

  Console.print("Correction: Dee rode on Monday too")
  ledger.correct("Monday", :occasion(Occasion { attendees: [ann, bob, cy, dee], servers: ["Ann"] }))
  print_standings(ledger)

  Console.print("Bob leaves")
  for payment in ledger.settlement("Bob") {
    Console.print("  {payment.payer} pays {payment.payee} for {payment.amount} of a turn")
    ledger.record("Bob leaves: {payment.payer} to {payment.payee}", :payment(payment))
  }

  print_standings(ledger)

  eve = Attendee { name: "Eve", capacity: 2, wish: "Ann" }
  drive_by_plan(edit ledger, "Thursday", [eve, ann, cy, Attendee { ..dee, role: :exempt }])

  changed = ledger.rename("Eve", "Eva")
  Console.print("Eve is really Eva, which changes {changed.join(" and ")}")
  print_standings(ledger)

  Console.print("Saved and read back")
  saved = json.encode(ledger)
  print_standings(load(saved))
}
