# turns
This is a Stet package that picks who takes a shared chore, such as driving the carpool or fetching lunch. Simple rotation is unfair when different people turn up each time, so the package keeps track of how far ahead or behind each person is. Your program tells it who came and who did the chore. It answers whose turn is next, and how someone who leaves can get even.

## The words it uses
- An **occasion** is one time that the chore is done, and its **attendees** are the people present.
- A **server** is an attendee who does the chore, such as a driver.
- The **burden** is what the whole occasion costs, which is one turn unless you say otherwise. Each attendee is charged an equal share of it, and the servers are credited with all of it.
- A person's **standing** is their credits less their charges. It's negative if they're behind, and whoever is furthest behind and able to serve goes next. Standings are exact fractions of any size, so nothing is ever rounded.
- A **payment** makes up for turns in another way, such as with money. It moves the payer ahead and the payee back. A **settlement** is a suggested list of payments that brings one person to zero.
- A **ledger** holds one group's **records**. Each record is an **entry**, which is an occasion or a payment, under an id that you choose. There's no list of members, so a person exists by being named.

## Getting started
Make a project and add the package to it, where PATH/TO/turns is this folder:

```sh
stet new carpool tool empty
cd carpool
stet add PATH/TO/turns local/turns
```

Put this in src/main.stet. It chooses a driver, records the day, corrects it, and settles with someone who leaves.

```stet
import local/turns { Attendee, Ledger, Occasion }

fn main() {
  var ledger = Ledger.new()
  attendees: List<Attendee> = [
    Attendee { name: "Ann", capacity: 4 },
    Attendee { name: "Bob", role: :exempt },
    Attendee { name: "Cy" },
  ]

  choice = ledger.choose(attendees)  // Ann, since a tie goes to whoever is listed first.
  ledger.record("2027-01-04", :occasion(Occasion { attendees, servers: choice.servers }))

  // It turns out that Cy drove.
  ledger.correct("2027-01-04", :occasion(Occasion { attendees, servers: ["Cy"] }))

  for standing in ledger.standings() {
    Console.print("{standing.name} {standing.turns}")
  }

  // Bob leaves, and pays what he owes.
  for at, payment in ledger.settlement("Bob") {
    Console.print("{payment.payer} pays {payment.payee} {payment.amount}")
    ledger.record("Bob leaves {at}", :payment(payment))
  }
}
```

Run it with `stet run src/main.stet`, and it prints:

```text
Ann -1/3
Bob -1/3
Cy 2/3
Bob pays Cy 1/3
```

**When several people leave, record each settlement before you ask for the next.** A settlement is for the ledger as it stands, and a valid payment is accepted even if it pushes someone past zero. Otherwise two leavers may both be told to pay the same debt, and money goes to the wrong person.

## The calls
| On a `Ledger` | What it does |
|-|-|
| `choose(attendees)` | Returns who is `recommended`, and the `servers` once volunteers have stepped in. It records nothing. |
| `plan(attendees)` | Returns the `cars`, each a `driver` and `riders`, and the servers who are `spared`. It records nothing. |
| `record(id, entry)` | Adds an `:occasion(…)` or a `:payment(…)` under a new id of your choice. |
| `correct(id, entry)`, `erase(id)` | Replaces or removes a record, however old. The others keep their order, and an erased id that's used again goes last. |
| `rename(wrong, right)` | Puts a name right in every record, and returns the ids of those that changed, in the order recorded. |
| `get(id)`, `ids()` | Reads the records. |
| `standing(name)` | Returns how far ahead someone is, or behind if it's negative. A newcomer stands at zero. |
| `standings()` | Lists everyone who isn't at zero, from the furthest behind. |
| `settlement(name)` | Suggests payments that bring a leaver to zero. Record them once they're made. |

A call that's refused changes nothing, and fails with a `Problem`, which prints as a sentence. The package uses no files, clock or network.

For a longer example, run `stet run demo/main.stet` in this folder. It goes through a week in a carpool, with a volunteer, a day with two cars, a planned day, a misspelled name, and saving.

### Attendees
- An attendee's `role` is `:able` (the default), `:volunteer` or `:exempt`. Volunteers serve before anyone else, without changing who is recommended. Someone who's exempt isn't asked to serve, but is still charged.
- An attendee's `capacity` is how many people they can carry, counting themselves. Without a capacity, they can carry any group. If the first choice can't carry everyone, the next furthest behind is added, and so on.
- A capacity of 0 means no car. Choosing and planning treat that person as exempt, whatever their role, so they don't count as able or as a volunteer. They still need a seat, may have a wish and are charged. They may be recorded as serving or driving, and their role and capacity read back as written.
- A capacity can't be negative, and a saved ledger with a negative one is refused whole. Check a number that someone typed with `Capacity.of(number) else …`, and refuse it there. Don't store that `none` in an `Attendee`, where it means no limit.

### Amounts
- An occasion's `burden` is a whole number for the whole occasion, and is 1 by default. Use any unit, such as turns, kilometers or cents, but keep to one in each ledger. Several servers share the credit equally, unless the occasion gives its `cars`.
- Standings and payments are `Fraction`s. One prints as `-2/3`, and has `add`, `mul`, `compare`, `sign` and `rounded`. At 900 cents a turn, a payment is `payment.amount.mul(Fraction(900)).rounded()` cents. A half goes to the even number, unless you pass another rounding. Record the exact payments, since rounded ones may not add up to what the leaver owes or is owed.

### Saving and upgrading
To save a ledger, use `json.encode(ledger)`, and to load it, use `json.decode_saved<Ledger>(text)`. Don't use plain `json.decode`, which skips a field that it doesn't know, and so reads a misspelled `burden` as 1.

A ledger that an earlier version saved, even before there were cars and wishes, loads with the same standings. If stet reports `old-bytes` when you upgrade, run this command, which can take a few minutes:

```sh
stet accept src/main.stet ledger.Ledger:same
```

If you're upgrading from a version that didn't allow a capacity of 0, add `entries.Entry:same ledger.SavedRecord:same` to that command. Add them only then, since stet records nothing if it's given a word that isn't needed. Those versions also refuse a ledger that has a capacity of 0.

## A day from plan to record
A plan says who rides with whom, and spares the servers whose cars aren't needed. Choosing alone never does that: a two-seater who is furthest behind is still chosen beside the van that's added.

```stet
import local/turns { Attendee, Ledger, Occasion }

fn main() {
  var ledger = Ledger.new()
  attendees: List<Attendee> = [
    Attendee { name: "Ann", capacity: 2 },
    Attendee { name: "Bob", capacity: 2 },
    Attendee { name: "Cy", capacity: 5 },
    Attendee { name: "Di", role: :exempt, wish: "Ann" },
    Attendee { name: "Ed", role: :exempt },
    Attendee { name: "Flo", role: :exempt },
  ]

  // Ann, Bob and Cy are chosen, but Ann and Cy have room for everyone.
  plan = ledger.plan(attendees)
  Console.print("Spared: {plan.spared.join(", ")}")  // Bob
  for car in plan.cars {
    Console.print("{car.driver}: {car.riders.join(", ")}")  // Ann: Di, and Cy: Bob, Ed, Flo
  }

  // Two cars count as two turns, so each of the six shares is 1/3.
  ledger.record("2027-01-05", :occasion(Occasion { attendees, cars: plan.cars, burden: 2 }))
  for standing in ledger.standings() {
    Console.print("{standing.name} {standing.turns}")  // Each rider -1/3, Ann 1/3, Cy 1
  }
}
```

- **Who drives.** The plan goes through the chosen servers from last to first, and spares each one if the others have room for everyone. A volunteer is spared only if all of the servers are volunteers.
- **Who rides with whom.** Each `wish` that names a driver with a free seat is granted, in the order listed, and any other is ignored. Each remaining rider takes the car with the fewest people that has a free seat, and a tie goes to the earlier server.
- **The credit.** Each driver gets the shares of everyone in their car, their own included, so driving alone earns nothing.
- **If the day went differently,** write the cars by hand, as in `Car { driver: "Ann", riders: ["Bob"] }`, or correct the record later. Every attendee needs exactly one seat, and nobody else may have one. An overfull car is accepted, and so is a driver who is exempt or has a capacity of 0.
- **The drivers are the servers,** so you can leave out `servers`, which then reads back empty. If you list any, they must be just the drivers, in any order. For an occasion without cars, leave out `cars` or make it `none`, since an empty list seats nobody and is refused.

Someone with a small car may often be spared, and so fall behind. A settlement makes that up: `ledger.settlement(name)` works for someone who stays as well as for a leaver.

## Putting a misspelled name right
Names are compared exactly, so a misspelling splits one person's turns between two standings. `rename` joins them again.

```stet
import local/turns { Attendee, Ledger, Occasion }

fn main() {
  var ledger = Ledger.new()
  monday: List<Attendee> = [Attendee { name: "Ann" }, Attendee { name: "Bob" }]
  tuesday: List<Attendee> = [Attendee { name: "Anne" }, Attendee { name: "Bob" }]
  ledger.record("mon", :occasion(Occasion { attendees: monday, servers: ["Ann"] }))
  ledger.record("tue", :occasion(Occasion { attendees: tuesday, servers: ["Anne"] }))

  changed = ledger.rename("Anne", "Ann")  // The wrong name comes first.
  Console.print("Changed: {changed.join(", ")}")  // tue
  for standing in ledger.standings() {
    Console.print("{standing.name} {standing.turns}")  // Bob -1, Ann 1
  }
}
```

- **What changes.** The right name, which may be new, goes wherever a record holds the whole, exact wrong one: as an attendee, a wish, a server, a driver, a rider, a payer or a payee. All else stays as it was written, ids included.
- **If no record holds the wrong name,** the call fails with `:no_such_name(wrong)`. Otherwise, if the two names are the same, it changes nothing and returns no ids.
- **If both names attend one occasion, or one pays the other, even in a settlement,** the call fails with `:would_be_listed_twice(right, id)`, for the first such record, and changes nothing. They may be two people. If they aren't, correct or erase that record, and rename again. A wish never stops a rename.
- **A rename isn't remembered.** A later record with the wrong name starts a new person at zero, and renaming back doesn't split two names that were joined.

## Limits
- **A rename can't join two names that share a record,** as attendees or as payer and payee. It's refused whole, so put a name right before you settle between its two spellings.
- **A settlement goes out of date** when the ledger changes, and its payments are still accepted. Record each settlement before you ask for the next.
- **Each settlement goes through everyone who isn't at zero.** Settling all of 1,000 people takes a moment, and all of 100,000 takes minutes.
- **A newcomer may be picked many days running.** While someone who seldom or never serves falls behind, the others get ahead, and a newcomer starts at zero. Settling with whoever is behind cures that.
- **An amount may have any number of digits,** so limit the size of any that a stranger sends you.
- **A very long denominator slows every later call,** even after its record is corrected or erased. That lasts until `erase` next compacts the ledger, or the ledger is saved and loaded again.

### Speed
Only `rename`, `ids`, saving and loading go through the whole history each time.

`erase` sometimes does so too, to compact the ledger, so that erased records don't pile up. That happens once more records have been erased than the ledger has records and standings left.

| Job | Seconds |
|-|-|
| Choosing and recording 100,000 occasions for a group of ten | about 0.3 |
| Planning and recording one day for 100,000 people | about 0.1 |
| Renaming someone in 100,000 records | under 0.1 |
| Erasing half of 100,000 records, in any order | under 0.1 |

## What's proved
Stet's prover has shown that each of these holds for every input, within the limits at the end of this section.

**Standings**
- The standings add up to exactly zero.
- Each standing is exactly the person's credits less their equal shares, plus what they paid less what they were paid, over the records as they now stand.
- Recording an occasion with cars moves each driver ahead by exactly one share for each rider, and each rider back by exactly one. So driving alone never changes a standing.
- Recording an occasion that someone missed never changes their standing.
- Ledgers with the same records have the same standings, so correcting an old record gives the same standings as recording it correctly at first.
- `standings` lists everyone who isn't at zero once, from the furthest behind, with ties by name in byte order.

**Choosing**
- The first recommendation is an able attendee who is furthest behind, and each later one is the furthest behind of those left. A tie goes to whoever is listed first.
- The servers are picked in the same way, but with every volunteer before anyone else. Nobody is made to serve while a volunteer sits out, and with no volunteers, the servers are those recommended.
- Neither the recommended nor the servers include anyone who is exempt, has no car or is away, or anyone twice. Each list can carry the group, and couldn't without its last person.
- `choose` fails only if a name is repeated, nobody is there, or those who are able can't carry the group between them.
- If those with a capacity of 0 were exempt instead, the choice would be just the same, or would be refused too.

**Planning**
- Everyone present has exactly one seat, nobody else has any, and no car is over its capacity.
- Unless they volunteered, nobody drives when the other cars have room for everyone, or while a volunteer sits out.
- Each of the servers that `choose` gives either drives or is spared, and nobody else is in either list. Both keep the servers' order.
- Nobody with a capacity of 0 drives or is spared.
- `plan` is refused exactly when `choose` is, with the same `Problem`.
- Recording a plan's cars with its attendees always succeeds, under a new id and with a burden that isn't negative.

**Settling**
- A settlement's payments add up to exactly what the leaver owes or is owed. Each is with a different person on the other side of zero, and is no more than that person's own standing.
- The payments start with whoever is furthest on the other side, with ties by name in byte order, and each but the last brings the other person to zero. No smaller group could settle with the leaver without someone passing zero.
- Recording the payments under new ids always succeeds, if the ledger hasn't changed since they were suggested. The leaver then stands at exactly zero, and everyone else is between zero and where they stood.

**Records**
- `record`, `correct` and `erase` leave every other record alone, and change nothing if they fail. `record` refuses an id that's in use.
- An occasion with cars is only accepted if they seat each attendee once and nobody else, and any servers that it lists are just its drivers.
- `ids` lists each record once, in the order recorded, and a corrected record keeps its place. Erasing keeps the others' order, and an id that's used again goes last.
- Erasing a record, however many came after it, leaves the same ids, records and standings as if it had never been recorded.
- Saving and loading keeps every record, in order, as long as the JSON is written and read correctly. That part is only tested.

**Renaming**
- Once someone has been renamed to a different name, no record holds the old one, which stands at zero. The new one stands at exactly the sum of what the two stood at.
- A rename never changes anyone else's standing.
- Each record has the right name wherever it had the wrong one, and is the same in all else. The ids and their order don't change.
- `rename` returns the ids of the records that held the wrong name, in the order recorded. If the two names are the same, it returns no ids and changes nothing.
- A rename is refused if no record holds the wrong name. A rename to a different name is also refused if both attend one occasion, or one pays the other. Nothing else stops a rename, and a refused one changes nothing.

**Refusals**
- The reason that a `Problem` gives is true, down to the name, the id or the number of missing seats. If a call has several things wrong with it, the reason may be any of them.

**Numbers**
- A fraction's `add`, `mul`, `compare` and `sign` are exact, and `rounded` rounds as it's asked to.
- `Capacity.of` keeps any number from 0 up as it is, and gives `none` for a negative one.
- No sum in this package overflows, and no index is out of range.

The proofs trust the standard library and `big`, Stet's package for large numbers. They say nothing about a call that panics. Three things are checked as your program runs, and panic if they're false:
- A capacity that you give an `Attendee` isn't negative.
- A denominator that you give `Fraction(…)` is positive.
- Inside the package, a division that has to be exact, such as by a greatest common divisor, leaves no remainder.

## What's only tested
Tests check these on many inputs, but they aren't proved.

- Which servers a plan spares when there's a choice, that it spares a volunteer when it may, and that wishes never change who drives.
- Which car each rider takes, by their wish or otherwise, and that a car's riders are in the attendees' order.
- That a capacity of 0 gives the same plan as being exempt, and the same `Problem` if the call is refused.
- That the `Problem` names the earliest record, when several stop a rename.
- That a ledger saves as the same text as one that never had its erased records, that erasing is quick, and that erased records don't pile up.
- That a ledger's JSON reads back the same, with any role, capacity, wish, cars, name or amount, and that a file with an invalid record or an unknown field is refused.
- That a fraction is in lowest terms, which `==` on fractions relies on, and how it's written and read as text.
- The sentence that a `Problem` prints.

The tests also compare the package with a plain model of eight people (tests/against_model.tests), whose plans go up to forty, and try a crowd of sixty whose standings don't fit in an Int (tests/crowd.tests).

## Working on the package
A change has to pass `stet prove --thorough`, and then `stet test --thorough --scripts`. NOTES.md has the rules that it must keep.

| Where | What's there |
|-|-|
| turns.stet | The names that a user can import |
| entries.stet, cars.stet, fraction.stet | What a user records, and how it's checked |
| ledger.stet | The ledger, and the calls that change or read its records and standings |
| choosing.stet, planning.stet, settling.stet, renaming.stet, saving.stet | The ledger's other calls |
| serving.stet, seating.stet, names.stet | Who can serve, who rides with whom, and where an entry holds names |
| posting.stet, balances.stet, tally.stet, order.stet | What an entry adds to the running totals, those totals, their scale, and the records' order |
| rules.stet | The claims about several calls. Any other claim is on its own function or type |
| proofs/ | Every lemma, in a file with the name of the one that it serves |
| tests/, test/ | The tests, and the scripts that try large inputs. A few modules also have tests beside them |

### Where each rule is claimed
| Rule in NOTES.md | Its claims |
|-|-|
| 1. Zero sum | `Ledger.standings` in ledger.stet, and the type `Balances` in balances.stet |
| 2. Shares | `Ledger.record` in ledger.stet, by `effect` in posting.stet, and `each_rider_is_one_share` in rules.stet |
| 3. Absence | `absence_changes_nothing` in rules.stet |
| 4. Whose turn | `Ledger.choose` in choosing.stet |
| 5. Never picked | `Ledger.choose` in choosing.stet, `Ledger.plan` in planning.stet, and `no_car_is_as_exempt` in rules.stet. That the plan is the same as for someone exempt is only tested, in tests/against_model.tests |
| 6. Plans | `Ledger.plan` in planning.stet, and `plan_can_be_recorded` in rules.stet |
| 7. Settlements | `Ledger.settlement` in settling.stet, and `settlement_evens_the_leaver` in rules.stet |
| 8. Corrections | `correction_leaves_no_trace` and `erasure_leaves_no_trace` in rules.stet. The saved text is only tested, in tests/erasing.tests |
| 9. Renames | `Ledger.rename` in renaming.stet |
| 10. Refusals | `Ledger.record`, `Ledger.correct`, `Ledger.erase` and the type `Ledger` in ledger.stet, and `Ledger.rename` in renaming.stet |
