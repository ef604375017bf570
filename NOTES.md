# Notes

## Rules that must always hold
1. The standings add up to exactly zero.
2. Everyone present is charged the same exact share, and those who served are credited with the whole burden.
3. Missing an occasion never changes my standing.
4. The first recommendation is an able attendee who is furthest behind. More are added only while the group can't be carried, and I'm never picked while I'm exempt or away, or made to serve while a volunteer sits out.
5. Correcting an old record gives the same standings as recording it correctly in the first place.
6. A suggested settlement brings the leaver to exactly zero, and pushes nobody past zero.
7. A call that's refused changes nothing, and no record is counted twice.
8. In a plan, everyone present has exactly one seat, no car is over its capacity, and unless I volunteered, I never drive when the other cars have room for everyone.
9. Recording a plan's cars with its attendees, under a new id and with a burden that isn't negative, always succeeds.
10. On an occasion with cars, a driver gains exactly one share for each rider, and each rider loses exactly one. So driving only myself never changes my standing.
11. Once I've been renamed to a different name, no record holds my old one, and my standing is exactly the sum of what the two names stood at.
12. Renaming someone else never changes my standing.
13. If my capacity is 0, I'm never recommended, chosen to serve or planned to drive, and the choice and the plan are just what they'd be if I were exempt.
14. Once records have been erased, the ids, the standings and the saved text are exactly those of a ledger that never had them.

## Other rules that a user would notice
- Names and ids are compared exactly, so "Ann" and "ann" are two people. There's no list of members: a person exists by being named.
- The exempt are charged like everyone else present.
- A volunteer doesn't replace the recommendation. A choice says both who is recommended and who serves.
- With cars, each driver is credited with the shares of everyone in their car, their own included. Without cars, the servers share the credit equally.
- A record says what happened. Any attendee may be recorded as serving or driving, even one who was exempt, had no car or had too little room, but someone who was away may not.
- An occasion's cars must seat each attendee exactly once, and nobody else. So an empty list of cars is refused, and an occasion without cars leaves them out.
- The drivers are an occasion's servers, and needn't be listed again. If any servers are listed, they must be just the drivers, in any order. A record is read back as it was written, so servers that were left out aren't filled in.
- An occasion needs at least one server. A burden or a payment may be zero, but not negative, and nobody can pay themselves.
- A recommendation is never dropped because a later one has room for everyone: a two-seater who is furthest behind is still chosen beside the van that's added. Only a plan spares them.
- A plan goes through the chosen servers from last to first, and spares each one if the others not yet spared have room for everyone. A volunteer is spared only if all of the servers are volunteers.
- Wishes are granted in the order listed, while the driver has a free seat. Any other wish is ignored, and none changes who drives. Each remaining rider takes the car with the fewest people that has a free seat, and a tie goes to the earlier server.
- If more people volunteer than it takes, those furthest behind serve.
- Ties in the standings and in a settlement go by name, in byte order.
- A settlement is exact, and only a suggestion until the caller records it.
- A settlement is for the ledger as it stands, and a valid payment is accepted even if it pushes someone past zero. So when several people leave, each settlement has to be recorded before the next is asked for.
- A leaver who is behind pays those furthest ahead, and one who is ahead is paid by those furthest behind.
- A correction leaves later records as they are, payments included. So it can leave someone who has settled with more to settle.
- A rename puts the right name wherever a record holds the whole, exact wrong one: as an attendee, a wish, a server, a driver, a rider, a payer or a payee. All else stays as it was written, ids included. It returns the ids of the records that it changed, in the order recorded.
- A rename is refused if no record holds the wrong name. Otherwise, if the two names are the same, it changes nothing and returns no ids.
- A rename is refused whole if both names attend one occasion or one pays the other, even in a settlement. The problem names the first such record.
- A wish never stops a rename, even if it leaves someone wishing for themselves.
- A rename isn't remembered, so a later record with the wrong name starts a new person at zero.
- An amount may have any number of digits, and a fraction's denominator must be positive.
- JSON is the way to save. A saved ledger with an invalid record or a repeated id is refused whole. So is one with an unknown field, if it's read as README.md says.
