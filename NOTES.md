# Notes

## Rules that must always hold
README.md has a table that [leads from each of these to its claims](README.md#where-each-rule-is-claimed).

1. **Zero sum.** The standings add up to exactly zero.
2. **Shares.** Everyone present is charged the same exact share, and those who served are credited with the whole burden. With cars, a driver gains exactly one share for each rider, and each rider loses exactly one, so driving only myself never changes my standing.
3. **Absence.** Missing an occasion never changes my standing.
4. **Whose turn.** The first recommendation is an able attendee who is furthest behind. More are added only while the group can't be carried, and I'm never made to serve while a volunteer sits out.
5. **Never picked.** I'm never recommended, chosen to serve or planned to drive while I'm away, exempt or have a capacity of 0. A capacity of 0 gives just the same choice and plan as being exempt.
6. **Plans.** In a plan, everyone present has exactly one seat, no car is over its capacity, and unless I volunteered, I never drive when the other cars have room for everyone. Recording its cars with its attendees, under a new id and with a burden that isn't negative, always succeeds.
7. **Settlements.** A suggested settlement brings the leaver to exactly zero, and pushes nobody past zero.
8. **Corrections.** Correcting an old record gives the same standings as recording it correctly in the first place. Once records have been erased, the ids, the standings and the saved text are exactly those of a ledger that never had them.
9. **Renames.** Once I've been renamed to a different name, no record holds my old one, and my standing is exactly the sum of what the two names stood at. Nobody else's standing changes.
10. **Refusals.** A call that's refused changes nothing, and no record is counted twice.

## Other rules that a user would notice
- Ids are compared exactly, so "mon" and "Mon" are two records.
- A record says what happened. Any attendee may be recorded as a server, even one who was exempt or had too little room, but someone who was away may not.
- An occasion needs at least one server, and can't list anyone twice as an attendee or as a server.
- A burden or a payment may be zero, but not negative, and nobody can pay themselves.
- A correction can leave someone who has settled with more to settle, since their payments stay as they were recorded.
- A saved ledger with a repeated id is refused whole.
