# Notes

## Open questions about the spec
- **Is an exempt person still charged?** Taken as yes. The spec charges "everyone present", so an exemption only excuses someone from serving. Leave a guest who shouldn't be charged off the list. Someone who's always exempt then falls ever further behind and the others get ahead, which falls on a newcomer: after 120 days of two drivers and one exempt rider, a new driver is picked 20 days running. The alternative is to share the burden among the able alone.
- **Does a volunteer replace the recommendation?** Taken as no, since the first recommendation is "always" the able attendee who is furthest behind. A choice says both who is recommended and who serves once volunteers have stepped in.
- **How do several servers share the credit?** Equally, whatever each can carry. The burden is that of the whole occasion, so a caller who counts two cars as two turns records a burden of 2. Someone with a capacity of 1 is still picked when furthest behind, and gets half the credit beside a van that had room for them, though they never carry anyone. The alternatives are to share the credit by people carried, or to leave out a server who isn't needed.
- **What is a settlement?** Taken as payments, in the burden's unit, that bring the leaver to zero. It's only a suggestion until the caller records them. They're exact, and rounding each one can lose a little: a leaver who is owed 2/3 of a 100-cent turn by two people gets 33 + 33 cents, and not 67. The alternative is a settlement in whole cents that shares out the remainder.

## Rules that must always hold
1. The standings add up to exactly zero.
2. Everyone present is charged the same exact share, and those who served are credited with the whole burden.
3. Missing an occasion never changes my standing.
4. The first recommendation is an able attendee who is furthest behind. More are added only while the group can't be carried, and I'm never picked while I'm exempt or away, or made to serve while a volunteer sits out.
5. Correcting an old record gives the same standings as recording it correctly in the first place.
6. A suggested settlement brings the leaver to exactly zero, and pushes nobody past zero.
7. A call that's refused changes nothing, and no record is counted twice.

## Other rules that a user would notice
- Names and ids are compared exactly, so "Ann" and "ann" are two people. There's no list of members: a person exists by being named.
- A record says what happened. Any attendee may be recorded as serving, even one who was exempt or had too little room, but someone who was away may not.
- An occasion needs at least one server. A burden or a payment may be zero, but not negative, and nobody can pay themselves.
- A recommendation is never dropped because a later one has room for everyone: a two-seater who is furthest behind still drives beside the van that's added.
- If more people volunteer than it takes, those furthest behind serve.
- Ties in the standings and in a settlement go by name, in byte order.
- A leaver who is behind pays those furthest ahead, and one who is ahead is paid by those furthest behind.
- A correction leaves later records as they are, payments included. So it can leave someone who has settled with more to settle.
- A saved ledger with an invalid record or a repeated id is refused whole. So is one with an unknown field, if it's read as README.md says.
