# Reviews

## 2027-01-07, of ead7920
**No bug found.**

### What I tried
All of it was through programs that import the package.
- About 140,000 random calls on 500 ledgers, against a separate model with exact fractions: choosing, planning, recording, correcting, erasing, renaming, settling, saving and loading. They had up to about 150 people, many ties and competing wishes, the largest capacity and burden, amounts beyond 64 bits, and odd names and ids (empty, NUL, quotes, emoji, "null"). Every answer agreed.
- Saved text cut short at every byte, given twice, or nested 200,000 deep, and text with a repeated id, a repeated or unknown field, or a burden that's null, not whole or too large. Each was refused. Ledgers inside a caller's own saved record read back the same.
- 5,000 fractions of up to about 1,800 digits, which were read, reduced, printed and rounded correctly.
- README.md's three samples, and its upgrade command from the versions before cars and before renaming. All work as it says.
- 100,000 guests who never settle, 100,000 people with nearly all tied, groups of every size up to 2,000, 20,000 payments with unlike denominators, and correcting each of 100,000 records. Each run took under 2 seconds. Erasing 1,000 of 100,000 records took 3.

### For the owner to decide
These aren't bugs, but could hurt a user.
1. **A mistaken rename can't be undone by renaming back.** Bob serves Anne on "mon", and Ann serves Bob on "tue", so Anne stands at -1/2 and Ann at 1/2. Renaming Anne to Ann, and then back, makes both records Anne's, with everyone at zero. If they're two people, the caller needs an earlier save or the ids that the first rename returned.
2. **A settlement can stop a rename.** Before that rename, Anne's suggested settlement is to pay Ann 1/2. Once it's recorded, the rename is refused until the payment is erased. This is the open question in NOTES.md.
3. **A capacity of 0 panics** where the caller builds the `Attendee`, and isn't a `Problem`. A user might well type 0 for someone with no car. README.md didn't give the limit.
4. **Plain `json.decode` gives wrong standings without warning.** With `"burdn":900` for two people, the server stands at 1/2 and not 450. README.md warns of it, and `json.decode_saved` refuses such a file.

The owner has already settled these, and they behave as documented:
- Rounded payments may not add up. At 100 cents a turn, someone owed 2/3 by two people gets 33 + 33 cents.
- `Fraction(1, 0)` and `Fraction(1, -2)` panic.
- After a payment with a denominator of 100,000 digits is recorded and erased, recording 100,000 occasions takes 14 seconds instead of 0.2.

## 2027-01-07, of 39cef3c
**No bug found.** The code is the same as in the review above, so I looked where that one didn't.

### What I tried
All of it was through programs that import the package.
- About 477,000 edits of one saved ledger, each with a byte changed or added, or a stretch dropped or repeated. A separate reader with exact fractions refused the same ones, and gave the same standings for the 4,298 that loaded.
- Files as another program might write them, with `type` last, escapes in field names, null cars, a byte-order mark, and amounts such as "-0", "+1/+2", "007/014", "1 1/2" and "1,000". Each was read as meant, or refused. Half a surrogate pair in a name is read as U+FFFD, but the package never saves one.
- Passing a ledger's own ids, records and names back to it, changing it after taking a copy, erasing everything and using the ids again, and 200 tasks that record under 50 ids at once. Nothing was lost or counted twice. The compiler stops a caller from changing a fraction's parts.
- 20 histories of up to 70 people, with the largest burdens and capacities, and names that sort differently in UTF-16. Native, JavaScript and WebAssembly builds gave the same text.
- Saving and loading a million records (143 MB), a million refused calls, one settlement of 500,000 payments, 100,000 guests after that crowd had settled, and a plan with 500,000 cars. Each took under 2 seconds. Planning and recording 500 days for up to 20,000 people took 6.
- 200 days of following the plans, with and without wishes. With equal cars, everyone ended within half a turn of zero.

### For the owner to decide
These aren't bugs, but could hurt a user.
1. **A small car that's always spared costs a newcomer too.** Ann has 2 seats, and Bob and Cy have 5 each. After 200 planned days, Ann stands at -200/3, and the others at 100/3 each. Di then joins with 5 seats, and is made to drive 34 days running. README.md says that Ann falls behind, and that a settlement makes it up. But only NOTES.md warns about newcomers, and only where someone is always exempt.
2. **A settlement that's out of date is still accepted.** Ann serves Bob once, and both ask for a settlement before either is recorded. Each is told that Bob pays Ann 1/2. Recording both, under "Bob leaves 0" and "Ann leaves 0", leaves Ann at -1/2 and Bob at 1/2. So when several people leave together, the caller has to record each settlement before asking for the next. README.md gives that only as a condition under "What's proved".
3. **Settling everyone in a huge group takes minutes.** After one planned day with four to a car, settling each person in turn took 0.01 seconds for 1,000 people, 1.4 for 10,000 and 207 for 100,000. I don't count it as a bug, since a call averages a few milliseconds, and no real group is that large. But 100,000 is the size that the ticket on cars gave for planning.
4. **Clearing out old records is slow.** Erasing the first 5,000 of 10,000 records took half a second, and the first 50,000 of 100,000 took 50. README.md says that each `erase` goes through the whole history.
