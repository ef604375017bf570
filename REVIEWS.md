# Reviews

## 2027-01-07, of ead7920
**No bug found.**

### What I tried
All of it was through programs that import the package.
- About 140,000 random calls on 500 ledgers, against a separate model with exact fractions: choosing, planning, recording, correcting, erasing, renaming, settling, saving and loading. They had up to about 150 people, many ties and competing wishes, the largest capacity and burden, amounts beyond 64 bits, and odd names and ids (empty, NUL, quotes, emoji, "null"). Every answer agreed.
- Saved text cut short at every byte, given twice, or nested 200,000 deep, and text with a repeated id, a repeated or unknown field, or a burden that's null, not whole or too large. Each was refused. Ledgers inside a caller's own saved record read back the same.
- 5,000 fractions of up to about 1,800 digits, which were read, reduced, printed and rounded correctly.
- README.md's three samples, and its upgrade command from the versions before cars and before renaming. All work as it says.
- 100,000 guests who never settle, 100,000 people with nearly all tied, groups of every size up to 2,000, 20,000 payments with unlike denominators, and correcting each of 100,000 records. Each run took under 2 seconds. Erasing 1,000 of 100,000 records took 3.

### For the owner to decide
These aren't bugs, but could hurt a user.
1. **A mistaken rename can't be undone by renaming back.** Bob serves Anne on "mon", and Ann serves Bob on "tue", so Anne stands at -1/2 and Ann at 1/2. Renaming Anne to Ann, and then back, makes both records Anne's, with everyone at zero. If they're two people, the caller needs an earlier save or the ids that the first rename returned.
2. **A settlement can stop a rename.** Before that rename, Anne's suggested settlement is to pay Ann 1/2. Once it's recorded, the rename is refused until the payment is erased. This is the open question in NOTES.md.
3. **A capacity of 0 panics** where the caller builds the `Attendee`, and isn't a `Problem`. A user might well type 0 for someone with no car. README.md didn't give the limit.
4. **Plain `json.decode` gives wrong standings without warning.** With `"burdn":900` for two people, the server stands at 1/2 and not 450. README.md warns of it, and `json.decode_saved` refuses such a file.

The owner has already settled these, and they behave as documented:
- Rounded payments may not add up. At 100 cents a turn, someone owed 2/3 by two people gets 33 + 33 cents.
- `Fraction(1, 0)` and `Fraction(1, -2)` panic.
- After a payment with a denominator of 100,000 digits is recorded and erased, recording 100,000 occasions takes 14 seconds instead of 0.2.
