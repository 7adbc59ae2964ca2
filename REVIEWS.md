# Reviews

## 8 January 2027, after the long-stay rate
I found two small bugs. Neither loses data or changes a bill.

I ran the real server on Postgres, and tried:
- 400 random diaries, with about 43,000 bookings, changes, closures and reopenings, as prices changed and days passed. A separate model checked each night's rates, the money, room, double bookings, stuck nights, needless moves and the daily lists. All that it found was question 1 below.
- Odd prices, long-stay rates, dates, ids, names and searches.
- Strangers, retries, up to 16 callers at once, and a retry after a restart.
- 100 pitches that were booked solid for three years, and a reopening among 18,000 stays. The slowest request took about a second.

### Bugs
1. **A search misses a Greek name that ends in ς or Σ, if the case differs.**
   - Input: book one stay for `Νίκος` and another for `ΝΊΚΟΣ`, and ask for `GET /stays?guest=` each name. This was on the development database, whose character type is C.UTF-8, and which does match Æ with æ.
   - Right answer: both stays each time, since NOTES.md says that a search ignores case. A join does count them as one name.
   - What it did: each search found only the stay that was typed in the same case. Likewise `ΚΩΣΤΑΣ` doesn't find `Κώστας`. Most Greek men's names end in that letter.
2. **A retry of a very large reopening doesn't get its first reply.** It takes a far bigger site than five pitches.
   - Input: have 100 pitches that are alike. Book tonight on each, from 100 down to 2. Then for each from 2 up to 100, book someone else on it for tomorrow, extend tonight's stay to 366 nights, and cancel the other booking. Close pitch 100 for tomorrow. Send `POST /closures/1/reopen` twice, with the same `Idempotency-Key`.
   - Right answer: the first reply again. NOTES.md promises that, and README.md's only exception is a join.
   - What it did: the first got 200, with 99 stays `moved` in 1.4 MB. The retry got 409 `already_done`, so a farmer who lost the first reply isn't told who was moved. Nothing was done twice.

### For the owner to decide
These follow the rules as they're written, but could hurt. I saw each of them. The pitches are alike.
1. **Should reopening look at the stays a second time?** A party can still pack up for a closure that's gone, since they're placed lowest id first. Jones books pitch 1 and Siân pitch 2 from the 12th to the 14th, and then Huw books pitch 3 from the 12th to the 16th. Closing pitch 3 for the 14th and 15th gives Huw 3, 3, 1, 1. Jones extends to the 16th, and gets 1, 1, 2, 2. Reopening puts Huw back on 3, but the list for the 14th still moves Jones off pitch 1, which is now empty. This happened in 15 of 4,432 random reopenings. An amendment of `{}` drops the move, but nothing tells the farmer to send one.
2. **Should a cancellation drop other parties' needless moves?** Jones is on 1, 1, 2, 2 because Huw has pitch 1 for the last two nights. After Huw cancels, Jones is still listed to move off the empty pitch, until Jones's own stay is next amended.
3. **Should a change to tonight's party be able to free a pitch that the party is on?** Jones moved from 1 to 2 this morning to make way for Huw, who then cancelled. Adding a vehicle to Jones's party puts Jones back on 1. `pitch_changes` shows that, but today's list has no move, and the next booking for tonight is given pitch 2, where Jones's tent is. The same can happen when one amendment adds last night and changes tonight's party. README.md has both under Limits.
4. **Should a stay's old nights be priced again when it becomes long, or stops being long?** This is NOTES.md's open question. With the ticket's prices, a week that's cut to two nights costs £39, and two nights that are booked as such cost £41. Four nights that are extended to seven cost £128, and a week that's booked at once costs £124.
5. **Should cancelling refuse a body?** `POST /stays/1/cancel` with `{"from":"2027-01-14"}` ignores the field and cancels the whole stay, which can't be undone. Bookings and amendments answer an unknown field with 400.
