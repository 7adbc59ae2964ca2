# Reviews

## 8 January 2027, after the long-stay rate
I found two small bugs. Neither loses data or changes a bill.

I ran the real server on Postgres, and tried:
- 400 random diaries, with about 43,000 bookings, changes, closures and reopenings, as prices changed and days passed. A separate model checked each night's rates, the money, room, double bookings, stuck nights, needless moves and the daily lists. All that it found was question 1 below.
- Odd prices, long-stay rates, dates, ids, names and searches.
- Strangers, retries, up to 16 callers at once, and a retry after a restart.
- 100 pitches that were booked solid for three years, and a reopening among 18,000 stays. The slowest request took about a second.

### Bugs
1. **A search misses a Greek name that ends in ς or Σ, if the case differs.**
   - Input: book one stay for `Νίκος` and another for `ΝΊΚΟΣ`, and ask for `GET /stays?guest=` each name. This was on the development database, whose character type is C.UTF-8, and which does match Æ with æ.
   - Right answer: both stays each time, since NOTES.md says that a search ignores case. A join does count them as one name.
   - What it did: each search found only the stay that was typed in the same case. Likewise `ΚΩΣΤΑΣ` doesn't find `Κώστας`. Most Greek men's names end in that letter.
2. **A retry of a very large reopening doesn't get its first reply.** It takes a far bigger site than five pitches.
   - Input: have 100 pitches that are alike. Book tonight on each, from 100 down to 2. Then for each from 2 up to 100, book someone else on it for tomorrow, extend tonight's stay to 366 nights, and cancel the other booking. Close pitch 100 for tomorrow. Send `POST /closures/1/reopen` twice, with the same `Idempotency-Key`.
   - Right answer: the first reply again. NOTES.md promises that, and README.md's only exception is a join.
   - What it did: the first got 200, with 99 stays `moved` in 1.4 MB. The retry got 409 `already_done`, so a farmer who lost the first reply isn't told who was moved. Nothing was done twice.

### For the owner to decide
These follow the rules as they're written, but could hurt. I saw each of them. The pitches are alike.
1. **Should reopening look at the stays a second time?** A party can still pack up for a closure that's gone, since they're placed lowest id first. Jones books pitch 1 and Siân pitch 2 from the 12th to the 14th, and then Huw books pitch 3 from the 12th to the 16th. Closing pitch 3 for the 14th and 15th gives Huw 3, 3, 1, 1. Jones extends to the 16th, and gets 1, 1, 2, 2. Reopening puts Huw back on 3, but the list for the 14th still moves Jones off pitch 1, which is now empty. This happened in 15 of 4,432 random reopenings. An amendment of `{}` drops the move, but nothing tells the farmer to send one.
2. **Should a cancellation drop other parties' needless moves?** Jones is on 1, 1, 2, 2 because Huw has pitch 1 for the last two nights. After Huw cancels, Jones is still listed to move off the empty pitch, until Jones's own stay is next amended.
3. **Should a change to tonight's party be able to free a pitch that the party is on?** Jones moved from 1 to 2 this morning to make way for Huw, who then cancelled. Adding a vehicle to Jones's party puts Jones back on 1. `pitch_changes` shows that, but today's list has no move, and the next booking for tonight is given pitch 2, where Jones's tent is. The same can happen when one amendment adds last night and changes tonight's party. README.md has both under Limits.
4. **Should a stay's old nights be priced again when it becomes long, or stops being long?** This is NOTES.md's open question. With the ticket's prices, a week that's cut to two nights costs £39, and two nights that are booked as such cost £41. Four nights that are extended to seven cost £128, and a week that's booked at once costs £124.
5. **Should cancelling refuse a body?** `POST /stays/1/cancel` with `{"from":"2027-01-14"}` ignores the field and cancels the whole stay, which can't be undone. Bookings and amendments answer an unknown field with 400.

## 8 January 2027, a second look
I found two small bugs, both in how names are matched. Neither loses data. The program hasn't changed since the review above, so its findings stand, and I looked elsewhere.

I ran the real server on Postgres, and tried:
- The exact choice of pitch, ties included, against a separate model of NOTES.md, on five pitches of different sizes. It agreed in all of 300 random diaries, with 27,000 steps. So did each preview with its closure, and each refusal's date, and dividing and joining again always cost nothing.
- Four callers who retried with keys, while about 2,400 database connections were cut and the server was killed 20 times. The differences in their replies added up to exactly what the 698 stays owed, and nothing was done twice.
- A database from a build before closures, a retry across that upgrade, a dump and restore, and a database whose date style and time zone aren't the usual ones.
- README.md's example, a key that's used for another request, misspelt, repeated and null fields, and names in several scripts.

In a test that I didn't commit, cancelling, closing and a retry were also right on each side of midnight, before and after both of the year's clock changes.

### Bugs
1. **Two stays in a Turkish name can't be joined if one was typed in capitals.**
   - Input: book `Yılmaz` from 12 to 14 January and `YILMAZ` from the 14th to the 16th. Send `POST /stays/1/join` with `{"stay":2}`.
   - Right answer: one stay, and a fee of £5 back. NOTES.md says that a join ignores case, and those are one name in two cases. A search for `yilmaz` finds both.
   - What it did: 409 `different_guests`, so the guest still owes two fees. `Işık` with `IŞIK`, and `İpek` with `ipek`, are refused too. The join works once one stay is renamed.
2. **A search doesn't ignore the stroke on some rare letters.**
   - Input: book `Ǥuolli`, whose first letter is Skolt Sami's G with a stroke, and ask for `GET /stays?guest=guolli`.
   - Right answer: that stay, since NOTES.md says that a stroke counts as an accent.
   - What it did: it found nothing. The same goes for ǥ, Ɨ, ɨ, Ƶ and ƶ, though Ł and Ŧ are found.

### For the owner to decide
These break no rule as it's written, but could hurt. I saw each of them. The pitch is £10, an adult £4 and the fee £5.
1. **Should an amendment be able to drop every slept night without being asked twice?** Jones stayed three nights last month, for £59. The pitch has since gone up to £12. A slip in an id sends that stay next week's dates, which gets 200, charges £6 and takes Jones off last month's lists. Sending the old dates back gives £65, so the agreed rate is gone. Cancelling refuses such a stay with `all_slept`.
2. **Should a build from before closures refuse to start on today's database?** I closed pitch 1, and then started the build of c6e581b on that database, as one would to go back after a bad release. It booked Huw on pitch 1 for the closed nights. Today's build then listed both his arrival and the closure, with no warning.
3. **Should a correction to the last night's party carry on to new nights?** Jones booked two adults for two nights, but three came. On the morning of departure, `party` gets `all_slept`, which says to use `some_nights`. The farmer does, and then adds two nights. Those have two adults, so the bill is £8 short, and the pitch is only checked for two.
4. **Should a reply point out a move or a new pitch that only new nights have?** Jones is on pitch 1, which Huw has next. Extending gives 1, 1, 2, 2, with `pitch_changes` empty. It's also empty when a stay that named pitch 1 is put off by a week and lands on pitch 2. The reply's nights and the daily list are right, but a farmer who reads `pitch_changes` won't warn the guest.
5. **Should closing and dividing drop the needless moves that they leave?** This is like questions 1 and 2 of the review above. An amendment of `{}` drops each of these.
   - Closing pitch 1 gave Jones 1, 2, 3, because Huw had pitch 2 on the last night. The same closure then sent Huw to pitch 4, so Jones packs up from a pitch that stays empty. I had to set this up by hand, as none of 3,896 random closures did it.
   - Jones is on 1, 1, 1, 2, 2, and goes away for the second night. The party comes back to pitch 1 and moves the next day, though pitch 2 is free throughout.
6. **Should the two kinds of apostrophe count as one?** Many phones type ’ and most keyboards '. A search for `O'Brien` doesn't find `O’Brien`, and their stays can't be joined. Nor does `Mary Jones` find that name typed with two spaces, or with a non-breaking one.
7. **Should `/healthz` notice that the database is gone?** It still said `ok` after 12 seconds without one, though `GET /prices` had got 503. So a monitor wouldn't tell the farmer.
