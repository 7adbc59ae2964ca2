# Notes

## Rules that must always hold
1. A night that I keep stays at the rates that I agreed, even when my stay becomes long or stops being long. Only new nights take current prices.
2. Nobody else is on my pitch on any of my nights.
3. My pitch has room for my people, vehicles, dogs and hookups on each night to come.
4. I change pitch only when my own can't serve my stay. But if I already have a pitch for tonight, I keep it while it can serve tonight, and go on from there, unless tonight's party is changed or two stays that meet today are joined.
5. Joined stays pay one booking fee, and no change adds a fee.
6. The lines of a price difference add up to exactly the change in what I owe.
7. What I bring for some nights is on those nights and no others, however the stay is reshaped.
8. Cancelling never refunds, removes or alters a night that I've slept.
9. No party has a pitch on a night when it's closed, even if a booking and a closure are sent at the same moment.
10. Closing, reopening and dropping a needless move change nothing in my stay but its pitches, so my bill doesn't change, and the reply tells the farmer that I've moved. The first two change only those for tonight and later, and dropping a move only those after today.
11. A closure is refused for lack of room only if one of its nights is stuck. That's a night that has a party, when no other pitch is open, free and big enough for that night's party, as the bookings stand.
12. A new booking of at least the long-stay number of nights has the long-stay rate for its pitch on every night. Any other booking has the usual rate on every night.
13. After a booking, a change to a stay, a closing or a reopening, no party has a needless move. That's one on a day after today, off a pitch that can serve that night.

## Other rules

### Dates and sizes
- Days are those in Wales. A stay has begun from the start of its day of arrival, and a night has been slept from the midnight in it.
- The past may be corrected, since the farmer may write up an early departure a day late.
- A night that's added in the past doesn't count as slept until it's saved. So it needs an open pitch with room, and takes a `party` that's sent with it.
- A stay has 1 to 366 nights and at least one adult. A count is at most 99, a price at most £10,000 and a name at most 200 characters. Pitches are numbered from 1 to 100.

### Pitches
- A stay's own pitch is the one that it begins on, and after that the one that it was on the night before. If its arrival changes, its own is that of the old night nearest to the new arrival. So a stay on two pitches that's put off altogether keeps the second.
- If no one pitch can take a stay, even a new one, or if the stay has begun, the party moves on the day that it has to. It doesn't move back unless it has to again.
- A party that moves gets the pitch that can keep it longest. Ties go to one that it's already booked on, and then to the one with the least room for hookups, dogs, people and vehicles, in that order, and then to the lowest number.
- Another party is never moved to make room. The change is refused instead.
- Each amendment or join places the stay again, which drops those of its moves on later days that are no longer needed. If today's is still needed after one of the two changes in rule 4, it keeps its destination while that can serve tonight.
- To drop needless moves, the stay with the lowest id that has one is placed again, as an amendment that changes nothing would place it. That's repeated until no stay has one. A stay is placed again for no other reason, unless it's amended or joined, or a closing or a reopening affects it.
- A pitch can't be made too small for a party that's booked on it tonight or later. To close one for every date, give it room for no people.

### Parties
- A change to `party` applies even to nights that had a different count. If it gives any count, and every night that the stay would have was already slept, the amendment gets 409 `all_slept`. To correct a slept night, name it in `some_nights`. Its pitch's room isn't tested then.
- Where `some_nights` overlap, the last wins.

### Prices
- There's one price list, with no seasons. Nothing can be booked until it's set.
- A person, vehicle, dog or hookup that's added to an old night costs what it did when that night was booked.
- A dropped night is refunded in full, at its agreed rates. If it's added again, it's a new night.
- When a stay is divided, the first part keeps the booking fee, and the second has none. Neither cancelling nor voiding gives the fee back. A stay that has given up all of its nights is a cancelled stay, which is kept with its fee and no dates.
- The long-stay rate begins at 2 to 366 nights, and takes the place of the usual pitch rate even if it's higher. All of a stay's nights count towards it, slept or not and on whichever pitches, and none of the guest's other stays, even one that was divided off it. A `long_stay` of null gets 400.

### Names
- Only stays in the same name can be joined, and a search matches any part of a name. Both ignore case, spaces at the ends and how an accent was typed. In both, any run of white space is one space, the marks ' ’ ‘ and ʼ are one mark, Σ, σ and ς are one letter, and so are I, i, İ and ı. Accents count in a join, so Sian isn't Siân, and Işık is IŞIK but not Isik. A search ignores them, and the stroke on Ø, Đ, Ħ, Ł and Ŧ but on no other letter, and æ and ß aren't ae and ss. Names are shown as they were entered.

### Closures
- A night is closed while any closure of its pitch covers it, and they may overlap.
- Closing places again each stay that has the pitch on a closed night, even if its booking named that pitch. They go one at a time, lowest id first, each as an amendment that changes nothing would place it.
- None of those may take the last pitch left for a later one's closed night. The pitch that it would give up that night counts as left, so it may take the only free one if the later party fits on the one that it leaves.
- Reopening removes the closure altogether, even from past days' lists. The stays that it places again go in the same way, whichever pitches their moves are between.
- A closure's reason has at most 200 characters, and one that has no reason is shown without that field. Any whole number that isn't a pitch's gets 404, which comes before a refusal of the dates.
- A retry of closing or reopening gets its first reply even if the closure has since been removed, unless that reply was over 1 MiB.
