# Notes

## Open questions
None.

## Rules that must always hold
1. A night that I keep stays at the rates that I agreed. Only new nights take current prices.
2. Nobody else is on my pitch on any of my nights.
3. My pitch has room for my people, vehicles, dogs and hookups on each night to come.
4. I change pitch only when my own can't serve my stay. But if I already have a pitch for tonight, I keep it while it can serve tonight, and go on from there, unless tonight's party is changed or two stays that meet today are joined.
5. Joined stays pay one booking fee, and no change adds a fee.
6. The lines of a price difference add up to exactly the change in what I owe.
7. What I bring for some nights is on those nights and no others, however the stay is reshaped.
8. Cancelling never refunds, removes or alters a night that I've slept.
9. No party has a pitch on a night when it's closed, even if a booking and a closure are sent at the same moment.
10. Closing and reopening change nothing in my stay but its pitches for tonight and later, so my bill doesn't change.
11. A closure is refused for lack of room only if one of its nights is stuck. That's a night that has a party, when no other pitch is open, free and big enough for that night's party, as the bookings stand.
12. A new booking of at least the long-stay number of nights has the long-stay rate for its pitch on every night, and a shorter one has it on none.
13. If the farmer never sets a long-stay rate, every bill is as it was before there could be one.
14. The nights that I keep aren't priced again when my stay becomes long, or stops being long.
15. After a booking, a change to a stay, a closing or a reopening, no party has a needless move. That's one on a day after today, off a pitch that can serve that night.
16. Dropping another party's move changes only its pitches after today, never its bill, and the reply tells the farmer of it.

## Other rules
- A stay's own pitch is the one that it begins on, and after that the one that it was on the night before. If its arrival changes, its own is that of the old night nearest to the new arrival. So a stay on two pitches that's put off altogether keeps the second.
- If its own can't serve a stay that has yet to begin, all of it goes to one pitch that can. If there's none, or the stay has begun, the party moves on the day that it has to, and doesn't move back unless it has to again.
- A party that moves gets the pitch that can keep it longest. Ties go to one that it's already booked on, and then to the one with the least room for hookups, dogs, people and vehicles, in that order, and then to the lowest number.
- Each amendment or join looks again at that stay's moves on later days, and drops those that are no longer needed. Today's is only dropped by the two changes in rule 4. If it's still needed after one of those, it keeps its destination while that can serve tonight.
- At the end of each accepted booking, change to a stay, closing or reopening, the stay with the lowest id that has a needless move is placed again, as an amendment that changes nothing would place it. That's repeated until no stay has one. A move that's needless because a pitch was given more room waits for the next of those.
- Another party is never moved to make room. The change is refused instead.
- A new booking may be spread over several pitches too. One that names its pitch gets it throughout, or is refused.
- Days are those in Wales. A stay has begun from the start of its day of arrival, and a night has been slept from the midnight in it.
- The past may be corrected, since the farmer may write up an early departure a day late. But a night that has been slept never changes pitch.
- A change to `party` applies to the nights that haven't been slept, even those that had a different count. If it gives any count, and every night that the stay would have was already slept, the amendment gets 409 `all_slept`. To correct a slept night, name it in `some_nights`. Its pitch's room isn't tested then.
- A new night gets the party of the nearest old one, without what `some_nights` set there.
- A night that's added in the past doesn't count as slept until it's saved. So it needs a pitch with room, and takes a `party` that's sent with it. The service chooses that pitch, as for any new night.
- Where `some_nights` overlap, the last wins. If one reaches outside the stay, the change is refused.
- A person, vehicle, dog or hookup that's added to an old night costs what it did when that night was booked.
- When a stay is divided, the first part keeps the booking fee, and the second has none. A joined stay keeps the fee of the one that arrives first, or the other's if the first has none. Neither cancelling nor voiding gives the fee back.
- A dropped night is refunded in full, at its agreed rates. If it's added again, it's a new night.
- Only stays in the same name can be joined, ignoring case, spaces at the ends and how an accent was typed. Accents count there, so Sian isn't Siân. But I, i, İ and ı are one letter, so Işık is IŞIK, though it isn't Isik.
- A search matches any part of a name, and ignores case, spaces at the ends and accents, both in the name and in what's typed. A stroke counts as an accent, so `lukasz` finds Łukasz, but æ and ß aren't ae and ss. Names are shown as they were entered.
- In both a search and a join, the marks ' ’ ‘ and ʼ count as the same, and any run of white space counts as one space. Σ, σ and ς are one letter, wherever they come.
- A stay that has given up all of its nights is a cancelled stay. It's kept, with its fee and no dates. It can't be amended, divided or joined.
- There's one price list, with no seasons. Nothing can be booked until it's set.
- The list may have one long-stay rate, which begins at 2 to 366 nights. It takes the place of the usual pitch rate even if it's higher, and changes no other price. A `long_stay` of null gets 400.
- A night that an amendment adds gets the long-stay rate if the stay is long enough after that amendment. All of that stay's nights count, slept or not and on whichever pitches, and none of the guest's other stays, even one that was divided off it.
- A pitch can't be made too small for a party that's booked on it tonight or later. To close one for every date, give it room for no people.
- A stay has 1 to 366 nights and at least one adult. A count is at most 99, a price at most £10,000 and a name at most 200 characters. Pitches are numbered from 1 to 100.
- A night is closed while any closure of its pitch covers it, and they may overlap. A closed pitch can't serve that night, even if the night is added in the past.
- Closing places again each stay that has the pitch on a closed night, even if its booking named that pitch. They go one at a time, lowest id first, each as an amendment that changes nothing would place it. Any other stay is only placed again for a needless move.
- None of those may take the last pitch left for a later one's closed night. The pitch that it would give up that night counts as left, so it may take the only free one if the later party fits on the one that it leaves.
- Reopening removes the closure altogether, even from past days' lists. It places again, in the same way, each stay that's due to move after today on a date from its `first` to the day after its `last`, whichever pitches the move is between. Any other stay is only placed again for a needless move.
- A closure has 1 to 366 nights, from tonight on, and a reason of at most 200 characters. One that has no reason is shown without that field. Any whole number that isn't a pitch's gets 404, which comes before a refusal of the dates.
- A retry of closing or reopening gets its first reply, even if the closure has since been removed.
