# Notes

## Open questions
SPEC.md doesn't settle these. Each has the answer that the service gives today.

- **What does a dog cost when it's added to an old night?** What it cost when that night was booked, since "only new nights take current prices". The same goes for people, vehicles and hookups.
- **Does dividing a stay cost a second booking fee?** No. The first part keeps the fee, and the second has none.
- **Which fee does a joined stay keep?** That of the stay that arrives first, or the other's if the first has none.
- **Does cancelling give the booking fee back?** No, only the nights.
- **May the past be corrected?** Yes, since the farmer may write up an early departure a day late. But a night that has been slept never changes pitch.
- **May another party be moved to make room?** No, since its own pitch can still serve it. The change is refused.

## Rules that must always hold
1. A night that I keep stays at the rates that I agreed. Only new nights take current prices.
2. Nobody else is on my pitch on any of my nights.
3. My pitch has room for my people, vehicles, dogs and hookups on each night to come.
4. I change pitch only when my own can't serve my stay.
5. Joined stays pay one booking fee, and no change adds a fee.
6. The lines of a price difference add up to exactly the change in what I owe.
7. What I bring for some nights is on those nights and no others, however the stay is reshaped.
