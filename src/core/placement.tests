import ./samples { couple, farm, spring }

// Places nights from day 10 on. Each is booked on that pitch, or is new if it's 0.
fn placed(site: Site, booked: [Int], party: Party = couple) -> List<Int> {
  drafts = List.filled_by(booked.size, i => Draft {
    date: 10 + i,
    booked_on: PitchNumber.of(booked[i]),
    party,
    usual_party: party,
    rates: spring.rates,
  })

  place(site, drafts, drafts[0].booked_on).map(night => Int(night.pitch))
}

test "a new stay gets the plainest pitch that has room" {
  expect placed(farm(), [0, 0]) == [2, 2]
  expect placed(farm(), [0], Party { adults: 2, children: 2, vehicles: 1 }) == [2]
  needs_more = each(
    Party { adults: 2, children: 3 },
    Party { adults: 1, vehicles: 2 },
    Party { adults: 1, dogs: 1 },
    Party { adults: 1, hookups: 1 },
  )
  expect placed(farm(), [0], needs_more) == [1]
  expect placed(farm([(1, 11)]), [0, 0], needs_more) fails :no_pitch(11)
}

test "a stay keeps its own pitch, though a plainer one is free" {
  expect placed(farm(), [1, 1, 0]) == [1, 1, 1]
}

test "a party that has yet to come gets one pitch for the whole stay" {
  expect placed(farm([(2, 12)], today: 9), [2, 2, 0]) == [3, 3, 3]
}

test "a party that's here moves on the day that it has to" {
  expect placed(farm([(2, 12)], today: each(10, 11, 12)), [2, 2, 0]) == [2, 2, 3]
}

test "if no pitch is free throughout, a stay begins on its own and moves to the one that lasts" {
  expect placed(farm([(2, 11), (3, 12), (1, 10)]), [2, 0, 0, 0]) == [2, 1, 1, 1]
}

test "a planned move keeps its destination, and is dropped once it isn't needed" {
  expect placed(farm([(2, 11)], today: 10), [2, 1]) == [2, 1]
  expect placed(farm(today: 10), [2, 1]) == [2, 2]
}

test "a night that has been slept stays where it was" {
  expect placed(farm(today: 12), [2, 3, 0]) == [2, 3, 3]
  expect placed(farm(today: 11), [2, 2], Party { adults: 2, dogs: 1 }) == [2, 1]
}

test "a site with no pitches refuses the first night" {
  expect placed(Site { ..farm(), pitches: [] }, [0]) fails :no_pitch(10)
}
