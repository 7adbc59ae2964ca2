import ./pitch { Room }
import ./samples { couple, couple_with_dog, farm, spring }

// Places nights from day 10 on. Each is booked on that pitch, or is new if it's 0.
fn placed(
  site: Site,
  booked: [Int],
  party: Party = couple,
  may_call_off_move: Bool = false,
) -> List<Int> {
  drafts = List.filled_by(booked.size, i => Draft {
    date: 10 + i,
    booked_on: PitchNumber.of(booked[i]),
    party,
    usual_party: party,
    rates: spring.rates,
  })

  place(site, drafts, drafts[0].booked_on, may_call_off_move).map(night => Int(night.pitch))
}

test "a new stay gets the plainest pitch that has room" {
  expect placed(farm(), [0, 0]) == [2, 2]
  expect placed(farm(), [0], Party { adults: 2, children: 2, vehicles: 1 }) == [2]
  needs_more = each(
    Party { adults: 2, children: 3 },
    Party { adults: 1, vehicles: 2 },
    Party { adults: 1, dogs: 1 },
    Party { adults: 1, hookups: 1 },
  )
  expect placed(farm(), [0], needs_more) == [1]
  expect placed(farm([(1, 11)]), [0, 0], needs_more) fails :no_pitch(11)
}

test "a stay keeps its own pitch, though a plainer one is free" {
  expect placed(farm(), [1, 1, 0]) == [1, 1, 1]
}

test "a party that has yet to come gets one pitch for the whole stay" {
  expect placed(farm([(2, 12)], today: 9), [2, 2, 0]) == [3, 3, 3]
}

test "a party that's here moves on the day that it has to" {
  expect placed(farm([(2, 12)], today: each(10, 11, 12)), [2, 2, 0]) == [2, 2, 3]
}

test "if no pitch is free throughout, a stay begins on its own and moves to the one that lasts" {
  expect placed(farm([(2, 11), (3, 12), (1, 10)]), [2, 0, 0, 0]) == [2, 1, 1, 1]
}

test "a planned move keeps its destination, and is dropped once it isn't needed" {
  expect placed(farm([(2, 11)], today: 10), [2, 1]) == [2, 1]
  expect placed(farm(today: 10), [2, 1]) == [2, 2]
}

test "today's move keeps its destination, though tomorrow's goes to a pitch that lasts longer" {
  taken: List<Spot> = [(1, 11), (1, 12), (2, 12)]
  expect placed(farm(taken, today: 10), [1, 2, 0]) == [1, 3, 3]
  expect placed(farm(taken, today: 11), [1, 2, 0]) == [1, 2, 3]
}

test "today's move changes if its destination can't serve, or it may be called off and isn't needed" {
  expect placed(farm([(3, 11)], today: 11), [3, 2], couple_with_dog) == [3, 1]
  expect placed(farm(today: 11), [1, 2], may_call_off_move: true) == [1, 1]
  expect placed(farm([(1, 11)], today: 11), [1, 3], may_call_off_move: true) == [1, 3]
}

test "a party goes on from tonight's pitch, and later moves are looked at again" {
  expect placed(farm(today: 11), [1, 2, 3, 1]) == [1, 2, 2, 2]
}

test "a night that has been slept stays where it was" {
  expect placed(farm(today: 12), [2, 3, 0]) == [2, 3, 3]
  expect placed(farm(today: 11), [2, 2], couple_with_dog) == [2, 1]
}

test "a closed pitch can't serve that night, even one that's added in the past" {
  closed: List<Spot> = [(1, 11), (2, 11)]
  expect placed(Site { ..farm(today: each(9, 12)), closed: Set.of(closed) }, [0, 0]) == [3, 3]
  expect placed(Site { ..farm(today: 10), closed: Set.of(closed) }, [2, 0]) == [2, 3]
  expect placed(Site { ..farm([(3, 11)]), closed: Set.of(closed) }, [0, 0]) fails :no_pitch(11)
}

test "a site with no pitches refuses the first night" {
  expect placed(Site { ..farm(), pitches: [] }, [0]) fails :no_pitch(10)
}

test "ties go to the least room for hookups, dogs, people and vehicles, and then the lowest number" {
  // Each comes before the next, though it has more of the thing that counts just after.
  rooms = [
    Room { hookups: 0, dogs: 0, people: 2, vehicles: 0 },
    Room { hookups: 0, dogs: 0, people: 2, vehicles: 1 },
    Room { hookups: 0, dogs: 0, people: 3, vehicles: 0 },
    Room { hookups: 0, dogs: 1, people: 2, vehicles: 0 },
    Room { hookups: 1, dogs: 0, people: 2, vehicles: 0 },
  ]
  (second, first) = (each(0..5), each(0..5))
  pitches: List<Pitch> = [
    Pitch { number: 2, room: rooms[second] },
    Pitch { number: 1, room: rooms[first] },
  ]
  expect placed(Site { ..farm(), pitches }, [0]) == [if second < first { 2 } else { 1 }]
}

fn moves(plan: [Int]) -> Int { plan.chunks_by(pitch => pitch).size - 1 }

test "however three pitches are taken for four nights, a stay gets the fewest moves and keeps them" {
  plans = List.filled_by(81, n => List.filled_by(4, i => 1 + n / 3.pow(i) % 3))
  for bits in 0..4096 {
    var taken = List<Spot>()
    for bit in 0..12 {
      if (bits >> bit) % 2 == 1 { taken.push((1 + bit % 3, 10 + bit / 3)) }
    }

    site = farm(taken)
    free = plans.filter(plan => [0, 1, 2, 3].all(i => not taken.has((plan[i], 10 + i))))
    fewest = free.map(plan => moves(plan)).min() else {
      expect placed(site, [0, 0, 0, 0]) fails :no_pitch(_)
      continue
    }

    plan = placed(site, [0, 0, 0, 0])
    expect free.has(plan) and moves(plan) == fewest

    // An amendment that changes no night, such as a corrected name, moves nobody, on any day.
    for today in 9..=14 {
      for may_call_off_move in [false, true] {
        expect placed(Site { ..site, today }, plan, couple, may_call_off_move) == plan
      }
    }
  }
}
