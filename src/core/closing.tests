import ./reshape { Amendment, amend }
import ./samples { couple_with_dog, farm, farm_with, pitches_of, stay_on, summer, with_party }
import ./wishes { Dates }

fn rehoused(
  closure: Closure,
  stays: [Stay],
  others: [Spot] = [],
  today: DayNumber = 0,
) -> List<List<Int>>? {
  :rehoused(after) = close(closure, stays, farm_with(stays, others, today)) else return none
  after.map(pitches_of)
}

test "a closure has from 1 to 366 nights, from tonight on" {
  expect Closure(1, 10, each(10, 375), today: 10).first == 10
  expect Closure(1, 9, 11, today: 10) fails :closure_in_the_past
  expect Closure(1, 12, 11, today: 10) fails :closure_has_no_nights
  expect Closure(1, 10, 376, today: 10) fails :closure_too_long
}

test "a party that has yet to come goes whole to one pitch, and one that's here moves when it must" {
  (closure, stays) = (Closure { pitch: 2, first: 11, last: 11 }, [stay_on(10, [2, 2, 2])])
  expect rehoused(closure, stays, today: 9) == [[3, 3, 3]]
  expect rehoused(closure, stays, today: each(10, 11)) == [[2, 3, 3]]
}

test "a night is stuck if the other pitches are taken, closed or too small" {
  stays = [stay_on(12, [1, 1]), with_party(stay_on(11, [1]), couple_with_dog), stay_on(10, [1])]
  site = Site { ..farm_with(stays, [(2, 13), (3, 13), (2, 10)]), closed: Set.of([(3, 10)]) }
  :stuck(stuck) = close(Closure { pitch: 1, first: 10, last: 13 }, stays, site)
    else panic("three nights are stuck")
  expect stuck.map(each => (Int(each.night.date), Int(each.stay))) == [(10, 2), (11, 1), (13, 0)]
}

test "a night is stuck as the bookings stand, though an earlier stay would make room" {
  stays = [stay_on(10, [1, 2]), stay_on(11, [1])]
  expect rehoused(Closure { pitch: 1, first: 10, last: 11 }, stays, [(3, 11)]) is none
}

test "a stay can't take the last pitch for a later one, unless it leaves that one another" {
  closure = Closure { pitch: 2, first: 10, last: 11 }
  (first, others) = (stay_on(10, [2, 3]), [(PitchNumber(3), DayNumber(10))])
  expect rehoused(closure, [first, stay_on(11, [2])], others) == [[1, 1], [3]]
  with_dog = with_party(stay_on(11, [2]), couple_with_dog)
  expect rehoused(closure, [first, with_dog], others) == [[1, 3], [1]]
}

test "a stay is placed around the earlier ones as they now are, and the later ones as they were" {
  (first, second) = (stay_on(10, [1, 3]), stay_on(11, [1, 1]))
  closure = Closure { pitch: 1, first: 10, last: 12 }
  expect rehoused(closure, [first, second], [(3, 10)]) == [[2, 2], [3, 3]]
  expect rehoused(closure, [second, first], [(3, 10)]) == [[2, 2], [2, 3]]
}

test "a stay on its own is placed just as an amendment that changes nothing would place it" {
  (pitch, notice) = (each(1, 2, 3), each(0, 1, 2))
  unchanged = Amendment { dates: Dates(10, 14) }
  for plan in 0..81 {
    stay = stay_on(10, List.filled_by(4, i => 1 + plan / 3.pow(i) % 3))
    for today in 9..=13 {
      closure = Closure(pitch, today + notice, today + 2, today)
      :rehoused([after]) =
        close(closure, [stay], farm_with([stay], [], today)) else panic("there's room")
      site = with_closure(farm(today: today), closure)
      expect after == amend(stay, unchanged, summer, site)
    }
  }
}
