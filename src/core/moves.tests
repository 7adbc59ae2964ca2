import time { DayNumber }
import ./pitch { Spot }
import ./samples { farm_with, pitches_of, stay_on }

// The stays' pitches afterwards, on the sample farm with some other nights taken.
fn dropped(stays: [Stay], others: [Spot] = [], today: DayNumber = 0) -> List<List<Int>> {
  drop_needless(stays, farm_with(stays, others, today)).map(pitches_of)
}

test "only a move after today is needless" {
  stays = [stay_on(10, [1, 2, 3])]
  expect dropped(stays, today: each(9, 10)) == [[1, 1, 1]]
  expect dropped(stays, today: 11) == [[1, 2, 2]]
  expect dropped(stays, today: each(12, 13)) == [[1, 2, 3]]
}

test "a stay whose move is needed is left alone, though another pitch could take all of it" {
  expect dropped([stay_on(10, [1, 2])], [(1, 11)]) == [[1, 2]]
  expect dropped([stay_on(10, [1, 2, 2])], [(1, 12)]) == [[2, 2, 2]]
}

test "the first stay with a needless move has the first choice" {
  (early, late) = (stay_on(10, [1, 2, 2]), stay_on(12, [1, 2, 2]))
  expect dropped([early, late], [(2, 10), (1, 14)]) == [[3, 3, 3], [2, 2, 2]]
  expect dropped([late, early], [(2, 10), (1, 14)]) == [[3, 3, 3], [1, 1, 1]]
}

test "a stay is placed a second time if a later one then gets out of its way" {
  expect dropped([stay_on(10, [1, 2, 2]), stay_on(11, [3, 1])], today: 10) == [[1, 1, 1], [3, 3]]
}

test "two parties that swap pitches both have to, since nobody is moved to make room" {
  expect dropped([stay_on(10, [1, 2]), stay_on(10, [2, 1])]) == [[1, 2], [2, 1]]
}
