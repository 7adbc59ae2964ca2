import ./samples { couple, farm, spring, stay_on }

// ## Booking

const two_nights = Booking {
  guest: "Siân",
  dates: Dates { arrival: 10, departure: 12 },
  party: couple,
}

test "a booking takes the current prices" {
  expect book(two_nights, spring, farm()) == stay_on(10, [2, 2])
}

test "a booking that names its pitch gets that one or is refused" {
  on_third = Booking { ..two_nights, pitch: 3 }
  expect book(on_third, spring, farm([(3, 9), (3, 12)])) == stay_on(10, [3, 3])
  expect book(on_third, spring, farm([(3, 11)])) fails :chosen_pitch_unavailable
  expect book(Booking { ..two_nights, pitch: 4 }, spring, farm()) fails :chosen_pitch_unavailable
}

test "a stay has from 1 to 366 nights" {
  expect Dates(10, 11).night_count() == 1 and Dates(10, 376).night_count() == 366
  expect Dates(10, each(9, 10)) fails :no_nights
  expect Dates(10, 377) fails :too_many_nights
}
