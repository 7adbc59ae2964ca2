import ./money { LongStay, Price }
import ./samples { couple, couple_with_dog, farm, pitches_of, spring, stay_on, summer }

// ## Booking

const two_nights = Booking {
  guest: "Siân",
  dates: Dates { arrival: 10, departure: 12 },
  party: couple,
}

test "a booking takes the current prices" {
  expect book(two_nights, spring, farm()) == stay_on(10, [2, 2])
}

test "a booking that names its pitch gets that one or is refused" {
  on_third = Booking { ..two_nights, pitch: 3 }
  expect book(on_third, spring, farm([(3, 9), (3, 12)])) == stay_on(10, [3, 3])
  expect book(on_third, spring, farm([(3, 11)])) fails :chosen_pitch_unavailable
  expect book(Booking { ..two_nights, pitch: 4 }, spring, farm()) fails :chosen_pitch_unavailable
}

test "a stay has from 1 to 366 nights" {
  expect Dates(10, 11).night_count() == 1 and Dates(10, 376).night_count() == 366
  expect Dates(10, each(9, 10)) fails :no_nights
  expect Dates(10, 377) fails :too_many_nights
}

// ## Amending

fn redated(stay: Stay, arrival: DayNumber, departure: DayNumber, site: Site = farm()) -> Stay {
  amend(stay, Amendment { dates: Dates(arrival, departure) }, summer, site)
}

fn pitch_rates(stay: Stay) -> Text { stay.nights.map(night => "{night.rates.pitch}").join(" ") }

test "nights that are added at either end take the current rates" {
  expect pitch_rates(redated(stay_on(10, [2, 2]), 9, 13)) == "20.00 10.00 10.00 20.00"
}

test "a night that's dropped and added again is a new one" {
  expect pitch_rates(redated(redated(stay_on(10, [2, 2]), 10, 11), 10, 12)) == "10.00 20.00"
}

test "a long-stay rate takes the usual one's place from its number of nights, even if it's higher" {
  (nights, pitch) = (each(2, 7, 366), Price(each(0, 9, 11)))
  prices = Prices { ..spring, long_stay: LongStay { nights, pitch } }
  short = book(Booking { ..two_nights, dates: Dates(10, 9 + nights) }, prices, farm())
  long = book(Booking { ..two_nights, dates: Dates(10, 10 + nights) }, prices, farm())
  expect short.nights.all(night => night.rates == spring.rates)
  expect long.nights.all(night => night.rates == Rates { ..spring.rates, pitch })

  extended = amend(short, Amendment { dates: Dates(10, 10 + nights) }, prices, farm())
  expect extended.nights == short.nights + long.nights.last_items(1)
}

test "a stay that's put off altogether keeps its pitch and its fee" {
  expect redated(stay_on(10, [3, 3]), 500, 501)
    == Stay { ..stay_on(500, [3], summer), booking_fee: 5 }
}

test "a late arrival begins on the pitch that its first night was on" {
  expect pitches_of(redated(stay_on(10, [2, 3, 3]), 11, 13)) == [3, 3]
}

test "an extension moves the stay if it must, and is refused if the site is full" {
  stay = stay_on(10, [2, 2])
  moved = redated(stay, 10, 13, farm([(2, 12)]))
  expect pitches_of(moved) == [3, 3, 3] and pitch_rates(moved) == "10.00 10.00 20.00"
  expect redated(stay, 10, 13, farm([(1, 12), (2, 12), (3, 12)])) fails :no_pitch(12)
}

// ## Parties

fn dog_on(first: DayNumber, last: DayNumber) -> Spell {
  Spell { first, last, counts: Counts { dogs: 1 } }
}

fn dogs(stay: Stay) -> List<Int> { stay.nights.map(night => Int(night.party.dogs)) }

test "a dog that came for some nights doesn't spread to new ones, even if it was on every night" {
  stay = book(Booking { ..two_nights, spells: [dog_on(10, 11)] }, spring, farm())
  expect dogs(redated(stay, 9, 13)) == [0, 1, 1, 0]
  expect dogs(redated(stay, 11, 13)) == [1, 0]
}

test "a dog that an amendment adds for a weekend doesn't spread at the next extension" {
  asked = Amendment { dates: Dates(10, 13), spells: [dog_on(11, 12)] }
  stay = amend(stay_on(10, [1, 1]), asked, summer, farm())
  expect dogs(redated(stay, 9, 14)) == [0, 0, 1, 1, 0]
}

test "a dog that's one of the party is on new nights too, though it missed the last" {
  away = Spell { first: 11, last: 11, counts: Counts { dogs: 0 } }
  booking = Booking { ..two_nights, party: couple_with_dog, spells: [away] }
  expect dogs(redated(book(booking, spring, farm()), 9, 13)) == [1, 1, 0, 1]
}

test "spells that overlap both count, and the last wins where they disagree" {
  crowd = Counts { adults: 3, children: 2, vehicles: 1, dogs: 2, hookups: 1 }
  spells = [Spell { first: 10, last: 11, counts: crowd }, dog_on(11, 12)]
  expect party_on(11, couple, spells)
    == Party { adults: 3, children: 2, vehicles: 1, dogs: 1, hookups: 1 }
  expect party_on(each(9, 13), couple, spells) == couple
}

test "a dog that joins the party isn't put on the nights already slept" {
  asked = Amendment { dates: Dates(10, 13), party: Counts { dogs: 1 } }
  stay = amend(stay_on(10, [2, 2, 2]), asked, summer, farm(today: 11))
  expect dogs(stay) == [0, 1, 1] and pitches_of(stay) == [2, 1, 1]
  expect dogs(redated(stay, 10, 14, farm(today: 11))) == [0, 1, 1, 1]
}

test "a spell has to be within the stay, and the right way round" {
  spell = each(dog_on(9, 10), dog_on(11, 12), dog_on(11, 10))
  expect book(Booking { ..two_nights, spells: [spell] }, spring, farm()) fails :nights_outside_stay
  asked = Amendment { dates: Dates(10, 12), spells: [spell] }
  expect amend(stay_on(9, [1, 1, 1, 1]), asked, summer, farm()) fails :nights_outside_stay
}

// ## Dividing and joining

test "dividing drops the nights away, and each part keeps its own extras" {
  booking = Booking { ..two_nights, dates: Dates(10, 15), spells: [dog_on(11, 13)] }
  (first, second) = divide(book(booking, spring, farm()), 12, 13)
  expect dogs(first) == [0, 1] and dogs(second) == [1, 0] and second.arrival() == 13
}

test "each part needs a night, and they can't overlap" {
  (leaves, returns) = each((10, 11), (11, 13), (12, 11))
  expect divide(stay_on(10, [2, 2, 2]), leaves, returns) fails :not_in_the_middle
}

test "joining undoes dividing" {
  stay = book(Booking { ..two_nights, spells: [dog_on(11, 11)] }, spring, farm())
  (first, second) = divide(stay, 11, 11)
  expect join(first, second, farm()) == stay
}

test "a part with no fee that's joined to a later booking pays that one's" {
  (_, rest) = divide(stay_on(8, [2, 2, 2]), 9, 10)
  expect join(rest, stay_on(11, [2], summer), farm()).booking_fee == summer.booking_fee
}

test "a joined stay is on the first's pitch, or else the second's, another, or both" {
  (first, second) = (stay_on(10, [3]), stay_on(11, [1]))
  expect pitches_of(join(first, second, farm())) == [3, 3]
  expect pitches_of(join(first, second, farm([(3, 11)]))) == [1, 1]
  expect pitches_of(join(first, second, farm([(3, 11), (1, 10)]))) == [2, 2]
  expect pitches_of(join(first, second, farm([(3, 11), (1, 10), (2, 10)]))) == [3, 1]
}

test "a party that has already changed pitch isn't sent back by a join" {
  expect pitches_of(join(stay_on(10, [3]), stay_on(11, [1, 1]), farm(today: 12))) == [3, 1, 1]
}

test "a join doesn't send a party that arrived today to a third pitch" {
  site = farm([(1, 11), (1, 12)], today: 11)
  expect pitches_of(join(stay_on(10, [1]), stay_on(11, [2, 3, 3]), site)) == [1, 2, 2, 2]
}

test "each end of a joined stay is extended with its own party" {
  with_dog = book(Booking { ..two_nights, party: couple_with_dog }, spring, farm())
  expect dogs(redated(join(stay_on(9, [1]), with_dog, farm()), 8, 13)) == [0, 0, 1, 1, 1]
}
