// Values that the core's tests share.
import time { DayNumber }
import ./money { Prices, Rates }
import ./party { Party }
import ./pitch { Pitch, PitchNumber, Room, Spot }
import ./placement { Site }
import ./stay { Night, Stay }

pub const spring = Prices {
  booking_fee: 5,
  rates: Rates { pitch: 10, adult: 4, child: 2, vehicle: 1, dog: 1.50, hookup: 3 },
}

pub const summer = Prices {
  booking_fee: 7,
  rates: Rates { pitch: 20, adult: 6, child: 3, vehicle: 2, dog: 2.50, hookup: 5 },
}

pub const couple = Party { adults: 2 }
pub const couple_with_dog = Party { adults: 2, dogs: 1 }

// A couple's stay, with a night on each of these pitches.
pub fn stay_on(arrival: Int, pitches: [PitchNumber], prices: Prices = spring) -> Stay {
  nights = List.filled_by(pitches.size, i => Night {
    date: arrival + i,
    pitch: pitches[i],
    party: couple,
    usual_party: couple,
    rates: prices.rates,
  })

  Stay { guest: "Siân", booking_fee: prices.booking_fee, nights }
}

pub fn with_party(stay: Stay, party: Party) -> Stay {
  Stay { ..stay, nights: stay.nights.map(night => Night { ..night, party }) }
}

pub fn pitches_of(stay: Stay) -> List<Int> { stay.nights.map(night => Int(night.pitch)) }

// Three pitches, of which only the first takes a dog or has a hookup.
pub fn farm(taken: [Spot] = [], today: DayNumber = 0) -> Site {
  plain = Room { people: 4, vehicles: 1, dogs: 0, hookups: 0 }
  pitches: List<Pitch> = [
    Pitch { number: 1, room: Room { people: 6, vehicles: 2, dogs: 2, hookups: 1 } },
    Pitch { number: 2, room: plain },
    Pitch { number: 3, room: plain },
  ]
  Site { today, pitches, taken: Set.of(taken) }
}

// The same farm, with these stays on it and some other nights taken.
pub fn farm_with(stays: [Stay], others: [Spot] = [], today: DayNumber = 0) -> Site {
  held = stays.flat_map(stay => stay.nights).map(night => (night.pitch, night.date))
  farm(held + others, today)
}
