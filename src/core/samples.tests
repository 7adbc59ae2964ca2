// Values that the core's tests share.
import ./money { Prices, Rates }
import ./party { Party }
import ./pitch { PitchNumber }
import ./stay { Night, Stay }

pub const spring = Prices {
  booking_fee: 5,
  rates: Rates { pitch: 10, adult: 4, child: 2, vehicle: 1, dog: 1.50, hookup: 3 },
}

pub const summer = Prices {
  booking_fee: 7,
  rates: Rates { pitch: 20, adult: 6, child: 3, vehicle: 2, dog: 2.50, hookup: 5 },
}

pub const couple = Party { adults: 2 }

// A couple's stay, with a night on each of these pitches.
pub fn stay_on(arrival: Int, pitches: [PitchNumber], prices: Prices = spring) -> Stay {
  nights = List.filled_by(pitches.size, i => Night {
    date: arrival + i,
    pitch: pitches[i],
    party: couple,
    usual_party: couple,
    rates: prices.rates,
  })

  Stay { guest: "Siân", booking_fee: prices.booking_fee, nights }
}
