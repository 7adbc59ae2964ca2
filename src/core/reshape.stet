// Books a stay, and reshapes it. Each function returns new stays, and saves nothing.
import ./money { Prices }
import ./party { Party }
import ./pitch { PitchNumber }
import ./placement { Draft, Site, place }
import ./refusal { Refusal }
import ./stay { Stay }
import ./wishes { Dates }

// Nobody else holds any of its nights, and each that's still to come has room for its party.
pub spec fn is_well_placed(stay: Stay, site: Site) -> Bool {
  every night in stay.nights {
    not site.taken.has((night.pitch, night.date))
      and (night.date < site.today or site.has_room(night.pitch, night.party))
  }
}

pub spec fn has_dates(stay: Stay, dates: Dates) -> Bool {
  stay.nights.size == dates.departure - dates.arrival
    and every i in 0..stay.nights.size { stay.nights[i].date == dates.arrival + i }
}

pub data Booking { guest: Text, dates: Dates, party: Party, pitch: PitchNumber? = none }

pub fn book(booking: Booking, prices: Prices, site: Site) -> Stay {
  claim if succeeds {
    has_dates(result, booking.dates) and is_well_placed(result, site)
  }

  claim if succeeds { result.booking_fee == prices.booking_fee }
  claim if succeeds {
    every night in result.nights { night.rates == prices.rates }
  }

  Booking { guest, dates, party, pitch } = booking
  drafts = List.filled_by(dates.night_count(), i => {
    Draft {
      date: dates.arrival + i,
      booked_on: none,
      party,
      usual_party: party,
      rates: prices.rates,
    }
  })

  nights = place(site, drafts, pitch)
  if pitch is some(chosen) and nights.any(night => night.pitch != chosen) {
    fail Refusal.chosen_pitch_unavailable
  }

  Stay { guest, booking_fee: prices.booking_fee, nights }
}
