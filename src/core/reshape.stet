// Books a stay, and reshapes it. Each function returns new stays, and saves nothing.
import time { DayNumber }
import ./money { Prices, Rates }
import ./party { Party }
import ./pitch { PitchNumber }
import ./placement { Draft, Site, place }
import ./refusal { Refusal }
import ./stay { Night, Stay }
import ./wishes { Dates }

// ## Terms for the claims

// Nobody else holds any of its nights, and each that's still to come has room for its party.
pub spec fn is_well_placed(stay: Stay, site: Site) -> Bool {
  every night in stay.nights {
    not site.taken.has((night.pitch, night.date))
      and (night.date < site.today or site.has_room(night.pitch, night.party))
  }
}

pub spec fn has_dates(stay: Stay, dates: Dates) -> Bool {
  stay.nights.size == dates.departure - dates.arrival
    and every i in 0..stay.nights.size { stay.nights[i].date == dates.arrival + i }
}

// If `before` was all on one pitch, and that could serve all of `after`, then `after` is on it.
pub spec fn keeps_its_pitch(before: Stay, after: Stay, site: Site) -> Bool {
  own = before.nights.first()?.pitch else return true
  could_stay = (every night in before.nights { night.pitch == own })
    and every night in after.nights {
      not site.taken.has((own, night.date)) and site.has_room(own, night.party)
    }

  not could_stay or every night in after.nights { night.pitch == own }
}

// ## Booking

pub data Booking { guest: Text, dates: Dates, party: Party, pitch: PitchNumber? = none }

pub fn book(booking: Booking, prices: Prices, site: Site) -> Stay {
  claim if succeeds {
    has_dates(result, booking.dates) and is_well_placed(result, site)
  }

  claim if succeeds { result.booking_fee == prices.booking_fee }
  claim if succeeds {
    every night in result.nights { night.rates == prices.rates }
  }

  Booking { guest, dates, party, pitch } = booking
  drafts = List.filled_by(dates.night_count(), i => Draft(dates.arrival + i, party, prices.rates))
  nights = place(site, drafts, pitch)
  if pitch is some(chosen) and nights.any(night => night.pitch != chosen) {
    fail Refusal.chosen_pitch_unavailable
  }

  Stay { guest, booking_fee: prices.booking_fee, nights }
}

// ## Amending

// Extends, shortens or shifts a stay.
pub fn amend(stay: Stay, dates: Dates, current: Rates, site: Site) -> Stay {
  claim if succeeds { has_dates(result, dates) and is_well_placed(result, site) }
  claim if succeeds { keeps_its_pitch(stay, result, site) }
  claim if succeeds { result.booking_fee == stay.booking_fee }

  // A night that survives keeps its rates, and only a new one takes the current ones.
  claim if succeeds {
    every night in result.nights {
      night.rates == (stay.night_on(night.date)?.rates else current)
    }
  }

  if stay.nights.is_empty() { fail Refusal.cancelled }
  drafts = List.filled_by(dates.night_count(), i => draft_for(stay, dates.arrival + i, current))
  Stay { ..stay, nights: place(site, drafts, nearest_night(stay, dates.arrival).pitch) }
}

fn draft_for(stay: Stay, date: DayNumber, current: Rates) -> Draft {
  if stay.night_on(date) is some(night) { return Draft.of(night) }
  Draft(date, nearest_night(stay, date).usual_party, current)
}

fn nearest_night(stay: Stay, date: DayNumber) -> Night {
  require not stay.nights.is_empty()

  stay.nights[(date - stay.nights[0].date).clamp(0, stay.nights.size - 1)]
}
