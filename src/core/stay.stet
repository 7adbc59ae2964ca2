// A stay is a run of nights. Each night carries its own pitch, party and agreed rates, so those go
// with it however the stay is reshaped.
import time { DayNumber }
import ./money { Price, Rates }
import ./party { Party }
import ./pitch { PitchNumber }

pub data Night {
  date: DayNumber,  // The day on whose evening it begins.
  pitch: PitchNumber,
  party: Party,
  // The party without what came for particular nights. A night that's added beside this one gets
  // it, so that a weekend's dog doesn't spread.
  usual_party: Party,
  rates: Rates,
}

pub data Stay {
  guest: Text,
  booking_fee: Price?,  // A stay that was divided off another has none.
  nights: List<Night>,  // A cancelled stay has none.
} where every i in 0..nights.size { nights[i].date == nights[0].date + i }

pub fn Stay.arrival(self) -> DayNumber? { @nights.first()?.date }

// The morning after the last night.
pub fn Stay.departure(self) -> Int? { @nights.last().map(night => night.date + 1) }

pub fn Stay.follows(self, other: Stay) -> Bool {
  @arrival() is some(day) and other.departure() == day
}

pub fn Stay.night_on(self, date: DayNumber) -> Night? {
  claim every night in @nights {
    if night.date == date { result == night }
  }

  claim if result is some(night) { night.date == date and @nights.has(night) }

  @nights.get(date - (try @arrival()))
}
