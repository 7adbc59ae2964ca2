// Amounts of money, and the price list.
import json { Json }
import sql { Row }
import ./terms
import ./wishes { max_nights }

pub type Pounds = Decimal(2)
pub type Price = Pounds where 0 <= it <= 10_000

// What one of each thing costs for one night.
pub data Rates is Row {
  pitch: Price,
  adult: Price,
  child: Price,
  vehicle: Price,
  dog: Price,
  hookup: Price,
}

pub Rates is Json { is_saved = true }

pub type LongStayNights = Int where 2 <= it <= max_nights

// What a pitch costs for one night, in a stay of at least this many.
pub data LongStay { nights: LongStayNights, pitch: Price }

pub data Prices { booking_fee: Price, rates: Rates, long_stay: LongStay? = none }
pub Prices is Json { null_is_none = false }

// The rates for a new night, in a stay that has this many in all.
pub fn Prices.rates_for(self, night_count: Size) -> Rates {
  claim terms.are_rates_for(result, self, night_count)

  if @long_stay is some(long) and night_count >= long.nights {
    Rates { ..@rates, pitch: long.pitch }
  } else {
    @rates
  }
}
