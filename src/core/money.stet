// Amounts of money, and the price list.
import json { Json }
import sql { Row }

pub type Pounds = Decimal(2)
pub type Price = Pounds where 0 <= it <= 10_000

// What one of each thing costs for one night.
pub data Rates is Row {
  pitch: Price,
  adult: Price,
  child: Price,
  vehicle: Price,
  dog: Price,
  hookup: Price,
}

pub Rates is Json { is_saved = true }

pub data Prices is Json, Row { booking_fee: Price, rates: Rates }
