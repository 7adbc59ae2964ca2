// What stays cost, and the itemized difference that a change makes.
import json { Json }
import time { DayNumber }
import ./money { Pounds, Price }
import ./party { Count }
import ./stay { Night, Stay }

pub type Item = pitch | adult | child | vehicle | dog | hookup
pub Item is Json

type Quantity = Int where -99 <= it <= 99

// A charge for one night, or a refund if the quantity is negative.
pub data Line { date: DayNumber, item: Item, quantity: Quantity, rate: Price }

pub fn Line.amount(self) -> Pounds { @rate * @quantity }

fn cost(night: Night) -> Pounds {
  Night { party, rates, .. } = night
  rates.pitch
    + rates.adult * party.adults
    + rates.child * party.children
    + rates.vehicle * party.vehicles
    + rates.dog * party.dogs
    + rates.hookup * party.hookups
}

pub fn total(stay: Stay) -> Pounds {
  claim result == owed([stay])

  (stay.booking_fee else 0) + stay.nights.sum(cost)
}

pub data Difference { booking_fee: Pounds, lines: List<Line> }

pub fn Difference.total(self) -> Pounds { @booking_fee + @lines.sum(Line.amount) }

// Itemizes the change from some stays to others. Each list is in order of date.
pub fn difference(before: [Stay], after: [Stay]) -> Difference {
  claim result.total() == owed(after) - owed(before)

  Difference {
    booking_fee: fees(after) - fees(before),
    lines: itemize(all_nights(before), all_nights(after)),
  }
}

spec fn owed(stays: [Stay]) -> Pounds {
  stays.sum(stay => (stay.booking_fee else 0) + stay.nights.sum(cost))
}

fn fees(stays: [Stay]) -> Pounds { stays.sum(stay => stay.booking_fee else 0) }

fn all_nights(stays: [Stay]) -> List<Night> {
  claim result.sum(cost) == stays.sum(stay => stay.nights.sum(cost))

  var nights = List<Night>()
  for stay in stays { nights.extend(stay.nights) }

  nights
}

// Walks along both lists, and compares the nights that have the same date.
fn itemize(before: [Night], after: [Night]) -> List<Line> {
  claim result.sum(Line.amount) == after.sum(cost) - before.sum(cost)

  var lines = List<Line>(), i = 0, j = 0
  while i < before.size or j < after.size {
    invariant lines.sum(Line.amount) == after[..j].sum(cost) - before[..i].sum(cost)

    if j == after.size or (i < before.size and before[i].date < after[j].date) {
      lines.append(refund(before[i]))
      i += 1
    } else if i < before.size and is_kept(before[i], after[j]) {
      lines.append(adjustment(before[i], after[j]))
      i += 1
      j += 1
    } else {
      lines.append(charge(after[j]))
      j += 1
    }
  }

  lines
}

fn is_kept(before: Night, after: Night) -> Bool {
  before.date == after.date and before.rates == after.rates
}

fn charge(night: Night) -> List<Line> {
  claim result.sum(Line.amount) == cost(night)

  night_lines(night, item => count_of(night, item))
}

fn refund(night: Night) -> List<Line> {
  claim result.sum(Line.amount) == -cost(night)

  night_lines(night, item => -count_of(night, item))
}

fn adjustment(before: Night, after: Night) -> List<Line> {
  require is_kept(before, after)
  claim result.sum(Line.amount) == cost(after) - cost(before)

  night_lines(after, item => count_of(after, item) - count_of(before, item))
}

// A line at this night's rates for each item whose quantity isn't zero.
fn night_lines(night: Night, quantity: pure fn(Item) -> Quantity) -> List<Line> {
  Item.all
    .map(item => Line {
      date: night.date,
      item,
      quantity: quantity(item),
      rate: rate_of(night, item),
    })
    .filter(line => line.quantity != 0)
}

fn count_of(night: Night, item: Item) -> Count {
  match item {
    :pitch => 1
    :adult => night.party.adults
    :child => night.party.children
    :vehicle => night.party.vehicles
    :dog => night.party.dogs
    :hookup => night.party.hookups
  }
}

fn rate_of(night: Night, item: Item) -> Price {
  match item {
    :pitch => night.rates.pitch
    :adult => night.rates.adult
    :child => night.rates.child
    :vehicle => night.rates.vehicle
    :dog => night.rates.dog
    :hookup => night.rates.hookup
  }
}
