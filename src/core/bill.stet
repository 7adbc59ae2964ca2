// What stays cost, and the itemized difference that a change makes.
import json { Json }
import time { DayNumber }
import ./money { Pounds, Price }
import ./party { Count }
import ./stay { Night, Stay }
import ./terms

pub type Item = pitch | adult | child | vehicle | dog | hookup
pub Item is Json

type Quantity = Int where -99 <= it <= 99

// A charge for one night, or a refund if the quantity is negative.
pub data Line { date: DayNumber, item: Item, quantity: Quantity, rate: Price }

pub fn Line.amount(self) -> Pounds { @rate * @quantity }

fn cost(night: Night) -> Pounds {
  Night { party, rates, .. } = night
  rates.pitch
    + rates.adult * party.adults
    + rates.child * party.children
    + rates.vehicle * party.vehicles
    + rates.dog * party.dogs
    + rates.hookup * party.hookups
}

pub fn total(stay: Stay) -> Pounds {
  claim result == owed([stay])

  (stay.booking_fee else 0) + stay.nights.sum(cost)
}

pub data Difference { booking_fee: Pounds, lines: List<Line> }

pub fn Difference.total(self) -> Pounds { @booking_fee + @lines.sum(Line.amount) }

// Itemizes the change from some stays to others.
pub fn difference(before: [Stay], after: [Stay]) -> Difference {
  // Every route that changes a stay reports it through here, so each has to prove this.
  proved require terms.is_reshaping(terms.nights_of(before), terms.nights_of(after))
  claim result.total() == owed(after) - owed(before)
  claim result.booking_fee
    == after.sum(stay => stay.booking_fee else 0) - before.sum(stay => stay.booking_fee else 0)

  // Whatever changed is listed, under its own date and item.
  spec was = terms.nights_of(before)
  spec now = terms.nights_of(after)
  claim every date: DayNumber {
    every item: Item {
      terms.billed(result.lines, date, item)
        == terms.booked(now, date, item) - terms.booked(was, date, item)
    }
  }

  // And nothing else is, so an untouched night is never refunded and charged again.
  claim every line in result.lines { terms.is_true_line(line, was, now) }

  Difference {
    booking_fee: fees(after) - fees(before),
    lines: itemize(all_nights(before), all_nights(after)),
  }
}

spec fn owed(stays: [Stay]) -> Pounds {
  stays.sum(stay => (stay.booking_fee else 0) + stay.nights.sum(cost))
}

fn fees(stays: [Stay]) -> Pounds { stays.sum(stay => stay.booking_fee else 0) }

fn all_nights(stays: [Stay]) -> List<Night> {
  claim result.sum(cost) == stays.sum(stay => stay.nights.sum(cost))
  claim result == terms.nights_of(stays)

  var nights = List<Night>()
  for stay in stays { nights.extend(stay.nights) }

  nights
}

// Walks along both lists, and compares the nights that have the same date.
fn itemize(before: [Night], after: [Night]) -> List<Line> {
  claim result.sum(Line.amount) == after.sum(cost) - before.sum(cost)
  claim every date: DayNumber {
    every item: Item {
      terms.billed(result, date, item)
        == terms.booked(after, date, item) - terms.booked(before, date, item)
    }
  }

  claim if terms.is_reshaping(before, after) {
    every line in result { terms.is_true_line(line, before, after) }
  }

  var lines = List<Line>(), i = 0, j = 0
  while i < before.size or j < after.size {
    invariant lines.sum(Line.amount) == after[..j].sum(cost) - before[..i].sum(cost)
    invariant every date: DayNumber {
      every item: Item {
        terms.billed(lines, date, item)
          == terms.booked(after[..j], date, item) - terms.booked(before[..i], date, item)
      }
    }

    invariant if terms.is_reshaping(before, after) and i > 0 and j < after.size {
      before[i - 1].date < after[j].date
    }

    invariant if terms.is_reshaping(before, after) and j > 0 and i < before.size {
      after[j - 1].date < before[i].date
    }

    invariant if terms.is_reshaping(before, after) {
      every line in lines { terms.is_true_line(line, before, after) }
    }

    proof booked_near(before, i)
    proof booked_near(after, j)
    if j == after.size or (i < before.size and before[i].date < after[j].date) {
      lines.append(refund(before[i]))
      i += 1
    } else if i < before.size and is_kept(before[i], after[j]) {
      lines.append(adjustment(before[i], after[j]))
      i += 1
      j += 1
    } else {
      lines.append(charge(after[j]))
      j += 1
    }
  }

  lines
}

fn is_kept(before: Night, after: Night) -> Bool {
  before.date == after.date and before.rates == after.rates
}

fn charge(night: Night) -> List<Line> {
  claim result.sum(Line.amount) == cost(night)
  claim lists(result, night, item => terms.count_and_rate(night, item).0)

  night_lines(night, item => count_of(night, item))
}

fn refund(night: Night) -> List<Line> {
  claim result.sum(Line.amount) == -cost(night)
  claim lists(result, night, item => -terms.count_and_rate(night, item).0)

  night_lines(night, item => -count_of(night, item))
}

fn adjustment(before: Night, after: Night) -> List<Line> {
  require is_kept(before, after)
  claim result.sum(Line.amount) == cost(after) - cost(before)
  claim lists(
    result,
    after,
    item => terms.count_and_rate(after, item).0 - terms.count_and_rate(before, item).0,
  )

  night_lines(after, item => count_of(after, item) - count_of(before, item))
}

// A line at this night's rates for each item whose quantity isn't zero.
fn night_lines(night: Night, quantity: pure fn(Item) -> Quantity) -> List<Line> {
  claim lists(result, night, item => quantity(item))
  claim result.sum(Line.amount) == Item.all.sum(item => rate_of(night, item) * quantity(item))

  Item.all
    .map(item => Line {
      date: night.date,
      item,
      quantity: quantity(item),
      rate: rate_of(night, item),
    })
    .filter(line => line.quantity != 0)
}

fn count_of(night: Night, item: Item) -> Count {
  match item {
    :pitch => 1
    :adult => night.party.adults
    :child => night.party.children
    :vehicle => night.party.vehicles
    :dog => night.party.dogs
    :hookup => night.party.hookups
  }
}

fn rate_of(night: Night, item: Item) -> Price {
  match item {
    :pitch => night.rates.pitch
    :adult => night.rates.adult
    :child => night.rates.child
    :vehicle => night.rates.vehicle
    :dog => night.rates.dog
    :hookup => night.rates.hookup
  }
}

// ## For the proofs

// The lines are all for this night, at its rates, and give just these quantities.
spec fn lists(lines: [Line], night: Night, quantity: fn(Item) -> Int) -> Bool {
  (every line in lines {
    line.date == night.date
      and line.quantity != 0
      and line.quantity == quantity(line.item)
      and line.rate == terms.count_and_rate(night, line.item).1
  })
    and every date: DayNumber {
      every item: Item {
        terms.billed(lines, date, item) == if date == night.date { quantity(item) } else { 0 }
      }
    }
}

// In an ordered list, nothing is booked between one night and the next, and that has only its own.
proof fn booked_near(nights: [Night], at: Int) {
  require 0 <= at <= nights.size
  claim every date: DayNumber {
    every item: Item {
      if terms.is_in_order(nights)
          and (at == 0 or nights[at - 1].date < date)
          and (at == nights.size or date < nights[at].date) {
        terms.booked(nights, date, item) == 0
      }
    }
  }

  claim every item: Item {
    if terms.is_in_order(nights) and at < nights.size {
      terms.booked(nights, nights[at].date, item) == terms.count_and_rate(nights[at], item).0
    }
  }
}
