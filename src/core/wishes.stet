// What a guest can ask for.
import time { DayNumber }
import ./party { Counts, Party }
import ./refusal { Refusal }
import ./terms

pub const max_nights = 366

// The nights from the evening of the arrival to the morning of the departure.
pub data Dates { arrival: DayNumber, departure: DayNumber }
  where 1 <= departure - arrival <= max_nights

pub fn Dates.new(arrival: DayNumber, departure: DayNumber) -> Dates {
  claim succeeds == (1 <= departure - arrival <= 366)
  claim if succeeds { result.arrival == arrival and result.departure == departure }

  if departure <= arrival { fail Refusal.no_nights }
  if departure - arrival > max_nights { fail Refusal.too_many_nights }
  Dates { arrival, departure }
}

pub fn Dates.night_count(self) -> Size { @departure - @arrival }

// Some nights on which the party differs, such as a weekend with a dog.
pub data Spell { first: DayNumber, last: DayNumber, counts: Counts }

pub fn Spell.covers(self, date: DayNumber) -> Bool { @first <= date <= @last }

// A spell that reaches outside the stay is probably a slip, so it's refused and not trimmed.
pub fn check_spells(spells: [Spell], dates: Dates) {
  if not spells.all(spell => dates.arrival <= spell.first <= spell.last < dates.departure) {
    fail Refusal.nights_outside_stay
  }
}

// The party on one night, after the spells that cover it. Where they disagree, the last one wins.
pub fn party_on(date: DayNumber, party: Party, spells: [Spell]) -> Party {
  claim result == terms.after_spells(party, spells, date)
  claim if (every spell in spells { not spell.covers(date) }) { result == party }

  var updated = party
  for spell in spells {
    if spell.covers(date) { updated = updated.updated(spell.counts) }
  }

  updated
}
