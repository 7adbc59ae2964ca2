// Books a stay, and reshapes it. Each function returns new stays, and saves nothing.
//
// A function's claims say when it's accepted, and then follow the numbered rules of NOTES.md.
import time { DayNumber }
import ./money { Prices, Rates }
import ./names
import ./party { Counts, Party }
import ./pitch { PitchNumber }
import ./placement { Draft, Site, place }
import ./refusal { Refusal }
import ./stay { Night, Stay }
import ./terms
import ./wishes { Dates, Spell, check_spells, party_on }

// ## Booking

pub data Booking {
  guest: Text,
  dates: Dates,
  party: Party,
  spells: List<Spell> = [],
  pitch: PitchNumber? = none,
}

pub fn book(booking: Booking, prices: Prices, site: Site) -> Stay {
  // It's accepted whenever each night has a pitch, which has to be the one it names, if any.
  claim succeeds
    == (terms.are_within(booking.spells, booking.dates)
      and every date in booking.dates.arrival..booking.dates.departure {
        party = terms.after_spells(booking.party, booking.spells, date)
        match booking.pitch {
          some(chosen) => terms.can_serve(site, [], chosen, date, party)
          none => terms.has_a_pitch_for(site, [], date, party)
        }
      })

  claim if succeeds { terms.has_dates(result, booking.dates) }

  // Rules 2, 3 and 9: each night's pitch is free, big enough and open.
  claim if succeeds { terms.is_well_placed(result, site) }

  // Rule 4: the party moves no more than it must, and not at all if it named its pitch.
  claim if succeeds {
    terms.moves_only_when_it_must([], result, site, may_call_off_move: false)
  }

  claim if succeeds { terms.is_whole_if_it_can_be([], result, site) }
  claim if succeeds and booking.pitch is some(chosen) {
    every night in result.nights { night.pitch == chosen }
  }

  // Rule 5: it pays one fee.
  claim if succeeds { result.booking_fee == prices.booking_fee }

  // Rule 7: what comes for some nights is on those alone, and isn't part of the usual party.
  claim if succeeds {
    every night in result.nights {
      night.party == terms.after_spells(booking.party, booking.spells, night.date)
        and night.usual_party == booking.party
    }
  }

  // Rule 12: every night has the current rates, for a stay of this length.
  claim if succeeds {
    every night in result.nights { terms.are_rates_for(night.rates, prices, result.nights.size) }
  }

  // The harm: a bill changes though no long-stay rate was set.
  claim if succeeds and prices.long_stay is none {
    every night in result.nights { night.rates == prices.rates }
  }

  Booking { guest, dates, party, spells, pitch } = booking
  check_spells(spells, dates)
  rates = prices.rates_for(dates.night_count())
  drafts = List.filled_by(dates.night_count(), i => {
    with_spells(Draft(dates.arrival + i, party, rates), spells)
  })

  prove every date in dates.arrival..dates.departure { drafts[date - dates.arrival].date == date }
  nights = place(site, drafts, pitch)
  if pitch is some(chosen) and nights.any(night => night.pitch != chosen) {
    fail Refusal.chosen_pitch_unavailable
  }

  Stay { guest, booking_fee: prices.booking_fee, nights }
}

fn with_spells(draft: Draft, spells: [Spell]) -> Draft {
  Draft { ..draft, party: party_on(draft.date, draft.party, spells) }
}

// ## Amending

// `party` is for every night that hasn't been slept, and `spells` go on top of that.
pub data Amendment { dates: Dates, party: Counts = Counts {}, spells: List<Spell> = [] }

// Extends, shortens or shifts a stay, and changes its party.
pub fn amend(stay: Stay, asked: Amendment, prices: Prices, site: Site) -> Stay {
  // It's accepted whenever each night has a pitch, unless the stay was cancelled, or there are new
  // counts and no night for them.
  claim succeeds
    == (terms.are_within(asked.spells, asked.dates)
      and (asked.party == (Counts {}) or not terms.are_all_slept(stay, asked.dates, site.today))
      and every date in asked.dates.arrival..asked.dates.departure {
        terms.amended_party(stay, asked, date, site.today) is some(party)
          and terms.has_a_pitch_for(site, stay.nights, date, party)
      })

  claim if succeeds { terms.has_dates(result, asked.dates) }

  // Rule 1: a night that survives keeps its rates, and only a new one takes the current ones.
  claim if succeeds { terms.prices_only_new_nights(stay, result, prices) }

  // The harm: a bill changes though no long-stay rate was set.
  claim if succeeds and prices.long_stay is none {
    every night in result.nights {
      night.rates == (stay.night_on(night.date)?.rates else prices.rates)
    }
  }

  // Rules 2, 3 and 9: each night's pitch is free, big enough and open.
  claim if succeeds { terms.is_well_placed(result, site) }

  // Rule 4: the party changes pitch no more than it must.
  claim if succeeds { terms.keeps_slept_pitches(stay.nights, result, site.today) }
  claim if succeeds { terms.is_whole_if_it_can_be(stay.nights, result, site) }
  claim if succeeds {
    terms.nearest(stay, asked.dates.arrival) is some(own)
      and terms.begins_on_its_own(own.pitch, stay.nights, result, site)
  }

  claim if succeeds {
    may_call_off_move = terms.changes_tonights_party(stay.nights, result, site.today)
    terms.keeps_tonights_pitch(stay.nights, result, site, may_call_off_move)
      and terms.moves_only_when_it_must(stay.nights, result, site, may_call_off_move)
  }

  // Rule 5: it adds no fee.
  claim if succeeds { result.booking_fee == stay.booking_fee }

  // Rule 7: each night has the party that was asked for, and spells never reach its usual party.
  claim if succeeds {
    every night in result.nights {
      night.party == terms.amended_party(stay, asked, night.date, site.today)
        and night.usual_party == terms.amended_usual_party(stay, asked, night.date, site.today)
    }
  }

  // The harm: new counts are accepted, and no night's usual party has them.
  claim if succeeds {
    any night in result.nights {
      night.usual_party == terms.recounted(night.usual_party, asked.party)
    }
  }

  // The harm: a dog that isn't one of the usual party turns up on a night that nobody named. This
  // claim's condition is true of its result too, so it covers any run of amendments.
  claim if succeeds and asked.party.dogs is none and terms.has_no_usual_dog(stay) {
    terms.has_no_usual_dog(result) and terms.has_no_stray_dog(stay, result, asked.spells)
  }

  if stay.nights.is_empty() { fail Refusal.cancelled }
  Amendment { dates, party, spells } = asked
  check_spells(spells, dates)
  current = prices.rates_for(dates.night_count())
  drafts = List.filled_by(dates.night_count(), i => {
    draft = draft_for(stay, dates.arrival + i, current)
    with_spells(if draft.is_slept(site.today) { draft } else { with_counts(draft, party) }, spells)
  })

  prove every date in dates.arrival..dates.departure { drafts[date - dates.arrival].date == date }
  if party != (Counts {}) and drafts.all(draft => draft.is_slept(site.today)) {
    fail Refusal.no_night_for_party
  }

  is_party_changed = stay.night_on(site.today) is some(was)
    and drafts.any(draft => draft.date == site.today and draft.party != was.party)
  own = nearest_night(stay, dates.arrival).pitch
  Stay { ..stay, nights: place(site, drafts, own, may_call_off_move: is_party_changed) }
}

fn with_counts(draft: Draft, counts: Counts) -> Draft {
  Draft {
    ..draft,
    party: draft.party.updated(counts),
    usual_party: draft.usual_party.updated(counts),
  }
}

fn draft_for(stay: Stay, date: DayNumber, current: Rates) -> Draft {
  if stay.night_on(date) is some(night) { return Draft.of(night) }
  Draft(date, nearest_night(stay, date).usual_party, current)
}

fn nearest_night(stay: Stay, date: DayNumber) -> Night {
  require not stay.nights.is_empty()
  claim result == terms.nearest(stay, date)

  stay.nights[(date - stay.nights[0].date).clamp(0, stay.nights.size - 1)]
}

// ## Dividing

// The party leaves on one day, and comes back on that day or a later one.
pub fn divide(stay: Stay, leaves: DayNumber, comes_back: DayNumber) -> (Stay, Stay) {
  claim succeeds
    == (leaves <= comes_back
      and (any night in stay.nights { night.date < leaves })
      and (any night in stay.nights { night.date >= comes_back }))

  // Rules 1, 5 and 7: each part has its nights exactly as they were, and there's no second fee.
  claim if succeeds {
    result.0.nights == stay.nights.filter(night => night.date < leaves)
  }

  claim if succeeds {
    result.1.nights == stay.nights.filter(night => night.date >= comes_back)
  }

  claim if succeeds {
    result.0.booking_fee == stay.booking_fee and result.1.booking_fee is none
  }

  if stay.nights.is_empty() { fail Refusal.cancelled }
  earlier = stay.nights.filter(night => night.date < leaves)
  later = stay.nights.filter(night => night.date >= comes_back)
  if comes_back < leaves or earlier.is_empty() or later.is_empty() {
    fail Refusal.not_in_the_middle
  }

  (Stay { ..stay, nights: earlier }, Stay { ..stay, booking_fee: none, nights: later })
}

// ## Joining

// The dates of two stays together, if the second begins on the day that the first ends.
pub fn joined_dates(first: Stay, second: Stay) -> Dates {
  arrival = first.arrival() else fail Refusal.cancelled
  departure = second.departure() else fail Refusal.cancelled
  if not second.follows(first) { fail Refusal.not_back_to_back }
  Dates(arrival, departure)
}

pub fn join(first: Stay, second: Stay, site: Site) -> Stay {
  spec both = first.nights + second.nights
  spec meet_today = second.nights.first()?.date == site.today

  // One guest's stays in a row are joined whenever each night has a pitch, up to a year of them.
  claim succeeds
    == (names.key(first.guest) == names.key(second.guest)
      and first.nights.last() is some(last)
      and second.nights.first() is some(next)
      and next.date == last.date + 1
      and both.size <= 366
      and every night in both { terms.has_a_pitch_for(site, both, night.date, night.party) })

  // Rules 1 and 7: every night of both is kept, and nothing about it changes but perhaps its pitch.
  claim if succeeds { result.nights.size == first.nights.size + second.nights.size }
  claim if succeeds {
    every i, night in first.nights + second.nights {
      result.nights[i] == Night { ..night, pitch: result.nights[i].pitch }
    }
  }

  // Rules 2, 3 and 9: each night's pitch is free, big enough and open.
  claim if succeeds { terms.is_well_placed(result, site) }

  // Rule 4: the party changes pitch no more than it must.
  claim if succeeds { terms.keeps_slept_pitches(both, result, site.today) }
  claim if succeeds { terms.is_whole_if_it_can_be(both, result, site) }
  claim if succeeds {
    first.nights.first() is some(own) and terms.begins_on_its_own(own.pitch, both, result, site)
  }

  claim if succeeds { terms.keeps_tonights_pitch(both, result, site, meet_today) }
  claim if succeeds {
    terms.moves_only_when_it_must(both, result, site, meet_today)
  }

  // Rule 5: it pays one fee.
  claim if succeeds {
    result.booking_fee == (first.booking_fee else second.booking_fee)
  }

  // A slip in an id mustn't swallow someone else's booking.
  if names.key(first.guest) != names.key(second.guest) { fail Refusal.different_guests }

  _ = joined_dates(first, second)
  drafts = (first.nights + second.nights).map(Draft.of)
  nights =
    place(site, drafts, first.nights[0].pitch, may_call_off_move: second.arrival() == site.today)
  Stay { guest: first.guest, booking_fee: first.booking_fee else second.booking_fee, nights }
}

// ## Cancelling

// Gives up tonight and later. The fee stays, or dividing a stay and cancelling its first part would
// get out of it.
pub fn cancel(stay: Stay, today: DayNumber) -> Stay {
  claim succeeds == (stay.nights.is_empty() or any night in stay.nights { night.date >= today })
  claim if succeeds {
    result.guest == stay.guest and result.booking_fee == stay.booking_fee
  }

  claim if succeeds {
    every night in result.nights { night.date < today and stay.nights.has(night) }
  }

  // Rule 8: no night that has been slept is removed or altered, and so refunded.
  claim if succeeds {
    every night in stay.nights {
      if night.date < today { result.nights.has(night) }
    }
  }

  slept = stay.nights.filter(night => night.date < today)
  if not slept.is_empty() and slept.size == stay.nights.size { fail Refusal.nothing_to_cancel }
  Stay { ..stay, nights: slept }
}

// Gives up every night, even a past one, for a party that never came or a mistaken booking.
pub fn void(stay: Stay) -> Stay {
  claim result.nights.is_empty() and result.booking_fee == stay.booking_fee

  Stay { ..stay, nights: [] }
}
