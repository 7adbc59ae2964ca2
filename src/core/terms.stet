// The terms in which the claims state the rules of NOTES.md. They read the code's records, but call
// none of its functions, so that one slip can't change both a rule and its claim. Keep them apart.
import time { DayNumber }
import ./bill { Item, Line }
import ./closing { Closure }
import ./money { Price, Prices, Rates }
import ./party { Counts, Party }
import ./pitch { Pitch, PitchNumber, Room, Spot }
import ./placement { Site }
import ./reshape { Amendment }
import ./stay { Night, Stay }
import ./wishes { Dates, Spell }

// ## Dates

pub spec fn has_dates(stay: Stay, dates: Dates) -> Bool {
  stay.nights.size == dates.departure - dates.arrival
    and every i in 0..stay.nights.size { stay.nights[i].date == dates.arrival + i }
}

pub spec fn are_within(spells: [Spell], dates: Dates) -> Bool {
  every spell in spells {
    spell.first >= dates.arrival and spell.last >= spell.first and spell.last + 1 <= dates.departure
  }
}

pub spec fn night_of(stay: Stay, date: Int) -> Night? {
  stay.nights.first_where(night => night.date == date)
}

// A stay's night on this date. For a date before the stay it's the first, and after it the last.
pub spec fn nearest(stay: Stay, date: Int) -> Night? {
  stay.nights.first_where(night => night.date >= date) else stay.nights.last()
}

// Each night of these dates is one that the stay already has, and is before tonight.
pub spec fn are_all_slept(stay: Stay, dates: Dates, today: Int) -> Bool {
  every date in dates.arrival..dates.departure {
    date < today and any night in stay.nights { night.date == date }
  }
}

// ## Parties

pub spec fn recounted(party: Party, counts: Counts) -> Party {
  Party {
    adults: counts.adults else party.adults,
    children: counts.children else party.children,
    vehicles: counts.vehicles else party.vehicles,
    dogs: counts.dogs else party.dogs,
    hookups: counts.hookups else party.hookups,
  }
}

// Each count is that of the last spell that gives one for this night, or else the party's own.
pub spec fn after_spells(party: Party, spells: [Spell], date: Int) -> Party {
  claim if (every spell in spells { date < spell.first or date > spell.last }) { result == party }

  last = spells.last() else return party
  earlier = after_spells(party, spells[..spells.size - 1], date)
  if last.first <= date <= last.last { recounted(earlier, last.counts) } else { earlier }
}

// A night that survives starts from its own party, and a new one from the usual party of the
// nearest. New counts apply unless it has been slept, and then the spells that name it. A cancelled
// stay has no party.
pub spec fn amended_party(stay: Stay, asked: Amendment, date: Int, today: Int) -> Party? {
  night = try nearest(stay, date)
  party = if night.date != date {
    recounted(night.usual_party, asked.party)
  } else if date < today {
    night.party
  } else {
    recounted(night.party, asked.party)
  }

  after_spells(party, asked.spells, date)
}

// The same, without any spell, so that none can spread to a night that's added later.
pub spec fn amended_usual_party(stay: Stay, asked: Amendment, date: Int, today: Int) -> Party? {
  night = try nearest(stay, date)
  if night.date == date and date < today { return night.usual_party }
  recounted(night.usual_party, asked.party)
}

pub spec fn has_no_usual_dog(stay: Stay) -> Bool {
  every night in stay.nights { night.usual_party.dogs == 0 }
}

// A night that no spell names has the dogs that it had before, or none if it's new.
pub spec fn has_no_stray_dog(before: Stay, after: Stay, spells: [Spell]) -> Bool {
  every night in after.nights {
    if (every spell in spells { night.date < spell.first or night.date > spell.last }) {
      night.party.dogs == (night_of(before, night.date)?.party.dogs else 0)
    }
  }
}

// ## Pitches

pub spec fn is_too_small(room: Room, party: Party) -> Bool {
  party.adults + party.children > room.people
    or party.vehicles > room.vehicles
    or party.dogs > room.dogs
    or party.hookups > room.hookups
}

pub spec fn has_room(site: Site, number: PitchNumber, party: Party) -> Bool {
  any pitch in site.pitches {
    pitch.number == number and not is_too_small(pitch.room, party)
  }
}

// Whether a party may have this pitch on this date, when its stay had the nights `before`.
pub spec fn can_serve(
  site: Site,
  before: [Night],
  number: PitchNumber,
  date: DayNumber,
  party: Party,
) -> Bool {
  if site.taken.has((number, date)) or site.closed.has((number, date)) { return false }
  if date >= site.today or (every night in before { night.date != date }) {
    return has_room(site, number, party)
  }

  (any night in before { night.date == date and night.pitch == number })
    and any pitch in site.pitches { pitch.number == number }
}

pub spec fn has_a_pitch_for(site: Site, before: [Night], date: DayNumber, party: Party) -> Bool {
  any pitch in site.pitches { can_serve(site, before, pitch.number, date, party) }
}

// None of its nights is closed or someone else's, and each that's to come has room for its party.
pub spec fn is_well_placed(stay: Stay, site: Site) -> Bool {
  every night in stay.nights {
    not site.taken.has((night.pitch, night.date))
      and not site.closed.has((night.pitch, night.date))
      and (night.date < site.today or has_room(site, night.pitch, night.party))
  }
}

// ## Changes of pitch

pub spec fn keeps_slept_pitches(before: [Night], after: Stay, today: Int) -> Bool {
  every slept in before {
    every night in after.nights {
      if night.date == slept.date and slept.date < today { night.pitch == slept.pitch }
    }
  }
}

pub spec fn changes_tonights_party(before: [Night], after: Stay, today: Int) -> Bool {
  any night in after.nights {
    any was in before {
      night.date == today and was.date == today and night.party != was.party
    }
  }
}

// The party packs up only when last night's pitch can't serve the next, or to go to the pitch that
// it already had for tonight, after a change that can't call that move off.
pub spec fn moves_only_when_it_must(
  before: [Night],
  after: Stay,
  site: Site,
  may_call_off_move: Bool,
) -> Bool {
  nights = after.nights
  every i in 1..nights.size {
    if nights[i].pitch != nights[i - 1].pitch {
      not can_serve(site, before, nights[i - 1].pitch, nights[i].date, nights[i].party)
        or (not may_call_off_move
          and nights[i].date == site.today
          and any was in before { was.date == site.today and was.pitch == nights[i].pitch })
    }
  }
}

// A party may already be on tonight's pitch, whether it arrives today or moves, so it keeps that
// while it can serve tonight. A change that may call the move off can give it last night's instead.
pub spec fn keeps_tonights_pitch(
  before: [Night],
  after: Stay,
  site: Site,
  may_call_off_move: Bool,
) -> Bool {
  every i, night in after.nights {
    every was in before {
      if night.date == site.today
          and was.date == site.today
          and can_serve(site, before, was.pitch, night.date, night.party) {
        night.pitch == was.pitch
          or (may_call_off_move and i > 0 and night.pitch == after.nights[i - 1].pitch)
      }
    }
  }
}

pub spec fn can_serve_all(site: Site, before: [Night], number: PitchNumber, after: Stay) -> Bool {
  every night in after.nights { can_serve(site, before, number, night.date, night.party) }
}

// It keeps a night that's tonight or earlier.
pub spec fn has_begun(before: [Night], after: Stay, today: Int) -> Bool {
  any night in after.nights {
    night.date <= today and any kept in before { kept.date == night.date }
  }
}

// A stay begins on its own pitch if that can serve the first night. The one exception saves a move:
// its own can't serve all of it, the party has yet to come, and another pitch takes all of it.
pub spec fn begins_on_its_own(own: PitchNumber, before: [Night], after: Stay, site: Site) -> Bool {
  first = after.nights.first() else return true
  first.pitch == own
    or not can_serve(site, before, own, first.date, first.party)
    or (not can_serve_all(site, before, own, after)
      and not has_begun(before, after, site.today)
      and every night in after.nights { night.pitch == first.pitch })
}

// A party that has yet to come has no move to make, if any pitch could take all of its stay.
pub spec fn is_whole_if_it_can_be(before: [Night], after: Stay, site: Site) -> Bool {
  has_begun(before, after, site.today)
    or (every pitch in site.pitches { not can_serve_all(site, before, pitch.number, after) })
    or every night in after.nights { night.pitch == after.nights[0].pitch }
}

// ## Closures and rehousing

pub spec fn covers(closure: Closure, number: PitchNumber, date: Int) -> Bool {
  number == closure.pitch and closure.first <= date <= closure.last
}

pub spec fn is_stuck(night: Night, closure: Closure, site: Site) -> Bool {
  covers(closure, night.pitch, night.date) and every pitch in site.pitches {
    pitch.number == closure.pitch or not could_go_to(site, pitch, night)
  }
}

// The pitch is open, free and big enough for this night's party.
pub spec fn could_go_to(site: Site, pitch: Pitch, night: Night) -> Bool {
  not site.closed.has((pitch.number, night.date))
    and not site.taken.has((pitch.number, night.date))
    and not is_too_small(pitch.room, night.party)
}

pub spec fn has_somewhere_to_go(site: Site, night: Night) -> Bool {
  any pitch in site.pitches { could_go_to(site, pitch, night) }
}

// The night is taken, on an open pitch that exists, and that has room unless it has been slept.
pub spec fn is_booked(site: Site, night: Night) -> Bool {
  site.taken.has((night.pitch, night.date))
    and not site.closed.has((night.pitch, night.date))
    and (any pitch in site.pitches { pitch.number == night.pitch })
    and (night.date < site.today or has_room(site, night.pitch, night.party))
}

pub spec fn are_booked(stays: [Stay], site: Site) -> Bool {
  are_apart(stays) and every stay in stays {
    every night in stay.nights { is_booked(site, night) }
  }
}

pub spec fn share_a_pitch(first: Stay, second: Stay) -> Bool {
  any a in first.nights {
    any b in second.nights { a.date == b.date and a.pitch == b.pitch }
  }
}

pub spec fn are_apart(stays: [Stay]) -> Bool {
  every j in 0..stays.size {
    every i in 0..j { not share_a_pitch(stays[i], stays[j]) }
  }
}

pub spec fn is_held_by(stays: [Stay], number: PitchNumber, date: Int) -> Bool {
  any stay in stays {
    any night in stay.nights { night.pitch == number and night.date == date }
  }
}

// The pitch is taken that night, but by none of these stays.
pub spec fn is_held_by_others(
  stays: [Stay],
  site: Site,
  number: PitchNumber,
  date: DayNumber,
) -> Bool {
  site.taken.has((number, date)) and not is_held_by(stays, number, date)
}

// None of the stays, as they are `after`, shares a pitch with another or with anyone else.
pub spec fn share_no_pitch(before: [Stay], after: [Stay], site: Site) -> Bool {
  are_apart(after) and every stay in after {
    every night in stay.nights { not is_held_by_others(before, site, night.pitch, night.date) }
  }
}

// Nothing differs but pitches for tonight and later, and those are open and have room.
pub spec fn is_rehoused(before: Stay, after: Stay, site: Site) -> Bool {
  after.guest == before.guest
    and after.booking_fee == before.booking_fee
    and after.nights.size == before.nights.size
    and every i, night in after.nights {
      night == Night { ..before.nights[i], pitch: night.pitch }
        and not site.closed.has((night.pitch, night.date))
        and if night.date < site.today {
          night.pitch == before.nights[i].pitch
        } else {
          has_room(site, night.pitch, night.party)
        }
    }
}

pub spec fn are_rehoused(before: [Stay], after: [Stay], site: Site) -> Bool {
  after.size == before.size and every i in 0..before.size { is_rehoused(before[i], after[i], site) }
}

// ## Needless moves

// Each pitch that a party leaves after today is taken that night, closed or too small. The site has
// the stays as they were `before`.
pub spec fn have_no_needless_move(before: [Stay], after: [Stay], site: Site) -> Bool {
  every stay in after {
    every i in 1..stay.nights.size {
      (left, night) = (stay.nights[i - 1].pitch, stay.nights[i])
      night.date <= site.today
        or night.pitch == left
        or is_held_by(after, left, night.date)
        or is_held_by_others(before, site, left, night.date)
        or site.closed.has((left, night.date))
        or not has_room(site, left, night.party)
    }
  }
}

// The nights that are taken `now` are as on the site, but with this stay's new ones for its old.
pub spec fn has_swapped_pitches(before: Stay, after: Stay, site: Site, now: Site) -> Bool {
  every spot: Spot {
    now.taken.has(spot)
      == ((any night in after.nights { spot == (night.pitch, night.date) })
        or (site.taken.has(spot)
          and every night in before.nights { spot != (night.pitch, night.date) }))
  }
}

pub spec fn differs_only_after_today(before: Stay, after: Stay, today: Int) -> Bool {
  after.nights.size == before.nights.size and every i, night in after.nights {
    if night.date <= today { night == before.nights[i] }
  }
}

// ## Prices

// The pitch has the long-stay rate just if there is one and the stay is long enough, and all else
// has its usual rate.
pub spec fn are_rates_for(rates: Rates, prices: Prices, night_count: Int) -> Bool {
  Rates { ..rates, pitch: prices.rates.pitch } == prices.rates
    and rates.pitch == match prices.long_stay {
      none => prices.rates.pitch
      some(long) => if night_count < long.nights { prices.rates.pitch } else { long.pitch }
    }
}

// A night that survives keeps its rates, however long the stay becomes. A new one takes the current
// ones, for a stay of the new length.
pub spec fn prices_only_new_nights(before: Stay, after: Stay, prices: Prices) -> Bool {
  every night in after.nights {
    match night_of(before, night.date) {
      some(kept) => night.rates == kept.rates
      none => are_rates_for(night.rates, prices, after.nights.size)
    }
  }
}

// ## Bills

pub spec fn nights_of(stays: [Stay]) -> [Night] { stays.flat_map(stay => stay.nights) }

pub spec fn is_in_order(nights: [Night]) -> Bool {
  every j in 0..nights.size {
    every i in 0..j { nights[i].date < nights[j].date }
  }
}

// Each side has a date at most once, in order, and a night that's on both has the same rates.
pub spec fn is_reshaping(before: [Night], after: [Night]) -> Bool {
  is_in_order(before) and is_in_order(after) and every was in before {
    every now in after {
      if was.date == now.date { was.rates == now.rates }
    }
  }
}

// How many of an item a night has, and what each costs.
pub spec fn count_and_rate(night: Night, item: Item) -> (Int, Price) {
  match item {
    :pitch => (1, night.rates.pitch)
    :adult => (night.party.adults, night.rates.adult)
    :child => (night.party.children, night.rates.child)
    :vehicle => (night.party.vehicles, night.rates.vehicle)
    :dog => (night.party.dogs, night.rates.dog)
    :hookup => (night.party.hookups, night.rates.hookup)
  }
}

pub spec fn booked(nights: [Night], date: Int, item: Item) -> Int {
  nights.sum(night => if night.date == date { count_and_rate(night, item).0 } else { 0 })
}

pub spec fn billed(lines: [Line], date: Int, item: Item) -> Int {
  lines.sum(line => if line.date == date and line.item == item { line.quantity } else { 0 })
}

// A line is the whole of a real change to its item on its date, at that night's rate.
pub spec fn is_true_line(line: Line, before: [Night], after: [Night]) -> Bool {
  line.quantity != 0
    and line.quantity == booked(after, line.date, line.item) - booked(before, line.date, line.item)
    and every night in before + after {
      if night.date == line.date { line.rate == count_and_rate(night, line.item).1 }
    }
}
