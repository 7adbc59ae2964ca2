// Chooses the pitch for each night of a stay.
import time { DayNumber }
import ./money { Rates }
import ./party { Party }
import ./pitch { Pitch, PitchNumber, Spot }
import ./refusal { Refusal }
import ./stay { Night }

// The campsite, as the stay that's being placed sees it.
pub data Site {
  today: DayNumber,
  pitches: List<Pitch>,
  taken: Set<Spot>,  // The nights that other stays hold.
  closed: Set<Spot> = Set(),
}

// A night that's waiting for its pitch.
pub data Draft {
  date: DayNumber,
  booked_on: PitchNumber?,  // This is none for a new night.
  party: Party,
  usual_party: Party,
  rates: Rates,
}

pub fn Draft.new(date: DayNumber, party: Party, rates: Rates) -> Draft {
  Draft { date, booked_on: none, party, usual_party: party, rates }
}

pub fn Draft.of(night: Night) -> Draft {
  Night { date, pitch, party, usual_party, rates } = night
  Draft { date, booked_on: pitch, party, usual_party, rates }
}

pub fn Draft.on(self, pitch: PitchNumber) -> Night {
  Night { date: @date, pitch, party: @party, usual_party: @usual_party, rates: @rates }
}

pub fn Draft.is_slept(self, today: DayNumber) -> Bool { @booked_on is not none and @date < today }

pub fn Site.has_room(self, number: PitchNumber, party: Party) -> Bool {
  @pitches.any(pitch => pitch.number == number and pitch.room.fits(party))
}

pub fn Site.is_vacant(self, number: PitchNumber, date: DayNumber) -> Bool {
  not @taken.has((number, date)) and not @closed.has((number, date))
}

// A pitch serves a night if it's open, free and has room. But a night that has been slept is a
// record of what happened, so it stays where it was, even if that pitch has since been made
// smaller.
pub fn Site.serves(self, number: PitchNumber, draft: Draft) -> Bool {
  if not @is_vacant(number, draft.date) { return false }
  if not draft.is_slept(@today) { return @has_room(number, draft.party) }
  draft.booked_on == number and @pitches.any(pitch => pitch.number == number)
}

// Puts each night on a pitch. `own` is the one that the stay begins on now, if it has one. A party
// keeps the pitch that it has for tonight, unless `may_call_off_move` lets it stay on last night's.
pub fn place(
  site: Site,
  drafts: [Draft],
  own: PitchNumber?,
  may_call_off_move: Bool = false,
) -> List<Night> {
  claim fails == any draft in drafts {
    every pitch in site.pitches { not site.serves(pitch.number, draft) }
  }

  claim if succeeds { result.size == drafts.size }
  claim if succeeds {
    every i in 0..drafts.size {
      result[i] == drafts[i].on(result[i].pitch) and site.serves(result[i].pitch, drafts[i])
    }
  }

  // A stay keeps its own pitch if that can serve it.
  claim if succeeds
      and own is some(number)
      and (every draft in drafts { can_stay_on(site, number, draft, may_call_off_move) }) {
    every night in result { night.pitch == number }
  }

  // Failing that, it still begins there, unless it has yet to come and another takes all of it.
  claim if succeeds
      and own is some(number)
      and drafts.size > 0
      and can_stay_on(site, number, drafts[0], may_call_off_move) {
    result[0].pitch == number
      or (not has_begun(site, drafts) and every night in result { night.pitch == result[0].pitch })
  }

  // A party that has yet to come gets one pitch throughout, if there is one.
  claim if succeeds and can_be_whole(site, drafts) {
    every night in result { night.pitch == result[0].pitch }
  }

  // A party only packs up when it can't stay where it is for its next night.
  claim if succeeds {
    every i in 1..drafts.size {
      if can_stay_on(site, result[i - 1].pitch, drafts[i], may_call_off_move) {
        result[i].pitch == result[i - 1].pitch
      }
    }
  }

  // If it moves today, it goes where it was told to, as long as that can serve tonight.
  claim if succeeds {
    every i in 1..drafts.size {
      if pitch_for_tonight(site, drafts[i]) is some(booked) {
        result[i].pitch == booked or (may_call_off_move and result[i].pitch == result[i - 1].pitch)
      }
    }
  }

  first = first_choice(site, drafts, own)
  var nights = List<Night>(), current = first
  for at, draft in drafts {
    // Each night so far is its draft, on a pitch that serves it.
    invariant every i in 0..at {
      nights[i] == drafts[i].on(nights[i].pitch) and site.serves(nights[i].pitch, drafts[i])
    }

    invariant if at > 0 { current == nights[at - 1].pitch }
    invariant if at == 0 { current == first }
    invariant if at > 0
        and first is some(kept)
        and can_stay_on(site, kept, drafts[0], may_call_off_move) {
      nights[0].pitch == kept
    }

    invariant if at > 0 and can_be_whole(site, drafts) {
      serves_all(site, nights[0].pitch, drafts)
        and every night in nights { night.pitch == nights[0].pitch }
    }

    pitch = if current is some(number) and can_stay_on(site, number, draft, may_call_off_move) {
      number
    } else {
      pitch_for_tonight(site, draft)
        else longest_serving(site, drafts[at..])
        else fail Refusal.no_pitch(draft.date)
    }

    nights.push(draft.on(pitch))
    current = pitch
  }

  nights
}

// The pitch to try first. If a stay's own can't serve all of it and the party has yet to come, one
// that can saves them a move.
fn first_choice(site: Site, drafts: [Draft], own: PitchNumber?) -> PitchNumber? {
  claim if own is some(number) and (every draft in drafts { site.serves(number, draft) }) {
    result == own
  }

  claim result == own
    or (not has_begun(site, drafts) and result is some(other) and serves_all(site, other, drafts))

  claim if result is some(number) and can_be_whole(site, drafts) {
    serves_all(site, number, drafts)
  }

  if has_begun(site, drafts) or serves_all(site, try own, drafts) { return own }
  if longest_serving(site, drafts) is some(best) and serves_all(site, best, drafts) {
    best
  } else {
    own
  }
}

// A party that's due today may have pitched already.
fn has_begun(site: Site, drafts: [Draft]) -> Bool {
  drafts.any(draft => draft.booked_on is not none and draft.date <= site.today)
}

// Likewise, one that's due to move today may have moved already. If this night is tonight, returns
// the pitch that it's booked on, unless that can no longer serve it.
fn pitch_for_tonight(site: Site, draft: Draft) -> PitchNumber? {
  booked = try draft.booked_on
  if draft.date == site.today and site.serves(booked, draft) { booked } else { none }
}

fn can_stay_on(site: Site, number: PitchNumber, draft: Draft, may_call_off_move: Bool) -> Bool {
  is_due_elsewhere = pitch_for_tonight(site, draft) is some(booked) and booked != number
  site.serves(number, draft) and (may_call_off_move or not is_due_elsewhere)
}

fn serves_all(site: Site, number: PitchNumber, drafts: [Draft]) -> Bool {
  drafts.all(draft => site.serves(number, draft))
}

spec fn can_be_whole(site: Site, drafts: [Draft]) -> Bool {
  not has_begun(site, drafts)
    and any pitch in site.pitches { serves_all(site, pitch.number, drafts) }
}

// Of the pitches that can serve the first night, the one that can go on for longest. Ties go to the
// one that has most of those nights already, and then to the plainest, which leaves hookups and
// room for dogs to those who need them.
fn longest_serving(site: Site, drafts: [Draft]) -> PitchNumber? {
  require drafts.size > 0
  claim if result is some(number) { site.serves(number, drafts[0]) }
  claim (result is none) == every pitch in site.pitches { not site.serves(pitch.number, drafts[0]) }
  claim if result is some(number) {
    every pitch in site.pitches {
      reach(site, pitch.number, drafts) <= reach(site, number, drafts)
    }
  }

  candidates = site.pitches.filter(pitch => site.serves(pitch.number, drafts[0]))
  candidates.min_by(pitch => rank(site, pitch, drafts))?.number
}

fn rank(site: Site, pitch: Pitch, drafts: [Draft]) -> List<Int> {
  Pitch { number, room } = pitch
  nights = reach(site, number, drafts)
  held = drafts[..nights].count(draft => draft.booked_on == number)
  [-nights, -held, room.hookups, room.dogs, room.people, room.vehicles, number]
}

// How many of these nights a pitch can serve before the first that it can't.
fn reach(site: Site, number: PitchNumber, drafts: [Draft]) -> Size {
  drafts.find_where(draft => not site.serves(number, draft)) else drafts.size
}
