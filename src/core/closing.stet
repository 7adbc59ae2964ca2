// Closes a pitch for some nights, and places the stays in its way again. Nothing here saves.
//
// These functions take the stays in the order in which they're to be placed, and a site on which
// all of their nights are taken.
import time { DayNumber }
import ./pitch { Pitch, PitchNumber }
import ./placement { Draft, Site, place }
import ./refusal { Refusal }
import ./stay { Night, Stay }
import ./wishes { max_nights }

pub data Closure { pitch: PitchNumber, first: DayNumber, last: DayNumber }
  where 0 <= last - first < max_nights

pub fn Closure.new(
  pitch: PitchNumber,
  first: DayNumber,
  last: DayNumber,
  today: DayNumber,
) -> Closure {
  if first < today { fail Refusal.closure_in_the_past }
  if last < first { fail Refusal.closure_has_no_nights }
  if last - first >= max_nights { fail Refusal.closure_too_long }
  Closure { pitch, first, last }
}

// A party's night on a pitch that's closed. `stay` is its position among the stays.
pub data Displaced { stay: Size, night: Night }

// The stays as they would be, or else the nights that have nowhere to go, by date.
pub type Plan = rehoused(List<Stay>) | stuck(List<Displaced>)

pub fn close(closure: Closure, stays: [Stay], take site: Site) -> Plan {
  for date in closure.first..=closure.last { site.closed.add((closure.pitch, date)) }
  stuck = displaced(stays, site).filter(each => {
    not site.pitches.any(pitch => can_take(site, pitch, each.night))
  })

  if not stuck.is_empty() { return :stuck(stuck.sorted_by(each => each.night.date)) }
  :rehoused(place_in_turn(stays, site))
}

fn displaced(stays: [Stay], site: Site) -> List<Displaced> {
  var found = List<Displaced>()
  for at, stay in stays {
    for night in stay.nights {
      if site.closed.has((night.pitch, night.date)) { found.push(Displaced { stay: at, night }) }
    }
  }

  found
}

fn can_take(site: Site, pitch: Pitch, night: Night) -> Bool {
  site.is_vacant(pitch.number, night.date) and pitch.room.fits(night.party)
}

// Places each stay again, around the earlier ones as they now are and the later ones as they were.
pub fn place_in_turn(stays: [Stay], take site: Site) -> List<Stay> {
  waiting = displaced(stays, site)
  var placed = List<Stay>()
  for at, stay in stays {
    later = waiting.filter(each => each.stay > at).map(each => each.night)
    placed.push(take_turn(edit site, stay, later))
  }

  placed
}

// Places a stay again, but not on the last pitch that's left for one of the `waiting` nights. The
// stay lets go of its own pitches first, since one that it moves off is left for the others.
fn take_turn(edit site: Site, stay: Stay, waiting: [Night]) -> Stay {
  for night in stay.nights { site.taken.swap_remove((night.pitch, night.date)) }
  reserved = waiting.filter_map(night => (try last_pitch_for(site, night), night.date))
  site.taken.extend(reserved)
  placed = place_again(stay, site)
  for spot in reserved { site.taken.swap_remove(spot) }
  for night in placed.nights { site.taken.add((night.pitch, night.date)) }
  placed
}

// The pitch that can take this night, if only one can.
fn last_pitch_for(site: Site, night: Night) -> PitchNumber? {
  found = try site.pitches.first_where(pitch => can_take(site, pitch, night))?.number
  if site.pitches.any(pitch => pitch.number != found and can_take(site, pitch, night)) {
    return none
  }

  found
}

// Does what an amendment that changes nothing would.
fn place_again(stay: Stay, site: Site) -> Stay {
  Stay { ..stay, nights: place(site, stay.nights.map(Draft.of), stay.nights.first()?.pitch) }
}
