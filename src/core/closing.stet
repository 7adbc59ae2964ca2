// Closes a pitch for some nights, and rehouses the stays in its way. Nothing here saves.
import time { DayNumber }
import ./pitch { PitchNumber, Spot }
import ./placement { Site }
import ./refusal { Refusal }
import ./rehousing { Displaced }
import ./stay { Stay }
import ./terms
import ./wishes { max_nights }

pub data Closure { pitch: PitchNumber, first: DayNumber, last: DayNumber }
  where 0 <= last - first < max_nights

pub fn Closure.new(
  pitch: PitchNumber,
  first: DayNumber,
  last: DayNumber,
  today: DayNumber,
) -> Closure {
  claim succeeds == (today <= first <= last and last - first + 1 <= 366)
  claim if succeeds {
    result.pitch == pitch and result.first == first and result.last == last
  }

  if first < today { fail Refusal.closure_in_the_past }
  if last < first { fail Refusal.closure_has_no_nights }
  if last - first >= max_nights { fail Refusal.closure_too_long }
  Closure { pitch, first, last }
}

// The stays as they would be, or else the nights that have nowhere to go, by date.
pub type Plan = rehoused(List<Stay>) | stuck(List<Displaced>)

// The stays are placed in the order given, and all of their nights are taken on the site.
pub fn close(closure: Closure, stays: [Stay], site: Site) -> Plan {
  spec is_sound = closure.first >= site.today and terms.are_booked(stays, site)

  // It lists every stuck night and no other, and if there's none, every stay is rehoused.
  claim if is_sound { succeeds }
  claim if is_sound and succeeds and result is :stuck(listed) {
    not listed.is_empty() and every each in listed {
      each.stay < stays.size
        and stays[each.stay].nights.has(each.night)
        and terms.is_stuck(each.night, closure, site)
    }
  }

  claim if succeeds {
    every at, stay in stays {
      every night in stay.nights {
        if terms.is_stuck(night, closure, site) {
          result is :stuck(listed)
            and any each in listed { each.stay == at and each.night == night }
        }
      }
    }
  }

  claim if succeeds and result is :rehoused(after) { terms.are_rehoused(stays, after, site) }

  claim if is_sound and succeeds and result is :rehoused(after) {
    terms.share_no_pitch(stays, after, site)
  }

  // The harm: a party is left on the pitch that's being closed.
  claim if succeeds and result is :rehoused(after) {
    every stay in after {
      every night in stay.nights { not terms.covers(closure, night.pitch, night.date) }
    }
  }

  shut = with_closure(site, closure)
  stuck = rehousing.displaced(stays, shut).filter(each => {
    not shut.pitches.any(pitch => rehousing.can_take(shut, pitch, each.night))
  })

  if not stuck.is_empty() { return :stuck(stuck.sorted_by(each => each.night.date)) }
  :rehoused(rehousing.place_in_turn(stays, shut))
}

pub fn with_closure(site: Site, closure: Closure) -> Site {
  claim identical(result, Site { ..site, closed: result.closed })
  claim every number: PitchNumber {
    every date: DayNumber {
      result.closed.has((number, date))
        == (site.closed.has((number, date)) or terms.covers(closure, number, date))
    }
  }

  var closed = site.closed
  for date in closure.first..closure.last + 1 {
    invariant every spot: Spot {
      closed.has(spot)
        == (site.closed.has(spot) or (spot.0 == closure.pitch and closure.first <= spot.1 < date))
    }

    closed.add((closure.pitch, date))
  }

  Site { ..site, closed }
}
