// Drops the moves that are no longer needed. Nothing here saves.
import time { DayNumber }
import ./pitch { PitchNumber }
import ./placement { Site }
import ./rehousing
import ./stay { Stay }
import ./terms

// Places again the first stay that has a needless move, until none has one. All of the stays'
// nights are taken on the site.
//
// A stay that gives up a pitch can make an earlier one's move needless, so each search starts from
// the top. That ends, because a stay only ever gets a longer run on one pitch, after runs that are
// as long as they were.
pub fn drop_needless(stays: [Stay], site: Site) -> List<Stay> {
  spec is_sound = terms.are_booked(stays, site)

  claim if is_sound { succeeds }
  claim if is_sound and succeeds { terms.have_no_needless_move(stays, result, site) }
  claim if is_sound and succeeds { terms.share_no_pitch(stays, result, site) }

  // The harm: a party's bill changes, or where it is today.
  claim if is_sound and succeeds {
    terms.are_rehoused(stays, result, site)
      and every i, stay in stays { terms.differs_only_after_today(stay, result[i], site.today) }
  }

  // The harm: parties are shuffled though every move is needed.
  claim if is_sound and succeeds and terms.have_no_needless_move(stays, stays, site) {
    result == stays
  }

  var placed = copy stays, now = site
  while placed.find_where(stay => has_needless_move(stay, now)) is some(at) {
    invariant if is_sound { leaves_others_alone(stays, site, placed, now) }
    invariant if is_sound { terms.are_booked(placed, now) }
    invariant if is_sound { terms.are_rehoused(stays, placed, site) }

    spec was = placed
    spec then = now
    placed[at] = rehousing.rehouse(edit now, placed[at])
    proof if is_sound { one_turn(was, then, placed, now, at) }
  }

  placed
}

// The nights that other stays hold are the same on both sites.
spec fn leaves_others_alone(before: [Stay], site: Site, after: [Stay], now: Site) -> Bool {
  every number: PitchNumber {
    every date: DayNumber {
      terms.is_held_by_others(after, now, number, date)
        == terms.is_held_by_others(before, site, number, date)
    }
  }
}

// The site stays in order when one stay swaps its pitches for some that were free or its own.
proof fn one_turn(before: [Stay], site: Site, after: [Stay], now: Site, at: Size) {
  require terms.are_booked(before, site) and identical(now, Site { ..site, taken: now.taken })
  require at < before.size and after.size == before.size
  require every i in 0..before.size { i == at or after[i] == before[i] }
  require terms.has_swapped_pitches(before[at], after[at], site, now)
  require every night in after[at].nights {
    terms.is_booked(now, night)
      and not terms.is_held_by_others([before[at]], site, night.pitch, night.date)
  }

  claim terms.are_booked(after, now)
  claim leaves_others_alone(before, site, after, now)
}

fn has_needless_move(stay: Stay, site: Site) -> Bool {
  claim result == any i in 1..stay.nights.size {
    (left, night) = (stay.nights[i - 1].pitch, stay.nights[i])
    night.date > site.today
      and night.pitch != left
      and not site.taken.has((left, night.date))
      and not site.closed.has((left, night.date))
      and terms.has_room(site, left, night.party)
  }

  for i in 1..stay.nights.size {
    (left, night) = (stay.nights[i - 1].pitch, stay.nights[i])
    if night.date > site.today
        and night.pitch != left
        and site.is_vacant(left, night.date)
        and site.has_room(left, night.party) {
      return true
    }
  }

  false
}
