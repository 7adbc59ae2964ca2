// Places saved stays again, as closing, reopening and dropping a needless move all do. Nothing here
// saves.
//
// The other modules pass the stays in the order in which they're to be placed, and a site on which
// all of their nights are taken.
import ./pitch { Pitch, PitchNumber, Spot }
import ./placement { Draft, Site, place }
import ./stay { Night, Stay }
import ./terms

// ## One stay

// Places a stay again, and swaps its old pitches on the site for its new ones.
internal fn rehouse(edit site: Site, stay: Stay) -> Stay {
  spec was_booked = every night in stay.nights { terms.is_booked(old site, night) }

  claim identical(site, Site { ..old site, taken: site.taken })
  claim if was_booked { succeeds }
  claim if succeeds {
    terms.is_rehoused(stay, result, old site)
      and terms.has_swapped_pitches(stay, result, old site, site)
      and every night in result.nights {
        not terms.is_held_by_others([stay], old site, night.pitch, night.date)
      }
  }

  claim if succeeds and was_booked {
    terms.differs_only_after_today(stay, result, site.today)
      and every night in result.nights { terms.is_booked(site, night) }
  }

  release(edit site.taken, spots(stay))
  placed = place_again(stay, site)
  site.taken.extend(spots(placed))
  placed
}

// Does what an amendment that changes nothing would, on a site that the stay has let go of.
fn place_again(stay: Stay, site: Site) -> Stay {
  claim succeeds == every night in stay.nights {
    any pitch in site.pitches { site.serves(pitch.number, Draft.of(night)) }
  }

  claim if succeeds {
    terms.is_rehoused(stay, result, site) and terms.is_well_placed(result, site)
  }

  claim if succeeds {
    every night in result.nights {
      any pitch in site.pitches { pitch.number == night.pitch }
    }
  }

  claim if succeeds and (every night in stay.nights { site.serves(night.pitch, Draft.of(night)) }) {
    terms.differs_only_after_today(stay, result, site.today)
  }

  Stay { ..stay, nights: place(site, stay.nights.map(Draft.of), stay.nights.first()?.pitch) }
}

// ## Several stays, in turn

// Places each stay again, around the earlier ones as they now are and the later ones as they were.
pub fn place_in_turn(stays: [Stay], site: Site) -> List<Stay> {
  spec are_on_site = terms.are_apart(stays) and every stay in stays { is_on_site(site, stay) }
  spec can_all_be_placed = terms.are_apart(stays)
    and are_displaced_singly(stays, site)
    and every stay in stays {
      every night in stay.nights { has_a_place(site, night) }
    }

  claim if can_all_be_placed { succeeds }
  claim if terms.are_booked(stays, site) { succeeds }
  claim if succeeds { terms.are_rehoused(stays, result, site) }
  claim if succeeds and are_on_site { terms.share_no_pitch(stays, result, site) }

  waiting = displaced(stays, site)
  var placed = List<Stay>(), now = site
  for at, stay in stays {
    invariant identical(now, Site { ..site, taken: now.taken })
    invariant placed.size == at
      and every i in 0..at { terms.is_rehoused(stays[i], placed[i], site) }
    invariant if can_all_be_placed {
      every j in at..stays.size {
        every night in stays[j].nights { has_a_place(now, night) }
      }
    }

    invariant if are_on_site {
      every j in at..stays.size { is_on_site(now, stays[j]) }
    }

    invariant if are_on_site {
      every i in 0..at { is_on_site(now, placed[i]) }
    }

    invariant if are_on_site {
      every i in 0..at {
        every j in at..stays.size { not terms.share_a_pitch(placed[i], stays[j]) }
      }
    }

    invariant if are_on_site { terms.share_no_pitch(stays, placed, site) }
    invariant every spot in site.taken {
      now.taken.has(spot) or any own in stays {
        any night in own.nights { spot == (night.pitch, night.date) }
      }
    }

    later = waiting.filter(each => each.stay > at).map(each => each.night)
    placed.push(take_turn(edit now, stay, later))
  }

  placed
}

// Places a stay again, but not on the last pitch that's left for one of the `waiting` nights. The
// stay lets go of its own pitches first, since one that it moves off is left for the others.
fn take_turn(edit site: Site, stay: Stay, waiting: [Night]) -> Stay {
  claim identical(site, Site { ..old site, taken: site.taken })
  claim if succeeds { terms.is_rehoused(stay, result, old site) }
  claim if (every night in stay.nights { has_a_place(old site, night) })
      and (every other in waiting {
        terms.has_somewhere_to_go(old site, other) and every night in stay.nights {
          night.date != other.date or not (old site).closed.has((night.pitch, night.date))
        }
      }) {
    succeeds
  }

  claim if succeeds { is_on_site(site, result) }
  claim if succeeds {
    every night in result.nights {
      not terms.is_held_by_others([stay], old site, night.pitch, night.date)
    }
  }

  // Other stays keep their pitches, and a night that's waiting still has somewhere to go.
  claim if succeeds {
    every spot in (old site).taken {
      site.taken.has(spot) or any night in stay.nights { spot == (night.pitch, night.date) }
    }
  }

  claim if succeeds {
    every night in waiting {
      if terms.has_somewhere_to_go(old site, night) { terms.has_somewhere_to_go(site, night) }
    }
  }

  release(edit site.taken, spots(stay))
  spec released = site
  prove every night in waiting + stay.nights {
    every pitch in site.pitches {
      if terms.could_go_to(old site, pitch, night) { terms.could_go_to(released, pitch, night) }
    }
  }

  reserved = last_pitches(site, waiting)
  site.taken.extend(reserved)
  placed = place_again(stay, site)
  release(edit site.taken, reserved)
  site.taken.extend(spots(placed))
  prove every night in waiting {
    if terms.has_somewhere_to_go(released, night) { terms.has_somewhere_to_go(site, night) }
  } by {
    one_is_left(released, site, placed, night)
  }

  placed
}

// A party's night on a pitch that's closed. `stay` is its position among the stays.
pub data Displaced { stay: Size, night: Night }

internal fn displaced(stays: [Stay], site: Site) -> List<Displaced> {
  claim every each in result {
    each.stay < stays.size
      and stays[each.stay].nights.has(each.night)
      and site.closed.has((each.night.pitch, each.night.date))
  }

  claim every at, stay in stays {
    every night in stay.nights {
      if site.closed.has((night.pitch, night.date)) {
        any each in result { each.stay == at and each.night == night }
      }
    }
  }

  var found = List<Displaced>()
  for at, stay in stays {
    closed = stay.nights.filter(night => site.closed.has((night.pitch, night.date)))
    found.append(closed.map(night => Displaced { stay: at, night }))
  }

  found
}

fn last_pitches(site: Site, nights: [Night]) -> List<Spot> {
  claim every spot: Spot {
    result.has(spot)
      == any night in nights { night.date == spot.1 and is_last_pitch(site, spot.0, night) }
  }

  nights.filter_map(night => (try last_pitch_for(site, night), night.date))
}

// The pitch that can take this night, if only one can.
fn last_pitch_for(site: Site, night: Night) -> PitchNumber? {
  claim every number: PitchNumber { (result == number) == is_last_pitch(site, number, night) }

  found = try site.pitches.first_where(pitch => can_take(site, pitch, night))?.number
  if site.pitches.any(pitch => pitch.number != found and can_take(site, pitch, night)) {
    return none
  }

  found
}

internal fn can_take(site: Site, pitch: Pitch, night: Night) -> Bool {
  site.is_vacant(pitch.number, night.date) and pitch.room.fits(night.party)
}

// ## The nights that are taken

// The site once these stays have left the pitches that they had `before`.
pub fn with_stays_moved(take site: Site, before: [Stay], after: [Stay]) -> Site {
  release(edit site.taken, before.flat_map(spots))
  site.taken.extend(after.flat_map(spots))
  site
}

fn spots(stay: Stay) -> List<Spot> {
  claim every spot: Spot {
    result.has(spot) == any night in stay.nights { spot == (night.pitch, night.date) }
  }

  stay.nights.map(night => (night.pitch, night.date))
}

// `remove_all` would visit every night that's taken, for each of thousands of stays.
fn release(edit taken: Set<Spot>, gone: [Spot]) {
  claim every spot: Spot {
    taken.has(spot) == ((old taken).has(spot) and not gone.has(spot))
  }

  for spot in gone { taken.swap_remove(spot) }
}

// ## For the proofs

// A night can be placed again if it can stay where it is, or has yet to be slept and can go
// somewhere else.
spec fn has_a_place(site: Site, night: Night) -> Bool {
  terms.is_booked(site, night)
    or (site.closed.has((night.pitch, night.date))
      and night.date >= site.today
      and terms.has_somewhere_to_go(site, night))
}

spec fn is_on_site(site: Site, stay: Stay) -> Bool {
  every night in stay.nights { site.taken.has((night.pitch, night.date)) }
}

// No two of them have to leave a closed pitch on the same night, and so compete for another.
spec fn are_displaced_singly(stays: [Stay], site: Site) -> Bool {
  every j in 0..stays.size {
    every i in 0..j {
      every a in stays[i].nights {
        every b in stays[j].nights {
          a.date != b.date
            or not site.closed.has((a.pitch, a.date))
            or not site.closed.has((b.pitch, b.date))
        }
      }
    }
  }
}

spec fn is_last_pitch(site: Site, number: PitchNumber, night: Night) -> Bool {
  terms.has_somewhere_to_go(site, night) and every pitch in site.pitches {
    if terms.could_go_to(site, pitch, night) { pitch.number == number }
  }
}

// A stay takes only one pitch a night, so unless that was the last, there's still another.
proof fn one_is_left(before: Site, after: Site, stay: Stay, waiting: Night) {
  require identical(after, Site { ..before, taken: after.taken })
  require every spot in after.taken {
    before.taken.has(spot) or any night in stay.nights { spot == (night.pitch, night.date) }
  }

  require every night in stay.nights {
    night.date != waiting.date or not is_last_pitch(before, night.pitch, waiting)
  }

  claim if terms.has_somewhere_to_go(before, waiting) { terms.has_somewhere_to_go(after, waiting) }
}
