// Drops the moves that are no longer needed. Nothing here saves.
import ./closing
import ./placement { Site }
import ./stay { Night, Stay }

// Places again the first stay that has a needless move, until none has one. All of the stays'
// nights are taken on the site.
//
// A stay that gives up a pitch can make an earlier one's move needless, so each search starts from
// the top. That ends, because a stay only ever gets a longer run on one pitch, after runs that are
// as long as they were.
pub fn drop_needless(stays: [Stay], site: Site) -> List<Stay> {
  var placed = copy stays, now = site
  while placed.find_where(stay => has_needless_move(stay, now)) is some(at) {
    placed[at] = closing.take_turn(edit now, placed[at], waiting: [])
  }

  placed
}

fn has_needless_move(stay: Stay, site: Site) -> Bool {
  for i in 1..stay.nights.size {
    (left, night) = (stay.nights[i - 1].pitch, stay.nights[i])
    if night.date > site.today
        and night.pitch != left
        and site.is_vacant(left, night.date)
        and site.has_room(left, night.party) {
      return true
    }
  }

  false
}
