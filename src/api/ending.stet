// The step that ends each booking, change to a stay, closing and reopening: dropping the moves that
// are no longer needed, whoever's they are.
//
// A booking or a change to a stay is saved first, since a new stay needs its id. Closing and
// reopening save their stays last, since a preview has to get the same answer and save nothing.
import server/db { Tx }
import /src/access { Farmer, StayId }
import /src/calendar
import /src/core/closing { Closure }
import /src/core/moves
import /src/core/placement { Site }
import /src/core/rehousing
import /src/core/stay { Stay }
import /src/stay_ids { StayWithId, without_ids }
import /src/storage
import ./replies { Moved, refuse }

// How long such a request may compute for. On the largest site, one change can have every stay
// placed again many times.
pub const time_limit = 20s

// The stays that end up on other pitches than they were saved on, lowest id first, and what the
// farmer is told of them.
pub data Ending { stays: List<StayWithId> = [], moved: List<Moved> = [] }

fn Ending.between(saved: [StayWithId], final: [Stay]) -> Ending {
  var ending = Ending {}
  for at, was in saved {
    if final[at] == was.stay { continue }
    ending.stays.push(StayWithId { id: was.id, stay: final[at] })
    ending.moved.push(Moved.of(was, final[at]))
  }

  ending
}

// Ends a request that has saved its own stays, and saves those that this moves.
pub fn after_saving(farmer: Farmer, edit tx: Tx) -> Ending {
  (saved, site) = load_stays_with_a_move(farmer, edit tx, also: [])
  ending = Ending.between(saved, drop_needless_moves(edit tx, without_ids(saved), site))
  storage.save_nights(farmer, edit tx, ending.stays)
  ending
}

// Ends a request that has yet to save the stays that it has `placed`, or its `new_closure`. This
// saves nothing either, and its answer covers those stays too.
pub fn before_saving(
  farmer: Farmer,
  edit tx: Tx,
  placed: [StayWithId],
  new_closure: Closure?,
) -> Ending {
  (saved, saved_site) = load_stays_with_a_move(farmer, edit tx, also: placed.map(each => each.id))
  stays = without_ids(stay_ids.updated(saved, placed))
  open = rehousing.with_stays_moved(saved_site, without_ids(saved), stays)
  site = if new_closure is some(closure) { closing.with_closure(open, closure) } else { open }
  Ending.between(saved, drop_needless_moves(edit tx, stays, site))
}

// Returns them lowest id first, with the site around them.
fn load_stays_with_a_move(farmer: Farmer, edit tx: Tx, also: [StayId]) -> (List<StayWithId>, Site) {
  today = calendar.today()
  var ids = (storage.stays_with_a_move(farmer, edit tx, today) + also).sorted()
  ids.dedup()
  stays = storage.load_stays(farmer, edit tx, ids)
  site = storage.site_around(farmer, edit tx, stays, today)
  (stays, site)
}

// Stays with no more nights than this between them are placed in a moment. For more, Postgres has
// to be told to wait.
const few_nights = 5_000

fn drop_needless_moves(edit tx: Tx, stays: [Stay], site: Site) -> List<Stay> {
  if stays.sum(stay => stay.nights.size) > few_nights { storage.allow_pause(edit tx, time_limit) }
  moves.drop_needless(stays, site) catch e { fail refuse(e) }
}
