// The step that ends each booking, change to a stay, closing and reopening: dropping the moves that
// are no longer needed, whoever's they are.
import server/db { Tx }
import /src/access { Farmer, StayId }
import /src/calendar
import /src/core/closing { Closure }
import /src/core/moves
import /src/core/rehousing
import /src/stay_ids { StayWithId, with_ids, without_ids }
import /src/storage
import ./replies { Rehoused, refuse }

// How long such a request may compute for. On the largest site, one change can have every stay
// placed again many times.
pub const time_limit = 20s

// Stays with no more nights than this between them are placed in a moment.
const few_nights = 5_000

// Saves nothing, and returns each stay whose pitches would differ from its saved ones, lowest id
// first. `closure` and `rehoused` are what the request has yet to save, as a preview never does.
pub fn drop_needless_moves(
  farmer: Farmer,
  edit tx: Tx,
  rehoused: [StayWithId] = [],
  closure: Closure? = none,
) -> List<Rehoused> {
  today = calendar.today()
  var ids =
    (storage.stays_with_a_move(farmer, edit tx, today) + rehoused.map(each => each.id)).sorted()
  ids.dedup()
  saved = storage.load_stays(farmer, edit tx, ids)
  stays = without_ids(stay_ids.updated(saved, rehoused))

  around = storage.site_around(farmer, edit tx, saved, today)
  shut = if closure is some(new) { closing.with_closure(around, new) } else { around }
  site = rehousing.with_stays_moved(shut, without_ids(saved), stays)
  if stays.sum(stay => stay.nights.size) > few_nights { storage.allow_pause(edit tx, time_limit) }
  after = moves.drop_needless(stays, site) catch e { fail refuse(e) }
  Rehoused.among(saved, with_ids(saved, after))
}

pub fn save(farmer: Farmer, edit tx: Tx, rehoused: [Rehoused]) {
  storage.save_nights(farmer, edit tx, rehoused.map(each => copy each.after))
}
