// The routes that close a pitch for some nights, and reopen it. Each loads what it needs, asks the
// core, and saves the answer, all in one transaction.
import error
import json { Json }
import time { Date }
import server/db { Tx }
import server/http { Created }
import server/row_ids
import server/verbs { Verbs }
import /src/access { ClosureId, Farmer, StayId }
import /src/calendar
import /src/core/closing { Closure }
import /src/core/rehousing
import /src/stay_ids { without_ids }
import /src/storage { SavedClosure }
import ./ending { Ending }
import ./inputs
import ./replies { Moved, refuse }

pub fn add_routes(edit router: http.Router<Text>) {
  router.query("GET /closures", list)
  router.with(http.Options { cpu: ending.time_limit }, slow => {
    slow.with_errors(replies.error_with_sentence, group => group.change("POST /closures", close))
    slow.query("POST /closures/preview", preview)
    slow.change("POST /closures/:id/reopen", reopen)
  })
}

// Postgres can't store a NUL. It's refused here, so that a preview refuses it too.
type Reason = Text where it.char_count() <= 200, not it.has(0), "can't have a NUL"

// `pitch` is any number, so that 101 is as unknown as 9.
data NewClosure is Json { pitch: Int, first: Date, last: Date, reason: Reason? }

data StuckNight { date: Date, stay: StayId, guest: Text }
data ClosureOutcome is Json { closure: SavedClosure, moved: List<Moved> }

// A retry gets its first reply though the closure's row is gone, as it always is after reopening.
ClosureOutcome is row_ids.Searchable { skip closure }

// What closing would do. If any night is stuck, nobody is rehoused.
data Proposal { closure: Closure, ended: Ending = Ending {}, stuck: List<StuckNight> = [] }

fn propose(farmer: Farmer, edit tx: Tx, new: NewClosure) -> Proposal {
  pitch =
    error.found(storage.pitches(farmer, edit tx).first_where(each => each.number == new.pitch))
  today = calendar.today()
  closure = Closure(pitch.number, new.first.day_number(), new.last.day_number(), today) catch e {
    fail refuse(e)
  }

  ids = storage.stays_in_the_way(farmer, edit tx, closure)
  stays = storage.load_stays(farmer, edit tx, ids)
  site = storage.site_around(farmer, edit tx, stays, today)
  plan = closing.close(closure, without_ids(stays), site) catch e { fail refuse(e) }
  match plan {
    :rehoused(after) => {
      placed = stay_ids.changed(stays, after)
      Proposal { closure, ended: ending.before_saving(farmer, edit tx, placed, closure) }
    }
    :stuck(nights) => Proposal {
      closure,
      stuck: nights.map(each => StuckNight {
        date: Date.from_day_number(each.night.date),
        stay: stays[each.stay].id,
        guest: stays[each.stay].stay.guest,
      }),
    }
  }
}

fn close(farmer: Farmer, edit tx: Tx, new: NewClosure) -> Created<ClosureOutcome> {
  proposal = propose(farmer, edit tx, new)
  if proposal.stuck.first() is some(night) { fail replies.no_pitch_for(night.guest, night.date) }
  closure = storage.add_closure(farmer, edit tx, proposal.closure, new.reason)
  storage.save_nights(farmer, edit tx, proposal.ended.stays)
  Created(ClosureOutcome { closure, moved: proposal.ended.moved })
}

data Preview is Json { moved: List<Moved>, stuck: List<StuckNight> }

fn preview(farmer: Farmer, edit tx: Tx, new: NewClosure) -> Preview {
  proposal = propose(farmer, edit tx, new)
  Preview { moved: proposal.ended.moved, stuck: proposal.stuck }
}

fn list(farmer: Farmer, edit tx: Tx) -> List<SavedClosure> {
  storage.closures_from(farmer, edit tx, Date.from_day_number(calendar.today()))
}

fn reopen(farmer: Farmer, edit tx: Tx, id: ClosureId, body: http.Body) -> ClosureOutcome {
  inputs.check_is_empty(body)
  closure = storage.delete_closure(farmer, edit tx, id)
  today = calendar.today()
  ids = storage.stays_due_to_move(farmer, edit tx, closure, today)
  before = storage.load_stays(farmer, edit tx, ids)
  site = storage.site_around(farmer, edit tx, before, today)
  after = rehousing.place_in_turn(without_ids(before), site) catch e { fail refuse(e) }
  placed = stay_ids.changed(before, after)
  ended = ending.before_saving(farmer, edit tx, placed, new_closure: none)
  storage.save_nights(farmer, edit tx, ended.stays)
  ClosureOutcome { closure, moved: ended.moved }
}
