// The routes that book and reshape stays. Each loads what it needs, asks the core, and saves the
// answer, all in one transaction.
import error
import json { Json }
import time { Date }
import unicode
import server/db { Tx }
import server/http { Created }
import server/owned
import server/verbs { Verbs }
import /src/access { Farmer, StayId }
import /src/calendar
import /src/core/bill
import /src/core/money { Prices }
import /src/core/party { Counts, Party }
import /src/core/pitch { PitchNumber }
import /src/core/refusal { Refusal }
import /src/core/reshape
import /src/core/stay { Stay }
import /src/core/terms
import /src/core/wishes { Dates, Spell }
import /src/stay_ids { StayWithId, without_ids }
import /src/storage
import ./ending
import ./inputs
import ./replies { Outcome, StayView, refuse }

pub fn add_routes(edit router: http.Router<Text>) {
  router.query("GET /stays", list)
  router.query("GET /stays/:id", show)

  router.with(http.Options { cpu: ending.time_limit }, slow => {
    slow.change("POST /stays", book)
    slow.change("PATCH /stays/:id", amend)
    slow.change("POST /stays/:id/divide", divide)
    slow.change("POST /stays/:id/join", join)
    slow.change("POST /stays/:id/cancel", cancel)
    slow.change("POST /stays/:id/void", void)
  })
}

type GuestName = Text
  where it.char_count() <= 200, not unicode.trim(it).is_empty(), "can't be blank"

data SomeNights { first: Date, last: Date, party: Counts }

fn SomeNights.spell(self) -> Spell {
  Spell { first: @first.day_number(), last: @last.day_number(), counts: @party }
}

data NewStay is Json {
  guest: GuestName,
  arrival: Date,
  departure: Date,
  party: Party,
  some_nights: List<SomeNights> = [],
  pitch: PitchNumber?,
}

fn book(farmer: Farmer, edit tx: Tx, new: NewStay) -> Created<Outcome> {
  dates = Dates(new.arrival.day_number(), new.departure.day_number()) catch e { fail refuse(e) }
  spells = new.some_nights.map(SomeNights.spell)
  booking = reshape.Booking { guest: new.guest, dates, party: new.party, spells, pitch: new.pitch }
  prices = current_prices(farmer, edit tx)
  site = storage.site(farmer, edit tx, dates, calendar.today(), without: [])
  stay = reshape.book(booking, prices, site) catch e { fail refuse(e) }
  saved = storage.add_stay(farmer, edit tx, stay)
  Created(conclude(farmer, edit tx, [], [saved]))
}

data Search is http.Query { guest: Text = "" }

fn list(
  farmer: Farmer,
  edit tx: Tx,
  search: Search,
  paging: owned.Wanted<100>,
) -> db.Page<storage.StaySummary> {
  storage.find_stays(farmer, edit tx, search.guest, paging.page())
}

fn show(farmer: Farmer, edit tx: Tx, id: StayId) -> StayView {
  StayView.of(StayWithId { id, stay: storage.load_stay(farmer, edit tx, id) })
}

// What's left out stays as it is.
data StayChanges is Json {
  guest: GuestName?,
  arrival: Date?,
  departure: Date?,
  party: Counts = Counts {},
  some_nights: List<SomeNights> = [],
}

fn StayChanges.dates_for(self, stay: Stay) -> Dates {
  arrival = stay.arrival() else fail Refusal.cancelled
  departure = stay.departure() else fail Refusal.cancelled
  Dates(@arrival?.day_number() else arrival, @departure?.day_number() else departure)
}

fn amend(farmer: Farmer, edit tx: Tx, id: StayId, asked: StayChanges) -> Outcome {
  before = storage.load_stay(farmer, edit tx, id)
  dates = asked.dates_for(before) catch e { fail refuse(e) }
  spells = asked.some_nights.map(SomeNights.spell)
  amendment = reshape.Amendment { dates, party: asked.party, spells }
  prices = current_prices(farmer, edit tx)
  site = storage.site(farmer, edit tx, dates, calendar.today(), without: [id])
  var after = reshape.amend(before, amendment, prices, site) catch e { fail refuse(e) }

  // `conclude` requires this, and it's much easier to prove before the stay is renamed and saved.
  prove terms.is_reshaping(before.nights, after.nights)
  if asked.guest is some(name) { after.guest = name }
  saved = storage.save_stay(farmer, edit tx, id, after)
  conclude(farmer, edit tx, [before], [saved])
}

// Without `returns`, the second part begins on the day that the first ends.
data Division is Json { leaves: Date, returns: Date? }

fn divide(farmer: Farmer, edit tx: Tx, id: StayId, asked: Division) -> Outcome {
  before = storage.load_stay(farmer, edit tx, id)
  (leaves, returns) = (asked.leaves.day_number(), (asked.returns else asked.leaves).day_number())
  (first, second) = reshape.divide(before, leaves, returns) catch e { fail refuse(e) }
  saved = storage.save_stay(farmer, edit tx, id, first)
  added = storage.add_stay(farmer, edit tx, second)
  conclude(farmer, edit tx, [before], [saved, added])
}

data Joining is Json { stay: StayId }

// The stay in the path takes in the other, whichever comes first.
fn join(farmer: Farmer, edit tx: Tx, id: StayId, other: Joining) -> Outcome {
  ids = [id, other.stay]
  var before = ids.map(each => storage.load_stay(farmer, edit tx, each))
  if before[0].follows(before[1]) { before.reverse() }
  dates = reshape.joined_dates(before[0], before[1]) catch e { fail refuse(e) }
  site = storage.site(farmer, edit tx, dates, calendar.today(), without: ids)
  joined = reshape.join(before[0], before[1], site) catch e { fail refuse(e) }
  storage.delete_stay(farmer, edit tx, other.stay)
  saved = storage.save_stay(farmer, edit tx, id, joined)
  conclude(farmer, edit tx, before, [saved])
}

fn cancel(farmer: Farmer, edit tx: Tx, id: StayId, body: http.Body) -> Outcome {
  inputs.check_is_empty(body)
  before = storage.load_stay(farmer, edit tx, id)
  after = reshape.cancel(before, calendar.today()) catch e { fail refuse(e) }
  saved = storage.save_stay(farmer, edit tx, id, after)
  conclude(farmer, edit tx, [before], [saved])
}

fn void(farmer: Farmer, edit tx: Tx, id: StayId, body: http.Body) -> Outcome {
  inputs.check_is_empty(body)
  before = storage.load_stay(farmer, edit tx, id)
  after = reshape.void(before)
  saved = storage.save_stay(farmer, edit tx, id, after)
  conclude(farmer, edit tx, [before], [saved])
}

// Ends a booking or a change, once it's saved.
fn conclude(farmer: Farmer, edit tx: Tx, before: [Stay], saved: [StayWithId]) -> Outcome {
  proved require terms.is_reshaping(terms.nights_of(before), terms.nights_of(without_ids(saved)))

  difference = bill.difference(before, without_ids(saved))
  ended = ending.after_saving(farmer, edit tx)
  Outcome.of(before, stay_ids.updated(saved, ended.stays), difference, ended.moved)
}

fn current_prices(farmer: Farmer, edit tx: Tx) -> Prices {
  storage.prices(farmer, edit tx)
    else fail error.conflict("Set the prices first.", code: "no_prices")
}
