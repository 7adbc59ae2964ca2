// The routes that book and reshape stays. Each loads what it needs, asks the core, and saves the
// answer, all in one transaction.
import error
import json { Json }
import time { Date }
import unicode
import server/db { Tx }
import server/http { Created }
import server/verbs { Verbs }
import /src/access { Farmer, StayId }
import /src/core/money { Prices }
import /src/core/party { Party }
import /src/core/pitch { PitchNumber }
import /src/core/reshape
import /src/core/wishes { Dates }
import /src/storage
import ./replies { Outcome, StayView, refuse }

pub fn add_routes(edit router: http.Router<Text>) {
  router.change("POST /stays", book)
  router.query("GET /stays/:id", show)
}

type GuestName = Text
  where it.char_count() <= 200, not unicode.trim(it).is_empty(), "can't be blank"

data NewStay is Json {
  guest: GuestName,
  arrival: Date,
  departure: Date,
  party: Party,
  pitch: PitchNumber?,
}

fn book(farmer: Farmer, edit tx: Tx, new: NewStay) -> Created<Outcome> {
  dates = Dates(new.arrival.day_number(), new.departure.day_number()) catch e { fail refuse(e) }
  booking = reshape.Booking { guest: new.guest, dates, party: new.party, pitch: new.pitch }
  prices = current_prices(farmer, edit tx)
  site = storage.site(farmer, edit tx, dates, without: [])
  stay = reshape.book(booking, prices, site) catch e { fail refuse(e) }
  id = storage.add_stay(farmer, edit tx, stay)
  Created(Outcome.of([], [(id, stay)]))
}

fn show(farmer: Farmer, edit tx: Tx, id: StayId) -> StayView {
  StayView.of(id, storage.load_stay(farmer, edit tx, id))
}

fn current_prices(farmer: Farmer, edit tx: Tx) -> Prices {
  storage.prices(farmer, edit tx)
    else fail error.conflict("Set the prices first.", code: "no_prices")
}
