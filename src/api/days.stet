// The daily list of who arrives, who moves, who leaves and what's closed. It's worked out from the
// nights, so it follows every change.
import json { Json }
import time { Date }
import server/db { Tx }
import server/http
import server/verbs { Verbs }
import /src/access { Farmer, StayId }
import /src/core/party { Party }
import /src/core/pitch { PitchNumber }
import /src/storage { Occupant, SavedClosure }

pub fn add_routes(edit router: http.Router<Text>) { router.query("GET /days/:date", show_day) }

data Arrival { stay: StayId, guest: Text, pitch: PitchNumber, party: Party }
data Move { stay: StayId, guest: Text, from: PitchNumber, to: PitchNumber, party: Party }
data Departure { stay: StayId, guest: Text, pitch: PitchNumber }

data DayList is Json {
  date: Date,
  arrivals: List<Arrival> = [],
  moves: List<Move> = [],
  departures: List<Departure> = [],
  closed: List<SavedClosure>,
}

fn show_day(farmer: Farmer, edit tx: Tx, date: Date) -> DayList {
  occupants = storage.occupants_around(farmer, edit tx, date)
  last_night = occupants.filter(occupant => occupant.date < date)
  tonight = occupants.filter(occupant => occupant.date == date)

  var list = DayList { date, closed: storage.closures_on(farmer, edit tx, date) }
  for Occupant { stay, guest, pitch, party, .. } in tonight {
    match last_night.first_where(earlier => earlier.stay == stay)?.pitch {
      none => list.arrivals.push(Arrival { stay, guest, pitch, party: party.value })
      some(from) => if from != pitch {
        list.moves.push(Move { stay, guest, from, to: pitch, party: party.value })
      }
    }
  }

  for Occupant { stay, guest, pitch, .. } in last_night {
    if tonight.all(later => later.stay != stay) {
      list.departures.push(Departure { stay, guest, pitch })
    }
  }

  list
}
