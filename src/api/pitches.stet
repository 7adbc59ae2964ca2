// The farmer describes the pitches.
import error
import server/db { Tx }
import server/http
import server/verbs { Verbs }
import /src/access { Farmer }
import /src/calendar
import /src/core/pitch { Pitch, PitchNumber, Room }
import /src/storage

pub fn add_routes(edit router: http.Router<Text>) {
  router.query("GET /pitches", storage.pitches)
  router.change("PUT /pitches/:number", set_pitch)
}

fn set_pitch(farmer: Farmer, edit tx: Tx, number: PitchNumber, room: Room) -> Pitch {
  parties = storage.parties_to_come(farmer, edit tx, number, calendar.today())
  if not parties.all(party => room.fits(party)) {
    fail error.conflict(
      "A party that's booked on that pitch needs more room.",
      code: "pitch_in_use",
    )
  }

  pitch = Pitch { number, room }
  storage.save_pitch(farmer, edit tx, pitch)
  pitch
}
