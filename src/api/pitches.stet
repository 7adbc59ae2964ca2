// The farmer describes the pitches.
import server/db { Tx }
import server/http
import server/verbs { Verbs }
import /src/access { Farmer }
import /src/core/pitch { Pitch, PitchNumber, Room }

pub fn add_routes(edit router: http.Router<Text>) {
  router.change("PUT /pitches/:number", set_pitch)
}

fn set_pitch(farmer: Farmer, edit tx: Tx, number: PitchNumber, room: Room) -> Pitch {
  tx.execute("""
    insert into {access.pitches(farmer)} (number, people, vehicles, dogs, hookups)
    values ({number}, {room.people}, {room.vehicles}, {room.dogs}, {room.hookups})
    on conflict (number) do update set people = excluded.people, vehicles = excluded.vehicles,
      dogs = excluded.dogs, hookups = excluded.hookups
    """)
  Pitch { number, room }
}
