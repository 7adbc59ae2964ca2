// Reads the core's values from their tables, and writes them back.
import server/db { Tx }
import ./access { Farmer }
import ./core/money { Prices }
import ./core/pitch { Pitch }

pub fn pitches(farmer: Farmer, edit tx: Tx) -> List<Pitch> {
  tx.all<Pitch>("select * from {access.pitches(farmer)} order by number")
}

pub fn save_pitch(farmer: Farmer, edit tx: Tx, pitch: Pitch) {
  room = pitch.room
  tx.execute("""
    insert into {access.pitches(farmer)} (number, people, vehicles, dogs, hookups)
    values ({pitch.number}, {room.people}, {room.vehicles}, {room.dogs}, {room.hookups})
    on conflict (number) do update set people = excluded.people, vehicles = excluded.vehicles,
      dogs = excluded.dogs, hookups = excluded.hookups
    """)
}

// Returns none until the farmer has set them.
pub fn prices(farmer: Farmer, edit tx: Tx) -> Prices? {
  tx.one<Prices>("select * from {access.price_list(farmer)}")
}

pub fn save_prices(farmer: Farmer, edit tx: Tx, new: Prices) {
  tx.execute("delete from {access.price_list(farmer)}")
  tx.insert(access.price_list(farmer), new)
}
