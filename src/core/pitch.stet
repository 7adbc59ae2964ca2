// A pitch, and what it has room for.
import json { Json }
import sql { Row }
import time { DayNumber }
import ./party { Count, Party }
import ./terms

pub type PitchNumber = Int where 1 <= it <= 100

// One pitch on one night.
pub type Spot = (PitchNumber, DayNumber)

pub data Room is Json, Row { people: Count, vehicles: Count, dogs: Count, hookups: Count }
pub data Pitch is Json, Row { number: PitchNumber, room: Room }

pub fn Room.fits(self, party: Party) -> Bool {
  claim result == not terms.is_too_small(self, party)

  party.adults + party.children <= @people
    and party.vehicles <= @vehicles
    and party.dogs <= @dogs
    and party.hookups <= @hookups
}
