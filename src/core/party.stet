// The people, vehicles, dogs and electric hookups that are on a pitch for a night.
import json { Json }
import ./terms

pub type Count = Int where 0 <= it <= 99
pub type Adults = Int where 1 <= it <= 99

pub data Party {
  adults: Adults,
  children: Count = 0,
  vehicles: Count = 0,
  dogs: Count = 0,
  hookups: Count = 0,
}

pub Party is Json { is_saved = true }

// New numbers for some of a party. What's left out stays as it is.
pub data Counts is Json {
  adults: Adults? = none,
  children: Count? = none,
  vehicles: Count? = none,
  dogs: Count? = none,
  hookups: Count? = none,
}

pub fn Party.updated(self, counts: Counts) -> Party {
  claim result == terms.recounted(self, counts)
  claim if counts == (Counts {}) { result == self }

  Party {
    adults: counts.adults else @adults,
    children: counts.children else @children,
    vehicles: counts.vehicles else @vehicles,
    dogs: counts.dogs else @dogs,
    hookups: counts.hookups else @hookups,
  }
}
