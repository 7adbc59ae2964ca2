// The people, vehicles, dogs and electric hookups that are on a pitch for a night.
import json { Json }

pub type Count = Int where 0 <= it <= 99
pub type Adults = Int where 1 <= it <= 99

pub data Party {
  adults: Adults,
  children: Count = 0,
  vehicles: Count = 0,
  dogs: Count = 0,
  hookups: Count = 0,
}

pub Party is Json { is_saved = true }
