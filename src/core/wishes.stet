// What a guest can ask for.
import time { DayNumber }
import ./refusal { Refusal }

pub const max_nights = 366

// The nights from the evening of the arrival to the morning of the departure.
pub data Dates { arrival: DayNumber, departure: DayNumber }
  where 1 <= departure - arrival <= max_nights

pub fn Dates.new(arrival: DayNumber, departure: DayNumber) -> Dates {
  if departure <= arrival { fail Refusal.no_nights }
  if departure - arrival > max_nights { fail Refusal.too_many_nights }
  Dates { arrival, departure }
}

pub fn Dates.night_count(self) -> Size { @departure - @arrival }
