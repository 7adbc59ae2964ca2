// The reasons why a booking, a change or a closure is refused.
import time { DayNumber }

pub type Refusal =
  | no_nights
  | too_many_nights
  | nights_outside_stay
  | no_pitch(DayNumber)
  | chosen_pitch_unavailable
  | cancelled
  | not_in_the_middle
  | not_back_to_back
  | different_guests
  | nothing_to_cancel
  | no_night_for_party
  | closure_in_the_past
  | closure_has_no_nights
  | closure_too_long
