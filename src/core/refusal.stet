// The reasons why a booking or a change is refused.
import time { DayNumber }

pub type Refusal = | no_pitch(DayNumber)
