// The date at the campsite, wherever the server is.
import time { DayNumber }
import tzdata

pub fn today() -> DayNumber {
  wales = tzdata.load("Europe/London") else panic("tzdata has Europe/London")
  wales.to_local(Clock.now()).date.day_number()
}
