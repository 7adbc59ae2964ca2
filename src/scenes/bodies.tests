// The bodies that the scenes send. A day is a number in March 2027.
import json

pub fn march(day: Int) -> Text { "2027-03-{day.zero_pad(2)}" }

pub const plain_room: Str = `{"people":4,"vehicles":1,"dogs":0,"hookups":0}`

pub const full_room: Str = `{"people":6,"vehicles":2,"dogs":2,"hookups":1}`

pub const spring_prices: Str =
  `{"booking_fee":5,"rates":{"pitch":10,"adult":4,"child":2,"vehicle":1,"dog":1.50,"hookup":3}}`

pub const summer_prices: Str =
  `{"booking_fee":7,"rates":{"pitch":20,"adult":6,"child":3,"vehicle":2,"dog":2.50,"hookup":5}}`

pub fn with_long_stay(list: Str, long_stay: Str) -> Text {
  list.replace(`"rates"`, `"long_stay":` + long_stay + `,"rates"`)
}

pub fn booking(guest: Str, arrival: Int, departure: Int, pitch: Int? = none) -> Text {
  json.object()
    .put("guest", guest)
    .put("arrival", march(arrival))
    .put("departure", march(departure))
    .object("party", json.object().put("adults", 2))
    .put("pitch", pitch)
    .finish()
}

pub const weekend_dog: Str =
  `{"some_nights":[{"first":"2027-03-05","last":"2027-03-06","party":{"dogs":1}}]}`

pub fn closure(pitch: Int, first: Int, last: Int, reason: Str? = none) -> Text {
  json.object()
    .put("pitch", pitch)
    .put("first", march(first))
    .put("last", march(last))
    .put("reason", reason)
    .finish()
}
