// The bodies that the scenes send. A day is a number in March 2027.
import json

pub fn march(day: Int) -> Text { "2027-03-{day.zero_pad(2)}" }

pub fn room(people: Int = 4, vehicles: Int = 1, dogs: Int = 0, hookups: Int = 0) -> Text {
  json.object()
    .put("people", people)
    .put("vehicles", vehicles)
    .put("dogs", dogs)
    .put("hookups", hookups)
    .finish()
}

pub const plain_room: Text = room()
pub const full_room: Text = room(people: 6, vehicles: 2, dogs: 2, hookups: 1)

// A couple pays 18 a night. `dog` and `long_stay` are JSON, so that a test can send a bad one.
pub fn spring_prices(pitch: Int = 10, dog: Str = "1.50", long_stay: Str? = none) -> Text {
  rates = json.object()
    .put("pitch", pitch)
    .put("adult", 4)
    .put("child", 2)
    .put("vehicle", 1)
    .raw("dog", dog)
    .put("hookup", 3)
  price_list(5, rates.finish(), long_stay)
}

// A couple pays 32 a night.
pub fn summer_prices(long_stay: Str? = none) -> Text {
  price_list(7, `{"pitch":20,"adult":6,"child":3,"vehicle":2,"dog":2.50,"hookup":5}`, long_stay)
}

fn price_list(booking_fee: Int, rates: Str, long_stay: Str?) -> Text {
  var body = json.object().put("booking_fee", booking_fee).raw("rates", rates)
  if long_stay is some(rate) { body = body.raw("long_stay", rate) }
  body.finish()
}

pub fn booking(
  guest: Str,
  arrival: Int,
  departure: Int,
  pitch: Int? = none,
  party: Str = `{"adults":2}`,
) -> Text {
  json.object()
    .put("guest", guest)
    .put("arrival", march(arrival))
    .put("departure", march(departure))
    .raw("party", party)
    .put("pitch", pitch)
    .finish()
}

// An amendment that sets these counts from the first night to the last.
pub fn some_nights(first: Int, last: Int, party: Str) -> Text {
  spell = json.object().put("first", march(first)).put("last", march(last)).raw("party", party)
  json.object().raw_list("some_nights", [spell.finish()]).finish()
}

pub const weekend_dog: Text = some_nights(5, 6, `{"dogs":1}`)

pub fn closure(pitch: Int, first: Int, last: Int, reason: Str? = none) -> Text {
  json.object()
    .put("pitch", pitch)
    .put("first", march(first))
    .put("last", march(last))
    .put("reason", reason)
    .finish()
}
