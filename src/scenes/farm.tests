// What the scenes share. A scene runs the real server beside an empty database, on a simulated
// network and clock. The clock starts on Monday 2027-03-01, and a day is a number in that March. A
// stay is known by its path, such as "/stays/1".
import json
import keys { FakeKeys }
import server/db { Schema }
import server/scenarios { Reply, TestClient, as_user, kill, start, wait }
import server/test_db
import /src/database
import /src/main
import ./bodies { booking, closure, full_room, march, plain_room, room, spring_prices }
import ./reading { ints, items, moved, stay_in, texts }

const farmer_token: Str = "the farmer's token for tests"

// The test database accepts any client, so its password is empty.
pub fn server_keys() -> FakeKeys {
  FakeKeys.with_keys([("DATABASE_URL", "".bytes), ("FARMER_TOKEN", farmer_token.bytes)])
}

// ## Where a scene begins

pub fn with_server(scene: fn()) { test_db.run(main.main, database.Migrations.steps, scene) }

// Three pitches, of which only the last takes a dog or has a hookup. A couple pays 18 a night.
pub fn with_farm(scene: fn()) {
  with_server(() => {
    for at, body in [plain_room, plain_room, full_room] {
      expect farmer().put("/pitches/{at + 1}", body).status() == 200
    }

    set_prices(spring_prices())
    scene()
  })
}

// It's the 10th, and there are three pitches for four people, of which 2 and 3 take dogs.
pub fn on_the_tenth(scene: fn()) {
  with_farm(() => {
    for pitch in [2, 3] { let_dogs_on(pitch) }
    skip(24h * 9)
    scene()
  })
}

// Time passes quickest while the server is off.
pub fn skip(time: Duration) {
  kill()
  wait(time)
  start([])
}

// ## The farmer's requests

pub fn farmer() -> TestClient {
  as_user("farmer").with_header("authorization", "Bearer {farmer_token}")
}

// The farmer, sending an idempotency key with each request.
pub fn with_key(key: Str) -> TestClient { farmer().with_header("idempotency-key", key) }

pub fn set_prices(body: Str) { expect farmer().put("/prices", body).status() == 200 }

pub fn let_dogs_on(pitch: Int) {
  expect farmer().put("/pitches/{pitch}", room(dogs: 2)).status() == 200
}

// Books a couple for some days in March, and returns the stay's path.
pub fn book(guest: Str, arrival: Int, departure: Int, pitch: Int? = none) -> Text {
  stay_in(farmer().post("/stays", booking(guest, arrival, departure, pitch)))
}

pub fn book_with_dog(guest: Str, arrival: Int, departure: Int, pitch: Int) -> Text {
  body = booking(guest, arrival, departure, pitch, party: `{"adults":2,"dogs":1}`)
  stay_in(farmer().post("/stays", body))
}

pub fn leave_on(stay: Str, departure: Int, client: TestClient = farmer()) -> Reply {
  client.patch(stay, json.object().put("departure", march(departure)).finish())
}

pub fn redate(stay: Str, arrival: Int, departure: Int) -> Reply {
  body = json.object().put("arrival", march(arrival)).put("departure", march(departure)).finish()
  farmer().patch(stay, body)
}

pub fn divide(stay: Str, leaves: Int, returns: Int, client: TestClient = farmer()) -> Reply {
  body = json.object().put("leaves", march(leaves)).put("returns", march(returns)).finish()
  client.post("{stay}/divide", body)
}

pub fn join(stay: Str, other: Str, client: TestClient = farmer()) -> Reply {
  client.post("{stay}/join", `{"stay":` + other.trim_prefix("/stays/") + "}")
}

pub fn cancel(stay: Str, client: TestClient = farmer()) -> Reply {
  client.post("{stay}/cancel", "")
}

pub fn void(stay: Str) -> Reply { farmer().post("{stay}/void", "") }

pub fn close(pitch: Int, first: Int, last: Int, client: TestClient = farmer()) -> Reply {
  client.post("/closures", closure(pitch, first, last))
}

pub fn preview(pitch: Int, first: Int, last: Int, client: TestClient = farmer()) -> Reply {
  client.post("/closures/preview", closure(pitch, first, last))
}

pub fn reopen(id: Int, client: TestClient = farmer()) -> Reply {
  client.post("/closures/{id}/reopen", "")
}

// ## What the server shows

// One number from each of a stay's nights, as they're stored.
pub fn nightly(stay: Str, field: Str) -> List<Int> { ints(farmer().get(stay), "nights", field) }

pub fn total(stay: Str) -> Text { farmer().get(stay).json_at("total") }

pub fn guests_found(typed: Str) -> List<Text> {
  texts(farmer().get("/stays?guest={typed.percent_encode()}"), "items", "guest")
}

pub fn day_list(day: Int) -> Reply { farmer().get("/days/{march(day)}") }

// How many arrivals, moves and departures a day has.
pub fn comings_and_goings(day: Int) -> List<Int> {
  reply = day_list(day)
  ["arrivals", "moves", "departures"].map(list => reply.int_at("{list}.size"))
}

pub fn todays_moves() -> List<(Int, Int)> {
  day = day_list(10)
  items(day, "moves").map(move => (day.int_at("{move}.from"), day.int_at("{move}.to")))
}

// The ids of the closures on a day's list.
pub fn closed_on(day: Int) -> List<Int> { ints(day_list(day), "closed", "id") }

// ## Parties with a move, on the 10th

// Jones is on 1, 1, 2, 2 from the 10th, because Huw has pitch 1 from the 12th.
pub fn jones_and_huw(huw_departs: Int = 14) -> (Text, Text) {
  (jones, huw) = (book("Jones", 10, 12, pitch: 1), book("Huw", 12, huw_departs, pitch: 1))
  expect moved(leave_on(jones, 14)) == [] and nightly(jones, "pitch") == [1, 1, 2, 2]
  (jones, huw)
}

// Jones moved from pitch 1 to pitch 2 this morning, for a booking that has since been cancelled.
pub fn moved_for_nothing() -> Text {
  (stay, other) = (book("Jonse", 9, 10, pitch: 1), book("Huw", 10, 12, pitch: 1))
  expect leave_on(stay, 12).status() == 200 and nightly(stay, "pitch") == [1, 2, 2]
  expect cancel(other).status() == 200
  stay
}
