// These tests run the real server beside an empty database, on a simulated network and clock. The
// clock starts on Monday 2027-03-01.
import keys { FakeKeys }
import server/db { Schema }
import server/scenarios { Reply, TestClient, anonymous, as_user }
import server/test_db

with scenarios

const farmer_token: Str = "the farmer's token for tests"

// The test database accepts any client, so its password is empty.
with Keys, KeyChecks =
  FakeKeys.with_keys([("DATABASE_URL", "".bytes), ("FARMER_TOKEN", farmer_token.bytes)])

fn with_server(scene: fn()) { test_db.run(main, database.Migrations.steps, scene) }

fn farmer() -> TestClient {
  as_user("farmer").with_header("authorization", "Bearer {farmer_token}")
}

// ## Pitches and prices

const plain_room: Str = `{"people":4,"vehicles":1,"dogs":0,"hookups":0}`
const full_room: Str = `{"people":6,"vehicles":2,"dogs":2,"hookups":1}`

test "the farmer describes a pitch, and corrects it" {
  with_server(() => {
    expect anonymous().put("/pitches/1", plain_room).status() == 401
    expect farmer().put("/pitches/1", plain_room).json_at("room") == plain_room
    expect farmer().put("/pitches/1", full_room).json_at("room") == full_room
    expect farmer().put("/pitches/1", full_room.replace("6", "-6")).status() == 400
    expect farmer().put("/pitches/101", full_room).status() == 404
    expect farmer().get("/pitches").body == `[{"number":1,"room":` + full_room + "}]"
  })
}

const spring_prices: Str =
  `{"booking_fee":5,"rates":{"pitch":10,"adult":4,"child":2,"vehicle":1,"dog":1.50,"hookup":3}}`

const summer_prices: Str =
  `{"booking_fee":7,"rates":{"pitch":20,"adult":6,"child":3,"vehicle":2,"dog":2.50,"hookup":5}}`

fn set_prices(body: Str) { expect farmer().put("/prices", body).status() == 200 }

test "a price list replaces the last one, unless it has a bad price" {
  with_server(() => {
    expect farmer().get("/prices").status() == 404
    set_prices(spring_prices)
    set_prices(summer_prices)
    for bad in ["-1", "1.505", "10000.01"] {
      expect farmer().put("/prices", spring_prices.replace("1.50", bad)).status() == 400
    }

    expect farmer().get("/prices").json_at("rates.dog") == "2.50"
  })
}
