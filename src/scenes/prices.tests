// The price list, and the long-stay rate.
import keys { KeyChecks }
import sql
import server/db { Schema }
import server/scenarios { Reply }
import server/test_db
import /src/database
import /src/main
import ./bodies { booking, spring_prices, summer_prices }
import ./farm {
  book, cancel, close, divide, farmer, join, leave_on, nightly, on_the_tenth, server_keys,
  set_prices, skip, total, with_server,
}
import ./reading { items, rows }

with scenarios
with Keys, KeyChecks = server_keys()

const weekly_rate: Str = `{"nights":7,"pitch":9}`

// It's the 10th, and a pitch costs 9 and not 10 in a stay of a week or more.
fn with_weekly_rate(scene: fn()) {
  on_the_tenth(() => {
    set_prices(spring_prices(long_stay: weekly_rate))
    scene()
  })
}

// ## The list

test "a price list replaces the last one, unless it has a bad price" {
  with_server(() => {
    expect farmer().get("/prices").status() == 404
    set_prices(spring_prices())
    set_prices(summer_prices())
    for bad in ["-1", "1.505", "10000.01"] {
      expect farmer().put("/prices", spring_prices(dog: bad)).status() == 400
    }

    expect farmer().get("/prices").json_at("rates.dog") == "2.50"
  })
}

test "a long-stay rate is shown and outlasts a restart, until a list is sent without it" {
  with_server(() => {
    for rate in [`{"nights":2,"pitch":0.00}`, `{"nights":366,"pitch":10000.00}`] {
      reply = farmer().put("/prices", spring_prices(long_stay: rate))
      skip(1m)
      expect reply.json_at("long_stay") == rate and farmer().get("/prices").body == reply.body
    }

    reply = farmer().put("/prices", spring_prices())
    expect reply.status() == 200 and not reply.contains("long_stay")
    expect farmer().get("/prices").body == reply.body
  })
}

test "a list with a bad long-stay rate changes nothing" {
  with_weekly_rate(() => {
    before = farmer().get("/prices")
    expect before.json_at("long_stay") == `{"nights":7,"pitch":9.00}`
    for bad in [
      `{"nights":1,"pitch":9}`,
      `{"nights":367,"pitch":9}`,
      `{"nights":7.5,"pitch":9}`,
      `{"nights":7,"pitch":-1}`,
      `{"nights":7,"pitch":9.001}`,
      `{"nights":7,"pitch":10000.01}`,
      `{"nights":7,"pitch":9,"adult":3}`,
      `{"nights":7}`,
      `{"pitch":9}`,
      `{}`,
      "9",
      "null",
    ] {
      status = farmer().put("/prices", summer_prices(long_stay: bad)).status()
      expect (bad, status) == (bad, 400)
    }

    expect farmer().get("/prices").body == before.body
  })
}

test "a database from before long-stay rates keeps its prices" {
  old_list: Sql = "insert into price_list values (true, 5, 10, 4, 2, 1, 1.50, 3)"
  test_db.run(main.main, database.Migrations.steps[..6], inserts: [old_list], () => {
    expect farmer().get("/prices").body
      == `{"booking_fee":5.00,"rates":`
        + `{"pitch":10.00,"adult":4.00,"child":2.00,"vehicle":1.00,"dog":1.50,"hookup":3.00}}`
    set_prices(spring_prices(long_stay: weekly_rate))
  })
}

// ## Long stays

fn pitch_rates(stay: Str) -> List<Text> { rows(farmer().get(stay), "nights", ["rates.pitch"]) }

fn times(count: Size, pounds: Int) -> List<Text> { List.filled(count, "{pounds}.00") }

// The amount on each of a difference's pitch lines.
fn pitch_lines(reply: Reply) -> List<Text> {
  items(reply, "difference.lines")
    .filter(line => reply.text_at("{line}.item") == "pitch")
    .map(line => reply.json_at("{line}.amount"))
}

test "a booking of a week has the long-stay rate on every night, and one of six nights on none" {
  with_weekly_rate(() => {
    jones = farmer().post("/stays", booking("Jones", 12, 19))
    expect jones.json_at("difference.total") == "124.00" and pitch_lines(jones) == times(7, 9)
    expect pitch_rates("/stays/1") == times(7, 9)

    huw = farmer().post("/stays", booking("Huw", 12, 18))
    expect huw.json_at("difference.total") == "113.00" and pitch_lines(huw) == times(6, 10)

    set_prices(spring_prices())
    expect total(book("Mair", 12, 19)) == "131.00" and total("/stays/1") == "124.00"
  })
}

test "a long stay's dog costs the same, and its new nights have the long-stay rate" {
  with_weekly_rate(() => {
    body = `{"guest":"Jones","arrival":"2027-03-12","departure":"2027-03-19","party":{"adults":2},`
      + `"some_nights":[{"first":"2027-03-13","last":"2027-03-13","party":{"dogs":1}}]}`
    booked = farmer().post("/stays", body)
    expect booked.json_at("difference.total") == "125.50"

    reply = leave_on("/stays/1", 21)
    expect reply.json_at("difference.total") == "34.00" and pitch_lines(reply) == times(2, 9)
    expect total("/stays/1") == "159.50"
  })
}

test "a long stay is shortened and shifted at the long-stay rate" {
  with_weekly_rate(() => {
    stay = book("Jones", 12, 22)
    expect total(stay) == "175.00" and leave_on(stay, 20).json_at("difference.total") == "-34.00"

    reply = farmer().patch(stay, `{"arrival":"2027-03-13","departure":"2027-03-21"}`)
    expect reply.json_at("difference.total") == "0.00"
      and reply.int_at("difference.lines.size") == 4
    expect reply.json_at("difference.lines.0")
      == `{"date":"2027-03-12","item":"pitch","quantity":-1,"rate":9.00,"amount":-9.00}`
    expect reply.json_at("difference.lines.2")
      == `{"date":"2027-03-20","item":"pitch","quantity":1,"rate":9.00,"amount":9.00}`
  })
}

test "a guest's separate stays don't add up to a long one" {
  with_weekly_rate(() => {
    stay = book("Jones", 12, 14)
    expect total(stay) == "41.00"
    reply = leave_on(stay, 16)
    expect reply.json_at("difference.total") == "36.00" and pitch_lines(reply) == times(2, 10)
    expect total(book("Jones", 20, 24)) == "77.00"
  })
}

test "a week on two pitches is a long stay" {
  with_weekly_rate(() => {
    _ = (close(1, 15, 18), close(2, 12, 14), close(3, 12, 14))
    stay = book("Jones", 12, 19)
    expect nightly(stay, "pitch") == [1, 1, 1, 2, 2, 2, 2] and total(stay) == "124.00"
  })
}

test "a stay that becomes long, counting its slept nights, has the long-stay rate on new ones alone" {
  with_weekly_rate(() => {
    stay = book("Jones", 8, 12)
    reply = leave_on(stay, 15)
    expect reply.json_at("difference.total") == "51.00" and pitch_lines(reply) == times(3, 9)
    expect pitch_rates(stay) == times(4, 10) + times(3, 9)
  })
}

test "a stay that's no longer long keeps its agreed rates, but its new nights have the usual one" {
  with_weekly_rate(() => {
    stay = book("Jones", 12, 19)
    reply = farmer().patch(stay, `{"arrival":"2027-03-14","departure":"2027-03-20"}`)
    expect pitch_lines(reply) == times(2, -9) + times(1, 10)
    expect pitch_rates(stay) == times(5, 9) + times(1, 10)
  })
}

test "dividing a long stay, cancelling it or joining two short ones changes no night's rate" {
  with_weekly_rate(() => {
    (long, begun, short) = (book("Jones", 12, 19), book("Mair", 8, 15), book("Huw", 12, 16))
    expect divide(long, 15, 15).json_at("difference.lines") == "[]"
    expect pitch_lines(cancel(begun)) == times(5, -9)
    expect join(short, book("Huw", 16, 20)).json_at("difference.lines") == "[]"
    expect [long, begun, short].map(stay => pitch_rates(stay))
      == [times(3, 9), times(2, 9), times(8, 10)]
  })
}
