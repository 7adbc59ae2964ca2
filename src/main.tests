// What holds across the routes: the token, bodies, retries and failures. src/scenes has a file for
// each other subject, and the helpers.
import keys { KeyChecks }
import server/scenarios { anonymous, as_user }
import server/test_db
import ./scenes/bodies { booking, closure, full_room, summer_prices }
import ./scenes/farm {
  book, cancel, close, closed_on, comings_and_goings, divide, farmer, guests_found, join, leave_on,
  nightly, on_the_tenth, preview, reopen, server_keys, total, with_farm, with_key,
}
import ./scenes/reading { moved, refusal, stay_in, whom_to_tell }

with scenarios
with Keys, KeyChecks = server_keys()

// Every route, with a body that it accepts once stays 1 and 2 are in a row and there's a closure.
fn routes() -> List<(Text, Text, Text)> {
  [
    ("GET", "/pitches", ""),
    ("PUT", "/pitches/1", full_room),
    ("GET", "/prices", ""),
    ("PUT", "/prices", summer_prices()),
    ("GET", "/stays", ""),
    ("POST", "/stays", booking("Huw", 5, 7)),
    ("GET", "/stays/1", ""),
    ("PATCH", "/stays/1", `{"guest":"Huw"}`),
    ("POST", "/stays/1/divide", `{"leaves":"2027-03-06"}`),
    ("POST", "/stays/1/join", `{"stay":2}`),
    ("POST", "/stays/1/cancel", `{}`),
    ("POST", "/stays/1/void", `{}`),
    ("GET", "/closures", ""),
    ("POST", "/closures", closure(1, 5, 5)),
    ("POST", "/closures/preview", closure(1, 5, 5)),
    ("POST", "/closures/1/reopen", `{}`),
    ("GET", "/days/2027-03-05", ""),
  ]
}

// ## Strangers

test "every route needs the farmer's token" {
  with_farm(() => {
    _ = book("Siân", 5, 7)
    guesser = as_user("guesser").with_header("authorization", "Bearer not the farmer's token")
    for (method, path, _) in routes() {
      for stranger in [anonymous(), guesser] {
        expect stranger.call(method, path, "").status() == 401
      }
    }
  })
}

// ## Bodies

fn all_that_is_shown() -> List<Text> {
  routes().filter(route => route.0 == "GET").map(route => copy farmer().get(route.1).body)
}

test "no route acts on a body of which it would ignore some or all" {
  with_farm(() => {
    _ = (book("Siân", 5, 7), book("Siân", 7, 8), close(3, 5, 5))
    writes = routes().filter(route => route.0 != "GET")
    (method, path, good) = writes[each(0..writes.size)]
    with_more = if good == `{}` { `{"more":1}` } else { `{"more":1,` + good[1..] }

    before = all_that_is_shown()
    for body in [with_more, "[{good}]", "{good}{good}", copy good[..good.size - 1]] {
      expect (path, body, farmer().call(method, path, body).status()) == (path, body, 400)
    }

    expect all_that_is_shown() == before
    expect farmer().call(method, path, good).status() is 200 | 201
  })
}

test "cancelling, voiding and reopening refuse a body that says anything, and change nothing" {
  on_the_tenth(() => {
    (stay, _) = (book("Jones", 12, 16), close(3, 12, 13))
    for path in ["{stay}/cancel", "{stay}/void", "/closures/1/reopen"] {
      for body in [`{"from":"2027-03-14"}`, "[]", `{`, `{"from":null}`, `{}{}`, "null", `""`, " "] {
        expect (path, body, farmer().post(path, body).status()) == (path, body, 400)
      }

      expect farmer().post(path, "from=2027-03-14", each(:form, :text)).status() == 400
    }

    expect nightly(stay, "pitch").size == 4 and closed_on(12) == [1]
  })
}

test "cancelling, voiding and reopening accept an empty body or an empty object" {
  on_the_tenth(() => {
    (jones, huw, _) = (book("Jones", 12, 16), book("Huw", 12, 16), close(3, 12, 13))
    (body, kind) = (each("", `{}`, " \{ }\n"), each(scenarios.BodyType.json, :form))
    for path in ["{jones}/cancel", "{huw}/void"] {
      expect farmer().post(path, body, kind).json_at("difference.total") == "-72.00"
    }

    expect farmer().post("/closures/1/reopen", body, kind).status() == 200 and closed_on(12) == []
  })
}

// ## Retries

test "a booking that's sent again gets its first reply, until a join takes in its stay" {
  on_the_tenth(() => {
    (first, client) = (book("Jones", 12, 14), with_key("k"))
    booked = client.post("/stays", booking("Jones", 14, 16))
    again = client.post("/stays", booking("Jones", 14, 16))
    expect again.status() == 201 and again.body == booked.body
    expect refusal(client.post("/stays", booking("Huw", 14, 16))) == "409 key_reused"

    expect join(first, stay_in(booked)).status() == 200
    expect refusal(client.post("/stays", booking("Jones", 14, 16))) == "409 already_done"
    expect guests_found("") == ["Jones"]
  })
}

test "a closure or a reopening that's sent again gets its first reply" {
  on_the_tenth(() => {
    _ = book("Jones", 8, 15, pitch: 1)
    client = with_key("close")
    expect preview(1, 12, 13, client).status() == 200
    closed = close(1, 12, 13, client)
    expect moved(closed) == [1] and close(1, 12, 13, client).body == closed.body
    expect closed_on(12) == [1]

    reopener = with_key("reopen")
    reopened = reopen(1, reopener)
    expect moved(reopened) == [1] and reopen(1, reopener).body == reopened.body
    expect close(1, 12, 13, client).body == closed.body and closed_on(12) == []
  })
}

// ## Failures

// These run many times, with a different failure inside `simulate` each time.
test "whatever fails, a division that's sent again happens once and reports its refund" {
  set_time_limit(5m)
  with_farm(() => {
    (stay, client) = (book("Siân", 5, 8), with_key("k"))
    _ = simulate(() => divide(stay, 6, 7, client))
    expect divide(stay, 6, 7, client).json_at("difference.total") == "-18.00"
    expect farmer().get("/stays").int_at("items.size") == 2
    expect [5, 6, 7, 8].map(comings_and_goings) == [[1, 0, 0], [0, 0, 1], [1, 0, 0], [0, 0, 1]]
  })
}

test "whatever fails, a join loses no night, and gives one fee back" {
  set_time_limit(5m)
  with_farm(() => {
    (first, second) = (book("Siân", 5, 6), book("Siân", 6, 7))
    client = with_key("k")
    _ = simulate(() => join(first, second, client))
    expect test_db.rows("select date from night").size == 2
    expect join(first, second, client).json_at("difference.total") == "-5.00"
    expect total(first) == "41.00"
  })
}

test "whatever fails, a pitch is closed once, and only together with its party's move" {
  set_time_limit(5m)
  with_farm(() => {
    (stay, client) = (book("Siân", 5, 7, pitch: 1), with_key("k"))
    _ = simulate(() => close(1, 6, 6, client))
    expect (closed_on(6).size, nightly(stay, "pitch")) is (0, [1, 1]) | (1, [2, 2])
    expect moved(close(1, 6, 6, client)) == [1] and closed_on(6).size == 1
  })
}

test "whatever fails, a move is dropped only together with its cancellation, and a retry tells of it" {
  set_time_limit(5m)
  with_farm(() => {
    (stay, other) = (book("Siân", 1, 2, pitch: 1), book("Huw", 2, 3, pitch: 1))
    _ = leave_on(stay, 3)
    client = with_key("k")
    _ = simulate(() => cancel(other, client))
    expect (nightly(other, "pitch"), nightly(stay, "pitch")) is ([1], [1, 2]) | ([], [1, 1])
    expect whom_to_tell(cancel(other, client)) == ["Siân: 2 to 1 on 2"]
  })
}
