// Tests of the whole server.
import keys { KeyChecks }
import tasks
import server/scenarios { anonymous, as_user }
import server/test_db
import ./scenes/bodies { booking, closure, full_room, summer_prices }
import ./scenes/diary { Diary }
import ./scenes/farm {
  book, cancel, close, closed_on, comings_and_goings, divide, farmer, guests_found, join,
  jones_and_huw, leave_on, let_dogs_on, nightly, on_the_tenth, preview, reopen, server_keys, skip,
  todays_moves, total, void, with_farm, with_key,
}
import ./scenes/reading { moved, refusal, stay_in, whom_to_tell }

with scenarios
with Keys, KeyChecks = server_keys()

// ## Closures

test "a closure or a reopening that's sent again gets its first reply" {
  on_the_tenth(() => {
    _ = book("Jones", 8, 15, pitch: 1)
    client = with_key("close")
    expect preview(1, 12, 13, client).status() == 200
    closed = close(1, 12, 13, client)
    expect moved(closed) == [1] and close(1, 12, 13, client).body == closed.body
    expect closed_on(12) == [1]

    reopener = with_key("reopen")
    reopened = reopen(1, reopener)
    expect moved(reopened) == [1] and reopen(1, reopener).body == reopened.body
    expect close(1, 12, 13, client).body == closed.body and closed_on(12) == []
  })
}

test "a booking that's sent again gets its first reply, until a join takes in its stay" {
  on_the_tenth(() => {
    (first, client) = (book("Jones", 12, 14), with_key("k"))
    booked = client.post("/stays", booking("Jones", 14, 16))
    again = client.post("/stays", booking("Jones", 14, 16))
    expect again.status() == 201 and again.body == booked.body
    expect refusal(client.post("/stays", booking("Huw", 14, 16))) == "409 key_reused"

    expect join(first, stay_in(booked)).status() == 200
    expect refusal(client.post("/stays", booking("Jones", 14, 16))) == "409 already_done"
    expect guests_found("") == ["Jones"]
  })
}

// ## Requests that take no body

test "cancelling, voiding and reopening refuse a body that says anything, and change nothing" {
  on_the_tenth(() => {
    (stay, _) = (book("Jones", 12, 16), close(3, 12, 13))
    for path in ["{stay}/cancel", "{stay}/void", "/closures/1/reopen"] {
      for body in [`{"from":"2027-03-14"}`, "[]", `{`, `{"from":null}`, `{}{}`, "null", `""`, " "] {
        expect (path, body, farmer().post(path, body).status()) == (path, body, 400)
      }

      expect farmer().post(path, "from=2027-03-14", each(:form, :text)).status() == 400
    }

    expect nightly(stay, "pitch").size == 4 and closed_on(12) == [1]
  })
}

test "cancelling, voiding and reopening accept an empty body or an empty object" {
  on_the_tenth(() => {
    (jones, huw, _) = (book("Jones", 12, 16), book("Huw", 12, 16), close(3, 12, 13))
    (body, kind) = (each("", `{}`, " \{ }\n"), each(scenarios.BodyType.json, :form))
    for path in ["{jones}/cancel", "{huw}/void"] {
      expect farmer().post(path, body, kind).json_at("difference.total") == "-72.00"
    }

    expect farmer().post("/closures/1/reopen", body, kind).status() == 200 and closed_on(12) == []
  })
}

// ## Needless moves

test "a cancellation drops the move that made way for it, and says whom to tell" {
  on_the_tenth(() => {
    (jones, huw) = jones_and_huw()
    reply = cancel(huw)
    expect nightly(jones, "pitch") == [1, 1, 1, 1] and comings_and_goings(12) == [0, 0, 0]
    expect reply.json_at("difference.total") == "-36.00" and total(jones) == "77.00"
    expect reply.json_at("moved")
      == `[{"stay":1,"guest":"Jones","pitch_changes":[`
        + `{"date":"2027-03-12","from":2,"to":1},{"date":"2027-03-13","from":2,"to":1}]}]`
  })
}

test "a later arrival puts off the move that made way for it" {
  on_the_tenth(() => {
    (jones, huw) = jones_and_huw()
    reply = farmer().patch(huw, `{"arrival":"2027-03-13"}`)
    expect nightly(jones, "pitch") == [1, 1, 1, 2] and reply.json_at("difference.total") == "-18.00"
    expect whom_to_tell(reply) == ["Jones: 2 to 1 on 12"]
  })
}

test "a move that's dropped can make an earlier stay's needless" {
  on_the_tenth(() => {
    (jones, sian) = (book("Jones", 10, 12, pitch: 2), book("Siân", 10, 12, pitch: 1))
    huw = book("Huw", 12, 14, pitch: 1)
    _ = (leave_on(sian, 14), leave_on(jones, 14))
    expect [jones, sian].map(stay => nightly(stay, "pitch")) == [[2, 2, 3, 3], [1, 1, 2, 2]]

    reply = void(huw)
    expect [jones, sian].map(stay => nightly(stay, "pitch")) == [[2, 2, 2, 2], [1, 1, 1, 1]]
    expect whom_to_tell(reply)
      == ["Jones: 3 to 2 on 12, 3 to 2 on 13", "Siân: 2 to 1 on 12, 2 to 1 on 13"]
  })
}

test "reopening drops a move that it makes needless after that stay's turn" {
  on_the_tenth(() => {
    (jones, _) = (book("Jones", 12, 14, pitch: 1), book("Siân", 12, 14, pitch: 2))
    huw = book("Huw", 12, 16, pitch: 3)
    _ = (close(3, 14, 15), leave_on(jones, 16))
    expect [jones, huw].map(stay => nightly(stay, "pitch")) == [[1, 1, 2, 2], [3, 3, 1, 1]]

    reply = reopen(1)
    expect [jones, huw].map(stay => nightly(stay, "pitch")) == [[1, 1, 1, 1], [3, 3, 3, 3]]
    expect whom_to_tell(reply)
      == ["Jones: 2 to 1 on 14, 2 to 1 on 15", "Huw: 1 to 3 on 14, 1 to 3 on 15"]
    expect comings_and_goings(14) == [0, 0, 1]
  })
}

test "closing drops a move that its rehousing makes needless, and its preview says so" {
  on_the_tenth(() => {
    (jones, huw) = jones_and_huw(huw_departs: 16)
    looked = preview(1, 15, 15)
    expect whom_to_tell(looked) == [
      "Jones: 2 to 1 on 12, 2 to 1 on 13",
      "Huw: 1 to 3 on 12, 1 to 3 on 13, 1 to 3 on 14, 1 to 3 on 15",
    ]
    expect [jones, huw].map(stay => nightly(stay, "pitch")) == [[1, 1, 2, 2], [1, 1, 1, 1]]

    expect close(1, 15, 15).json_at("moved") == looked.json_at("moved")
    expect [jones, huw].map(stay => nightly(stay, "pitch")) == [[1, 1, 1, 1], [3, 3, 3, 3]]
  })
}

// Jones is on 1, 1, 2, 2 from the 10th, and has a dog on pitch 2.
fn jones_with_a_dog() -> Text {
  (jones, huw) = (book("Jones", 10, 12, pitch: 1), book("Huw", 12, 14, pitch: 1))
  dog = `"some_nights":[{"first":"2027-03-12","last":"2027-03-13","party":{"dogs":1}}]`
  expect farmer().patch(jones, `{"departure":"2027-03-14",` + dog + "}").status() == 200
  expect whom_to_tell(cancel(huw)) == []
  jones
}

test "a move off an empty pitch stands if that has no room for the party" {
  on_the_tenth(() => { expect nightly(jones_with_a_dog(), "pitch") == [1, 1, 2, 2] })
}

test "a move off an empty pitch stands if it's today" {
  on_the_tenth(() => {
    (jones, huw) = (book("Jones", 9, 10, pitch: 1), book("Huw", 10, 12, pitch: 1))
    expect whom_to_tell(leave_on(jones, 12)) == []
    expect whom_to_tell(cancel(huw)) == []
    expect nightly(jones, "pitch") == [1, 2, 2] and todays_moves() == [(1, 2)]
  })
}

test "a move that more room makes needless waits for the next change that's accepted, to any stay" {
  on_the_tenth(() => {
    (jones, mair) = (jones_with_a_dog(), book("Mair", 20, 22))
    _ = (book("Mair", 22, 23), close(3, 25, 25))
    let_dogs_on(1)
    expect refusal(leave_on(mair, 20)) == "400 no_nights" and moved(preview(3, 26, 26)) == [1]
    expect nightly(jones, "pitch") == [1, 1, 2, 2]

    reply = match each(0..8) {
      0 => farmer().post("/stays", booking("Dai", 25, 26))
      1 => farmer().patch(mair, "\{}")
      2 => divide(mair, 21, 21)
      3 => join(mair, "/stays/4")
      4 => cancel(mair)
      5 => void(mair)
      6 => close(3, 26, 26)
      else => reopen(1)
    }

    expect whom_to_tell(reply) == ["Jones: 2 to 1 on 12, 2 to 1 on 13"]
    expect nightly(jones, "pitch") == [1, 1, 1, 1] and total(jones) == "80.00"
  })
}

test "a reply shows its own stays' final pitches, and doesn't have them in moved" {
  on_the_tenth(() => {
    jones = jones_with_a_dog()
    let_dogs_on(1)
    reply = divide(jones, 11, 11)
    expect nightly("/stays/3", "pitch") == [1, 1, 1] and moved(reply) == []
    expect reply.json_at("stays.1") == farmer().get("/stays/3").body
    expect reply.json_at("pitch_changes")
      == `[{"date":"2027-03-12","from":2,"to":1},{"date":"2027-03-13","from":2,"to":1}]`
  })
}

test "a stay that's extended just as the party in its way cancels has no move" {
  on_the_tenth(() => {
    (jones, huw) = (book("Jones", 10, 12, pitch: 1), book("Huw", 12, 14, pitch: 1))
    replies = simulate(only: [], () => tasks.map_index(2, i => {
      if i == 0 { leave_on(jones, 14) } else { cancel(huw) }
    }))

    told = (replies[0].int_at("stays.0.nights.2.pitch"), moved(replies[1]))
    expect told is (1, []) | (2, [1]) and nightly(jones, "pitch") == [1, 1, 1, 1]
  })
}

// ## A model

test "a fortnight of random changes agrees with a plain diary" {
  set_time_limit(5m)
  with_farm(() => {
    var model = Diary(farmer(), each(1, 2, 3))
    for today in 1..=14 {
      model.today = today
      for _ in 0..25 { model.take_a_call() }
      model.cancel_too_late()
      model.audit()
      skip(24h)
    }

    expect model.seen.keys().sorted() == [
      "book", "cut_short", "divide", "everything", "full", "in_use", "join", "listed_move", "move",
      "nothing_to_cancel", "party", "party_too_late", "redate", "refit", "some_nights",
      "void_slept",
    ]
  })
}

test "random closures among random changes agree with the diary too" {
  set_time_limit(5m)
  on_the_tenth(() => {
    var model = Diary(farmer(), each(1, 2, 3))
    for today in 10..=17 {
      model.today = today
      for _ in 0..25 {
        model.take_a_call()
        for _ in 0..2 { model.close_or_reopen() }
      }

      model.join_any()
      model.audit()
      skip(24h)
    }

    for kind in ["close_moves", "close_moves_several", "join", "redate", "reopen_moves", "stuck"] {
      expect model.seen.has(kind)
    }
  })
}

test "random long-stay rates among random changes agree with the diary too" {
  set_time_limit(5m)
  on_the_tenth(() => {
    var model = Diary(farmer(), each(1, 2, 3))
    for today in 10..=16 {
      model.today = today
      for _ in 0..3 {
        model.change_long_stay()
        for _ in 0..10 { model.take_a_call() }
      }

      model.audit()
      skip(24h)
    }

    for kind in ["long_book", "long_redate", "part_long_redate", "part_long_join"] {
      expect model.seen.has(kind)
    }
  })
}

test "random overstays among random changes agree with the diary too" {
  set_time_limit(5m)
  on_the_tenth(() => {
    var model = Diary(farmer(), each(2, 5, 6, 8))
    for today in 10..=16 {
      model.today = today
      for i in 0..25 {
        model.take_a_call()
        for _ in 0..2 { model.overstay() }
        model.disturb()
        if i % 2 == 0 { model.close_or_reopen() }
      }

      model.audit()
      skip(24h)
    }

    expect model.dropped_after.has("redate") and model.dropped_after.has("strike_out")
  })
}

// ## Strangers and failures

// Every route, with a body that it accepts once stays 1 and 2 are in a row and there's a closure.
fn routes() -> List<(Text, Text, Text)> {
  [
    ("GET", "/pitches", ""),
    ("PUT", "/pitches/1", full_room),
    ("GET", "/prices", ""),
    ("PUT", "/prices", summer_prices()),
    ("GET", "/stays", ""),
    ("POST", "/stays", booking("Huw", 5, 7)),
    ("GET", "/stays/1", ""),
    ("PATCH", "/stays/1", `{"guest":"Huw"}`),
    ("POST", "/stays/1/divide", `{"leaves":"2027-03-06"}`),
    ("POST", "/stays/1/join", `{"stay":2}`),
    ("POST", "/stays/1/cancel", `{}`),
    ("POST", "/stays/1/void", `{}`),
    ("GET", "/closures", ""),
    ("POST", "/closures", closure(1, 5, 5)),
    ("POST", "/closures/preview", closure(1, 5, 5)),
    ("POST", "/closures/1/reopen", `{}`),
    ("GET", "/days/2027-03-05", ""),
  ]
}

test "every route needs the farmer's token" {
  with_farm(() => {
    _ = book("Siân", 5, 7)
    guesser = as_user("guesser").with_header("authorization", "Bearer not the farmer's token")
    for (method, path, _) in routes() {
      for stranger in [anonymous(), guesser] {
        expect stranger.call(method, path, "").status() == 401
      }
    }
  })
}

fn all_that_is_shown() -> List<Text> {
  routes().filter(route => route.0 == "GET").map(route => copy farmer().get(route.1).body)
}

test "no route acts on a body of which it would ignore some or all" {
  with_farm(() => {
    _ = (book("Siân", 5, 7), book("Siân", 7, 8), close(3, 5, 5))
    writes = routes().filter(route => route.0 != "GET")
    (method, path, good) = writes[each(0..writes.size)]
    with_more = if good == `{}` { `{"more":1}` } else { `{"more":1,` + good[1..] }

    before = all_that_is_shown()
    for body in [with_more, "[{good}]", "{good}{good}", copy good[..good.size - 1]] {
      expect (path, body, farmer().call(method, path, body).status()) == (path, body, 400)
    }

    expect all_that_is_shown() == before
    expect farmer().call(method, path, good).status() is 200 | 201
  })
}

// These run many times, with a different failure inside `simulate` each time.
test "whatever fails, a division that's sent again happens once and reports its refund" {
  set_time_limit(5m)
  with_farm(() => {
    (stay, client) = (book("Siân", 5, 8), with_key("k"))
    _ = simulate(() => divide(stay, 6, 7, client))
    expect divide(stay, 6, 7, client).json_at("difference.total") == "-18.00"
    expect farmer().get("/stays").int_at("items.size") == 2
    expect [5, 6, 7, 8].map(comings_and_goings) == [[1, 0, 0], [0, 0, 1], [1, 0, 0], [0, 0, 1]]
  })
}

test "whatever fails, a join loses no night, and gives one fee back" {
  set_time_limit(5m)
  with_farm(() => {
    (first, second) = (book("Siân", 5, 6), book("Siân", 6, 7))
    client = with_key("k")
    _ = simulate(() => join(first, second, client))
    expect test_db.rows("select date from night").size == 2
    expect join(first, second, client).json_at("difference.total") == "-5.00"
    expect total(first) == "41.00"
  })
}

test "whatever fails, a pitch is closed once, and only together with its party's move" {
  set_time_limit(5m)
  with_farm(() => {
    (stay, client) = (book("Siân", 5, 7, pitch: 1), with_key("k"))
    _ = simulate(() => close(1, 6, 6, client))
    expect (closed_on(6).size, nightly(stay, "pitch")) is (0, [1, 1]) | (1, [2, 2])
    expect moved(close(1, 6, 6, client)) == [1] and closed_on(6).size == 1
  })
}

test "whatever fails, a move is dropped only together with its cancellation, and a retry tells of it" {
  set_time_limit(5m)
  with_farm(() => {
    (stay, other) = (book("Siân", 1, 2, pitch: 1), book("Huw", 2, 3, pitch: 1))
    _ = leave_on(stay, 3)
    client = with_key("k")
    _ = simulate(() => cancel(other, client))
    expect (nightly(other, "pitch"), nightly(stay, "pitch")) is ([1], [1, 2]) | ([], [1, 1])
    expect whom_to_tell(cancel(other, client)) == ["Siân: 2 to 1 on 2"]
  })
}
