// Closing a pitch for some nights, and reopening it.
import keys { KeyChecks }
import tasks
import server/scenarios
import ./bodies { booking, closure, full_room, march, spring_prices }
import ./farm {
  book, book_with_dog, cancel, close, closed_on, comings_and_goings, day_list, divide, farmer, join,
  leave_on, moved_for_nothing, nightly, on_the_tenth, preview, reopen, server_keys, set_prices,
  skip, total,
}
import ./reading { ints, moved, refusal, stay_in }

with scenarios
with Keys, KeyChecks = server_keys()

// ## Closing

test "a party that has yet to come goes whole to another pitch, at its agreed price" {
  on_the_tenth(() => {
    stay = book("Jones", 12, 16, pitch: 1)
    set_prices(spring_prices(pitch: 14))
    changes = [12, 13, 14, 15].map(day => `{"date":"` + march(day) + `","from":1,"to":2}`)
    jones = `[{"stay":1,"guest":"Jones","pitch_changes":[` + changes.join(",") + "]}]"

    looked = preview(1, 14, 14)
    expect looked.status() == 200 and looked.body == `{"moved":` + jones + `,"stuck":[]}`
    expect nightly(stay, "pitch") == [1, 1, 1, 1] and farmer().get("/closures").body == "[]"

    reply = close(1, 14, 14)
    expect reply.status() == 201 and reply.json_at("moved") == jones
    expect reply.json_at("closure") == `{"id":1,"pitch":1,"first":"2027-03-14","last":"2027-03-14"}`
    expect nightly(stay, "pitch") == [2, 2, 2, 2] and total(stay) == "77.00"
    expect [13, 14, 15].map(closed_on) == [[], [1], []]

    expect moved(reopen(1)) == [] and nightly(stay, "pitch") == [2, 2, 2, 2] and closed_on(14) == []
  })
}

test "a party that's here moves on the day that its pitch closes, unless it's reopened" {
  on_the_tenth(() => {
    stay = book("Jones", 8, 15, pitch: 1)
    expect moved(close(1, 12, 13)) == [1] and nightly(stay, "pitch") == [1, 1, 1, 1, 2, 2, 2]
    expect comings_and_goings(12) == [0, 1, 0]

    reply = reopen(1)
    changes = [12, 13, 14].map(day => `{"date":"` + march(day) + `","from":2,"to":1}`)
    expect reply.status() == 200
      and reply.body
        == `{"closure":{"id":1,"pitch":1,"first":"2027-03-12","last":"2027-03-13"},`
          + `"moved":[{"stay":1,"guest":"Jones","pitch_changes":[`
          + changes.join(",")
          + "]}]}"
    expect nightly(stay, "pitch") == [1, 1, 1, 1, 1, 1, 1] and comings_and_goings(12) == [0, 0, 0]
    expect reopen(1).status() == 404
  })
}

test "an earlier stay doesn't take the last pitch for a later one" {
  on_the_tenth(() => {
    (_, sian) = (book("Jones", 12, 13, pitch: 2), book_with_dog("Siân", 13, 14, pitch: 2))
    (huw, other) = (book("Huw", 12, 13, pitch: 1), book("Mair", 12, 14, pitch: 3))
    _ = (leave_on("/stays/1", 14), cancel(other))
    expect nightly("/stays/1", "pitch") == [2, 1]

    expect moved(close(2, 12, 13)) == [1, 2]
    expect ["/stays/1", sian, huw].map(stay => nightly(stay, "pitch")) == [[3, 1], [3], [1]]
  })
}

test "a closed pitch serves no booking, amendment or join, even after a restart" {
  on_the_tenth(() => {
    _ = (close(1, 12, 13), close(1, 13, 14))
    skip(1m)
    expect refusal(farmer().post("/stays", booking("Huw", 11, 13, pitch: 1)))
      == "409 chosen_pitch_unavailable"

    stay = book("Jones", 10, 12, pitch: 1)
    expect leave_on(stay, 13).status() == 200 and nightly(stay, "pitch") == [1, 1, 2]
    expect join(stay, book("Jones", 13, 16)).status() == 200
    expect nightly(stay, "pitch") == [1, 1, 2, 2, 2, 2]
    expect [14, 15].map(day => nightly(book("Huw", day, day + 1), "pitch")) == [[3], [1]]
  })
}

// ## Refusals

test "a closure with a stuck night is refused, until that stay is divided" {
  on_the_tenth(() => {
    (stay, _) = (book_with_dog("Jones", 12, 16, pitch: 2), book("Huw", 13, 15, pitch: 3))
    before = farmer().get(stay).body
    expect preview(2, 12, 15).body
      == `{"moved":[],"stuck":[`
        + `{"date":"2027-03-13","stay":1,"guest":"Jones"},`
        + `{"date":"2027-03-14","stay":1,"guest":"Jones"}]}`

    reply = close(2, 12, 15)
    expect refusal(reply) == "409 no_pitch"
    expect reply.text_at("error")
      == "No other suitable pitch is free for Jones on the night of 13/3/2027."
    expect farmer().get(stay).body == before and farmer().get("/closures").body == "[]"

    second = stay_in(divide(stay, 13, 15), 1)
    expect moved(close(2, 12, 15)) == [1, 3]
    expect nightly(stay, "pitch") == [3] and nightly(second, "pitch") == [3]
  })
}

test "a refusal names the earliest stuck night's guest, whatever is in the name" {
  on_the_tenth(() => {
    name: Str = `Siân "{night}" {guest}`
    _ = (book_with_dog("Jones", 13, 14, 2), book_with_dog(name, 12, 13, 2), close(3, 12, 13))
    expect close(2, 12, 13).text_at("error")
      == "No other suitable pitch is free for {name} on the night of 12/3/2027."
  })
}

test "a closure needs a known pitch, from 1 to 366 nights to come, and a short reason" {
  on_the_tenth(() => {
    year: Text = `{"pitch":1,"first":"2027-03-10","last":"2028-03-09"}`
    too_long = `{"pitch":1,"first":"2027-03-10","last":"2028-03-10"}`
    path = each("/closures", "/closures/preview")
    expect refusal(farmer().post(path, closure(1, 9, 11))) == "400 in_the_past"
    expect refusal(farmer().post(path, closure(1, 12, 11))) == "400 no_nights"
    expect refusal(farmer().post(path, too_long)) == "400 too_many_nights"
    for pitch in [9, 0, 101] {
      expect farmer().post(path, closure(pitch, 12, 13)).status() == 404
    }

    for reason in ["ŵ".repeat(201), "a\u{0}b"] {
      expect farmer().post(path, closure(1, 12, 13, reason)).status() == 400
    }

    for body in [year, closure(1, 12, 13, "ŵ".repeat(200))] {
      reply = farmer().post("/closures", body)
      expect reply.status() == 201 and moved(reply) == []
    }
  })
}

test "an unknown pitch is refused before a closure's dates, and the past before their order" {
  on_the_tenth(() => {
    for path in ["/closures", "/closures/preview"] {
      expect farmer().post(path, closure(9, 9, 8)).status() == 404
      expect refusal(farmer().post(path, closure(1, 9, 8))) == "400 in_the_past"
    }
  })
}

// ## Reopening

test "reopening leaves closed the nights that another closure covers" {
  on_the_tenth(() => {
    _ = (close(1, 12, 13), close(1, 13, 14))
    stay = book("Jones", 10, 12, pitch: 1)
    expect leave_on(stay, 13).status() == 200 and nightly(stay, "pitch") == [1, 1, 2]
    expect moved(reopen(1)) == [1] and nightly(stay, "pitch") == [1, 1, 1]
    expect nightly(book("Huw", 13, 14), "pitch") == [2]
  })
}

test "reopening drops a move on the day after the closure's last night" {
  on_the_tenth(() => {
    _ = (book("Huw", 12, 18, pitch: 3), book("Siân", 14, 18, pitch: 2))
    stay = book("Jones", 12, 18, pitch: 1)
    expect total(stay) == "113.00"
    expect moved(close(1, 12, 13)) == [3] and nightly(stay, "pitch") == [2, 2, 1, 1, 1, 1]
    expect comings_and_goings(14) == [1, 1, 0] and total(stay) == "113.00"

    reply = reopen(1)
    changes = [12, 13].map(day => `{"date":"` + march(day) + `","from":2,"to":1}`)
    expect moved(reply) == [3]
    expect reply.json_at("moved.0.pitch_changes") == "[{changes.join(",")}]"
    expect nightly(stay, "pitch") == [1, 1, 1, 1, 1, 1]
    expect comings_and_goings(14) == [1, 0, 0] and total(stay) == "113.00"
  })
}

// Extends a stay that's on pitch 2 on the 12th, so that it moves to 1 on the 13th and to 3 on the
// 14th. Neither move is needless, but if it's placed again it goes straight to 3.
fn extend_with_a_detour(stay: Str) {
  _ = (book("Mair", 13, 15, pitch: 2), book("Dai", 14, 15, pitch: 1))
  other = book("Gwen", 13, 14, pitch: 3)
  _ = (leave_on(stay, 15), cancel(other))
}

test "reopening looks again only at a stay that moves after today, on its dates or the next" {
  on_the_tenth(() => {
    stay = moved_for_nothing()
    extend_with_a_detour(stay)
    expect farmer().put("/pitches/4", full_room).status() == 200
    (first, last, is_placed) =
      each((10, 11, false), (15, 16, false), (10, 12, true), (10, 13, true), (14, 14, true))
    expect moved(close(4, first, last)) == [] and nightly(stay, "pitch") == [1, 2, 2, 2, 1, 3]
    expect reopen(1).status() == 200
    expect nightly(stay, "pitch") == [1, 2, 2, 2, if is_placed { 3 } else { 1 }, 3]
  })
}

test "reopening looks at the day after the closure's last night only if that's after today" {
  on_the_tenth(() => {
    (stay, _) = (book("Jones", 10, 11, pitch: 1), book("Huw", 11, 13, pitch: 1))
    _ = book("Siân", 11, 13, pitch: 3)
    extend_with_a_detour(stay)
    expect moved(close(3, 10, 10)) == [] and nightly(stay, "pitch") == [1, 2, 2, 1, 3]

    (days, expected) = each((0, [1, 2, 2, 3, 3]), (1, [1, 2, 2, 1, 3]))
    skip(24h * days)
    expect reopen(1).status() == 200 and nightly(stay, "pitch") == expected
  })
}

// ## Lists

test "closures are listed by their first night, and on a day's list by pitch" {
  on_the_tenth(() => {
    _ = (close(2, 13, 14), close(3, 12, 13), close(1, 13, 13), close(2, 10, 13))
    expect ints(farmer().get("/closures"), "", "id") == [4, 2, 1, 3]
    expect closed_on(13) == [3, 1, 4, 2]
  })
}

test "a closure that's over is still on its day's list, and still keeps that night empty" {
  on_the_tenth(() => {
    shown = farmer().post("/closures", closure(1, 10, 10, "Flooded")).json_at("closure")
    expect shown == `{"id":1,"pitch":1,"first":"2027-03-10","last":"2027-03-10","reason":"Flooded"}`
    expect farmer().get("/closures").body == "[{shown}]"

    skip(24h)
    expect farmer().get("/closures").body == "[]"
    expect day_list(10).json_at("closed") == "[{shown}]"
    expect nightly(book("Jones", 10, 12), "pitch") == [2, 2]
  })
}

// ## At the same moment

test "a booking that's sent just as its pitch closes is moved or refused" {
  on_the_tenth(() => {
    replies = simulate(only: [], () => tasks.map_index(2, i => {
      if i == 0 { close(1, 13, 13) } else { farmer().post("/stays", booking("Jones", 12, 14, 1)) }
    }))

    if replies[1].status() == 201 {
      stay = replies[1].int_at("stays.0.id")
      expect moved(replies[0]) == [stay] and nightly("/stays/{stay}", "pitch") == [2, 2]
    } else {
      expect moved(replies[0]) == [] and refusal(replies[1]) == "409 chosen_pitch_unavailable"
    }
  })
}

test "when both pitches that take a party's dog are closed at once, only one of them is" {
  on_the_tenth(() => {
    stay = book_with_dog("Jones", 12, 13, pitch: 2)
    statuses = simulate(only: [], () => tasks.map_index(2, i => close(2 + i, 12, 12).status()))
    expect (statuses, nightly(stay, "pitch")) is ([201, 409], [3]) | ([409, 201], [2])
  })
}
