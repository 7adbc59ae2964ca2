// A party may already be on tonight's pitch, so few changes can take it off that.
import keys { KeyChecks }
import server/scenarios
import ./bodies { some_nights }
import ./farm {
  book, cancel, close, divide, farmer, join, leave_on, moved_for_nothing, nightly, on_the_tenth,
  reopen, server_keys, skip, todays_moves, with_farm,
}
import ./reading { moved, stay_in }

with scenarios
with Keys, KeyChecks = server_keys()

test "a party that moved this morning isn't moved again by an extension, until it has to be" {
  with_farm(() => {
    (stay, _) = (book("Siân", 1, 2, pitch: 1), book("Huw", 2, 9, pitch: 1))
    _ = leave_on(stay, 4)
    skip(24h)
    expect nightly(stay, "pitch") == [1, 2, 2]

    _ = book("Mair", 4, 5, pitch: 2)
    expect leave_on(stay, 5).json_at("pitch_changes") == "[]"
    expect nightly(stay, "pitch") == [1, 2, 2, 3]
  })
}

test "a party that moved this morning stays put, if its new pitch can now take all the rest" {
  with_farm(() => {
    (stay, _) = (book("Sain", 1, 2, pitch: 1), book("Huw", 2, 9, pitch: 1))
    in_the_way = [book("Mair", 3, 5, pitch: 2), book("Dai", 2, 3, pitch: 3)]
    _ = leave_on(stay, 5)
    skip(24h)
    expect nightly(stay, "pitch") == [1, 2, 3, 3]

    for other in in_the_way { _ = cancel(other) }
    expect farmer().patch(stay, `{"guest":"Siân"}`).status() == 200
    expect nightly(stay, "pitch") == [1, 2, 2, 2]
  })
}

test "a party that came a night early, when its pitch was taken, still has that pitch tonight" {
  on_the_tenth(() => {
    (_, stay) = (book("Huw", 9, 10, pitch: 1), book("Jones", 10, 13, pitch: 1))
    expect farmer().patch(stay, `{"arrival":"2027-03-09"}`).json_at("difference.total") == "18.00"
    expect nightly(stay, "pitch") == [2, 1, 1, 1] and todays_moves() == [(2, 1)]
  })
}

test "today's move stands, though it's no longer needed, until the stay is divided and joined" {
  on_the_tenth(() => {
    stay = moved_for_nothing()
    expect farmer().patch(stay, `{"guest":"Jones"}`).json_at("pitch_changes") == "[]"
    expect nightly(stay, "pitch") == [1, 2, 2]
    expect leave_on(stay, 13).json_at("difference.total") == "18.00"
    expect nightly(stay, "pitch") == [1, 2, 2, 2] and todays_moves() == [(1, 2)]

    divided = divide(stay, 10, 10)
    joined = join(stay, stay_in(divided, 1))
    for reply in [divided, joined] { expect reply.json_at("difference.total") == "0.00" }
    expect nightly(stay, "pitch") == [1, 1, 1, 1] and todays_moves() == []
  })
}

test "today's move stands after a join on another day, or a change that leaves tonight's party" {
  on_the_tenth(() => {
    stay = moved_for_nothing()
    for other in [book("Jonse", 8, 9, pitch: 1), book("Jonse", 12, 13, pitch: 3)] {
      expect join(stay, other).status() == 200
    }

    expect nightly(stay, "pitch") == [1, 1, 2, 2, 2]
    for body in [`{"party":{"adults":2}}`, some_nights(11, 11, `{"children":1}`)] {
      expect farmer().patch(stay, body).json_at("pitch_changes") == "[]"
    }
  })
}

test "today's move is called off when the dog that it was for doesn't come" {
  on_the_tenth(() => {
    stay = book("Jones", 9, 12, pitch: 1)
    dog = some_nights(10, 11, `{"dogs":1}`)
    expect farmer().patch(stay, dog).status() == 200 and nightly(stay, "pitch") == [1, 2, 2]

    reply = farmer().patch(stay, some_nights(10, 11, `{"dogs":0}`))
    expect reply.json_at("difference.total") == "-3.00" and nightly(stay, "pitch") == [1, 1, 1]
  })
}

test "today's move stands when its closure is removed" {
  on_the_tenth(() => {
    stay = book("Jones", 8, 13, pitch: 1)
    expect moved(close(1, 10, 11)) == [1] and nightly(stay, "pitch") == [1, 1, 2, 2, 2]
    expect todays_moves() == [(1, 2)]
    expect moved(reopen(1)) == [] and todays_moves() == [(1, 2)]
  })
}
