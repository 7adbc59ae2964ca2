// Each change ends by dropping the moves that are no longer needed, whoever's they are.
import keys { KeyChecks }
import tasks
import server/scenarios
import ./bodies { booking }
import ./farm {
  book, cancel, close, comings_and_goings, divide, farmer, join, jones_and_huw, leave_on,
  let_dogs_on, nightly, on_the_tenth, preview, reopen, server_keys, todays_moves, total, void,
}
import ./reading { moved, refusal, whom_to_tell }

with scenarios
with Keys, KeyChecks = server_keys()

// Jones is on 1, 1, 2, 2 from the 10th, and has a dog on pitch 2.
fn jones_with_a_dog() -> Text {
  (jones, huw) = (book("Jones", 10, 12, pitch: 1), book("Huw", 12, 14, pitch: 1))
  dog = `"some_nights":[{"first":"2027-03-12","last":"2027-03-13","party":{"dogs":1}}]`
  expect farmer().patch(jones, `{"departure":"2027-03-14",` + dog + "}").status() == 200
  expect whom_to_tell(cancel(huw)) == []
  jones
}

// ## Moves that are dropped

test "a cancellation drops the move that made way for it, and says whom to tell" {
  on_the_tenth(() => {
    (jones, huw) = jones_and_huw()
    reply = cancel(huw)
    expect nightly(jones, "pitch") == [1, 1, 1, 1] and comings_and_goings(12) == [0, 0, 0]
    expect reply.json_at("difference.total") == "-36.00" and total(jones) == "77.00"
    expect reply.json_at("moved")
      == `[{"stay":1,"guest":"Jones","pitch_changes":[`
        + `{"date":"2027-03-12","from":2,"to":1},{"date":"2027-03-13","from":2,"to":1}]}]`
  })
}

test "a later arrival puts off the move that made way for it" {
  on_the_tenth(() => {
    (jones, huw) = jones_and_huw()
    reply = farmer().patch(huw, `{"arrival":"2027-03-13"}`)
    expect nightly(jones, "pitch") == [1, 1, 1, 2] and reply.json_at("difference.total") == "-18.00"
    expect whom_to_tell(reply) == ["Jones: 2 to 1 on 12"]
  })
}

test "a move that's dropped can make an earlier stay's needless" {
  on_the_tenth(() => {
    (jones, sian) = (book("Jones", 10, 12, pitch: 2), book("Siân", 10, 12, pitch: 1))
    huw = book("Huw", 12, 14, pitch: 1)
    _ = (leave_on(sian, 14), leave_on(jones, 14))
    expect [jones, sian].map(stay => nightly(stay, "pitch")) == [[2, 2, 3, 3], [1, 1, 2, 2]]

    reply = void(huw)
    expect [jones, sian].map(stay => nightly(stay, "pitch")) == [[2, 2, 2, 2], [1, 1, 1, 1]]
    expect whom_to_tell(reply)
      == ["Jones: 3 to 2 on 12, 3 to 2 on 13", "Siân: 2 to 1 on 12, 2 to 1 on 13"]
  })
}

test "reopening drops a move that it makes needless after that stay's turn" {
  on_the_tenth(() => {
    (jones, _) = (book("Jones", 12, 14, pitch: 1), book("Siân", 12, 14, pitch: 2))
    huw = book("Huw", 12, 16, pitch: 3)
    _ = (close(3, 14, 15), leave_on(jones, 16))
    expect [jones, huw].map(stay => nightly(stay, "pitch")) == [[1, 1, 2, 2], [3, 3, 1, 1]]

    reply = reopen(1)
    expect [jones, huw].map(stay => nightly(stay, "pitch")) == [[1, 1, 1, 1], [3, 3, 3, 3]]
    expect whom_to_tell(reply)
      == ["Jones: 2 to 1 on 14, 2 to 1 on 15", "Huw: 1 to 3 on 14, 1 to 3 on 15"]
    expect comings_and_goings(14) == [0, 0, 1]
  })
}

test "closing drops a move that its rehousing makes needless, and its preview says so" {
  on_the_tenth(() => {
    (jones, huw) = jones_and_huw(huw_departs: 16)
    looked = preview(1, 15, 15)
    expect whom_to_tell(looked) == [
      "Jones: 2 to 1 on 12, 2 to 1 on 13",
      "Huw: 1 to 3 on 12, 1 to 3 on 13, 1 to 3 on 14, 1 to 3 on 15",
    ]
    expect [jones, huw].map(stay => nightly(stay, "pitch")) == [[1, 1, 2, 2], [1, 1, 1, 1]]

    expect close(1, 15, 15).json_at("moved") == looked.json_at("moved")
    expect [jones, huw].map(stay => nightly(stay, "pitch")) == [[1, 1, 1, 1], [3, 3, 3, 3]]
  })
}

test "a move that more room makes needless waits for the next change that's accepted, to any stay" {
  on_the_tenth(() => {
    (jones, mair) = (jones_with_a_dog(), book("Mair", 20, 22))
    _ = (book("Mair", 22, 23), close(3, 25, 25))
    let_dogs_on(1)
    expect refusal(leave_on(mair, 20)) == "400 no_nights" and moved(preview(3, 26, 26)) == [1]
    expect nightly(jones, "pitch") == [1, 1, 2, 2]

    reply = match each(0..8) {
      0 => farmer().post("/stays", booking("Dai", 25, 26))
      1 => farmer().patch(mair, "\{}")
      2 => divide(mair, 21, 21)
      3 => join(mair, "/stays/4")
      4 => cancel(mair)
      5 => void(mair)
      6 => close(3, 26, 26)
      else => reopen(1)
    }

    expect whom_to_tell(reply) == ["Jones: 2 to 1 on 12, 2 to 1 on 13"]
    expect nightly(jones, "pitch") == [1, 1, 1, 1] and total(jones) == "80.00"
  })
}

test "a reply shows its own stays' final pitches, and doesn't have them in moved" {
  on_the_tenth(() => {
    jones = jones_with_a_dog()
    let_dogs_on(1)
    reply = divide(jones, 11, 11)
    expect nightly("/stays/3", "pitch") == [1, 1, 1] and moved(reply) == []
    expect reply.json_at("stays.1") == farmer().get("/stays/3").body
    expect reply.json_at("pitch_changes")
      == `[{"date":"2027-03-12","from":2,"to":1},{"date":"2027-03-13","from":2,"to":1}]`
  })
}

test "a stay that's extended just as the party in its way cancels has no move" {
  on_the_tenth(() => {
    (jones, huw) = (book("Jones", 10, 12, pitch: 1), book("Huw", 12, 14, pitch: 1))
    replies = simulate(only: [], () => tasks.map_index(2, i => {
      if i == 0 { leave_on(jones, 14) } else { cancel(huw) }
    }))

    told = (replies[0].int_at("stays.0.nights.2.pitch"), moved(replies[1]))
    expect told is (1, []) | (2, [1]) and nightly(jones, "pitch") == [1, 1, 1, 1]
  })
}

// ## Moves that stand

test "a move off an empty pitch stands if that has no room for the party" {
  on_the_tenth(() => { expect nightly(jones_with_a_dog(), "pitch") == [1, 1, 2, 2] })
}

test "a move off an empty pitch stands if it's today" {
  on_the_tenth(() => {
    (jones, huw) = (book("Jones", 9, 10, pitch: 1), book("Huw", 10, 12, pitch: 1))
    expect whom_to_tell(leave_on(jones, 12)) == []
    expect whom_to_tell(cancel(huw)) == []
    expect nightly(jones, "pitch") == [1, 2, 2] and todays_moves() == [(1, 2)]
  })
}
