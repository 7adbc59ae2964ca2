// Each day's arrivals, moves and departures. closures.tests has what's closed.
import keys { KeyChecks }
import server/scenarios
import ./farm {
  book, comings_and_goings, day_list, divide, farmer, join, leave_on, server_keys, with_farm,
  with_server,
}
import ./reading { stay_in }

with scenarios
with Keys, KeyChecks = server_keys()

test "the daily list has who arrives, who moves and who leaves" {
  with_farm(() => {
    (stay, _) = (book("Siân", 1, 3, pitch: 1), book("Huw", 3, 5, pitch: 1))
    _ = leave_on(stay, 4)
    expect [1, 2, 3, 4].map(comings_and_goings) == [[1, 0, 0], [0, 0, 0], [1, 1, 0], [0, 0, 1]]

    couple = `"party":{"adults":2,"children":0,"vehicles":0,"dogs":0,"hookups":0}`
    third = day_list(3)
    expect third.json_at("arrivals.0") == `{"stay":2,"guest":"Huw","pitch":1,` + couple + "}"
    expect third.json_at("moves.0") == `{"stay":1,"guest":"Siân","from":1,"to":2,` + couple + "}"
    expect day_list(4).json_at("departures.0") == `{"stay":1,"guest":"Siân","pitch":2}`
  })
}

test "the calendar's first day has a list, though Postgres can't read the day before it" {
  with_server(() => {
    expect farmer().get("/days/0001-01-01").json_at("arrivals") == "[]"
  })
}

test "a party that comes back is an arrival again, until its stays are joined" {
  with_farm(() => {
    stay = book("Siân", 5, 9)
    second = stay_in(divide(stay, 7, 7), 1)
    expect comings_and_goings(7) == [1, 0, 1]
    _ = join(stay, second)
    expect comings_and_goings(7) == [0, 0, 0]
  })
}
