// Random requests, checked against the plain model in diary.tests.
import keys { KeyChecks }
import server/scenarios
import ./diary { Diary }
import ./farm { farmer, on_the_tenth, server_keys, skip, with_farm }

with scenarios
with Keys, KeyChecks = server_keys()

test "a fortnight of random changes agrees with a plain diary" {
  set_time_limit(5m)
  with_farm(() => {
    var model = Diary(farmer(), each(1, 2, 3))
    for today in 1..=14 {
      model.today = today
      for _ in 0..25 { model.take_a_call() }
      model.cancel_too_late()
      model.audit()
      skip(24h)
    }

    expect model.seen.keys().sorted() == [
      "book", "cut_short", "divide", "everything", "full", "in_use", "join", "listed_move", "move",
      "nothing_to_cancel", "party", "party_too_late", "redate", "refit", "some_nights",
      "void_slept",
    ]
  })
}

test "random closures among random changes agree with the diary too" {
  set_time_limit(5m)
  on_the_tenth(() => {
    var model = Diary(farmer(), each(1, 2, 3))
    for today in 10..=17 {
      model.today = today
      for _ in 0..25 {
        model.take_a_call()
        for _ in 0..2 { model.close_or_reopen() }
      }

      model.join_any()
      model.audit()
      skip(24h)
    }

    for kind in ["close_moves", "close_moves_several", "join", "redate", "reopen_moves", "stuck"] {
      expect model.seen.has(kind)
    }
  })
}

test "random long-stay rates among random changes agree with the diary too" {
  set_time_limit(5m)
  on_the_tenth(() => {
    var model = Diary(farmer(), each(1, 2, 3))
    for today in 10..=16 {
      model.today = today
      for _ in 0..3 {
        model.change_long_stay()
        for _ in 0..10 { model.take_a_call() }
      }

      model.audit()
      skip(24h)
    }

    for kind in ["long_book", "long_redate", "part_long_redate", "part_long_join"] {
      expect model.seen.has(kind)
    }
  })
}

test "random overstays among random changes agree with the diary too" {
  set_time_limit(5m)
  on_the_tenth(() => {
    var model = Diary(farmer(), each(2, 5, 6, 8))
    for today in 10..=16 {
      model.today = today
      for i in 0..25 {
        model.take_a_call()
        for _ in 0..2 { model.overstay() }
        model.disturb()
        if i % 2 == 0 { model.close_or_reopen() }
      }

      model.audit()
      skip(24h)
    }

    expect model.dropped_after.has("redate") and model.dropped_after.has("strike_out")
  })
}
