// Dividing a stay, and joining two. names.tests has which names can be joined.
import keys { KeyChecks }
import tasks
import server/scenarios
import ./bodies { march, summer_prices }
import ./farm { book, divide, farmer, join, nightly, server_keys, set_prices, total, with_farm }
import ./reading { refusal, stay_in }

with scenarios
with Keys, KeyChecks = server_keys()

// ## Dividing

test "a party that leaves in the middle gets those nights back, and frees its pitch" {
  with_farm(() => {
    first = book("Siân", 5, 10, pitch: 2)
    set_prices(summer_prices())
    reply = divide(first, 6, 8)
    expect reply.json_at("difference.total") == "-36.00"
    second = farmer().get(stay_in(reply, 1))
    expect second.text_at("arrival") == march(8) and second.json_at("total") == "36.00"
    expect total(first) == "23.00"
    expect nightly(book("Huw", 6, 8, pitch: 2), "pitch") == [2, 2]
    expect refusal(divide(first, 6, 6)) == "400 not_in_the_middle"
  })
}

test "dividing with no nights away costs nothing" {
  with_farm(() => {
    reply = farmer().post("{book("Siân", 5, 10)}/divide", `{"leaves":"2027-03-07"}`)
    expect reply.json_at("difference") == `{"lines":[],"booking_fee":0.00,"total":0.00}`
    expect reply.text_at("stays.1.arrival") == march(7)
  })
}

// ## Joining

test "two bookings in a row become one, on one pitch and with the first one's fee" {
  with_farm(() => {
    first = book("Siân", 5, 7, pitch: 2)
    set_prices(summer_prices())
    second = book("SIÂN ", 7, 8, pitch: 1)
    (kept, other) = each((first, second), (second, first))
    reply = join(kept, other)
    expect reply.json_at("difference") == `{"lines":[],"booking_fee":-7.00,"total":-7.00}`
    expect reply.json_at("pitch_changes") == `[{"date":"2027-03-07","from":1,"to":2}]`
    expect total(kept) == "73.00" and nightly(kept, "pitch") == [2, 2, 2]
    expect farmer().get(other).status() == 404
  })
}

test "only one guest's stays that are back to back can be joined" {
  with_farm(() => {
    stay = book("Siân", 5, 7)
    for other in [stay, book("Siân", 8, 9), book("Siân", 6, 8)] {
      expect refusal(join(stay, other)) == "409 not_back_to_back"
    }

    expect refusal(join(stay, book("Huw", 7, 9))) == "409 different_guests"
    expect join(stay, "/stays/99").status() == 404
  })
}

test "when two stays are joined to each other at once, the fee comes back once" {
  with_farm(() => {
    paths = [book("Siân", 5, 7), book("Siân", 7, 8)]
    expect tasks.map_index(2, i => join(paths[i], paths[1 - i]).status()).sorted() == [200, 404]
    left = paths.map(path => farmer().get(path)).filter(reply => reply.status() == 200)
    expect left.map(reply => reply.json_at("total")) == ["59.00"]
  })
}
