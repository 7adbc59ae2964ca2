// Booking a stay.
import error
import keys { KeyChecks }
import tasks
import server/db
import server/scenarios
import server/test_db
import ./bodies { booking, march, spring_prices, summer_prices }
import ./farm { book, farmer, server_keys, set_prices, with_farm, with_server }
import ./reading { refusal, stay_in }

with scenarios
with Keys, KeyChecks = server_keys()

test "a booking is itemized and kept" {
  with_farm(() => {
    reply = farmer().post("/stays", booking("Siân", 5, 7))
    expect reply.status() == 201 and reply.int_at("difference.lines.size") == 4
    expect reply.json_at("difference.lines.3")
      == `{"date":"2027-03-06","item":"adult","quantity":2,"rate":4.00,"amount":8.00}`
    expect reply.json_at("difference.booking_fee") == "5.00"
    expect reply.json_at("difference.total") == "41.00"

    set_prices(summer_prices())
    stay = farmer().get(stay_in(reply))
    expect stay.body == reply.json_at("stays.0") and stay.json_at("total") == "41.00"
    expect stay.text_at("arrival") == march(5) and stay.text_at("departure") == march(7)
  })
}

test "a booking that can't be made says why" {
  with_server(() => {
    expect refusal(farmer().post("/stays", booking("Siân", 5, 7))) == "409 no_prices"
    set_prices(spring_prices())
    expect farmer().post("/stays", booking("Siân", 5, 7)).text_at("error")
      == "No suitable pitch is free on the night of 5/3/2027."
    expect refusal(farmer().post("/stays", booking("Siân", 5, 5))) == "400 no_nights"
    expect farmer().post("/stays", booking(" ", 5, 7)).status() == 400
    expect farmer().get("/stays/1").status() == 404
  })
}

test "when four parties book three pitches at once, each pitch gets one" {
  with_farm(() => {
    replies = tasks.map_index(4, i => farmer().post("/stays", booking("Guest {i}", 5, 7)))
    booked = replies.filter(reply => reply.status() == 201)
    expect booked.map(reply => reply.int_at("stays.0.nights.0.pitch")).sorted() == [1, 2, 3]
    expect replies.filter(reply => reply.status() != 201).map(refusal) == ["409 no_pitch"]
  })
}

test "the database itself refuses a second party on a pitch" {
  with_farm(() => {
    _ = (book("Siân", 5, 7), book("Huw", 6, 8))
    with db.Pool = db.new_pool(), db.Db = test_db.of_scene() {
      expect db.transaction(
        tx => tx.execute("update night set pitch_number = 1")
      ) fails error.Error { cause: :duplicate("one_party_per_pitch"), .. }
    }
  })
}
