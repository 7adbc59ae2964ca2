// Cancelling and voiding a stay.
import keys { KeyChecks }
import tasks
import server/scenarios
import ./bodies { march }
import ./farm {
  book, cancel, comings_and_goings, divide, farmer, join, leave_on, on_the_tenth, server_keys,
  total, void, with_farm,
}
import ./reading { refusal, texts }

with scenarios
with Keys, KeyChecks = server_keys()

test "cancelling gives the nights back once, keeps the fee, and is final" {
  with_farm(() => {
    stay = book("Siân", 5, 7, pitch: 1)
    expect cancel(stay).json_at("difference.total") == "-36.00"
    expect cancel(stay).json_at("difference.total") == "0.00"
    expect total(stay) == "5.00"

    again = book("Siân", 5, 7, pitch: 1)
    for reply in [leave_on(stay, 8), divide(stay, 6, 6), join(stay, again), join(again, stay)] {
      expect refusal(reply) == "409 cancelled"
    }
  })
}

test "cancelling a stay that has begun keeps its slept nights, and it departs today" {
  on_the_tenth(() => {
    stay = book("Jones", 7, 14)
    reply = cancel(stay)
    expect reply.json_at("difference.total") == "-72.00"
    expect texts(reply, "difference.lines", "date") == [10, 10, 11, 11, 12, 12, 13, 13].map(march)

    left = farmer().get(stay)
    expect left.text_at("departure") == march(10) and left.json_at("total") == "59.00"
    expect [7, 10, 14].map(comings_and_goings) == [[1, 0, 0], [0, 0, 1], [0, 0, 0]]

    again = cancel(stay)
    expect refusal(again) == "409 all_slept" and again.text_at("error").contains("void")
    expect farmer().get(stay).body == left.body

    // What's left is an ordinary stay.
    expect leave_on(stay, 11).json_at("difference.total") == "18.00"
  })
}

test "when a stay that has begun is cancelled twice at once, its later nights come back once" {
  on_the_tenth(() => {
    stay = book("Jones", 7, 14)
    replies = tasks.map_index(2, _ => cancel(stay))
    expect replies.map(reply => reply.status()).sorted() == [200, 409]
    expect total(stay) == "59.00"
  })
}

test "voiding gives up even slept nights, and leaves what cancelling before the first night does" {
  on_the_tenth(() => {
    (begun, due) = (book("Jones", 7, 14), book("Huw", 10, 12))
    expect void(begun).json_at("difference.total") == "-126.00"
    expect cancel(due).json_at("difference.total") == "-36.00"
    expect [7, 10].map(comings_and_goings) == [[0, 0, 0], [0, 0, 0]]
    for stay in [begun, due] {
      for verb in ["cancel", "void"] {
        expect farmer().post("{stay}/{verb}", "").json_at("difference.total") == "0.00"
      }

      expect total(stay) == "5.00"
      expect refusal(leave_on(stay, 15)) == "409 cancelled"
    }

    expect void("/stays/99").status() == 404
  })
}
