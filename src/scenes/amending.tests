// Changing a stay's dates, its party or its guest's name.
import keys { KeyChecks }
import tasks
import server/scenarios
import ./bodies { some_nights, spring_prices, summer_prices, weekend_dog }
import ./farm {
  book, comings_and_goings, farmer, jones_and_huw, leave_on, nightly, on_the_tenth, redate,
  server_keys, set_prices, skip, total, with_farm,
}
import ./reading { moved, refusal }

with scenarios
with Keys, KeyChecks = server_keys()

// ## Dates

test "an extension charges only the new night, at the new prices" {
  with_farm(() => {
    stay = book("Siân", 5, 7)
    set_prices(summer_prices())
    reply = leave_on(stay, 8)
    expect reply.json_at("difference")
      == `{"lines":[`
        + `{"date":"2027-03-07","item":"pitch","quantity":1,"rate":20.00,"amount":20.00},`
        + `{"date":"2027-03-07","item":"adult","quantity":2,"rate":6.00,"amount":12.00}`
        + `],"booking_fee":0.00,"total":32.00}`
    expect reply.json_at("pitch_changes") == "[]"
    expect total(stay) == "73.00"

    // Each night is given back at what it cost.
    expect leave_on(stay, 6).json_at("difference.total") == "-50.00"
  })
}

test "an extension says which nights changed pitch, and a refused one changes nothing" {
  with_farm(() => {
    (stay, next) = (book("Siân", 5, 6), book("Huw", 6, 8))
    expect leave_on(stay, 7).json_at("pitch_changes") == `[{"date":"2027-03-05","from":1,"to":2}]`
    expect nightly(stay, "pitch") == [2, 2] and nightly(next, "pitch") == [1, 1]

    _ = (book("Mair", 7, 8), book("Dai", 7, 8))
    before = farmer().get(stay).body
    expect refusal(leave_on(stay, 8)) == "409 no_pitch"
    expect refusal(leave_on(stay, 5)) == "400 no_nights"
    expect farmer().get(stay).body == before
  })
}

test "when two stays are extended onto the last free pitch at once, only one gets it" {
  with_farm(() => {
    paths = [book("Siân", 5, 7), book("Huw", 5, 7)]
    _ = (book("Mair", 7, 8), book("Dai", 7, 8))
    expect tasks.map_index(2, i => leave_on(paths[i], 8).status()).sorted() == [200, 409]
  })
}

test "a stay has begun once it's the day of arrival in Wales" {
  with_farm(() => {
    stay = book("Siân", 30, 31)
    huw = `{"guest":"Huw","arrival":"2027-03-31","departure":"2027-04-01","party":{"adults":2}}`
    _ = farmer().post("/stays", huw)

    // The clocks have gone forward, so the 30th begins at 23:00 UTC on the 29th.
    (hours, expected) = each((13, [2, 2]), (14, [1, 2]))
    skip(24h * 28 + 1h * hours)
    expect farmer().patch(stay, `{"departure":"2027-04-01"}`).status() == 200
    expect nightly(stay, "pitch") == expected
  })
}

test "a stay that's over can be given new dates, which all take the current prices" {
  on_the_tenth(() => {
    stay = book("Jones", 7, 10)
    expect total(stay) == "59.00"
    set_prices(spring_prices(pitch: 12))
    reply = redate(stay, 17, 20)
    expect reply.int_at("difference.lines.size") == 12
    expect reply.json_at("difference.total") == "6.00" and total(stay) == "65.00"
    expect comings_and_goings(7) == [0, 0, 0]
  })
}

test "a stay that's put off onto another pitch lists no change of pitch, as its nights are new" {
  on_the_tenth(() => {
    (stay, _) = (book("Jones", 12, 14, pitch: 1), book("Huw", 19, 21, pitch: 1))
    reply = redate(stay, 19, 21)
    expect nightly(stay, "pitch") == [2, 2] and reply.int_at("difference.lines.size") == 8
    expect reply.json_at("difference.total") == "0.00"
    expect reply.json_at("pitch_changes") == "[]" and moved(reply) == []
  })
}

test "a stay on two pitches that's put off altogether keeps the second, though the first is free" {
  on_the_tenth(() => {
    (jones, _) = jones_and_huw()
    expect redate(jones, 20, 22).json_at("difference.total") == "-36.00"
    expect nightly(jones, "pitch") == [2, 2]
  })
}

// ## The party

test "a dog for the weekend pays those nights' agreed rate, on a pitch that takes dogs" {
  with_farm(() => {
    stay = book("Siân", 4, 7)
    set_prices(summer_prices())
    expect farmer().patch(stay, weekend_dog).json_at("difference.lines")
      == `[{"date":"2027-03-05","item":"dog","quantity":1,"rate":1.50,"amount":1.50},`
        + `{"date":"2027-03-06","item":"dog","quantity":1,"rate":1.50,"amount":1.50}]`
    expect leave_on(stay, 8).json_at("difference.total") == "32.00"
    expect nightly(stay, "party.dogs") == [0, 1, 1, 0] and nightly(stay, "pitch") == [3, 3, 3, 3]
    expect refusal(farmer().patch(book("Huw", 4, 6), weekend_dog)) == "400 nights_outside_stay"
  })
}

test "a van and a hookup for the whole stay come along when it's extended" {
  with_farm(() => {
    stay = book("Siân", 5, 7)
    reply = farmer().patch(stay, `{"party":{"vehicles":1,"hookups":1}}`)
    expect reply.json_at("difference.total") == "8.00"
    expect leave_on(stay, 8).json_at("difference.total") == "22.00"
    expect nightly(stay, "party.hookups") == [1, 1, 1]
  })
}

test "a change of party is refused if every night has been slept, unless it adds a night" {
  on_the_tenth(() => {
    stay = book("Jones", 8, 10, pitch: 1)
    before = farmer().get(stay).body
    reply = farmer().patch(stay, `{"party":{"dogs":1}}`)
    expect reply.status() == 409 and reply.text_at("code") == "all_slept"
    expect reply.text_at("error").contains("some_nights") and farmer().get(stay).body == before

    longer = farmer().patch(stay, `{"party":{"dogs":1},"departure":"2027-03-11"}`)
    expect longer.json_at("difference.total") == "19.50"
    expect nightly(stay, "pitch") == [1, 1, 2] and nightly(stay, "party.dogs") == [0, 0, 1]
  })
}

test "whether every night has been slept goes by the nights that the stay would have" {
  on_the_tenth(() => {
    stay = book("Jones", 7, 12, pitch: 2)
    for party in [`{"dogs":1}`, `{"dogs":0}`, `{"adults":2}`] {
      reply = farmer().patch(stay, `{"departure":"2027-03-09","party":` + party + "}")
      expect reply.status() == 409 and reply.text_at("code") == "all_slept"
    }

    // The first gives no count, the second adds last night, and the third names a slept night.
    for (body, total) in [
      (`{"departure":"2027-03-09","party":{}}`, "-54.00"),
      (`{"departure":"2027-03-10","party":{"dogs":1}}`, "19.50"),
      (some_nights(7, 7, `{"dogs":1}`), "1.50"),
    ] {
      expect farmer().patch(stay, body).json_at("difference.total") == total
    }

    expect nightly(stay, "party.dogs") == [1, 0, 1]
  })
}

// ## The name, or nothing

test "a guest's name can be corrected" {
  with_farm(() => {
    stay = book("Sain", 5, 7)
    expect farmer().patch(stay, `{"guest":"Siân"}`).json_at("difference.lines") == "[]"
    expect farmer().get(stay).text_at("guest") == "Siân"
  })
}

test "an amendment whose fields are null changes nothing" {
  on_the_tenth(() => {
    stay = book("Jones", 12, 14)
    before = farmer().get(stay).body
    reply = farmer().patch(stay, `{"guest":null,"arrival":null,"departure":null}`)
    expect reply.status() == 200 and reply.json_at("difference.lines") == "[]"
    expect farmer().get(stay).body == before and total(stay) == "41.00"
  })
}
