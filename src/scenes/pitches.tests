// Describing the pitches, and changing what they have room for.
import keys { KeyChecks }
import tasks
import server/scenarios { anonymous }
import ./bodies { full_room, plain_room, room, some_nights, weekend_dog }
import ./farm { book, farmer, leave_on, nightly, server_keys, skip, with_farm, with_server }
import ./reading { refusal }

with scenarios
with Keys, KeyChecks = server_keys()

test "the farmer describes a pitch, and corrects it" {
  with_server(() => {
    expect anonymous().put("/pitches/1", plain_room).status() == 401
    expect farmer().put("/pitches/1", plain_room).json_at("room") == plain_room
    expect farmer().put("/pitches/1", full_room).json_at("room") == full_room
    expect farmer().put("/pitches/1", room(people: -6)).status() == 400
    expect farmer().put("/pitches/101", full_room).status() == 404
    expect farmer().get("/pitches").body == `[{"number":1,"room":` + full_room + "}]"
  })
}

test "a pitch can't lose room that a party is counting on, until that party has gone" {
  with_farm(() => {
    stay = book("Siân", 1, 3, pitch: 1)
    for_one = room(people: 1)
    expect farmer().put("/pitches/1", room(people: 2)).status() == 200
    expect farmer().put("/pitches/2", for_one).status() == 200
    skip(24h)
    expect refusal(farmer().put("/pitches/1", for_one)) == "409 pitch_in_use"

    skip(24h)
    expect farmer().put("/pitches/1", for_one).status() == 200
    expect leave_on(stay, 4).status() == 200 and nightly(stay, "pitch") == [1, 1, 3]
  })
}

test "a pitch has to keep each kind of room that part of a stay needs" {
  with_farm(() => {
    crowd = `{"children":4,"vehicles":2,"dogs":2,"hookups":1}`
    expect farmer().patch(book("Siân", 4, 8), some_nights(5, 6, crowd)).status() == 200
    for smaller in [
      `{"people":5,"vehicles":2,"dogs":2,"hookups":1}`,
      `{"people":6,"vehicles":1,"dogs":2,"hookups":1}`,
      `{"people":6,"vehicles":2,"dogs":1,"hookups":1}`,
      `{"people":6,"vehicles":2,"dogs":2,"hookups":0}`,
    ] {
      expect refusal(farmer().put("/pitches/3", smaller)) == "409 pitch_in_use"
    }

    expect farmer().put("/pitches/3", full_room).status() == 200
  })
}

test "when a dog is added just as its pitch stops taking dogs, only one of them happens" {
  with_farm(() => {
    stay = book("Siân", 5, 7, pitch: 3)
    statuses = simulate(only: [], () => tasks.map_index(2, i => {
      reply = if i == 0 {
        farmer().patch(stay, weekend_dog)
      } else {
        farmer().put("/pitches/3", plain_room)
      }

      reply.status()
    }))

    outcome =
      (statuses, nightly(stay, "party.dogs"), farmer().get("/pitches").int_at("2.room.dogs"))
    expect outcome is ([200, 409], [1, 1], 2) | ([409, 200], [0, 0], 0)
  })
}
