import keys
import tasks
import server/scenarios
import ./scenes {
  add_account, agree, edfu, enter, offer, standing, test_keys, with_booked_trip, with_crew,
}

with scenarios
with Keys, keys.KeyChecks = test_keys()

test "one extra couple makes the trip affordable for everyone" {
  with_crew((karim, hoda) => {
    _ = offer(karim)
    _ = enter(hoda, 3, 400)
    _ = enter(hoda, 1, 450)
    _ = enter(hoda, 2, 400, days: [6])
    _ = enter(hoda, 2, 400, landing_ids: [edfu])
    expect standing(karim, 1) == "open"

    couple = enter(hoda, 2, 400)
    expect couple.text_at("status") == "asked" and couple.json_at("place.fare") == "800.00"
    expect couple.text_at("place.captain") == "karim"
    expect standing(karim, 1) == "confirming, 1 asked 1200, 2 asked 400, 5 asked 800"
    expect hoda.get("/parties?status=asked").int_at("items.size") == 3
    expect hoda.get("/parties?status=waiting").int_at("items.size") == 2
  })
}

test "a new departure takes those who were waiting" {
  with_crew((karim, hoda) => {
    for people in [5, 4, 3] { _ = enter(hoda, people, 600, days: [5, 6]) }
    expect offer(karim).text_at("status") == "confirming"
    expect standing(karim, 1) == "confirming, 1 asked 1500, 3 asked 900"
    _ = offer(karim, day: 6)
    expect standing(karim, 2) == "confirming, 2 asked 2400"
  })
}

test "parties that are entered at once find each other, and don't overfill the boat" {
  with_crew((karim, hoda) => {
    _ = offer(karim)
    statuses = simulate(only: [], () => tasks.map_index(3, _ => enter(hoda, 3, 400).status()))
    expect statuses == [201, 201, 201]
    expect karim.get("/departures/1").int_at("parties.size") == 2
  })
}

test "a trip is booked once each party's own host has confirmed its present fare" {
  with_crew((karim, hoda) => {
    mona = add_account("mona", "host")
    _ = offer(karim)
    _ = offer(karim, day: 6)
    _ = enter(hoda, 4, 600)
    _ = enter(mona, 2, 400)
    expect agree(hoda, 1, 2400).text_at("code") == "fare_changed"
    expect agree(hoda, 1, 1600, departure_id: 2).text_at("code") == "no_place"
    expect agree(hoda, 2, 800).status() == 404

    expect agree(hoda, 1, 1600).text_at("status") == "confirmed"
    expect standing(karim, 1) == "confirming, 1 confirmed 1600, 2 asked 800"
    expect agree(mona, 2, 800).text_at("status") == "booked"
    expect standing(karim, 1) == "booked, 1 booked 1600, 2 booked 800"
  })
}

test "a booked trip stays booked while a newcomer is asked, and is cheaper once it confirms" {
  with_booked_trip((karim, hoda) => {
    _ = enter(hoda, 2, 300)
    expect standing(karim, 1).starts_with("booked, 1 booked 600 (agreed 800), ")
    _ = agree(hoda, 4, 600)
    expect standing(karim, 1) == "booked, 1 booked 600, 2 booked 600, 3 booked 600, 4 booked 600"
  })
}

test "two last confirmations at once book the trip" {
  with_crew((karim, hoda) => {
    _ = offer(karim)
    for _ in 0..2 { _ = enter(hoda, 2, 600) }
    _ = simulate(only: [], () => tasks.map_index(2, i => agree(hoda, i + 1, 1200)))
    expect standing(karim, 1) == "booked, 1 booked 1200, 2 booked 1200"
  })
}
