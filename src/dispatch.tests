import keys
import tasks
import server/scenarios
import ./scenes { edfu, enter, offer, standing, test_keys, with_crew }

with scenarios
with Keys, keys.KeyChecks = test_keys()

test "one extra couple makes the trip affordable for everyone" {
  with_crew((karim, hoda) => {
    _ = offer(karim)
    _ = enter(hoda, 3, 400)
    _ = enter(hoda, 1, 450)
    _ = enter(hoda, 2, 400, days: [6])
    _ = enter(hoda, 2, 400, landing_ids: [edfu])
    expect standing(karim, 1) == "open"

    couple = enter(hoda, 2, 400)
    expect couple.text_at("status") == "asked" and couple.json_at("place.fare") == "800.00"
    expect couple.text_at("place.captain") == "karim"
    expect standing(karim, 1) == "confirming, 1 asked 1200, 2 asked 400, 5 asked 800"
    expect hoda.get("/parties?status=asked").int_at("items.size") == 3
    expect hoda.get("/parties?status=waiting").int_at("items.size") == 2
  })
}

test "a new departure takes those who were waiting" {
  with_crew((karim, hoda) => {
    for people in [5, 4, 3] { _ = enter(hoda, people, 600, days: [5, 6]) }
    expect offer(karim).text_at("status") == "confirming"
    expect standing(karim, 1) == "confirming, 1 asked 1500, 3 asked 900"
    _ = offer(karim, day: 6)
    expect standing(karim, 2) == "confirming, 2 asked 2400"
  })
}

test "parties that are entered at once find each other, and don't overfill the boat" {
  with_crew((karim, hoda) => {
    _ = offer(karim)
    statuses = simulate(only: [], () => tasks.map_index(3, _ => enter(hoda, 3, 400).status()))
    expect statuses == [201, 201, 201]
    expect karim.get("/departures/1").int_at("parties.size") == 2
  })
}
