import keys
import tasks
import server/scenarios { Reply, TestClient }
import ./scenes {
  Boat, add_account, agree, at, couple, edfu, enter, let_the_job_run, offer, party_of, standing,
  statuses, test_keys, turn_down, wait_for_the_next_job, with_booked_trip, with_crew,
  with_timed_boat,
}

with scenarios
with Keys, keys.KeyChecks = test_keys()

// ## Forming and booking a group

test "one extra couple makes the trip affordable for everyone" {
  with_crew((karim, hoda) => {
    _ = offer(karim)
    _ = enter(hoda, 3, 400)
    _ = enter(hoda, 1, 450)
    _ = enter(hoda, 2, 400, days: [6])
    _ = enter(hoda, 2, 400, landing_ids: [edfu])
    expect standing(karim, 1) == "open"

    extra = enter(hoda, 2, 400)
    expect extra.text_at("status") == "asked" and extra.json_at("place.fare") == "800.00"
    expect extra.text_at("place.captain") == "karim"
    expect standing(karim, 1) == "confirming, 1 asked 1200, 2 asked 400, 5 asked 800"
    expect hoda.get("/parties?status=asked").int_at("items.size") == 3
    expect hoda.get("/parties?status=waiting").int_at("items.size") == 2
  })
}

test "a new departure takes those who were waiting" {
  with_crew((karim, hoda) => {
    for people in [5, 4, 3] { _ = enter(hoda, people, 600, days: [5, 6]) }
    expect offer(karim).text_at("status") == "confirming"
    expect standing(karim, 1) == "confirming, 1 asked 1500, 3 asked 900"
    _ = offer(karim, Boat { day: 6 })
    expect standing(karim, 2) == "confirming, 2 asked 2400"
  })
}

// Each draw of these gives a race new timing, and a new order of the server's tasks.
type Delay = Int where 0 <= it <= 20

fn after(delay: Delay, send: fn() -> Reply) -> Reply {
  scenarios.wait(1ms * delay)
  send()
}

test "parties that are entered at once find each other, and don't overfill the boat" (
  delays: [Delay; 3],
) {
  with_crew((karim, hoda) => {
    _ = offer(karim)
    answers = simulate(
      only: [],
      () => tasks.map(delays, delay => after(delay, () => enter(hoda, 3, 400)).status()),
    )
    expect answers == [201, 201, 201]
    expect karim.get("/departures/1").int_at("parties.size") == 2
  })
}

test "a trip is booked once each party's own host has confirmed its present fare" {
  with_crew((karim, hoda) => {
    mona = add_account("mona", "host")
    _ = offer(karim)
    _ = offer(karim, Boat { day: 6 })
    _ = enter(hoda, 4, 600)
    _ = enter(mona, 2, 400)
    expect agree(hoda, 1, 2400).text_at("code") == "fare_changed"
    expect agree(hoda, 1, 1600, departure_id: 2).text_at("code") == "no_place"
    expect agree(hoda, 2, 800).status() == 404

    expect agree(hoda, 1, 1600).text_at("status") == "confirmed"
    expect standing(karim, 1) == "confirming, 1 confirmed 1600, 2 asked 800"
    expect agree(mona, 2, 800).text_at("status") == "booked"
    expect standing(karim, 1) == "booked, 1 booked 1600, 2 booked 800"
  })
}

test "a booked trip stays booked while a newcomer is asked, and is cheaper once it confirms" {
  with_booked_trip((karim, hoda) => {
    _ = enter(hoda, 2, 300)
    expect standing(karim, 1).starts_with("booked, 1 booked 600 (agreed 800), ")
    _ = agree(hoda, 4, 600)
    expect standing(karim, 1) == "booked, 1 booked 600, 2 booked 600, 3 booked 600, 4 booked 600"
  })
}

test "two last confirmations at once book the trip" (delays: [Delay; 2]) {
  with_crew((karim, hoda) => {
    _ = offer(karim)
    for _ in 0..2 { _ = enter(hoda, 2, 600) }
    _ = simulate(
      only: [],
      () => tasks.map_index(2, i => after(delays[i], () => agree(hoda, i + 1, 1200))),
    )
    expect standing(karim, 1) == "booked, 1 booked 1200, 2 booked 1200"
  })
}

test "rounding never asks a booked party for more when a newcomer comes" {
  with_crew((karim, hoda) => {
    _ = offer(karim, Boat { seats: 35, price: 1 })
    for people in [17, 3, 14] { _ = enter(hoda, people, 1) }
    for id in 1..=3 { _ = agree_as_asked(hoda, id) }
    expect standing(karim, 1) == "booked, 1 booked 0.50, 2 booked 0.08, 3 booked 0.42"

    // By headcount alone, the second party's 0.0857 would now be rounded up.
    _ = enter(hoda, 1, 1)
    expect agree_as_asked(hoda, 2).text_at("status") == "booked"
    expect agree_as_asked(hoda, 4).text_at("status") == "booked"
    expect standing(karim, 1)
      == "booked, 1 booked 0.48, 2 booked 0.08, 3 booked 0.41, 4 booked 0.03"
  })
}

fn agree_as_asked(host: TestClient, party_id: Int) -> Reply {
  fare = host.get("/parties/{party_id}").json_at("place.fare")
  host.post("/parties/{party_id}/confirm", "\{\"departure_id\":1,\"fare\":{fare}}")
}

// ## Withdrawing, declining and canceling

test "a withdrawal leaves confirmed fares as they were until each party agrees again" {
  with_booked_trip((karim, hoda) => {
    expect add_account("mona", "host").delete("/parties/3").status() == 404
    expect hoda.delete("/parties/3").status() == 204 and hoda.get("/parties/3").status() == 404
    expect standing(karim, 1) == "confirming, 1 asked 1200 (agreed 800), 2 asked 1200 (agreed 800)"

    expect agree(hoda, 1, 800).text_at("code") == "fare_changed"
    for id in [1, 2] { _ = agree(hoda, id, 1200) }
    expect standing(karim, 1) == "booked, 1 booked 1200, 2 booked 1200"
  })
}

test "the latest confirmation counts, even a lower one, unless the party is booked" {
  with_crew((karim, hoda) => {
    _ = offer(karim)
    for _ in 0..2 { _ = enter(hoda, 2, 600) }
    _ = agree(hoda, 1, 1200)
    _ = enter(hoda, 2, 600)
    expect agree(hoda, 1, 800).json_at("place.confirmed_fare") == "800.00"

    _ = hoda.delete("/parties/3")
    _ = agree(hoda, 2, 1200)
    expect standing(karim, 1) == "confirming, 1 asked 1200 (agreed 800), 2 confirmed 1200"
    _ = agree(hoda, 1, 1200)
    expect standing(karim, 1) == "booked, 1 booked 1200, 2 booked 1200"

    _ = enter(hoda, 2, 600)
    expect agree(hoda, 1, 800).status() == 200
    expect standing(karim, 1)
      == "booked, 1 booked 800 (agreed 1200), 2 booked 800 (agreed 1200), 4 asked 800"
  })
}

test "a waiting party takes the seats that a withdrawal frees" {
  with_booked_trip((karim, hoda) => {
    for _ in 0..2 { expect enter(hoda, 4, 300).text_at("status") == "waiting" }
    for id in [4, 1] { expect hoda.delete("/parties/{id}").status() == 204 }
    _ = agree(hoda, 5, 1200)
    expect standing(karim, 1) == "booked, 2 booked 600, 3 booked 600, 5 booked 1200"
  })
}

test "after a withdrawal, the first party and a large waiting one may take booked parties' seats" {
  with_crew((karim, hoda) => {
    for limit in [300, 600, 600, 600] { _ = couple(hoda, limit) }
    _ = offer(karim, Boat { day: 9 })
    for id in 1..=4 { _ = agree(hoda, id, 600) }
    expect standing(karim, 1) == "booked, 1 booked 600, 2 booked 600, 3 booked 600, 4 booked 600"
    expect party_of(hoda, 6, limit: 300).text_at("status") == "waiting"

    _ = hoda.delete("/parties/4")
    expect standing(karim, 1) == "confirming, 1 confirmed 600, 5 asked 1800"
    expect statuses(hoda) == "confirmed waiting waiting asked"

    _ = turn_down(hoda, 5)
    expect standing(karim, 1) == "confirming, 2 asked 1200, 3 asked 1200"
    expect statuses(hoda) == "waiting asked asked waiting"
    for id in [2, 3] {
      expect hoda.get("/parties/{id}").json_at("place.confirmed_fare") == "null"
    }
  })
}

test "when a group falls apart, those who are left are asked afresh for another departure" {
  with_booked_trip((karim, hoda) => {
    _ = offer(karim, Boat { day: 6 })
    _ = enter(hoda, 4, 400, days: [6])
    for id in [1, 2] { _ = hoda.delete("/parties/{id}") }
    expect standing(karim, 1) == "open"
    expect standing(karim, 2) == "confirming, 3 asked 800, 4 asked 1600"
  })
}

test "when a captain cancels, his parties are asked afresh for another departure" {
  with_booked_trip((karim, hoda) => {
    sayed = add_account("sayed", "captain")
    _ = offer(sayed)
    expect sayed.delete("/departures/1").status() == 404
    expect karim.delete("/departures/1").status() == 204
    expect standing(sayed, 2) == "confirming, 1 asked 800, 2 asked 800, 3 asked 800"
    expect agree(hoda, 1, 800, departure_id: 1).text_at("code") == "no_place"
  })
}

test "a confirmation that races with a withdrawal never counts for the higher fare" (
  delays: [Delay; 2],
) {
  with_crew((karim, hoda) => {
    _ = offer(karim)
    for _ in 0..2 { _ = enter(hoda, 2, 1200) }
    (confirmed, _) = simulate(only: [], () => {
      tasks.all(
        () => after(delays[0], () => agree(hoda, 1, 1200)),
        () => after(delays[1], () => hoda.delete("/parties/2")),
      )
    })

    expect (confirmed.status(), standing(karim, 1)) is (
      200,
      "confirming, 1 asked 2400 (agreed 1200)",
    ) | (409, "confirming, 1 asked 2400")
  })
}

test "a party that declines is asked about other departures, and never that one again" {
  with_crew((karim, hoda) => {
    for day in [5, 6] { _ = offer(karim, Boat { day }) }
    _ = enter(hoda, 4, 600, days: [5, 6])
    expect turn_down(hoda, 1).int_at("place.departure_id") == 2
    expect turn_down(hoda, 1).text_at("code") == "no_place"
    expect turn_down(hoda, 1, departure_id: 2).text_at("status") == "waiting"

    _ = enter(hoda, 4, 600)
    expect standing(karim, 1) == "confirming, 2 asked 2400"
    expect karim.delete("/departures/2").status() == 204
    expect hoda.delete("/parties/1").status() == 204
  })
}

test "a captain can give up on a party that hasn't answered, but not on one that has" {
  with_booked_trip((karim, hoda) => {
    _ = enter(hoda, 2, 300)
    expect add_account("sayed", "captain").delete("/departures/1/parties/4").status() == 404
    expect karim.delete("/departures/1/parties/1").text_at("code") == "has_confirmed"
    expect karim.delete("/departures/1/parties/4").status() == 204
    expect standing(karim, 1) == "booked, 1 booked 800, 2 booked 800, 3 booked 800"
    expect hoda.get("/parties/4").text_at("status") == "waiting"
  })
}

test "giving up on the first party books those behind it who could go by themselves" {
  with_crew((karim, hoda) => {
    _ = offer(karim, Boat { day: 9 })
    for _ in 0..2 { _ = couple(hoda) }
    _ = agree(hoda, 2, 1200)
    _ = party_of(hoda, 4)
    _ = agree(hoda, 3, 1200)
    _ = scenes.resize(hoda, 3, 2)
    _ = couple(hoda)
    expect karim.get("/departures/1").text_at("status") == "confirming"

    expect karim.delete("/departures/1/parties/1").status() == 204
    expect standing(karim, 1)
      == "booked, 2 booked 800 (agreed 1200), 3 booked 800 (agreed 1200), 4 asked 800"
  })
}

// ## A captain's alternatives

test "a captain's alternatives wait while one has his boat, and get it when that's free" {
  with_crew((karim, hoda) => {
    _ = offer(karim, Boat { day: 5, nights: 1, landing_id: edfu })
    for day in [6, 5, 7] { _ = offer(karim, Boat { day }) }
    _ = enter(hoda, 4, 600, days: [5, 6], landing_ids: [edfu])
    expect enter(hoda, 4, 600, days: [6]).text_at("status") == "waiting"
    expect [2, 3, 4].map(id => standing(karim, id)) == ["boat_taken", "boat_taken", "open"]

    freed = if each(true, false) {
      hoda.delete("/parties/1")
    } else {
      karim.delete("/departures/1")
    }

    expect freed.status() == 204
    expect standing(karim, 2) == "confirming, 2 asked 2400"
  })
}

test "a boat that a decline frees goes to an alternative that leaves the day before" {
  with_crew((karim, hoda) => {
    _ = offer(karim, Boat { day: 6 })
    _ = offer(karim, Boat { day: 5, nights: 1, landing_id: edfu })
    _ = enter(hoda, 4, 600, days: [6])
    expect enter(hoda, 4, 600, days: [5, 6], landing_ids: [edfu]).text_at("status") == "waiting"
    _ = turn_down(hoda, 1)
    expect [1, 2].map(id => standing(karim, id)) == ["boat_taken", "confirming, 2 asked 2400"]
  })
}

// Starts with parties of these sizes asked for departure 1. The captain also offers that day at
// half the price, as departure 2, and a party of four waits.
fn with_a_cheaper_alternative(sizes: [Int], scene: fn(TestClient, TestClient)) {
  with_timed_boat((karim, hoda) => {
    for people in sizes { _ = party_of(hoda, people) }
    _ = offer(karim, Boat { day: 9, price: 1200 })
    expect party_of(hoda, 4).text_at("status") == "waiting"
    scene(karim, hoda)
  })
}

test "a boat whose whole group withdraws or is paused goes to the cheaper alternative" {
  with_a_cheaper_alternative([6], (karim, hoda) => {
    if each(true, false) {
      _ = hoda.delete("/parties/1")
    } else {
      at("11:01")
      let_the_job_run()
    }

    expect [1, 2].map(id => standing(karim, id)) == ["boat_taken", "confirming, 2 asked 1200"]
  })
}

test "so does one that's declined or given up on, and the longest waiting gets it" {
  with_a_cheaper_alternative([6], (karim, hoda) => {
    _ = if each(true, false) { turn_down(hoda, 1) } else { karim.delete("/departures/1/parties/1") }
    expect [1, 2].map(id => standing(karim, id)) == ["boat_taken", "confirming, 1 asked 1200"]
    expect statuses(hoda) == "asked waiting"
  })
}

test "a boat whose whole group withdraws goes to the earlier alternative" {
  with_crew((karim, hoda) => {
    _ = offer(karim, Boat { day: 8 })
    _ = enter(hoda, 6, 600, days: [8])
    _ = offer(karim, Boat { day: 7, nights: 1 })
    _ = enter(hoda, 4, 600, days: [7, 8])
    _ = hoda.delete("/parties/1")
    expect [1, 2].map(id => standing(karim, id)) == ["boat_taken", "confirming, 2 asked 2400"]
  })
}

test "a departure that can keep a party is refilled before any alternative" {
  with_a_cheaper_alternative([4, 2], (karim, hoda) => {
    _ = hoda.delete("/parties/1")
    expect [1, 2].map(id => standing(karim, id))
      == ["confirming, 2 asked 800, 3 asked 1600", "boat_taken"]
  })
}

// ## Sailing

fn pass_the_5th_at_nine() { scenarios.move_clock(scenarios.day * 4 - 2h) }

test "a booked trip sails at its booked fares, without a newcomer who never answered" {
  with_booked_trip((karim, hoda) => {
    _ = enter(hoda, 2, 300, days: [5, 6])
    pass_the_5th_at_nine()
    expect agree(hoda, 4, 600).text_at("code") == "no_place"
    expect hoda.delete("/parties/1").text_at("code") == "has_left"
    expect karim.delete("/departures/1").text_at("code") == "has_left"

    wait_for_the_next_job()
    expect standing(karim, 1) == "sailed, 1 booked 800, 2 booked 800, 3 booked 800"
    expect hoda.get("/parties/4").text_at("status") == "waiting"
    scenarios.move_clock(scenarios.day * 2)
    expect hoda.get("/parties/4").text_at("status") == "expired"
  })
}

test "a trip lapses if a higher fare isn't agreed in time, and its parties get another" {
  with_booked_trip((karim, hoda) => {
    _ = offer(karim, Boat { day: 6 })
    _ = hoda.delete("/parties/3")
    _ = agree(hoda, 1, 1200)
    pass_the_5th_at_nine()
    wait_for_the_next_job()
    expect standing(karim, 1) == "lapsed"
    expect standing(karim, 2) == "confirming, 1 asked 1200, 2 asked 1200"
  })
}
