import keys
import server/scenarios
import ./scenes {
  Boat, add_account, admin, enter, offer, offer_with, outcome, test_keys, with_crew, with_server,
}

with scenarios
with Keys, keys.KeyChecks = test_keys()

test "a captain offers departures, and sees only his own, soonest first" {
  with_server(() => {
    (karim, sayed) = (add_account("karim", "captain"), add_account("sayed", "captain"))
    expect offer(karim, Boat { day: 7 }).status() == 201
    expect offer(karim, Boat { day: 5 }).json_at("price") == "2400.00"
    expect karim.get("/departures").text_at("items.0.day") == "2027-03-05"
    expect karim.get("/departures/1").text_at("day") == "2027-03-07"

    expect sayed.get("/departures").int_at("items.size") == 0
    expect sayed.get("/departures/1").status() == 404
    expect offer(add_account("hoda", "host")).status() == 403
    expect offer(admin()).status() == 403
  })
}

test "a departure that can't happen is refused" {
  with_server(() => {
    karim = add_account("karim", "captain")
    expect offer(karim, Boat { landing_id: 9 }).text_at("code") == "unknown_landing"
    expect offer(karim, Boat { nights: -1 }).status() == 400
    slips = [
      ("price", "0"),
      ("price", "24.001"),
      ("seats", "0"),
      ("seats", "61"),
      ("day", `"0000-03-05"`),
      ("day", `"9999-03-05"`),
    ]
    for (field, value) in slips { expect offer_with(karim, field, value).status() == 400 }

    // 10:30 has passed in Aswan, though not in UTC.
    expect offer(karim, Boat { day: 1, time: "10:30" }).status() == 400
    expect offer(karim, Boat { day: 1, time: "11:30" }).status() == 201
  })
}

test "a departure may have up to 30 nights, and be up to 730 days ahead" {
  with_crew((karim, _) => {
    expect [30, 31].map(nights => offer(karim, Boat { nights }).status()) == [201, 400]
    today = 1
    expect [730, 731].map(ahead => outcome(offer(karim, Boat { day: today + ahead })))
      == ["201", "400 bad_day"]
  })
}

test "a captain is shown the departures that are one or two people short" {
  with_crew((karim, hoda) => {
    for day in 5..=8 { _ = offer(karim, Boat { day }) }
    _ = enter(hoda, 3, 400, days: [5, 6, 7])
    _ = enter(hoda, 1, 400, days: [6, 7])
    _ = enter(hoda, 1, 400, days: [7])
    _ = enter(hoda, 7, 299, days: [8])  // A full boat would be 300 each.

    near = karim.get("/departures/near-misses")
    expect near.int_at("items.size") == 2 and near.int_at("items.0.id") == 2
    expect near.json_at("items.0.shortfall")
      == `{"people_needed":2,"people_ready":4,"price_per_person":400.00}`
    expect near.int_at("items.1.shortfall.people_needed") == 1
    expect karim.get("/departures/1").int_at("shortfall.people_needed") == 3
    expect karim.get("/departures/4").json_at("shortfall") == "null"

    // A couple completes the 6th, which takes most of those who were counted for the 7th.
    expect enter(hoda, 2, 400, days: [6]).text_at("status") == "asked"
    expect karim.get("/departures/near-misses").int_at("items.size") == 0
  })
}
