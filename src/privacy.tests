// Plays each scene with two different limits for the Bergs, and compares all that others are sent.
// Both limits can afford 2,400 pounds with four aboard and not with three, so the groups are alike.
import keys
import server/scenarios { TestClient, anonymous, checkpoint }
import server/two_worlds { Worlds }
import ./scenes {
  Boat, add_account, admin, agree, enter, offer, outcome, resize, resume, standing, test_keys,
  with_server,
}

with scenarios
with Keys, keys.KeyChecks = test_keys()

data Cast { hoda: TestClient, mona: TestClient, karim: TestClient }

// Hoda's couple, the Bergs, are party 1. Karim has departures on the 5th and the 6th.
fn enter_the_bergs(edit worlds: Worlds) -> Cast {
  (hoda, mona) = (add_account("hoda", "host"), add_account("mona", "host"))
  karim = add_account("karim", "captain")
  for day in [5, 6] { _ = offer(karim, Boat { day }) }
  outsiders = [mona, karim, add_account("sayed", "captain"), admin(), anonymous()]
  _ = worlds.secretly_either(
    owner: hoda,
    outsiders,
    () => enter(hoda, 2, 617, days: [5, 6], name: "the Bergs"),
    () => enter(hoda, 2, 793, days: [5, 6], name: "the Bergs"),
  )

  expect outsiders.map(outsider => agree(outsider, 1, 1200).status()) == [404, 403, 403, 403, 401]
  expect outsiders.map(outsider => resume(outsider, 1).status()) == [404, 403, 403, 403, 401]
  expect outsiders.map(outsider => resize(outsider, 1, 3).status()) == [404, 403, 403, 403, 401]
  worlds.also_get(["/departures?limit=1", "/departures?status=open", "/parties?status=asked"])
  Cast { hoda, mona, karim }
}

test "a waiting party's limit makes no difference to a near miss, a list or a refusal" {
  set_time_limit(5m)
  two_worlds.run(with_server, worlds => {
    Cast { mona, karim, .. } = enter_the_bergs(edit worlds)
    expect enter(mona, 1, 900).text_at("status") == "waiting"
    expect karim.get("/departures/near-misses").int_at("items.size") == 2
    expect karim.delete("/departures/1/parties/1").text_at("code") == "no_place"
    expect agree(mona, 2, 600).text_at("code") == "no_place"
  })
}

test "nor does the limit of a party that's asked, booked, asked for more and moved" {
  set_time_limit(5m)
  two_worlds.run(with_server, worlds => {
    Cast { hoda, mona, karim } = enter_the_bergs(edit worlds)
    for _ in 0..2 { _ = enter(mona, 2, 600, days: [5, 6]) }
    expect standing(karim, 1) == "confirming, 1 asked 800, 2 asked 800, 3 asked 800"
    for fare in [799, 1300, 1600] {
      expect agree(mona, 2, fare).text_at("code") == "fare_changed"
    }

    _ = agree(hoda, 1, 800)
    for id in [2, 3] { _ = agree(mona, id, 800) }
    expect karim.delete("/departures/1/parties/1").text_at("code") == "has_confirmed"
    expect karim.get("/departures?status=booked").int_at("items.size") == 1

    expect mona.delete("/parties/3").status() == 204
    expect standing(karim, 1) == "confirming, 1 asked 1200 (agreed 800), 2 asked 1200 (agreed 800)"
    expect karim.delete("/departures/1/parties/1").status() == 204
    expect standing(karim, 2) == "confirming, 1 asked 1200, 2 asked 1200"
  })
}

test "nor does a limit that another party's resize would pass" {
  set_time_limit(5m)
  two_worlds.run(with_server, worlds => {
    Cast { mona, .. } = enter_the_bergs(edit worlds)
    expect enter(mona, 3, 2400).text_at("status") == "asked"
    expect [2, 1].map(people => outcome(resize(mona, 2, people))) == ["200", "409 too_few"]
  })
}

test "a limit goes to the database, and not to the log" {
  with_server(() => {
    (hoda, karim) = (add_account("hoda", "host"), add_account("karim", "captain"))
    since = checkpoint()
    _ = offer(karim)
    expect enter(hoda, 4, 7_654_321).text_at("status") == "asked"
    expect enter(hoda, 0, 7_654_321).status() == 400
    expect agree(hoda, 1, 1).status() == 409
    expect since.places_reached("7654321") == [:peer("sql")]
  })
}
