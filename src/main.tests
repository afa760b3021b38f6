import keys
import server/access_test { Customer }
import server/db { Schema }
import server/request_search
import server/scenarios { TestClient, anonymous }
import server/test_db
import ./scenes {
  Boat, add_account, admin, agree, enter, offer, resize, resume, standing, test_keys, turn_down,
  with_booked_trip, with_crew, with_server, with_token,
}

with scenarios
with Keys, KeyChecks = test_keys()

test "only staff hand out tokens, and a new token ends the last one" {
  with_server(() => {
    hoda = add_account("hoda", "host")
    expect anonymous().post("/accounts/2/token", "").status() == 401
    expect hoda.post("/accounts/2/token", "").status() == 403
    expect hoda.post("/accounts", `{"name":"me","role":"staff"}`).status() == 403
    expect admin().post("/accounts/2/token", "").status() == 201
    expect hoda.post("/accounts/2/token", "").status() == 401
  })
}

test "whoever's token is issued, that account has just one that works" {
  with_server(() => {
    holders = [admin()] + Role.all.map(role => add_account("a {role.name}", role.name))
    at = each(0..4)
    reply = admin().post("/accounts/{at + 1}/token", "")
    var tokens: List<TestClient> = [holders[at]]
    if reply.status() == 201 { tokens.push(with_token("new", reply.text_at("token"))) }
    expect tokens.count(holder => holder.get("/landings").status() == 200) == 1
  })
}

test "the admin's token is a setting, so nobody can issue that account another" {
  with_server(() => {
    refusal = add_account("samir", "staff").post("/accounts/1/token", "")
    expect refusal.status() == 409 and refusal.text_at("code") == "is_admin"
    expect admin().get("/landings").status() == 200
  })
}

test "staff keep the list of landings, and everyone who is signed in reads it" {
  with_server(() => {
    hoda = add_account("hoda", "host")
    expect hoda.post("/landings", `{"name":"Daraw"}`).status() == 403
    expect admin().post("/landings", `{"name":" "}`).status() == 400
    expect admin().post("/landings", `{"name":"Daraw"}`).status() == 201
    expect admin().post("/landings", `{"name":"Daraw"}`).text_at("code") == "name_taken"
    expect hoda.get("/landings").contains("Daraw")
    expect anonymous().get("/landings").status() == 401
  })
}

test "a party that's sent again after a fault is entered and placed once" {
  set_time_limit(5m)
  with_crew((karim, host) => {
    _ = offer(karim)
    hoda = host.with_header("idempotency-key", "k")
    _ = simulate(() => enter(hoda, 4, 600))
    expect enter(hoda, 4, 600).status() == 201
    expect hoda.get("/parties").int_at("items.size") == 1
    expect karim.get("/departures/1").int_at("parties.size") == 1
  })
}

test "a withdrawal happens whole or not at all, whatever fails" {
  set_time_limit(5m)
  with_booked_trip((karim, hoda) => {
    reply = simulate(() => hoda.delete("/parties/3"))
    if hoda.get("/parties/3").status() == 404 {
      expect standing(karim, 1)
        == "confirming, 1 asked 1200 (agreed 800), 2 asked 1200 (agreed 800)"
    } else {
      expect reply.end is not :status(204)
      expect standing(karim, 1) == "booked, 1 booked 800, 2 booked 800, 3 booked 800"
    }
  })
}

test "a resize happens whole or not at all, whatever fails" {
  set_time_limit(5m)
  with_booked_trip((karim, hoda) => {
    reply = simulate(() => resize(hoda, 3, 4))
    if hoda.get("/parties/3").int_at("people") == 4 {
      others = "1 confirmed 600 (agreed 800), 2 confirmed 600 (agreed 800)"
      expect standing(karim, 1) == "confirming, {others}, 3 asked 1200 (agreed 800)"
    } else {
      expect reply.end is not :status(200)
      expect standing(karim, 1) == "booked, 1 booked 800, 2 booked 800, 3 booked 800"
    }
  })
}

// A host and a captain whose days nobody else uses, so that they share no boat with the others.
fn set_up_pair(name: Str) -> Customer {
  (host, captain) = (add_account("{name} house", "host"), add_account("{name} boat", "captain"))
  first_day = if name == access_test.names[0] { 5 } else { 15 }
  groups = [0, 1, 2].map(n => {
    departure_id = offer(captain, Boat { day: first_day + n }).int_at("id")
    ids = [2, 2, 2, 2].map(
      people => enter(host, people, 600, [first_day + n], name: name).int_at("id")
    )
    (departure_id, ids)
  })

  _ = offer(captain, Boat { day: first_day + 3 })
  _ = enter(host, 2, 600, [first_day + 3], name: name)
  paused_ids = enter_and_pause(host, captain, first_day + 4, name)
  read_second_pages(host, captain)

  // The answers come last, so that the test can have others try them first.
  for (departure_id, ids) in groups {
    expect captain.delete("/departures/{departure_id}/parties/{ids[2]}").status() == 204
  }

  for (departure_id, ids) in groups {
    expect agree(host, ids[0], 800, departure_id).status() == 200
    expect turn_down(host, ids[1], departure_id).status() == 200
    expect resize(host, ids[3], 3).status() == 200
  }

  expect resume(host, paused_ids[0]).status() == 200
  as_customer(host, captain)
}

// Their departure is then canceled, so no deadline is left to pass during the test.
fn enter_and_pause(host: TestClient, captain: TestClient, day: Int, name: Str) -> List<Int> {
  departure_id = offer(captain, Boat { day, answer_minutes: 1 }).int_at("id")
  ids = List.filled_by(4, _ => enter(host, 2, 600, [day], name: name).int_at("id"))
  scenarios.move_clock(2m)
  expect captain.delete("/departures/{departure_id}").status() == 204
  ids
}

fn read_second_pages(host: TestClient, captain: TestClient) {
  _ = host.get("/parties?after={host.get("/parties?limit=1").text_at("next")}")
  _ = captain.get("/departures?after={captain.get("/departures?limit=1").text_at("next")}")
}

fn as_customer(host: TestClient, captain: TestClient) -> Customer {
  Customer {
    people: [host, captain],
    staff: [admin()],
    staff_only: ["/accounts/*", "POST /landings", "DELETE /landings/:id"],
    refused: [(host, "/departures/*"), (captain, "/parties/*")],
  }
}

test "each route keeps hosts and captains to their own parties and departures" {
  set_time_limit(10m)
  access_test.run(with_server, set_up_pair, [
    :shared("GET /landings"),
    // The test would take a headcount for the party or the departure with that id.
    :shared_input("POST /parties/:id/resize", "people"),
    // A new party or departure is meant to be matched with anyone's, which would look like a leak
    // in every other route. The next test covers these two.
    :untested("POST /parties"),
    :untested("POST /departures"),
  ])
}

const esna = 901

// The access test would take a landing with a low id for the party or the departure with that id.
fn with_only_esna(scene: fn()) {
  test_db.run(
    main,
    database.Migrations.steps,
    inserts: ["insert into landing values (901, 'Esna')"],
    scene,
  )
}

// No party can afford any boat, so nobody has a reason to be shown anyone else.
fn set_up_unmatched_pair(name: Str) -> Customer {
  (host, captain) = (add_account("{name} house", "host"), add_account("{name} boat", "captain"))
  for day in [5, 6] {
    _ = offer(captain, Boat { day, landing_id: esna })
    id = enter(host, 2, 100, [day], [esna], name).int_at("id")
    expect resize(host, id, 3).status() == 200
  }

  read_second_pages(host, captain)
  as_customer(host, captain)
}

// The test copies a route's first request, so the first token that's issued is that of staff.
fn set_up_with_office(name: Str) -> Customer {
  office = add_account("{name} office", "staff")
  pair = set_up_unmatched_pair(name)
  Customer {
    ..pair,
    staff: [admin(), office],
    never_changes: [
      (
        pair.people + [office],
        "select account::text from account where role = 'staff' order by id",
      ),
    ],
  }
}

// These need a group, and the first access test covers them.
const routes_for_groups: List<access_test.Exception> = [
  :untested("GET /departures/:id"),
  :untested("POST /parties/:id/confirm"),
  :untested("POST /parties/:id/decline"),
  :untested("POST /parties/:id/resume"),
  :untested("DELETE /departures/:id/parties/:party_id"),
  :untested("GET /departures/near-misses"),
]

test "adding a party or a departure shows and changes nobody else's, unless they share a boat" {
  set_time_limit(10m)
  access_test.run(
    with_only_esna,
    set_up_unmatched_pair,
    routes_for_groups + [:shared("GET /landings")],
  )
}

test "no route lets anyone but the admin add or change a staff account" {
  set_time_limit(10m)
  access_test.run(
    with_only_esna,
    set_up_with_office,
    routes_for_groups + [:shared("GET /landings")],
    read_rows: test_db.rows,
  )
}

test "no sequence of requests breaks a rule of the database, or gets a 500" (
  seed: request_search.Seed,
) {
  set_time_limit(10m)
  request_search.run(with_server, seed, set_up_pair)
}

test "neither the captain nor another host on the boat is shown a party's limit" {
  with_crew((karim, hoda) => {
    _ = offer(karim)
    _ = enter(hoda, 4, 777, name: "the Bergs")
    shared = enter(add_account("mona", "host"), 2, 400)
    expect shared.text_at("status") == "asked"
    expect not shared.body.contains("777") and not shared.body.contains("Bergs")

    departure = karim.get("/departures/1").body
    expect departure.contains("Bergs") and not departure.contains("777")
  })
}
