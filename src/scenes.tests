// Helpers for the tests that run the real server beside an empty database, on a simulated network
// and clock. That starts on 2027-03-01, at 11:00 in Aswan.
import json
import keys { FakeKeys }
import time { Date }
import server/db { Schema }
import server/scenarios { Reply, TestClient, as_user, checkpoint }
import server/test_db
import ./database
import ./main

const admin_token: Str = "the admin's token for tests"

pub const kom_ombo = 1
pub const edfu = 2

// ## The server and its accounts

// The test database accepts any client, so its password is empty.
pub fn test_keys() -> FakeKeys {
  FakeKeys.with_keys([("DATABASE_URL", "".bytes), ("ADMIN_TOKEN", admin_token.bytes)])
}

pub fn with_server(scene: fn()) {
  test_db.run(
    main.main,
    database.Migrations.steps,
    inserts: ["insert into landing (name) values ('Kom Ombo'), ('Edfu')"],
    scene,
  )
}

pub fn with_no_landings(scene: fn()) { test_db.run(main.main, database.Migrations.steps, scene) }

pub fn with_token(name: Str, token: Str) -> TestClient {
  as_user(name).with_header("authorization", "Bearer {token}")
}

pub fn admin() -> TestClient { with_token("admin", admin_token) }

pub fn with_new_token(name: Str, account_id: Int) -> TestClient {
  with_token(name, admin().post("/accounts/{account_id}/token", "").text_at("token"))
}

pub fn add_account(name: Str, role: Str) -> TestClient {
  body = json.object().text("name", name).text("role", role).finish()
  with_new_token(name, admin().post("/accounts", body).int_at("id"))
}

// ## Requests

pub fn post_landing(name: Str) -> Reply {
  admin().post("/landings", json.object().text("name", name).finish())
}

pub fn delete_landing(id: Int) -> Reply { admin().delete("/landings/{id}") }

// Days past the 31st run on into later months.
pub fn march(day: Int) -> Text {
  date = Date.of(2027, 2, 28)?.plus_days(day) else panic("it's a date")
  "{date}"
}

// A departure to offer. Its day is in March, and its price is in pounds.
pub data Boat {
  landing_id: Int = kom_ombo,
  day: Int = 5,
  time: Text = "09:00",
  nights: Int = 0,
  seats: Int = 8,
  price: Int = 2400,
  answer_minutes: Int? = none,
}

pub const timed_boat = Boat { day: 9, answer_minutes: 60 }

// A field that the body already has keeps its value.
fn Boat.add_to(self, take body: json.Writer) -> Text {
  filled = body
    .put("landing_id", @landing_id)
    .put("day", march(@day))
    .put("time", @time)
    .put("nights", @nights)
    .put("seats", @seats)
    .put("price", @price)
  minutes = @answer_minutes else return filled.finish()
  filled.put("answer_minutes", minutes).finish()
}

pub fn offer(captain: TestClient, boat: Boat = Boat {}) -> Reply {
  captain.post("/departures", boat.add_to(json.object()))
}

// Offers the usual boat with any JSON in one field, for values that a Boat can't hold.
pub fn offer_with(captain: TestClient, field: Str, value: Str) -> Reply {
  captain.post("/departures", Boat {}.add_to(json.object().raw(field, value)))
}

pub fn enter(
  host: TestClient,
  people: Int,
  max_per_person: Int,
  days: [Int] = [5],
  landing_ids: [Int] = [kom_ombo],
  name: Str = "guests",
) -> Reply {
  body = json.object()
    .put("name", name)
    .put("people", people)
    .put("free_days", days.map(day => march(day)))
    .put("landing_ids", landing_ids)
    .put("max_per_person", max_per_person)
  host.post("/parties", body.finish())
}

// These are free only on `timed_boat`'s day.
pub fn party_of(host: TestClient, people: Int, limit: Int = 600) -> Reply {
  enter(host, people, limit, days: [9])
}

pub fn couple(host: TestClient, limit: Int = 600) -> Reply { party_of(host, 2, limit) }

pub fn agree(host: TestClient, party_id: Int, fare: Int, departure_id: Int = 1) -> Reply {
  body = json.object().put("departure_id", departure_id).put("fare", fare).finish()
  host.post("/parties/{party_id}/confirm", body)
}

pub fn turn_down(host: TestClient, party_id: Int, departure_id: Int = 1) -> Reply {
  host.post("/parties/{party_id}/decline", json.object().put("departure_id", departure_id).finish())
}

pub fn resume(caller: TestClient, party_id: Int) -> Reply {
  caller.post("/parties/{party_id}/resume", `{}`)
}

pub fn resize(caller: TestClient, party_id: Int, people: Int) -> Reply {
  caller.post("/parties/{party_id}/resize", json.object().put("people", people).finish())
}

// ## The clock

// A time of day on the 2nd of March.
pub fn moment_of(clock: Str) -> Moment {
  time.parse("{march(2)}T{clock}+02:00") else panic("it's a time of day")
}

pub fn move_clock_to(moment: Moment) {
  scenarios.move_clock(moment - Moment.from_ms(checkpoint().at))
}

// It's half a second early, so that the next few requests' times are rounded up to this minute.
pub fn at(minute: Str) { move_clock_to(moment_of("{minute}:00") - 500ms) }

// The job that pauses parties and closes departures is due once a minute, and starts up to ten
// seconds late.
const job_delay = 15s

// Use this once the clock has been moved by a minute or more, which makes the job due.
pub fn let_the_job_run() { scenarios.wait(job_delay) }

// Use this if the job may only just have run.
pub fn wait_for_the_next_job() { scenarios.wait(1m + job_delay) }

// ## What people are shown

// As in "201" or "409 name_taken".
pub fn outcome(reply: Reply) -> Text {
  if reply.status() is 400 | 409 {
    "{reply.status()} {reply.text_at("code")}"
  } else {
    "{reply.status()}"
  }
}

// Describes a departure as its captain sees it, as in "confirming, 1 asked 1200 (agreed 800)".
pub fn standing(captain: TestClient, departure_id: Int) -> Text {
  reply = captain.get("/departures/{departure_id}")
  var line = reply.text_at("status")
  for i in 0..reply.int_at("parties.size") {
    (fare, agreed) =
      (reply.json_at("parties.{i}.fare"), reply.json_at("parties.{i}.confirmed_fare"))
    line += ", {reply.int_at("parties.{i}.id")} {reply.text_at("parties.{i}.status")} {fare}"
    if agreed != "null" and agreed != fare { line += " (agreed {agreed})" }
  }

  line.replace(".00", "")
}

// Each party's `answer_by` on a departure, as in "null 11:00:00". Host and captain have to agree.
pub fn deadlines(captain: TestClient, host: TestClient, departure_id: Int = 1) -> Text {
  reply = captain.get("/departures/{departure_id}")
  shown = List.filled_by(reply.int_at("parties.size"), i => {
    answer_by = reply.json_at("parties.{i}.answer_by")
    id = reply.int_at("parties.{i}.id")
    expect host.get("/parties/{id}").json_at("place.answer_by") == answer_by
    answer_by.replace("\"", "").replace("{march(2)}T", "").replace("+02:00", "")
  })

  shown.join(" ")
}

// The status of each of a host's parties, as in "confirmed asked".
pub fn statuses(host: TestClient) -> Text {
  reply = host.get("/parties")
  List.filled_by(reply.int_at("items.size"), i => reply.text_at("items.{i}.status")).join(" ")
}

pub fn listed_names() -> List<Text> {
  page = admin().get("/landings")
  List.filled_by(page.int_at("items.size"), at => page.text_at("items.{at}.name"))
}

// ## How scenes begin

// Starts with a captain and a host.
pub fn with_crew(scene: fn(TestClient, TestClient)) {
  with_server(() => scene(add_account("karim", "captain"), add_account("hoda", "host")))
}

// Starts with parties of these sizes booked on departure 1, which by default is three couples at
// 800 each. Their limits are 600, and they're free on the next day too.
pub fn with_booked_trip(
  sizes: [Int] = [2, 2, 2],
  boat: Boat = Boat {},
  scene: fn(TestClient, TestClient),
) {
  with_crew((karim, hoda) => {
    _ = offer(karim, boat)
    for people in sizes { _ = enter(hoda, people, 600, days: [boat.day, boat.day + 1]) }

    var expected: Text = "booked"
    for index, people in sizes {
      (id, fare) = (index + 1, boat.price * people / sizes.sum())
      _ = agree(hoda, id, fare)
      expected += ", {id} booked {fare}"
    }

    expect standing(karim, 1) == expected
    scene(karim, hoda)
  })
}

// Starts at 10:00 with departure 1, which is a week ahead and gives an hour to answer.
pub fn with_timed_boat(scene: fn(TestClient, TestClient)) {
  with_crew((karim, hoda) => {
    _ = offer(karim, timed_boat)
    at("10:00")
    scene(karim, hoda)
  })
}

// Starts with two couples that were asked at 10:00. Only the first has confirmed.
pub fn with_a_silent_couple(scene: fn(TestClient, TestClient)) {
  with_timed_boat((karim, hoda) => {
    for _ in 0..2 { _ = couple(hoda) }
    _ = agree(hoda, 1, 1200)
    expect deadlines(karim, hoda) == "null 11:00:00"
    scene(karim, hoda)
  })
}
