// The time that a party has to answer, and what happens when it's missed.
import keys
import sql
import time
import server/db { Schema }
import server/scenarios { Reply, TestClient, checkpoint }
import server/test_db
import ./database { Migrations }
import ./main
import ./scenes {
  admin, agree, departure_json, enter, march, offer, standing, test_keys, with_crew, with_token,
}

with scenarios
with Keys, keys.KeyChecks = test_keys()

fn timed_json(minutes: Str = "60", day: Int = 9) -> Text {
  departure_json(day).replace("}", ",\"answer_minutes\":{minutes}}")
}

fn offer_timed(captain: TestClient, minutes: Str = "60", day: Int = 9) -> Reply {
  captain.post("/departures", timed_json(minutes, day))
}

fn couple(host: TestClient, limit: Int = 600) -> Reply { enter(host, 2, limit, days: [9]) }

// These scenes are on the 2nd of March.
fn moment_of(clock: Str) -> Moment {
  time.parse("{march(2)}T{clock}+02:00") else panic("it's a time of day")
}

fn move_clock_to(moment: Moment) {
  scenarios.move_clock(moment - Moment.from_ms(checkpoint().at))
}

// It's half a second early, so that the next few requests' times are rounded up to this minute.
fn at(minute: Str) { move_clock_to(moment_of("{minute}:00") - 500ms) }

// Starts at 10:00 with departure 1, which is a week ahead and gives an hour to answer.
fn with_timed_boat(scene: fn(TestClient, TestClient)) {
  with_crew((karim, hoda) => {
    _ = offer_timed(karim)
    at("10:00")
    scene(karim, hoda)
  })
}

// Each party's `answer_by` on a departure, as in "null 11:00:00". Host and captain have to agree.
fn deadlines(captain: TestClient, host: TestClient, departure_id: Int = 1) -> Text {
  reply = captain.get("/departures/{departure_id}")
  shown = List.filled_by(reply.int_at("parties.size"), i => {
    answer_by = reply.json_at("parties.{i}.answer_by")
    id = reply.int_at("parties.{i}.id")
    expect host.get("/parties/{id}").json_at("place.answer_by") == answer_by
    answer_by.replace("\"", "").replace("{march(2)}T", "").replace("+02:00", "")
  })

  shown.join(" ")
}

fn statuses(host: TestClient) -> Text {
  reply = host.get("/parties")
  List.filled_by(reply.int_at("items.size"), i => reply.text_at("items.{i}.status")).join(" ")
}

// ## The time to answer

test "a captain may give parties from a minute to a week to answer" {
  with_crew((karim, _) => {
    for minutes in ["0", "10081", "1.5", `"60"`, "-1", "true"] {
      expect (minutes, offer_timed(karim, minutes).status()) == (minutes, 400)
    }

    for minutes in ["1", "10080", "null"] {
      reply = offer_timed(karim, minutes)
      expect reply.status() == 201 and reply.json_at("answer_minutes") == minutes
    }

    expect karim.post("/departures", departure_json()).json_at("answer_minutes") == "null"
  })
}

test "with no answer_minutes, a party may answer until the boat leaves" {
  with_crew((karim, hoda) => {
    _ = offer(karim, day: 9)
    at("10:00")
    _ = couple(hoda)
    expect couple(hoda).text_at("place.answer_by") == "2027-03-09T09:00:00+02:00"

    scenarios.move_clock(scenarios.day * 6)
    scenarios.wait(2m)
    expect statuses(hoda) == "asked asked"
    expect deadlines(karim, hoda) == "2027-03-09T09:00:00 2027-03-09T09:00:00"
  })
}

test "so may a party that was asked before there were deadlines" {
  saved: Sql = """
    insert into account (name, role) values ('karim', 'captain'), ('hoda', 'host');
    insert into landing (name) values ('Kom Ombo');
    insert into departure (captain_id, landing_id, day, time, nights, leaves_at, seats, price)
      values (2, 1, '2027-03-09', '09:00', 0, '2027-03-09 07:00Z', 8, 2400);
    insert into party (host_id, name, people, free_days, landing_ids, max_per_person)
      select 3, n, 2, array[date '2027-03-09'], array[1], 600 from generate_series(1, 2) n;
    with trip as (update departure set status = 'confirming')
    insert into place values (1, 1, 0, 'asked', 1200, null), (2, 1, 1, 'asked', 1200, null);
    update place set status = 'confirmed', confirmed_fare = 1200, confirmations = 1
      where party_id = 1
    """
  test_db.run(main.main, Migrations.steps[..27], inserts: [saved], () => {
    karim = with_token("karim", admin().post("/accounts/2/token", "").text_at("token"))
    hoda = with_token("hoda", admin().post("/accounts/3/token", "").text_at("token"))
    expect karim.get("/departures/1").json_at("answer_minutes") == "null"

    scenarios.move_clock(scenarios.day * 6)
    scenarios.wait(2m)
    expect deadlines(karim, hoda) == "null 2027-03-09T09:00:00"
    expect agree(hoda, 2, 1200).text_at("status") == "booked"
  })
}

test "if the boat leaves sooner, that's the deadline, and its parties go back to waiting" {
  with_crew((karim, hoda) => {
    at("10:00")
    _ = karim.post("/departures", timed_json(day: 2).replace("09:00", "10:30"))
    for _ in 0..2 { _ = enter(hoda, 2, 600, days: [2]) }
    expect deadlines(karim, hoda) == "10:30:00 10:30:00"

    at("10:30")
    scenarios.wait(80s)
    expect standing(karim, 1) == "lapsed" and statuses(hoda) == "waiting waiting"
  })
}

test "a higher fare starts the time afresh, and a lower one doesn't" {
  with_timed_boat((karim, hoda) => {
    for _ in 0..2 { _ = couple(hoda) }
    expect standing(karim, 1) == "confirming, 1 asked 1200, 2 asked 1200"
    expect deadlines(karim, hoda) == "11:00:00 11:00:00"

    at("10:10")
    expect agree(hoda, 1, 1200).json_at("place.answer_by") == "null"
    expect deadlines(karim, hoda) == "null 11:00:00"

    at("10:20")
    _ = couple(hoda)
    expect standing(karim, 1)
      == "confirming, 1 confirmed 800 (agreed 1200), 2 asked 800, 3 asked 800"
    expect deadlines(karim, hoda) == "null 11:00:00 11:20:00"

    at("10:40")
    _ = hoda.delete("/parties/3")
    expect standing(karim, 1) == "confirming, 1 confirmed 1200, 2 asked 1200"
    expect deadlines(karim, hoda) == "null 11:40:00"

    at("11:39")
    expect agree(hoda, 2, 1200).status() == 200
    expect standing(karim, 1) == "booked, 1 booked 1200, 2 booked 1200"
    expect deadlines(karim, hoda) == "null null"
  })
}

test "a booked party that's asked again has the whole time, rounded up to a second" {
  with_timed_boat((karim, hoda) => {
    for _ in 0..3 { _ = couple(hoda) }
    for id in 1..=3 { _ = agree(hoda, id, 800) }
    move_clock_to(moment_of("13:00:07.100"))
    _ = hoda.delete("/parties/3")
    expect deadlines(karim, hoda) == "14:00:08 14:00:08"
  })
}

test "a deadline has the offset that Aswan will have then" {
  with_crew((karim, hoda) => {
    // Summer time begins on the 30th of April.
    _ = karim.post("/departures", timed_json("1440").replace(march(9), "2027-05-09"))
    move_clock_to(time.parse("2027-04-29T09:59:59.5+02:00") else panic("it's a time"))
    party =
      `{"name":"a","people":4,"free_days":["2027-05-09"],"landing_ids":[1],"max_per_person":600}`
    expect hoda.post("/parties", party).text_at("place.answer_by") == "2027-04-30T11:00:00+03:00"
  })
}
