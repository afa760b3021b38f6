// The time that a party has to answer, and what happens when it's missed.
import keys
import tasks
import time
import server/scenarios
import server/test_db
import ./scenes {
  Boat, add_account, admin, agree, at, couple, deadlines, enter, let_the_job_run, moment_of,
  move_clock_to, offer, offer_with, outcome, party_of, resume, standing, statuses, test_keys,
  timed_boat, turn_down, wait_for_the_next_job, with_a_silent_couple, with_crew, with_timed_boat,
}

with scenarios
with Keys, keys.KeyChecks = test_keys()

// ## The time to answer

test "a captain may give parties from a minute to a week to answer" {
  with_crew((karim, _) => {
    for minutes in ["0", "10081", "1.5", `"60"`, "-1", "true"] {
      expect (minutes, offer_with(karim, "answer_minutes", minutes).status()) == (minutes, 400)
    }

    for minutes in ["1", "10080", "null"] {
      reply = offer_with(karim, "answer_minutes", minutes)
      expect reply.status() == 201 and reply.json_at("answer_minutes") == minutes
    }

    expect offer(karim).json_at("answer_minutes") == "null"
  })
}

test "with no answer_minutes, a party may answer until the boat leaves" {
  with_crew((karim, hoda) => {
    _ = offer(karim, Boat { day: 9 })
    at("10:00")
    _ = couple(hoda)
    expect couple(hoda).text_at("place.answer_by") == "2027-03-09T09:00:00+02:00"

    scenarios.move_clock(scenarios.day * 6)
    wait_for_the_next_job()
    expect statuses(hoda) == "asked asked"
    expect deadlines(karim, hoda) == "2027-03-09T09:00:00 2027-03-09T09:00:00"
  })
}

test "if the boat leaves sooner, that's the deadline, and its parties go back to waiting" {
  with_crew((karim, hoda) => {
    at("10:00")
    _ = offer(karim, Boat { ..timed_boat, day: 2, time: "10:30" })
    for _ in 0..2 { _ = enter(hoda, 2, 600, days: [2]) }
    expect deadlines(karim, hoda) == "10:30:00 10:30:00"

    at("10:30")
    wait_for_the_next_job()
    expect standing(karim, 1) == "lapsed" and statuses(hoda) == "waiting waiting"
  })
}

test "a higher fare starts the time afresh, and a lower one doesn't" {
  with_timed_boat((karim, hoda) => {
    for _ in 0..2 { _ = couple(hoda) }
    expect standing(karim, 1) == "confirming, 1 asked 1200, 2 asked 1200"
    expect deadlines(karim, hoda) == "11:00:00 11:00:00"

    at("10:10")
    expect agree(hoda, 1, 1200).json_at("place.answer_by") == "null"
    expect deadlines(karim, hoda) == "null 11:00:00"

    at("10:20")
    _ = couple(hoda)
    expect standing(karim, 1)
      == "confirming, 1 confirmed 800 (agreed 1200), 2 asked 800, 3 asked 800"
    expect deadlines(karim, hoda) == "null 11:00:00 11:20:00"

    at("10:40")
    _ = hoda.delete("/parties/3")
    expect standing(karim, 1) == "confirming, 1 confirmed 1200, 2 asked 1200"
    expect deadlines(karim, hoda) == "null 11:40:00"

    at("11:39")
    expect agree(hoda, 2, 1200).status() == 200
    expect standing(karim, 1) == "booked, 1 booked 1200, 2 booked 1200"
    expect deadlines(karim, hoda) == "null null"
  })
}

test "a booked party that's asked again has the whole time, rounded up to a second" {
  with_timed_boat((karim, hoda) => {
    for _ in 0..3 { _ = couple(hoda) }
    for id in 1..=3 { _ = agree(hoda, id, 800) }
    move_clock_to(moment_of("13:00:07.100"))
    _ = hoda.delete("/parties/3")
    expect deadlines(karim, hoda) == "14:00:08 14:00:08"
  })
}

test "a deadline has the offset that Aswan will have then" {
  with_crew((karim, hoda) => {
    // Summer time begins on the 30th of April.
    may_9 = 31 + 30 + 9
    _ = offer(karim, Boat { day: may_9, answer_minutes: 1440 })
    move_clock_to(time.parse("2027-04-29T09:59:59.5+02:00") else panic("it's a time"))
    expect enter(hoda, 4, 600, days: [may_9]).text_at("place.answer_by")
      == "2027-04-30T11:00:00+03:00"
  })
}

// ## Missing it

test "a party that misses its time can't answer, and is paused unprompted" {
  with_a_silent_couple((karim, hoda) => {
    at("10:59")
    scenarios.wait(60s)
    expect statuses(hoda) == "confirmed asked"

    scenarios.wait(600ms)
    expect outcome(agree(hoda, 2, 1200)) == "409 paused"
    expect outcome(turn_down(hoda, 2)) == "409 paused"
    expect outcome(karim.delete("/departures/1/parties/2")) == "409 no_place"

    wait_for_the_next_job()
    expect statuses(hoda) == "waiting paused" and standing(karim, 1) == "open"
    paused = hoda.get("/parties?status=paused")
    expect paused.int_at("items.size") == 1 and paused.int_at("items.0.id") == 2
    expect karim.get("/departures/1").json_at("shortfall")
      == `{"people_needed":2,"people_ready":2,"price_per_person":600.00}`
    expect outcome(agree(hoda, 2, 1200)) == "409 paused"
    expect outcome(turn_down(hoda, 2, departure_id: 7)) == "409 paused"
  })
}

test "those who are asked for more when a party is paused get their own time, and can miss it" {
  with_timed_boat((karim, hoda) => {
    for _ in 0..3 { _ = couple(hoda) }
    for id in [1, 2] { _ = agree(hoda, id, 800) }
    at("11:05")
    let_the_job_run()
    expect standing(karim, 1) == "confirming, 1 asked 1200 (agreed 800), 2 asked 1200 (agreed 800)"
    answer_by = time.parse(hoda.get("/parties/2").text_at("place.answer_by")) else panic("a time")
    expect moment_of("12:05:00") <= answer_by <= moment_of("12:05:15")

    _ = agree(hoda, 1, 1200)
    at("12:04")
    let_the_job_run()
    expect statuses(hoda) == "confirmed asked paused"
    at("12:06")
    let_the_job_run()
    expect statuses(hoda) == "waiting paused paused"
  })
}

test "all who are overdue leave together" {
  with_crew((karim, hoda) => {
    _ = offer(karim, Boat { ..timed_boat, seats: 6 })
    at("10:00")
    for _ in 0..3 { _ = couple(hoda, limit: 400) }
    _ = agree(hoda, 1, 800)
    for people in [2, 4] { _ = party_of(hoda, people, limit: 400) }

    at("11:01")
    let_the_job_run()
    expect standing(karim, 1) == "confirming, 1 confirmed 800, 5 asked 1600"
    expect statuses(hoda) == "confirmed paused paused waiting asked"
  })
}

test "a party is paused before any later change" {
  with_a_silent_couple((karim, hoda) => {
    move_clock_to(moment_of("11:00:00.500"))
    _ = couple(hoda)
    expect statuses(hoda) == "asked paused asked"
    expect standing(karim, 1) == "confirming, 1 asked 1200, 3 asked 1200"
    expect deadlines(karim, hoda) == "12:00:01 12:00:01"
  })
}

test "a party whose time ran out while the service was stopped is paused once it starts" {
  with_a_silent_couple((_, hoda) => {
    at("10:30")
    if each(true, false) { scenarios.send_sigterm() } else { scenarios.kill() }
    at("11:30")
    scenarios.start([])
    wait_for_the_next_job()
    expect statuses(hoda) == "waiting paused"
  })
}

test "nobody is paused once the boat's own time has come" {
  with_crew((karim, hoda) => {
    at("10:00")
    _ = offer(karim, Boat { ..timed_boat, day: 2, time: "11:15" })
    for _ in 0..2 { _ = enter(hoda, 2, 600, days: [2]) }
    expect deadlines(karim, hoda) == "11:00:00 11:00:00"

    at("11:30")
    expect outcome(agree(hoda, 1, 1200)) == "409 no_place"
    let_the_job_run()
    expect standing(karim, 1) == "lapsed" and statuses(hoda) == "waiting waiting"
  })
}

test "nor is anyone paused by a change that's under way as the boat leaves" {
  set_time_limit(5m)
  head_start = each(0..=20)
  with_crew((karim, hoda) => {
    at("10:00")
    _ = offer(karim, Boat { ..timed_boat, day: 2, time: "11:15" })
    _ = enter(hoda, 4, 600, days: [2])
    scenarios.set_peer("sql", :slow(500ms))
    before_leaving = 1s * head_start + 250ms
    move_clock_to(moment_of("11:15:00") - before_leaving)
    (_, as_it_left) = tasks.all(
      () => enter(hoda, 2, 600, days: [3]),
      () => {
        scenarios.wait(before_leaving)
        test_db.rows("select id from party where is_paused")
      },
    )

    scenarios.set_peer("sql", :ok)
    wait_for_the_next_job()
    expect test_db.rows("select id from party where is_paused") == as_it_left
    expect standing(karim, 1) == "lapsed"
    if head_start == 0 { expect as_it_left.is_empty() }
    if head_start == 20 { expect as_it_left.size == 1 }
  })
}

test "a paused party is offered nothing, can be withdrawn, and expires" {
  with_timed_boat((karim, hoda) => {
    for _ in 0..2 { _ = enter(hoda, 4, 600, days: [9, 10]) }
    at("11:01")
    expect offer(karim, Boat { day: 10 }).text_at("status") == "open"
    expect hoda.delete("/parties/1").status() == 204

    scenarios.move_clock(scenarios.day * 8)
    expect statuses(hoda) == "paused"
    scenarios.move_clock(scenarios.day)
    expect statuses(hoda) == "expired" and outcome(resume(hoda, 2)) == "409 not_paused"
  })
}

test "a paused party that has expired can neither answer nor be resumed" {
  with_timed_boat((_, hoda) => {
    expect party_of(hoda, 4).text_at("status") == "asked"
    at("11:01")
    let_the_job_run()
    expect statuses(hoda) == "paused"

    scenarios.move_clock(scenarios.day * 8)
    expect statuses(hoda) == "expired"
    expect outcome(agree(hoda, 1, 2400)) == "409 paused"
    expect outcome(turn_down(hoda, 1)) == "409 paused"
    expect outcome(resume(hoda, 1)) == "409 not_paused"
  })
}

test "a confirmation that races its deadline either books the trip, or counts for nothing" {
  set_time_limit(5m)
  head_start = each(0..=12)
  with_a_silent_couple((karim, hoda) => {
    // The job is now due as well. The deadline falls in each of their round trips to the database.
    scenarios.set_peer("sql", :slow(500ms))
    move_clock_to(moment_of("11:00:00") - 500ms * head_start - 250ms)
    (confirmation, _) = tasks.all(
      () => agree(hoda, 2, 1200),
      () => {
        scenarios.wait(500ms * head_start)
        enter(hoda, 2, 600, days: [3])
      },
    )

    scenarios.set_peer("sql", :ok)
    wait_for_the_next_job()
    if head_start == 0 { expect confirmation.status() == 409 }
    if head_start == 12 { expect confirmation.status() == 200 }
    expect (outcome(confirmation), statuses(hoda), standing(karim, 1)) is (
      "200",
      "booked booked waiting",
      "booked, 1 booked 1200, 2 booked 1200",
    ) | ("409 paused", "waiting paused waiting", "open")
  })
}

// ## Several boats

test "boats are refilled in the order in which they're offered to parties" {
  with_crew((karim, hoda) => {
    for day in [10, 9] { _ = offer(karim, Boat { ..timed_boat, day }) }
    at("10:00")
    for day in [10, 9] {
      _ = enter(hoda, 2, 600, days: [day])
      _ = enter(hoda, 6, 600, days: [day])
    }

    for (id, departure_id) in [(1, 1), (3, 2)] { _ = agree(hoda, id, 600, departure_id) }
    expect enter(hoda, 6, 600, days: [9, 10]).text_at("status") == "waiting"

    at("11:01")
    let_the_job_run()
    expect standing(karim, 2) == "confirming, 3 confirmed 600, 5 asked 1800"
    expect standing(karim, 1) == "open"
  })
}

test "a party that one boat lets go can fill the gap in the next" {
  with_timed_boat((karim, hoda) => {
    _ = offer(karim, Boat { ..timed_boat, day: 10 })
    _ = enter(hoda, 2, 600, days: [9, 10])
    for day in [9, 10, 10] { _ = enter(hoda, 2, 600, days: [day]) }
    for (id, departure_id) in [(1, 1), (3, 2)] { _ = agree(hoda, id, 1200, departure_id) }

    at("11:01")
    let_the_job_run()
    expect standing(karim, 1) == "open"
    expect standing(karim, 2) == "confirming, 1 asked 1200, 3 confirmed 1200"
  })
}

test "a party that ends the pausing on the departure where it began keeps its confirmation" {
  with_crew((karim, hoda) => {
    for day in [9, 10] { _ = offer(karim, Boat { ..timed_boat, day, seats: 4 }) }
    at("10:00")
    for _ in 0..2 { _ = couple(hoda) }
    _ = enter(hoda, 2, 600, days: [9, 10])
    _ = enter(hoda, 2, 600, days: [10])
    for (id, departure_id) in [(1, 1), (3, 2)] { _ = agree(hoda, id, 1200, departure_id) }

    at("11:01")
    let_the_job_run()
    expect standing(karim, 1) == "confirming, 1 confirmed 1200, 3 asked 1200"
    expect [1, 3].map(id => hoda.get("/parties/{id}").json_at("place.confirmed_fare"))
      == ["1200.00", "null"]
    expect standing(karim, 2) == "open"
    _ = agree(hoda, 3, 1200)
    expect standing(karim, 1) == "booked, 1 booked 1200, 3 booked 1200"
  })
}

test "a deadline stays put if a later boat's party fills the gap, so that the fare doesn't rise" {
  // With a limit of 600, party 4 loses its place in between, and so gets a new one.
  (limit, deadline) = each((1200, "11:30:00"), (600, "12:01:00"))
  with_timed_boat((karim, hoda) => {
    _ = offer(karim, Boat { ..timed_boat, day: 10 })
    _ = party_of(hoda, 6)
    _ = enter(hoda, 6, 300, days: [9, 10])
    _ = enter(hoda, 2, 300, days: [10])
    _ = agree(hoda, 2, 1800, departure_id: 2)
    at("10:30")
    _ = couple(hoda, limit)
    expect standing(karim, 1) == "confirming, 1 asked 1800, 4 asked 600"

    at("11:01")
    _ = offer(karim, Boat { day: 20 })
    expect standing(karim, 1) == "confirming, 2 asked 1800, 4 asked 600"
    expect deadlines(karim, hoda) == "12:01:00 {deadline}"
  })
}

// ## Resuming

test "only its own host resumes a paused party, which is then asked afresh" {
  with_a_silent_couple((karim, hoda) => {
    mona = add_account("mona", "host")
    expect outcome(resume(hoda, 2)) == "409 not_paused"
    at("11:01")
    expect outcome(agree(hoda, 2, 1200)) == "409 paused"
    let_the_job_run()
    expect outcome(resume(hoda, 1)) == "409 not_paused"
    expect [mona, karim, admin()].map(other => resume(other, 2).status()) == [404, 403, 403]
    expect statuses(hoda) == "waiting paused"

    at("11:30")
    reply = resume(hoda, 2)
    expect reply.status() == 200 and reply.body == hoda.get("/parties/2").body
    expect standing(karim, 1) == "confirming, 1 asked 1200, 2 asked 1200"
    expect deadlines(karim, hoda) == "12:30:00 12:30:00"
    for id in [1, 2] {
      expect hoda.get("/parties/{id}").json_at("place.confirmed_fare") == "null"
    }
  })
}

test "a booked trip outlasts silent newcomers, who keep their turn when they're resumed" {
  with_timed_boat((karim, hoda) => {
    for _ in 0..2 { _ = couple(hoda) }
    for id in [1, 2] { _ = agree(hoda, id, 1200) }
    for _ in 0..4 { _ = couple(hoda) }
    booking = "booked, 1 booked 600 (agreed 1200), 2 booked 600 (agreed 1200)"
    expect standing(karim, 1) == "{booking}, 3 asked 600, 4 asked 600"

    at("11:01")
    let_the_job_run()
    expect statuses(hoda) == "booked booked paused paused asked asked"
    expect standing(karim, 1) == "{booking}, 5 asked 600, 6 asked 600"
    for id in [5, 6] { _ = agree(hoda, id, 600) }
    expect standing(karim, 1) == "booked, 1 booked 600, 2 booked 600, 5 booked 600, 6 booked 600"

    _ = couple(hoda)
    for id in [4, 3] { _ = resume(hoda, id) }
    expect statuses(hoda) == "booked booked waiting waiting booked booked waiting"
    _ = hoda.delete("/parties/6")
    expect standing(karim, 1)
      == "confirming, 1 confirmed 600, 2 confirmed 600, 3 asked 600, 5 confirmed 600"
  })
}

test "a resumed party's earlier declines stand, and being given up on doesn't pause it" {
  with_timed_boat((karim, hoda) => {
    for day in [10, 11] { _ = offer(karim, Boat { ..timed_boat, day }) }
    _ = enter(hoda, 4, 600, days: [9, 10, 11])
    _ = turn_down(hoda, 1)
    expect karim.delete("/departures/2/parties/1").status() == 204
    expect standing(karim, 3) == "confirming, 1 asked 2400"

    // The lists don't have to show that it's paused yet.
    at("11:01")
    expect resume(hoda, 1).int_at("place.departure_id") == 3
    expect deadlines(karim, hoda, departure_id: 3) == "12:01:00"
  })
}
