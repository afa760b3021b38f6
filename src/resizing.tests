// A host changes a party's size. The boat has 8 seats, costs 2,400 and gives an hour to answer.
import keys
import server/scenarios
import server/test_db
import ./scenes {
  Boat, add_account, admin, agree, at, couple, deadlines, enter, let_the_job_run, offer, outcome,
  party_of, resize, resume, standing, statuses, test_keys, timed_boat, turn_down,
  with_a_silent_couple, with_booked_trip, with_timed_boat,
}

with scenarios
with Keys, keys.KeyChecks = test_keys()

// On this one, a newcomer may answer until it leaves.
const untimed_boat = Boat { ..timed_boat, answer_minutes: none }

fn saved_rows() -> List<List<Text?>> {
  test_db.rows("""
    select party::text, place::text, departure::text
    from party left join place on party_id = party.id cross join departure
    order by party.id
    """)
}

// ## Without a place

test "only its own host resizes a party, and only to a size that a new one could have" {
  with_timed_boat((karim, hoda) => {
    before = couple(hoda).body
    for people in ["0", "61", "1.5", `"3"`, "null", `3,"max_per_person":900`] {
      expect (people, hoda.post("/parties/1/resize", "\{\"people\":{people}}").status())
        == (people, 400)
    }

    expect hoda.post("/parties/1/resize", `{}`).status() == 400
    others = [add_account("mona", "host"), karim, admin()]
    expect others.map(other => resize(other, 1, 3).status()) == [404, 403, 403]
    expect hoda.get("/parties/1").body == before
    expect resize(hoda, 1, 60).body == before.replace(`"people":2`, `"people":60`)
  })
}

test "a waiting party is matched at once at its new size" {
  with_timed_boat((karim, hoda) => {
    _ = couple(hoda)
    expect resize(hoda, 1, 3).text_at("status") == "waiting"
    expect karim.get("/departures/1").json_at("shortfall")
      == `{"people_needed":1,"people_ready":3,"price_per_person":600.00}`

    reply = resize(hoda, 1, 4)
    expect reply.status() == 200 and reply.body == hoda.get("/parties/1").body
    expect reply.text_at("status") == "asked" and reply.json_at("place.fare") == "2400.00"
  })
}

test "a resized party keeps its turn and its declines" {
  with_timed_boat((karim, hoda) => {
    for people in [2, 2, 2, 2, 3, 2] { _ = party_of(hoda, people) }
    expect resize(hoda, 5, 2).text_at("status") == "waiting"
    _ = turn_down(hoda, 4)
    expect standing(karim, 1) == "confirming, 1 asked 600, 2 asked 600, 3 asked 600, 5 asked 600"
    expect statuses(hoda) == "asked asked asked waiting asked waiting"

    expect resize(hoda, 4, 1).status() == 200
    for id in [6, 5] { _ = hoda.delete("/parties/{id}") }
    expect standing(karim, 1) == "confirming, 1 asked 800, 2 asked 800, 3 asked 800"
    expect statuses(hoda) == "asked asked asked waiting"
  })
}

test "an overdue party is paused before it's resized, and stays paused" {
  with_a_silent_couple((karim, hoda) => {
    at("11:00")
    scenarios.wait(600ms)
    reply = resize(hoda, 2, 4)
    expect reply.text_at("status") == "paused" and reply.int_at("people") == 4
    expect statuses(hoda) == "waiting paused"
    expect karim.get("/departures/1").json_at("shortfall")
      == `{"people_needed":2,"people_ready":2,"price_per_person":600.00}`

    _ = resume(hoda, 2)
    expect standing(karim, 1) == "confirming, 1 asked 800, 2 asked 1600"
  })
}

test "an expired party stays so at its new size" {
  with_timed_boat((_, hoda) => {
    _ = couple(hoda)
    scenarios.move_clock(scenarios.day * 8)
    reply = resize(hoda, 1, 4)
    expect reply.text_at("status") == "expired" and reply.int_at("people") == 4
  })
}

test "a resize that's sent again with its key gets the first reply, and changes nothing" {
  with_timed_boat((_, hoda) => {
    _ = couple(hoda)
    with_key = hoda.with_header("idempotency-key", "k")
    first = resize(with_key, 1, 3)
    expect first.int_at("people") == 3 and resize(hoda, 1, 1).status() == 200

    again = resize(with_key, 1, 3)
    expect again.status() == 200 and again.body == first.body
    expect hoda.get("/parties/1").int_at("people") == 1
  })
}

// ## With a place

test "a resize starts the time afresh for just those whose fares rise" {
  with_timed_boat((karim, hoda) => {
    for _ in 0..3 { _ = couple(hoda) }
    expect deadlines(karim, hoda) == "11:00:00 11:00:00 11:00:00"

    at("10:20")
    _ = resize(hoda, 1, 4)
    expect standing(karim, 1) == "confirming, 1 asked 1200, 2 asked 600, 3 asked 600"
    expect deadlines(karim, hoda) == "11:20:00 11:00:00 11:00:00"

    at("10:30")
    _ = resize(hoda, 1, 1)
    expect standing(karim, 1) == "confirming, 1 asked 480, 2 asked 960, 3 asked 960"
    expect deadlines(karim, hoda) == "11:20:00 11:30:00 11:30:00"
  })
}

test "resizing a party up and back puts off its deadline" {
  with_timed_boat((karim, hoda) => {
    for _ in 0..2 { _ = couple(hoda) }
    _ = agree(hoda, 2, 1200)

    at("10:50")
    for people in [3, 2] { _ = resize(hoda, 1, people) }
    expect standing(karim, 1) == "confirming, 1 asked 1200, 2 confirmed 1200"
    expect deadlines(karim, hoda) == "11:50:00 null"
  })
}

test "a booked party that grows is asked for its higher share" {
  with_booked_trip([2, 2], timed_boat, (karim, hoda) => {
    before = saved_rows()
    expect resize(hoda, 1, 2).status() == 200 and saved_rows() == before

    _ = resize(hoda, 1, 3)
    expect standing(karim, 1)
      == "confirming, 1 asked 1440 (agreed 1200), 2 confirmed 960 (agreed 1200)"
    expect karim.get("/departures/1").int_at("parties.0.people") == 3
    expect outcome(agree(hoda, 1, 1200)) == "409 fare_changed"
    _ = agree(hoda, 1, 1440)
    expect standing(karim, 1) == "booked, 1 booked 1440, 2 booked 960"
  })
}

test "a party that's booked alone stays booked at a new size, until the boat's time" {
  with_booked_trip([4], timed_boat, (karim, hoda) => {
    expect resize(hoda, 1, 5).status() == 200 and standing(karim, 1) == "booked, 1 booked 2400"

    scenarios.move_clock(scenarios.day * 8)
    if each(true, false) { let_the_job_run() }
    for people in [6, 5, 60] { expect outcome(resize(hoda, 1, people)) == "409 has_left" }
    expect hoda.get("/parties/1").int_at("people") == 5
  })
}

test "resizing a newcomer leaves the booking standing" {
  with_booked_trip([2, 2], timed_boat, (karim, hoda) => {
    expect couple(hoda).json_at("place.fare") == "800.00"
    _ = resize(hoda, 3, 4)
    expect standing(karim, 1)
      == "booked, 1 booked 600 (agreed 1200), 2 booked 600 (agreed 1200), 3 asked 1200"
    _ = agree(hoda, 3, 1200)
    expect standing(karim, 1) == "booked, 1 booked 600, 2 booked 600, 3 booked 1200"
  })
}

test "a waiting party takes the seats that a resize frees, before the price is shared out" {
  with_booked_trip([4, 4], timed_boat, (karim, hoda) => {
    expect couple(hoda).text_at("status") == "waiting"
    _ = resize(hoda, 1, 2)
    expect standing(karim, 1)
      == "confirming, 1 confirmed 600 (agreed 1200), 2 confirmed 1200, 3 asked 600"
    _ = agree(hoda, 3, 600)
    expect standing(karim, 1) == "booked, 1 booked 600, 2 booked 1200, 3 booked 600"
  })
}

test "a confirmation stands in full, even over the limit of a party that has shrunk" {
  with_booked_trip([4, 4], timed_boat, (karim, hoda) => {
    _ = resize(hoda, 1, 1)
    expect standing(karim, 1)
      == "confirming, 1 confirmed 480 (agreed 1200), 2 asked 1920 (agreed 1200)"
    _ = resize(hoda, 1, 4)
    expect standing(karim, 1) == "booked, 1 booked 1200, 2 booked 1200"
  })
}

// ## With a newcomer that hasn't answered

test "a trip whose whole price is agreed sails after a resize" {
  with_booked_trip([4], untimed_boat, (karim, hoda) => {
    expect couple(hoda).json_at("place.fare") == "800.00"
    _ = resize(hoda, 1, 5)
    expect standing(karim, 1) == "booked, 1 booked 1714.28 (agreed 2400), 2 asked 685.72"

    scenarios.move_clock(scenarios.day * 8)
    let_the_job_run()
    expect standing(karim, 1) == "sailed, 1 booked 2400" and statuses(hoda) == "booked waiting"
  })
}

test "a party isn't booked while going alone would be over its limit" {
  with_booked_trip([4], untimed_boat, (karim, hoda) => {
    _ = couple(hoda)
    _ = resize(hoda, 1, 3)
    expect standing(karim, 1) == "confirming, 1 confirmed 1440 (agreed 2400), 2 asked 960"
    _ = resize(hoda, 1, 4)
    expect standing(karim, 1) == "booked, 1 booked 1600 (agreed 2400), 2 asked 800"
  })
}

test "the first parties are booked again once their confirmations cover their shares" {
  with_booked_trip([2, 2], timed_boat, (karim, hoda) => {
    _ = party_of(hoda, 1)
    _ = resize(hoda, 1, 3)
    expect standing(karim, 1)
      == "confirming, 1 confirmed 1200, 2 confirmed 800 (agreed 1200), 3 asked 400"
    _ = resize(hoda, 1, 2)
    expect standing(karim, 1)
      == "booked, 1 booked 960 (agreed 1200), 2 booked 960 (agreed 1200), 3 asked 480"
    _ = agree(hoda, 3, 480)
    expect standing(karim, 1) == "booked, 1 booked 960, 2 booked 960, 3 booked 480"
  })
}

test "a newcomer gives way when a slip is undone, unless it has confirmed" {
  with_booked_trip([4, 4], timed_boat, (karim, hoda) => {
    _ = couple(hoda)
    _ = resize(hoda, 1, 2)
    expect resize(hoda, 1, 4).status() == 200
    expect standing(karim, 1) == "booked, 1 booked 1200, 2 booked 1200"
    expect statuses(hoda) == "booked booked waiting"

    _ = resize(hoda, 1, 2)
    expect agree(hoda, 3, 600).status() == 200
    expect outcome(resize(hoda, 1, 4)) == "409 no_room"
  })
}

test "newcomers give way to a booked party, the last first, and not to each other" {
  with_booked_trip([4], untimed_boat, (karim, hoda) => {
    for _ in 0..2 { _ = couple(hoda) }
    before = saved_rows()
    expect outcome(resize(hoda, 1, 9)) == "409 no_room"
    expect outcome(resize(hoda, 3, 3)) == "409 no_room"
    expect saved_rows() == before

    _ = resize(hoda, 1, 5)
    expect standing(karim, 1) == "booked, 1 booked 1714.28 (agreed 2400), 2 asked 685.72"
    expect statuses(hoda) == "booked asked waiting"
  })
}

test "a newcomer that can't afford a booked party's shrinking gives way" {
  with_booked_trip([5], untimed_boat, (karim, hoda) => {
    expect party_of(hoda, 3, limit: 300).json_at("place.fare") == "900.00"
    _ = resize(hoda, 1, 4)
    expect standing(karim, 1) == "booked, 1 booked 2400" and statuses(hoda) == "booked waiting"
    expect outcome(resize(hoda, 1, 3)) == "409 too_few"
  })
}

test "a newcomer gives way even if that ends the booking, and is matched at once" {
  with_booked_trip([2, 2], timed_boat, (karim, hoda) => {
    _ = enter(hoda, 4, 600, days: [9, 10])
    has_alternative = each(true, false)
    if has_alternative { _ = offer(karim, Boat { day: 10 }) }
    _ = resize(hoda, 1, 3)
    expect standing(karim, 1)
      == "confirming, 1 asked 1440 (agreed 1200), 2 confirmed 960 (agreed 1200)"
    if has_alternative {
      expect standing(karim, 2) == "confirming, 3 asked 2400"
    } else {
      expect statuses(hoda) == "asked confirmed waiting"
    }
  })
}

// ## Refusals

test "a resize that would overfill the boat or pass a limit is refused, and changes nothing" {
  with_booked_trip([2, 2], timed_boat, (_, hoda) => {
    // It could go with either couple, but may push neither out.
    _ = party_of(hoda, 6)
    before = saved_rows()
    expect outcome(resize(hoda, 1, 7)) == "409 no_room"
    expect outcome(resize(hoda, 1, 1)) == "409 too_few"
    expect saved_rows() == before
  })
}

test "a refusal goes by the whole group, and a waiting party can make the same resize work" {
  with_booked_trip([4], untimed_boat, (karim, hoda) => {
    _ = party_of(hoda, 1, limit: 300)
    _ = party_of(hoda, 3)
    expect agree(hoda, 2, 300).status() == 200

    // The first two would fit, but the single can only afford a full boat.
    expect outcome(resize(hoda, 1, 5)) == "409 no_room"
    expect couple(hoda).text_at("status") == "waiting"
    expect resize(hoda, 1, 5).status() == 200
    expect standing(karim, 1) == "booked, 1 booked 1500 (agreed 2400), 2 confirmed 300, 4 asked 600"
    expect statuses(hoda) == "booked confirmed waiting asked"
  })
}

test "a confirmation doesn't let a party shrink until its fare is over its limit" {
  with_booked_trip([4], timed_boat, (_, hoda) => {
    expect outcome(resize(hoda, 1, 3)) == "409 too_few"

    _ = turn_down(hoda, 1)
    expect resize(hoda, 1, 3).text_at("status") == "waiting"
  })
}
