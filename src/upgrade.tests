// Starts today's server on what older builds saved.
import keys
import random
import sql
import time { Date }
import server/db { Schema }
import server/scenarios { TestClient }
import server/test_db
import ./database { Migrations }
import ./fares { Headcount, Party, Pounds, Terms }
import ./groups { Group, Place }
import ./main
import ./scenes {
  admin, agree, deadlines, delete_landing, edfu, listed_names, march, outcome, post_landing,
  standing, test_keys, wait_for_the_next_job, with_new_token,
}

with scenarios
with Keys, keys.KeyChecks = test_keys()

// Each older build is named for the first migration that it didn't have.
table Build                 | migration_count: Size {
  before_add_confirmations  | 15
  before_add_landing_key    | 23
  before_add_answer_minutes | 27
  before_book_first_parties | 35
}

fn upgrade_from(build: Build, saved: [Sql], autostart: Bool = true, scene: fn()) {
  steps = Migrations.steps[..build.migration_count]
  test_db.run(main.main, steps, autostart: autostart, inserts: saved, scene)
}

const one_landing: Sql = "insert into landing (name) values ('Kom Ombo')"

// A captain offers a boat on each of these days of March, and a host has parties of these sizes for
// each. Nobody has a place yet.
fn town(
  sizes: [Int],
  limit: Int,
  days: [Int] = [5],
  seats: Int = 8,
  price: Int = 2400,
) -> List<Sql> {
  [
    "insert into account (name, role) values ('karim', 'captain'), ('hoda', 'host')",
    one_landing,
    """
      insert into departure (captain_id, landing_id, day, time, nights, leaves_at, seats, price)
      select 2, 1, day, '09:00', 0, (day + time '07:00') at time zone 'UTC', {seats}, {price}
      from unnest({days.map(day => march(day))}::date[]) day
      """,
    """
      insert into party (host_id, name, people, free_days, landing_ids, max_per_person)
      select 3, 'guests', people, array[day], array[1], {limit}
      from departure, unnest({sizes}::bigint[]) with ordinality as sizes (people, turn)
      order by id, turn
      """,
  ]
}

// Signs in the captain and the host of `town`.
fn crew() -> (TestClient, TestClient) { (with_new_token("karim", 2), with_new_token("hoda", 3)) }

// ## Accounts and landings

test "a token that was once issued for the admin is ended" {
  upgrade_from(:before_add_confirmations, ["update account set token_hash = 'a hash'"], () => {
    expect admin().get("/landings").status() == 200
    expect test_db.rows("select id from account where token_hash is not null").is_empty()
  })
}

test "doubles stay through an upgrade, and can be removed like any other landing" {
  saved: Sql = """
    insert into landing (name) values ('kom ombo ');
    with trip as (update departure set status = 'confirming')
    insert into place values (1, 1, 0, 'asked', 1200), (2, 1, 1, 'asked', 1200);
    with trip as (update departure set status = 'booked')
    update place set status = 'booked', confirmed_fare = fare, confirmations = 1
    """
  upgrade_from(:before_add_landing_key, town([2, 2], limit: 1200) + [saved], () => {
    (karim, _) = crew()
    expect listed_names() == ["Kom Ombo", "kom ombo "]
    expect standing(karim, 1) == "booked, 1 booked 1200, 2 booked 1200"
    expect outcome(post_landing("KOM OMBO")) == "409 name_taken"

    expect [1, 2].map(id => outcome(delete_landing(id))) == ["409 in_use", "204"]
    expect outcome(post_landing("KOM OMBO")) == "409 name_taken"
    expect listed_names() == ["Kom Ombo"]
  })
}

test "a name is taken until the last of its doubles is removed, whichever goes first" {
  (first, last) = each((1, 2), (2, 1))
  saved: Sql = "insert into landing (name) values ('Edfu'), ('edfu')"
  upgrade_from(:before_add_landing_key, [saved], () => {
    expect delete_landing(first).status() == 204
    for name in ["Edfu", "edfu"] { expect outcome(post_landing(name)) == "409 name_taken" }
    expect delete_landing(last).status() == 204
    expect outcome(post_landing("Edfu")) == "201"
  })
}

// ## Groups

test "a booking that was saved before confirmations were counted goes on from where it was" {
  saved: Sql = """
    with trip as (update departure set status = 'booked')
    insert into place values (1, 1, 0, 'booked', 1200, 1200), (2, 1, 1, 'booked', 1200, 1200)
    """
  upgrade_from(:before_add_confirmations, town([2, 2], limit: 1200) + [saved], () => {
    (_, hoda) = crew()
    expect hoda.delete("/parties/1").status() == 204
    expect hoda.get("/parties/2").json_at("place.confirmed_fare") == "1200.00"
    expect agree(hoda, 2, 2400).text_at("status") == "booked"
  })
}

test "the server starts on a booking that an older build had asked for a piastre more" {
  parties = town([17, 3, 14, 1], limit: 1, seats: 35, price: 1)
  saved: Sql = """
    with trip as (update departure set status = 'booked')
    insert into place values
      (1, 1, 0, 'booked', 0.48, 0.50), (2, 1, 1, 'booked', 0.09, 0.08),
      (3, 1, 2, 'booked', 0.40, 0.42), (4, 1, 3, 'asked', 0.03, null)
    """
  upgrade_from(:before_add_confirmations, parties + [saved], () => {
    (karim, _) = crew()
    expect standing(karim, 1)
      == "booked, 1 booked 0.48 (agreed 0.50), 2 booked 0.08, 3 booked 0.41 (agreed 0.42), 4 asked 0.03"
  })
}

test "a party that was asked before there were deadlines may answer until the boat leaves" {
  saved: Sql = """
    with trip as (update departure set status = 'confirming')
    insert into place values (1, 1, 0, 'asked', 1200, null), (2, 1, 1, 'asked', 1200, null);
    update place set status = 'confirmed', confirmed_fare = 1200, confirmations = 1
      where party_id = 1
    """
  upgrade_from(:before_add_answer_minutes, town([2, 2], limit: 600, days: [9]) + [saved], () => {
    (karim, hoda) = crew()
    expect karim.get("/departures/1").json_at("answer_minutes") == "null"

    scenarios.move_clock(scenarios.day * 6)
    wait_for_the_next_job()
    expect deadlines(karim, hoda) == "null 2027-03-09T09:00:00"
    expect agree(hoda, 2, 1200).text_at("status") == "booked"
  })
}

test "an upgrade books a party that was resized, unless it's too small or its boat has left" {
  parties = town([5, 2], limit: 600, days: [5, 6, 2])
  saved: Sql = """
    with trip as (update departure set status = 'confirming')
    insert into place (party_id, departure_id, position, status, fare, answer_by)
      select 2 * id - 1, id, 0, 'asked', 2400, leaves_at from departure;
    update place set status = 'confirmed', confirmed_fare = 2400, confirmations = 1, answer_by = null;
    with shrunk as (update party set people = 3 where id = 3), resized as (
      update place set fare = case when party_id = 3 then 1440 else 1714.28 end returning *)
    insert into place (party_id, departure_id, position, status, fare, answer_by)
      select party_id + 1, id, 1, 'asked', 2400 - fare, leaves_at
      from resized join departure on id = departure_id
    """
  upgrade_from(:before_book_first_parties, parties + [saved], autostart: false, () => {
    scenarios.move_clock(scenarios.day)
    scenarios.start([])
    wait_for_the_next_job()
    (karim, _) = crew()
    expect [1, 2, 3].map(id => standing(karim, id)) == [
      "booked, 1 booked 1714.28 (agreed 2400), 2 asked 685.72",
      "confirming, 3 confirmed 1440 (agreed 2400), 4 asked 960",
      "lapsed",
    ]
  })
}

// ## Drawn groups

// A group as an older build saved it, and as today's would.
data Booking { then: List<Place>, now: Group }

// Before the migration add_confirmations, each party was asked for its share by headcount, even
// where rounding put that over its booked fare.
fn draw_booking(edit rng: random.Rng, first_id: Int) -> Booking {
  terms = Terms { price: Pounds.units(100 + rng.below(50)), seats: 60 }
  parties = List.filled_by(8, at => Party {
    id: first_id + at,
    people: if at == 7 { 1 } else { 1 + rng.below(8) },
    max_per_person: 2,
  })

  var group = Group(terms)
  group.regroup(parties[..7])
  for place in copy group.places { group.confirm(place.party.id, place.fare) }
  group.regroup(parties[7..])

  var then = copy group.places
  for at, fare in terms.split(parties) { then[at].fare = fare }
  if rng.below(2) == 0 {
    is_stuck = then[..7].any(place => not place.has_agreed())
    group.confirm(parties[7].id, then[7].fare)
    if is_stuck { then[7].agreement = :confirmed(then[7].fare) } else { then = copy group.places }
  }

  Booking { then, now: group }
}

// Before the migration book_first_parties, a trip was unbooked until everyone had agreed. Here the
// first few parties have confirmed about what they'd pay by themselves.
fn draw_unbooked(edit rng: random.Rng, first_id: Int) -> Booking? {
  terms = Terms {
    price: Pounds.units(100 + rng.below(if rng.below(2) == 0 { 50 } else { 1500 })),
    seats: 60,
  }

  parties = List.filled_by(6, at => Party {
    id: first_id + at,
    people: if at < 5 { 1 + rng.below(11) } else { 1 },
    max_per_person: 1,
  })

  var group = Group(terms)
  group.regroup(parties)
  if group.places.is_empty() { return none }

  var then = copy group.places
  first = parties[..min(1 + rng.below(8), 5)]
  for at, share in terms.split(first.map(party => Party { ..party, max_per_person: 16 })) {
    more = [-1, 0, 0, 0, 0, 1, 50, 50][rng.below(8)]
    limit = 100 * first[at].people
    then[at].agreement = :confirmed(Pounds.units((share.units + more).clamp(1, limit)))
  }

  for edit place in then[first.size..] {
    if rng.below(2) == 0 { place.agreement = :confirmed(place.fare) }
  }

  if then.all(place => place.has_agreed()) { return none }
  var now = Group.restore(terms, then) else panic("it keeps the rules")
  now.regroup([])
  Booking { then, now }
}

fn save(edit tx: db.Tx, id: Int, booking: Booking) {
  day = Date.of(2027, 3, 1)?.plus_days(id) else panic("it's a date")
  status = if booking.then[0].is_booked() { "booked" } else { "confirming" }
  tx.execute("""
    insert into departure (id, captain_id, landing_id, day, time, nights, leaves_at, seats, price, status)
    values ({id}, 1, 1, {day}, '09:00', 0, {day}::date, 60,
      {booking.now.terms.price}, {status})
    """)
  for position, place in booking.then {
    tx.execute("""
      insert into party (id, host_id, name, people, free_days, landing_ids, max_per_person)
      values ({place.party.id}, 1, 'guests', {place.party.people}, array[{day}::date], array[1],
        {place.party.max_per_person})
      """)
    tx.execute("""
      insert into place values ({place.party.id}, {id}, {position}, {place.status()}, {place.fare},
        {place.confirmed_fare()})
      """)
  }
}

// Saves them as the first builds did, whose rows later migrations bring up to date.
fn expect_after_upgrade(bookings: [Booking]) {
  upgrade_from(:before_add_confirmations, [one_landing], autostart: false, () => {
    with db.Pool = db.new_pool(), db.Db = test_db.of_scene() {
      db.transaction(tx => {
        for at, booking in bookings { save(edit tx, at + 1, booking) }
      })
    }

    scenarios.start([])
    scenarios.wait(5s)
    expect admin().get("/landings").status() == 200
    saved = test_db.rows(
      "select concat_ws(' ', status, fare, confirmed_fare) from place order by departure_id, position"
    )
    for at, place in bookings.flat_map(booking => booking.now.places) {
      agreed = place.confirmed_fare().map(fare => " {fare}") else ""
      expect (at, saved[at][0]) == (at, "{place.status()} {place.fare}{agreed}")
    }
  })
}

test "after an upgrade, each booking is just as today's build would have saved it" {
  var rng = random.new(1)
  drawn = List.filled_by(1000, at => draw_booking(edit rng, first_id: at * 8))
  overcharged = drawn.filter(booking => booking.then != booking.now.places)
  for has_confirmed in [true, false] {
    expect overcharged.count(booking => booking.then[7].has_agreed() == has_confirmed) >= 10
  }

  bookings = overcharged + drawn.filter(booking => booking.then == booking.now.places)[..20]
  expect_after_upgrade(bookings)
}

test "after an upgrade, the first parties of each group are booked as today's build books them" {
  var rng = random.new(1)
  drawn = List
    .filled_by(5000, at => draw_unbooked(edit rng, first_id: at * 8))
    .filter_map(booking => booking)

  // On some, rounding had asked a party that's now booked for more than its booked fare.
  evened = drawn.filter(booking => {
    booking.then.map(place => place.fare) != booking.now.places.map(place => place.fare)
  })

  expect evened.any(booking => booking.now.places.all(place => place.is_booked()))
  expect evened.any(booking => not booking.now.places.all(place => place.is_booked()))
  expect 30 <= drawn[..150].count(booking => booking.now.is_booked()) <= 120
  expect_after_upgrade(drawn[..150] + drawn[150..].filter(booking => evened.has(booking)))
}
