// Starts the server on bookings from before the migration add_confirmations. Those builds asked
// each party for its share by headcount, even where rounding put that over its booked fare.
import keys
import random
import sql
import time { Date }
import server/db { Schema }
import server/scenarios
import server/test_db
import ./database { Migrations }
import ./fares { Headcount, Party, Pounds, Terms }
import ./groups { Group, Place }
import ./main
import ./scenes { admin, test_keys }

with scenarios
with Keys, keys.KeyChecks = test_keys()

// A booked trip with a newcomer, as an older build saved it and as today's would.
data Booking { then: List<Place>, now: Group }

fn draw_booking(edit rng: random.Rng, first_id: Int) -> Booking {
  terms = Terms { price: Pounds.units(100 + rng.below(50)), seats: 60 }
  parties = List.filled_by(8, at => Party {
    id: first_id + at,
    people: if at == 7 { 1 } else { 1 + rng.below(8) },
    max_per_person: 2,
  })

  var group = Group(terms)
  group.regroup(parties[..7])
  for place in copy group.places { group.confirm(place.party.id, place.fare) }
  group.regroup(parties[7..])

  var then = copy group.places
  for at, fare in terms.split(parties) { then[at].fare = fare }
  if rng.below(2) == 0 {
    is_stuck = then[..7].any(place => not place.has_agreed())
    group.confirm(parties[7].id, then[7].fare)
    if is_stuck { then[7].agreement = :confirmed(then[7].fare) } else { then = copy group.places }
  }

  Booking { then, now: group }
}

fn save(edit tx: db.Tx, id: Int, booking: Booking) {
  day = Date.of(2027, 3, 1)?.plus_days(id) else panic("it's a date")
  tx.execute("""
    insert into departure (id, captain_id, landing_id, day, time, nights, leaves_at, seats, price, status)
    values ({id}, 1, 1, {day}, '09:00', 0, {day}::date, 60,
      {booking.now.terms.price}, 'booked')
    """)
  for position, place in booking.then {
    tx.execute("""
      insert into party (id, host_id, name, people, free_days, landing_ids, max_per_person)
      values ({place.party.id}, 1, 'guests', {place.party.people}, array[{day}::date], array[1], 2)
      """)
    tx.execute("""
      insert into place values ({place.party.id}, {id}, {position}, {place.status()}, {place.fare},
        {place.confirmed_fare()})
      """)
  }
}

test "after an upgrade, each booking is just as today's build would have saved it" {
  var rng = random.new(1)
  drawn = List.filled_by(1000, at => draw_booking(edit rng, first_id: at * 8))
  overcharged = drawn.filter(booking => booking.then != booking.now.places)
  for has_confirmed in [true, false] {
    expect overcharged.count(booking => booking.then[7].has_agreed() == has_confirmed) >= 10
  }

  bookings = overcharged + drawn.filter(booking => booking.then == booking.now.places)[..20]
  landing: Sql = "insert into landing (name) values ('Kom Ombo')"
  test_db.run(main.main, Migrations.steps[..15], autostart: false, inserts: [landing], () => {
    with db.Pool = db.new_pool(), db.Db = test_db.of_scene() {
      db.transaction(tx => {
        for at, booking in bookings { save(edit tx, at + 1, booking) }
      })
    }

    scenarios.start([])
    scenarios.wait(5s)
    expect admin().get("/landings").status() == 200
    saved = test_db.rows(
      "select concat_ws(' ', status, fare, confirmed_fare) from place order by departure_id, position"
    )
    for at, place in bookings.flat_map(booking => booking.now.places) {
      agreed = place.confirmed_fare().map(fare => " {fare}") else ""
      expect (at, saved[at][0]) == (at, "{place.status()} {place.fare}{agreed}")
    }
  })
}
