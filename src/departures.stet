// The captain's routes: he offers departures, and sees how each of them stands.
import error
import json { Json }
import sql { Row }
import time { Date, TimeOfDay }
import server/db { Page, Tx }
import server/http { Created }
import server/row
import server/row_ids { Id }
import server/verbs { Verbs }
import ./access { Captain, Departures }
import ./calendar
import ./fares { Headcount, Price }
import ./inputs { Paging }
import ./landings

pub fn add_routes(edit router: http.Router<Text>) {
  router.change("POST /departures", add_departure)
  router.query("GET /departures", list_departures)
  router.query("GET /departures/:id", show_departure)
}

const max_upcoming = 1_000

type Nights = Int where 0 <= it <= 30

data NewDeparture is Json {
  landing_id: Int,
  day: Date,
  time: TimeOfDay,
  nights: Nights = 0,
  seats: Headcount,
  price: Price,
}

data Departure is Json, Row {
  id: Id<Departures>,
  landing_id: Int,
  day: Date,
  time: TimeOfDay,
  nights: Int,
  seats: Headcount,
  price: Price,
}

fn add_departure(captain: Captain, edit tx: Tx, new: NewDeparture) -> Created<Departure> {
  leaves_at = calendar.upcoming_moment(edit tx, new.day, new.time)
  landings.check_listed(edit tx, [new.landing_id])

  own = access.own_departures(captain)
  upcoming = row.required(tx.one<Int>("select count(*) from {own} where leaves_at > now()"))
  if upcoming >= max_upcoming {
    fail error.conflict("You have too many upcoming departures.", code: "quota")
  }

  id = row.required(tx.execute_one<Int>("""
    insert into {own} (captain_id, landing_id, day, time, nights, leaves_at, seats, price)
    values ({captain.id}, {new.landing_id}, {new.day}, {new.time}, {new.nights}, {leaves_at},
      {new.seats}, {new.price})
    returning id
    """))
  Created(show_departure(captain, edit tx, id))
}

fn list_departures(captain: Captain, edit tx: Tx, paging: Paging) -> Page<Departure> {
  tx.page<Departure>(access.own_departures(captain), "day, time, id", paging.page())
}

fn show_departure(captain: Captain, edit tx: Tx, id: Int) -> Departure {
  error.found(tx.find<Departure>(access.own_departures(captain), id))
}
