// The captain's routes: he offers departures, and sees how each of them stands.
import error
import format { Flat }
import json { Json }
import sql { Row }
import time { Date, TimeOfDay }
import server/db { Page, Tx }
import server/http { Created }
import server/row
import server/row_ids { Id }
import server/verbs { Verbs }
import ./access { Captain, Departures, Passengers }
import ./calendar
import ./deadlines { AnswerMinutes }
import ./dispatch
import ./fares { Headcount, Price }
import ./inputs { Paging }
import ./landings
import ./search { Shortfall }
import ./trips { Status }

pub fn add_routes(edit router: http.Router<Text>) {
  router.change("POST /departures", add_departure)
  router.query("GET /departures", list_departures)
  router.query("GET /departures/near-misses", list_near_misses)
  router.query("GET /departures/:id", show_departure)
  router.change("DELETE /departures/:id", cancel)
  router.change("DELETE /departures/:id/parties/:party_id", give_up_on)
}

const max_upcoming = 1_000

type Nights = Int where 0 <= it <= 30

data NewDeparture is Json {
  landing_id: Int,
  day: Date,
  time: TimeOfDay,
  nights: Nights = 0,
  seats: Headcount,
  price: Price,
  answer_minutes: AnswerMinutes?,
}

data Departure is Row {
  id: Id<Departures>,
  landing_id: Int,
  day: Date,
  time: TimeOfDay,
  nights: Int,
  seats: Headcount,
  price: Price,
  answer_minutes: AnswerMinutes?,
  status: Status,
}

Departure is Json { writes_null = true }

data DepartureView { departure: Flat<Departure>, parties: List<Passengers>, shortfall: Shortfall? }
DepartureView is Json { writes_null = true }

fn add_departure(captain: Captain, edit tx: Tx, new: NewDeparture) -> Created<DepartureView> {
  turn = dispatch.take_turn(edit tx)
  leaves_at = calendar.upcoming_moment(edit tx, new.day, new.time)
  landings.check_listed(edit tx, turn, [new.landing_id])

  own = access.own_departures(captain)
  upcoming =
    row.required(tx.one<Int>("select count(*) from {own} where leaves_at > {calendar.now}"))
  if upcoming >= max_upcoming {
    fail error.conflict("You have too many upcoming departures.", code: "quota")
  }

  id = row.required(tx.execute_one<Int>("""
    insert into {own}
      (captain_id, landing_id, day, time, nights, leaves_at, seats, price, answer_minutes)
    values ({captain.id}, {new.landing_id}, {new.day}, {new.time}, {new.nights}, {leaves_at},
      {new.seats}, {new.price}, {new.answer_minutes})
    returning id
    """))
  dispatch.fill_departure(edit tx, turn, id)
  Created(show_departure(captain, edit tx, id))
}

fn cancel(captain: Captain, edit tx: Tx, id: Int) {
  turn = take_turn_for(captain, edit tx, id)
  dispatch.cancel(edit tx, turn, id)
}

fn give_up_on(captain: Captain, edit tx: Tx, id: Int, party_id: Int) {
  turn = take_turn_for(captain, edit tx, id)
  dispatch.give_up_on(edit tx, turn, id, party_id)
}

// Another captain's departure gets 404, as if it didn't exist.
fn take_turn_for(captain: Captain, edit tx: Tx, id: Int) -> access.Turn {
  turn = dispatch.take_turn(edit tx)
  _ = error.found(tx.one<Int>("select id from {access.own_departures(captain)} where id = {id}"))
  turn
}

data Filter is http.Query { status: Status? = none }

fn list_departures(
  captain: Captain,
  edit tx: Tx,
  filter: Filter,
  paging: Paging,
) -> Page<DepartureView> {
  var rows = listed(captain)
  if filter.status is some(status) { rows = rows.where("status = {status}") }
  page = tx.page<Departure>(rows, "day, time, id", paging.page())
  Page { items: views(captain, edit tx, page.items), next: page.next }
}

data NearMisses is Json { items: List<DepartureView> }

// The departures that are only one or two people short. The quota keeps this to one page.
fn list_near_misses(captain: Captain, edit tx: Tx) -> NearMisses {
  open = tx.all<Departure>("""
    select * from {listed(captain)} own
    where status = 'open' and day >= {calendar.today}
    order by day, time, id
    """)
  items = views(captain, edit tx, open)
    .filter(view => view.shortfall is some(short) and short.people_needed <= 2)
  NearMisses { items }
}

fn show_departure(captain: Captain, edit tx: Tx, id: Int) -> DepartureView {
  departure = error.found(tx.find<Departure>(listed(captain), id))
  views(captain, edit tx, [departure])[0]
}

fn listed(captain: Captain) -> sql.Rows<Departure> {
  own = access.own_departures(captain)
  """
    select id, landing_id, day, time, nights, seats, price, answer_minutes,
      case
        when has_left and status = 'booked' then 'sailed'
        when has_left then 'lapsed'
        when status = 'open' and exists (
          select 1 from {own.where(access.is_boat_taken())} taken where taken.id = departure.id)
        then 'boat_taken' else status
      end as status
    from {own}
    """
}

fn views(captain: Captain, edit tx: Tx, departures: [Departure]) -> List<DepartureView> {
  ids = departures.map(departure => departure.id.value)
  passengers = tx.all<Passengers>(
    "select * from {access.own_passengers(captain)} aboard where departure_id = any({ids}) order by id"
  )
  open = departures.filter(departure => departure.status is :open)
  shortfalls = dispatch.shortfalls(edit tx, open.map(departure => departure.id.value))

  departures.map(departure => DepartureView {
    departure: Flat(departure),
    parties: passengers.filter(party => party.departure_id == departure.id.value),
    shortfall: shortfalls.get(departure.id.value),
  })
}
