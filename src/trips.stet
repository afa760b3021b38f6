// Loads trips and waiting parties for the matching, and saves its groups. This is the only module
// that sees every host's and captain's rows.
import json { Json }
import sql { Row }
import time { Date }
import server/db { Tx }
import ./access { Departures, Host, Parties, Turn }
import ./calendar
import ./deadlines { Asking, Timing }
import ./fares { Headcount, Party, Pounds, Terms }
import ./groups { Agreement, Group, Place, PlaceStatus }
import ./matching { Queue, Trip, Wishes }

// Only the first three are stored. An open departure is shown as `boat_taken` while another has its
// boat, and one whose time has come as `sailed` if it was booked, or else as `lapsed`.
pub type Status = open | confirming | booked | boat_taken | sailed | lapsed
pub Status is Json, Row

// The departures whose groups may still change.
pub const upcoming: Sql = "not has_left and leaves_at > {calendar.now}"

data TripRow is Row {
  id: Int,
  captain_id: Int,
  landing_id: Int,
  day: Date,
  last_day: Date,
  terms: Terms,
  timing: Timing,
}

data Answer is Row {
  status: PlaceStatus,
  fare: Pounds,
  confirmed_fare: Pounds?,
  answer_by: Moment?,
}

data PlaceRow is Row { departure_id: Int, party: Party, answer: Answer }

fn Answer.agreement(self) -> Agreement {
  fare = @confirmed_fare else return :unanswered
  if @status is :booked { :booked(fare) } else { :confirmed(fare) }
}

fn PlaceRow.place(self) -> Place {
  Place { party: @party, fare: @answer.fare, agreement: @answer.agreement() }
}

pub fn load(edit tx: Tx, which: sql.Where<Departures>) -> List<Trip> {
  rows = tx.all<TripRow>("""
    select id, captain_id, landing_id, day, day + nights as last_day, price, seats,
      leaves_at, answer_minutes
    from {access.all_departures().where(which)}
    """)

  var places = load_places(edit tx, rows.map(row => row.id))
  rows.map(row => row.trip(places.swap_remove(row.id) else []))
}

fn TripRow.trip(self, places: [PlaceRow]) -> Trip {
  Trip {
    id: @id,
    captain_id: @captain_id,
    landing_id: @landing_id,
    day: @day,
    last_day: @last_day,
    timing: @timing,
    group: Group.restore(@terms, places.map(row => row.place()))
      else panic("a group is loaded as it was saved"),
    askings: Map.of_pairs(places.filter_map(row => {
      (row.party.id, Asking { fare: row.answer.fare, answer_by: try row.answer.answer_by })
    })),
  }
}

pub fn find_upcoming(edit tx: Tx, id: Int) -> Trip? {
  load(edit tx, "id = {id} and {upcoming}").first()
}

pub fn departure_of(edit tx: Tx, party_id: Int) -> Int? {
  tx.one<Int>("select departure_id from {access.all_places()} where party_id = {party_id}")
}

fn load_places(edit tx: Tx, departure_ids: [Int]) -> Map<Int, List<PlaceRow>> {
  rows = tx.all<PlaceRow>("""
    select departure_id, party.id, people, max_per_person, status, fare, confirmed_fare, answer_by
    from {access.all_places()} join {access.all_parties()} on party.id = party_id
    where departure_id = any({departure_ids})
    order by position
    """)

  rows.group_by(row => row.departure_id)
}

fn unpaused_parties() -> sql.Rows<Parties> { access.all_parties().where("not is_paused") }

// Returns the waiting parties that are free when any of these trips leaves. Those in `let_go` count
// as waiting, though their places are still saved, unless they've been paused.
pub fn load_queue(edit tx: Tx, trips: [Trip], let_go: [Int] = []) -> Queue {
  days = Set.of(trips.map(trip => trip.day)).keys()
  earliest = days.min() else return Queue([])
  wishes = tx.all<Wishes>("""
    select id, people, max_per_person, free_days, landing_ids,
      array(select departure_id from {access.all_declines()} where party_id = party.id)
        as declined_ids
    from {unpaused_parties()}
    where last_free_day >= {earliest} and free_days && {days}::date[] and not exists (
      select 1 from {access.all_places()}
      where place.party_id = party.id and place.party_id <> all({let_go}))
    order by id
    """)
  Queue(wishes)
}

// Those who stay keep their rows, so that the database sees what happens to their confirmed fares.
// One that comes from a trip that has yet to be saved gets a new row.
pub fn save(edit tx: Tx, turn: Turn, trip: Trip) {
  places = trip.group.places
  party_ids = trip.party_ids()
  tx.execute("""
    delete from {turn.places()}
    where (departure_id = {trip.id} and party_id <> all({party_ids}))
      or (departure_id <> {trip.id} and party_id = any({party_ids}))
    """)

  for position, place in places {
    answer_by = trip.timing.answer_by(place, trip.askings.get(place.party.id), turn.began_at)
    tx.execute("""
      insert into {turn.places()}
        (party_id, departure_id, position, status, fare, confirmed_fare, answer_by)
      values ({place.party.id}, {trip.id}, {position}, {place.status()}, {place.fare},
        {place.confirmed_fare()}, {answer_by})
      on conflict (party_id) do update
      set departure_id = excluded.departure_id, position = excluded.position,
        status = excluded.status, fare = excluded.fare, confirmed_fare = excluded.confirmed_fare,
        answer_by = excluded.answer_by
      """)
  }

  status: Status = if trip.group.is_booked() {
    :booked
  } else if places.is_empty() {
    :open
  } else {
    :confirming
  }

  tx.must_change("update {turn.departures()} set status = {status} where id = {trip.id}")
}

// The only write that the database lets raise a confirmed fare, which `save` may then lower. A
// booked party's stays as it is, since `save` couldn't put it back up. It reaches only the host's
// parties.
pub fn record_confirmation(edit tx: Tx, turn: Turn, host: Host, party_id: Int, fare: Pounds) {
  tx.must_change("""
    update {turn.places()}
    set confirmed_fare = case when status = 'booked' then confirmed_fare else {fare} end,
      confirmations = confirmations + 1
    where party_id = {party_id} and place.party_id in (select id from {access.own_parties(host)})
    """)
}

// Marks the departures whose time has come, and returns their ids.
pub fn mark_left(edit tx: Tx, turn: Turn) -> List<Int> {
  tx.execute_all<Int>("""
    update {turn.departures()} set has_left = true
    where not has_left and leaves_at <= {calendar.now}
    returning id
    """)
}

// Marks the parties that have missed their deadlines on boats that are still to leave, and returns
// their ids. Their places have to go before the commit.
pub fn mark_paused(edit tx: Tx, turn: Turn) -> List<Int> {
  tx.execute_all<Int>("""
    update {turn.parties()} set is_paused = true
    where id in (
      select place.party_id
      from {access.all_places()}
        join {access.all_departures()} on departure.id = place.departure_id
      where place.answer_by <= {turn.began_at} and {upcoming})
    returning id
    """)
}

// It reaches only the host's parties.
pub fn end_pause(edit tx: Tx, _: Turn, host: Host, party_id: Int) {
  tx.must_change("update {access.own_parties(host)} set is_paused = false where id = {party_id}")
}

// It reaches only the host's parties.
pub fn set_people(edit tx: Tx, _: Turn, host: Host, party_id: Int, people: Headcount) {
  tx.must_change("update {access.own_parties(host)} set people = {people} where id = {party_id}")
}

pub fn add_decline(edit tx: Tx, turn: Turn, departure_id: Int, party_id: Int) {
  tx.execute(
    "insert into {turn.declines()} (party_id, departure_id) values ({party_id}, {departure_id})"
  )
}

pub fn delete_party(edit tx: Tx, turn: Turn, id: Int) {
  tx.must_change("delete from {turn.parties()} where id = {id}")
}

pub fn delete_departure(edit tx: Tx, turn: Turn, id: Int) {
  tx.execute("delete from {turn.places()} where departure_id = {id}")
  tx.must_change("delete from {turn.departures()} where id = {id}")
}

// The departures on which one of these parties has its place.
pub fn holding(party_ids: [Int]) -> sql.Where<Departures> {
  "id in (select place.departure_id from {access.all_places()} where place.party_id = any({party_ids}))"
}

// The departures whose first day suits one of these parties, and whose landing does too. It needn't
// be the same one, since trying thousands of parties on each departure is slow. A paused party
// wants none.
pub fn wanted_by(party_ids: [Int]) -> sql.Where<Departures> {
  parties = unpaused_parties().where("id = any({party_ids})")
  """
    day in (select unnest(party.free_days) from {parties})
      and landing_id in (select unnest(party.landing_ids) from {parties})
    """
}

// The departures that need the boat of one of these trips, on one of its days.
pub fn needing_boats_of(trips: [Trip]) -> sql.Where<Departures> {
  captain_ids = trips.map(trip => trip.captain_id)
  (days, last_days) = (trips.map(trip => trip.day), trips.map(trip => trip.last_day))
  """
    id in (
      select other.id
      from {access.all_departures()} other
        join unnest({captain_ids}::bigint[], {days}::date[], {last_days}::date[])
          as trip (captain_id, day, last_day) on trip.captain_id = other.captain_id
      where other.day <= trip.last_day and other.day + other.nights >= trip.day)
    """
}
