// Brings the groups up to date after each change, in the same transaction. So a party is never left
// waiting while some departure could take it.
import error
import sql
import server/db { Tx }
import ./access { Departures, Host, Turn }
import ./fares { Headcount, Pounds }
import ./matching { Trip }
import ./search { Shortfall }
import ./trips

// Matching can take seconds on a slow machine, if thousands of parties are waiting for thousands of
// departures.
pub const max_matching_time = 20s

// Every change begins with this, so none finds a party in its place after its deadline.
pub fn take_turn(edit tx: Tx) -> Turn {
  turn = access.take_turn(edit tx)
  pause_overdue(edit tx, turn)
  turn
}

// A party that its boat lets go may come back to it with one from a later boat. So no place is
// saved until the end, and such a party never loses its row.
fn pause_overdue(edit tx: Tx, turn: Turn) {
  party_ids = trips.mark_paused(edit tx, turn)
  if party_ids.is_empty() { return }

  before = trips.load(edit tx, trips.holding(party_ids))
  waiting = trips.load_waiting_and_aboard(edit tx, before, aboard: before)
  refilled = matching.refill(before, waiting, party_ids)
  trips.free_boats(edit tx, turn, refilled.filter(trip => trip.group.places.is_empty()))

  staying = Set.of(refilled.flat_map(trip => trip.party_ids()))
  let_go = before.flat_map(trip => trip.party_ids()).filter(id => not staying.has(id))
  offered = on_offer(edit tx, "({trips.suiting(let_go)}) or ({trips.needing_boats_of(before)})")
  queue = trips.load_waiting_and_aboard(edit tx, offered, aboard: before)
  for trip in matching.assign_after_refill(before, refilled, offered, queue) {
    trips.save(edit tx, turn, trip)
  }
}

pub fn place_parties(edit tx: Tx, turn: Turn, party_ids: [Int]) {
  fill(edit tx, turn, trips.wanted_by(party_ids))
}

pub fn fill_departure(edit tx: Tx, turn: Turn, id: Int) { fill(edit tx, turn, "id = {id}") }

fn fill(edit tx: Tx, turn: Turn, which: sql.Where<Departures>) {
  offered = on_offer(edit tx, which)
  waiting = trips.load_waiting(edit tx, offered)
  for trip in matching.assign(offered, waiting) { trips.save(edit tx, turn, trip) }
}

fn on_offer(edit tx: Tx, which: sql.Where<Departures>) -> List<Trip> {
  trips.load(edit tx, "{trips.upcoming} and ({which}) and not {access.is_boat_taken()}")
}

// Returns how far each of these departures is from a group. One that's missing has a group, has
// left or has nobody waiting who could go.
pub fn shortfalls(edit tx: Tx, departure_ids: [Int]) -> Map<Int, Shortfall> {
  open = trips.load(edit tx, "id = any({departure_ids}) and status = 'open' and {trips.upcoming}")
  waiting = trips.load_waiting(edit tx, open)
  Map.of_pairs(open.filter_map(trip => {
    search.shortfall(trip.group.terms, waiting.candidates(trip)).map(short => (trip.id, short))
  }))
}

pub fn confirm(
  edit tx: Tx,
  turn: Turn,
  host: Host,
  departure_id: Int,
  party_id: Int,
  fare: Pounds,
) {
  var trip = trip_with(edit tx, departure_id, party_id)
  trip.group.confirm(party_id, fare) catch _ {
    fail error.conflict(
      "That isn't the fare that the party is now asked for.",
      code: "fare_changed",
    )
  }

  trips.record_confirmation(edit tx, turn, host, party_id, fare)
  trips.save(edit tx, turn, trip)
}

pub fn resize(edit tx: Tx, turn: Turn, host: Host, party_id: Int, people: Headcount) {
  departure_id = trips.departure_of(edit tx, party_id) else {
    trips.set_people(edit tx, turn, host, party_id, people)
    return place_parties(edit tx, turn, [party_id])
  }

  before = upcoming_trip(edit tx, departure_id)
  var trip = copy before
  waiting = trips.load_waiting(edit tx, [trip])
  trip.group.resize(party_id, people, waiting.candidates(trip)) catch misfit {
    fail match misfit {
      :no_room => error.conflict("The boat has no room for that many.", code: "no_room")
      // This doesn't say whose limit it is.
      :too_few => error.conflict("Too few would be left to share the price.", code: "too_few")
    }
  }

  trips.set_people(edit tx, turn, host, party_id, people)
  trips.save(edit tx, turn, trip)
  let_go = before.party_ids().filter(id => not trip.group.has(id))
  if not let_go.is_empty() { place_parties(edit tx, turn, let_go) }
}

pub fn withdraw(edit tx: Tx, turn: Turn, party_id: Int) {
  departure_id =
    trips.departure_of(edit tx, party_id) else return trips.delete_party(edit tx, turn, party_id)

  before = upcoming_trip(edit tx, departure_id)
  regroup_without(edit tx, turn, before, party_id)
  trips.delete_party(edit tx, turn, party_id)
  place_freed(edit tx, turn, [before])
}

// The party goes on waiting, and isn't asked about this departure again.
pub fn decline(edit tx: Tx, turn: Turn, departure_id: Int, party_id: Int) {
  before = trip_with(edit tx, departure_id, party_id)
  trips.add_decline(edit tx, turn, departure_id, party_id)
  regroup_without(edit tx, turn, before, party_id)
  place_freed(edit tx, turn, [before])
}

// Declines for a party that hasn't answered, so that it can't hold up the others.
pub fn give_up_on(edit tx: Tx, turn: Turn, departure_id: Int, party_id: Int) {
  trip = trip_with(edit tx, departure_id, party_id)
  if trip.group.places.any(place => place.party.id == party_id and place.status() != :asked) {
    fail error.conflict("That party has confirmed.", code: "has_confirmed")
  }

  decline(edit tx, turn, departure_id, party_id)
}

pub fn cancel(edit tx: Tx, turn: Turn, departure_id: Int) {
  before = upcoming_trip(edit tx, departure_id)
  trips.delete_departure(edit tx, turn, departure_id)
  place_freed(edit tx, turn, [before])
}

// Frees the parties that weren't booked when their boats left.
pub fn close_departures(edit tx: Tx, turn: Turn) {
  ids = trips.mark_left(edit tx, turn)
  var changed = List<Trip>()
  for before in trips.load(edit tx, "id = any({ids})") {
    var trip = copy before
    trip.group.close()
    if trip.group.places == before.group.places { continue }

    trips.save(edit tx, turn, trip)
    changed.push(before)
  }

  if not changed.is_empty() { place_freed(edit tx, turn, changed) }
}

fn regroup_without(edit tx: Tx, turn: Turn, take trip: Trip, party_id: Int) {
  waiting = trips.load_waiting(edit tx, [trip])
  trip.refill(waiting.candidates(trip), leavers: [party_id])
  trips.save(edit tx, turn, trip)
}

// Finds other uses for what some trips have let go of, which may be their parties and their boats.
fn place_freed(edit tx: Tx, turn: Turn, before: [Trip]) {
  party_ids = before.flat_map(trip => trip.party_ids())
  fill(edit tx, turn, "({trips.wanted_by(party_ids)}) or ({trips.needing_boats_of(before)})")
}

fn upcoming_trip(edit tx: Tx, departure_id: Int) -> Trip {
  trips.find_upcoming(edit tx, departure_id)
    else fail error.conflict("That departure has left.", code: "has_left")
}

// Fails with 409 unless the party has a place on this departure, and that has yet to leave.
fn trip_with(edit tx: Tx, departure_id: Int, party_id: Int) -> Trip {
  if trips.find_upcoming(edit tx, departure_id) is some(trip) and trip.group.has(party_id) {
    return trip
  }

  fail error.conflict("The party has no place on that departure, or it has left.", code: "no_place")
}
