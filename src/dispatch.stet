// Brings the groups up to date after each change, in the same transaction. So a party is never left
// waiting while some departure could take it.
import error
import sql
import server/db { Tx }
import ./access { Departures, Host, Turn }
import ./fares { Headcount, Pounds }
import ./matching { Draft, Trip }
import ./search { Shortfall }
import ./trips

// Matching can take seconds on a slow machine, if thousands of parties are waiting for thousands of
// departures.
pub const max_matching_time = 20s

// Every change begins with this, which pauses those who are overdue. So no change finds a party in
// its place after its deadline.
pub fn take_turn(edit tx: Tx) -> Turn {
  turn = access.take_turn(edit tx)
  paused = trips.mark_paused(edit tx, turn)
  if not paused.is_empty() {
    before = trips.load(edit tx, trips.holding(paused))
    place_freed(edit tx, turn, draft_without(edit tx, paused, before))
  }

  turn
}

pub fn place_parties(edit tx: Tx, turn: Turn, party_ids: [Int]) {
  fill(edit tx, turn, trips.wanted_by(party_ids))
}

pub fn fill_departure(edit tx: Tx, turn: Turn, id: Int) { fill(edit tx, turn, "id = {id}") }

// Returns how far each of these departures is from a group. One that's missing has a group, has
// left or has nobody waiting who could go.
pub fn shortfalls(edit tx: Tx, departure_ids: [Int]) -> Map<Int, Shortfall> {
  open = trips.load(edit tx, "id = any({departure_ids}) and status = 'open' and {trips.upcoming}")
  waiting = trips.load_queue(edit tx, open)
  Map.of_pairs(open.filter_map(trip => {
    search.shortfall(trip.group.terms, waiting.candidates(trip)).map(short => (trip.id, short))
  }))
}

pub fn confirm(
  edit tx: Tx,
  turn: Turn,
  host: Host,
  departure_id: Int,
  party_id: Int,
  fare: Pounds,
) {
  var trip = trip_with(edit tx, departure_id, party_id)
  trip.group.confirm(party_id, fare) catch _ {
    fail error.conflict(
      "That isn't the fare that the party is now asked for.",
      code: "fare_changed",
    )
  }

  trips.record_confirmation(edit tx, turn, host, party_id, fare)
  trips.save(edit tx, turn, trip)
}

pub fn resize(edit tx: Tx, turn: Turn, host: Host, party_id: Int, people: Headcount) {
  departure_id = trips.departure_of(edit tx, party_id) else {
    trips.set_people(edit tx, turn, host, party_id, people)
    return place_parties(edit tx, turn, [party_id])
  }

  before = upcoming_trip(edit tx, departure_id)
  var trip = copy before
  waiting = trips.load_queue(edit tx, [trip])
  trip.group.resize(party_id, people, waiting.candidates(trip)) catch misfit {
    fail match misfit {
      :no_room => error.conflict("The boat has no room for that many.", code: "no_room")
      // This doesn't say whose limit it is.
      :too_few => error.conflict("Too few would be left to share the price.", code: "too_few")
    }
  }

  trips.set_people(edit tx, turn, host, party_id, people)
  trips.save(edit tx, turn, trip)
  let_go = before.party_ids().filter(id => not trip.group.has(id))
  if not let_go.is_empty() { place_parties(edit tx, turn, let_go) }
}

pub fn withdraw(edit tx: Tx, turn: Turn, party_id: Int) {
  departure_id =
    trips.departure_of(edit tx, party_id) else return trips.delete_party(edit tx, turn, party_id)

  before = upcoming_trip(edit tx, departure_id)
  draft = draft_without(edit tx, [party_id], [before])
  place_freed(edit tx, turn, Draft { ..draft, withdrawn_id: party_id })
  trips.delete_party(edit tx, turn, party_id)
}

// The party goes on waiting, and isn't asked about this departure again.
pub fn decline(edit tx: Tx, turn: Turn, departure_id: Int, party_id: Int) {
  before = trip_with(edit tx, departure_id, party_id)
  trips.add_decline(edit tx, turn, departure_id, party_id)
  place_freed(edit tx, turn, draft_without(edit tx, [party_id], [before]))
}

// Declines for a party that hasn't answered, so that it can't hold up the others.
pub fn give_up_on(edit tx: Tx, turn: Turn, departure_id: Int, party_id: Int) {
  trip = trip_with(edit tx, departure_id, party_id)
  if trip.group.places.any(place => place.party.id == party_id and place.status() != :asked) {
    fail error.conflict("That party has confirmed.", code: "has_confirmed")
  }

  decline(edit tx, turn, departure_id, party_id)
}

pub fn cancel(edit tx: Tx, turn: Turn, departure_id: Int) {
  before = upcoming_trip(edit tx, departure_id)
  trips.delete_departure(edit tx, turn, departure_id)
  place_freed(edit tx, turn, Draft { before: [before] })
}

// Frees the parties that weren't booked when their boats left.
pub fn close_departures(edit tx: Tx, turn: Turn) {
  ids = trips.mark_left(edit tx, turn)
  var draft = Draft {}
  for before in trips.load(edit tx, "id = any({ids})") {
    var trip = copy before
    trip.group.close()
    if trip.group.places == before.group.places { continue }

    draft.before.push(before)
    draft.after.push(trip)
  }

  if not draft.after.is_empty() { place_freed(edit tx, turn, draft) }
}

// Takes the leavers off their trips, whether they've withdrawn, declined or been paused. It saves
// nothing.
fn draft_without(edit tx: Tx, leavers: [Int], take before: List<Trip>) -> Draft {
  may_be_let_go = before.flat_map(trip => trip.party_ids())
  queue = trips.load_queue(edit tx, before, may_be_let_go)
  Draft.without(leavers, before, queue)
}

// Finds other uses for the parties and the boats that a draft frees, and saves it.
fn place_freed(edit tx: Tx, turn: Turn, draft: Draft) {
  (for_parties, for_boats) = (trips.wanted_by(draft.let_go()), trips.needing_boats_of(draft.before))
  fill(edit tx, turn, "({for_parties}) or ({for_boats})", draft)
}

// Offers these departures to the waiting parties, as they'll be once the draft is saved.
//
// A party that one boat lets go may come back to it with a party from another, and it can only keep
// its confirmation if it never loses its row. So no group is saved until the matching is over.
fn fill(edit tx: Tx, turn: Turn, which: sql.Where<Departures>, draft: Draft = Draft {}) {
  is_boat_taken = access.is_boat_taken(draft.emptied())
  offered = trips.load(edit tx, "{trips.upcoming} and ({which}) and not {is_boat_taken}")
  queue = trips.load_queue(edit tx, offered, draft.let_go())
  for trip in draft.complete(offered, queue) { trips.save(edit tx, turn, trip) }
}

fn upcoming_trip(edit tx: Tx, departure_id: Int) -> Trip {
  trips.find_upcoming(edit tx, departure_id)
    else fail error.conflict("That departure has left.", code: "has_left")
}

// Fails with 409 unless the party has a place on this departure, and that has yet to leave.
fn trip_with(edit tx: Tx, departure_id: Int, party_id: Int) -> Trip {
  if trips.find_upcoming(edit tx, departure_id) is some(trip) and trip.group.has(party_id) {
    return trip
  }

  fail error.conflict("The party has no place on that departure, or it has left.", code: "no_place")
}
