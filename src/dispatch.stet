// Brings the groups up to date after each change, in the same transaction. So a party is never left
// waiting while some departure could take it.
import error
import sql
import server/db { Tx }
import ./access { Departures, Turn }
import ./fares { Pounds }
import ./matching { Trip }
import ./trips

pub fn place_parties(edit tx: Tx, turn: Turn, party_ids: [Int]) {
  fill(edit tx, turn, trips.wanted_by(party_ids))
}

pub fn fill_departure(edit tx: Tx, turn: Turn, id: Int) { fill(edit tx, turn, "id = {id}") }

fn fill(edit tx: Tx, turn: Turn, which: sql.Where<Departures>) {
  upcoming = trips.load(edit tx, "{trips.upcoming} and ({which})")
  waiting = trips.load_waiting(edit tx, upcoming)
  for trip in matching.assign(upcoming, waiting) { trips.save(edit tx, turn, trip) }
}

pub fn confirm(edit tx: Tx, turn: Turn, departure_id: Int, party_id: Int, fare: Pounds) {
  var trip = trip_with(edit tx, departure_id, party_id)
  trip.group.confirm(party_id, fare) catch _ {
    fail error.conflict(
      "That isn't the fare that the party is now asked for.",
      code: "fare_changed",
    )
  }

  trips.save(edit tx, turn, trip)
}

// Fails with 409 unless the party has a place on this departure, and that has yet to leave.
fn trip_with(edit tx: Tx, departure_id: Int, party_id: Int) -> Trip {
  trips.load(edit tx, "id = {departure_id} and {trips.upcoming}")
      .first_where(trip => trip.group.has(party_id))
    else fail error.conflict(
      "The party has no place on that departure, or it has left.",
      code: "no_place",
    )
}
