// Brings the groups up to date after each change, in the same transaction. So a party is never left
// waiting while some departure could take it.
import sql
import server/db { Tx }
import ./access { Departures, Turn }
import ./matching
import ./trips

pub fn place_parties(edit tx: Tx, turn: Turn, party_ids: [Int]) {
  fill(edit tx, turn, trips.wanted_by(party_ids))
}

pub fn fill_departure(edit tx: Tx, turn: Turn, id: Int) { fill(edit tx, turn, "id = {id}") }

fn fill(edit tx: Tx, turn: Turn, which: sql.Where<Departures>) {
  upcoming = trips.load(edit tx, "leaves_at > now() and {which}")
  waiting = trips.load_waiting(edit tx, upcoming)
  for trip in matching.assign(upcoming, waiting) { trips.save(edit tx, turn, trip) }
}
