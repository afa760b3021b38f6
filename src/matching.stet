// Shares out the waiting parties among departures, by their days and landing places.
import sql { Row }
import time { Date }
import ./fares { Party }
import ./groups { Group }

// A departure, with every day that it's on the river.
pub data Trip { id: Int, captain_id: Int, landing_id: Int, days: List<Date>, group: Group }

// A party that has no place yet. `declined_ids` are the trips that it has turned down.
pub data Waiting {
  party: Party,
  free_days: Set<Date>,
  landing_ids: List<Int>,
  declined_ids: List<Int> = [],
}

pub Waiting is Row

fn Waiting.is_suited_by(self, trip: Trip) -> Bool {
  @landing_ids.has(trip.landing_id)
    and not @declined_ids.has(trip.id)
    and trip.days.all(day => @free_days.has(day))
}

// Returns the waiting parties that would go on this trip at the right price, in the same order.
pub fn Trip.candidates(self, waiting: [Waiting]) -> List<Party> {
  waiting.filter_map(each => if each.is_suited_by(self) { each.party } else { none })
}

fn Trip.needs_same_boat(self, other: Trip) -> Bool {
  @captain_id == other.captain_id and @days.any(day => other.days.has(day))
}

// Gives each trip in turn the parties that it can take, unless its boat has gone to an earlier one.
// Returns the trips that took any.
pub fn assign(take trips: List<Trip>, take waiting: List<Waiting>) -> List<Trip> {
  var changed = List<Trip>()
  for found in take trips {
    if changed.any(other => other.needs_same_boat(found)) { continue }

    var trip = found
    size_before = trip.group.places.size
    trip.group.regroup(trip.candidates(waiting))
    if trip.group.places.size == size_before { continue }

    waiting.retain(each => not trip.group.has(each.party.id))
    changed.push(trip)
  }

  changed
}
