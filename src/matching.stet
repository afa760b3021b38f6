// Shares out the waiting parties among departures, by their days and landing places.
import sql { Row }
import time { Date }
import ./fares { Party }
import ./groups { Group }

// A departure, which is on the river from `day` through `last_day`.
pub data Trip { id: Int, captain_id: Int, landing_id: Int, day: Date, last_day: Date, group: Group }

type Days = List<Date> where every i in 1..it.size { it[i - 1] < it[i] }

// A party that has no place yet. `declined_ids` are the trips that it has turned down.
pub data Waiting {
  party: Party,
  free_days: Days,
  landing_ids: List<Int>,
  declined_ids: List<Int> = [],
}

pub Waiting is Row

// The free days are in order, so none is missing if `last` is the right distance from `first`.
fn Waiting.is_free(self, first: Date, last: Date) -> Bool {
  start = @free_days.partition_point(day => day < first)
  @free_days.get(start + time.days_between(first, last)) == last
}

fn Waiting.is_suited_by(self, trip: Trip) -> Bool {
  @landing_ids.has(trip.landing_id)
    and not @declined_ids.has(trip.id)
    and @is_free(trip.day, trip.last_day)
}

// Returns the waiting parties that would go on this trip at the right price, in the same order.
pub fn Trip.candidates(self, waiting: [Waiting]) -> List<Party> {
  waiting.filter_map(each => if each.is_suited_by(self) { each.party } else { none })
}

fn Trip.needs_same_boat(self, other: Trip) -> Bool {
  @captain_id == other.captain_id and @day <= other.last_day and other.day <= @last_day
}

// Gives each trip in turn the parties that it can take, unless its boat has gone to an earlier one.
// Returns the trips that took any.
pub fn assign(take trips: List<Trip>, take waiting: List<Waiting>) -> List<Trip> {
  var changed = List<Trip>()
  for found in take trips {
    if changed.any(other => other.needs_same_boat(found)) { continue }

    var trip = found
    size_before = trip.group.places.size
    trip.group.regroup(trip.candidates(waiting))
    if trip.group.places.size == size_before { continue }

    waiting.retain(each => not trip.group.has(each.party.id))
    changed.push(trip)
  }

  changed
}
