// Shares out the waiting parties among departures, by their days and landing places.
import bitset { BitSet }
import sql { Row }
import time { Date }
import ./deadlines { Asking, Timing }
import ./fares { Party }
import ./groups { Group }

// A departure, which is on the river from `day` through `last_day`.
pub data Trip {
  id: Int,
  captain_id: Int,
  landing_id: Int,
  day: Date,
  last_day: Date,
  timing: Timing,
  group: Group,
  askings: Map<Int, Asking> = Map(),  // By party, as they stood before this change.
}

pub fn Trip.party_ids(self) -> List<Int> { @group.places.map(place => place.party.id) }

// In order, which the database relies on when it checks a place.
type Days = List<Date> where every i in 1..it.size { it[i - 1] < it[i] }

// A party, and which trips would suit it. `declined_ids` are those that it has turned down.
pub data Wishes {
  party: Party,
  free_days: Days,
  landing_ids: List<Int>,
  declined_ids: List<Int> = [],
}

pub Wishes is Row

// The parties that a change may place, oldest first. Those that aren't in `placed` are waiting.
// Each set holds positions in `parties`, so that finding a trip's candidates doesn't mean asking
// every party.
pub type Queue {
  parties: List<Party> = [],
  by_free_day: Map<Date, BitSet> = Map(),
  by_landing: Map<Int, BitSet> = Map(),
  by_declined_trip: Map<Int, BitSet> = Map(),
  placed: BitSet = BitSet(),
}
  claim @parties.all_distinct(party => party.id)

pub fn Queue.new(wishes: [Wishes]) -> Queue {
  require every i in 1..wishes.size { wishes[i - 1].party.id < wishes[i].party.id }

  var queue = Queue {}
  for at, each in wishes {
    invariant queue.parties.size == at and queue.parties.all_distinct(party => party.id)
    invariant every party in queue.parties { party.id <= wishes[at - 1].party.id }

    queue.parties.push(each.party)
    for day in each.free_days { queue.by_free_day.get_or_insert(day, BitSet()).add(at) }
    for id in each.landing_ids { queue.by_landing.get_or_insert(id, BitSet()).add(at) }
    for id in each.declined_ids { queue.by_declined_trip.get_or_insert(id, BitSet()).add(at) }
  }

  queue
}

// Returns the parties that would go on this trip at the right price, oldest first.
pub fn Queue.candidates(self, trip: Trip) -> List<Party> {
  claim result.all_distinct(party => party.id)

  var suited = copy (@by_landing.get(trip.landing_id) else return [])
  for day in trip.day.through(trip.last_day) {
    free = @by_free_day.get(day) else return []
    suited.retain_all(free)
  }

  if @by_declined_trip.get(trip.id) is some(declined) { suited.remove_all(declined) }
  suited.remove_all(@placed)
  suited.list().map(at => @parties[at])
}

fn Queue.remove_members(edit self, group: Group) {
  for at, party in @parties {
    if group.has(party.id) { @placed.add(at) }
  }
}

fn Queue.put_back_members(edit self, group: Group) {
  for at, party in @parties {
    if group.has(party.id) { @placed.remove(at) }
  }
}

fn Trip.needs_same_boat(self, other: Trip) -> Bool {
  @captain_id == other.captain_id and @day <= other.last_day and other.day <= @last_day
}

// Puts trips in the order that they're offered to parties: the earliest day, then boats that
// already have a group, and then the cheapest.
fn sort_in_turn(edit trips: List<Trip>) {
  trips.sort_by(trip => (trip.day, trip.group.places.is_empty(), trip.group.terms.price, trip.id))
}

// Gives each trip in turn the parties that it can take, unless its boat has gone to an earlier one.
// Returns the trips that took any.
pub fn assign(take trips: List<Trip>, take waiting: Queue) -> List<Trip> {
  sort_in_turn(edit trips)
  var changed = List<Trip>()
  for found in take trips {
    if changed.any(other => other.needs_same_boat(found)) { continue }

    var trip = found
    size_before = trip.group.places.size
    trip.group.regroup(waiting.candidates(trip))
    if trip.group.places.size == size_before { continue }

    waiting.remove_members(trip.group)
    changed.push(trip)
  }

  changed
}

// Makes the group again without the leavers. If it can keep none of its parties, it's left empty,
// which frees the boat to be offered in the usual order.
pub fn Trip.refill(edit self, waiting: [Party], leavers: [Int]) {
  proved require waiting.all_distinct(party => party.id)
  claim @group.places.is_empty() or any place in @group.places { (old @group).has(place.party.id) }

  before = copy @group
  @group.regroup(waiting, leavers)
  if not @group.places.any(place => before.has(place.party.id)) { @group = Group(before.terms) }
}

// Makes each trip's group again in turn, without the leavers. The queue has to have the trips'
// other parties too, so that one which a trip lets go can be offered to the next.
pub fn refill(take trips: List<Trip>, take queue: Queue, leavers: [Int]) -> List<Trip> {
  sort_in_turn(edit trips)
  for trip in trips { queue.remove_members(trip.group) }
  for edit trip in trips {
    queue.put_back_members(trip.group)
    trip.refill(queue.candidates(trip), leavers.filter(id => trip.group.has(id)))
    trip.askings.retain((id, _) => trip.group.has(id))
    queue.remove_members(trip.group)
  }

  trips
}

// Goes on from `refill`, with trips and a queue that are still as they were before it. Returns
// every trip that either has changed.
pub fn assign_after_refill(
  before: [Trip],
  refilled: [Trip],
  offered: [Trip],
  take queue: Queue,
) -> List<Trip> {
  var changed = Map.of(refilled, trip => (trip.id, trip))
  for trip in refilled { queue.remove_members(trip.group) }
  for trip in assign(offered.map(trip => changed.get(trip.id) else trip), queue) {
    changed[trip.id] = trip
  }

  for was in before {
    edit trip = changed.get(was.id) else panic("it was refilled")
    trip.group.keep_confirmations(was.group)
  }

  changed.values()
}
