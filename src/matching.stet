// Shares out the waiting parties among departures, by their days and landing places.
import bitset { BitSet }
import sql { Row }
import time { Date }
import ./deadlines { Asking, Timing }
import ./fares { Party }
import ./groups { Group }

// A departure, which is on the river from `day` through `last_day`.
pub data Trip {
  id: Int,
  captain_id: Int,
  landing_id: Int,
  day: Date,
  last_day: Date,
  timing: Timing,
  group: Group,
  askings: Map<Int, Asking> = Map(),  // By party, as they stood before this change.
}

pub fn Trip.party_ids(self) -> List<Int> { @group.places.map(place => place.party.id) }

// In order, which the database relies on when it checks a place.
type Days = List<Date> where every i in 1..it.size { it[i - 1] < it[i] }

// A party, and which trips would suit it. `declined_ids` are those that it has turned down.
pub data Wishes {
  party: Party,
  free_days: Days,
  landing_ids: List<Int>,
  declined_ids: List<Int> = [],
}

pub Wishes is Row

// The parties that a change may place, oldest first. Those that aren't in `placed` are waiting.
// Each set holds positions in `parties`, so that finding a trip's candidates doesn't mean asking
// every party.
pub type Queue {
  parties: List<Party> = [],
  by_free_day: Map<Date, BitSet> = Map(),
  by_landing: Map<Int, BitSet> = Map(),
  by_declined_trip: Map<Int, BitSet> = Map(),
  placed: BitSet = BitSet(),
}
  claim @parties.all_distinct(party => party.id)

pub fn Queue.new(wishes: [Wishes]) -> Queue {
  require every i in 1..wishes.size { wishes[i - 1].party.id < wishes[i].party.id }

  var queue = Queue {}
  for at, each in wishes {
    invariant queue.parties.size == at and queue.parties.all_distinct(party => party.id)
    invariant every party in queue.parties { party.id <= wishes[at - 1].party.id }

    queue.parties.push(each.party)
    for day in each.free_days { queue.by_free_day.get_or_insert(day, BitSet()).add(at) }
    for id in each.landing_ids { queue.by_landing.get_or_insert(id, BitSet()).add(at) }
    for id in each.declined_ids { queue.by_declined_trip.get_or_insert(id, BitSet()).add(at) }
  }

  queue
}

// Returns the parties that would go on this trip at the right price, oldest first.
pub fn Queue.candidates(self, trip: Trip) -> List<Party> {
  claim result.all_distinct(party => party.id)

  var suited = copy (@by_landing.get(trip.landing_id) else return [])
  for day in trip.day.through(trip.last_day) {
    free = @by_free_day.get(day) else return []
    suited.retain_all(free)
  }

  if @by_declined_trip.get(trip.id) is some(declined) { suited.remove_all(declined) }
  suited.remove_all(@placed)
  suited.list().map(at => @parties[at])
}

fn Queue.remove_members(edit self, group: Group) {
  for at, party in @parties {
    if group.has(party.id) { @placed.add(at) }
  }
}

fn Queue.put_back_members(edit self, group: Group) {
  for at, party in @parties {
    if group.has(party.id) { @placed.remove(at) }
  }
}

fn Trip.needs_same_boat(self, other: Trip) -> Bool {
  @captain_id == other.captain_id and @day <= other.last_day and other.day <= @last_day
}

// Puts trips in the order that they're offered to parties: the earliest day, then boats that
// already have a group, and then the cheapest.
fn sort_in_turn(edit trips: List<Trip>) {
  trips.sort_by(trip => (trip.day, trip.group.places.is_empty(), trip.group.terms.price, trip.id))
}

// Gives each trip in turn the parties that it can take, unless its boat has gone to an earlier one.
// Returns the trips that took any.
fn assign(take trips: List<Trip>, take waiting: Queue) -> List<Trip> {
  sort_in_turn(edit trips)
  var changed = List<Trip>()
  for found in take trips {
    if changed.any(other => other.needs_same_boat(found)) { continue }

    var trip = found
    size_before = trip.group.places.size
    trip.group.regroup(waiting.candidates(trip))
    if trip.group.places.size == size_before { continue }

    waiting.remove_members(trip.group)
    changed.push(trip)
  }

  changed
}

// Makes the group again without the leavers. If it can keep none of its parties, it's left empty,
// which frees the boat to be offered in the usual order.
fn Trip.refill(edit self, waiting: [Party], leavers: [Int]) {
  proved require waiting.all_distinct(party => party.id)
  claim @group.places.is_empty() or any place in @group.places { (old @group).has(place.party.id) }

  before = copy @group
  @group.regroup(waiting, leavers)
  if not @group.places.any(place => before.has(place.party.id)) { @group = Group(before.terms) }

  // A party that's let go and comes back has a new place, so its time starts afresh.
  @askings.retain((id, _) => @group.has(id))
}

// The trips that a change has taken parties from, as they were `before` it and are `after`. The
// database still has them as they were, apart from a canceled one, which is only in `before`.
pub data Draft { before: List<Trip> = [], after: List<Trip> = [], withdrawn_id: Int? = none }

// Refills each trip in turn, without the leavers. The queue has to have the trips' own parties too,
// so that one which a trip lets go can be offered to the next.
pub fn Draft.without(leavers: [Int], take before: List<Trip>, take queue: Queue) -> Draft {
  var after = copy before
  sort_in_turn(edit after)
  for trip in after { queue.remove_members(trip.group) }
  for edit trip in after {
    queue.put_back_members(trip.group)
    trip.refill(queue.candidates(trip), leavers.filter(id => trip.group.has(id)))
    queue.remove_members(trip.group)
  }

  Draft { before, after }
}

// Returns the ids of the parties that were on one of its trips, and now need another.
pub fn Draft.let_go(self) -> List<Int> {
  staying = Set.of(@after.flat_map(trip => trip.party_ids()))
  @before
    .flat_map(trip => trip.party_ids())
    .filter(id => not staying.has(id) and id != @withdrawn_id)
}

// Returns the ids of the trips that no longer need their boats.
pub fn Draft.emptied(self) -> List<Int> {
  @after.filter(trip => trip.group.places.is_empty()).map(trip => trip.id)
}

// Shares out the queue among the offered trips. Both are as the database has them, and the queue
// has those who were let go too. Returns the trips to save. The draft's own are first, so that a
// boat is given up before another departure takes it.
pub fn Draft.complete(self, take offered: List<Trip>, take queue: Queue) -> List<Trip> {
  var to_save = Map.of(@after, trip => (trip.id, trip))
  for trip in @after { queue.remove_members(trip.group) }
  for edit trip in offered {
    if to_save.get(trip.id) is some(drafted) { trip = copy drafted }
  }

  for trip in assign(offered, queue) { to_save[trip.id] = trip }
  for was in @before {
    if edit to_save.get(was.id) is some(trip) { trip.group.keep_confirmations(was.group) }
  }

  to_save.values()
}
