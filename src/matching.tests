import random
import ./fares { Headcount, Terms }

fn march(day: Int) -> Date { Date.of(2027, 3, day) else panic("March has that day") }

fn trip_on(id: Int, days: [Int]) -> Trip {
  group = Group(Terms { price: 2400, seats: 8 })
  Trip {
    id,
    captain_id: id,
    landing_id: 1,
    day: march(days[0]),
    last_day: march(days[days.size - 1]),
    timing: Timing { leaves_at: march(days[0]).start_of_day(), answer_minutes: none },
    group,
  }
}

fn free_on(id: Int, people: Headcount, days: [Int], landing_id: Int = 1) -> Wishes {
  Wishes {
    party: Party { id, people, max_per_person: 600 },
    free_days: days.map(day => march(day)),
    landing_ids: [landing_id],
  }
}

// Each trip that changed, and who is on it.
fn assigned(trips: List<Trip>, waiting: List<Wishes>) -> Text {
  assign(trips, Queue(waiting))
    .map(trip => "{trip.id}: {trip.group.places.map(place => place.party.id)}")
    .join(", ")
}

test "a party has to accept the landing, and be free on every day of the trip" {
  waiting = [
    free_on(1, 2, [5, 7]),
    free_on(2, 2, [5, 6, 7], landing_id: 2),
    free_on(3, 2, [4, 5, 6, 7]),
    free_on(4, 2, [5, 6]),
  ]
  expect Queue(waiting).candidates(trip_on(1, [5, 6, 7])).map(party => party.id) == [3]
}

test "a party goes on one trip, and those who don't fit go on the next" {
  trips: List<Trip> = [trip_on(1, [5]), trip_on(2, [5]), trip_on(3, [5])]
  waiting: List<Wishes> = [free_on(1, 5, [5]), free_on(2, 4, [5]), free_on(3, 2, [5])]
  expect assigned(trips, waiting) == "1: [1, 3], 2: [2]"
}

test "a trip that's short holds nobody back from one that works" {
  waiting: List<Wishes> = [free_on(1, 2, [5, 6]), free_on(2, 2, [6])]
  expect assigned([trip_on(1, [5]), trip_on(2, [6])], waiting) == "2: [1, 2]"
}

test "a party gets the earliest day, then a boat that has a group, and then the cheapest" {
  var started = trip_on(4, [5])
  started.group.regroup([Party { id: 9, people: 4, max_per_person: 600 }])
  cheap = Trip { ..trip_on(3, [5]), group: Group(Terms { price: 2000, seats: 8 }) }
  trips: List<Trip> = [trip_on(1, [6]), trip_on(2, [5]), cheap, started]
  waiting = List.filled_by(4, id => free_on(id, if id == 0 { 4 } else { 8 }, [5, 6]))
  expect assigned(trips, waiting) == "4: [9, 0], 3: [1], 2: [2], 1: [3]"
}

test "of one captain's trips that overlap, only the first that works gets a group" {
  trips = [trip_on(1, [5, 6]), trip_on(2, [6]), trip_on(3, [7])].map(trip => Trip {
    ..trip,
    captain_id: 1,
  })

  waiting: List<Wishes> = [free_on(1, 5, [5, 6]), free_on(2, 5, [6, 7])]
  expect assigned(trips, waiting) == "1: [1], 3: [2]"
}

test "being free for a trip means being free on each of its days, for every set of six days" {
  days = [1, 2, 3, 4, 5, 6].filter(_ => each(true, false))
  for first in 1..=7 {
    for last in first..=7 {
      expected = march(first).through(march(last)).all(date => days.has(date.day))
      found = Queue([free_on(1, 2, days)]).candidates(trip_on(1, [first, last]))
      expect found.map(party => party.id) == if expected { [1] } else { [] }
    }
  }
}

test "a long queue gives the same candidates as asking each party in turn" (seed: u64) {
  var rng = random.new(seed)
  waiting = List.filled_by(200, id => Wishes {
    party: Party { id, people: 2, max_per_person: 600 },
    free_days: march(1).through(march(4)).filter(_ => rng.below(4) > 0),
    landing_ids: [1, 2].filter(_ => rng.below(2) == 0),
    declined_ids: [1, 2].filter(_ => rng.below(4) == 0),
  })

  queue = Queue(waiting)
  for (id, landing_id, first, last) in [(1, 2, 1, 1), (2, 1, 2, 4), (3, 1, 1, 2), (1, 3, 1, 1)] {
    trip = Trip { ..trip_on(id, [first, last]), landing_id }
    willing = waiting.filter(asked => {
      asked.landing_ids.has(landing_id)
        and not asked.declined_ids.has(id)
        and asked.free_days.count(date => first <= date.day <= last) == last - first + 1
    })

    expect queue.candidates(trip) == willing.map(asked => asked.party)
  }
}
