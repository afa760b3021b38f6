// Finds a workable group in a queue of parties. Who can afford a trip depends only on how many are
// aboard, so each headcount is tried by itself, as a subset sum over those who can afford it.
import json { Json }
import ./fares { Headcount, Party, Pounds, Price, Terms, max_seats }

// The numbers of people that whole parties can add up to, as bits. Those past 63 fit in no boat,
// and are dropped.
type Totals { bits: u64 = 1 }

fn Totals.has(self, people: Int) -> Bool { ((@bits >> people) & 1) == 1 }

fn Totals.adding(self, party: Party) -> Totals { Totals { bits: @bits | (@bits <<% party.people) } }

// Leaves out the parties that can make no difference, so that a long queue costs little. That's one
// which is behind a boatful of parties of its own size, who would all go whenever it would.
fn shortlist(terms: Terms, queue: [Party]) -> List<Party> {
  claim every party in result { queue.has(party) }

  // For each size of party and each headcount, how many of those kept can afford the trip.
  var willing = [[u8(0); max_seats + 1]; max_seats + 1]
  var kept = List<Party>()
  for party in queue {
    fewest_aboard = terms.price.units.ceil_div(party.max_per_person.units)
    boatful = terms.seats / party.people
    edit counts = willing[party.people]
    if fewest_aboard > terms.seats or counts[fewest_aboard] >= boatful { continue }

    kept.push(party)
    for aboard in fewest_aboard..=terms.seats {
      if counts[aboard] < boatful { counts[aboard] += 1 }
    }
  }

  kept
}

// Returns a workable group, or no parties if there is none. It's first come, first served: a party
// is taken if some workable group has both it and all that were taken before it.
pub fn find_group(terms: Terms, queue: [Party]) -> List<Party> {
  claim result.is_empty() or terms.is_workable(result)
  claim every party in result { queue.has(party) }

  contenders = shortlist(terms, queue)
  var best = Pick {}
  for aboard in 1..=terms.seats {
    if pick_exactly(terms.price, aboard, contenders) is some(pick) and pick.is_ahead_of(best) {
      best = pick
    }
  }

  best.parties
}

// Some parties, and where each of them is in the queue.
type Pick { parties: List<Party> = [], positions: List<Int> = [] }

// The earliest party that only one of the two has is in this one.
fn Pick.is_ahead_of(self, other: Pick) -> Bool {
  for i, position in @positions {
    theirs = other.positions.get(i) else return true
    if position != theirs { return position < theirs }
  }

  false
}

// Returns the earliest parties that make exactly this headcount, and can afford the trip at it.
fn pick_exactly(price: Price, aboard: Headcount, queue: [Party]) -> Pick? {
  claim if result is some(pick) {
    pick.parties.sum(party => party.people) == aboard
      and pick.parties.all(party => party.can_afford(price, aboard) and queue.has(party))
  }

  var totals_from = List.filled(queue.size + 1, Totals {})
  for at, party in reverse queue {
    later = totals_from[at + 1]
    totals_from[at] = if party.can_afford(price, aboard) { later.adding(party) } else { later }
  }

  var picked = Pick {}, missing: Int = aboard
  for at, party in queue {
    if party.people > missing or not party.can_afford(price, aboard) { continue }
    if totals_from[at + 1].has(missing - party.people) {
      picked.parties.push(party)
      picked.positions.push(at)
      missing -= party.people
    }
  }

  if missing == 0 { picked } else { none }
}

// `people_ready` are waiting, and would go if `people_needed` more came at `price_per_person`.
pub data Shortfall { people_needed: Int, people_ready: Int, price_per_person: Pounds }
pub Shortfall is Json

// Returns the fewest newcomers who would make a group with some of the queue, at the lowest price
// that so few can reach. Returns none if nobody in the queue could go even in a full boat.
pub fn shortfall(terms: Terms, queue: [Party]) -> Shortfall? {
  contenders = shortlist(terms, queue)
  var best: Shortfall? = none
  for aboard in 1..=terms.seats {
    var totals = Totals {}
    for party in contenders {
      if party.can_afford(terms.price, aboard) { totals = totals.adding(party) }
    }

    for people_ready in 1..aboard {
      people_needed = aboard - people_ready
      if not totals.has(people_ready) { continue }
      if best is some(found) and found.people_needed < people_needed { continue }
      best = Shortfall {
        people_needed,
        people_ready,
        price_per_person: terms.price.div(aboard, :up),
      }
    }
  }

  best
}
