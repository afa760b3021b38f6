// Finds a workable group in a queue of parties. Who can afford a trip depends only on how many are
// aboard, so each headcount is tried by itself, as a subset sum over those who can afford it.
part proofs/search

import json { Json }
import ./fares { Headcount, Party, Pounds, Price, Terms, max_seats }

// Some of the queue are exactly this many people, who would all pay their share with so many
// aboard.
pub spec fn can_seat(people: Int, queue: [Party], price: Price, aboard: Int) -> Bool {
  if people <= 0 or queue.size == 0 { return people == 0 }
  can_seat(people, queue[1..], price, aboard)
    or (would_pay(queue[0], price, aboard)
      and can_seat(people - queue[0].people, queue[1..], price, aboard))
}

pub spec fn would_pay(party: Party, price: Price, aboard: Int) -> Bool {
  party.max_per_person.units * aboard >= price.units
}

pub spec fn has_group(terms: Terms, queue: [Party]) -> Bool {
  any aboard in 1..=terms.seats { can_seat(aboard, queue, terms.price, aboard) }
}

// The first so many of the queue make a group by themselves.
pub spec fn front_is_group(terms: Terms, queue: [Party], count: Int) -> Bool {
  1 <= count <= queue.size
    and people_in(queue[..count]) <= terms.seats
    and every party in queue[..count] { would_pay(party, terms.price, people_in(queue[..count])) }
}

pub spec fn people_in(parties: [Party]) -> Int { parties.sum(party => party.people) }

// The numbers of people that whole parties can add up to, as bits. Those past 63 fit in no boat,
// and are dropped.
type Totals { bits: u64 = 1 }

fn Totals.has(self, people: Int) -> Bool { ((@bits >> people) & 1) == 1 }

fn Totals.adding(self, party: Party) -> Totals { Totals { bits: @bits | (@bits <<% party.people) } }

// Leaves out the parties that can make no difference, so that a long queue costs little. That's one
// which is behind a boatful of parties of its own size, who would all go whenever it would.
fn shortlist(terms: Terms, queue: [Party]) -> List<Party> {
  claim every party in result { queue.has(party) }
  claim if queue.all_distinct(party => party.id) { result.all_distinct(party => party.id) }
  claim seats_as_many(terms, result, queue)
  claim every count in 1..=queue.size {
    if front_is_group(terms, queue, count) { queue[..count].is_prefix_of(result) }
  }

  // For each size of party and each headcount, how many of those kept can afford the trip.
  var willing = [[u8(0); max_seats + 1]; max_seats + 1]
  var kept = List<Party>()
  for at, party in queue {
    // Those who were kept can do all that those who were seen can.
    invariant seats_as_many(terms, kept, queue[..at])
    invariant every each in kept { queue[..at].has(each) }
    invariant every count in 1..=queue.size {
      if front_is_group(terms, queue, count) {
        if at <= count { kept == queue[..at] } else { queue[..count].is_prefix_of(kept) }
      }
    }

    invariant every size in 1..=max_seats {
      every aboard in 1..=terms.seats {
        willing[size][aboard] <= count_willing(kept, size, terms.price, aboard)
      }
    }

    fewest_aboard = terms.price.units.ceil_div(party.max_per_person.units)
    boatful = terms.seats / party.people
    edit counts = willing[party.people]
    if fewest_aboard > terms.seats or counts[fewest_aboard] >= boatful {
      proof skipping_loses_nothing(terms, kept, queue[..at], party, fewest_aboard)
      prove every count in at + 1..=queue.size { not front_is_group(terms, queue, count) } by {
        if front_is_group(terms, queue, count) {
          front_is_kept(terms, queue, count, at, fewest_aboard)
        }
      }

      continue
    }

    proof keeping_loses_nothing(terms, kept, queue[..at], party)
    spec counted = counts
    kept.push(party)
    for aboard in fewest_aboard..=terms.seats {
      invariant every n in 0..=max_seats {
        counts[n] <= counted[n] + if fewest_aboard <= n < aboard { 1 } else { 0 }
      }

      if counts[aboard] < boatful { counts[aboard] += 1 }
    }
  }

  kept
}

// Returns a workable group, or no parties if there is none. It's first come, first served: a party
// is taken if some workable group has both it and all that were taken before it.
pub fn find_group(terms: Terms, queue: [Party]) -> List<Party> {
  claim result.is_empty() or terms.is_workable(result)
  claim every party in result { queue.has(party) }
  claim if queue.all_distinct(party => party.id) { result.all_distinct(party => party.id) }
  claim if has_group(terms, queue) { not result.is_empty() }
  claim every count in 1..=queue.size {
    if front_is_group(terms, queue, count) { queue[..count].is_prefix_of(result) }
  }

  contenders = shortlist(terms, queue)
  var best = Pick {}
  for aboard in 1..terms.seats + 1 {
    // If any smaller headcount works, a group has been found.
    invariant every n in 1..aboard {
      if can_seat(n, contenders, terms.price, n) { not best.parties.is_empty() }
    }

    invariant best.is_from(contenders)
    invariant every count in 1..=contenders.size {
      if front_is_group(terms, contenders, count) and people_in(contenders[..count]) < aboard {
        best.has_front(count)
      }
    }

    if pick_exactly(terms.price, aboard, contenders) is some(pick) and pick.is_ahead_of(best) {
      best = pick
    }
  }

  prove every count in 1..=queue.size {
    if front_is_group(terms, queue, count) { queue[..count].is_prefix_of(best.parties) }
  }

  best.parties
}

// Some parties, and where each of them is in the queue.
type Pick { parties: List<Party> = [], positions: List<Int> = [] }

// The earliest party that only one of the two has is in this one.
fn Pick.is_ahead_of(self, other: Pick) -> Bool {
  claim if other.positions.is_empty() { result == not @positions.is_empty() }
  claim every count: Size {
    if @is_in_order() and other.is_in_order() and @has_front(count) != other.has_front(count) {
      result == @has_front(count)
    }
  }

  for i, position in @positions {
    theirs = other.positions.get(i) else return true
    if position != theirs { return position < theirs }
  }

  false
}

// Returns the earliest parties that make exactly this headcount, and can afford the trip at it.
fn pick_exactly(price: Price, aboard: Headcount, queue: [Party]) -> Pick? {
  claim if result is some(pick) {
    pick.parties.sum(party => party.people) == aboard
      and pick.parties.all(party => party.can_afford(price, aboard) and queue.has(party))
  }

  claim if can_seat(aboard, queue, price, aboard) { result is not none }
  claim if result is some(pick) { pick.is_from(queue) }
  claim every count in 1..=queue.size {
    if front_fills(queue, count, price, aboard) { result is some(pick) and pick.has_front(count) }
  }

  claim if result is some(pick) and queue.all_distinct(party => party.id) {
    pick.parties.all_distinct(party => party.id)
  }

  var totals_from = List.filled(queue.size + 1, Totals {})
  for at, party in reverse queue {
    invariant every from in at..=queue.size {
      totals_from[from].are_of(queue[from..], price, aboard)
    }

    later = totals_from[at + 1]
    proof totals_with_first(later, queue[at..], price, aboard)
    totals_from[at] = if party.can_afford(price, aboard) { later.adding(party) } else { later }
  }

  var picked = Pick {}, missing: Int = aboard
  for at, party in queue {
    invariant 0 <= missing <= aboard and picked.is_from(queue) and picked.positions.size <= at
    invariant every count in 1..=queue.size {
      if front_fills(queue, count, price, aboard) {
        picked.has_front(min(at, count))
          and missing == if at <= count { people_in(queue[at..count]) } else { 0 }
      }
    }

    invariant if can_seat(aboard, queue, price, aboard) {
      can_seat(missing, queue[at..], price, aboard)
    }

    invariant people_in(picked.parties) == aboard - missing
    invariant every each in picked.parties {
      would_pay(each, price, aboard) and queue[..at].has(each)
    }

    prove every count in at + 1..=queue.size {
      if front_fills(queue, count, price, aboard) {
        can_seat(missing - party.people, queue[at + 1..], price, aboard)
      }
    } by {
      front_can_be_seated(queue, at + 1, count, price, aboard)
    }

    if party.people > missing or not party.can_afford(price, aboard) { continue }
    if totals_from[at + 1].has(missing - party.people) {
      picked.parties.push(party)
      picked.positions.push(at)
      missing -= party.people
    }
  }

  if missing == 0 { picked } else { none }
}

// `people_ready` are waiting, and would go if `people_needed` more came at `price_per_person`.
pub data Shortfall { people_needed: Int, people_ready: Int, price_per_person: Pounds }
pub Shortfall is Json

spec fn Shortfall.is_true_of(self, terms: Terms, queue: [Party]) -> Bool {
  aboard = @people_needed + @people_ready
  @people_needed >= 1
    and @people_ready >= 1
    and aboard <= terms.seats
    and can_seat(@people_ready, queue, terms.price, aboard)
    and @price_per_person.units == terms.price.units.ceil_div(aboard)
}

spec fn needs_no_more(
  best: Shortfall?,
  terms: Terms,
  queue: [Party],
  ready: Int,
  aboard: Int,
) -> Bool {
  not can_seat(ready, queue, terms.price, aboard)
    or (best is some(short) and short.people_needed <= aboard - ready)
}

// Returns the fewest newcomers who would make a group with some of the queue, at the lowest price
// that so few can reach. Returns none if nobody in the queue could go even in a full boat.
pub fn shortfall(terms: Terms, queue: [Party]) -> Shortfall? {
  // The price is a share of the boat's, and so isn't taken from anyone's limit.
  claim if result is some(short) { short.is_true_of(terms, queue) }
  claim every aboard in 1..=terms.seats {
    every ready in 1..aboard {
      if can_seat(ready, queue, terms.price, aboard) {
        result is some(short) and short.people_needed <= aboard - ready
      }
    }
  }

  contenders = shortlist(terms, queue)
  var best: Shortfall? = none
  for aboard in 1..terms.seats + 1 {
    invariant if best is some(short) { short.is_true_of(terms, queue) }

    var totals = Totals {}
    for at, party in reverse contenders {
      invariant totals.are_of(contenders[at..], terms.price, aboard)

      proof totals_with_first(totals, contenders[at..], terms.price, aboard)
      if party.can_afford(terms.price, aboard) { totals = totals.adding(party) }
    }

    for people_ready in 1..aboard {
      invariant if best is some(short) { short.is_true_of(terms, queue) }

      invariant every ready in 1..people_ready { needs_no_more(best, terms, queue, ready, aboard) }

      people_needed = aboard - people_ready
      if not totals.has(people_ready) { continue }
      if best is some(found) and found.people_needed < people_needed { continue }
      best = Shortfall {
        people_needed,
        people_ready,
        price_per_person: terms.price.div(aboard, :up),
      }
    }
  }

  best
}
