// Why the search misses no group.
part of search

// ## Sets of headcounts

spec fn Totals.are_of(self, queue: [Party], price: Price, aboard: Int) -> Bool {
  every people in 0..=max_seats { @has(people) == can_seat(people, queue, price, aboard) }
}

proof fn totals_with_first(later: Totals, queue: [Party], price: Price, aboard: Int) {
  require queue.size > 0, later.are_of(queue[1..], price, aboard)
  claim if would_pay(queue[0], price, aboard) {
    later.adding(queue[0]).are_of(queue, price, aboard)
  } else {
    later.are_of(queue, price, aboard)
  }
}

// ## The shortlist

// At each headcount, the two can fill the same numbers of seats.
spec fn seats_as_many(terms: Terms, kept: [Party], queue: [Party]) -> Bool {
  every aboard in 1..=terms.seats {
    every people in 0..=terms.seats {
      can_seat(people, queue, terms.price, aboard) == can_seat(people, kept, terms.price, aboard)
    }
  }
}

spec fn count_willing(queue: [Party], size: Int, price: Price, aboard: Int) -> Int {
  queue.count(party => party.people == size and would_pay(party, price, aboard))
}

proof fn seating_with_last(people: Int, queue: [Party], last: Party, price: Price, aboard: Int) {
  claim can_seat(people, queue + [last], price, aboard)
    == (can_seat(people, queue, price, aboard)
      or (would_pay(last, price, aboard) and can_seat(people - last.people, queue, price, aboard)))

  if queue.size > 0 {
    seating_with_last(people, queue[1..], last, price, aboard)
    seating_with_last(people - queue[0].people, queue[1..], last, price, aboard)
  }
}

// If those of one size are more people than have been seated, one of them is still free.
proof fn one_is_spare(
  people: Int,
  queue: [Party],
  size: Int,
  price: Price,
  fewest: Int,
  aboard: Int,
) {
  require size >= 1, fewest <= aboard, can_seat(people, queue, price, aboard)
  require count_willing(queue, size, price, fewest) * size > people
  claim can_seat(people + size, queue, price, aboard)

  if queue.size > 0 {
    first = queue[0]
    rest = queue[1..]
    is_like = first.people == size and would_pay(first, price, fewest)
    if can_seat(people, rest, price, aboard) {
      if not is_like { one_is_spare(people, rest, size, price, fewest, aboard) }
    } else {
      one_is_spare(people - first.people, rest, size, price, fewest, aboard)
    }
  }
}

proof fn keeping_loses_nothing(terms: Terms, kept: [Party], seen: [Party], party: Party) {
  require seats_as_many(terms, kept, seen)
  claim seats_as_many(terms, kept + [party], seen + [party])

  prove every aboard in 1..=terms.seats {
    every people in 0..=terms.seats {
      can_seat(people, seen + [party], terms.price, aboard)
        == can_seat(people, kept + [party], terms.price, aboard)
    }
  } by {
    seating_with_last(people, seen, party, terms.price, aboard)
    seating_with_last(people, kept, party, terms.price, aboard)
  }
}

proof fn skipping_loses_nothing(
  terms: Terms,
  kept: [Party],
  seen: [Party],
  party: Party,
  fewest: Int,
) {
  require seats_as_many(terms, kept, seen)
  require every aboard in 1..=max_seats {
    would_pay(party, terms.price, aboard) == (aboard >= fewest)
  }

  require fewest > terms.seats
    or count_willing(kept, party.people, terms.price, fewest) >= terms.seats / party.people
  claim seats_as_many(terms, kept, seen + [party])

  prove every aboard in 1..=terms.seats {
    every people in 0..=terms.seats {
      can_seat(people, seen + [party], terms.price, aboard)
        == can_seat(people, kept, terms.price, aboard)
    }
  } by {
    seating_with_last(people, seen, party, terms.price, aboard)
    if can_seat(people, seen + [party], terms.price, aboard)
        and not can_seat(people, seen, terms.price, aboard) {
      one_is_spare(people - party.people, kept, party.people, terms.price, fewest, aboard)
    }
  }
}

// ## The front of the queue

spec fn front_fills(queue: [Party], count: Int, price: Price, aboard: Int) -> Bool {
  1 <= count <= queue.size
    and people_in(queue[..count]) == aboard
    and every i in 0..count { would_pay(queue[i], price, aboard) }
}

spec fn Pick.is_in_order(self) -> Bool {
  every i, position in @positions { position >= i }
}

spec fn Pick.is_from(self, queue: [Party]) -> Bool {
  @is_in_order()
    and @parties.size == @positions.size
    and every i, position in @positions { position < queue.size and @parties[i] == queue[position] }
}

spec fn Pick.has_front(self, count: Int) -> Bool {
  count <= @positions.size and every i in 0..count { @positions[i] == i }
}

proof fn front_can_be_seated(queue: [Party], from: Int, count: Int, price: Price, aboard: Int) {
  require front_fills(queue, count, price, aboard), 0 <= from <= count
  decreases count - from
  claim can_seat(people_in(queue[from..count]), queue[from..], price, aboard)

  if from < count { front_can_be_seated(queue, from + 1, count, price, aboard) }
}

// A party in a group can't be behind a boatful of its own size.
proof fn front_is_kept(terms: Terms, queue: [Party], count: Int, at: Int, fewest: Int) {
  require front_is_group(terms, queue, count), 0 <= at < count
  claim 1 <= people_in(queue[..count]) <= terms.seats
  claim would_pay(queue[at], terms.price, people_in(queue[..count]))
  claim count_willing(queue[..at], queue[at].people, terms.price, fewest)
    < terms.seats / queue[at].people

  willing_are_among_people(queue[..at], queue[at].people, terms.price, fewest)
}

proof fn willing_are_among_people(queue: [Party], size: Int, price: Price, aboard: Int) {
  claim count_willing(queue, size, price, aboard) * size <= people_in(queue)
}
