// Booking those whose confirmations cover the price, and sailing with them.
part of groups

// Books everyone at their present fares if all have agreed. Otherwise any booking stands, and if
// there's none, as many of the first parties are booked as could go by themselves.
fn settled(terms: Terms, places: [Place]) -> Group {
  proved require places.all_distinct(place => place.party.id)
  proved require bookings_add_up(terms, places)
  proved require all_can_go(terms, places) and booked_can_go(terms, places)
  proved require fit_in_boat(terms, places) and fares_add_up(terms, places)
  proved require every place in places { place.is_within_limit() }
  claim result.terms == terms and result.places.size == places.size
  claim every at, place in result.places {
    place.is_no_more_than(places[at]) or place.agreement is :unanswered
  }

  claim every at, place in result.places { place.keeps_answer_of(places[at]) }
  claim every at, place in result.places {
    if places[at].has_agreed() { place.has_agreed() }
  }

  claim parties_in(result.places) == parties_in(places)
  claim every at, place in result.places {
    if places[at].is_booked() { place.is_booked() }
  }

  claim result.is_booked_if_all_have_agreed()
  claim if not result.have_all_agreed() {
    if any place in places { place.is_booked() } {
      every at, place in result.places { place.agreement == places[at].agreement }
    } else {
      bookings_are_shares(terms, result.places)
    }
  }

  claim result.is_booked_if_it_can_be()
  claim if every place in places { not place.is_booked() } {
    every first in 1..=places.size {
      if front_has_agreed(terms, places, first) { first <= count_booked(result.places) }
    }
  }

  booking = if places.any(place => place.is_booked()) {
    places
  } else {
    first_booked(terms, places)
  }

  spec count = count_booked(booking)
  evened = if booking.any(place => place.is_booked()) { within_bookings(booking) } else { booking }
  prove parties_in(evened) == parties_in(places) and count_booked(evened) == count
  prove if every place in places { not place.is_booked() } { bookings_are_shares(terms, evened) }
  prove if every place in evened { not place.is_booked() } {
    evened == places
      and count == 0
      and every first in 1..=evened.size { not front_has_agreed(terms, evened, first) }
  }

  if not evened.all(place => place.has_agreed()) { return Group { terms, places: evened } }

  booked = evened.map(place => place.booked())
  prove parties_in(booked) == parties_in(places) and count_booked(booked) == places.size
  Group { terms, places: booked }
}

// Books as many of the first parties as can be, which may be none.
fn first_booked(terms: Terms, places: [Place]) -> List<Place> {
  proved require every place in places { place.is_within_limit() and not place.is_booked() }
  claim is_new_booking(terms, result, places)
  claim every count in 1..=places.size {
    if front_has_agreed(terms, places, count) { count <= count_booked(result) }
  }

  for count in reverse 1..places.size + 1 {
    if booked_up_to(terms, places, count) is some(booked) { return booked }
  }

  places
}

// Books the first so many at the shares that they'd have by themselves, if they've confirmed those.
fn booked_up_to(terms: Terms, places: [Place], count: Int) -> List<Place>? {
  proved require 1 <= count <= places.size
  proved require every place in places { place.is_within_limit() and not place.is_booked() }
  claim if front_has_agreed(terms, places, count) { result is not none }
  claim if result is some(booked) {
    is_new_booking(terms, booked, places) and count_booked(booked) == count
  }

  parties = places[..count].map(place => place.party)
  prove parties == parties_in(places)[..count]
  if not terms.is_workable(parties) { return none }

  shares = terms.split(parties)
  var booked = copy places
  for at, share in shares {
    invariant booked.size == places.size
    invariant every i, place in booked {
      if i < at {
        place == Place { ..places[i], agreement: :booked(shares[i]) }
          and place.is_no_more_than(places[i])
      } else {
        place == places[i]
      }
    }

    agreed = try places[at].confirmed_fare()
    proof exact_share_covers(terms.price, people_in(parties), parties[at], share, agreed)
    if agreed < share { return none }
    booked[at].agreement = :booked(share)
  }

  prove parties_in(booked) == parties_in(places) and count_booked(booked) == count
  prove booked[..count].sum(place => place.booked_piastres()) == shares.sum(share => share.units)
  prove booked[count..].sum(place => place.booked_piastres()) == 0
  booked
}

// A newcomer lowers every share, but on a trip of a few pounds, rounding can still ask a booked
// party for a piastre more than it pays. That falls on the last booked party that would pay less.
fn within_bookings(places: [Place]) -> List<Place> {
  proved require places.sum(place => place.fare.units)
    == places.sum(place => place.booked_piastres())
  proved require every place in places { place.is_within_limit() }
  claim result.size == places.size
  claim result.sum(place => place.fare.units) == places.sum(place => place.fare.units)
  claim every at, place in result {
    place.party == places[at].party
      and place.agreement == places[at].agreement
      and place.is_within_limit()
      and place.is_within_booking()
      and (place.is_booked() or place.fare == places[at].fare)
  }

  var moved = places.map(place => place.capped())
  var unpaid = places.sum(place => place.fare.units) - moved.sum(place => place.fare.units)
  for at in reverse 0..moved.size {
    invariant moved.size == places.size
    invariant 0 <= unpaid <= moved[..at].sum(place => place.spare_piastres())
    invariant moved.sum(place => place.fare.units) + unpaid == places.sum(place => place.fare.units)
    invariant every i, place in moved {
      place.party == places[i].party
        and place.agreement == places[i].agreement
        and place.is_within_limit()
        and place.spare_piastres() >= 0
        and (place.is_booked() or place.fare == places[i].fare)
    }

    more = min(unpaid, moved[at].spare_piastres())
    moved[at].fare += Pounds.units(more)
    unpaid -= more
  }

  moved
}

fn Place.capped(self) -> Place {
  if @agreement is :booked(most) { Place { ..self, fare: min(@fare, most) } } else { self }
}

// How many piastres a booked party's share is under its booked fare.
fn Place.spare_piastres(self) -> Int {
  if @agreement is :booked(most) { most.units - @fare.units } else { 0 }
}

// Ends the asking, as the boat leaves. Only the booked parties stay, at their booked fares.
pub fn Group.close(edit self) {
  claim @terms == old @terms
  claim @is_wholly_booked()
  claim every place in @places { place.is_not_raised_from(old @places) }
  claim every was in old @places {
    if was.agreement is :booked(fare) {
      @places.has(Place { ..was, fare })
    } else {
      not @has(was.party.id)
    }
  }

  var aboard = List<Place>()
  for at, place in @places {
    invariant aboard.sum(each => each.party.people) <= @places[..at].sum(each => each.party.people)
    invariant aboard.sum(each => each.fare.units)
      == @places[..at].sum(each => each.booked_piastres())
    invariant aboard.sum(each => each.fare.units) == aboard.sum(each => each.booked_piastres())
    invariant aboard.is_empty() or @is_booked()
    invariant parties_in(aboard) == parties_in(@places)[..min(at, count_booked(@places))]
    invariant every each in aboard {
      each.agreement == :booked(each.fare) and each.is_within_limit()
    }

    invariant every each in aboard { each.is_not_raised_from(@places) }
    invariant aboard.all_distinct(each => each.party.id)
    invariant every each in aboard {
      any was in @places[..at] { was.is_booked() and was.party == each.party }
    }

    invariant every was in @places[..at] {
      if was.agreement is :booked(fare) { aboard.has(Place { ..was, fare }) }
    }

    if place.agreement is :booked(fare) { aboard.push(Place { ..place, fare }) }
  }

  @places = aboard
}
