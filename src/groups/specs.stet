// The terms that the claims about groups are written in. The code can't call these.
part of groups

// ## One place

spec fn Place.is_within_limit(self) -> Bool {
  @party.is_within_limit(@fare) and @is_agreement_within_limit()
}

// A confirmation stands when its party shrinks, so only a booking has to be within the limit.
spec fn Place.is_agreement_within_limit(self) -> Bool {
  match @agreement {
    :unanswered => true
    :confirmed(fare) => fare > 0
    :booked(fare) => @party.is_within_limit(fare)
  }
}

spec fn Place.is_within_booking(self) -> Bool {
  if @agreement is :booked(most) { @fare <= most } else { true }
}

spec fn Place.is_no_more_than(self, was: Place) -> Bool {
  was.party == @party
    and was.confirmed_fare() is some(most)
    and @confirmed_fare() is some(agreed)
    and agreed <= most
}

// If the party has a confirmed fare, it had confirmed at least that much before.
spec fn Place.is_not_raised_from(self, earlier: [Place]) -> Bool {
  @agreement is :unanswered or any was in earlier { @is_no_more_than(was) }
}

// The party has the same confirmation as before, or has just been booked at no more than that.
spec fn Place.keeps_answer_of(self, was: Place) -> Bool {
  @party == was.party
    and (@confirmed_fare() == was.confirmed_fare() or (@is_booked() and @is_no_more_than(was)))
}

// A booked fare only changes by dropping to the party's share of the whole group's price.
spec fn Place.keeps_booking_of(self, was: Place) -> Bool {
  @agreement == was.agreement or @agreement == :booked(@fare)
}

// ## Seats and fares

spec fn parties_in(places: [Place]) -> [Party] { places.map(place => place.party) }

spec fn fit_in_boat(terms: Terms, places: [Place]) -> Bool {
  places.sum(place => place.party.people) <= terms.seats
}

spec fn fares_add_up(terms: Terms, places: [Place]) -> Bool {
  places.size == 0 or places.sum(place => place.fare.units) == terms.price.units
}

spec fn all_can_go(terms: Terms, places: [Place]) -> Bool {
  places.size == 0 or front_is_group(terms, parties_in(places), places.size)
}

// ## Bookings

spec fn count_booked(places: [Place]) -> Int {
  places.find_where(place => not place.is_booked()) else places.size
}

spec fn bookings_add_up(terms: Terms, places: [Place]) -> Bool {
  (every place in places { not place.is_booked() })
    or places.sum(place => place.booked_piastres()) == terms.price.units
}

// The booked parties are ahead of any newcomers, and could go without them.
spec fn booked_can_go(terms: Terms, places: [Place]) -> Bool {
  count = count_booked(places)
  (every i in count..places.size { not places[i].is_booked() })
    and (count == 0 or front_is_group(terms, parties_in(places), count))
}

// Each booked fare is its party's share among just those who are booked.
spec fn bookings_are_shares(terms: Terms, places: [Place]) -> Bool {
  aboard = people_in(parties_in(places)[..count_booked(places)])
  every place in places {
    if place.agreement is :booked(fare) { place.party.is_equal_share(fare, terms.price, aboard) }
  }
}

// The first so many could go by themselves, and have confirmed their exact shares of the price.
spec fn front_has_agreed(terms: Terms, places: [Place], count: Int) -> Bool {
  front_is_group(terms, parties_in(places), count) and every place in places[..count] {
    place.confirmed_fare() is some(agreed)
      and agreed.units * people_in(parties_in(places)[..count])
        >= terms.price.units * place.party.people
  }
}

spec fn Group.have_all_agreed(self) -> Bool {
  every place in @places { place.has_agreed() }
}

// Everyone is booked, at the fare that they're now asked.
spec fn Group.is_wholly_booked(self) -> Bool {
  every place in @places { place.agreement == :booked(place.fare) }
}

spec fn Group.is_booked_if_all_have_agreed(self) -> Bool {
  not @have_all_agreed() or @is_wholly_booked()
}

spec fn Group.is_booked_at_shares(self) -> Bool {
  @is_wholly_booked() or bookings_are_shares(@terms, @places)
}

// Nobody who has yet to answer keeps those ahead of them from sailing.
spec fn Group.is_booked_if_it_can_be(self) -> Bool {
  @is_booked() or every count in 1..=@places.size { not front_has_agreed(@terms, @places, count) }
}

// Nothing has changed, except that the first parties are booked at shares that they had confirmed.
spec fn is_new_booking(terms: Terms, booked: [Place], earlier: [Place]) -> Bool {
  booked.size == earlier.size
    and bookings_add_up(terms, booked)
    and booked_can_go(terms, booked)
    and bookings_are_shares(terms, booked)
    and every at, place in booked {
      place.fare == earlier[at].fare
        and place.is_within_limit()
        and if place.is_booked() {
          place.is_no_more_than(earlier[at])
        } else {
          place == earlier[at]
        }
    }
}

// ## Resizing

spec fn with_size(places: [Place], party_id: Int, people: Headcount) -> [Place] {
  places.map(place => {
    if place.party.id == party_id {
      Place { ..place, party: Party { ..place.party, people } }
    } else {
      place
    }
  })
}

// Everyone keeps their position and their answer, and anyone else is a newcomer.
spec fn Group.extends(self, earlier: [Place], waiting: [Party]) -> Bool {
  earlier.size <= @places.size and every at, place in @places {
    if at < earlier.size {
      place.keeps_answer_of(earlier[at])
    } else {
      waiting.has(place.party) and place.agreement is :unanswered
    }
  }
}

// Everyone is booked if all have agreed. Otherwise the earlier places' booking stands. If they had
// none, any new one is at its parties' shares, and has all of those places if it could.
spec fn Group.is_settled_from(self, earlier: [Place]) -> Bool {
  @is_booked_if_it_can_be()
    and @is_booked_if_all_have_agreed()
    and (@have_all_agreed()
      or if any was in earlier { was.is_booked() } {
        every at, was in earlier { at < @places.size and @places[at].agreement == was.agreement }
      } else {
        bookings_are_shares(@terms, @places)
          and (earlier.size <= count_booked(@places)
            or not front_has_agreed(@terms, earlier, earlier.size))
      })
}
