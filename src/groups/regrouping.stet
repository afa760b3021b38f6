// Making a group again, when parties arrive or leave.
part of groups

// Takes in the waiting parties that it can, after dropping any leavers, all at once. Those who
// are already in the group come first. If no group works any more, it's left empty.
pub fn Group.regroup(edit self, waiting: [Party], leavers: [Int] = []) {
  proved require waiting.all_distinct(party => party.id)
  claim @terms == old @terms
  claim every place in @places { place.is_not_raised_from(old @places) }
  claim every place in @places { not leavers.has(place.party.id) }
  claim every place in @places { (old self).has(place.party.id) or waiting.has(place.party) }
  claim every place in @places {
    every was in old @places {
      if was.party.id == place.party.id { place.keeps_answer_of(was) }
    }
  }

  claim if has_group(@terms, queue_of(old @places, waiting, leavers)) { not @places.is_empty() }

  // If the last party to be asked leaves, the others aren't left unbooked with nobody to wait for.
  claim @is_booked_if_all_have_agreed()

  // An arrival pushes nobody out.
  claim if leavers.is_empty() { parties_in(old @places).is_prefix_of(parties_in(@places)) }

  // Only a booked party's own leaving undoes a booking.
  claim if every was in old @places { not was.is_booked() or not leavers.has(was.party.id) } {
    every at, was in old @places {
      if was.is_booked() {
        at < @places.size and @places[at].party == was.party and @places[at].keeps_booking_of(was)
      }
    }
  }

  // A new booking is at its parties' shares.
  claim if (every was in old @places { not was.is_booked() })
      or any was in old @places { was.is_booked() and leavers.has(was.party.id) } {
    @is_booked_at_shares()
  }

  queue = queue_of(@places, waiting, leavers)
  parties = search.find_group(@terms, queue)
  var places = places_for(@terms, parties, @places)
  prove if leavers.is_empty() and not @places.is_empty() {
    parties_in(@places).is_prefix_of(parties)
  } by {
    same_front(@terms, parties_in(@places), queue, @places.size)
  }

  if @places.any(place => place.is_booked() and leavers.has(place.party.id)) {
    places = places.map(place => place.unbooked())
  } else {
    spec booked = count_booked(@places)
    prove if booked > 0 { parties_in(@places)[..booked].is_prefix_of(parties) } by {
      same_front(@terms, parties_in(@places), queue, booked)
    }

    proof booking_stands(@terms, @places, places)
  }

  self = settled(@terms, places)
}

// Returns everyone who could go, in turn: those who are aboard, and then those who are waiting.
fn queue_of(aboard: [Place], waiting: [Party], leavers: [Int] = []) -> List<Party> {
  proved require aboard.all_distinct(place => place.party.id)
  claim if waiting.all_distinct(party => party.id) { result.all_distinct(party => party.id) }
  claim every party: Party {
    result.has(party)
      == (not leavers.has(party.id)
        and if has_party(aboard, party.id) {
          any place in aboard { place.party == party }
        } else {
          waiting.has(party)
        })
  }

  claim every count in 0..=aboard.size {
    if every place in aboard[..count] { not leavers.has(place.party.id) } {
      parties_in(aboard)[..count].is_prefix_of(result)
    }
  }

  prove every count in 0..=aboard.size {
    if every place in aboard[..count] { not leavers.has(place.party.id) } {
      parties_in(aboard)[..count]
        .is_prefix_of(parties_in(aboard).filter(party => not leavers.has(party.id)))
    }
  } by {
    front_stays(parties_in(aboard), count, leavers)
  }

  // Most boats are empty, and sifting a long queue for each of them would be slow.
  if aboard.is_empty() and leavers.is_empty() { return waiting }

  staying = aboard.map(place => place.party).filter(party => not leavers.has(party.id))
  staying + waiting.filter(party => not leavers.has(party.id) and not has_party(aboard, party.id))
}

// Shares out the price. A party keeps the agreement of its earlier place.
fn places_for(terms: Terms, parties: [Party], earlier: [Place]) -> List<Place> {
  proved require parties.is_empty() or terms.is_workable(parties)
  proved require earlier.all_distinct(place => place.party.id)
  proved require every was in earlier { was.is_agreement_within_limit() }
  claim fit_in_boat(terms, result) and fares_add_up(terms, result)
  claim parties_in(result) == parties and all_can_go(terms, result)
  claim every at, place in result {
    place.party == parties[at] and every was in earlier {
      if was.party == place.party { was.agreement == place.agreement }
    }
  }

  claim every place in result {
    place.is_within_limit() and place.is_not_raised_from(earlier)
  }

  if parties.is_empty() { return [] }
  shares = terms.split(parties)

  var places = List<Place>()
  for at, party in parties {
    invariant places.sum(place => place.party.people) == parties[..at].sum(each => each.people)
    invariant every place in places { place.is_within_limit() }
    invariant places.size == at
    invariant every i, place in places {
      place.party == parties[i] and every was in earlier {
        if was.party == place.party { was.agreement == place.agreement }
      }
    }

    agreement = earlier.first_where(place => place.party == party)?.agreement else :unanswered
    places.push(Place { party, fare: shares[at], agreement })
  }

  places
}
