// Changing the size of a party that has a place.
part of groups

// Why no group can be made at a party's new size. It's `no_room` if the whole group, with any who
// could have given way, would be more than the boat's seats. Otherwise it's `too_few`.
pub type Misfit = no_room | too_few

// Changes a party's size, and takes in the waiting parties that it then can. If the party is booked
// before or after, those behind the last confirmation may give way. Otherwise everyone keeps their
// place, or else it fails.
pub fn Group.resize(edit self, party_id: Int, people: Headcount, waiting: [Party]) {
  require @has(party_id)
  proved require waiting.all_distinct(party => party.id)
  spec before = with_size(old @places, party_id, people)
  claim @terms == old @terms
  claim if fails { self == old self }
  claim if before == old @places { succeeds and self == old self }
  claim if fails { (fails :no_room) == not fit_in_boat(@terms, before) }
  claim if all_can_go(@terms, before) { succeeds and @extends(before, waiting) }

  // Those who haven't answered never block a party that's booked, or that would be without them.
  spec secure = count_secure(old @places)
  claim if (old self).has_booked(party_id) and all_can_go(@terms, before[..secure]) { succeeds }
  claim if not (old self).is_booked() and front_has_agreed(@terms, before, secure) {
    succeeds or every was in before[..secure] { was.party.id != party_id }
  }

  // No resize costs a party its place once it has a confirmed fare.
  claim every at, was in old @places {
    if was.confirmed_fare() is not none {
      at < @places.size and @places[at].party.id == was.party.id
    }
  }

  claim if succeeds {
    @extends(before, waiting)
      or (((old self).has_booked(party_id) or @has_booked(party_id))
        and @extends(before[..secure], parties_in(before[secure..]) + waiting))
  }

  claim if self != old self { @is_booked_if_all_have_agreed() }

  // Short of that, a booking stands unless its party is resized, and a new one goes by the new
  // size.
  claim if self != old self and not @have_all_agreed() {
    if (old self).is_booked() and not (old self).has_booked(party_id) {
      every at, was in before { at < @places.size and @places[at].agreement == was.agreement }
    } else {
      bookings_are_shares(@terms, @places)
    }
  }

  at = @places.find_where(place => place.party.id == party_id) else panic("it has a place")
  if @places[at].party.people == people { return }

  resized = @places_after_resize(at, people)
  prove every i, was in @places { (was.party.id == party_id) == (i == at) }
  prove every i, place in resized {
    place.party == before[i].party and place.confirmed_fare() == before[i].confirmed_fare()
  }

  prove parties_in(resized) == parties_in(before)
  prove resized.sum(place => place.party.people) == before.sum(place => place.party.people)
  prove count_secure(resized) == secure
  prove parties_in(resized[..secure]) == parties_in(before[..secure])
  prove parties_in(resized[secure..]) == parties_in(before[secure..])
  prove if front_has_agreed(@terms, before, secure) {
    front_has_agreed(@terms, resized[..secure], secure)
  } by {
    same_agreed_front(@terms, before, resized[..secure], secure)
  }

  if with_newcomers(@terms, resized, waiting) is some(group) {
    self = group
  } else if with_secure_places(@terms, resized, waiting) is some(group)
      and (@has_booked(party_id) or group.has_booked(party_id)) {
    self = group
  } else if resized.sum(place => place.party.people) > @terms.seats {
    fail Misfit.no_room
  } else {
    fail Misfit.too_few
  }
}

// Resizing a booked party reopens the booking. The price has yet to be shared out again.
fn Group.places_after_resize(self, at: Int, people: Headcount) -> List<Place> {
  proved require 0 <= at < @places.size
  claim result.size == @places.size
  claim every i, was in @places {
    result[i].party == (if i == at { Party { ..was.party, people } } else { was.party })
      and result[i].agreement
        == (if @places[at].is_booked() { was.unbooked() } else { was }).agreement
  }

  claim result.all_distinct(place => place.party.id)
  claim bookings_add_up(@terms, result) and booked_can_go(@terms, result)
  claim every place in result { place.is_agreement_within_limit() }

  var places = copy @places
  places[at].party.people = people
  if places[at].is_booked() { return places.map(place => place.unbooked()) }

  spec booked = count_booked(@places)
  prove count_booked(places) == booked and booked <= at
  prove parties_in(places)[..booked] == parties_in(@places)[..booked]
  places
}

// Counts the places that no resize can take away. Those are all up to the last that has a confirmed
// fare, so a party that hasn't answered is secure if one behind it has.
fn count_secure(places: [Place]) -> Int {
  claim 0 <= result <= places.size
  claim every i in result..places.size { places[i].agreement is :unanswered }
  claim result == 0 or places[result - 1].agreement is not :unanswered

  last = places.find_last_where(place => place.agreement is not :unanswered) else return 0
  last + 1
}

// Returns a group of all these places and any waiting parties that can join them, if there is one.
fn with_newcomers(terms: Terms, kept: [Place], waiting: [Party]) -> Group? {
  proved require kept.all_distinct(place => place.party.id)
  proved require waiting.all_distinct(party => party.id)
  proved require bookings_add_up(terms, kept) and booked_can_go(terms, kept)
  proved require every was in kept { was.is_agreement_within_limit() }
  claim if all_can_go(terms, kept) { result is not none }
  claim if result is some(group) { group.terms == terms and group.extends(kept, waiting) }
  claim if result is some(group) { group.is_settled_from(kept) }

  // They're first in the queue, so they're all taken if any group has them all.
  staying = kept.map(place => place.party)
  queue = queue_of(kept, waiting)
  parties = search.find_group(terms, queue)
  prove if all_can_go(terms, kept) and not kept.is_empty() { staying.is_prefix_of(parties) } by {
    same_front(terms, staying, queue, kept.size)
  }

  if parties.first_items(staying.size) != staying { return none }

  places = places_for(terms, parties, kept)
  prove places.all_distinct(place => place.party.id)
  prove every at, was in kept {
    places[at].party == was.party and places[at].agreement == was.agreement
  }

  prove every at in kept.size..places.size {
    waiting.has(places[at].party) and places[at].agreement is :unanswered
  }

  prove if front_has_agreed(terms, kept, kept.size) {
    front_has_agreed(terms, places, kept.size)
  } by {
    same_agreed_front(terms, kept, places, kept.size)
  }

  proof booking_stands(terms, kept, places)
  settled(terms, places)
}

// Like `with_newcomers`, but only the secure places are kept. The rest go to the head of the queue.
fn with_secure_places(terms: Terms, places: [Place], waiting: [Party]) -> Group? {
  proved require places.all_distinct(place => place.party.id)
  proved require waiting.all_distinct(party => party.id)
  proved require bookings_add_up(terms, places) and booked_can_go(terms, places)
  proved require every was in places { was.is_agreement_within_limit() }
  spec kept = places[..count_secure(places)]
  claim if all_can_go(terms, kept) { result is not none }
  claim if result is some(group) {
    group.terms == terms
      and group.extends(kept, parties_in(places[kept.size..]) + waiting)
      and group.is_settled_from(kept)
  }

  secure = count_secure(places)
  with_newcomers(terms, places[..secure], queue_of(places[secure..], waiting))
}
