// The group on one departure: who is in it, what they're asked to pay and what they've agreed to.
part proofs/groups

import json { Json }
import sql { Row }
import ./fares { Headcount, Party, Pounds, Price, Terms }
import ./search { front_is_group, has_group, people_in }

// The first parties in a group are booked once their confirmations cover the whole price. A booked
// fare is what its party pays if nothing more happens, even while a newcomer is still being asked.
pub type Agreement = unanswered | confirmed(Pounds) | booked(Pounds)

// `fare` is the party's share if everyone now in the group comes.
pub data Place { party: Party, fare: Pounds, agreement: Agreement }

pub fn Place.confirmed_fare(self) -> Pounds? {
  match @agreement {
    :unanswered => none
    :confirmed(fare) | :booked(fare) => fare
  }
}

pub fn Place.has_agreed(self) -> Bool { @confirmed_fare() is some(agreed) and @fare <= agreed }

pub fn Place.is_booked(self) -> Bool { @agreement is :booked(_) }

pub type PlaceStatus = asked | confirmed | booked
pub PlaceStatus is Json, Row

pub fn Place.status(self) -> PlaceStatus {
  if @is_booked() { :booked } else if @has_agreed() { :confirmed } else { :asked }
}

fn Place.booked_piastres(self) -> Int {
  if @agreement is :booked(fare) { fare.units } else { 0 }
}

fn Place.is_affordable(self) -> Bool {
  most = @party.max_per_person * @party.people
  agreed = @confirmed_fare() else @fare
  0 < @fare <= most and agreed > 0 and (agreed <= most or not @is_booked())
}

spec fn Place.is_within_limit(self) -> Bool {
  @party.is_within_limit(@fare) and @is_agreement_within_limit()
}

// A confirmation stands when its party shrinks, so only a booking has to be within the limit.
spec fn Place.is_agreement_within_limit(self) -> Bool {
  match @agreement {
    :unanswered => true
    :confirmed(fare) => fare > 0
    :booked(fare) => @party.is_within_limit(fare)
  }
}

spec fn Place.is_within_booking(self) -> Bool {
  if @agreement is :booked(most) { @fare <= most } else { true }
}

spec fn Place.is_no_more_than(self, was: Place) -> Bool {
  was.party == @party
    and was.confirmed_fare() is some(most)
    and @confirmed_fare() is some(agreed)
    and agreed <= most
}

// If the party has a confirmed fare, it had confirmed at least that much before.
spec fn Place.is_not_raised_from(self, earlier: [Place]) -> Bool {
  @agreement is :unanswered or any was in earlier { @is_no_more_than(was) }
}

// The party has the same confirmation as before, or has just been booked at no more than that.
spec fn Place.keeps_answer_of(self, was: Place) -> Bool {
  @party == was.party
    and (@confirmed_fare() == was.confirmed_fare() or (@is_booked() and @is_no_more_than(was)))
}

// A booked fare only changes by dropping to the party's share of the whole group's price.
spec fn Place.keeps_booking_of(self, was: Place) -> Bool {
  @agreement == was.agreement or @agreement == :booked(@fare)
}

spec fn fit_in_boat(terms: Terms, places: [Place]) -> Bool {
  places.sum(place => place.party.people) <= terms.seats
}

spec fn fares_add_up(terms: Terms, places: [Place]) -> Bool {
  places.size == 0 or places.sum(place => place.fare.units) == terms.price.units
}

spec fn bookings_add_up(terms: Terms, places: [Place]) -> Bool {
  (every place in places { not place.is_booked() })
    or places.sum(place => place.booked_piastres()) == terms.price.units
}

spec fn parties_in(places: [Place]) -> [Party] { places.map(place => place.party) }

spec fn all_can_go(terms: Terms, places: [Place]) -> Bool {
  places.size == 0 or front_is_group(terms, parties_in(places), places.size)
}

spec fn count_booked(places: [Place]) -> Int {
  places.find_where(place => not place.is_booked()) else places.size
}

// The booked parties are ahead of any newcomers, and could go without them.
spec fn booked_can_go(terms: Terms, places: [Place]) -> Bool {
  count = count_booked(places)
  (every i in count..places.size { not places[i].is_booked() })
    and (count == 0 or front_is_group(terms, parties_in(places), count))
}

// Each booked fare is its party's share among just those who are booked.
spec fn bookings_are_shares(terms: Terms, places: [Place]) -> Bool {
  aboard = people_in(parties_in(places)[..count_booked(places)])
  every place in places {
    if place.agreement is :booked(fare) { place.party.is_equal_share(fare, terms.price, aboard) }
  }
}

// The first so many could go by themselves, and have confirmed their exact shares of the price.
spec fn front_has_agreed(terms: Terms, places: [Place], count: Int) -> Bool {
  front_is_group(terms, parties_in(places), count) and every place in places[..count] {
    place.confirmed_fare() is some(agreed)
      and agreed.units * people_in(parties_in(places)[..count])
        >= terms.price.units * place.party.people
  }
}

spec fn Group.is_booked_at_shares(self) -> Bool {
  (every place in @places { place.agreement == :booked(place.fare) })
    or bookings_are_shares(@terms, @places)
}

// Nobody who has yet to answer keeps those ahead of them from sailing.
spec fn Group.is_booked_if_it_can_be(self) -> Bool {
  @is_booked() or every count in 1..=@places.size { not front_has_agreed(@terms, @places, count) }
}

// The places are in the order that their parties joined.
pub type Group { pub readonly terms: Terms, pub readonly places: List<Place> }
  claim @places.all_distinct(place => place.party.id)
  claim fit_in_boat(@terms, @places)
  claim fares_add_up(@terms, @places)
  claim bookings_add_up(@terms, @places)
  claim every place in @places { place.is_within_limit() }
  claim every place in @places { place.is_within_booking() }
  claim all_can_go(@terms, @places) and booked_can_go(@terms, @places)
  claim every pub method { self == old self or @is_booked_if_it_can_be() }

pub fn Group.new(terms: Terms) -> Group { Group { terms, places: [] } }

// Returns none if the places break one of the group's rules.
pub fn Group.restore(terms: Terms, take places: List<Place>) -> Group? {
  claim if result is some(group) { group.terms == terms and group.places == old places }

  price = terms.price.units
  parties = places.map(place => place.party)
  booked = places.find_where(place => not place.is_booked()) else places.size
  is_sound = has_each_party_once(places)
    and (places.is_empty() or terms.is_workable(parties))
    and (booked == 0 or terms.is_workable(parties[..booked]))
    and places[booked..].all(place => not place.is_booked())
    and places.all(place => place.is_affordable())
    and places.all(place => place.has_agreed() or not place.is_booked())
    and (places.is_empty() or places.sum(place => place.fare.units) == price)
    and (booked == 0 or places.sum(place => place.booked_piastres()) == price)
  if is_sound { Group { terms, places } } else { none }
}

// So loading can't refuse a group that was saved faithfully.
pub proof fn every_group_is_restored(group: Group) {
  claim Group.restore(group.terms, group.places) is not none
}

fn has_each_party_once(places: [Place]) -> Bool {
  claim result == places.all_distinct(place => place.party.id)

  for at, place in places {
    if places[..at].any(earlier => earlier.party.id == place.party.id) { return false }
  }

  true
}

pub fn Group.has(self, party_id: Int) -> Bool { @places.any(place => place.party.id == party_id) }

pub fn Group.is_booked(self) -> Bool { @places.any(place => place.is_booked()) }

fn Group.has_booked(self, party_id: Int) -> Bool {
  @places.any(place => place.party.id == party_id and place.is_booked())
}

// Takes in the waiting parties that it can, after dropping any leavers, all at once. Those who
// are already in the group come first. If no group works any more, it's left empty.
pub fn Group.regroup(edit self, waiting: [Party], leavers: [Int] = []) {
  proved require waiting.all_distinct(party => party.id)
  claim @terms == old @terms
  claim every place in @places { place.is_not_raised_from(old @places) }
  claim every place in @places { not leavers.has(place.party.id) }
  claim every place in @places { (old self).has(place.party.id) or waiting.has(place.party) }
  claim every place in @places {
    every was in old @places {
      if was.party.id == place.party.id { place.keeps_answer_of(was) }
    }
  }

  claim if has_group(@terms, (old self).queue_with(waiting, leavers)) { not @places.is_empty() }

  // If the last party to be asked leaves, the others aren't left unbooked with nobody to wait for.
  claim if every place in @places { place.status() != :asked } {
    every place in @places { place.agreement == :booked(place.fare) }
  }

  // An arrival pushes nobody out.
  claim if leavers.is_empty() { parties_in(old @places).is_prefix_of(parties_in(@places)) }

  // Only a booked party's own leaving undoes a booking.
  claim if every was in old @places { not was.is_booked() or not leavers.has(was.party.id) } {
    every at, was in old @places {
      if was.is_booked() {
        at < @places.size and @places[at].party == was.party and @places[at].keeps_booking_of(was)
      }
    }
  }

  // A new booking is at its parties' shares.
  claim if (every was in old @places { not was.is_booked() })
      or any was in old @places { was.is_booked() and leavers.has(was.party.id) } {
    @is_booked_at_shares()
  }

  queue = @queue_with(waiting, leavers)
  parties = search.find_group(@terms, queue)
  var places = places_for(@terms, parties, @places)
  prove if leavers.is_empty() and not @places.is_empty() {
    parties_in(@places).is_prefix_of(parties)
  } by {
    same_front(@terms, parties_in(@places), queue, @places.size)
  }

  if @places.any(place => place.is_booked() and leavers.has(place.party.id)) {
    places = places.map(place => place.unbooked())
  } else {
    spec booked = count_booked(@places)
    prove if booked > 0 { parties_in(@places)[..booked].is_prefix_of(parties) } by {
      same_front(@terms, parties_in(@places), queue, booked)
    }

    proof booking_stands(@terms, @places, places)
  }

  self = settled(@terms, places)
}

// Returns everyone who could go, in turn.
fn Group.queue_with(self, waiting: [Party], leavers: [Int]) -> List<Party> {
  claim if waiting.all_distinct(party => party.id) { result.all_distinct(party => party.id) }
  claim every party: Party {
    result.has(party)
      == (not leavers.has(party.id)
        and if @has(party.id) {
          any place in @places { place.party == party }
        } else {
          waiting.has(party)
        })
  }

  claim every count in 0..=@places.size {
    if every place in @places[..count] { not leavers.has(place.party.id) } {
      parties_in(@places)[..count].is_prefix_of(result)
    }
  }

  prove every count in 0..=@places.size {
    if every place in @places[..count] { not leavers.has(place.party.id) } {
      parties_in(@places)[..count]
        .is_prefix_of(parties_in(@places).filter(party => not leavers.has(party.id)))
    }
  } by {
    front_stays(parties_in(@places), count, leavers)
  }

  // Most boats are empty, and sifting a long queue for each of them would be slow.
  if @places.is_empty() and leavers.is_empty() { return waiting }

  staying = @places.map(place => place.party).filter(party => not leavers.has(party.id))
  staying + waiting.filter(party => not leavers.has(party.id) and not @has(party.id))
}

// Shares out the price. A party keeps the agreement of its earlier place.
fn places_for(terms: Terms, parties: [Party], earlier: [Place]) -> List<Place> {
  proved require parties.is_empty() or terms.is_workable(parties)
  proved require earlier.all_distinct(place => place.party.id)
  proved require every was in earlier { was.is_agreement_within_limit() }
  claim fit_in_boat(terms, result) and fares_add_up(terms, result)
  claim parties_in(result) == parties and all_can_go(terms, result)
  claim every at, place in result {
    place.party == parties[at] and every was in earlier {
      if was.party == place.party { was.agreement == place.agreement }
    }
  }

  claim every place in result {
    place.is_within_limit() and place.is_not_raised_from(earlier)
  }

  if parties.is_empty() { return [] }
  shares = terms.split(parties)

  var places = List<Place>()
  for at, party in parties {
    invariant places.sum(place => place.party.people) == parties[..at].sum(each => each.people)
    invariant every place in places { place.is_within_limit() }
    invariant places.size == at
    invariant every i, place in places {
      place.party == parties[i] and every was in earlier {
        if was.party == place.party { was.agreement == place.agreement }
      }
    }

    agreement = earlier.first_where(place => place.party == party)?.agreement else :unanswered
    places.push(Place { party, fare: shares[at], agreement })
  }

  places
}

spec fn with_size(places: [Place], party_id: Int, people: Headcount) -> [Place] {
  places.map(place => {
    if place.party.id == party_id {
      Place { ..place, party: Party { ..place.party, people } }
    } else {
      place
    }
  })
}

// Counts everyone up to the last party that has a confirmed fare.
fn count_answered(places: [Place]) -> Int {
  claim 0 <= result <= places.size
  claim every i in result..places.size { places[i].agreement is :unanswered }
  claim result == 0 or places[result - 1].agreement is not :unanswered

  last = places.find_last_where(place => place.agreement is not :unanswered) else return 0
  last + 1
}

// Everyone keeps their position and their answer, and anyone else is a newcomer.
spec fn Group.extends(self, earlier: [Place], waiting: [Party]) -> Bool {
  earlier.size <= @places.size and every at, place in @places {
    if at < earlier.size {
      place.keeps_answer_of(earlier[at])
    } else {
      waiting.has(place.party) and place.agreement is :unanswered
    }
  }
}

// Everyone is booked if all have agreed. Otherwise the earlier places' booking stands. If they had
// none, any new one is at its parties' shares, and has all of those places if it could.
spec fn Group.is_settled_from(self, earlier: [Place]) -> Bool {
  @is_booked_if_it_can_be()
    and if every place in @places { place.has_agreed() } {
      every place in @places { place.agreement == :booked(place.fare) }
    } else if any was in earlier { was.is_booked() } {
      every at, was in earlier { at < @places.size and @places[at].agreement == was.agreement }
    } else {
      bookings_are_shares(@terms, @places)
        and (earlier.size <= count_booked(@places)
          or not front_has_agreed(@terms, earlier, earlier.size))
    }
}

// Why a group can't keep all of its places at a party's new size.
pub type Misfit = no_room | too_few

// Changes a party's size, and takes in the waiting parties that it then can. If the party is booked
// before or after, those behind the last confirmation may give way. Otherwise everyone keeps their
// place, or else it fails.
pub fn Group.resize(edit self, party_id: Int, people: Headcount, waiting: [Party]) {
  require @has(party_id)
  proved require waiting.all_distinct(party => party.id)
  spec before = with_size(old @places, party_id, people)
  claim @terms == old @terms
  claim if fails { self == old self }
  claim if before == old @places { succeeds and self == old self }
  claim if fails { (fails :no_room) == not fit_in_boat(@terms, before) }
  claim if all_can_go(@terms, before) { succeeds and @extends(before, waiting) }

  // Those who haven't answered never block a party that's booked, or that would be without them.
  spec answered = count_answered(old @places)
  claim if (old self).has_booked(party_id) and all_can_go(@terms, before[..answered]) { succeeds }
  claim if not (old self).is_booked() and front_has_agreed(@terms, before, answered) {
    succeeds or every was in before[..answered] { was.party.id != party_id }
  }

  // No resize costs a party its place once it has a confirmed fare.
  claim every at, was in old @places {
    if was.confirmed_fare() is not none {
      at < @places.size and @places[at].party.id == was.party.id
    }
  }

  claim if succeeds {
    @extends(before, waiting)
      or (((old self).has_booked(party_id) or @has_booked(party_id))
        and @extends(before[..answered], parties_in(before[answered..]) + waiting))
  }

  // Everyone is booked if all have agreed. Otherwise a booking stands unless its party is resized,
  // and any new one goes by the new size.
  claim if self != old self {
    if every place in @places { place.status() != :asked } {
      every place in @places { place.agreement == :booked(place.fare) }
    } else if (old self).is_booked() and not (old self).has_booked(party_id) {
      every at, was in before { at < @places.size and @places[at].agreement == was.agreement }
    } else {
      bookings_are_shares(@terms, @places)
    }
  }

  at = @places.find_where(place => place.party.id == party_id) else panic("it has a place")
  if @places[at].party.people == people { return }

  resized = @places_after_resize(at, people)
  prove every i, was in @places { (was.party.id == party_id) == (i == at) }
  prove every i, place in resized {
    place.party == before[i].party and place.confirmed_fare() == before[i].confirmed_fare()
  }

  prove parties_in(resized) == parties_in(before)
  prove resized.sum(place => place.party.people) == before.sum(place => place.party.people)
  prove count_answered(resized) == answered
  prove parties_in(resized[..answered]) == parties_in(before[..answered])
  prove parties_in(resized[answered..]) == parties_in(before[answered..])
  prove if front_has_agreed(@terms, before, answered) {
    front_has_agreed(@terms, resized[..answered], answered)
  } by {
    same_agreed_front(@terms, before, resized[..answered], answered)
  }

  if with_newcomers(@terms, resized, waiting) is some(group) {
    self = group
  } else if with_answered(@terms, resized, waiting) is some(group)
      and (@has_booked(party_id) or group.has_booked(party_id)) {
    self = group
  } else if resized.sum(place => place.party.people) > @terms.seats {
    fail Misfit.no_room
  } else {
    fail Misfit.too_few
  }
}

// Like `with_newcomers`, but those behind the last confirmation only go to the head of the queue.
fn with_answered(terms: Terms, places: [Place], waiting: [Party]) -> Group? {
  proved require places.all_distinct(place => place.party.id)
  proved require waiting.all_distinct(party => party.id)
  proved require bookings_add_up(terms, places) and booked_can_go(terms, places)
  proved require every was in places { was.is_agreement_within_limit() }
  spec kept = places[..count_answered(places)]
  claim if all_can_go(terms, kept) { result is not none }
  claim if result is some(group) {
    group.terms == terms
      and group.extends(kept, parties_in(places[kept.size..]) + waiting)
      and group.is_settled_from(kept)
  }

  answered = count_answered(places)
  behind = places[answered..].map(place => place.party)
  queue = behind + waiting.filter(party => behind.all(each => each.id != party.id))
  with_newcomers(terms, places[..answered], queue)
}

// Resizing a booked party reopens the booking. The price has yet to be shared out again.
fn Group.places_after_resize(self, at: Int, people: Headcount) -> List<Place> {
  proved require 0 <= at < @places.size
  claim result.size == @places.size
  claim every i, was in @places {
    result[i].party == (if i == at { Party { ..was.party, people } } else { was.party })
      and result[i].agreement
        == (if @places[at].is_booked() { was.unbooked() } else { was }).agreement
  }

  claim result.all_distinct(place => place.party.id)
  claim bookings_add_up(@terms, result) and booked_can_go(@terms, result)
  claim every place in result { place.is_agreement_within_limit() }

  var places = copy @places
  places[at].party.people = people
  if places[at].is_booked() { return places.map(place => place.unbooked()) }

  spec booked = count_booked(@places)
  prove count_booked(places) == booked and booked <= at
  prove parties_in(places)[..booked] == parties_in(@places)[..booked]
  places
}

// Returns a group of all these places and any waiting parties that can join them, if there is one.
fn with_newcomers(terms: Terms, kept: [Place], waiting: [Party]) -> Group? {
  proved require kept.all_distinct(place => place.party.id)
  proved require waiting.all_distinct(party => party.id)
  proved require bookings_add_up(terms, kept) and booked_can_go(terms, kept)
  proved require every was in kept { was.is_agreement_within_limit() }
  claim if all_can_go(terms, kept) { result is not none }
  claim if result is some(group) { group.terms == terms and group.extends(kept, waiting) }
  claim if result is some(group) { group.is_settled_from(kept) }

  // They're first in the queue, so they're all taken if any group has them all.
  staying = kept.map(place => place.party)
  queue = staying + waiting.filter(party => staying.all(each => each.id != party.id))
  prove queue.all_distinct(party => party.id)
  parties = search.find_group(terms, queue)
  prove if all_can_go(terms, kept) and not kept.is_empty() { staying.is_prefix_of(parties) } by {
    same_front(terms, staying, queue, kept.size)
  }

  if parties.first_items(staying.size) != staying { return none }

  places = places_for(terms, parties, kept)
  prove places.all_distinct(place => place.party.id)
  prove every at, was in kept {
    places[at].party == was.party and places[at].agreement == was.agreement
  }

  prove every at in kept.size..places.size {
    waiting.has(places[at].party) and places[at].agreement is :unanswered
  }

  prove if front_has_agreed(terms, kept, kept.size) {
    front_has_agreed(terms, places, kept.size)
  } by {
    same_agreed_front(terms, kept, places, kept.size)
  }

  proof booking_stands(terms, kept, places)
  settled(terms, places)
}

pub data NotTheFareAsked {}

// The party names the fare that it agrees to, so it can't agree to one that it hasn't seen.
pub fn Group.confirm(edit self, party_id: Int, fare: Pounds) {
  claim succeeds == (old @places).any(place => place.party.id == party_id and place.fare == fare)
  claim @terms == old @terms
  claim every place in @places {
    place.is_not_raised_from(old @places)
      or (succeeds
        and place.party.id == party_id
        and place.confirmed_fare() is some(agreed)
        and agreed <= fare)
  }

  claim @places.size == old @places.size
  claim every at, was in old @places {
    if succeeds and was.party.id == party_id {
      @places[at].party == was.party and @places[at].status() != :asked
    } else {
      @places[at].keeps_answer_of(was)
    }
  }

  claim every at, was in old @places {
    if was.is_booked() { @places[at].keeps_booking_of(was) }
  }

  claim if not (old self).is_booked() { @is_booked_at_shares() }

  // The latest confirmation counts, though booking may lower it. A booked party's changes nothing.
  claim if (old self).has_booked(party_id) { self == old self }
  claim if succeeds and not (old self).has_booked(party_id) {
    every place in @places {
      if place.party.id == party_id {
        place.confirmed_fare() is some(agreed)
          and (agreed == fare or (place.is_booked() and agreed < fare))
      }
    }
  }

  // The last confirmation books the trip.
  claim if self != old self and every place in @places { place.status() != :asked } {
    every place in @places { place.agreement == :booked(place.fare) }
  }

  claim if fails { self == old self }

  at = @places.find_where(place => place.party.id == party_id and place.fare == fare)
    else fail NotTheFareAsked {}
  if @places[at].is_booked() { return }

  var places = copy @places
  places[at].agreement = :confirmed(fare)
  prove parties_in(places) == parties_in(@places) and count_booked(places) == count_booked(@places)
  self = settled(@terms, places)
}

// Gives back the confirmation of any party that has lost its place since `began`, and come back.
pub fn Group.keep_confirmations(edit self, began: Group) {
  claim @terms == old @terms and parties_in(@places) == parties_in(old @places)
  claim every place in @places {
    place.is_not_raised_from(old @places) or place.is_not_raised_from(began.places)
  }

  claim every at, had in old @places {
    if had.agreement is :unanswered {
      every was in began.places {
        if was.party == had.party { @places[at].keeps_answer_of(was) }
      }
    } else {
      @places[at].keeps_answer_of(had) and (@places[at].is_booked() or not had.is_booked())
    }
  }

  claim if every place in @places { place.status() != :asked } {
    every place in @places { place.agreement == :booked(place.fare) }
  }

  places = @places.map(place => place.with_answer_from(began.places))
  self = settled(@terms, places)
}

fn Place.with_answer_from(self, earlier: [Place]) -> Place {
  if @agreement is not :unanswered { return self }
  was = earlier.first_where(place => place.party == @party) else return self
  Place { ..self, agreement: was.unbooked().agreement }
}

// Ends the asking, as the boat leaves. Only the booked parties stay, at their booked fares.
pub fn Group.close(edit self) {
  claim @terms == old @terms
  claim every place in @places { place.agreement == :booked(place.fare) }
  claim every place in @places { place.is_not_raised_from(old @places) }
  claim every was in old @places {
    if was.agreement is :booked(fare) {
      @places.has(Place { ..was, fare })
    } else {
      not @has(was.party.id)
    }
  }

  var aboard = List<Place>()
  for at, place in @places {
    invariant aboard.sum(each => each.party.people) <= @places[..at].sum(each => each.party.people)
    invariant aboard.sum(each => each.fare.units)
      == @places[..at].sum(each => each.booked_piastres())
    invariant aboard.sum(each => each.fare.units) == aboard.sum(each => each.booked_piastres())
    invariant aboard.is_empty() or @is_booked()
    invariant parties_in(aboard) == parties_in(@places)[..min(at, count_booked(@places))]
    invariant every each in aboard {
      each.agreement == :booked(each.fare) and each.is_within_limit()
    }

    invariant every each in aboard { each.is_not_raised_from(@places) }
    invariant aboard.all_distinct(each => each.party.id)
    invariant every each in aboard {
      any was in @places[..at] { was.is_booked() and was.party == each.party }
    }

    invariant every was in @places[..at] {
      if was.agreement is :booked(fare) { aboard.has(Place { ..was, fare }) }
    }

    if place.agreement is :booked(fare) { aboard.push(Place { ..place, fare }) }
  }

  @places = aboard
}

// Books everyone at their present fares if all have agreed. Otherwise any booking stands, and if
// there's none, as many of the first parties are booked as could go by themselves.
fn settled(terms: Terms, places: [Place]) -> Group {
  proved require places.all_distinct(place => place.party.id)
  proved require bookings_add_up(terms, places)
  proved require all_can_go(terms, places) and booked_can_go(terms, places)
  proved require fit_in_boat(terms, places) and fares_add_up(terms, places)
  proved require every place in places { place.is_within_limit() }
  claim result.terms == terms and result.places.size == places.size
  claim every at, place in result.places {
    place.is_no_more_than(places[at]) or place.agreement is :unanswered
  }

  claim every at, place in result.places { place.keeps_answer_of(places[at]) }
  claim every at, place in result.places {
    if places[at].has_agreed() { place.has_agreed() }
  }

  claim parties_in(result.places) == parties_in(places)
  claim every at, place in result.places {
    if places[at].is_booked() { place.is_booked() }
  }

  claim if every place in result.places { place.has_agreed() } {
    every place in result.places { place.agreement == :booked(place.fare) }
  } else if any place in places { place.is_booked() } {
    every at, place in result.places { place.agreement == places[at].agreement }
  } else {
    bookings_are_shares(terms, result.places)
  }

  claim result.is_booked_if_it_can_be()
  claim if every place in places { not place.is_booked() } {
    every first in 1..=places.size {
      if front_has_agreed(terms, places, first) { first <= count_booked(result.places) }
    }
  }

  booking = if places.any(place => place.is_booked()) {
    places
  } else {
    first_booked(terms, places)
  }

  spec count = count_booked(booking)
  evened = if booking.any(place => place.is_booked()) { within_bookings(booking) } else { booking }
  prove parties_in(evened) == parties_in(places) and count_booked(evened) == count
  prove if every place in places { not place.is_booked() } { bookings_are_shares(terms, evened) }
  prove if every place in evened { not place.is_booked() } {
    evened == places
      and count == 0
      and every first in 1..=evened.size { not front_has_agreed(terms, evened, first) }
  }

  if not evened.all(place => place.has_agreed()) { return Group { terms, places: evened } }

  booked = evened.map(place => place.booked())
  prove parties_in(booked) == parties_in(places) and count_booked(booked) == places.size
  Group { terms, places: booked }
}

// Nothing has changed, except that the first parties are booked at shares that they had confirmed.
spec fn is_new_booking(terms: Terms, booked: [Place], earlier: [Place]) -> Bool {
  booked.size == earlier.size
    and bookings_add_up(terms, booked)
    and booked_can_go(terms, booked)
    and bookings_are_shares(terms, booked)
    and every at, place in booked {
      place.fare == earlier[at].fare
        and place.is_within_limit()
        and if place.is_booked() {
          place.is_no_more_than(earlier[at])
        } else {
          place == earlier[at]
        }
    }
}

// Books as many of the first parties as can be, which may be none.
fn first_booked(terms: Terms, places: [Place]) -> List<Place> {
  proved require every place in places { place.is_within_limit() and not place.is_booked() }
  claim is_new_booking(terms, result, places)
  claim every count in 1..=places.size {
    if front_has_agreed(terms, places, count) { count <= count_booked(result) }
  }

  for count in reverse 1..places.size + 1 {
    if booked_up_to(terms, places, count) is some(booked) { return booked }
  }

  places
}

// Books the first so many at the shares that they'd have by themselves, if they've confirmed those.
fn booked_up_to(terms: Terms, places: [Place], count: Int) -> List<Place>? {
  proved require 1 <= count <= places.size
  proved require every place in places { place.is_within_limit() and not place.is_booked() }
  claim if front_has_agreed(terms, places, count) { result is not none }
  claim if result is some(booked) {
    is_new_booking(terms, booked, places) and count_booked(booked) == count
  }

  parties = places[..count].map(place => place.party)
  prove parties == parties_in(places)[..count]
  if not terms.is_workable(parties) { return none }

  shares = terms.split(parties)
  var booked = copy places
  for at, share in shares {
    invariant booked.size == places.size
    invariant every i, place in booked {
      if i < at {
        place == Place { ..places[i], agreement: :booked(shares[i]) }
          and place.is_no_more_than(places[i])
      } else {
        place == places[i]
      }
    }

    agreed = try places[at].confirmed_fare()
    proof exact_share_covers(terms.price, people_in(parties), parties[at], share, agreed)
    if agreed < share { return none }
    booked[at].agreement = :booked(share)
  }

  prove parties_in(booked) == parties_in(places) and count_booked(booked) == count
  prove booked[..count].sum(place => place.booked_piastres()) == shares.sum(share => share.units)
  prove booked[count..].sum(place => place.booked_piastres()) == 0
  booked
}

// A newcomer lowers every share, but on a trip of a few pounds, rounding can still ask a booked
// party for a piastre more than it pays. That falls on the last booked party that would pay less.
fn within_bookings(places: [Place]) -> List<Place> {
  proved require places.sum(place => place.fare.units)
    == places.sum(place => place.booked_piastres())
  proved require every place in places { place.is_within_limit() }
  claim result.size == places.size
  claim result.sum(place => place.fare.units) == places.sum(place => place.fare.units)
  claim every at, place in result {
    place.party == places[at].party
      and place.agreement == places[at].agreement
      and place.is_within_limit()
      and place.is_within_booking()
      and (place.is_booked() or place.fare == places[at].fare)
  }

  var moved = places.map(place => place.capped())
  var unpaid = places.sum(place => place.fare.units) - moved.sum(place => place.fare.units)
  for at in reverse 0..moved.size {
    invariant moved.size == places.size
    invariant 0 <= unpaid <= moved[..at].sum(place => place.room())
    invariant moved.sum(place => place.fare.units) + unpaid == places.sum(place => place.fare.units)
    invariant every i, place in moved {
      place.party == places[i].party
        and place.agreement == places[i].agreement
        and place.is_within_limit()
        and place.room() >= 0
        and (place.is_booked() or place.fare == places[i].fare)
    }

    more = min(unpaid, moved[at].room())
    moved[at].fare += Pounds.units(more)
    unpaid -= more
  }

  moved
}

fn Place.capped(self) -> Place {
  if @agreement is :booked(most) { Place { ..self, fare: min(@fare, most) } } else { self }
}

// How many piastres a booked party's share is under its booked fare.
fn Place.room(self) -> Int {
  if @agreement is :booked(most) { most.units - @fare.units } else { 0 }
}

fn Place.booked(self) -> Place { Place { ..self, agreement: :booked(@fare) } }

fn Place.unbooked(self) -> Place {
  if @agreement is :booked(fare) { Place { ..self, agreement: :confirmed(fare) } } else { self }
}
