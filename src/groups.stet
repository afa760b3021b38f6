// The group on one departure: who is in it, what they're asked to pay and what they've agreed to.
// This file has the rules that every group keeps, and the parts have the ways to change one.
part groups/places, groups/regrouping, groups/resizing, groups/confirming, groups/booking
part groups/specs, proofs/groups

import json { Json }
import sql { Row }
import ./fares { Headcount, Party, Pounds, Price, Terms }
import ./search { front_is_group, has_group, people_in }

// The places are in the order that their parties joined.
pub type Group { pub readonly terms: Terms, pub readonly places: List<Place> }
  claim @places.all_distinct(place => place.party.id)
  claim fit_in_boat(@terms, @places)
  claim fares_add_up(@terms, @places)
  claim bookings_add_up(@terms, @places)
  claim every place in @places { place.is_within_limit() }
  claim every place in @places { place.is_within_booking() }
  claim all_can_go(@terms, @places) and booked_can_go(@terms, @places)
  claim every pub method { self == old self or @is_booked_if_it_can_be() }

pub fn Group.new(terms: Terms) -> Group { Group { terms, places: [] } }

// Returns none if the places break one of the group's rules.
pub fn Group.restore(terms: Terms, take places: List<Place>) -> Group? {
  claim if result is some(group) { group.terms == terms and group.places == old places }

  price = terms.price.units
  parties = places.map(place => place.party)
  booked = places.find_where(place => not place.is_booked()) else places.size
  is_sound = has_each_party_once(places)
    and (places.is_empty() or terms.is_workable(parties))
    and (booked == 0 or terms.is_workable(parties[..booked]))
    and places[booked..].all(place => not place.is_booked())
    and places.all(place => place.is_affordable())
    and places.all(place => place.has_agreed() or not place.is_booked())
    and (places.is_empty() or places.sum(place => place.fare.units) == price)
    and (booked == 0 or places.sum(place => place.booked_piastres()) == price)
  if is_sound { Group { terms, places } } else { none }
}

// So loading can't refuse a group that was saved faithfully.
pub proof fn every_group_is_restored(group: Group) {
  claim Group.restore(group.terms, group.places) is not none
}

// So what's claimed of the parties that have agreed is true of those that aren't shown as asked.
pub proof fn a_party_is_asked_until_it_agrees(group: Group) {
  claim every place in group.places { (place.status() != :asked) == place.has_agreed() }
}

fn has_each_party_once(places: [Place]) -> Bool {
  claim result == places.all_distinct(place => place.party.id)

  for at, place in places {
    if places[..at].any(earlier => earlier.party.id == place.party.id) { return false }
  }

  true
}

pub fn Group.has(self, party_id: Int) -> Bool { has_party(@places, party_id) }

pub fn Group.is_booked(self) -> Bool { @places.any(place => place.is_booked()) }

fn Group.has_booked(self, party_id: Int) -> Bool {
  @places.any(place => place.party.id == party_id and place.is_booked())
}
