// Taking a party's confirmation, and giving one back.
part of groups

pub data NotTheFareAsked {}

// The party names the fare that it agrees to, so it can't agree to one that it hasn't seen.
pub fn Group.confirm(edit self, party_id: Int, fare: Pounds) {
  claim succeeds == (old @places).any(place => place.party.id == party_id and place.fare == fare)
  claim @terms == old @terms
  claim every place in @places {
    place.is_not_raised_from(old @places)
      or (succeeds
        and place.party.id == party_id
        and place.confirmed_fare() is some(agreed)
        and agreed <= fare)
  }

  claim @places.size == old @places.size
  claim every at, was in old @places {
    if succeeds and was.party.id == party_id {
      @places[at].party == was.party and @places[at].status() != :asked
    } else {
      @places[at].keeps_answer_of(was)
    }
  }

  claim every at, was in old @places {
    if was.is_booked() { @places[at].keeps_booking_of(was) }
  }

  claim if not (old self).is_booked() { @is_booked_at_shares() }

  // The latest confirmation counts, though booking may lower it. A booked party's changes nothing.
  claim if (old self).has_booked(party_id) { self == old self }
  claim if succeeds and not (old self).has_booked(party_id) {
    every place in @places {
      if place.party.id == party_id {
        place.confirmed_fare() is some(agreed)
          and (agreed == fare or (place.is_booked() and agreed < fare))
      }
    }
  }

  // The last confirmation books the trip.
  claim if self != old self { @is_booked_if_all_have_agreed() }

  claim if fails { self == old self }

  at = @places.find_where(place => place.party.id == party_id and place.fare == fare)
    else fail NotTheFareAsked {}
  if @places[at].is_booked() { return }

  var places = copy @places
  places[at].agreement = :confirmed(fare)
  self = settled(@terms, places)
}

// Gives back the confirmation of any party that has lost its place since `began`, and come back.
pub fn Group.keep_confirmations(edit self, began: Group) {
  claim @terms == old @terms and parties_in(@places) == parties_in(old @places)
  claim every place in @places {
    place.is_not_raised_from(old @places) or place.is_not_raised_from(began.places)
  }

  claim every at, had in old @places {
    if had.agreement is :unanswered {
      every was in began.places {
        if was.party == had.party { @places[at].keeps_answer_of(was) }
      }
    } else {
      @places[at].keeps_answer_of(had) and (@places[at].is_booked() or not had.is_booked())
    }
  }

  claim @is_booked_if_all_have_agreed()

  places = @places.map(place => place.with_answer_from(began.places))
  self = settled(@terms, places)
}

fn Place.with_answer_from(self, earlier: [Place]) -> Place {
  if @agreement is not :unanswered { return self }
  was = earlier.first_where(place => place.party == @party) else return self
  Place { ..self, agreement: was.unbooked().agreement }
}
