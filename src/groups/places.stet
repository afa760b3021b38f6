// One party's place in a group: its fare, and what it has agreed to.
part of groups

// The first parties in a group are booked once their confirmations cover the whole price. A booked
// fare is what its party pays if nothing more happens, even while a newcomer is still being asked.
pub type Agreement = unanswered | confirmed(Pounds) | booked(Pounds)

// `fare` is the party's share if everyone now in the group comes.
pub data Place { party: Party, fare: Pounds, agreement: Agreement }

pub fn Place.confirmed_fare(self) -> Pounds? {
  match @agreement {
    :unanswered => none
    :confirmed(fare) | :booked(fare) => fare
  }
}

pub fn Place.has_agreed(self) -> Bool { @confirmed_fare() is some(agreed) and @fare <= agreed }

pub fn Place.is_booked(self) -> Bool { @agreement is :booked(_) }

pub type PlaceStatus = asked | confirmed | booked
pub PlaceStatus is Json, Row

pub fn Place.status(self) -> PlaceStatus {
  if @is_booked() { :booked } else if @has_agreed() { :confirmed } else { :asked }
}

fn Place.booked_piastres(self) -> Int {
  if @agreement is :booked(fare) { fare.units } else { 0 }
}

fn Place.is_affordable(self) -> Bool {
  most = @party.max_per_person * @party.people
  agreed = @confirmed_fare() else @fare
  0 < @fare <= most and agreed > 0 and (agreed <= most or not @is_booked())
}

fn Place.booked(self) -> Place { Place { ..self, agreement: :booked(@fare) } }

fn Place.unbooked(self) -> Place {
  if @agreement is :booked(fare) { Place { ..self, agreement: :confirmed(fare) } } else { self }
}

fn has_party(places: [Place], party_id: Int) -> Bool {
  places.any(place => place.party.id == party_id)
}
