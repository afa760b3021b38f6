// Why a booking outlasts what newcomers do.
part of groups

proof fn front_stays(parties: [Party], count: Int, leavers: [Int]) {
  require 0 <= count <= parties.size, every party in parties[..count] { not leavers.has(party.id) }
  claim parties[..count].is_prefix_of(parties.filter(party => not leavers.has(party.id)))
}

proof fn same_front(terms: Terms, parties: [Party], other: [Party], count: Int) {
  require front_is_group(terms, parties, count), parties[..count].is_prefix_of(other)
  claim front_is_group(terms, other, count) and other[..count] == parties[..count]
}

proof fn same_agreed_front(terms: Terms, places: [Place], other: [Place], count: Int) {
  require front_has_agreed(terms, places, count), count <= other.size
  require every i in 0..count {
    other[i].party == places[i].party and other[i].confirmed_fare() == places[i].confirmed_fare()
  }

  claim front_has_agreed(terms, other, count)

  prove parties_in(other)[..count] == parties_in(places)[..count]
}

proof fn booking_stands(terms: Terms, before: [Place], after: [Place]) {
  spec booked = count_booked(before)

  require bookings_add_up(terms, before), booked_can_go(terms, before)
  require after.all_distinct(place => place.party.id)
  require parties_in(before)[..booked].is_prefix_of(parties_in(after))
  require every place in after {
    (every was in before {
      if was.party == place.party { was.agreement == place.agreement }
    }) and (place.agreement is :unanswered or any was in before { was.party == place.party })
  }

  claim every i in 0..booked { after[i].party == before[i].party and after[i].is_booked() }
  claim bookings_add_up(terms, after) and booked_can_go(terms, after)

  prove every i in 0..booked {
    after[i].party == before[i].party and after[i].agreement == before[i].agreement
  }

  prove every i in booked..after.size { not after[i].is_booked() }
  prove count_booked(after) == booked
  if booked > 0 {
    // The same parties are booked for the same sum, and those behind them add nothing to it.
    prove after[..booked].sum(place => place.booked_piastres())
      == before[..booked].sum(place => place.booked_piastres())
    prove after[booked..].sum(place => place.booked_piastres()) == 0
    prove before[booked..].sum(place => place.booked_piastres()) == 0
  }
}

proof fn exact_share_covers(
  price: Price,
  aboard: Int,
  party: Party,
  share: Pounds,
  agreed: Pounds,
) {
  require aboard >= 1, party.is_equal_share(share, price, aboard)
  claim if agreed.units * aboard >= price.units * party.people { share <= agreed }
}
