// Whether some parties can share a boat, and what each of them then pays.
import sql { Row }

// Egyptian pounds. Its `units` are piastres.
pub type Pounds = Decimal(2)
pub type Price = Pounds where 1 <= it <= 10_000_000

// Far more than any felucca carries. The search keeps sets of headcounts in 64 bits.
pub const max_seats = 60
pub type Headcount = Int where 1 <= it <= max_seats

// What a captain asks for the whole boat, and how many passengers he may take.
pub data Terms { price: Price, seats: Headcount }
pub Terms is Row

// All that fares depend on about a party.
pub data Party { id: Int, people: Headcount, max_per_person: Price }
pub Party is Row

pub fn Party.can_afford(self, price: Price, aboard: Headcount) -> Bool {
  @max_per_person.units * aboard >= price.units
}

// The parties fit in the boat, and an equal share of its price is within everyone's limit.
pub fn Terms.is_workable(self, parties: [Party]) -> Bool {
  aboard = parties.sum(party => party.people)
  1 <= aboard <= @seats and parties.all(party => party.can_afford(@price, aboard))
}

pub spec fn Party.is_within_limit(self, fare: Pounds) -> Bool {
  0 < fare.units <= @max_per_person.units * @people
}

// The fare is less than a piastre from the party's exact share.
pub spec fn Party.is_equal_share(self, fare: Pounds, price: Price, aboard: Int) -> Bool {
  -aboard < fare.units * aboard - price.units * @people < aboard
}

// A party's exact share in piastres, rounded each way.
fn share_down(price: Price, aboard: Headcount, party: Party) -> Int {
  price.units * party.people / aboard
}

fn share_up(price: Price, aboard: Headcount, party: Party) -> Int {
  (price.units * party.people + aboard - 1) / aboard
}

// Returns each party's fare. Odd piastres fall on the last parties, which joined most recently, so
// replacing a party with one of its size never costs the others a piastre more.
pub fn Terms.split(self, parties: [Party]) -> List<Pounds> {
  require @is_workable(parties)
  claim result.size == parties.size
  claim result.sum(fare => fare.units) == @price.units
  claim every i, party in parties { party.is_within_limit(result[i]) }
  claim every i, party in parties {
    party.is_equal_share(result[i], @price, parties.sum(each => each.people))
  }

  aboard: Headcount = parties.sum(party => party.people)

  // Rounding every share down gives no more than the price, and rounding up gives no less.
  proof roundings_surround_share(@price, aboard, parties)

  var surplus = parties.sum(party => share_up(@price, aboard, party)) - @price.units
  var fares = List<Pounds>()
  for at, party in parties {
    invariant fares.size == at and surplus >= 0
    invariant fares.sum(fare => fare.units)
        + parties[at..].sum(each => share_up(@price, aboard, each))
      == @price.units + surplus
    invariant fares.sum(fare => fare.units)
        + parties[at..].sum(each => share_down(@price, aboard, each))
      <= @price.units

    most = share_up(@price, aboard, party)
    fare = max(most - surplus, share_down(@price, aboard, party))
    proof either_rounding_is_fair(@price, aboard, party, Pounds.units(fare))
    surplus -= most - fare
    fares.push(Pounds.units(fare))
  }

  fares
}

proof fn roundings_surround_share(price: Price, aboard: Headcount, parties: [Party]) {
  spec exact = price.units * parties.sum(party => party.people)
  claim parties.sum(party => share_down(price, aboard, party)) * aboard <= exact
  claim parties.sum(party => share_up(price, aboard, party)) * aboard >= exact
}

proof fn either_rounding_is_fair(price: Price, aboard: Headcount, party: Party, fare: Pounds) {
  require party.can_afford(price, aboard)
  require share_down(price, aboard, party) <= fare.units <= share_up(price, aboard, party)
  claim party.is_within_limit(fare)
  claim party.is_equal_share(fare, price, aboard)
}
