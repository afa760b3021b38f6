import ./fares { Headcount }

const terms = Terms { price: 2400, seats: 8 }

fn couple(id: Int, max_per_person: Price) -> Party { Party { id, people: 2, max_per_person } }

fn Group.agreements(self) -> List<Agreement> { @places.map(place => place.agreement) }

fn booked_group(parties: [Party]) -> Group {
  var group = Group(terms)
  group.regroup(parties)
  for place in copy group.places { group.confirm(place.party.id, place.fare) }
  group
}

test "a group is booked by its last confirmation, of the fare that was asked" {
  var group = Group(terms)
  group.regroup([couple(1, 600), couple(2, 600)])
  group.confirm(1, 1200)
  expect group.confirm(2, 1199.99) fails NotTheFareAsked {}
  expect group.confirm(3, 1200) fails NotTheFareAsked {}
  expect group.agreements() == [:confirmed(1200), :unanswered]

  group.confirm(2, 1200)
  expect group.agreements() == [:booked(1200), :booked(1200)]
}

test "after a withdrawal, the others are asked for the higher fare" {
  var group = booked_group([couple(1, 600), couple(2, 600), couple(3, 600)])
  group.regroup([], leavers: [2])
  expect group.places.map(place => place.fare) == [1200, 1200]
  expect group.agreements() == [:confirmed(800), :confirmed(800)]
}

test "if a waiting party fills the gap, only it is asked" {
  var group = booked_group([couple(1, 600), couple(2, 600)])
  group.regroup([couple(3, 600)], leavers: [1])
  expect not group.is_booked()
  group.confirm(3, 1200)
  expect group.agreements() == [:booked(1200), :booked(1200)]
}

test "a withdrawal lets go of those who can't afford what's left" {
  var group = booked_group([couple(1, 400), couple(2, 1200), couple(3, 600)])
  group.regroup([], leavers: [3])
  expect group.places == [Place { party: couple(2, 1200), fare: 2400, agreement: :confirmed(800) }]
}

test "parties that leave together make room for one that neither's seats would hold" {
  var group = Group(Terms { price: 2400, seats: 6 })
  group.regroup([couple(1, 400), couple(2, 400), couple(3, 400)])
  group.confirm(1, 800)
  group.regroup([couple(4, 400), Party { id: 5, people: 4, max_per_person: 400 }], leavers: [2, 3])
  expect group.places.map(place => (place.party.id, place.fare)) == [(1, 800), (5, 1600)]
  expect group.agreements() == [:confirmed(800), :unanswered]
}

test "a newcomer who says no leaves the booking as it was" {
  var group = booked_group([couple(1, 600), couple(2, 600)])
  before = copy group
  group.regroup([couple(3, 400)])
  group.confirm(1, 800)
  expect group.agreements() == [:booked(1200), :booked(1200), :unanswered]

  group.regroup([], leavers: [3])
  expect group == before
}

test "a fare that a newcomer lowered doesn't go back up unasked" {
  var group = booked_group([couple(1, 600), couple(2, 600)])
  group.regroup([couple(3, 400)])
  group.confirm(3, 800)
  expect group.agreements() == [:booked(800), :booked(800), :booked(800)]

  group.regroup([], leavers: [3])
  expect group.agreements() == [:confirmed(800), :confirmed(800)]
}

type Few = Int where 1 <= it <= 3
type Hundreds = Int where 3 <= it <= 12
type Position = Int where 0 <= it < 4
type Step = arrive(Few, Hundreds) | confirm(Position) | confirm_all | leave(Position)

test "only a booked party's leaving undoes a booking, and an arrival pushes nobody out" (
  steps: List<Step>,
) {
  var group = Group(terms)
  for id, step in steps {
    before = copy group
    var may_unbook = false
    match step {
      :arrive(people, hundreds) => {
        group.regroup([Party { id, people, max_per_person: Pounds.units(hundreds * 10_000) }])
        expect before.places.all(place => group.has(place.party.id))
      }
      :confirm(at) => if before.places.get(at) is some(place) {
        group.confirm(place.party.id, place.fare)
      }
      :confirm_all => {
        for place in before.places { group.confirm(place.party.id, place.fare) }
        expect group.places.all(place => place.agreement == :booked(place.fare))
      }
      :leave(at) => if before.places.get(at) is some(place) {
        group.regroup([], leavers: [place.party.id])
        expect not group.has(place.party.id)
        may_unbook = place.is_booked()
      }
    }

    for at, was in before.places {
      now = group.places.first_where(place => place.party == was.party)
      if was.is_booked() and not may_unbook { expect now is some(place) and place.is_booked() }
      if now is some(place) and was.confirmed_fare() is some(most) {
        has_just_agreed = step is :confirm_all or (step is :confirm(who) and who == at)
        expect place.confirmed_fare() is some(agreed)
          and (agreed <= most or (has_just_agreed and agreed == was.fare))
      }
    }
  }
}

test "a newcomer who has confirmed is booked when the other leaves, however the fares round" {
  var group = Group(Terms { price: 1, seats: 60 })
  sizes: List<Headcount> = [17, 3, 14, 1, 1]
  parties = List.filled_by(5, id => Party { id, people: sizes[id], max_per_person: 1 })
  group.regroup(parties[..3])
  for place in copy group.places { group.confirm(place.party.id, place.fare) }

  group.regroup(parties[3..])
  group.confirm(3, group.places[3].fare)
  group.regroup([], leavers: [4])
  expect group.agreements() == [:booked(0.48), :booked(0.08), :booked(0.41), :booked(0.03)]
}

// ## Resizing

fn Group.fares(self) -> List<(Int, Pounds)> { @places.map(place => (place.party.id, place.fare)) }

test "a resize that would cost a booked party its place fails, and changes nothing" {
  var group = booked_group([couple(1, 1200), couple(2, 600)])
  before = copy group
  expect group.resize(1, 7, []) fails :no_room
  expect group.resize(1, 1, []) fails :too_few
  expect group.resize(2, 1, [couple(3, 300)]) fails :too_few
  expect group == before

  group.resize(1, 6, [])
  expect group.fares() == [(1, 1800), (2, 600)]
}

test "a waiting party can make up for one that shrinks, and joins behind the group" {
  var group = booked_group([couple(3, 600), couple(2, 600)])
  group.resize(3, 1, [Party { id: 1, people: 5, max_per_person: 300 }])
  expect group.fares() == [(3, 300), (2, 600), (1, 1500)]
  expect group.agreements() == [:confirmed(1200), :confirmed(1200), :unanswered]
  expect Group.restore(terms, group.places) == group
}

test "as many of the first parties are booked as have confirmed their shares by themselves" {
  var group = booked_group([Party { id: 1, people: 4, max_per_person: 600 }])
  group.regroup([couple(2, 600), Party { id: 3, people: 1, max_per_person: 600 }])
  group.confirm(2, 685.72)
  expect group.agreements() == [:booked(2400), :confirmed(685.72), :unanswered]

  group.resize(1, 5, [])
  expect group.agreements() == [:booked(1714.28), :booked(685.72), :unanswered]
  group.resize(1, 4, [])
  expect group.agreements() == [:confirmed(1714.28), :confirmed(685.72), :unanswered]
}

test "a party that hasn't answered keeps its place if it's ahead of one that has" {
  var group = booked_group([couple(1, 1200)])
  group.regroup([couple(2, 600), couple(3, 600), couple(4, 600)])
  group.confirm(3, 600)
  expect group.resize(1, 5, []) fails :no_room

  // The last couple had its turn before the single that waits, but no longer fits.
  group.resize(1, 3, [Party { id: 0, people: 1, max_per_person: 600 }])
  expect group.fares() == [(1, 900), (2, 600), (3, 600), (0, 300)]
}

test "a booked party's resize reopens the booking, unless it gives the size that it has" {
  var group = booked_group([couple(1, 600), couple(2, 600)])
  group.regroup([couple(3, 600)])
  group.resize(1, 2, [])
  group.resize(3, 1, [])
  expect group.agreements() == [:booked(1200), :booked(1200), :unanswered]

  group.resize(1, 3, [])
  expect group.agreements() == [:confirmed(1200), :confirmed(1200), :unanswered]
}

test "a newcomer that shrinks to a fare that it has confirmed is booked" {
  var group = booked_group([couple(1, 600), couple(2, 600)])
  group.regroup([couple(3, 600), couple(4, 600)])
  group.confirm(3, 600)
  group.regroup([], leavers: [4])
  expect group.places[2].status() == :asked

  group.resize(3, 1, [])
  expect group.agreements() == [:booked(960), :booked(960), :booked(480)]
}

test "a newcomer's resize raises no booked party's share, however the fares round" {
  var group = Group(Terms { price: 1, seats: 60 })
  sizes: List<Headcount> = [17, 3, 14, 9]
  parties = List.filled_by(4, id => Party { id, people: sizes[id], max_per_person: 1 })
  group.regroup(parties[..3])
  for place in copy group.places { group.confirm(place.party.id, place.fare) }

  group.regroup(parties[3..])
  group.resize(3, 1, [])
  expect group.agreements() == [:booked(0.50), :booked(0.08), :booked(0.42), :unanswered]
  expect group.fares() == [(0, 0.48), (1, 0.08), (2, 0.41), (3, 0.03)]
}
