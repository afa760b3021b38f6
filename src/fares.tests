fn parties_of(sizes: [Headcount], max_per_person: Price) -> List<Party> {
  List.filled_by(sizes.size, id => Party { id, people: sizes[id], max_per_person })
}

test "one extra couple makes a trip affordable" {
  terms = Terms { price: 2400, seats: 8 }
  expect not terms.is_workable(parties_of([3, 1], 400))
  expect terms.split(parties_of([3, 1, 2], 400)) == [1200, 400, 800]
}

test "an empty boat and an overfull one aren't workable" {
  terms = Terms { price: 100, seats: 4 }
  expect not terms.is_workable([])
  expect terms.is_workable(parties_of([2, 2], 100))
  expect not terms.is_workable(parties_of([2, 3], 100))
}

test "the last to join pay the odd piastres, which have to be within the limit too" {
  terms = Terms { price: 100, seats: 8 }
  expect terms.split(parties_of([1, 1, 1], 33.34)) == [33.33, 33.33, 33.34]
  expect not terms.is_workable(parties_of([1, 1, 1], 33.33))
}

test "the cheapest and the dearest trip add up in the largest boat" {
  prices: List<Price> = [1, 10_000_000]
  for price in prices {
    fares = Terms { price, seats: 60 }.split(parties_of([1; 60], price))
    expect fares.sum(fare => fare) == price
  }
}

type Small = Int where 1 <= it <= 9
type Position = Int where 0 <= it < 5

test "a like-for-like replacement costs the others nothing" (
  price: Price,
  sizes: [Small; 5],
  leaver: Position,
) {
  terms = Terms { price, seats: 60 }
  var parties = List.filled_by(5, id => Party { id, people: sizes[id], max_per_person: price })
  var before = terms.split(parties)
  _ = before.remove(leaver)
  replacement = parties.remove(leaver)
  parties.push(replacement)

  after = terms.split(parties)
  for i, fare in before { expect after[i] <= fare }
}
