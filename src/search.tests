import ./fares { Pounds }

// Each party is its size and its limit, and its id is its position.
fn queue_of(parties: [(Headcount, Price)]) -> List<Party> {
  List.filled_by(parties.size, id => Party {
    id,
    people: parties[id].0,
    max_per_person: parties[id].1,
  })
}

fn ids_found(price: Price, seats: Headcount, parties: [(Headcount, Price)]) -> List<Int> {
  find_group(Terms { price, seats }, queue_of(parties)).map(party => party.id)
}

test "a group is found once a couple brings the price down" {
  expect ids_found(2400, 8, []) == []
  expect ids_found(2400, 8, [(3, 400), (1, 450)]) == []
  expect ids_found(2400, 8, [(3, 400), (1, 450), (2, 400)]) == [0, 1, 2]
}

test "a party that can't afford any group doesn't hold up the others" {
  expect ids_found(2400, 8, [(2, 100), (2, 600), (2, 600)]) == [1, 2]
}

test "an earlier party isn't passed over to fill the boat" {
  expect ids_found(600, 6, [(5, 600), (3, 600), (3, 600)]) == [0]
}

test "an earlier party is passed over if no group works with it" {
  expect ids_found(600, 6, [(5, 100), (3, 100), (3, 100)]) == [1, 2]
}

test "the largest boat is filled to its last seat" {
  expect ids_found(600, 60, [(59, 10), (59, 10), (2, 10), (1, 10)]) == [0, 3]
}

// ## A model that tries every subset
// The numbers are small, so that limits and seats are often met exactly.
type Few = Int where 1 <= it <= 4
type Limit = Int where 1 <= it <= 8
type Seats = Int where 1 <= it <= 12
type Total = Int where 1 <= it <= 60

fn pounds(whole: Int) -> Price { Pounds.units(whole * 100) }

fn small_queue(parties: [(Few, Limit)]) -> List<Party> {
  List.filled_by(parties.size, id => Party {
    id,
    people: parties[id].0,
    max_per_person: pounds(parties[id].1),
  })
}

// Those that have the first party come first, and so on for the rest.
fn subsets(queue: [Party]) -> List<List<Party>> {
  first = queue.first() else return [[]]
  without = subsets(queue[1..])
  without.map(rest => [first] + rest) + without
}

fn works_with(terms: Terms, group: [Party], newcomers: Int) -> Bool {
  people = group.sum(party => party.people) + newcomers
  not group.is_empty()
    and people <= terms.seats
    and group.all(party => party.max_per_person * people >= terms.price)
}

test "the search finds the first subset that works" (
  price: Total,
  seats: Seats,
  parties: [(Few, Limit); 7],
) {
  terms = Terms { price: pounds(price), seats }
  for size in 0..=parties.size {
    queue = small_queue(parties[..size])
    workable = subsets(queue).filter(group => works_with(terms, group, 0))
    expect find_group(terms, queue) == (workable.first() else [])
  }
}

test "a shortfall is the fewest newcomers, and a party like them does make a group" (
  price: Total,
  seats: Seats,
  parties: [(Few, Limit); 5],
) {
  terms = Terms { price: pounds(price), seats }
  for size in 0..=parties.size {
    queue = small_queue(parties[..size])

    // Each is a number of newcomers, and of people from the queue.
    var ways = List<(Int, Int)>()
    for group in subsets(queue) {
      for newcomers in 1..=seats {
        if works_with(terms, group, newcomers) {
          ways.push((newcomers, group.sum(party => party.people)))
        }
      }
    }

    found = shortfall(terms, queue)
    expect found.map(short => (short.people_needed, short.people_ready))
      == ways.min_by(way => (way.0, -way.1))
    short = found else continue
    newcomer = Party {
      id: size,
      people: short.people_needed,
      max_per_person: max(short.price_per_person, 1),
    }

    expect not find_group(terms, queue + [newcomer]).is_empty()
  }
}
