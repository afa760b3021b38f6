// Draws requests for the model and the server. There are few days, landings and prices, so that
// parties and boats compete and prices tie.
import random
import ./model { Departure, Model, Party, Request, captains, first_accounts, hosts }
import ./scenes { edfu, kom_ombo }

fn one_of<T: Copy>(edit rng: random.Rng, choices: [T]) -> T { choices[rng.below(choices.size)] }

fn draw_departure(edit rng: random.Rng, model: Model) -> Departure {
  Departure {
    captain: one_of(edit rng, captains[..1] + captains),
    landing_id: one_of(edit rng, [kom_ombo, edfu]),
    day: model.today + one_of(edit rng, [1, 2, 2, 3]),
    nights: one_of(edit rng, [0, 1]),
    seats: one_of(edit rng, [4, 6, 7]),
    price: one_of(edit rng, [100_000, 120_000, 120_000]),
  }
}

fn draw_party(edit rng: random.Rng, model: Model) -> Party {
  days = [1, 2, 3, 4].filter(_ => rng.below(6) > 0).map(ahead => model.today + ahead)
  landings: List<List<Int>> = [[kom_ombo], [edfu], [kom_ombo, edfu]]
  Party {
    host: one_of(edit rng, hosts),
    people: one_of(edit rng, [1, 1, 2, 2, 3, 4]),
    days: if days.is_empty() { [model.today] } else { days },
    landing_ids: one_of(edit rng, landings),
    limit: one_of(edit rng, [20_000, 25_000, 30_000, 33_333, 33_334, 40_000, 60_000]),
  }
}

// Most of these are about a party on a boat, and are sent by someone who may send them.
pub fn draw_request(edit rng: random.Rng, model: Model) -> Request {
  held = model.departures.filter(departure => {
    not departure.places.is_empty() and (departure.day > model.today or rng.below(5) == 0)
  })

  if held.is_empty() or rng.below(10) < 4 {
    return if rng.below(5) < 2 {
      :offer(draw_departure(edit rng, model))
    } else {
      :enter(draw_party(edit rng, model))
    }
  }

  departure = one_of(edit rng, held)
  asked = departure.places.filter(place => place.status() == "asked")
  if not asked.is_empty() and rng.below(2) == 0 {
    place = one_of(edit rng, asked)
    return :confirm(place.party.host, place.party.id, departure.id, place.fare)
  }

  place = one_of(edit rng, departure.places)
  var party = copy place.party, named = copy departure, fare = place.fare
  match rng.below(20) {
    0 => party.host = one_of(edit rng, hosts)
    1 => named.captain = one_of(edit rng, captains)
    2 => party = one_of(edit rng, model.parties)
    3 => named = one_of(edit rng, model.departures)
    4 | 5 => fare = place.agreed else place.fare + 1
    else => {}
  }

  match rng.below(10) {
    0 | 1 => :confirm(party.host, party.id, named.id, fare)
    2 | 3 => :decline(party.host, party.id, named.id)
    4..=6 => :withdraw(party.host, party.id)
    7 | 8 => :give_up(named.captain, party.id, named.id)
    else => :cancel(named.captain, named.id)
  }
}

// Like `draw_request`, but most departures give a time to answer. Deadlines fall on the half hour,
// and so well clear of the model's clock.
pub fn draw_timed_request(edit rng: random.Rng, model: Model) -> Request {
  paused = model.parties.filter(party => party.is_paused)
  if not paused.is_empty() and rng.below(3) == 0 {
    party = one_of(edit rng, if rng.below(8) == 0 { model.parties } else { paused })
    departure_id = 1 + rng.below(model.last_departure_id)
    return match rng.below(12) {
      0 => :confirm(party.host, party.id, departure_id, 60_000)
      1 => :decline(party.host, party.id, departure_id)
      2 => :withdraw(party.host, party.id)
      3 => :resume(one_of(edit rng, hosts), party.id)
      else => :resume(party.host, party.id)
    }
  }

  // With more parties, several boats often lose some at once.
  if rng.below(4) == 0 { return :enter(draw_party(edit rng, model)) }
  request = draw_request(edit rng, model)
  :offer(departure) = request else return request
  choices: List<Int?> = [30, 30, 30, 90, 90, 1470, none]
  :offer(Departure { ..departure, answer_minutes: one_of(edit rng, choices) })
}

// Fills a few small boats with parties that suit several, about half of whom confirm in time.
pub fn draw_crowding_request(edit rng: random.Rng, model: Model) -> Request {
  if model.departures.size < 3 {
    departure = draw_departure(edit rng, model)
    return :offer(Departure { ..departure, landing_id: kom_ombo, nights: 0, answer_minutes: 30 })
  }

  departure = one_of(edit rng, model.departures)
  asked = departure.places.filter(place => place.status() == "asked")
  if asked.size > 1 and rng.below(3) > 0 {
    place = one_of(edit rng, asked)
    return :confirm(place.party.host, place.party.id, departure.id, place.fare)
  }

  :enter(Party { ..draw_party(edit rng, model), landing_ids: [kom_ombo] })
}

// Like `draw_timed_request`, but many are resizes, mostly of a party on a boat.
pub fn draw_resizing_request(edit rng: random.Rng, model: Model) -> Request {
  placed = model.departures
    .filter(departure => departure.day > model.today or rng.below(5) == 0)
    .flat_map(departure => departure.places.map(place => place.party))
  if placed.is_empty() or rng.below(3) > 0 { return draw_timed_request(edit rng, model) }

  party = one_of(edit rng, if rng.below(3) == 0 { model.parties } else { placed })
  host = if rng.below(20) == 0 { one_of(edit rng, hosts) } else { party.host }
  :resize(host, party.id, 1 + rng.below(4))
}

// One of a few names, some of which are nearly alike, with drawn capitals and white space.
fn draw_name(edit rng: random.Rng) -> Text {
  names: List<Text> = ["edfu", "édfu", "Édfu", "komombo", "komumbu", "kom-ombo", "إدفو"]
  spaces: List<Text> = [" ", "  ", "\t", "\r\n", "\u{a0}", "\u{202f}", "\u{3000}"]
  var name = ""
  for char in one_of(edit rng, names).char_list() {
    if rng.below(6) == 0 { name += one_of(edit rng, spaces) }
    name += if rng.below(3) == 0 { "{char}".upper_ascii() } else { "{char}" }
  }

  if rng.below(3) == 0 { name + one_of(edit rng, spaces) } else { name }
}

// Most are among the newest, so that requests often name the same one.
fn draw_landing_id(edit rng: random.Rng, model: Model) -> Int {
  if model.landings.is_empty() or rng.below(5) == 0 {
    return 1 + rng.below(model.last_landing_id + 1)
  }

  one_of(edit rng, model.landings.last_items(3)).id
}

// Laila is the last of the first accounts, and sends nothing. The others have to keep their tokens.
fn draw_account_request(edit rng: random.Rng, model: Model) -> Request {
  callers: List<Text> = ["admin", "admin", "samir", "samir", "samir", "hoda", "karim"]
  roles: List<Text> = ["host", "captain", "staff", "staff"]
  by = one_of(edit rng, callers)
  if rng.below(2) == 0 { return :add_account(by, one_of(edit rng, roles)) }
  (laila, newest) = (first_accounts.size, model.accounts.size)
  :issue_token(by, one_of(edit rng, [1, laila, laila, newest, newest, newest + 1]))
}

// Staff's requests, and those that make and end a landing's uses.
pub fn draw_office_request(edit rng: random.Rng, model: Model) -> Request {
  id = draw_landing_id(edit rng, model)
  match rng.below(13) {
    0 => :offer(Departure { ..draw_departure(edit rng, model), landing_id: id })
    1 => {
      landing_ids = Set.of([id, draw_landing_id(edit rng, model)]).keys().sorted()
      :enter(Party { ..draw_party(edit rng, model), landing_ids })
    }
    2 if model.departures.last() is some(departure) => :cancel(departure.captain, departure.id)
    3 if model.parties.last() is some(party) => :withdraw(party.host, party.id)
    4..=6 => :remove_landing(id)
    7..=9 => draw_account_request(edit rng, model)
    else => :add_landing(draw_name(edit rng))
  }
}

// ## What the draws reach

test "the office's drawn requests get every answer" {
  var rng = random.new(0), model = Model {}, seen = Set<Text>()
  for _ in 0..200 { seen.add(model.answer(draw_office_request(edit rng, model))) }
  expect seen.keys().sorted()
    == ["done", "forbidden", "in_use", "is_admin", "name_taken", "not_found", "unknown_landing"]
}

test "drawn requests get every answer, and reach every status" {
  var seen = Set<Text>()
  for seed in 0..20 {
    var rng = random.new(u64(seed)), model = Model {}
    for step in 1..=60 {
      if step % 20 == 0 {
        model.begin_next_day()
        model.close_departures()
      }

      seen.add(model.answer(draw_request(edit rng, model)))
      for departure in model.departures {
        seen.add(model.status_of(departure))
        for place in departure.places {
          if place.agreed is some(fare) and fare < place.fare { seen.add("asked for more") }
        }
      }
    }
  }

  expect seen.keys().sorted() == [
    "asked for more", "boat_taken", "booked", "confirming", "done", "fare_changed", "has_confirmed",
    "has_left", "lapsed", "no_place", "not_found", "open", "sailed",
  ]
}

test "drawn requests with a time to answer pause parties on several boats at once" {
  var answers = Set<Text>(), times_on_several = 0
  for seed in 0..20 {
    var rng = random.new(u64(seed)), model = Model {}
    for step in 1..=40 {
      if step % 4 == 0 {
        before = copy model
        model.pass_an_hour()
        boats = model.parties
          .filter(party => party.is_paused)
          .filter_map(party => before.departure_of(party.id)?.id)
        if Set.of(boats).size > 1 { times_on_several += 1 }
      }

      answers.add(model.answer(draw_timed_request(edit rng, model)))
    }
  }

  expect answers.has("paused") and answers.has("not_paused")
  expect times_on_several >= 10
}

test "drawn resizes get every answer, and change parties with and without places" {
  var seen = Set<Text>()
  for seed in 0..20 {
    var rng = random.new(u64(seed)), model = Model {}
    for step in 1..=60 {
      if step % 20 == 0 {
        model.begin_next_day()
        model.close_departures()
      }

      (before, request) = (copy model, draw_resizing_request(edit rng, model))
      answer = model.answer(request)
      :resize(_, id, _) = request else continue
      seen.add(answer)
      if model == before { continue }

      party = before.parties.first_where(each => each.id == id) else panic("it was resized")
      seen.add(
        before.departure_of(id)?.place_of(id)?.status() else before.status_without_place(party)
      )
      if before.departure_of(id) is some(was) and model.departure_of(id) is some(now) {
        if now.places.size > was.places.size { seen.add("joined") }
      }
    }
  }

  expect seen.keys().sorted() == [
    "asked", "booked", "confirmed", "done", "has_left", "joined", "no_room", "not_found", "paused",
    "too_few", "waiting",
  ]
}
