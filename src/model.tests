// The whole service as README.md and NOTES.md describe it, on plain lists. It shares no code with
// the program. After each change it looks at every departure, and tries every set of parties.
//
// Money is in piastres, days are those of March 2027, and callers go by their names. A time is in
// minutes, from the midnight that begins day 0.

pub data Party {
  host: Text,
  people: Int,
  days: List<Int>,
  landing_ids: List<Int>,
  limit: Int,
  id: Int = 0,
  declined_ids: List<Int> = [],
  is_paused: Bool = false,
}

pub data Place {
  party: Party,
  fare: Int,
  agreed: Int? = none,
  is_booked: Bool = false,
  answer_by: Int? = none,
}

// It leaves at 09:00, which has always passed on the model's `today`.
pub data Departure {
  captain: Text,
  landing_id: Int,
  day: Int,
  nights: Int,
  seats: Int,
  price: Int,
  answer_minutes: Int? = none,
  id: Int = 0,
  places: List<Place> = [],
}

pub data Landing { id: Int, name: Text }

// Its id is its place in the list, from 1.
pub data Account { name: Text, role: Text }

pub const first_accounts: List<Account> = [
  Account { name: "admin", role: "staff" },
  Account { name: "hoda", role: "host" },
  Account { name: "mona", role: "host" },
  Account { name: "karim", role: "captain" },
  Account { name: "sayed", role: "captain" },
  Account { name: "samir", role: "staff" },
  Account { name: "laila", role: "staff" },
]

pub const hosts: List<Text> = ["hoda", "mona"]
pub const captains: List<Text> = ["karim", "sayed"]

pub const first_hour = 11

pub data Model {
  today: Int = 1,
  hour: Int = first_hour,
  accounts: List<Account> = first_accounts,
  landings: List<Landing> = [Landing { id: 1, name: "Kom Ombo" }, Landing { id: 2, name: "Edfu" }],
  parties: List<Party> = [],
  departures: List<Departure> = [],
  last_landing_id: Int = 2,
  last_party_id: Int = 0,
  last_departure_id: Int = 0,
}

pub type Request =
  | offer(Departure)
  | enter(Party)
  | confirm(host: Text, party_id: Int, departure_id: Int, fare: Int)
  | decline(host: Text, party_id: Int, departure_id: Int)
  | resume(host: Text, party_id: Int)
  | resize(host: Text, party_id: Int, people: Int)
  | withdraw(host: Text, party_id: Int)
  | give_up(captain: Text, party_id: Int, departure_id: Int)
  | cancel(captain: Text, departure_id: Int)
  | add_landing(name: Text)
  | remove_landing(id: Int)
  | add_account(by: Text, role: Text)
  | issue_token(by: Text, id: Int)

// ## Landings

// Two names are the same landing if these match.
pub fn letters_of(name: Str) -> List<Char> {
  name.char_list().filter(char => not char.is_space()).map(char => char.lower_ascii())
}

fn Model.is_listed(self, landing_id: Int) -> Bool { @landings.any(each => each.id == landing_id) }

fn Model.is_in_use(self, landing_id: Int) -> Bool {
  @departures.any(departure => departure.landing_id == landing_id)
    or @parties.any(party => party.landing_ids.has(landing_id))
}

// ## Groups

// Those that have the first party come first, and so on for the rest.
fn boatloads(queue: [Party], seats: Int) -> List<List<Party>> {
  first = queue.first() else return [[]]
  without = boatloads(queue[1..], seats)
  if first.people > seats { return without }
  boatloads(queue[1..], seats - first.people).map(rest => [first] + rest) + without
}

pub fn Departure.works_for(self, parties: [Party], newcomers: Int = 0) -> Bool {
  aboard = parties.sum(party => party.people) + newcomers
  not parties.is_empty()
    and aboard <= @seats
    and parties.all(party => party.limit * aboard >= @price)
}

fn Departure.fares_for(self, parties: [Party]) -> List<Int> {
  aboard = parties.sum(party => party.people)
  var fares = parties.map(party => @price * party.people / aboard)
  for at, party in reverse parties {
    if fares.sum() < @price and @price * party.people % aboard != 0 { fares[at] += 1 }
  }

  fares
}

// A departure that can keep none of its parties is left empty, to take its turn with the others.
fn Departure.regroup(edit self, waiting: [Party], leavers: [Int]) {
  staying = @places.map(place => place.party).filter(party => not leavers.has(party.id))
  groups = boatloads(staying + waiting, @seats)
    .filter(load => @works_for(load))
    .filter(load => @places.is_empty() or load.any(party => staying.has(party)))
  group = groups.first() else []
  @seat(group, is_undone: @places.any(place => place.is_booked and leavers.has(place.party.id)))
}

fn Departure.resize(edit self, resized: Party, waiting: [Party]) {
  aboard = @places.map(place => if place.party.id == resized.id { resized } else { place.party })
  was_booked = @has_booked(resized.id)
  var answered = @places.size
  while answered > 0 and @places[answered - 1].agreed is none { answered -= 1 }

  if @led_by(aboard[..answered], aboard[answered..] + waiting) is some(group) {
    var after = copy self
    after.seat(group, is_undone: was_booked)
    if was_booked or after.has_booked(resized.id) {
      self = after
      return
    }
  }

  refuse_unless(aboard.sum(party => party.people) <= @seats, "no_room")
  @seat(@led_by(aboard, waiting) else fail Refusal { answer: "too_few" }, is_undone: was_booked)
}

// Returns the first group that has all of the leaders.
fn Departure.led_by(self, leaders: [Party], queue: [Party]) -> List<Party>? {
  spare = @seats - leaders.sum(party => party.people)
  boatloads(queue, spare).map(load => leaders + load).filter(load => @works_for(load)).first()
}

fn Departure.has_booked(self, party_id: Int) -> Bool { @place_of(party_id)?.is_booked else false }

fn Departure.seat(edit self, group: [Party], is_undone: Bool) {
  fares = @fares_for(group)
  var places = List<Place>()
  for at, party in group {
    was = @place_of(party.id) else Place { party, fare: 0 }
    places.push(Place { ..was, party, fare: fares[at], is_booked: was.is_booked and not is_undone })
  }

  @places = places
  @book_if_agreed()
}

// A trip that's booked takes its newcomers all at once. Any other books as many as it can.
fn Departure.book_if_agreed(edit self) {
  fewest = if @places.any(place => place.is_booked) { @places.size } else { 1 }
  for count in reverse fewest..=@places.size {
    parties = @places[..count].map(place => place.party)
    if not @works_for(parties) { continue }

    fares = @fares_for(parties)
    booked = List.filled_by(count, at => Place { ..@places[at], fare: fares[at] })
    if not booked.all(place => place.has_agreed()) { continue }

    for at, fare in fares {
      @places[at].agreed = fare
      @places[at].is_booked = true
    }

    return
  }
}

pub fn Departure.place_of(self, party_id: Int) -> Place? {
  @places.filter(place => place.party.id == party_id).first()
}

fn Place.has_agreed(self) -> Bool { @agreed is some(most) and @fare <= most }

pub fn Place.status(self) -> Text {
  if @is_booked { "booked" } else if @has_agreed() { "confirmed" } else { "asked" }
}

// ## Matching

fn Departure.days(self) -> List<Int> { List.filled_by(@nights + 1, night => @day + night) }

pub fn Model.departure_of(self, party_id: Int) -> Departure? {
  @departures.filter(departure => departure.place_of(party_id) is not none).first()
}

pub fn Departure.suits(self, party: Party) -> Bool {
  party.landing_ids.has(@landing_id)
    and @days().all(day => party.days.has(day))
    and not party.declined_ids.has(@id)
}

fn Model.waiting_for(self, departure: Departure) -> List<Party> {
  @parties.filter(party => {
    @departure_of(party.id) is none and not party.is_paused and departure.suits(party)
  })
}

fn Model.is_boat_taken(self, departure: Departure) -> Bool {
  @departures.any(other => {
    other.id != departure.id
      and other.captain == departure.captain
      and not other.places.is_empty()
      and other.days().any(day => departure.days().has(day))
  })
}

fn Model.regroup(edit self, departure_id: Int, leavers: [Int] = []) {
  at = @position_of(departure_id)
  waiting = @waiting_for(@departures[at])
  @departures[at].regroup(waiting, leavers)
}

fn Model.position_of(self, departure_id: Int) -> Int {
  @departures.find_where(departure => departure.id == departure_id) else panic("it's listed")
}

fn Model.in_turn(self) -> List<Departure> {
  @departures.sorted_by(each => (each.day, each.places.is_empty(), each.price, each.id))
}

fn Model.match_everyone(edit self) {
  for departure in @in_turn() {
    if departure.day > @today and not @is_boat_taken(departure) { @regroup(departure.id) }
  }
}

// Returns the fewest newcomers that would make a group, and the most people who'd go with them.
pub fn Model.shortfall(self, departure: Departure) -> (Int, Int)? {
  if departure.day <= @today or @status_of(departure) != "open" { return none }
  loads = boatloads(@waiting_for(departure), departure.seats)
  for newcomers in 1..=departure.seats {
    willing = loads.filter(load => departure.works_for(load, newcomers))
    if willing.map(load => load.sum(party => party.people)).max() is some(ready) {
      return (newcomers, ready)
    }
  }

  none
}

pub fn Model.status_of(self, departure: Departure) -> Text {
  is_booked = departure.places.any(place => place.is_booked)
  if departure.day <= @today {
    return if is_booked { "sailed" } else { "lapsed" }
  }

  if is_booked { return "booked" }
  if not departure.places.is_empty() { return "confirming" }
  if @is_boat_taken(departure) { "boat_taken" } else { "open" }
}

// ## The time to answer

fn Model.now(self) -> Int { (@today * 24 + @hour) * 60 }

// Compares each place with what its party was shown before.
fn Model.set_deadlines(edit self, before: Model) {
  now = @now()
  for edit departure in @departures {
    leaves_at = (departure.day * 24 + 9) * 60
    afresh = min(departure.answer_minutes.map(minutes => now + minutes) else leaves_at, leaves_at)
    for edit place in departure.places {
      was = before.departure_of(place.party.id)?.place_of(place.party.id)
      if place.status() != "asked" {
        place.answer_by = none
      } else if place.answer_by is none or (was is some(shown) and place.fare > shown.fare) {
        place.answer_by = afresh
      }
    }
  }
}

// The server does this before any change, and otherwise within a minute.
fn Model.pause_overdue(edit self) {
  (before, now) = (copy self, @now())
  upcoming = before.in_turn().filter(departure => departure.day > before.today)
  overdue = upcoming
    .flat_map(departure => departure.places)
    .filter(place => place.answer_by is some(deadline) and deadline <= now)
    .map(place => place.party.id)
  for edit party in @parties {
    if overdue.has(party.id) { party.is_paused = true }
  }

  for departure in upcoming {
    if departure.places.any(place => overdue.has(place.party.id)) {
      @regroup(departure.id, leavers: overdue)
    }
  }

  @end_change(before)
}

pub fn Model.pass_an_hour(edit self) {
  @hour += 1
  @pause_overdue()
}

pub fn Model.begin_next_day(edit self) {
  @today += 1
  @hour = first_hour
  @pause_overdue()
}

pub fn Model.status_without_place(self, party: Party) -> Text {
  if party.days.all(day => day < @today) { return "expired" }
  if party.is_paused { "paused" } else { "waiting" }
}

// ## Changes

data Refusal { answer: Text }

// Returns "done", "forbidden", "not_found" or the code of the refusal.
pub fn Model.answer(edit self, request: Request) -> Text {
  before = copy self
  _ = @carry_out(request) catch refusal { return refusal.answer }
  @end_change(before)
  "done"
}

// However it got there, a party that's on the departure where it began keeps its confirmation.
fn Model.end_change(edit self, before: Model) {
  @match_everyone()
  for edit departure in @departures {
    was = before.departures.first_where(each => each.id == departure.id) else continue
    for edit place in departure.places {
      if place.agreed is none { place.agreed = was.place_of(place.party.id)?.agreed }
    }

    departure.book_if_agreed()
  }

  @set_deadlines(before)
}

// The server does this within a minute of the time that they leave.
pub fn Model.close_departures(edit self) {
  before = copy self
  for edit departure in @departures {
    if departure.day > @today { continue }
    departure.places.retain(place => place.is_booked)
    for edit place in departure.places { place.fare = place.agreed else panic("it's booked") }
  }

  @end_change(before)
}

fn Model.carry_out(edit self, request: Request) {
  match request {
    :offer(departure) => {
      refuse_unless(departure.day > @today, "bad_day")
      refuse_unless(@is_listed(departure.landing_id), "unknown_landing")
      @last_departure_id += 1
      @departures.push(Departure { ..departure, id: @last_departure_id })
    }
    :enter(party) => {
      refuse_unless(party.days.all(day => day >= @today), "bad_day")
      refuse_unless(party.landing_ids.all(id => @is_listed(id)), "unknown_landing")
      @last_party_id += 1
      @parties.push(Party { ..party, id: @last_party_id })
    }
    :confirm(host, party_id, departure_id, fare) => {
      refuse_unless(not @party_of(host, party_id).is_paused, "paused")
      refuse_unless(@upcoming_place(party_id, departure_id).fare == fare, "fare_changed")
      edit departure = @departures[@position_of(departure_id)]
      for edit place in departure.places {
        if place.party.id == party_id and not place.is_booked { place.agreed = fare }
      }

      departure.book_if_agreed()
    }
    :decline(host, party_id, departure_id) => {
      refuse_unless(not @party_of(host, party_id).is_paused, "paused")
      _ = @upcoming_place(party_id, departure_id)
      @decline(party_id, departure_id)
    }
    :resume(host, party_id) => {
      refuse_unless(@status_without_place(@party_of(host, party_id)) == "paused", "not_paused")
      for edit party in @parties {
        if party.id == party_id { party.is_paused = false }
      }
    }
    :resize(host, party_id, people) => {
      was = @party_of(host, party_id)
      if @departure_of(party_id) is some(departure) {
        refuse_unless(departure.day > @today, "has_left")
        if people == was.people { return }
        waiting = @waiting_for(departure)
        @departures[@position_of(departure.id)].resize(Party { ..was, people }, waiting)
      }

      for edit party in @parties {
        if party.id == party_id { party.people = people }
      }
    }
    :withdraw(host, party_id) => {
      _ = @party_of(host, party_id)
      if @departure_of(party_id) is some(departure) {
        refuse_unless(departure.day > @today, "has_left")
        @regroup(departure.id, leavers: [party_id])
      }

      @parties.retain(party => party.id != party_id)
    }
    :give_up(captain, party_id, departure_id) => {
      @check_captain(captain, departure_id)
      refuse_unless(@upcoming_place(party_id, departure_id).status() == "asked", "has_confirmed")
      @decline(party_id, departure_id)
    }
    :cancel(captain, departure_id) => {
      @check_captain(captain, departure_id)
      refuse_unless(@departures[@position_of(departure_id)].day > @today, "has_left")
      @departures.retain(departure => departure.id != departure_id)
    }
    :add_landing(name) => {
      @last_landing_id += 1  // Even a name that's refused uses up an id.
      refuse_unless(@landings.all(each => letters_of(each.name) != letters_of(name)), "name_taken")
      @landings.push(Landing { id: @last_landing_id, name })
    }
    :remove_landing(id) => {
      refuse_unless(@is_listed(id), "not_found")
      refuse_unless(not @is_in_use(id), "in_use")
      @landings.retain(landing => landing.id != id)
    }
    :add_account(by, role) => {
      @check_staff(by)
      refuse_unless(role != "staff" or by == "admin", "forbidden")
      @accounts.push(Account { name: "new", role })
    }
    :issue_token(by, id) => {
      @check_staff(by)
      refuse_unless(id != 1, "is_admin")
      account = @accounts.get(id - 1) else fail Refusal { answer: "not_found" }
      refuse_unless(account.role != "staff" or by == "admin", "forbidden")
    }
  }
}

fn Model.decline(edit self, party_id: Int, departure_id: Int) {
  for edit party in @parties {
    if party.id == party_id { party.declined_ids.push(departure_id) }
  }

  @regroup(departure_id, leavers: [party_id])
}

fn Model.upcoming_place(self, party_id: Int, departure_id: Int) -> Place {
  upcoming = @departures.first_where(each => each.id == departure_id and each.day > @today)
  upcoming?.place_of(party_id) else fail Refusal { answer: "no_place" }
}

fn Model.check_staff(self, name: Str) {
  refuse_unless(@accounts.any(each => each.name == name and each.role == "staff"), "forbidden")
}

fn Model.party_of(self, host: Str, party_id: Int) -> Party {
  @parties.first_where(party => party.id == party_id and party.host == host)
    else fail Refusal { answer: "not_found" }
}

fn Model.check_captain(self, captain: Str, id: Int) {
  refuse_unless(@departures.any(each => each.id == id and each.captain == captain), "not_found")
}

fn refuse_unless(is_allowed: Bool, answer: Str) {
  if not is_allowed { fail Refusal { answer } }
}

// ## An example, which checks the model itself

fn couple(limit: Int) -> Request {
  :enter(Party { host: "hoda", people: 2, days: [5], landing_ids: [1], limit })
}

test "the model books a trip, and asks again after a withdrawal" {
  var model = Model {}
  boat = Departure { captain: "karim", landing_id: 1, day: 5, nights: 0, seats: 8, price: 2400 }
  for request in [Request.offer(boat), couple(600), couple(400)] { _ = model.answer(request) }
  expect model.shortfall(model.departures[0]) == (2, 4)

  _ = model.answer(couple(600))
  expect model.answer(:confirm("mona", 1, 1, 800)) == "not_found"
  expect model.answer(:confirm("hoda", 1, 1, 801)) == "fare_changed"
  for id in 1..=3 { expect model.answer(:confirm("hoda", id, 1, 800)) == "done" }
  expect model.status_of(model.departures[0]) == "booked"

  _ = model.answer(:withdraw("hoda", 2))
  expect model.departures[0].places.map(place => (place.status(), place.fare, place.agreed))
    == [("asked", 1200, 800), ("asked", 1200, 800)]
}
