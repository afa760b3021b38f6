// Who is calling, and which rows they may reach. A statement takes each table from one of these
// functions, which adds the owner's condition, so a handler can't forget it.

import error
import json { Json }
import keys
import sql { Row }
import time { Date, TimeOfDay }
import server/auth
import server/db { Tx }
import server/http { SignedIn, Staff }
import server/row_ids { Id }
import server/tables
import server/verbs { NoDatabase }
import ./calendar
import ./fares { Pounds }
import ./groups { PlaceStatus }

// ## Callers

// In order of rank, since the library knows a role by its number.
pub type Role = host | captain | staff
pub Role is Json
pub Role is Row

// The first migration adds this account, which is staff.
pub const admin_id = 1

data TokenOwner is Row { id: Int, role: Role }

// The admin's token is a setting. Every other is stored, as its hash.
pub fn sign_in(request: http.SignInRequest, admin_token: keys.Key) -> auth.SignIn<Text> {
  proof = auth.verify_key("ADMIN_TOKEN", request.bearer(), admin_token) catch e {
    return auth.key_unavailable(e)
  }

  if proof is not none {
    return auth.by_proof_lookup(proof, _ => :found("{admin_id}", Int(Role.staff)))
  }

  auth.by_hash(request.bearer(), hash => {
    owner = Accounts.whole().find_by_token<TokenOwner>("token_hash", hash) else return :unknown
    :found("{owner.id}", Int(owner.role))
  })
}

pub check Captain { pub readonly id: Int }

pub Captain is verbs.Caller<Text> {
  checks = ["captain"]
  fn admit(take by: SignedIn<Text>, _: (), edit _tx: NoDatabase) -> Captain {
    Captain { id: id_in_role(by, :captain) }
  }
}

pub check Host { pub readonly id: Int }

pub Host is verbs.Caller<Text> {
  checks = ["host"]
  fn admit(take by: SignedIn<Text>, _: (), edit _tx: NoDatabase) -> Host {
    Host { id: id_in_role(by, :host) }
  }
}

fn id_in_role(caller: SignedIn<Text>, role: Role) -> Int {
  if caller.role != Int(role) { fail error.forbidden() }
  caller.id.to_int() else panic("sign_in gives an account's id")
}

// ## Tables

pub type Accounts {}

Accounts is tables.Shared { name = "account" }

// An account as staff see it, which is without its token's hash.
pub data Account is Json, Row { id: Int, name: Text, role: Role }

pub fn accounts_for_staff(staff: Staff<Text>) -> sql.Rows<Account> {
  "select id, name, role from {Accounts.whole().for_staff(staff)}"
}

// The only way to add or change an account. Those of staff are the admin's alone, or someone who
// had been locked out could have left himself a way back in.
pub fn accounts_to_change(staff: Staff<Text>, role: Role) -> sql.Writable<Accounts, sql.Everyone> {
  if role is :staff and staff.id != "{admin_id}" { fail error.forbidden() }
  Accounts.whole().for_staff(staff).restrict_to("role = {role}")
}

pub type Landings {}
pub data Landing is Json, Row { id: Id<Landings>, name: Text }

Landings is tables.Unowned {
  name = "landing"
  Public = Landing
}

pub Landings is row_ids.Table {
  Key = Int
  fn column() -> row_ids.Column { Landings.whole().ids_in("id") }
}

pub fn landings() -> sql.Rows<Landing> { Landings.readable() }

pub fn landings_for_staff(staff: Staff<Text>) -> sql.Writable<Landings, sql.Everyone> {
  Landings.whole().for_staff(staff)
}

// Anyone's departure or party names the landing, past ones included.
pub fn is_landing_in_use() -> sql.Where<Landings> {
  """
    exists (select 1 from {Departures.rows()} where departure.landing_id = landing.id)
      or exists (select 1 from {Parties.rows()} where landing.id = any(party.landing_ids))
    """
}

pub type Departures {}

Departures is tables.Shared {
  name = "departure"
  fixed = ["captain_id", "seats", "price", "answer_minutes"]
}

pub Departures is row_ids.Table {
  Key = Int
  fn column() -> row_ids.Column { Departures.whole().ids_in("id") }
}

pub fn own_departures(captain: Captain) -> sql.Writable<Departures, sql.Everyone> {
  Departures.rows().restrict_to("captain_id = {captain.id}")
}

// Another of the captain's departures has a group, on one of the same days. Those in `emptied` have
// lost their groups, though that has yet to be saved.
pub fn is_boat_taken(emptied: [Int] = []) -> sql.Where<Departures> {
  """
    exists (
      select 1 from {Departures.rows()} other
      where other.captain_id = departure.captain_id and other.id <> departure.id
        and other.status in ('confirming', 'booked') and other.id <> all({emptied})
        and other.day <= departure.day + departure.nights
        and other.day + other.nights >= departure.day)
    """
}

pub type Parties {}

Parties is tables.Shared {
  name = "party"
  fixed = ["id", "host_id", "name", "free_days", "landing_ids", "max_per_person"]
}

pub Parties is row_ids.Table {
  Key = Int
  fn column() -> row_ids.Column { Parties.whole().ids_in("id") }
}

pub fn own_parties(host: Host) -> sql.Writable<Parties, sql.Everyone> {
  Parties.rows().restrict_to("host_id = {host.id}")
}

pub type Places {}
Places is tables.Shared { name = "place" }

pub type Declines {}
Declines is tables.Shared { name = "decline" }

// ## What a host and a captain see of each other
// A place as its party's host sees it.
pub data Berth is Row {
  party_id: Int,
  departure_id: Id<Departures>,
  captain: Text,
  landing_id: Int,
  day: Date,
  time: TimeOfDay,
  nights: Int,
  status: PlaceStatus,
  fare: Pounds,
  confirmed_fare: Pounds?,
  answer_by: Text?,
}

pub Berth is Json { writes_null = true }

pub fn own_berths(host: Host) -> sql.Rows<Berth> {
  """
    select party_id, departure_id, account.name as captain, landing_id, day, time, nights,
      place.status, fare, confirmed_fare, {calendar.shown_answer_by} as answer_by
    from {own_parties(host)}
      join {Places.rows()} on party_id = party.id
      join {Departures.rows()} on departure.id = departure_id
      join {Accounts.rows()} on account.id = captain_id
    """
}

// A place as its captain sees it, which is without the party's limit.
pub data Passengers is Row {
  id: Id<Parties>,
  departure_id: Int,
  name: Text,
  host: Text,
  people: Int,
  status: PlaceStatus,
  fare: Pounds,
  confirmed_fare: Pounds?,
  answer_by: Text?,
}

pub Passengers is Json { writes_null = true }

pub fn own_passengers(captain: Captain) -> sql.Rows<Passengers> {
  """
    select party.id, departure_id, party.name, account.name as host, people,
      place.status, fare, confirmed_fare, {calendar.shown_answer_by} as answer_by
    from {own_departures(captain)}
      join {Places.rows()} on departure_id = departure.id
      join {Parties.rows()} on party.id = party_id
      join {Accounts.rows()} on account.id = host_id
    """
}

// ## Everyone's rows, for the matching
// package.stet lets only trips.stet have these tables.

pub fn all_departures() -> sql.Rows<Departures> { Departures.rows().read_only() }
pub fn all_parties() -> sql.Rows<Parties> { Parties.rows().read_only() }
pub fn all_places() -> sql.Rows<Places> { Places.rows().read_only() }
pub fn all_declines() -> sql.Rows<Declines> { Declines.rows().read_only() }

// Almost any two changes could want the same party, so they take turns, across all copies of the
// server. A change takes its turn before it reads parties, departures or the clock, and has it
// until it ends. All of its deadlines go by `began_at`, so parties that are asked together share
// one.
pub check Turn { pub readonly began_at: Moment }

pub fn take_turn(edit tx: Tx) -> Turn {
  tx.execute("select pg_advisory_xact_lock(hashtext(current_schema() || ' matching'))")
  Turn { began_at: calendar.read_clock(edit tx) }
}

pub fn Turn.departures(self) -> sql.Writable<Departures, sql.Everyone> { Departures.rows() }
pub fn Turn.places(self) -> sql.Writable<Places, sql.Everyone> { Places.rows() }
pub fn Turn.parties(self) -> sql.Writable<Parties, sql.Everyone> { Parties.rows() }
pub fn Turn.declines(self) -> sql.Writable<Declines, sql.Everyone> { Declines.rows() }
