// Who is calling, and which rows they may reach. A statement takes each table from one of these
// functions, which adds the owner's condition, so a handler can't forget it.

import error
import json { Json }
import keys
import sql { Row }
import server/auth
import server/http { SignedIn, Staff }
import server/row_ids { Id }
import server/tables
import server/verbs { NoDatabase }

// ## Callers

// In order of rank, since the library knows a role by its number.
pub type Role = host | captain | staff
pub Role is Json
pub Role is Row

// The first migration adds this account, which is staff.
const admin_id: Str = "1"

data TokenOwner is Row { id: Int, role: Role }

// The admin's token is a setting. Every other is stored, as its hash.
pub fn sign_in(request: http.SignInRequest, admin_token: keys.Key) -> auth.SignIn<Text> {
  proof = auth.verify_key("ADMIN_TOKEN", request.bearer(), admin_token) catch e {
    return auth.key_unavailable(e)
  }

  if proof is not none {
    return auth.by_proof_lookup(proof, _ => :found(copy admin_id, Int(Role.staff)))
  }

  auth.by_hash(request.bearer(), hash => {
    owner = Accounts.whole().find_by_token<TokenOwner>("token_hash", hash) else return :unknown
    :found("{owner.id}", Int(owner.role))
  })
}

pub check Captain { pub readonly id: Int }

pub Captain is verbs.Caller<Text> {
  checks = ["captain"]
  fn admit(take by: SignedIn<Text>, _: (), edit _tx: NoDatabase) -> Captain {
    Captain { id: id_in_role(by, :captain) }
  }
}

pub check Host { pub readonly id: Int }

pub Host is verbs.Caller<Text> {
  checks = ["host"]
  fn admit(take by: SignedIn<Text>, _: (), edit _tx: NoDatabase) -> Host {
    Host { id: id_in_role(by, :host) }
  }
}

fn id_in_role(caller: SignedIn<Text>, role: Role) -> Int {
  if caller.role != Int(role) { fail error.forbidden() }
  caller.id.to_int() else panic("sign_in gives an account's id")
}

// ## Tables

pub type Accounts {}

Accounts is tables.OfMember {
  name = "account"
  member_column = "id"
}

pub fn accounts_for_staff(staff: Staff<Text>) -> sql.Writable<Accounts, sql.Everyone> {
  Accounts.whole().for_staff(staff)
}

pub type Landings {}
pub data Landing is Json, Row { id: Id<Landings>, name: Text }

Landings is tables.Unowned {
  name = "landing"
  Public = Landing
}

pub Landings is row_ids.Table {
  Key = Int
  fn column() -> row_ids.Column { Landings.whole().ids_in("id") }
}

pub fn landings() -> sql.Rows<Landing> { Landings.readable() }

pub fn landings_for_staff(staff: Staff<Text>) -> sql.Writable<Landings, sql.Everyone> {
  Landings.whole().for_staff(staff)
}

pub type Departures {}

Departures is tables.Shared {
  name = "departure"
  fixed = ["captain_id", "seats", "price"]
}

pub Departures is row_ids.Table {
  Key = Int
  fn column() -> row_ids.Column { Departures.whole().ids_in("id") }
}

pub fn own_departures(captain: Captain) -> sql.Writable<Departures, sql.Everyone> {
  Departures.rows().restrict_to("captain_id = {captain.id}")
}

pub type Parties {}

Parties is tables.Shared {
  name = "party"
  fixed = ["host_id", "people", "max_per_person"]
}

pub Parties is row_ids.Table {
  Key = Int
  fn column() -> row_ids.Column { Parties.whole().ids_in("id") }
}

pub fn own_parties(host: Host) -> sql.Writable<Parties, sql.Everyone> {
  Parties.rows().restrict_to("host_id = {host.id}")
}
