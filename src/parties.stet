// The host's routes: she enters parties of her guests, and answers for them.
import error
import json { Json }
import sql { Row }
import time { Date }
import server/db { Page, Tx }
import server/http { Created }
import server/row
import server/row_ids { Id }
import server/verbs { Verbs }
import ./access { Host, Parties }
import ./calendar
import ./fares { Headcount, Price }
import ./inputs { Name, Paging }
import ./landings

pub fn add_routes(edit router: http.Router<Text>) {
  router.change("POST /parties", add_party)
  router.query("GET /parties", list_parties)
  router.query("GET /parties/:id", show_party)
}

// For each host, of those that have a free day still to come.
const max_current = 500

type FreeDays = List<Date> where 1 <= it.size <= 100
type LandingIds = List<Int> where 1 <= it.size <= 100

data NewParty is Json {
  name: Name,
  people: Headcount,
  free_days: FreeDays,
  landing_ids: LandingIds,
  max_per_person: Price,
}

data PartyView is Json, Row {
  id: Id<Parties>,
  name: Text,
  people: Int,
  free_days: List<Date>,
  landing_ids: List<Int>,
  max_per_person: Price,
}

fn add_party(host: Host, edit tx: Tx, new: NewParty) -> Created<PartyView> {
  free_days = Set.of(new.free_days).keys().sorted()
  landing_ids = Set.of(new.landing_ids).keys().sorted()
  calendar.check_days(edit tx, free_days)
  landings.check_listed(edit tx, landing_ids)

  own = access.own_parties(host)
  current = tx.one<Int>("select count(*) from {own} where last_free_day >= {calendar.today}")
  if row.required(current) >= max_current {
    fail error.conflict("You have too many current parties.", code: "quota")
  }

  id = row.required(tx.execute_one<Int>("""
    insert into {own} (host_id, name, people, free_days, landing_ids, max_per_person)
    values ({host.id}, {new.name}, {new.people}, {free_days}::date[], {landing_ids}::bigint[],
      {new.max_per_person})
    returning id
    """))
  Created(show_party(host, edit tx, id))
}

fn list_parties(host: Host, edit tx: Tx, paging: Paging) -> Page<PartyView> {
  tx.page<PartyView>(access.own_parties(host), "id", paging.page())
}

fn show_party(host: Host, edit tx: Tx, id: Int) -> PartyView {
  error.found(tx.find<PartyView>(access.own_parties(host), id))
}
