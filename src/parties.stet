// The host's routes: she enters parties of her guests, and answers for them.
import error
import format { Flat }
import json { Json }
import sql { Row }
import time { Date }
import server/db { Page, Tx }
import server/http { Created }
import server/row
import server/row_ids { Id }
import server/verbs { Verbs }
import ./access { Berth, Host, Parties }
import ./calendar
import ./dispatch
import ./fares { Headcount, Pounds, Price }
import ./inputs { Name, Paging }
import ./landings
import ./trips

pub fn add_routes(edit router: http.Router<Text>) {
  router.change("POST /parties", add_party)
  router.query("GET /parties", list_parties)
  router.query("GET /parties/:id", show_party)
  router.change("POST /parties/:id/confirm", confirm_fare)
  router.change("POST /parties/:id/decline", decline)
  router.change("POST /parties/:id/resume", resume)
  router.change("POST /parties/:id/resize", resize)
  router.change("DELETE /parties/:id", withdraw)
}

// For each host, of those that have a free day still to come.
const max_current = 500

type FreeDays = List<Date> where 1 <= it.size <= 100
type LandingIds = List<Int> where 1 <= it.size <= 100

data NewParty is Json {
  name: Name,
  people: Headcount,
  free_days: FreeDays,
  landing_ids: LandingIds,
  max_per_person: Price,
}

// A party that has no place is waiting or paused, until its last free day has passed.
type Status = waiting | paused | expired | asked | confirmed | booked
Status is Json, Row

data Entry is Json, Row {
  id: Id<Parties>,
  name: Text,
  people: Int,
  free_days: List<Date>,
  landing_ids: List<Int>,
  max_per_person: Price,
  status: Status,
}

data PartyView { party: Flat<Entry>, place: Berth? }
PartyView is Json { writes_null = true }

fn add_party(host: Host, edit tx: Tx, new: NewParty) -> Created<PartyView> {
  free_days = Set.of(new.free_days).keys().sorted()
  landing_ids = Set.of(new.landing_ids).keys().sorted()
  turn = dispatch.take_turn(edit tx)
  calendar.check_days(edit tx, free_days)
  landings.check_listed(edit tx, turn, landing_ids)

  own = access.own_parties(host)
  current = tx.one<Int>("select count(*) from {own} where last_free_day >= {calendar.today}")
  if row.required(current) >= max_current {
    fail error.conflict("You have too many current parties.", code: "quota")
  }

  id = row.required(tx.execute_one<Int>("""
    insert into {own} (host_id, name, people, free_days, landing_ids, max_per_person)
    values ({host.id}, {new.name}, {new.people}, {free_days}::date[], {landing_ids}::bigint[],
      {new.max_per_person})
    returning id
    """))
  dispatch.place_parties(edit tx, turn, [id])
  Created(show_party(host, edit tx, id))
}

data Confirmation is Json { departure_id: Int, fare: Pounds }

fn confirm_fare(host: Host, edit tx: Tx, id: Int, agreed: Confirmation) -> PartyView {
  // What's recorded is this host's answer for this party, at the fare that she sent.
  claim before trips.record_confirmation(_, _, by, party_id, fare) {
    by.id == host.id and party_id == id and fare == agreed.fare
  }

  turn = take_turn_to_answer(host, edit tx, id)
  dispatch.confirm(edit tx, turn, host, agreed.departure_id, id, agreed.fare)
  show_party(host, edit tx, id)
}

data Refusal is Json { departure_id: Int }

fn decline(host: Host, edit tx: Tx, id: Int, refusal: Refusal) -> PartyView {
  turn = take_turn_to_answer(host, edit tx, id)
  dispatch.decline(edit tx, turn, refusal.departure_id, id)
  show_party(host, edit tx, id)
}

data Resumption is Json {}

// The party keeps its turn, since the queue is in order of id.
fn resume(host: Host, edit tx: Tx, id: Int, _: Resumption) -> PartyView {
  claim before trips.end_pause(_, _, by, party_id) { by.id == host.id and party_id == id }

  turn = dispatch.take_turn(edit tx)
  if error.found(tx.find<Entry>(entries(host), id)).status is not :paused {
    fail error.conflict("The party isn't paused.", code: "not_paused")
  }

  trips.end_pause(edit tx, turn, host, id)
  dispatch.place_parties(edit tx, turn, [id])
  show_party(host, edit tx, id)
}

data NewSize is Json { people: Headcount }

// The party keeps its id, and so its turn.
fn resize(host: Host, edit tx: Tx, id: Int, new: NewSize) -> PartyView {
  claim before trips.set_people(_, _, by, party_id, people) {
    by.id == host.id and party_id == id and people == new.people
  }

  turn = take_turn_for(host, edit tx, id)
  dispatch.resize(edit tx, turn, host, id, new.people)
  show_party(host, edit tx, id)
}

fn withdraw(host: Host, edit tx: Tx, id: Int) {
  turn = take_turn_for(host, edit tx, id)
  dispatch.withdraw(edit tx, turn, id)
}

// Another host's party gets 404, as if it didn't exist.
fn take_turn_for(host: Host, edit tx: Tx, id: Int) -> access.Turn {
  turn = dispatch.take_turn(edit tx)
  _ = error.found(tx.one<Int>("select id from {access.own_parties(host)} where id = {id}"))
  turn
}

fn take_turn_to_answer(host: Host, edit tx: Tx, id: Int) -> access.Turn {
  turn = take_turn_for(host, edit tx, id)
  is_paused = tx.one<Bool>("select is_paused from {access.own_parties(host)} where id = {id}")
  if row.required(is_paused) {
    fail error.conflict("The party didn't answer in time, and is paused.", code: "paused")
  }

  turn
}

data Filter is http.Query { status: Status? = none }

fn list_parties(host: Host, edit tx: Tx, filter: Filter, paging: Paging) -> Page<PartyView> {
  var rows = entries(host)
  if filter.status is some(status) { rows = rows.where("status = {status}") }
  page = tx.page<Entry>(rows, "id", paging.page())
  Page { items: views(host, edit tx, page.items), next: page.next }
}

fn show_party(host: Host, edit tx: Tx, id: Int) -> PartyView {
  entry = error.found(tx.find<Entry>(entries(host), id))
  views(host, edit tx, [entry])[0]
}

fn entries(host: Host) -> sql.Rows<Entry> {
  """
    select id, name, people, free_days, landing_ids, max_per_person,
      coalesce(
        berth.status,
        case
          when last_free_day < {calendar.today} then 'expired'
          when is_paused then 'paused' else 'waiting'
        end) as status
    from {access.own_parties(host)} left join {access.own_berths(host)} berth on party_id = id
    """
}

fn views(host: Host, edit tx: Tx, parties: [Entry]) -> List<PartyView> {
  ids = parties.map(party => party.id.value)
  berths =
    tx.all<Berth>("select * from {access.own_berths(host)} berth where party_id = any({ids})")
  parties.map(party => PartyView {
    party: Flat(party),
    place: berths.first_where(berth => berth.party_id == party.id.value),
  })
}
