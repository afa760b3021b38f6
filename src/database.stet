// The tables, and the rules that the database checks before each commit.
import server/db
import server/db_rules
import server/idempotency_sql
import server/jobs_sql

pub type Migrations {}

// At startup the server runs any of these that it hasn't run before. To change a table, add a step
// at the end, and never edit one that has run.
pub Migrations is db.Schema {
  steps = [
    // Another app has another id, so neither starts on the other's database. Only change it if you
    // copy this project to begin a new app.
    db.app_id("f477f728bb2934c7"),
    idempotency_sql.create_table,
    db.step(
      "create_account",
      """
        create table account (
          id bigserial primary key,
          name text not null,
          role text not null,
          token_hash bytea unique);
        insert into account (name, role) values ('admin', 'staff')
        """,
    ),
    db.step(
      "create_landing",
      "create table landing (id bigserial primary key, name text not null unique)",
    ),
    db.step(
      "create_departure",
      """
        create table departure (
          id bigserial primary key,
          captain_id bigint not null references account,
          landing_id bigint not null references landing,
          day date not null,
          time time not null,
          nights integer not null check (nights >= 0),
          leaves_at timestamptz not null,
          seats integer not null check (seats > 0),
          price numeric(12, 2) not null check (price > 0));
        create index departure_by_captain on departure (captain_id, day, time, id)
        """,
    ),
    db.step(
      "create_party",
      """
        create table party (
          id bigserial primary key,
          host_id bigint not null references account,
          name text not null,
          people integer not null check (people > 0),
          free_days date[] not null,
          last_free_day date not null generated always as (free_days[cardinality(free_days)]) stored,
          landing_ids bigint[] not null,
          max_per_person numeric(12, 2) not null check (max_per_person > 0),
          check (last_free_day >= all(free_days)));
        create index party_by_host on party (host_id, id);
        create index party_by_last_free_day on party (last_free_day)
        """,
    ),
    // A party has at most one place, which is for all of its people.
    db.step(
      "create_place",
      """
        alter table departure add status text not null default 'open';
        create index departure_by_time on departure (leaves_at);
        create table place (
          party_id bigint primary key references party,
          departure_id bigint not null references departure,
          position integer not null,
          status text not null,
          fare numeric(12, 2) not null check (fare > 0),
          confirmed_fare numeric(12, 2) check (confirmed_fare > 0),
          check (status = 'asked' or confirmed_fare is not null),
          unique (departure_id, position))
        """,
    ),
    db.step(
      "create_decline",
      """
        create table decline (
          party_id bigint not null references party on delete cascade,
          departure_id bigint not null references departure on delete cascade,
          primary key (party_id, departure_id));
        create index decline_by_departure on decline (departure_id)
        """,
    ),
    // The captain is compared as a range, since `=` would need the btree_gist extension.
    db.step(
      "one_boat_each",
      """
        alter table departure add constraint one_boat_each exclude using gist (
          int8range(captain_id, captain_id, '[]') with &&,
          daterange(day, day + nights, '[]') with &&)
          where (status in ('confirming', 'booked'));
        create index departure_with_boat on departure (captain_id, (day + nights))
          where status in ('confirming', 'booked')
        """,
    ),
    jobs_sql.create_calls_table,
    db.step(
      "add_has_left",
      """
        alter table departure add has_left boolean not null default false;
        drop index departure_by_time;
        create index departure_to_leave on departure (leaves_at) where not has_left
        """,
    ),
    // A Group is proved to keep these rules. Here they also cover the code that loads and saves it.
    db_rules.always(
      "boat_is_not_overfull",
      "departure",
      """
        seats >= (
          select coalesce(sum(party.people), 0) from place join party on party.id = place.party_id
          where place.departure_id = departure.id)
        """,
    ),
    db_rules.always(
      "fares_add_up",
      "departure",
      """
        (select coalesce(sum(fare), 0) from place where departure_id = departure.id)
          = case when status = 'open' then 0 else price end
        """,
    ),
    db_rules.always(
      "bookings_add_up",
      "departure",
      """
        (select coalesce(sum(confirmed_fare), 0) from place
          where departure_id = departure.id and place.status = 'booked')
          = case when status = 'booked' then price else 0 end
        """,
    ),
    // Free days are sorted and distinct, so if the trip's last is in its place, none is missing.
    db_rules.always(
      "place_suits_party",
      "place",
      """
        exists (
          select 1 from party join departure on departure.id = place.departure_id
          where party.id = place.party_id
            and greatest(place.fare, place.confirmed_fare) <= party.max_per_person * party.people
            and departure.landing_id = any(party.landing_ids)
            and party.free_days[array_position(party.free_days, departure.day) + departure.nights]
              = departure.day + departure.nights)
        """,
    ),
    // An older build deletes a group's places and adds them again, which the next rule refuses.
    db.step("add_confirmations", "alter table place add confirmations integer not null default 0")
      .block_rollback(),
    db_rules.on_insert(
      "new_place_is_unanswered",
      "place",
      "new.confirmed_fare is null and new.confirmations = 0",
    ),
    // A confirmed fare is kept or lowered, unless the same update counts a confirmation of the fare
    // that the party was being asked. Only `trips.record_confirmation` counts one.
    db_rules.on_update(
      "fare_rises_by_agreement",
      "place",
      """
        new.party_id = old.party_id and new.departure_id = old.departure_id
          and (new.confirmed_fare is not distinct from old.confirmed_fare
            or new.confirmed_fare < old.confirmed_fare
            or (new.confirmations > old.confirmations and new.confirmed_fare = old.fare))
        """,
    ),
    // An older build could round a booked party's share over its booked fare, which the next step
    // refuses. This moves those piastres as a Group does, and books any group that has then agreed.
    db.step(
      "keep_shares_within_bookings",
      """
        with booked as (
          select party_id, greatest(confirmed_fare - fare, 0) as room,
            sum(greatest(fare - confirmed_fare, 0)) over (partition by departure_id) as unpaid,
            sum(greatest(confirmed_fare - fare, 0))
              over (partition by departure_id order by position desc) as room_from_here
          from place where status = 'booked')
        update place
        set fare = least(fare, confirmed_fare) + least(room, greatest(unpaid - room_from_here + room, 0))
        from booked where booked.party_id = place.party_id and unpaid > 0;

        update place set status = 'booked', confirmed_fare = fare
        where departure_id in (
          select departure_id from place group by departure_id
          having bool_or(status = 'confirmed') and not bool_or(status = 'asked'))
        """,
    ),
    db.step(
      "only_asked_owes_answer",
      """
        alter table place add constraint only_asked_owes_answer
          check (status = 'asked' or fare <= confirmed_fare)
        """,
    ),
    // A change may begin in time and end too late, so these read the clock in a subquery, which
    // runs at the commit. Every save of a group updates its departure, and closing one sets
    // `has_left`.
    db_rules.on_update(
      "changed_before_leaving",
      "departure",
      "new.has_left or new.leaves_at > (select clock_timestamp())",
      message: "A boat left before this could be saved, so nothing was changed.",
    ),
    db_rules.on_delete(
      "canceled_before_leaving",
      "departure",
      "old.has_left or old.leaves_at > (select clock_timestamp())",
      message: "A boat left before this could be saved, so nothing was changed.",
    ),
    // The admin's token is a setting, and a stored one would outlast a change to that.
    db.step(
      "admin_has_no_stored_token",
      """
        update account set token_hash = null where id = 1;
        alter table account add constraint admin_has_no_stored_token
          check (id <> 1 or token_hash is null)
        """,
    ),
    // Two names are the same landing if they have the same key. It leaves out Unicode's white
    // space, and under the collation "C" only A to Z have a case. No snapshot reads this table, so
    // it can be rewritten while an older build is serving.
    db.step(
      "add_landing_key",
      """
        create function landing_key(name text) returns text language sql immutable
          return regexp_replace(
            lower(name collate "C"),
            '[\\t-\\r \\u0085\\u00a0\\u1680\\u2000-\\u200a\\u2028\\u2029\\u202f\\u205f\\u3000]', '', 'g');
        alter table landing add name_key text not null generated always as (landing_key(name)) stored;
        create index landing_by_key on landing (name_key)
        """,
    ).rewrite_while_serving(),
    // This can't be a unique index, since the doubles that older builds listed have to stay.
    db_rules.on_insert(
      "new_landing_is_no_double",
      "landing",
      "not exists (select 1 from landing other where other.name_key = new.name_key and other.id <> new.id)",
    ),
    // These stand in for a foreign key, which an array can't have. No statement may change a
    // party's landings (access.stet). With `always`, each new landing would check every party.
    db_rules.on_insert(
      "party_names_listed_landings",
      "party",
      "new.landing_ids <@ array(select id from landing where id = any(new.landing_ids))",
    ),
    db_rules.on_delete(
      "removed_landing_is_unused",
      "landing",
      "not exists (select 1 from party where old.id = any(party.landing_ids))",
    ),
    db.step(
      "add_answer_minutes",
      "alter table departure add answer_minutes integer check (answer_minutes > 0)",
    ),
    // An older build asks a party without giving it a time, which the constraint refuses.
    db.step(
      "add_answer_by",
      """
        alter table place add answer_by timestamptz,
          add constraint only_asked_has_deadline
            check ((status = 'asked') = (answer_by is not null)) not valid;
        create index place_by_deadline on place (answer_by) where answer_by is not null;
        update place set answer_by = (select leaves_at from departure where id = departure_id)
        where status = 'asked'
        """,
    ).block_rollback(),
    db.step("check_answer_by", "alter table place validate constraint only_asked_has_deadline"),
    // An older build would offer departures to paused parties, which the next rule refuses.
    db.step("add_is_paused", "alter table party add is_paused boolean not null default false")
      .block_rollback(),
    db_rules.always(
      "paused_party_has_no_place",
      "place",
      "not exists (select 1 from party where party.id = place.party_id and party.is_paused)",
    ),
    // A party that's confirmed or booked has no deadline, so this refuses to pause one.
    db_rules.on_delete(
      "paused_only_when_overdue",
      "place",
      """
        old.answer_by <= (select clock_timestamp())
          or not exists (select 1 from party where party.id = old.party_id and party.is_paused)
        """,
    ),
    // This replaces place_suits_party. A confirmation stands when its party shrinks, so only the
    // fares that are asked or booked have to be within the limit. An older build can't load such a
    // group.
    db_rules.always(
      "place_suits_party_at_its_size",
      "place",
      """
        exists (
          select 1 from party join departure on departure.id = place.departure_id
          where party.id = place.party_id
            and place.fare <= party.max_per_person * party.people
            and (place.status <> 'booked'
              or place.confirmed_fare <= party.max_per_person * party.people)
            and departure.landing_id = any(party.landing_ids)
            and party.free_days[array_position(party.free_days, departure.day) + departure.nights]
              = departure.day + departure.nights)
        """,
    ),
    db_rules.drop("place_suits_party").block_rollback(),
    // An older build left a trip unbooked until its whole group had agreed. This takes a turn, and
    // books the first parties as a Group does. Shares and fares are rounded in the same way too.
    db.step(
      "book_first_parties",
      """
        select pg_advisory_xact_lock(hashtext(current_schema() || ' matching'));

        with member as (
          select place.*, people, max_per_person, price,
            sum(people) over (partition by departure_id order by position) as people_so_far
          from place join party on party.id = party_id join departure on departure.id = departure_id
          where departure.status = 'confirming' and leaves_at > clock_timestamp()),
        front as (
          select member.*, last.people_so_far as aboard,
            div(member.price * 100 * member.people, last.people_so_far) * 0.01 as rounded_down,
            sign(mod(member.price * 100 * member.people, last.people_so_far)) * 0.01 as odd
          from member join member last using (departure_id)
          where member.position <= last.position and last.confirmed_fare is not null),
        shared as (
          select *, rounded_down + case
              when sum(rounded_down) over whole + sum(odd) over (whole order by position desc) <= price
              then odd else 0 end as share
          from front window whole as (partition by departure_id, aboard)),
        longest as (
          select distinct on (departure_id) departure_id, aboard from shared
          group by departure_id, aboard
          having bool_and(max_per_person * aboard >= price and coalesce(confirmed_fare, 0) >= share)
          order by departure_id, aboard desc),
        booked as (
          select party_id, share, greatest(share - fare, 0) as room,
            sum(greatest(fare - share, 0)) over trip as unpaid,
            sum(greatest(share - fare, 0)) over (trip order by position desc) as room_from_here
          from shared join longest using (departure_id, aboard)
          window trip as (partition by departure_id))
        update place
        set status = 'booked', confirmed_fare = share, answer_by = null,
          fare = least(fare, share) + least(room, greatest(unpaid - room_from_here + room, 0))
        from booked where booked.party_id = place.party_id;

        update departure set status = 'booked'
        where status = 'confirming' and id in (select departure_id from place where status = 'booked');

        update place set status = 'booked', confirmed_fare = fare
        where departure_id in (
          select departure_id from place group by departure_id
          having bool_or(status = 'confirmed') and not bool_or(status = 'asked'))
        """,
    ),
    // A party may end a change further back in its group, so positions can clash as it's saved.
    db.step(
      "check_positions_at_commit",
      """
        alter table place drop constraint place_departure_id_position_key,
          add constraint place_departure_id_position_key unique (departure_id, position)
            deferrable initially deferred
        """,
    ),
  ]
}
