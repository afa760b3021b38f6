#!/bin/sh
# Sends the largest requests to the built server, in a town far busier than Aswan: 10 captains with
# 999 departures each, and 10 hosts with 499 waiting parties each, who are all free for 100 days.
set -eu
export ADMIN_TOKEN=the-admin-token-for-this-test
timeout 300 "$PROGRAM" > log 2>&1 &
server=$!
trap 'kill $server; tail -5 log' EXIT
curl -sf --retry 30 --retry-all-errors --retry-delay 1 "$URL/healthz" > /dev/null

# call TOKEN METHOD PATH [BODY] leaves the reply in a file, and prints how long it took.
call() {
  curl -sS --fail-with-body -o reply -w "$2 $3: %{http_code} in %{time_total} s\n" \
    -H "Authorization: Bearer $1" -X "$2" "$URL$3" ${4:+--json "$4"}
}
expect() { jq -e "$1" reply > /dev/null || { echo "not $1: $(head -c 500 reply)"; exit 1; }; }

psql -q -v ON_ERROR_STOP=1 "$DATABASE_URL" <<'SQL'
insert into account (name, role) select n, 'captain' from generate_series(2, 11) n;
insert into account (name, role) select n, 'host' from generate_series(12, 21) n;
insert into landing (name) select n from generate_series(1, 100) n;
insert into departure (captain_id, landing_id, day, time, nights, leaves_at, seats, price)
  select captain, 1 + n / 70, current_date + 2 + n % 70, '09:00', n % 31,
    current_date + 2 + n % 70, 60, 6000
  from generate_series(2, 11) captain, generate_series(1, 999) n;
-- Parties of 29 can only afford a full boat, so every departure is two people short.
insert into party (host_id, name, people, free_days, landing_ids, max_per_person)
  select host, n, 29, array(select current_date + d from generate_series(2, 101) d),
    array(select generate_series(1, 100)), 100
  from generate_series(12, 21) host, generate_series(1, 499) n;
analyze departure, party;
SQL

call "$ADMIN_TOKEN" POST /accounts/2/token; captain=$(jq -r .token reply)
call "$ADMIN_TOKEN" POST /accounts/12/token; host=$(jq -r .token reply)
couple=$(jq -nc '{
  name: ("ن" * 100), people: 2, max_per_person: 100, landing_ids: [range(1; 101)],
  free_days: [range(2; 102) | now + . * 86400 | strftime("%F")]}')
departure=$(jq -nc '{
  landing_id: 100, day: (now + 60 * 86400 | strftime("%F")), time: "09:00", nights: 30, seats: 60,
  price: 5800}')

call "$captain" GET /departures; expect '.items | length == 100'
call "$captain" GET /departures/near-misses; expect '.items | length == 999'
call "$host" GET /parties; expect '.items | length == 100'

call "$host" POST /parties "$couple"; expect '.place.fare == 200'
party=$(jq .id reply); offered=$(jq .place.departure_id reply)
if call "$host" POST /parties "$couple"; then exit 1; fi; expect '.code == "quota"'
call "$host" POST "/parties/$party/confirm" "{\"departure_id\": $offered, \"fare\": 200}"
call "$host" POST "/parties/$party/decline" "{\"departure_id\": $offered}"
expect ".status == \"asked\" and .place.departure_id != $offered"
call "$host" DELETE "/parties/$party"

# Three fit in no group. As 31 they fill a boat, and as a couple they make room for another party.
call "$host" POST /parties "$(echo "$couple" | jq -c '.people = 3')"; expect '.status == "waiting"'
resize="/parties/$(jq .id reply)/resize"
call "$host" POST "$resize" '{"people": 31}'; expect '.place.fare == 3100'
call "$host" POST "$resize" '{"people": 2}'; expect '.place.fare == 200'
if call "$host" POST "$resize" '{"people": 1}'; then exit 1; fi; expect '.code == "too_few"'
if call "$host" POST "$resize" '{"people": 60}'; then exit 1; fi; expect '.code == "no_room"'
call "$host" DELETE "${resize%/resize}"

# Sixty are booked alone. As 31 they stay booked beside a newcomer, which gives way when they go back.
call "$host" POST /parties "$(echo "$couple" | jq -c '.people = 60 | .max_per_person = 200')"
booked="/parties/$(jq .id reply)"
call "$host" POST "$booked/confirm" "$(jq -c '.place | {departure_id, fare}' reply)"
call "$host" POST "$booked/resize" '{"people": 31}'
expect '.status == "booked" and .place.fare == 3100 and .place.confirmed_fare == 6000'
call "$host" POST "$booked/resize" '{"people": 60}'
expect '.status == "booked" and .place.fare == 6000'
call "$host" DELETE "$booked"

call "$captain" POST /departures "$departure"; expect '[.parties[].fare] == [2900, 2900]'
added=$(jq .id reply); silent=$(jq '.parties[0].id' reply)
if call "$captain" POST /departures "$departure"; then exit 1; fi; expect '.code == "quota"'
call "$captain" DELETE "/departures/$added/parties/$silent"
call "$captain" DELETE "/departures/$added"

# To remove a landing, every party's hundred have to be searched.
call "$ADMIN_TOKEN" POST /landings "$(jq -nc '{name: ("𓊝" * 100)}')"
call "$ADMIN_TOKEN" DELETE "/landings/$(jq .id reply)"
if call "$ADMIN_TOKEN" DELETE /landings/99; then exit 1; fi; expect '.code == "in_use"'
call "$ADMIN_TOKEN" GET /accounts; expect '.items | length == 21'

# After an outage, two parties are overdue on each of 1,000 more boats. The next change pauses them
# all and refills every boat, unless the job has just done so.
psql -q -v ON_ERROR_STOP=1 "$DATABASE_URL" <<'SQL'
begin;
with added as (
  insert into account (name, role) select n, 'captain' from generate_series(1, 10) n returning id)
insert into departure
    (captain_id, landing_id, day, time, nights, leaves_at, seats, price, answer_minutes, status)
  select id, 100, current_date + d, '09:00', 0, current_date + d, 60, 5800, 10080, 'confirming'
  from added, generate_series(2, 101) d;
insert into place (party_id, departure_id, position, status, fare, answer_by)
  select 2 * n - position, id, position, 'asked', 2900, now()
  from (select id, row_number() over () as n from departure where answer_minutes > 0) timed,
    generate_series(0, 1) position;
commit;
SQL
call "$host" POST /parties/1/resume '{}'; expect '.status == "asked" or .status == "waiting"'
call "$host" GET '/parties?status=paused'; expect '.items | length == 100'
test "$(psql -At "$DATABASE_URL" -c 'select count(*) from party where is_paused')" = 1999
test "$(psql -At "$DATABASE_URL" -c 'select count(*) from place where answer_by > now()')" = 2000

# Her paused parties count toward her quota.
call "$host" POST /parties "$couple"
if call "$host" POST /parties "$couple"; then exit 1; fi; expect '.code == "quota"'
