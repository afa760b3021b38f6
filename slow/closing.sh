#!/bin/sh
# Grows a town until a party's entry takes most of the 20 s that matching is allowed. The job that
# closes departures has the same matching to do, and has to be allowed as long.
#
# It takes about two minutes. After `stet build`, run `kit/bin/with-database slow/closing.sh`, with
# DATA set to an empty folder.
set -eu
export ADMIN_TOKEN=the-admin-token-for-this-test PORT=${PORT:-8080}
URL=http://127.0.0.1:$PORT
work=$(mktemp -d)
timeout 600 "${PROGRAM:-tmp/main}" > "$work/log" 2>&1 &
server=$!
trap 'kill $server; grep -m1 "is stuck" "$work/log" || true; rm -r "$work"' EXIT
curl -sf --retry 30 --retry-all-errors --retry-delay 1 "$URL/healthz" > /dev/null

# call TOKEN METHOD PATH [BODY]
call() { curl -sS --fail-with-body -H "Authorization: Bearer $1" -X "$2" "$URL$3" ${4:+--json "$4"}; }
sql() { psql -qAt -v ON_ERROR_STOP=1 "$DATABASE_URL" "$@"; }

# No two of these parties fit in a boat, and none can afford one alone.
sql <<'SQL'
insert into account (name, role) select n, 'host' from generate_series(2, 11) n;
insert into account (name, role) values ('Karim', 'captain');
insert into landing (name) select n from generate_series(1, 100) n;
insert into party (host_id, name, people, free_days, landing_ids, max_per_person)
  select 2 + row_number() over () % 10, 'guests', people,
    array(select current_date + d from generate_series(2, 101) d),
    array(select generate_series(1, 99)), ceil(600000.0 / aboard) / 100
  from generate_series(1, 11) n, generate_series(32, 60) aboard, generate_series(31, 59) people
  where aboard > people order by n, aboard desc;
SQL
host=$(call "$ADMIN_TOKEN" POST /accounts/2/token | jq -r .token)
captain=$(call "$ADMIN_TOKEN" POST /accounts/12/token | jq -r .token)

add_captains() {
  sql <<SQL
with added as (
  insert into account (name, role) select n, 'captain' from generate_series(1, $1) n returning id)
insert into departure (captain_id, landing_id, day, time, nights, leaves_at, seats, price)
  select id, 1 + n / 70, current_date + 2 + n % 70, '09:00', n % 31, current_date + 2 + n % 70, 60, 6000
  from added, generate_series(1, 1000) n;
analyze departure, party;
SQL
}

soon() { sql -c "select to_char((now() + '40 s') at time zone 'Africa/Cairo', '$1')"; }

# This party would take any of those departures, and can afford none. It leaves its reply in a file.
enter() {
  party=$(jq -nc --arg first "$(soon YYYY-MM-DD)" '{
    name: "guests", people: 60, max_per_person: 1, landing_ids: [range(1; 101)],
    free_days: ([$first] + [range(2; 101) | now + . * 86400 | strftime("%F")])}')
  began=$(date +%s%3N)
  call "$host" POST /parties "$party" > "$work/party"
  took_ms=$(($(date +%s%3N) - began))
  echo "An entry took $took_ms ms."
}

add_captains 10
enter
add_captains $((10 * 14000 / took_ms - 10))

departure=$(soon 'YYYY-MM-DD HH24:MI:SS' |
  jq -Rc 'split(" ") | {day: .[0], time: .[1], landing_id: 100, seats: 60, price: 60}')
call "$host" DELETE "/parties/$(jq .id "$work/party")"
id=$(call "$captain" POST /departures "$departure" | jq .id)
enter
jq -e ".place.departure_id == $id" "$work/party" > /dev/null

# It never answers, so it has to be waiting again about a minute after the boat's time.
for _ in $(seq 30); do
  sleep 5
  if call "$host" GET "/parties/$(jq .id "$work/party")" | jq -e '.status == "waiting"' > /dev/null; then
    echo "The departure was closed."
    exit 0
  fi
done
echo "The departure was never closed."
exit 1
