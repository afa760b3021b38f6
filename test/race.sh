#!/bin/sh
# Has many requests race for the same seats, through two copies of the built server.
set -eu
export ADMIN_TOKEN=the-admin-token-for-this-test
timeout 300 "$PROGRAM" > log0 2>&1 &
first=$!
PORT=$((PORT + 1)) timeout 300 "$PROGRAM" > log1 2>&1 &
second=$!
trap 'kill $first $second' EXIT

url_of() { echo "${URL%:*}:$((PORT + $1 % 2))"; }
for copy in 0 1; do
  curl -sf --retry 30 --retry-all-errors --retry-delay 1 "$(url_of $copy)/healthz" > /dev/null
done

# call COPY TOKEN METHOD PATH [BODY]
call() { curl -fsS -H "Authorization: Bearer $2" -X "$3" "$(url_of "$1")$4" ${5:+--json "$5"}; }

token_for() {
  id=$(call 0 "$ADMIN_TOKEN" POST /accounts "{\"name\": \"a $1\", \"role\": \"$1\"}" | jq .id)
  call 0 "$ADMIN_TOKEN" POST "/accounts/$id/token" | jq -r .token
}

# together FUNCTION N… calls the function with each number, all at once.
together() {
  action=$1; shift; started=
  for n in "$@"; do "$action" "$n" > /dev/null & started="$started $!"; done
  for job in $started; do wait "$job"; done
}

expect_departures() {
  call 1 "$captain" GET /departures > departures
  jq -e ".items | $1" departures > /dev/null || { echo "not $1: $(cat departures)"; exit 1; }
}

captain=$(token_for captain)
host=$(token_for host)
days=$(jq -nc '[range(2; 12) | now + . * 86400 | strftime("%F")]')
call 0 "$ADMIN_TOKEN" POST /landings '{"name": "Kom Ombo"}' > /dev/null

# Ten boats and forty couples, who can only afford a full boat.
arrive() {
  if [ $(($1 % 5)) = 0 ]; then
    day=$(echo "$days" | jq ".[$1 / 5]")
    call "$1" "$captain" POST /departures \
      "{\"landing_id\": 1, \"day\": $day, \"time\": \"09:00\", \"seats\": 8, \"price\": 2400}"
  else
    call "$1" "$host" POST /parties "{\"name\": \"couple $1\", \"people\": 2,
      \"free_days\": $days, \"landing_ids\": [1], \"max_per_person\": 300}"
  fi
}
together arrive $(seq 0 49)
expect_departures 'length == 10 and all([.parties[].fare] == [600, 600, 600, 600])'

confirm() {
  body=$(call "$1" "$host" GET "/parties/$1" | jq -c '.place | {departure_id, fare}')
  call "$1" "$host" POST "/parties/$1/confirm" "$body"
}
together confirm $(seq 1 40)
expect_departures 'all(.status == "booked")'

# In whatever order nine couples withdraw, the other 31 end up filling seven boats.
withdraw() { call "$1" "$host" DELETE "/parties/$1"; }
together withdraw $(seq 1 3 25)
expect_departures 'map(.parties | length) | sort == [0, 0, 0, 4, 4, 4, 4, 4, 4, 4]'
expect_departures 'map(.shortfall.people_needed | values) == [2, 2, 2]'

# Ten couples on a boat with five seats to spare each try to bring a friend, and just five can.
day=$(jq -n 'now + 20 * 86400 | strftime("%F")')
call 0 "$captain" POST /departures \
  "{\"landing_id\": 1, \"day\": $day, \"time\": \"09:00\", \"seats\": 25, \"price\": 2500}" > /dev/null
board() {
  call "$1" "$host" POST /parties "{\"name\": \"couple $1\", \"people\": 2,
    \"free_days\": [$day], \"landing_ids\": [1], \"max_per_person\": 300}"
}
together board $(seq 41 50)
grow() {
  curl -sS -H "Authorization: Bearer $host" "$(url_of "$1")/parties/$1/resize" \
    --json '{"people": 3}' -o "resized$1"
}
together grow $(seq 41 50)
jq -se 'map(.people // .code) | sort == [range(5) | 3] + [range(5) | "no_room"]' resized* > /dev/null
expect_departures 'last.parties | map(.fare) | sort == [range(5) | 200] + [range(5) | 300]'

# Twenty spellings of one landing race, and just one is listed.
spell() {
  curl -sS -o /dev/null -w '%{http_code}\n' -H "Authorization: Bearer $ADMIN_TOKEN" \
    "$(url_of "$1")/landings" --json "{\"name\": \"$(printf "Ed%${1}s" fu)\"}" >> statuses
}
together spell $(seq 2 21)
jq -se 'sort == [201] + [range(19) | 409]' statuses > /dev/null || { sort statuses; exit 1; }
call 1 "$host" GET /landings | jq -e '.items | length == 2' > /dev/null
