#!/bin/sh
# Matching runs between a transaction's statements, and may take seconds on a slow or busy machine.
# This stands in for one by freezing the built server there. The change has to be saved all the same.
set -eu
export ADMIN_TOKEN=the-admin-token-for-this-test
timeout 300 sh -c 'echo $$ > pid; exec "$PROGRAM"' > log 2>&1 &
server=$!
trap 'kill -CONT "$(cat pid)"; kill $server' EXIT
curl -sf --retry 30 --retry-all-errors --retry-delay 1 "$URL/healthz" > /dev/null

# post TOKEN PATH BODY
post() { curl -fsS -H "Authorization: Bearer $1" "$URL$2" --json "$3"; }

id=$(post "$ADMIN_TOKEN" /accounts '{"name": "Nubian House", "role": "host"}' | jq .id)
host=$(post "$ADMIN_TOKEN" "/accounts/$id/token" '{}' | jq -r .token)
post "$ADMIN_TOKEN" /landings '{"name": "Kom Ombo"}' > /dev/null
couple=$(jq -nc '{
  name: "Ana and Rui", people: 2, max_per_person: 400, landing_ids: [1],
  free_days: [now + 7 * 86400 | strftime("%F")]}')

# await_lock CONDITION waits for such a lock on the table of parties.
await_lock() {
  locks="select 1 from pg_locks join pg_database on oid = database
    where datname = current_database() and relation = 'party'::regclass and $1"
  for _ in $(seq 200); do
    if [ -n "$(psql -At "$DATABASE_URL" -c "$locks")" ]; then return; fi
    sleep 0.1
  done
  echo "no lock with $1" >&2
  exit 1
}

# A lock keeps the request inside its transaction until the server has been frozen.
mkfifo statements
psql -q -v ON_ERROR_STOP=1 "$DATABASE_URL" < statements &
exec 3> statements
echo 'begin; lock party;' >&3
await_lock "mode = 'AccessExclusiveLock' and granted"
post "$host" /parties "$couple" > reply 3>&- &
request=$!
await_lock 'not granted'

kill -STOP "$(cat pid)"
echo 'commit;' >&3
sleep 5
kill -CONT "$(cat pid)"
wait $request
jq -e '.status == "waiting"' reply > /dev/null
