stet 55 sha384:26ddffcae810c9e652173bd82c143449b901fbec22662ef3d37be99e9c436ea6b13803723d2f2c6d0cbd96cded67af8a

// All that this program may access.
limits src/main.stet
  may listen on ($HOST or 127.0.0.1):($PORT or 8080)
  may connect to $DATABASE_URL

  // One file says which rows a statement can reach. Plain SQL can reach any.
  only src/access may use server/tables
  only src/trips may use src/access.all_departures, src/access.all_parties, src/access.all_places
  only src/trips may use src/access.Turn.departures, src/access.Turn.places, src/access.Turn.parties
  only src/trips may use src/access.all_declines, src/access.Turn.declines
  nobody may use db.unchecked

  // Every change to a party or a departure goes through `dispatch.take_turn`, which pauses first.
  only src/dispatch, src/landings may use src/access.take_turn
