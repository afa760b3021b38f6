import keys
import sql
import server/db
import server/scenarios
import server/test_db
import ./model
import ./scenes {
  Boat, agree, edfu, enter, offer, standing, test_keys, with_booked_trip, with_crew, with_server,
}

with scenarios
with Keys, keys.KeyChecks = test_keys()

// Returns why the database refused a write that no route would make.
fn refusal_of(write: sql.Statement) -> Text {
  with db.Pool = db.new_pool(), db.Db = test_db.of_scene() {
    db.transaction(tx => tx.execute(write)) catch e { return "{e}" }
  }

  "accepted"
}

test "the database refuses a write that breaks a rule" {
  with_booked_trip((karim, _) => {
    _ = offer(karim)
    expect refusal_of("update departure set seats = 5").contains("boat_is_not_overfull")
    expect refusal_of("update place set fare = 799.99").contains("fares_add_up")
    expect refusal_of("update place set confirmed_fare = 800.01").contains("bookings_add_up")
    expect refusal_of("update party set max_per_person = 399.99").contains("place_suits_party")
    expect refusal_of("update departure set landing_id = 2").contains("place_suits_party")
    expect refusal_of("update departure set nights = 2").contains("place_suits_party")

    // This is how the library words a refusal by the constraint one_boat_each.
    expect refusal_of("update departure set status = 'booked'") == "it already exists"

    // And by the constraint that no two of a group have the same position.
    expect refusal_of("update place set position = 0") == "it already exists"

    // And this is by only_asked_owes_answer, since the third party's fare is over its booking.
    expect refusal_of("update place set fare = fare + 0.01 * (party_id - 2)")
      == "a value is invalid"

    expect refusal_of("update departure set nights = 1, seats = 6") == "accepted"
    expect standing(karim, 1) == "booked, 1 booked 800, 2 booked 800, 3 booked 800"
  })
}

test "the database lets a party shrink under its confirmation, but not under its booked fare" {
  is_booked = each(true, false)
  with_crew((karim, hoda) => {
    _ = offer(karim)
    for people in [2, 3] { _ = enter(hoda, people, 600) }
    _ = agree(hoda, 2, 1440)
    if is_booked { _ = agree(hoda, 1, 960) }
    _ = enter(hoda, 3, 600)
    expect hoda.get("/parties/2").json_at("place.fare") == "900.00"

    rule = "place_suits_party_at_its_size"
    expect refusal_of("update party set people = 4 where id = 2").contains("boat_is_not_overfull")
    expect refusal_of("update party set people = 1 where id = 2").contains(rule)
    expect refusal_of("update party set people = 2 where id = 2")
      .contains(if is_booked { rule } else { "accepted" })
  })
}

test "the database lets a confirmed fare rise only with a confirmation of the fare that's asked" {
  with_booked_trip((karim, hoda) => {
    _ = offer(karim, Boat { day: 6 })
    _ = hoda.delete("/parties/3")
    asked_again = "confirming, 1 asked 1200 (agreed 800), 2 asked 1200 (agreed 800)"
    expect standing(karim, 1) == asked_again

    expect refusal_of("update place set fare = 1200.01").contains("fares_add_up")

    // The first is a save that takes the new fare for the confirmed one.
    rule = "fare_rises_by_agreement"
    expect refusal_of("update place set confirmed_fare = fare").contains(rule)
    expect refusal_of("update place set confirmed_fare = 800.01").contains(rule)
    expect refusal_of("update place set confirmed_fare = null").contains(rule)
    expect refusal_of("update place set confirmed_fare = 900, confirmations = confirmations + 1")
      .contains(rule)

    // Nor can a fare get around the rule in a new row.
    expect refusal_of("""
      with gone as (delete from place where party_id = 1 returning *)
      insert into place (party_id, departure_id, position, status, fare, confirmed_fare)
      select party_id, departure_id, position, 'confirmed', fare, fare from gone
      """)
      .contains("new_place_is_unanswered")
    expect standing(karim, 1) == asked_again

    expect agree(hoda, 1, 1200).text_at("status") == "confirmed"
  })
}

test "a fare that has dropped can't be put back on the strength of the old confirmation" {
  with_booked_trip((_, hoda) => {
    _ = enter(hoda, 2, 300)
    _ = agree(hoda, 4, 600)
    _ = hoda.delete("/parties/4")
    expect refusal_of("update place set confirmed_fare = 800").contains("fare_rises_by_agreement")
  })
}

// Pauses every party and takes its place away, as if all were overdue.
fn pause_everyone() -> Text {
  refusal_of("""
    with paused as (update party set is_paused = true), gone as (delete from place)
    update departure set status = 'open'
    """)
}

test "the database lets a party be paused only if it's overdue, and then has no place" {
  with_crew((karim, hoda) => {
    _ = offer(karim)
    _ = enter(hoda, 4, 600)
    expect refusal_of("update party set is_paused = true").contains("paused_party_has_no_place")
    expect pause_everyone().contains("paused_only_when_overdue")

    // This is how the library words a refusal by the constraint only_asked_has_deadline.
    expect refusal_of("update place set answer_by = null") == "a value is invalid"

    if each(true, false) {
      _ = agree(hoda, 1, 2400)
      expect pause_everyone().contains("paused_only_when_overdue")
    } else {
      expect refusal_of("update place set answer_by = '2027-03-01 08:00Z'") == "accepted"
      expect pause_everyone() == "accepted"
    }
  })
}

test "the database refuses a landing's double" {
  with_server(() => {
    rule = "new_landing_is_no_double"
    expect refusal_of("insert into landing (name) values ('komombo')").contains(rule)
    expect refusal_of("insert into landing (name) values ('Esna'), ('ESNA')").contains(rule)
    expect refusal_of("insert into landing (name) values ('Kom Umbu')") == "accepted"
  })
}

test "the database keeps every landing that a party or a departure names on the list" {
  with_crew((karim, hoda) => {
    _ = enter(hoda, 2, 400)
    _ = offer(karim, Boat { landing_id: edfu })
    expect refusal_of("delete from landing where id = 1").contains("removed_landing_is_unused")
    expect refusal_of("delete from landing where id = 2")
      == "a link to another record doesn't allow this change"
    expect refusal_of("""
      insert into party (host_id, name, people, free_days, landing_ids, max_per_person)
      select host_id, name, people, free_days, array[1, 3], max_per_person from party
      """)
      .contains("party_names_listed_landings")
  })
}

test "a landing's key treats every character as the model does" {
  var expected = List<List<Text?>>()
  for code in 1..=0x10ffff {
    char = Char.of(u32(code)) else continue
    letters = model.letters_of("{char}")
    if letters != [char] {
      expected.push(["{code}", letters.map(letter => "{letter}").join("")])
    }
  }

  with_server(() => {
    changed = test_db.rows("""
      select code, landing_key(chr(code)) from generate_series(1, 1114111) code
      where case when code not between 55296 and 57343 then landing_key(chr(code)) <> chr(code) end
      order by code
      """)
    expect changed == expected
  })
}
