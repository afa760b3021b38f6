import keys
import sql
import server/scenarios
import server/test_db
import ./scenes { offer, standing, test_keys, with_booked_trip }

with scenarios
with Keys, keys.KeyChecks = test_keys()

// Returns why the database refused a write that no route would make.
fn refusal_of(write: sql.Statement) -> Text {
  with db.Pool = db.new_pool(), db.Db = test_db.of_scene() {
    db.transaction(tx => tx.execute(write)) catch e { return "{e}" }
  }

  "accepted"
}

test "the database refuses a write that breaks a rule" {
  with_booked_trip((karim, _) => {
    _ = offer(karim)
    expect refusal_of("update departure set seats = 5").contains("boat_is_not_overfull")
    expect refusal_of("update place set fare = 800.01").contains("fares_add_up")
    expect refusal_of("update place set confirmed_fare = 800.01").contains("bookings_add_up")
    expect refusal_of("update party set max_per_person = 399.99").contains("place_suits_party")
    expect refusal_of("update departure set landing_id = 2").contains("place_suits_party")
    expect refusal_of("update departure set nights = 2").contains("place_suits_party")

    // This is how the library words a refusal by the constraint one_boat_each.
    expect refusal_of("update departure set status = 'booked'") == "it already exists"

    expect refusal_of("update departure set nights = 1, seats = 6") == "accepted"
    expect standing(karim, 1) == "booked, 1 booked 800, 2 booked 800, 3 booked 800"
  })
}
