// Requests that are under way just as a boat leaves.
import keys
import tasks
import server/scenarios { TestClient, checkpoint }
import ./scenes { agree, departure_json, enter, standing, test_keys, with_crew }

with scenarios
with Keys, keys.KeyChecks = test_keys()

// 11:00:40 in Aswan on the scene's first day, which is well clear of the job that closes
// departures.
const leaves_at_ms = 1_803_891_640_000

// Starts with two couples booked on departure 1, which is about to leave.
fn with_boat_at_the_quay(scene: fn(TestClient, TestClient)) {
  with_crew((karim, hoda) => {
    _ = karim.post("/departures", departure_json(day: 1).replace("09:00", "11:00:40"))
    for _ in 0..2 { _ = enter(hoda, 2, 600, days: [1]) }
    for id in [1, 2] { _ = agree(hoda, id, 1200) }
    expect standing(karim, 1) == "booked, 1 booked 1200, 2 booked 1200"
    scene(karim, hoda)
  })
}

fn wait_until(before_leaving: Duration) {
  scenarios.wait(Duration.from_ms(leaves_at_ms - checkpoint().at) - before_leaving)
}

test "a withdrawal that's still waiting for its turn when the boat leaves is refused" {
  with_boat_at_the_quay((karim, hoda) => {
    // A slow database has another party's entry keep the turn until after the boat has left.
    scenarios.set_peer("sql", :slow(500ms))
    (_, withdrawal) = tasks.all(
      () => {
        wait_until(before_leaving: 4s)
        enter(hoda, 2, 600, days: [2])
      },
      () => {
        wait_until(before_leaving: 2s)
        hoda.delete("/parties/1")
      },
    )

    scenarios.set_peer("sql", :ok)
    expect standing(karim, 1) == "booked, 1 booked 1200, 2 booked 1200"
    expect withdrawal.text_at("code") == "has_left"
  })
}
