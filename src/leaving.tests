// Requests that are under way just as a boat leaves.
import keys
import tasks
import server/scenarios { Reply, TestClient, checkpoint }
import server/test_db
import ./scenes {
  Boat, agree, enter, offer, resize, standing, test_keys, turn_down, with_booked_trip,
}

with scenarios
with Keys, keys.KeyChecks = test_keys()

// It leaves on the scene's first day, well clear of the job that closes departures.
const boat_at_the_quay = Boat { day: 1, time: "11:00:40" }
const leaves_at_ms = 1_803_891_640_000

fn wait_until(before_leaving: Duration) {
  scenarios.wait(Duration.from_ms(leaves_at_ms - checkpoint().at) - before_leaving)
}

// Sends a request in time, while another party's entry keeps the turn until the boat has left.
fn behind_a_slow_change(host: TestClient, send: fn() -> Reply) -> Reply {
  scenarios.set_peer("sql", :slow(500ms))
  (_, reply) = tasks.all(
    () => {
      wait_until(before_leaving: 4s)
      enter(host, 2, 600, days: [2])
    },
    () => {
      wait_until(before_leaving: 2s)
      send()
    },
  )

  scenarios.set_peer("sql", :ok)
  reply
}

test "a withdrawal that's still waiting for its turn when the boat leaves is refused" {
  with_booked_trip([2, 2], boat_at_the_quay, (karim, hoda) => {
    withdrawal = behind_a_slow_change(hoda, () => hoda.delete("/parties/1"))
    expect standing(karim, 1) == "booked, 1 booked 1200, 2 booked 1200"
    expect withdrawal.text_at("code") == "has_left"
  })
}

test "a departure whose time comes while it waits for its turn is refused" {
  with_booked_trip([2, 2], boat_at_the_quay, (karim, hoda) => {
    expect behind_a_slow_change(hoda, () => offer(karim, boat_at_the_quay)).text_at("code")
      == "bad_day"
  })
}

// Each of these would change departure 1, once a third couple is being asked.
type Change = arrive | confirm | decline | resize | withdraw | give_up | cancel

fn Change.send(self, karim: TestClient, hoda: TestClient) -> Reply {
  match self {
    :arrive => enter(hoda, 2, 600, days: [1])
    :confirm => agree(hoda, 3, 800)
    :decline => turn_down(hoda, 1)
    :resize => resize(hoda, 1, 3)
    :withdraw => hoda.delete("/parties/1")
    :give_up => karim.delete("/departures/1/parties/3")
    :cancel => karim.delete("/departures/1")
  }
}

// This doesn't wait for the slow database.
fn saved_group() -> List<List<Text?>> {
  test_db.rows("""
    select *, (select people from party where party.id = party_id)
    from departure left join place on departure_id = id
    order by party_id
    """)
}

// The boat leaves during each of a change's round trips to the database, and after all of them.
const most_round_trips = 24

test "a departure stays as it was when its time came, whatever was under way" {
  set_time_limit(10m)
  (change, head_start) = (each(Change.all), each(0..=most_round_trips))
  with_booked_trip([2, 2], boat_at_the_quay, (karim, hoda) => {
    _ = enter(hoda, 2, 600, days: [1])
    before = saved_group()
    scenarios.set_peer("sql", :slow(500ms))
    (reply, as_it_left) = tasks.all(
      () => {
        wait_until(before_leaving: 500ms * head_start + 250ms)
        change.send(karim, hoda)
      },
      () => {
        wait_until(before_leaving: 0s)
        saved_group()
      },
    )

    expect saved_group() == as_it_left
    if head_start == most_round_trips { expect as_it_left != before }
    if as_it_left != before {
      expect reply.status() is 200 | 201 | 204
    } else {
      expect reply.status() == 409 or (change is :arrive and reply.text_at("status") == "waiting")
    }
  })
}
