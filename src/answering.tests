// The time that a party has to answer, and what happens when it's missed.
import keys
import server/scenarios { Reply, TestClient }
import ./scenes { departure_json, test_keys, with_crew }

with scenarios
with Keys, keys.KeyChecks = test_keys()

fn timed_json(minutes: Str = "60", day: Int = 9) -> Text {
  departure_json(day).replace("}", ",\"answer_minutes\":{minutes}}")
}

fn offer_timed(captain: TestClient, minutes: Str = "60", day: Int = 9) -> Reply {
  captain.post("/departures", timed_json(minutes, day))
}

test "a captain may give parties from a minute to a week to answer" {
  with_crew((karim, _) => {
    for minutes in ["0", "10081", "1.5", `"60"`, "-1", "true"] {
      expect (minutes, offer_timed(karim, minutes).status()) == (minutes, 400)
    }

    for minutes in ["1", "10080", "null"] {
      reply = offer_timed(karim, minutes)
      expect reply.status() == 201 and reply.json_at("answer_minutes") == minutes
    }

    expect karim.post("/departures", departure_json()).json_at("answer_minutes") == "null"
  })
}
