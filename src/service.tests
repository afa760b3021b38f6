// Compares the whole server with the plain model, over drawn requests.
import keys
import random
import server/scenarios
import ./model { Model }
import ./scenes { test_keys, with_server }
import ./towns { Town, draw_request, expected_lists }

with scenarios
with Keys, keys.KeyChecks = test_keys()

test "after each request and each day, everyone is shown just what the model says" (seed: u64) {
  set_time_limit(5m)
  with_server(() => {
    town = Town()
    var rng = random.new(seed), model = Model {}
    for step in 1..=60 {
      if step % 20 == 0 {
        scenarios.move_clock(scenarios.day)
        scenarios.wait(5s)
        model.pass_a_day()
      } else {
        request = draw_request(edit rng, model)
        expect (request, town.answer(request)) == (request, model.answer(request))
      }

      expected = expected_lists(model)
      for at, list in town.lists() { expect (step, list) == (step, expected[at]) }
    }
  })
}
