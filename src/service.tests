// Compares the whole server with the plain model, over drawn requests.
import keys
import random
import tasks
import server/scenarios
import ./model { Model, Request }
import ./scenes { test_keys, with_server }
import ./towns { Town, draw_office_request, draw_request, expected_lists }

with scenarios
with Keys, keys.KeyChecks = test_keys()

// The job that closes departures starts up to ten seconds after it's due.
const job_delay = 15s

fn compare_in_turn(seed: u64, draw: fn(edit random.Rng, Model) -> Request) {
  with_server(() => {
    town = Town()
    var rng = random.new(seed), model = Model {}
    for step in 1..=60 {
      if step % 20 == 0 {
        scenarios.move_clock(scenarios.day)
        scenarios.wait(job_delay)
        model.today += 1
        model.close_departures()
      } else {
        request = draw(edit rng, model)
        expect (request, town.answer(request)) == (request, model.answer(request))
      }

      expected = expected_lists(model)
      for at, list in town.lists() { expect (step, list) == (step, expected[at]) }
    }
  })
}

test "after each request and each day, everyone is shown just what the model says" (seed: u64) {
  set_time_limit(5m)
  compare_in_turn(seed, draw_request)
}

test "the office's requests do just what the model says" (seed: u64) {
  set_time_limit(5m)
  compare_in_turn(seed, draw_office_request)
}

// ## Races

// A request and the answer that it got, or the job that closes departures.
type Event = answered(Request, Text) | closing

// Returns the model after each order of the events that explains their answers and these lists.
// They may differ in what no list shows yet, such as who joined a group first.
fn explain(model: Model, events: [Event], lists: [Text]) -> List<Model> {
  if events.is_empty() {
    return if expected_lists(model) == lists { [model] } else { [] }
  }

  var found = List<Model>()
  for at, event in events {
    var next = copy model
    match event {
      :answered(request, answer) => if next.answer(request) != answer { continue }
      :closing => next.close_departures()
    }

    found += explain(next, events[..at] + events[at + 1..], lists)
  }

  found
}

// Each seed has its own requests, and its own order of the server's tasks.
fn compare_in_races(seed: u64, draw: fn(edit random.Rng, Model) -> Request) {
  with_server(() => {
    town = Town()
    var rng = random.new(seed), models: List<Model> = [Model {}]
    for round in 1..=10 {
      is_new_day = round % 5 == 0
      calls = List.filled_by(4, _ => {
        (draw(edit rng, models[0]), 1ms * rng.below(if is_new_day { 10_000 } else { 3 }))
      })

      if is_new_day {
        // A slow database stretches each transaction, so that the job often falls inside one.
        scenarios.set_peer("sql", :slow(100ms))
        scenarios.move_clock(scenarios.day)
        for edit model in models { model.today += 1 }
      }

      var events = tasks.map(calls, ((request, delay)) => {
        scenarios.wait(delay)
        Event.answered(request, town.answer(request))
      })

      if is_new_day {
        scenarios.set_peer("sql", :ok)
        scenarios.wait(job_delay)
        events.push(:closing)
      }

      lists = town.lists()
      explained = models.flat_map(model => explain(model, events, lists))
      if explained.is_empty() { panic("no order of {events} gives {lists}") }
      models.clear()
      for model in explained { models.push_unique(model) }
    }
  })
}

test "requests that race each other and a boat's leaving act as if they came in turn" (seed: u64) {
  set_time_limit(5m)
  compare_in_races(seed, draw_request)
}

test "the office's requests act as if they came in turn, when they race" (seed: u64) {
  set_time_limit(5m)
  compare_in_races(seed, draw_office_request)
}
