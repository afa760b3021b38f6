// Compares the whole server with the plain model, over drawn requests.
import keys
import random
import tasks
import server/scenarios
import server/test_db
import ./draws {
  draw_crowding_request, draw_office_request, draw_request, draw_resizing_request,
  draw_timed_request,
}
import ./model { Departure, Model, Place, Request, first_hour }
import ./scenes { let_the_job_run, test_keys, with_server }
import ./towns { Town }
import ./views { expected_lists }

with scenarios
with Keys, keys.KeyChecks = test_keys()

fn is_turn_taken() -> Bool {
  locks = test_db.rows("""
    select 1 from pg_locks join pg_database on oid = database
    where datname = current_database() and locktype = 'advisory'
      and objid::int4 = hashtext(current_schema() || ' matching')
    """)
  not locks.is_empty()
}

// A real turn lasts seconds. If the night passed inside one of the job's, it would close today's
// departures, and give their parties deadlines that go by yesterday.
fn move_to_next_day(model: Model) {
  while is_turn_taken() { scenarios.wait(10ms) }
  scenarios.move_clock(scenarios.day - 1h * (model.hour - first_hour))
}

fn compare_in_turn(
  seed: u64,
  draw: fn(edit random.Rng, Model) -> Request,
  hours_pass: Bool = false,
) {
  with_server(() => {
    town = Town()
    var rng = random.new(seed), model = Model {}
    for step in 1..=60 {
      if step % 20 == 0 {
        move_to_next_day(model)
        let_the_job_run()
        model.begin_next_day()
        model.close_departures()
      } else {
        request = draw(edit rng, model)

        // The request may be for a party that's now overdue, and comes before the job does.
        is_new_hour = hours_pass and step % 4 == 0
        if is_new_hour {
          scenarios.move_clock(1h)
          model.pass_an_hour()
        }

        answer = town.answer(request)
        expect (request, answer) == (request, model.answer(request))
        if is_new_hour and answer != "done" { let_the_job_run() }
      }

      expected = expected_lists(model)
      for at, list in town.lists() { expect (step, list) == (step, expected[at]) }
    }
  })
}

test "after each request and each day, everyone is shown just what the model says" (seed: u64) {
  set_time_limit(5m)
  compare_in_turn(seed, draw_request)
}

test "the office's requests do just what the model says" (seed: u64) {
  set_time_limit(5m)
  compare_in_turn(seed, draw_office_request)
}

test "parties are given their times, paused and resumed just as the model says" (seed: u64) {
  set_time_limit(5m)
  compare_in_turn(seed, draw_timed_request, hours_pass: true)
}

test "parties are resized just as the model says" (seed: u64, hours_pass: Bool) {
  set_time_limit(5m)
  compare_in_turn(seed, draw_resizing_request, hours_pass)
}

// ## Rare changes

// Finding one is slow and always succeeds, so these tests only run with a few seeds.
const seed_count = 20

type Step = send(Request) | pass_an_hour

// Draws towns on the model alone, until a step makes the kind of change that's wanted.
fn draw_until(
  seed: Int,
  draw: fn(edit random.Rng, Model) -> Request,
  is_wanted: fn(Model, Model) -> Bool,
) -> List<Step> {
  var rng = random.new(u64(seed))
  for _ in 0..10_000 {
    var model = Model {}, steps = List<Step>()
    for count in 1..=30 {
      before = copy model
      if count % 10 == 0 {
        model.pass_an_hour()
        steps.push(:pass_an_hour)
      } else {
        request = draw(edit rng, model)
        _ = model.answer(request)
        steps.push(:send(request))
      }

      if is_wanted(before, model) { return steps }
    }
  }

  panic("no town had such a change")
}

fn compare_after(steps: [Step]) {
  with_server(() => {
    town = Town()
    var model = Model {}
    for step in steps {
      match step {
        :send(request) => expect (request, town.answer(request)) == (request, model.answer(request))
        :pass_an_hour => {
          scenarios.move_clock(1h)
          let_the_job_run()
          model.pass_an_hour()
        }
      }
    }

    expected = expected_lists(model)
    for at, list in town.lists() { expect list == expected[at] }
  })
}

// Whether the test holds of some departure, as it was before a change and as it is after.
fn any_departure(before: Model, after: Model, holds: fn(Departure, Departure) -> Bool) -> Bool {
  before.departures.any(was => after.departures.any(now => now.id == was.id and holds(was, now)))
}

test "the first parties of a group are booked without the rest, as the model says" {
  set_time_limit(5m)
  seed = each(0..seed_count)
  compare_after(draw_until(seed, draw_resizing_request, (before, after) => {
    any_departure(before, after, (was, now) => {
      booked = now.places.filter(place => place.is_booked).map(place => place.party)
      0 < booked.size < now.places.size
        and booked != was.places.filter(place => place.is_booked).map(place => place.party)
    })
  }))
}

test "a group that an emptied departure could take goes where the model says" {
  set_time_limit(5m)
  (is_by_pause, seed) = (each(true, false), each(0..seed_count))
  compare_after(draw_until(seed, draw_timed_request, (before, after) => {
    (after.hour > before.hour) == is_by_pause and any_departure(before, after, (was, now) => {
      not was.places.is_empty() and now.places.is_empty() and after.departures.any(other => {
        parties = other.places.map(place => place.party)
        was.works_for(parties)
          and parties.all(party => was.suits(party) and before.departure_of(party.id) is none)
      })
    })
  }))
}

test "parties give way to a resize, and are matched again, as the model says" {
  set_time_limit(5m)
  (finds_another, seed) = (each(true, false), each(0..seed_count))
  compare_after(draw_until(seed, draw_resizing_request, (before, after) => {
    any_departure(before, after, (was, now) => {
      is_resized = now.places.any(place => {
        was.place_of(place.party.id) is some(earlier) and earlier.party.people != place.party.people
      })

      is_resized and was.places.any(place => {
        now.place_of(place.party.id) is none
          and (after.departure_of(place.party.id) is not none) == finds_another
      })
    })
  }))
}

// It has confirmed, and needs a party from another boat, without which it can't afford its own.
fn is_kept_by_a_transfer(place: Place, departure: Departure, before: Model) -> Bool {
  others = departure.places.map(each => each.party).filter(party => {
    (before.departure_of(party.id)?.id else departure.id) == departure.id
  })

  place.agreed is not none
    and place.party.limit * others.sum(party => party.people) < departure.price
}

test "parties that boats exchange in a pause keep their confirmations as the model says" {
  set_time_limit(5m)
  (is_behind_a_newcomer, seed) = (each(true, false), each(0..seed_count))
  compare_after(draw_until(seed, draw_crowding_request, (before, after) => {
    any_departure(before, after, (was, now) => {
      now.places.any(place => is_kept_by_a_transfer(place, now, before))
        and (was.place_of(now.places[0].party.id) is none) == is_behind_a_newcomer
    })
  }))
}

// ## Races

// A request and the answer that it got, or the job that closes departures.
type Event = answered(Request, Text) | closing

// Returns the model after each order of the events that explains their answers and these lists.
// They may differ in what no list shows yet, such as who joined a group first.
fn explain(model: Model, events: [Event], lists: [Text]) -> List<Model> {
  if events.is_empty() {
    return if expected_lists(model) == lists { [model] } else { [] }
  }

  var found = List<Model>()
  for at, event in events {
    var next = copy model
    match event {
      :answered(request, answer) => if next.answer(request) != answer { continue }
      :closing => next.close_departures()
    }

    found += explain(next, events[..at] + events[at + 1..], lists)
  }

  found
}

// Each seed has its own requests, and its own order of the server's tasks.
fn compare_in_races(
  seed: u64,
  draw: fn(edit random.Rng, Model) -> Request,
  hours_pass: Bool = false,
) {
  with_server(() => {
    town = Town()
    var rng = random.new(seed), models: List<Model> = [Model {}]
    for round in 1..=10 {
      is_new_day = round % 5 == 0
      is_job_due = is_new_day or hours_pass
      calls = List.filled_by(4, _ => {
        (draw(edit rng, models[0]), 1ms * rng.below(if is_job_due { 10_000 } else { 3 }))
      })

      // A slow database stretches each transaction, so that the job often falls inside one.
      if is_job_due { scenarios.set_peer("sql", :slow(100ms)) }
      if is_new_day {
        move_to_next_day(models[0])
        for edit model in models { model.begin_next_day() }
      } else if hours_pass {
        scenarios.move_clock(1h)
        for edit model in models { model.pass_an_hour() }
      }

      var events = tasks.map(calls, ((request, delay)) => {
        scenarios.wait(delay)
        Event.answered(request, town.answer(request))
      })

      if is_job_due {
        scenarios.set_peer("sql", :ok)
        let_the_job_run()
      }

      if is_new_day { events.push(:closing) }
      lists = town.lists()
      explained = models.flat_map(model => explain(model, events, lists))
      if explained.is_empty() { panic("no order of {events} gives {lists}") }
      models.clear()
      for model in explained { models.push_unique(model) }
    }
  })
}

test "requests that race each other and a boat's leaving act as if they came in turn" (seed: u64) {
  set_time_limit(5m)
  compare_in_races(seed, draw_request)
}

test "the office's requests act as if they came in turn, when they race" (seed: u64) {
  set_time_limit(5m)
  compare_in_races(seed, draw_office_request)
}

test "requests that race each other and the pausing act as if they came after it" (seed: u64) {
  set_time_limit(5m)
  compare_in_races(seed, draw_timed_request, hours_pass: true)
}

test "resizes that race other requests act as if they came in turn" (seed: u64, hours_pass: Bool) {
  set_time_limit(5m)
  compare_in_races(seed, draw_resizing_request, hours_pass)
}
