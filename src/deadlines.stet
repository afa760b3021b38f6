// How long a party has to answer.
import sql { Row }
import ./fares { Pounds }
import ./groups { Place }

// Up to a week.
pub type AnswerMinutes = Int where 1 <= it <= 10_080

// What a departure's deadlines depend on.
pub data Timing { leaves_at: Moment, answer_minutes: AnswerMinutes? }
pub Timing is Row

// What a party has been asked for, and by when.
pub data Asking { fare: Pounds, answer_by: Moment }

// Returns the deadline of a party whose time starts now.
fn Timing.deadline_from(self, now: Moment) -> Moment {
  claim result <= @leaves_at
  claim if @answer_minutes is some(minutes) {
    due = now.micros() + minutes * 60_000_000
    result.micros() == min(due.ceil_div(1_000_000) * 1_000_000, @leaves_at.micros())
  } else {
    result == @leaves_at
  }

  minutes = @answer_minutes else return @leaves_at
  min((now + 1m * minutes).round_up(1s), @leaves_at)
}

// Returns a place's deadline after a change. `earlier` is none unless the party had this place
// before, and was being asked.
pub fn Timing.answer_by(self, place: Place, earlier: Asking?, now: Moment) -> Moment? {
  claim (result is not none) == (place.status() == :asked)
  claim if result is some(deadline) {
    if earlier is some(was) and place.fare <= was.fare {
      deadline == was.answer_by
    } else {
      deadline == @deadline_from(now)
    }
  }

  if place.status() != :asked { return none }
  if earlier is some(was) and place.fare <= was.fare { return was.answer_by }
  @deadline_from(now)
}

// Whatever happens to its fare, a party can rely on the time that it was shown.
pub proof fn deadline_is_never_brought_forward(
  timing: Timing,
  place: Place,
  was: Asking,
  asked_at: Moment,
  now: Moment,
) {
  require asked_at <= now, was.answer_by == timing.deadline_from(asked_at)
  claim if timing.answer_by(place, was, now) is some(deadline) { deadline >= was.answer_by }
}
