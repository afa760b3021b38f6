// Every day and time is Aswan's, and is read from the database's clock so that all copies agree.
import error
import sql
import time { Date, TimeOfDay }
import server/db { Tx }
import server/row

const max_days_ahead = 730

// SQL's `now()` is when the transaction began, which may be long before it got its turn.
pub const now: Sql = "statement_timestamp()"

pub const today: Sql = "({now} at time zone 'Africa/Cairo')::date"

// A place's deadline, as in 2027-03-08T11:00:00+02:00.
pub const shown_answer_by: Sql = """
  btrim(to_json(answer_by at time zone 'Africa/Cairo')::text, '"')
    || to_char((answer_by at time zone 'Africa/Cairo') - (answer_by at time zone 'UTC'), '+HH24:MI')
  """

pub fn read_clock(edit tx: Tx) -> Moment { row.required(tx.one<Moment>("select {now}")) }

// Fails with 400 if a day is past, or so far off that it must be a slip.
pub fn check_days(edit tx: Tx, days: [Date]) {
  first = row.required(tx.one<Date>("select {today}"))
  error.check(
    days.all(day => 0 <= time.days_between(first, day) <= max_days_ahead),
    "A day has to be today or in the next two years.",
    code: "bad_day",
  )
}

// Returns when this day and time is. Fails with 400 unless that's still to come.
pub fn upcoming_moment(edit tx: Tx, day: Date, at: TimeOfDay) -> Moment {
  check_days(edit tx, [day])
  moment = tx.one<Moment>("""
    select moment
    from (select ({day}::date + {at}::time) at time zone 'Africa/Cairo' as moment) given
    where moment > {now}
    """)
  moment else fail error.bad_request("That time has passed.", code: "bad_day")
}
