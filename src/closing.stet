// Once a minute, pauses the parties that are overdue and closes the departures whose time has come.
// Each may take as much matching as any request, which is more than `jobs_sql.every` allows. So it
// only adds a job, which has its own limits.
import json { Json }
import tasks
import server/db
import server/http
import server/jobs
import server/jobs_sql
import ./dispatch { max_matching_time }

data Closing {}
Closing is Json { is_saved = true }

data Closings {}

Closings is jobs_sql.Queue<Text> {
  name = "closings"
  Value = Closing
}

pub fn add_jobs(edit router: http.Router<Text>) {
  router.background(() => {
    jobs_sql.every("close departures", 1m, tx => Closings {}.add(edit tx, "service", Closing {}))
  })

  router.background(() => {
    Closings {}.run_calls(:exact, (_: Text, _: jobs.Job<Closing>) => close(), jobs.Options {
      limits: tasks.Limits { cpu: :total(max_matching_time * 2) },
      lease: max_matching_time * 3,  // It can't be renewed during the matching.
      give_up: :after(1m),           // By then there's another.
      max_concurrent: 1,
    })
  })
}

fn close() {
  // Taking a turn does the pausing. That's saved by itself, so the closing has a whole turn.
  db.transaction(tx => { _ = dispatch.take_turn(edit tx) })
  db.transaction(tx => {
    turn = dispatch.take_turn(edit tx)
    dispatch.close_departures(edit tx, turn)
  })
}
