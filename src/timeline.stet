// When jobs were opened and recorded, and which came first.
import ../share/jobs { JobKey }
import ./job { Job }
import ./repair { Repair }
import ./state { State }

// `order` is the id that the store gave to the opening or the report. A later one has a higher id,
// even within one millisecond or if the clock has been set back. So `order` says which came first,
// and `at` is for showing dates and counting days.
pub data Event { order: Text, at: Moment }

pub fn Event.is_before(self, other: Event) -> Bool { @order < other.order }

pub fn opening(id: Str, job: Job) -> Event { Event { order: id, at: job.opened_at } }

pub fn recording(repair: Repair) -> Event {
  Event { order: repair.reports[0].id, at: repair.recorded_at() }
}

// A job begins when it's opened, or else when it's recorded.
pub fn beginning(db: State, key: Str) -> Event {
  // The desk and its claim both call this, so they'd agree on a mistake here.
  claim if db.jobs.row(result.order)?.key() != key {
    db.repairs.row(key)?.reports[0].id == result.order
      and every id: Text { db.jobs.row(id)?.key() != key }
  }

  if db.opened_job(key) is some((id, job)) { return opening(id, job) }
  recording(db.repairs.get(key) else panic("a job is either opened or recorded"))
}

const most_shown = 5

// Gives the jobs that began last, the newest first.
pub fn latest_few(db: State, keys: [JobKey]) -> List<JobKey> {
  claim every key in result { keys.has(key) }
  claim result.size == min(keys.size, 5)

  var latest = keys.sorted_by(key => beginning(db, key).order).reversed()
  latest.truncate(most_shown)
  latest
}
