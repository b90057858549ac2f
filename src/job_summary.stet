// Any job in a line or two, whether it was opened, recorded or both.
import ./access
import ./account
import ./repair { Repair }
import ./repairs
import ./state { State }

// A job's `id` is the address of its page. One that's recorded is shown on its repair's.
pub type Fate =
  | open(id: Text)
  | closed(id: Text, reason: Text)
  | recorded(cause: Text, is_struck: Bool)

// `job` is its key, and `at` is when it was opened or else recorded. `mechanics` are those who
// reported it, or else its opener.
pub data JobSummary {
  key job: Text,
  number: Text,
  truck: Text,
  symptom: Text,
  mechanics: Text,
  at: Moment,
  fate: Fate,
}

pub fn summarize(db: State, job: Str) -> JobSummary {
  if db.opened_job(job) is some((id, found)) and found.stage is not :recorded {
    return JobSummary {
      job,
      number: found.details.number,
      truck: found.details.truck,
      symptom: access.symptom(db, found.symptom_id).details.title,
      mechanics: account.name_of(db, found.opener_id),
      at: found.opened_at,
      fate: if found.stage is :closed(closing) { :closed(id, closing.reason) } else { :open(id) },
    }
  }

  recorded = access.repair(db, job)
  repair = repairs.summary(db, job, recorded)
  JobSummary {
    job,
    number: repair.number,
    truck: repair.truck,
    symptom: repair.symptom,
    mechanics: repair.mechanics,
    at: began_at(db, job, recorded),
    fate: :recorded(repair.cause, repair.status is :struck),
  }
}

// A job begins when it's opened, or else when it's recorded.
pub fn began_at(db: State, job: Str, repair: Repair) -> Moment {
  db.opened_job(job)?.1.opened_at else repair.recorded_at()
}

const most_shown = 5

// Gives the newest of these jobs first, by when each was opened or else recorded.
pub fn latest_few(db: State, jobs: [Text]) -> List<Text> {
  claim every job in result { jobs.has(job) }
  claim result.size == min(jobs.size, 5)

  var latest = jobs.sorted_by(job => first_id(db, job)).reversed()
  latest.truncate(most_shown)
  latest
}

// A job that began later has a higher id, even within one millisecond or if the clock has been set
// back.
pub fn first_id(db: State, job: Str) -> Text {
  // The desk and its claim both call this, so they'd agree on a mistake here.
  claim if db.jobs.row(result)?.key() != job {
    db.repairs.row(job)?.reports[0].id == result
      and every id: Text { db.jobs.row(id)?.key() != job }
  }

  if db.opened_job(job) is some((id, _)) { return id }
  db.repairs.get(job)?.reports[0].id else panic("a job is either opened or recorded")
}
