// What else a job's truck has been in for.
import ../share/jobs { truck_key }
import ./job { Job }
import ./job_summary { JobSummary, latest_few, summarize }
import ./repairs { RepairSummary }
import ./state { State }

// Gives the latest few, the newest first.
pub fn other_jobs(db: State, job: JobSummary) -> List<JobSummary> {
  truck = truck_key(job.truck)
  if truck.is_empty() { return [] }
  recorded = db.repairs.all_with_key(it => it.truck, truck).keys()
  unrecorded = db.jobs.all_with_key(it => it.truck, truck).map(row => row.value().key())
  others = (recorded + unrecorded).filter(other => other != job.job)
  latest_few(db, others).map(other => summarize(db, other))
}

// A cause that was the truck's answer shortly before, with the latest repair that it was.
pub data Mark { key cause_id: Text, repair: RepairSummary }

const mark_window = 24h * 30

pub fn marks(db: State, id: Str, job: Job, truck: Str) -> List<Mark> {
  (symptom_id, key) = (job.symptom_id, truck_key(truck))
  visits = db.repairs.all_by(it => it.visit).under((symptom_id, key))
  recent = visits.from((symptom_id, key, job.opened_at - mark_window)).to_list()

  // Ids say which came first, even within one millisecond or if the clock has been set back.
  var found = List<Mark>()
  for (other, repair) in reverse recent.sorted_by(it => copy it.1.reports[0].id) {
    if repair.reports[0].id > id or found.any(it => it.cause_id == repair.cause_id) { continue }
    found.push(Mark { cause_id: repair.cause_id, repair: repairs.summary(db, other, repair) })
  }

  found
}
