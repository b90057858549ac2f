// What else a job's truck has been in for.
import ../share/jobs { truck_key }
import ./job { Job }
import ./job_summary { JobSummary, summarize }
import ./repairs { RepairSummary }
import ./state { State }
import ./timeline { latest_few, opening, recording }

// Gives the latest few, the newest first.
pub fn other_jobs(db: State, summary: JobSummary) -> List<JobSummary> {
  truck = truck_key(summary.truck)
  if truck.is_empty() { return [] }
  recorded = db.repairs.all_with_key(it => it.truck, truck).keys()
  unrecorded = db.jobs.all_with_key(it => it.truck, truck).map(row => row.value().key())
  others = (recorded + unrecorded).filter(key => key != summary.job)
  latest_few(db, others).map(key => summarize(db, key))
}

// A cause that was the truck's answer shortly before, with the latest repair that it was.
pub data Mark { key cause_id: Text, repair: RepairSummary }

const mark_window = 24h * 30

// A mark goes by when the other job was recorded, since that's when its answer was known.
pub fn marks(db: State, id: Str, job: Job, truck_name: Str) -> List<Mark> {
  (opened, symptom_id, truck) = (opening(id, job), job.symptom_id, truck_key(truck_name))
  visits = db.repairs.all_by(it => it.visit).under((symptom_id, truck))
  recent = visits.from((symptom_id, truck, opened.at - mark_window)).to_list()

  var found = List<Mark>()
  for (key, repair) in reverse recent.sorted_by(((_, repair)) => recording(repair).order) {
    if opened.is_before(recording(repair)) { continue }
    if found.any(it => it.cause_id == repair.cause_id) { continue }
    found.push(Mark { cause_id: repair.cause_id, repair: repairs.summary(db, key, repair) })
  }

  found
}
