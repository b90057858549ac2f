// A new number that has another job's digits, as 4471 has J-4471's. Only the mechanic can tell
// whether they're one job, so she's asked.
import calls
import ../share/jobs { JobNumber, job_digits, job_key, similar_job_code }
import ./access
import ./repairs { RepairSummary, summary }
import ./state { State }

// `different_from` has the jobs that she was shown, so it doesn't answer for one that came in
// later.
pub type Answer = not_given | same_as(job: Text) | different_from(jobs: List<Text>)

const most_shown = 5

// Gives the jobs to ask her about.
export query list(db: State, number: JobNumber) -> List<RepairSummary> {
  latest_similar(db, number).map(job => summary(db, job, access.repair(db, job)))
}

// Gives the newest first. A later report has a higher id, even if the clock has been set back.
fn latest_similar(db: State, number: Str) -> List<Text> {
  claim every job in result { is_similar(db, job, number) }
  claim every job: Text {
    if is_similar(db, job, number) { not result.is_empty() }
  }

  jobs = db.repairs.all_with_key(it => it.digits, job_digits(number)).keys()
  var latest = jobs.sorted_by(job => db.repairs.get(job)?.reports[0].id else never).reversed()
  latest.truncate(most_shown)
  latest
}

// Returns the key of the job that a report belongs to, or none if she has to be asked.
pub fn job_meant(db: State, number: Str, answer: Answer) -> Text? {
  spec own = job_key(number)
  spec is_picked = answer is :same_as(job) and is_similar(db, job, number)
  claim if is_picked {
    answer is :same_as(job) and result == job
  } else {
    result is none or result == own
  }

  // She's only asked about a new number that has some job's digits.
  claim if result is none {
    not db.repairs.has(own) and any job: Text { is_similar(db, job, number) }
  }

  // Such a number never makes a new job unless she has said that it's different.
  claim if result is some(meant)
      and not db.repairs.has(meant)
      and answer is not :different_from(_) {
    every job: Text { not is_similar(db, job, number) }
  }

  if answer is :same_as(job)
      and db.repairs.get(job) is some(picked)
      and job_digits(picked.number) == job_digits(number) {
    return job
  }

  ruled_out: List<Text> = if answer is :different_from(jobs) { jobs } else { [] }
  is_clear =
    db.repairs.has(job_key(number)) or latest_similar(db, number).all(job => ruled_out.has(job))
  if is_clear { job_key(number) } else { none }
}

spec fn is_similar(db: State, job: Text, number: Str) -> Bool {
  db.repairs.row(job) is some(repair) and job_digits(repair.number) == job_digits(number)
}

pub fn question() -> calls.CallError {
  calls.invalid("A job in the book has the same digits. Say whether it's yours.")
    .with_code(similar_job_code)
}
