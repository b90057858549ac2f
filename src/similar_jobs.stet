// A new number that has another job's digits, as 4471 has J-4471's. Only the mechanic can tell
// whether they're one job, so she's asked.
import calls
import ../share/jobs { JobKey, JobNumber, job_digits, job_key, similar_job_code }
import ./job_summary { JobSummary, summarize }
import ./state { State, is_in_book }
import ./timeline { latest_few }

// `different_from` has the jobs that she was shown, so it doesn't answer for one that came in
// later.
pub type Answer = not_given | same_as(job: JobKey) | different_from(jobs: List<JobKey>)

// Gives the jobs to ask her about. `correcting` is a job that's being given this number, which she
// isn't asked about.
export query list(db: State, number: JobNumber, correcting: JobKey? = none) -> List<JobSummary> {
  latest_few(db, similar(db, number, correcting)).map(key => summarize(db, key))
}

fn similar(db: State, number: Str, correcting: JobKey?) -> List<JobKey> {
  claim every key: Text { result.has(key) == is_similar(db, key, number, correcting) }

  recorded = db.repairs.all_with_key(it => it.digits, job_digits(number)).keys()
  (recorded + unrecorded_with(db, job_digits(number))).filter(key => key != correcting)
}

fn unrecorded_with(db: State, digits: Text) -> List<JobKey> {
  claim every key: Text { result.has(key) == is_unrecorded_with(db, key, digits) }

  db.jobs.all_with_key(it => it.digits, digits).to_list().map(row => row.1.key())
}

// Returns the job that a number stands for, or none if she has to be asked.
pub fn job_meant(db: State, number: Str, answer: Answer, correcting: JobKey? = none) -> JobKey? {
  spec own = job_key(number)
  spec is_picked = answer is :same_as(key) and is_similar(db, key, number, correcting)
  claim if is_picked {
    answer is :same_as(key) and result == key
  } else {
    result is none or result == own
  }

  // She's only asked about a new number that has some job's digits.
  claim if result is none {
    not is_in_book(db, own) and any key: Text { is_similar(db, key, number, correcting) }
  }

  // Such a number never makes a new job unless she has said that it's different.
  claim if result is some(meant)
      and not is_in_book(db, meant)
      and answer is not :different_from(_) {
    every key: Text { not is_similar(db, key, number, correcting) }
  }

  if existing_job(db, number, answer, correcting) is some(key) { return key }
  ruled_out: List<JobKey> = if answer is :different_from(keys) { keys } else { [] }
  is_clear = latest_few(db, similar(db, number, correcting)).all(key => ruled_out.has(key))
  if is_clear { job_key(number) } else { none }
}

// Returns the job that she has picked, or else the one that has her number.
pub fn existing_job(db: State, number: Str, answer: Answer, correcting: JobKey? = none) -> JobKey? {
  if answer is :same_as(key) and similar(db, number, correcting).has(key) { return key }
  if db.has_job(job_key(number)) { job_key(number) } else { none }
}

spec fn is_similar(db: State, key: Text, number: Str, correcting: JobKey?) -> Bool {
  if key == correcting { return false }
  (db.repairs.row(key) is some(repair) and job_digits(repair.number) == job_digits(number))
    or is_unrecorded_with(db, key, job_digits(number))
}

spec fn is_unrecorded_with(db: State, key: Text, digits: Text) -> Bool {
  any id: Text {
    db.jobs.row(id) is some(opened)
      and opened.key() == key
      and opened.stage is not :recorded
      and job_digits(opened.label.number) == digits
  }
}

pub fn question() -> calls.CallError {
  calls.invalid("A job in the book has the same digits. Say whether it's yours.")
    .with_code(similar_job_code)
}
