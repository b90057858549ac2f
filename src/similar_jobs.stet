// A new number that has another job's digits, as 4471 has J-4471's. Only the mechanic can tell
// whether they're one job, so she's asked.
import calls
import ../share/jobs { JobNumber, job_digits, job_key, similar_job_code }
import ./job_summary { JobSummary, summarize }
import ./state { State, is_in_book }
import ./timeline { latest_few }

// `different_from` has the jobs that she was shown, so it doesn't answer for one that came in
// later.
pub type Answer = not_given | same_as(job: Text) | different_from(jobs: List<Text>)

// Gives the jobs to ask her about. `correcting` is the key of a job that's being given this number,
// which she isn't asked about.
export query list(db: State, number: JobNumber, correcting: Text? = none) -> List<JobSummary> {
  latest_few(db, similar(db, number, correcting)).map(job => summarize(db, job))
}

fn similar(db: State, number: Str, correcting: Text?) -> List<Text> {
  claim every job: Text { result.has(job) == is_similar(db, job, number, correcting) }

  recorded = db.repairs.all_with_key(it => it.digits, job_digits(number)).keys()
  (recorded + unrecorded_with(db, job_digits(number))).filter(job => job != correcting)
}

fn unrecorded_with(db: State, digits: Text) -> List<Text> {
  claim every job: Text { result.has(job) == is_unrecorded_with(db, job, digits) }

  db.jobs.all_with_key(it => it.digits, digits).to_list().map(row => row.1.key())
}

// Returns the key of the job that a number stands for, or none if she has to be asked.
pub fn job_meant(db: State, number: Str, answer: Answer, correcting: Text? = none) -> Text? {
  spec own = job_key(number)
  spec is_picked = answer is :same_as(job) and is_similar(db, job, number, correcting)
  claim if is_picked {
    answer is :same_as(job) and result == job
  } else {
    result is none or result == own
  }

  // She's only asked about a new number that has some job's digits.
  claim if result is none {
    not is_in_book(db, own) and any job: Text { is_similar(db, job, number, correcting) }
  }

  // Such a number never makes a new job unless she has said that it's different.
  claim if result is some(meant)
      and not is_in_book(db, meant)
      and answer is not :different_from(_) {
    every job: Text { not is_similar(db, job, number, correcting) }
  }

  if existing_job(db, number, answer, correcting) is some(job) { return job }
  ruled_out: List<Text> = if answer is :different_from(jobs) { jobs } else { [] }
  is_clear = latest_few(db, similar(db, number, correcting)).all(job => ruled_out.has(job))
  if is_clear { job_key(number) } else { none }
}

// Returns the key of the job that she has picked, or else of the one that has her number.
pub fn existing_job(db: State, number: Str, answer: Answer, correcting: Text? = none) -> Text? {
  if answer is :same_as(job) and similar(db, number, correcting).has(job) { return job }
  if db.has_job(job_key(number)) { job_key(number) } else { none }
}

spec fn is_similar(db: State, job: Text, number: Str, correcting: Text?) -> Bool {
  if job == correcting { return false }
  (db.repairs.row(job) is some(repair) and job_digits(repair.number) == job_digits(number))
    or is_unrecorded_with(db, job, job_digits(number))
}

spec fn is_unrecorded_with(db: State, job: Text, digits: Text) -> Bool {
  any id: Text {
    db.jobs.row(id) is some(opened)
      and opened.key() == job
      and opened.stage is not :recorded
      and job_digits(opened.details.number) == digits
  }
}

pub fn question() -> calls.CallError {
  calls.invalid("A job in the book has the same digits. Say whether it's yours.")
    .with_code(similar_job_code)
}
