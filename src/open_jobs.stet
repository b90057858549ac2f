// Opening a job, so that the next shift can pick it up.
import calls
import server/backend { Tx, User }
import ../share/jobs { JobNumber, NamedTruck, existing_job_code }
import ./access
import ./job { Job, JobDetails }
import ./similar_jobs { Answer, job_meant }
import ./state { State }

// Returns the job's id.
export mutation open(
  user: User,
  edit db: State,
  edit tx: Tx,
  symptom_id: Text,
  number: JobNumber,
  truck: NamedTruck,
  answer: Answer = :not_given,
) -> Text {
  _ = access.listed_symptom(db, symptom_id)
  check_number_is_free(db, number, answer)
  (id, details) = (tx.new_id(), JobDetails { number, truck })
  db.jobs.insert(id, Job { details, symptom_id, opener_id: user.id, opened_at: tx.now })
  id
}

fn check_number_is_free(db: State, number: Str, answer: Answer) {
  meant = job_meant(db, number, answer) else fail similar_jobs.question()
  if db.has_job(meant) {
    fail calls.invalid("That job is already in the book.").with_code(existing_job_code)
  }
}
