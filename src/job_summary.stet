// Any job in a line or two, whether it was opened, recorded or both.
import ../share/jobs { JobKey }
import ./access
import ./account
import ./repairs
import ./state { State }
import ./timeline { beginning }

// A job's `id` is the address of its page. One that's recorded is shown on its repair's.
pub type Fate =
  | open(id: Text)
  | closed(id: Text, reason: Text)
  | recorded(cause: Text, is_struck: Bool)

// `at` is when it began. `mechanics` are those who reported it, or else its opener.
pub data JobSummary {
  key job: JobKey,
  number: Text,
  truck: Text,
  symptom: Text,
  mechanics: Text,
  at: Moment,
  fate: Fate,
}

pub fn summarize(db: State, key: Str) -> JobSummary {
  if db.opened_job(key) is some((id, job)) and job.stage is not :recorded {
    return JobSummary {
      job: key,
      number: job.label.number,
      truck: job.label.truck,
      symptom: access.symptom(db, job.symptom_id).details.title,
      mechanics: account.name_of(db, job.opener_id),
      at: job.opened_at,
      fate: if job.stage is :closed(closing) { :closed(id, closing.reason) } else { :open(id) },
    }
  }

  repair = repairs.summary(db, key, access.repair(db, key))
  JobSummary {
    job: key,
    number: repair.number,
    truck: repair.truck,
    symptom: repair.symptom,
    mechanics: repair.mechanics,
    at: beginning(db, key).at,
    fate: :recorded(repair.cause, repair.status is :struck),
  }
}
