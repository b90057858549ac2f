// Opening a job so that the next shift can pick it up, correcting it, and closing one that has no
// repair.
import calls { Edit }
import server/backend { Tx, User }
import ../share/jobs { JobKey, JobNumber, NamedTruck, existing_job_code, job_key }
import ./access
import ./account
import ./causes { RankedCause }
import ./job { Closing, Job, JobDetails, JobLabel }
import ./job_summary { JobSummary, summarize }
import ./job_work { Work }
import ./progress { progress_of }
import ./rulings { Reason }
import ./similar_jobs { Answer, job_meant }
import ./state { State, is_in_book }
import ./symptoms { ListedSymptom }
import ./truck_history { Mark }

// `ruled_out`, `causes` and `next` are its `Progress`.
pub data ListedJob {
  key id: Text,
  number: Text,
  truck: Text,
  symptom: Text,
  is_symptom_retired: Bool,
  ruled_out: Int,
  causes: Int,
  next: Text?,
}

// Gives the open jobs, the oldest first.
export query list(db: State) -> List<ListedJob> {
  var found = List<ListedJob>()
  for row in db.jobs.all_by(it => it.open) { found.push(listed(db, row.key(), row.value())) }
  found
}

fn listed(db: State, id: Str, job: Job) -> ListedJob {
  // Its progress is over its present symptom's list, whatever else has a tick.
  spec list = causes.in_order(db, job.symptom_id)
  claim if succeeds {
    result.causes == list.size
      and result.ruled_out == list.count(it => job_work.has_ruled_out(db, id, it.id))
  }

  symptom = access.symptom(db, job.symptom_id)
  progress = progress_of(db, job.symptom_id, job_work.ruled_out(db, id))
  ListedJob {
    id,
    number: job.label.number,
    truck: job.label.truck,
    symptom: symptom.details.title,
    is_symptom_retired: symptom.is_retired,
    ruled_out: progress.ruled_out,
    causes: progress.causes,
    next: progress.next,
  }
}

pub data JobFile {
  id: Text,
  details: JobDetails,
  summary: JobSummary,
  symptom: ListedSymptom,
  opener: Text,
  order: List<RankedCause>,
  work: Work,
  history: List<JobSummary>,
  marks: List<Mark>,
  closed_by: (Text, Moment)?,
  may_manage: Bool,
}

export query one(user: User, db: State, id: Text) -> JobFile {
  job = access.job(db, id)
  summary = summarize(db, job.key())
  JobFile {
    id,
    details: job.details(),
    summary,
    symptom: symptoms.one(user, db, job.symptom_id),
    opener: account.name_of(db, job.opener_id),
    order: causes.list(user, db, job.symptom_id),
    work: job_work.shown(db, user, id),
    history: truck_history.other_jobs(db, summary),
    marks: truck_history.marks(db, id, job, summary.truck),
    closed_by: if job.stage is :closed(closing) {
      (account.name_of(db, closing.closer_id), closing.at)
    } else {
      none
    },
    may_manage: job.stage is :open and access.may_manage(user.id, user.role, job),
  }
}

// Returns the job's id.
export mutation open(
  user: User,
  edit db: State,
  edit tx: Tx,
  symptom_id: Text,
  number: JobNumber,
  truck: NamedTruck,
  answer: Answer = :not_given,
) -> Text {
  spec is_free = job_meant(old db, number, answer) is some(meant) and not is_in_book(old db, meant)
  claim succeeds == ((old db).symptoms.row(symptom_id)?.is_retired == false and is_free)
  claim if succeeds { not is_in_book(old db, job_key(number)) }

  // Nothing counts yet, and her private ticks are neither copied nor cleared.
  claim changes_only_jobs(old db, db)

  _ = access.listed_symptom(db, symptom_id)
  check_number_is_free(db, number, answer)
  (id, label) = (tx.new_id(), JobLabel { number, truck })
  db.jobs.insert(id, Job { label, symptom_id, opener_id: user.id, opened_at: tx.now })
  id
}

export mutation correct(
  edit db: State,
  edit tx: Tx,
  id: Text,
  change: Edit<JobDetails>,
  answer: Answer = :not_given,
) -> JobDetails {
  // No count, note or private tick changes, and nor does a job's tick unless its symptom does.
  claim identical(db, State { ..old db, jobs: db.jobs, job_ticks: db.job_ticks })
  claim if db.jobs.row(id)?.symptom_id == (old db).jobs.row(id)?.symptom_id {
    changes_only_jobs(old db, db)
  }

  claim if fails { identical(db, old db) } else { db.jobs.differs_only_at((old db).jobs, id) }
  claim if succeeds { db.jobs.row(id) is some(now) and now.details() == result }

  // A new symptom isn't retired, and clears all of this job's ticks and no other's.
  claim if succeeds and (old db).jobs.row(id)?.symptom_id != result.symptom_id {
    db.symptoms.row(result.symptom_id)?.is_retired == false and every key: (Text, Text) {
      db.job_ticks.row(key) == if key.0 == id { none } else { (old db).job_ticks.row(key) }
    }
  }

  job = access.managed_job(db, tx.user_id, tx.role, id)
  wanted = change.over(job.details())
  if job_key(wanted.number) != job.key() {
    check_number_is_free(db, wanted.number, answer, correcting: job.key())
  }

  if wanted.symptom_id != job.symptom_id {
    _ = access.listed_symptom(db, wanted.symptom_id)
    if not access.may_clear_ticks(db, tx.user_id, tx.role, id) {
      fail calls.forbidden(
        "Nothing was saved. A colleague has ticks on this job, so a foreman has to change its symptom."
      )
    }

    _ = db.job_ticks.remove_range(:under(id))
  }

  db.jobs.put(id, job.with_details(wanted))
  wanted
}

fn check_number_is_free(db: State, number: Str, answer: Answer, correcting: JobKey? = none) {
  meant = job_meant(db, number, answer, correcting) else fail similar_jobs.question()
  if db.has_job(meant) {
    fail calls.invalid("That job is already in the book.").with_code(existing_job_code)
  }
}

export mutation close(edit db: State, edit tx: Tx, id: Text, reason: Reason) {
  claim succeeds
    == ((old db).jobs.row(id) is some(was)
      and was.stage is :open
      and (was.opener_id == tx.user_id or access.is_foreman(tx.role)))
  claim if succeeds {
    db.jobs.row(id)?.stage is some(:closed(closing)) and closing.reason == reason
  }

  claim changes_only_jobs(old db, db)

  job = access.managed_job(db, tx.user_id, tx.role, id)
  closing = Closing { closer_id: tx.user_id, reason, at: tx.now }
  db.jobs.put(id, Job { ..job, stage: :closed(closing) })
}

export mutation reopen(edit db: State, id: Text) {
  claim succeeds == ((old db).jobs.row(id) is some(was) and was.stage is not :recorded)
  claim if succeeds { db.jobs.row(id)?.stage is some(:open) }
  claim changes_only_jobs(old db, db)

  job = access.job(db, id)
  if job.stage is :recorded { fail access.already_recorded(job) }
  db.jobs.put(id, Job { ..job, stage: :open })
}

spec fn changes_only_jobs(before: State, after: State) -> Bool {
  identical(after, State { ..before, jobs: after.jobs })
}
