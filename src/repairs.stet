// Recording which cause a job turned out to have.
import calls
import fields
import server/backend { Tx, User }
import ../share/jobs { JobKey, JobNumber, Truck }
import ./access
import ./account
import ./counts { counted, counted_without }
import ./job { Job }
import ./job_summary { JobSummary, summarize }
import ./repair { Repair, Report }
import ./rules { is_consistent }
import ./similar_jobs { Answer, existing_job, job_meant }
import ./state { State }

pub type Note = state.Note

// A disputed repair still counts, for its first report or its last ruling.
pub type Status = counted | disputed | struck

// A repair in one line. `number` is its job's, as it was written.
pub data RepairSummary {
  key job: JobKey,
  number: Text,
  truck: Text,
  symptom: Text,
  cause: Text,
  mechanics: Text,
  recorded_at: Moment,
  status: Status,
  is_disputed: Bool,  // A struck repair can be disputed too.
}

pub RepairSummary is fields.Fields

pub fn summary(db: State, key: Str, repair: Repair) -> RepairSummary {
  claim if succeeds { result.job == key and result.truck == repair.truck() }

  var names = List<Text>()
  for id in Set.of(repair.reports.map(it => copy it.mechanic_id)) {
    names.push(account.name_of(db, id))
  }

  RepairSummary {
    job: key,
    number: repair.number,
    truck: repair.truck(),
    symptom: access.symptom(db, repair.symptom_id).details.title,
    cause: access.cause(db, repair.cause_id).details.title,
    mechanics: names.join(", "),
    recorded_at: repair.recorded_at(),
    status: status(db, repair),
    is_disputed: is_disputed(db, repair),
  }
}

fn status(db: State, repair: Repair) -> Status {
  if repair.is_struck() { :struck } else if is_disputed(db, repair) { :disputed } else { :counted }
}

pub fn is_disputed(db: State, repair: Repair) -> Bool {
  repair.undecided_reports().any(report => db.kept_cause(report.cause_id) != repair.cause_id)
}

export query latest(db: State, symptom_id: Text) -> List<RepairSummary> {
  var found = List<RepairSummary>()
  for row in db.repairs.all_by(it => it.symptom_and_time).under(symptom_id).reversed().limit(5) {
    found.push(summary(db, row.key(), row.value()))
  }

  found
}

// Lets a form say that a job is in the book before it's sent, which also catches a mistyped number.
export query look_up(db: State, number: Text, answer: Answer = :not_given) -> JobSummary? {
  summarize(db, try existing_job(db, try JobNumber.of(number), answer))
}

// What a report did. Only `counted` changes the order of a list.
pub type Outcome = counted | agrees | disagrees | still_struck

pub data Recorded { outcome: Outcome, repair: RepairSummary }

export mutation record(
  user: User,
  edit db: State,
  edit tx: Tx,
  cause_id: Text,
  number: JobNumber,
  truck: Truck = "",
  note: Note = "",
  answer: Answer = :not_given,
) -> Recorded {
  spec meant = job_meant(old db, number, answer)
  claim if is_consistent(old db) { succeeds == may_report(old db, meant, cause_id) }
  claim if succeeds { is_filed(old db, db, meant, cause_id, result) }

  recorded = file_report(user, edit db, edit tx, cause_id, number, truck, note, answer)

  // She has found the fault, so her ticks mustn't carry over to the next truck.
  db.checklists.remove((user.id, access.cause(db, db.kept_cause(cause_id)).symptom_id))
  recorded
}

// Records the repair from a job's own page. Her private ticks may be for another truck, and stay.
export mutation finish(
  user: User,
  edit db: State,
  edit tx: Tx,
  job_id: Text,
  cause_id: Text,
  note: Note = "",
) -> Recorded {
  spec meant = (old db).jobs.row(job_id)?.key()
  claim if is_consistent(old db) { succeeds == may_report(old db, meant, cause_id) }
  claim if succeeds { is_filed(old db, db, meant, cause_id, result) }
  claim identical(db.checklists, (old db).checklists)

  label = access.job(db, job_id).label
  file_report(user, edit db, edit tx, cause_id, label.number, label.truck, note, :not_given)
}

// `meant` is the job that she's reporting, or none if she has to be asked or there's no such job.
spec fn may_report(db: State, meant: JobKey?, cause_id: Str) -> Bool {
  meant is not none and access.is_in_use(db, db.kept_cause(cause_id))
}

// A job's first report adds one to its cause, any other changes no count, and she's told which.
spec fn is_filed(
  before: State,
  after: State,
  meant: JobKey?,
  cause_id: Str,
  reply: Recorded,
) -> Bool {
  is_first = meant is some(key) and not before.repairs.has(key)
  credited = before.kept_cause(cause_id)
  reply.repair.job == meant and (reply.outcome is :counted) == is_first and every id: Text {
    counted(after, id) == counted(before, id) + if is_first and id == credited { 1 } else { 0 }
  }
}

fn file_report(
  user: User,
  edit db: State,
  edit tx: Tx,
  cause_id: Text,
  number: JobNumber,
  truck: Truck,
  note: Note,
  answer: Answer,
) -> Recorded {
  // A report may name a cause that has just been merged. It then counts for the one that was kept.
  kept_id = db.kept_cause(cause_id)
  symptom_id = access.listed_cause(db, kept_id).symptom_id
  key = job_meant(db, number, answer) else fail similar_jobs.question()
  is_new = not db.repairs.has(key)

  var report = Report { id: tx.new_id(), mechanic_id: user.id, cause_id, truck, note, at: tx.now }
  var spelling = number
  if db.opened_job(key) is some((id, opened)) {
    spelling = opened.label.number
    if truck.is_blank() { report.truck = opened.label.truck }
    db.jobs.put(id, Job { ..opened, stage: :recorded })
  }

  var repair = db.repairs.get(key)
    else Repair { number: spelling, symptom_id, cause_id: kept_id, reports: [report] }
  repair.add_report(report)
  db.repairs.put(key, repair)

  outcome: Outcome = if is_new {
    :counted
  } else if repair.cause_id != kept_id {
    :disagrees
  } else if repair.is_struck() {
    :still_struck
  } else {
    :agrees
  }

  Recorded { outcome, repair: summary(db, key, repair) }
}

// Takes back a report that was a mistake. Returns whether any other keeps the job recorded.
export mutation withdraw(user: User, edit db: State, job: JobKey, report_id: Text) -> Bool {
  claim if is_consistent(old db) { succeeds == may_take_back(old db, user.id, job, report_id) }
  claim if succeeds and is_consistent(old db) {
    every id: Text {
      counted(db, id) == counted_after_taking_back(old db, job, report_id, id)
    }
  }

  repair = access.repair(db, job)
  position = repair.reports.find_where(it => it.id == report_id)
    else fail calls.not_found("That report has already been taken back.")
  if access.withdrawal_refusal(user, repair, position) is some(reason) {
    fail calls.forbidden(reason)
  }

  if repair.reports.size == 1 {
    db.repairs.remove(job)
    if db.opened_job(job) is some((id, opened)) { db.jobs.put(id, Job { ..opened, stage: :open }) }
    return false
  }

  reports = repair.reports[..position] + repair.reports[position + 1..]
  refile(edit db, job, Repair { ..repair, reports })
  true
}

// It's her own report, and it came after the last ruling.
spec fn may_take_back(db: State, user_id: Str, key: Text, report_id: Text) -> Bool {
  repair = db.repairs.row(key) else return false
  position = repair.reports.find_where(it => it.id == report_id) else return false
  repair.reports[position].mechanic_id == user_id
    and position >= (repair.rulings.last()?.reports_seen else 0)
}

// Only taking back the first report changes a count. The job then goes to the second, if it has
// one.
spec fn counted_after_taking_back(db: State, key: Text, report_id: Text, cause_id: Text) -> Int {
  reports = db.repairs.row(key)?.reports else []
  if reports.first()?.id != report_id { return counted(db, cause_id) }
  is_next = reports.get(1) is some(next) and db.kept_cause(next.cause_id) == cause_id
  counted_without(db, key, cause_id) + if is_next { 1 } else { 0 }
}

// Saves a repair under the cause that it now names, following any merge.
pub fn refile(edit db: State, key: Str, repair: Repair) {
  cause_id = db.kept_cause(repair.named_cause())
  symptom_id = access.cause(db, cause_id).symptom_id
  db.repairs.put(key, Repair { ..repair, symptom_id, cause_id })
}
