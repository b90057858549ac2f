// Who may see and do what. Everyone who has an account works in the same workshop, and reads the
// same book. What only a foreman may do is in exports that take `Staff`.
import calls
import server/backend { User }
import server/private_rows
import ./job { Job, JobTick }
import ./repair { Repair }
import ./roles { Role }
import ./state { Cause, Checklist, State, Symptom }

// An admin counts as a foreman.
pub fn is_foreman(rank: Int) -> Bool {
  // The store's rules call this, so a mistake here would leave all of them proved.
  claim every role: Role {
    if rank == role.rank() { result == (role is not :mechanic) }
  }

  rank >= Role.foreman.rank()
}

pub fn symptom(db: State, id: Str) -> Symptom {
  db.symptoms.get(id) else fail calls.not_found("That symptom isn't in the book.")
}

pub fn listed_symptom(db: State, id: Str) -> Symptom {
  found = symptom(db, id)
  if found.is_retired { fail retired(found.details.title) }
  found
}

pub fn cause(db: State, id: Str) -> Cause {
  db.causes.get(id) else fail calls.not_found("That cause isn't in the book.")
}

// Whether a cause is on its list, and that list is in the book.
pub spec fn is_in_use(db: State, cause_id: Str) -> Bool {
  db.causes.row(cause_id) is some(found)
    and found.merged_into is none
    and not found.is_retired
    and db.symptoms.row(found.symptom_id)?.is_retired == false
}

// Refuses a cause that has left its list since the caller's screen was drawn.
pub fn listed_cause(db: State, id: Str) -> Cause {
  found = unmerged_cause(db, id)
  _ = listed_symptom(db, found.symptom_id)
  if found.is_retired { fail retired(found.details.title) }
  found
}

fn retired(title: Str) -> calls.CallError {
  calls.invalid("“{title}” has been retired. A foreman can bring it back.")
}

pub fn unmerged_cause(db: State, id: Str) -> Cause {
  found = cause(db, id)
  if found.merged_into is some(kept_id) {
    kept = cause(db, kept_id)
    fail calls.invalid("“{found.details.title}” has been merged into “{kept.details.title}”.")
  }

  found
}

// A new name would hand the reports to another fault.
pub fn may_rename_cause(db: State, rank: Int, id: Str) -> Bool {
  is_foreman(rank) or not db.cause_has_reports(id)
}

pub fn may_rename_symptom(db: State, rank: Int, id: Str) -> Bool {
  is_foreman(rank) or not db.symptom_has_reports(id)
}

pub fn repair(db: State, key: Str) -> Repair {
  db.repairs.get(key) else fail calls.not_found("That job isn't in the book.")
}

pub fn job(db: State, id: Str) -> Job {
  db.jobs.get(id) else fail calls.not_found("That job isn't in the book.")
}

// Refuses a job that has been closed or recorded since the caller's screen was drawn.
pub fn open_job(db: State, id: Str) -> Job {
  found = job(db, id)
  match found.stage {
    :open => found
    :closed(_) => fail calls.invalid("Job {found.label.number} is closed. Anyone can reopen it.")
    :recorded => fail already_recorded(found)
  }
}

pub fn already_recorded(found: Job) -> calls.CallError {
  calls.invalid("Job {found.label.number} is finished, and its repair has been recorded.")
}

// Whether someone may correct this job, or close it.
pub fn may_manage(user_id: Str, rank: Int, found: Job) -> Bool {
  is_foreman(rank) or found.opener_id == user_id
}

pub fn managed_job(db: State, user_id: Str, rank: Int, id: Str) -> Job {
  found = open_job(db, id)
  if not may_manage(user_id, rank, found) {
    fail calls.forbidden("Only its opener or a foreman can correct or close a job.")
  }

  found
}

pub fn may_untick(user_id: Str, rank: Int, tick: JobTick) -> Bool {
  is_foreman(rank) or tick.mechanic_id == user_id
}

// A new symptom clears a job's ticks, which mustn't be a way to remove a colleague's.
pub fn may_clear_ticks(db: State, user_id: Str, rank: Int, job_id: Str) -> Bool {
  db.job_ticks.all().under(job_id).values().all(tick => may_untick(user_id, rank, tick))
}

// Returns why `user` may not take back the report at `position`, or none if they may.
pub fn withdrawal_refusal(user: User, repair: Repair, position: Int) -> Str? {
  if repair.reports[position].mechanic_id != user.id {
    return "You can only take back your own report."
  }

  if position < repair.settled_count() {
    return "The foreman has ruled on this report, so it stays."
  }

  none
}

// This is the only way to look inside a checklist, as main.stet claims.
pub fn checklist(db: State, user: User, symptom_id: Str) -> Checklist? {
  claim before private_rows.read_as(owner) { owner == user.id }

  stored = try db.checklists.get((user.id, symptom_id))
  copy try stored.read(private_rows.read_as(user.id))
}
