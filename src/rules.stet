// The tests that state.stet puts to every change. Each compares the State before and after it,
// starting from the rows that changed. The exception is `check_whole_book`, which is for a start.
import ../share/jobs { job_key }
import ./job { Job }
import ./names { can_be_seen }
import ./repair { Repair, Report, Ruling }
import ./state { Cause, State }

pub fn only_own_name(before: State, after: State, user_id: Str) -> Bool {
  after.names.all_changes(before.names, (id, _, _) => id == user_id)
}

// Twins that are already saved may stay. So that a start never fails, the admin whom it adds may
// begin as one too. That's the only change in which a foreman or an admin first names themselves.
pub fn new_names_are_free(before: State, after: State, user_id: Str, is_foreman: Bool) -> Bool {
  after.names.all_changes(before.names, (id, old_name, row) => {
    name = row else return true
    old_name == name
      or (old_name is none and id == user_id and is_foreman)
      or not names.is_another_accounts(after, name, id)
  })
}

// Blank names that are already saved may stay.
pub fn new_names_can_be_seen(before: State, after: State) -> Bool {
  after.names.all_new_values(before.names, name => copy name, name => can_be_seen(name))
    and after.symptoms.all_new_values(
      before.symptoms,
      it => copy it.details.title,
      title => can_be_seen(title),
    )
    and after.causes.all_new_values(
      before.causes,
      it => copy it.details.title,
      title => can_be_seen(title),
    )
}

pub fn nothing_is_erased(before: State, after: State) -> Bool {
  after.symptoms.all_changes(before.symptoms, (_, _, symptom) => symptom is not none)
    and after.causes.all_changes(before.causes, (_, old_cause, cause) => {
      old_cause is none or cause?.symptom_id == old_cause?.symptom_id
    })
}

pub fn only_own_reports(before: State, after: State, user_id: Str) -> Bool {
  after.repairs.all_changes(before.repairs, (_, old_repair, repair) => {
    reports_of_others(old_repair, user_id) == reports_of_others(repair, user_id)
  })
}

fn reports_of_others(repair: Repair?, user_id: Str) -> List<Report> {
  if repair is some(found) { found.reports.filter(it => it.mechanic_id != user_id) } else { [] }
}

// The first report decides which cause counts, so nobody may get ahead of an earlier one, whether
// by adding a report or by rewriting her own.
pub fn reports_keep_their_turn(before: State, after: State) -> Bool {
  after.repairs.all_changes(before.repairs, (_, old_repair, repair) => {
    (earlier, now) = (reports_of(old_repair), reports_of(repair))
    begins_with(now, earlier) or is_one_short(now, earlier)
  })
}

pub fn settled_reports_are_kept(before: State, after: State) -> Bool {
  after.repairs.all_changes(before.repairs, (_, old_repair, repair) => {
    was = old_repair else return true
    begins_with(reports_of(repair), was.reports[..was.settled_count()])
  })
}

// Someone who isn't a foreman can only change what a job counts for by taking back its first
// report, while that's her own and there's no ruling.
pub fn answers_stand(before: State, after: State, user_id: Str) -> Bool {
  after.repairs.all_changes(before.repairs, (_, old_repair, repair) => {
    was = old_repair else return true
    if was.rulings.is_empty() and was.reports[0].mechanic_id == user_id { return true }
    now = repair else return false
    now.named_cause() == was.named_cause() and now.is_struck() == was.is_struck()
  })
}

fn reports_of(repair: Repair?) -> List<Report> { repair?.reports else [] }

fn begins_with(reports: [Report], start: [Report]) -> Bool {
  start.size <= reports.size and reports[..start.size] == start
}

// Returns whether `fewer` is `reports` with one left out.
fn is_one_short(fewer: [Report], reports: [Report]) -> Bool {
  if fewer.size + 1 != reports.size { return false }
  var gap = 0
  while gap < fewer.size and fewer[gap] == reports[gap] { gap += 1 }
  fewer[gap..] == reports[gap + 1..]
}

pub fn no_new_rulings(before: State, after: State) -> Bool {
  after.repairs.all_changes(before.repairs, (_, old_repair, repair) => {
    rulings_of(repair).size <= rulings_of(old_repair).size
  })
}

pub fn rulings_are_kept(before: State, after: State) -> Bool {
  after.repairs.all_changes(before.repairs, (_, old_repair, repair) => {
    (earlier, now) = (rulings_of(old_repair), rulings_of(repair))
    earlier.size <= now.size and now[..earlier.size] == earlier
  })
}

// A ruling that claimed to have seen more reports than there are would keep later ones from the
// foreman.
pub fn new_rulings_are_sound(before: State, after: State, user_id: Str) -> Bool {
  after.repairs.all_changes(before.repairs, (_, old_repair, repair) => {
    now = repair else return true
    known = min(rulings_of(old_repair).size, now.rulings.size)
    now.rulings[known..].all(ruling => {
      ruling.foreman_id == user_id
        and ruling.reports_seen == now.reports.size
        and (ruling.cause_id == old_repair?.named_cause()
          or now.reports.any(it => it.cause_id == ruling.cause_id))
    })
  })
}

fn rulings_of(repair: Repair?) -> List<Ruling> { repair?.rulings else [] }

pub fn no_merges(before: State, after: State) -> Bool {
  after.causes.all_changes(before.causes, (_, old_cause, cause) => {
    cause?.merged_into == old_cause?.merged_into
      and (cause?.came_with else []) == (old_cause?.came_with else [])
  })
}

pub fn none_told_apart(before: State, after: State) -> Bool {
  after.told_apart.all_changes(before.told_apart, (_, _, _) => false)
}

// No repair is added or removed, and none changes except in which cause it counts for.
pub fn repairs_only_move(before: State, after: State) -> Bool {
  after.repairs.all_changes(before.repairs, (_, old_repair, repair) => {
    (some(was), some(now)) = (old_repair, repair) else return false
    now == Repair { ..was, cause_id: now.cause_id }
  })
}

pub fn no_retiring(before: State, after: State) -> Bool {
  after.symptoms.all_changes(before.symptoms, (_, old_symptom, symptom) => {
    (symptom?.is_retired else false) == (old_symptom?.is_retired else false)
  })
    and after.causes.all_changes(before.causes, (_, old_cause, cause) => {
      (cause?.is_retired else false) == (old_cause?.is_retired else false)
    })
}

pub fn reported_titles_stay(before: State, after: State) -> Bool {
  after.symptoms.all_changes(before.symptoms, (id, old_symptom, symptom) => {
    was = old_symptom else return true
    symptom?.details.title == was.details.title or not before.symptom_has_reports(id)
  })
    and after.causes.all_changes(before.causes, (id, old_cause, cause) => {
      was = old_cause else return true
      cause?.details.title == was.details.title or not before.cause_has_reports(id)
    })
}

pub fn only_own_ticks(before: State, after: State, user_id: Str) -> Bool {
  after.checklists.all_changes(before.checklists, (key, _, checklist) => {
    key.0 == user_id and (checklist is none or checklist?.owner == user_id)
  })
}

// ## Jobs that were opened

pub fn jobs_keep_their_opening(before: State, after: State, user_id: Str) -> Bool {
  after.jobs.all_changes(before.jobs, (_, old_job, job) => {
    now = job else return false
    was = old_job else return now.opener_id == user_id and now.stage is :open
    now == Job { ..was, label: now.label, symptom_id: now.symptom_id, stage: now.stage }
  })
}

pub fn only_managers_correct(before: State, after: State, user_id: Str, is_foreman: Bool) -> Bool {
  after.jobs.all_changes(before.jobs, (_, old_job, job) => {
    (some(was), some(now)) = (old_job, job) else return true
    (now.label == was.label and now.symptom_id == was.symptom_id)
      or (was.stage is :open and (is_foreman or was.opener_id == user_id))
  })
}

pub fn only_managers_close(before: State, after: State, user_id: Str, is_foreman: Bool) -> Bool {
  after.jobs.all_changes(before.jobs, (_, old_job, job) => {
    (some(was), some(:closed(closing))) = (old_job, job?.stage) else return true
    was.stage == :closed(closing)
      or (was.stage is :open
        and closing.closer_id == user_id
        and (is_foreman or was.opener_id == user_id))
  })
}

pub fn job_ticks_are_their_makers(
  before: State,
  after: State,
  user_id: Str,
  is_foreman: Bool,
) -> Bool {
  after.job_ticks.all_changes(before.job_ticks, (_, old_tick, tick) => {
    was = old_tick else return tick?.mechanic_id == user_id
    tick is none and (is_foreman or was.mechanic_id == user_id)
  })
}

// This can be broken from either side, by a new tick or by a job's new symptom.
pub fn job_ticks_fit_their_symptom(before: State, after: State) -> Bool {
  after.job_ticks.all_changes(before.job_ticks, (key, _, tick) => {
    tick is none or after.causes.get(key.1)?.symptom_id == after.jobs.get(key.0)?.symptom_id
  })
    and after.jobs.all_changes(before.jobs, (id, old_job, job) => {
      (some(was), some(now)) = (old_job, job) else return true
      now.symptom_id == was.symptom_id or after.job_ticks.count_under(id) == 0
    })
}

pub fn notes_are_signed_and_kept(before: State, after: State, user_id: Str) -> Bool {
  after.job_notes.all_changes(before.job_notes, (_, old_note, note) => {
    old_note is none and note?.mechanic_id == user_id
  })
}

// A job that's being finished, closed or reopened isn't open on both sides of the change.
pub fn work_changes_only_while_open(before: State, after: State, has_no_merges: Bool) -> Bool {
  after.job_ticks.all_changes(before.job_ticks, (key, _, _) => {
    has_no_merges and stays_open(before, after, key.0)
  })
    and after.job_notes.all_changes(before.job_notes, (key, _, _) => {
      has_no_merges and stays_open(before, after, key.0)
    })
}

fn stays_open(before: State, after: State, id: Str) -> Bool {
  before.jobs.get(id)?.stage is some(:open) and after.jobs.get(id)?.stage is some(:open)
}

// ## How the rows agree

// What's true of the whole book between any two changes, as state.stet proves. The tests of a
// change start from its rows, so by themselves they'd miss a separation that left repairs behind.
pub spec fn is_consistent(db: State) -> Bool {
  causes_are_consistent(db) and repairs_are_consistent(db)
}

spec fn causes_are_consistent(db: State) -> Bool {
  every id: Text {
    if db.causes.row(id) is some(cause) {
      db.symptoms.row(cause.symptom_id) is not none
        and is_merged_directly(db, cause)
        and came_by_merges(db, cause)
    }
  }
}

spec fn repairs_are_consistent(db: State) -> Bool {
  every key: Text {
    if db.repairs.row(key) is some(repair) {
      counts_as_named(db, repair)
        and every report in repair.reports { db.causes.row(report.cause_id) is not none }
    }
  }
}

pub proof fn an_empty_book_is_consistent() { claim is_consistent(State {}) }

spec fn is_merged_directly(db: State, cause: Cause) -> Bool {
  if cause.merged_into is some(kept_id) {
    db.causes.row(kept_id) is some(kept)
      and kept.merged_into is none
      and kept.symptom_id == cause.symptom_id
  }
}

// Each cause that it came with is merged into the same one, and came the rest of the same way.
spec fn came_by_merges(db: State, cause: Cause) -> Bool {
  every step in 0..cause.came_with.size {
    db.causes.row(cause.came_with[step]) is some(carrier)
      and carrier.merged_into is not none
      and carrier.merged_into == cause.merged_into
      and carrier.came_with == cause.came_with[step + 1..]
  }
}

spec fn counts_as_named(db: State, repair: Repair) -> Bool {
  db.causes.row(repair.named_cause()) is some(named)
    and repair.cause_id == (named.merged_into else repair.named_cause())
    and repair.symptom_id == named.symptom_id
}

pub fn causes_have_symptoms(before: State, after: State) -> Bool {
  after.causes.all_new_values(
    before.causes,
    cause => cause.symptom_id,
    id => after.symptoms.has(id),
  )
}

pub fn merges_are_direct(before: State, after: State) -> Bool {
  claim if is_consistent(after) { result }

  after.causes.all_changes(before.causes, (id, _, row) => {
    cause = row else return true
    leads_to_unmerged_cause(after, cause)
      and (cause.merged_into is none or after.causes.count_by(it => it.merged_into, id) == 0)
  })
}

pub fn merged_causes_are_empty(before: State, after: State) -> Bool {
  claim if is_consistent(after) { result }

  after.causes.all_changes(before.causes, (id, _, cause) => {
    cause?.merged_into is none or after.repairs.count_by(it => it.cause, id) == 0
  })
}

// Every spelling of a job number has the same key, and a key has only one row.
pub fn jobs_are_filed_by_number(before: State, after: State) -> Bool {
  after.repairs.all_changes(before.repairs, (key, old_repair, repair) => {
    number = repair?.number else return true
    old_repair?.number == number or key == job_key(number)
  })
}

pub fn numbers_have_one_job(before: State, after: State) -> Bool {
  after.jobs.all_new_values(
    before.jobs,
    job => job.key(),
    key => after.jobs.count_by(it => it.number, key) == 1,
  )
}

// This can be broken from either side, by a change to a job or to its repair.
pub fn recorded_jobs_have_repairs(before: State, after: State) -> Bool {
  after.jobs.all_new_values(
    before.jobs,
    job => (job.key(), job.stage is :recorded),
    ((key, is_recorded)) => is_recorded == after.repairs.has(key),
  )
    and after.repairs.all_changes(before.repairs, (key, old_repair, repair) => {
      if (old_repair is none) == (repair is none) { return true }
      (_, job) = after.opened_job(key) else return true
      (job.stage is :recorded) == (repair is not none)
    })
}

pub fn repairs_count_as_named(before: State, after: State) -> Bool {
  claim if is_consistent(after) { result }

  after.repairs.all_changes(before.repairs, (_, _, row) => {
    repair = row else return true
    is_filed_as_named(after, repair)
  })
}

// This reads every row, so it's only for a start.
pub fn check_whole_book(db: State) -> Bool {
  claim result == is_consistent(db)

  for row in db.causes.all() {
    cause = row.value()
    if not db.symptoms.has(cause.symptom_id) { return false }
    if not leads_to_unmerged_cause(db, cause) { return false }
    if not is_with_its_carriers(db, cause) { return false }
  }

  for row in db.repairs.all() {
    repair = row.value()
    if not repair.reports.all(it => db.causes.has(it.cause_id)) { return false }
    if not is_filed_as_named(db, repair) { return false }
  }

  true
}

fn leads_to_unmerged_cause(db: State, cause: Cause) -> Bool {
  kept_id = cause.merged_into else return true
  kept = db.causes.get(kept_id) else return false
  kept.merged_into is none and kept.symptom_id == cause.symptom_id
}

fn is_with_its_carriers(db: State, cause: Cause) -> Bool {
  claim result == came_by_merges(db, cause)

  for step, id in cause.came_with {
    carrier = db.causes.get(id) else return false
    if carrier.merged_into is none or carrier.merged_into != cause.merged_into { return false }
    if carrier.came_with != cause.came_with[step + 1..] { return false }
  }

  true
}

fn is_filed_as_named(db: State, repair: Repair) -> Bool {
  named = db.causes.get(repair.named_cause()) else return false
  repair.cause_id == (named.merged_into else repair.named_cause())
    and repair.symptom_id == named.symptom_id
}
