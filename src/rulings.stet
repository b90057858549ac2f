// What a foreman decides about a repair: whether it held, or which cause it counts for.
import calls { Seen }
import server/backend { Staff, Tx }
import ../share/jobs { JobKey }
import ./access
import ./counts { counted, counted_without }
import ./repair { Repair, Ruling, Verdict }
import ./repairs { refile }
import ./rules { is_consistent }
import ./state { State }

pub type Reason = Text
  where not it.is_blank() and it.char_count() <= 500, "Say what happened, in up to 500 characters."

// What the foreman saw when deciding. If a report or a ruling has come since, they're shown it
// first.
pub data Standing { key job: JobKey, cause_id: Text, report_ids: List<Text>, rulings: Int }

pub fn standing(key: Str, repair: Repair) -> Standing {
  Standing {
    job: key,
    cause_id: repair.cause_id,
    report_ids: repair.reports.map(it => copy it.id),
    rulings: repair.rulings.size,
  }
}

export mutation strike(
  _: Staff,
  edit db: State,
  edit tx: Tx,
  seen: Seen<Standing>,
  reason: Reason,
) {
  spec key = seen.value.job
  claim if is_consistent(old db) { succeeds == is_current(old db, seen.value) }
  claim if succeeds { db.repairs.row(key)?.is_struck() == true }

  // The job counts for nothing, and every other counts as it did.
  claim if succeeds {
    every id: Text { counted(db, id) == counted_without(old db, key, id) }
  }

  repair = as_seen(db, seen)
  file_ruling(edit db, tx, seen.value.job, repair, :struck(reason), repair.named_cause())
}

// Makes the job count for the cause that one of its reports named. That settles a disagreement, and
// it brings back a repair that was struck.
export mutation uphold(
  _: Staff,
  edit db: State,
  edit tx: Tx,
  seen: Seen<Standing>,
  cause_id: Text,
) {
  spec key = seen.value.job
  spec credited = (old db).kept_cause(cause_id)
  claim if is_consistent(old db) {
    succeeds == (is_current(old db, seen.value) and was_reported(old db, key, cause_id))
  }

  claim if succeeds { db.repairs.row(key)?.is_struck() == false }

  // The job counts once, for that cause, whatever it counted for before.
  claim if succeeds {
    every id: Text {
      counted(db, id) == counted_without(old db, key, id) + if id == credited { 1 } else { 0 }
    }
  }

  repair = as_seen(db, seen)
  if not repair.reports.any(it => it.cause_id == cause_id) {
    fail calls.invalid("Nobody has reported that cause for this job.")
  }

  file_ruling(edit db, tx, seen.value.job, repair, :upheld, cause_id)
}

// Says that a repair was good, though its truck came back as `later_job`.
export mutation mark_held(
  _: Staff,
  edit db: State,
  edit tx: Tx,
  seen: Seen<Standing>,
  later_job: JobKey,
) {
  claim if succeeds and is_consistent(old db) {
    every id: Text { counted(db, id) == counted(old db, id) }
  }

  repair = as_seen(db, seen)
  if repair.is_struck() { fail calls.invalid("That repair has been struck.") }
  _ = access.repair(db, later_job)
  file_ruling(edit db, tx, seen.value.job, repair, :held(later_job), repair.named_cause())
}

spec fn is_current(db: State, seen: Standing) -> Bool {
  db.repairs.row(seen.job) is some(repair)
    and seen.cause_id == repair.cause_id
    and seen.report_ids == repair.reports.map(it => it.id)
    and seen.rulings == repair.rulings.size
}

spec fn was_reported(db: State, key: Text, cause_id: Text) -> Bool {
  db.repairs.row(key) is some(repair)
    and any report in repair.reports { report.cause_id == cause_id }
}

fn as_seen(db: State, seen: Seen<Standing>) -> Repair {
  repair = access.repair(db, seen.value.job)
  seen.check_unchanged(standing(seen.value.job, repair))
  repair
}

// A ruling is in the foreman's name, and settles all of the reports that the repair has so far.
fn file_ruling(
  edit db: State,
  tx: Tx,
  key: Str,
  take repair: Repair,
  verdict: Verdict,
  cause_id: Text,
) {
  reports_seen = repair.reports.size
  repair.rulings.push(Ruling {
    foreman_id: tx.user_id,
    verdict,
    cause_id,
    reports_seen,
    at: tx.now,
  })

  refile(edit db, key, repair)
}
