// Merging a duplicate cause into the one that's kept, and undoing that. The duplicate stays in the
// book, and each report goes on naming the cause that its mechanic chose, so nothing is lost.
import calls { Seen }
import server/backend { Staff }
import ./access
import ./state { Cause, CauseDetails, State }

// The two causes as the foreman read them. Their repairs may change meanwhile, and do no harm.
pub data Pair { duplicate_id: Text, duplicate: CauseDetails, kept_id: Text, kept: CauseDetails }

export mutation merge(_: Staff, edit db: State, seen: Seen<Pair>) {
  (duplicate_id, kept_id) = (seen.value.duplicate_id, seen.value.kept_id)
  (duplicate, kept) = (access.listed_cause(db, duplicate_id), access.listed_cause(db, kept_id))
  if duplicate_id == kept_id { fail calls.invalid("A cause can't be merged into itself.") }
  if duplicate.symptom_id != kept.symptom_id {
    fail calls.invalid("Only causes of the same symptom can be merged.")
  }

  seen.check_unchanged(Pair {
    duplicate_id,
    duplicate: duplicate.details,
    kept_id,
    kept: kept.details,
  })

  move_repairs(edit db, duplicate_id, kept_id)

  // The duplicate's own duplicates go with it, so that no merge ever leads to another.
  for id in db.causes.all_with_key(it => it.merged_into, duplicate_id).keys() {
    _ = db.causes.update(id, cause => { cause.merged_into = kept_id })
  }

  db.causes.put(duplicate_id, Cause { ..duplicate, merged_into: kept_id })
}

fn move_repairs(edit db: State, from: Text, to: Text) {
  for job in db.repairs.all_with_key(it => it.cause, from).keys() {
    _ = db.repairs.update(job, repair => { repair.cause_id = to })
  }
}

// Puts a merged cause back on its list, with the repairs that named it.
export mutation separate(foreman: Staff, edit db: State, id: Text) {
  cause = access.cause(db, id)
  kept_id = cause.merged_into else return
  db.causes.put(id, Cause { ..cause, merged_into: none })
  db.tell_apart(id, kept_id, foreman.id)
  for job in db.repairs.all_with_key(it => it.cause, kept_id).keys() {
    _ = db.repairs.update(job, repair => {
      if repair.named_cause() == id { repair.cause_id = id }
    })
  }
}
