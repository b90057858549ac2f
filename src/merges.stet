// Merging a duplicate cause into the one that's kept, and undoing that. The duplicate stays in the
// book, and each report goes on naming the cause that its mechanic chose, so nothing is lost.
import calls { Seen }
import server/backend { Staff }
import ./access
import ./repair { Repair }
import ./rules { is_consistent }
import ./state { Cause, CauseDetails, State, counted, credit }

// The two causes as the foreman read them. Their repairs may change meanwhile, and do no harm.
pub data Pair { duplicate_id: Text, duplicate: CauseDetails, kept_id: Text, kept: CauseDetails }

export mutation merge(_: Staff, edit db: State, seen: Seen<Pair>) {
  spec from = seen.value.duplicate_id
  spec to = seen.value.kept_id
  claim succeeds == may_merge(old db, seen.value)
  claim if succeeds and is_consistent(old db) { is_consistent(db) }
  claim if succeeds {
    db.causes.row(from)?.merged_into == to and db.causes.row(to) == (old db).causes.row(to)
  }

  // Nobody's experience is lost or counted twice.
  claim if succeeds {
    counted(db, to) == counted(old db, to) + counted(old db, from) and counted(db, from) == 0
  }

  claim if succeeds {
    every id: Text {
      id == from or id == to or counted(db, id) == counted(old db, id)
    }
  }

  (duplicate_id, kept_id) = (seen.value.duplicate_id, seen.value.kept_id)
  (duplicate, kept) = (access.listed_cause(db, duplicate_id), access.listed_cause(db, kept_id))
  if duplicate_id == kept_id { fail calls.invalid("A cause can't be merged into itself.") }
  if duplicate.symptom_id != kept.symptom_id {
    fail calls.invalid("Only causes of the same symptom can be merged.")
  }

  seen.check_unchanged(Pair {
    duplicate_id,
    duplicate: duplicate.details,
    kept_id,
    kept: kept.details,
  })

  move_repairs(edit db, duplicate_id, kept_id)

  // The duplicate's own duplicates go with it, so that no merge ever leads to another.
  move_duplicates(edit db, duplicate_id, kept_id)
  db.causes.put(duplicate_id, Cause { ..duplicate, merged_into: kept_id })
}

// Two causes are on one list, and still read as the foreman saw them.
spec fn may_merge(db: State, pair: Pair) -> Bool {
  (some(duplicate), some(kept)) =
    (db.causes.row(pair.duplicate_id), db.causes.row(pair.kept_id)) else return false
  pair.duplicate_id != pair.kept_id
    and duplicate.symptom_id == kept.symptom_id
    and access.is_in_use(db, pair.duplicate_id)
    and access.is_in_use(db, pair.kept_id)
    and duplicate.details == pair.duplicate
    and kept.details == pair.kept
}

fn move_repairs(edit db: State, from: Text, to: Text) {
  require from != to
  claim every job: Text {
    db.repairs.row(job) == moved((old db).repairs.row(job), from, to)
  }

  claim counted(db, from) == 0
  claim counted(db, to) + counted(db, from) == counted(old db, to) + counted(old db, from)
  claim every id: Text {
    id == from or id == to or counted(db, id) == counted(old db, id)
  }

  jobs = db.repairs.all_with_key(it => it.cause, from).keys()
  for done, job in jobs {
    invariant every other: Text {
      was = (old db).repairs.row(other)
      db.repairs.row(other) == if jobs[..done].has(other) { moved(was, from, to) } else { was }
    }

    _ = db.repairs.update(job, repair => { repair.cause_id = to })
  }

  prove every entry in db.repairs.contents().entry_list() { credit(entry.value, from) == 0 }
}

// Each of the duplicate's repairs goes to the cause that's kept, and every other stays as it was.
spec fn moved(row: Repair?, from: Text, to: Text) -> Repair? {
  if row is some(repair) and repair.cause_id == from {
    Repair { ..repair, cause_id: to }
  } else {
    row
  }
}

fn move_duplicates(edit db: State, from: Text, to: Text) {
  require from != to
  claim every id: Text {
    db.causes.row(id) == redirected((old db).causes.row(id), from, to)
  }

  ids = db.causes.all_with_key(it => it.merged_into, from).keys()
  for done, id in ids {
    invariant every other: Text {
      was = (old db).causes.row(other)
      db.causes.row(other) == if ids[..done].has(other) { redirected(was, from, to) } else { was }
    }

    _ = db.causes.update(id, cause => { cause.merged_into = to })
  }
}

spec fn redirected(row: Cause?, from: Text, to: Text) -> Cause? {
  if row is some(cause) and cause.merged_into == from {
    Cause { ..cause, merged_into: to }
  } else {
    row
  }
}

// Puts a merged cause back on its list, with the repairs that named it.
export mutation separate(foreman: Staff, edit db: State, id: Text) {
  spec host = (old db).kept_cause(id)  // This is `id` itself if it isn't merged.
  claim succeeds == ((old db).causes.row(id) is not none)
  claim if succeeds and is_consistent(old db) { is_consistent(db) }
  claim if succeeds { db.causes.row(id)?.merged_into is none }
  claim if succeeds {
    counted(db, id) + counted(db, host) == counted(old db, id) + counted(old db, host)
  }

  claim if succeeds {
    every other: Text {
      other == id or other == host or counted(db, other) == counted(old db, other)
    }
  }

  claim if succeeds and is_consistent(old db) and host != id {
    counted(db, id) == times_named(old db, id)
  }

  cause = access.cause(db, id)
  kept_id = cause.merged_into else return
  db.causes.put(id, Cause { ..cause, merged_into: none })
  db.tell_apart(id, kept_id, foreman.id)
  return_repairs(edit db, kept_id, id)
  prove if is_consistent(old db) { counted(db, id) == times_named(db, id) } by {
    counted_as_named(db, id)
  }
}

// The confirmed repairs that named this very cause, and not one that was merged into it.
spec fn times_named(db: State, id: Text) -> Int { db.repairs.sum(repair => naming(repair, id)) }

spec fn naming(repair: Repair, id: Text) -> Int {
  if repair.named_cause() == id and not repair.is_struck() { 1 } else { 0 }
}

proof fn counted_as_named(db: State, id: Text) {
  require every job: Text {
    if db.repairs.row(job) is some(repair) { credit(repair, id) == naming(repair, id) }
  }

  claim counted(db, id) == times_named(db, id)

  sum_same(
    db.repairs.contents().entry_list(),
    it => credit(it.value, id),
    it => naming(it.value, id),
  )
}

fn return_repairs(edit db: State, from: Text, to: Text) {
  claim every job: Text {
    db.repairs.row(job) == returned((old db).repairs.row(job), from, to)
  }

  claim counted(db, to) + counted(db, from) == counted(old db, to) + counted(old db, from)
  claim times_named(db, to) == times_named(old db, to)
  claim every id: Text {
    id == from or id == to or counted(db, id) == counted(old db, id)
  }

  jobs = db.repairs.all_with_key(it => it.cause, from).keys()
  for done, job in jobs {
    invariant every other: Text {
      was = (old db).repairs.row(other)
      db.repairs.row(other) == if jobs[..done].has(other) { returned(was, from, to) } else { was }
    }

    _ = db.repairs.update(job, repair => {
      if repair.named_cause() == to { repair.cause_id = to }
    })
  }
}

spec fn returned(row: Repair?, from: Text, to: Text) -> Repair? {
  if row?.named_cause() == to { moved(row, from, to) } else { row }
}

// Merging a cause and at once separating it leaves every cause and repair as it was, and so every
// list. This is only here to be proved.
pub fn separating_undoes_a_merge(foreman: Staff, edit db: State, seen: Seen<Pair>) -> ProofOnly<()> {
  claim if succeeds and is_consistent(old db) {
    (every id: Text { db.causes.row(id) == (old db).causes.row(id) })
      and (every job: Text { db.repairs.row(job) == (old db).repairs.row(job) })
  }

  merge(foreman, edit db, seen)
  separate(foreman, edit db, seen.value.duplicate_id)
  proof_only(())
}
