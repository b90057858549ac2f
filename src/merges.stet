// Merging a duplicate cause into the one that's kept, and undoing that. The duplicate stays in the
// book, and each report goes on naming the cause that its mechanic chose, so nothing is lost.
import calls { Seen }
import server/backend { Staff }
import ./access
import ./counts { counted, credit }
import ./repair { Repair }
import ./rules { is_consistent }
import ./state { Cause, CauseDetails, State }

// The two causes as the foreman read them. Their repairs may change meanwhile, and do no harm.
pub data Pair { duplicate_id: Text, duplicate: CauseDetails, kept_id: Text, kept: CauseDetails }

export mutation merge(_: Staff, edit db: State, seen: Seen<Pair>) {
  spec from = seen.value.duplicate_id
  spec to = seen.value.kept_id
  claim succeeds == may_merge(old db, seen.value)
  claim if succeeds and is_consistent(old db) { is_consistent(db) }
  claim if succeeds {
    db.causes.row(from)?.merged_into == to and db.causes.row(to) == (old db).causes.row(to)
  }

  // Nobody's experience is lost or counted twice.
  claim if succeeds {
    counted(db, to) == counted(old db, to) + counted(old db, from) and counted(db, from) == 0
  }

  claim if succeeds {
    every id: Text {
      id == from or id == to or counted(db, id) == counted(old db, id)
    }
  }

  // What was merged into the duplicate now came with it, and what came with any other cause still
  // did.
  claim if succeeds and is_consistent(old db) {
    every other: Text {
      every id: Text {
        goes_with(db, other, id)
          == if id == from {
            (old db).kept_cause(other) == from
          } else {
            goes_with(old db, other, id)
          }
      }
    }
  }

  (duplicate_id, kept_id) = (seen.value.duplicate_id, seen.value.kept_id)
  (duplicate, kept) = (access.listed_cause(db, duplicate_id), access.listed_cause(db, kept_id))
  if duplicate_id == kept_id { fail calls.invalid("A cause can't be merged into itself.") }
  if duplicate.symptom_id != kept.symptom_id {
    fail calls.invalid("Only causes of the same symptom can be merged.")
  }

  seen.check_unchanged(Pair {
    duplicate_id,
    duplicate: duplicate.details,
    kept_id,
    kept: kept.details,
  })

  move_repairs(edit db, duplicate_id, kept_id)

  // The duplicate's own duplicates go with it, so that no merge ever leads to another.
  move_duplicates(edit db, duplicate_id, kept_id)
  db.causes.put(duplicate_id, Cause { ..duplicate, merged_into: kept_id })
}

// Two causes are on one list, and still read as the foreman saw them.
spec fn may_merge(db: State, pair: Pair) -> Bool {
  (some(duplicate), some(kept)) =
    (db.causes.row(pair.duplicate_id), db.causes.row(pair.kept_id)) else return false
  pair.duplicate_id != pair.kept_id
    and duplicate.symptom_id == kept.symptom_id
    and access.is_in_use(db, pair.duplicate_id)
    and access.is_in_use(db, pair.kept_id)
    and duplicate.details == pair.duplicate
    and kept.details == pair.kept
}

fn move_repairs(edit db: State, from: Text, to: Text) {
  require from != to
  claim every key: Text {
    db.repairs.row(key) == moved((old db).repairs.row(key), from, to)
  }

  claim counted(db, from) == 0
  claim counted(db, to) + counted(db, from) == counted(old db, to) + counted(old db, from)
  claim every id: Text {
    id == from or id == to or counted(db, id) == counted(old db, id)
  }

  keys = db.repairs.all_with_key(it => it.cause, from).keys()
  for done, key in keys {
    invariant every other: Text {
      was = (old db).repairs.row(other)
      db.repairs.row(other) == if keys[..done].has(other) { moved(was, from, to) } else { was }
    }

    _ = db.repairs.update(key, repair => { repair.cause_id = to })
  }

  prove every entry in db.repairs.contents().entry_list() { credit(entry.value, from) == 0 }
}

// Each of the duplicate's repairs goes to the cause that's kept, and every other stays as it was.
spec fn moved(row: Repair?, from: Text, to: Text) -> Repair? {
  if row is some(repair) and repair.cause_id == from {
    Repair { ..repair, cause_id: to }
  } else {
    row
  }
}

fn move_duplicates(edit db: State, from: Text, to: Text) {
  require from != to
  claim every id: Text {
    is_redirected((old db).causes.row(id), db.causes.row(id), from, to)
  }

  ids = db.causes.all_with_key(it => it.merged_into, from).keys()
  for done, id in ids {
    invariant every other: Text {
      was = (old db).causes.row(other)
      now = db.causes.row(other)
      if ids[..done].has(other) { is_redirected(was, now, from, to) } else { now == was }
    }

    _ = db.causes.update(id, cause => {
      cause.merged_into = to
      cause.came_with.push(from)
    })
  }
}

spec fn is_redirected(before: Cause?, after: Cause?, from: Text, to: Text) -> Bool {
  if before is some(was) and was.merged_into == from {
    after is some(now)
      and now == Cause { ..was, merged_into: to, came_with: now.came_with }
      and now.came_with == was.came_with + [from]
  } else {
    after == before
  }
}

// Puts a merged cause back on its list, with the causes that came with it and all of their repairs.
export mutation separate(foreman: Staff, edit db: State, id: Text) {
  spec host = (old db).kept_cause(id)  // This is `id` itself if it isn't merged.
  claim succeeds == ((old db).causes.row(id) is not none)
  claim if succeeds and is_consistent(old db) { is_consistent(db) }
  claim if succeeds { db.causes.row(id)?.merged_into is none }
  claim if succeeds {
    counted(db, id) + counted(db, host) == counted(old db, id) + counted(old db, host)
  }

  claim if succeeds {
    every other: Text {
      other == id or other == host or counted(db, other) == counted(old db, other)
    }
  }

  claim if succeeds and is_consistent(old db) and host != id {
    every other: Text {
      db.kept_cause(other)
        == if goes_with(old db, other, id) { id } else { (old db).kept_cause(other) }
    }
  }

  claim if succeeds and is_consistent(old db) and host != id {
    counted(db, id) == times_named(old db, id)
  }

  cause = access.cause(db, id)
  kept_id = cause.merged_into else return
  return_duplicates(edit db, kept_id, id)
  db.causes.put(id, Cause { ..cause, merged_into: none, came_with: [] })
  db.tell_apart(id, kept_id, foreman.id)
  prove if is_consistent(old db) {
    every other: Text {
      (db.kept_cause(other) == id) == goes_with(old db, other, id)
        and if goes_with(old db, other, id) { (old db).kept_cause(other) == kept_id }
    }
  }

  return_repairs(edit db, kept_id, id)
  prove if is_consistent(old db) { gets_what_was_named(old db, db, id) }
  prove if is_consistent(old db) { counted(db, id) == times_named(old db, id) } by {
    counted_as_named(old db, db, id)
  }
}

// Whether a cause is this one, or came with it.
spec fn goes_with(db: State, other: Text, id: Text) -> Bool {
  other == id or (db.causes.row(other) is some(cause) and cause.came_with.has(id))
}

// The confirmed repairs that named this cause, or one that came with it.
spec fn times_named(db: State, id: Text) -> Int { db.repairs.sum(repair => naming(db, repair, id)) }

spec fn naming(db: State, repair: Repair, id: Text) -> Int {
  if goes_with(db, repair.named_cause(), id) and not repair.is_struck() { 1 } else { 0 }
}

// Job by job, a cause is credited with what named it, or named one that came with it.
spec fn gets_what_was_named(before: State, after: State, id: Text) -> Bool {
  every key: Text {
    if before.repairs.row(key) is some(was) {
      after.repairs.row(key) is some(now) and credit(now, id) == naming(before, was, id)
    } else {
      after.repairs.row(key) is none
    }
  }
}

proof fn counted_as_named(before: State, after: State, id: Text) {
  require gets_what_was_named(before, after, id)
  claim counted(after, id) == times_named(before, id)

  prove every key: Text {
    after.repairs.contents().has(key) == before.repairs.contents().has(key)
  }

  sums_agree(before, before.repairs.contents(), after.repairs.contents(), id)
  prove counted(after, id)
    == after.repairs.contents().entry_list().sum(entry => credit(entry.value, id))
  prove times_named(before, id)
    == before.repairs.contents().entry_list().sum(entry => naming(before, entry.value, id))
}

// The prover needs an induction to get from each job to the totals.
proof fn sums_agree(
  db: State,
  before: SpecMap<Text, Repair>,
  after: SpecMap<Text, Repair>,
  id: Text,
) {
  require every key: Text {
    after.has(key) == before.has(key)
      and if after.get(key) is some(now) and before.get(key) is some(was) {
        credit(now, id) == naming(db, was, id)
      }
  }

  decreases before.size()
  claim after.entry_list().sum(entry => credit(entry.value, id))
    == before.entry_list().sum(entry => naming(db, entry.value, id))

  if before.entry_list().first() is some(first) {
    sums_agree(db, before.without(first.key), after.without(first.key), id)
  }
}

fn return_duplicates(edit db: State, from: Text, to: Text) {
  claim every id: Text {
    is_returned((old db).causes.row(id), db.causes.row(id), from, to)
  }

  ids = db.causes.all_with_key(it => it.merged_into, from).keys()
  for done, id in ids {
    invariant every other: Text {
      (was, now) = ((old db).causes.row(other), db.causes.row(other))
      if ids[..done].has(other) { is_returned(was, now, from, to) } else { now == was }
    }

    _ = db.causes.update(id, cause => {
      if cause.came_with.find(to) is some(step) {
        cause.merged_into = to
        cause.came_with.truncate(step)
      }
    })
  }
}

// A cause that came with `to` goes back to it, and keeps the part of its way that led there.
spec fn is_returned(before: Cause?, after: Cause?, from: Text, to: Text) -> Bool {
  if before is some(was) and was.merged_into == from and was.came_with.find(to) is some(step) {
    after is some(now)
      and now == Cause { ..was, merged_into: to, came_with: now.came_with }
      and now.came_with == was.came_with[..step]
  } else {
    after == before
  }
}

fn return_repairs(edit db: State, from: Text, to: Text) {
  claim every key: Text {
    db.repairs.row(key) == returned(old db, (old db).repairs.row(key), from, to)
  }

  claim counted(db, to) + counted(db, from) == counted(old db, to) + counted(old db, from)
  claim every id: Text {
    id == from or id == to or counted(db, id) == counted(old db, id)
  }

  keys = db.repairs.all_with_key(it => it.cause, from).keys()
  for done, key in keys {
    invariant every other: Text {
      was = (old db).repairs.row(other)
      db.repairs.row(other)
        == if keys[..done].has(other) { returned(old db, was, from, to) } else { was }
    }

    repair = db.repairs.get(key) else never
    if db.kept_cause(repair.named_cause()) == to {
      db.repairs.put(key, Repair { ..repair, cause_id: to })
    }
  }
}

spec fn returned(db: State, row: Repair?, from: Text, to: Text) -> Repair? {
  if row is some(repair) and db.kept_cause(repair.named_cause()) == to {
    moved(row, from, to)
  } else {
    row
  }
}

// Merging a cause and at once separating it leaves every cause and repair as it was, and so every
// list. This is only here to be proved.
pub fn separating_undoes_a_merge(foreman: Staff, edit db: State, seen: Seen<Pair>) {
  claim if succeeds and is_consistent(old db) {
    every id: Text { db.causes.row(id) == (old db).causes.row(id) }
  }

  claim if succeeds and is_consistent(old db) {
    every key: Text { db.repairs.row(key) == (old db).repairs.row(key) }
  }

  merge(foreman, edit db, seen)
  separate(foreman, edit db, seen.value.duplicate_id)
}
