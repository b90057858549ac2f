// The ticks and notes on a job, which the whole workshop sees.
import calls
import server/backend { Tx, User }
import ./access
import ./account
import ./job { JobNote, JobTick }
import ./state { State }

pub type NoteText = job.NoteText

// `cause` is the one that it was made on, and `rules_out` is the id of the one that's kept for
// that.
pub data ShownTick {
  key cause_id: Text,
  cause: Text,
  rules_out: Text,
  mechanic: Text,
  at: Moment,
  may_remove: Bool,
}

pub data ShownNote { key id: Text, mechanic: Text, text: Text, at: Moment }

// Both lists have the oldest first.
pub data Work { ticks: List<ShownTick>, notes: List<ShownNote> }

pub fn shown(db: State, user: User, job_id: Str) -> Work {
  var ticks = List<ShownTick>()
  for ((_, cause_id), tick) in db.job_ticks.all().under(job_id).to_list() {
    ticks.push(ShownTick {
      cause_id,
      cause: access.cause(db, cause_id).details.title,
      rules_out: db.kept_cause(cause_id),
      mechanic: account.name_of(db, tick.mechanic_id),
      at: tick.at,
      may_remove: access.may_untick(user.id, user.role, tick),
    })
  }

  var notes = List<ShownNote>()
  for ((_, id), note) in db.job_notes.all().under(job_id).to_list() {
    mechanic = account.name_of(db, note.mechanic_id)
    notes.push(ShownNote { id, mechanic, text: note.text, at: note.at })
  }

  Work { ticks: ticks.sorted_by(it => it.at), notes }
}

// A tick on either of two merged causes rules out the one that's kept.
pub fn ruled_out(db: State, job_id: Str) -> List<Text> {
  claim every id: Text { result.has(id) == has_ruled_out(db, job_id, id) }

  db.job_ticks.keys_in(:under(job_id)).map(key => db.kept_cause(key.1))
}

pub spec fn has_ruled_out(db: State, job_id: Text, kept_id: Text) -> Bool {
  any id: Text {
    db.job_ticks.row((job_id, id)) is not none and db.kept_cause(id) == kept_id
  }
}

export mutation set_ruled_out(
  edit db: State,
  edit tx: Tx,
  job_id: Text,
  cause_id: Text,
  is_ruled_out: Bool,
) {
  spec kept = (old db).kept_cause(cause_id)
  claim succeeds
    == ((old db).jobs.row(job_id) is some(job)
      and job.stage is :open
      and (old db).causes.row(cause_id)?.symptom_id == job.symptom_id)
  claim identical(db, State { ..old db, job_ticks: db.job_ticks })
  claim if succeeds and is_ruled_out { has_ruled_out(db, job_id, kept) }
  claim if is_ruled_out and has_ruled_out(old db, job_id, kept) { identical(db, old db) }
  claim if succeeds and not is_ruled_out {
    every key: (Text, Text) {
      db.job_ticks.row(key) == unticked(old db, key, tx.user_id, tx.role, job_id, kept)
    }
  }

  if access.open_job(db, job_id).symptom_id != access.cause(db, cause_id).symptom_id {
    fail calls.invalid("That cause isn't on this job's list.")
  }

  kept_id = db.kept_cause(cause_id)
  if not is_ruled_out {
    untick(edit db, tx.user_id, tx.role, job_id, kept_id)
  } else if not ruled_out(db, job_id).has(kept_id) {
    db.job_ticks.insert((job_id, cause_id), JobTick { mechanic_id: tx.user_id, at: tx.now })
  }
}

fn untick(edit db: State, user_id: Str, rank: Int, job_id: Text, kept_id: Text) {
  claim every key: (Text, Text) {
    db.job_ticks.row(key) == unticked(old db, key, user_id, rank, job_id, kept_id)
  }

  keys = db.job_ticks.keys_in(:under(job_id))
  for done, key in keys {
    invariant every other: (Text, Text) {
      db.job_ticks.row(other)
        == if keys[..done].has(other) {
          unticked(old db, other, user_id, rank, job_id, kept_id)
        } else {
          (old db).job_ticks.row(other)
        }
    }

    tick = db.job_ticks.get(key) else never
    if db.kept_cause(key.1) == kept_id and access.may_untick(user_id, rank, tick) {
      db.job_ticks.remove(key)
    }
  }
}

// Her own ticks on that cause go, or everyone's if she's a foreman, and all others stay.
spec fn unticked(
  db: State,
  key: (Text, Text),
  user_id: Str,
  rank: Int,
  job_id: Text,
  kept_id: Text,
) -> JobTick? {
  tick = try db.job_ticks.row(key)
  is_on_cause = key.0 == job_id and db.kept_cause(key.1) == kept_id
  if is_on_cause and (tick.mechanic_id == user_id or access.is_foreman(rank)) { none } else { tick }
}

export mutation add_note(user: User, edit db: State, edit tx: Tx, job_id: Text, text: NoteText) {
  _ = access.open_job(db, job_id)
  db.job_notes.insert((job_id, tx.new_id()), JobNote { mechanic_id: user.id, text, at: tx.now })
}
