// The ticks and notes on a job, which the whole workshop sees.
import calls
import server/backend { Tx, User }
import ./access
import ./account
import ./job { JobNote, JobTick }
import ./state { State }

pub type NoteText = job.NoteText

// `cause` is the one that it was made on, and `rules_out` is the id of the one that's kept for
// that.
pub data ShownTick {
  key cause_id: Text,
  cause: Text,
  rules_out: Text,
  mechanic: Text,
  at: Moment,
  may_remove: Bool,
}

pub data ShownNote { key id: Text, mechanic: Text, text: Text, at: Moment }

// Both lists have the oldest first.
pub data Work { ticks: List<ShownTick>, notes: List<ShownNote> }

pub fn shown(db: State, user: User, job_id: Str) -> Work {
  var ticks = List<ShownTick>()
  for ((_, cause_id), tick) in db.job_ticks.all().under(job_id).to_list() {
    ticks.push(ShownTick {
      cause_id,
      cause: access.cause(db, cause_id).details.title,
      rules_out: db.kept_cause(cause_id),
      mechanic: account.name_of(db, tick.mechanic_id),
      at: tick.at,
      may_remove: access.may_untick(user.id, user.role, tick),
    })
  }

  var notes = List<ShownNote>()
  for ((_, id), note) in db.job_notes.all().under(job_id).to_list() {
    mechanic = account.name_of(db, note.mechanic_id)
    notes.push(ShownNote { id, mechanic, text: note.text, at: note.at })
  }

  Work { ticks: ticks.sorted_by(it => it.at), notes }
}

// A tick on either of two merged causes rules out the one that's kept.
pub fn ruled_out(db: State, job_id: Str) -> List<Text> {
  db.job_ticks.keys_in(:under(job_id)).map(key => db.kept_cause(key.1))
}

export mutation set_ruled_out(
  edit db: State,
  edit tx: Tx,
  job_id: Text,
  cause_id: Text,
  is_ruled_out: Bool,
) {
  if access.open_job(db, job_id).symptom_id != access.cause(db, cause_id).symptom_id {
    fail calls.invalid("That cause isn't on this job's list.")
  }

  kept_id = db.kept_cause(cause_id)
  if not is_ruled_out {
    untick(edit db, tx.user_id, tx.role, job_id, kept_id)
  } else if not ruled_out(db, job_id).has(kept_id) {
    db.job_ticks.insert((job_id, cause_id), JobTick { mechanic_id: tx.user_id, at: tx.now })
  }
}

fn untick(edit db: State, user_id: Str, rank: Int, job_id: Text, kept_id: Text) {
  for key in db.job_ticks.keys_in(:under(job_id)) {
    tick = db.job_ticks.get(key) else never
    if db.kept_cause(key.1) == kept_id and access.may_untick(user_id, rank, tick) {
      db.job_ticks.remove(key)
    }
  }
}

export mutation add_note(user: User, edit db: State, edit tx: Tx, job_id: Text, text: NoteText) {
  _ = access.open_job(db, job_id)
  db.job_notes.insert((job_id, tx.new_id()), JobNote { mechanic_id: user.id, text, at: tx.now })
}
