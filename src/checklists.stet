// The causes that a mechanic has ruled out on the truck that she's working on. They're kept on the
// server, so that she can go on from another phone, or after a break.
import server/backend { Tx, User }
import server/private_rows { Private }
import ./access
import ./progress { progress_of }
import ./state { Checklist, State }

pub data Ticks { ruled_out: List<Text> = [], ticked_at: Moment? = none }

export query ticks(user: User, db: State, symptom_id: Text) -> Ticks {
  checklist = access.checklist(db, user, symptom_id) else return Ticks {}
  Ticks { ruled_out: ruled_out(db, checklist), ticked_at: checklist.ticked_at }
}

// A duplicate is the same cause as the one that it's merged into, so a tick on either rules it out.
fn ruled_out(db: State, checklist: Checklist) -> List<Text> {
  checklist.ruled_out.map(id => db.kept_cause(id))
}

// `ruled_out`, `causes` and `next` are its `Progress`.
pub data StartedList {
  key symptom_id: Text,
  symptom: Text,
  ruled_out: Int,
  causes: Int,
  next: Text?,
  ticked_at: Moment,
}

// Gives the lists that the user is partway through, the latest first.
export query in_progress(user: User, db: State) -> List<StartedList> {
  var found = List<StartedList>()
  for (_, symptom_id) in db.checklists.all().under(user.id).keys() {
    checklist = access.checklist(db, user, symptom_id) else continue
    symptom = access.symptom(db, symptom_id)
    progress = progress_of(db, symptom_id, ruled_out(db, checklist))
    if progress.ruled_out == 0 or symptom.is_retired { continue }
    found.push(StartedList {
      symptom_id,
      symptom: symptom.details.title,
      ruled_out: progress.ruled_out,
      causes: progress.causes,
      next: progress.next,
      ticked_at: checklist.ticked_at,
    })
  }

  found.sort_by(it => it.ticked_at)
  found.reversed()
}

export mutation set_ruled_out(
  user: User,
  edit db: State,
  edit tx: Tx,
  cause_id: Text,
  is_ruled_out: Bool,
) {
  symptom_id = access.cause(db, cause_id).symptom_id
  earlier = access.checklist(db, user, symptom_id)
    else Checklist { ruled_out: [], ticked_at: tx.now }
  var ticked = earlier.ruled_out.filter(id => db.kept_cause(id) != db.kept_cause(cause_id))
  if is_ruled_out { ticked.push(cause_id) }

  if ticked.is_empty() {
    db.checklists.remove((user.id, symptom_id))
  } else {
    ticked_at = if is_ruled_out { tx.now } else { earlier.ticked_at }
    checklist = Checklist { ruled_out: ticked, ticked_at }
    db.checklists.put((user.id, symptom_id), Private(user.id, checklist))
  }
}

export mutation clear(user: User, edit db: State, symptom_id: Text) {
  db.checklists.remove((user.id, symptom_id))
}

// ## Privacy

type Reply<E> = shown(Ticks) | refused(E)

// A refusal could give something away too, so it's compared like any other reply.
fn reply_of<E>(query: fn() -> Ticks fails E) -> Reply<E> {
  :shown(query() catch refusal { return :refused(refusal) })
}

// Whatever happens to a colleague's ticks, `ticks` gives the user the same reply. This is only here
// to be proved. access.tests tries the same of every export.
pub fn ticks_ignore_colleagues(
  user: User,
  edit db: State,
  symptom_id: Text,
  other_key: (Text, Text),
  other_row: Private<Checklist>?,
) -> ProofOnly<Bool> fails nothing {
  claim result

  if other_key.0 == user.id { return proof_only(true) }
  before = reply_of(() => ticks(user, db, symptom_id))
  if other_row is some(row) {
    db.checklists.put(other_key, row)
  } else {
    db.checklists.remove(other_key)
  }

  after = reply_of(() => ticks(user, db, symptom_id))
  proof_only(identical(before, after))
}
