// A symptom's possible causes, which any mechanic can add and edit.
import calls { Edit }
import server/backend { Tx, User }
import ../share/ranking { Candidate }
import ./access
import ./account
import ./counts { confirmed_repairs, counted }
import ./names
import ./state { Cause, State }

pub type CauseDetails = state.CauseDetails

// A cause that has been merged into another.
pub data Duplicate { key id: Text, details: CauseDetails }

pub data RankedCause {
  key id: Text,
  details: CauseDetails,
  repairs: Size,
  duplicates: List<Duplicate>,
  editor: Text,
  edited_at: Moment,
  may_rename: Bool,
}

// Gives the causes in the order to check them.
export query list(user: User, db: State, symptom_id: Text) -> List<RankedCause> {
  claim succeeds and is_the_order(db, symptom_id, result.map(figures_of))
  claim if succeeds {
    every cause in result { db.causes.row(cause.id)?.details == cause.details }
  }

  order = in_order(db, symptom_id)
  var listed = List<RankedCause>()
  for done, candidate in order {
    invariant listed.map(figures_of) == order[..done]
    invariant every cause in listed { db.causes.row(cause.id)?.details == cause.details }

    listed.push(shown(db, user, candidate))
  }

  prove listed.map(figures_of) == order
  listed
}

spec fn figures_of(cause: RankedCause) -> Candidate {
  Candidate { id: cause.id, repairs: cause.repairs, minutes: cause.details.minutes }
}

// All that a mechanic relies on when she works down a symptom's list.
spec fn is_the_order(db: State, symptom_id: Str, order: [Candidate]) -> Bool {
  (every id: Text {
    belongs_on_list(db, symptom_id, id) == any it in order { it.id == id }
  })
    and order.all_distinct(it => it.id)
    and (every it in order { has_true_figures(db, it) })
    and ranking.follows_the_rule(order)
    and ranking.keeps_no_better_check_waiting(order)
    and ranking.ties_go_by_id(order)
}

spec fn belongs_on_list(db: State, symptom_id: Str, id: Text) -> Bool {
  db.causes.row(id) is some(cause)
    and cause.symptom_id == symptom_id
    and cause.merged_into is none
    and not cause.is_retired
}

// The store stops counting at 2^50 rows.
spec fn has_true_figures(db: State, candidate: Candidate) -> Bool {
  db.causes.row(candidate.id)?.details.minutes == candidate.minutes
    and candidate.repairs == min(counted(db, candidate.id), 1 << 50)
}

// The index gives the oldest cause first, so that one wins if two are equal in every way.
pub fn in_order(db: State, symptom_id: Str) -> List<Candidate> {
  claim is_the_order(db, symptom_id, result)

  var candidates = List<Candidate>()
  for row in db.causes.all_with_key(it => it.symptom, symptom_id) {
    invariant every other: Text {
      if belongs_on_list(db, symptom_id, other) and not _rest.rows_left().has(other) {
        any it in candidates { it.id == other }
      }
    }

    invariant every it in candidates {
      belongs_on_list(db, symptom_id, it.id) and has_true_figures(db, it)
    }

    invariant every it in candidates {
      every other: Text {
        if _rest.rows_left().has(other) { it.id < other }
      }
    }

    invariant ranking.ids_ascend(candidates)

    (id, cause) = (row.key(), row.value())
    if not cause.is_listed() { continue }
    candidates.push(Candidate {
      id,
      repairs: confirmed_repairs(db, id),
      minutes: cause.details.minutes,
    })
  }

  ranking.ranked(candidates)
}

fn shown(db: State, user: User, candidate: Candidate) -> RankedCause {
  claim succeeds == (db.causes.row(candidate.id) is not none)
  claim if succeeds {
    result.id == candidate.id
      and result.repairs == candidate.repairs
      and db.causes.row(candidate.id)?.details == result.details
  }

  cause = access.cause(db, candidate.id)
  RankedCause {
    id: candidate.id,
    details: cause.details,
    repairs: candidate.repairs,
    duplicates: db.causes
      .all_with_key(it => it.merged_into, candidate.id)
      .map(row => Duplicate { id: row.key(), details: row.value().details }),
    editor: account.name_of(db, cause.editor_id),
    edited_at: cause.edited_at,
    may_rename: access.may_rename_cause(db, user.role, candidate.id),
  }
}

export mutation add(
  user: User,
  edit db: State,
  edit tx: Tx,
  symptom_id: Text,
  details: CauseDetails,
) -> Text {
  _ = access.listed_symptom(db, symptom_id)
  id = tx.new_id()
  names.check_new(db, details.title, :cause(id, symptom_id))
  db.causes.insert(id, Cause { symptom_id, details, editor_id: user.id, edited_at: tx.now })
  id
}

export mutation update(
  user: User,
  edit db: State,
  edit tx: Tx,
  id: Text,
  change: Edit<CauseDetails>,
) -> CauseDetails {
  cause = access.listed_cause(db, id)
  details = change.over(cause.details)
  if details == cause.details { return details }
  if details.title != cause.details.title {
    if not access.may_rename_cause(db, tx.role, id) {
      fail calls.forbidden("Nothing was saved. Only a foreman can rename a cause that has reports.")
    }

    names.check_new(db, details.title, :cause(id, cause.symptom_id))
  }

  db.causes.put(id, Cause { ..cause, details, editor_id: user.id, edited_at: tx.now })
  details
}
