// The book's symptoms, which any mechanic can add and edit.
import calls { Edit }
import extra/text_order
import server/backend { Tx, User }
import ./access
import ./causes
import ./names
import ./state { State, Symptom }

pub type SymptomDetails = state.SymptomDetails

// `causes` has their titles, in the order to check them.
pub data ListedSymptom {
  key id: Text,
  details: SymptomDetails,
  causes: List<Text>,
  repairs: Int,
  is_retired: Bool,
  may_rename: Bool,
}

// Gives the symptoms that aren't retired, in the order of their titles.
export query list(user: User, db: State) -> List<ListedSymptom> {
  var listed = List<ListedSymptom>()
  for row in db.symptoms.all() {
    if not row.value().is_retired { listed.push(shown(db, user, row.key(), row.value())) }
  }

  text_order.sort_by(edit listed, symptom => symptom.details.title)
  listed
}

export query one(user: User, db: State, id: Text) -> ListedSymptom {
  shown(db, user, id, access.symptom(db, id))
}

fn shown(db: State, user: User, id: Str, symptom: Symptom) -> ListedSymptom {
  order = causes.in_order(db, id)
  ListedSymptom {
    id,
    details: symptom.details,
    causes: order.map(it => copy access.cause(db, it.id).details.title),
    repairs: order.sum(it => it.repairs),
    is_retired: symptom.is_retired,
    may_rename: access.may_rename_symptom(db, user.role, id),
  }
}

export mutation add(edit db: State, edit tx: Tx, details: SymptomDetails) -> Text {
  id = tx.new_id()
  names.check_new(db, details.title, :symptom(id))
  db.symptoms.insert(id, Symptom { details })
  id
}

export mutation update(
  edit db: State,
  edit tx: Tx,
  id: Text,
  change: Edit<SymptomDetails>,
) -> SymptomDetails {
  symptom = access.symptom(db, id)
  details = change.over(symptom.details)
  if details.title != symptom.details.title {
    if not access.may_rename_symptom(db, tx.role, id) {
      fail calls.forbidden(
        "Nothing was saved. Only a foreman can rename a symptom that has reports."
      )
    }

    names.check_new(db, details.title, :symptom(id))
  }

  db.symptoms.put(id, Symptom { ..symptom, details })
  details
}
