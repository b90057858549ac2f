// A foreman retires what's wrong or no longer applies, as when the last truck of a model is sold.
// It leaves the book's lists, but keeps its repairs, and can be brought back.
import server/backend { Staff }
import ./access
import ./state { Cause, State, Symptom }

export mutation set_symptom(_: Staff, edit db: State, id: Text, is_retired: Bool) {
  db.symptoms.put(id, Symptom { ..access.symptom(db, id), is_retired })
}

export mutation set_cause(_: Staff, edit db: State, id: Text, is_retired: Bool) {
  db.causes.put(id, Cause { ..access.unmerged_cause(db, id), is_retired })
}

pub data Retired { key id: Text, title: Text }

export query symptoms(db: State) -> List<Retired> {
  var found = List<Retired>()
  for row in db.symptoms.all() {
    symptom = row.value()
    if symptom.is_retired {
      found.push(Retired { id: row.key(), title: symptom.details.title })
    }
  }

  found
}

export query causes(db: State, symptom_id: Text) -> List<Retired> {
  var found = List<Retired>()
  for row in db.causes.all_with_key(it => it.symptom, symptom_id) {
    cause = row.value()
    if cause.is_retired {
      found.push(Retired { id: row.key(), title: cause.details.title })
    }
  }

  found
}
