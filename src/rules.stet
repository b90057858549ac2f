// The tests that state.stet puts to every change. Each compares the State before and after it, and
// reads only the rows that changed.
import ./state { State }

pub fn only_own_name(before: State, after: State, user_id: Str) -> Bool {
  after.names.all_changes(before.names, (id, _, _) => id == user_id)
}

pub fn nothing_is_erased(before: State, after: State) -> Bool {
  after.symptoms.all_changes(before.symptoms, (_, _, symptom) => symptom is not none)
    and after.causes.all_changes(before.causes, (_, old_cause, cause) => {
      old_cause is none or cause?.symptom_id == old_cause?.symptom_id
    })
}

pub fn causes_have_symptoms(before: State, after: State) -> Bool {
  after.causes.all_new_values(
    before.causes,
    cause => cause.symptom_id,
    id => after.symptoms.has(id),
  )
}
