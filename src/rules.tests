// These tests break each rule on purpose. The mutations never do, so nothing else would notice if a
// rule were weakened or removed.
import server/saved_state
import ./roles { Role }
import ./state { Symptom, SymptomDetails }

fn sample() -> State {
  var db = State {}
  db.symptoms.insert("smoke", symptom("Smoke"))
  db
}

fn symptom(title: state.Title) -> Symptom {
  Symptom { details: SymptomDetails { title, system: :engine } }
}

// Returns the name of the rule that this edit of the sample breaks, or "". Fay is the foreman.
fn broken_by(user_id: Str, make_edit: fn(edit State)) -> Text {
  role: Role = if user_id == "fay" { :foreman } else { :mechanic }
  before = sample()
  var after = copy before, tx = saved_state.fake_tx(user_id, Moment.epoch(), role.rank())
  make_edit(edit after)
  saved_state.run_rules(before, after, edit tx)
  if tx.broken_rule is some(rule) { "{rule.text()}" } else { "" }
}

test "only a foreman can set someone else's name" {
  expect broken_by(each("ann", "fay"), db => db.names.put("ann", "Ann")) == ""
  expect broken_by("bo", db => db.names.put("ann", "Ann")).contains("someone else's name")
}

test "nothing is erased from the book" {
  expect broken_by("ann", db => db.symptoms.put("smoke", symptom("Black smoke"))) == ""
  expect broken_by("fay", db => db.symptoms.remove("smoke")).contains("nothing is erased")
}
