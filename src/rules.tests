// These tests break each rule on purpose. The mutations never do, so nothing else would notice if a
// rule were weakened or removed.
import server/private_rows { Private }
import server/saved_state
import ../share/jobs { JobNumber }
import ./job { Closing, JobLabel, JobNote, JobTick }
import ./repairs
import ./roles { Role }
import ./state { Cause, CauseDetails, Checklist, Symptom, SymptomDetails, UserName }

// Ann has reported that jobs 1 and 9 were the turbo, and job 9 has been struck.
fn sample() -> State {
  var db = State {}
  db.symptoms.insert("smoke", symptom("Smoke"))
  db.symptoms.insert("leak", symptom("Leak"))
  for id in ["turbo", "hose", "filter"] { db.causes.insert(id, cause_of("smoke")) }
  db.causes.insert("seal", cause_of("leak"))
  db.repairs.insert("J-1", turbo_repair("j1", "ann"))
  db.repairs.insert("J-9", Repair { ..turbo_repair("j9", "ann"), rulings: [a_strike()] })
  db.checklists.insert(("ann", "smoke"), ticks_of("ann"))
  db
}

fn symptom(title: state.Title) -> Symptom {
  Symptom { details: SymptomDetails { title, system: :engine } }
}

fn cause_of(symptom_id: Str) -> Cause {
  details = CauseDetails { title: "Cause", minutes: 5 }
  Cause { symptom_id, details, editor_id: "ann", edited_at: Moment.epoch() }
}

fn report_by(mechanic_id: Str, cause_id: Str = "turbo") -> Report {
  Report {
    id: "{mechanic_id}-{cause_id}",
    mechanic_id,
    cause_id,
    truck: "",
    note: "",
    at: Moment.epoch(),
  }
}

fn turbo_repair(number: JobNumber, mechanic_id: Str) -> Repair {
  Repair { number, symptom_id: "smoke", cause_id: "turbo", reports: [report_by(mechanic_id)] }
}

fn a_strike() -> Ruling {
  Ruling {
    foreman_id: "fay",
    verdict: :struck("Came back"),
    cause_id: "turbo",
    reports_seen: 1,
    at: Moment.epoch(),
  }
}

fn change_job(edit db: State, change: fn(edit Repair)) {
  expect db.repairs.update("J-1", it => change(edit it))
}

fn ticks_of(owner: Str) -> Private<Checklist> {
  Private(owner, Checklist { ruled_out: ["hose"], ticked_at: Moment.epoch() })
}

// Returns the name of the rule that this edit of the sample breaks, or "". Fay is the foreman.
fn broken_by(user_id: Str, make_edit: fn(edit State)) -> Text {
  broken_after(sample(), user_id, db => make_edit(edit db))
}

fn broken_after(before: State, user_id: Str, make_edit: fn(edit State)) -> Text {
  role: Role = if user_id == "fay" { :foreman } else { :mechanic }
  var after = copy before, tx = saved_state.fake_tx(user_id, Moment.epoch(), role.rank())
  make_edit(edit after)
  saved_state.run_rules(before, after, edit tx)
  if tx.broken_rule is some(rule) { "{rule.text()}" } else { "" }
}

test "only a foreman can set someone else's name" {
  expect broken_by(each("ann", "fay"), db => db.names.put("ann", "Ann")) == ""
  expect broken_by("bo", db => db.names.put("ann", "Ann")).contains("someone else's name")
}

test "nobody is given a name that another account has" {
  var before = sample()
  for (id, name) in [("ann", "Ann"), ("amy", "Ann"), ("bo", "Bo")] {
    before.names.put(id, UserName.of(name) else never)
  }

  rule = "a name that another account has"
  expect broken_after(before, "bo", db => db.names.put("bo", "BO")) == ""
  expect broken_after(before, "amy", db => db.names.put("amy", "Ann")) == ""
  expect broken_after(before, "fay", db => db.names.put("fay", "Ann")) == ""
  expect broken_after(before, "bo", db => db.names.put("bo", " ann")).contains(rule)
  expect broken_after(before, "cy", db => db.names.put("cy", "Bo")).contains(rule)
  expect broken_after(before, "fay", db => db.names.put("cy", "Bo")).contains(rule)
}

test "nothing is given a name that can't be seen, though one that's saved can stay" {
  blank = Cause { ..cause_of("smoke"), details: CauseDetails { title: "\u{200b}", minutes: 5 } }
  rule = "a name that can't be seen"
  expect broken_by("ann", db => db.names.put("ann", "\u{200e}")).contains(rule)
  expect broken_by("fay", db => db.symptoms.put(each("new", "leak"), symptom("\u{200b}")))
    .contains(rule)
  expect broken_by("fay", db => db.causes.put(each("new", "hose"), blank)).contains(rule)

  var before = sample()
  before.causes.put("hose", blank)
  expect broken_after(before, "ann", db => {
    expect db.causes.update("hose", it => { it.details.minutes = 9 })
  }) == ""
}

test "nothing is erased from the book" {
  expect broken_by("fay", db => db.symptoms.put("smoke", symptom("Black smoke"))) == ""
  expect broken_by("fay", db => db.symptoms.remove("smoke")).contains("nothing is erased")
  expect broken_by("fay", db => db.causes.remove("seal")).contains("nothing is erased")
  expect broken_by("fay", db => db.causes.put("seal", cause_of("smoke")))
    .contains("nothing is erased")
}

test "a cause belongs to a symptom" {
  expect broken_by("ann", db => db.causes.put("new", cause_of("smoke"))) == ""
  expect broken_by("ann", db => db.causes.put("new", cause_of("noise"))).contains("to a symptom")
}

test "nobody adds, changes or removes someone else's report" {
  expect broken_by("bo", db => change_job(edit db, it => it.add_report(report_by("bo")))) == ""
  expect broken_by("ann", db => db.repairs.remove("J-1")) == ""

  (other, rule) = (each("bo", "fay"), "someone else's report")
  expect broken_by(other, db => db.repairs.put("2", turbo_repair("2", "ann"))).contains(rule)
  expect broken_by(other, db => db.repairs.put("J-1", turbo_repair("j1", other))).contains(rule)
  expect broken_by(other, db => db.repairs.remove("J-1")).contains(rule)
}

test "a job number counts once" {
  expect broken_by("bo", db => db.repairs.put("J-2", turbo_repair("j 2", "bo"))) == ""
  expect broken_by("bo", db => db.repairs.put("j 1", turbo_repair("j 1", "bo")))
    .contains("counts once")
}

test "a repair counts for the cause that was named" {
  expect broken_by("ann", db => change_job(edit db, it => { it.cause_id = "hose" }))
    .contains("named")
  expect broken_by("ann", db => change_job(edit db, it => { it.symptom_id = "leak" }))
    .contains("named")
}

test "nobody changes someone else's ticks" {
  expect broken_by("ann", db => db.checklists.remove(("ann", "smoke"))) == ""
  expect broken_by("fay", db => db.checklists.remove(("ann", "smoke"))).contains("ticks")
  expect broken_by("bo", db => db.checklists.put(("bo", "smoke"), ticks_of("ann")))
    .contains("ticks")
}

test "only a foreman strikes a repair or rules on it" {
  expect broken_by("fay", db => change_job(edit db, it => it.rulings.push(a_strike()))) == ""
  expect broken_by("ann", db => change_job(edit db, it => it.rulings.push(a_strike())))
    .contains("only a foreman")
}

test "a ruling is never changed or erased" {
  expect broken_by("ann", db => db.repairs.remove("J-9")).contains("a ruling is never")

  rulings: List<Ruling> = if each(true, false) {
    []
  } else {
    [Ruling { ..a_strike(), verdict: :upheld }]
  }

  changed = Repair { ..turbo_repair("j9", "ann"), rulings }
  expect broken_by(each("ann", "fay"), db => db.repairs.put("J-9", changed))
    .contains("a ruling is never")
}

// Returns the rule that's broken if someone gives job 1 other reports and refiles it.
fn broken_by_reports(user_id: Str, was: Repair, reports: List<Report>) -> Text {
  var before = sample()
  before.repairs.put("J-1", was)
  broken_after(before, user_id, db => { repairs.refile(edit db, "J-1", Repair { ..was, reports }) })
}

test "a report that has been ruled on stays" {
  (first, second, late) = (report_by("ann"), report_by("bo", "hose"), report_by("bo", "filter"))
  ruling = Ruling { ..a_strike(), verdict: :upheld, cause_id: "hose", reports_seen: 2 }
  was = Repair {
    ..turbo_repair("j1", "ann"),
    cause_id: "hose",
    reports: [first, second, late],
    rulings: [ruling],
  }

  expect broken_by_reports("bo", was, [first, second]) == ""
  expect broken_by_reports("ann", was, [second, late]).contains("has been ruled on")
  expect broken_by_reports("bo", was, [first, late]).contains("has been ruled on")
  expect broken_by_reports("bo", was, [first, Report { ..second, note: "Or not" }, late])
    .contains("has been ruled on")
}

test "no report gets ahead of an earlier one" {
  (anns, bos, fays) = (report_by("ann"), report_by("bo", "hose"), report_by("fay", "filter"))
  (was, rule) = (Repair { ..turbo_repair("j1", "ann"), reports: [anns, bos] }, "gets ahead")
  expect broken_by_reports("fay", was, [anns, bos, fays]) == ""
  expect broken_by_reports("ann", was, [bos]) == ""
  expect broken_by_reports("bo", was, [anns]) == ""

  expect broken_by_reports("bo", was, [bos, anns]).contains(rule)
  expect broken_by_reports("fay", was, [fays, anns, bos]).contains(rule)
  expect broken_by_reports("fay", was, [anns, fays, bos]).contains(rule)
  expect broken_by_reports("ann", was, [report_by("ann", "filter"), bos]).contains(rule)

  longer = Repair { ..was, reports: [anns, bos, report_by("bo", "filter")] }
  expect broken_by_reports("bo", longer, [bos, anns]).contains(rule)
}

// The other rules leave no way to do this, so this one is called by itself.
test "a mechanic never overturns a ruling or a colleague's answer" {
  before = sample()
  var overtaken = copy before, restored = copy before, gone = copy before
  change_job(edit overtaken, it => it.reports.insert(0, report_by("bo", "hose")))
  expect answers_stand(before, overtaken, "ann") and not answers_stand(before, overtaken, "bo")

  gone.repairs.remove("J-1")
  expect answers_stand(before, gone, "ann") and not answers_stand(before, gone, "bo")

  restored.repairs.put("J-9", turbo_repair("j9", "ann"))
  expect not answers_stand(before, restored, "ann")
}

test "a ruling is its foreman's own, and goes by the job's reports" {
  ruling = each(
    Ruling { ..a_strike(), foreman_id: "gus" },
    Ruling { ..a_strike(), reports_seen: 2 },
    Ruling { ..a_strike(), verdict: :upheld, cause_id: "hose" },
  )

  expect broken_by("fay", db => {
    repairs.refile(edit db, "J-1", Repair { ..turbo_repair("j1", "ann"), rulings: [ruling] })
  }).contains("a ruling is its foreman's own")
}

fn mark_merged(edit db: State, id: Str, kept_id: Str) {
  expect db.causes.update(id, cause => { cause.merged_into = kept_id })
}

fn merge_turbo_into_hose(edit db: State) {
  mark_merged(edit db, "turbo", "hose")
  for job in ["J-1", "J-9"] {
    expect db.repairs.update(job, it => { it.cause_id = "hose" })
  }
}

test "only a foreman merges causes or tells them apart" {
  expect broken_by("ann", db => db.tell_apart("hose", "turbo", "ann")).contains("only a foreman")
  expect broken_by("fay", db => merge_turbo_into_hose(edit db)) == ""
  expect broken_by("ann", db => merge_turbo_into_hose(edit db)).contains("only a foreman merges")
}

// The filter was merged into the turbo, and the turbo into the hose.
fn merged_twice(came_with: List<Text>) -> State {
  var db = sample()
  merge_turbo_into_hose(edit db)
  db.causes.put("filter", Cause { ..cause_of("smoke"), merged_into: "hose", came_with })
  db
}

test "only a foreman changes what a cause came with" {
  expect broken_after(merged_twice(["turbo"]), "ann", db => {
    expect db.causes.update("filter", cause => cause.came_with.clear())
  }).contains("only a foreman merges")
}

test "a book isn't consistent if a cause came with one that isn't merged beside it" {
  expect check_whole_book(merged_twice(["turbo"])) and check_whole_book(merged_twice([]))
  expect not check_whole_book(merged_twice([each("hose", "seal", "filter", "nothing")]))
  expect not check_whole_book(merged_twice(["turbo", "turbo"]))
}

test "a merge neither loses nor doubles a repair" {
  expect broken_by("fay", db => mark_merged(edit db, "turbo", "hose")).contains("no repair is left")
  expect broken_by("fay", db => {
    merge_turbo_into_hose(edit db)
    db.repairs.put("2", Repair { ..turbo_repair("2", "fay"), cause_id: "hose" })
  }).contains("neither loses nor doubles")

  expect broken_by("fay", db => {
    merge_turbo_into_hose(edit db)
    change_job(edit db, it => it.rulings.push(a_strike()))
  }).contains("neither loses nor doubles")
}

test "a merge leads to an unmerged cause of the same symptom" {
  kept_id = each("filter", "seal", "nothing")
  expect broken_by("fay", db => mark_merged(edit db, "filter", kept_id)).contains("a merge leads")
  expect broken_by("fay", db => {
    mark_merged(edit db, "filter", "hose")
    mark_merged(edit db, "hose", "turbo")
  }).contains("a merge leads")
}

test "a book isn't consistent if a separation or a merge was left half done" {
  var db = sample()
  merge_turbo_into_hose(edit db)
  expect check_whole_book(each(State {}, sample(), copy db))

  match each(0, 1, 2) {
    0 => db.causes.put("turbo", cause_of("smoke"))
    1 => mark_merged(edit db, "turbo", "filter")
    else => mark_merged(edit db, "hose", "filter")
  }

  expect not check_whole_book(db)
}

test "a book isn't consistent if a cause's symptom or a report's cause is missing" {
  var db = sample()
  if each(true, false) {
    db.symptoms.remove("leak")
  } else {
    change_job(edit db, it => it.add_report(report_by("bo", "nothing")))
  }

  expect not check_whole_book(db)
}

test "a book that begins empty has every row tested" {
  is_sound = each(true, false)
  broken = broken_after(State {}, "fay", db => {
    db.symptoms.insert("smoke", symptom("Smoke"))
    db.causes.insert("turbo", cause_of("smoke"))
    db.repairs.insert("J-1", turbo_repair("j1", "fay"))
    if not is_sound {
      change_job(edit db, it => it.add_report(report_by("fay", "nothing")))
    }
  })

  expect broken == if is_sound { "" } else { "the book that it starts with is consistent" }
}

test "only a foreman retires something" {
  retired_cause = Cause { ..cause_of("leak"), is_retired: true }
  retired_symptom = Symptom { ..symptom("Leak"), is_retired: true }
  expect broken_by("fay", db => db.causes.put("seal", retired_cause)) == ""
  expect broken_by("ann", db => db.causes.put("seal", retired_cause)).contains("retires")
  expect broken_by("ann", db => db.symptoms.put("leak", retired_symptom)).contains("retires")
}

fn rename_cause(edit db: State, id: Str) {
  expect db.causes.update(id, cause => { cause.details.title = "Another" })
}

test "only a foreman renames a cause or a symptom that has a report" {
  rule = "only a foreman renames"
  expect broken_by("fay", db => rename_cause(edit db, "turbo")) == ""
  expect broken_by("ann", db => rename_cause(edit db, "hose")) == ""
  expect broken_by("ann", db => rename_cause(edit db, "turbo")).contains(rule)
  expect broken_by("ann", db => db.symptoms.put("leak", symptom("Oil leak"))) == ""
  expect broken_by("ann", db => db.symptoms.put("smoke", symptom("Black smoke"))).contains(rule)

  // Nobody named the hose, but the turbo is merged into it.
  id = each("hose", "turbo")
  expect broken_after(merged_twice([]), "ann", db => rename_cause(edit db, id)).contains(rule)
}

// ## Jobs that were opened

fn opened_by(opener_id: Str, number: JobNumber) -> Job {
  label = JobLabel { number, truck: "Unit 12" }
  Job { label, symptom_id: "smoke", opener_id, opened_at: Moment.epoch() }
}

fn tick_by(mechanic_id: Str) -> JobTick { JobTick { mechanic_id, at: Moment.epoch() } }

fn note_by(mechanic_id: Str) -> JobNote {
  JobNote { mechanic_id, text: "Hose on order", at: Moment.epoch() }
}

fn close_as(edit db: State, closer_id: Str) {
  closing = Closing { closer_id, reason: "No fault found", at: Moment.epoch() }
  change_opened(edit db, it => { it.stage = :closed(closing) })
}

// Ann has also opened job 5, where she has ruled out the hose and left a note.
fn with_job() -> State {
  var db = sample()
  db.jobs.insert("five", opened_by("ann", "J-5"))
  db.job_ticks.insert(("five", "hose"), tick_by("ann"))
  db.job_notes.insert(("five", "1"), note_by("ann"))
  db
}

fn change_opened(edit db: State, change: fn(edit Job)) {
  expect db.jobs.update("five", it => change(edit it))
}

test "a job is opened in its opener's name, and never erased" {
  (before, rule) = (with_job(), "its opener's name")
  expect broken_after(before, "bo", db => db.jobs.put("six", opened_by("bo", "6"))) == ""
  expect broken_after(before, "fay", db => db.jobs.put("six", opened_by("bo", "6"))).contains(rule)
  expect broken_after(before, "bo", db => db.jobs.put("five", opened_by("bo", "J-5")))
    .contains(rule)
  expect broken_after(before, each("ann", "fay"), db => db.jobs.remove("five")).contains(rule)
}

test "a job number belongs to one job" {
  expect broken_after(with_job(), "bo", db => db.jobs.put("twin", opened_by("bo", "j 05")))
    .contains("belongs to one job")
}

test "a job is recorded just while it has a repair" {
  (before, rule) = (with_job(), "just while it has a repair")
  expect broken_after(before, "bo", db => db.jobs.put("one", opened_by("bo", "J-1"))).contains(rule)
  expect broken_after(before, "bo", db => db.repairs.put("J-5", turbo_repair("J-5", "bo")))
    .contains(rule)
  expect broken_after(before, "bo", db => change_opened(edit db, it => { it.stage = :recorded }))
    .contains(rule)

  var finished = copy before
  finished.repairs.put("J-5", turbo_repair("J-5", "bo"))
  change_opened(edit finished, it => { it.stage = :recorded })
  expect broken_after(finished, "bo", db => db.repairs.remove("J-5")).contains(rule)
}

test "a job's tick is in its maker's name, and only she or a foreman removes it" {
  (before, rule) = (with_job(), "its maker's name")
  expect broken_after(before, "bo", db => db.job_ticks.put(("five", "turbo"), tick_by("bo"))) == ""
  expect broken_after(before, each("ann", "fay"), db => db.job_ticks.remove(("five", "hose"))) == ""
  expect broken_after(before, "bo", db => db.job_ticks.remove(("five", "hose"))).contains(rule)
  expect broken_after(before, "bo", db => db.job_ticks.put(("five", "hose"), tick_by("bo")))
    .contains(rule)
  expect broken_after(before, "fay", db => db.job_ticks.put(("five", "turbo"), tick_by("bo")))
    .contains(rule)
}

test "a note is in its writer's name, and never changed" {
  (before, rule, user) = (with_job(), "its writer's name", each("ann", "fay"))
  reworded = JobNote { ..note_by("ann"), text: "Or not" }
  expect broken_after(before, user, db => db.job_notes.put(("five", "2"), note_by(user))) == ""
  expect broken_after(before, user, db => db.job_notes.put(("five", "2"), note_by("bo")))
    .contains(rule)
  expect broken_after(before, user, db => db.job_notes.put(("five", "1"), reworded)).contains(rule)
  expect broken_after(before, user, db => db.job_notes.remove(("five", "1"))).contains(rule)
}

test "a job's ticks and notes only change while it's open, and never in a merge" {
  rule = "only change while it's open"
  var closed = with_job()
  close_as(edit closed, "ann")
  expect broken_after(closed, "bo", db => db.job_notes.put(("five", "2"), note_by("bo")))
    .contains(rule)
  expect broken_after(closed, "ann", db => {
    change_opened(edit db, it => { it.stage = :open })
    db.job_ticks.remove(("five", "hose"))
  }).contains(rule)

  is_merge = each(true, false)
  expect broken_after(with_job(), "fay", db => {
    if is_merge { merge_turbo_into_hose(edit db) } else { close_as(edit db, "fay") }
    db.job_ticks.remove(("five", "hose"))
  }).contains(rule)
}

test "only its opener or a foreman closes an open job, in their own name" {
  (user, rule) = (each("ann", "fay"), "closes an open job")
  expect broken_after(with_job(), user, db => close_as(edit db, user)) == ""
  expect broken_after(with_job(), each(user, "bo"), db => close_as(edit db, "bo")).contains(rule)
}

fn correct_truck(edit db: State) {
  change_opened(edit db, it => { it.label.truck = "Unit 14" })
}

fn move_to_leak(edit db: State) {
  change_opened(edit db, it => { it.symptom_id = "leak" })
  db.job_ticks.remove(("five", "hose"))
}

test "only its opener or a foreman corrects a job, while it's open" {
  (user, rule) = (each("ann", "fay"), "corrects a job")
  var closed = with_job()
  close_as(edit closed, "ann")
  expect broken_after(with_job(), user, db => correct_truck(edit db)) == ""
  expect broken_after(with_job(), "bo", db => correct_truck(edit db)).contains(rule)
  expect broken_after(closed, user, db => correct_truck(edit db)).contains(rule)

  expect broken_after(with_job(), user, db => move_to_leak(edit db)) == ""
  expect broken_after(with_job(), "bo", db => move_to_leak(edit db)).contains(rule)
  expect broken_after(closed, user, db => move_to_leak(edit db)).contains(rule)
}

test "a job only has ticks on its present symptom's causes" {
  rule = "its present symptom's causes"
  expect broken_after(with_job(), "ann", db => db.job_ticks.put(("five", "seal"), tick_by("ann")))
    .contains(rule)
  expect broken_after(with_job(), "ann", db => {
    change_opened(edit db, it => { it.symptom_id = "leak" })
  }).contains(rule)
}
