// What the server saves. Rows are held in memory, and each change is synced to a log on disk before
// the reply is sent. rules.stet says what every change has to keep true.
import unicode
import server/members
import server/private_rows { Private }
import server/saved_state
import server/store
import ../share/jobs { job_digits, truck_key }
import ../share/ranking { Minutes }
import ../share/systems { System }
import ./access
import ./job { Job, JobNote, JobTick }
import ./repair { Repair }
import ./roles { Role }
import ./rules

// A form shows the message that follows each `where`.
pub type UserName = Text
  where not it.is_blank() and it.char_count() <= 100, "Enter a name of up to 100 characters."

pub type Title = Text
  where not unicode.trim(it).is_empty() and it.char_count() <= 120,
    "Enter up to 120 characters, and not just spaces."

pub type Note = Text where it.char_count() <= 4_000, "Keep this to 4,000 characters."

// ## Symptoms

pub data SymptomDetails { title: Title, system: System, notes: Note = "" }
pub data Symptom { details: SymptomDetails, is_retired: Bool = false }

pub data SymptomIndexes { title: store.Index<Text> }

pub SymptomIndexes is store.Indexes<Text, Symptom> {
  fn add_keys(edit self, _id: Text, symptom: Symptom) {
    // This takes fewer names for the same than names.stet does, so that a book that already has
    // such twins still starts.
    @title.add_unique(unicode.name_key(symptom.details.title))
  }
}

// ## Causes

pub data CauseDetails { title: Title, minutes: Minutes, instructions: Note = "" }

// `editor_id` is whoever last wrote its details. A merged cause has no repairs of its own.
// `merged_into` is the cause that it's with now, and `came_with` has the causes that took it there.
// So after A is merged into B, B into C and C into D, A is merged into D and came with [B, C].
pub data Cause {
  symptom_id: Text,
  details: CauseDetails,
  editor_id: Text,
  edited_at: Moment,
  merged_into: Text? = none,
  came_with: List<Text> = [],
  is_retired: Bool = false,
}

pub fn Cause.is_listed(self) -> Bool { @merged_into is none and not @is_retired }

pub data CauseIndexes { symptom: store.Index<Text>, merged_into: store.Index<Text> }

pub CauseIndexes is store.Indexes<Text, Cause> {
  fn add_keys(edit self, _id: Text, cause: Cause) {
    @symptom.add(cause.symptom_id)
    if cause.merged_into is some(kept_id) { @merged_into.add(kept_id) }
  }
}

// Returns the cause that this one has been merged into, or else this one.
pub fn State.kept_cause(self, id: Str) -> Text { @causes.get(id)?.merged_into else id }

// Records that two causes aren't duplicates.
pub fn State.tell_apart(edit self, a: Str, b: Str, foreman_id: Str) {
  @told_apart.put((a, b), foreman_id)
}

pub fn State.are_told_apart(self, a: Str, b: Str) -> Bool {
  @told_apart.has((a, b)) or @told_apart.has((b, a))
}

// ## Repairs

pub data RepairIndexes {
  cause: store.Index<Text>,
  confirmed: store.Index<Text>,  // By cause too, but without the repairs that are struck.
  reported: store.Index<Text>,   // By each cause that a report names, whatever became of it.
  digits: store.Index<Text>,
  time: store.Index<Moment>,
  symptom_and_time: store.Index<(Text, Moment)>,
  truck: store.Index<Text>,
  visit: store.Index<(Text, Text, Moment)>,  // By symptom, truck and time.
  contested: store.Index<Moment>,            // Those whose undecided reports name another cause.
}

pub RepairIndexes is store.Indexes<Text, Repair> {
  fn add_keys(edit self, _key: Text, repair: Repair) {
    // Proofs can't follow the loop below, so this gives the keys of the indexes that they rest on.
    claim every id: Text {
      @cause.has(id) == ((old @cause).has(id) or id == repair.cause_id)
        and @confirmed.has(id)
          == ((old @confirmed).has(id) or (id == repair.cause_id and not repair.is_struck()))
        and @reported.has(id)
          == ((old @reported).has(id) or repair.reports.any(it => it.cause_id == id))
        and @digits.has(id) == ((old @digits).has(id) or id == job_digits(repair.number))
    }

    for report in repair.reports { @reported.add(report.cause_id) }
    @cause.add(repair.cause_id)
    if not repair.is_struck() { @confirmed.add(repair.cause_id) }
    @digits.add(job_digits(repair.number))

    (at, truck) = (repair.recorded_at(), truck_key(repair.truck()))
    @time.add(at)
    @symptom_and_time.add((repair.symptom_id, at))
    @truck.add(truck)
    if not truck.is_empty() { @visit.add((repair.symptom_id, truck, at)) }
    if repair.is_contested() { @contested.add(at) }
  }
}

// Whether a report names this cause, or one that's merged into it.
pub fn State.cause_has_reports(self, id: Str) -> Bool {
  claim result == any named: Text {
    has_report_of(self, named) and (named == id or @causes.row(named)?.merged_into == id)
  }

  @is_reported(id)
    or @causes.all_with_key(it => it.merged_into, id).keys().any(named => @is_reported(named))
}

// Whether a report names one of this symptom's causes, listed or not.
pub fn State.symptom_has_reports(self, id: Str) -> Bool {
  claim result == any named: Text {
    has_report_of(self, named) and @causes.row(named)?.symptom_id == id
  }

  @causes.all_with_key(it => it.symptom, id).keys().any(named => @is_reported(named))
}

fn State.is_reported(self, cause_id: Str) -> Bool {
  claim result == has_report_of(self, cause_id)

  @repairs.count_by(it => it.reported, cause_id) > 0
}

spec fn has_report_of(db: State, cause_id: Str) -> Bool {
  any key: Text {
    db.repairs.row(key) is some(repair) and repair.reports.any(it => it.cause_id == cause_id)
  }
}

// ## Jobs that were opened

// `digits` and `truck` leave out the recorded jobs, which are found by their repairs.
pub data JobIndexes {
  number: store.Index<Text>,  // By `job_key`.
  digits: store.Index<Text>,
  truck: store.Index<Text>,
  open: store.Index<Text>,  // By id, so the oldest is first.
}

pub JobIndexes is store.Indexes<Text, Job> {
  fn add_keys(edit self, id: Text, job: Job) {
    @number.add_unique(job.key())
    if job.stage is :recorded { return }
    @digits.add(job_digits(job.label.number))
    @truck.add(truck_key(job.label.truck))
    if job.stage is :open { @open.add(id) }
  }
}

// Returns the job with this key and its id, if someone opened it.
pub fn State.opened_job(self, key: Str) -> (Text, Job)? {
  claim if result is some((id, job)) { @jobs.row(id) == job and job.key() == key }
  claim every id: Text {
    if @jobs.row(id)?.key() == key { result is not none }
  }

  @jobs.find(it => it.number, key)
}

// Whether any job has this key, recorded or not.
pub fn State.has_job(self, key: Str) -> Bool {
  claim result == is_in_book(self, key)

  @repairs.has(key) or @jobs.count_by(it => it.number, key) > 0
}

pub spec fn is_in_book(db: State, key: Str) -> Bool {
  db.repairs.row(key) is not none
    or any id: Text { db.jobs.row(id) is some(job) and job.key() == key }
}

// ## Private ticks

// `ruled_out` has the ids of causes, and `ticked_at` is when one was last added.
pub data Checklist { ruled_out: List<Text>, ticked_at: Moment }

// ## The store

pub type State {
  // By user id. Show these to others, and not email addresses.
  pub names: store.Table<Text, UserName> = store.Table(),
  pub symptoms: store.Table<Text, Symptom, store.InMemory, SymptomIndexes> = store.Table(),
  pub causes: store.Table<Text, Cause, store.InMemory, CauseIndexes> = store.Table(),

  // The foreman who said that two causes aren't duplicates, by their ids.
  pub told_apart: store.Table<(Text, Text), Text> = store.Table(),

  // By `job_key`, so a job has only one row to count.
  pub repairs: store.Table<Text, Repair, store.InMemory, RepairIndexes> = store.Table(),

  // By id, so that a screen stays with its job if the number is corrected.
  pub jobs: store.Table<Text, Job, store.InMemory, JobIndexes> = store.Table(),

  // By the job's id and the cause that it was made on, which a merge doesn't change.
  pub job_ticks: store.Table<(Text, Text), JobTick> = store.Table(),

  // By the job's id and the note's.
  pub job_notes: store.Table<(Text, Text), JobNote> = store.Table(),

  // By mechanic and symptom.
  pub checklists: store.Table<(Text, Text), Private<Checklist>> = store.Table(),
}

pub State is store.Tables

pub const database = saved_state.Database<State>.new()

// Users sign in with an email address that they've shown is theirs. Their session is in a cookie.
pub const store_options: saved_state.Options = saved_state.Options {
  members: members.Options {
    token_transport: :cookie,
    names: :confirmed_emails,
    top_role: Role.admin.rank(),  // So that an admin who leaves can be removed by another.
  },
}

pub State is saved_state.Stored {
  keeps_members = true
  keeps_jobs = true
  staff_role = Role.foreman.rank()  // The lowest rank for an export that takes `Staff`.

  // This runs after every change. If a rule is broken, nothing is saved.
  fn rules(before: State, after: State, edit tx: saved_state.Tx) {
    // A new table won't compile until it's listed here, which is the time to give it a rule.
    State {
      names: _,
      symptoms: _,
      causes: _,
      told_apart: _,
      repairs: _,
      jobs: _,
      job_ticks: _,
      job_notes: _,
      checklists: _,
    } = after

    (user_id, is_foreman) = (tx.user_id, access.is_foreman(tx.role))
    no_merges = rules.no_merges(before, after)

    own_name = tx.keeps_rule(
      "only a foreman can set someone else's name",
      is_foreman or rules.only_own_name(before, after, user_id),
    )
    proved require own_name

    free_name = tx.keeps_rule(
      "nobody is given a name that another account has",
      rules.new_names_are_free(before, after, user_id, is_foreman),
    )
    proved require free_name

    seen_names = tx.keeps_rule(
      "nothing is given a name that can't be seen",
      rules.new_names_can_be_seen(before, after),
    )
    proved require seen_names

    own_reports = tx.keeps_rule(
      "nobody adds, changes or removes someone else's report",
      rules.only_own_reports(before, after, user_id),
    )
    proved require own_reports

    own_ticks = tx.keeps_rule(
      "nobody changes someone else's ticks",
      rules.only_own_ticks(before, after, user_id),
    )
    proved require own_ticks

    foreman_rules = tx.keeps_rule(
      "only a foreman strikes a repair or rules on it",
      is_foreman or rules.no_new_rulings(before, after),
    )
    proved require foreman_rules

    foreman_merges = tx.keeps_rule(
      "only a foreman merges causes or tells them apart",
      is_foreman or (no_merges and rules.none_told_apart(before, after)),
    )
    proved require foreman_merges

    foreman_retires = tx.keeps_rule(
      "only a foreman retires something or brings it back",
      is_foreman or rules.no_retiring(before, after),
    )
    proved require foreman_retires

    foreman_renames = tx.keeps_rule(
      "only a foreman renames a cause or a symptom that has a report",
      is_foreman or rules.reported_titles_stay(before, after),
    )
    proved require foreman_renames

    book_kept =
      tx.keeps_rule("nothing is erased from the book", rules.nothing_is_erased(before, after))
    proved require book_kept

    rulings_kept =
      tx.keeps_rule("a ruling is never changed or erased", rules.rulings_are_kept(before, after))
    proved require rulings_kept

    repairs_kept = tx.keeps_rule(
      "a merge neither loses nor doubles a repair",
      no_merges or rules.repairs_only_move(before, after),
    )
    proved require repairs_kept

    settled_kept = tx.keeps_rule(
      "a report that has been ruled on stays",
      rules.settled_reports_are_kept(before, after),
    )
    proved require settled_kept

    in_turn = tx.keeps_rule(
      "no report gets ahead of an earlier one",
      rules.reports_keep_their_turn(before, after),
    )
    proved require in_turn

    answers_stand = tx.keeps_rule(
      "a mechanic never overturns a ruling or a colleague's answer",
      is_foreman or rules.answers_stand(before, after, user_id),
    )
    proved require answers_stand

    sound_rulings = tx.keeps_rule(
      "a ruling is its foreman's own, and goes by the job's reports",
      rules.new_rulings_are_sound(before, after, user_id),
    )
    proved require sound_rulings

    jobs_kept = tx.keeps_rule(
      "a job is opened in its opener's name, and never erased",
      rules.jobs_keep_their_opening(before, after, user_id),
    )
    proved require jobs_kept

    opener_corrects = tx.keeps_rule(
      "only its opener or a foreman corrects a job, while it's open",
      rules.only_managers_correct(before, after, user_id, is_foreman),
    )
    proved require opener_corrects

    opener_closes = tx.keeps_rule(
      "only its opener or a foreman closes an open job, in their own name",
      rules.only_managers_close(before, after, user_id, is_foreman),
    )
    proved require opener_closes

    own_job_ticks = tx.keeps_rule(
      "a job's tick is in its maker's name, and only she or a foreman removes it",
      rules.job_ticks_are_their_makers(before, after, user_id, is_foreman),
    )
    proved require own_job_ticks

    own_notes = tx.keeps_rule(
      "a note is in its writer's name, and never changed",
      rules.notes_are_signed_and_kept(before, after, user_id),
    )
    proved require own_notes

    work_kept = tx.keeps_rule(
      "a job's ticks and notes only change while it's open, and never in a merge or a separation",
      rules.work_changes_only_while_open(before, after, no_merges),
    )
    proved require work_kept

    ticks_fit = tx.keeps_rule(
      "a job only has ticks on its present symptom's causes",
      rules.job_ticks_fit_their_symptom(before, after),
    )
    proved require ticks_fit

    // This one is about every row, so it's proved and never run. `invariants` covers a start.
    if not tx.skips_proof {
      proved require if rules.is_consistent(before) { rules.is_consistent(after) }
    }
  }

  // These are about how the rows agree. A release also tests them on the rows that it starts with.
  fn invariants(before: State, after: State, edit checks: saved_state.Checks) {
    has_symptom =
      checks.keeps_rule("a cause belongs to a symptom", rules.causes_have_symptoms(before, after))
    proved require has_symptom

    counts_once =
      checks.keeps_rule("a job number counts once", rules.jobs_are_filed_by_number(before, after))
    proved require counts_once

    one_job = checks.keeps_rule(
      "a job number belongs to one job",
      rules.numbers_have_one_job(before, after),
    )
    proved require one_job

    is_staged = checks.keeps_rule(
      "a job is recorded just while it has a repair",
      rules.recorded_jobs_have_repairs(before, after),
    )
    proved require is_staged

    // The proof in `rules` shows that no mutation trips these. They're still tested at every save.
    checks.guard_rule(
      "a merge leads to an unmerged cause of the same symptom",
      rules.merges_are_direct(before, after),
    )
    checks.guard_rule(
      "no repair is left with a merged cause",
      rules.merged_causes_are_empty(before, after),
    )
    checks.guard_rule(
      "a repair counts for the cause that was named",
      rules.repairs_count_as_named(before, after),
    )

    // At a start, `before` is empty.
    starts_well = before.causes.size() > 0 or rules.check_whole_book(after)
    checks.guard_rule("the book that it starts with is consistent", starts_well)
    proved require if rules.is_consistent(before) and starts_well and checks.have_passed() {
      rules.is_consistent(after)
    }
  }
}
