// Looking back at repairs: all of them a page at a time, and one in full.
import text_search
import extra/data_table { Query, ServerPage }
import server/backend { User }
import ../share/jobs { JobKey, job_key, truck_key }
import ./access
import ./account
import ./job_work { Work }
import ./repair { Repair, Ruling, Verdict }
import ./repairs { RepairSummary, summary }
import ./rulings { Standing }
import ./state { State }

// Gives the newest first, unless the query asks for the oldest.
export query page(db: State, query: Query) -> ServerPage<RepairSummary> {
  var keys = matching_jobs(db, query)
  if query.order("-recorded_at").is_descending { keys.reverse() }
  chosen = query.page_of(keys)
  rows = chosen.rows.map(key => summary(db, key, access.repair(db, key)))
  ServerPage { rows, total: chosen.total, query }
}

fn matching_jobs(db: State, query: Query) -> List<JobKey> {
  if not query.is_filtered() { return db.repairs.all_by(it => it.time).keys() }

  (words, wanted_key) = (query.search_words(), job_key(query.search))
  wanted_truck = truck_key(query.search)
  statuses = query.filter_values("status")
  var keys = List<JobKey>()
  for row in db.repairs.all_by(it => it.time) {
    line = summary(db, row.key(), row.value())
    if not (statuses.is_empty() or statuses.has(line.status.name)) { continue }
    is_wanted_truck = not wanted_truck.is_empty() and truck_key(line.truck) == wanted_truck
    if line.job == wanted_key or is_wanted_truck or has_words(line, words) { keys.push(line.job) }
  }

  keys
}

fn has_words(line: RepairSummary, words: [Text]) -> Bool {
  text = text_search.fold("{line.number} {line.truck} {line.symptom} {line.cause} {line.mechanics}")
  words.all(word => text.contains(word))
}

pub data ShownReport {
  key id: Text,
  mechanic: Text,
  cause: Text,
  symptom: Text,
  truck: Text?,  // Only if she gave one, and a report gave another.
  note: Text,
  at: Moment,
  may_withdraw: Bool,
}

pub data ShownRuling { foreman: Text, cause: Text, verdict: Verdict, at: Moment }

// A cause that a foreman could count the job for.
pub data Choice { key cause_id: Text, title: Text }

// What was done on a job between its opening and its repair.
pub data Opening { id: Text, opener: Text, at: Moment, work: Work, was_answer_ruled_out: Bool }

pub data RepairFile {
  summary: RepairSummary,
  standing: Standing,
  symptom_id: Text,
  reports: List<ShownReport>,
  rulings: List<ShownRuling>,
  choices: List<Choice>,
  opening: Opening?,
}

export query one(user: User, db: State, job: JobKey) -> RepairFile {
  repair = access.repair(db, job)
  RepairFile {
    summary: summary(db, job, repair),
    standing: rulings.standing(job, repair),
    symptom_id: repair.symptom_id,
    reports: List.filled_by(
      repair.reports.size,
      position => shown_report(db, user, repair, position),
    ),
    rulings: repair.rulings.map(ruling => shown_ruling(db, ruling)),
    choices: choices(db, repair),
    opening: opening(db, user, job, repair),
  }
}

fn opening(db: State, user: User, key: Str, repair: Repair) -> Opening? {
  (id, opened) = try db.opened_job(key)
  Opening {
    id,
    opener: account.name_of(db, opened.opener_id),
    at: opened.opened_at,
    work: job_work.shown(db, user, id),
    was_answer_ruled_out: job_work.ruled_out(db, id).has(repair.cause_id),
  }
}

fn shown_report(db: State, user: User, repair: Repair, position: Int) -> ShownReport {
  report = repair.reports[position]
  cause = access.cause(db, report.cause_id)
  ShownReport {
    id: report.id,
    mechanic: account.name_of(db, report.mechanic_id),
    cause: cause.details.title,
    symptom: access.symptom(db, cause.symptom_id).details.title,
    truck: if report.gives_truck() and has_other_truck(repair, report.truck) {
      report.truck
    } else {
      none
    },
    note: report.note,
    at: report.at,
    may_withdraw: access.withdrawal_refusal(user, repair, position) is none,
  }
}

fn has_other_truck(repair: Repair, truck: Str) -> Bool {
  repair.reports.any(it => it.gives_truck() and truck_key(it.truck) != truck_key(truck))
}

fn shown_ruling(db: State, ruling: Ruling) -> ShownRuling {
  ShownRuling {
    foreman: account.name_of(db, ruling.foreman_id),
    cause: access.cause(db, ruling.cause_id).details.title,
    verdict: ruling.verdict,
    at: ruling.at,
  }
}

// Reports of causes that have been merged together make one choice.
fn choices(db: State, repair: Repair) -> List<Choice> {
  var found = List<Choice>()
  for report in repair.reports {
    kept_id = db.kept_cause(report.cause_id)
    if found.any(it => db.kept_cause(it.cause_id) == kept_id) { continue }

    // This is the one that would get the repair if they were separated again.
    cause_id = if repair.reports.any(it => it.cause_id == kept_id) {
      kept_id
    } else if kept_id == repair.cause_id {
      repair.named_cause()
    } else {
      report.cause_id
    }

    found.push(Choice { cause_id, title: choice_title(db, repair, cause_id) })
  }

  found
}

fn choice_title(db: State, repair: Repair, cause_id: Str) -> Text {
  cause = access.cause(db, cause_id)
  var title: Text = cause.details.title
  if cause.merged_into is some(kept_id) {
    title += ", merged into {access.cause(db, kept_id).details.title}"
  }

  // Two symptoms can have causes of the same name, so one from elsewhere says where it's from.
  if cause.symptom_id != repair.symptom_id {
    title += " ({access.symptom(db, cause.symptom_id).details.title})"
  }

  title
}
