// Looking back at repairs: all of them a page at a time, and one in full.
import text_search
import extra/data_table { Query, ServerPage }
import server/backend { User }
import ../share/jobs { job_key }
import ./access
import ./account
import ./repair { Repair, Report }
import ./repairs { RepairSummary, summary }
import ./state { State }

// Gives the newest first, unless the query asks for the oldest.
export query page(db: State, query: Query) -> ServerPage<RepairSummary> {
  var jobs = matching_jobs(db, query)
  if query.order("-recorded_at").is_descending { jobs.reverse() }
  chosen = query.page_of(jobs)
  rows = chosen.rows.map(job => summary(db, job, access.repair(db, job)))
  ServerPage { rows, total: chosen.total, query }
}

fn matching_jobs(db: State, query: Query) -> List<Text> {
  if not query.is_filtered() { return db.repairs.all_by(it => it.time).keys() }

  (words, wanted_job) = (query.search_words(), job_key(query.search))
  var jobs = List<Text>()
  for row in db.repairs.all_by(it => it.time) {
    line = summary(db, row.key(), row.value())
    if line.job == wanted_job or has_words(line, words) { jobs.push(line.job) }
  }

  jobs
}

fn has_words(line: RepairSummary, words: [Text]) -> Bool {
  text = text_search.fold("{line.number} {line.truck} {line.symptom} {line.cause} {line.mechanics}")
  words.all(word => text.contains(word))
}

pub data ShownReport {
  key id: Text,
  mechanic: Text,
  cause: Text,
  symptom: Text,
  note: Text,
  at: Moment,
  may_withdraw: Bool,
}

pub data RepairFile { summary: RepairSummary, symptom_id: Text, reports: List<ShownReport> }

export query one(user: User, db: State, job: Text) -> RepairFile {
  repair = access.repair(db, job)
  RepairFile {
    summary: summary(db, job, repair),
    symptom_id: repair.symptom_id,
    reports: repair.reports.map(report => shown_report(db, user, report)),
  }
}

fn shown_report(db: State, user: User, report: Report) -> ShownReport {
  cause = access.cause(db, report.cause_id)
  ShownReport {
    id: report.id,
    mechanic: account.name_of(db, report.mechanic_id),
    cause: cause.details.title,
    symptom: access.symptom(db, cause.symptom_id).details.title,
    note: report.note,
    at: report.at,
    may_withdraw: access.withdrawal_refusal(user, report) is none,
  }
}
