// One job, with all that has been said about it.
import avatar { Avatar }
import locale
import router
import widgets/dialog
import ../../src/account
import ../../src/repair_log { Opening, RepairFile, ShownReport, ShownRuling }
import ../../src/repairs
import ./job_notes { NoteList }
import ./job_parts { TickList }
import ./parts { BackLink, StatusBadge }
import ./ruling_forms { RulingButtons }
import ./shell { Shell }

view RepairScreen(job: Text) at "/repairs/{job}" in Shell {
  live me = await Server.account.me()
  live file = await Server.repair_log.one(job)

  <title>"Job {@file.summary.number}"</title>
  <div class="repair stack">
    <BackLink href="/repairs">"All repairs"</BackLink>
    <div class="row">
      <h1>"Job {@file.summary.number}"</h1>
      <StatusBadge status={@file.summary.status}/>
    </div>
    <Facts file={@file}/>
    if @file.summary.is_disputed {
      <p class="alert warning">
        "The reports disagree. The job stays as it is until a foreman decides."
      </p>
    }
    if @file.opening?.was_answer_ruled_out == true {
      <p class="alert warning">"“{@file.summary.cause}” had been ruled out on this job."</p>
    }
    if @me.is_foreman { <RulingButtons file={@file}/> }
    <h2>"Reports"</h2>
    <ul class="entries reports">
      for report in @file.reports { <ReportEntry file={@file} report={report}/> }
    </ul>
    if not @file.rulings.is_empty() {
      <h2>"Foreman's decisions"</h2>
      <ul class="entries rulings">
        for index, ruling in @file.rulings key index { <RulingEntry ruling={ruling}/> }
      </ul>
    }
    if @file.opening is some(opening) { <EarlierWork opening={opening}/> }
  </div>
}

view EarlierWork(opening: Opening) {
  <h2>"Ruled out"</h2>
  <div class="card">
    if opening.work.ticks.is_empty() {
      <p class="muted">"Nothing was ruled out."</p>
    } else {
      <TickList ticks={opening.work.ticks}/>
    }
  </div>
  <h2>"Notes"</h2>
  <div class="card"><NoteList notes={opening.work.notes}/></div>
  <p class="muted">
    "Opened by {opening.opener} · {locale.date_time(opening.at)} · "
    <a href="/jobs/{opening.id}">"The job's page"</a>
  </p>
}

view Facts(file: RepairFile) {
  <dl class="card particulars">
    <div>
      <dt>"Symptom"</dt>
      <dd><a href="/symptoms/{file.symptom_id}">{file.summary.symptom}</a></dd>
    </div>
    <div><dt>"Cause"</dt><dd>{file.summary.cause}</dd></div>
    if not file.summary.truck.is_empty() {
      <div><dt>"Truck"</dt><dd>{file.summary.truck}</dd></div>
    }
  </dl>
}

view ReportEntry(file: RepairFile, report: ShownReport) {
  <li class="card">
    <Avatar name={report.mechanic}/>
    <div class="said">
      <p>"{report.mechanic} found: " <strong>{report.cause}</strong></p>
      if report.symptom != file.summary.symptom { <p class="muted">"Under “{report.symptom}”"</p> }
      if report.truck is some(truck) { <p class="muted">"Truck: {truck}"</p> }
      if not report.note.is_blank() { <p class="written">{report.note}</p> }
      <small class="muted">{locale.date_time(report.at)}</small>
    </div>
    if report.may_withdraw {
      <button
        class="ghost"
        aria-label="Take back {report.cause}"
        on.click={await withdraw(file.summary.job, report.id, file.opening?.id)}
      >
        "Take back"
      </button>
    }
  </li>
}

view RulingEntry(ruling: ShownRuling) {
  <li class="card">
    <Avatar name={ruling.foreman}/>
    <div class="said">
      match ruling.verdict {
        :upheld => <p>"{ruling.foreman} counted it as: " <strong>{ruling.cause}</strong></p>
        :held(_) => <p>"{ruling.foreman} said that " <strong>"it held"</strong></p>
        :struck(reason) => {
          <p>"{ruling.foreman} " <strong class="danger">"struck it"</strong></p>
          <p class="written">{reason}</p>
        }
      }
      <small class="muted">{locale.date_time(ruling.at)}</small>
    </div>
  </li>
}

fn withdraw(key: Text, report_id: Text, opened_id: Text?) {
  detail = "This is for a wrong job number or cause. If the repair didn't hold, tell the foreman."
  if not await dialog.confirm(
    "Take back your report?",
    detail,
    accept: "Take it back",
    is_destructive: true,
  ) {
    return
  }

  is_still_recorded = await Server.repairs.withdraw(key, report_id)
  if is_still_recorded { return }
  if opened_id is some(id) { router.replace("/jobs/{id}") } else { router.replace("/repairs") }
}
