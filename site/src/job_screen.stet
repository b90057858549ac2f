// A job that someone opened, as the next shift finds it.
import icons { Icon }
import locale
import ../../src/account
import ../../src/job_summary { JobSummary }
import ../../src/open_jobs { JobFile }
import ./cause_form { AddCause }
import ./job_checklist { JobChecklist }
import ./job_forms { CloseJobDialog, CorrectJobDialog }
import ./job_notes { NoteForm, NoteList }
import ./job_parts { FateBadge, JobLink, RetiredBadge, outcome_text }
import ./parts { BackLink }
import ./shell { Shell }

view JobScreen(id: Text) at "/jobs/{id}" in Shell {
  live me = await Server.account.me()
  live file = await Server.open_jobs.one(id)

  <title>"Job {@file.summary.number}"</title>
  <Heading file={@file}/>
  <Ending file={@file}/>
  <Signposts file={@file}/>
  <div class="beside">
    <div class="stack">
      <JobChecklist file={@file} is_foreman={@me.is_foreman}/>
      if not @file.symptom.is_retired { <AddCause symptom={@file.symptom}/> }
    </div>
    <aside class="stack">
      <div class="card stack">
        <h2 id="notes">"Notes for the next shift"</h2>
        <NoteList notes={@file.work.notes}/>
        <NoteForm job_id={id} is_open={@file.summary.fate is :open(_)}/>
      </div>
      <History jobs={@file.history}/>
      <CloseButton file={@file}/>
    </aside>
  </div>
}

view Heading(file: JobFile) {
  live job = file.summary
  live symptom = file.symptom
  var is_correcting = false

  <div class="heading">
    <div class="row">
      <BackLink href="/">"All open jobs"</BackLink>
      if file.may_manage {
        <button class="ghost end" aria-label="Correct this job" on.click={@is_correcting = true}>
          <Icon name={icons.pencil}/>
          "Correct"
        </button>
      }
    </div>
    <div class="row">
      <h1>"Job {@job.number} · {@job.truck}"</h1>
      <FateBadge fate={@job.fate}/>
    </div>
    <p>
      <a href="/symptoms/{@symptom.id}">{@symptom.details.title}</a>
      if @symptom.is_retired { " " <RetiredBadge/> }
      <small class="under">"Opened by {file.opener} · {locale.date_time(@job.at)}"</small>
    </p>
  </div>
  if @is_correcting {
    <CorrectJobDialog file={file} on.close={@is_correcting = false}/>
  }
}

view Ending(file: JobFile) {
  if file.summary.fate is :recorded(cause, _) {
    <p class="alert success" role="status">
      <span>
        "This job is finished. It was “{cause}”. "
        <a href="/repairs/{file.summary.job}">"See the repair"</a>
      </span>
    </p>
  }
  if file.summary.fate is :closed(_, reason) and file.closed_by is some((closer, at)) {
    <div class="card row" role="status">
      <p class="closing">
        <span class="written">"Closed without a repair: {reason}"</span>
        <small class="under">"{closer} · {locale.date_time(at)}"</small>
      </p>
      <button on.click={await Server.open_jobs.reopen(file.id)}>"Reopen"</button>
    </div>
  }
}

// On a phone, the notes and the history are below a list that may be long.
view Signposts(file: JobFile) {
  if file.work.notes.is_empty() and file.history.is_empty() { return }
  <p class="row signposts">
    if not file.work.notes.is_empty() {
      <a class="button" href="#notes">{file.work.notes.size.with_noun("note", "notes")}</a>
    }
    if file.history.first() is some(latest) {
      <a class="button" href="#history">"Also in on {locale.moment_date(latest.at)}"</a>
    }
  </p>
}

view History(jobs: List<JobSummary>) {
  <div class="card stack">
    <h2 id="history">"This truck's other jobs"</h2>
    if jobs.is_empty() {
      <p class="muted">"The book has none."</p>
    } else {
      <ul class="list history">
        for job in jobs {
          <li>
            <div>
              <span><JobLink job={job}/>" · {locale.moment_date(job.at)}"</span>
              <small>{outcome_text(job)}</small>
            </div>
            <FateBadge fate={job.fate}/>
          </li>
        }
      </ul>
    }
  </div>
}

view CloseButton(file: JobFile) {
  var is_closing = false

  if file.may_manage {
    <button on.click={@is_closing = true}>"Close without a repair"</button>
  }
  if @is_closing {
    <CloseJobDialog file={file} on.close={@is_closing = false}/>
  }
}
