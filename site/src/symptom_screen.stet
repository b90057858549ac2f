// One symptom, with its causes in the order to check them.
import icons { Icon }
import locale
import widgets/dialog
import ../../src/account
import ../../src/causes
import ../../src/checklists
import ../../src/repairs { RepairSummary }
import ../../src/retiring
import ../../src/symptoms { ListedSymptom }
import ./cause_form { AddCause }
import ./checklist { Checklist }
import ./job_forms { OpenJobDialog }
import ./parts { BackLink, StatusBadge, SystemBadge }
import ./retired_list { RetiredList }
import ./shell { Shell }
import ./symptom_form { EditSymptomDialog }

view SymptomScreen(id: Text) at "/symptoms/{id}" in Shell {
  live me = await Server.account.me()
  live symptom = await Server.symptoms.one(id)
  live order = await Server.causes.list(id)
  live retired = await Server.retiring.causes(id)
  live ticks = await Server.checklists.ticks(id)
  live latest = await Server.repairs.latest(id)

  <title>{@symptom.details.title}</title>
  <Heading symptom={@symptom} is_foreman={@me.is_foreman}/>
  <div class="beside">
    <div class="stack">
      if @symptom.is_retired {
        <p class="empty">"This symptom has been retired. A foreman can bring it back."</p>
      } else {
        <OpenJob symptom_id={id}/>
        <Checklist symptom_id={id} order={@order} ticks={@ticks} is_foreman={@me.is_foreman}/>
        <AddCause symptom={@symptom}/>
        <RetiredList
          label="Retired causes"
          entries={@retired}
          is_foreman={@me.is_foreman}
          on.restore={await Server.retiring.set_cause(value, false)}
        />
      }
    </div>
    <aside class="stack">
      <LatestRepairs repairs={@latest}/>
      <Formula/>
    </aside>
  </div>
}

view Heading(symptom: ListedSymptom, is_foreman: Bool) {
  var is_editing = false

  <div class="heading">
    <div class="row">
      <BackLink href="/">"All symptoms"</BackLink>
      <button class="ghost end" aria-label="Edit this symptom" on.click={@is_editing = true}>
        <Icon name={icons.pencil}/>
        "Edit"
      </button>
      if is_foreman { <RetireButton symptom={symptom}/> }
    </div>
    <div class="row">
      <h1>{symptom.details.title}</h1>
      <SystemBadge system={symptom.details.system}/>
    </div>
    if not symptom.details.notes.is_blank() { <p class="written muted">{symptom.details.notes}</p> }
  </div>
  if @is_editing {
    <EditSymptomDialog symptom={symptom} on.close={@is_editing = false}/>
  }
}

view RetireButton(symptom: ListedSymptom) {
  if symptom.is_retired {
    <button on.click={await Server.retiring.set_symptom(symptom.id, false)}>"Bring it back"</button>
  } else {
    <button
      class="ghost"
      aria-label="Retire this symptom"
      on.click={
        detail = "It will leave the book. Its repairs stay in the log, and you can bring it back."
        if await dialog.confirm("Retire this symptom?", detail, accept: "Retire it") {
          await Server.retiring.set_symptom(symptom.id, true)
        }
      }
    >
      <Icon name={icons.archive}/>
      "Retire"
    </button>
  }
}

view OpenJob(symptom_id: Str) {
  var is_opening = false

  <div class="row opening">
    <button class="primary" on.click={@is_opening = true}>
      <Icon name={icons.truck}/>
      "Open a job"
    </button>
    <small class="muted">"The ticks below are private. A job's are seen by the next shift."</small>
  </div>
  if @is_opening {
    <OpenJobDialog symptom_id={symptom_id} on.close={@is_opening = false}/>
  }
}

view Formula() {
  <div class="card stack">
    <h2>"Why this order?"</h2>
    <p class="formula">"(repairs + 1) ÷ minutes"</p>
    <p class="muted">
      "The highest score comes first, and a tie goes to the quicker check. Each repair that you record raises its cause's score."
    </p>
  </div>
}

view LatestRepairs(repairs: List<RepairSummary>) {
  <div class="card stack">
    <h2>"Latest repairs"</h2>
    if repairs.is_empty() {
      <p class="muted">"None yet. When you find the cause, press “This was it”."</p>
    }
    <ul class="list latest">
      for repair in repairs {
        <li>
          <div>
            <a href="/repairs/{repair.job}">{repair.cause}</a>
            <small>
              "{repair.number} · {repair.mechanics} · {locale.moment_date(repair.recorded_at)}"
            </small>
          </div>
          if repair.status is not :counted { <StatusBadge status={repair.status}/> }
        </li>
      }
    </ul>
  </div>
}
