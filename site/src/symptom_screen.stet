// One symptom, with its causes in the order to check them.
import icons { Icon }
import locale
import ../../src/account
import ../../src/causes
import ../../src/checklists
import ../../src/repairs { RepairSummary }
import ../../src/symptoms { ListedSymptom }
import ./cause_form { NewCauseDialog }
import ./checklist { Checklist }
import ./parts { BackLink, StatusBadge, SystemBadge }
import ./shell { Shell }
import ./symptom_form { EditSymptomDialog }

view SymptomScreen(id: Text) at "/symptoms/{id}" in Shell {
  live me = await Server.account.me()
  live symptom = await Server.symptoms.one(id)
  live order = await Server.causes.list(id)
  live ticks = await Server.checklists.ticks(id)
  live latest = await Server.repairs.latest(id)
  var is_adding = false

  <title>{@symptom.details.title}</title>
  <Heading symptom={@symptom}/>
  <div class="sheet">
    <div class="stack">
      if @order.is_empty() {
        <p class="empty">"Nobody has listed a cause yet. What would you check?"</p>
      } else {
        <Checklist symptom_id={id} order={@order} ticks={@ticks} is_foreman={@me.is_foreman}/>
      }
      <button class="add" on.click={@is_adding = true}>
        <Icon name={icons.plus}/>"Add a cause"
      </button>
    </div>
    <aside class="stack">
      <LatestRepairs repairs={@latest}/>
      <div class="card stack">
        <h2>"Why this order?"</h2>
        <p class="formula">"(repairs + 1) ÷ minutes"</p>
        <p class="muted">
          "The highest score comes first, and a tie goes to the quicker check. Each repair that you record moves its cause up."
        </p>
      </div>
    </aside>
  </div>
  if @is_adding {
    <NewCauseDialog symptom_id={id} on.close={@is_adding = false}/>
  }
}

view Heading(symptom: ListedSymptom) {
  var is_editing = false

  <div class="heading">
    <BackLink href="/">"All symptoms"</BackLink>
    <div class="row">
      <h1>{symptom.details.title}</h1>
      <SystemBadge system={symptom.details.system}/>
      <button class="ghost end" aria-label="Edit this symptom" on.click={@is_editing = true}>
        <Icon name={icons.pencil}/>
        "Edit"
      </button>
    </div>
    if not symptom.details.notes.is_blank() { <p class="written muted">{symptom.details.notes}</p> }
  </div>
  if @is_editing {
    <EditSymptomDialog symptom={symptom} on.close={@is_editing = false}/>
  }
}

view LatestRepairs(repairs: List<RepairSummary>) {
  <div class="card stack">
    <h2>"Latest repairs"</h2>
    if repairs.is_empty() {
      <p class="muted">"None yet. When you find the cause, press “This was it”."</p>
    }
    <ul class="list latest">
      for repair in repairs {
        <li>
          <div>
            <a href="/repairs/{repair.job}">{repair.cause}</a>
            <small>
              "{repair.number} · {repair.mechanics} · {locale.moment_date(repair.recorded_at)}"
            </small>
          </div>
          if repair.status is not :counted { <StatusBadge status={repair.status}/> }
        </li>
      }
    </ul>
  </div>
}
