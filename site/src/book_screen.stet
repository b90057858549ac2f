// The first screen, where a mechanic finds the symptom that's in front of her.
import icons { Icon }
import text_search
import widgets/relative_time { RelativeTime }
import ../../share/systems { System }
import ../../src/account
import ../../src/checklists { StartedList }
import ../../src/examples
import ../../src/open_jobs { ListedJob }
import ../../src/retiring
import ../../src/symptoms { ListedSymptom }
import ./job_parts { RetiredBadge }
import ./parts { SystemBadge, repairs_text }
import ./retired_list { RetiredList }
import ./shell { Shell }
import ./symptom_form { NewSymptomDialog }

view BookScreen(edit search: Text = "", edit system: System? = none) at "/" in Shell {
  live me = await Server.account.me()
  live book = await Server.symptoms.list()
  live started = await Server.checklists.in_progress()
  live jobs = await Server.open_jobs.list()
  live retired = await Server.retiring.symptoms()
  live found = @book.filter(it => matches(it, @search, @system))
  live is_searching = not @book.is_empty() and not @search.is_blank()
  var is_adding = false

  <title>"Fault book"</title>
  <header>
    <h1>"What's the truck doing?"</h1>
    <button class="primary" on.click={@is_adding = true}>
      <Icon name={icons.plus}/>
      "Add a symptom"
    </button>
  </header>
  if not @book.is_empty() {
    <input
      class="finder"
      type="search"
      aria-label="Search the book"
      placeholder="Symptom, cause or fault code"
      value={edit @search}
    />
  }
  if not @jobs.is_empty() and not @is_searching {
    <div class="open-jobs">
      <h2>"Open jobs"</h2>
      <ul>
        for job in @jobs { <OpenJobCard job={job}/> }
      </ul>
    </div>
  }
  for list in @started { <CarryOn list={list}/> }
  if @book.is_empty() {
    <EmptyBook may_load_examples={@me.is_foreman and @retired.is_empty()}/>
  } else {
    <SystemFilter book={@book} chosen={edit @system}/>
    if @found.is_empty() {
      <p class="empty">"Nothing matches. Try fewer words, or add the symptom."</p>
    }
    <ul class="symptoms">
      for symptom in @found { <SymptomCard symptom={symptom}/> }
    </ul>
  }
  <RetiredList
    label="Retired symptoms"
    entries={@retired}
    is_foreman={@me.is_foreman}
    on.restore={await Server.retiring.set_symptom(value, false)}
  />
  if @is_adding { <NewSymptomDialog on.close={@is_adding = false}/> }
}

fn matches(symptom: ListedSymptom, search: Str, system: System?) -> Bool {
  details = symptom.details
  text = "{details.title} {details.notes} {symptom.causes.join(" ")}"
  (system is none or system == details.system)
    and search.split(' ').list().all(word => text_search.contains(text, word))
}

view EmptyBook(may_load_examples: Bool) {
  <div class="empty">
    <Icon name={icons.truck}/>
    <p>"The book is empty. Add the first symptom, and then list what can cause it."</p>
    if may_load_examples {
      <button on.click={await Server.examples.load()}>"Start with five common symptoms"</button>
    }
  </div>
}

view OpenJobCard(job: ListedJob) {
  <li>
    <a class="card open-job" href="/jobs/{job.id}">
      <Icon name={icons.truck}/>
      <span>
        <strong>"{job.number} · {job.truck}"</strong>
        <small>
          {job.symptom}
          if job.is_symptom_retired { " " <RetiredBadge/> }
        </small>
        <small class="muted">
          "{job.ruled_out} of {job.causes} ruled out"
          if job.next is some(next) { " · Next: {next}" }
        </small>
      </span>
      <Icon name={icons.chevron_right}/>
    </a>
  </li>
}

view CarryOn(list: StartedList) {
  <a class="card carry-on" href="/symptoms/{list.symptom_id}">
    <Icon name={icons.list_checks}/>
    <span>
      <strong>"Carry on: {list.symptom}"</strong>
      <small>
        "{list.ruled_out} of {list.causes} ruled out · "
        if list.next is some(next) { "Next: {next} · " }
        <RelativeTime at={list.ticked_at} is_past={true}/>
      </small>
    </span>
    <Icon name={icons.chevron_right}/>
  </a>
}

view SystemFilter(book: List<ListedSymptom>, edit chosen: System?) {
  <div class="filters" role="group" aria-label="Filter by system">
    <button aria-pressed={@chosen is none} on.click={@chosen = none}>"All"</button>
    for system in System.all if book.any(it => it.details.system == system) {
      <button aria-pressed={@chosen == system} on.click={@chosen = system}>{system.label}</button>
    }
  </div>
}

view SymptomCard(symptom: ListedSymptom) {
  <li class="card">
    <h2><a href="/symptoms/{symptom.id}">{symptom.details.title}</a></h2>
    <p class="first-check">
      if symptom.causes.first() is some(title) {
        <small>"Check first"</small>
        {title}
      } else {
        <span class="muted">"No causes listed yet"</span>
      }
    </p>
    <p class="facts">
      <SystemBadge system={symptom.details.system}/>
      <span>{symptom.causes.size.with_noun("cause", "causes")}</span>
      <span>{repairs_text(symptom.repairs)}</span>
    </p>
  </li>
}
