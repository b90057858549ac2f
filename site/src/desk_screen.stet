// What's waiting for a foreman. For anyone else the query is refused.
import calls
import icons { Icon }
import locale
import ../../src/comebacks { Comeback }
import ../../src/desk { Desk }
import ../../src/lookalikes { Lookalike }
import ../../src/merges { Pair }
import ../../src/repairs { RepairSummary }
import ../../src/rulings
import ./merge_form { merge }
import ./ruling_forms { StrikeDialog }
import ./shell { Shell }

view DeskScreen() at "/desk" in Shell {
  live waiting = await Server.desk.waiting()

  <title>"Foreman's desk"</title>
  <hgroup>
    <h1>"Foreman's desk"</h1>
    <p>"A few decisions keep the lists honest."</p>
  </hgroup>
  if count_of(@waiting) == 0 {
    <div class="empty"><Icon name={icons.check}/><p>"Nothing is waiting for you."</p></div>
  }
  if not @waiting.disputes.is_empty() {
    <Pile title="Reports that disagree" hint="One job was put down to different causes.">
      for repair in @waiting.disputes { <DisputeRow repair={repair}/> }
    </Pile>
  }
  if not @waiting.comebacks.is_empty() {
    <Pile
      title="Trucks that came back"
      hint="The same symptom again, within 30 days of a repair. Did the first repair hold? The dates are when each job began."
    >
      for comeback in @waiting.comebacks key comeback.earlier.job {
        <ComebackRow comeback={comeback}/>
      }
    </Pile>
  }
  if not @waiting.lookalikes.is_empty() {
    <Pile
      title="Possible duplicates"
      hint="A cause that's listed twice gets only some of its repairs, and sinks."
    >
      for found in @waiting.lookalikes key (found.pair.kept_id, found.pair.duplicate_id) {
        <LookalikeRow found={found}/>
      }
    </Pile>
  }
}

pub fn count_of(desk: Desk) -> Int {
  desk.disputes.size + desk.comebacks.size + desk.lookalikes.size
}

view Pile(title: Str, hint: Str, children: view()) {
  <div class="card pile">
    <h2>{title}</h2>
    <p class="muted">{hint}</p>
    <ul class="list">children()</ul>
  </div>
}

view DisputeRow(repair: RepairSummary) {
  <li class="dispute">
    <div>
      <strong>"Job {repair.number}: {repair.symptom}"</strong>
      <small>"Reported by {repair.mechanics}. It's down as “{repair.cause}”."</small>
    </div>
    <a class="button" href="/repairs/{repair.job}" aria-label="Decide job {repair.number}">
      "Decide"
    </a>
  </li>
}

view ComebackRow(comeback: Comeback) {
  live earlier = comeback.earlier
  live decision = calls.deciding_on(comeback.standing)
  var is_striking = false

  <li class="comeback">
    <div>
      <strong>"{@earlier.truck}: {@earlier.symptom}"</strong>
      <Visit label="First" repair={@earlier} began_at={comeback.earlier_began_at}/>
      <Visit label="Then" repair={comeback.later} began_at={comeback.later_began_at}/>
    </div>
    <span class="row">
      <button
        aria-label="Job {@earlier.number} held"
        on.click={await Server.rulings.mark_held(@decision.seen, comeback.later.job)}
      >
        "It held"
      </button>
      <button
        class="danger wraps"
        aria-label="Strike job {@earlier.number}"
        on.click={@is_striking = true}
      >
        "Strike {@earlier.number}"
      </button>
    </span>
    if @is_striking {
      <StrikeDialog
        standing={comeback.standing}
        number={@earlier.number}
        on.close={@is_striking = false}
      />
    }
  </li>
}

view Visit(label: Str, repair: RepairSummary, began_at: Moment) {
  <small>
    "{label}: {repair.cause}, "
    <a href="/repairs/{repair.job}">"job {repair.number}"</a>
    ", {locale.moment_date(began_at)}"
  </small>
}

view LookalikeRow(found: Lookalike) {
  live pair = found.pair
  live swapped = Pair {
    duplicate_id: @pair.kept_id,
    duplicate: @pair.kept,
    kept_id: @pair.duplicate_id,
    kept: @pair.duplicate,
  }

  <li class="lookalike">
    <a href="/symptoms/{found.symptom_id}">{found.symptom}</a>
    <div class="twins">
      <KeepChoice pair={@pair}/>
      <KeepChoice pair={@swapped}/>
    </div>
    <button on.click={await Server.lookalikes.tell_apart(@pair.kept_id, @pair.duplicate_id)}>
      "They're different"
    </button>
  </li>
}

view KeepChoice(pair: Pair) {
  live decision = calls.deciding_on(pair)

  <div class="twin">
    <strong>{pair.kept.title}</strong>
    <small class="written">"{pair.kept.minutes} min. {pair.kept.instructions}"</small>
    <button aria-label="Merge, and keep {pair.kept.title}" on.click={await merge(@decision.seen)}>
      <Icon name={icons.merge}/>
      "Merge, and keep this one"
    </button>
  </div>
}
