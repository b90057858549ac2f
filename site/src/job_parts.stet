// Small pieces that show any job, recorded or not.
import locale
import router
import ../../src/job_summary { Fate, JobSummary }
import ../../src/job_work { ShownTick }
import ./parts { StatusBadge }

// A repair that counts is the usual case, and has no badge.
pub view FateBadge(fate: Fate) {
  match fate {
    :open(_) => <span class="badge primary">"Open"</span>
    :closed(_, _) => <span class="badge">"Closed"</span>
    :recorded(_, is_struck) => if is_struck { <StatusBadge status={:struck}/> }
  }
}

pub fn outcome_text(job: JobSummary) -> Text {
  match job.fate {
    :open(_) => job.symptom
    :closed(_, outcome) | :recorded(outcome, _) => "{job.symptom}: {outcome}"
  }
}

pub view JobLink(job: JobSummary) {
  match job.fate {
    :open(id) | :closed(id, _) => <a href="/jobs/{id}">"Job {job.number}"</a>
    :recorded(_, _) => <a href="/repairs/{job.job}">"Job {job.number}"</a>
  }
}

pub fn go_to(job: JobSummary) {
  match job.fate {
    :open(id) | :closed(id, _) => router.push("/jobs/{id}")
    :recorded(_, _) => router.push("/repairs/{job.job}")
  }
}

pub view RetiredBadge() { <span class="badge warning">"Symptom retired"</span> }

pub view TickList(ticks: List<ShownTick>) {
  <ul class="list ticks">
    for tick in ticks {
      <li>
        <div>
          <span>{tick.cause}</span><small>"{tick.mechanic} · {locale.date_time(tick.at)}"</small>
        </div>
      </li>
    }
  </ul>
}
