// Asks a mechanic whether her number is that of a job which has the same digits.
import locale
import ../../src/job_summary { JobSummary }
import ../../src/similar_jobs { Answer }
import ./job_parts { FateBadge, outcome_text }

pub view SimilarJobs(jobs: List<JobSummary>, on.answer: Answer) {
  <p class="alert warning" role="alert">
    "Nothing is saved yet. Your number has the same digits as {if jobs.size == 1 { "a job" } else { "other jobs" }} in the book."
  </p>
  <fieldset name="job" class="similar">
    <legend>"Which job is yours?"</legend>
    for other in jobs {
      <Choice on.pick={on.answer(:same_as(other.job))}>
        <strong>"Job {other.number}"</strong>
        " "
        <FateBadge fate={other.fate}/>
        <small class="under">{outcome_text(other)}</small>
        <small class="under">
          if not other.truck.is_blank() { "{other.truck} · " }
          "{other.mechanics} · {locale.moment_date(other.at)}"
        </small>
      </Choice>
    }
    <Choice on.pick={on.answer(:different_from(jobs.map(it => copy it.job)))}>
      "Mine is a different job"
    </Choice>
  </fieldset>
}

view Choice(on.pick, children: view()) {
  <label>
    <input type="radio" name="job" required on.change={on.pick()}/>
    <span>children()</span>
  </label>
}
