// Asks a mechanic whether her number is that of a job which has the same digits.
import calls { CallError }
import locale
import ../../share/jobs { JobNumber, similar_job_code }
import ../../src/job_summary { JobSummary }
import ../../src/similar_jobs { Answer }
import ./job_parts { FateBadge, outcome_text }

// `correcting` is the key of the job whose number she's changing, if she is.
pub helper digits_question(correcting: Text? = none) {
  // These aren't kept live, since her answer is about just the jobs that she has read.
  pub var jobs: List<JobSummary> = []
  pub var answer = Answer.not_given

  pub fn choose(chosen: Answer) { @answer = chosen }

  pub fn drop() {
    @jobs = []
    @answer = :not_given
  }

  // Passes on any refusal but the one that calls for the question.
  pub fn ask(refusal: CallError, typed_number: Text) {
    if refusal.code != similar_job_code { fail refusal }
    drop()
    number = JobNumber.of(typed_number) else fail refusal
    @jobs = await Server.similar_jobs.list(number, correcting)
  }
}

pub view SimilarJobs(question: digits_question) {
  jobs = question.jobs

  if jobs.is_empty() { return }
  <p class="alert warning" role="alert">
    "Nothing is saved yet. Your number has the same digits as {if jobs.size == 1 { "a job" } else { "other jobs" }} in the book."
  </p>
  <fieldset name="job" class="similar">
    <legend>"Which job is yours?"</legend>
    for other in jobs {
      <Choice on.pick={question.choose(:same_as(other.job))}>
        <strong>"Job {other.number}"</strong>
        " "
        <FateBadge fate={other.fate}/>
        <small class="under">{outcome_text(other)}</small>
        <small class="under">
          if not other.truck.is_blank() { "{other.truck} · " }
          "{other.mechanics} · {locale.moment_date(other.at)}"
        </small>
      </Choice>
    }
    <Choice on.pick={question.choose(:different_from(jobs.map(it => copy it.job)))}>
      "Mine is a different job"
    </Choice>
  </fieldset>
}

view Choice(on.pick, children: view()) {
  <label>
    <input type="radio" name="job" required on.change={on.pick()}/>
    <span>children()</span>
  </label>
}
