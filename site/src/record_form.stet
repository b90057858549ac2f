// The dialog that records a repair.
import locale
import widgets/toasts
import ../../share/jobs { JobNumber, similar_job_code }
import ../../src/causes { RankedCause }
import ../../src/repairs { Recorded, RepairSummary }
import ../../src/similar_jobs { Answer }
import ./layout { Field, FormButtons, FormDialog }
import ./parts { StatusBadge }

pub view RecordDialog(cause: RankedCause, on.close) {
  var typed_number = ""
  live earlier = Server.repairs.look_up(@typed_number)

  // These aren't kept live, since her answer is about just the jobs that she has read.
  var asked_about: List<RepairSummary> = []
  var answer = Answer.not_given

  fn drop_question() {
    @asked_about = []
    @answer = :not_given
  }

  <FormDialog title="Record the repair" on.close={on.close()}>
    <form
      key={cause.id}
      on.submit={
        // allow(unchecked-edit): this only adds a report, and no field starts with a value.
        recorded = await Server.repairs.record(cause.id, form, answer: @answer) catch e {
          if e.code != similar_job_code { fail e }
          drop_question()
          @asked_about = await Server.similar_jobs.list(JobNumber.of(@typed_number) else fail e)
          return
        }

        announce(recorded)
        await on.close()
      }
    >
      <p>"It turned out to be: " <strong>{cause.details.title}</strong></p>
      <div class="columns pair">
        <Field
          label="Job number"
          name="number"
          autocomplete="off"
          required
          autofocus
          on.input={
            @typed_number = value
            drop_question()
          }
        />
        <Field label="Truck" name="truck" placeholder="Fleet number, if you have it"/>
      </div>
      if @earlier is some(some(repair)) {
        <p class="alert warning" role="status">
          "Job {repair.number} is already in the book as “{repair.cause}”, from {repair.mechanics}. Your report will be added to it, and won't count again. For a second fault on one job, add /2 to the number."
        </p>
      }
      <label>"What you found" <textarea name="note" placeholder="Optional"></textarea></label>
      if not @asked_about.is_empty() {
        <SimilarJobs jobs={@asked_about} on.answer={@answer = value}/>
      }
      <FormButtons accept="Record repair" on.cancel={on.close()}/>
    </form>
  </FormDialog>
}

view SimilarJobs(jobs: List<RepairSummary>, on.answer: Answer) {
  <p class="alert warning" role="alert">
    "Nothing is saved yet. Your number has the same digits as {if jobs.size == 1 { "a job" } else { "other jobs" }} in the book."
  </p>
  <fieldset name="job" class="similar">
    <legend>"Which job is yours?"</legend>
    for repair in jobs {
      <Choice on.pick={on.answer(:same_as(repair.job))}>
        <strong>"Job {repair.number}"</strong>
        if repair.status is :struck { " " <StatusBadge status={repair.status}/> }
        <small class="under">"{repair.symptom}: {repair.cause}"</small>
        <small class="under">
          if not repair.truck.is_blank() { "{repair.truck} · " }
          "{repair.mechanics} · {locale.moment_date(repair.recorded_at)}"
        </small>
      </Choice>
    }
    <Choice on.pick={on.answer(:different_from(jobs.map(it => copy it.job)))}>
      "Mine is a different job"
    </Choice>
  </fieldset>
}

view Choice(on.pick, children: view()) {
  <label>
    <input type="radio" name="job" required on.change={on.pick()}/>
    <span>children()</span>
  </label>
}

fn announce(recorded: Recorded) {
  (number, cause) = (recorded.repair.number, recorded.repair.cause)
  match recorded.outcome {
    :counted => toasts.show("Job {number} now counts for “{cause}”.", kind: :success)
    :agrees => toasts.show("Job {number} was already in the book, so it still counts once.")
    :still_struck => toasts.show(
      "The foreman struck job {number}, so it doesn't count. Your report is saved with it.",
      kind: :warning,
      duration: 0s,
    )
    :disagrees => toasts.show(
      "Job {number} is in the book as “{cause}”. Your report is saved with it, for the foreman to decide.",
      kind: :warning,
      duration: 0s,
    )
  }
}
