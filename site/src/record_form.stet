// The dialogs that record a repair.
import router
import widgets/toasts
import ../../share/jobs { JobNumber, similar_job_code }
import ../../src/causes { RankedCause }
import ../../src/job_summary { JobSummary }
import ../../src/open_jobs { JobFile }
import ../../src/repairs { Recorded }
import ../../src/similar_jobs { Answer }
import ./layout { Field, FormButtons, FormDialog }
import ./similar_jobs_question { SimilarJobs }

pub view RecordDialog(cause: RankedCause, on.close) {
  var typed_number = ""
  live earlier = Server.repairs.look_up(@typed_number)

  // These aren't kept live, since her answer is about just the jobs that she has read.
  var asked_about: List<JobSummary> = []
  var answer = Answer.not_given

  fn drop_question() {
    @asked_about = []
    @answer = :not_given
  }

  <FormDialog title="Record the repair" on.close={on.close()}>
    <form
      key={cause.id}
      on.submit={
        // allow(unchecked-edit): this only adds a report, and no field starts with a value.
        recorded = await Server.repairs.record(cause.id, form, answer: @answer) catch e {
          if e.code != similar_job_code { fail e }
          drop_question()
          @asked_about = await Server.similar_jobs.list(JobNumber.of(@typed_number) else fail e)
          return
        }

        announce(recorded)
        await on.close()
      }
    >
      <p>"It turned out to be: " <strong>{cause.details.title}</strong></p>
      <div class="columns pair">
        <Field
          label="Job number"
          name="number"
          autocomplete="off"
          required
          autofocus
          on.input={
            @typed_number = value
            drop_question()
          }
        />
        <Field label="Truck" name="truck" placeholder="Fleet number, if you have it"/>
      </div>
      if @earlier is some(some(job)) { <EarlierJob job={job}/> }
      <label>"What you found" <textarea name="note" placeholder="Optional"></textarea></label>
      if not @asked_about.is_empty() {
        <SimilarJobs jobs={@asked_about} on.answer={@answer = value}/>
      }
      <FormButtons accept="Record repair" on.cancel={on.close()}/>
    </form>
  </FormDialog>
}

// On a job's page, which has the number and the truck.
pub view FinishDialog(file: JobFile, opened_on: RankedCause, on.close) {
  live cause = file.order.first_where(it => it.id == opened_on.id) else opened_on

  <FormDialog title="Record the repair" on.close={on.close()}>
    <form
      key={opened_on.id}
      on.submit={
        recorded = await Server.repairs.finish(file.id, opened_on.id, form)
        announce(recorded)
        router.push("/repairs/{recorded.repair.job}")
      }
    >
      <p>
        "Job {file.summary.number} for {file.summary.truck} turned out to be: "
        <strong>{@cause.details.title}</strong>
      </p>
      if file.summary.fate is :recorded(answer, _) {
        <p class="alert warning" role="status">
          "It's already recorded as “{answer}”, from {file.summary.mechanics}. Your report will be added to it, and won't count again."
        </p>
      }
      <label>"What you found" <textarea name="note" placeholder="Optional"></textarea></label>
      <FormButtons accept="Record repair" on.cancel={on.close()}/>
    </form>
  </FormDialog>
}

view EarlierJob(job: JobSummary) {
  <p class="alert warning" role="status">
    if job.fate is :recorded(cause, _) {
      "Job {job.number} is already in the book as “{cause}”, from {job.mechanics}. Your report will be added to it, and won't count again. For a second fault on one job, add /2 to the number."
    } else {
      "{job.mechanics} opened job {job.number} for {job.truck}, under “{job.symptom}”. Your report will finish it."
    }
  </p>
}

fn announce(recorded: Recorded) {
  (number, cause) = (recorded.repair.number, recorded.repair.cause)
  match recorded.outcome {
    :counted => toasts.show("Job {number} now counts for “{cause}”.", kind: :success)
    :agrees => toasts.show("Job {number} was already in the book, so it still counts once.")
    :still_struck => toasts.show(
      "The foreman struck job {number}, so it doesn't count. Your report is saved with it.",
      kind: :warning,
      duration: 0s,
    )
    :disagrees => toasts.show(
      "Job {number} is in the book as “{cause}”. Your report is saved with it, for the foreman to decide.",
      kind: :warning,
      duration: 0s,
    )
  }
}
