// The dialogs that record a repair.
import router
import widgets/toasts
import ../../src/causes { RankedCause }
import ../../src/job_summary { JobSummary }
import ../../src/open_jobs { JobFile }
import ../../src/repairs { Recorded }
import ./layout { Field, FormButtons, FormDialog }
import ./similar_jobs_question { SimilarJobs, digits_question }

pub view RecordDialog(cause: RankedCause, on.close) {
  var typed_number = ""
  live earlier = Server.repairs.look_up(@typed_number)
  live question = digits_question()

  <FormDialog title="Record the repair" on.close={on.close()}>
    <form
      key={cause.id}
      on.submit={
        // allow(unchecked-edit): this only adds a report, and no field starts with a value.
        recorded = await Server.repairs.record(cause.id, form, answer: @question.answer) catch e {
          await @question.ask(e, @typed_number)
          return
        }

        announce(recorded)
        await on.close()
      }
    >
      <p>"It turned out to be: " <strong>{cause.details.title}</strong></p>
      <div class="columns pair">
        <Field
          label="Job number"
          name="number"
          autocomplete="off"
          required
          autofocus
          on.input={
            @typed_number = value
            @question.drop()
          }
        />
        <Field label="Truck" name="truck" placeholder="Fleet number, if you have it"/>
      </div>
      if @earlier is some(some(job)) { <EarlierJob job={job}/> }
      <label>"What you found" <textarea name="note" placeholder="Optional"></textarea></label>
      <SimilarJobs question={@question}/>
      <FormButtons accept="Record repair" on.cancel={on.close()}/>
    </form>
  </FormDialog>
}

// On a job's page, which has the number and the truck.
pub view FinishDialog(file: JobFile, cause: RankedCause, on.close) {
  <FormDialog title="Record the repair" on.close={on.close()}>
    <form
      key={cause.id}
      on.submit={
        recorded = await Server.repairs.finish(file.id, cause.id, form)
        announce(recorded)
        router.push("/repairs/{recorded.repair.job}")
      }
    >
      <p>
        "Job {file.summary.number} for {file.summary.truck} turned out to be: "
        <strong>{cause.details.title}</strong>
      </p>
      if file.summary.fate is :recorded(answer, _) {
        <p class="alert warning" role="status">
          "It's already recorded as “{answer}”, from {file.summary.mechanics}. Your report will be added to it, and won't count again."
        </p>
      }
      <label>"What you found" <textarea name="note" placeholder="Optional"></textarea></label>
      <FormButtons accept="Record repair" on.cancel={on.close()}/>
    </form>
  </FormDialog>
}

view EarlierJob(job: JobSummary) {
  <p class="alert warning" role="status">
    if job.fate is :recorded(cause, _) {
      "Job {job.number} is already in the book as “{cause}”, from {job.mechanics}. Your report will be added to it, and won't count again. For a second fault on one job, add /2 to the number."
    } else {
      "{job.mechanics} opened job {job.number} for {job.truck}, under “{job.symptom}”. Your report will finish it."
    }
  </p>
}

fn announce(recorded: Recorded) {
  (number, cause) = (recorded.repair.number, recorded.repair.cause)
  match recorded.outcome {
    :counted => toasts.show("Job {number} now counts for “{cause}”.", kind: :success)
    :agrees => toasts.show("Job {number} was already in the book, so it still counts once.")
    :still_struck => toasts.show(
      "The foreman struck job {number}, so it doesn't count. Your report is saved with it.",
      kind: :warning,
      duration: 0s,
    )
    :disagrees => toasts.show(
      "Job {number} is in the book as “{cause}”. Your report is saved with it, for the foreman to decide.",
      kind: :warning,
      duration: 0s,
    )
  }
}
