// The dialogs that open a job and close one.
import router
import widgets/toasts
import ../../share/jobs { JobNumber, existing_job_code, similar_job_code }
import ../../src/job_summary { JobSummary }
import ../../src/open_jobs { JobFile }
import ../../src/repairs
import ../../src/similar_jobs { Answer }
import ./job_parts { go_to }
import ./layout { Field, FormButtons, FormDialog }
import ./similar_jobs_question { SimilarJobs }

pub view OpenJobDialog(symptom_id: Str, on.close) {
  var typed_number = ""
  var asked_about: List<JobSummary> = []
  var answer = Answer.not_given

  fn drop_question() {
    @asked_about = []
    @answer = :not_given
  }

  <FormDialog title="Open a job" on.close={on.close()}>
    <form
      key={symptom_id}
      on.submit={
        // allow(unchecked-edit): this only adds a job, and no field starts with a value.
        id = await Server.open_jobs.open(symptom_id, form, answer: @answer) catch e {
          if e.code == existing_job_code {
            other = (await Server.repairs.look_up(@typed_number, @answer)) else fail e
            toasts.show("Job {other.number} is already in the book. Here it is.", kind: :warning)
            go_to(other)
            return
          }

          if e.code != similar_job_code { fail e }
          drop_question()
          @asked_about = await Server.similar_jobs.list(JobNumber.of(@typed_number) else fail e)
          return
        }

        router.push("/jobs/{id}")
      }
    >
      <p>"Everyone will see its ticks and notes. Your private ticks aren't copied to it."</p>
      <div class="columns pair">
        <Field
          label="Job number"
          name="number"
          autocomplete="off"
          required
          autofocus
          on.input={
            @typed_number = value
            drop_question()
          }
        />
        <Field label="Truck" name="truck" placeholder="Fleet number" required/>
      </div>
      if not @asked_about.is_empty() {
        <SimilarJobs jobs={@asked_about} on.answer={@answer = value}/>
      }
      <FormButtons
        accept={if @answer is :same_as(_) { "Go to that job" } else { "Open the job" }}
        on.cancel={on.close()}
      />
    </form>
  </FormDialog>
}

pub view CloseJobDialog(file: JobFile, on.close) {
  <FormDialog title="Close job {file.summary.number}" on.close={on.close()}>
    <form
      key={file.id}
      on.submit={
        await Server.open_jobs.close(file.id, form)
        await on.close()
      }
    >
      <p>"It will keep its ticks and notes, and count for nothing. Anyone can reopen it."</p>
      <label>
        "Why is there no repair?"
        <textarea name="reason" placeholder="No fault found" required autofocus></textarea>
      </label>
      <FormButtons accept="Close the job" on.cancel={on.close()}/>
    </form>
  </FormDialog>
}
