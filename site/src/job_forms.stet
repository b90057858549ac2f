// The dialogs that open a job and close one.
import router
import widgets/toasts
import ../../share/jobs { existing_job_code }
import ../../src/open_jobs { JobFile }
import ../../src/repairs
import ./job_parts { go_to }
import ./layout { Field, FormButtons, FormDialog }
import ./similar_jobs_question { SimilarJobs, digits_question }

pub view OpenJobDialog(symptom_id: Str, on.close) {
  var typed_number = ""
  live question = digits_question()

  <FormDialog title="Open a job" on.close={on.close()}>
    <form
      key={symptom_id}
      on.submit={
        // allow(unchecked-edit): this only adds a job, and no field starts with a value.
        id = await Server.open_jobs.open(symptom_id, form, answer: @question.answer) catch e {
          if e.code == existing_job_code {
            other = (await Server.repairs.look_up(@typed_number, @question.answer)) else fail e
            toasts.show("Job {other.number} is already in the book. Here it is.", kind: :warning)
            go_to(other)
            return
          }

          await @question.ask(e, @typed_number)
          return
        }

        router.push("/jobs/{id}")
      }
    >
      <p>"Everyone will see its ticks and notes. Your private ticks aren't copied to it."</p>
      <div class="columns pair">
        <Field
          label="Job number"
          name="number"
          autocomplete="off"
          required
          autofocus
          on.input={
            @typed_number = value
            @question.drop()
          }
        />
        <Field label="Truck" name="truck" placeholder="Fleet number" required/>
      </div>
      <SimilarJobs question={@question}/>
      <FormButtons
        accept={if @question.answer is :same_as(_) { "Go to that job" } else { "Open the job" }}
        on.cancel={on.close()}
      />
    </form>
  </FormDialog>
}

pub view CloseJobDialog(file: JobFile, on.close) {
  <FormDialog title="Close job {file.summary.number}" on.close={on.close()}>
    <form
      key={file.id}
      on.submit={
        await Server.open_jobs.close(file.id, form)
        await on.close()
      }
    >
      <p>"It will keep its ticks and notes, and count for nothing. Anyone can reopen it."</p>
      <label>
        "Why is there no repair?"
        <textarea name="reason" placeholder="No fault found" required autofocus></textarea>
      </label>
      <FormButtons accept="Close the job" on.cancel={on.close()}/>
    </form>
  </FormDialog>
}
