// The dialogs that open a job, correct it and close it.
import calls { CallError }
import editing { Draft }
import router
import widgets/toasts
import ../../share/jobs { existing_job_code }
import ../../src/open_jobs { JobFile }
import ../../src/repairs
import ../../src/retiring
import ../../src/similar_jobs { Answer }
import ../../src/symptoms
import ./job_parts { JobLink, go_to }
import ./layout { Field, FormButtons, FormDialog }
import ./similar_jobs_question { SimilarJobs, digits_question }

pub view OpenJobDialog(symptom_id: Str, on.close) {
  var typed_number = ""
  live question = digits_question()

  <FormDialog title="Open a job" on.close={on.close()}>
    <form
      key={symptom_id}
      on.submit={
        // allow(unchecked-edit): this only adds a job, and no field starts with a value.
        id = await Server.open_jobs.open(symptom_id, form, answer: @question.answer) catch e {
          if e.code == existing_job_code {
            await go_to_existing(e, @typed_number, @question.answer)
          } else {
            await @question.ask(e, @typed_number)
          }

          return
        }

        router.push("/jobs/{id}")
      }
    >
      <p>"Everyone will see its ticks and notes. Your private ticks aren't copied to it."</p>
      <div class="columns pair">
        <Field
          label="Job number"
          name="number"
          autocomplete="off"
          required
          autofocus
          on.input={
            @typed_number = value
            @question.drop()
          }
        />
        <Field label="Truck" name="truck" placeholder="Fleet number" required/>
      </div>
      <SimilarJobs question={@question}/>
      <FormButtons accept={button_text(@question.answer, "Open the job")} on.cancel={on.close()}/>
    </form>
  </FormDialog>
}

pub view CorrectJobDialog(file: JobFile, on.close) {
  var draft = Draft.of(file.details)
  live question = digits_question(correcting: file.summary.job)
  live holder = Server.repairs.look_up(@draft.number.text())

  <FormDialog title="Correct this job" on.close={on.close()}>
    <form
      edits={edit @draft}
      key={file.id}
      on.submit={
        await Server.open_jobs.correct(file.id, form, answer: @question.answer) catch e {
          if e.code == existing_job_code and @question.answer is :same_as(_) {
            await go_to_existing(e, @draft.number.text(), @question.answer)
          } else {
            await @question.ask(e, @draft.number.text())
          }

          return
        }

        await on.close()
      }
    >
      <div class="columns pair">
        <Field
          label="Job number"
          value={edit @draft.number}
          autocomplete="off"
          required
          autofocus
          on.input={@question.drop()}
        />
        <Field label="Truck" value={edit @draft.truck} required/>
      </div>
      if @holder is some(some(other)) and other.job != file.summary.job {
        <p class="alert warning" role="status">
          <span><JobLink job={other}/>" already has that number."</span>
        </p>
      }
      <SymptomField file={file} chosen={edit @draft.symptom_id}/>
      <SimilarJobs question={@question}/>
      <FormButtons accept={button_text(@question.answer, "Save")} on.cancel={on.close()}/>
    </form>
  </FormDialog>
}

view SymptomField(file: JobFile, edit chosen: Draft<Text>) {
  live listed = Server.symptoms.list()
  live retired = Server.retiring.symptoms()

  <div>
    <label>
      "Symptom"
      <select value={edit @chosen}>
        <option value={file.symptom.id}>{file.symptom.details.title}</option>
        for other in (@listed else []) if other.id != file.symptom.id {
          <option value={other.id}>{other.details.title}</option>
        }

        // If her choice is retired meanwhile, it stays in the field, and she's told why it's
        // refused.
        for other in (@retired else [])
            if other.id != file.symptom.id and other.id == @chosen.text() {
          <option value={other.id}>{other.title}</option>
        }
      </select>
    </label>
  </div>
  <p
    class={if @chosen.text() == file.symptom.id { "muted" } else { "alert warning" }}
    role="status"
  >
    if file.work.ticks.all(it => it.may_remove) {
      "Changing the symptom clears this job's ticks, and changing it back doesn't restore them."
    } else {
      "Changing the symptom clears this job's ticks. A colleague has made some, so a foreman has to change it. You can correct the rest."
    }
  </p>
}

fn button_text(answer: Answer, usual: Str) -> Text {
  if answer is :same_as(_) { "Go to that job" } else { usual }
}

fn go_to_existing(refusal: CallError, number: Text, answer: Answer) {
  other = (await Server.repairs.look_up(number, answer)) else fail refusal
  toasts.show("Job {other.number} is already in the book. Here it is.", kind: :warning)
  go_to(other)
}

pub view CloseJobDialog(file: JobFile, on.close) {
  <FormDialog title="Close job {file.summary.number}" on.close={on.close()}>
    <form
      key={file.id}
      on.submit={
        await Server.open_jobs.close(file.id, form)
        toasts.show("Job {file.summary.number} is closed.")
        await on.close()
      }
    >
      <p>"It will keep its ticks and notes, and count for nothing. Anyone can reopen it."</p>
      <label>
        "Why is there no repair?"
        <textarea name="reason" placeholder="No fault found" required autofocus></textarea>
      </label>
      <FormButtons accept="Close the job" on.cancel={on.close()}/>
    </form>
  </FormDialog>
}
