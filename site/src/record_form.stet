// The dialog that records a repair.
import widgets/toasts
import ../../src/causes { RankedCause }
import ../../src/repairs { Recorded }
import ./layout { Field, FormButtons, FormDialog }

pub view RecordDialog(cause: RankedCause, on.close) {
  var typed_number = ""
  live earlier = Server.repairs.look_up(@typed_number)

  <FormDialog title="Record the repair" on.close={on.close()}>
    <form
      key={cause.id}
      on.submit={
        announce(await Server.repairs.record(cause.id, form))
        await on.close()
      }
    >
      <p>"It turned out to be: " <strong>{cause.details.title}</strong></p>
      <div class="columns pair">
        <Field
          label="Job number"
          name="number"
          autocomplete="off"
          required
          autofocus
          on.input={@typed_number = value}
        />
        <Field label="Truck" name="truck" placeholder="Fleet number, if you have it"/>
      </div>
      if @earlier is some(some(repair)) {
        <p class="alert warning" role="status">
          "Job {repair.number} is already in the book as “{repair.cause}”, from {repair.mechanics}. Your report will be added to it, and won't count again. For a second fault on one job, add /2 to the number."
        </p>
      }
      <label>"What you found" <textarea name="note" placeholder="Optional"></textarea></label>
      <FormButtons accept="Record repair" on.cancel={on.close()}/>
    </form>
  </FormDialog>
}

fn announce(recorded: Recorded) {
  (number, cause) = (recorded.repair.number, recorded.repair.cause)
  match recorded.outcome {
    :counted => toasts.show("Job {number} now counts for “{cause}”.", kind: :success)
    :agrees => toasts.show("Job {number} was already in the book, so it still counts once.")
    :still_struck => toasts.show(
      "The foreman struck job {number}, so it doesn't count. Your report is saved with it.",
      kind: :warning,
      duration: 0s,
    )
    :disagrees => toasts.show(
      "Job {number} is in the book as “{cause}”. Your report is saved with it, for the foreman to decide.",
      kind: :warning,
      duration: 0s,
    )
  }
}
