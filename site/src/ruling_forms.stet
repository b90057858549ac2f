// The foreman's controls on a repair.
import calls
import icons { Icon }
import widgets/toasts
import ../../src/repair_log { RepairFile }
import ../../src/rulings { Standing }
import ./layout { FormButtons, FormDialog }

pub view RulingButtons(file: RepairFile) {
  live decision = calls.deciding_on(file.standing)
  live is_struck = file.summary.status is :struck
  var is_striking = false

  <div class="row">
    for choice in file.choices if @is_struck or file.choices.size > 1 {
      <button
        class="wraps"
        on.click={
          await Server.rulings.uphold(@decision.seen, choice.cause_id)
          toasts.show("Job {file.summary.number} counts for “{choice.title}”.", kind: :success)
        }
      >
        <Icon name={icons.check}/>
        "Count it as {choice.title}"
      </button>
    }
    if not @is_struck or file.summary.is_disputed {
      <button class="danger" on.click={@is_striking = true}>
        <Icon name={icons.x}/>
        if @is_struck { "Keep it struck" } else { "Strike this repair" }
      </button>
    }
  </div>
  if @is_striking {
    <StrikeDialog
      standing={file.standing}
      number={file.summary.number}
      on.close={@is_striking = false}
    />
  }
}

pub view StrikeDialog(standing: Standing, number: Str, on.close) {
  live decision = calls.deciding_on(standing)

  <FormDialog title="Strike job {number}" on.close={on.close()}>
    <form
      key={standing.job}
      on.submit={
        await Server.rulings.strike(@decision.seen, form)
        await on.close()
      }
    >
      <p>"It will stay in the log, but won't count for its cause. You can bring it back later."</p>
      <label>
        "Why didn't it hold?"
        <textarea
          name="reason"
          placeholder="Came back with the same fault"
          required
          autofocus
        ></textarea>
      </label>
      <FormButtons accept="Strike it" on.cancel={on.close()}/>
    </form>
  </FormDialog>
}
