// The dialogs that add a cause and edit one.
import editing { Draft }
import locale
import ../../src/causes { CauseDetails, RankedCause }
import ./layout { Field, FormButtons, FormDialog }

pub view NewCauseDialog(symptom_id: Str, on.close) {
  var draft = Draft<CauseDetails>.blank()

  <FormDialog title="Add a cause" on.close={on.close()}>
    <form
      edits={edit @draft}
      key={symptom_id}
      on.submit={
        _ = await Server.causes.add(symptom_id, form)
        await on.close()
      }
    >
      <CauseFields draft={edit @draft}/>
      <FormButtons accept="Add to the list" on.cancel={on.close()}/>
    </form>
  </FormDialog>
}

pub view EditCauseDialog(cause: RankedCause, on.close) {
  var draft = Draft.of(cause.details)

  <FormDialog title="Edit this cause" on.close={on.close()}>
    <form
      edits={edit @draft}
      key={cause.id}
      on.submit={
        await Server.causes.update(cause.id, form)
        await on.close()
      }
    >
      <CauseFields draft={edit @draft}/>
      <p class="facts">"Last written by {cause.editor} on {locale.moment_date(cause.edited_at)}"</p>
      <FormButtons accept="Save" on.cancel={on.close()}/>
    </form>
  </FormDialog>
}

view CauseFields(edit draft: Draft<CauseDetails>) {
  <Field
    label="Cause"
    value={edit @draft.title}
    placeholder="What might be wrong"
    required
    autofocus
  />
  <Field
    label="Minutes to check"
    value={edit @draft.minutes}
    inputmode="numeric"
    placeholder="To rule it out, not to mend it"
    required
  />
  <label>
    "How to check"
    <textarea
      value={edit @draft.instructions}
      placeholder="What to do, and what a good one looks like"
    ></textarea>
  </label>
}
