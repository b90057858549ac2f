// Adding a cause, and editing one.
import editing { Draft }
import icons { Icon }
import locale
import ../../share/wording { are_alike, key_words }
import ../../src/causes { CauseDetails, RankedCause }
import ../../src/symptoms { ListedSymptom }
import ./layout { Field, FormButtons, FormDialog }

pub view AddCause(symptom: ListedSymptom) {
  // A job's symptom may be changed while she types, and her cause still belongs to the old one.
  var opened_on: ListedSymptom? = none

  <button class="add" on.click={@opened_on = symptom}>
    <Icon name={icons.plus}/>"Add a cause"
  </button>
  if @opened_on is some(first) {
    listed = if first.id == symptom.id { symptom.causes } else { first.causes }
    <NewCauseDialog symptom_id={first.id} listed={listed} on.close={@opened_on = none}/>
  }
}

view NewCauseDialog(symptom_id: Str, listed: List<Text>, on.close) {
  var draft = Draft<CauseDetails>.blank()
  live typed_words = key_words(@draft.title.text())
  live lookalike = listed.first_where(title => are_alike(key_words(title), @typed_words))

  <FormDialog title="Add a cause" on.close={on.close()}>
    <form
      edits={edit @draft}
      key={symptom_id}
      on.submit={
        _ = await Server.causes.add(symptom_id, form)
        await on.close()
      }
    >
      <CauseFields draft={edit @draft}/>
      if @lookalike is some(title) {
        <p class="alert warning" role="status">
          "“{title}” is already listed. Only add this if it's a different cause."
        </p>
      }
      <FormButtons accept="Add to the list" on.cancel={on.close()}/>
    </form>
  </FormDialog>
}

pub view EditCauseDialog(cause: RankedCause, on.close) {
  var draft = Draft.of(cause.details)

  <FormDialog title="Edit this cause" on.close={on.close()}>
    <form
      edits={edit @draft}
      key={cause.id}
      on.submit={
        await Server.causes.update(cause.id, form)
        await on.close()
      }
    >
      if not cause.may_rename {
        <p class="alert" role="status">
          "This cause has reports, so a foreman has to change its name. You can edit the rest."
        </p>
      }
      <CauseFields draft={edit @draft}/>
      <p class="facts">"Last written by {cause.editor} on {locale.moment_date(cause.edited_at)}"</p>
      <FormButtons accept="Save" on.cancel={on.close()}/>
    </form>
  </FormDialog>
}

view CauseFields(edit draft: Draft<CauseDetails>) {
  <Field
    label="Cause"
    value={edit @draft.title}
    placeholder="What might be wrong"
    required
    autofocus
  />
  <Field
    label="Minutes to check"
    value={edit @draft.minutes}
    inputmode="numeric"
    placeholder="To rule it out, not to mend it"
    required
  />
  <label>
    "How to check"
    <textarea
      value={edit @draft.instructions}
      placeholder="What to do, and what a good one looks like"
    ></textarea>
  </label>
}
