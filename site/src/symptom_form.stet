// The dialogs that add a symptom and edit one.
import editing { Draft }
import router
import ../../share/systems { System }
import ../../src/symptoms { ListedSymptom, SymptomDetails }
import ./layout { Field, FormButtons, FormDialog }

pub view NewSymptomDialog(on.close) {
  var draft = Draft<SymptomDetails>.blank()

  <FormDialog title="Add a symptom" on.close={on.close()}>
    <form
      edits={edit @draft}
      key="new"
      on.submit={
        id = await Server.symptoms.add(form)
        router.push("/symptoms/{id}")
      }
    >
      <SymptomFields draft={edit @draft}/>
      <FormButtons accept="Add to the book" on.cancel={on.close()}/>
    </form>
  </FormDialog>
}

pub view EditSymptomDialog(symptom: ListedSymptom, on.close) {
  var draft = Draft.of(symptom.details)

  <FormDialog title="Edit this symptom" on.close={on.close()}>
    <form
      edits={edit @draft}
      key={symptom.id}
      on.submit={
        await Server.symptoms.update(symptom.id, form)
        await on.close()
      }
    >
      if not symptom.may_rename {
        <p class="alert" role="status">
          "This symptom has reports, so a foreman has to change its name. You can edit the rest."
        </p>
      }
      <SymptomFields draft={edit @draft}/>
      <FormButtons accept="Save" on.cancel={on.close()}/>
    </form>
  </FormDialog>
}

view SymptomFields(edit draft: Draft<SymptomDetails>) {
  <Field
    label="Symptom"
    value={edit @draft.title}
    placeholder="As a driver would report it"
    required
    autofocus
  />
  <label>
    "System"
    <select value={edit @draft.system} required>
      <option value="">"Choose one"</option>
      for system in System.all { <option value={system.name}>{system.label}</option> }
    </select>
  </label>
  <label>
    "Notes"
    <textarea
      value={edit @draft.notes}
      placeholder="Fault codes, models, other words for it"
    ></textarea>
  </label>
}
