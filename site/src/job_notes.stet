// A job's notes for the next shift.
import locale
import ../../src/job_work { ShownNote }

pub view NoteList(notes: List<ShownNote>) {
  if notes.is_empty() {
    <p class="muted">"Nobody has left a note."</p>
  } else {
    <ul class="list notes">
      for note in notes {
        <li>
          <div>
            <span class="written">{note.text}</span>
            <small>"{note.mechanic} · {locale.date_time(note.at)}"</small>
          </div>
        </li>
      }
    </ul>
  }
}

pub view NoteForm(job_id: Str, is_open: Bool) {
  var is_writing = false

  // If a colleague finishes the job meanwhile, her words mustn't vanish as she writes them.
  if not (is_open or @is_writing) { return }
  <form
    key={job_id}
    on.submit={
      await Server.job_work.add_note(job_id, form)
      form.reset()
      @is_writing = false
    }
  >
    <textarea
      name="text"
      aria-label="Your note"
      placeholder="It's signed, and can't be changed."
      required
      on.input={@is_writing = not value.is_blank()}
    ></textarea>
    <button>"Add note"</button>
  </form>
}
