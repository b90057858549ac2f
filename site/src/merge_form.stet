// The dialog in which a foreman merges a duplicate cause into another.
import calls
import widgets/toasts
import ../../share/ranking { Candidate }
import ../../src/causes { RankedCause }
import ../../src/merges { Pair }
import ./layout { FormButtons, FormDialog }
import ./parts { repairs_text }

pub view MergeDialog(duplicate: RankedCause, order: List<RankedCause>, on.close) {
  var kept_id = ""
  live others = order.filter(it => it.id != duplicate.id)

  <FormDialog title="Merge a duplicate" on.close={on.close()}>
    <fieldset>
      <legend>"Which cause is “{duplicate.details.title}” the same as?"</legend>
      for other in @others {
        <label>
          <input
            type="radio"
            name="kept"
            checked={@kept_id == other.id}
            on.change={@kept_id = other.id}
          />
          {other.details.title}
        </label>
      }
    </fieldset>
    if @others.first_where(it => it.id == @kept_id) is some(kept) {
      <MergeForm
        key={kept.id}
        duplicate={duplicate}
        kept={kept}
        others={@others}
        on.close={on.close()}
      />
    } else {
      <footer><button on.click={on.close()}>"Cancel"</button></footer>
    }
  </FormDialog>
}

view MergeForm(duplicate: RankedCause, kept: RankedCause, others: List<RankedCause>, on.close) {
  live pair = Pair {
    duplicate_id: duplicate.id,
    duplicate: duplicate.details,
    kept_id: kept.id,
    kept: kept.details,
  }

  live decision = calls.deciding_on(@pair)
  live total = kept.repairs + duplicate.repairs

  <form
    on.submit={
      await merge(@decision.seen)
      await on.close()
    }
  >
    <p class="alert preview" role="status">
      "“{kept.details.title}” keeps its {kept.details.minutes} min check, and will have {kept.repairs} + {duplicate.repairs} = {repairs_text(@total)}. That makes it number {place_with(others, kept.id, @total)} on the list."
    </p>
    <p class="muted">
      "The duplicate's instructions stay under it, and you can separate them again."
    </p>
    <FormButtons accept="Merge" on.cancel={on.close()}/>
  </form>
}

pub fn merge(seen: calls.Seen<Pair>) {
  await Server.merges.merge(seen)
  toasts.show(
    "Merged “{seen.value.duplicate.title}” into “{seen.value.kept.title}”.",
    kind: :success,
  )
}

// Where a cause would be in the list if it had this many repairs. Older ids sort first.
fn place_with(causes: [RankedCause], id: Str, repairs: Size) -> Int {
  candidates = causes.sorted_by(it => it.id[..]).map(it => Candidate {
    id: it.id,
    repairs: if it.id == id { repairs } else { it.repairs },
    minutes: it.details.minutes,
  })

  (ranking.ranked(candidates).find_where(it => it.id == id) else panic("it's one of them")) + 1
}
