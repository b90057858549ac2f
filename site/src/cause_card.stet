// One cause in a symptom's list.
import icons { Icon }
import widgets/dialog
import widgets/menus
import ../../share/ranking
import ../../src/causes { Duplicate, RankedCause }
import ../../src/merges
import ../../src/retiring
import ./cause_dialogs { Purpose }
import ./parts { repairs_text }

pub type Stage = next | waiting | ruled_out

pub fn stage_of(cause: RankedCause, left: [RankedCause]) -> Stage {
  match left.find_where(it => it.id == cause.id) {
    none => :ruled_out
    some(0) => :next
    else => :waiting
  }
}

pub view CauseCard(
  cause: RankedCause,
  stage: Stage,
  order: List<RankedCause>,
  is_foreman: Bool,
  on.tick: Bool,
  on.open: Purpose,
  is_locked: Bool = false,
  children: view() = view() {},
) {
  live title = cause.details.title
  live place = (order.find_where(it => it.id == cause.id) else order.size) + 1

  action retire() {
    skip if running

    detail = "It will leave this list. Its repairs stay in the log, and you can bring it back."
    if await dialog.confirm("Retire “{@title}”?", detail, accept: "Retire it") {
      await Server.retiring.set_cause(cause.id, true)
    }
  }

  <li class="card cause" class.next={stage is :next} class.ruled-out={stage is :ruled_out}>
    <span class="place">"{@place}"</span>
    <div class="body">
      if stage is :next { <p class="cue">"Check this next"</p> }
      <h2>{@title}</h2>
      <Figures cause={cause} order={order}/>
      children()
      if not cause.details.instructions.is_blank() {
        <p class="written">{cause.details.instructions}</p>
      }
      for duplicate in cause.duplicates {
        <DuplicateNote duplicate={duplicate} is_foreman={is_foreman}/>
      }
    </div>
    <menus.Menu class="ghost icon more" aria-label="More for {@title}">
      view label() { <Icon name={icons.ellipsis}/> }
      <menus.MenuItem on.click={on.open(:rewrite)}>"Edit"</menus.MenuItem>
      if is_foreman and order.size > 1 {
        <menus.MenuItem on.click={on.open(:merge)}>"Merge into another cause"</menus.MenuItem>
      }
      if is_foreman {
        <menus.MenuItem on.click={retire()}>"Retire"</menus.MenuItem>
      }
    </menus.Menu>
    <div class="actions">
      <label class="tick">
        <input
          type="checkbox"
          aria-label="Ruled out: {@title}"
          checked={stage is :ruled_out}
          disabled={is_locked}
          on.change={on.tick(checked)}
        />
        "Ruled out"
      </label>
      <button aria-label="This was it: {@title}" on.click={on.open(:record)}>
        <Icon name={icons.wrench}/>
        "This was it"
      </button>
    </div>
  </li>
}

view DuplicateNote(duplicate: Duplicate, is_foreman: Bool) {
  live details = duplicate.details

  <details class="duplicate">
    <summary>"Also listed as “{@details.title}”"</summary>
    <p class="written">"{@details.minutes} min. {@details.instructions}"</p>
    if is_foreman {
      <button
        class="small"
        aria-label="Separate {@details.title}"
        on.click={await Server.merges.separate(duplicate.id)}
      >
        "Separate it again"
      </button>
    }
  </details>
}

// The bar compares this cause's score with that of the first in the list.
view Figures(cause: RankedCause, order: List<RankedCause>) {
  live score = score_of(cause)
  live percent = 100.0 * @score / score_of(order.first() else cause)
  live all_repairs = order.sum(it => it.repairs)

  <p class="facts">
    <span class="minutes"><Icon name={icons.timer}/>"{cause.details.minutes} min"</span>
    <span class="repairs">
      <Icon name={icons.wrench}/>
      if cause.repairs == 0 {
        "No repairs yet"
      } else {
        "{cause.repairs} of {repairs_text(@all_repairs)}"
      }
    </span>
    <span class="score" data-tip="({cause.repairs} + 1) ÷ {cause.details.minutes}">
      <span class="bar"><span style.width="{@percent.round()}%"></span></span>
      "Score {@score.to_fixed(if @score < 0.01 { 4 } else { 2 })}"
    </span>
  </p>
}

fn score_of(cause: RankedCause) -> F64 { ranking.score(cause.repairs, cause.details.minutes) }
