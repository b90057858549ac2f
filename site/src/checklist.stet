// A symptom's causes as a list to tick off, and how far the mechanic has got.
import icons { Icon }
import widgets/dialog
import widgets/relative_time { RelativeTime }
import ../../src/causes { RankedCause }
import ../../src/checklists { Ticks }
import ./cause_card { CauseCard, stage_of }
import ./cause_dialogs { CauseDialog, Purpose }

// Ticks that are older than this were probably made on another truck.
const longest_shift = 12h

pub view Checklist(symptom_id: Str, order: List<RankedCause>, ticks: Ticks, is_foreman: Bool) {
  var opened: (Purpose, RankedCause)? = none

  // A tick shows at once, and goes back if it can't be saved.
  live left = order.filter(cause => {
    pending = Server.checklists.set_ruled_out.pending_for(cause.id)
    not (pending?.is_ruled_out else ticks.ruled_out.has(cause.id))
  })

  if order.is_empty() {
    <p class="empty">"Nobody has listed a cause yet. What would you check?"</p>
  } else {
    <Summary symptom_id={symptom_id} total={order.size} left={@left} ticked_at={ticks.ticked_at}/>
  }
  <ol class="causes" aria-label="Causes, in the order to check them">
    for cause in order {
      <CauseCard
        cause={cause}
        stage={stage_of(cause, @left)}
        order={order}
        is_foreman={is_foreman}
        on.tick={Server.checklists.set_ruled_out(cause.id, value)}
        on.open={@opened = (value, cause)}
      />
    }
  </ol>
  if @left.is_empty() and not order.is_empty() { <NothingLeft/> }
  if @opened is some((purpose, cause)) {
    <CauseDialog purpose={purpose} opened_on={cause} order={order} on.close={@opened = none}/>
  }
}

pub view NothingLeft() {
  <p class="alert" role="status">
    "You've ruled out everything in the book. When you find the cause, add it for the next person."
  </p>
}

// Its children go beside the figures.
pub view ProgressBar(total: Int, left: List<RankedCause>, children: view() = view() {}) {
  live minutes = left.sum(it => it.details.minutes)

  <div class="summary">
    <p class="progress">
      <strong>"{total - left.size} of {total} ruled out"</strong>
      <span class="muted dot">" · "</span>
      <span class="muted time-left">"{@minutes} min of checks left"</span>
    </p>
    children()
    <progress aria-label="Ruled out" max={total} value={total - left.size}></progress>
  </div>
}

view Summary(symptom_id: Str, total: Int, left: List<RankedCause>, ticked_at: Moment?) {
  var now = Clock.now()

  // A workshop's tablet may stay on this screen overnight.
  task follow_the_clock {
    loop {
      await sleep(1m)
      @now = Clock.now()
    }
  }

  <ProgressBar total={total} left={left}>
    <button
      class="ghost small"
      disabled={ticked_at is none}
      on.click={
        if await dialog.confirm("Clear your ticks on this list?", accept: "Clear ticks") {
          await Server.checklists.clear(symptom_id)
        }
      }
    >
      <Icon name={icons.rotate_ccw}/>
      "Start afresh"
    </button>
  </ProgressBar>
  if ticked_at is some(at) and @now - at > longest_shift {
    <p class="alert warning">
      <span>
        "You made these ticks "
        <RelativeTime at={at} is_past={true}/>
        ". If this is another truck, start afresh."
      </span>
    </p>
  }
}
