// A symptom's causes with a mechanic's private ticks.
import icons { Icon }
import widgets/dialog
import widgets/relative_time { RelativeTime }
import ../../src/causes { RankedCause }
import ../../src/checklists { Ticks }
import ./cause_card { CauseCard, stage_of }
import ./cause_dialogs { CauseDialog, Purpose }
import ./cause_list { CauseList, ProgressBar }

// Ticks that are older than this were probably made on another truck.
const longest_shift = 12h

pub view Checklist(symptom_id: Str, order: List<RankedCause>, ticks: Ticks, is_foreman: Bool) {
  var opened: (Purpose, RankedCause)? = none

  // A tick shows at once, and goes back if it can't be saved.
  live left = order.filter(cause => {
    pending = Server.checklists.set_ruled_out.pending_for(cause.id)
    not (pending?.is_ruled_out else ticks.ruled_out.has(cause.id))
  })

  <CauseList order={order} left={@left}>
    view progress() {
      <Summary symptom_id={symptom_id} total={order.size} left={@left} ticked_at={ticks.ticked_at}/>
    }

    view card(cause) {
      <CauseCard
        cause={cause}
        stage={stage_of(cause, @left)}
        order={order}
        is_foreman={is_foreman}
        on.tick={Server.checklists.set_ruled_out(cause.id, value)}
        on.open={@opened = (value, cause)}
      />
    }
  </CauseList>
  if @opened is some((purpose, cause)) {
    <CauseDialog purpose={purpose} opened_on={cause} order={order} on.close={@opened = none}/>
  }
}

view Summary(symptom_id: Str, total: Int, left: List<RankedCause>, ticked_at: Moment?) {
  var now = Clock.now()

  // A workshop's tablet may stay on this screen overnight.
  task follow_the_clock {
    loop {
      await sleep(1m)
      @now = Clock.now()
    }
  }

  <ProgressBar total={total} left={left}>
    <button
      class="ghost small"
      disabled={ticked_at is none}
      on.click={
        if await dialog.confirm("Clear your ticks on this list?", accept: "Clear ticks") {
          await Server.checklists.clear(symptom_id)
        }
      }
    >
      <Icon name={icons.rotate_ccw}/>
      "Start afresh"
    </button>
  </ProgressBar>
  if ticked_at is some(at) and @now - at > longest_shift {
    <p class="alert warning">
      <span>
        "You made these ticks "
        <RelativeTime at={at} is_past={true}/>
        ". If this is another truck, start afresh."
      </span>
    </p>
  }
}
