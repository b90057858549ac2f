// A symptom's causes with one job's ticks, which everyone shares.
import icons { Icon }
import locale
import ../../src/causes { RankedCause }
import ../../src/job_work { ShownTick }
import ../../src/open_jobs { JobFile }
import ../../src/repairs { RepairSummary }
import ./cause_card { CauseCard, stage_of }
import ./cause_dialogs { CauseDialog, Purpose }
import ./cause_list { CauseList, ProgressBar }
import ./job_parts { TickList }

pub view JobChecklist(file: JobFile, is_foreman: Bool) {
  var opened: (Purpose, RankedCause)? = none
  live is_open = file.summary.fate is :open(_)
  live unlisted = file.work.ticks.filter(tick => not file.order.any(it => it.id == tick.rules_out))

  // A tick shows at once, and goes back if it can't be saved.
  live left = file.order.filter(cause => {
    ticks = ticks_on(file, cause)
    pending = Server.job_work.set_ruled_out.pending.last_where(
      it => it.args.job_id == file.id and it.args.cause_id == cause.id
    )
    wanted = pending?.args.is_ruled_out else return ticks.is_empty()
    not wanted and ticks.all(it => it.may_remove)
  })

  <CauseList order={file.order} left={@left} is_open={@is_open}>
    view progress() { <ProgressBar total={file.order.size} left={@left}/> }

    view card(cause) {
      (ticks, stage) = (ticks_on(file, cause), stage_of(cause, @left))
      <CauseCard
        cause={cause}
        stage={if stage is :next and not @is_open { :waiting } else { stage }}
        order={file.order}
        is_foreman={is_foreman}
        is_locked={not (@is_open and (ticks.is_empty() or ticks.any(it => it.may_remove)))}
        on.tick={Server.job_work.set_ruled_out(file.id, cause.id, value)}
        on.open={@opened = (value, cause)}
      >
        if file.marks.first_where(it => it.cause_id == cause.id) is some(mark) {
          <Mark repair={mark.repair}/>
        }
        <Makers ticks={ticks}/>
      </CauseCard>
    }
  </CauseList>
  if not @unlisted.is_empty() {
    <div class="card">
      <p class="muted">"Also ruled out, but retired from the list:"</p>
      <TickList ticks={@unlisted}/>
    </div>
  }
  if @opened is some((purpose, cause)) {
    <CauseDialog
      purpose={purpose}
      opened_on={cause}
      order={file.order}
      job={file}
      on.close={@opened = none}
    />
  }
}

fn ticks_on(file: JobFile, cause: RankedCause) -> List<ShownTick> {
  file.work.ticks.filter(it => it.rules_out == cause.id)
}

view Mark(repair: RepairSummary) {
  <p class="mark warning">
    <Icon name={icons.history}/>
    <span>
      "This truck's answer on {locale.moment_date(repair.recorded_at)}: "
      <a href="/repairs/{repair.job}">"job {repair.number}"</a>
      if repair.status is :struck { " (struck)" }
    </span>
  </p>
}

// There's a line even with no tick, so that making one doesn't move the cards below.
view Makers(ticks: List<ShownTick>) {
  if ticks.is_empty() { <p class="facts">"Not ruled out"</p> }
  for tick in ticks {
    <p class="facts maker">
      "{tick.mechanic} · {locale.date_time(tick.at)}"
      if tick.cause_id != tick.rules_out { " · as “{tick.cause}”" }
    </p>
  }
}
