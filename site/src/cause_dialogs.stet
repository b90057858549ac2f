// The dialogs that a cause's card opens. They're drawn outside the list, so that a colleague's
// repair or merge can't move or close one that's in use.
import ../../src/causes { RankedCause }
import ../../src/open_jobs { JobFile }
import ./cause_form { EditCauseDialog }
import ./merge_form { MergeDialog }
import ./record_form { FinishDialog, RecordDialog }

pub type Purpose = record | rewrite | merge

// `job` is the one whose page this is, if it isn't the symptom's own.
pub view CauseDialog(
  purpose: Purpose,
  opened_on: RankedCause,
  order: List<RankedCause>,
  on.close,
  job: read JobFile? = none,
) {
  live cause = order.first_where(it => it.id == opened_on.id) else opened_on

  match purpose {
    :record => if job is some(file) {
      <FinishDialog file={file} cause={@cause} on.close={on.close()}/>
    } else {
      <RecordDialog cause={@cause} on.close={on.close()}/>
    }
    :rewrite => <EditCauseDialog cause={@cause} on.close={on.close()}/>
    :merge => <MergeDialog duplicate={@cause} order={order} on.close={on.close()}/>
  }
}
