// A job that someone opened, so that the whole workshop can work on it. Its repair is saved apart,
// as that of a job which nobody opened is.
import server/store
import ../share/jobs { JobKey, JobNumber, NamedTruck, job_key }

// What a job is known by.
pub data JobLabel { number: JobNumber, truck: NamedTruck }

pub data Closing { closer_id: Text, reason: Text, at: Moment }

// It's `recorded` just while there's a repair under its number.
pub type JobStage = open | closed(Closing) | recorded

pub data Job {
  label: JobLabel,
  symptom_id: Text,
  opener_id: Text,
  opened_at: Moment,
  stage: JobStage = :open,
}

// Books are saved with this field's earlier name.
pub Job is store.Row { label as "details" }

pub fn Job.key(self) -> JobKey { job_key(@label.number) }

// What a job's form edits, as with a symptom's or a cause's details. It's never saved whole.
pub data JobDetails { number: JobNumber, truck: NamedTruck, symptom_id: Text }

pub fn Job.details(self) -> JobDetails {
  JobDetails { number: @label.number, truck: @label.truck, symptom_id: @symptom_id }
}

pub fn Job.with_details(self, details: JobDetails) -> Job {
  JobDetails { number, truck, symptom_id } = details
  Job { ..self, label: JobLabel { number, truck }, symptom_id }
}

pub data JobTick { mechanic_id: Text, at: Moment }

pub type NoteText = Text
  where not it.is_blank() and it.char_count() <= 4_000, "Write a note of up to 4,000 characters."

pub data JobNote { mechanic_id: Text, text: NoteText, at: Moment }
