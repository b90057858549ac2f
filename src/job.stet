// A job that someone opened, so that the whole workshop can work on it. Its repair is saved apart,
// as that of a job which nobody opened is.
import ../share/jobs { JobNumber, NamedTruck, job_key }

pub data JobDetails { number: JobNumber, truck: NamedTruck }
pub data Closing { closer_id: Text, reason: Text, at: Moment }

// It's `recorded` just while there's a repair under its number.
pub type JobStage = open | closed(Closing) | recorded

pub data Job {
  details: JobDetails,
  symptom_id: Text,
  opener_id: Text,
  opened_at: Moment,
  stage: JobStage = :open,
}

pub fn Job.key(self) -> Text { job_key(@details.number) }

pub data JobTick { mechanic_id: Text, at: Moment }

pub type NoteText = Text
  where not it.is_blank() and it.char_count() <= 4_000, "Write a note of up to 4,000 characters."

pub data JobNote { mechanic_id: Text, text: NoteText, at: Moment }
