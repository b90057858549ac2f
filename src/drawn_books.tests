// Helpers that write a book's rows directly, for tests that need more jobs, or more exact times,
// than a scene could give.
import random
import ../share/jobs { JobNumber, NamedTruck, job_key }
import ./job { Closing, Job, JobLabel }
import ./repair { Repair, Report }
import ./state { Cause, CauseDetails, State, Symptom, SymptomDetails, Title }

// Each symptom has one cause, which has the symptom's id.
pub fn book_with_symptoms(ids: [Text]) -> State {
  var db = State {}
  for id in ids {
    title = Title.of(id) else never
    db.symptoms.insert(id, Symptom { details: SymptomDetails { title, system: :engine } })
    db.causes.insert(id, Cause {
      symptom_id: id,
      details: CauseDetails { title, minutes: 5 },
      editor_id: "ann",
      edited_at: Moment.epoch(),
    })
  }

  db
}

// Later turns have higher ids, as on a server.
fn id_at(turn: Int) -> Text { turn.zero_pad(6) }

// `recorded_at` is none while the job is open or closed.
pub data DrawnJob {
  number: JobNumber,
  symptom_id: Text = "smoke",
  truck: NamedTruck = "12",
  began_at: Moment,
  recorded_at: Moment? = none,
}

pub fn save_repair(edit db: State, visit: DrawnJob, turn: Int, at: Moment) {
  DrawnJob { number, symptom_id, truck, .. } = visit
  report = Report { id: id_at(turn), mechanic_id: "ann", cause_id: symptom_id, truck, note: "", at }
  db.repairs.insert(job_key(number), Repair {
    number,
    symptom_id,
    cause_id: symptom_id,
    reports: [report],
  })

  if db.opened_job(job_key(number)) is some((id, job)) {
    db.jobs.put(id, Job { ..job, stage: :recorded })
  }
}

pub fn save_opening(edit db: State, visit: DrawnJob, turn: Int, is_closed: Bool = false) {
  closing = Closing { closer_id: "ann", reason: "Gone", at: visit.began_at }
  db.jobs.insert(id_at(turn), Job {
    label: JobLabel { number: visit.number, truck: visit.truck },
    symptom_id: visit.symptom_id,
    opener_id: "ann",
    opened_at: visit.began_at,
    stage: if is_closed { :closed(closing) } else { :open },
  })
}

// One truck has a job for the same symptom every hour.
pub fn book_with_jobs(numbers: [Text]) -> State {
  var db = book_with_symptoms(["smoke"])
  for hour, written in numbers {
    (number, at) = (JobNumber.of(written) else never, Moment.epoch() + 1h * hour)
    save_repair(edit db, DrawnJob { number, began_at: at }, hour, at)
  }

  db
}

// Two trucks' jobs are opened, closed and recorded in any order, with one of `gaps` before each
// step. Returns the book, and its jobs in the order that they began.
pub fn drawn_book(seed: u64, gaps: [Duration]) -> (State, List<DrawnJob>) {
  symptoms: List<Text> = ["smoke", "smoke", "leak"]
  trucks: List<NamedTruck> = ["12", "12", "14"]
  var dice = random.new(seed), db = book_with_symptoms(symptoms[1..])
  var visits = List<DrawnJob>(), now = Moment.epoch()
  for turn in 0..24 {
    now += gaps[dice.below(gaps.size)]
    number = JobNumber.of("{dice.below(14) + 1}") else never
    if visits.find_where(it => it.number == number) is none {
      (symptom_id, truck) = (symptoms[dice.below(3)], trucks[dice.below(3)])
      visit = DrawnJob { number, symptom_id, truck, began_at: now }
      visits.push(visit)
      if dice.below(3) > 0 {
        save_opening(edit db, visit, turn, is_closed: dice.below(3) == 0)
        continue
      }
    }

    edit visit = visits[visits.find_where(it => it.number == number) else never]
    if visit.recorded_at is not none { continue }
    visit.recorded_at = now
    save_repair(edit db, visit, turn, now)
  }

  (db, visits)
}

pub fn book_with_visits(count: Int) -> State {
  book_with_jobs(List.filled_by(count, i => "{i + 1}"))
}
