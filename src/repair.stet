// A repair is one job, with all that has been said about it.
import ../share/jobs { JobNumber, Truck }
import ./state { Note }

// `cause_id` is the cause that the mechanic named.
pub data Report {
  id: Text,
  mechanic_id: Text,
  cause_id: Text,
  truck: Truck,
  note: Note,
  at: Moment,
}

pub fn Report.gives_truck(self) -> Bool { not @truck.is_blank() }

pub type ReportCount = Int where it >= 1

// `upheld` chooses the cause. `held` only says that the repair was good, though its truck came
// back.
pub type Verdict = upheld | struck(reason: Text) | held(later_job: Text)

// A foreman's decision, which settles the first `reports_seen` reports.
pub data Ruling {
  foreman_id: Text,
  verdict: Verdict,
  cause_id: Text,
  reports_seen: ReportCount,
  at: Moment,
}

// `number` is spelled as its opened job has it, or else as it was first reported. `cause_id` is the
// cause that it counts for, and both lists have the oldest first.
pub data Repair {
  number: JobNumber,
  symptom_id: Text,
  cause_id: Text,
  reports: List<Report>,
  rulings: List<Ruling> = [],
} where reports.size > 0

pub fn Repair.recorded_at(self) -> Moment { @reports[0].at }

// Returns "" if no report gave one. This goes by the causes as they were named, so no merge or
// separation changes it.
pub fn Repair.truck(self) -> Text {
  // One truck is never given the answer that was found on another, if the answer came with a truck.
  spec is_vouched_for = any it in @reports { it.cause_id == @named_cause() and it.gives_truck() }
  claim if is_vouched_for {
    any it in @reports {
      it.cause_id == @named_cause() and it.gives_truck() and it.truck == result
    }
  }

  // Of the reports that it could come from, it's the earliest's.
  spec sources = @reports.filter(it => {
    it.gives_truck() and (it.cause_id == @named_cause() or not is_vouched_for)
  })

  claim result == (sources.first()?.truck else "")

  cause_id = @named_cause()
  if @reports.first_where(it => it.cause_id == cause_id and it.gives_truck()) is some(report) {
    return report.truck
  }

  @reports.first_where(it => it.gives_truck())?.truck else ""
}

// The first report stands until a foreman has ruled.
pub fn Repair.named_cause(self) -> Text {
  claim result
    == if @rulings.size == 0 { @reports[0].cause_id } else { @rulings[@rulings.size - 1].cause_id }

  if @rulings.last() is some(ruling) { ruling.cause_id } else { @reports[0].cause_id }
}

pub fn Repair.is_struck(self) -> Bool {
  // The counts and the claims about them both call this, so they'd agree on a mistake here.
  claim result == (@rulings.size > 0 and @rulings[@rulings.size - 1].verdict is :struck(_))

  @rulings.last()?.verdict is some(:struck(_))
}

// The reports that a foreman has ruled on are the first in the list, and this is how many.
pub fn Repair.settled_count(self) -> Int {
  claim 0 <= result <= @reports.size
  claim every position in 0..@reports.size {
    (position < result)
      == (@rulings.size > 0 and position < @rulings[@rulings.size - 1].reports_seen)
  }

  min(@rulings.last()?.reports_seen else 0, @reports.size)
}

pub fn Repair.open_reports(self) -> [Report] { @reports[@settled_count()..] }

// The reports that have come since a foreman last struck the job or chose its cause.
pub fn Repair.undecided_reports(self) -> [Report] {
  decided = @rulings.last_where(ruling => ruling.verdict is not :held(_))?.reports_seen else 0
  @reports[min(decided, @reports.size)..]
}

pub fn Repair.is_contested(self) -> Bool {
  @undecided_reports().any(report => report.cause_id != @named_cause())
}

// A mechanic who says the same thing again adds nothing.
pub fn Repair.add_report(edit self, report: Report) {
  if not @open_reports()
      .any(earlier => Report { ..earlier, id: report.id, at: report.at } == report) {
    @reports.push(report)
  }
}
