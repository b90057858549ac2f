// A repair is one job, with all that has been said about it.
import ../share/jobs { JobNumber, Truck }
import ./state { Note }

// `cause_id` is the cause that the mechanic named.
pub data Report {
  id: Text,
  mechanic_id: Text,
  cause_id: Text,
  truck: Truck,
  note: Note,
  at: Moment,
}

// `number` is spelled as it was first reported, and `cause_id` is the cause that it counts for.
pub data Repair { number: JobNumber, symptom_id: Text, cause_id: Text, reports: List<Report> }
  where reports.size > 0

pub fn Repair.recorded_at(self) -> Moment { @reports[0].at }

// Returns the first truck that a report gave, or "".
pub fn Repair.truck(self) -> Text {
  @reports.first_where(report => not report.truck.is_blank())?.truck else ""
}

// The first report stands.
pub fn Repair.named_cause(self) -> Text { @reports[0].cause_id }

// A mechanic who says the same thing again adds nothing.
pub fn Repair.add_report(edit self, report: Report) {
  if not @reports.any(earlier => Report { ..earlier, id: report.id, at: report.at } == report) {
    @reports.push(report)
  }
}
