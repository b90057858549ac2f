// What's waiting for a foreman. Nothing here changes a count until the foreman decides.
import server/backend { Staff }
import ../share/jobs { truck_key }
import ./access
import ./job_summary { first_id }
import ./lookalikes { Lookalike }
import ./repair { Repair }
import ./repairs { RepairSummary, summary }
import ./rulings { Standing }
import ./state { State }

// A truck that came back with the same symptom, so that the `earlier` repair may not have held.
pub data Comeback { earlier: RepairSummary, later: RepairSummary, standing: Standing }

pub data Desk {
  disputes: List<RepairSummary>,
  comebacks: List<Comeback>,
  lookalikes: List<Lookalike>,
}

export query waiting(_: Staff, db: State) -> Desk {
  Desk { disputes: disputes(db), comebacks: comebacks(db), lookalikes: lookalikes.find_all(db) }
}

// Gives the oldest first. The index also has jobs whose causes have since been merged.
fn disputes(db: State) -> List<RepairSummary> {
  var found = List<RepairSummary>()
  for row in db.repairs.all_by(it => it.contested) {
    line = summary(db, row.key(), row.value())
    if line.is_disputed { found.push(line) }
  }

  found
}

const comeback_window = 24h * 30

// This keeps the work from growing with the log.
const repairs_to_search = 1_000

fn comebacks(db: State) -> List<Comeback> {
  // A truck never comes back as a job that began before the one that's asked about.
  claim if succeeds {
    every it in result { first_id(db, it.earlier.job) < first_id(db, it.later.job) }
  }

  var found = List<Comeback>()
  for row in db.repairs.all_by(it => it.time).reversed().limit(repairs_to_search) {
    (job, repair) = (row.key(), row.value())

    // A dispute is decided first, since it may change which repair is being asked about.
    if repair.is_struck() or repairs.is_disputed(db, repair) { continue }
    later_job = came_back_as(db, job, repair) else continue
    found.push(Comeback {
      earlier: summary(db, job, repair),
      later: summary(db, later_job, access.repair(db, later_job)),
      standing: rulings.standing(job, repair),
    })
  }

  found
}

// Returns the truck's next job for this symptom, unless a foreman has answered for that one.
fn came_back_as(db: State, job: Str, repair: Repair) -> Text? {
  truck = truck_key(repair.truck())
  card = card_of(db, job, truck)
  visits = db.repairs.all_by(it => it.visit).under((repair.symptom_id, truck))
  for row in visits.after((repair.symptom_id, truck, repair.recorded_at())) {
    (later_job, at) = (row.key(), row.value().recorded_at())
    if card_of(db, later_job, truck) == card { continue }
    if at - repair.recorded_at() > comeback_window { return none }
    return if repair.rulings.any(it => it.verdict == :held(later_job)) { none } else { later_job }
  }

  none
}

// 4471/2 is a second fault that was found during job 4471, if the truck has such a job. Its form
// alone doesn't say, since 2027/2 may be the year's second job.
fn card_of(db: State, job: Str, truck: Str) -> Text {
  for end, byte in job.bytes {
    if byte == '-'
        and db.repairs.get(job[..end]) is some(first)
        and truck_key(first.truck()) == truck {
      return job[..end]
    }
  }

  job
}
