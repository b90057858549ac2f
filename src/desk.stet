// What's waiting for a foreman. Nothing here changes a count until the foreman decides.
import server/backend { Staff }
import ../share/jobs { truck_key }
import ./access
import ./job_summary { began_at, first_id }
import ./lookalikes { Lookalike }
import ./repair { Repair }
import ./repairs { RepairSummary, summary }
import ./rulings { Standing }
import ./state { State }

// A truck that came back with the same symptom, so that the `earlier` repair may not have held.
pub data Comeback {
  earlier: RepairSummary,
  earlier_began_at: Moment,
  later: RepairSummary,
  later_began_at: Moment,
  standing: Standing,
}

pub data Desk {
  disputes: List<RepairSummary>,
  comebacks: List<Comeback>,
  lookalikes: List<Lookalike>,
}

export query waiting(_: Staff, db: State) -> Desk {
  Desk { disputes: disputes(db), comebacks: comebacks(db), lookalikes: lookalikes.find_all(db) }
}

// Gives the oldest first. The index also has jobs whose causes have since been merged.
fn disputes(db: State) -> List<RepairSummary> {
  var found = List<RepairSummary>()
  for row in db.repairs.all_by(it => it.contested) {
    line = summary(db, row.key(), row.value())
    if line.is_disputed { found.push(line) }
  }

  found
}

const comeback_window = 24h * 30

// This keeps the work from growing with the log.
const repairs_to_search = 1_000

fn comebacks(db: State) -> List<Comeback> {
  // A truck never comes back as a job that began before the one that's asked about.
  claim if succeeds {
    every it in result { first_id(db, it.earlier.job) < first_id(db, it.later.job) }
  }

  latest = db.repairs.all_by(it => it.time).reversed().limit(repairs_to_search).to_list()
  visits = visits_around(db, latest)
  var found = List<Comeback>()
  for (job, repair) in latest {
    invariant every it in found { first_id(db, it.earlier.job) < first_id(db, it.later.job) }

    // A dispute is decided first, since it may change which repair is being asked about.
    if repair.is_struck() or repairs.is_disputed(db, repair) { continue }
    in_order = visits.get(series_of(repair)) else never
    later_job = came_back_as(db, job, repair, in_order) else continue
    prove first_id(db, job) < first_id(db, later_job)
    later = access.repair(db, later_job)
    found.push(Comeback {
      earlier: summary(db, job, repair),
      earlier_began_at: began_at(db, job, repair),
      later: summary(db, later_job, later),
      later_began_at: began_at(db, later_job, later),
      standing: rulings.standing(job, repair),
    })
  }

  found
}

// One truck's visits for one symptom, by the symptom's id and the truck's key.
type Series = (Text, Text)

fn series_of(repair: Repair) -> Series { (repair.symptom_id, truck_key(repair.truck())) }

// Gives the recorded jobs of these repairs' series, in the order that they began. A job is recorded
// no sooner than it begins, so those that were recorded before any of these began can be left out.
fn visits_around(db: State, latest: [(Text, Repair)]) -> Map<Series, List<Text>> {
  claim every _, jobs in result { are_in_order(db, jobs) }

  var earliest = Map<Series, Moment>()
  for (job, repair) in latest {
    at = began_at(db, job, repair)
    edit since = earliest.get_or_insert(series_of(repair), at)
    since = min(since, at)
  }

  var visits = Map<Series, List<Text>>()
  for series, since in earliest {
    jobs = db.repairs.all_by(it => it.visit).under(series).from((series.0, series.1, since)).keys()
    visits[series] = jobs.sorted_by(job => first_id(db, job))
  }

  visits
}

spec fn are_in_order(db: State, jobs: [Text]) -> Bool {
  every i in 0..jobs.size {
    every j in i..jobs.size { first_id(db, jobs[i]) <= first_id(db, jobs[j]) }
  }
}

// Returns the next of the truck's `visits`, unless a foreman has answered for that one.
fn came_back_as(db: State, job: Str, repair: Repair, visits: [Text]) -> Text? {
  claim if succeeds and are_in_order(db, visits) and result is some(later) {
    first_id(db, job) < first_id(db, later)
  }

  (id, truck) = (first_id(db, job), truck_key(repair.truck()))
  card = card_of(db, job, truck)
  since = visits[visits.partition_point(it => first_id(db, it) <= id)..]
  later_job = try since.first_where(it => card_of(db, it, truck) != card)
  came_back_at = began_at(db, later_job, access.repair(db, later_job))
  if came_back_at - repair.recorded_at() > comeback_window { return none }
  if repair.rulings.any(it => it.verdict == :held(later_job)) { none } else { later_job }
}

// 4471/2 is a second fault that was found during job 4471, if the truck has such a job. Its form
// alone doesn't say, since 2027/2 may be the year's second job.
fn card_of(db: State, job: Str, truck: Str) -> Text {
  for end, byte in job.bytes {
    if byte == '-'
        and db.repairs.get(job[..end]) is some(first)
        and truck_key(first.truck()) == truck {
      return job[..end]
    }
  }

  job
}
