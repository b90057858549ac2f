// Trucks that came back with the same symptom, so that an earlier repair may not have held.
import ../share/jobs { JobKey, truck_key }
import ./access
import ./repair { Repair }
import ./repairs { RepairSummary, summary }
import ./rulings { Standing }
import ./state { State }
import ./timeline { Event, beginning }

// `standing` is the earlier repair's, which is the one that the foreman decides on.
pub data Comeback {
  earlier: RepairSummary,
  earlier_began_at: Moment,
  later: RepairSummary,
  later_began_at: Moment,
  standing: Standing,
}

// A recorded job.
data Visit { key: JobKey, began: Event }

// The visits of one truck for one symptom make a series. `truck` is its `truck_key`.
data Series { symptom_id: Text, truck: Text }

fn series_of(repair: Repair) -> Series {
  Series { symptom_id: repair.symptom_id, truck: truck_key(repair.truck()) }
}

const comeback_window = 24h * 30

// This keeps the work from growing with the log.
const repairs_to_search = 1_000

pub fn find_all(db: State) -> List<Comeback> {
  claim if succeeds {
    every it in result { goes_forward(db, it) }
  }

  latest = db.repairs.all_by(it => it.time).reversed().limit(repairs_to_search).to_list()
  visits = visits_around(db, latest)
  var found = List<Comeback>()
  for (key, repair) in latest {
    invariant every it in found { goes_forward(db, it) }

    // A dispute is decided first, since it may change which repair is being asked about.
    if repair.is_struck() or repairs.is_disputed(db, repair) { continue }
    (series, earlier) = (series_of(repair), Visit { key, began: beginning(db, key) })
    later = next_visit(db, series.truck, earlier, visits.get(series) else never) else continue
    if not is_in_doubt(repair, later) { continue }
    found.push(Comeback {
      earlier: summary(db, key, repair),
      earlier_began_at: earlier.began.at,
      later: summary(db, later.key, access.repair(db, later.key)),
      later_began_at: later.began.at,
      standing: rulings.standing(key, repair),
    })
  }

  found
}

// A truck never comes back as a job that began before the one that's asked about.
spec fn goes_forward(db: State, comeback: Comeback) -> Bool {
  beginning(db, comeback.earlier.job).order < beginning(db, comeback.later.job).order
}

// The truck came back soon after this repair, and no foreman has said that it held all the same.
fn is_in_doubt(repair: Repair, later: Visit) -> Bool {
  later.began.at - repair.recorded_at() <= comeback_window
    and not repair.rulings.any(it => it.verdict == :held(later.key))
}

// Gives the visits of these repairs' series, in the order that they began. A job is recorded no
// sooner than it begins, so those that were recorded before any of these began can be left out.
fn visits_around(db: State, latest: [(JobKey, Repair)]) -> Map<Series, List<Visit>> {
  claim every _, visits in result { are_in_order(db, visits) }

  var earliest = Map<Series, Moment>()
  for (key, repair) in latest {
    at = beginning(db, key).at
    edit since = earliest.get_or_insert(series_of(repair), at)
    since = min(since, at)
  }

  var found = Map<Series, List<Visit>>()
  for series, since in earliest { found[series] = visits_since(db, series, since) }
  found
}

fn visits_since(db: State, series: Series, since: Moment) -> List<Visit> {
  claim are_in_order(db, result)

  Series { symptom_id, truck } = series
  recorded = db.repairs.all_by(it => it.visit).under((symptom_id, truck))
  keys = recorded.from((symptom_id, truck, since)).keys()
  keys.map(key => Visit { key, began: beginning(db, key) }).sorted_by(it => it.began.order[..])
}

spec fn are_in_order(db: State, visits: [Visit]) -> Bool {
  (every it in visits { it.began.order == beginning(db, it.key).order })
    and every i in 0..visits.size {
      every j in i..visits.size { visits[i].began.order <= visits[j].began.order }
    }
}

// Returns the first of `visits` that began after `earlier`, and is on another job card.
fn next_visit(db: State, truck: Str, earlier: Visit, visits: [Visit]) -> Visit? {
  claim if are_in_order(db, visits) and result is some(later) {
    earlier.began.order < beginning(db, later.key).order
  }

  card = card_of(db, earlier.key, truck)
  since = visits[visits.partition_point(it => not earlier.began.is_before(it.began))..]
  since.first_where(it => card_of(db, it.key, truck) != card)
}

// Returns the key of the job on whose card this one was found. A key has '-' between its parts, so
// 4471/2 has the key "4471-2". That's a second fault of job 4471, but only if the truck has such a
// repair, since 2027/2 may be the year's second job.
fn card_of(db: State, key: Str, truck: Str) -> JobKey {
  for end, byte in key.bytes {
    if byte == '-'
        and db.repairs.get(key[..end]) is some(first)
        and truck_key(first.truck()) == truck {
      return key[..end]
    }
  }

  key
}
