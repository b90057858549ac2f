// What's waiting for a foreman. Nothing here changes a count until the foreman decides.
import server/backend { Staff }
import ./comebacks { Comeback }
import ./lookalikes { Lookalike }
import ./repairs { RepairSummary, summary }
import ./state { State }

pub data Desk {
  disputes: List<RepairSummary>,
  comebacks: List<Comeback>,
  lookalikes: List<Lookalike>,
}

export query waiting(_: Staff, db: State) -> Desk {
  Desk {
    disputes: disputes(db),
    comebacks: comebacks.find_all(db),
    lookalikes: lookalikes.find_all(db),
  }
}

// Gives the oldest first. The index also has jobs whose causes have since been merged.
fn disputes(db: State) -> List<RepairSummary> {
  var found = List<RepairSummary>()
  for row in db.repairs.all_by(it => it.contested) {
    line = summary(db, row.key(), row.value())
    if line.is_disputed { found.push(line) }
  }

  found
}
