// How many confirmed repairs a cause has, and the words in which claims speak of that.
import ./repair { Repair }
import ./state { State }

// A cause's confirmed repairs, for claims. They're those that count for it and aren't struck.
pub spec fn counted(db: State, cause_id: Str) -> Int {
  db.repairs.sum(repair => credit(repair, cause_id))
}

// The same, leaving out one job.
pub spec fn counted_without(db: State, key: Str, cause_id: Str) -> Int {
  counted(db, cause_id)
    - if db.repairs.row(key) is some(repair) { credit(repair, cause_id) } else { 0 }
}

// What one repair adds to a cause's count.
pub spec fn credit(repair: Repair, cause_id: Str) -> Int {
  if repair.cause_id == cause_id and not repair.is_struck() { 1 } else { 0 }
}

// The number that a cause is ranked by. It's counted from the repairs, so it can't drift from them.
pub fn confirmed_repairs(db: State, cause_id: Str) -> Size {
  claim result == min(counted(db, cause_id), 1 << 50)

  count = db.repairs.count_by(it => it.confirmed, cause_id)
  proof size_is_total_credit(
    db.repairs.rows_with(it => it.confirmed, cause_id),
    db.repairs.contents(),
    cause_id,
  )
  count
}

proof fn size_is_total_credit(
  indexed: SpecMap<Text, Repair>,
  all: SpecMap<Text, Repair>,
  cause_id: Str,
) {
  require every key: Text {
    indexed.has(key) == (all.get(key) is some(repair) and credit(repair, cause_id) == 1)
  }

  decreases all.size()
  claim indexed.size() == all.entry_list().sum(entry => credit(entry.value, cause_id))

  if all.entry_list().first() is some(first) {
    size_is_total_credit(indexed.without(first.key), all.without(first.key), cause_id)
  }
}
