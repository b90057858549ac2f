// Causes that may be duplicates, going by their titles.
import server/backend { Staff }
import ../share/wording { are_alike, key_words }
import ./access
import ./merges { Pair }
import ./state { CauseDetails, State }

// `pair` would merge the newer cause into the older.
pub data Lookalike { symptom_id: Text, symptom: Text, pair: Pair }

data Entry { id: Text, details: CauseDetails, words: Set<Text> }

pub fn find_all(db: State) -> List<Lookalike> {
  var found = List<Lookalike>()
  for row in db.symptoms.all() {
    (symptom_id, symptom) = (row.key(), row.value())
    if symptom.is_retired { continue }
    for pair in alike_pairs(db, listed_entries(db, symptom_id)) {
      found.push(Lookalike { symptom_id, symptom: symptom.details.title, pair })
    }
  }

  found
}

// Gives the oldest first.
fn listed_entries(db: State, symptom_id: Str) -> List<Entry> {
  var entries = List<Entry>()
  for row in db.causes.all_with_key(it => it.symptom, symptom_id) {
    cause = row.value()
    if not cause.is_listed() { continue }
    entries.push(Entry {
      id: row.key(),
      details: cause.details,
      words: key_words(cause.details.title),
    })
  }

  entries
}

// Pairs each cause with one older cause at a time, since all of their pairs could swamp the desk.
fn alike_pairs(db: State, entries: [Entry]) -> List<Pair> {
  var pairs = List<Pair>()
  for index, newer in entries {
    older = entries[..index].first_where(it => {
      are_alike(it.words, newer.words) and not db.are_told_apart(it.id, newer.id)
    }) else continue

    pairs.push(Pair {
      duplicate_id: newer.id,
      duplicate: newer.details,
      kept_id: older.id,
      kept: older.details,
    })
  }

  pairs
}

// Stops the desk from asking about these two again.
export mutation tell_apart(foreman: Staff, edit db: State, first_id: Text, second_id: Text) {
  _ = (access.cause(db, first_id), access.cause(db, second_id))
  db.tell_apart(first_id, second_id, foreman.id)
}
