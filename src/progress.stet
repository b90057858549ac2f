// How far the checks of a symptom have got, whether on a job or on a mechanic's own list.
import ./access
import ./causes
import ./state { State }

// `next` is the title of the first cause that's left, or none once all have been ruled out.
pub data Progress { ruled_out: Int, causes: Int, next: Text? }

// `ticked` has the causes that are ruled out, after any merge. Only those on the list count.
pub fn progress_of(db: State, symptom_id: Str, ticked: [Text]) -> Progress {
  order = causes.in_order(db, symptom_id)
  left = order.filter(it => not ticked.has(it.id))
  Progress {
    ruled_out: order.size - left.size,
    causes: order.size,
    next: if left.first() is some(next) { access.cause(db, next.id).details.title } else { none },
  }
}
