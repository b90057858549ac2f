// The frame of a list to tick off, which a symptom's own list and a job's share.
import ../../src/causes { RankedCause }

// `left` has the causes that haven't been ruled out. `progress` goes above the cards.
pub view CauseList(
  order: List<RankedCause>,
  left: List<RankedCause>,
  progress: view(),
  card: view(RankedCause),
  is_open: Bool = true,
) {
  if order.is_empty() {
    <p class="empty">"Nobody has listed a cause yet. What would you check?"</p>
  } else {
    progress()
  }
  <ol class="causes" aria-label="Causes, in the order to check them">
    for cause in order { card(cause) }
  </ol>
  if is_open and left.is_empty() and not order.is_empty() {
    <p class="alert" role="status">
      "You've ruled out everything in the book. When you find the cause, add it for the next person."
    </p>
  }
}

// Its children go beside the figures.
pub view ProgressBar(total: Int, left: List<RankedCause>, children: view() = view() {}) {
  live minutes = left.sum(it => it.details.minutes)

  <div class="summary">
    <p class="progress">
      <strong>"{total - left.size} of {total} ruled out"</strong>
      <span class="muted dot">" · "</span>
      <span class="muted time-left">"{@minutes} min of checks left"</span>
    </p>
    children()
    <progress aria-label="Ruled out" max={total} value={total - left.size}></progress>
  </div>
}
