// What a foreman has retired, folded away under the list that it came from.
import ../../src/retiring { Retired }

pub view RetiredList(label: Str, entries: List<Retired>, is_foreman: Bool, on.restore: Text) {
  if not entries.is_empty() {
    <details class="retired">
      <summary>"{label} ({entries.size})"</summary>
      <ul class="list">
        for entry in entries {
          <li>
            <div>{entry.title}</div>
            if is_foreman {
              <button
                class="small"
                aria-label="Bring back {entry.title}"
                on.click={await on.restore(entry.id)}
              >
                "Bring back"
              </button>
            }
          </li>
        }
      </ul>
    </details>
  }
}
