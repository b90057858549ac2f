// Small pieces that several screens draw.
import icons { Icon }
import ../../share/systems { System }
import ../../src/repairs { Status }

pub view SystemBadge(system: System) {
  <span class="badge hue-{Int(system) + 1}">{system.label}</span>
}

pub view StatusBadge(status: Status) {
  match status {
    :counted => <span class="badge success">"Counted"</span>
    :disputed => <span class="badge warning">"Disputed"</span>
    :struck => <span class="badge danger">"Struck"</span>
  }
}

pub view BackLink(children: view(), ...a) {
  <p><a class="back" ...><Icon name={icons.arrow_left}/>children()</a></p>
}

pub fn repairs_text(count: Int) -> Text { count.with_noun("repair", "repairs") }
