// Small pieces that several screens draw.
import icons { Icon }
import ../../share/systems { System }

pub view SystemBadge(system: System) {
  <span class="badge hue-{Int(system) + 1}">{system.label}</span>
}

pub view BackLink(children: view(), ...a) {
  <p><a class="back" ...><Icon name={icons.arrow_left}/>children()</a></p>
}

pub fn repairs_text(count: Int) -> Text { count.with_noun("repair", "repairs") }
