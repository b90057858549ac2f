// Helpers for the scenes, which do what the page would.
import server/scenarios { TestClient }
import ../share/systems { System }
import ./people { invited }
import ./state { SymptomDetails, Title }
import ./symptoms

pub fn mechanic(name: Str) -> TestClient { invited(name).0 }
pub fn foreman(name: Str) -> TestClient { invited(name, :foreman).0 }

pub fn add_symptom(user: TestClient, title: Title, system: System = :engine) -> Text {
  user.send(Server.symptoms.add(SymptomDetails { title, system }))
}
