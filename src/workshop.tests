// Helpers for the scenes, which do what the page would.
import server/scenarios { TestClient }
import ../share/ranking { Minutes }
import ../share/systems { System }
import ./causes
import ./people { invited }
import ./state { CauseDetails, SymptomDetails, Title }
import ./symptoms

pub fn mechanic(name: Str) -> TestClient { invited(name).0 }
pub fn foreman(name: Str) -> TestClient { invited(name, :foreman).0 }

pub fn add_symptom(user: TestClient, title: Title, system: System = :engine) -> Text {
  user.send(Server.symptoms.add(SymptomDetails { title, system }))
}

pub fn add_cause(user: TestClient, symptom_id: Str, title: Title, minutes: Minutes) -> Text {
  user.send(Server.causes.add(symptom_id, CauseDetails { title, minutes }))
}

// The ids of a symptom and its causes, which take 5, 10 and 30 minutes to check.
pub data Smoke { id: Text, filter: Text, hose: Text, turbo: Text }

pub fn add_smoke(user: TestClient) -> Smoke {
  id = add_symptom(user, "Black smoke")
  turbo = add_cause(user, id, "Worn turbo", 30)
  filter = add_cause(user, id, "Blocked filter", 5)
  Smoke { id, filter, hose: add_cause(user, id, "Split hose", 10), turbo }
}
