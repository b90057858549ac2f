// Who may see and do what. Everyone who has an account works in the same workshop, and reads the
// same book. What only a foreman may do is in exports that take `Staff`.
import calls
import ./roles { Role }
import ./state { Cause, State, Symptom }

// An admin counts as a foreman.
pub fn is_foreman(rank: Int) -> Bool { rank >= Role.foreman.rank() }

pub fn symptom(db: State, id: Str) -> Symptom {
  db.symptoms.get(id) else fail calls.not_found("That symptom isn't in the book.")
}

pub fn cause(db: State, id: Str) -> Cause {
  db.causes.get(id) else fail calls.not_found("That cause isn't in the book.")
}
