// Helpers for the scenes, which do what the page would. `Server.FILE.NAME(…)` makes a call. A
// client's `send` sends it and returns the result, or fails as it would on the page, and
// `post_call` returns the whole reply.
import calls { Seen }
import server/scenarios { TestClient, move_clock }
import ../share/jobs { JobNumber, NamedTruck, Truck }
import ../share/ranking { Minutes }
import ../share/systems { System }
import ./account { signed_in }
import ./causes
import ./desk
import ./job_work
import ./merges { Pair }
import ./open_jobs
import ./people { invited }
import ./repair_log
import ./repairs { Outcome }
import ./rulings { Standing }
import ./state { CauseDetails, SymptomDetails, Title }
import ./symptoms

pub fn mechanic(name: Str) -> TestClient { invited(name).0 }
pub fn foreman(name: Str) -> TestClient { invited(name, :foreman).0 }

// Her session doesn't last that long.
pub fn fay_after(time: Duration) -> TestClient {
  move_clock(time)
  signed_in("fay")
}

pub fn add_symptom(user: TestClient, title: Title, system: System = :engine) -> Text {
  user.send(Server.symptoms.add(SymptomDetails { title, system }))
}

pub fn add_cause(user: TestClient, symptom_id: Str, title: Title, minutes: Minutes) -> Text {
  user.send(Server.causes.add(symptom_id, CauseDetails { title, minutes }))
}

// The ids of a symptom and its causes, which take 5, 10 and 30 minutes to check.
pub data Smoke { id: Text, filter: Text, hose: Text, turbo: Text }

pub fn add_smoke(user: TestClient) -> Smoke {
  id = add_symptom(user, "Black smoke")
  turbo = add_cause(user, id, "Worn turbo", 30)
  filter = add_cause(user, id, "Blocked filter", 5)
  Smoke { id, filter, hose: add_cause(user, id, "Split hose", 10), turbo }
}

// The ids of a second symptom and its causes, which take 5 and 20 minutes to check.
pub data NoStart { id: Text, battery: Text, starter: Text }

pub fn add_no_start(user: TestClient) -> NoStart {
  id = add_symptom(user, "No start")
  battery = add_cause(user, id, "Flat battery", 5)
  NoStart { id, battery, starter: add_cause(user, id, "Bad starter", 20) }
}

pub fn record(user: TestClient, cause_id: Str, number: JobNumber, truck: Truck = "") -> Outcome {
  user.send(Server.repairs.record(cause_id, number, truck, "")).outcome
}

pub fn open_job(
  user: TestClient,
  symptom_id: Str,
  number: JobNumber,
  truck: NamedTruck = "Unit 12",
) -> Text {
  user.send(Server.open_jobs.open(symptom_id, number, truck))
}

pub fn finish_job(user: TestClient, job_id: Str, cause_id: Str) {
  _ = user.send(Server.repairs.finish(job_id, cause_id))
}

pub fn rule_out(user: TestClient, job_id: Str, cause_id: Str) {
  user.send(Server.job_work.set_ruled_out(job_id, cause_id, true))
}

pub fn rule_in(user: TestClient, job_id: Str, cause_id: Str) {
  user.send(Server.job_work.set_ruled_out(job_id, cause_id, false))
}

// Gives the open jobs, as in "J-1: 1 of 3, Split hose".
pub fn board(user: TestClient) -> List<Text> {
  user.send(Server.open_jobs.list())
    .map(it => "{it.number}: {it.ruled_out} of {it.causes}, {it.next else "none"}")
}

// Gives a job's ticks, as in "ann: Split hose".
pub fn ticks_on(user: TestClient, job_id: Str) -> List<Text> {
  user.send(Server.open_jobs.one(job_id)).work.ticks.map(it => "{it.mechanic}: {it.cause}").sorted()
}

pub fn history_of(user: TestClient, id: Str) -> List<Text> {
  user.send(Server.open_jobs.one(id)).history.map(it => copy it.number)
}

pub fn marks_on(user: TestClient, id: Str) -> List<Text> {
  user.send(Server.open_jobs.one(id)).marks.map(it => "{it.repair.cause}: {it.repair.number}")
}

pub fn take_back(user: TestClient, key: Str) {
  own = user.send(Server.repair_log.one(key)).reports.first_where(it => it.may_withdraw)?.id
  _ = user.send(Server.repairs.withdraw(key, own else panic("she has none to take back")))
}

pub fn seen_job(user: TestClient, key: Str) -> Seen<Standing> {
  Seen.of(user.send(Server.repair_log.one(key)).standing)
}

pub fn strike_job(user: TestClient, key: Str) {
  user.send(Server.rulings.strike(seen_job(user, key), "It came back"))
}

pub fn count_as(user: TestClient, key: Str, cause_id: Str) {
  user.send(Server.rulings.uphold(seen_job(user, key), cause_id))
}

// Gives the desk's comebacks, as in "J-1, then J-2".
pub fn comebacks_for(user: TestClient) -> List<Text> {
  user.send(Server.desk.waiting()).comebacks
    .map(it => "{it.earlier.number}, then {it.later.number}")
}

pub fn is_desk_clear(user: TestClient) -> Bool {
  waiting = user.send(Server.desk.waiting())
  waiting.disputes.is_empty() and waiting.comebacks.is_empty() and waiting.lookalikes.is_empty()
}

pub fn say_it_held(user: TestClient, key: Str) {
  comebacks = user.send(Server.desk.waiting()).comebacks
  asked = comebacks.first_where(it => it.earlier.job == key) else panic("it isn't on the desk")
  user.send(Server.rulings.mark_held(Seen.of(asked.standing), asked.later.job))
}

pub fn seen_pair(user: TestClient, duplicate_id: Str, kept_id: Str) -> Seen<Pair> {
  (duplicate, kept) = (details_of(user, duplicate_id), details_of(user, kept_id))
  Seen.of(Pair { duplicate_id, duplicate, kept_id, kept })
}

fn details_of(user: TestClient, cause_id: Str) -> CauseDetails {
  for symptom in user.send(Server.symptoms.list()) {
    order = user.send(Server.causes.list(symptom.id))
    if order.first_where(it => it.id == cause_id) is some(cause) { return cause.details }
  }

  panic("that cause isn't on any list")
}

pub fn merge_causes(user: TestClient, duplicate_id: Str, kept_id: Str) {
  user.send(Server.merges.merge(seen_pair(user, duplicate_id, kept_id)))
}

// Gives a symptom's list with each cause's count of repairs, as in "Split hose 2, Worn turbo 0".
pub fn tally(user: TestClient, symptom_id: Str) -> Text {
  user.send(Server.causes.list(symptom_id)).map(it => "{it.details.title} {it.repairs}").join(", ")
}

// Takes a step, which has to work if it's allowed, and otherwise be refused with a reason.
pub fn attempt(is_allowed: Bool, step: fn() fails calls.CallError) -> Bool {
  if is_allowed {
    expect step() succeeds
  } else {
    expect step() fails e and e.kind is :invalid | :forbidden
  }

  is_allowed
}
