// A workshop does hundreds of things at random, and after each the book is compared with a plain
// model. The model keeps no counts and moves no repairs, but works everything out afresh.
import random
import server/scenarios { TestClient, kill, start }
import ../share/jobs { JobNumber }
import ../share/ranking
import ./desk
import ./main { play }
import ./merges
import ./repair_log
import ./repairs
import ./rulings
import ./state
import ./workshop {
  add_cause, add_symptom, foreman, mechanic, merge_causes, record, seen_job, strike_job, tally,
}

// Mechanics, causes and jobs are known here by their positions.
data Said { mechanic: Int, cause: Int, is_settled: Bool = false }
data Job { reports: List<Said> = [], ruled_cause: Int? = none, is_struck: Bool = false }

type Run {
  crew: List<TestClient>,
  boss: TestClient,
  cause_ids: List<Text>,
  home: List<Int>,  // The cause that each one is listed as.
  jobs: List<Job>,
}

const minutes: List<ranking.Minutes> = [10, 5, 20, 10, 15]
const job_count = 14

fn Job.answer(self) -> Int? { @ruled_cause else try @reports.first()?.cause }

fn Run.expected_tally(self) -> Text {
  var lines = List<(F64, Int, Text)>()
  for cause, time in minutes {
    if @home[cause] != cause { continue }
    count = @jobs.count(
      job => not job.is_struck and job.answer() is some(named) and @home[named] == cause
    )
    lines.push((F64(count + 1) / F64(time), time, "Cause {cause} {count}"))
  }

  lines.sorted_by(line => (-line.0, line.1)).map(line => copy line.2).join(", ")
}

fn Run.expected_disputes(self) -> Int {
  @jobs.count(job => job.reports.any(said => {
    not said.is_settled and @home[said.cause] != @home[job.answer() else never]
  }))
}

fn Run.report(edit self, job: Int, said: Said, spelling: Int) {
  number = JobNumber.of(["J-{job}", "j{job}", " J 00{job}"][spelling]) else never
  outcome = record(@crew[said.mechanic], @cause_ids[said.cause], number)
  expect (outcome is :counted) == @jobs[job].reports.is_empty()
  if not @jobs[job].reports.has(said) { @jobs[job].reports.push(said) }
}

fn Run.take_back(edit self, job: Int, position: Int) {
  said = copy (@jobs[job].reports.get(position) else return)
  id = copy @boss.send(Server.repair_log.one("J-{job}")).reports[position].id
  is_refused = @crew[said.mechanic].send(Server.repairs.withdraw("J-{job}", id)) fails _
  expect is_refused == said.is_settled
  if not is_refused { _ = @jobs[job].reports.remove(position) }
}

fn Run.strike(edit self, job: Int) {
  cause = @jobs[job].answer() else return
  strike_job(@boss, "J-{job}")
  @jobs[job].settle(cause, true)
}

fn Run.uphold(edit self, job: Int, position: Int) {
  cause = @jobs[job].reports.get(position)?.cause else return
  @boss.send(Server.rulings.uphold(seen_job(@boss, "J-{job}"), @cause_ids[cause]))
  @jobs[job].settle(cause, false)
}

fn Job.settle(edit self, cause: Int, is_struck: Bool) {
  (@ruled_cause, @is_struck) = (cause, is_struck)
  for edit said in @reports { said.is_settled = true }
}

fn Run.merge(edit self, first: Int, second: Int) {
  (duplicate, kept) = (@home[first], @home[second])
  if duplicate == kept { return }
  merge_causes(@boss, @cause_ids[duplicate], @cause_ids[kept])
  @home = @home.map(it => if it == duplicate { kept } else { it })
}

fn Run.separate(edit self, cause: Int) {
  @boss.send(Server.merges.separate(@cause_ids[cause]))
  @home[cause] = cause
}

fn Run.take_a_step(edit self, edit dice: random.Rng) {
  (job, cause) = (dice.below(job_count), dice.below(minutes.size))
  match dice.below(14) {
    0..=4 => @report(job, Said { mechanic: dice.below(2), cause }, dice.below(3))
    5..=7 => @take_back(job, dice.below(2))
    8 => @strike(job)
    9 => @uphold(job, dice.below(3))
    10 | 11 => @merge(cause, dice.below(minutes.size))
    else => @separate(cause)
  }
}

test "the book agrees with a plain model after every step, and after a restart" with scenarios {
  set_time_limit(5m)
  play(() => {
    (crew, boss) = (["ann", "bo"].map(name => mechanic(name)), foreman("fay"))
    symptom = add_symptom(boss, "Smoke")
    var cause_ids = List<Text>()
    for cause, time in minutes {
      cause_ids.push(add_cause(boss, symptom, state.Title.of("Cause {cause}") else never, time))
    }

    var run = Run {
      crew,
      boss,
      cause_ids,
      home: [0, 1, 2, 3, 4],
      jobs: List.filled(job_count, Job {}),
    }

    var dice = random.new(each(1, 2, 3, 4, 5, 6))
    for _ in 0..200 {
      run.take_a_step(edit dice)
      expect tally(boss, symptom) == run.expected_tally()
      expect boss.send(Server.desk.waiting()).disputes.size == run.expected_disputes()
    }

    kill()
    start([])
    expect tally(boss, symptom) == run.expected_tally()
  })
}
