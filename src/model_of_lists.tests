// A workshop does hundreds of things at random, and after each the symptoms' lists, with their
// repairs and private ticks, are compared with a plain model. The model keeps no counts and moves
// no repairs, but works everything out afresh. It also says which steps have to be refused.
import calls { Edit, Seen }
import random
import extra/data_table { Query }
import server/scenarios { TestClient, kill, start }
import ../share/jobs { JobNumber, Truck }
import ../share/ranking { Minutes }
import ./causes
import ./checklists
import ./desk
import ./main { play }
import ./merges { Pair }
import ./repair_log
import ./repairs { Outcome, Status }
import ./retiring
import ./rulings
import ./state { CauseDetails, Title }
import ./symptoms
import ./workshop {
  add_cause, add_symptom, attempt, foreman, mechanic, record, say_it_held, seen_job, strike_job,
  tally,
}

// Mechanics, symptoms, causes and jobs are known here by their positions.
// A report `is_settled` by any ruling, and `is_decided` by a strike or a choice of cause.
data Said {
  mechanic: Int,
  cause: Int,
  turn: Int,
  is_settled: Bool = false,
  is_decided: Bool = false,
}

// `held_despite` has the later jobs that the foreman was asked about.
data Job {
  reports: List<Said> = [],
  ruled_cause: Int? = none,
  is_struck: Bool = false,
  held_despite: List<Int> = [],
}

data Tick { mechanic: Int, cause: Int }
data Fault { id: Text, is_retired: Bool = false }

// `parent` is the cause that a foreman merged this one into, which may have been merged since.
data Check {
  id: Text,
  symptom: Int,
  minutes: Minutes,
  parent: Int? = none,
  is_retired: Bool = false,
}

type Run {
  crew: List<TestClient>,
  boss: TestClient,
  faults: List<Fault>,
  checks: List<Check> = [],
  jobs: List<Job>,
  ticks: List<Tick> = [],
  turn: Int = 0,
}

// These make many ties, such as 1/5 = 2/10 = 3/15.
const times: List<Minutes> = [10, 5, 20, 10, 15]
const job_count = 14
const most_causes = 10

// ## What the book should show

fn Job.answer(self) -> Int? { @ruled_cause else try @reports.first()?.cause }

// The cause that this one is listed as.
fn Run.home(self, cause: Int) -> Int { @home(@checks[cause].parent else return cause) }

fn Run.is_listed(self, cause: Int) -> Bool {
  @home(cause) == cause and not @checks[cause].is_retired
}

fn Run.is_in_use(self, cause: Int) -> Bool {
  @is_listed(cause) and not @faults[@checks[cause].symptom].is_retired
}

fn Run.repairs(self, cause: Int) -> Int {
  @jobs.count(job => not job.is_struck and job.answer() is some(named) and @home(named) == cause)
}

fn Run.duplicates(self, cause: Int) -> List<Text> {
  var ids = List<Text>()
  for other, check in @checks {
    if other != cause and @home(other) == cause { ids.push(check.id) }
  }

  ids
}

fn Run.order(self, symptom: Int) -> List<Int> {
  var lines = List<(F64, Int, Int)>()
  for cause, check in @checks {
    if check.symptom != symptom or not @is_listed(cause) { continue }
    lines.push((-F64(@repairs(cause) + 1) / F64(check.minutes), check.minutes, cause))
  }

  lines.sorted_by(line => line).map(line => line.2)
}

fn Run.is_ruled_out(self, mechanic: Int, cause: Int) -> Bool {
  @ticks.any(tick => tick.mechanic == mechanic and @home(tick.cause) == cause)
}

fn Run.is_disputed(self, job: Job) -> Bool {
  job.reports.any(
    said => not said.is_decided and @home(said.cause) != @home(job.answer() else never)
  )
}

fn truck_of(job: Int) -> Truck {
  if job % 2 == 0 { "Unit 7" } else { "Unit 12" }
}

// Gives each job whose truck came back, with the job that it came back as, until that's answered.
fn Run.comebacks(self) -> List<(Int, Int)> {
  var visits = List<(Int, Int, Int)>()
  for number, job in @jobs {
    symptom = @checks[job.answer() else continue].symptom
    visits.push((job.reports[0].turn, number, symptom))
  }

  visits.sort_by(visit => visit.0)
  var asked = List<(Int, Int)>()
  for at, (_, number, symptom) in visits {
    job = @jobs[number]
    (_, later, _) = visits[at + 1..].first_where(
      it => it.2 == symptom and truck_of(it.1) == truck_of(number)
    ) else continue
    if not (job.is_struck or @is_disputed(job) or job.held_despite.has(later)) {
      asked.push((number, later))
    }
  }

  asked
}

fn Run.expected_log(self) -> List<Text> {
  var lines = List<Text>()
  for number, job in @jobs {
    cause = @home(job.answer() else continue)
    status: Status = if job.is_struck {
      :struck
    } else if @is_disputed(job) {
      :disputed
    } else {
      :counted
    }

    lines.push("J-{number}: Symptom {@checks[cause].symptom}, Cause {cause}, {status.name}")
  }

  lines.sorted()
}

fn Run.compare(self) {
  var cards = List<Text>()
  for symptom, fault in @faults {
    order = @order(symptom)
    expect tally(@boss, fault.id) == order.map(it => "Cause {it} {@repairs(it)}").join(", ")
    expect @boss.send(Server.causes.list(fault.id))
        .map(it => it.duplicates.map(twin => copy twin.id))
      == order.map(it => @duplicates(it))
    if not fault.is_retired {
      cards.push("{order.map(it => "Cause {it}").join(", ")}: {order.sum(it => @repairs(it))}")
    }
  }

  expect @boss.send(Server.symptoms.list()).map(it => "{it.causes.join(", ")}: {it.repairs}")
    == cards

  log = @boss.send(Server.repair_log.page(Query {})).rows
  expect log.map(it => "{it.job}: {it.symptom}, {it.cause}, {it.status.name}").sorted()
    == @expected_log()

  var disputed = List<Text>()
  for number, job in @jobs {
    if @is_disputed(job) { disputed.push("J-{number}") }
  }

  waiting = @boss.send(Server.desk.waiting())
  expect waiting.disputes.map(it => copy it.job).sorted() == disputed.sorted()
  expect waiting.comebacks.reversed().map(it => "{it.earlier.job} {it.later.job}")
    == @comebacks().map(((job, later)) => "J-{job} J-{later}")
  for mechanic in 0..@crew.size { @compare_ticks(mechanic) }
}

// The foreman gets one button for each cause on a list that the job could count for. It begins with
// the name of the cause that her ruling would name, which is the listed one if that was reported.
fn Run.compare_choices(self, job: Int) {
  reported = @jobs[job].reports.map(it => it.cause)
  if reported.is_empty() { return }

  var homes = List<Int>()
  for choice in @boss.send(Server.repair_log.one("J-{job}")).choices {
    cause = @checks.find_where(it => it.id == choice.cause_id) else never
    expect reported.has(cause) and choice.title.starts_with(title_of(cause))
    expect cause == @home(cause) or not reported.has(@home(cause))
    homes.push(@home(cause))
  }

  expect Set.of(homes).size == homes.size and reported.all(cause => homes.has(@home(cause)))
}

// A mechanic's forms say that she may rename just what no report is about.
fn Run.compare_renaming(self) {
  reported = @jobs.flat_map(job => job.reports.map(it => it.cause))
  for symptom, fault in @faults {
    expect @crew[0].send(Server.symptoms.one(fault.id)).may_rename
      == not reported.any(it => @checks[it].symptom == symptom)
    expect @crew[0].send(Server.causes.list(fault.id)).map(it => it.may_rename)
      == @order(symptom).map(cause => not reported.any(it => @home(it) == cause))
  }
}

fn Run.compare_ticks(self, mechanic: Int) {
  var started = List<Text>()
  for symptom, fault in @faults {
    ticked = @crew[mechanic].send(Server.checklists.ticks(fault.id)).ruled_out
    for cause, check in @checks {
      expect ticked.has(check.id) == (check.symptom == symptom and @is_ruled_out(mechanic, cause))
    }

    order = @order(symptom)
    left = order.filter(cause => not @is_ruled_out(mechanic, cause))
    if left.size < order.size and not fault.is_retired {
      next = if left.first() is some(cause) { "Cause {cause}" } else { "none" }
      started.push("Symptom {symptom}: {order.size - left.size} of {order.size}, next {next}")
    }
  }

  shown = @crew[mechanic].send(Server.checklists.in_progress())
  expect shown
      .map(it => "{it.symptom}: {it.ruled_out} of {it.causes}, next {it.next else "none"}")
      .sorted()
    == started
}

// ## The steps

fn title_of(cause: Int) -> Title { Title.of("Cause {cause}") else never }

fn Run.details(self, cause: Int) -> CauseDetails {
  CauseDetails { title: title_of(cause), minutes: @checks[cause].minutes }
}

fn Run.add(edit self, symptom: Int, minutes: Minutes) {
  (cause, fault) = (@checks.size, copy @faults[symptom])
  var id = ""
  if attempt(not fault.is_retired, () => {
    id = add_cause(@crew[0], fault.id, title_of(cause), minutes)
  }) {
    @checks.push(Check { id, symptom, minutes })
  }
}

fn Run.set_minutes(edit self, cause: Int, minutes: Minutes) {
  change = Edit.of(@details(cause), CauseDetails { ..@details(cause), minutes })
  if attempt(@is_in_use(cause), () => {
    _ = @crew[1].send(Server.causes.update(@checks[cause].id, change))
  }) {
    @checks[cause].minutes = minutes
  }
}

fn Run.report(edit self, job: Int, said: Said, spelling: Int) {
  number = JobNumber.of(["J-{job}", "j{job}", " J 00{job}"][spelling]) else never
  is_taken = attempt(@is_in_use(@home(said.cause)), () => {
    outcome = record(@crew[said.mechanic], @checks[said.cause].id, number, truck_of(job))
    expect outcome == @outcome(@jobs[job], said.cause)
  })

  if not is_taken { return }
  if not @jobs[job].reports.any(it => Said { ..it, turn: said.turn } == said) {
    @jobs[job].reports.push(said)
  }

  @forget_ticks(said.mechanic, @checks[said.cause].symptom)
}

fn Run.outcome(self, job: Job, cause: Int) -> Outcome {
  answer = job.answer() else return :counted
  if @home(answer) != @home(cause) {
    :disagrees
  } else if job.is_struck {
    :still_struck
  } else {
    :agrees
  }
}

fn Run.take_back(edit self, job: Int, position: Int, mechanic: Int) {
  said = copy (@jobs[job].reports.get(position) else return)
  id = copy @boss.send(Server.repair_log.one("J-{job}")).reports[position].id
  is_taken_back = attempt(said.mechanic == mechanic and not said.is_settled, () => {
    is_left = @crew[mechanic].send(Server.repairs.withdraw("J-{job}", id))
    expect is_left == (@jobs[job].reports.size > 1)
  })

  if is_taken_back { _ = @jobs[job].reports.remove(position) }
}

fn Run.strike(edit self, job: Int) {
  cause = @jobs[job].answer() else return
  strike_job(@boss, "J-{job}")
  @jobs[job].settle(cause, true)
}

// With no report at `position`, the foreman tries `other`, which may never have been reported.
fn Run.uphold(edit self, job: Int, position: Int, other: Int) {
  if @jobs[job].reports.is_empty() { return }
  (cause, seen) = (@jobs[job].reports.get(position)?.cause else other, seen_job(@boss, "J-{job}"))
  is_reported = @jobs[job].reports.any(it => it.cause == cause)
  if attempt(is_reported, () => @boss.send(Server.rulings.uphold(seen, @checks[cause].id))) {
    @jobs[job].settle(cause, false)
  }
}

fn Job.settle(edit self, cause: Int, is_struck: Bool) {
  (@ruled_cause, @is_struck) = (cause, is_struck)
  for edit said in @reports { (said.is_settled, said.is_decided) = (true, true) }
}

fn Run.answer_held(edit self, choice: Int) {
  asked = @comebacks()
  if asked.is_empty() { return }
  (number, later) = asked[choice % asked.size]
  say_it_held(@boss, "J-{number}")

  edit job = @jobs[number]
  job.held_despite.push(later)
  for edit said in job.reports { said.is_settled = true }
}

fn Run.merge(edit self, duplicate: Int, kept: Int) {
  pair = Pair {
    duplicate_id: @checks[duplicate].id,
    duplicate: @details(duplicate),
    kept_id: @checks[kept].id,
    kept: @details(kept),
  }

  is_allowed = duplicate != kept
    and @checks[duplicate].symptom == @checks[kept].symptom
    and @is_in_use(duplicate)
    and @is_in_use(kept)
  if attempt(is_allowed, () => @boss.send(Server.merges.merge(Seen.of(pair)))) {
    @checks[duplicate].parent = kept
  }
}

fn Run.separate(edit self, cause: Int) {
  @boss.send(Server.merges.separate(@checks[cause].id))
  @checks[cause].parent = none
}

fn Run.retire_cause(edit self, cause: Int, is_retired: Bool) {
  id = copy @checks[cause].id
  if attempt(@home(cause) == cause, () => @boss.send(Server.retiring.set_cause(id, is_retired))) {
    @checks[cause].is_retired = is_retired
  }
}

fn Run.retire_symptom(edit self, symptom: Int, is_retired: Bool) {
  @boss.send(Server.retiring.set_symptom(@faults[symptom].id, is_retired))
  @faults[symptom].is_retired = is_retired
}

fn Run.tick(edit self, mechanic: Int, cause: Int, is_ruled_out: Bool) {
  @crew[mechanic].send(Server.checklists.set_ruled_out(@checks[cause].id, is_ruled_out))
  @ticks = @ticks.filter(it => it.mechanic != mechanic or @home(it.cause) != @home(cause))
  if is_ruled_out { @ticks.push(Tick { mechanic, cause }) }
}

fn Run.start_afresh(edit self, mechanic: Int, symptom: Int) {
  @crew[mechanic].send(Server.checklists.clear(@faults[symptom].id))
  @forget_ticks(mechanic, symptom)
}

fn Run.forget_ticks(edit self, mechanic: Int, symptom: Int) {
  @ticks = @ticks.filter(it => it.mechanic != mechanic or @checks[it.cause].symptom != symptom)
}

// Retiring is rarer than bringing back, or most steps would be refused.
fn Run.take_a_step(edit self, edit dice: random.Rng) {
  (job, mechanic, symptom) = (dice.below(job_count), dice.below(2), dice.below(@faults.size))
  (cause, other) = (dice.below(@checks.size), dice.below(@checks.size))
  minutes = times[dice.below(times.size)]
  @turn += 1
  match dice.below(74) {
    0..=13 => @report(job, Said { mechanic, cause, turn: @turn }, dice.below(3))
    14..=23 => @take_back(job, dice.below(2), mechanic)
    24..=25 => @strike(job)
    26..=28 => @uphold(job, dice.below(3), other)
    29..=35 => @merge(@home(cause), @home(other))
    36 => @merge(cause, other)
    37..=41 => @separate(cause)
    42..=43 => @set_minutes(cause, minutes)
    44..=46 => @retire_cause(cause, dice.below(4) == 0)
    47..=48 => @retire_symptom(symptom, dice.below(5) == 0)
    49..=67 => @tick(mechanic, cause, dice.below(4) > 0)
    68 => @start_afresh(mechanic, symptom)
    69..=72 => @answer_held(job)
    else => if @checks.size < most_causes { @add(symptom, minutes) }
  }
}

test "the book agrees with a plain model after every step, and after a restart" with scenarios {
  set_time_limit(5m)
  play(() => {
    (crew, boss) = (["ann", "bo"].map(name => mechanic(name)), foreman("fay"))
    faults = [
      Fault { id: add_symptom(boss, "Symptom 0") },
      Fault { id: add_symptom(boss, "Symptom 1") },
    ]
    var run = Run { crew, boss, faults, jobs: List.filled(job_count, Job {}) }
    for minutes in times { run.add(0, minutes) }
    for minutes in times[..3] { run.add(1, minutes) }

    var dice = random.new(each(1, 2, 3, 4, 5, 6))
    for _ in 0..2 {
      for _ in 0..300 {
        run.take_a_step(edit dice)
        run.compare()
        run.compare_choices(dice.below(job_count))
        run.compare_renaming()
      }

      kill()
      start([])
      run.compare()
    }
  })
}

// The run above seldom piles merges more than two deep.
test "the book agrees with the model through deep merges, late reports and separations" (seed: u64)
    with scenarios {
  set_time_limit(5m)
  play(() => {
    boss = foreman("fay")
    faults = [Fault { id: add_symptom(boss, "Symptom 0") }]
    var run = Run { crew: [copy boss], boss, faults, jobs: List.filled(job_count, Job {}) }
    for _ in 0..8 { run.add(0, 10) }

    var dice = random.new(seed)
    for turn in 0..70 {
      (cause, other, job) = (dice.below(8), dice.below(8), dice.below(job_count))
      match dice.below(12) {
        0..=5 => run.merge(run.home(cause), run.home(other))
        6..=7 => run.separate(cause)
        8..=10 => run.report(job, Said { mechanic: 0, cause, turn }, 0)
        else => run.uphold(job, 1, other)
      }

      run.compare()
    }
  })
}
