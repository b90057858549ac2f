// Three people work on jobs at random over some months, and after each step every job is compared
// with a plain model of the rules. The model also says which steps have to be refused.
import calls { Edit }
import random
import extra/data_table { Query }
import server/scenarios { TestClient, kill, move_clock, start }
import ../share/jobs { JobNumber, NamedTruck, Truck }
import ./account { signed_in }
import ./job { JobDetails }
import ./job_work { NoteText }
import ./main { play }
import ./merges
import ./open_jobs
import ./repair_log
import ./repairs
import ./retiring
import ./similar_jobs { Answer }
import ./workshop {
  add_cause, add_smoke, add_symptom, attempt, board, comebacks_for, count_as, foreman, mechanic,
  merge_causes, strike_job, take_back, tally,
}

// People, causes, symptoms, trucks and numbers are known here by their positions. The battery has
// the second symptom. Numbers that are `digit_count` apart have the same digits.
const names: List<Text> = ["ann", "bo", "fay"]
const titles: List<Text> = ["Blocked filter", "Split hose", "Worn turbo", "Flat battery"]
const minutes = [5, 10, 30, 5]
const trucks: List<NamedTruck> = ["Unit 12", "unit-12", "Unit 14", "UNIT14"]
const boss = 2
const digit_count = 9

fn symptom_of(cause: Int) -> Int { cause / 3 }
fn are_one_truck(a: Int, b: Int) -> Bool { a / 2 == b / 2 }

fn spelled(number: Int) -> JobNumber {
  JobNumber.of("{["J", "K"][number / digit_count]}-{number % digit_count + 1}") else never
}

data When { turn: Int, day: Int }
data Said { who: Int, cause: Int, truck: Int, when: When, is_settled: Bool = false }
data Opened { id: Text, who: Int, symptom: Int, truck: Int, when: When }

data Job {
  number: Int,
  opened: Opened? = none,
  reports: List<Said> = [],
  ticks: List<(Int, Int)> = [],  // Who made each, and on which cause.
  notes: List<Text> = [],
  is_closed: Bool = false,
  is_struck: Bool = false,
  ruled_cause: Int? = none,
}

type Run {
  crew: List<TestClient>,
  symptom_ids: List<Text>,
  cause_ids: List<Text>,
  parents: List<Int?> = [none, none, none, none],
  is_retired: List<Bool> = [false, false],
  jobs: List<Job> = [],
  now: When = When { turn: 0, day: 0 },
}

// ## What the book should show

fn Job.is_open(self) -> Bool { @reports.is_empty() and not @is_closed }
fn Job.named(self) -> Int? { @ruled_cause else try @reports.first()?.cause }

// Every report here has a truck, its own or its job's.
fn Job.truck(self) -> Int {
  @reports.first_where(it => it.cause == @named())?.truck else @opened?.truck else never
}

fn Job.day(self) -> Int { @opened?.when.day else @reports[0].when.day }
fn Job.turn(self) -> Int { @opened?.when.turn else @reports[0].when.turn }
fn Run.home(self, cause: Int) -> Int { @home(@parents[cause] else return cause) }
fn Run.answer(self, job: Job) -> Int? { @home(try job.named()) }

fn Run.is_ruled_out(self, job: Job, cause: Int) -> Bool {
  job.ticks.any(it => @home(it.1) == cause)
}

fn Run.repairs(self, cause: Int) -> Int {
  @jobs.count(it => @answer(it) == cause and not it.is_struck)
}

fn Run.order(self, symptom: Int) -> List<Int> {
  [0, 1, 2, 3]
    .filter(it => symptom_of(it) == symptom and @home(it) == it)
    .sorted_by(it => (-F64(@repairs(it) + 1) / F64(minutes[it]), minutes[it]))
}

fn latest_five(jobs: [Job]) -> List<Text> {
  jobs.sorted_by(it => -it.turn())[..min(5, jobs.size)].map(it => "{spelled(it.number)}")
}

fn Run.mark(self, job: Job, opened: Opened, cause: Int) -> Text? {
  earlier = @jobs.filter(it => {
    @answer(it) == cause
      and are_one_truck(it.truck(), job.truck())
      and it.reports[0].when.turn < opened.when.turn
      and opened.when.day - it.reports[0].when.day <= 30
  })

  "{spelled(try earlier.max_by(it => it.reports[0].when.turn)?.number)}"
}

fn Run.comebacks(self) -> List<Text> {
  recorded = @jobs.filter(it => not it.reports.is_empty()).sorted_by(it => it.turn())
  var asked = List<Text>()
  for at, job in recorded {
    next = recorded[at + 1..].first_where(it => {
      are_one_truck(it.truck(), job.truck())
        and symptom_of(it.named() else never) == symptom_of(job.named() else never)
    }) else continue

    is_disputed = job.reports.any(it => not it.is_settled and @home(it.cause) != @answer(job))
    if next.day() - job.reports[0].when.day <= 30 and not job.is_struck and not is_disputed {
      asked.push("{spelled(job.number)}, then {spelled(next.number)}")
    }
  }

  asked.sorted()
}

fn Run.compare(self) {
  for symptom, id in @symptom_ids {
    expect tally(@crew[0], id)
      == @order(symptom).map(it => "{titles[it]} {@repairs(it)}").join(", ")
  }

  var open = List<Text>()
  for job in @jobs {
    opened = job.opened else continue
    order = @order(opened.symptom)
    left = order.filter(it => not @is_ruled_out(job, it))
    next = if left.first() is some(cause) { titles[cause] } else { "none" }
    if job.is_open() {
      open.push("{spelled(job.number)}: {order.size - left.size} of {order.size}, {next}")
    }

    @compare_page(job, opened)
  }

  expect board(@crew[0]) == open
  expect comebacks_for(@crew[boss]).sorted() == @comebacks()
  expect @crew[0].send(Server.repair_log.page(Query {})).rows
      .map(it => "{it.number}: {it.truck}")
      .sorted()
    == @jobs
      .filter(it => not it.reports.is_empty())
      .map(it => "{spelled(it.number)}: {trucks[it.truck()]}")
      .sorted()
}

fn Run.compare_page(self, job: Job, opened: Opened) {
  file = @crew[0].send(Server.open_jobs.one(opened.id))
  expect file.summary.number == spelled(job.number) and file.summary.truck == trucks[job.truck()]
  expect file.symptom.id == @symptom_ids[opened.symptom]
  expect file.order.map(it => copy it.id) == @order(opened.symptom).map(it => copy @cause_ids[it])
  expect (file.summary.fate is :closed(_, _)) == job.is_closed
  expect file.work.notes.map(it => "{it.mechanic}: {it.text}") == job.notes
  expect file.work.ticks.map(it => "{it.mechanic}: {it.cause}").sorted()
    == job.ticks.map(((who, cause)) => "{names[who]}: {titles[cause]}").sorted()
  expect file.history.map(it => copy it.number) == latest_five(
    @jobs.filter(it => it.number != job.number and are_one_truck(it.truck(), job.truck()))
  )
  for cause in @order(opened.symptom) {
    expect file.marks.first_where(it => it.cause_id == @cause_ids[cause])?.repair.number
      == @mark(job, opened, cause)
  }

  answer = @answer(job) else return
  opening = @crew[0].send(Server.repair_log.one(file.summary.job)).opening else never
  expect opening.work == file.work and opening.was_answer_ruled_out == @is_ruled_out(job, answer)
}

// ## The steps

// On every other turn she says that hers is different. Also returns whether that's answer enough.
fn Run.reply(self, number: Int, correcting: Int? = none) -> (Answer, Bool) {
  similar =
    @jobs.filter(it => it.number % digit_count == number % digit_count and it.number != correcting)
  if @now.turn % 2 == 0 {
    (:different_from(latest_five(similar)), true)
  } else {
    (:not_given, similar.is_empty())
  }
}

fn Run.place_of(self, number: Int) -> Int? { @jobs.find_where(it => it.number == number) }

fn Run.open(edit self, who: Int, number: Int, symptom: Int, truck: Int) {
  (answer, is_clear) = @reply(number)
  var id = ""
  if attempt(is_clear and @place_of(number) is none and not @is_retired[symptom], () => {
    id = @crew[who].send(
      Server.open_jobs.open(@symptom_ids[symptom], spelled(number), trucks[truck], answer)
    )
  }) {
    @jobs.push(Job { number, opened: Opened { id, who, symptom, truck, when: @now } })
  }
}

// She gives no truck for a job that was opened, if `truck` is 0, and uses its page if that's 1.
fn Run.report(edit self, who: Int, number: Int, cause: Int, truck: Int) {
  ((answer, is_clear), place) = (@reply(number), @place_of(number))
  opened = if place is some(at) { copy @jobs[at].opened } else { none }
  if not attempt((is_clear or place is not none) and not @is_retired[symptom_of(cause)], () => {
    if opened is some(job) and truck == 1 {
      _ = @crew[who].send(Server.repairs.finish(job.id, @cause_ids[cause]))
    } else {
      given: Truck = if opened is not none and truck == 0 { "" } else { trucks[truck] }
      _ = @crew[who].send(
        Server.repairs.record(@cause_ids[cause], spelled(number), given, "", answer)
      )
    }
  }) {
    return
  }

  if place is none { @jobs.push(Job { number }) }
  said = Said {
    who,
    cause,
    truck: if truck <= 1 { opened?.truck else truck } else { truck },
    when: @now,
  }

  edit job = @jobs[place else (@jobs.size - 1)]
  if not job.reports.any(it => Said { ..it, when: said.when } == said) { job.reports.push(said) }
  job.is_closed = false
}

fn Run.withdraw(edit self, who: Int, at: Int) {
  position = @jobs[at].reports.find_where(it => it.who == who and not it.is_settled) else return
  take_back(@crew[who], spelled(@jobs[at].number))
  _ = @jobs[at].reports.remove(position)
  if @jobs[at].reports.is_empty() and @jobs[at].opened is none { _ = @jobs.remove(at) }
}

fn Run.strike(edit self, at: Int) {
  if @jobs[at].reports.is_empty() { return }
  strike_job(@crew[boss], spelled(@jobs[at].number))
  @jobs[at].settle(@jobs[at].named() else never, is_struck: true)
}

// The foreman counts a job for its latest report.
fn Run.uphold(edit self, at: Int) {
  cause = @jobs[at].reports.last()?.cause else return
  count_as(@crew[boss], spelled(@jobs[at].number), @cause_ids[cause])
  @jobs[at].settle(cause)
}

fn Job.settle(edit self, cause: Int, is_struck: Bool = false) {
  (@ruled_cause, @is_struck) = (cause, is_struck)
  for edit said in @reports { said.is_settled = true }
}

fn Run.tick(edit self, who: Int, at: Int, cause: Int, is_ruled_out: Bool) {
  job = copy @jobs[at]
  opened = job.opened else return
  if not attempt(job.is_open() and symptom_of(cause) == opened.symptom, () => {
    @crew[who].send(Server.job_work.set_ruled_out(opened.id, @cause_ids[cause], is_ruled_out))
  }) {
    return
  }

  if not is_ruled_out {
    @jobs[at].ticks =
      job.ticks.filter(it => @home(it.1) != @home(cause) or (who != boss and it.0 != who))
  } else if not @is_ruled_out(job, @home(cause)) {
    @jobs[at].ticks.push((who, cause))
  }
}

fn Run.write(edit self, who: Int, at: Int) {
  (id, text) = (copy (@jobs[at].opened?.id else return), NoteText.of("Turn {@now.turn}") else never)
  if attempt(@jobs[at].is_open(), () => @crew[who].send(Server.job_work.add_note(id, text))) {
    @jobs[at].notes.push("{names[who]}: {text}")
  }
}

fn Job.may_manage(self, who: Int) -> Bool { @is_open() and (who == boss or who == @opened?.who) }

fn Run.correct(edit self, who: Int, at: Int, number: Int, truck: Int, new_symptom: Int? = none) {
  job = copy @jobs[at]
  opened = job.opened else return
  (answer, is_clear) = @reply(number, correcting: job.number)
  symptom = new_symptom else opened.symptom
  change = Edit.of(
    JobDetails {
      number: spelled(job.number),
      truck: trucks[opened.truck],
      symptom_id: @symptom_ids[opened.symptom],
    },
    JobDetails { number: spelled(number), truck: trucks[truck], symptom_id: @symptom_ids[symptom] },
  )
  is_free = number == job.number or (is_clear and @place_of(number) is none)
  may_move = not @is_retired[symptom] and (who == boss or job.ticks.all(it => it.0 == who))
  if attempt(job.may_manage(who) and is_free and (symptom == opened.symptom or may_move), () => {
    _ = @crew[who].send(Server.open_jobs.correct(opened.id, change, answer))
  }) {
    @jobs[at] = Job { ..job, number, opened: Opened { ..opened, symptom, truck } }
    if symptom != opened.symptom { @jobs[at].ticks.clear() }
  }
}

// The opener of the open job with the most ticks tries to move it to the other symptom.
fn Run.move_own(edit self, truck: Int) {
  job = copy (@jobs.filter(it => it.is_open()).max_by(it => it.ticks.size) else return)
  opened = job.opened else never
  @correct(opened.who, @place_of(job.number) else never, job.number, truck, 1 - opened.symptom)
}

fn Run.close(edit self, who: Int, at: Int) {
  id = copy (@jobs[at].opened?.id else return)
  if attempt(@jobs[at].may_manage(who), () => @crew[who].send(Server.open_jobs.close(id, "Gone"))) {
    @jobs[at].is_closed = true
  }
}

fn Run.reopen(edit self, who: Int, at: Int) {
  id = copy (@jobs[at].opened?.id else return)
  if attempt(@jobs[at].reports.is_empty(), () => @crew[who].send(Server.open_jobs.reopen(id))) {
    @jobs[at].is_closed = false
  }
}

fn Run.merge(edit self, duplicate: Int, kept: Int) {
  if duplicate == kept or @is_retired[0] { return }
  merge_causes(@crew[boss], @cause_ids[duplicate], @cause_ids[kept])
  @parents[duplicate] = kept
}

fn Run.separate(edit self, cause: Int) {
  @crew[boss].send(Server.merges.separate(@cause_ids[cause]))
  @parents[cause] = none
}

fn Run.retire(edit self, symptom: Int, is_retired: Bool) {
  @crew[boss].send(Server.retiring.set_symptom(@symptom_ids[symptom], is_retired))
  @is_retired[symptom] = is_retired
}

// No number of these makes just 30 days, where the steps' own time would decide.
fn Run.let_days_pass(edit self) {
  move_clock(24h * 14)
  @now.day += 14
  @crew = names.map(name => signed_in(name))
}

fn Run.take_a_step(edit self, edit dice: random.Rng) {
  (who, number) = (dice.below(3), dice.below(2 * digit_count))
  (cause, truck) = (dice.below(7) % 4, dice.below(4))
  @now.turn += 1
  if @jobs.is_empty() { return @open(who, number, symptom_of(cause), truck) }

  at = dice.below(@jobs.size)
  match dice.below(68) {
    0..=5 => @open(who, number, symptom_of(cause), truck)
    6..=11 => @report(who, number, cause, truck)
    12..=21 => @withdraw(who, at)
    22 => @strike(at)
    23..=39 => @tick(who, at, cause, dice.below(3) > 0)
    40..=41 => @write(who, at)
    42..=44 => @correct(who, at, number, truck)
    45..=46 => @correct(who, at, @jobs[at].number % digit_count, truck)
    47..=48 => @close(who, at)
    49..=51 => @reopen(who, at)
    52..=53 => @merge(@home(dice.below(3)), @home(dice.below(3)))
    54..=56 => @separate(cause)
    57..=58 => @retire(symptom_of(cause), dice.below(5) == 0)
    59..=62 => @move_own(truck)
    63..=64 => @correct(who, at, number, truck, symptom_of(cause))
    65..=66 => @uphold(at)
    else => @let_days_pass()
  }
}

test "every job agrees with a plain model after every step, and after a restart" with scenarios {
  set_time_limit(5m)
  play(() => {
    crew: List<TestClient> = [mechanic("ann"), mechanic("bo"), foreman("fay")]
    (smoke, no_start) = (add_smoke(crew[0]), add_symptom(crew[0], "No start"))
    battery = add_cause(crew[0], no_start, "Flat battery", 5)
    var run = Run {
      crew,
      symptom_ids: [smoke.id, no_start],
      cause_ids: [smoke.filter, smoke.hose, smoke.turbo, battery],
    }

    var dice = random.new(each(1, 2, 3, 4, 5, 6))
    for _ in 0..440 {
      run.take_a_step(edit dice)
      run.compare()
    }

    kill()
    start([])
    run.compare()
  })
}
