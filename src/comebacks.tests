import random
import test_tabs { css }
import server/scenarios { kill, start, wait }
import ../share/jobs { JobNumber }
import ./account { signed_in }
import ./desk
import ./drawn_books {
  DrawnJob, book_with_jobs, book_with_symptoms, book_with_visits, drawn_book, save_opening,
  save_repair,
}
import ./main { play }
import ./merges
import ./open_jobs
import ./rulings
import ./workshop {
  add_cause, add_smoke, add_symptom, comebacks_for, count_as, fay_after, finish_job, foreman,
  history_of, is_desk_clear, mechanic, merge_causes, open_job, record, say_it_held, seen_job,
  strike_job, take_back, tally,
}

with scenarios

test "a truck that comes back is put to the foreman, who strikes the repair or keeps it"
    with test_tabs {
  play(() => {
    (ann, fay) = (mechanic("ann"), foreman("fay"))
    smoke = add_smoke(ann)
    _ = record(ann, smoke.hose, "1", "Unit 12")
    wait(25h)
    _ = record(ann, smoke.turbo, "2", "unit-12")
    tab = fay.open_tab("/desk")
    expect tab.texts(css(".comeback small"))
      == ["First: Split hose, job 1, Mar 1, 2027", "Then: Worn turbo, job 2, Mar 2, 2027"]

    expect tab.texts(css(".waiting-count")) == ["1"]

    if each(true, false) {
      tab.click("Job 1 held")
      expect ann.open_tab("/repairs/1").texts(css(".rulings p")) == ["fay said that it held"]
      expect tally(ann, smoke.id) == "Blocked filter 0, Split hose 1, Worn turbo 1"
    } else {
      tab.click("Strike job 1")
      tab.type("Why didn't it hold?", "It was the turbo")
      tab.click("Strike it")
      expect tally(ann, smoke.id) == "Blocked filter 0, Split hose 0, Worn turbo 1"
    }

    expect tab.is_visible("Nothing is waiting for you.")
  })
}

test "a truck's visits go in the order that they began, though the second is finished first"
    with test_tabs {
  play(() => {
    (ann, _, _) = (mechanic("ann"), mechanic("bo"), foreman("fay"))
    smoke = add_smoke(ann)
    first = open_job(ann, smoke.id, "J-1")

    var fay = fay_after(24h * 10)
    bo = signed_in("bo")
    finish_job(bo, open_job(bo, smoke.id, "J-2"), smoke.turbo)
    expect comebacks_for(fay).is_empty()

    fay = fay_after(24h)
    finish_job(signed_in("ann"), first, smoke.hose)
    if each(false, true) {
      kill()
      start([])
    }

    tab = fay.open_tab("/desk")
    expect tab.texts(css(".comeback small"))
      == ["First: Split hose, job J-1, Mar 1, 2027", "Then: Worn turbo, job J-2, Mar 11, 2027"]
    expect tab.texts(css(".comeback button")) == ["It held", "Strike J-1"]

    tab.click("Job J-1 held")
    expect tab.is_visible("Nothing is waiting for you.")
    expect tally(fay, smoke.id) == "Blocked filter 0, Split hose 1, Worn turbo 1"
  })
}

test "another truck, another symptom or a second fault on the same card isn't a comeback" {
  play(() => {
    fay = foreman("fay")
    (smoke, seal) = (add_smoke(fay), add_cause(fay, add_symptom(fay, "Leak"), "Seal", 5))
    _ = (record(fay, smoke.hose, "1", "12"), record(fay, smoke.hose, "2", ""))
    wait(1h)
    _ = (record(fay, smoke.hose, "3", "120"), record(fay, smoke.hose, "4", ""))
    _ = (record(fay, seal, "5", "12"), record(fay, smoke.turbo, "1/2", "12"))
    expect fay.send(Server.desk.waiting()).comebacks.is_empty()
  })
}

test "a card's faults aren't comebacks, even if there are three or the second is recorded first" {
  play(() => {
    fay = foreman("fay")
    smoke = add_smoke(fay)
    numbers: List<JobNumber> = if each(true, false) {
      ["4471", "4471/2", "4471/3"]
    } else {
      ["4471/2", "4471"]
    }

    for number in numbers { _ = record(fay, smoke.hose, number, "12") }
    expect fay.send(Server.desk.waiting()).comebacks.is_empty()
  })
}

test "a repair that's disputed isn't offered as having held" {
  play(() => {
    fay = foreman("fay")
    smoke = add_smoke(fay)
    _ = (record(fay, smoke.hose, "1", "12"), record(fay, smoke.filter, "1"))
    wait(1h)
    _ = record(fay, smoke.turbo, "2", "12")
    desk = fay.send(Server.desk.waiting())
    expect desk.disputes.size == 1 and desk.comebacks.is_empty()
  })
}

test "deciding a repair's cause doesn't say whether it held" with test_tabs {
  play(() => {
    fay = foreman("fay")
    smoke = add_smoke(fay)
    _ = (record(fay, smoke.hose, "1", "12"), record(fay, smoke.filter, "1"))
    wait(1h)
    _ = record(fay, smoke.turbo, "2", "12")
    tab = fay.open_tab("/repairs/1")
    tab.click("Count it as Split hose")
    tab.visit("/desk")
    expect tab.is_visible("Job 1 held")
  })
}

test "saying that a repair held doesn't decide its cause" with test_tabs {
  play(() => {
    fay = foreman("fay")
    smoke = add_smoke(fay)
    _ = (record(fay, smoke.hose, "1", "12"), record(fay, smoke.filter, "1"))
    merge_causes(fay, smoke.hose, smoke.filter)
    wait(1h)
    _ = record(fay, smoke.turbo, "2", "12")
    fay.open_tab("/desk").click("Job 1 held")
    fay.send(Server.merges.separate(smoke.hose))
    expect fay.send(Server.desk.waiting()).disputes.map(it => copy it.job) == ["1"]
  })
}

test "a comeback is one within 30 days" {
  set_time_limit(5m)
  play(() => {
    fay = foreman("fay")
    smoke = add_smoke(fay)
    _ = (record(fay, smoke.hose, "1", "A"), record(fay, smoke.hose, "2", "B"))
    wait(24h * 30 - 1h)
    _ = record(signed_in("fay"), smoke.hose, "3", "A")
    wait(2h)
    _ = record(signed_in("fay"), smoke.hose, "4", "B")
    expect signed_in("fay").send(Server.desk.waiting()).comebacks.map(it => copy it.earlier.job)
      == ["1"]
  })
}

test "a truck that came back within 30 days is asked about, however long it then took to mend" {
  play(() => {
    var fay = foreman("fay")
    smoke = add_smoke(fay)
    _ = (record(fay, smoke.hose, "J-1", "Unit 12"), record(fay, smoke.hose, "J-3", "Unit 14"))

    fay = fay_after(24h * 25)
    in_time = open_job(fay, smoke.id, "J-2", "Unit 12")
    expect comebacks_for(fay).is_empty()

    fay = fay_after(24h * 7)
    too_late = open_job(fay, smoke.id, "J-4", "Unit 14")
    for id in [in_time, too_late] { finish_job(fay, id, smoke.turbo) }
    expect comebacks_for(fay) == ["J-1, then J-2"]
    expect "{fay.send(Server.desk.waiting()).comebacks[0].later_began_at}".starts_with("2027-03-26")

    strike_job(fay, "J-1")
    expect tally(fay, smoke.id) == "Blocked filter 0, Split hose 1, Worn turbo 2"
  })
}

test "the 30 days run from the first repair's recording, and a closed job raises no question"
    with test_tabs {
  play(() => {
    var fay = foreman("fay")
    smoke = add_smoke(fay)
    first = open_job(fay, smoke.id, "J-1")
    finish_job(fay_after(24h * 40), first, smoke.hose)

    fay = fay_after(24h * 10)
    fay.send(Server.open_jobs.close(open_job(fay, smoke.id, "J-2"), "No fault found"))
    expect comebacks_for(fay).is_empty()

    fay = fay_after(24h * 10)
    _ = record(fay, smoke.turbo, "J-3", "Unit 12")
    expect fay.open_tab("/desk").texts(css(".comeback small"))
      == ["First: Split hose, job J-1, Mar 1, 2027", "Then: Worn turbo, job J-3, Apr 30, 2027"]
  })
}

test "a repair that was struck before its truck came back isn't asked about" {
  play(() => {
    fay = foreman("fay")
    smoke = add_smoke(fay)
    _ = record(fay, smoke.hose, "1", "12")
    strike_job(fay, "1")
    wait(1h)
    _ = record(fay, smoke.turbo, "2", "12")
    expect fay.send(Server.desk.waiting()).comebacks.is_empty()
  })
}

test "taking back its first report moves a job among its truck's visits, unless it was opened"
    with test_tabs {
  play(() => {
    (ann, _, _) = (mechanic("ann"), mechanic("bo"), foreman("fay"))
    (smoke, is_opened) = (add_smoke(ann), each(false, true))
    if is_opened { _ = open_job(ann, smoke.id, "J-1") }
    _ = record(ann, smoke.hose, "J-1", "Unit 12")
    _ = fay_after(24h * 2)
    _ = record(signed_in("bo"), smoke.turbo, "J-2", "Unit 12")
    fay = fay_after(24h)
    _ = record(signed_in("bo"), smoke.filter, "J-1", "Unit 12")
    take_back(signed_in("ann"), "J-1")

    question = fay.open_tab("/desk").texts(css(".comeback small"))
    history = history_of(fay, open_job(fay, smoke.id, "J-3"))
    if is_opened {
      expect question
        == ["First: Blocked filter, job J-1, Mar 1, 2027", "Then: Worn turbo, job J-2, Mar 3, 2027"]
      expect history == ["J-2", "J-1"]
    } else {
      expect question
        == ["First: Worn turbo, job J-2, Mar 3, 2027", "Then: Blocked filter, job J-1, Mar 4, 2027"]
      expect history == ["J-1", "J-2"]
    }
  })
}

test "a card's faults are one visit just while its own number is recorded" {
  play(() => {
    (ann, fay) = (mechanic("ann"), foreman("fay"))
    smoke = add_smoke(ann)
    id = open_job(ann, smoke.id, "4471")
    _ = record(ann, smoke.hose, "4471/2", "Unit 12")
    _ = record(ann, smoke.filter, "4471/3", "Unit 12")
    expect comebacks_for(fay) == ["4471/2, then 4471/3"]
    finish_job(ann, id, smoke.turbo)
    expect is_desk_clear(fay)
    take_back(ann, "4471")
    expect comebacks_for(fay) == ["4471/2, then 4471/3"]
  })
}

test "a repair that held is asked about again if its next job changes, or if it's brought back"
    with test_tabs {
  play(() => {
    (ann, fay) = (mechanic("ann"), foreman("fay"))
    smoke = add_smoke(ann)
    _ = (record(ann, smoke.hose, "J-1", "Unit 12"), record(ann, smoke.turbo, "J-2", "Unit 12"))
    say_it_held(fay, "J-1")
    _ = record(ann, smoke.filter, "J-3", "Unit 12")
    expect comebacks_for(fay) == ["J-2, then J-3"]
    take_back(ann, "J-2")
    expect comebacks_for(fay) == ["J-1, then J-3"]

    fay.send(Server.rulings.strike(seen_job(fay, "J-1"), "Back again"))
    expect is_desk_clear(fay)
    expect tally(ann, smoke.id) == "Blocked filter 1, Split hose 0, Worn turbo 0"
    count_as(fay, "J-1", smoke.hose)
    expect tally(ann, smoke.id) == "Blocked filter 1, Split hose 1, Worn turbo 0"
    expect comebacks_for(fay) == ["J-1, then J-3"]
    expect fay.open_tab("/repairs/J-1").texts(css(".rulings p"))
      == ["fay said that it held", "fay struck it", "Back again", "fay counted it as: Split hose"]
  })
}

test "a repair that held isn't asked about again when the job that came next is struck" {
  play(() => {
    fay = foreman("fay")
    smoke = add_smoke(fay)
    _ = (record(fay, smoke.hose, "J-1", "Unit 12"), record(fay, smoke.turbo, "J-2", "Unit 12"))
    say_it_held(fay, "J-1")
    strike_job(fay, "J-2")
    _ = record(fay, smoke.filter, "J-3", "Unit 12")
    expect is_desk_clear(fay)
  })
}

// ## Drawn books

// Pairs each recorded job with the next that began for its truck and symptom, and is recorded too.
fn returns(visits: [DrawnJob]) -> List<(DrawnJob, DrawnJob)> {
  recorded = visits.filter(it => it.recorded_at is not none)
  var pairs = List<(DrawnJob, DrawnJob)>()
  for at, first in recorded {
    next = recorded[at + 1..].first_where(
      it => it.truck == first.truck and it.symptom_id == first.symptom_id
    ) else continue
    pairs.push((first, next))
  }

  pairs
}

fn expect_desk_to_ask(db: State, pairs: [(DrawnJob, DrawnJob)]) {
  asked = find_all(db).map(it => {
    "{it.earlier.number} at {it.earlier_began_at}, then {it.later.number} at {it.later_began_at}"
  })

  expect asked.sorted()
    == pairs.map(((a, b)) => "{a.number} at {a.began_at}, then {b.number} at {b.began_at}").sorted()
}

test "in whatever order its jobs are finished, a truck comes back as the next that began" (
  seed: u64,
) {
  (db, visits) = drawn_book(seed, [0ms, 1ms, 1h, 24h])
  expect_desk_to_ask(db, returns(visits))
}

// These gaps often put a job just inside or just outside the 30 days.
test "the desk asks just when the next job began within 30 days of the repair's recording" (
  seed: u64,
) {
  (db, visits) = drawn_book(seed, [0ms, 0ms, 1ms, 24h * 10, 24h * 30])
  expect_desk_to_ask(db, returns(visits)
    .filter(((first, next)) => { next.began_at <= (first.recorded_at else never) + 24h * 30 }))
}

test "in whatever order cards' faults are recorded, a truck comes back as its next job on another" (
  seed: u64,
) {
  var dice = random.new(seed), jobs = List<(Int, Text)>()
  prefix = each("", "J-", "2027/", "wo 27.")
  for card in [4, 44, 45] {
    jobs.push((card, "{prefix}{card}"))
    for fault in ["/2", "/3", "/2/2", "-10", "b"] {
      if dice.below(2) == 0 { jobs.push((card, "{prefix}{card}{fault}")) }
    }
  }

  dice.shuffle(edit jobs)
  var expected = List<Text>()
  for at, (card, number) in jobs {
    (_, later) = jobs[at..].first_where(it => it.0 != card) else continue
    expected.push("{number}, then {later}")
  }

  asked = find_all(book_with_jobs(jobs.map(it => copy it.1)))
  expect asked.reversed().map(it => "{it.earlier.number}, then {it.later.number}") == expected
}

test "another truck's job 2027 doesn't make one card of that year's jobs" {
  var db = book_with_jobs(["2027", "2027/1", "2027/2"])
  expect db.repairs.update("2027", repair => { repair.reports[0].truck = "13" })
  expect find_all(db).map(it => copy it.earlier.number) == ["2027/1"]
}

test "the desk looks for comebacks among the latest 1,000 repairs" {
  asked = find_all(book_with_visits(1_002)).map(it => copy it.earlier.job)
  expect asked.size == 999 and asked.first() == "1001" and asked.last() == "3"
}

// This happens if people type "n/a" for the truck. Reading them all for each repair would run into
// the test's time limit, so don't raise that.
test "a truck's older jobs don't slow the desk" {
  expect find_all(book_with_visits(100_000)).size == 999
}

test "a job that was open while 1,000 others were finished comes back as the first of them" {
  var db = book_with_symptoms(["smoke"])
  slow = DrawnJob { number: "1", began_at: Moment.epoch() }
  save_opening(edit db, slow, 0)
  for turn in 2..=1_005 {
    (number, at) = (JobNumber.of("{turn}") else never, Moment.epoch() + 1m * turn)
    save_repair(edit db, DrawnJob { number, began_at: at }, turn, at)
  }

  save_repair(edit db, slow, 1_006, Moment.epoch() + 24h)
  expect find_all(db)
      .filter(it => it.earlier.job == "1" or it.later.job == "1")
      .map(it => "{it.earlier.job}, then {it.later.job}")
    == ["1, then 2"]
}
