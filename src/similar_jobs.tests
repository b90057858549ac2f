import random
import tasks
import test_tabs { BrowserTab, css }
import server/scenarios { TestClient, wait }
import ../share/jobs { JobNumber, job_key }
import ./forms { record_by_form }
import ./main { play }
import ./repair_log
import ./repairs { Outcome }
import ./checklists
import ./workshop {
  add_cause, add_smoke, add_symptom, foreman, mechanic, record, seen_job, strike_job, tally,
}
import ./symptoms

with scenarios

test "one job isn't counted again, unasked, because its number was written another way" {
  play(() => {
    ann = mechanic("ann")
    smoke = add_smoke(ann)
    _ = (record(ann, smoke.hose, "J-4471"), record(ann, smoke.hose, "24-0451"))
    others: List<JobNumber> = ["4471", "Job 4471", "No. 4471", "24 0451"]
    for number in others {
      _ = ann.post_call(Server.repairs.record(smoke.hose, number, "", ""))
    }

    expect tally(ann, smoke.id) == "Split hose 2, Blocked filter 0, Worn turbo 0"
  })
}

fn answered(user: TestClient, cause_id: Str, number: JobNumber, answer: Answer) -> Outcome {
  user.send(Server.repairs.record(cause_id, number, "", "", answer)).outcome
}

fn jobs_shown(tab: BrowserTab) -> List<Text> { tab.texts(css(".similar strong")) }

fn choose(tab: BrowserTab, label: Str) {
  tab.click(css(".similar label", showing: label))
  tab.click("Record repair")
  wait(1s)
}

test "she's shown the job with her digits, and picks it or says that hers is different"
    with test_tabs {
  play(() => {
    (ann, bo) = (mechanic("ann"), mechanic("bo"))
    smoke = add_smoke(ann)
    _ = record(ann, smoke.hose, "J-4471", "Unit 7")
    bo.send(Server.checklists.set_ruled_out(smoke.filter, true))
    tab = bo.open_tab("/symptoms/{smoke.id}")
    tab.click("This was it: Split hose")
    tab.type("Job number", "4471")
    tab.type("What you found", "Split at the clamp")
    tab.click("Record repair")
    expect jobs_shown(tab) == ["Job J-4471"]
    expect tab.texts(css(".similar small"))
      == ["Black smoke: Split hose", "Unit 7 · ann · Mar 1, 2027"]

    // Pressing again isn't an answer.
    tab.click("Record repair")
    expect tab.value("Job number") == "4471" and tab.value("What you found") == "Split at the clamp"
    expect bo.send(Server.repair_log.one("J-4471")).reports.size == 1
    expect bo.send(Server.repairs.look_up("4471")) is none
    expect bo.send(Server.checklists.ticks(smoke.id)).ruled_out == [smoke.filter]

    choose(tab, "Job J-4471")
    expect tab.is_visible("Job J-4471 was already in the book, so it still counts once.")
    expect bo.send(Server.repair_log.one("J-4471")).reports.map(it => "{it.mechanic}: {it.note}")
      == ["ann: ", "bo: Split at the clamp"]
    expect bo.send(Server.checklists.ticks(smoke.id)).ruled_out.is_empty()
    expect tally(ann, smoke.id) == "Blocked filter 0, Split hose 1, Worn turbo 0"

    record_by_form(tab, "Split hose", "K-4471")
    choose(tab, "Mine is a different job")
    expect tab.is_visible("Job K-4471 now counts for “Split hose”.")
    record_by_form(tab, "Split hose", "k 4471")
    expect tab.is_visible("Job K-4471 was already in the book, so it still counts once.")
    expect tally(ann, smoke.id) == "Split hose 2, Blocked filter 0, Worn turbo 0"
  })
}

test "a struck job is asked about too, under any symptom, and other digits aren't" with test_tabs {
  play(() => {
    fay = foreman("fay")
    (smoke, leak) = (add_smoke(fay), add_symptom(fay, "Leak"))
    _ = (add_cause(fay, leak, "Seal", 5), record(fay, smoke.hose, "24-0451"))
    strike_job(fay, "24-451")
    expect record(fay, smoke.hose, "24 0451") fails e and e.code == similar_job_code

    tab = fay.open_tab("/symptoms/{leak}")
    record_by_form(tab, "Seal", "24 0451")
    expect jobs_shown(tab) == ["Job 24-0451"] and tab.texts(css(".similar .badge")) == ["Struck"]
    choose(tab, "Job 24-0451")
    expect tally(fay, leak) == "Seal 0"
    expect fay.send(Server.repair_log.one("24-451")).summary.is_disputed

    expect record(fay, smoke.hose, "24-0452") is :counted
    expect record(fay, smoke.hose, "24-0451/2") is :counted
  })
}

test "her answer doesn't cover a job that came in since, or another number that she types"
    with test_tabs {
  play(() => {
    (ann, bo) = (mechanic("ann"), mechanic("bo"))
    smoke = add_smoke(ann)
    tab = bo.open_tab("/symptoms/{smoke.id}")
    tab.click("This was it: Split hose")
    tab.type("Job number", "4471")
    _ = (record(ann, smoke.hose, "J-4471"), record(ann, smoke.hose, "J-500"))
    tab.click("Record repair")
    expect jobs_shown(tab) == ["Job J-4471"]

    _ = answered(ann, smoke.hose, "K-4471", :different_from(["J-4471"]))
    wait(2s)
    choose(tab, "Mine is a different job")
    expect jobs_shown(tab) == ["Job K-4471", "Job J-4471"]
    expect tab.count(css(".similar input:checked")) == 0

    tab.click(css(".similar label", showing: "Job J-4471"))
    tab.type("Job number", "500")
    expect jobs_shown(tab).is_empty()
    tab.click("Record repair")
    expect jobs_shown(tab) == ["Job J-500"]
    expect tally(ann, smoke.id) == "Split hose 3, Blocked filter 0, Worn turbo 0"
  })
}

test "picking a job that has been taken back, or has other digits, is no answer" {
  play(() => {
    ann = mechanic("ann")
    smoke = add_smoke(ann)
    _ = (record(ann, smoke.hose, "J-7"), record(ann, smoke.hose, "8"))
    expect answered(ann, smoke.hose, "7", :same_as(each("8", "K-7"))) fails e
      and e.code == similar_job_code

    _ = ann.send(Server.repairs.withdraw("J-7", seen_job(ann, "J-7").value.report_ids[0]))
    expect answered(ann, smoke.hose, "7", :same_as("J-7")) is :counted
    expect ann.send(Server.repairs.latest(smoke.id)).map(it => copy it.number).sorted()
      == ["7", "8"]
  })
}

test "two mechanics send J-500 and 500 at the same moment, and one of them is asked" {
  play(() => {
    crew = ["ann", "bo"].map(name => mechanic(name))
    smoke = add_smoke(crew[0])
    numbers: List<JobNumber> = ["J-500", "500"]
    simulate(only: [], () => {
      replies = tasks.map_index(
        2,
        i => crew[i].post_call(Server.repairs.record(smoke.hose, numbers[i], "", "")),
      )
      expect replies.count(it => it.status() == 200) == 1
      expect replies.count(it => it.contains(similar_job_code)) == 1
      expect tally(crew[0], smoke.id) == "Blocked filter 0, Split hose 1, Worn turbo 0"
    })
  })
}

// Few digits, so that numbers often have the same ones, with all that may come round them.
fn drawn_number(edit dice: random.Rng) -> JobNumber {
  var number: Text = ["", "", "J-", "k", "Job ", "No. ", "#", "0"][dice.below(8)]
  for _ in 0..=dice.below(3) {
    number += ["0", "4", "4", "7"][dice.below(4)]
    number += ["", "", "", " ", "-", "/", "a"][dice.below(7)]
  }

  JobNumber.of(number) else never
}

// Reads a number's digits as one whole number, which drops the zeros at the start.
fn value_of(number: Str) -> Int {
  var value = 0
  for byte in number.bytes {
    if byte.is_digit() { value = value * 10 + Int(byte - '0') }
  }

  value
}

test "a new number counts unasked just when no job in the book has its digits" (seed: u64) {
  set_time_limit(2m)
  play(() => {
    fay = foreman("fay")
    causes = [add_smoke(fay).hose, add_cause(fay, add_symptom(fay, "Leak"), "Seal", 5)]
    var dice = random.new(seed), book = List<JobNumber>(), struck = 0
    for _ in 0..60 {
      (number, cause) = (drawn_number(edit dice), causes[dice.below(2)])
      is_new = not book.any(it => job_key(it) == job_key(number))
      similar = book.filter(it => value_of(it) == value_of(number))
      if not is_new {
        expect record(fay, cause, number) is not :counted
      } else if similar.is_empty() {
        expect record(fay, cause, number) is :counted
        book.push(number)
        if dice.below(3) == 0 {
          strike_job(fay, job_key(number))
          struck += 1
        }
      } else {
        expect record(fay, cause, number) fails e and e.code == similar_job_code
        shown = fay.send(Server.similar_jobs.list(number)).map(it => copy it.job)
        expect shown == similar.reversed()[..min(5, similar.size)].map(it => job_key(it))

        match dice.below(3) {
          0 => {
            picked = shown[dice.below(shown.size)]
            expect fay.send(
              Server.repairs.record(cause, number, "", "", :same_as(picked))
            ).repair.job == picked
          }
          1 => {
            var unread = copy shown
            _ = unread.remove(dice.below(shown.size))
            expect answered(fay, cause, number, :different_from(unread)) fails e
              and e.code == similar_job_code
          }
          else => {
            expect answered(fay, cause, number, :different_from(shown)) is :counted
            book.push(number)
          }
        }
      }

      expect fay.send(Server.symptoms.list()).sum(it => it.repairs) == book.size - struck
    }
  })
}

test "she's shown the latest five, even if the clock has been set back" {
  play(() => {
    ann = mechanic("ann")
    smoke = add_smoke(ann)
    numbers: List<JobNumber> = ["D7", "A7", "G7", "B7", "F7", "C7", "E7"]
    for number in numbers {
      shown = ann.send(Server.similar_jobs.list(number)).map(it => copy it.job)
      expect answered(ann, smoke.hose, number, :different_from(shown)) is :counted
      scenarios.move_clock(-1s)
    }

    expect ann.send(Server.similar_jobs.list("7")).map(it => copy it.number)
      == ["E7", "C7", "F7", "B7", "G7"]
  })
}
