import test_tabs { css }
import server/scenarios { wait }
import ../share/jobs { JobNumber }
import ./main { play }
import ./open_jobs
import ./workshop {
  add_no_start, add_smoke, fay_after, foreman, history_of, marks_on, mechanic, merge_causes,
  open_job, record, strike_job, take_back,
}

with scenarios, test_tabs

test "a job shows its truck's other jobs, and marks what was the answer in the 30 days before" {
  play(() => {
    var fay = foreman("fay")
    (smoke, battery) = (add_smoke(fay), add_no_start(fay).battery)
    _ = record(fay, smoke.turbo, "J-1", "Unit 12")
    fay = fay_after(24h * 20)
    _ = record(fay, smoke.hose, "J-2", "Unit 12")
    strike_job(fay, "J-2")
    _ = (record(fay, battery, "J-3", "Unit 12"), record(fay, smoke.filter, "J-4", "Unit 14"))
    fay = fay_after(24h * 11)

    ann = mechanic("ann")
    tab = ann.open_tab("/jobs/{open_job(ann, smoke.id, "J-5", "unit-12")}")
    expect tab.texts(css(".history span, .history small")) == [
      "Job J-3 · Mar 21, 2027", "No start: Flat battery",
      "Job J-2 · Mar 21, 2027", "Black smoke: Split hose", "Struck",
      "Job J-1 · Mar 1, 2027", "Black smoke: Worn turbo",
    ]
    expect tab.texts(css(".cause h2, .mark a"))
      == ["Blocked filter", "Split hose", "job J-2", "Worn turbo"]
    expect tab.texts(css(".mark")) == ["This truck's answer on Mar 21, 2027: job J-2 (struck)"]

    merge_causes(fay, smoke.hose, smoke.filter)
    wait(2s)
    expect tab.texts(css(".cause h2, .mark a")) == ["Blocked filter", "job J-2", "Worn turbo"]
  })
}

test "the 30 days run back from the opening, and a later repair is in the history but is no mark" {
  play(() => {
    var fay = foreman("fay")
    (smoke, is_in_time) = (add_smoke(fay), each(true, false))
    _ = record(fay, smoke.turbo, "J-1", "Unit 12")
    fay = fay_after(24h * 30 + if is_in_time { -1m } else { 1m })
    id = open_job(fay, smoke.id, "J-2")
    _ = record(fay, smoke.hose, "J-3", "Unit 12")
    fay = fay_after(24h * 40)
    expect marks_on(fay, id).join("") == if is_in_time { "Worn turbo: J-1" } else { "" }
    expect history_of(fay, id) == ["J-3", "J-1"]
  })
}

test "the history has five jobs by their opening, and a mark names the latest repair beyond them" {
  play(() => {
    fay = foreman("fay")
    smoke = add_smoke(fay)
    _ = (open_job(fay, smoke.id, "1"), record(fay, smoke.hose, "2", "Unit 12"))
    ids = ["3", "4", "5", "6", "7", "8"].map(
      it => open_job(fay, smoke.id, JobNumber.of(it) else never)
    )
    _ = record(fay, smoke.hose, "1")
    fay.send(Server.open_jobs.close(ids[5], "No fault found"))
    id = open_job(fay, smoke.id, "9")
    expect history_of(fay, id) == ["8", "7", "6", "5", "4"]
    expect marks_on(fay, id) == ["Split hose: 1"] and marks_on(fay, ids[0]) == ["Split hose: 2"]

    tab = fay.open_tab("/jobs/{id}")
    expect tab.texts(css(".history small, .history .badge"))[..4]
      == ["Black smoke: No fault found", "Closed", "Black smoke", "Open"]
    tab.click("Job 8")
    expect tab.is_visible("Reopen")
  })
}

test "a recorded job is with its repair's truck, and repairs with no truck are nobody's history" {
  play(() => {
    fay = foreman("fay")
    smoke = add_smoke(fay)
    _ = (open_job(fay, smoke.id, "1"), record(fay, smoke.hose, "1", "Unit 14"))
    (twelve, fourteen) = (open_job(fay, smoke.id, "2"), open_job(fay, smoke.id, "3", "Unit 14"))
    expect history_of(fay, twelve).is_empty() and history_of(fay, fourteen) == ["1"]
    take_back(fay, "1")
    expect history_of(fay, twelve) == ["1"] and history_of(fay, fourteen).is_empty()

    _ = record(fay, smoke.hose, "4")
    dash = open_job(fay, smoke.id, "5", "-")
    expect history_of(fay, dash).is_empty() and marks_on(fay, dash).is_empty()
  })
}
