// Jobs that end with no repair, and jobs whose symptom is retired.
import test_tabs { css }
import server/scenarios { wait }
import ./forms { open_by_form, record_by_form }
import ./job_work
import ./main { play }
import ./open_jobs
import ./repairs
import ./retiring
import ./workshop {
  add_smoke, board, foreman, mechanic, open_job, record, rule_in, rule_out, take_back, tally,
}

with scenarios, test_tabs

test "a closed job keeps its number and ticks, anyone reopens it, and a report still finishes it" {
  play(() => {
    (ann, bo, fay) = (mechanic("ann"), mechanic("bo"), foreman("fay"))
    smoke = add_smoke(ann)
    id = open_job(ann, smoke.id, "J-100")
    rule_out(ann, id, smoke.filter)
    hers = ann.open_tab("/jobs/{id}")
    hers.click("Close without a repair")
    hers.type("Why is there no repair?", " ")
    hers.click("Close the job")
    expect hers.is_visible("Say what happened, in up to 500 characters.") and board(ann).size == 1
    hers.type("Why is there no repair?", "No fault found")
    hers.click("Close the job")
    expect hers.is_visible("Job J-100 is closed.")
    expect board(ann).is_empty() and not hers.is_visible("Add note")
    expect tally(ann, smoke.id) == "Blocked filter 0, Split hose 0, Worn turbo 0"
    expect rule_out(ann, id, smoke.hose) fails e and e.message.contains("is closed")
    expect rule_in(ann, id, smoke.filter) fails e and e.message.contains("is closed")
    expect ann.send(Server.job_work.add_note(id, "Late")) fails e
      and e.message.contains("is closed")

    his = bo.open_tab("/symptoms/{smoke.id}")
    open_by_form(his, "J-100")
    expect his.texts(css(".closing > *"))
      == ["Closed without a repair: No fault found", "ann · Mar 1, 2027, 9:00 AM"]
    his.click("Reopen")
    expect board(bo) == ["J-100: 1 of 3, Split hose"]

    fay.send(Server.retiring.set_symptom(smoke.id, true))
    wait(2s)
    expect his.is_visible("Symptom retired")
    expect bo.open_tab("/").texts(css(".open-job .badge")) == ["Symptom retired"]
    expect open_job(bo, smoke.id, "J-101") fails e and e.message.contains("retired")
    expect record(bo, smoke.hose, "J-100") fails e and e.message.contains("retired")
    expect bo.send(Server.repairs.finish(id, smoke.hose)) fails e and e.message.contains("retired")
    expect board(bo) == ["J-100: 1 of 3, Split hose"]

    fay.send(Server.open_jobs.close(id, "Truck sold"))
    fay.send(Server.retiring.set_symptom(smoke.id, false))
    his.visit("/symptoms/{smoke.id}")
    record_by_form(his, "Split hose", "J-100")
    expect tally(ann, smoke.id) == "Blocked filter 0, Split hose 1, Worn turbo 0"
    his.visit("/repairs/J-100")
    expect his.texts(css(".ticks span, .ticks small"))
      == ["Blocked filter", "ann · Mar 1, 2027, 9:00 AM"]

    take_back(bo, "J-100")
    expect board(bo) == ["J-100: 1 of 3, Split hose"]
  })
}

test "a colleague can't close a job, and nobody closes or reopens a recorded one" {
  play(() => {
    (ann, bo, fay) = (mechanic("ann"), mechanic("bo"), foreman("fay"))
    smoke = add_smoke(ann)
    id = open_job(ann, smoke.id, "J-100")
    expect not bo.open_tab("/jobs/{id}").is_visible("Close without a repair")
    expect bo.send(Server.open_jobs.close(id, "Done")) fails e and e.kind is :forbidden

    _ = record(bo, smoke.hose, "J-100")
    expect fay.send(Server.open_jobs.close(id, "Done")) fails e and e.kind is :invalid
    expect fay.send(Server.open_jobs.reopen(id)) fails e and e.kind is :invalid
  })
}
