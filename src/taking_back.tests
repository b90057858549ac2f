// Taking back a report that was a mistake.
import test_tabs { css }
import server/scenarios
import ./main { play }
import ./repair_log
import ./repairs
import ./workshop {
  add_cause, add_smoke, add_symptom, foreman, mechanic, open_job, record, take_back, tally,
}

with scenarios, test_tabs

test "a mechanic takes back a mistyped job, and it stops counting" {
  play(() => {
    ann = mechanic("ann")
    smoke = add_smoke(ann)
    _ = ann.send(Server.repairs.record(smoke.hose, "j 17", "Unit 7", "Split at the clamp"))
    tab = ann.open_tab("/repairs")
    tab.click("j 17")
    expect tab.texts(css("dd")) == ["Black smoke", "Split hose", "Unit 7"]
    expect tab.texts(css(".reports p")) == ["ann found: Split hose", "Split at the clamp"]

    tab.click("Take back Split hose")
    tab.click("Take it back")
    expect tab.address() == "/repairs" and tab.is_visible("No repairs have been recorded yet.")
    expect tally(ann, smoke.id) == "Blocked filter 0, Split hose 0, Worn turbo 0"
  })
}

test "when the first report is taken back, the job counts for the next" {
  play(() => {
    (ann, bo) = (mechanic("ann"), mechanic("bo"))
    (smoke, leak) = (add_smoke(ann), add_symptom(ann, "Leak"))
    _ = (record(ann, smoke.hose, "7"), record(bo, add_cause(bo, leak, "Seal", 5), "7"))
    tab = ann.open_tab("/repairs/7")
    tab.click("Take back Split hose")
    tab.click("Take it back")
    expect tab.texts(css("dd")) == ["Leak", "Seal"]
    expect tally(ann, smoke.id) == "Blocked filter 0, Split hose 0, Worn turbo 0"
    expect tally(ann, leak) == "Seal 1"
  })
}

test "nobody takes back someone else's report, not even a foreman" {
  play(() => {
    (ann, fay) = (mechanic("ann"), foreman("fay"))
    _ = record(ann, add_smoke(ann).hose, "7")
    expect not fay.open_tab("/repairs/7").is_visible("Take back Split hose")
    id = copy fay.send(Server.repair_log.one("7")).reports[0].id
    expect fay.send(Server.repairs.withdraw("7", id)) fails e
      and e.message == "You can only take back your own report."
  })
}

test "a report's own truck stands, and the job is open again once every report is taken back" {
  play(() => {
    (ann, bo) = (mechanic("ann"), mechanic("bo"))
    smoke = add_smoke(ann)
    id = open_job(ann, smoke.id, "J-100")
    _ = (record(ann, smoke.hose, "j 0100", "Unit 14"), record(bo, smoke.hose, "J-100"))
    expect ann.send(Server.repairs.look_up("J-100")) is some(job)
      and (job.number, job.truck) == ("J-100", "Unit 14")

    take_back(ann, "J-100")
    expect ann.send(Server.repairs.look_up("J-100")) is some(job)
      and job.truck == "Unit 12"
      and job.fate is :recorded(_, _)
    take_back(bo, "J-100")
    expect ann.send(Server.repairs.look_up("J-100"))?.fate == :open(id)
    expect tally(ann, smoke.id) == "Blocked filter 0, Split hose 0, Worn turbo 0"
  })
}
