// What becomes of a job's ticks and notes when its repair is recorded, or taken back.
import test_tabs { css }
import server/scenarios { wait }
import ./checklists
import ./desk
import ./job_work
import ./main { play }
import ./repairs
import ./workshop {
  add_smoke, board, foreman, mechanic, merge_causes, open_job, record, rule_in, rule_out, take_back,
  tally, ticks_on,
}

with scenarios, test_tabs

test "a finished job keeps its ticks and notes, and is open again if every report is taken back" {
  play(() => {
    (ann, bo, fay) = (mechanic("ann"), mechanic("bo"), foreman("fay"))
    smoke = add_smoke(ann)
    ann.send(Server.checklists.set_ruled_out(smoke.turbo, true))
    id = open_job(bo, smoke.id, "J-100")
    for cause in [smoke.filter, smoke.hose] { rule_out(bo, id, cause) }
    bo.send(Server.job_work.add_note(id, "Only under load"))

    (tab, his) = (ann.open_tab("/jobs/{id}"), bo.open_tab("/jobs/{id}"))
    his.click("This was it: Worn turbo")
    tab.click("This was it: Split hose")
    tab.click("Record repair")
    expect tab.address() == "/repairs/J-100"
    expect tally(ann, smoke.id) == "Blocked filter 0, Split hose 1, Worn turbo 0"
    expect board(ann).is_empty()
    expect ann.send(Server.checklists.ticks(smoke.id)).ruled_out == [smoke.turbo]
    expect tab.texts(css("dd")) == ["Black smoke", "Split hose", "Unit 12"]
    expect tab.texts(css(".ticks span")) == ["Blocked filter", "Split hose"]
    expect tab.texts(css(".ticks small")).all(it => it.starts_with("bo · Mar 1, 2027"))
    expect tab.texts(css(".notes .written")) == ["Only under load"]
    expect tab.is_visible("“Split hose” had been ruled out on this job.")

    expect rule_out(bo, id, smoke.turbo) fails e and e.message.contains("is finished")
    expect rule_in(bo, id, smoke.hose) fails e and e.message.contains("is finished")
    expect bo.send(Server.job_work.add_note(id, "Late")) fails e
      and e.message.contains("is finished")
    wait(2s)
    expect his.has_text(css("dialog"), "It's already recorded as “Split hose”, from ann.")
    his.click("Record repair")
    expect fay.send(Server.desk.waiting()).disputes.map(it => copy it.number) == ["J-100"]

    take_back(ann, "J-100")
    expect tally(ann, smoke.id) == "Blocked filter 0, Split hose 0, Worn turbo 1"
    expect board(ann).is_empty()
    wait(2s)
    expect not his.has_text(css("main"), "had been ruled out")
    his.click("Take back Worn turbo")
    his.click("Take it back")
    wait(1s)
    expect his.address() == "/jobs/{id}" and his.is_visible("Only under load")
    expect tally(ann, smoke.id) == "Blocked filter 0, Split hose 0, Worn turbo 0"
    expect board(ann) == ["J-100: 2 of 3, Worn turbo"]
  })
}

test "the answer had been ruled out if a cause that's merged with it had" {
  play(() => {
    fay = foreman("fay")
    smoke = add_smoke(fay)
    rule_out(fay, open_job(fay, smoke.id, "J-100"), smoke.hose)
    _ = record(fay, smoke.filter, "J-100")
    expect not fay.open_tab("/repairs/J-100").has_text(css("main"), "had been ruled out")
    merge_causes(fay, smoke.hose, smoke.filter)
    expect fay.open_tab("/repairs/J-100")
      .is_visible("“Blocked filter” had been ruled out on this job.")
  })
}

test "finishing a job from the symptom's own list clears her private ticks, as any report there does" {
  play(() => {
    ann = mechanic("ann")
    smoke = add_smoke(ann)
    id = open_job(ann, smoke.id, "J-100")
    ann.send(Server.checklists.set_ruled_out(smoke.turbo, true))
    _ = record(ann, smoke.hose, "J-100")
    expect ann.send(Server.checklists.ticks(smoke.id)).ruled_out.is_empty()
    expect ticks_on(ann, id).is_empty()
  })
}

test "a job is either open or counted, even if the server crashes or its disk fails" {
  play(() => {
    ann = mechanic("ann")
    smoke = add_smoke(ann)
    id = open_job(ann, smoke.id, "J-100")
    rule_out(ann, id, smoke.filter)
    _ = simulate(() => ann.post_call(Server.repairs.finish(id, smoke.hose)))
    expect tally(ann, smoke.id)
      == "Blocked filter 0, Split hose {1 - board(ann).size}, Worn turbo 0"
    expect ticks_on(ann, id) == ["ann: Blocked filter"]
  })
}
