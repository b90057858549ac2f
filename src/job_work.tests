import tasks
import test_tabs { css }
import server/scenarios { kill, start, wait }
import ./checklists
import ./forms { open_by_form }
import ./main { play }
import ./merges
import ./open_jobs
import ./retiring
import ./workshop {
  add_no_start, add_smoke, board, foreman, mechanic, merge_causes, open_job, record, rule_in,
  rule_out, tally, ticks_on,
}
import ./repairs

with scenarios, test_tabs

test "the next shift sees a job's ticks and notes, and only a foreman takes off a colleague's tick" {
  play(() => {
    (ann, bo, fay) = (mechanic("ann"), mechanic("bo"), foreman("fay"))
    smoke = add_smoke(ann)
    hers = ann.open_tab("/symptoms/{smoke.id}")
    hers.click("Ruled out: Worn turbo")
    open_by_form(hers, "J-100")
    _ = open_job(ann, smoke.id, "J-101", "Unit 14")
    hers.click("Ruled out: Blocked filter")
    hers.type("Your note", "Only under load")
    hers.click("Add note")
    expect hers.value("Your note") == ""
    hers.close()
    kill()
    start([])

    tab = bo.open_tab("/")
    expect tab.texts(css(".open-job strong, .open-job small")) == [
      "J-100 · Unit 12",
      "Black smoke",
      "1 of 3 ruled out · Next: Split hose",
      "J-101 · Unit 14",
      "Black smoke",
      "0 of 3 ruled out · Next: Blocked filter",
    ]
    tab.click(css(".open-job", showing: "J-100 · Unit 12"))
    expect tab.texts(css(".ruled-out h2")) == ["Blocked filter"]
    expect tab.texts(css(".next h2")) == ["Split hose"]
    expect tab.texts(css(".maker")) == ["ann · Mar 1, 2027, 9:00 AM"]
    expect tab.texts(css(".notes span, .notes small"))
      == ["Only under load", "ann · Mar 1, 2027, 9:00 AM"]
    expect tab.is_disabled("Ruled out: Blocked filter")

    id = copy bo.send(Server.open_jobs.list())[0].id
    rule_out(bo, id, smoke.filter)
    rule_in(bo, id, smoke.filter)
    expect ticks_on(bo, id) == ["ann: Blocked filter"]
    fay.open_tab("/jobs/{id}").click("Ruled out: Blocked filter")
    wait(2s)
    expect tab.texts(css(".progress")) == ["0 of 3 ruled out · 45 min of checks left"]
    expect tally(bo, smoke.id) == "Blocked filter 0, Split hose 0, Worn turbo 0"
    expect ann.send(Server.checklists.ticks(smoke.id)).ruled_out == [smoke.turbo]
  })
}

test "a job's ticks show at once, and go back if they can't be saved" {
  play(() => {
    ann = mechanic("ann")
    tab = ann.open_tab("/jobs/{open_job(ann, add_smoke(ann).id, "J-100")}")
    tab.click("Ruled out: Worn turbo")
    tab.set_network(:offline)
    for cause in ["Blocked filter", "Split hose", "Worn turbo"] { tab.click("Ruled out: {cause}") }
    expect tab.texts(css(".ruled-out h2")) == ["Blocked filter", "Split hose"]
    wait(2m)
    expect tab.texts(css(".ruled-out h2")) == ["Worn turbo"]
  })
}

test "a box stays ticked when she takes off her tick and a colleague's is left" {
  play(() => {
    (ann, fay) = (mechanic("ann"), foreman("fay"))
    smoke = add_smoke(ann)
    id = open_job(ann, smoke.id, "J-100")
    rule_out(ann, id, smoke.filter)
    rule_out(fay, id, smoke.hose)
    merge_causes(fay, smoke.hose, smoke.filter)
    tab = ann.open_tab("/jobs/{id}")
    tab.click("Ruled out: Blocked filter")
    expect tab.is_checked("Ruled out: Blocked filter")
    expect tab.texts(css(".maker")) == ["fay · Mar 1, 2027, 9:00 AM · as “Split hose”"]
  })
}

test "a tick on a retired cause is still shown, but isn't part of the progress" {
  play(() => {
    fay = foreman("fay")
    smoke = add_smoke(fay)
    id = open_job(fay, smoke.id, "J-100")
    rule_out(fay, id, smoke.hose)
    fay.send(Server.retiring.set_cause(smoke.hose, true))
    expect board(fay) == ["J-100: 0 of 2, Blocked filter"]
    expect fay.open_tab("/jobs/{id}").texts(css(".ticks span")) == ["Split hose"]
  })
}

test "a note is saved once though its reply is lost, and a late one is refused but not wiped" {
  play(() => {
    ann = mechanic("ann")
    smoke = add_smoke(ann)
    tab = ann.open_tab("/jobs/{open_job(ann, smoke.id, "J-100")}")
    tab.type("Your note", "Hose on order")
    tab.set_network(:lost_reply(1))
    tab.click("Add note")
    wait(45s)
    tab.type("Your note", "Bay 3")
    _ = record(mechanic("bo"), smoke.hose, "J-100")
    wait(2s)
    tab.click("Add note")
    expect tab.is_visible("Job J-100 is finished, and its repair has been recorded.")
    expect tab.value("Your note") == "Bay 3" and tab.texts(css(".notes span")) == ["Hose on order"]
    expect tab.is_disabled("Ruled out: Worn turbo") and tab.count(css(".next")) == 0
  })
}

test "ticks follow a merge, and after a separation each is with the cause that it was made on" {
  play(() => {
    (ann, bo, fay) = (mechanic("ann"), mechanic("bo"), foreman("fay"))
    smoke = add_smoke(ann)
    (first, second) = (open_job(ann, smoke.id, "J-100"), open_job(ann, smoke.id, "J-101"))
    rule_out(ann, first, smoke.filter)
    rule_out(bo, first, smoke.hose)
    rule_out(ann, second, smoke.hose)
    merge_causes(fay, smoke.hose, smoke.filter)
    expect board(ann) == ["J-100: 1 of 2, Worn turbo", "J-101: 1 of 2, Worn turbo"]

    rule_in(ann, first, smoke.filter)
    rule_out(bo, second, smoke.filter)
    expect board(ann) == ["J-100: 1 of 2, Worn turbo", "J-101: 1 of 2, Worn turbo"]
    expect ticks_on(ann, first) == ["bo: Split hose"]

    fay.send(Server.merges.separate(smoke.hose))
    expect board(ann) == ["J-100: 1 of 3, Blocked filter", "J-101: 1 of 3, Blocked filter"]
    expect ticks_on(ann, first) == ["bo: Split hose"]
    expect ticks_on(ann, second) == ["ann: Split hose"]
  })
}

test "a job takes no tick on another symptom's cause" {
  play(() => {
    ann = mechanic("ann")
    (id, battery) = (open_job(ann, add_smoke(ann).id, "J-100"), add_no_start(ann).battery)
    expect rule_out(ann, id, battery) fails e and e.kind is :invalid
    expect rule_out(ann, "nothing", battery) fails e and e.kind is :not_found
  })
}

test "three mechanics tick one cause at the same moment, and there's one tick" {
  play(() => {
    crew = ["ann", "bo", "cy"].map(name => mechanic(name))
    smoke = add_smoke(crew[0])
    id = open_job(crew[0], smoke.id, "J-100")
    simulate(only: [], () => {
      _ = tasks.map_index(3, i => rule_out(crew[i], id, smoke.hose))
      expect ticks_on(crew[0], id).size == 1
    })
  })
}

test "a tick and a note that race a report are each kept just if they were accepted" {
  play(() => {
    crew = ["ann", "bo", "cy"].map(name => mechanic(name))
    smoke = add_smoke(crew[0])
    id = open_job(crew[0], smoke.id, "J-100")
    simulate(only: [], () => {
      replies = tasks.map_index(3, i => match i {
        0 => crew[0].post_call(Server.job_work.set_ruled_out(id, smoke.filter, true))
        1 => crew[1].post_call(Server.job_work.add_note(id, "Hose on order"))
        else => crew[2].post_call(Server.repairs.record(smoke.hose, "J-100", "", ""))
      })

      work = crew[0].send(Server.open_jobs.one(id)).work
      for i, kept in [work.ticks.size, work.notes.size] {
        expect kept == if replies[i].status() < 300 { 1 } else { 0 }
        expect replies[i].contains("is finished") == (kept == 0)
      }

      expect board(crew[0]).is_empty()
    })
  })
}
