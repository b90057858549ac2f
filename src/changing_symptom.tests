// Moving an open job to another symptom.
import calls { Edit }
import tasks
import test_tabs { css }
import server/scenarios { TestClient }
import ./job_work
import ./main { play }
import ./open_jobs { Particulars }
import ./repairs
import ./retiring
import ./workshop {
  Smoke, add_cause, add_no_start, add_smoke, board, foreman, mechanic, merge_causes, open_job,
  rule_in, rule_out, tally, ticks_on,
}

with scenarios, test_tabs

data NoStart { id: Text, battery: Text, starter: Text }

fn add_both(user: TestClient) -> (Smoke, NoStart) {
  (smoke, (id, battery)) = (add_smoke(user), add_no_start(user))
  (smoke, NoStart { id, battery, starter: add_cause(user, id, "Bad starter", 20) })
}

fn new_symptom(user: TestClient, id: Str, symptom_id: Str) -> Edit<Particulars> {
  was = user.send(Server.open_jobs.one(id)).details
  Edit.of(was, Particulars { ..was, symptom_id })
}

fn move_job(user: TestClient, id: Str, symptom_id: Str) {
  _ = user.send(Server.open_jobs.correct(id, new_symptom(user, id, symptom_id)))
}

test "a foreman moves a job, which then takes only the new list's ticks, and is finished there" {
  play(() => {
    (ann, bo, fay) = (mechanic("ann"), mechanic("bo"), foreman("fay"))
    (smoke, no_start) = add_both(ann)
    id = open_job(ann, smoke.id, "J-100")
    rule_out(ann, id, smoke.filter)
    his = bo.open_tab("/jobs/{id}")
    his.set_network(:offline)
    move_job(fay, id, no_start.id)
    expect board(ann) == ["J-100: 0 of 2, Flat battery"]

    his.click("Ruled out: Worn turbo")
    his.set_network(:ok)
    expect test_tabs.becomes_true(30s, () => his.is_visible("That cause isn't on this job's list."))
    expect his.texts(css(".progress strong")) == ["0 of 2 ruled out"]

    his.click("Ruled out: Flat battery")
    his.click("This was it: Bad starter")
    his.click("Record repair")
    expect tally(ann, no_start.id) == "Flat battery 0, Bad starter 1"
    expect his.address() == "/repairs/J-100"
    expect his.texts(css(".ticks span, .ticks small"))
      == ["Flat battery", "bo · Mar 1, 2027, 9:00 AM"]
    expect move_job(fay, id, smoke.id) fails e and e.message.contains("is finished")
  })
}

test "a mechanic can't clear a colleague's tick by changing her job's symptom" {
  play(() => {
    (ann, bo, fay) = (mechanic("ann"), mechanic("bo"), foreman("fay"))
    (smoke, no_start) = add_both(ann)
    (id, other) = (open_job(ann, smoke.id, "J-100"), open_job(ann, smoke.id, "J-101"))
    rule_out(ann, id, smoke.filter)
    for job in [id, other] { rule_out(bo, job, smoke.hose) }
    match each(0, 1, 2) {
      0 => merge_causes(fay, smoke.hose, smoke.filter)
      1 => fay.send(Server.retiring.set_cause(smoke.hose, true))
      else => {}
    }

    expect move_job(ann, id, no_start.id) fails e and e.kind is :forbidden
    expect ticks_on(ann, id) == ["ann: Blocked filter", "bo: Split hose"]
    if each(true, false) {
      move_job(fay, id, no_start.id)
    } else {
      rule_in(bo, id, smoke.hose)
      move_job(ann, id, no_start.id)
    }

    expect board(ann)[0] == "J-100: 0 of 2, Flat battery"
    expect ticks_on(ann, id).is_empty() and ticks_on(ann, other) == ["bo: Split hose"]
  })
}

test "a job isn't moved to a symptom that isn't in the book, or moved back by a stale form" {
  play(() => {
    (ann, fay) = (mechanic("ann"), foreman("fay"))
    (smoke, no_start) = add_both(ann)
    id = open_job(ann, smoke.id, "J-100")
    expect move_job(ann, id, each("", "nothing")) fails e and e.kind is :not_found

    seen = ann.send(Server.open_jobs.one(id)).details
    move_job(fay, id, no_start.id)
    rule_out(ann, id, no_start.battery)
    stale = Edit.of(seen, Particulars { ..seen, truck: "Unit 21" })
    expect ann.send(Server.open_jobs.correct(id, stale)) fails e and e.kind is :invalid
    expect board(ann) == ["J-100: 1 of 2, Bad starter"]
  })
}

test "of her change of symptom and his tick at one moment, just one is saved, and so is a note" {
  play(() => {
    crew = ["ann", "bo", "cy"].map(name => mechanic(name))
    (smoke, no_start) = add_both(crew[0])
    id = open_job(crew[0], smoke.id, "J-100")
    change = new_symptom(crew[0], id, no_start.id)
    simulate(only: [], () => {
      replies = tasks.map_index(3, i => match i {
        0 => crew[0].post_call(Server.open_jobs.correct(id, change))
        1 => crew[1].post_call(Server.job_work.set_ruled_out(id, smoke.filter, true))
        else => crew[2].post_call(Server.job_work.add_note(id, "It won't turn over"))
      })

      if replies[0].status() < 300 {
        expect replies[1].contains("on this job's list") and ticks_on(crew[0], id).is_empty()
        expect board(crew[0]) == ["J-100: 0 of 2, Flat battery"]
      } else {
        expect replies[0].contains("a foreman has to") and replies[1].status() < 300
        expect board(crew[0]) == ["J-100: 1 of 3, Split hose"]
      }

      expect crew[0].send(Server.open_jobs.one(id)).work.notes.size == 1
    })
  })
}
