// Correcting an open job's number, truck or symptom.
import calls { Edit }
import tasks
import test_tabs { becomes_true, css }
import server/scenarios { TestClient, kill, start, wait }
import ./checklists
import ./forms { correct_by_form }
import ./job { JobDetails }
import ./job_work
import ./main { play }
import ./open_jobs
import ./retiring
import ./workshop {
  add_no_start, add_smoke, add_symptom, board, foreman, mechanic, merge_causes, open_job, record,
  rule_in, rule_out, tally, ticks_on,
}

with scenarios, test_tabs

// ## Its number and truck

fn new_truck(was: JobDetails) -> Edit<JobDetails> {
  Edit.of(was, JobDetails { ..was, truck: "Unit 9" })
}

test "its opener corrects a job's number, which keeps its ticks and frees the old one" {
  play(() => {
    (ann, bo) = (mechanic("ann"), mechanic("bo"))
    smoke = add_smoke(ann)
    (_, id) = (open_job(ann, smoke.id, "J-101"), open_job(ann, smoke.id, "J-110"))
    rule_out(ann, id, smoke.filter)
    his = bo.open_tab("/jobs/{id}")
    change = new_truck(JobDetails { number: "J-110", truck: "Unit 12", symptom_id: smoke.id })
    expect not his.is_visible("Correct this job")
    expect bo.send(Server.open_jobs.correct(id, change)) fails e and e.kind is :forbidden
    expect bo.send(Server.open_jobs.close(id, "Done")) fails e and e.kind is :forbidden

    tab = ann.open_tab("/jobs/{id}")
    correct_by_form(tab, "Job number", "J-101")
    expect tab.is_visible("That job is already in the book.")
    expect tab.texts(css("dialog a")) == ["Job J-101"]
    tab.click("Cancel")
    his.click("This was it: Split hose")
    for number in ["K-110", "J-100"] {
      correct_by_form(tab, "Job number", number)
      expect tab.texts(css("h1")) == ["Job {number} · Unit 12"]
    }

    _ = open_job(ann, smoke.id, "J-110")
    expect board(ann) == [
      "J-101: 0 of 3, Blocked filter",
      "J-100: 1 of 3, Split hose",
      "J-110: 0 of 3, Blocked filter",
    ]

    // Bo began this while the job was J-110.
    his.click("Record repair")
    expect his.is_visible("Job J-100 now counts for “Split hose”.")
  })
}

test "a correction to another job's digits is asked about, and one that keeps its number isn't" {
  play(() => {
    (ann, fay) = (mechanic("ann"), foreman("fay"))
    smoke = add_smoke(ann)
    (id, _) = (open_job(ann, smoke.id, "J-100"), record(ann, smoke.hose, "J-200"))
    tab = fay.open_tab("/jobs/{id}")
    correct_by_form(tab, "Job number", "K-200")
    expect tab.texts(css(".similar strong")) == ["Job J-200"]
    if each(true, false) {
      tab.click(css(".similar label", showing: "Job J-200"))
      tab.click("Go to that job")
      expect tab.address() == "/repairs/J-200" and board(fay) == ["J-100: 0 of 3, Blocked filter"]
      return
    }

    tab.click("Mine is a different job")
    tab.click("Save")
    wait(1s)
    correct_by_form(tab, "Truck", "Unit 14")
    correct_by_form(tab, "Job number", "k200")
    expect tab.texts(css("h1")) == ["Job k200 · Unit 14"]
  })
}

test "a correction is refused if the job has been corrected, closed or recorded meanwhile" {
  play(() => {
    ann = mechanic("ann")
    smoke = add_smoke(ann)
    id = open_job(ann, smoke.id, "J-100")
    seen = JobDetails { number: "J-100", truck: "Unit 12", symptom_id: smoke.id }
    match each(0, 1, 2) {
      0 => _ =
        ann.send(Server.open_jobs.correct(id, Edit.of(seen, JobDetails { ..seen, number: "7" })))
      1 => ann.send(Server.open_jobs.close(id, "No fault found"))
      else => _ = record(ann, smoke.hose, "J-100")
    }

    expect ann.send(Server.open_jobs.correct(id, new_truck(seen))) fails e and e.kind is :invalid
    expect ann.send(Server.open_jobs.one(id)).details.truck == "Unit 12"
  })
}

// ## Its symptom

fn new_symptom(user: TestClient, id: Str, symptom_id: Str) -> Edit<JobDetails> {
  was = user.send(Server.open_jobs.one(id)).details
  Edit.of(was, JobDetails { ..was, symptom_id })
}

fn move_job(user: TestClient, id: Str, symptom_id: Str) {
  _ = user.send(Server.open_jobs.correct(id, new_symptom(user, id, symptom_id)))
}

test "a job starts afresh on its new symptom's list, and keeps its opening, notes and place" {
  play(() => {
    (ann, bo) = (mechanic("ann"), mechanic("bo"))
    (smoke, no_start) = (add_smoke(ann), add_no_start(ann))
    ann.send(Server.checklists.set_ruled_out(smoke.turbo, true))
    (id, _) = (open_job(ann, smoke.id, "J-100"), open_job(ann, smoke.id, "J-101", "Unit 14"))
    for cause in [smoke.filter, smoke.hose] { rule_out(ann, id, cause) }
    bo.send(Server.job_work.add_note(id, "It won't turn over"))
    wait(1h)

    hers = ann.open_tab("/jobs/{id}")
    hers.click("Correct this job")
    expect hers.value("Symptom") == smoke.id
    hers.type("Symptom", "No start")
    expect hers.texts(css("dialog .warning")) == [
      "Changing the symptom clears this job's ticks, and changing it back doesn't restore them.",
    ]
    hers.click("Save")
    hers.close()
    kill()
    start([])

    tab = ann.open_tab("/")
    expect tab.texts(css(".open-job strong, .open-job small")) == [
      "J-100 · Unit 12",
      "No start",
      "0 of 2 ruled out · Next: Flat battery",
      "J-101 · Unit 14",
      "Black smoke",
      "0 of 3 ruled out · Next: Blocked filter",
    ]
    tab.click(css(".open-job", showing: "J-100 · Unit 12"))
    expect tab.is_visible("Opened by ann · Mar 1, 2027, 9:00 AM")
    expect tab.texts(css(".cause h2")) == ["Flat battery", "Bad starter"]
    expect tab.texts(css(".notes span, .notes small"))
      == ["It won't turn over", "bo · Mar 1, 2027, 9:00 AM"]
    expect ticks_on(ann, id).is_empty()
    expect ann.send(Server.checklists.ticks(smoke.id)).ruled_out == [smoke.turbo]
    expect tally(ann, smoke.id) == "Blocked filter 0, Split hose 0, Worn turbo 0"
    expect tally(ann, no_start.id) == "Flat battery 0, Bad starter 0"

    correct_by_form(tab, "Symptom", "Black smoke")
    expect board(ann)[0] == "J-100: 0 of 3, Blocked filter" and ticks_on(ann, id).is_empty()
  })
}

test "a correction that's refused, or that leaves the symptom alone, clears nothing" {
  play(() => {
    (ann, bo, fay) = (mechanic("ann"), mechanic("bo"), foreman("fay"))
    (smoke, no_start) = (add_smoke(ann), add_no_start(ann))
    (id, _) = (open_job(ann, smoke.id, "J-100"), open_job(ann, smoke.id, "J-200"))
    rule_out(ann, id, smoke.filter)
    expect move_job(bo, id, no_start.id) fails e and e.message.contains("Only its opener")

    tab = ann.open_tab("/jobs/{id}")
    correct_by_form(tab, "Truck", "Unit 21")
    expect board(ann)[0] == "J-100: 1 of 3, Split hose"

    tab.click("Correct this job")
    tab.type("Job number", "J-200")
    tab.type("Symptom", "No start")
    tab.click("Save")
    expect tab.is_visible("That job is already in the book.")
    tab.click("Cancel")
    expect tab.texts(css("h1, .heading > p a, .progress strong"))
      == ["Job J-100 · Unit 21", "Black smoke", "1 of 3 ruled out"]

    ann.send(Server.open_jobs.close(id, "No fault found"))
    for user in [ann, fay] {
      expect move_job(user, id, no_start.id) fails e and e.message.contains("is closed")
    }
  })
}

test "a job can stay under a retired symptom or leave it, but can't move to one" {
  play(() => {
    (ann, fay) = (mechanic("ann"), foreman("fay"))
    (smoke, no_start) = (add_smoke(ann), add_no_start(ann))
    id = open_job(ann, smoke.id, "J-100")
    rule_out(ann, id, smoke.filter)
    tab = ann.open_tab("/jobs/{id}")
    tab.click("Correct this job")
    tab.type("Symptom", "No start")
    fay.send(Server.retiring.set_symptom(no_start.id, true))
    wait(2s)
    tab.click("Save")
    expect tab.is_visible("“No start” has been retired. A foreman can bring it back.")
    expect board(ann) == ["J-100: 1 of 3, Split hose"]
    tab.type("Symptom", "Black smoke")
    expect tab.count(css("option")) == 1
    tab.click("Cancel")

    fay.send(Server.retiring.set_symptom(no_start.id, false))
    fay.send(Server.retiring.set_symptom(smoke.id, true))
    wait(2s)
    correct_by_form(tab, "Truck", "Unit 21")
    expect tab.texts(css("h1, .heading > p a, .heading > p .badge, .progress strong"))
      == ["Job J-100 · Unit 21", "Black smoke", "Symptom retired", "1 of 3 ruled out"]

    correct_by_form(tab, "Symptom", "No start")
    expect tab.texts(css(".heading > p a, .heading > p .badge, .progress strong"))
      == ["No start", "0 of 2 ruled out"]
    expect not ann.open_tab("/").is_visible("Symptom retired")
  })
}

test "a job's marks, and its line in its truck's history, follow its new symptom" {
  play(() => {
    ann = mechanic("ann")
    (smoke, no_start) = (add_smoke(ann), add_no_start(ann))
    _ = (record(ann, smoke.hose, "J-1", "Unit 12"), record(ann, no_start.battery, "J-2", "Unit 12"))
    tab = ann.open_tab("/jobs/{open_job(ann, smoke.id, "J-3")}")
    expect tab.texts(css(".cause h2, .mark a"))
      == ["Blocked filter", "Split hose", "job J-1", "Worn turbo"]

    correct_by_form(tab, "Symptom", "No start")
    expect tab.texts(css(".cause h2, .mark a")) == ["Flat battery", "job J-2", "Bad starter"]
    expect tab.texts(css(".history a")) == ["Job J-2", "Job J-1"]

    tab.visit("/jobs/{open_job(ann, smoke.id, "J-4")}")
    expect tab.texts(css(".history a, .history small, .history .badge"))[..3]
      == ["Job J-3", "No start", "Open"]
  })
}

test "her form says that a colleague's tick stops her, and she can still correct the rest" {
  play(() => {
    ann = mechanic("ann")
    (smoke, _) = (add_smoke(ann), add_no_start(ann))
    id = open_job(ann, smoke.id, "J-100")
    rule_out(mechanic("bo"), id, smoke.hose)
    tab = ann.open_tab("/jobs/{id}")
    tab.click("Correct this job")
    expect tab.has_text(css("dialog"), "A colleague has made some, so a foreman has to change it.")
    tab.type("Truck", "Unit 21")
    tab.type("Symptom", "No start")
    tab.click("Save")
    expect tab.has_text(css("dialog"), "Nothing was saved. A colleague has ticks on this job")
    expect tab.texts(css("h1")) == ["Job J-100 · Unit 12"]

    tab.type("Symptom", "Black smoke")
    tab.click("Save")
    expect tab.texts(css("h1, .progress strong")) == ["Job J-100 · Unit 21", "1 of 3 ruled out"]
  })
}

test "a form that was open when a foreman changed the symptom shows that, and doesn't undo it" {
  play(() => {
    (ann, fay) = (mechanic("ann"), foreman("fay"))
    (smoke, no_start) = (add_smoke(ann), add_no_start(ann))
    _ = add_symptom(ann, "Overheats")
    id = open_job(ann, smoke.id, "J-100")
    tab = ann.open_tab("/jobs/{id}")
    tab.click("Correct this job")
    tab.type("Truck", "Unit 21")
    chose_too = each(true, false)
    if chose_too { tab.type("Symptom", "Overheats") }
    move_job(fay, id, no_start.id)
    rule_out(ann, id, no_start.battery)
    wait(2s)
    tab.click("Save")
    if chose_too {
      expect tab.has_text(css("dialog"), "This changed to “No start” while you were editing.")
      tab.click("Use theirs")
    }

    expect tab.value("Symptom") == no_start.id
    wait(1s)
    tab.click("Save")
    expect tab.texts(css("h1, .heading > p a, .progress strong"))
      == ["Job J-100 · Unit 21", "No start", "1 of 2 ruled out"]
  })
}

test "a cause or a report that was begun before the change stays with the old symptom" {
  play(() => {
    (ann, bo) = (mechanic("ann"), mechanic("bo"))
    (smoke, no_start) = (add_smoke(ann), add_no_start(ann))
    id = open_job(ann, smoke.id, "J-100")
    (adding, finishing) = (bo.open_tab("/jobs/{id}"), bo.open_tab("/jobs/{id}"))
    adding.click("Add a cause")
    adding.type("Cause", "Bad injector")
    adding.type("Minutes to check", "60")
    finishing.click("This was it: Worn turbo")
    move_job(ann, id, no_start.id)
    wait(2s)

    adding.click("Add to the list")
    finishing.click("Record repair")
    expect tally(ann, smoke.id) == "Blocked filter 0, Split hose 0, Worn turbo 1, Bad injector 0"
    expect tally(ann, no_start.id) == "Flat battery 0, Bad starter 0"
  })
}

test "a foreman moves a job, which then takes only the new list's ticks, and is finished there" {
  play(() => {
    (ann, bo, fay) = (mechanic("ann"), mechanic("bo"), foreman("fay"))
    (smoke, no_start) = (add_smoke(ann), add_no_start(ann))
    id = open_job(ann, smoke.id, "J-100")
    rule_out(ann, id, smoke.filter)
    his = bo.open_tab("/jobs/{id}")
    his.set_network(:offline)
    move_job(fay, id, no_start.id)
    expect board(ann) == ["J-100: 0 of 2, Flat battery"]

    his.click("Ruled out: Worn turbo")
    his.set_network(:ok)
    expect becomes_true(30s, () => his.is_visible("That cause isn't on this job's list."))
    expect his.texts(css(".progress strong")) == ["0 of 2 ruled out"]

    his.click("Ruled out: Flat battery")
    his.click("This was it: Bad starter")
    his.click("Record repair")
    expect tally(ann, no_start.id) == "Flat battery 0, Bad starter 1"
    expect his.address() == "/repairs/J-100"
    expect his.texts(css(".ticks span, .ticks small"))
      == ["Flat battery", "bo · Mar 1, 2027, 9:00 AM"]
    expect move_job(fay, id, smoke.id) fails e and e.message.contains("is finished")
  })
}

test "a mechanic can't clear a colleague's tick by changing her job's symptom" {
  play(() => {
    (ann, bo, fay) = (mechanic("ann"), mechanic("bo"), foreman("fay"))
    (smoke, no_start) = (add_smoke(ann), add_no_start(ann))
    (id, other) = (open_job(ann, smoke.id, "J-100"), open_job(ann, smoke.id, "J-101"))
    rule_out(ann, id, smoke.filter)
    for job in [id, other] { rule_out(bo, job, smoke.hose) }
    match each(0, 1, 2) {
      0 => merge_causes(fay, smoke.hose, smoke.filter)
      1 => fay.send(Server.retiring.set_cause(smoke.hose, true))
      else => {}
    }

    expect move_job(ann, id, no_start.id) fails e and e.kind is :forbidden
    expect ticks_on(ann, id) == ["ann: Blocked filter", "bo: Split hose"]
    if each(true, false) {
      move_job(fay, id, no_start.id)
    } else {
      rule_in(bo, id, smoke.hose)
      move_job(ann, id, no_start.id)
    }

    expect board(ann)[0] == "J-100: 0 of 2, Flat battery"
    expect ticks_on(ann, id).is_empty() and ticks_on(ann, other) == ["bo: Split hose"]
  })
}

test "a job isn't moved to a symptom that isn't in the book, or moved back by a stale form" {
  play(() => {
    (ann, fay) = (mechanic("ann"), foreman("fay"))
    (smoke, no_start) = (add_smoke(ann), add_no_start(ann))
    id = open_job(ann, smoke.id, "J-100")
    expect move_job(ann, id, each("", "nothing")) fails e and e.kind is :not_found

    seen = ann.send(Server.open_jobs.one(id)).details
    move_job(fay, id, no_start.id)
    rule_out(ann, id, no_start.battery)
    stale = Edit.of(seen, JobDetails { ..seen, truck: "Unit 21" })
    expect ann.send(Server.open_jobs.correct(id, stale)) fails e and e.kind is :invalid
    expect board(ann) == ["J-100: 1 of 2, Bad starter"]
  })
}

test "of her change of symptom and his tick at one moment, just one is saved, and so is a note" {
  play(() => {
    crew = ["ann", "bo", "cy"].map(name => mechanic(name))
    (smoke, no_start) = (add_smoke(crew[0]), add_no_start(crew[0]))
    id = open_job(crew[0], smoke.id, "J-100")
    change = new_symptom(crew[0], id, no_start.id)
    simulate(only: [], () => {
      replies = tasks.map_index(3, i => match i {
        0 => crew[0].post_call(Server.open_jobs.correct(id, change))
        1 => crew[1].post_call(Server.job_work.set_ruled_out(id, smoke.filter, true))
        else => crew[2].post_call(Server.job_work.add_note(id, "It won't turn over"))
      })

      if replies[0].status() < 300 {
        expect replies[1].contains("on this job's list") and ticks_on(crew[0], id).is_empty()
        expect board(crew[0]) == ["J-100: 0 of 2, Flat battery"]
      } else {
        expect replies[0].contains("a foreman has to") and replies[1].status() < 300
        expect board(crew[0]) == ["J-100: 1 of 3, Split hose"]
      }

      expect crew[0].send(Server.open_jobs.one(id)).work.notes.size == 1
    })
  })
}
