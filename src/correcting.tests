// Changing an open job's number or truck.
import calls { Edit }
import test_tabs { css }
import server/scenarios { wait }
import ./forms { correct_by_form }
import ./job { JobDetails }
import ./main { play }
import ./open_jobs
import ./workshop { add_smoke, board, foreman, mechanic, open_job, record, rule_out }

with scenarios, test_tabs

fn new_truck(was: JobDetails) -> Edit<JobDetails> {
  Edit.of(was, JobDetails { ..was, truck: "Unit 9" })
}

test "its opener corrects a job's number, which keeps its ticks and frees the old one" {
  play(() => {
    (ann, bo) = (mechanic("ann"), mechanic("bo"))
    smoke = add_smoke(ann)
    (_, id) = (open_job(ann, smoke.id, "J-101"), open_job(ann, smoke.id, "J-110"))
    rule_out(ann, id, smoke.filter)
    his = bo.open_tab("/jobs/{id}")
    change = new_truck(JobDetails { number: "J-110", truck: "Unit 12", symptom_id: smoke.id })
    expect not his.is_visible("Correct this job")
    expect bo.send(Server.open_jobs.correct(id, change)) fails e and e.kind is :forbidden
    expect bo.send(Server.open_jobs.close(id, "Done")) fails e and e.kind is :forbidden

    tab = ann.open_tab("/jobs/{id}")
    correct_by_form(tab, "Job number", "J-101")
    expect tab.is_visible("That job is already in the book.")
    expect tab.texts(css("dialog a")) == ["Job J-101"]
    tab.click("Cancel")
    his.click("This was it: Split hose")
    for number in ["K-110", "J-100"] {
      correct_by_form(tab, "Job number", number)
      expect tab.texts(css("h1")) == ["Job {number} · Unit 12"]
    }

    _ = open_job(ann, smoke.id, "J-110")
    expect board(ann) == [
      "J-101: 0 of 3, Blocked filter",
      "J-100: 1 of 3, Split hose",
      "J-110: 0 of 3, Blocked filter",
    ]

    // Bo began this while the job was J-110.
    his.click("Record repair")
    expect his.is_visible("Job J-100 now counts for “Split hose”.")
  })
}

test "a correction to another job's digits is asked about, and one that keeps its number isn't" {
  play(() => {
    (ann, fay) = (mechanic("ann"), foreman("fay"))
    smoke = add_smoke(ann)
    (id, _) = (open_job(ann, smoke.id, "J-100"), record(ann, smoke.hose, "J-200"))
    tab = fay.open_tab("/jobs/{id}")
    correct_by_form(tab, "Job number", "K-200")
    expect tab.texts(css(".similar strong")) == ["Job J-200"]
    if each(true, false) {
      tab.click(css(".similar label", showing: "Job J-200"))
      tab.click("Go to that job")
      expect tab.address() == "/repairs/J-200" and board(fay) == ["J-100: 0 of 3, Blocked filter"]
      return
    }

    tab.click("Mine is a different job")
    tab.click("Save")
    wait(1s)
    correct_by_form(tab, "Truck", "Unit 14")
    correct_by_form(tab, "Job number", "k200")
    expect tab.texts(css("h1")) == ["Job k200 · Unit 14"]
  })
}

test "a correction is refused if the job has been corrected, closed or recorded meanwhile" {
  play(() => {
    ann = mechanic("ann")
    smoke = add_smoke(ann)
    id = open_job(ann, smoke.id, "J-100")
    seen = JobDetails { number: "J-100", truck: "Unit 12", symptom_id: smoke.id }
    match each(0, 1, 2) {
      0 => _ =
        ann.send(Server.open_jobs.correct(id, Edit.of(seen, JobDetails { ..seen, number: "7" })))
      1 => ann.send(Server.open_jobs.close(id, "No fault found"))
      else => _ = record(ann, smoke.hose, "J-100")
    }

    expect ann.send(Server.open_jobs.correct(id, new_truck(seen))) fails e and e.kind is :invalid
    expect ann.send(Server.open_jobs.one(id)).details.truck == "Unit 12"
  })
}
