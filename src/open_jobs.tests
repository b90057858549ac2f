import tasks
import test_tabs { BrowserTab, css }
import server/scenarios { wait }
import ../share/jobs { similar_job_code }
import ./forms { open_by_form, record_by_form }
import ./main { play }
import ./repairs
import ./retiring
import ./workshop { add_no_start, add_smoke, board, foreman, mechanic, open_job, record, tally }

with scenarios, test_tabs

test "a job needs a number and a truck, and is then on the first screen" {
  play(() => {
    ann = mechanic("ann")
    tab = ann.open_tab("/symptoms/{add_smoke(ann).id}")
    open_by_form(tab, "none", " ")
    expect tab.is_visible("Enter the number on the job card, such as J-4471.")
    expect tab.is_visible("Enter the truck, in up to 20 characters.")
    expect not ann.open_tab("/").is_visible("Open jobs")

    tab.type("Job number", "J-100")
    tab.type("Truck", "Unit 12")
    tab.click("Open the job")
    expect tab.texts(css("h1")) == ["Job J-100 · Unit 12"]
    expect tab.has_text(css("main"), "Opened by ann · Mar 1, 2027")
    tab.click("All open jobs")
    expect tab.texts(css(".open-job strong")) == ["J-100 · Unit 12"]
  })
}

// Whether all of it is on a phone's first screen, above the bar at the bottom.
fn is_in_sight(tab: BrowserTab, target: Str) -> Bool {
  box = tab.bounding_box(target)
  box.y >= 0.0 and box.y + box.height <= tab.bounding_box(css("nav")).y
}

test "on a phone, the search is above eight open jobs, and hides them while it has text" {
  play(() => {
    ann = mechanic("ann")
    (smoke, _) = (add_smoke(ann), add_no_start(ann))
    numbers: List<JobNumber> = ["J-8", "J-1", "J-7", "J-2", "J-6", "J-3", "J-5", "J-4"]
    for number in numbers { _ = open_job(ann, smoke.id, number) }
    tab = ann.open_tab("/")
    tab.resize(390, 800)
    expect is_in_sight(tab, "Search the book") and tab.count(css(".open-job")) == 8

    tab.type("Search the book", "battery")
    expect tab.count(css(".open-job")) == 0 and not tab.is_visible("Open jobs")
    expect tab.texts(css(".symptoms h2")) == ["No start"]
    expect is_in_sight(tab, "Search the book") and is_in_sight(tab, css(".symptoms > li"))

    for text in [" ", ""] {
      tab.type("Search the book", text)
      expect tab.texts(css(".open-job strong")) == numbers.map(it => "{it} · Unit 12")
    }
  })
}

test "the open jobs come back if the search goes, with the book's last symptom" {
  play(() => {
    fay = foreman("fay")
    smoke = add_smoke(fay)
    _ = open_job(fay, smoke.id, "J-100")
    tab = fay.open_tab("/?search=smoke")
    expect tab.count(css(".open-job")) == 0
    fay.send(Server.retiring.set_symptom(smoke.id, true))
    wait(2s)
    expect not tab.is_visible("Search the book") and tab.count(css(".open-job")) == 1
  })
}

test "she's led to the job that has her number, or to the one that she picks" {
  play(() => {
    ann = mechanic("ann")
    smoke = add_smoke(ann)
    (id, _) = (open_job(ann, smoke.id, "J-100"), record(ann, smoke.filter, "J-200"))
    (digits, path) = each(("100", "/jobs/{id}"), ("200", "/repairs/J-200"))
    tab = mechanic("bo").open_tab("/symptoms/{smoke.id}")
    open_by_form(tab, "j 0{digits}")
    expect tab.address() == path
    expect tab.is_visible("Job J-{digits} is already in the book. Here it is.")

    tab.visit("/symptoms/{smoke.id}")
    open_by_form(tab, digits)
    tab.click(css(".similar label", showing: "Job J-{digits}"))
    tab.click("Go to that job")
    expect tab.address() == path and board(ann).size == 1

    tab.visit("/symptoms/{smoke.id}")
    open_by_form(tab, "K-{digits}", "Unit 14")
    tab.click("Mine is a different job")
    tab.click("Open the job")
    expect tab.texts(css("h1")) == ["Job K-{digits} · Unit 14"] and board(ann).size == 2
  })
}

test "a number that any job has is refused, and one with its digits is asked about" {
  play(() => {
    (ann, bo) = (mechanic("ann"), mechanic("bo"))
    (smoke, no_start) = (add_smoke(ann), add_no_start(ann).id)
    _ = (open_job(ann, smoke.id, "J-100"), record(ann, smoke.filter, "J-200"))
    expect open_job(ann, no_start, "j 0100") fails e and e.code == existing_job_code
    expect open_job(ann, smoke.id, "J-200") fails e and e.code == existing_job_code
    expect open_job(ann, smoke.id, "200") fails e and e.code == similar_job_code
    expect open_job(ann, smoke.id, "K-100") fails e and e.code == similar_job_code
    expect ann.send(Server.similar_jobs.list("K-100")).map(it => copy it.number) == ["J-100"]
    _ = ann.send(Server.open_jobs.open(smoke.id, "K-100", "Unit 14", :different_from(["J-100"])))
    expect record(ann, smoke.hose, "K-100") is :counted

    tab = bo.open_tab("/symptoms/{no_start}")
    record_by_form(tab, "Flat battery", "100")
    expect tab.texts(css(".similar strong")) == ["Job K-100", "Job J-100"]
    expect tab.texts(css(".similar .badge")) == ["Open"]
    tab.click(css(".similar label", showing: "Job J-100"))
    tab.click("Record repair")
    expect tab.is_visible("Job J-100 now counts for “Flat battery”.")
    finished = bo.send(Server.repairs.look_up("J-100")) else never
    expect finished.truck == "Unit 12" and finished.fate == :recorded("Flat battery", false)
    expect tally(ann, smoke.id) == "Blocked filter 1, Split hose 1, Worn turbo 0"
    expect tally(ann, no_start) == "Flat battery 1, Bad starter 0" and board(ann).is_empty()
  })
}

test "the record form says when its number is an open job's" {
  play(() => {
    ann = mechanic("ann")
    smoke = add_smoke(ann)
    _ = open_job(mechanic("bo"), smoke.id, "J-100")
    tab = ann.open_tab("/symptoms/{smoke.id}")
    tab.click("This was it: Split hose")
    tab.type("Job number", "j100")
    wait(1s)
    expect tab.is_visible(
      "bo opened job J-100 for Unit 12, under “Black smoke”. Your report will finish it."
    )
  })
}

test "two mechanics open one number at the same moment, and there's one job" {
  play(() => {
    crew = ["ann", "bo"].map(name => mechanic(name))
    smoke = add_smoke(crew[0])
    simulate(only: [], () => {
      replies = tasks.map_index(
        2,
        i => crew[i].post_call(Server.open_jobs.open(smoke.id, "J-300", "Unit 12")),
      )
      expect replies.count(it => it.contains(existing_job_code)) == 1
      some(:open(id)) = crew[0].send(Server.repairs.look_up("J-300"))?.fate else never
      expect replies.count(it => it.status() == 200 and it.contains(id)) == 1
    })
  })
}
